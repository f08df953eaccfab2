// Proposes anchors from the text that all the samples have beside a value.
//
// The shortest text that works in a few samples, such as "l: ", would match far too much in
// thousands of notices. So an anchor runs to a line break, to a number, which is likely to vary, or
// for at least three words.
import unicode
import ./matcher { Span }
import ./recipe { Side }

const min_words = 3

// Ann and Jan end alike by chance, so the samples may share part of a word that isn't fixed text.
pub type Reach = whole_words | part_words

// `contexts` has each sample's text on one side of the value, as far as the next mark. Returns the
// possible anchors, shortest first, and none if the samples share no text there. Each one extends
// the one before it, so it occurs in no more places.
pub fn propose(contexts: [Str], side: Side, reach: Reach) -> List<Str> {
  require contexts.size > 0

  outward = contexts.map(context => {
    if side is :before { context.char_list().reversed() } else { context.char_list() }
  })

  var shared = 0
  while shared < outward[0].size and outward.all(chars => chars.get(shared) == outward[0][shared]) {
    shared += 1
  }

  is_word_cut = outward.any(chars => chars.get(shared) is some(next) and is_in_word(next))
  context = contexts[0]
  anchor_sizes(outward[0][..shared], is_word_cut, reach).map(size => {
    if side is :before { context.last_bytes(size) } else { context.first_bytes(size) }
  })
}

// `fixed` is the shared text, starting at the value and reading away from it. Returns the sizes, in
// bytes, at which an anchor may stop.
fn anchor_sizes(fixed: [Char], is_word_cut: Bool, reach: Reach) -> List<Int> {
  var sizes = List<Int>(), size = 0, outside_word = 0, words = 0, previous = Char(' ')
  for c in fixed {
    if unicode.is_digit(c) and not unicode.is_digit(previous) { sizes.push(size) }
    if begins_word(c, previous) { words += 1 }
    size += c.utf8_size()
    if not is_in_word(c) {
      outside_word = size
      if c == '\n' or words >= min_words { sizes.push(size) }
    }

    previous = c
  }

  if is_word_cut { sizes.push(outside_word) }
  if not is_word_cut or reach is :part_words { sizes.push(size) }
  sizes.retain(each => each > 0)
  sizes.sort()
  sizes.dedup()
  sizes
}

// Whether the contexts all end with spaces, but not equally many, and share text before those.
pub fn end_in_padding(contexts: [Str]) -> Bool {
  widths = Set.of(contexts.map(context => context.size - context.trim_end_chars(" ").size))
  texts = contexts.map(context => context.trim_end_chars(" "))
  widths.size > 1 and not widths.has(0) and not propose(texts, :before, :part_words).is_empty()
}

// Returns where each run of letters is.
pub fn words_of(text: Str) -> List<Span> {
  var words = List<Span>(), previous = Char(' ')
  for (at, c) in unicode.char_indices(text) {
    end = at + c.utf8_size()
    if begins_word(c, previous) {
      words.push(Span { start: at, end })
    } else if unicode.is_letter(c) {
      words[words.size - 1].end = end
    }

    previous = c
  }

  words
}

fn begins_word(c: Char, previous: Char) -> Bool {
  unicode.is_letter(c) and not (is_spelling(c) and is_spelling(previous))
}

// Chinese and Japanese have no spaces, so each of their wide letters counts as a word by itself.
fn is_spelling(c: Char) -> Bool { unicode.is_letter(c) and unicode.char_width(c) < 2 }

fn is_in_word(c: Char) -> Bool { is_spelling(c) or unicode.is_digit(c) }
