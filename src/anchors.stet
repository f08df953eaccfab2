// Proposes anchors from the text that all the samples have beside a value.
//
// The shortest text that works in a few samples, such as "l: ", would match far too much in
// thousands of notices. So an anchor runs to a line break, to a number, which is likely to vary, or
// for at least three words.
import unicode
import ./recipe { Side }
import ./words { Cluster, begins_word, clusters_of, is_in_word, is_inside_word }

const min_words = 3

// Ann and Jan end alike by chance, so the samples may share part of a word that isn't fixed text.
pub type Reach = whole_words | part_words

// `contexts` has each sample's text on one side of the value, as far as the next mark. Returns the
// possible anchors, shortest first, and none if the samples share no text there. Each one extends
// the one before it, so it occurs in no more places.
pub fn propose(contexts: [Str], side: Side, reach: Reach) -> List<Str> {
  require contexts.size > 0

  shared = shared_text(contexts, side)
  is_word_cut = contexts.any(context => {
    is_inside_word(context, if side is :before { context.size - shared.size } else { shared.size })
  })

  var fixed = clusters_of(shared)
  if side is :before { fixed.reverse() }
  anchor_sizes(fixed, is_word_cut, reach).map(size => {
    if side is :before { shared.last_bytes(size) } else { shared.first_bytes(size) }
  })
}

// Returns the text that the contexts all end with, if they're before a value, or else begin with.
pub fn shared_text(contexts: [Str], side: Side) -> Str {
  require contexts.size > 0

  model = contexts[0]
  var size = 0
  while size < model.size
      and contexts.all(
        context => outward_byte(context, side, size) == outward_byte(model, side, size)
      ) {
    size += 1
  }

  if side is :before { model.last_bytes(size) } else { model.first_bytes(size) }
}

fn outward_byte(context: Str, side: Side, distance: Int) -> u8? {
  context.get(if side is :before { context.size - 1 - distance } else { distance })
}

// `fixed` is the shared text, starting at the value and reading away from it. Returns the sizes, in
// bytes, at which an anchor may stop.
fn anchor_sizes(fixed: [Cluster], is_word_cut: Bool, reach: Reach) -> List<Int> {
  var sizes = List<Int>(), size = 0, outside_word = 0, word_count = 0, previous = Char(' ')
  for i, cluster in fixed {
    c = cluster.base
    if unicode.is_digit(c) and not unicode.is_digit(previous) { sizes.push(size) }
    if begins_word(c, previous) { word_count += 1 }
    size += cluster.size

    // What's cut may be a wide letter without its marks, or marks without their letter.
    is_cut = is_word_cut and i == fixed.size - 1
    if not is_in_word(c) and not is_cut {
      outside_word = size
      if c == '\n' or word_count >= min_words { sizes.push(size) }
    }

    previous = c
  }

  if is_word_cut { sizes.push(outside_word) }
  if not is_word_cut or reach is :part_words { sizes.push(size) }
  sizes.retain(each => each > 0)
  sizes.sort()
  sizes.dedup()
  sizes
}

// Whether the contexts all end with spaces, but not equally many, and share text before those.
pub fn end_in_padding(contexts: [Str]) -> Bool {
  widths = Set.of(contexts.map(context => context.size - context.trim_end_chars(" ").size))
  texts = contexts.map(context => context.trim_end_chars(" "))
  widths.size > 1 and not widths.has(0) and not propose(texts, :before, :part_words).is_empty()
}
