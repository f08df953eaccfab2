// Tells a notice's words from the letters of its tags and entities.
import unicode
import ./span { Span }
import ./words { words_of }

const openers = ascii_set("<&")
const brackets = ascii_set("<>")
const entity_chars = ascii_set_where(c => c is 'a'..='z' | 'A'..='Z' | '0'..='9' | '#')

// Whether from..to has a letter outside all markup.
pub fn has_word(notice: Str, from: Size, to: Size) -> Bool {
  ranges_outside(notice, from, to)
    .any(((start, end)) => notice[start..end].chars.any(c => unicode.is_letter(c)))
}

// Returns where in the notice the first words of from..to are.
pub fn words_in(notice: Str, from: Size, to: Size, max_count: Int = Int.max_value()) -> List<Span> {
  var words = List<Span>()
  for (start, end) in ranges_outside(notice, from, to) {
    for word in words_of(notice[start..end], max_count - words.size) {
      words.push(Span { start: start + word.start, end: start + word.end })
    }
  }

  words
}

// Returns the parts of from..to that are outside all markup. That takes the whole notice, since the
// range may begin or end inside a tag.
fn ranges_outside(notice: Str, from: Size, to: Size) -> List<(Size, Size)> {
  var ranges = List<(Size, Size)>(), at: Size = 0
  while at < to {
    (start, end) = next_markup(notice, at) else (to, to)
    if from < start { ranges.push((max(at, from), min(start, to))) }
    at = end
  }

  ranges
}

// Returns the start and end of the first tag or entity that's at or after `from`.
fn next_markup(notice: [u8], from: Size) -> (Size, Size)? {
  var at = from
  loop {
    start = at + (try notice[at..].find_in(openers))
    at = start + 1
    size = if notice[start] == '<' {
      rest_of_tag(notice[at..])
    } else {
      rest_of_entity(notice[at..])
    }

    if size is some(rest) { return (start, at + rest) }
  }
}

// `text` follows a <. Returns how much of it belongs to the tag, or none if that < opens no tag.
fn rest_of_tag(text: [u8]) -> Size? {
  close = try text.find_in(brackets)

  // A stray <, as in "< 5 kg", mustn't hide all the lines as far as some later >.
  may_wrap = text[0].is_letter() or text[0] is '/' | '!' | '?'
  if text[close] == '>' and (may_wrap or not text[..close].has('\n')) { close + 1 } else { none }
}

// The same, for the text that follows an &.
fn rest_of_entity(text: [u8]) -> Size? {
  close = text.skip(0, entity_chars)
  if text.get(close) == ';' { close + 1 } else { none }
}
