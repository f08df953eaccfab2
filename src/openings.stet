// Learns a field's opening: the words that begin its value's line in every sample.
import unicode
import ./anchors { shared_text }
import ./markup
import ./matcher { Span }
import ./sample { Sample }

const max_words = 3

// The start of a value's line, as far as its first digit or marked value. `words` and
// `anchor_start`, where the field's anchor before the value begins, count from the line's start.
pub type Head { text: Str, words: Set<Span>, anchor_start: Int }

pub fn Head.new(sample: Sample, value_start: Size, anchor_start: Size) -> Head {
  notice = sample.notice
  line = notice.bytes[..value_start].find_last('\n').map(at => at + 1) else 0
  var end = value_start
  for mark in sample.marks + sample.item_marks {
    if mark.span.end > line { end = min(end, max(mark.span.start, line)) }
  }

  (text, _) = unicode.split_prefix_where(notice[line..end], c => not unicode.is_digit(c))
  words = markup.words_in(notice, line, line + text.size)
    .map(word => Span { start: word.start - line, end: word.end - line })
  Head { text, words: Set.of(words), anchor_start: anchor_start - line }
}

// Returns none if the heads share no whole word, or the anchor already includes the first.
pub fn shared_opening(heads: [Head]) -> Text? {
  require heads.size > 0

  text = shared_text(heads.map(head => head.text), :after)
  words = heads[0].words.keys()
    .filter(word => word.end <= text.size and heads.all(head => head.words.has(word)))
  first = try words.first()
  if heads.all(head => head.anchor_start <= first.start) { return none }
  text[..words[min(words.size, max_words) - 1].end]
}
