// Learns a field's opening: the words that begin its value's line in every sample.
import unicode
import ./anchors { shared_text }
import ./markup
import ./sample { Sample }
import ./span { Span }

const max_words = 3

// The start of a value's line, as far as its first digit or marked value. Its first `words`, and
// the start of the field's anchor before the value, are counted from the line's start.
pub type Head { text: Str, words: List<Span>, anchor_start: Int }

pub fn Head.new(sample: Sample, value_start: Size, anchor_start: Size) -> Head {
  notice = sample.notice
  line = notice.bytes[..value_start].find_last('\n').map(at => at + 1) else 0
  var end = value_start
  for marks in [sample.marks[..], sample.item_marks[..]] {
    if marks.first_where(mark => mark.span.end > line) is some(mark) {
      end = min(end, max(mark.span.start, line))
    }
  }

  (text, _) = unicode.split_prefix_where(notice[line..end], c => not unicode.is_digit(c))
  words = markup.words_in(notice, line, line + text.size, max_words)
    .map(word => Span { start: word.start - line, end: word.end - line })
  Head { text, words, anchor_start: anchor_start - line }
}

// Returns none if the heads share no whole word, or the anchor already includes the first.
pub fn shared_opening(heads: [Head]) -> Text? {
  require heads.size > 0

  text = shared_text(heads.map(head => head.text), :after)
  words =
    heads[0].words.filter(word => word.end <= text.size and heads.all(head => head.words.has(word)))
  first = try words.first()
  if heads.all(head => head.anchor_start <= first.start) { return none }
  text[..words[words.size - 1].end]
}
