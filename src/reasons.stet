// Words the reasons for setting a notice aside, with quotes from it. Nothing here decides whether
// one is.
import json
import ./doubt { Doubt }
import ./recipe { Frame }
import ./span { Span }
import ./text_file { line_number }

// How much of a notice a reason quotes on each side of a position.
const excerpt_bytes = 40

// The same, for a value that's out of place. That's enough for a whole line, unless it's very long.
const line_bytes = 200

// What keeps a field's value, or the list, out of a record.
pub type Flaw = doubt(Doubt) | out_of_place(start: Size) | not_utf8(start: Size)

pub data Problem { field: Text, reason: Text }

pub fn Problem.new(field: Str, frame: Frame, flaw: Flaw, notice: [u8]) -> Problem {
  reason: Text = match flaw {
    :doubt(doubt) => explain(doubt, frame, notice)
    :out_of_place(start) => "out of place: {excerpt(notice, start, line_bytes)}"
    :not_utf8(start) => "the value on line {line_number(notice, start)} isn't UTF-8"
  }

  Problem { field, reason }
}

fn explain(doubt: Doubt, frame: Frame, notice: [u8]) -> Text {
  match doubt {
    :missing_anchor(side) => "missing anchor: {json.quote(frame.anchor(side))}"
    :repeated_label(_, first, second) | :repeated_line(first, second) => {
      "repeated label: {excerpt(notice, first)} and {excerpt(notice, second)}"
    }
    :competing(first, second) => {
      "competing values: {quote_span(notice, first)} and {quote_span(notice, second)}"
    }
    :nothing_fits(near) => "no value fits: {excerpt(notice, near)}"
    :part_of_number(_, separator_at) => "part of a number: {excerpt(notice, separator_at)}"
  }
}

// Quotes the part of a line that's around a position.
fn excerpt(notice: [u8], at: Size, reach: Size = excerpt_bytes) -> Text {
  left = notice[cut_point(notice, at - reach)..at]
  right = notice[at..cut_point(notice, at + reach)]
  start = at - (left.cut_last('\n').1 else left).size
  quote(notice, start, at + right.find_or_end('\n'))
}

fn quote_span(notice: [u8], span: Span) -> Text {
  quote(notice, span.start, min(span.end, cut_point(notice, span.start + 2 * excerpt_bytes)))
}

// Returns the position in the notice that's nearest to `at`, moved back if it's inside a character.
fn cut_point(notice: [u8], at: Int) -> Size {
  if at >= notice.size { notice.size } else { notice[..max(at, 0)].trim_partial_char().size }
}

fn quote(notice: [u8], start: Size, end: Size) -> Text {
  "{json.quote(notice[start..end].utf8_lossy())} on line {line_number(notice, start)}"
}
