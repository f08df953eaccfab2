// Checks that a value stands where the samples had it. This comes after the search, so it can only
// set a notice aside, and never chooses between values.
import ./meaning { has_opening, is_joined, is_line_of }
import ./recipe { Rule }
import ./span { Span }

// A notice may be one long line, so this keeps the last line that it looked for, which runs from
// `start` at least as far as `seen_to`.
pub type Lines { pub readonly notice: [u8], start: Size, seen_to: Size }
  claim is_line_of(@notice, @seen_to, @start)

pub fn Lines.new(notice: [u8]) -> Lines {
  claim result.notice == notice

  Lines { notice, start: 0, seen_to: 0 }
}

// Returns where the line that has this position starts.
fn Lines.start_of(edit self, at: Size) -> Size {
  require at <= @notice.size
  claim is_line_of(@notice, at, result)

  if at < @start {
    @start = 0
    @seen_to = 0
  }

  if at > @seen_to {
    if @notice[@seen_to..at].find_last('\n') is some(offset) { @start = @seen_to + offset + 1 }
    @seen_to = at
  }

  @start
}

// `previous` is the value of the recipe's previous field, if one was found.
pub inline fn is_in_place(rule: Rule, edit lines: Lines, span: Span, previous: Span?) -> Bool {
  is_apart =
    rule.shares_anchor and previous is some(other) and not follows(rule, lines.notice, other, span)
  not is_apart and line_has_opening(rule, edit lines, span.start)
}

// Whether just the rule's anchor, and any padding, lies between another value and its own.
pub fn follows(rule: Rule, notice: [u8], other: Span, span: Span) -> Bool {
  claim result == is_joined(rule, notice, other.end, span.start)

  between = notice.slice(other.end, span.start) else return false
  rest = between.strip_prefix(rule.before) else return false
  rest.is_empty() or rule.padded and rest.all(byte => byte == ' ')
}

// Whether the line on which a value starts begins with the rule's opening, if it has one.
inline fn line_has_opening(rule: Rule, edit lines: Lines, start: Size) -> Bool {
  claim result == has_opening(rule, lines.notice, start)

  opening = rule.opening else return true
  line = lines.start_of(start)
  lines.notice[line..].starts_with(opening)
}
