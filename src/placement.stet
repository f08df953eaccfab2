// Checks that a value stands where the samples had it. This comes after the search, so it can only
// set a notice aside, and never chooses between values.
import ./matcher { Span }
import ./meaning { has_opening, is_joined }
import ./recipe { Rule }

// `previous` is the value of the recipe's previous field, if one was found.
pub inline fn is_in_place(rule: Rule, notice: [u8], span: Span, previous: Span?) -> Bool {
  is_apart =
    rule.shares_anchor and previous is some(other) and not follows(rule, notice, other, span)
  not is_apart and line_has_opening(rule, notice, span.start)
}

// Whether just the rule's anchor, and any padding, lies between another value and its own.
pub fn follows(rule: Rule, notice: [u8], other: Span, span: Span) -> Bool {
  claim result == is_joined(rule, notice, other.end, span.start)

  between = notice.slice(other.end, span.start) else return false
  rest = between.strip_prefix(rule.before) else return false
  rest.is_empty() or rule.padded and rest.all(byte => byte == ' ')
}

// Whether the line on which a value starts begins with the rule's opening, if it has one.
fn line_has_opening(rule: Rule, notice: [u8], start: Size) -> Bool {
  require start <= notice.size
  claim result == has_opening(rule, notice, start)

  opening = rule.opening else return true
  notice[line_start(notice, start)..].starts_with(opening)
}

pub fn line_start(notice: [u8], at: Size) -> Size {
  require at <= notice.size

  if notice[..at].find_last('\n') is some(line_break) { line_break + 1 } else { 0 }
}
