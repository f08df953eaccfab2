// Checks that a value stands where the samples had it. This comes after the search, so it can only
// set a notice aside, and never chooses between values.
import ./meaning { has_opening }
import ./recipe { Rule }

// Whether the line on which a value starts begins with the rule's opening, if it has one.
pub fn line_has_opening(rule: Rule, notice: [u8], start: Size) -> Bool {
  require start <= notice.size
  claim result == has_opening(rule, notice, start)

  opening = rule.opening else return true
  notice[line_start(notice, start)..].starts_with(opening)
}

pub fn line_start(notice: [u8], at: Size) -> Size {
  require at <= notice.size

  if notice[..at].find_last('\n') is some(line_break) { line_break + 1 } else { 0 }
}
