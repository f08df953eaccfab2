// The plain search that the real one is tested against. It tries every span of a notice, and calls
// none of the program's code.
import ./recipe { Column, ListRule, Rule, Side }

fn is_allowed(rule: Rule, byte: u8) -> Bool {
  rule.classes.has(:digits) and byte.is_digit()
    or rule.classes.has(:uppercase) and byte is 'A'..='Z'
    or rule.classes.has(:lowercase) and byte is 'a'..='z'
    or rule.classes.has(:non_ascii) and byte > 127
    or rule.symbols.bytes.has(byte)
}

// Returns each place where a value, or its padding, could start.
pub fn starts(rule: Rule, notice: [u8]) -> List<Int> {
  if rule.before == "" { return [0] }
  List.filled_by(notice.size + 1, at => at).filter(at => notice[..at].ends_with(rule.before))
}

// Returns each place where a value could end.
pub fn ends(rule: Rule, notice: [u8]) -> List<Int> {
  if rule.after == "" { return [notice.size] }
  List.filled_by(notice.size + 1, at => at).filter(at => notice[at..].starts_with(rule.after))
}

// Returns the start and end of every span that could be the value.
pub fn fits(rule: Rule, notice: [u8]) -> List<(Int, Int)> {
  all_ends = ends(rule, notice)
  var found = List<(Int, Int)>()
  for anchor_end in starts(rule, notice) {
    var start = anchor_end
    while rule.padded and notice.get(start) == ' ' { start += 1 }
    for end in all_ends {
      if start < end and notice[start..end].all(byte => is_allowed(rule, byte)) {
        found.push_unique((start, end))
      }
    }
  }

  found
}

// If the label is a line break and more text, returns each place where that text leads a line.
pub fn label_lines(rule: Rule, notice: [u8]) -> List<Int> {
  side = rule.label else return []
  (head, some(text)) =
    (if side is :before { rule.before } else { rule.after }).cut('\n') else return []
  if head is not ("" | "\r") or text == "" { return [] }
  List.filled_by(notice.size, at => at).filter(at => {
    earlier = notice[..at].trim_end_chars(ascii_set(" \t>"))
    notice[at..].starts_with(text) and (earlier.is_empty() or earlier.ends_with("\n"))
  })
}

// Returns the sides of the span on which it cuts a number in two, and the rule doesn't allow that.
pub fn cut_sides(rule: Rule, notice: [u8], start: Int, end: Int) -> List<Side> {
  Side.all.filter(side => {
    (anchor, around) = match side {
      :before => (rule.before, notice.slice(start - 2, start + 1))
      :after => (rule.after, notice.slice(end - 1, end + 2))
    }

    anchor is " " | "," | "."
      and around is some([left, _, right])
      and left.is_digit()
      and right.is_digit()
      and not rule.may_split_number.has(side)
  })
}

fn is_label_in_doubt(rule: Rule, notice: [u8]) -> Bool {
  rule.label == :before and starts(rule, notice).size != 1
    or rule.label == :after and ends(rule, notice).size != 1
    or label_lines(rule, notice).size > 1
}

// Returns the start and end of the value, or none if the notice has to be set aside.
pub fn search(rule: Rule, notice: [u8]) -> (Int, Int)? {
  if is_label_in_doubt(rule, notice) { return none }
  [only] = fits(rule, notice) else return none
  if cut_sides(rule, notice, only.0, only.1).is_empty() { only } else { none }
}

// Returns the positions of the fields whose value is found, but is out of place.
pub fn misplaced(rules: [Rule], notice: [u8]) -> List<Int> {
  List.filled_by(rules.size, i => i).filter(i => {
    (start, _) = search(rules[i], notice) else return false
    if not has_opening(rules[i], notice, start) { return true }
    if i == 0 or not rules[i].shares_anchor { return false }
    (_, previous_end) = search(rules[i - 1], notice) else return false
    not starts(rules[i], notice).any(anchor_end => {
      anchor_end - rules[i].before.size == previous_end
        and start == if rules[i].padded { notice.skip(anchor_end, " ") } else { anchor_end }
    })
  })
}

// Whether the line on which a value starts begins with the rule's opening, if it has one.
fn has_opening(rule: Rule, notice: [u8], start: Int) -> Bool {
  opening = rule.opening else return true
  lines = notice.split('\n').list()
  lines[notice[..start].count(byte => byte == '\n')].starts_with(opening)
}

// A rule with the list's anchors, and the column's characters.
pub fn rule_of(list: ListRule, column: Column) -> Rule {
  Rule {
    name: column.name,
    before: list.frame.before,
    after: list.frame.after,
    label: list.frame.label,
    classes: column.classes,
    symbols: column.symbols,
    padded: list.frame.padded,
    may_split_number: list.frame.may_split_number,
  }
}

fn with_single_spaces(text: [u8]) -> List<u8> {
  if text.contains("  ") { with_single_spaces(text.replace("  ", " ")) } else { text }
}

// Returns each way to read the rest of a list, from a value of this column that starts here.
pub fn readings_from(
  list: ListRule,
  notice: [u8],
  column: Int,
  start: Int,
) -> List<List<(Int, Int)>> {
  rule = rule_of(list, list.columns[column])
  next_column = (column + 1) % list.columns.size
  var found = List<List<(Int, Int)>>()
  for end in start + 1..=notice.size {
    value = notice[start..end]
    if not value.all(byte => is_allowed(rule, byte)) { break }
    if value.starts_with(" ") or value.ends_with(" ") or value.contains("  ") { continue }
    if next_column == 0 and ends(rule, notice).has(end) { found.push([(start, end)]) }
    for next in end + 1..notice.size {
      if with_single_spaces(notice[end..next]) != list.columns[column].gap.bytes { continue }
      for rest in readings_from(list, notice, next_column, next) {
        found.push([(start, end)] + rest)
      }
    }
  }

  found
}

// Returns every reading of a list, as the start and end of each value.
pub fn readings(list: ListRule, notice: [u8]) -> List<List<(Int, Int)>> {
  var firsts = List<Int>()
  for anchor_end in starts(rule_of(list, list.columns[0]), notice) {
    firsts.push_unique(if list.frame.padded { notice.skip(anchor_end, " ") } else { anchor_end })
  }

  firsts.flat_map(start => readings_from(list, notice, 0, start))
}

// Returns the start and end of each value of the list, or none if the notice has to be set aside.
pub fn search_list(list: ListRule, notice: [u8]) -> List<(Int, Int)>? {
  rule = rule_of(list, list.columns[0])
  for label in [list.frame.label, list.frame.second_label] {
    if is_label_in_doubt(Rule { ..rule, label }, notice) { return none }
  }

  [only] = readings(list, notice) else return none
  if not cut_sides(rule, notice, only[0].0, only[only.size - 1].1).is_empty() { return none }
  for i in 0..only.size - 1 {
    (start, end) = only[i]
    between = Rule {
      ..rule,
      before: "",
      after: notice[end..only[i + 1].0].utf8_lossy(),
      padded: false,
      may_split_number: [],
    }

    is_exempt = list.columns[i % list.columns.size].may_split_number
    if not is_exempt and not cut_sides(between, notice, start, end).is_empty() { return none }
  }

  only
}
