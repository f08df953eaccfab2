// What a rule means. This is the plain search that the real one is proved to agree with, so it
// considers every span of a notice, and calls none of the program's code.
import ./recipe { CharClass, Column, Frame, ListRule, Rule, Side }
import ./span { Cell, Span }

// A byte-order mark at the start of a file isn't part of its notice.
pub spec fn notice_in(file: [u8]) -> [u8] {
  if file is [0xef, 0xbb, 0xbf, ..] { file[3..] } else { file }
}

pub spec fn is_allowed(rule: Rule, byte: u8) -> Bool {
  is_among(rule.classes, rule.symbols.bytes, byte)
}

pub spec fn is_among(classes: [CharClass], symbols: [u8], byte: u8) -> Bool {
  classes.has(:digits) and '0' <= byte <= '9'
    or classes.has(:uppercase) and 'A' <= byte <= 'Z'
    or classes.has(:lowercase) and 'a' <= byte <= 'z'
    or classes.has(:non_ascii) and byte > 127
    or symbols.has(byte)
}

// Whether this text, in a marked value or an allowance, makes its field allow the byte.
pub spec fn brings(text: [u8], byte: u8) -> Bool {
  any shown in text { stands_for(shown, byte) }
}

pub spec fn stands_for(shown: u8, byte: u8) -> Bool {
  match shown {
    '0'..='9' => byte is '0'..='9'
    'A'..='Z' => byte is 'A'..='Z'
    'a'..='z' => byte is 'A'..='Z' | 'a'..='z' | 128..=255
    128..=255 => byte > 127
    else => byte == shown
  }
}

pub spec fn frame_of(rule: Rule) -> Frame {
  Frame {
    before: rule.before,
    after: rule.after,
    label: rule.label,
    second_label: none,
    padded: rule.padded,
    may_split_number: rule.may_split_number,
  }
}

pub spec fn anchor_of(frame: Frame, side: Side) -> [u8] {
  if side is :before { frame.before.bytes } else { frame.after.bytes }
}

// Whether the anchor on this side would touch a value, or its padding, that starts or ends at `at`.
pub spec fn has_anchor(frame: Frame, side: Side, notice: [u8], at: Int) -> Bool {
  touches(anchor_of(frame, side), side, notice, at)
}

pub spec fn touches(phrase: [u8], side: Side, notice: [u8], at: Int) -> Bool {
  match side {
    :before => if phrase.is_empty() {
      at == 0
    } else {
      appears_at(notice, phrase, at - phrase.size)
    }
    :after => if phrase.is_empty() { at == notice.size } else { appears_at(notice, phrase, at) }
  }
}

// Whether a value could start here: right after its anchor, or else after all of its padding.
pub spec fn is_start(frame: Frame, notice: [u8], start: Int) -> Bool {
  if not frame.padded { return has_anchor(frame, :before, notice, start) }
  any at: Size {
    has_anchor(frame, :before, notice, at) and is_padding(notice, at, start)
  }
}

pub spec fn is_padding(notice: [u8], from: Int, to: Int) -> Bool {
  0 <= from <= to <= notice.size
    and (to == notice.size or notice[to] != ' ')
    and every at in from..to { notice[at] == ' ' }
}

pub spec fn fits(rule: Rule, notice: [u8], start: Int, end: Int) -> Bool {
  0 <= start < end <= notice.size
    and is_start(frame_of(rule), notice, start)
    and has_anchor(frame_of(rule), :after, notice, end)
    and every at in start..end { is_allowed(rule, notice[at]) }
}

pub spec fn is_only_fit(rule: Rule, notice: [u8], start: Int, end: Int) -> Bool {
  fits(rule, notice, start, end) and every from: Size {
    every to: Size {
      if fits(rule, notice, from, to) { from == start and to == end }
    }
  }
}

pub spec fn is_only_anchor(frame: Frame, side: Side, notice: [u8], at: Int) -> Bool {
  has_anchor(frame, side, notice, at) and every other: Size {
    if has_anchor(frame, side, notice, other) { other == at }
  }
}

// What follows the line break that a label begins with. It's empty if the label has no such break.
pub spec fn line_text(label: [u8]) -> [u8] {
  label.strip_prefix("\n") else label.strip_prefix("\r\n") else []
}

// Whether only spaces, tabs and > come before `at` on its line.
pub spec fn is_after_margin(notice: [u8], at: Int) -> Bool {
  any line: Size {
    line <= at <= notice.size
      and (line == 0 or notice[line - 1] == '\n')
      and every i in line..at { notice[i] is ' ' | '\t' | '>' }
  }
}

pub spec fn leads_line(text: [u8], notice: [u8], at: Int) -> Bool {
  not text.is_empty() and appears_at(notice, text, at) and is_after_margin(notice, at)
}

// The label's own text leads a line, so any second place is a repeat.
pub spec fn repeats_line(frame: Frame, side: Side, notice: [u8]) -> Bool {
  text = line_text(anchor_of(frame, side))
  any first: Size {
    any second: Size {
      first < second and leads_line(text, notice, first) and leads_line(text, notice, second)
    }
  }
}

// Whether the anchor is just the byte at `at`, and that's a separator between two digits.
pub spec fn is_inside_number(anchor: [u8], notice: [u8], at: Int) -> Bool {
  1 <= at < notice.size - 1
    and anchor == [notice[at]]
    and notice[at] is ' ' | ',' | '.'
    and '0' <= notice[at - 1] <= '9'
    and '0' <= notice[at + 1] <= '9'
}

pub spec fn is_part_of_number(frame: Frame, notice: [u8], start: Int, end: Int) -> Bool {
  not frame.may_split_number.has(:before)
      and is_inside_number(frame.before.bytes, notice, start - 1)
    or not frame.may_split_number.has(:after) and is_inside_number(frame.after.bytes, notice, end)
}

pub spec fn occurs_once(frame: Frame, side: Side, notice: [u8]) -> Bool {
  not repeats_line(frame, side, notice) and any at: Size { is_only_anchor(frame, side, notice, at) }
}

pub spec fn has_each_label_once(frame: Frame, notice: [u8]) -> Bool {
  (if frame.label is some(side) { occurs_once(frame, side, notice) })
    and if frame.second_label is some(side) { occurs_once(frame, side, notice) }
}

// The value is the only span that fits, it cuts no number in two, and its label occurs nowhere
// else.
pub spec fn is_value(rule: Rule, notice: [u8], start: Int, end: Int) -> Bool {
  is_only_fit(rule, notice, start, end)
    and not is_part_of_number(frame_of(rule), notice, start, end)
    and has_each_label_once(frame_of(rule), notice)
}

pub spec fn has_no_value(rule: Rule, notice: [u8]) -> Bool {
  every start: Size {
    every end: Size { not is_value(rule, notice, start, end) }
  }
}

// Whether the line that has the byte at `at` starts at `line`.
pub spec fn is_line_of(notice: [u8], at: Int, line: Int) -> Bool {
  0 <= line <= at <= notice.size
    and (line == 0 or notice[line - 1] == '\n')
    and every i in line..at { notice[i] != '\n' }
}

pub spec fn has_opening(rule: Rule, notice: [u8], start: Int) -> Bool {
  some(opening) = rule.opening else return true
  any line: Size {
    is_line_of(notice, start, line) and appears_at(notice, opening.bytes, line)
  }
}

// Whether the anchor before a value that starts at `start` begins just where another value ends.
pub spec fn is_joined(rule: Rule, notice: [u8], other_end: Int, start: Int) -> Bool {
  anchor_end = other_end + rule.before.size
  appears_at(notice, rule.before.bytes, other_end)
    and anchor_end <= start <= notice.size
    and (start == anchor_end or rule.padded and every at in anchor_end..start { notice[at] == ' ' })
}

// Whether both values are found, but not on the two sides of an anchor that they have to share.
pub spec fn come_apart(previous: Rule, rule: Rule, notice: [u8]) -> Bool {
  rule.shares_anchor and any first: Span {
    any second: Span {
      is_value(previous, notice, first.start, first.end)
        and is_value(rule, notice, second.start, second.end)
        and not is_joined(rule, notice, first.end, second.start)
    }
  }
}

pub spec fn is_text_of_value(rule: Rule, notice: [u8], text: [u8]) -> Bool {
  any start: Size {
    any end: Size {
      is_value(rule, notice, start, end)
        and has_opening(rule, notice, start)
        and notice[start..end] == text
    }
  }
}

// A value that's out of place, or isn't UTF-8, can't go in a sheet.
pub spec fn has_no_usable_value(rule: Rule, notice: [u8]) -> Bool {
  every start: Size {
    every end: Size {
      not (is_value(rule, notice, start, end)
        and has_opening(rule, notice, start)
        and is_utf8(notice[start..end]))
    }
  }
}

pub spec fn is_in_column(column: Column, byte: u8) -> Bool {
  is_among(column.classes, column.symbols.bytes, byte)
}

// Whether an item's value could begin with these bytes.
pub spec fn begins_value(column: Column, notice: [u8], start: Int, end: Int) -> Bool {
  0 <= start < end <= notice.size
    and notice[start] != ' '
    and (every at in start..end { is_in_column(column, notice[at]) })
    and every at in start + 1..end { notice[at - 1] != ' ' or notice[at] != ' ' }
}

pub spec fn is_cell(list: ListRule, notice: [u8], cell: Cell) -> Bool {
  cell.column < list.columns.size
    and begins_value(list.columns[cell.column], notice, cell.start, cell.end)
    and notice[cell.end - 1] != ' '
}

// Where the gap ends, if the notice has it at `at`. Each of its spaces takes a whole run of them.
pub spec fn gap_end(gap: [u8], notice: [u8], at: Int) -> Int? {
  decreases notice.size - at
  claim if result is some(end) { end >= at + gap.size }

  if gap.is_empty() { return at }
  if notice.get(at) != gap[0] { return none }
  is_in_run = gap[0] == ' ' and notice.get(at + 1) == ' '
  gap_end(if is_in_run { gap } else { gap[1..] }, notice, at + 1)
}

pub spec fn column_after(list: ListRule, column: Int) -> Int {
  if column == list.columns.size - 1 { 0 } else { column + 1 }
}

// Whether `next` is in the next column, with just the gap between the two.
pub spec fn leads_to(list: ListRule, notice: [u8], cell: Cell, next: Cell) -> Bool {
  cell.column < list.columns.size
    and next.column == column_after(list, cell.column)
    and gap_end(list.columns[cell.column].gap.bytes, notice, cell.end) == next.start
}

// Whether the cells, and the gaps between them, are all the text from the list's start to theirs.
pub spec fn begins_reading(list: ListRule, notice: [u8], cells: [Cell]) -> Bool {
  cells.size > 0
    and cells[0].column == 0
    and is_start(list.frame, notice, cells[0].start)
    and (every i in 0..cells.size { is_cell(list, notice, cells[i]) })
    and every i in 1..cells.size { leads_to(list, notice, cells[i - 1], cells[i]) }
}

// Whether the cells are one or more whole items, which reach from one anchor to the other.
pub spec fn is_reading(list: ListRule, notice: [u8], cells: [Cell]) -> Bool {
  begins_reading(list, notice, cells)
    and cells[cells.size - 1].column == list.columns.size - 1
    and has_anchor(list.frame, :after, notice, cells[cells.size - 1].end)
}

pub spec fn is_only_reading(list: ListRule, notice: [u8], cells: [Cell]) -> Bool {
  is_reading(list, notice, cells) and every other: List<Cell> {
    if is_reading(list, notice, other) { other == cells }
  }
}

// Whether two neighboring values are the parts of one number, and their gap isn't exempt.
pub spec fn share_number(list: ListRule, notice: [u8], cell: Cell, next: Cell) -> Bool {
  cell.column < list.columns.size
    and not list.columns[cell.column].may_split_number
    and next.start == cell.end + 1
    and cell.end < notice.size
    and is_inside_number([notice[cell.end]], notice, cell.end)
}

pub spec fn cuts_number(list: ListRule, notice: [u8], cells: [Cell]) -> Bool {
  cells.size > 0
      and is_part_of_number(list.frame, notice, cells[0].start, cells[cells.size - 1].end)
    or any i in 1..cells.size { share_number(list, notice, cells[i - 1], cells[i]) }
}

// The list is the only reading, it cuts no number in two, and its labels occur nowhere else.
pub spec fn is_list(list: ListRule, notice: [u8], cells: [Cell]) -> Bool {
  is_only_reading(list, notice, cells)
    and not cuts_number(list, notice, cells)
    and has_each_label_once(list.frame, notice)
}

pub spec fn are_texts_of(cells: [Cell], notice: [u8], texts: [Str]) -> Bool {
  texts.size == cells.size and every i in 0..cells.size {
    cells[i].end <= notice.size and notice[cells[i].start..cells[i].end] == texts[i].bytes
  }
}

pub spec fn are_texts_of_list(list: ListRule, notice: [u8], texts: [Str]) -> Bool {
  any cells: List<Cell> {
    is_list(list, notice, cells) and are_texts_of(cells, notice, texts)
  }
}

pub spec fn has_no_usable_list(list: ListRule, notice: [u8]) -> Bool {
  every cells: List<Cell> {
    if is_list(list, notice, cells) {
      any i in 0..cells.size { not is_utf8(notice[cells[i].start..cells[i].end]) }
    }
  }
}
