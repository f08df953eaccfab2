// What a rule means. This is the plain search that the real one is proved to agree with, so it
// considers every span of a notice, and calls none of the program's code.
import ./recipe { Rule, Side }

// A byte-order mark at the start of a file isn't part of its notice.
pub spec fn notice_in(file: [u8]) -> [u8] {
  if file is [0xef, 0xbb, 0xbf, ..] { file[3..] } else { file }
}

pub spec fn is_allowed(rule: Rule, byte: u8) -> Bool {
  rule.classes.has(:digits) and '0' <= byte <= '9'
    or rule.classes.has(:uppercase) and 'A' <= byte <= 'Z'
    or rule.classes.has(:lowercase) and 'a' <= byte <= 'z'
    or rule.classes.has(:non_ascii) and byte > 127
    or rule.symbols.bytes.has(byte)
}

// Whether the anchor on this side would touch a value, or its padding, that starts or ends at `at`.
pub spec fn has_anchor(rule: Rule, side: Side, notice: [u8], at: Int) -> Bool {
  touches(if side is :before { rule.before.bytes } else { rule.after.bytes }, side, notice, at)
}

pub spec fn touches(phrase: [u8], side: Side, notice: [u8], at: Int) -> Bool {
  match side {
    :before => if phrase.is_empty() {
      at == 0
    } else {
      appears_at(notice, phrase, at - phrase.size)
    }
    :after => if phrase.is_empty() { at == notice.size } else { appears_at(notice, phrase, at) }
  }
}

// Whether a value could start here: right after its anchor, or else after all of its padding.
pub spec fn is_start(rule: Rule, notice: [u8], start: Int) -> Bool {
  if not rule.padded { return has_anchor(rule, :before, notice, start) }
  any at: Size {
    has_anchor(rule, :before, notice, at) and is_padding(notice, at, start)
  }
}

pub spec fn is_padding(notice: [u8], from: Int, to: Int) -> Bool {
  0 <= from <= to <= notice.size
    and (to == notice.size or notice[to] != ' ')
    and every at in from..to { notice[at] == ' ' }
}

pub spec fn fits(rule: Rule, notice: [u8], start: Int, end: Int) -> Bool {
  0 <= start < end <= notice.size
    and is_start(rule, notice, start)
    and has_anchor(rule, :after, notice, end)
    and every at in start..end { is_allowed(rule, notice[at]) }
}

pub spec fn is_only_fit(rule: Rule, notice: [u8], start: Int, end: Int) -> Bool {
  fits(rule, notice, start, end) and every from: Size {
    every to: Size {
      if fits(rule, notice, from, to) { from == start and to == end }
    }
  }
}

pub spec fn is_only_anchor(rule: Rule, side: Side, notice: [u8], at: Int) -> Bool {
  has_anchor(rule, side, notice, at) and every other: Size {
    if has_anchor(rule, side, notice, other) { other == at }
  }
}

// What follows the line break that a label begins with. It's empty if the label has no such break.
pub spec fn line_text(label: [u8]) -> [u8] {
  label.strip_prefix("\n") else label.strip_prefix("\r\n") else []
}

// Whether only spaces, tabs and > come before `at` on its line.
pub spec fn is_after_margin(notice: [u8], at: Int) -> Bool {
  any line: Size {
    line <= at <= notice.size
      and (line == 0 or notice[line - 1] == '\n')
      and every i in line..at { notice[i] is ' ' | '\t' | '>' }
  }
}

pub spec fn opens_line(text: [u8], notice: [u8], at: Int) -> Bool {
  not text.is_empty() and appears_at(notice, text, at) and is_after_margin(notice, at)
}

pub spec fn label_of(rule: Rule) -> [u8] {
  match rule.label {
    none => []
    some(:before) => rule.before.bytes
    some(:after) => rule.after.bytes
  }
}

// The label's own text opens a line, so any second place is a repeat.
pub spec fn repeats_line(rule: Rule, notice: [u8]) -> Bool {
  text = line_text(label_of(rule))
  any first: Size {
    any second: Size {
      first < second and opens_line(text, notice, first) and opens_line(text, notice, second)
    }
  }
}

// Whether the anchor is just the byte at `at`, and that's a separator between two digits.
pub spec fn is_inside_number(anchor: [u8], notice: [u8], at: Int) -> Bool {
  1 <= at < notice.size - 1
    and anchor == [notice[at]]
    and notice[at] is ' ' | ',' | '.'
    and '0' <= notice[at - 1] <= '9'
    and '0' <= notice[at + 1] <= '9'
}

pub spec fn is_part_of_number(rule: Rule, notice: [u8], start: Int, end: Int) -> Bool {
  not rule.may_split_number.has(:before) and is_inside_number(rule.before.bytes, notice, start - 1)
    or not rule.may_split_number.has(:after) and is_inside_number(rule.after.bytes, notice, end)
}

// The value is the only span that fits, it cuts no number in two, and its label occurs nowhere
// else.
pub spec fn is_value(rule: Rule, notice: [u8], start: Int, end: Int) -> Bool {
  is_only_fit(rule, notice, start, end)
    and not is_part_of_number(rule, notice, start, end)
    and not repeats_line(rule, notice)
    and match rule.label {
      none => true
      some(side) => any at: Size { is_only_anchor(rule, side, notice, at) }
    }
}

pub spec fn has_no_value(rule: Rule, notice: [u8]) -> Bool {
  every start: Size {
    every end: Size { not is_value(rule, notice, start, end) }
  }
}

pub spec fn is_text_of_value(rule: Rule, notice: [u8], text: [u8]) -> Bool {
  any start: Size {
    any end: Size {
      is_value(rule, notice, start, end) and notice[start..end] == text
    }
  }
}

// A value that isn't UTF-8 can't go in a sheet.
pub spec fn has_no_usable_value(rule: Rule, notice: [u8]) -> Bool {
  every start: Size {
    every end: Size {
      not (is_value(rule, notice, start, end) and is_utf8(notice[start..end]))
    }
  }
}
