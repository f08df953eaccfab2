// Checks the plain search's rules from another side, in case a slip is in them as well as the code.
part of extractor

// What a reader of the records relies on, said without the plain search's terms.
pub proof fn record_is_no_guess(extractor: Extractor, notice: [u8], values: List<Str>, i: Size) {
  require extractor.read(notice) == :record(values), i < extractor.rules.size

  spec rule = extractor.rules[i]

  // The notice has the value with both of its anchors, in one piece.
  claim any at: Size {
    appears_at(notice, rule.before.bytes + values[i].bytes + rule.after.bytes, at)
  }

  // It doesn't have the label twice.
  claim if rule.label is some(side) and not rule.anchor(side).is_empty() {
    every a: Size {
      every b in 0..a {
        not (appears_at(notice, rule.anchor(side), a) and appears_at(notice, rule.anchor(side), b))
      }
    }
  }

  // It has no other text between those anchors that could be the value.
  claim every other: List<u8> {
    every at: Size {
      if not rule.before.is_empty()
          and not rule.after.is_empty()
          and not other.is_empty()
          and other.all(byte => rule.allows(byte))
          and appears_at(notice, rule.before.bytes + other + rule.after.bytes, at) {
        other == values[i].bytes
      }
    }
  } by {
    appears_in_parts(rule, notice, other, at)
  }

  prove every start: Size {
    every end: Size {
      if is_value(rule, notice, start, end) and notice[start..end] == values[i].bytes {
        any at: Size {
          appears_at(notice, rule.before.bytes + values[i].bytes + rule.after.bytes, at)
        }
      }
    }
  } by {
    appears_in_parts(rule, notice, values[i].bytes, start - rule.before.size)
  }
}

proof fn appears_in_parts(rule: Rule, notice: [u8], value: [u8], at: Int) {
  claim appears_at(notice, rule.before.bytes + value + rule.after.bytes, at)
    == (appears_at(notice, rule.before.bytes, at)
      and appears_at(notice, value, at + rule.before.size)
      and appears_at(notice, rule.after.bytes, at + rule.before.size + value.size))
}
