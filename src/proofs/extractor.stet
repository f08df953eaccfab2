// Checks the plain search's rules from another side, in case a slip is in them as well as the code.
part of extractor

// What a reader of the records relies on, said without the plain search's terms.
pub proof fn record_is_no_guess(extractor: Extractor, notice: [u8], values: List<Str>, i: Size) {
  require extractor.read(notice) is :record(found, _) and found == values, i < extractor.rules.size

  spec rule = extractor.rules[i]

  // The notice has the value with both of its anchors, in one piece but for any padding.
  claim has_piece(rule, notice, values[i].bytes)

  // None of the padding is in the value.
  claim if rule.padded { values[i].bytes.first() != ' ' }

  // The value is on a line that begins with its opening.
  claim if rule.opening is some(opening) {
    any line: Size {
      any start: Size {
        line <= start
          and (line == 0 or notice.get(line - 1) == '\n')
          and appears_at(notice, opening.bytes, line)
          and appears_at(notice, values[i].bytes, start)
          and not notice[line..start].has('\n')
      }
    }
  }

  // It doesn't have the label twice.
  claim if rule.label is some(side) and not rule.anchor(side).is_empty() {
    every a: Size {
      every b in 0..a {
        not (appears_at(notice, rule.anchor(side), a) and appears_at(notice, rule.anchor(side), b))
      }
    }
  }

  // It has no other text between those anchors that could be the value.
  claim every other: List<u8> {
    if not rule.before.is_empty()
        and not rule.after.is_empty()
        and not other.is_empty()
        and not (rule.padded and other[0] == ' ')
        and other.all(byte => rule.allows(byte))
        and has_piece(rule, notice, other) {
      other == values[i].bytes
    }
  }
}

spec fn has_piece(rule: Rule, notice: [u8], value: [u8]) -> Bool {
  any at: Size {
    any start: Size {
      anchor_end = at + rule.before.size
      appears_at(notice, rule.before.bytes, at)
        and appears_at(notice, value, start)
        and appears_at(notice, rule.after.bytes, start + value.size)
        and (start == anchor_end
          or rule.padded
            and start > anchor_end
            and every k in anchor_end..start { notice[k] == ' ' })
    }
  }
}

// Two values that share an anchor don't overlap, and nothing else between them is dropped.
pub proof fn neighbours_stay_together(
  extractor: Extractor,
  notice: [u8],
  values: List<Str>,
  i: Size,
) {
  require extractor.read(notice) is :record(found, _) and found == values
  require 0 < i < extractor.rules.size, extractor.rules[i].shares_anchor

  spec rule = extractor.rules[i]
  spec first = values[i - 1].bytes

  claim any at: Size {
    any start: Size {
      anchor_end = at + first.size + rule.before.size
      appears_at(notice, first, at)
        and appears_at(notice, rule.before.bytes, at + first.size)
        and appears_at(notice, values[i].bytes, start)
        and (start == anchor_end
          or rule.padded
            and start > anchor_end
            and every k in anchor_end..start { notice[k] == ' ' })
    }
  }
}

// If a value's label begins a line, its notice neither starts with the rest of it nor quotes that.
pub proof fn value_has_no_twin(rule: Rule, notice: [u8], span: Span, rest: [u8], at: Size) {
  require is_value(rule, notice, span.start, span.end)
  require rule.label == :before, rule.before.bytes == ['\n'] + rest, not rest.is_empty()
  require appears_at(notice, rest, at)
  claim at > 0 and not appears_at(notice, "\n> ", at - 3)

  // The label's own line is one that `rest` leads, so there can't be another.
  prove line_text(rule.before.bytes) == rest
  prove every end: Size {
    if has_anchor(frame_of(rule), :before, notice, end) {
      notice[end - rest.size - 1] == '\n' and leads_line(rest, notice, end - rest.size)
    }
  }
}
