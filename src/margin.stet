// Finds a phrase where it *leads* a line: after nothing but a *margin* of spaces, tabs and >.
import ./byte_set { ByteSet }
import ./meaning { is_after_margin, leads_line }
import ./needle { Needle }

const margin_bytes = ByteSet(byte => byte is ' ' | '\t' | '>')

// Returns the first position, at or after `from`, where the phrase leads a line.
pub fn next_leading(needle: Needle, notice: [u8], from: Size) -> Size? {
  claim if result is some(found) { from <= found and leads_line(needle.phrase, notice, found) }
  claim every at in from..(result else notice.size) { not leads_line(needle.phrase, notice, at) }

  var at = from
  loop {
    invariant every i in from..at { not leads_line(needle.phrase, notice, i) }

    found = try needle.find(notice, at)
    if follows_margin(notice, found) { return found }

    // No later place on this line could lead it, and trying each would be quadratic.
    at = found + notice[found..].find_or_end('\n') + 1
  }
}

fn follows_margin(notice: [u8], at: Size) -> Bool {
  require at <= notice.size
  claim result == is_after_margin(notice, at)

  line = margin_bytes.run_start(notice, at)
  line == 0 or notice[line - 1] == '\n'
}
