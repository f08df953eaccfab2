// Substring search with a vector filter.
//
// The filter tests two of a phrase's bytes at 64 positions at once, and the whole phrase is only
// compared where both agree. It uses the two rarest bytes, since an anchor tends to begin and end
// with a space or a line break, which are everywhere.
import masks

const block = 64

pub type Needle { pub readonly phrase: List<u8>, first_probe: Size, second_probe: Size }
  where first_probe < phrase.size, second_probe < phrase.size

pub fn Needle.new(phrase: [u8]) -> Needle {
  require phrase.size > 0
  claim result.phrase == phrase

  by_rarity = List.filled_by(phrase.size, i => i).sorted_by(i => commonness(phrase[i]))
  rarest = by_rarity[0]

  // Two different bytes also filter well in a run of one byte, such as a line of dashes.
  other = by_rarity.first_where(i => phrase[i] != phrase[rarest]) else (phrase.size - 1)
  Needle { phrase, first_probe: rarest, second_probe: other }
}

// A rough rank of how often a byte turns up in a notice. It only affects speed.
pub table commonness(byte: u8) -> Int {
  ' '                             => 5
  'e' or 't' or 'a' or 'o' or 'i' or 'n' or 'r' => 4
  's' or 'l' or 'd' or '<' or '>' or '\n' or '\r' => 3
  'a'..='z' or '0'..='9' or '.' or ',' or '-' or 128..=255 => 2
  ':' or '/' or '=' or '"' or ';' => 1
  else                            => 0
}

// Returns the first position, at or after `from`, where the phrase starts in `text`.
pub simd fn Needle.find(self, text: [u8], from: Size) -> Size? {
  claim if result is some(found) { from <= found and appears_at(text, @phrase, found) }
  claim every at in from..(result else text.size) { not appears_at(text, @phrase, at) }

  end = text.size - @phrase.size + 1  // The phrase can only start before this.
  if end - from < block {
    for at in from..end {
      if @is_at(text, at) { return at }
    }

    return none
  }

  first = @phrase[@first_probe]
  second = @phrase[@second_probe]
  firsts = text[@first_probe..][..end]
  seconds = text[@second_probe..][..end]

  var at: Size = from
  loop {
    invariant every i in from..at { not appears_at(text, @phrase, i) }

    // The last block overlaps the one before it, so that no tail is left to do a byte at a time.
    base = min(at, end - block)
    var hits = masks.bitmask_x64(k => (firsts[base + k] == first) & (seconds[base + k] == second))
    while hits != 0 {
      invariant every i in base..base + block {
        if appears_at(text, @phrase, i) { has_bit(hits, i - base) }
      }

      hit = base + masks.first_set_bit(hits)
      if @is_at(text, hit) { return hit }
      hits = masks.clear_first_set_bit(hits)
    }

    at += block
    if at >= end { return none }
  }
}

inline fn Needle.is_at(self, text: [u8], at: Size) -> Bool {
  require at + @phrase.size <= text.size
  claim result == appears_at(text, @phrase, at)

  text[at + @first_probe] == @phrase[@first_probe] and text[at..at + @phrase.size] == @phrase
}
