// A set of bytes that's chosen at run time, and a vector scan over a run of its members.
import masks

const block = 32

// One bit for each byte. The table is small enough for a shuffle to look up a whole block in it.
pub type ByteSet { bitmap: [u8; 32] }

const bit_values: [u8; 8] = [1, 2, 4, 8, 16, 32, 64, 128]

pub fn ByteSet.new(is_member: fn(u8) -> Bool) -> ByteSet {
  claim every byte: u8 { result.has(byte) == is_member(byte) }

  var set = ByteSet { bitmap: [0; 32] }
  for byte in 0..256 {
    invariant every other: u8 { set.has(other) == (other < byte and is_member(other)) }

    if is_member(u8(byte)) { set.add(u8(byte)) }
  }

  set
}

fn ByteSet.add(edit self, byte: u8) {
  claim every other: u8 { @has(other) == (other == byte or (old self).has(other)) }

  @bitmap[Int(byte >> 3)] |= bit_values[Int(byte & 7)]
}

pub inline fn ByteSet.has(self, byte: u8) -> Bool {
  (@bitmap[Int(byte >> 3)] & bit_values[Int(byte & 7)]) != 0
}

// Returns where the run of members that starts at `from` ends.
pub simd fn ByteSet.run_end(self, text: [u8], from: Size) -> Size {
  require from <= text.size
  claim from <= result <= text.size
  claim every at in from..result { @has(text[at]) }
  claim result == text.size or not @has(text[result])

  var at = from
  while at + block <= text.size {
    outsiders = masks.bitmask_x32(k => not @has(text[at + k]))
    if outsiders != 0 { return at + outsiders.trailing_zeros() }
    at += block
  }

  while at < text.size and @has(text[at]) { at += 1 }
  at
}

// Returns where the run of members that ends at `to` starts.
pub simd fn ByteSet.run_start(self, text: [u8], to: Size) -> Size {
  require to <= text.size
  claim result <= to
  claim every at in result..to { @has(text[at]) }
  claim result == 0 or not @has(text[result - 1])

  var at = to
  while at >= block {
    outsiders = masks.bitmask_x32(k => not @has(text[at - block + k]))
    if outsiders != 0 { return at - outsiders.leading_zeros() }
    at -= block
  }

  while at > 0 and @has(text[at - 1]) { at -= 1 }
  at
}
