// A set of bytes that's chosen at run time, and a vector scan over a run of its members.
import masks

const block = 32

// One bit for each byte. The table is small enough for a shuffle to look up a whole block in it.
pub type ByteSet { bitmap: [u8; 32] }

const bit_values: [u8; 8] = [1, 2, 4, 8, 16, 32, 64, 128]

pub fn ByteSet.new(is_member: fn(u8) -> Bool) -> ByteSet {
  var bitmap = [u8(0); 32]
  for byte in 0..256 {
    if is_member(u8(byte)) { bitmap[byte >> 3] |= bit_values[byte & 7] }
  }

  ByteSet { bitmap }
}

pub inline fn ByteSet.has(self, byte: u8) -> Bool {
  (@bitmap[Int(byte >> 3)] & bit_values[Int(byte & 7)]) != 0
}

// Returns where the run of members that starts at `from` ends.
pub simd fn ByteSet.run_end(self, text: [u8], from: Size) -> Size {
  require from <= text.size
  claim from <= result <= text.size
  tested claim every at in from..result { @has(text[at]) }
  tested claim result == text.size or not @has(text[result])

  var at = from
  while at + block <= text.size {
    outsiders = masks.bitmask_x32(k => not @has(text[at + k]))
    if outsiders != 0 { return at + outsiders.trailing_zeros() }
    at += block
  }

  while at < text.size and @has(text[at]) { at += 1 }
  at
}

// Returns where the run of members that ends at `to` starts.
pub simd fn ByteSet.run_start(self, text: [u8], to: Size) -> Size {
  require to <= text.size
  claim result <= to
  tested claim every at in result..to { @has(text[at]) }
  tested claim result == 0 or not @has(text[result - 1])

  var at = to
  while at >= block {
    outsiders = masks.bitmask_x32(k => not @has(text[at - block + k]))
    if outsiders != 0 { return at - outsiders.leading_zeros() }
    at -= block
  }

  while at > 0 and @has(text[at - 1]) { at -= 1 }
  at
}
