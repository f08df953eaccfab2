// What holds for any text file, whether it's a sample or a notice.

// Some editors put this at the start of a file, where it isn't part of the text.
pub const byte_order_mark = "\u{feff}"

// Returns the number, from 1, of the line that has the byte at `at`.
pub fn line_number(text: [u8], at: Size) -> Int {
  require at <= text.size

  1 + text[..at].count(byte => byte == '\n')
}
