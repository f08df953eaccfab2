// What cuts a number in two, whether it's an anchor or the gap between two values of a list.

// Whether from..to is just a space, comma or point, with a digit on each side.
pub inline fn is_in_number(notice: [u8], from: Int, to: Int) -> Bool {
  notice.slice(from - 1, to + 1) is some([left, ' ' | ',' | '.', right])
    and left.is_digit()
    and right.is_digit()
}
