pub fn proposed(contexts: [Str], side: Side, reach: Reach = :whole_words) -> List<Text> {
  propose(contexts, side, reach).map(anchor => "{anchor}")
}

test "an anchor runs to a line break" {
  expect proposed(["Ann\nShip to:\n  ", "Bob\nShip to:\n  "], :before) == ["\n  ", "\nShip to:\n  "]
  expect proposed([" kg\r\nA", " kg\r\nB"], :after) == [" kg\r\n"]
}

test "on a long line, an anchor has three words" {
  expect proposed(["Thank you for your order "], :before)[0] == " for your order "
  expect proposed([" has been sent to you"], :after)[0] == " has been sent "
  expect proposed(["<tr><td>Total</td><td>"], :before)[0] == ">Total</td><td>"
}

test "an anchor stops at a number, even one that the samples share" {
  expect proposed(["On 2027-01-07, total ", "On 2027-01-07, total "], :before)[0] == ", total "
}

test "part of a word is only proposed on request" {
  contexts = ["Ann, order ", "Jan, order "]
  expect proposed(contexts, :before) == [", order "]
  expect proposed(contexts, :before, :part_words) == [", order ", "n, order "]
}

test "a wide letter is a word" {
  expect proposed(["田中様の注文：", "佐藤様の注文："], :before) == ["の注文：", "様の注文："]
}

test "characters that only share a byte aren't shared" {
  expect proposed([" é", " è"], :after) == [" "]
  expect proposed(["a", "b"], :before) == []
  expect proposed(["", "b"], :after) == []
}

test "each anchor is in every sample, and extends the last" (shared: Text, a: Text, b: Text) {
  afters = propose([shared + a, shared + b], :after, :part_words)
  befores = propose([a + shared, b + shared], :before, :part_words)
  expect afters.all(anchor => (shared + a).starts_with(anchor) and (shared + b).starts_with(anchor))
  expect befores.all(anchor => (a + shared).ends_with(anchor) and (b + shared).ends_with(anchor))
  for anchors in [afters, befores] {
    expect anchors.map(anchor => anchor.size).is_sorted()
    expect (anchors.last() else "").size >= shared.size
  }
}

test "a letter is only parted from its marks on request" {
  expect proposed([" か\u{3099}", " か"], :after) == [" "]
  expect proposed([" か\u{3099}", " か"], :after, :part_words) == [" ", " か"]
  contexts = ["e\u{323}\u{302}: ", "o\u{323}\u{302}: "]
  expect proposed(contexts, :before) == [": "]
  expect proposed(contexts, :before, :part_words) == [": ", "\u{323}\u{302}: "]
}
