import ./words { words_of }

fn proposed(contexts: [Str], side: Side, reach: Reach = :whole_words) -> List<Text> {
  propose(contexts, side, reach).map(anchor => "{anchor}")
}

test "an anchor runs to a line break" {
  expect proposed(["Ann\nShip to:\n  ", "Bob\nShip to:\n  "], :before) == ["\n  ", "\nShip to:\n  "]
  expect proposed([" kg\r\nA", " kg\r\nB"], :after) == [" kg\r\n"]
}

test "on a long line, an anchor has three words" {
  expect proposed(["Thank you for your order "], :before)[0] == " for your order "
  expect proposed([" has been sent to you"], :after)[0] == " has been sent "
  expect proposed(["<tr><td>Total</td><td>"], :before)[0] == ">Total</td><td>"
}

test "an anchor stops at a number, even one that the samples share" {
  expect proposed(["On 2027-01-07, total ", "On 2027-01-07, total "], :before)[0] == ", total "
}

test "part of a word is only proposed on request" {
  contexts = ["Ann, order ", "Jan, order "]
  expect proposed(contexts, :before) == [", order "]
  expect proposed(contexts, :before, :part_words) == [", order ", "n, order "]
}

test "a wide letter is a word" {
  expect proposed(["田中様の注文：", "佐藤様の注文："], :before) == ["の注文：", "様の注文："]
}

test "characters that only share a byte aren't shared" {
  expect proposed([" é", " è"], :after) == [" "]
  expect proposed(["a", "b"], :before) == []
  expect proposed(["", "b"], :after) == []
}

test "each anchor is in every sample, and extends the last" (shared: Text, a: Text, b: Text) {
  afters = propose([shared + a, shared + b], :after, :part_words)
  befores = propose([a + shared, b + shared], :before, :part_words)
  expect afters.all(anchor => (shared + a).starts_with(anchor) and (shared + b).starts_with(anchor))
  expect befores.all(anchor => (a + shared).ends_with(anchor) and (b + shared).ends_with(anchor))
  for anchors in [afters, befores] {
    expect anchors.map(anchor => anchor.size).is_sorted()
    expect (anchors.last() else "").size >= shared.size
  }
}

fn words_in(text: Str) -> List<Text> { words_of(text).map(word => "{text[word.start..word.end]}") }

test "a word is a run of letters, or one wide letter" {
  expect words_in("2x Café-au 合計b") == ["x", "Café", "au", "合", "計", "b"]
}

test "a run of Korean letters is one word, and a mark belongs to its letter's word" {
  expect words_in("총 VAT포함 की e\u{301}t か\u{3099}か 7\u{20e3}a")
    == ["총", "VAT포함", "की", "e\u{301}t", "か\u{3099}", "か", "a"]
}

test "a letter is only parted from its marks on request" {
  expect proposed([" か\u{3099}", " か"], :after) == [" "]
  expect proposed([" か\u{3099}", " か"], :after, :part_words) == [" ", " か"]
  contexts = ["e\u{323}\u{302}: ", "o\u{323}\u{302}: "]
  expect proposed(contexts, :before) == [": "]
  expect proposed(contexts, :before, :part_words) == [": ", "\u{323}\u{302}: "]
}

// Other ways to write a and b, which mustn't change where a word begins or ends.
const spellings: List<(Text, Text)> = [
  ("결", "제"),
  ("\u{1100}\u{1167}\u{11af}", "\u{110c}\u{1166}"),  // the same, letter by letter
  ("की", "र्"),
  ("e\u{301}", "e\u{323}\u{302}"),
  ("e\u{301}", "o\u{301}"),
  ("e", "o\u{20dd}"),
]

fn text_of(picks: [u8]) -> Text {
  picks.map(pick => ["a", "b", "a", " ", " ", ":", "7", "\n", "合"][pick % 9]).join("")
}

fn spelled(text: Str, spelling: (Text, Text)) -> Text {
  text.replace("a", spelling.0).replace("b", spelling.1).replace("合", "か\u{3099}")
}

test "in any script, words and anchors end where they do in Latin letters" (
  shared: List<u8>,
  ends: (List<u8>, List<u8>),
  side: Side,
) {
  spelling = each(spellings)
  latin =
    [ends.0, ends.1].map(end => text_of(if side is :before { end + shared } else { shared + end }))
  other = latin.map(text => spelled(text, spelling))
  expect words_in(other[0]) == words_in(latin[0]).map(word => spelled(word, spelling))
  expect proposed([other[0], other[1]], side)
    == proposed([latin[0], latin[1]], side).map(anchor => spelled(anchor, spelling))
}
