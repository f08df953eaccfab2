import ./anchors { proposed }
import ./recipe { Side }

fn word_texts(text: Str) -> List<Text> {
  words_of(text).map(word => "{text[word.start..word.end]}")
}

test "a word is a run of letters, or one wide letter" {
  expect word_texts("2x Café-au 合計b") == ["x", "Café", "au", "合", "計", "b"]
}

test "a run of Korean letters is one word, and a mark belongs to its letter's word" {
  expect word_texts("총 VAT포함 की e\u{301}t か\u{3099}か 7\u{20e3}a")
    == ["총", "VAT포함", "की", "e\u{301}t", "か\u{3099}", "か", "a"]
}

// Other ways to write a and b, which mustn't change where a word begins or ends.
const spellings: List<(Text, Text)> = [
  ("결", "제"),
  ("\u{1100}\u{1167}\u{11af}", "\u{110c}\u{1166}"),  // the same, letter by letter
  ("की", "र्"),
  ("e\u{301}", "e\u{323}\u{302}"),
  ("e\u{301}", "o\u{301}"),
  ("e", "o\u{20dd}"),
]

fn text_of(picks: [u8]) -> Text {
  picks.map(pick => ["a", "b", "a", " ", " ", ":", "7", "\n", "合"][pick % 9]).join("")
}

fn spelled(text: Str, spelling: (Text, Text)) -> Text {
  text.replace("a", spelling.0).replace("b", spelling.1).replace("合", "か\u{3099}")
}

test "in any script, words and anchors end where they do in Latin letters" (
  shared: List<u8>,
  ends: (List<u8>, List<u8>),
  side: Side,
) {
  spelling = each(spellings)
  latin =
    [ends.0, ends.1].map(end => text_of(if side is :before { end + shared } else { shared + end }))
  other = latin.map(text => spelled(text, spelling))
  expect word_texts(other[0]) == word_texts(latin[0]).map(word => spelled(word, spelling))
  expect proposed([other[0], other[1]], side)
    == proposed([latin[0], latin[1]], side).map(anchor => spelled(anchor, spelling))
}
