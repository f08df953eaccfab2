// With so few bytes, phrases often match, overlap and nearly match.
table Letter | byte: u8 {
  a          | 'a'
  z          | 'Z'
  space      | ' '
  high       | 0xc3
}

fn plain_find(text: [u8], phrase: [u8], from: Int) -> Int? {
  for at in from..text.size {
    if text[at..].starts_with(phrase) { return at }
  }

  none
}

test "it finds what a plain search does" (
  first: Letter,
  rest: List<Letter>,
  pieces: List<(Letter, u8)>,
  from: u8,
) {
  phrase = [first.byte] + rest.first_items(4).map(letter => letter.byte)
  var text = List<u8>()
  for (letter, count) in pieces {
    text.grow_by(Int(count) % 40, letter.byte)
    text.extend(phrase.first_items(Int(count) % 7))
  }

  expect Needle(phrase).find(text, from) == plain_find(text, phrase, from)
}

test "a phrase is found at every position around the edges of blocks" {
  needle = Needle("No: ")
  for size in [4, 5, 66, 67, 68, 130, 131, 132, 150] {
    for at in 0..=size - 4 {
      text = "{".".repeat(at)}No: {".".repeat(size - 4 - at)}"
      expect needle.find(text, 0) == at
      expect needle.find(text, at) == at
      expect needle.find(text, at + 1) == none
      expect needle.find(text[..at + 3], 0) == none
    }
  }
}

test "a phrase may be longer than a block or than the text" {
  phrase = "ab".repeat(50) + "c"
  expect Needle(phrase).find("ab".repeat(200) + "c", 0) == 300
  expect Needle(phrase).find("ab", 0) == none
  expect Needle("a").find("", 0) == none
  expect Needle("a").find("a", 9) == none
}
