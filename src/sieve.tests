// The filter can't tell the first three apart, so phrases often pass it without matching.
const letters: [u8; 4] = ['a', 'A', 0xc1, ' ']

fn spell(seed: u16) -> Phrase {
  List.filled_by(window_size + Int(seed) % 3, i => letters[(Int(seed) >> (2 * i)) & 3])
}

fn plain_places(text: [u8], phrase: [u8]) -> Places {
  match List.filled_by(text.size, at => at).filter(at => text[at..].starts_with(phrase)) {
    [] => :nowhere
    [only] => :once(only)
    [first, second, ..] => :repeated(first, second)
  }
}

test "it finds what a plain search does, whatever it took to be typical" (
  seeds: List<u16>,
  pieces: List<(u8, u8)>,
  typical_size: u8,
) {
  phrases = seeds.map(seed => spell(seed))
  var text = List<u8>()
  for (choice, count) in pieces {
    text.grow_by(Int(count) % 40, letters[choice % 4])
    if phrases.size > 0 {
      text.extend(phrases[choice % phrases.size].first_items(count % 9))
    }
  }

  expect Sieve(phrases, text.first_items(typical_size)).find(text)
    == phrases.map(phrase => plain_places(text, phrase))
}

test "a phrase is found once at every position around the edges of blocks" {
  phrase = each("No: ", "....No", "No....")
  sieve = Sieve([copy phrase.bytes], "........")
  for size in [6, 66, 67, 68, 130, 131, 132, 150] {
    for at in 0..=size - phrase.size {
      text = "{".".repeat(at)}{phrase}{".".repeat(size - phrase.size - at)}"
      expect sieve.find(text) == [:once(at)]
      expect sieve.find(text[..at + phrase.size - 1]) == [:nowhere]
      expect sieve.find(text[at + 1..]) == [:nowhere]
    }
  }
}

test "hits in every block of a long text don't hide a phrase at the edge of a stretch" {
  sieve = Sieve([copy "....".bytes, copy "No: ".bytes], [])
  at = stretch * block + each(-4..4)
  expect sieve.find("{".".repeat(at)}No: {".".repeat(each(0, 64, 200))}")
    == [:repeated(0, 1), :once(at)]
}

test "there may be more phrases than one pass takes" {
  phrases = List<Phrase>.filled_by(40, i => copy "<{i.zero_pad(2)}>".bytes)
  text = phrases.flatten()
  expect Sieve(phrases, text).find(text) == List.filled_by(40, i => Places.once(4 * i))
}

test "a window avoids the markup that every row has" {
  var survey = Survey {}
  survey.add("<TD>mug</TD><TD>".repeat(300) + "<TD>total</TD><TD>")
  expect survey.rarest_window(copy "<TD>total</TD><TD>".bytes) == 1
}
