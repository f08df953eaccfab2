// Returns each letter that counts as a word by itself.
fn letters(notice: Str) -> Text {
  var found = ""
  for (at, c) in unicode.char_indices(notice) {
    if has_word(notice, at, at + c.utf8_size()) { found.push_char(c) }
  }

  found
}

test "letters in tags and entities are no words" {
  expect letters("<td\n class=\"a&b\">Né&nbsp;x&#xA3;<!-- c --></td>円") == "Néx円"
  expect letters("a < b > c") == "ac"
}

test "a bracket or an & that's no markup hides nothing" {
  expect letters("a -> b <c") == "abc"
  expect letters("a < b <i>c") == "abc"
  expect letters("< 5 kg\nSum\n> x") == "kgSumx"
  expect letters("R&D fee; x &y") == "RDfeexy"
}

test "a range has a word only if one is inside it" {
  expect has_word("<b>Sum</b>", 1, 4)
  expect not has_word("Sum<b>&amp;</b>due", 3, 15)
  expect not has_word("Sum", 1, 1)
}
