import ./extractor { Extractor }
import ./learner { learn, learn_from }
import ./marking { marked }

// Returns whether the second field shares its anchor with the first.
fn is_shared(texts: [Str]) -> Bool { learn_from(texts).fields[1].shares_anchor }

test "two fields only share an anchor that's the very same stretch of every sample" {
  expect is_shared(["from [a=1] to [b=2] days"])
  expect is_shared(["from [a=1] to [b=2] days", "from [a=1] to   [b=2] days"])
  expect not is_shared(["from [a=1] to [b=2] days", "from [a=1] to x to [b=2] days"])
  expect not is_shared(["from [a=1]|to [b=2] days"])
  expect not is_shared(["from [a=1]; [b=2] days;", "x; [b=2] days; from [a=1]; x"])
}

test "however many parts a line has, its record has each of them once" (picks: List<u8>) {
  (separator, padding) = each((" ", ""), (", ", ""), (" | ", "   "), ("</td><td>", ""), ("\n", ""))
  recipe = learn(["", padding].map(spaces => {
    // sample_of would take a separator's | for a line break.
    Sample.parse("s", marked("Hi\nShip to [a=Ann]{separator}{spaces}[b=Lee] by courier\n"))
  }))

  parts = picks.first_items(4).map(pick => ["Eva", "Mary", "Wood"][pick % 3])
  notice = "Hi\nShip to {parts.join(separator + padding)} by courier\n"
  match Extractor(recipe).read(notice) {
    :record(values, _) => expect values.join(";") == parts.join(";")
    :set_aside(_) => expect parts.size != 2
  }
}
