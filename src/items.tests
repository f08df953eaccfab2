import ./marking { samples_of }

fn columns_from(texts: [Str]) -> Columns? { learn_columns(samples_of(texts)) }

fn refusal_of(texts: [Str]) -> Text {
  _ = columns_from(texts) catch BadItems(refusal) { return "{refusal}" }
  panic("the samples were accepted")
}

test "a column has all its values' characters, and a gap with single spaces" {
  expect columns_from([
    "[item.n=2]  x [item.name=A-B]\n  [item.n=1.5] x   [item.name=C]",
    "[item.n=3] x [item.name=D 4]",
  ])
    == [
      Column { name: "n", classes: [:digits], symbols: ".", gap: " x " },
      Column { name: "name", classes: [:digits, :uppercase], symbols: " -", gap: "\n " },
    ]
  expect columns_from(["[n=1]"]) == none
}

test "a gap may only split a number if a sample does so there" {
  columns = columns_from([
    "[item.a=1]  [item.b=2],[item.c=X] [item.a=3] [item.b=Y],[item.c=4]",
    "[item.a=Z] [item.b=5],[item.c=6]",
  ])
  expect columns is some(all) and all.map(column => column.may_split_number) == [false, true, false]
}

test "every sample needs an item, and one needs two" {
  expect refusal_of(["none", "[item.a=1],[item.a=2]"])
    == "s1: no item is marked here, though one is in another sample"
  expect refusal_of(["[item.a=1],[item.b=2]", "[item.a=1],[item.b=2]"])
    .starts_with("no sample has two items")
}

test "items with other columns are refused" {
  odd = each("[item.a=1]", "[item.b=2],[item.a=1]", "[item.a=1],[item.c=2]", "[item.b=2]")
  expect refusal_of(["[item.a=1],[item.b=2]", "[item.a=1],[item.b=2]\n{odd}"])
    == "s2: line 2: each item needs the "
      + "columns of the first (s1: line 1), in the same order: item.a, item.b"
}

test "gaps that are empty or differ are refused" {
  expect refusal_of([each("[item.a=1][item.a=2]", "[item.a=1],[item.a=2][item.a=3]")])
    == "s1: line 1: there's no text between item.a and the next value"
  expect refusal_of(["[item.a=1], [item.a=2]", "\n[item.a=1],[item.a=2]"])
    == "s2: line 2: the text after item.a "
      + `differs from ", " (s1: line 1). Mark every item, and all of each value`
}
