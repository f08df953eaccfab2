fn Sample.values(self) -> List<Text> {
  @marks.map(mark => "{mark.name}={@notice[mark.span.start..mark.span.end]}")
}

test "marks are taken out, and their values stay" {
  sample = Sample.parse("a", `Order {{id=A-1}} for {{name=José = Joe}}.`)
  expect sample.notice == "Order A-1 for José = Joe."
  expect sample.values() == ["id=A-1", "name=José = Joe"]
}

test "other braces are ordinary text" {
  sample = Sample.parse("a", `{{ x }} {{=}} {{y}} {{{id=1}}} {{`)
  expect sample.notice == `{{ x }} {{=}} {{y}} {1} {{`
  expect sample.values() == ["id=1"]
  expect Sample.parse("a", each(`<a href="{{url}}" id=1>`, `{{` + "\nx=1}}")).marks.is_empty()
}

test "a bad mark is refused, with its line" {
  expect Sample.parse("a", "\n" + `{{id=1`) fails BadMark { line: 2, problem: :unclosed, .. }
  expect Sample.parse("a", `{{id=1} {{n=2}}`) fails BadMark { name: "id", problem: :unclosed, .. }
  expect Sample.parse("a", `{{id=}}`) fails BadMark { problem: :empty, .. }
  expect Sample.parse("a", `{{id=1}} {{id=1}}`) fails BadMark { problem: :repeated, .. }
}

test "marking any values gives back the notice and those values" (pieces: List<(Text, Text)>) {
  var marked = "", notice = "", values = List<Text>()
  for i, (text, value) in pieces {
    fixed = text.replace(`{`, "(")
    wanted = "v{value.replace(`{`, "(").replace("}", ")")}"
    marked.add("{fixed}\{\{f{i}={wanted}}}")
    notice.add("{fixed}{wanted}")
    values.push("f{i}={wanted}")
  }

  sample = Sample.parse("a", marked)
  expect sample.notice == notice.trim_prefix("\u{feff}")
  expect sample.values() == values
}

test "whatever a mark is called, it's either read or refused" (words: Text, value: u8) {
  name = words.split_in(ascii_set("\{}=\n")).list().join("")
  if name.is_empty() { return }

  marked = "Total: \{\{{name}={value}}}."
  if FieldName.of(name.trim_prefix("item.")) is none {
    expect Sample.parse("a", marked) fails BadMark { .. }
  } else if name.starts_with("item.") {
    expect Sample.parse("a", marked).item_marks is [mark] and "item.{mark.name}" == name
  } else {
    expect Sample.parse("a", marked).values() == ["{name}={value}"]
  }
}

type Token = open | close | name | equals | accent

test "any mix of braces is read or refused" (tokens: List<Token>) {
  marked = tokens.map(token => [`{`, "}", "n", "=", "é"][Int(token)]).join("")
  sample = Sample.parse("a", marked) catch _ { return }
  expect sample.notice.size == marked.size - sample.marks.sum(mark => mark.name.size + 5)
}

test "a column is marked many times, apart from any field of the same name" {
  sample = Sample.parse("a", `{{n=2}}: {{item.n=Oak tray}}, {{item.n=Jug}}. {{item=x}}`)
  expect sample.notice == "2: Oak tray, Jug. x"
  expect sample.values() == ["n=2", "item=x"]
  expect sample.item_marks.map(mark => "{mark.name}") == ["n", "n"]
  expect sample.list_span() == Span { start: 3, end: 16 }
}

test "a bad mark in a list is refused" {
  expect Sample.parse(
    "a",
    each(`{{item.=1}}`, `{{item.a.b=1}}`, `{{item.item.a=1}}`),
  ) fails BadMark { problem: :misnamed, .. }
  expect Sample.parse(
    "a",
    each(`{{item.a= 1}}`, `{{item.a=1 }}`, `{{item.a=1  2}}`),
  ) fails BadMark { name: "item.a", problem: :spaced, .. }
  expect Sample.parse("a", `{{item.a=1` + each("\n2}}", "\r}}\n")) fails BadMark {
    problem: :wrapped,
    ..,
  }

  expect Sample.parse("a", `{{item.a=1}}` + "\n" + `{{id=2}} {{item.a=3}}`) fails BadMark {
    line: 2,
    name: "id",
    problem: :inside_list,
    ..,
  }
}
