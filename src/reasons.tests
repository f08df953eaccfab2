import ./extractor { problems, read_due }

test "a reason quotes only a little of a long line" {
  [reason] = problems("For: Ann.\nTotal: {"x".repeat(1000)}\n") else panic("one problem")
  expect reason == "total: no value fits: \"Total: {"x".repeat(40)}\" on line 2"
}

test "a reason's quote doesn't end in part of a character" {
  expect problems("For: Ann.\nTotal: {"円".repeat(20)}\n")
    == ["total: no value fits: \"Total: {"円".repeat(13)}\" on line 2"]
}

const letters_of_each_size: List<Text> = ["x", "é", "円", "𠮷"]

test "whatever a reason quotes is in the notice" (runs: List<(u8, u8)>) {
  words =
    runs.map(((letter, count)) => letters_of_each_size[letter % 4].repeat(count % 30)).join("")
  name = each("For: A{words}.{words}.", "{words}For: {words}For: {words}", "{words}For: 7{words}.")
  notice = "{name}\nTotal: 5\n"
  [reason] = problems(notice) else panic("only the name is in doubt")
  for i, piece in reason.split('"').list() {
    if i % 2 == 1 { expect notice.contains(piece) }
  }
}

test "a value that's out of place has its whole line quoted, unless that's very long" {
  line = "Paid{".".repeat(100)} £1;"
  expect read_due("{line}\n") == "out of place: \"{line}\" on line 1"
  expect read_due("{".".repeat(5000)} £1;") == "out of place: \"{".".repeat(197)} £1;\" on line 1"
}
