import ./plain

fn number_rule(before: Str, after: Str, label: Side?, symbols: Str = ".") -> Rule {
  Rule { name: "total", before, after, label, classes: [:digits], symbols }
}

fn span(start: Size, end: Size) -> Span { Span { start, end } }

test "a value is the span between its anchors" {
  total = Matcher(number_rule("Total: ", "\n", :before))
  expect total.find("Hi\nTotal: 12.50\nBye\n") == :value(span(10, 15))

  count = Matcher(number_rule("\n", " items", :after))
  expect count.find("Hi\n7\n12 items\n") == :value(span(5, 7))
}

test "an empty anchor is the notice's edge" {
  whole = Matcher(number_rule("", "", none))
  expect whole.find("123") == :value(span(0, 3))
  expect whole.find("123\n") == :doubt(:nothing_fits(0))
  expect whole.find("") == :doubt(:nothing_fits(0))
}

test "a notice with a missing anchor has no value" {
  total = Matcher(number_rule("Total: ", "\n", :before))
  expect total.find("Sum: 12.50\n") == :doubt(:missing_anchor(:before))
  expect total.find("Total: 12.5") == :doubt(:missing_anchor(:after))
}

test "part of a value is never taken for the whole" {
  total = Matcher(number_rule("Total: ", "\n", :before))
  expect total.find("Total: 1,200.00\n") == :doubt(:nothing_fits(7))
  expect total.find("Total: -5\n") == :doubt(:nothing_fits(7))
  expect total.find("Total: \n") == :doubt(:nothing_fits(7))
}

test "a second label competes, whatever follows it" {
  total = Matcher(number_rule("Total: ", "\n", :before))
  second = each("2", "1", "see below")
  expect total.find("Total: 1\nTotal: {second}\n") == :doubt(:repeated_label(:before, 7, 16))
}

test "two places to stop or to start compete" {
  expect Matcher(number_rule("#", ".", :before)).find("#1.5.")
    == :doubt(:competing(span(1, 2), span(1, 4)))
  expect Matcher(number_rule(".", "%", :after)).find(".1.5%")
    == :doubt(:competing(span(1, 4), span(3, 4)))
  expect Matcher(number_rule("|", "|", none)).find("|1|x|2|")
    == :doubt(:competing(span(1, 2), span(5, 6)))
}

test "padding is never part of a value, even one that may have spaces" {
  total = Matcher(Rule { ..number_rule("Sum ", ";", each(labels), symbols: " "), padded: true })
  expect total.find("Sum 1 200;") == :value(span(4, 9))
  expect total.find("Sum    20;") == :value(span(7, 9))
  expect total.find("Sum      ;") is :doubt(:nothing_fits(_))
  expect total.find("Sum \t20;") is :doubt(:nothing_fits(_))
}

// Checks the value, or else that the reason for having none is true.
fn expect_plain_answer(rule: Rule, notice: [u8]) {
  finding = Matcher(rule).find(notice)
  if plain.search(rule, notice) is some((start, end)) {
    expect finding == :value(span(start, end))
    return
  }

  :doubt(doubt) = finding else panic("a doubtful notice has a value")
  positions = [plain.starts(rule, notice), plain.ends(rule, notice)]
  match doubt {
    :missing_anchor(side) => expect positions[Int(side)].is_empty()
    :repeated_label(side, first, second) => {
      expect rule.label == side
      expect positions[Int(side)].first_items(2) == [first, second]
    }
    :repeated_line(first, second) => {
      expect rule.label is some(side) and positions[Int(side)].size == 1
      expect plain.label_lines(rule, notice).first_items(2) == [first, second]
    }
    :competing(a, b) => {
      expect plain.fits(rule, notice).first_items(2) == [(a.start, a.end), (b.start, b.end)]
    }
    :part_of_number(part, separator_at) => {
      expect plain.fits(rule, notice) == [(part.start, part.end)]
      side = plain.cut_sides(rule, notice, part.start, part.end)[0]
      expect separator_at == if side is :before { part.start - 1 } else { part.end }
    }
    :nothing_fits(near) => {
      expect near == positions[Int(rule.label else :before)][0]
      expect plain.fits(rule, notice).is_empty()
      expect positions.all(found => not found.is_empty())
    }
  }
}

// Some of these anchors are allowed in a value too, and some overlap themselves or each other.
const anchors: List<Text> = ["", "x", ".", "..", "x1"]
const labels: List<Side?> = [none, :before, :after]

// Tries every notice that's made of up to five of these pieces.
fn expect_plain_answers(rule: Rule, pieces: [Str]) {
  var notices: List<Text> = [""]
  for _ in 0..5 {
    notices = notices.flat_map(notice => pieces.map(next => "{notice}{next}"))
    for notice in notices { expect_plain_answer(rule, notice) }
  }
}

test "every short notice gets the plain search's answer" {
  rule = number_rule(anchors[each(0..5)], anchors[each(0..5)], labels[each(0..3)])
  expect_plain_answers(rule, ["1", ".", "x"])
}

test "every short notice with padding gets the plain search's answer" {
  rule = number_rule(each(" ", "x ", "1 "), each("", " ", "x"), each(labels), each("", " "))
  expect_plain_answers(Rule { ..rule, padded: true }, ["1", " ", "x"])
}

test "every short notice with several lines gets the plain search's answer" {
  label = each("\n", "\nx", "\r\nx", "\n x", "\n ", "\n\n", "x\n")
  rule = each(number_rule(label, "", :before), number_rule("x", label, :after))
  expect_plain_answers(rule, ["1", "x", label, each(" ", "\n>\t")])
}

test "every short notice with a separator gets the plain search's answer" {
  separator = each(" ", ",", ".", "-")
  var rule = number_rule(each(separator, "x{separator}"), separator, each(labels), symbols: "")
  rule.classes.push(:lowercase)
  rule.padded = separator == " " and each(false, true)
  if each(labels) is some(side) { rule.may_split_number.push(side) }
  expect_plain_answers(rule, ["1", separator, "x"])
}

type Piece = before | after | digits(u8) | dot | accent | filler(u8)

test "a long notice gets the plain search's answer" (
  before: u8,
  after: u8,
  label: Side?,
  is_accent_allowed: Bool,
  head: List<Piece>,
  value_size: u8,
  tail: List<Piece>,
) {
  var rule = number_rule(anchors[Int(before) % 5], anchors[Int(after) % 5], label)
  if is_accent_allowed { rule.classes.push(:non_ascii) }
  middle: List<Piece> = [:before, :digits(value_size), :after]
  var notice = ""
  for piece in head.first_items(4) + middle + tail.first_items(4) {
    notice.add(match piece {
      :before => rule.before
      :after => rule.after
      :digits(size) => "7".repeat(Int(size) % 80)
      :dot => "."
      :accent => "é"
      :filler(size) => "-".repeat(Int(size) % 80)
    })
  }

  expect_plain_answer(rule, notice)
}
