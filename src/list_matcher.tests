import ./matcher { Matcher }
import ./plain
import ./recipe { Column, Frame, Rule, Side }

fn digits(name: Str, gap: Str, symbols: Str = "") -> Column {
  Column { name, classes: [:digits], symbols, gap }
}

fn words(name: Str, gap: Str) -> Column {
  Column { name, classes: [:digits, :uppercase, :lowercase], symbols: " ", gap }
}

fn list_of(columns: [Column]) -> ListRule {
  ListRule { frame: Frame { before: "Items:\n", after: "\nEnd", label: :before }, columns }
}

// Returns the values with a | between them, or else the doubt.
fn found(rule: ListRule, notice: Str) -> Text {
  match ListMatcher(rule).find(notice) {
    :cells(cells) => cells.map(cell => notice[cell.start..cell.end]).join("|")
    :doubt(:competing(a, b)) => "{notice[a.start..a.end]} or {notice[b.start..b.end]}"
    :doubt(:nothing_fits(near)) => "stopped at {notice[near..]}"
    :doubt(:part_of_number(_, at)) => "cut at {notice[at..]}"
    :doubt(doubt) => "{doubt}"
  }
}

const goods = list_of([digits("qty", " x "), words("name", "\n")])

fn goods_in(frame: Frame) -> ListRule { ListRule { ..goods, frame } }

test "a list is read as whole items, and identical ones are separate" {
  expect found(goods, "Items:\n1  x   Box 2 x 4\n2 x Jug\n2 x Jug\nEnd")
    == "1|Box 2 x 4|2|Jug|2|Jug"
}

test "all the text between the anchors has to be whole items" {
  expect found(goods, "Items:\n1 x Jug\n1 x A & B\n1 x Cup\nEnd") == "stopped at & B\n1 x Cup\nEnd"
  expect found(goods, "Items:\n1 x Jug\n\n1 x Cup\nEnd") == "stopped at \n1 x Cup\nEnd"
  expect found(goods, "Items:\n1 x Jug\n2\nEnd") == "stopped at \nEnd"
  expect found(goods, "Items:\n1 x Oak  tray\nEnd") == "stopped at  tray\nEnd"
  expect found(goods, "Items:\n1 x Jug \nEnd") == "stopped at \nEnd"
  expect found(goods, "Items:\n\nEnd") == "stopped at \nEnd"
}

test "two readings compete, whether they differ inside, at the end or at the start" {
  colours = list_of([words("name", " "), words("colour", "\n")])
  expect found(colours, "Items:\nTea towel  Red\nEnd") == "Tea towel|Red"
  expect found(colours, "Items:\nTea towel Red\nEnd") == "Tea or Tea towel"
  expect found(goods_in(Frame { ..goods.frame, after: "\n" }), "Items:\n1 x Jug\n2 x Cup\n")
    == "Jug or 2"
  expect found(
    goods_in(Frame { ..goods.frame, before: "\n", label: :after }),
    "\n1 x Jug\n2 x Cup\nEnd",
  ) == "1 or 2"
}

test "a second label has to occur once, even indented or quoted" {
  notice = "Items:\n1 x Jug\nEnd\n{each("", "  ", "> ")}End"
  expect found(goods, notice) == "1|Jug"
  expect found(goods_in(Frame { ..goods.frame, second_label: :after }), notice)
    .contains("repeated_l")
}

test "of several starts, the doubt is about the longest reading" {
  rule = goods_in(Frame { ..goods.frame, before: "\n\n", label: :after })
  expect found(rule, "\n\n1?\n\n2 x Jug\n3 x &\n\n4?\nEnd") == "stopped at &\n\n4?\nEnd"
}

test "one separator between two values' digits is part of a number, unless it's exempt" {
  var rule = list_of([words("name", " "), digits("qty", "\n")])
  expect found(rule, "Items:\nBolt 1  200\nEnd") == "Bolt 1|200"
  expect found(rule, "Items:\nBolt 1 200\nEnd") == "cut at  200\nEnd"
  rule.columns[0].may_split_number = true
  expect found(rule, "Items:\nBolt 1 200\nEnd") == "Bolt 1|200"
}

// Checks the items, or else that the reason for having none is true.
fn expect_plain_answer(matcher: ListMatcher, notice: [u8]) {
  rule = matcher.rule
  finding = matcher.find(notice)
  if plain.search_list(rule, notice) is some(spans) {
    expect finding is :cells(cells) and cells.map(cell => (Int(cell.start), Int(cell.end))) == spans
    return
  }

  :doubt(doubt) = finding else panic("a doubtful notice has items")
  readings = plain.readings(rule, notice)
  field = plain.rule_of(rule, rule.columns[0])
  match doubt {
    :competing(a, b) => {
      expect readings.size > 1 and a != b
      expect [a, b].all(span => readings.any(reading => reading.has((span.start, span.end))))
    }
    :part_of_number(..) => expect readings.size == 1
    :nothing_fits(_) => expect readings.is_empty()
    :missing_anchor(_) => expect Matcher(field).find(notice) == :doubt(doubt)
    else => expect [rule.frame.label, rule.frame.second_label].any(label => {
      Matcher(Rule { ..field, label }).find(notice) == :doubt(doubt)
    })
  }
}

test "every short notice gets the plain search's items" {
  var columns: List<Column> = [digits("a", each(" ", ",", ", "), each("", " ,"))]
  if each(false, true) { columns.push(digits("b", each(" ", ","), " ")) }
  matcher = ListMatcher(ListRule {
    frame: Frame { before: each("", ","), after: each("", " "), label: none },
    columns,
  })

  var notices: List<Text> = [""]
  for _ in 0..6 {
    notices = notices.flat_map(notice => ["1", " ", ","].map(next => "{notice}{next}"))
    for notice in notices { expect_plain_answer(matcher, notice) }
  }
}

// Some of these could also be part of a value.
const texts: List<Text> = [" ", ".", "\n", " x ", "; ", " ;", "\nNo ", "1"]

fn text_for(pick: u8) -> Text { texts[pick % texts.size] }

data AnyColumn { gap: u8, has_symbols: Bool, may_split_number: Bool }

data AnyFrame {
  before: u8,
  after: u8,
  label: Side?,
  second_label: Side?,
  padded: Bool,
  may_split_number: List<Side>,
}

test "any list, whole or damaged, gets the plain search's items" (
  drawn: AnyFrame,
  first: AnyColumn,
  rest: List<AnyColumn>,
  values: List<(u8, Bool)>,
  damage: (u8, u8)?,
) {
  picks = [first] + rest.first_items(2)
  columns = List.filled_by(picks.size, i => Column {
    ..digits("c{i}", text_for(picks[i].gap), if picks[i].has_symbols { " ." } else { "" }),
    may_split_number: picks[i].may_split_number,
  })

  frame = Frame {
    before: text_for(drawn.before),
    after: text_for(drawn.after),
    label: drawn.label,
    second_label: drawn.second_label,
    padded: drawn.padded and text_for(drawn.before).ends_with(" "),
    may_split_number: drawn.may_split_number,
  }

  var notice = "{each("", "2")}{frame.before}{if frame.padded { "  " } else { "" }}7"
  for i, (value, is_wide) in values.first_items(each(0..6)) {
    gap = columns[i % columns.size].gap
    notice.add(gap.replace(" ", if is_wide { "   " } else { " " }))
    notice.add(["7", "23", "4", "5 6", "8.1"][value % 5])
  }

  notice.add("{frame.after}{each("", "3")}")
  if damage is some((position, pick)) { notice.insert(position % notice.size, text_for(pick)) }
  expect_plain_answer(ListMatcher(ListRule { frame, columns }), notice)
}
