import ./extractor { Extractor }
import ./marking { lines, sample_of, samples_of }
import ./plain

// `options` are the arguments of --allow.
pub fn learn_from(texts: [Str], options: [Str] = []) -> Recipe {
  learn(samples_of(texts), options.map(option => Allowance.parse(option)))
}

test "a rule has short anchors and its values' characters" {
  recipe = learn_from([
    "Hello Ann|Your order|Number: [id=A-17]|For: [name=Ann Lee]|Thanks",
    "Hello Bob|Your order|Number: [id=B-2]|For: [name=Bob O'Day]|Thanks",
  ])

  expect recipe.fields == [
    Rule {
      name: "id",
      before: "\nNumber: ",
      after: "\n",
      label: :before,
      classes: [:digits, :uppercase],
      symbols: "-",
    },
    Rule {
      name: "name",
      before: "\nFor: ",
      after: "\n",
      label: :before,
      classes: [:uppercase, :lowercase, :non_ascii],
      symbols: " '",
    },
  ]
}

test "samples that teach no recipe are refused" {
  expect learn_from([]) fails :no_marks
  expect learn_from(["plain"]) fails :no_marks
  expect learn_from(["a [n=1].", "a 1."]) fails :unmarked("n", "s2")
  expect learn_from(["a[n=1].", "b[n=1]."]) fails :no_fixed_text("n", :before)
  expect learn_from(["a [n=1][unit=kg]."]) fails :no_fixed_text("n", :after)
  expect learn_from(["a,[n=1],x", "b,[n=2],3,y"]) fails :ambiguous("n", "s2")
}

table Bit | text: Str {
  word    | "No"
  accent  | "é"
  colon   | ":"
  space   | " "
  newline | "\n"
  digit   | "7"
}

fn text_of(bits: [Bit]) -> Text { bits.first_items(6).map(bit => bit.text).join("") }

data Filling { head: List<Bit>, first: Bit, rest: List<Bit>, tail: List<Bit> }

fn Filling.value(self) -> Text { "{@first.text}{text_of(@rest)}" }

fn Filling.sample(self, before: Str, after: Str) -> Sample {
  sample_of("{text_of(@head)}{before}[v={@value()}]{after}{text_of(@tail)}")
}

test "by a plain search, an accepted recipe finds every marked value" (
  before: List<Bit>,
  after: List<Bit>,
  fillings: List<Filling>,
) {
  samples = fillings.first_items(3).map(filling => filling.sample(text_of(before), text_of(after)))
  recipe = learn(samples) catch _ { return }
  for sample in samples {
    span = sample.marks[0].span
    expect plain.search(recipe.fields[0], sample.notice) == (span.start, span.end)
    expect plain.misplaced(recipe.fields, sample.notice) == []
  }
}

test "with any spaces before or in the values, an accepted recipe finds them" (
  before: List<Bit>,
  fillings: List<(Filling, u8)>,
) {
  samples = fillings.first_items(3).map(((filling, width)) => {
    filling.sample("{text_of(before)}{" ".repeat(1 + width % 3)}", ";")
  })

  recipe = learn(samples) catch _ { return }
  for sample in samples {
    span = sample.marks[0].span
    expect plain.search(recipe.fields[0], sample.notice) == (span.start, span.end)
    expect plain.misplaced(recipe.fields, sample.notice) == []
  }
}

test "extract gets every marked value back from the saved recipe" (
  before: List<Bit>,
  after: List<Bit>,
  fillings: List<Filling>,
) {
  samples = fillings.first_items(3).map(filling => filling.sample(text_of(before), text_of(after)))
  recipe = learn(samples) catch _ { return }
  extractor = Extractor(Recipe.from_json(recipe.to_json()))
  for i, sample in samples {
    expect extractor.read(sample.notice) is :record([value], []) and value == fillings[i].value()
  }
}

test "extract gets two marked values back, whatever is around and between them" (
  before: List<Bit>,
  between: List<Bit>,
  after: List<Bit>,
  fillings: List<(Filling, Filling)>,
) {
  samples = fillings.first_items(3).map(((a, b)) => {
    values = "[a={a.value()}]{text_of(between)};[b={b.value()}]"
    sample_of("{text_of(a.head)}{text_of(before)}={values}.{text_of(after)}{text_of(b.tail)}")
  })

  recipe = learn(samples) catch _ { return }
  extractor = Extractor(Recipe.from_json(recipe.to_json()))
  for i, sample in samples {
    expect plain.misplaced(recipe.fields, sample.notice) == []
    expect extractor.read(sample.notice) is :record([a, b], [])
      and a == fillings[i].0.value()
      and b == fillings[i].1.value()
  }
}

test "a value between a clear label and a clear end is always learned" (
  first: Filling,
  more: List<Filling>,
) {
  fillings = [first] + more.first_items(3)
  recipe = learn(fillings.map(filling => filling.sample("\nTotal=", ";\n")))
  rule = recipe.fields[0]
  expect (rule.before, rule.after, rule.label) == ("\nTotal=", ";\n", :before)
}

// Returns the first field's value, or none if the notice is set aside.
pub fn extracted(recipe: Recipe, notice: Str) -> Text? {
  if Extractor(recipe).read(notice) is :record(values, _) { values[0] } else { none }
}

table OtherRow | title: Str {
  paid         | "Paid"
  refund       | "Refund"
  tax          | "Sales tax"
}

test "in any right-aligned column, the total comes from its own row" (
  spare_width: u8,
  above: List<(OtherRow, u16)>,
  total: u32?,
  below: List<(OtherRow, u16)>,
) {
  width = 20 + spare_width % 40
  currency = each("", "€", "EUR ")
  line_break = each("\n", "\r\n")
  recipe = learn(["4", "115"].map(amount => {
    value = "{currency}{amount}"
    row = "{"Total".pad_end(width - value.char_count())}[total={value}]"
    sample_of(["Order {amount}", row, "", "Thank you"].join(line_break))
  }))

  var rows = above.map(((row, amount)) => (row.title, u32(amount)))
  if total is some(amount) { rows.push(("Total", amount)) }
  for (row, amount) in below { rows.push((row.title, amount)) }

  var notice = "Order 7{line_break}"
  for (title, amount) in rows {
    notice.add("{title}{"{currency}{amount}".pad_start(width - title.size)}{line_break}")
  }

  notice.add("{line_break}Thank you")
  expect extracted(recipe, notice) == total.map(amount => "{currency}{amount}")
}

// What may keep a row's title out of its value's anchors.
const row_layouts: List<Text> = [
  "TITLE SPACES£VALUE",
  "TITLE ..SPACES.. VALUE",
  "TITLE at 20% VAT: VALUE",
  "TITLE amount of your order: VALUE",
  "  TITLE for NAME: VALUE",
  "<tr><td>TITLE</td><td>NAME</td><td>VALUE</td></tr>",
]

fn row_of(layout: Str, title: Str, name: Str, value: Str) -> Text {
  spaces = " ".repeat(name.size)
  layout
    .replace("TITLE", title)
    .replace("SPACES", spaces)
    .replace("NAME", name)
    .replace("VALUE", value)
}

test "whatever lies between its title and the total, no other row's amount is recorded" (
  above: List<OtherRow>,
  has_total: Bool,
  below: List<OtherRow>,
) {
  layout = each(row_layouts)
  line_break = each("\n", "\r\n")
  recipe = learn([("Ann", "[n=4]"), ("Jo", "[n=15]")].map(((name, mark)) => {
    sample_of(["Hello", row_of(layout, "Total", name, mark), "Thank you"].join(line_break))
  }))

  var rows: List<Text> = ["Hello"]
  for row in above.first_items(2) { rows.push(row_of(layout, row.title, "Carl", "1")) }
  if has_total { rows.push(row_of(layout, "Total", "Carl", "7")) }
  for row in below.first_items(2) { rows.push(row_of(layout, row.title, "Carl", "2")) }
  rows.push("Thank you")
  match extracted(recipe, rows.join(line_break)) {
    some(total) => expect total == "7"
    none => expect not has_total or rows.size > 3
  }
}

const markup_pieces: List<Text> = [
  "</td>",
  `<td style="text-align: right; font-weight: bold">`,
  "<span\n    class=\"a b c d\" width=\"80\">",
  "<!-- the amount is here -->",
  "&nbsp;",
  "&#xA3;",
  "\n  ",
]

fn markup_of(picks: [u8]) -> Text {
  picks.map(pick => markup_pieces[pick % markup_pieces.size]).join("")
}

test "whatever markup is around a value, its label reaches a word" (
  before: List<u8>,
  after: List<u8>,
) {
  cell = "{markup_of(before)}<b>VALUE</b>{markup_of(after)}"
  layout = each("<p>Total{cell}</p>", "<p>{cell}Total</p>")
  recipe = learn(["[n=4]", "[n=15]"].map(mark => sample_of(layout.replace("VALUE", mark))))
  notice = layout.replace("VALUE", "9")
  expect extracted(recipe, notice) == "9"
  expect extracted(recipe, notice.replace("Total", "Refund")) == none
}

test "a number with any separators is read whole, or not at all" (
  first: u16,
  groups: List<(u8, u16)>,
) {
  layout = each("NAME VALUE items", "NAME,VALUE items", "Paid VALUE.NAME", "Paid VALUE NAME")
  recipe = learn([("Ann", "[n=3]"), ("Bob", "[n=12]")].map(((name, mark)) => {
    sample_of(layout.replace("NAME", name).replace("VALUE", mark))
  }))

  var number = "{first}"
  for (separator, digits) in groups { number.add("{[" ", ",", "."][separator % 3]}{digits}") }
  notice = layout.replace("NAME", "Cy").replace("VALUE", number)
  expect extracted(recipe, notice) == if groups.is_empty() { number } else { none }
}

pub fn list_from(texts: [Str]) -> ListRule { learn_from(texts).list else panic("there's no list") }

test "a list that has a second reading, or no fixed text, is refused" {
  wordy = ["Items:|[item.a=Blue mug] [item.b=Dark red]|[item.a=Jug] [item.b=Red]|End"]
  expect list_from(wordy) fails :ambiguous_list("s1")

  open_ended = ["Items:|[item.n=1]|", "Items:|[item.n=1]|[item.n=2]|"]
  expect list_from(open_ended) fails :ambiguous_list("s2")

  unanchored = ["a[item.n=1],[item.n=2].", "b[item.n=1]."]
  expect list_from(unanchored) fails :no_fixed_text("item list", :before)
}

data MarkedList { head: List<Bit>, values: List<(Bit, Bit)>, tail: List<Bit> }

test "extract and a plain search get every marked item back from the saved recipe" (
  before: List<Bit>,
  gaps: (Bit, Bit, Bit),
  after: List<Bit>,
  lists: List<MarkedList>,
) {
  between_columns = "{gaps.0.text}{each("", ";")}"
  between_items = "{gaps.1.text}{gaps.2.text}"
  samples = lists.first_items(3).map(list => {
    pairs = [(Bit.digit, Bit.digit)] + list.values.first_items(3)
    items =
      pairs.map(((a, b)) => "[item.a={a.text.trim()}7]{between_columns}[item.b=7{b.text.trim()}]")
    text = "{text_of(before)}={items.join(between_items)}.{text_of(after)}"
    sample_of("{text_of(list.head)}{text}{text_of(list.tail)}")
  })

  learned = learn(samples) catch _ { return }
  recipe = Recipe.from_json(learned.to_json())
  for sample in samples {
    spans = sample.item_marks.map(mark => (Int(mark.span.start), Int(mark.span.end)))
    expect recipe.list is some(list) and plain.search_list(list, sample.notice) == spans
    expect Extractor(recipe).read(sample.notice)
      == :record([], spans.map(((start, end)) => sample.notice[start..end]))
  }
}

// Goods that begin like a line around their list, and others. No sample has an & or a bracket.
table Goods | title: Str             | is_ordinary: Bool {
  jug       | "Jug"                  | true
  tray      | "Oak tray"             | true
  pepper    | "Salt & pepper"        | false
  box       | "Shipping box"         | false
  large_box | "Shipping box (large)" | false
  label     | "Goods label"          | false
  odd_label | "Goods (label)"        | false
}

test "whatever its items are called, an order is whole or set aside" (
  first: Goods,
  rest: List<Goods>,
) {
  layout = each(
    "Goods for you|ITEMS|Shipping ID|",
    "ID|Goods for you\r|ITEMS\r|Shipping ID\r|",
    "<p>Goods</p><p>ITEMS</p><p>Shipping ID</p>",
  )

  between = if layout.has('<') { "</p><p>" } else if layout.has('\r') { "\r|" } else { "|" }
  recipe = learn(["1", "2"].map(id => {
    items = "[item.name=Blue mug] £[item.price=4]{between}[item.name=Cup] £[item.price=5]"
    sample_of(layout.replace("ID", id).replace("ITEMS", items))
  }))

  goods = [first] + rest.first_items(4)
  items = goods.map(item => "{item.title} £6").join(between)
  match Extractor(recipe).read(lines(layout.replace("ID", "3").replace("ITEMS", items))) {
    :record(_, found) => expect found.join(";") == goods.map(item => "{item.title};6").join(";")
    :set_aside(_) => expect not goods.all(item => item.is_ordinary)
  }
}

test "an allowance has to have the very name of some mark" {
  name = each("", "ID", "id ", "a", "item.id", "item.", "item.item.a", "list", "item list")
  expect learn_from(
    ["No [id=7]: [item.a=1],[item.a=2]; End"],
    ["id=-", "{name}=-", "item.a=-"],
  ) fails BadAllowance { problem: :unmarked, .. }
}

test "an allowance for a name that only some samples mark isn't the problem" {
  expect learn_from(["a 1.", "a [n=1]."], ["n=-"]) fails Refusal.unmarked("n", "s1")
}

test "an allowance that gives a sample a second value is refused, and no anchor grows to suit it" {
  greetings = ["Hello [name=Ann], 1 item", "Hello [name=Bob], 1 item, Cy"]
  expect learn_from(greetings, ["name=, "]).fields[0].after == ", "
  expect learn_from(greetings, ["name=, ", "name=1"]) fails :allows_too_much(["name"], "s2")
}

test "an allowance that gives a sample's list a second reading is refused" {
  texts = ["No [id=7]|Items:|[item.a=Blue mug] [item.b=Red]|[item.a=Jug] [item.b=Oak]|End"]
  expect learn_from(texts, ["item.b=-"]).list?.columns[1].symbols == "-"
  expect learn_from(texts, ["id=-", "item.b=-", "item.b= "]) fails :allows_too_much(
    ["item.b"],
    "s1",
  )
}

test "by a plain search, an allowance is refused just if it would lose a marked value" (
  before: List<Bit>,
  after: List<Bit>,
  fillings: List<Filling>,
) {
  samples = fillings.first_items(3).map(filling => filling.sample(text_of(before), text_of(after)))
  narrow = learn(samples) catch _ { return }
  allowances = [Allowance { name: "v", characters: each(": ", "7 ", "a:", "a7: ") }]
  wide = widen(narrow, allowances)
  if samples.all(sample => plain.search(wide.fields[0], sample.notice) is not none) {
    expect learn(samples, allowances) == wide
  } else {
    expect learn(samples, allowances) fails :allows_too_much(["v"], "s")
  }
}

test "if allowances spoil several parts of a sample, the first field is blamed before the list" {
  texts = [
    "A [a=1], 2, x|B [b=1], 2, y|Items:|[item.c=Oak cup] [item.d=Red]|[item.c=Jug] [item.d=Oak]|End",
  ]
  expect learn_from(texts, ["item.d= ", "b=, ", "a=, "]) fails :allows_too_much(["a"], "s1")
  expect learn_from(texts, ["item.d= ", "b=, ", "a=-"]) fails :allows_too_much(["b"], "s1")
  expect learn_from(texts, ["item.d= ", "item.c=-"]) fails :allows_too_much(
    ["item.d", "item.c"],
    "s1",
  )
}
