import ./plain
import ./recipe { Column, Frame, ListRule, Side }

fn extractor() -> Extractor {
  name = Rule {
    name: "name",
    before: "For: ",
    after: ".",
    label: :before,
    classes: [:uppercase, :lowercase, :non_ascii],
    symbols: " .",
  }

  total = Rule {
    name: "total",
    before: "\nTotal: ",
    after: "\n",
    label: :before,
    classes: [:digits],
    symbols: "",
  }

  Extractor(Recipe { fields: [name, total] })
}

pub fn problems(notice: [u8]) -> List<Text> {
  match extractor().read(notice) {
    :record(..) => []
    :set_aside(found) => found.map(problem => "{problem.field}: {problem.reason}")
  }
}

test "a record has its values in the recipe's order" {
  expect extractor().read("\nTotal: 007\nFor: José Ruiz.") == :record(["José Ruiz", "007"], [])
}

test "one doubtful field sets the whole notice aside" {
  expect problems("For: Ann.\nSum: 5\n") == [`total: missing anchor: "\nTotal: "`]
}

test "each doubtful field has its reason" {
  expect problems("For: A. Lee.\nTotal: 5\nTotal: 6\n") == [
    `name: competing values: "A" on line 1 and "A. Lee" on line 1`,
    `total: repeated label: "Total: 5" on line 2 and "Total: 6" on line 3`,
  ]
  expect problems("For: Ann.\nTotal: 5 €\n") == [`total: no value fits: "Total: 5 €" on line 2`]
}

test "a value has to be UTF-8, but the rest of its notice needn't be" {
  latin_e: List<u8> = [0xe9]
  expect problems(concat([latin_e, "For: Ann.\nTotal: 5\n"])) == []
  expect problems(concat(["For: Jos", latin_e, ".\nTotal: 5\n"]))
    == ["name: the value on line 1 isn't UTF-8"]
}

test "a damaged notice gives a reason, or values that are in it" (position: u8, byte: u8?) {
  var notice = copy "For: José.\nTotal: 12\n".bytes
  at = Int(position) % notice.size
  if byte is some(other) { notice[at] = other } else { notice.truncate(at) }
  match extractor().read(notice) {
    :record(values, _) => {
      expect notice.contains("For: {values[0]}.") and notice.contains("\nTotal: {values[1]}\n")
    }
    :set_aside(found) => expect not found.is_empty()
  }
}

// Some are too short for the sieve, some overlap, and some could be part of a value.
const anchors: List<Text> = [
  "", ";", ".", "No: ", "Lot No: ", "....", "1.1.1", " kg;", "</td><td>", "\nNo: ", "\r\nNo: ",
  "\n> No: ",
]

data AnyField { before: u8, after: u8, label: Side?, digits: u8, gap: u8 }

test "a whole recipe gets the plain search's answer" (
  first: AnyField,
  rest: List<AnyField>,
  is_tuned: Bool,
) {
  var rules = List<Rule>(), notice = ""
  for i, field in [first] + rest.first_items(3) {
    before = anchors[field.before % anchors.size]
    after = anchors[field.after % anchors.size]
    rules.push(Rule {
      name: "f{i}",
      before,
      after,
      label: field.label,
      classes: [:digits],
      symbols: ".",
    })

    notice.add("{before}{"1".repeat(field.digits % 40)}{after}{"-".repeat(field.gap % 80)}")
  }

  var reader = Extractor(Recipe { fields: rules })
  if is_tuned { reader.tune(notice) }
  doubtful = rules.filter(rule => plain.search(rule, notice) is none)
  match reader.read(notice) {
    :record(values, _) => {
      expect doubtful.is_empty()
      spans = rules.filter_map(rule => plain.search(rule, notice))
      expect values == spans.map(((start, end)) => notice[start..end])
    }
    :set_aside(found) => expect found == doubtful.map(rule => {
      :doubt(doubt) = Matcher(rule).find(notice) else panic("a doubtful field has a value")
      Problem(rule.name, rule.frame(), :doubt(doubt), notice)
    })
  }
}

// Returns the value, or else the reason for having none.
pub fn read_due(notice: [u8]) -> Text {
  due = Rule {
    name: "due",
    before: " £",
    after: ";",
    label: none,
    classes: [:digits, :non_ascii],
    symbols: "\n",
    opening: "Due",
  }

  match Extractor(Recipe { fields: [due] }).read(notice) {
    :record([value], _) => value
    :set_aside([problem]) => problem.reason
    else => panic("a field has one value or one reason")
  }
}

test "a value is out of place unless the line that it starts on has its opening" {
  expect read_due("Due £1;") == "1"
  expect read_due("Hi\r\nDue now £1\n2;") == "1\n2"
  expect read_due("Due\nPaid £1;") == `out of place: "Paid £1;" on line 2`
  expect read_due("> Due £1;") == `out of place: "> Due £1;" on line 1`
  latin_e: List<u8> = [0xe9]
  expect read_due(concat([" £", latin_e, ";"])).starts_with("out of place")
}

test "an opening doesn't choose between competing values" {
  expect read_due("Due £1;\nPaid £2;").starts_with("competing values")
}

// A first and a last name, whose line begins with "To".
fn name_rules(padded: Bool) -> List<Rule> {
  first = Rule {
    name: "first",
    before: ":",
    after: " ",
    label: :before,
    classes: [:lowercase],
    symbols: "",
    opening: "To",
  }

  last = Rule { ..first, name: "last", before: " ", after: ";", label: :after, padded }
  [first, Rule { ..last, shares_anchor: true }]
}

fn name_problems(notice: Str) -> List<Text> {
  :set_aside(found) = Extractor(Recipe { fields: name_rules(false) }).read(notice) else return []
  found.map(problem => "{problem.field}: {problem.reason.cut(':').0}")
}

test "a value is only out of place for its neighbour if both are found, and has one reason" {
  expect name_problems("To:a b;") == []
  expect name_problems("To:a b c;") == ["last: out of place"]
  expect name_problems("To a b c;") == ["first: missing anchor"]
  expect name_problems("To:a \nBy c;") == ["last: out of place"]
  expect name_problems("By:a \nTo c;") == ["first: out of place", "last: out of place"]
}

test "in every short notice, just the plain search's misplaced values are out of place" {
  rules = name_rules(each(false, true))
  reader = Extractor(Recipe { fields: rules })
  var middles: List<Text> = [""]
  for _ in 0..5 {
    middles = middles.flat_map(middle => ["a", " ", "\n", "To"].map(next => "{middle}{next}"))
    for notice in middles.flat_map(middle => ["To:{middle};", "To{middle};{middle}:a "]) {
      var misplaced = List<Text>()
      if reader.read(notice) is :set_aside(found) {
        misplaced = found.filter(each => each.reason.starts_with("out of")).map(each => each.field)
      }

      expect misplaced == plain.misplaced(rules, notice).map(i => "{rules[i].name}")
    }
  }
}

// What may come before "Total: " on a line, and whether that line is then a second total.
const line_starts: List<(Text, Bool)> = [
  ("", true),
  ("  ", true),
  ("\t", true),
  ("> >", true),
  ("Sub ", false),
  ("> Net ", false),
  ("-> ", false),
]

test "among any other lines, a total is read just if no other opens a line" (
  above: List<u8>,
  below: List<u8>,
) {
  picked = (above + below).map(pick => line_starts[pick % line_starts.size])
  var lines = picked.map(((start, _)) => "{start}Total: 3")
  lines.insert(above.size, "For: Ann.\nTotal: 5")
  notice = "{lines.join("\n")}\n"
  reader = extractor()
  outcome = reader.read(notice)
  if picked.any(((_, is_second)) => is_second) {
    expect outcome is :set_aside([problem]) and problem.reason.starts_with("repeated label")
  } else {
    expect outcome == :record(["Ann", "5"], [])
  }
}

test "a doubt about the list or a field sets the whole notice aside" {
  goods = Column { name: "goods", classes: [:lowercase, :non_ascii], symbols: "", gap: "\n" }
  list = ListRule {
    frame: Frame { before: "Items:\n", after: "\nEnd", label: :before },
    columns: [goods],
  }

  id = Rule {
    name: "id",
    before: "#",
    after: "\n",
    label: :before,
    classes: [:digits],
    symbols: "",
  }

  reader = Extractor(Recipe { fields: [id], list })
  expect reader.read("#7\nItems:\nmug\ncafé\nEnd") == :record(["7"], ["mug", "café"])

  no_id = Problem { field: "id", reason: `missing anchor: "#"` }
  expect reader.read("Items:\nmug\nEnd") == :set_aside([no_id])
  expect reader.read("Items:\nmug\n")
    == :set_aside([no_id, Problem { field: "item list", reason: `missing anchor: "\nEnd"` }])

  latin_e: List<u8> = [0xe9]
  notice = concat(["#7\nItems:\nmug\ncaf", latin_e, "\nEnd"])
  expect reader.read(notice)
    == :set_aside([Problem { field: "item list", reason: "the value on line 4 isn't UTF-8" }])
}
