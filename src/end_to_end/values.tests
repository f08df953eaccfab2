// Which text becomes a field's value: padding, labels, numbers, openings and neighbours.
import server/scenarios
import ../main { expect_extracted, expect_learned, learned, with_files }
import ../marking { marked }

fn receipt(order: Int, rows: Str) -> Text { "Order {order}\n{rows}\n\nThank you for shopping\n" }

test "a right-aligned total isn't taken from the line below it" with scenarios {
  files: List<(Text, Text)> = [
    ("samples/1", receipt(1, `Total     {{total=4.00}}`)),
    ("samples/2", receipt(2, `Total   {{total=115.10}}`)),
    ("backlog/a", receipt(3, "Total    14.00\nPaid     20.00")),
    ("backlog/b", receipt(4, "Total  1114.00")),
    ("backlog/c", receipt(5, "Total 11114.00")),
    ("backlog/d", receipt(6, "Refund    9.00")),
  ]

  with_files(files, () => {
    expect_learned([
      `field  before               after  characters`,
      `total  "\nTotal " padded *  "\n"   digits "."`,
      "",
      learned("1 field from 2 samples"),
    ])
    expect_extracted(
      "3 records, 1 set aside for review",
      ["a,14.00", "b,1114.00", "c,11114.00"],
      [`d,total,"missing anchor: ""\nTotal """`],
    )
  })
}

fn html_order(order: Int, title: Str, amount: Str) -> Text {
  cell = `<td style="text-align: right; font-weight: bold">`
  "<tr><td>Order</td><td>{order}</td></tr>\n<tr><td>{title}</td>{cell}{amount}</td></tr>\n"
}

test "an HTML row that's renamed isn't read as the total" with scenarios {
  files: List<(Text, Text)> = [
    ("samples/1", html_order(1, "Total", `{{total=4.00}}`)),
    ("samples/2", html_order(2, "Total", `{{total=14.50}}`)),
    ("backlog/a", html_order(3, "Total", "9.00")),
    ("backlog/b", html_order(4, "Refund", "9.00")),
  ]

  with_files(files, () => {
    expect_learned([
      `field  before                                                              after           characters`,
      `total  ">Total</td><td style=\"text-align: right; font-weight: bold\">" *  "</td></tr>\n"  digits "."`,
      "",
      learned("1 field from 2 samples"),
    ])
    expect_extracted(
      "1 record, 1 set aside for review",
      ["a,9.00"],
      [
        `b,total,"missing anchor: "">Total</td><td style=\""text-align: right; font-weight: bold\"">"""`,
      ],
    )
  })
}

test "a second total competes, even if it's first, indented or quoted" with scenarios {
  files: List<(Text, Text)> = [
    (
      "recipe",
      `{"fields": [{"name": "total", "before": "\nTotal: ", "after": "\n", `
        + `"label": "before", "classes": ["digits"], "symbols": "."}]}`,
    ),
    ("backlog/a", "Total: 3.00\nOrder: 14\nTotal: 1.00\n"),
    ("backlog/b", "Order: 14\nTotal: 1.00\n \tTotal: 3.00\n"),
    ("backlog/c", "Order: 14\nTotal: 1.00\n> > Total: 3.00\n"),
    ("backlog/d", "Order: 14\nSub Total: 3.00\nTotal: 1.00\n"),
    ("backlog/e", "Order: 14\n> Total: 3.00\n"),
  ]

  with_files(
    files,
    () => expect_extracted(
      "1 record, 4 set aside for review",
      ["d,1.00"],
      [
        `a,total,"repeated label: ""Total: 3.00"" on line 1 and ""Total: 1.00"" on line 3"`,
        `b,total,"repeated label: ""Total: 1.00"" on line 2 and "" \tTotal: 3.00"" on line 3"`,
        `c,total,"repeated label: ""Total: 1.00"" on line 2 and ""> > Total: 3.00"" on line 3"`,
        `e,total,"missing anchor: ""\nTotal: """`,
      ],
    ),
  )
}

test "part of a number isn't taken for a value" with scenarios {
  files: List<(Text, Text)> = [
    (
      "recipe",
      `{"fields": [{"name": "items", "before": " ", "after": " items\n", `
        + `"label": "after", "classes": ["digits"], "symbols": ""}, `
        + `{"name": "paid", "before": "Paid ", "after": ".", `
        + `"label": "before", "classes": ["digits"], "symbols": ""}]}`,
    ),
    ("backlog/a", "Cy 200 items\nPaid 12.\n"),
    ("backlog/b", "Cy 1 200 items\nPaid 12.\n"),
    ("backlog/c", "Cy 200 items\nPaid 12.50.\n"),
  ]

  with_files(
    files,
    () => expect_extracted(
      "1 record, 2 set aside for review",
      ["a,200,12"],
      [
        `b,items,"part of a number: ""Cy 1 200 items"" on line 1"`,
        `c,paid,"part of a number: ""Paid 12.50."" on line 2"`,
      ],
    ),
  )
}

fn invoice(rows: Str) -> Text { marked("Hello\nTotal {rows}\nThank you\n") }

test "a value isn't taken from a line that begins differently" with scenarios {
  files: List<(Text, Text)> = [
    ("samples/1", invoice("incl. 20% VAT: [gross=114.00]\nDue  £[due=114.00]")),
    ("samples/2", invoice("incl. 20% VAT: [gross=22.00]\nDue    £[due=4.00]")),
    ("backlog/a", invoice("incl. 20% VAT: 5.00\nDue   £14.00")),
    ("backlog/b", invoice("incl. 20% VAT: 5.00\nDue   £14.00\nPaid  £20.00")),
    ("backlog/c", invoice("excl. 20% VAT: 5.00\nDue   £14.00")),
    ("backlog/d", invoice("incl. 5% VAT: 6.00\nDue    £7.00")),
  ]

  with_files(files, () => {
    expect_learned([
      `field  before       after              characters`,
      `gross  "% VAT: " *  "\n"               digits "."`,
      `due    "  £"        "\nThank you\n" *  digits "."`,
      "",
      learned("2 fields from 2 samples"),
      `The line of gross has to begin with "Total incl".`,
      `The line of due has to begin with "Due".`,
    ])
    expect_extracted(
      "2 records, 2 set aside for review",
      ["a,5.00,14.00", "d,6.00,7.00"],
      [
        `b,due,"out of place: ""Paid  £20.00"" on line 4"`,
        `c,gross,"out of place: ""Total excl. 20% VAT: 5.00"" on line 2"`,
      ],
    )
  })
}

fn dispatch(name: Str, address: Str, total: Str) -> Text {
  marked("Hello\nShip to {name} by courier\nAddress: {address}\nTotal: {total}\nThank you\n")
}

test "two values that share an anchor neither overlap nor drop the text between them"
    with scenarios {
  ann = "[first=Ann] [last=Lee]"
  bo = "[first=Bo] [last=Chen]"
  york = "9 Oak Lane, York"
  files: List<(Text, Text)> = [
    (
      "samples/1",
      dispatch(ann, "[street=3 Mill Road], [town=Leeds]", "[currency=EUR] [total=4.00]"),
    ),
    ("samples/2", dispatch(bo, "[street=12 High St], [town=Hull]", "[currency=GBP] [total=12.50]")),
    ("backlog/a", dispatch("Eva Wood", york, "EUR 14.00")),
    ("backlog/b", dispatch("Cher", york, "EUR 14.00")),
    ("backlog/c", dispatch("Mary Ann Wood", york, "EUR 14.00")),
    ("backlog/d", dispatch("Eva Wood", "Flat 2, {york}", "EUR 14.00")),
    ("backlog/e", dispatch("Eva Wood", york, "EUR 14.00\nPaid: GBP 20.00")),
  ]

  with_files(files, () => {
    expect_learned([
      `field     before           after              characters`,
      `first     "\nShip to " *   " "                uppercase lowercase non_ascii`,
      `last      " "              " by courier\n" *  uppercase lowercase non_ascii`,
      `street    "\nAddress: " *  ", "               digits uppercase lowercase non_ascii " "`,
      `town      ", "             "\nTotal: " *      uppercase lowercase non_ascii`,
      `currency  "\nTotal: " *    " "                uppercase`,
      `total     " "              "\nThank you\n" *  digits "."`,
      "",
      learned("6 fields from 2 samples"),
      `The line of last has to begin with "Ship to".`,
      `The line of town has to begin with "Address".`,
      `The line of total has to begin with "Total".`,
    ])
    expect_extracted(
      "1 record, 4 set aside for review",
      ["a,Eva,Wood,9 Oak Lane,York,EUR,14.00"],
      [
        `b,last,"out of place: ""Ship to Cher by courier"" on line 2"`,
        `c,last,"out of place: ""Ship to Mary Ann Wood by courier"" on line 2"`,
        `d,town,"out of place: ""Address: Flat 2, 9 Oak Lane, York"" on line 3"`,
        `e,total,"out of place: ""Paid: GBP 20.00"" on line 5"`,
      ],
    )
  })
}
