// Learning an order's list, and extracting its items.
import csv
import server/scenarios { read_file, run_command, write_file }
import ../main {
  bom, expect_extracted, expect_learned, extract_all, failure, item_lines, learned,
  own_word_warning, with_files,
}
import ../marking { marked }

fn order(number: Str, items: [Str], total: Str) -> Text {
  marked("Order {number}\nItems:\n{items.join("\n")}\n\nTotal: £{total}\n")
}

// Runs a test's commands on a machine that has learned a recipe with a list, and has these notices.
fn with_orders(notices: [(Text, Text)], scene: fn()) {
  mug = "[item.qty=2] x [item.name=Blue mug]   £[item.price=4.00]"
  tray = "[item.qty=1] x [item.name=Tray]      £[item.price=12.50]"
  jam = "[item.qty=10] x [item.name=Jam 330 g] £[item.price=3.10]"
  with_files(notices, () => {
    write_file("samples/1", order("[order=11]", [mug, tray], "[total=20.50]"))
    write_file("samples/2", order("[order=207]", [jam], "[total=31.00]"))
    expect_learned([
      `field       before          after             characters`,
      `order       "Order " *      "\n"              digits`,
      `total       "\nTotal: £" *  "\n"              digits "."`,
      `item list   "\nItems:\n" *  "\n\nTotal: £" *  items`,
      `item.qty    "\n"            " x "             digits`,
      `item.name   " x "           " £"              digits uppercase lowercase non_ascii " "`,
      `item.price  " £"            "\n"              digits "."`,
      "",
      learned("5 fields from 2 samples"),
    ])
    scene()
  })
}

const items_header = "source file,item number,qty,name,price"

test "each order's items are numbered, and identical ones are separate" with scenarios {
  spoons = "12 x Spoon     £0.50"
  notices: List<(Text, Text)> = [
    ("backlog/a", order("31", ["1 x Tea towel  £5.00", spoons, spoons], "17.00")),
    ("backlog/b", order("32", ["3 x Box 2 x 4 £1.00"], "3.00")),
  ]

  with_orders(notices, () => {
    expect_extracted(
      "2 records with 4 items, 0 set aside for review",
      ["a,31,17.00", "b,32,3.00"],
      [],
    )
    expect (read_file("out/records.csv") else "").starts_with("source file,order,total\n")
    expect item_lines() == [
      items_header,
      "a,1,1,Tea towel,5.00",
      "a,2,12,Spoon,0.50",
      "a,3,12,Spoon,0.50",
      "b,1,3,Box 2 x 4,1.00",
    ]
  })
}

test "an order is whole or set aside" with scenarios {
  jug = "1 x Jug £6.00"
  notices: List<(Text, Text)> = [
    ("backlog/a", order("41", [jug, "1 x Salt & pepper £9.00", "1 x Tray £5.00"], "20.00")),
    ("backlog/b", order("42", [jug, "", "1 x Tray £5.00"], "11.00")),
    ("backlog/c", order("43", [], "0.00")),
    ("backlog/d", order("44", [jug], "6.00") + "> Items:\n> 2 x Jug £6.00\n"),
    ("backlog/e", order("45", [jug], "6.00").replace("Order", "Quote")),
    ("backlog/f", order("46", [jug], "6.00")),
  ]

  with_orders(notices, () => {
    expect_extracted(
      "1 record with 1 item, 5 set aside for review",
      ["f,46,6.00"],
      [
        `a,item list,"no value fits: ""1 x Salt & pepper £9.00"" on line 4"`,
        `b,item list,"no value fits: """" on line 4"`,
        `c,item list,"no value fits: """" on line 3"`,
        `d,item list,"repeated label: ""Items:"" on line 2 and ""> Items:"" on line 6"`,
        `e,order,"missing anchor: ""Order """`,
      ],
    )
    expect item_lines() == [items_header, "f,1,1,Jug,6.00"]
  })
}

test "with a list, a run that has no records still has its sheet of items" with scenarios {
  with_orders([("backlog/a", "")], () => {
    expect run_command(extract_all).stdout == "0 records with 0 items, 1 set aside for review\n"
    expect item_lines() == [items_header]
  })
}

test "an item's value is exact, unless it's guarded for a spreadsheet" with scenarios {
  files: List<(Text, Text)> = [
    ("samples/1", marked("Codes: [item.code==A], [item.code=B]. End")),
    ("backlog/a", "Codes: =C. End"),
  ]

  with_files(files, () => {
    expect run_command("learn samples -o recipe").exit_code == 0
    expect_extracted("1 record with 1 item, 0 set aside for review", ["a"], [])
    expect item_lines() == ["source file,item number,code", "a,1,=C"]

    expect run_command("extract recipe backlog -o sheets --spreadsheet").exit_code == 0
    sheet = read_file("sheets/items.csv") else ""
    expect sheet.starts_with(bom)
    expect csv.rows(sheet, ',')[1] == ["a", "1", "'=C"]
  })
}

test "two readings of the same text compete" with scenarios {
  sample = "Items:\n[item.name=Blue mug]  [item.colour=Dark red]\n"
    + "[item.name=Tray]      [item.colour=Oak]\nEnd\n"
  files: List<(Text, Text)> = [
    ("samples/1", marked(sample)),
    ("backlog/a", "Items:\nTea towel   Pale blue\nJug Red\nEnd\n"),
    ("backlog/b", "Items:\nTea towel Red\nEnd\n"),
  ]

  with_files(files, () => {
    expect_learned([
      `field        before        after        characters`,
      `item list    "Items:\n" *  "\nEnd\n" *  items`,
      `item.name    "\n"          " "          uppercase lowercase non_ascii " "`,
      `item.colour  " "           "\n"         uppercase lowercase non_ascii " "`,
      "",
      learned("2 fields from 1 sample"),
    ])
    expect_extracted(
      "1 record with 2 items, 1 set aside for review",
      ["a"],
      [`b,item list,"competing values: ""Tea"" on line 2 and ""Tea towel"" on line 2"`],
    )
    expect item_lines()[1..] == ["a,1,Tea towel,Pale blue", "a,2,Jug,Red"]
  })
}

fn shipped(items: [Str], destination: Str, total: Str) -> Text {
  marked("Items:\n{items.join("\n")}\nShipping {destination}\nTotal: £{total}\n")
}

test "an item that begins like the line after the list doesn't end the order" with scenarios {
  mug = "[item.name=Blue mug]  £[item.price=4.00]"
  tray = "[item.name=Tray]  £[item.price=12.50]"
  jug = "Jug  £6.00"
  files: List<(Text, Text)> = [
    ("samples/1", shipped([mug, tray], "to Leeds", "[total=16.50]")),
    ("samples/2", shipped(["[item.name=Jug]  £[item.price=6.00]"], "by courier", "[total=6.00]")),
    ("backlog/a", shipped([jug, "Shipping box (large)  £9.00", "Tray  £1.00"], "to York", "16.00")),
    (
      "backlog/b",
      shipped([jug, "Shipping box  £9.00", "Salt & pepper  £1.00"], "to York", "16.00"),
    ),
    ("backlog/c", shipped([jug, "Tray  £1.00"], "to York", "7.00")),
  ]

  with_files(files, () => {
    expect_learned([
      `field       before          after            characters`,
      `total       "\nTotal: £" *  "\n"             digits "."`,
      `item list   "Items:\n" *    "\nShipping " *  items`,
      `item.name   "\n"            " £"             uppercase lowercase non_ascii " "`,
      `item.price  " £"            "\n"             digits "."`,
      "",
      learned("3 fields from 2 samples"),
    ])
    expect_extracted(
      "1 record with 2 items, 2 set aside for review",
      ["c,7.00"],
      [
        `a,item list,"repeated label: ""Jug  £6.00"" on line 2 and ""Tray  £1.00"" on line 4"`,
        `b,item list,"repeated label: ""Jug  £6.00"" on line 2 and ""Salt & pepper  £1.00"" on line 4"`,
      ],
    )
    expect item_lines()[1..] == ["c,1,Jug,6.00", "c,2,Tray,1.00"]
  })
}

test "a sample with an unmarked item is refused" with scenarios {
  skipped = "Items:\n[item.qty=2] x [item.name=Mug]\n[item.qty=1] x [item.name=Tray]\n4 x Spoon\n"
    + "[item.qty=3] x [item.name=Jug]\nEnd\n"
  with_files([("samples/skipped.txt", marked(skipped))], () => {
    expect run_command("learn samples -o recipe") == failure(
      1,
      `skipped.txt: line 3: the text after item.name differs from "\n" (skipped.txt: line 2). `
        + "Mark every item, and all of each value",
    )
  })
}

test "samples that have one item each are refused" with scenarios {
  files: List<(Text, Text)> = [
    ("samples/1", marked("Items:\n[item.qty=2] x [item.name=Mug]\nEnd\n")),
    ("samples/2", marked("Items:\n[item.qty=1] x [item.name=Tray]\nEnd\n")),
  ]

  with_files(files, () => {
    expect run_command("learn samples -o recipe")
      == failure(1, "no sample has two items, so none shows the text from one to the next")
  })
}

test "learn warns of a list that only markup ends" with scenarios {
  sample = "<tr><th>Goods</th></tr>\n<tr><td>[item.name=Mug]</td>\n<td>[item.qty=2]</td></tr>\n"
    + "<tr><td>[item.name=Oak tray]</td>\n<td>[item.qty=1]</td></tr>\n</table>\n"
  with_files([("samples/1", marked(sample))], () => {
    expect_learned([
      `field      before                          after                   characters`,
      `item list  ">Goods</th></tr>\n<tr><td>" *  "</td></tr>\n</table>"  items`,
      `item.name  "</td></tr>\n<tr><td>"          "</td>\n<td>"           uppercase lowercase non_ascii " "`,
      `item.qty   "</td>\n<td>"                   "</td></tr>\n<tr><td>"  digits`,
      "",
      learned("2 fields from 1 sample"),
      own_word_warning,
    ])
  })
}

test "a list has at most one warning" with scenarios {
  no_label = "Check item list: it has no label, so a change of layout may go unnoticed."
  (layout, warning) = each(
    ("LIST", own_word_warning),
    ("N;LIST;N;", own_word_warning),
    ("N to N from N from LIST to N", no_label),
  )

  files: List<(Text, Text)> = [
    ("samples/1", marked(layout.replace("N", "a").replace("LIST", "[item.n=1]+[item.n=2]"))),
    ("samples/2", marked(layout.replace("N", "b").replace("LIST", "[item.n=3]"))),
  ]

  with_files(files, () => {
    expect run_command("learn samples -o recipe").stdout
      .ends_with("{learned("1 field from 2 samples")}\n{warning}\n")
  })
}

test "a last anchor that a sample repeats is no label, and gets no warning" with scenarios {
  files: List<(Text, Text)> = [
    (
      "samples/1",
      marked(
        "Items:\n   [item.qty=2] x [item.name=Mug]\n  [item.qty=10] x [item.name=Oak tray]\nEnd\n"
      ),
    ),
    ("samples/2", marked("Items:\n  [item.qty=12] x [item.name=Jug]\nEnd\n> End\n")),
  ]

  with_files(files, () => {
    expect_learned([
      `field      before                after      characters`,
      `item list  "Items:\n " padded *  "\nEnd\n"  items`,
      `item.qty   "\n "                 " x "      digits`,
      `item.name  " x "                 "\n "      uppercase lowercase non_ascii " "`,
      "",
      learned("2 fields from 2 samples"),
    ])
  })
}
