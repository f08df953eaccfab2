// learn's option --allow.
import server/scenarios { CommandResult, read_file, run_command, write_file }
import ../main {
  expect_extracted, expect_learned, failure, item_lines, learned, old_recipe, with_files,
}
import ../marking { marked }

fn customer_order(customer: Str, total: Str) -> Text {
  marked("Order\nCustomer: {customer}\nTotal: £{total}\n")
}

const customer_files: List<(Text, Text)> = [
  ("samples/1", customer_order("[customer=Ann Lee]", "[total=20.50]")),
  ("samples/2", customer_order("[customer=Bo Chen]", "[total=3.10]")),
  ("backlog/a", customer_order("Eva St. John", "5.00")),
  ("backlog/b", customer_order("Sam O'Neil", "1,200.00")),
  ("backlog/c", customer_order("Mary-Jane Wood", "-15.00")),
  ("backlog/d", customer_order("Lee, Ann", "7.00")),
]

const no_controls = "a control character, such as a tab or a line break, can't be allowed"

test "--allow adds characters to a field, and to no other" with scenarios {
  with_files(customer_files, () => {
    allow = `--allow "customer=.'" --allow total=,. --allow customer=-=`
    expect_learned(
      [
        `field     before            after  characters`,
        `customer  "\nCustomer: " *  "\n"   uppercase lowercase non_ascii " '-.="`,
        `total     "\nTotal: £" *    "\n"   digits ",."`,
        "",
        learned("2 fields from 2 samples"),
      ],
      allow,
    )
    expect_extracted(
      "2 records, 2 set aside for review",
      ["a,Eva St. John,5.00", `b,Sam O'Neil,"1,200.00"`],
      [
        `c,total,"no value fits: ""Total: £-15.00"" on line 3"`,
        `d,customer,"no value fits: ""Customer: Lee, Ann"" on line 2"`,
      ],
    )

    expect run_command("learn samples -o recipe --allow total=- --allow 'client=&'")
      == failure(2, `--allow "client": no sample marks that name`)
    expect run_command("extract recipe backlog -o again")
      == CommandResult { stdout: "2 records, 2 set aside for review\n" }
  })
}

test "--allow adds characters to a column, and not to the field of the same name" with scenarios {
  sample =
    "Name: [name=Ann Lee]\nItems:\n[item.qty=2] x [item.name=Blue mug]   £[item.price=4.00]\n"
      + "[item.qty=1] x [item.name=Tray]      £[item.price=12.50]\nEnd\n"
  files: List<(Text, Text)> = [
    ("samples/1", marked(sample)),
    (
      "backlog/a",
      "Name: Bo Chen\nItems:\n1 x Salt & pepper  £9.00\n2 x Jam (330 g)    £3.10\nEnd\n",
    ),
    ("backlog/b", "Name: Lee & Sons\nItems:\n1 x Jug £6.00\nEnd\n"),
    ("backlog/c", "Name: Bo Chen\nItems:\n1 x Non-stick pan £6.00\nEnd\n"),
  ]

  with_files(files, () => {
    expect_learned(
      [
        `field       before          after        characters`,
        `name        "Name: " *      "\n"         uppercase lowercase non_ascii " "`,
        `item list   "\nItems:\n" *  "\nEnd\n" *  items`,
        `item.qty    "\n"            " x "        digits`,
        `item.name   " x "           " £"         digits uppercase lowercase non_ascii " &()"`,
        `item.price  " £"            "\n"         digits "."`,
        "",
        learned("4 fields from 1 sample"),
      ],
      "--allow 'item.name=)(&7'",
    )
    expect_extracted(
      "1 record with 2 items, 2 set aside for review",
      ["a,Bo Chen"],
      [
        `b,name,"no value fits: ""Name: Lee & Sons"" on line 1"`,
        `c,item list,"no value fits: ""1 x Non-stick pan £6.00"" on line 3"`,
      ],
    )
    expect item_lines()[1..] == ["a,1,1,Salt & pepper,9.00", "a,2,2,Jam (330 g),3.10"]

    expect run_command("learn samples -o recipe --allow 'item.name=&\n'")
      == failure(2, `--allow "item.name": ` + no_controls)
  })
}

test "a bad --allow saves nothing, and leaves the old recipe alone" with scenarios {
  (argument, message) = each(
    ("customer", `--allow "customer": expected NAME=CHARACTERS`),
    ("''", `--allow "": expected NAME=CHARACTERS`),
    ("customer=", `--allow "customer": there are no characters after the =`),
    ("'customer=-\t'", `--allow "customer": ` + no_controls),
    ("=-", `--allow "": no sample marks that name`),
    ("item.customer=-", `--allow "item.customer": no sample marks that name`),
  )

  with_files(customer_files, () => {
    write_file("recipe", old_recipe)
    for out in ["recipe", "new"] {
      expect run_command("learn samples -o {out} --allow total=- --allow {argument}")
        == failure(2, message)
    }

    expect read_file("recipe") == old_recipe
    expect read_file("new") == none
  })
}

test "an --allow that would lose a marked value is refused" with scenarios {
  with_files([("samples/1", marked("Paid [n=5], 2, thanks")), ("recipe", old_recipe)], () => {
    expect run_command("learn samples -o recipe --allow 'n=, '") == failure(
      1,
      "1: with --allow for n, this sample can be read in a second way. "
        + "Allow fewer characters, or mark a sample that has them",
    )
    expect read_file("recipe") == old_recipe
  })
}

test "an --allow that would give a list a second reading is refused" with scenarios {
  sample =
    "Items:\n[item.name=Blue mug] [item.colour=Red]\n[item.name=Jug] [item.colour=Oak]\nEnd\n"
  with_files([("samples/1", marked(sample))], () => {
    expect run_command("learn samples -o recipe --allow 'item.colour= '") == failure(
      1,
      "1: with --allow for item.colour, this sample can be read in a second way. "
        + "Allow fewer characters, or mark a sample that has them",
    )
  })
}

test "learning again without --allow drops its characters" with scenarios {
  with_files(customer_files, () => {
    first = run_command("learn samples -o recipe")
    plain_recipe = read_file("recipe")
    expect run_command("learn samples -o recipe --allow=total=-").exit_code == 0
    expect read_file("recipe") != plain_recipe
    expect run_command("learn samples -o recipe") == first
    expect read_file("recipe") == plain_recipe
  })
}

test "learn's help shows --allow" with scenarios {
  with_files([], () => {
    expect run_command("learn --help").stdout.contains("--allow NAME=CHARACTERS")
  })
}
