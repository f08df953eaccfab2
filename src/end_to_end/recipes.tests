// The same notices, read with a recipe of today's and with one from an earlier version.
import server/scenarios { read_file, run_command, write_file }
import ../main { expect_extracted, extract_all, failure, item_lines, with_files }

const current_recipe =
  `{"fields": [{"name": "first", "before": "\nTo: ", "after": " ", "label": "before", `
    + `"classes": ["uppercase", "lowercase", "non_ascii"], "symbols": "", "padded": false, `
    + `"may_split_number": [], "shares_anchor": false}, `
    + `{"name": "last", "before": " ", "after": "\nItems:\n", "label": "after", `
    + `"classes": ["uppercase", "lowercase", "non_ascii"], "symbols": "", "padded": false, `
    + `"may_split_number": [], "opening": "To", "shares_anchor": true}, `
    + `{"name": "due", "before": " £", "after": "\nThanks\n", "label": "after", `
    + `"classes": ["digits"], "symbols": ".", "padded": false, `
    + `"may_split_number": [], "opening": "Due", "shares_anchor": false}], `
    + `"list": {"before": "\nItems:\n", "after": "\nShipping ", "label": "before", `
    + `"second_label": "after", "padded": false, "may_split_number": [], "columns": [`
    + `{"name": "name", "classes": ["uppercase", "lowercase", "non_ascii"], "symbols": " ", `
    + `"gap": " £", "may_split_number": false}, `
    + `{"name": "price", "classes": ["digits"], "symbols": ".", `
    + `"gap": "\n", "may_split_number": false}]}}`

const earlier_recipe = current_recipe
  .replace(`, "shares_anchor": false`, "")
  .replace(`, "shares_anchor": true`, "")
  .replace(`, "opening": "To"`, "")
  .replace(`, "opening": "Due"`, "")
  .replace(`, "second_label": "after"`, "")

const good_order =
  "Order\nTo: Eva Wood\nItems:\nJug £6.00\nTray £1.00\nShipping free\nDue   £7.00\nThanks\n"

fn with_recipe(recipe: Str, scene: fn()) {
  files: List<(Text, Text)> = [
    ("recipe", recipe),
    ("backlog/a", good_order),
    ("backlog/b", good_order.replace("Eva", "Mary Ann")),
    ("backlog/c", good_order.replace("Thanks", "Paid  £9.00\nThanks")),
    ("backlog/d", good_order.replace("Tray", "Shipping box (large)")),
  ]

  with_files(files, scene)
}

fn sheets() -> List<Text?> {
  ["records", "items", "review"].map(name => read_file("out/{name}.csv"))
}

test "a recipe's shared anchor, opening and second label each set a notice aside" with scenarios {
  with_recipe(current_recipe, () => {
    expect_extracted(
      "1 record with 2 items, 3 set aside for review",
      ["a,Eva,Wood,7.00"],
      [
        `b,last,"out of place: ""To: Mary Ann Wood"" on line 2"`,
        `c,due,"out of place: ""Paid  £9.00"" on line 8"`,
        `d,item list,"repeated label: ""Jug £6.00"" on line 4 and ""Shipping box (large) £1.00"" on line 5"`,
      ],
    )
    expect item_lines()[1..] == ["a,1,Jug,6.00", "a,2,Tray,1.00"]
  })
}

test "an earlier recipe has none of those, and gives its old answers" with scenarios {
  with_recipe(earlier_recipe, () => {
    expect_extracted(
      "4 records with 7 items, 0 set aside for review",
      ["a,Eva,Wood,7.00", "b,Mary,Wood,7.00", "c,Eva,Wood,9.00", "d,Eva,Wood,7.00"],
      [],
    )
    expect item_lines()[7..] == ["d,1,Jug,6.00"]
  })
}

test "a run with another recipe doesn't replace the sheets" with scenarios {
  with_recipe(current_recipe, () => {
    expect run_command(extract_all).exit_code == 0
    before = sheets()
    write_file("recipe", earlier_recipe)
    expect run_command(extract_all) == failure(2, "the output folder isn't empty")
    expect sheets() == before
  })
}
