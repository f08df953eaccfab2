// What learn prints, refuses and saves.
import server/scenarios { check_all_or_nothing, read_file, run_command, write_file }
import ../main {
  expect_learned, failure, first_sample, learned, notice, old_recipe, with_files, with_samples,
}
import ../marking { marked }

test "learn saves a recipe and describes it" with scenarios {
  with_samples(() => {
    write_file("samples/.hidden", [0xff])
    expect run_command("learn samples -o recipe").stdout.lines() == [
      `field  before            after     characters`,
      `id     "\nOrder: " *     "\n"      digits uppercase "-"`,
      `name   "\nCustomer: " *  "\n"      uppercase lowercase non_ascii " "`,
      `total  "\nTotal: " *     " EUR\n"  digits ",."`,
      "",
      learned("3 fields from 2 samples"),
    ]
    expect (read_file("recipe") else "").contains(`"before": "\nTotal: "`)
  })
}

test "learn warns of a field that has no label" with scenarios {
  with_samples(() => {
    write_file("samples/1.txt", `a;{{n=1}};b;c`)
    write_file("samples/2.txt", `d;{{n=2}};e;f`)
    expect run_command("learn samples -o recipe").stdout.contains("Check n: it has no label")
  })
}

test "a field that has an opening but no label still gets the warning" with scenarios {
  with_samples(() => {
    write_file("samples/1.txt", marked("Row;Ann;[n=2];x;y\n"))
    write_file("samples/2.txt", marked("Row;Bob;[n=13];z;w\n"))
    expect_learned([
      `field  before  after  characters`,
      `n      ";"     ";"    digits`,
      "",
      learned("1 field from 2 samples"),
      `The line of n has to begin with "Row".`,
      "Check n: it has no label, so a change of layout may go unnoticed.",
    ])
  })
}

test "learn warns of a label that has no word, or is the notice's edge" with scenarios {
  with_samples(() => {
    layout = each("NAME @ MARK;", "NAME<td class=\"total\">MARK&nbsp;", "MARK NAME", "NAME;;MARK")
    write_file("samples/1.txt", layout.replace("NAME", "Ann").replace("MARK", `{{n=1}}`))
    write_file("samples/2.txt", layout.replace("NAME", "Bob").replace("MARK", `{{n=2}}`))
    expect run_command("learn samples -o recipe").stdout.lines().last()
      == "Check n: its label has no word, so a change of layout may go unnoticed."
  })
}

test "learn names the openings before any warning" with scenarios {
  sample = marked("[a=1] NAME\n\"Sum\" NAME = [b=2];")
  with_files(["Ann", "Bob"].map(name => ("samples/{name}", sample.replace("NAME", name))), () => {
    expect run_command("learn samples -o recipe").stdout.lines()[5..] == [
      `The line of b has to begin with "\"Sum".`,
      "Check a: its label has no word, so a change of layout may go unnoticed.",
      "Check b: its label has no word, so a change of layout may go unnoticed.",
    ]
  })
}

test "bad samples leave the old recipe alone" with scenarios {
  with_samples(() => {
    write_file("recipe", old_recipe)
    write_file("samples/3.txt", notice(`{{id=C-3}}`, `{{name=Cy}}`, "5.00"))
    expect run_command("learn samples -o recipe")
      == failure(1, "3.txt: total isn't marked here, though it is in another sample")

    write_file("samples/3.txt", notice(`{{id=C-3}}`, `{{name=Cy}}`, `{{total=5.00`))
    expect run_command("learn samples -o recipe")
      == failure(1, "3.txt: line 4: the mark for total isn't closed by }}")

    write_file("samples/3.txt", [0xff])
    expect run_command("learn samples -o recipe").exit_code == 2
    expect read_file("recipe") == old_recipe
  })
}

test "a mark with a space in its name is refused, and not passed over" with scenarios {
  with_samples(() => {
    write_file("samples/1.txt", notice(`{{order id=A-1}}`, `{{name=Ann Lee}}`, `{{total=12.50}}`))
    write_file("samples/2.txt", notice(`{{order id=B-22}}`, `{{name=Bob}}`, `{{total=3.00}}`))
    expect run_command("learn samples -o recipe") == failure(
      1,
      "1.txt: line 2: the mark for order id needs a name of just ASCII letters, digits or _",
    )
    expect read_file("recipe") == none
  })
}

test "a new recipe replaces an old one, or an empty file" with scenarios {
  with_samples(() => {
    write_file("recipe", each(old_recipe, ""))
    expect run_command("learn samples -o recipe").exit_code == 0
    expect (read_file("recipe") else "").contains(`"before": "\nTotal: "`)
  })
}

test "learn never writes over a sample" with scenarios {
  with_samples(() => {
    expect run_command("learn samples -o samples/1.txt")
      == failure(2, "the recipe can't be saved among the samples")
    expect read_file("samples/1.txt") == first_sample
  })
}

test "whatever fails, the recipe is the old one or the new one" with scenarios {
  with_samples(() => {
    write_file("recipe", old_recipe)
    check_all_or_nothing("learn samples -o recipe")
  })
}
