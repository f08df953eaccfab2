// These tests run the real main on a simulated machine.
import server/scenarios { CommandResult, check_all_or_nothing, read_file, run_command, write_file }

fn notice(id: Str, name: Str, total: Str) -> Text {
  "Thanks!\nOrder: {id}\nCustomer: {name}\nTotal: {total} EUR\n"
}

const first_sample = notice(`{{id=A-1}}`, `{{name=Ann Lee}}`, `{{total=12.50}}`)
const second_sample = notice(`{{id=B-22}}`, `{{name=Bob}}`, `{{total=1,200.00}}`)

// Runs a test's commands on a machine that starts with two samples.
fn with_samples(scene: fn()) {
  scenarios.run(
    main,
    autostart: false,
    files: [("samples/1.txt", first_sample), ("samples/2.txt", second_sample)],
    scene,
  )
}

fn failure(exit_code: Int, message: Str) -> CommandResult {
  CommandResult { exit_code, stderr: "glean: {message}\n" }
}

test "learn saves a recipe and describes it" with scenarios {
  with_samples(() => {
    write_file("samples/.hidden", [0xff])
    expect run_command("learn samples -o recipe").stdout.lines() == [
      `field  before            after     characters`,
      `id     "\nOrder: " *     "\n"      digits uppercase "-"`,
      `name   "\nCustomer: " *  "\n"      uppercase lowercase non_ascii " "`,
      `total  "\nTotal: " *     " EUR\n"  digits ",."`,
      "",
      "Learned 3 fields from 2 samples. An anchor with a * is a label, which has to occur just once.",
    ]
    expect (read_file("recipe") else "").contains(`"before": "\nTotal: "`)
  })
}

test "learn warns of a field that has no label" with scenarios {
  with_samples(() => {
    write_file("samples/1.txt", `a;{{n=1}};b;c`)
    write_file("samples/2.txt", `d;{{n=2}};e;f`)
    expect run_command("learn samples -o recipe").stdout.contains("Check n: it has no label")
  })
}

test "bad samples leave the old recipe alone" with scenarios {
  with_samples(() => {
    write_file("recipe", "old")
    write_file("samples/3.txt", notice(`{{id=C-3}}`, `{{name=Cy}}`, "5.00"))
    expect run_command("learn samples -o recipe")
      == failure(1, "3.txt: total isn't marked here, though it is in another sample")

    write_file("samples/3.txt", notice(`{{id=C-3}}`, `{{name=Cy}}`, `{{total=5.00`))
    expect run_command("learn samples -o recipe")
      == failure(1, "3.txt: line 4: the mark for total isn't closed by }}")

    write_file("samples/3.txt", [0xff])
    expect run_command("learn samples -o recipe").exit_code == 2
    expect read_file("recipe") == "old"
  })
}

test "learn never writes over a sample" with scenarios {
  with_samples(() => {
    expect run_command("learn samples -o samples/1.txt")
      == failure(2, "the recipe can't be saved among the samples")
    expect read_file("samples/1.txt") == first_sample
  })
}

test "whatever fails, the recipe is the old one or the new one" with scenarios {
  with_samples(() => {
    write_file("recipe", "old")
    check_all_or_nothing("learn samples -o recipe")
  })
}
