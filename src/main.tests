// Runs the real main on a simulated machine. The tests that do so are in end_to_end/, by subject,
// and these are the helpers that they share.
import server/scenarios { CommandResult, read_file, run_command, write_file }

// Runs a test's commands on a machine that starts with these files.
pub fn with_files(files: [(Text, Text)], scene: fn()) {
  scenarios.run(main, autostart: false, () => {
    for (path, text) in files { write_file(path, text) }
    scene()
  })
}

pub fn notice(id: Str, name: Str, total: Str) -> Text {
  "Thanks!\nOrder: {id}\nCustomer: {name}\nTotal: {total} EUR\n"
}

pub const first_sample = notice(`{{id=A-1}}`, `{{name=Ann Lee}}`, `{{total=12.50}}`)
pub const second_sample = notice(`{{id=B-22}}`, `{{name=Bob}}`, `{{total=1,200.00}}`)

// Runs a test's commands on a machine that starts with two samples.
pub fn with_samples(scene: fn()) {
  scenarios.run(
    main,
    autostart: false,
    files: [("samples/1.txt", first_sample), ("samples/2.txt", second_sample)],
    scene,
  )
}

pub const old_recipe =
  `{"fields":[{"name":"n","before":"#","after":";","classes":["digits"],"symbols":""}]}`

pub const bom = "\u{feff}"

pub fn failure(exit_code: Int, message: Str) -> CommandResult {
  CommandResult { exit_code, stderr: "glean: {message}\n" }
}

// The sentence below learn's table, for counts such as "1 field from 2 samples".
pub fn learned(counts: Str) -> Text {
  "Learned {counts}. An anchor with a * is a label, which has to occur just once."
}

pub const own_word_warning =
  "Check item list: an anchor has no word of its own, so items may be missed."

pub fn expect_learned(lines: [Str], options: Str = "") {
  expect run_command("learn samples -o recipe {options}")
    == CommandResult { stdout: "{lines.join("\n")}\n" }
}

pub const extract_all = "extract recipe backlog -o out"

// `records` and `reasons` are the sheets' rows, without their headers.
pub fn expect_extracted(summary: Str, records: [Str], reasons: [Str]) {
  expect run_command(extract_all) == CommandResult { stdout: "{summary}\n" }
  expect (read_file("out/records.csv") else "").lines()[1..] == records
  expect (read_file("out/review.csv") else "").lines()[1..] == reasons
}

pub fn item_lines() -> List<Text> {
  (read_file("out/items.csv") else panic("there's no items.csv")).lines().map(line => "{line}")
}
