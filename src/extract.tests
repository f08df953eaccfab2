// These tests run extract on a simulated machine, with groups so small that a few notices make
// several batches, for several cores.
import csv
import file_details
import sim
import system
import server/scenarios { main_host, power_loss, read_file, run_command, write_file }
import ./recipe { Column, Frame, Rule }

const number = Rule {
  name: "n",
  before: "No: ",
  after: ";",
  label: :before,
  classes: [:digits],
  symbols: "",
}

// Each notice begins with its own path, whose names stand in for items.
const path_names = ListRule {
  frame: Frame { before: "", after: " No: ", label: :after },
  columns: [Column { name: "name", classes: [:digits, :lowercase], symbols: "", gap: "/" }],
}

// In order of name. A value of x doesn't fit, so those notices are set aside.
const notices: List<(Text, Text)> = [
  ("a/1", "1"),
  ("a/2", "x"),
  ("a/3", "x"),
  ("b", "2"),
  ("c/1", "x"),
  ("c/d/1", "x"),
  ("c/e", "3"),
  ("f/1", "4"),
  ("g", "x"),
]

// With any argument, the recipe has a list.
fn extract_in_pairs() -> u8 {
  list: ListRule? = if Env.args().is_empty() { none } else { path_names }
  counts = run(Recipe { fields: [number], list }, "backlog", "out", :exact, group_size: 2) catch _ {
    return 2
  }

  if counts.unreadable + counts.lost_folders > 0 { 1 } else { 0 }
}

fn with_notices(scene: fn()) {
  scenarios.run(extract_in_pairs, autostart: false, settings: ["STET_CORES=2"], () => {
    for (path, value) in notices { write_file("backlog/{path}", text_of(path, value)) }
    scene()
  })
}

fn text_of(path: Str, value: Str) -> Text { "{path} No: {value};" }

fn rows_of(sheet: Str) -> List<List<Text>> {
  copy csv.rows(read_file("out/{sheet}") else panic("a sheet is missing"), ',')[1..]
}

// Whether this row of review.csv says that the file, or a folder above it, couldn't be read.
fn excuses(row: [Text], path: Str) -> Bool {
  row[2].starts_with("unreadable") and "{path}/".starts_with("{row[0].trim_suffix("/")}/")
}

// Returns how many notices were reported as unreadable.
fn expect_each_notice_in_one_place() -> Int {
  reasons = rows_of(reasons_file)
  var records = List<List<Text>>(), unread = 0
  for (path, value) in notices {
    is_unread = reasons.any(row => excuses(row, path))
    is_set_aside = value == "x" and not is_unread
    expect reasons.count(row => row[0] == path and row[1] == "n") == Int(is_set_aside)
    expect read_file("out/review/{path}") == if is_set_aside { text_of(path, value) } else { none }
    if is_unread { unread += 1 } else if not is_set_aside { records.push([path, value]) }
  }

  expect rows_of(records_file) == records
  unread
}

test "in any order of cores and tasks, each notice is in its one place" with scenarios {
  with_notices(() => {
    simulate(only: [], () => { expect run_command("").exit_code == 0 })
    expect expect_each_notice_in_one_place() == 0
  })
}

test "however any subfolder is closed, just its own notices go unread" with scenarios {
  with_notices(() => {
    folder = each("a", "c", "c/d", "f")
    modes: List<Int?> = [none, 0, 0o300, 0o600]
    mode = each(modes)
    if mode is some(bits) {
      file_details.chmod(system.any_path("backlog/{folder}"), bits)
    } else {
      main_host().edit_disk(disk => { disk.denied = ["backlog/{folder}"] })
    }

    expect run_command("").exit_code == 1
    expect expect_each_notice_in_one_place()
      == notices.count(((path, _)) => path.starts_with("{folder}/"))

    // The last mode lets its names be listed, and each of those may get a row.
    rows = rows_of(reasons_file).filter(row => row[0].starts_with(folder))
    if mode != 0o600 { expect rows is [row] and row[0] == "{folder}/" }
  })
}

test "whatever fails in any batch, a run that looks finished has lost no notice" with scenarios {
  with_notices(() => {
    var exit_code = 0
    simulate(() => { exit_code = run_command("").exit_code })
    power_loss()
    if exit_code is 0 | 1 {
      expect (expect_each_notice_in_one_place() > 0) == (exit_code == 1)
    } else if read_file("out/{records_file}") is not none {
      _ = expect_each_notice_in_one_place()
    }

    for (path, value) in notices { expect read_file("backlog/{path}") == text_of(path, value) }
  })
}

fn expect_just_the_records_items() {
  var items = List<List<Text>>()
  for record in rows_of(records_file) {
    for i, name in record[0].split('/').list() { items.push([record[0], "{i + 1}", name]) }
  }

  expect rows_of(items_file) == items
}

test "in any order of cores and tasks, the items follow their records" with scenarios {
  with_notices(() => {
    simulate(only: [], () => { expect run_command("list").exit_code == 0 })
    expect expect_each_notice_in_one_place() == 0
    expect_just_the_records_items()
  })
}

test "whatever fails in any batch, a run that looks finished has lost no item" with scenarios {
  with_notices(() => {
    var exit_code = 0
    simulate(() => { exit_code = run_command("list").exit_code })
    power_loss()
    if exit_code is 0 | 1 or read_file("out/{records_file}") is not none {
      _ = expect_each_notice_in_one_place()
      expect_just_the_records_items()
    }
  })
}

test "whenever the backlog is closed, a run that stops leaves no draft of the items"
    with scenarios {
  with_notices(() => {
    (outcome, _) = sim.pause_at_file_operation(
      each(1..=40),
      1m,
      () => run_command("list"),
      _ => main_host().edit_disk(disk => { disk.denied = ["backlog"] }),
    )

    if outcome.exit_code == 2 and io.exists("out") { expect io.list_names("out").is_empty() }
  })
}
