// What extract writes, and what becomes of the user's files when something goes wrong.
import csv
import file_details
import io
import sim
import system
import server/scenarios {
  CommandResult, check_concurrent, main_host, power_loss, read_file, run_command, write_file,
}
import ../main { extract_all, failure, notice, with_samples }

const good_notice = notice("C-7", "Zoë Hart", "1,050.00")
const changed_notice = good_notice.replace("Total", "Amount")
const doubled_notice = good_notice + "Order: D-8\n"

const expected_records = "source file,id,name,total\ngood,C-7,Zoë Hart,\"1,050.00\"\n"

// Runs a test's commands on a machine that has a recipe and three notices.
fn with_backlog(scene: fn()) {
  with_samples(() => {
    expect run_command("learn samples -o recipe").exit_code == 0
    write_file("backlog/changed", changed_notice)
    write_file("backlog/good", good_notice)
    write_file("backlog/may/doubled", doubled_notice)
    scene()
  })
}

fn expect_full_results() {
  expect read_file("out/records.csv") == expected_records
  expect (read_file("out/review.csv") else "").lines() == [
    "source file,field,reason",
    `changed,total,"missing anchor: ""\nTotal: """`,
    `may/doubled,id,"repeated label: ""Order: C-7"" on line 2 and ""Order: D-8"" on line 5"`,
  ]
  expect read_file("out/review/changed") == changed_notice
  expect read_file("out/review/may/doubled") == doubled_notice
  expect read_file("out/review/good") == none
  expect read_file("out/items.csv") == none
}

test "extract makes records and a pile" with scenarios {
  with_backlog(() => {
    expect run_command(extract_all)
      == CommandResult { stdout: "1 record, 2 set aside for review\n" }
    power_loss()
    expect_full_results()
  })
}

test "a value is exact, unless it's guarded for a spreadsheet" with scenarios {
  with_samples(() => {
    write_file("samples/3.txt", notice(`{{id==X}}`, `{{name=Cy}}`, `{{total=5}}`))
    expect run_command("learn samples -o recipe").exit_code == 0
    write_file("backlog/a", notice("=A1", "Ann", "5"))

    expect run_command(extract_all).exit_code == 0
    expect read_file("out/records.csv") == "source file,id,name,total\na,=A1,Ann,5\n"

    expect run_command("extract recipe backlog -o sheets --spreadsheet").exit_code == 0
    sheet = read_file("sheets/records.csv") else ""
    expect sheet.starts_with("\u{feff}")
    expect csv.rows(sheet, ',')[1] == ["a", "'=A1", "Ann", "5"]
  })
}

test "extract refuses a damaged recipe or a missing backlog" with scenarios {
  with_backlog(() => {
    expect run_command("extract recipe nowhere -o out")
      == failure(2, `"nowhere": no such file or folder`)
    write_file("recipe", `{"fields":[]}`)
    expect run_command(extract_all)
      == failure(2, "the recipe is invalid: a recipe needs at least one field")
  })
}

fn permissions_of(path: Path) -> Int? {
  (try file_details.metadata(path, follow: true)).mode & 0o777
}

test "an output folder that extract creates is open to its owner alone" with scenarios {
  with_backlog(() => {
    out = each("out", "out/", "new/out")
    expect run_command("extract recipe backlog -o {out}")
      == CommandResult { stdout: "1 record, 2 set aside for review\n" }
    expect permissions_of(system.any_path(out)) == 0o700
  })
}

test "an output folder that's already there keeps its permissions" with scenarios {
  with_backlog(() => {
    mode = each(0o750, 0o777)
    io.make_folders("out")
    file_details.chmod("out", mode)
    expect run_command(extract_all)
      == CommandResult { stdout: "1 record, 2 set aside for review\n" }
    expect permissions_of("out") == mode
  })
}

test "extract changes neither the backlog nor earlier results" with scenarios {
  with_backlog(() => {
    expect run_command("extract recipe backlog -o {each("backlog", "backlog/out")}")
      == failure(2, "the output folder can't be inside the backlog")
    expect run_command(extract_all).exit_code == 0
    expect run_command("extract recipe samples -o out")
      == failure(2, "the output folder isn't empty")
    expect_full_results()
    expect read_file("backlog/changed") == changed_notice
  })
}

test "learn doesn't write over earlier records" with scenarios {
  with_backlog(() => {
    expect run_command(extract_all).exit_code == 0
    expect run_command("learn samples -o out/records.csv")
      == failure(2, "-o names something that isn't a recipe, so it's left as it is")
    expect_full_results()
  })
}

// Everything of the user's, after a run. The last is only a name among the samples.
const kept_files: List<Text> = [
  "samples/1.txt",
  "backlog/good",
  "backlog/may/doubled",
  "out/records.csv",
  "out/review.csv",
  "out/review/changed",
  "samples/new",
]

test "wherever -o leads, no command changes a sample, a notice or a result" with scenarios {
  with_backlog(() => {
    expect run_command(extract_all).exit_code == 0
    before = kept_files.map(path => read_file(path))

    target = each(kept_files)
    file_details.make_symlink(system.any_path(target), "link")
    command = each("learn samples", "extract recipe backlog")
    _ = run_command("{command} -o {each(target, "link")}")
    expect kept_files.map(path => read_file(path)) == before
  })
}

test "a subfolder that can't be listed gets one row, and the run goes on" with scenarios {
  with_backlog(() => {
    write_file("backlog/next", good_notice)
    main_host().edit_disk(disk => { disk.denied = ["backlog/may"] })
    expect run_command(extract_all) == CommandResult {
      ..failure(1, "couldn't read 1 folder: see review.csv"),
      stdout: "2 records, 1 set aside for review\n",
    }

    expect read_file("out/records.csv") == expected_records + "next,C-7,Zoë Hart,\"1,050.00\"\n"
    expect (read_file("out/review.csv") else "").lines()[2..]
      == ["may/,,unreadable: may: access is denied"]
  })
}

test "a backlog that can't be listed stops the run, which can then be repeated" with scenarios {
  with_backlog(() => {
    main_host().edit_disk(disk => { disk.denied = ["backlog"] })
    expect run_command(extract_all) == failure(2, `"backlog": access is denied`)

    main_host().edit_disk(disk => { disk.denied = [] })
    expect run_command(extract_all).exit_code == 0
    expect_full_results()
  })
}

// Runs extract, and makes the change just before that file operation. Also returns whether the run
// got that far.
fn extract_during(operation: Int, change: concurrent fn() fails io.Error) -> (CommandResult, Bool) {
  (outcome, changed) = sim.pause_at_file_operation(
    operation,
    1m,
    () => run_command(extract_all),
    _ => change() catch _ { panic("the test couldn't make its change") },
  )

  (outcome, changed is not none)
}

const lost_folder_row = "may/,,unreadable: the folder was moved or removed during the run"

test "whenever a folder is renamed, its notices are sorted or reported" with scenarios {
  with_backlog(() => {
    operation = each(1..=120)
    is_replaced = each(false, true)
    (outcome, is_renamed) = extract_during(operation, () => {
      io.rename("backlog/may", "backlog/a")
      if is_replaced { io.make_folders("backlog/may") }
    })

    if operation == 120 { expect not is_renamed }  // So no operation was left out.

    reasons = read_file("out/review.csv") else panic("the run finishes")
    expect read_file("out/records.csv") == expected_records
    if reasons.lines().has(lost_folder_row) {
      expect outcome.exit_code == 1
      expect outcome.stderr == "glean: couldn't read 1 folder: see review.csv\n"
    } else if reasons.contains("\nmay,,unreadable")
        or reasons.contains("\nmay/doubled,,unreadable") {
      expect outcome.exit_code == 1
      expect outcome.stderr == "glean: couldn't read 1 file: see review.csv\n"
    } else {
      expect outcome == CommandResult { stdout: "1 record, 2 set aside for review\n" }
      expect (read_file("out/review/may/doubled") else read_file("out/review/a/doubled"))
        == doubled_notice
    }
  })
}

test "two runs into one folder don't mix their results" with scenarios {
  with_backlog(() => check_concurrent(extract_all, "extract recipe samples -o out"))
}

test "whatever fails, records only appear beside a whole pile" with scenarios {
  with_backlog(() => {
    var exit_code = 0
    simulate(() => { exit_code = run_command(extract_all).exit_code })
    power_loss()
    if exit_code == 0 { expect_full_results() }
    if read_file("out/records.csv") is some(records) {
      reasons = read_file("out/review.csv") else panic("the reasons are saved first")
      for (name, text) in [("changed", changed_notice), ("may/doubled", doubled_notice)] {
        is_unlisted = name.starts_with("may/") and reasons.contains("\nmay/,,unreadable")
        expect read_file("out/review/{name}") == text
          or reasons.contains("\n{name},,")
          or is_unlisted
      }

      expect (records == expected_records) != reasons.contains("\ngood,,")
    }
  })
}
