// The extract command, which sorts a folder of notices into records and a pile to review.
import cores
import csv
import file_trees
import io
import system
import ./extractor { Extractor }
import ./recipe { Recipe }

const records_file = "records.csv"
const reasons_file = "review.csv"
const pile_folder = "review"
const source_column = "source file"

// Enough notices that handing them to a core costs little beside reading them.
const batch_size = 64

// A spreadsheet would run a cell that starts with =, and needs a byte-order mark to read UTF-8.
pub table SheetStyle | prefix: Str {
  exact              | ""
  spreadsheet        | "\u{feff}"
}

pub type OutputProblem = inside_backlog | not_empty

// A notice that's unreadable is listed for review too, but isn't counted as set aside.
pub data Counts { records: Int = 0, set_aside: Int = 0, unreadable: Int = 0 }

// The rows that some notices add to the two sheets.
data Batch { records: Text, reasons: Text, counts: Counts }

pub fn run(recipe: Recipe, backlog_path: Path, out_path: Path, style: SheetStyle) -> Counts {
  // The records mark a finished run, so they're saved last.
  claim before save_records { io.Folder.sync_tree returned _ and save_reasons returned _ }
  claim if succeeds { save_records returned _ }

  backlog = io.Folder.open_to_read(backlog_path)
  if io.is_within(out_path, backlog_path) { fail OutputProblem.inside_backlog }
  names = list_notices(backlog)

  out = io.Folder.open_or_create(out_path)
  _lock = out.lock()
  if not out.list_names().is_empty() { fail OutputProblem.not_empty }
  out.make_folders(pile_folder)
  pile = out.subfolder(pile_folder)

  extractor = Extractor(recipe)
  batches = cores.map(names.chunks(batch_size).list(), part => {
    sort_batch(extractor, backlog, part, pile, style)
  })

  pile.sync_tree()
  save_reasons(out, batches, style)
  save_records(out, recipe, batches, style)
  Counts {
    records: batches.sum(batch => batch.counts.records),
    set_aside: batches.sum(batch => batch.counts.set_aside),
    unreadable: batches.sum(batch => batch.counts.unreadable),
  }
}

// Returns the path of everything below the folder but its subfolders, in order of name. Unlike
// io.walk, this doesn't look up each file, which would keep the other cores waiting.
fn list_notices(backlog: io.Folder) -> List<Text> {
  var names = List<Text>()
  file_trees.walk_in(backlog, entry => {
    match entry.event {
      :found(:folder) | :leaving(..) => {}
      :found(_) => names.push(system.decode_file_name(entry.relative_path))
      :failed(reason) => fail file_trees.error_at(entry, reason)
    }

    :enter
  })

  names
}

fn sort_batch(
  extractor: Extractor,
  backlog: io.Folder,
  names: [Text],
  pile: io.Folder,
  style: SheetStyle,
) -> Batch {
  var records = style.writer(), reasons = style.writer(), counts = Counts {}
  for name in names {
    notice = backlog.read(name) catch e {
      reasons.write_row([name, "", "unreadable: {e.unquoted()}"])
      counts.unreadable += 1
      continue
    }

    match extractor.read(notice) {
      :record(values) => {
        records.write_cell(name)
        for value in values { records.write_cell(value) }
        records.end_row()
        counts.records += 1
      }
      :set_aside(problems) => {
        add_to_pile(pile, name, notice)
        for problem in problems { reasons.write_row([name, problem.field, problem.reason]) }
        counts.set_aside += 1
      }
    }
  }

  Batch { records: records.take_text(), reasons: reasons.take_text(), counts }
}

// The pile is synced once, at the end.
fn add_to_pile(pile: io.Folder, name: Str, notice: [u8]) {
  if name.cut_last('/') is (folder, some(_)) { pile.make_folders(folder, durable: false) }
  file = pile.create_new(name, replacing: none)
  file.add(notice)
  file.close()
}

fn save_reasons(out: io.Folder, batches: [Batch], style: SheetStyle) {
  out.save_with(reasons_file, add => {
    add(style.header([source_column, "field", "reason"]))
    for batch in batches { add(batch.reasons) }
  })
}

fn save_records(out: io.Folder, recipe: Recipe, batches: [Batch], style: SheetStyle) {
  var columns: List<Text> = [source_column]
  for rule in recipe.fields { columns.push(rule.name) }
  out.save_with(records_file, add => {
    add(style.header(columns))
    for batch in batches { add(batch.records) }
  })
}

fn SheetStyle.writer(self) -> csv.Writer {
  match self {
    :exact => csv.Writer.for_programs(',', line_ending: :lf)
    :spreadsheet => csv.Writer.for_people(',')
  }
}

fn SheetStyle.header(self, columns: [Text]) -> Text {
  var sheet = @writer()
  sheet.write_row(columns)
  "{@prefix}{sheet.take_text()}"
}
