// Turns each notice of a group into either a record and its items, or a copy in the pile with its
// reasons.
import csv
import io
import ./backlog { Contents, Group, LostFolder }
import ./extractor { Extractor }
import ./meaning { notice_in }
import ./pile { Shelf }
import ./sheet { SheetStyle }
import ./text_file { byte_order_mark }

// A notice that's unreadable is listed for review too, but isn't counted as set aside.
pub data Counts {
  records: Int = 0,
  items: Int = 0,
  set_aside: Int = 0,
  unreadable: Int = 0,
  lost_folders: Int = 0,
}

pub fn Counts.add(edit self, more: Counts) {
  @records += more.records
  @items += more.items
  @set_aside += more.set_aside
  @unreadable += more.unreadable
  @lost_folders += more.lost_folders
}

// The rows that some notices add to the sheets.
pub data Rows { records: Text, items: Text, reasons: Text, counts: Counts }

pub fn sort_group(
  extractor: Extractor,
  backlog: io.Folder,
  group: Group,
  pile: io.Folder,
  style: SheetStyle,
) -> Rows {
  // Each of the group's files is sorted once, in order.
  claim before Sorter.sort(_, _, path, _, _) {
    group.paths().get(Sorter.sort.calls.size) == path.bytes
  }

  claim if succeeds {
    Sorter.sort.calls.size == group.paths().size and Sorter.sort never failed
  }

  var sorter = Sorter {
    records: style.writer(),
    items: style.writer(),
    reasons: style.writer(),
    shelf: Shelf(pile, group.folder),
  }

  group.read_each(backlog, (path, name, contents) => sorter.sort(extractor, path, name, contents))
  Rows {
    records: sorter.records.take_text(),
    items: sorter.items.take_text(),
    reasons: sorter.reasons.take_text(),
    counts: sorter.counts,
  }
}

// Its notices' names were never known, so one row stands for them all.
pub fn report_lost_folder(folder: LostFolder, style: SheetStyle) -> Rows {
  why: Text = match folder.loss {
    :gone => "the folder was moved or removed during the run"
    :unlistable(error) => error.unquoted()
  }

  var reasons = style.writer()
  write_reason(edit reasons, "{folder.path}/", "", "unreadable: {why}")
  Rows { records: "", items: "", reasons: reasons.take_text(), counts: Counts { lost_folders: 1 } }
}

type Sorter {
  records: csv.Writer,
  items: csv.Writer,
  reasons: csv.Writer,
  shelf: Shelf,
  counts: Counts = Counts {},
}

fn Sorter.sort(edit self, extractor: Extractor, path: Str, name: Str, contents: Contents) {
  // A file gets either one record or some reasons, and never both.
  claim write_record.calls.size <= 1
  claim if succeeds { (write_record called) != (write_reason called) }
  claim before write_reason(_, source, _, _) { source == path }

  // If it was read and has reasons, the pile gets its exact bytes, and otherwise nothing.
  claim if succeeds {
    (Shelf.add returned _) == (contents is :notice(_) and write_reason called)
  }

  claim before Shelf.add(_, copy_name, bytes) {
    copy_name == name and contents is :notice(file) and bytes == file
  }

  // It gets a record just when the extractor reads one in it, and with those values.
  claim before write_record(_, source, values) {
    source == path
      and contents is :notice(file)
      and extractor.read(notice_in(file)) is :record(found, _)
      and values == found
  }

  // With a list, a record's items are written once, and no other file's are.
  claim write_items.calls.size <= 1
  claim if succeeds {
    (write_items called) == (extractor.list is not none and write_record called)
  }

  claim before write_items(_, source, values, columns) {
    source == path
      and extractor.list?.rule.columns.size == columns
      and contents is :notice(file)
      and extractor.read(notice_in(file)) is :record(_, found)
      and values == found
  }

  claim before write_reason {
    if contents is :notice(file) { extractor.read(notice_in(file)) is :set_aside(_) }
  }

  match contents {
    :unreadable(error) => {
      write_reason(edit @reasons, path, "", "unreadable: {error.unquoted()}")
      @counts.unreadable += 1
    }
    :notice(file) => match extractor.read(file.strip_prefix(byte_order_mark) else file) {
      :record(values, item_values) => {
        write_record(edit @records, path, values)
        @counts.records += 1
        if extractor.list is some(list) {
          @counts.items += write_items(edit @items, path, item_values, list.rule.columns.size)
        }
      }
      :set_aside(problems) => {
        @shelf.add(name, file)
        for problem in problems {
          write_reason(edit @reasons, path, problem.field, problem.reason)
        }

        @counts.set_aside += 1
      }
    }
  }
}

fn write_record(edit records: csv.Writer, source: Str, values: [Str]) {
  records.write_cell(source)
  for value in values { records.write_cell(value) }
  records.end_row()
}

// Returns how many items there were.
fn write_items(edit items: csv.Writer, source: Str, values: [Str], columns: Size) -> Int {
  var number = 0
  for item in values.chunks(columns) {
    number += 1
    items.write_cell(source)
    items.write_cell("{number}")
    for value in item { items.write_cell(value) }
    items.end_row()
  }

  number
}

fn write_reason(edit reasons: csv.Writer, source: Str, field: Str, reason: Str) {
  reasons.write_row([source, field, reason])
}
