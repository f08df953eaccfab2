// The extract command, which sorts a folder of notices into records and a pile to review.
import cores
import io
import tasks
import ./backlog { Batch, Walk, default_group_size }
import ./extractor { Extractor }
import ./pile { with_early_syncs }
import ./recipe { ListRule, Recipe }
import ./sheet { Sheet, SheetStyle }
import ./sorter { Counts, Rows, report_lost_folder, sort_group }

const records_file = "records.csv"
const items_file = "items.csv"
const reasons_file = "review.csv"
const pile_folder = "review"
const source_column = "source file"

// While a read waits for the disk, its core goes on with another group.
const reads_at_once = 4

pub type OutputProblem = inside_backlog | not_empty

// The backlog itself couldn't be listed. The output is emptied, so that it can be used again.
data Unlistable { error: io.Error }

pub fn run(
  recipe: Recipe,
  backlog_path: Path,
  out_path: Path,
  style: SheetStyle,
  group_size: Int = default_group_size,
) -> Counts {
  // The records mark a finished run, so they're saved last.
  claim before Sheet.save_as(_, _, name) {
    if name == records_file {
      io.Folder.sync_tree returned _ and Sheet.save_as(name: reasons_file) returned _
    }
  }

  claim before Sheet.save_as(_, _, name) {
    if name == records_file and recipe.list is not none {
      Sheet.save_as(name: items_file) returned _
    }
  }

  claim if succeeds { Sheet.save_as(name: records_file) returned _ }

  backlog = io.Folder.open_to_read(backlog_path)
  if io.is_within(out_path, backlog_path) { fail OutputProblem.inside_backlog }

  // The results quote the notices, which may be private. Who can read an old folder is up to its
  // owner, and make_private_folders would warn of it, or refuse it.
  if not io.exists(out_path) { io.make_private_folders(out_path) }
  out = io.Folder.open_or_create(out_path)
  _lock = out.lock()
  if not out.list_names().is_empty() { fail OutputProblem.not_empty }
  out.make_folders(pile_folder)
  pile = out.subfolder(pile_folder)

  var columns: List<Text> = [source_column]
  for rule in recipe.fields { columns.push(rule.name) }
  records = Sheet.begin(out, records_file, columns, style)
  reasons = Sheet.begin(out, reasons_file, [source_column, "field", "reason"], style)
  var items: Sheet? = none
  if recipe.list is some(list) {
    items = Sheet.begin(out, items_file, items_header(list), style)
  }

  extractor = Extractor(recipe)
  (counts, walked) = with_early_syncs(
    pile,
    () => cores.fold_stream(
      Walk(cores.count(), group_size),
      (edit walk) => walk.next_batch(backlog) catch error { fail Unlistable { error } },
      :in_order,
      Counts {},
      batch => sort_batch(extractor, backlog, batch, pile, style),
      (edit total, take batch) => for rows in batch {
        records.add(rows.records)
        if items is some(sheet) { sheet.add(rows.items) }
        reasons.add(rows.reasons)
        total.add(rows.counts)
      },
    ),
  ) catch Unlistable(failure) {
    records.discard(out)
    if items is some(sheet) { sheet.discard(out) }
    reasons.discard(out)
    out.remove_tree(pile_folder)
    fail failure.error
  }

  // No proof follows a batch from the walk to the sheets, across the cores.
  if counts.records + counts.set_aside + counts.unreadable != walked.files_found {
    panic("each file that was found has been sorted once")
  }

  pile.sync_tree()
  reasons.save_as(out, reasons_file)
  if items is some(sheet) { sheet.save_as(out, items_file) }
  records.save_as(out, records_file)
  counts
}

fn items_header(list: ListRule) -> List<Text> {
  var header: List<Text> = [source_column, "item number"]
  for column in list.columns { header.push(column.name) }
  header
}

fn sort_batch(
  take extractor: Extractor,
  backlog: io.Folder,
  batch: Batch,
  pile: io.Folder,
  style: SheetStyle,
) -> List<Rows> {
  if batch.groups.first()?.peek(backlog) is some(typical) { extractor.tune(typical) }
  var rows = tasks.map(
    batch.groups,
    max_tasks: reads_at_once,
    group => sort_group(extractor, backlog, group, pile, style),
  )

  if batch.lost_folder is some(folder) { rows.push(report_lost_folder(folder, style)) }
  rows
}
