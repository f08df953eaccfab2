// A CSV file that's written as its rows arrive, and only gets its name once it's whole.
import csv
import io

// A spreadsheet would run a cell that starts with =, and needs a byte-order mark to read UTF-8.
pub table SheetStyle | prefix: Str {
  exact              | ""
  spreadsheet        | "\u{feff}"
}

pub fn SheetStyle.writer(self) -> csv.Writer {
  match self {
    :exact => csv.Writer.for_programs(',', line_ending: :lf)
    :spreadsheet => csv.Writer.for_people(',')
  }
}

pub type Sheet { draft_name: Text, draft: io.File }

pub fn Sheet.begin(out: io.Folder, name: Str, columns: [Text], style: SheetStyle) -> Sheet {
  var header = style.writer()
  header.write_row(columns)
  draft_name = ".{name}.unfinished"
  draft = out.create_new(draft_name, replacing: none)
  draft.add("{style.prefix}{header.take_text()}")
  Sheet { draft_name, draft }
}

pub fn Sheet.add(self, rows: Str) {
  if not rows.is_empty() { @draft.add(rows) }
}

pub fn Sheet.save_as(self, out: io.Folder, name: Str) {
  // A power cut can't leave part of a sheet under its name.
  claim before io.Folder.rename { io.File.sync returned _ }
  claim if succeeds { io.Folder.rename(to: name) returned _ }

  @draft.sync()
  out.rename(@draft_name, name)
}

pub fn Sheet.discard(self, out: io.Folder) { out.remove(@draft_name) }
