import ./plain
import ./recipe { Column, Frame }

fn list_with(gaps: [Str], after: Str) -> ListRule {
  columns = List.filled_by(gaps.size, i => {
    Column { name: "c{i}", classes: [:digits], symbols: " ", gap: gaps[i] }
  })

  ListRule { frame: Frame { before: "", after, label: none }, columns }
}

test "a reading stops where the notice differs from a value or a gap" {
  list = list_with([" x ", ";\nNo "], "")
  anchors = FrameMatcher(list.frame)
  columns = list.columns.map(column => ColumnMatcher(column))
  notice = each("12?", "1 2 ?", "1   x?", "1 x  2;\nN?", "1 x 2;\nNo ?", "1 x 2;\nNo 3?")
  var scout = Scout(list, anchors, columns, notice)
  expect scout.explore(Cell { column: 0, start: 0, end: 1 }) == notice.size - 1
}

test "asked in any order, a value's start is live just if a plain search can read on from it" (
  pieces: List<u8>,
  questions: List<(u8, u8)>,
) {
  list = list_with([each(" ", ";", "; "), each(" ", " ;")], each("", ";"))
  anchors = FrameMatcher(list.frame)
  columns = list.columns.map(column => ColumnMatcher(column))
  notice = "1{pieces.first_items(12).map(piece => ["1", " ", ";", " 1"][piece % 4]).join("")}"
  var scout = Scout(list, anchors, columns, notice)
  for (column, position) in questions {
    start = position % notice.size
    if notice[start] != '1' { continue }
    cell = Cell { column: column % 2, start, end: start + 1 }
    expect scout.is_live(cell) != plain.readings_from(list, notice, cell.column, start).is_empty()
  }
}
