// Why following the scout's live places gives the plain search's only reading.
part of list_matcher

spec fn ListFinding.is_right(self, list: ListRule, notice: [u8]) -> Bool {
  match self {
    :cells(cells) => is_only_reading(list, notice, cells)
    :doubt(_) => has_no_only_reading(list, notice)
  }
}

spec fn has_no_only_reading(list: ListRule, notice: [u8]) -> Bool {
  every cells: List<Cell> { not is_only_reading(list, notice, cells) }
}

spec fn is_live_start(list: ListRule, notice: [u8], at: Int) -> Bool {
  is_start(list.frame, notice, at)
    and starts_at(list.columns[0], notice, at)
    and lives(list, notice, 0, at + 1)
}

// Whether a value can end at this place, in a reading that's completed.
spec fn can_end(list: ListRule, notice: [u8], column: Int, end: Int) -> Bool {
  finishes(list, notice, column, end) or lives_next(list, notice, column, end)
}

spec fn is_shortest(list: ListRule, notice: [u8], begun: Cell, cell: Cell) -> Bool {
  extends(cell, begun)
    and can_end(list, notice, cell.column, cell.end)
    and every end in begun.end..cell.end { not can_end(list, notice, begun.column, end) }
}

spec fn extends(cell: Cell, begun: Cell) -> Bool {
  cell.column == begun.column and cell.start == begun.start and cell.end >= begun.end
}

// Whether a reading can begin with the values that are done, and then with at least this cell.
spec fn is_partial(list: ListRule, notice: [u8], done: [Cell], cell: Cell) -> Bool {
  cell.column < list.columns.size
    and done.size <= cell.start
    and notice.size <= 1 << 48
    and begins_value(list.columns[cell.column], notice, cell.start, cell.end)
    and lives(list, notice, cell.column, cell.end)
    and if done.is_empty() {
      cell.column == 0 and is_start(list.frame, notice, cell.start)
    } else {
      begins_reading(list, notice, done) and leads_to(list, notice, done[done.size - 1], cell)
    }
}

spec fn begins_with(reading: [Cell], done: [Cell], cell: Cell) -> Bool {
  done.size < reading.size
    and extends(reading[done.size], cell)
    and every i in 0..done.size { reading[i] == done[i] }
}

spec fn is_unavoidable(list: ListRule, notice: [u8], done: [Cell], cell: Cell) -> Bool {
  is_partial(list, notice, done, cell) and every reading: List<Cell> {
    if is_reading(list, notice, reading) { begins_with(reading, done, cell) }
  }
}

// Every place along a reading is live.
proof fn reading_lives(list: ListRule, notice: [u8], reading: [Cell], i: Int, end: Int) {
  require is_reading(list, notice, reading), 0 <= i < reading.size
  require reading[i].start < end <= reading[i].end
  decreases notice.size - end
  claim lives(list, notice, reading[i].column, end)
  claim if end < reading[i].end {
    lives_longer(list, notice, reading[i].column, end)
  } else if i + 1 < reading.size {
    lives_next(list, notice, reading[i].column, end)
  } else {
    finishes(list, notice, reading[i].column, end)
  }

  if end < reading[i].end {
    reading_lives(list, notice, reading, i, end + 1)
  } else if i + 1 < reading.size {
    reading_lives(list, notice, reading, i + 1, reading[i + 1].start + 1)
  }
}

proof fn readings_start_live(list: ListRule, notice: [u8]) {
  claim every reading: List<Cell> {
    if is_reading(list, notice, reading) { is_live_start(list, notice, reading[0].start) }
  } by {
    reading_lives(list, notice, reading, 0, reading[0].start + 1)
  }
}

spec fn is_next(list: ListRule, notice: [u8], cell: Cell, next: Cell) -> Bool {
  next_start(list, notice, cell.column, cell.end) == next.start
    and next.column == column_after(list, cell.column)
    and next.end == next.start + 1
    and lives(list, notice, next.column, next.end)
}

// A value that can end is one more that's done.
proof fn value_ends(list: ListRule, notice: [u8], done: [Cell], cell: Cell) {
  require is_partial(list, notice, done, cell), can_end(list, notice, cell.column, cell.end)
  claim begins_reading(list, notice, done + [cell])
  claim if finishes(list, notice, cell.column, cell.end) { is_reading(list, notice, done + [cell]) }
  claim every next: Cell {
    if is_next(list, notice, cell, next) { is_partial(list, notice, done + [cell], next) }
  }
}

// However a partial reading can go on, it's completed to a reading, so the only one goes that way.
proof fn only_reading_follows(
  list: ListRule,
  notice: [u8],
  only: [Cell],
  done: [Cell],
  cell: Cell,
) {
  require is_only_reading(list, notice, only), is_partial(list, notice, done, cell)
  decreases notice.size - cell.end
  claim begins_with(only, done, cell)
  claim if lives_longer(list, notice, cell.column, cell.end) { only[done.size].end > cell.end }
  claim if finishes(list, notice, cell.column, cell.end) { only == done + [cell] }
  claim if lives_next(list, notice, cell.column, cell.end) {
    only[done.size] == cell and only.size > done.size + 1
  }

  if lives_longer(list, notice, cell.column, cell.end) {
    only_reading_follows(list, notice, only, done, Cell { ..cell, end: cell.end + 1 })
  }

  if can_end(list, notice, cell.column, cell.end) { value_ends(list, notice, done, cell) }
  if lives_next(list, notice, cell.column, cell.end)
      and next_start(list, notice, cell.column, cell.end) is some(start) {
    next = Cell { column: column_after(list, cell.column), start, end: start + 1 }
    only_reading_follows(list, notice, only, done + [cell], next)
  }
}

// A live value that can't end yet has to grow.
proof fn shortest_is_partial(list: ListRule, notice: [u8], done: [Cell], begun: Cell, cell: Cell) {
  require is_partial(list, notice, done, begun), is_shortest(list, notice, begun, cell)
  decreases cell.end - begun.end
  claim is_partial(list, notice, done, cell)

  if begun.end < cell.end {
    shortest_is_partial(list, notice, done, Cell { ..begun, end: begun.end + 1 }, cell)
  }
}

// If the shortest value can't grow, every reading that begins it has just that value.
proof fn value_is_forced(
  list: ListRule,
  notice: [u8],
  reading: [Cell],
  done: [Cell],
  begun: Cell,
  cell: Cell,
) {
  require is_reading(list, notice, reading), begins_with(reading, done, begun)
  require is_shortest(list, notice, begun, cell),
    not lives_longer(list, notice, cell.column, cell.end)
  claim reading[done.size] == cell
  claim if not lives_next(list, notice, cell.column, cell.end) { reading == done + [cell] }
  claim if not finishes(list, notice, cell.column, cell.end) {
    every next: Cell {
      if is_next(list, notice, cell, next) { begins_with(reading, done + [cell], next) }
    }
  }

  reading_lives(list, notice, reading, done.size, reading[done.size].end)
  reading_lives(list, notice, reading, done.size, cell.end)
}

// One step of `follow`.
proof fn what_follows(list: ListRule, notice: [u8], done: [Cell], begun: Cell, cell: Cell) {
  require is_unavoidable(list, notice, done, begun), is_shortest(list, notice, begun, cell)

  spec goes_on = lives_next(list, notice, cell.column, cell.end)
  spec parts = lives_longer(list, notice, cell.column, cell.end)
    or goes_on and finishes(list, notice, cell.column, cell.end)

  claim if parts { has_no_only_reading(list, notice) }
  claim if not parts and not goes_on { is_only_reading(list, notice, done + [cell]) }
  claim every next: Cell {
    if not parts and is_next(list, notice, cell, next) {
      is_unavoidable(list, notice, done + [cell], next)
    }
  }

  shortest_is_partial(list, notice, done, begun, cell)
  prove every only: List<Cell> {
    if is_only_reading(list, notice, only) { not parts }
  } by {
    only_reading_follows(list, notice, only, done, cell)
  }

  prove every reading: List<Cell> {
    if not parts and not goes_on and is_reading(list, notice, reading) { reading == done + [cell] }
  } by {
    value_is_forced(list, notice, reading, done, begun, cell)
  }
}

proof fn starts_compete(list: ListRule, notice: [u8], a: Cell, b: Cell) {
  require is_partial(list, notice, [], a), is_partial(list, notice, [], b), a.start != b.start
  claim has_no_only_reading(list, notice)

  prove every only: List<Cell> {
    if is_only_reading(list, notice, only) { a.start == b.start }
  } by {
    only_reading_follows(list, notice, only, [], a)
    only_reading_follows(list, notice, only, [], b)
  }
}

// What a reader of the items relies on, in case a slip is in the plain search as well as the code.
pub proof fn order_is_whole(matcher: ListMatcher, notice: [u8], cells: List<Cell>, i: Size) {
  require matcher.find(notice) == :cells(cells), i < cells.size

  spec columns = matcher.rule.columns

  // No item lacks a value, and no value is under another's heading.
  claim cells.size % columns.size == 0 and cells[i].column == i % columns.size

  // No value runs on into another line.
  claim every at in cells[i].start..cells[i].end { notice[at] != '\n' }

  // The values are in order, and only the recipe's text and spaces are passed over between them.
  claim if i + 1 < cells.size {
    cells[i].end < cells[i + 1].start
      and without_spaces(notice[cells[i].end..cells[i + 1].start])
        == without_spaces(columns[cells[i].column].gap.bytes)
  }

  columns_take_turns(matcher.rule, notice, cells, i)
  columns_take_turns(matcher.rule, notice, cells, cells.size - 1)
  if i + 1 < cells.size {
    gap_hides_nothing(columns[cells[i].column].gap.bytes, notice, cells[i].end, cells[i + 1].start)
  }
}

// Nor does an order stop at an item that begins like the line after it, if that line is a label.
pub proof fn order_has_one_end(matcher: ListMatcher, notice: [u8], cells: List<Cell>, at: Size) {
  require matcher.find(notice) == :cells(cells)
  require matcher.rule.frame.label == :after or matcher.rule.frame.second_label == :after
  require not matcher.rule.frame.after.is_empty(),
    appears_at(notice, matcher.rule.frame.after.bytes, at)
  claim at == cells[cells.size - 1].end
}

spec fn without_spaces(text: [u8]) -> [u8] { text.filter(byte => byte != ' ') }

proof fn columns_take_turns(list: ListRule, notice: [u8], cells: [Cell], i: Int) {
  require begins_reading(list, notice, cells), 0 <= i < cells.size
  decreases i
  claim cells[i].column == i % list.columns.size
  claim column_after(list, cells[i].column) == (i + 1) % list.columns.size

  if i > 0 { columns_take_turns(list, notice, cells, i - 1) }
}

proof fn gap_hides_nothing(gap: [u8], notice: [u8], from: Int, to: Int) {
  require 0 <= from <= to <= notice.size, gap_end(gap, notice, from) == to
  decreases to - from
  claim without_spaces(notice[from..to]) == without_spaces(gap)

  if not gap.is_empty() {
    is_in_run = gap[0] == ' ' and notice.get(from + 1) == ' '
    gap_hides_nothing(if is_in_run { gap } else { gap[1..] }, notice, from + 1, to)
  }
}
