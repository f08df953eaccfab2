// Finds a list's items in a notice, in time that's linear in the notice's size.
//
// A *reading* divides all the text between the list's anchors into one or more whole items. A
// notice has a list if each label occurs once, there's exactly one reading, and that cuts no number
// in two.
part proofs/list_matcher

import ./column { ColumnMatcher, starts_at }
import ./doubt { Doubt }
import ./frame_matcher { FrameMatcher }
import ./meaning {
  begins_reading, begins_value, column_after, cuts_number, gap_end, is_list, is_only_reading,
  is_reading, is_start, leads_to,
}
import ./numbers { is_in_number }
import ./recipe { ListRule }
import ./scout { Scout, are_for, finishes, lives, lives_longer, lives_next, next_start }
import ./span { Cell, Span }

// The cells are the first item's values, then the second's, and so on.
pub type ListFinding = cells(List<Cell>) | doubt(Doubt)

// A list's rule that's prepared for searching.
pub type ListMatcher {
  pub readonly rule: ListRule,
  anchors: FrameMatcher,
  columns: List<ColumnMatcher>,
}
  claim are_for(@anchors, @columns, @rule)

pub fn ListMatcher.new(rule: ListRule) -> ListMatcher {
  claim result.rule == rule

  columns = rule.columns.map(column => ColumnMatcher(column))
  ListMatcher { rule, anchors: FrameMatcher(rule.frame), columns }
}

pub fn ListMatcher.find(self, notice: [u8]) -> ListFinding {
  // It finds the plain search's list, and only has a doubt if that finds none.
  claim match result {
    :cells(cells) => is_list(@rule, notice, cells)
    :doubt(_) => every cells: List<Cell> { not is_list(@rule, notice, cells) }
  }

  if @anchors.doubt_about(notice) is some(doubt) { return :doubt(doubt) }
  finding = @only_reading(notice)
  if finding is :cells(cells) and @split_number(notice, cells) is some(doubt) {
    return :doubt(doubt)
  }

  finding
}

fn ListMatcher.only_reading(self, notice: [u8]) -> ListFinding {
  claim result.is_right(@rule, notice)

  var scout = Scout(@rule, @anchors, @columns, notice)
  var first: Cell? = none, longest = -1, stopped_at: Size = 0, from: Size = 0
  while from <= notice.size and @anchors.next_start(notice, from, notice.size) is some(start) {
    invariant if first is some(cell) {
      cell.start < from
        and cell.column == 0
        and cell.end == cell.start + 1
        and is_live_start(@rule, notice, cell.start)
    }

    invariant every at in 0..from {
      if is_live_start(@rule, notice, at) { first?.start == at }
    }

    var stop = start
    if @columns[0].can_start(notice, start) {
      cell = Cell { column: 0, start, end: start + 1 }
      stop = scout.explore(cell)
      if scout.is_live(cell) {
        if first is some(rival) {
          proof starts_compete(@rule, notice, rival, cell)
          return :doubt(competing(edit scout, rival, cell))
        }

        first = cell
      }
    }

    if stop - start > longest {
      longest = stop - start
      stopped_at = stop
    }

    from = start + 1
  }

  proof readings_start_live(@rule, notice)
  follow(edit scout, first else return :doubt(:nothing_fits(stopped_at)))
}

// Every reading begins with this live cell. Follows them to the end, unless they part on the way.
fn follow(edit scout: Scout, first: Cell) -> ListFinding {
  proved require is_unavoidable(scout.list, scout.notice, [], first)
  claim result.is_right(scout.list, scout.notice)

  var cells = List<Cell>(), begun = first
  loop {
    // Some reading begins with `cells` and then `begun`, and none begins any other way.
    invariant is_unavoidable(scout.list, scout.notice, cells, begun)

    cell = shortest_value(edit scout, begun)
    proof what_follows(scout.list, scout.notice, cells, begun, cell)
    if scout.live_longer(cell) is some(longer) {
      return :doubt(competing(edit scout, cell, longer))
    }

    cells.push(cell)
    begun = scout.live_next(cell) else return :cells(cells)
    if scout.can_finish(cell.column, cell.end) { return :doubt(competing(edit scout, cell, begun)) }
  }
}

// Extends a live cell to the first end that it has in some reading.
fn shortest_value(edit scout: Scout, begun: Cell) -> Cell {
  claim is_shortest(scout.list, scout.notice, begun, result)

  var cell = begun
  while not scout.can_finish(cell.column, cell.end) and scout.live_next(cell) is none {
    cell.end += 1
  }

  cell
}

// Shows two readings by a value of each. Both cells are live.
fn competing(edit scout: Scout, a: Cell, b: Cell) -> Doubt {
  :competing(shortest_value(edit scout, a).span(), shortest_value(edit scout, b).span())
}

// Returns the doubt if the reading cuts a number in two, at an anchor or between two values.
fn ListMatcher.split_number(self, notice: [u8], cells: [Cell]) -> Doubt? {
  claim (result is not none) == cuts_number(@rule, notice, cells)

  whole = Span { start: cells[0].start, end: cells[cells.size - 1].end }
  if @anchors.cut_in_number(notice, whole) is some(at) { return :part_of_number(whole, at) }

  for i in 1..cells.size {
    cell = cells[i - 1]
    if not @rule.columns[cell.column].may_split_number
        and is_in_number(notice, cell.end, cells[i].start) {
      return :part_of_number(cell.span(), cell.end)
    }
  }

  none
}
