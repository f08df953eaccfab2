// Works out which partial readings of a list can be completed.
//
// A *place* is a column, and how far a value of it has been read. It's *live* if a reading can go
// on from there to the list's end. That doesn't depend on what came before, so the scout
// backtracks, but settles each place just once. Its time is linear in the notice's size, however
// many readings there are.
import bitset { BitSet }
import ./column { ColumnMatcher, grows_at, starts_at }
import ./frame_matcher { FrameMatcher }
import ./meaning { column_after, gap_end, has_anchor }
import ./recipe { ListRule }
import ./span { Cell }

spec fn is_place(list: ListRule, notice: [u8], column: Int, end: Int) -> Bool {
  0 <= column < list.columns.size and 0 < end <= notice.size
}

// Whether the list can end at this place.
pub spec fn finishes(list: ListRule, notice: [u8], column: Int, end: Int) -> Bool {
  is_place(list, notice, column, end)
    and column == list.columns.size - 1
    and notice[end - 1] != ' '
    and has_anchor(list.frame, :after, notice, end)
}

// Where the next value starts, if one can follow a value that ends at this place.
pub spec fn next_start(list: ListRule, notice: [u8], column: Int, end: Int) -> Int? {
  claim if result is some(start) { end < start < notice.size }

  if not is_place(list, notice, column, end) or notice[end - 1] == ' ' { return none }
  start = try gap_end(list.columns[column].gap.bytes, notice, end)
  if starts_at(list.columns[column_after(list, column)], notice, start) { start } else { none }
}

pub spec fn lives(list: ListRule, notice: [u8], column: Int, end: Int) -> Bool {
  decreases notice.size - end

  if not is_place(list, notice, column, end) { return false }
  finishes(list, notice, column, end)
    or grows_at(list.columns[column], notice, end) and lives(list, notice, column, end + 1)
    or next_start(list, notice, column, end) is some(start)
      and lives(list, notice, column_after(list, column), start + 1)
}

// Whether a reading can be completed from this place, with more of the same value.
pub spec fn lives_longer(list: ListRule, notice: [u8], column: Int, end: Int) -> Bool {
  is_place(list, notice, column, end)
    and grows_at(list.columns[column], notice, end)
    and lives(list, notice, column, end + 1)
}

// Whether it can be, with a gap and the next value.
pub spec fn lives_next(list: ListRule, notice: [u8], column: Int, end: Int) -> Bool {
  next_start(list, notice, column, end) is some(start)
    and lives(list, notice, column_after(list, column), start + 1)
}

pub spec fn are_for(anchors: FrameMatcher, columns: [ColumnMatcher], list: ListRule) -> Bool {
  anchors.frame == list.frame
    and columns.size == list.columns.size
    and every i in 0..columns.size { columns[i].column == list.columns[i] }
}

// What's known of one column's places, by how far its value has been read.
type Verdicts { settled: BitSet = BitSet(), live: BitSet = BitSet() }

pub type Scout {
  anchors: read FrameMatcher,
  columns: [ColumnMatcher],
  pub readonly notice: [u8],
  verdicts: List<Verdicts>,
  pub readonly list: read ListRule,
}
  claim are_for(@anchors, @columns, @list) and @verdicts.size == @columns.size
  claim every column in 0..@verdicts.size {
    every end: Int {
      @verdicts[column].live.has(end)
        == (@verdicts[column].settled.has(end) and lives(@list, @notice, column, end))
    }
  }

pub fn Scout.new(
  list: read ListRule,
  anchors: read FrameMatcher,
  columns: [ColumnMatcher],
  notice: [u8],
) -> Scout {
  proved require are_for(anchors, columns, list)
  claim result.list == list and result.notice == notice

  Scout { list, anchors, columns, notice, verdicts: List.filled(columns.size, Verdicts {}) }
}

// Whether the list can end with a value of this column that ends here.
pub inline fn Scout.can_finish(self, column: Size, end: Size) -> Bool {
  claim result == finishes(@list, @notice, column, end)

  column == @columns.size - 1 and @notice[end - 1] != ' ' and @anchors.after.is_at(@notice, end)
}

// Returns the first byte of the value that would follow one that ends here.
inline fn Scout.next_cell(self, column: Size, end: Size) -> Cell? {
  claim match next_start(@list, @notice, column, end) {
    some(start) => result is some(next)
      and next.column == column_after(@list, column)
      and next.start == start
      and next.end == start + 1
    none => result is none
  }

  if @notice[end - 1] == ' ' { return none }
  gap = @columns[column].match_gap(@notice, end)
  next = if column + 1 < @columns.size { column + 1 } else { 0 }
  if not gap.is_whole or not @columns[next].can_start(@notice, gap.end) { return none }
  Cell { column: next, start: gap.end, end: gap.end + 1 }
}

// Whether a reading that has got as far as the cell's end can be completed.
pub inline fn Scout.is_live(edit self, cell: Cell) -> Bool {
  claim result == lives(@list, @notice, cell.column, cell.end)

  if not @is_settled(cell.column, cell.end) { _ = @explore(cell) }
  @verdicts[cell.column].live.has(cell.end)
}

// Returns the cell with one more byte, if a reading can go on that way.
pub fn Scout.live_longer(edit self, cell: Cell) -> Cell? {
  claim (result is not none) == lives_longer(@list, @notice, cell.column, cell.end)

  longer = Cell { ..cell, end: cell.end + 1 }
  if @columns[cell.column].can_grow(@notice, cell.end) and @is_live(longer) { longer } else { none }
}

// Returns the first byte of the next value, if a reading can go on that way.
pub inline fn Scout.live_next(edit self, cell: Cell) -> Cell? {
  claim (result is not none) == lives_next(@list, @notice, cell.column, cell.end)

  next = try @next_cell(cell.column, cell.end)
  if @is_live(next) { next } else { none }
}

inline fn Scout.is_settled(self, column: Size, end: Size) -> Bool {
  @verdicts[column].settled.has(end)
}

// Settles the place at the cell's end, and all that it leads to. Returns the furthest position at
// which a reading failed, leaving out what earlier calls explored.
pub fn Scout.explore(edit self, first: Cell) -> Size {
  claim @verdicts[first.column].settled.has(first.end)

  var cell = first, earlier = List<Cell>(), furthest = first.end
  while not @is_settled(first.column, first.end) {
    can_grow = @columns[cell.column].can_grow(@notice, cell.end)
    if can_grow and not @is_settled(cell.column, cell.end + 1) {
      cell.end += 1
      continue
    }

    following = @next_cell(cell.column, cell.end)
    if following is some(next) and not @is_settled(next.column, next.end) {
      earlier.push(cell)
      cell = next
      continue
    }

    leads_on = @can_finish(cell.column, cell.end)
      or can_grow and @verdicts[cell.column].live.has(cell.end + 1)
      or following is some(next) and @verdicts[next.column].live.has(next.end)
    if leads_on { @verdicts[cell.column].live.add(cell.end) }
    @verdicts[cell.column].settled.add(cell.end)
    if not leads_on { furthest = max(furthest, @stop_after(cell)) }

    if cell.end > cell.start + 1 {
      cell.end -= 1
    } else if earlier.pop() is some(previous) {
      cell = previous
    }
  }

  furthest
}

// Returns how far the text after the cell agrees with its column's gap.
fn Scout.stop_after(self, cell: Cell) -> Size {
  if @notice[cell.end - 1] == ' ' { return cell.end }
  @columns[cell.column].match_gap(@notice, cell.end).end
}
