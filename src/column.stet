// Reads the values of one column of a list, and the gap that follows each.
import ./byte_set { ByteSet }
import ./meaning { gap_end, is_in_column }
import ./recipe { Column }

// A column that's prepared for searching.
pub type ColumnMatcher { pub readonly column: Column, allowed: ByteSet }
  claim every byte: u8 { @allowed.has(byte) == is_in_column(@column, byte) }

pub fn ColumnMatcher.new(column: Column) -> ColumnMatcher {
  claim result.column == column

  ColumnMatcher { column, allowed: ByteSet(byte => column.allows(byte)) }
}

pub spec fn starts_at(column: Column, notice: [u8], at: Int) -> Bool {
  0 <= at < notice.size and is_in_column(column, notice[at]) and notice[at] != ' '
}

pub inline fn ColumnMatcher.can_start(self, notice: [u8], at: Size) -> Bool {
  claim result == starts_at(@column, notice, at)

  at < notice.size and @allowed.has(notice[at]) and notice[at] != ' '
}

pub spec fn grows_at(column: Column, notice: [u8], end: Int) -> Bool {
  0 < end < notice.size
    and is_in_column(column, notice[end])
    and (notice[end - 1] != ' ' or notice[end] != ' ')
}

// Whether a value that has been read as far as `end` can take one more byte.
pub inline fn ColumnMatcher.can_grow(self, notice: [u8], end: Size) -> Bool {
  require end > 0
  claim result == grows_at(@column, notice, end)

  end < notice.size and @allowed.has(notice[end]) and (notice[end] != ' ' or notice[end - 1] != ' ')
}

// Where a gap ends in a notice, or else where the notice first differs from it.
pub data GapMatch { end: Size, is_whole: Bool }

pub inline fn ColumnMatcher.match_gap(self, notice: [u8], from: Size) -> GapMatch {
  claim match gap_end(@column.gap.bytes, notice, from) {
    some(end) => result.is_whole and result.end == end
    none => not result.is_whole
  }

  gap = @column.gap.bytes
  var at = from, matched: Size = 0
  while matched < gap.size and notice.get(at) == gap[matched] {
    invariant matched <= gap.size
      and gap_end(gap[matched..], notice, at) == gap_end(gap, notice, from)

    at += 1
    if gap[matched] != ' ' or notice.get(at) != ' ' { matched += 1 }
  }

  GapMatch { end: at, is_whole: matched == gap.size }
}
