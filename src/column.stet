// Reads the values of one column of a list, and the gap that follows each.
import ./byte_set { ByteSet }
import ./recipe { Column }

// A column that's prepared for searching.
pub type ColumnMatcher { pub readonly column: Column, allowed: ByteSet }

pub fn ColumnMatcher.new(column: Column) -> ColumnMatcher {
  ColumnMatcher { column, allowed: ByteSet(byte => column.allows(byte)) }
}

pub inline fn ColumnMatcher.can_start(self, notice: [u8], at: Size) -> Bool {
  at < notice.size and @allowed.has(notice[at]) and notice[at] != ' '
}

// Whether a value that has been read as far as `end` can take one more byte.
pub inline fn ColumnMatcher.can_grow(self, notice: [u8], end: Size) -> Bool {
  end < notice.size and @allowed.has(notice[end]) and (notice[end] != ' ' or notice[end - 1] != ' ')
}

// Where a gap ends in a notice, or else where the notice first differs from it.
pub data GapMatch { end: Size, is_whole: Bool }

pub inline fn ColumnMatcher.match_gap(self, notice: [u8], from: Size) -> GapMatch {
  gap = @column.gap.bytes
  var at = from, matched: Size = 0
  while matched < gap.size and notice.get(at) == gap[matched] {
    at += 1
    if gap[matched] != ' ' or notice.get(at) != ' ' { matched += 1 }
  }

  GapMatch { end: at, is_whole: matched == gap.size }
}
