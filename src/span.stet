// The stretches of a notice that the search, the learner and the plain search all speak of.

// The bytes start..end of a notice.
pub data Span { start: Size, end: Size } where start < end

// A value of a list: the bytes start..end of a notice, and the position of their column.
pub data Cell { column: Size, start: Size, end: Size } where start < end

pub fn Cell.span(self) -> Span { Span { start: @start, end: @end } }
