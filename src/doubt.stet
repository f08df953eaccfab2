// Why a search finds no value or list in a notice.
import ./meaning {
  anchor_of, fits, frame_of, has_anchor, is_only_fit, is_part_of_number, leads_line, line_text,
}
import ./recipe { Frame, Rule, Side }
import ./span { Span }

pub type Doubt =
  | missing_anchor(Side)
  | repeated_label(side: Side, first: Size, second: Size)
  | repeated_line(first: Size, second: Size)  // where the label's text starts on each
  | competing(Span, Span)
  | nothing_fits(near: Size)
  | part_of_number(span: Span, separator_at: Size)

// Whether this truly says that the anchor on that side is missing or repeated.
pub spec fn Doubt.is_true_of_anchor(self, frame: Frame, side: Side, notice: [u8]) -> Bool {
  match self {
    :missing_anchor(named) => named == side
      and every at: Size { not has_anchor(frame, side, notice, at) }
    :repeated_label(named, first, second) => named == side
      and first < second
      and has_anchor(frame, side, notice, first)
      and has_anchor(frame, side, notice, second)
    :repeated_line(first, second) => first < second
      and leads_line(line_text(anchor_of(frame, side)), notice, first)
      and leads_line(line_text(anchor_of(frame, side)), notice, second)
    else => false
  }
}

// Whether this truly says that one of the anchors is missing, or one of the labels is repeated.
pub spec fn Doubt.is_true_of_frame(self, frame: Frame, notice: [u8]) -> Bool {
  self is :missing_anchor(side) and @is_true_of_anchor(frame, side, notice)
    or frame.label is some(side) and @is_true_of_anchor(frame, side, notice)
    or frame.second_label is some(side) and @is_true_of_anchor(frame, side, notice)
}

pub spec fn Doubt.is_true(self, rule: Rule, notice: [u8]) -> Bool {
  match self {
    :missing_anchor(_) | :repeated_label(..) | :repeated_line(..) =>
      @is_true_of_frame(frame_of(rule), notice)
    :competing(a, b) =>
      a != b and fits(rule, notice, a.start, a.end) and fits(rule, notice, b.start, b.end)
    :nothing_fits(_) => nothing_fits(rule, notice, 0, notice.size)
    :part_of_number(span, _) => is_only_fit(rule, notice, span.start, span.end)
      and is_part_of_number(frame_of(rule), notice, span.start, span.end)
  }
}

// Whether no span that starts in from..=to fits.
pub spec fn nothing_fits(rule: Rule, notice: [u8], from: Int, to: Int) -> Bool {
  every start: Size {
    every end: Size {
      if from <= start <= to { not fits(rule, notice, start, end) }
    }
  }
}
