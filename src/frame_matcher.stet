// Finds the anchors of a frame in a notice, whether a field's value or a list lies between them.
import ./byte_set { ByteSet }
import ./doubt { Doubt }
import ./margin
import ./meaning {
  anchor_of, has_each_label_once, is_only_anchor, is_part_of_number, is_start, line_text,
  occurs_once, repeats_line, touches,
}
import ./needle { Needle }
import ./numbers { is_in_number }
import ./recipe { Frame, Side, break_size_of }
import ./span { Span }

// An anchor's *position* is where it touches the value: the end of the one before, and the start of
// the one after. It has no needle if it stands for the notice's edge.
pub type Anchor {
  side: Side,
  needle: Needle?,
  line: Needle?,   // the rest of it, if it's a label that begins with a line break
  lone_byte: u8?,  // its only byte, unless it's exempt from cutting a number
}

pub spec fn Anchor.phrase(self) -> [u8] {
  if @needle is some(needle) { needle.phrase } else { [] }
}

spec fn Anchor.is_for(self, frame: Frame, side: Side) -> Bool {
  @side == side
    and @phrase() == anchor_of(frame, side)
    and @lone_byte == lone_byte_of(frame, side)
    and if frame.is_label(side) {
      if @line is some(text) {
        text.phrase == line_text(@phrase())
      } else {
        line_text(@phrase()).is_empty()
      }
    }
}

fn lone_byte_of(frame: Frame, side: Side) -> u8? {
  [byte] = frame.anchor(side).bytes else return none
  if frame.may_split_number.has(side) { none } else { byte }
}

fn Anchor.new(frame: Frame, side: Side) -> Anchor {
  claim result.is_for(frame, side)

  phrase = frame.anchor(side).bytes
  break_size = break_size_of(phrase)
  Anchor {
    side,
    needle: if phrase.is_empty() { none } else { Needle(phrase) },
    line: if frame.is_label(side) and break_size > 0 { Needle(phrase[break_size..]) } else { none },
    lone_byte: lone_byte_of(frame, side),
  }
}

// Returns the anchor's first position in from..=to.
pub fn Anchor.next(self, notice: [u8], from: Size, to: Size) -> Size? {
  require to <= notice.size
  claim if result is some(at) { from <= at <= to and touches(@phrase(), @side, notice, at) }
  claim every at in from..(result else (to + 1)) { not touches(@phrase(), @side, notice, at) }

  some(needle) = @needle else {
    edge = if @side is :before { 0 } else { notice.size }
    return if from <= edge <= to { edge } else { none }
  }

  size = needle.phrase.size
  prove every at in from..=to {
    appears_at(notice[..to], needle.phrase, at - size)
      == appears_at(notice, needle.phrase, at - size)
  }

  match @side {
    :before => (try needle.find(notice[..to], max(from - size, 0))) + size
    :after => needle.find(notice.first_items(to + size), from)
  }
}

pub inline fn Anchor.is_at(self, notice: [u8], at: Size) -> Bool {
  claim result == touches(@phrase(), @side, notice, at)

  some(needle) = @needle else return at == (if @side is :before { 0 } else { notice.size })
  match @side {
    :before => notice[..at].ends_with(needle.phrase)
    :after => notice[at..].starts_with(needle.phrase)
  }
}

// Whether the anchor is the byte at `at`, and cuts a number there that it mustn't.
inline fn Anchor.splits_number(self, notice: [u8], at: Int) -> Bool {
  @lone_byte is some(byte) and is_in_number(notice, at, at + 1) and notice[at] == byte
}

const spaces = ByteSet(byte => byte == ' ')

// A frame that's prepared for searching.
pub type FrameMatcher {
  pub readonly frame: Frame,
  pub readonly before: Anchor,
  pub readonly after: Anchor,
}
  claim @before.is_for(@frame, :before) and @after.is_for(@frame, :after)

pub fn FrameMatcher.new(take frame: Frame) -> FrameMatcher {
  claim result.frame == frame

  before = Anchor(frame, :before)
  after = Anchor(frame, :after)
  FrameMatcher { frame, before, after }
}

pub type LabelFinding = once(Size) | doubt(Doubt)

pub fn FrameMatcher.find_label(self, notice: [u8], side: Side) -> LabelFinding {
  proved require @frame.is_label(side)
  claim match result {
    :once(at) => is_only_anchor(@frame, side, notice, at) and not repeats_line(@frame, side, notice)
    :doubt(doubt) =>
      doubt.is_true_of_anchor(@frame, side, notice) and not occurs_once(@frame, side, notice)
  }

  label = if side is :before { @before } else { @after }
  at = label.next(notice, 0, notice.size) else return :doubt(:missing_anchor(side))
  if label.next(notice, at + 1, notice.size) is some(again) {
    return :doubt(:repeated_label(side, at, again))
  }

  if label.line is some(text)
      and margin.next_leading(text, notice, 0) is some(first)
      and margin.next_leading(text, notice, first + 1) is some(second) {
    return :doubt(:repeated_line(first, second))
  }

  :once(at)
}

// Returns a doubt that stands whatever lies between the anchors.
pub fn FrameMatcher.doubt_about(self, notice: [u8]) -> Doubt? {
  claim if result is some(doubt) {
    doubt.is_true_of_frame(@frame, notice)
      and (doubt is :missing_anchor(_) or not has_each_label_once(@frame, notice))
  } else {
    has_each_label_once(@frame, notice)
  }

  if @frame.label is some(side) and @find_label(notice, side) is :doubt(doubt) { return doubt }
  if @before.next(notice, 0, notice.size) is none { return :missing_anchor(:before) }
  if @after.next(notice, 0, notice.size) is none { return :missing_anchor(:after) }
  if @find_label(notice, try @frame.second_label) is :doubt(doubt) { doubt } else { none }
}

// Returns where a value would start, if the anchor before it ends here.
pub inline fn FrameMatcher.start_after(self, notice: [u8], anchor_end: Size) -> Size {
  if @frame.padded { spaces.run_end(notice, anchor_end) } else { anchor_end }
}

// Returns the first place in from..=to where a value could start.
pub fn FrameMatcher.next_start(self, notice: [u8], from: Size, to: Size) -> Size? {
  require from <= to <= notice.size
  claim if result is some(start) { from <= start <= to and is_start(@frame, notice, start) }
  claim every at in from..(result else (to + 1)) { not is_start(@frame, notice, at) }

  if not @frame.padded { return @before.next(notice, from, to) }

  // `from` may be inside the padding of an earlier anchor.
  anchor_end = try @before.next(notice, spaces.run_start(notice, from), to)
  start = spaces.run_end(notice, anchor_end)
  if start <= to { start } else { none }
}

// Returns the position of the anchor that cuts a number in two, if one beside the span does.
pub inline fn FrameMatcher.cut_in_number(self, notice: [u8], span: Span) -> Size? {
  claim (result is not none) == is_part_of_number(@frame, notice, span.start, span.end)

  if @before.splits_number(notice, span.start - 1) { return span.start - 1 }
  if @after.splits_number(notice, span.end) { span.end } else { none }
}
