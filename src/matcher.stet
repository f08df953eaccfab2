// Applies one rule to a notice, in time that's linear in the notice's size.
//
// A span *fits* a rule if it isn't empty, has the rule's anchors on its two sides, and holds only
// allowed characters. If the rule is padded, the span starts past any spaces that follow the first
// anchor. A notice has a value if the label occurs once, exactly one span fits, and that span isn't
// part of a number.
import ./byte_set { ByteSet }
import ./margin
import ./meaning {
  fits, has_anchor, has_no_value, has_one_label, is_allowed, is_only_anchor, is_only_fit,
  is_part_of_number, is_start, is_value, label_of, leads_line, line_text, repeats_line, touches,
}
import ./needle { Needle }
import ./numbers { is_in_number }
import ./recipe { Rule, Side }
import ./sieve { Places }
import ./span { Span }

// Why a notice has no value for a rule.
pub type Doubt =
  | missing_anchor(Side)
  | repeated_label(side: Side, first: Size, second: Size)
  | repeated_line(first: Size, second: Size)  // where the label's text starts on each
  | competing(Span, Span)
  | nothing_fits(near: Size)
  | part_of_number(span: Span, separator_at: Size)

pub spec fn Doubt.is_true(self, rule: Rule, notice: [u8]) -> Bool {
  match self {
    :missing_anchor(side) => every at: Size { not has_anchor(rule, side, notice, at) }
    :repeated_label(side, first, second) => rule.label == side
      and first < second
      and has_anchor(rule, side, notice, first)
      and has_anchor(rule, side, notice, second)
    :repeated_line(first, second) => first < second
      and leads_line(line_text(label_of(rule)), notice, first)
      and leads_line(line_text(label_of(rule)), notice, second)
    :competing(a, b) =>
      a != b and fits(rule, notice, a.start, a.end) and fits(rule, notice, b.start, b.end)
    :nothing_fits(_) => nothing_fits(rule, notice, 0, notice.size)
    :part_of_number(span, _) => is_only_fit(rule, notice, span.start, span.end)
      and is_part_of_number(rule, notice, span.start, span.end)
  }
}

// Whether no span that starts in from..=to fits.
spec fn nothing_fits(rule: Rule, notice: [u8], from: Int, to: Int) -> Bool {
  every start: Size {
    every end: Size {
      if from <= start <= to { not fits(rule, notice, start, end) }
    }
  }
}

pub type Finding = value(Span) | doubt(Doubt)

// Whether this is the plain search's value, or else a true reason why it has none.
pub spec fn Finding.is_right(self, rule: Rule, notice: [u8]) -> Bool {
  claim if result and self is :doubt(_) { has_no_value(rule, notice) }

  match self {
    :value(span) => is_value(rule, notice, span.start, span.end)
    :doubt(doubt) => doubt.is_true(rule, notice)
  }
}

// An anchor's *position* is where it touches the value: the end of the one before, and the start of
// the one after. It has no needle if it stands for the notice's edge.
type Anchor {
  side: Side,
  needle: Needle?,
  lone_byte: u8?,  // its only byte, unless it's exempt from cutting a number
}

spec fn Anchor.phrase(self) -> [u8] {
  if @needle is some(needle) { needle.phrase } else { [] }
}

fn lone_byte_of(rule: Rule, side: Side) -> u8? {
  [byte] = rule.anchor(side).bytes else return none
  if rule.may_split_number.has(side) { none } else { byte }
}

fn Anchor.new(rule: Rule, side: Side) -> Anchor {
  phrase = rule.anchor(side)
  needle = if phrase.is_empty() { none } else { Needle(phrase) }
  Anchor { side, needle, lone_byte: lone_byte_of(rule, side) }
}

// Returns the anchor's first position in from..=to.
fn Anchor.next(self, notice: [u8], from: Size, to: Size) -> Size? {
  require to <= notice.size
  claim if result is some(at) { from <= at <= to and touches(@phrase(), @side, notice, at) }
  claim every at in from..(result else (to + 1)) { not touches(@phrase(), @side, notice, at) }

  some(needle) = @needle else {
    edge = if @side is :before { 0 } else { notice.size }
    return if from <= edge <= to { edge } else { none }
  }

  size = needle.phrase.size
  prove every at in from..=to {
    appears_at(notice[..to], needle.phrase, at - size)
      == appears_at(notice, needle.phrase, at - size)
  }

  match @side {
    :before => (try needle.find(notice[..to], max(from - size, 0))) + size
    :after => needle.find(notice.first_items(to + size), from)
  }
}

inline fn Anchor.is_at(self, notice: [u8], at: Size) -> Bool {
  claim result == touches(@phrase(), @side, notice, at)

  some(needle) = @needle else return at == (if @side is :before { 0 } else { notice.size })
  match @side {
    :before => notice[..at].ends_with(needle.phrase)
    :after => notice[at..].starts_with(needle.phrase)
  }
}

// Whether the anchor is the byte at `at`, and cuts a number there that it mustn't.
inline fn Anchor.splits_number(self, notice: [u8], at: Int) -> Bool {
  @lone_byte is some(byte) and is_in_number(notice, at, at + 1) and notice[at] == byte
}

const spaces = ByteSet(byte => byte == ' ')

// A rule that's prepared for searching.
pub type Matcher {
  before: Anchor,
  after: Anchor,
  label: Side?,
  break_size: Size,
  line: Needle?,  // the label's text, if a line break comes before that
  allowed: ByteSet,
  padded: Bool,
  takes_whole_run: Bool,
  pub readonly rule: ProofOnly<Rule>,
}
  claim @before.side is :before and @before.phrase() == @rule.before.bytes
  claim @after.side is :after and @after.phrase() == @rule.after.bytes
  claim @before.lone_byte == lone_byte_of(@rule, :before)
  claim @after.lone_byte == lone_byte_of(@rule, :after)
  claim @label == @rule.label and @padded == @rule.padded
  claim @break_size == @rule.break_size() and (@line is none) == (@break_size == 0)
  claim if @line is some(needle) { needle.phrase == @rule.label_text() }
  claim every byte: u8 { @allowed.has(byte) == is_allowed(@rule, byte) }
  claim @takes_whole_run == takes_whole_run(@rule)

// Whether a value has to be the whole run of allowed characters beside its label. With no padding,
// it does if the other anchor touches it with a character that isn't allowed, and so can't be
// inside the run.
fn takes_whole_run(rule: Rule) -> Bool {
  if rule.padded { return false }
  side = rule.label else return false
  touching = if side is :before { rule.after.bytes.first() } else { rule.before.bytes.last() }
  not (touching is some(byte) and rule.allows(byte))
}

pub fn Matcher.new(rule: Rule) -> Matcher {
  claim result.rule == rule

  Matcher {
    before: Anchor(rule, :before),
    after: Anchor(rule, :after),
    label: rule.label,
    break_size: rule.break_size(),
    line: if rule.break_size() > 0 { Needle(rule.label_text()) } else { none },
    allowed: ByteSet(byte => rule.allows(byte)),
    padded: rule.padded,
    takes_whole_run: takes_whole_run(rule),
    rule: proof_only(rule),
  }
}

pub fn Matcher.find(self, notice: [u8]) -> Finding {
  claim result.is_right(@rule, notice)

  some(side) = @label else return @only_fit(notice, 0, notice.size)
  match @find_label(notice, side) {
    :once(at) => @beside_label(notice, side, at)
    :doubt(doubt) => :doubt(doubt)
  }
}

type LabelFinding = once(Size) | doubt(Doubt)

// These are the only passes over the whole notice. The rest of `find` looks just beside the label.
fn Matcher.find_label(self, notice: [u8], side: Side) -> LabelFinding {
  proved require @label == side
  claim match result {
    :once(at) => is_only_anchor(@rule, side, notice, at) and not repeats_line(@rule, notice)
    :doubt(doubt) => doubt.is_true(@rule, notice) and not has_one_label(@rule, notice)
  }

  label = if side is :before { @before } else { @after }
  at = label.next(notice, 0, notice.size) else return :doubt(:missing_anchor(side))
  if label.next(notice, at + 1, notice.size) is some(again) {
    return :doubt(:repeated_label(side, at, again))
  }

  if @line is some(text)
      and margin.next_leading(text, notice, 0) is some(first)
      and margin.next_leading(text, notice, first + 1) is some(second) {
    return :doubt(:repeated_line(first, second))
  }

  :once(at)
}

// Returns the doubt if the rule has a label, and that's missing or repeated.
pub fn Matcher.label_doubt(self, notice: [u8]) -> Doubt? {
  claim (result is none) == has_one_label(@rule, notice)
  claim if result is some(doubt) { doubt.is_true(@rule, notice) }

  if @find_label(notice, try @label) is :doubt(doubt) { doubt } else { none }
}

// Returns a doubt that stands whatever lies between the anchors.
pub fn Matcher.anchor_doubt(self, notice: [u8]) -> Doubt? {
  claim if result is some(doubt) {
    doubt.is_true(@rule, notice)
      and (doubt is :missing_anchor(_) or not has_one_label(@rule, notice))
  } else {
    has_one_label(@rule, notice)
  }

  if @label_doubt(notice) is some(doubt) { return doubt }
  if @before.next(notice, 0, notice.size) is none { return :missing_anchor(:before) }
  if @after.next(notice, 0, notice.size) is none { return :missing_anchor(:after) }
  none
}

pub inline fn Matcher.is_end(self, notice: [u8], at: Size) -> Bool {
  claim result == has_anchor(@rule, :after, notice, at)

  @after.is_at(notice, at)
}

pub spec fn Matcher.has_label_at(self, places: Places, notice: [u8]) -> Bool {
  not @rule.label_text().is_empty() and places.are_right(notice, @rule.label_text(), notice.size)
}

// Does the work of `find`, for a caller that has already searched for the label's text.
pub inline fn Matcher.find_by_label(self, notice: [u8], places: Places) -> Finding {
  proved require @has_label_at(places, notice)
  claim result.is_right(@rule, notice)

  side = @label else panic("only a rule that has a label has places for it")

  // Wherever the label is, so is its text.
  spec offset = if side is :before { -@rule.label_text().size } else { @break_size }
  prove every at: Size {
    if has_anchor(@rule, side, notice, at) { appears_at(notice, @rule.label_text(), at + offset) }
  }

  match places {
    :nowhere => :doubt(:missing_anchor(side))
    :once(text_start) => {
      label = if side is :before { @before } else { @after }
      start = text_start - @break_size
      at = if side is :before { start + (label.needle?.phrase.size else 0) } else { start }
      lacks_break = @break_size > 0 and (start < 0 or not label.is_at(notice, at))
      if lacks_break { :doubt(:missing_anchor(side)) } else { @beside_label(notice, side, at) }
    }
    // Text in the middle of a line may be no repeat, so two places can't settle it.
    :repeated(..) => @find(notice)
  }
}

inline fn Matcher.beside_label(self, notice: [u8], side: Side, at: Size) -> Finding {
  proved require @label == side and is_only_anchor(@rule, side, notice, at)
  proved require not repeats_line(@rule, notice)
  claim result.is_right(@rule, notice)

  if @takes_whole_run {
    span = @whole_run(notice, side, at) else return :doubt(@why_nothing_fits(notice))
    return @unless_part_of_number(notice, span)
  }

  match side {
    :before => {
      start = if @padded { spaces.run_end(notice, at) } else { at }
      @only_fit(notice, start, start)
    }
    :after => @only_fit(notice, @allowed.run_start(notice, at), at)
  }
}

// Returns the run of allowed characters beside the label, if it fits.
inline fn Matcher.whole_run(self, notice: [u8], side: Side, at: Size) -> Span? {
  proved require @takes_whole_run and @label == side and is_only_anchor(@rule, side, notice, at)
  claim if result is some(span) {
    is_only_fit(@rule, notice, span.start, span.end)
  } else {
    nothing_fits(@rule, notice, 0, notice.size)
  }

  match side {
    :before => {
      end = @allowed.run_end(notice, at)
      if at < end and @after.is_at(notice, end) { Span { start: at, end } } else { none }
    }
    :after => {
      start = @allowed.run_start(notice, at)
      if start < at and @before.is_at(notice, start) { Span { start, end: at } } else { none }
    }
  }
}

// Every span that fits has to start in from..=to.
fn Matcher.only_fit(self, notice: [u8], from: Size, to: Size) -> Finding {
  proved require nothing_fits(@rule, notice, 0, from - 1)
  proved require nothing_fits(@rule, notice, to + 1, notice.size)
  claim match result {
    :value(span) => is_only_fit(@rule, notice, span.start, span.end)
      and not is_part_of_number(@rule, notice, span.start, span.end)
    :doubt(doubt) => doubt.is_true(@rule, notice)
  }

  (first, run_end) = @first_fit(notice, from, to) else return :doubt(@why_nothing_fits(notice))
  if @after.next(notice, first.end + 1, run_end) is some(end) {
    return :doubt(:competing(first, Span { start: first.start, end }))
  }

  if @first_fit(notice, first.start + 1, to) is some((second, _)) {
    return :doubt(:competing(first, second))
  }

  @unless_part_of_number(notice, first)
}

// `span` is the only one that fits.
pub inline fn Matcher.unless_part_of_number(self, notice: [u8], span: Span) -> Finding {
  claim (result is :doubt(_)) == is_part_of_number(@rule, notice, span.start, span.end)

  if @before.splits_number(notice, span.start - 1) {
    :doubt(:part_of_number(span, span.start - 1))
  } else if @after.splits_number(notice, span.end) {
    :doubt(:part_of_number(span, span.end))
  } else {
    :value(span)
  }
}

// Returns the first and shortest span that fits and starts in from..=to, and the end of the run of
// allowed characters that it's in.
fn Matcher.first_fit(self, notice: [u8], from: Size, to: Size) -> (Span, Size)? {
  claim if result is some((span, run_end)) {
    from <= span.start <= to
      and fits(@rule, notice, span.start, span.end)
      and nothing_fits(@rule, notice, from, span.start - 1)
      and span.end <= run_end <= notice.size
      and (every at in span.start..run_end { is_allowed(@rule, notice[at]) })
      and every end: Size {
        if fits(@rule, notice, span.start, end) { span.end <= end <= run_end }
      }
  } else {
    nothing_fits(@rule, notice, from, to)
  }

  var at = from
  while at <= to {
    start = try @next_start(notice, at, to)
    run_end = @allowed.run_end(notice, start)
    if @after.next(notice, start + 1, run_end) is some(end) {
      return (Span { start, end }, run_end)
    }

    // A later start in this run would find no end either, and trying each would be quadratic.
    at = run_end + 1
  }

  none
}

// Returns the first place in from..=to where a value could start.
pub fn Matcher.next_start(self, notice: [u8], from: Size, to: Size) -> Size? {
  require from <= to <= notice.size
  claim if result is some(start) { from <= start <= to and is_start(@rule, notice, start) }
  claim every at in from..(result else (to + 1)) { not is_start(@rule, notice, at) }

  if not @padded { return @before.next(notice, from, to) }

  // `from` may be inside the padding of an earlier anchor.
  anchor_end = try @before.next(notice, spaces.run_start(notice, from), to)
  start = spaces.run_end(notice, anchor_end)
  if start <= to { start } else { none }
}

fn Matcher.why_nothing_fits(self, notice: [u8]) -> Doubt {
  proved require nothing_fits(@rule, notice, 0, notice.size)
  claim result.is_true(@rule, notice)

  start = @before.next(notice, 0, notice.size) else return :missing_anchor(:before)
  end = @after.next(notice, 0, notice.size) else return :missing_anchor(:after)
  :nothing_fits(if @label == :after { end } else { start })
}
