// Applies one rule to a notice, in time that's linear in the notice's size.
//
// A span *fits* a rule if it isn't empty, has the rule's anchors on its two sides, and holds only
// allowed characters. If the rule is padded, the span starts past any spaces that follow the first
// anchor. A notice has a value if the label occurs once, exactly one span fits, and that span isn't
// part of a number.
import ./byte_set { ByteSet }
import ./doubt { Doubt, nothing_fits }
import ./frame_matcher { FrameMatcher }
import ./meaning {
  fits, frame_of, has_anchor, has_no_value, is_allowed, is_only_anchor, is_only_fit,
  is_part_of_number, is_value, repeats_line,
}
import ./recipe { Rule, Side }
import ./sieve { Places }
import ./span { Span }

pub type Finding = value(Span) | doubt(Doubt)

// Whether this is the plain search's value, or else a true reason why it has none.
pub spec fn Finding.is_right(self, rule: Rule, notice: [u8]) -> Bool {
  claim if result and self is :doubt(_) { has_no_value(rule, notice) }

  match self {
    :value(span) => is_value(rule, notice, span.start, span.end)
    :doubt(doubt) => doubt.is_true(rule, notice)
  }
}

// A rule that's prepared for searching.
pub type Matcher {
  pub readonly anchors: FrameMatcher,
  label: Side?,
  break_size: Size,
  allowed: ByteSet,
  takes_whole_run: Bool,
  pub readonly rule: ProofOnly<Rule>,
}
  claim @anchors.frame == frame_of(@rule)
  claim @label == @rule.label and @break_size == @rule.break_size()
  claim every byte: u8 { @allowed.has(byte) == is_allowed(@rule, byte) }
  claim @takes_whole_run == takes_whole_run(@rule)

// Whether a value has to be the whole run of allowed characters beside its label. With no padding,
// it does if the other anchor touches it with a character that isn't allowed, and so can't be
// inside the run.
fn takes_whole_run(rule: Rule) -> Bool {
  if rule.padded { return false }
  side = rule.label else return false
  touching = if side is :before { rule.after.bytes.first() } else { rule.before.bytes.last() }
  not (touching is some(byte) and rule.allows(byte))
}

pub fn Matcher.new(rule: Rule) -> Matcher {
  claim result.rule == rule

  Matcher {
    anchors: FrameMatcher(rule.frame()),
    label: rule.label,
    break_size: rule.break_size(),
    allowed: ByteSet(byte => rule.allows(byte)),
    takes_whole_run: takes_whole_run(rule),
    rule: proof_only(rule),
  }
}

pub fn Matcher.find(self, notice: [u8]) -> Finding {
  claim result.is_right(@rule, notice)

  some(side) = @label else return @only_fit(notice, 0, notice.size)

  // This is the only search of the whole notice. The rest looks just beside the label.
  match @anchors.find_label(notice, side) {
    :once(at) => @beside_label(notice, side, at)
    :doubt(doubt) => :doubt(doubt)
  }
}

pub spec fn Matcher.has_label_at(self, places: Places, notice: [u8]) -> Bool {
  not @rule.label_text().is_empty() and places.are_right(notice, @rule.label_text(), notice.size)
}

// Does the work of `find`, for a caller that has already searched for the label's text.
pub inline fn Matcher.find_by_label(self, notice: [u8], places: Places) -> Finding {
  proved require @has_label_at(places, notice)
  claim result.is_right(@rule, notice)

  side = @label else panic("only a rule that has a label has places for it")

  // Wherever the label is, so is its text.
  spec offset = if side is :before { -@rule.label_text().size } else { @break_size }
  prove every at: Size {
    if has_anchor(@anchors.frame, side, notice, at) {
      appears_at(notice, @rule.label_text(), at + offset)
    }
  }

  match places {
    :nowhere => :doubt(:missing_anchor(side))
    :once(text_start) => {
      label = if side is :before { @anchors.before } else { @anchors.after }
      start = text_start - @break_size
      at = if side is :before { start + @anchors.frame.before.size } else { start }
      lacks_break = @break_size > 0 and (start < 0 or not label.is_at(notice, at))
      if lacks_break { :doubt(:missing_anchor(side)) } else { @beside_label(notice, side, at) }
    }
    // Text in the middle of a line may be no repeat, so two places can't settle it.
    :repeated(..) => @find(notice)
  }
}

inline fn Matcher.beside_label(self, notice: [u8], side: Side, at: Size) -> Finding {
  proved require @label == side and is_only_anchor(@anchors.frame, side, notice, at)
  proved require not repeats_line(@anchors.frame, side, notice)
  claim result.is_right(@rule, notice)

  if @takes_whole_run {
    span = @whole_run(notice, side, at) else return :doubt(@why_nothing_fits(notice))
    return @unless_part_of_number(notice, span)
  }

  match side {
    :before => {
      start = @anchors.start_after(notice, at)
      @only_fit(notice, start, start)
    }
    :after => @only_fit(notice, @allowed.run_start(notice, at), at)
  }
}

// Returns the run of allowed characters beside the label, if it fits.
inline fn Matcher.whole_run(self, notice: [u8], side: Side, at: Size) -> Span? {
  proved require @takes_whole_run
    and @label == side
    and is_only_anchor(@anchors.frame, side, notice, at)
  claim if result is some(span) {
    is_only_fit(@rule, notice, span.start, span.end)
  } else {
    nothing_fits(@rule, notice, 0, notice.size)
  }

  match side {
    :before => {
      end = @allowed.run_end(notice, at)
      if at < end and @anchors.after.is_at(notice, end) { Span { start: at, end } } else { none }
    }
    :after => {
      start = @allowed.run_start(notice, at)
      if start < at and @anchors.before.is_at(notice, start) {
        Span { start, end: at }
      } else {
        none
      }
    }
  }
}

// Every span that fits has to start in from..=to.
fn Matcher.only_fit(self, notice: [u8], from: Size, to: Size) -> Finding {
  proved require nothing_fits(@rule, notice, 0, from - 1)
  proved require nothing_fits(@rule, notice, to + 1, notice.size)
  claim match result {
    :value(span) => is_only_fit(@rule, notice, span.start, span.end)
      and not is_part_of_number(frame_of(@rule), notice, span.start, span.end)
    :doubt(doubt) => doubt.is_true(@rule, notice)
  }

  (first, run_end) = @first_fit(notice, from, to) else return :doubt(@why_nothing_fits(notice))
  if @anchors.after.next(notice, first.end + 1, run_end) is some(end) {
    return :doubt(:competing(first, Span { start: first.start, end }))
  }

  if @first_fit(notice, first.start + 1, to) is some((second, _)) {
    return :doubt(:competing(first, second))
  }

  @unless_part_of_number(notice, first)
}

// `span` is the only one that fits.
inline fn Matcher.unless_part_of_number(self, notice: [u8], span: Span) -> Finding {
  claim (result is :doubt(_)) == is_part_of_number(frame_of(@rule), notice, span.start, span.end)

  at = @anchors.cut_in_number(notice, span) else return :value(span)
  :doubt(:part_of_number(span, at))
}

// Returns the first and shortest span that fits and starts in from..=to, and the end of the run of
// allowed characters that it's in.
fn Matcher.first_fit(self, notice: [u8], from: Size, to: Size) -> (Span, Size)? {
  claim if result is some((span, run_end)) {
    from <= span.start <= to
      and fits(@rule, notice, span.start, span.end)
      and nothing_fits(@rule, notice, from, span.start - 1)
      and span.end <= run_end <= notice.size
      and (every at in span.start..run_end { is_allowed(@rule, notice[at]) })
      and every end: Size {
        if fits(@rule, notice, span.start, end) { span.end <= end <= run_end }
      }
  } else {
    nothing_fits(@rule, notice, from, to)
  }

  var at = from
  while at <= to {
    start = try @anchors.next_start(notice, at, to)
    run_end = @allowed.run_end(notice, start)
    if @anchors.after.next(notice, start + 1, run_end) is some(end) {
      return (Span { start, end }, run_end)
    }

    // A later start in this run would find no end either, and trying each would be quadratic.
    at = run_end + 1
  }

  none
}

fn Matcher.why_nothing_fits(self, notice: [u8]) -> Doubt {
  proved require nothing_fits(@rule, notice, 0, notice.size)
  claim result.is_true(@rule, notice)

  start = @anchors.before.next(notice, 0, notice.size) else return :missing_anchor(:before)
  end = @anchors.after.next(notice, 0, notice.size) else return :missing_anchor(:after)
  :nothing_fits(if @label == :after { end } else { start })
}
