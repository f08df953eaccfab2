// Chooses the frame around a field's value or a whole list: its anchors, labels, padding and
// exemptions.
import ./anchors { Reach }
import ./examples { Example, has_word_in_all }
import ./frame_matcher { FrameMatcher }
import ./recipe { Frame, Side }
import ./refusal { Refusal }

// What a frame is chosen for.
pub trait Framed {
  // What a refusal calls it.
  title(self) -> Str

  // Returns the position of the first example that isn't read as it's marked, in this frame.
  first_miss(self, frame: Frame, examples: [Example]) -> Int?

  // The refusal for a sample that's missed in every frame.
  ambiguity(self, file: Str) -> Refusal

  // The size of the shortest anchor on this side that has a word of its own, if it needs one and
  // the examples share one. The anchor then keeps that word, and may be a second label.
  own_word_size(self, side: Side, examples: [Example]) -> Size?
}

pub fn choose_frame(framed: any Framed, examples: [Example]) -> Frame {
  if anchors.end_in_padding(examples.map(example => example.before)) {
    trimmed = examples.map(example => example.without_padding())
    padded: Frame? = choose_anchors(framed, trimmed, padded: true) catch _ { none }
    if padded is some(frame) { return frame }
  }

  choose_anchors(framed, examples, padded: false)
}

fn choose_anchors(framed: any Framed, examples: [Example], padded: Bool) -> Frame {
  choose_within(:whole_words, framed, examples, padded) catch _ {
    choose_within(:part_words, framed, examples, padded)
  }
}

fn choose_within(reach: Reach, framed: any Framed, examples: [Example], padded: Bool) -> Frame {
  befores = options_on(:before, reach, framed, examples)
  afters = options_on(:after, reach, framed, examples)
  var frame = Frame {
    before: befores.longest(),
    after: afters.longest(),
    label: none,
    padded,
    may_split_number: Side.all,  // This is narrowed once the anchors are chosen.
  }

  // If the longest anchors leave a value in doubt, so do all the others.
  if framed.first_miss(frame, examples) is some(at) { fail framed.ambiguity(examples[at].file) }

  frame.label = best_label(framed, frame, examples)
  shorten(framed, edit frame, befores, examples)
  shorten(framed, edit frame, afters, examples)
  for side in Side.all { forbid_split_numbers(framed, edit frame, side, examples) }
  frame.second_label =
    second_label(frame, befores, examples) else second_label(frame, afters, examples)
  frame
}

// What the anchor on one side could be. There's at least one, and the shortest is first.
data Options { side: Side, anchors: List<Str>, has_own_word: Bool = false }

fn Options.longest(self) -> Str { @anchors[@anchors.size - 1] }

fn options_on(side: Side, reach: Reach, framed: any Framed, examples: [Example]) -> Options {
  is_at_edge = examples.all(example => {
    if side is :before { example.span.start == 0 } else { example.span.end == example.notice.size }
  })

  if is_at_edge { return Options { side, anchors: [""] } }

  var proposed = anchors.propose(examples.map(example => example.context(side)), side, reach)
  if proposed.is_empty() { fail Refusal.no_fixed_text(framed.title(), side) }
  own_size = framed.own_word_size(side, examples)
  if own_size is some(least) { proposed.retain(anchor => anchor.size >= least) }
  Options { side, anchors: proposed, has_own_word: own_size is not none }
}

// The kinds of label, best first. Words say more about a value than punctuation or markup does, and
// usually come before it.
table LabelKind | side: Side | needs_word: Bool {
  words_before  | :before    | true
  words_after   | :after     | true
  other_before  | :before    | false
  other_after   | :after     | false
}

fn best_label(framed: any Framed, frame: Frame, examples: [Example]) -> Side? {
  best = LabelKind.all.first_where(kind => {
    (not kind.needs_word or has_word_in_all(frame.anchor(kind.side), kind.side, examples))
      and framed.first_miss(Frame { ..copy frame, label: kind.side }, examples) is none
  })

  best?.side
}

// Gives a frame that works the shortest of the options with which it still does. A label that has a
// word keeps one. A longer anchor never does worse, which allows a binary search.
fn shorten(framed: any Framed, edit frame: Frame, options: Options, examples: [Example]) {
  side = options.side
  needs_word = frame.label == side and has_word_in_all(frame.anchor(side), side, examples)
  best = options.anchors.partition_point(anchor => {
    needs_word and not has_word_in_all(anchor, side, examples)
      or framed.first_miss(with_anchor(copy frame, side, anchor), examples) is not none
  })

  frame = with_anchor(frame, side, options.anchors[best])
}

fn with_anchor(take frame: Frame, side: Side, anchor: Str) -> Frame {
  match side {
    :before => Frame { ..frame, before: anchor }
    :after => Frame { ..frame, after: anchor }
  }
}

// Only a side on which some example splits a number stays exempt.
fn forbid_split_numbers(framed: any Framed, edit frame: Frame, side: Side, examples: [Example]) {
  strict = Frame { ..frame, may_split_number: frame.may_split_number.filter(each => each != side) }
  if framed.first_miss(strict, examples) is none { frame = strict }
}

// The other anchor is a label too, if it has a word of its own and occurs once in every example.
fn second_label(frame: Frame, options: Options, examples: [Example]) -> Side? {
  side = options.side
  if frame.label == side or not options.has_own_word { return none }
  matcher = FrameMatcher(Frame { ..frame, label: side })
  if examples.all(example => matcher.find_label(example.notice, side) is :once(_)) {
    side
  } else {
    none
  }
}
