// Chooses the anchors, label, padding and exemptions around a field's value or a whole list.
import ./anchors { Reach }
import ./characters { characters_of }
import ./examples { Example, has_word_in_all }
import ./list_matcher { ListMatcher }
import ./matcher { Matcher }
import ./own_words { size_with_own_word }
import ./recipe { Columns, FieldName, ListRule, Rule, Side, list_title }
import ./refusal { Refusal }

// What a pair of anchors is being learned for.
pub type Target = field(FieldName) | list(columns: Columns, between_items: Set<Text>)

fn Target.title(self) -> Str {
  if self is :field(name) { name } else { list_title }
}

// The kinds of label, best first. Words say more about a value than punctuation or markup does, and
// usually come before it.
table LabelKind | side: Side | needs_word: Bool {
  words_before  | :before    | true
  words_after   | :after     | true
  other_before  | :before    | false
  other_after   | :after     | false
}

// A list only uses the rule's anchors, label, padding and exemptions.
pub fn learn_rule(target: Target, examples: [Example]) -> Rule {
  if anchors.end_in_padding(examples.map(example => example.before)) {
    trimmed = examples.map(example => example.without_padding())
    padded: Rule? = learn_anchors(target, trimmed, padded: true) catch _ { none }
    if padded is some(rule) { return rule }
  }

  learn_anchors(target, examples, padded: false)
}

fn learn_anchors(target: Target, examples: [Example], padded: Bool) -> Rule {
  learn_within(:whole_words, target, examples, padded) catch _ {
    learn_within(:part_words, target, examples, padded)
  }
}

fn learn_within(reach: Reach, target: Target, examples: [Example], padded: Bool) -> Rule {
  befores = possible_anchors(target, examples, :before, reach)
  afters = possible_anchors(target, examples, :after, reach)
  (classes, symbols) = characters_of(examples.map(example => example.value()))

  // If the longest anchors leave a value in doubt, so do all the others.
  longest = Rule {
    name: if target is :field(name) { name } else { "list" },
    before: befores[befores.size - 1],
    after: afters[afters.size - 1],
    label: none,
    classes,
    symbols,
    padded,
    may_split_number: Side.all,  // This is narrowed once the anchors are chosen.
  }

  if first_miss(target, longest, examples) is some(at) {
    file = examples[at].file
    fail if target is :field(name) {
      Refusal.ambiguous(name, file)
    } else {
      Refusal.ambiguous_list(file)
    }
  }

  var rule = longest
  for kind in LabelKind.all {
    if kind.needs_word and not has_word_in_all(longest.anchor(kind.side), kind.side, examples) {
      continue
    }

    labeled = Rule { ..longest, label: kind.side }
    if first_miss(target, labeled, examples) is none {
      rule = labeled
      break
    }
  }

  shorten(target, edit rule, :before, befores, examples)
  shorten(target, edit rule, :after, afters, examples)
  for side in Side.all { forbid_split_numbers(target, edit rule, side, examples) }
  rule
}

// Only a side on which some example splits a number stays exempt.
fn forbid_split_numbers(target: Target, edit rule: Rule, side: Side, examples: [Example]) {
  strict = Rule { ..rule, may_split_number: rule.may_split_number.filter(each => each != side) }
  if first_miss(target, strict, examples) is none { rule = strict }
}

// Returns at least one anchor, shortest first.
fn possible_anchors(target: Target, examples: [Example], side: Side, reach: Reach) -> List<Str> {
  is_at_edge = examples.all(example => {
    if side is :before { example.span.start == 0 } else { example.span.end == example.notice.size }
  })

  if is_at_edge { return [""] }

  var proposed = anchors.propose(examples.map(example => example.context(side)), side, reach)
  if proposed.is_empty() { fail Refusal.no_fixed_text(target.title(), side) }
  if target is :list(_, between_items)
      and size_with_own_word(side, examples, between_items) is some(least) {
    proposed.retain(anchor => anchor.size >= least)
  }

  proposed
}

// Gives a rule that works the shortest of `options` with which it still does. A label that has a
// word keeps one. A longer anchor never does worse, which allows a binary search.
fn shorten(target: Target, edit rule: Rule, side: Side, options: [Str], examples: [Example]) {
  needs_word = rule.label == side and has_word_in_all(rule.anchor(side), side, examples)
  best = options.partition_point(anchor => {
    needs_word and not has_word_in_all(anchor, side, examples)
      or first_miss(target, with_anchor(copy rule, side, anchor), examples) is not none
  })

  rule = with_anchor(rule, side, options[best])
}

fn with_anchor(take rule: Rule, side: Side, anchor: Str) -> Rule {
  match side {
    :before => Rule { ..rule, before: anchor }
    :after => Rule { ..rule, after: anchor }
  }
}

// Returns the position of the first example whose marked value the rule doesn't find.
fn first_miss(target: Target, rule: Rule, examples: [Example]) -> Int? {
  match target {
    :field(_) => {
      matcher = Matcher(rule)
      examples.find_where(example => matcher.find(example.notice) != :value(example.span))
    }
    // The marked items are one reading, so any other makes a doubt.
    :list(columns, _) => {
      matcher = ListMatcher(ListRule(rule, columns))
      examples.find_where(example => matcher.find(example.notice) is :doubt(_))
    }
  }
}
