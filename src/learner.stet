// Learns a recipe from marked samples.
import ./allowance { Allowance, BadAllowance, is_widened, widen }
import ./anchors { Reach }
import ./characters { characters_of }
import ./examples { Example, example_of, has_word_in_all, list_examples }
import ./final_check { Mismatch, are_items_reproduced, first_mismatch, is_reproduced }
import ./items { learn_columns }
import ./list_matcher { ListMatcher }
import ./matcher { Matcher }
import ./neighbours { share_anchor }
import ./openings { Head, shared_opening }
import ./own_words { has_own_word, size_with_own_word, words_between_items }
import ./recipe { Columns, FieldName, ListRule, Recipe, Rule, Side, column_prefix, list_title }
import ./refusal { Refusal }
import ./sample { Sample }

// The recipe's fields are in the order of the first sample's marks. The allowances are added last,
// so that they can't affect its anchors.
pub fn learn(samples: [Sample], allowances: [Allowance] = []) -> Recipe {
  claim if succeeds {
    every sample in samples {
      is_reproduced(sample, result.fields) and are_items_reproduced(sample, result.list)
    }
  }

  // It's the recipe that the marks alone teach, apart from the characters that were allowed.
  claim if succeeds {
    last learn_from_marks(samples) returned taught and is_widened(result, taught, allowances)
  }

  for allowance in allowances {
    if not samples.any(sample => sample.has_mark(allowance.name)) {
      fail BadAllowance { name: allowance.name, problem: :unmarked }
    }
  }

  recipe = widen(learn_from_marks(samples), allowances)
  for sample in samples {
    mismatch = first_mismatch(recipe, sample) else continue
    blamed = names_to_blame(mismatch, allowances)
    if blamed.is_empty() { panic("what the marks taught was tried on every sample") }
    fail Refusal.allows_too_much(blamed, sample.file)
  }

  recipe
}

// More characters may give a sample a second value or reading. Returns the field if it was widened,
// or for the list, all the columns that were.
fn names_to_blame(mismatch: Mismatch, allowances: [Allowance]) -> List<Text> {
  Set.of(allowances.map(allowance => allowance.name)).keys().filter(name => match mismatch {
    :field(field) => name == field
    :list => name.starts_with(column_prefix)
  })
}

fn learn_from_marks(samples: [Sample]) -> Recipe {
  var names = List<FieldName>()
  for sample in samples {
    for mark in sample.marks { names.push_unique(mark.name) }
  }

  var list: ListRule? = none
  if learn_columns(samples) is some(columns) {
    target = Target.list(columns, words_between_items(samples, columns))
    list = with_second_label(ListRule(learn_rule(target, list_examples(samples)), columns), samples)
  }

  if names.is_empty() and list is none { fail Refusal.no_marks }
  var fields = names.map(name => learn_field(name, samples))
  for i in 1..fields.size {
    fields[i].shares_anchor = share_anchor(fields[i - 1], fields[i], samples)
  }

  Recipe { fields, list }
}

fn learn_field(name: FieldName, samples: [Sample]) -> Rule {
  examples = samples.map(sample => example_of(sample, name))
  rule = learn_rule(:field(name), examples)
  heads = List.filled_by(samples.size, i => {
    Head(samples[i], examples[i].span.start, examples[i].range_of(rule.before, :before).0)
  })

  Rule { ..rule, opening: shared_opening(heads) }
}

// What a pair of anchors is being learned for.
type Target = field(FieldName) | list(columns: Columns, between_items: Set<Text>)

fn Target.title(self) -> Str {
  if self is :field(name) { name } else { list_title }
}

// The list's other anchor is a label too, if it has a word of its own and the samples allow that.
fn with_second_label(take list: ListRule, samples: [Sample]) -> ListRule {
  list.second_label = Side.all.first_where(side => {
    matcher = Matcher(Rule { ..list.frame(), label: side })
    list.label != side
      and has_own_word(list, side, samples)
      and samples.all(sample => matcher.label_doubt(sample.notice) is none)
  })

  list
}

// The kinds of label, best first. Words say more about a value than punctuation or markup does, and
// usually come before it.
table LabelKind | side: Side | needs_word: Bool {
  words_before  | :before    | true
  words_after   | :after     | true
  other_before  | :before    | false
  other_after   | :after     | false
}

// A list only uses the rule's anchors, label, padding and exemptions.
fn learn_rule(target: Target, examples: [Example]) -> Rule {
  if anchors.end_in_padding(examples.map(example => example.before)) {
    trimmed = examples.map(example => example.without_padding())
    padded: Rule? = learn_anchors(target, trimmed, padded: true) catch _ { none }
    if padded is some(rule) { return rule }
  }

  learn_anchors(target, examples, padded: false)
}

fn learn_anchors(target: Target, examples: [Example], padded: Bool) -> Rule {
  learn_within(:whole_words, target, examples, padded) catch _ {
    learn_within(:part_words, target, examples, padded)
  }
}

fn learn_within(reach: Reach, target: Target, examples: [Example], padded: Bool) -> Rule {
  befores = possible_anchors(target, examples, :before, reach)
  afters = possible_anchors(target, examples, :after, reach)
  (classes, symbols) = characters_of(examples.map(example => example.value()))

  // If the longest anchors leave a value in doubt, so do all the others.
  longest = Rule {
    name: if target is :field(name) { name } else { "list" },
    before: befores[befores.size - 1],
    after: afters[afters.size - 1],
    label: none,
    classes,
    symbols,
    padded,
    may_split_number: Side.all,  // This is narrowed once the anchors are chosen.
  }

  if first_miss(target, longest, examples) is some(at) {
    file = examples[at].file
    fail if target is :field(name) {
      Refusal.ambiguous(name, file)
    } else {
      Refusal.ambiguous_list(file)
    }
  }

  var rule = longest
  for kind in LabelKind.all {
    if kind.needs_word and not has_word_in_all(longest.anchor(kind.side), kind.side, examples) {
      continue
    }

    labeled = Rule { ..longest, label: kind.side }
    if first_miss(target, labeled, examples) is none {
      rule = labeled
      break
    }
  }

  shorten(target, edit rule, :before, befores, examples)
  shorten(target, edit rule, :after, afters, examples)
  for side in Side.all { forbid_split_numbers(target, edit rule, side, examples) }
  rule
}

// Only a side on which some example splits a number stays exempt.
fn forbid_split_numbers(target: Target, edit rule: Rule, side: Side, examples: [Example]) {
  strict = Rule { ..rule, may_split_number: rule.may_split_number.filter(each => each != side) }
  if first_miss(target, strict, examples) is none { rule = strict }
}

// Returns at least one anchor, shortest first.
fn possible_anchors(target: Target, examples: [Example], side: Side, reach: Reach) -> List<Str> {
  is_at_edge = examples.all(example => {
    if side is :before { example.span.start == 0 } else { example.span.end == example.notice.size }
  })

  if is_at_edge { return [""] }

  var proposed = anchors.propose(examples.map(example => example.context(side)), side, reach)
  if proposed.is_empty() { fail Refusal.no_fixed_text(target.title(), side) }
  if target is :list(_, between_items)
      and size_with_own_word(side, examples, between_items) is some(least) {
    proposed.retain(anchor => anchor.size >= least)
  }

  proposed
}

// Gives a rule that works the shortest of `options` with which it still does. A label that has a
// word keeps one. A longer anchor never does worse, which allows a binary search.
fn shorten(target: Target, edit rule: Rule, side: Side, options: [Str], examples: [Example]) {
  needs_word = rule.label == side and has_word_in_all(rule.anchor(side), side, examples)
  best = options.partition_point(anchor => {
    needs_word and not has_word_in_all(anchor, side, examples)
      or first_miss(target, with_anchor(copy rule, side, anchor), examples) is not none
  })

  rule = with_anchor(rule, side, options[best])
}

fn with_anchor(take rule: Rule, side: Side, anchor: Str) -> Rule {
  match side {
    :before => Rule { ..rule, before: anchor }
    :after => Rule { ..rule, after: anchor }
  }
}

// Returns the position of the first example whose marked value the rule doesn't find.
fn first_miss(target: Target, rule: Rule, examples: [Example]) -> Int? {
  match target {
    :field(_) => {
      matcher = Matcher(rule)
      examples.find_where(example => matcher.find(example.notice) != :value(example.span))
    }
    // The marked items are one reading, so any other makes a doubt.
    :list(columns, _) => {
      matcher = ListMatcher(ListRule(rule, columns))
      examples.find_where(example => matcher.find(example.notice) is :doubt(_))
    }
  }
}
