// Learns a recipe from marked samples.
import ./allowance { Allowance, BadAllowance, is_widened, widen }
import ./characters { characters_of }
import ./examples { Example, example_of, list_examples }
import ./final_check { Mismatch, are_items_reproduced, first_mismatch, is_reproduced }
import ./framing { Framed, choose_frame }
import ./items { learn_columns }
import ./list_matcher { ListMatcher }
import ./matcher { Matcher }
import ./neighbours { share_anchor }
import ./openings { Head, shared_opening }
import ./own_words { size_with_own_word, words_between_items }
import ./recipe {
  CharClass, Columns, FieldName, Frame, ListRule, Recipe, Rule, Side, Symbols, column_prefix,
  list_title,
}
import ./refusal { Refusal }
import ./sample { Sample }

// The recipe's fields are in the order of the first sample's marks. The allowances are added last,
// so that they can't affect its anchors.
pub fn learn(samples: [Sample], allowances: [Allowance] = []) -> Recipe {
  claim if succeeds {
    every sample in samples {
      is_reproduced(sample, result.fields) and are_items_reproduced(sample, result.list)
    }
  }

  // It's the recipe that the marks alone teach, apart from the characters that were allowed.
  claim if succeeds {
    last learn_from_marks(samples) returned taught and is_widened(result, taught, allowances)
  }

  for allowance in allowances {
    if not samples.any(sample => sample.has_mark(allowance.name)) {
      fail BadAllowance { name: allowance.name, problem: :unmarked }
    }
  }

  recipe = widen(learn_from_marks(samples), allowances)
  for sample in samples {
    mismatch = first_mismatch(recipe, sample) else continue
    blamed = names_to_blame(mismatch, allowances)
    if blamed.is_empty() { panic("what the marks taught was tried on every sample") }
    fail Refusal.allows_too_much(blamed, sample.file)
  }

  recipe
}

// More characters may give a sample a second value or reading. Returns the field if it was widened,
// or for the list, all the columns that were.
fn names_to_blame(mismatch: Mismatch, allowances: [Allowance]) -> List<Text> {
  Set.of(allowances.map(allowance => allowance.name)).keys().filter(name => match mismatch {
    :field(field) => name == field
    :list => name.starts_with(column_prefix)
  })
}

fn learn_from_marks(samples: [Sample]) -> Recipe {
  var names = List<FieldName>()
  for sample in samples {
    for mark in sample.marks { names.push_unique(mark.name) }
  }

  list = learn_list(samples)
  if names.is_empty() and list is none { fail Refusal.no_marks }
  var fields = names.map(name => learn_field(name, samples))
  for i in 1..fields.size {
    fields[i].shares_anchor = share_anchor(fields[i - 1], fields[i], samples)
  }

  Recipe { fields, list }
}

fn learn_field(name: FieldName, samples: [Sample]) -> Rule {
  examples = samples.map(sample => example_of(sample, name))
  (classes, symbols) = characters_of(examples.map(example => example.value()))
  field = FramedField { name, classes, symbols }
  rule = field.rule_in(choose_frame(field, examples))
  heads = List.filled_by(samples.size, i => {
    Head(samples[i], examples[i].span.start, examples[i].range_of(rule.before, :before).0)
  })

  Rule { ..rule, opening: shared_opening(heads) }
}

// All that's known of a field before its frame is chosen.
data FramedField { name: FieldName, classes: List<CharClass>, symbols: Symbols }

fn FramedField.rule_in(self, frame: Frame) -> Rule {
  Rule {
    name: @name,
    before: frame.before,
    after: frame.after,
    label: frame.label,
    classes: @classes,
    symbols: @symbols,
    padded: frame.padded,
    may_split_number: frame.may_split_number,
  }
}

FramedField is Framed {
  fn title(self) -> Str { @name }

  fn first_miss(self, frame: Frame, examples: [Example]) -> Int? {
    matcher = Matcher(@rule_in(frame))
    examples.find_where(example => matcher.find(example.notice) != :value(example.span))
  }

  fn ambiguity(self, file: Str) -> Refusal { :ambiguous(@name, file) }

  fn own_word_size(self, _side: Side, _examples: [Example]) -> Size? { none }
}

// Returns none if no sample has an item.
fn learn_list(samples: [Sample]) -> ListRule? {
  columns = try learn_columns(samples)
  list = FramedList { columns, between_items: words_between_items(samples, columns) }
  ListRule { frame: choose_frame(list, list_examples(samples)), columns }
}

// All that's known of the list before its frame is chosen.
data FramedList { columns: Columns, between_items: Set<Text> }

FramedList is Framed {
  fn title(self) -> Str { list_title }

  // The marked items are one reading, so any other makes a doubt.
  fn first_miss(self, frame: Frame, examples: [Example]) -> Int? {
    matcher = ListMatcher(ListRule { frame, columns: @columns })
    examples.find_where(example => matcher.find(example.notice) is :doubt(_))
  }

  fn ambiguity(self, file: Str) -> Refusal { :ambiguous_list(file) }

  fn own_word_size(self, side: Side, examples: [Example]) -> Size? {
    size_with_own_word(side, examples, @between_items)
  }
}
