// Learns a recipe from marked samples.
import ./allowance { Allowance, BadAllowance, is_widened, widen }
import ./examples { example_of, list_examples }
import ./final_check { Mismatch, are_items_reproduced, first_mismatch, is_reproduced }
import ./frame_matcher { FrameMatcher }
import ./framing { Target, learn_rule }
import ./items { learn_columns }
import ./neighbours { share_anchor }
import ./openings { Head, shared_opening }
import ./own_words { has_own_word, words_between_items }
import ./recipe { FieldName, Frame, ListRule, Recipe, Rule, Side, column_prefix }
import ./refusal { Refusal }
import ./sample { Sample }

// The recipe's fields are in the order of the first sample's marks. The allowances are added last,
// so that they can't affect its anchors.
pub fn learn(samples: [Sample], allowances: [Allowance] = []) -> Recipe {
  claim if succeeds {
    every sample in samples {
      is_reproduced(sample, result.fields) and are_items_reproduced(sample, result.list)
    }
  }

  // It's the recipe that the marks alone teach, apart from the characters that were allowed.
  claim if succeeds {
    last learn_from_marks(samples) returned taught and is_widened(result, taught, allowances)
  }

  for allowance in allowances {
    if not samples.any(sample => sample.has_mark(allowance.name)) {
      fail BadAllowance { name: allowance.name, problem: :unmarked }
    }
  }

  recipe = widen(learn_from_marks(samples), allowances)
  for sample in samples {
    mismatch = first_mismatch(recipe, sample) else continue
    blamed = names_to_blame(mismatch, allowances)
    if blamed.is_empty() { panic("what the marks taught was tried on every sample") }
    fail Refusal.allows_too_much(blamed, sample.file)
  }

  recipe
}

// More characters may give a sample a second value or reading. Returns the field if it was widened,
// or for the list, all the columns that were.
fn names_to_blame(mismatch: Mismatch, allowances: [Allowance]) -> List<Text> {
  Set.of(allowances.map(allowance => allowance.name)).keys().filter(name => match mismatch {
    :field(field) => name == field
    :list => name.starts_with(column_prefix)
  })
}

fn learn_from_marks(samples: [Sample]) -> Recipe {
  var names = List<FieldName>()
  for sample in samples {
    for mark in sample.marks { names.push_unique(mark.name) }
  }

  var list: ListRule? = none
  if learn_columns(samples) is some(columns) {
    target = Target.list(columns, words_between_items(samples, columns))
    list = with_second_label(ListRule(learn_rule(target, list_examples(samples)), columns), samples)
  }

  if names.is_empty() and list is none { fail Refusal.no_marks }
  var fields = names.map(name => learn_field(name, samples))
  for i in 1..fields.size {
    fields[i].shares_anchor = share_anchor(fields[i - 1], fields[i], samples)
  }

  Recipe { fields, list }
}

fn learn_field(name: FieldName, samples: [Sample]) -> Rule {
  examples = samples.map(sample => example_of(sample, name))
  rule = learn_rule(:field(name), examples)
  heads = List.filled_by(samples.size, i => {
    Head(samples[i], examples[i].span.start, examples[i].range_of(rule.before, :before).0)
  })

  Rule { ..rule, opening: shared_opening(heads) }
}

// The list's other anchor is a label too, if it has a word of its own and the samples allow that.
fn with_second_label(take list: ListRule, samples: [Sample]) -> ListRule {
  list.second_label = Side.all.first_where(side => {
    anchors = FrameMatcher(Frame { ..list.frame(), label: side })
    list.label != side
      and has_own_word(list, side, samples)
      and samples.all(sample => anchors.find_label(sample.notice, side) is :once(_))
  })

  list
}
