// The check that a recipe has to pass on every sample before it's accepted. The rest of the learner
// only proposes, and so needs no proof.
import ./extractor { Extractor }
import ./list_matcher { ListMatcher }
import ./matcher { Matcher }
import ./meaning { come_apart, has_opening, is_list, is_value }
import ./placement { Lines, is_in_place }
import ./recipe { ListRule, Recipe, Rule }
import ./sample { Sample }
import ./span { Cell, Span }

// The part of a sample that a recipe doesn't reproduce.
pub type Mismatch = field(Text) | list

// Searches once for each field, in order, and then for the list.
pub fn first_mismatch(recipe: Recipe, sample: Sample) -> Mismatch? {
  claim if result is none {
    is_reproduced(sample, recipe.fields) and are_items_reproduced(sample, recipe.list)
  }

  if first_wrong_field(recipe.fields, sample) is some(name) { return :field(name) }
  if reproduces_items(recipe.list, sample) { none } else { :list }
}

// Whether each mark has a rule, and a plain search finds each rule's value just where it's marked,
// and in place.
pub spec fn is_reproduced(sample: Sample, rules: [Rule]) -> Bool {
  (every mark in sample.marks {
    any rule in rules { rule.name == mark.name }
  })
    and (every i in 1..rules.size { not come_apart(rules[i - 1], rules[i], sample.notice) })
    and every rule in rules {
      any mark in sample.marks {
        mark.name == rule.name
          and is_value(rule, sample.notice, mark.span.start, mark.span.end)
          and has_opening(rule, sample.notice, mark.span.start)
      }
    }
}

fn first_wrong_field(rules: [Rule], sample: Sample) -> Text? {
  claim if result is none { is_reproduced(sample, rules) }

  var lines = Lines(sample.notice), previous: Span? = none
  for at, rule in rules {
    invariant every i in 1..at { not come_apart(rules[i - 1], rules[i], sample.notice) }
    invariant if at > 0 {
      previous is some(span) and is_value(rules[at - 1], sample.notice, span.start, span.end)
    }

    mark = sample.marks.first_where(each => each.name == rule.name) else return rule.name
    if Matcher(rule).find(sample.notice) != :value(mark.span) { return rule.name }
    if not is_in_place(rule, edit lines, mark.span, previous) { return rule.name }
    previous = mark.span
  }

  stray = try sample.marks.first_where(mark => not rules.any(rule => rule.name == mark.name))
  stray.name
}

// Whether a plain search finds just the items that are marked, with each value in its own column.
pub spec fn are_items_reproduced(sample: Sample, list: ListRule?) -> Bool {
  marks = sample.item_marks
  rule = list else return marks.is_empty()
  any cells: List<Cell> {
    is_list(rule, sample.notice, cells) and cells.size == marks.size and every i in 0..cells.size {
      marks[i].name == rule.columns[cells[i].column].name
        and marks[i].span.start == cells[i].start
        and marks[i].span.end == cells[i].end
    }
  }
}

fn reproduces_items(list: ListRule?, sample: Sample) -> Bool {
  claim if result { are_items_reproduced(sample, list) }

  marks = sample.item_marks
  rule = list else return marks.is_empty()
  :cells(cells) = ListMatcher(rule).find(sample.notice) else return false
  cells.size == marks.size and every i in 0..cells.size {
    marks[i].name == rule.columns[cells[i].column].name and marks[i].span == cells[i].span()
  }
}

// With an accepted recipe, extract makes each sample's notice a record of just its marked items and
// values.
pub proof fn extract_reproduces(sample: Sample, extractor: Extractor) {
  require is_reproduced(sample, extractor.rules), are_items_reproduced(sample, extractor.list?.rule)

  claim if extractor.read(sample.notice) returns outcome {
    outcome is :record(_, values)
      and values.size == sample.item_marks.size
      and every i in 0..values.size {
        span = sample.item_marks[i].span
        sample.notice.bytes[span.start..span.end] == values[i].bytes
      }
  }

  claim if extractor.read(sample.notice) returns outcome {
    outcome is :record(values, _) and every i in 0..values.size {
      any mark in sample.marks {
        mark.name == extractor.rules[i].name
          and sample.notice.bytes[mark.span.start..mark.span.end] == values[i].bytes
      }
    }
  }
}
