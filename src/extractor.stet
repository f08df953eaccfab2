// Applies a whole recipe to a notice, which gives either a record or the reasons for a review.
part proofs/extractor

import ./list_matcher { ListMatcher }
import ./matcher { Finding, Matcher }
import ./meaning {
  are_texts_of, are_texts_of_list, come_apart, frame_of, has_anchor, has_no_usable_list,
  has_no_usable_value, is_text_of_value, is_value, leads_line, line_text,
}
import ./placement { Lines, is_in_place }
import ./reasons { Flaw, Problem }
import ./recipe { Recipe, Rule, list_title }
import ./sieve { Phrase, Places, Sieve }
import ./span { Span }

// A record has a value for each of the recipe's fields, in order, and the values of one item after
// another. They're all borrowed from the notice.
pub type Outcome = record(values: List<Str>, item_values: List<Str>) | set_aside(List<Problem>)

// `label_index` is none if the rule has no label, or one whose text is too short for the sieve.
type Field { rule: Rule, matcher: Matcher, label_index: Int? }
  claim @matcher.rule == @rule

spec fn Field.has_label_in(self, labels: [Phrase]) -> Bool {
  some(index) = @label_index else return true
  0 <= index < labels.size and labels[index] == @rule.label_text()
}

spec fn Field.has_places_in(self, label_places: [Places], notice: [u8]) -> Bool {
  some(index) = @label_index else return true
  label_places.get(index) is some(places) and @matcher.has_label_at(places, notice)
}

pub type Extractor {
  fields: List<Field>,
  sieve: Sieve,
  pub readonly list: ListMatcher?,
  pub readonly rules: ProofOnly<List<Rule>>,
}
  claim @fields.size == @rules.size
  claim every i in 0..@fields.size {
    @fields[i].rule == @rules[i] and @fields[i].has_label_in(@sieve.phrases)
  }

pub fn Extractor.new(recipe: Recipe) -> Extractor {
  claim result.rules == recipe.fields and result.list?.rule == recipe.list

  var fields = List<Field>(), labels = List<Phrase>()
  for rule in recipe.fields {
    var label_index: Int? = none
    if Phrase.of(rule.label_text()) is some(label) {
      label_index = labels.size
      labels.push(label)
    }

    fields.push(Field { rule, matcher: Matcher(rule), label_index })
  }

  list = recipe.list.map(rule => ListMatcher(rule))
  Extractor { fields, sieve: Sieve(labels, typical: []), list, rules: proof_only(recipe.fields) }
}

// Makes it faster on notices that resemble this one, and changes no record or reason.
pub fn Extractor.tune(edit self, typical: [u8]) {
  claim @rules == old @rules and @list?.rule == (old @list)?.rule
  claim every notice: List<u8> {
    if @read(notice) returns now and (old self).read(notice) returns was { now == was }
  }

  @sieve = Sieve(@sieve.phrases, typical)
  prove every notice: List<u8> { @sieve.find(notice) == (old @sieve).find(notice) }
}

inline fn Field.find(self, notice: [u8], label_places: [Places]) -> Finding {
  some(index) = @label_index else return @matcher.find(notice)
  @matcher.find_by_label(notice, label_places[index])
}

pub fn Extractor.read(self, notice: [u8]) -> Outcome {
  // A record has every field, and each value is the exact span that a plain search finds, and
  // is in place.
  claim if result is :record(values, _) {
    values.size == @rules.size
      and every i in 0..values.size { is_text_of_value(@rules[i], notice, values[i].bytes) }
  }

  claim if result is :record(..) {
    every i in 1..@rules.size { not come_apart(@rules[i - 1], @rules[i], notice) }
  }

  // It has the items of the plain search's list, all of them and in order.
  claim if result is :record(_, item_values) {
    if @list is some(list) {
      are_texts_of_list(list.rule, notice, item_values)
    } else {
      item_values.is_empty()
    }
  }

  // A notice is only set aside if a plain search has no usable list, or value for some field, or
  // two values come apart, and then a reason is given.
  claim if result is :set_aside(problems) {
    problems.size > 0
      and (@list is some(list) and has_no_usable_list(list.rule, notice)
        or (any i in 0..@rules.size { has_no_usable_value(@rules[i], notice) })
        or any i in 1..@rules.size { come_apart(@rules[i - 1], @rules[i], notice) })
  }

  read_notice(@fields, @list, notice, @sieve.find(notice))
}

// This can't see the sieve, so tuning could only change its answer by changing the places.
inline fn read_notice(
  fields: [Field],
  list: ListMatcher?,
  notice: [u8],
  label_places: [Places],
) -> Outcome {
  proved require every i in 0..fields.size { fields[i].has_places_in(label_places, notice) }

  var problems = List<Problem>(), item_values = List<Str>()
  values = read_fields(fields, notice, label_places, edit problems)
  if list is some(matcher) {
    match read_list(matcher, notice) {
      :usable(found) => item_values = found
      :flawed(flaw) => problems.push(Problem(list_title, matcher.rule.frame, flaw, notice))
    }
  }

  if problems.is_empty() { :record(values, item_values) } else { :set_aside(problems) }
}

// Returns the values that are usable, and adds a problem for each other field.
inline fn read_fields(
  fields: [Field],
  notice: [u8],
  label_places: [Places],
  edit problems: List<Problem>,
) -> List<Str> {
  proved require problems.is_empty()
  proved require every i in 0..fields.size { fields[i].has_places_in(label_places, notice) }

  var values = List<Str>(), lines = Lines(notice), previous: Span? = none
  values.reserve(fields.size)
  for at, field in fields {
    invariant values.size + problems.size == at
    invariant if problems.is_empty() {
      (every i in 0..at { is_text_of_value(fields[i].rule, notice, values[i].bytes) })
        and every i in 1..at { not come_apart(fields[i - 1].rule, fields[i].rule, notice) }
    } else {
      (any i in 0..at { has_no_usable_value(fields[i].rule, notice) })
        or any i in 1..at { come_apart(fields[i - 1].rule, fields[i].rule, notice) }
    }

    invariant if previous is some(span) {
      at > 0 and is_value(fields[at - 1].rule, notice, span.start, span.end)
    } else {
      at == 0 or not problems.is_empty()
    }

    finding = field.find(notice, label_places)
    match judge(finding, field.rule, notice, edit lines, previous) {
      :usable(value) => values.push(value)
      :flawed(flaw) =>
        problems.push(Problem(field.rule.name, field.matcher.anchors.frame, flaw, notice))
    }

    previous = if finding is :value(span) { span } else { none }
  }

  values
}

// Whether a field's value, or the list's values, can go in a record.
type Judgment<T> = usable(T) | flawed(Flaw)

// `previous` is the value of the recipe's previous field, if one was found.
inline fn judge(
  finding: Finding,
  rule: Rule,
  notice: [u8],
  edit lines: Lines,
  previous: Span?,
) -> Judgment<Str> {
  match finding {
    :doubt(doubt) => :flawed(:doubt(doubt))
    :value(span) => {
      if not is_in_place(rule, edit lines, span, previous) {
        return :flawed(:out_of_place(span.start))
      }

      :usable(notice[span.start..span.end].utf8() else return :flawed(:not_utf8(span.start)))
    }
  }
}

fn read_list(list: ListMatcher, notice: [u8]) -> Judgment<List<Str>> {
  claim match result {
    :usable(values) => are_texts_of_list(list.rule, notice, values)
    :flawed(_) => has_no_usable_list(list.rule, notice)
  }

  match list.find(notice) {
    :doubt(doubt) => :flawed(:doubt(doubt))
    :cells(cells) => {
      var values = List<Str>()
      for at, cell in cells {
        invariant are_texts_of(cells[..at], notice, values)

        value = notice[cell.start..cell.end].utf8()
        values.push(value else return :flawed(:not_utf8(cell.start)))
      }

      :usable(values)
    }
  }
}
