// Applies a whole recipe to a notice, which gives either a record or the reasons for a review.
part proofs/extractor

import json
import ./doubt { Doubt }
import ./list_matcher { ListMatcher }
import ./matcher { Finding, Matcher }
import ./meaning {
  are_texts_of, are_texts_of_list, come_apart, frame_of, has_anchor, has_no_usable_list,
  has_no_usable_value, is_text_of_value, is_value, leads_line, line_text,
}
import ./placement { Lines, is_in_place }
import ./recipe { Frame, Recipe, Rule, list_title }
import ./sieve { Phrase, Places, Sieve }
import ./span { Span }
import ./text_file { line_number }

// How much of a notice a reason quotes on each side of a position.
const excerpt_bytes = 40

// The same, for a value that's out of place. That's enough for a whole line, unless it's very long.
const line_bytes = 200

pub data Problem { field: Text, reason: Text }

// A record has a value for each of the recipe's fields, in order, and the values of one item after
// another. They're all borrowed from the notice.
pub type Outcome = record(values: List<Str>, item_values: List<Str>) | set_aside(List<Problem>)

// `label_index` is none if the rule has no label, or one whose text is too short for the sieve.
type Field { rule: Rule, matcher: Matcher, label_index: Int? }
  claim @matcher.rule == @rule

spec fn Field.has_label_in(self, labels: [Phrase]) -> Bool {
  some(index) = @label_index else return true
  0 <= index < labels.size and labels[index] == @rule.label_text()
}

spec fn Field.has_places_in(self, label_places: [Places], notice: [u8]) -> Bool {
  some(index) = @label_index else return true
  label_places.get(index) is some(places) and @matcher.has_label_at(places, notice)
}

pub type Extractor {
  fields: List<Field>,
  sieve: Sieve,
  pub readonly list: ListMatcher?,
  pub readonly rules: ProofOnly<List<Rule>>,
}
  claim @fields.size == @rules.size
  claim every i in 0..@fields.size {
    @fields[i].rule == @rules[i] and @fields[i].has_label_in(@sieve.phrases)
  }

pub fn Extractor.new(recipe: Recipe) -> Extractor {
  claim result.rules == recipe.fields and result.list?.rule == recipe.list

  var fields = List<Field>(), labels = List<Phrase>()
  for rule in recipe.fields {
    var label_index: Int? = none
    if Phrase.of(rule.label_text()) is some(label) {
      label_index = labels.size
      labels.push(label)
    }

    fields.push(Field { rule, matcher: Matcher(rule), label_index })
  }

  list = recipe.list.map(rule => ListMatcher(rule))
  Extractor { fields, sieve: Sieve(labels, typical: []), list, rules: proof_only(recipe.fields) }
}

// Makes it faster on notices that resemble this one, and changes no record or reason.
pub fn Extractor.tune(edit self, typical: [u8]) {
  claim @rules == old @rules and @list?.rule == (old @list)?.rule
  claim every notice: List<u8> {
    if @read(notice) returns now and (old self).read(notice) returns was { now == was }
  }

  @sieve = Sieve(@sieve.phrases, typical)
  prove every notice: List<u8> { @sieve.find(notice) == (old @sieve).find(notice) }
}

inline fn Field.find(self, notice: [u8], label_places: [Places]) -> Finding {
  some(index) = @label_index else return @matcher.find(notice)
  @matcher.find_by_label(notice, label_places[index])
}

pub fn Extractor.read(self, notice: [u8]) -> Outcome {
  // A record has every field, and each value is the exact span that a plain search finds, and
  // is in place.
  claim if result is :record(values, _) {
    values.size == @rules.size
      and every i in 0..values.size { is_text_of_value(@rules[i], notice, values[i].bytes) }
  }

  claim if result is :record(..) {
    every i in 1..@rules.size { not come_apart(@rules[i - 1], @rules[i], notice) }
  }

  // It has the items of the plain search's list, all of them and in order.
  claim if result is :record(_, item_values) {
    if @list is some(list) {
      are_texts_of_list(list.rule, notice, item_values)
    } else {
      item_values.is_empty()
    }
  }

  // A notice is only set aside if a plain search has no usable list, or value for some field, or
  // two values come apart, and then a reason is given.
  claim if result is :set_aside(problems) {
    problems.size > 0
      and (@list is some(list) and has_no_usable_list(list.rule, notice)
        or (any i in 0..@rules.size { has_no_usable_value(@rules[i], notice) })
        or any i in 1..@rules.size { come_apart(@rules[i - 1], @rules[i], notice) })
  }

  read_fields(@fields, @list, notice, @sieve.find(notice))
}

// This can't see the sieve, so tuning could only change its answer by changing the places.
inline fn read_fields(
  fields: [Field],
  list: ListMatcher?,
  notice: [u8],
  label_places: [Places],
) -> Outcome {
  proved require every i in 0..fields.size { fields[i].has_places_in(label_places, notice) }

  var values = List<Str>(), problems = List<Problem>()
  var lines = Lines(notice), previous: Span? = none
  values.reserve(fields.size)
  for at, field in fields {
    invariant values.size + problems.size == at
    invariant if problems.is_empty() {
      (every i in 0..at { is_text_of_value(fields[i].rule, notice, values[i].bytes) })
        and every i in 1..at { not come_apart(fields[i - 1].rule, fields[i].rule, notice) }
    } else {
      (any i in 0..at { has_no_usable_value(fields[i].rule, notice) })
        or any i in 1..at { come_apart(fields[i - 1].rule, fields[i].rule, notice) }
    }

    invariant if previous is some(span) {
      at > 0 and is_value(fields[at - 1].rule, notice, span.start, span.end)
    } else {
      at == 0 or not problems.is_empty()
    }

    finding = field.find(notice, label_places)
    match finding {
      :value(span) => if not is_in_place(field.rule, edit lines, span, previous) {
        problems.push(Problem { field: field.rule.name, reason: out_of_place(notice, span.start) })
      } else if notice[span.start..span.end].utf8() is some(value) {
        values.push(value)
      } else {
        problems.push(Problem { field: field.rule.name, reason: not_utf8(notice, span.start) })
      }
      :doubt(doubt) => {
        problems.push(Problem {
          field: field.rule.name,
          reason: explain(doubt, field.matcher.anchors.frame, notice),
        })
      }
    }

    previous = if finding is :value(span) { span } else { none }
  }

  var item_values = List<Str>()
  if list is some(matcher) {
    match read_list(matcher, notice) {
      :values(found) => item_values = found
      :doubtful(reason) => problems.push(Problem { field: list_title, reason })
    }
  }

  if problems.is_empty() { :record(values, item_values) } else { :set_aside(problems) }
}

type ListOutcome = values(List<Str>) | doubtful(reason: Text)

fn read_list(list: ListMatcher, notice: [u8]) -> ListOutcome {
  claim match result {
    :values(values) => are_texts_of_list(list.rule, notice, values)
    :doubtful(_) => has_no_usable_list(list.rule, notice)
  }

  match list.find(notice) {
    :doubt(doubt) => :doubtful(explain(doubt, list.rule.frame, notice))
    :cells(cells) => {
      var values = List<Str>()
      for at, cell in cells {
        invariant are_texts_of(cells[..at], notice, values)

        value = notice[cell.start..cell.end].utf8()
        values.push(value else return :doubtful(not_utf8(notice, cell.start)))
      }

      :values(values)
    }
  }
}

fn out_of_place(notice: [u8], start: Size) -> Text {
  "out of place: {excerpt(notice, start, line_bytes)}"
}

fn not_utf8(notice: [u8], start: Size) -> Text {
  "the value on line {line_number(notice, start)} isn't UTF-8"
}

fn explain(doubt: Doubt, frame: Frame, notice: [u8]) -> Text {
  match doubt {
    :missing_anchor(side) => "missing anchor: {json.quote(frame.anchor(side))}"
    :repeated_label(_, first, second) | :repeated_line(first, second) => {
      "repeated label: {excerpt(notice, first)} and {excerpt(notice, second)}"
    }
    :competing(first, second) => {
      "competing values: {quote_span(notice, first)} and {quote_span(notice, second)}"
    }
    :nothing_fits(near) => "no value fits: {excerpt(notice, near)}"
    :part_of_number(_, separator_at) => "part of a number: {excerpt(notice, separator_at)}"
  }
}

// Quotes the part of a line that's around a position.
fn excerpt(notice: [u8], at: Size, reach: Size = excerpt_bytes) -> Text {
  left = notice[cut_point(notice, at - reach)..at]
  right = notice[at..cut_point(notice, at + reach)]
  start = at - (left.cut_last('\n').1 else left).size
  quote(notice, start, at + right.find_or_end('\n'))
}

fn quote_span(notice: [u8], span: Span) -> Text {
  quote(notice, span.start, min(span.end, cut_point(notice, span.start + 2 * excerpt_bytes)))
}

// Returns the position in the notice that's nearest to `at`, moved back if it's inside a character.
fn cut_point(notice: [u8], at: Int) -> Size {
  if at >= notice.size { notice.size } else { notice[..max(at, 0)].trim_partial_char().size }
}

fn quote(notice: [u8], start: Size, end: Size) -> Text {
  "{json.quote(notice[start..end].utf8_lossy())} on line {line_number(notice, start)}"
}
