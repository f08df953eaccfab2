// Learns the shape of a list's items: their columns, and the text that follows each.
import json
import ./characters { characters_of }
import ./numbers { is_in_number }
import ./recipe { Column, Columns, FieldName, Gap, column_prefix }
import ./sample { Sample }
import ./text_file { line_number }

pub data Location { file: Text, line: Int }

pub Location is Shown {
  fn text(self) -> Text { "{@file}: line {@line}" }
}

fn location(sample: Sample, at: Size) -> Location {
  Location { file: sample.file, line: line_number(sample.notice, at) }
}

pub type BadItems =
  | no_item(file: Text)
  | no_second_item
  | other_columns(at: Location, names: List<FieldName>, model: Location)
  | no_gap(at: Location, column: Text)
  | other_gap(at: Location, column: Text, gap: Text, model: Location)

pub BadItems is Shown {
  fn text(self) -> Text {
    match self {
      :no_item(file) => "{file}: no item is marked here, though one is in another sample"
      :no_second_item => "no sample has two items, so none shows the text from one to the next"
      :other_columns(at, names, model) => "{at}: each item needs the columns of the first "
        + "({model}), in the same order: {names.map(name => "{column_prefix}{name}").join(", ")}"
      :no_gap(at, column) =>
        "{at}: there's no text between {column_prefix}{column} and the next value"
      :other_gap(at, column, gap, model) => "{at}: the text after {column_prefix}{column} differs "
        + "from {json.quote(gap)} ({model}). Mark every item, and all of each value"
    }
  }
}

// Returns none if no sample has an item.
pub fn learn_columns(samples: [Sample]) -> Columns? {
  if samples.all(sample => sample.item_marks.is_empty()) { return none }
  if samples.first_where(sample => sample.item_marks.is_empty()) is some(bare) {
    fail BadItems.no_item(bare.file)
  }

  names = column_names(samples)
  List.filled_by(names.size, position => learn_column(samples, names, position))
}

// The first item sets the columns, and all the others have to have the same.
fn column_names(samples: [Sample]) -> List<FieldName> {
  var names = List<FieldName>()
  for mark in samples[0].item_marks {
    if names.has(mark.name) { break }
    names.push(mark.name)
  }

  for sample in samples {
    for item in sample.item_marks.chunks(names.size) {
      if item.map(mark => mark.name) == names { continue }
      model = location(samples[0], samples[0].item_marks[0].span.start)
      fail BadItems.other_columns(location(sample, item[0].span.start), names, model)
    }
  }

  names
}

// The text between two marked values.
data Between { sample: read Sample, from: Size, to: Size }

fn Between.location(self) -> Location { location(@sample, @from) }

// Returns none if the values touch.
fn Between.gap(self) -> Gap? {
  var text = ""
  for c in @sample.notice[@from..@to].chars {
    if c != ' ' or not text.ends_with(" ") { text.push_char(c) }
  }

  Gap.of(text)
}

fn learn_column(samples: [Sample], names: [FieldName], position: Size) -> Column {
  var values = List<Str>(), betweens = List<Between>()
  for sample in samples {
    for i in position..sample.item_marks.size by names.size {
      span = sample.item_marks[i].span
      values.push(sample.notice[span.start..span.end])
      if sample.item_marks.get(i + 1) is some(next) {
        betweens.push(Between { sample, from: span.end, to: next.span.start })
      }
    }
  }

  (classes, symbols) = characters_of(values)
  Column {
    name: names[position],
    classes,
    symbols,
    gap: shared_gap(names[position], betweens),
    may_split_number: betweens.any(each => is_in_number(each.sample.notice, each.from, each.to)),
  }
}

fn shared_gap(column: Str, betweens: [Between]) -> Gap {
  model = betweens.first() else fail BadItems.no_second_item
  gap = model.gap() else fail BadItems.no_gap(model.location(), column)
  for each in betweens {
    other = each.gap() else fail BadItems.no_gap(each.location(), column)
    if other != gap {
      fail BadItems.other_gap(each.location(), column, gap, model.location())
    }
  }

  gap
}
