// The learn command, which turns a folder of samples into a recipe file.
import io
import json
import unicode
import ./allowance { Allowance }
import ./learner
import ./recipe { CharClass, Frame, ListRule, Recipe, Side, column_prefix, list_title }
import ./sample { Sample }
import ./warnings { warnings_about }

pub type OutputProblem = among_samples | not_a_recipe

// Returns a summary for the person to check.
pub fn run(samples_folder: Path, recipe_file: Path, allowances: [Allowance]) -> Text {
  // Only a recipe that the learner has just accepted is saved, and nothing else is written.
  claim before save(saved, _) { learner.learn returned saved }
  claim never uses files except [files.read, save]

  if io.is_within(recipe_file, samples_folder) { fail OutputProblem.among_samples }

  // Hidden files are left out, since editors and file browsers drop their own there.
  names = io.list_names(samples_folder).filter(name => not name.starts_with("."))
  samples = names.map(name => Sample.parse(name, io.read_text("{samples_folder}/{name}")))
  recipe = learner.learn(samples, allowances)
  if not is_replaceable(recipe_file) { fail OutputProblem.not_a_recipe }
  save(recipe, recipe_file)
  summary(recipe, samples)
}

// Only an old recipe may be lost. A link to nothing could lead among the samples, so it's refused.
fn is_replaceable(file: Path) -> Bool {
  found = io.stat(file) else return not io.exists(file)
  if found.kind is not :file or found.size == 0 { return true }
  _ = Recipe.from_json(io.read(file)) catch json.Error(_) { return false }
  true
}

fn save(recipe: Recipe, file: Path) {
  // The file gives extract this very recipe.
  claim before io.save(_, saved, _) { Recipe.from_json(saved) returns loaded and loaded == recipe }

  text = recipe.to_json()
  reads_back = (Recipe.from_json(text) == recipe) catch _ { false }
  if not reads_back { panic("a recipe reads back as it was written") }
  io.save(file, text)
}

fn summary(recipe: Recipe, samples: [Sample]) -> Text {
  var rows: List<List<Text>> = [["field", "before", "after", "characters"]]
  for rule in recipe.fields {
    rows.push(anchored_row(rule.name, rule.frame(), characters_cell(rule.classes, rule.symbols)))
  }

  if recipe.list is some(list) { rows.append(list_rows(list)) }

  field_count = recipe.fields.size + (recipe.list?.columns.size else 0)
  var text = unicode.format_table(rows, [])
  text.add("\nLearned {field_count.with_noun("field", "fields")} ")
  text.add("from {samples.size.with_noun("sample", "samples")}. ")
  text.add("An anchor with a * is a label, which has to occur just once.")
  for rule in recipe.fields {
    if rule.opening is some(opening) {
      text.add("\nThe line of {rule.name} has to begin with {json.quote(opening)}.")
    }
  }

  for warning in warnings_about(recipe, samples) { text.add("\n{warning}") }
  text
}

fn anchored_row(title: Str, frame: Frame, characters: Str) -> List<Text> {
  [title, anchor_cell(frame, :before), anchor_cell(frame, :after), characters]
}

fn list_rows(list: ListRule) -> List<List<Text>> {
  var rows: List<List<Text>> = [anchored_row(list_title, list.frame, "items")]
  var before = json.quote(list.columns[list.columns.size - 1].gap)
  for column in list.columns {
    after = json.quote(column.gap)
    characters = characters_cell(column.classes, column.symbols)
    rows.push(["{column_prefix}{column.name}", before, after, characters])
    before = after
  }

  rows
}

fn anchor_cell(frame: Frame, side: Side) -> Text {
  anchor = frame.anchor(side)
  edge = if side is :before { "the start" } else { "the end" }
  var cell: Text = if anchor.is_empty() { edge } else { json.quote(anchor) }
  if side is :before and frame.padded { cell.add(" padded") }
  if frame.is_label(side) { cell.add(" *") }
  cell
}

fn characters_cell(classes: [CharClass], symbols: Str) -> Text {
  var parts = classes.map(class => "{class.name}")
  if not symbols.is_empty() { parts.push(json.quote(symbols)) }
  parts.join(" ")
}
