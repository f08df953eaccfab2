// The learn command, which turns a folder of samples into a recipe file.
import io
import json
import unicode
import ./learner
import ./recipe { Recipe, Rule, Side }
import ./sample { Sample }

pub type OutputProblem = among_samples | not_a_recipe

// Returns a summary for the person to check.
pub fn run(samples_folder: Path, recipe_file: Path) -> Text {
  // Only a recipe that the learner has just accepted is saved, and nothing else is written.
  claim before save(saved, _) { learner.learn returned saved }
  claim never uses files except [files.read, save]

  if io.is_within(recipe_file, samples_folder) { fail OutputProblem.among_samples }

  // Hidden files are left out, since editors and file browsers drop their own there.
  names = io.list_names(samples_folder).filter(name => not name.starts_with("."))
  samples = names.map(name => Sample.parse(name, io.read_text("{samples_folder}/{name}")))
  recipe = learner.learn(samples)
  if not is_replaceable(recipe_file) { fail OutputProblem.not_a_recipe }
  save(recipe, recipe_file)
  summary(recipe, samples)
}

// Only an old recipe may be lost. A link to nothing could lead among the samples, so it's refused.
fn is_replaceable(file: Path) -> Bool {
  found = io.stat(file) else return not io.exists(file)
  if found.kind is not :file or found.size == 0 { return true }
  _ = Recipe.from_json(io.read(file)) catch json.Error(_) { return false }
  true
}

fn save(recipe: Recipe, file: Path) {
  // The file gives extract this very recipe.
  claim before io.save(_, saved, _) { Recipe.from_json(saved) returns loaded and loaded == recipe }

  text = recipe.to_json()
  reads_back = (Recipe.from_json(text) == recipe) catch _ { false }
  if not reads_back { panic("a recipe reads back as it was written") }
  io.save(file, text)
}

fn summary(recipe: Recipe, samples: [Sample]) -> Text {
  header: List<Text> = ["field", "before", "after", "characters"]
  rows = [header] + recipe.fields.map(rule => {
    row: List<Text> = [rule.name, anchor_cell(rule, :before), anchor_cell(rule, :after)]
    row + [characters_cell(rule)]
  })

  var text = unicode.format_table(rows, [])
  text.add("\nLearned {recipe.fields.size.with_noun("field", "fields")} ")
  text.add("from {samples.size.with_noun("sample", "samples")}. ")
  text.add("An anchor with a * is a label, which has to occur just once.")
  for rule in recipe.fields {
    if learner.label_has_word(rule, samples) { continue }
    weakness = if rule.label is none { "it has no label" } else { "its label has no word" }
    text.add("\nCheck {rule.name}: {weakness}, so a change of layout may go unnoticed.")
  }

  text
}

fn anchor_cell(rule: Rule, side: Side) -> Text {
  anchor = rule.anchor(side)
  edge = if side is :before { "the start" } else { "the end" }
  var cell: Text = if anchor.is_empty() { edge } else { json.quote(anchor) }
  if side is :before and rule.padded { cell.add(" padded") }
  if rule.label == side { cell.add(" *") }
  cell
}

fn characters_cell(rule: Rule) -> Text {
  var parts = rule.classes.map(class => "{class.name}")
  if not rule.symbols.is_empty() { parts.push(json.quote(rule.symbols)) }
  parts.join(" ")
}
