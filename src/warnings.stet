// What the person should check in a recipe, though it reproduces every sample.
import ./examples { example_of, has_word_in_all }
import ./own_words { has_own_word }
import ./recipe { Recipe, Rule, Side, list_title }
import ./sample { Sample }

// The recipe has to have been learned from these samples.
pub fn warnings_about(recipe: Recipe, samples: [Sample]) -> List<Text> {
  var warnings = List<Text>()
  for rule in recipe.fields {
    if not label_has_word(rule, samples) { warnings.push(label_warning(rule.name, rule.label)) }
  }

  if recipe.list is some(list) {
    if not Side.all.all(side => has_own_word(list, side, samples)) {
      warnings.push("Check {list_title}: an anchor has no word of its own, so items may be missed.")
    } else if list.frame.label is none {
      warnings.push(label_warning(list_title, none))
    }
  }

  warnings
}

fn label_has_word(rule: Rule, samples: [Sample]) -> Bool {
  side = rule.label else return false
  has_word_in_all(rule.anchor(side), side, samples.map(sample => example_of(sample, rule.name)))
}

fn label_warning(title: Str, label: Side?) -> Text {
  weakness = if label is none { "it has no label" } else { "its label has no word" }
  "Check {title}: {weakness}, so a change of layout may go unnoticed."
}
