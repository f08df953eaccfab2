// Characters that --allow adds to a field or a column, beyond those of its marked values.
import json
import ./characters { with_characters_of }
import ./recipe { Column, ListRule, Recipe, Rule, column_prefix }

// With no control characters, it can't give a column a line break.
pub type Printable = Text where it.bytes.all(byte => byte >= ' ' and byte != 0x7f)

// A column's name begins with `item.`, as its marks do.
pub data Allowance { name: Text, characters: Printable }

pub table AllowanceProblem | message: Str {
  no_equals                | "expected NAME=CHARACTERS"
  no_characters            | "there are no characters after the ="
  control_character        | "a control character, such as a tab or a line break, can't be allowed"
  unmarked                 | "no sample marks that name"
}

pub data BadAllowance { name: Text, problem: AllowanceProblem }

pub BadAllowance is Shown {
  fn text(self) -> Text { "--allow {json.quote(@name)}: {@problem.message}" }
}

pub fn Allowance.parse(argument: Str) -> Allowance {
  (name, rest) = argument.cut('=')
  text = rest else fail BadAllowance { name, problem: :no_equals }
  if text.is_empty() { fail BadAllowance { name, problem: :no_characters } }
  characters = Printable.of(text) else fail BadAllowance { name, problem: :control_character }
  Allowance { name, characters }
}

pub fn widen(recipe: Recipe, allowances: [Allowance]) -> Recipe {
  Recipe {
    fields: recipe.fields.map(rule => widen_field(rule, allowances)),
    list: recipe.list.map(list => {
      ListRule { ..list, columns: list.columns.map(column => widen_column(column, allowances)) }
    }),
  }
}

fn widen_field(rule: Rule, allowances: [Allowance]) -> Rule {
  added = allowed_for(rule.name, allowances)
  (classes, symbols) = with_characters_of(added, rule.classes, rule.symbols)
  Rule { ..rule, classes, symbols }
}

fn widen_column(column: Column, allowances: [Allowance]) -> Column {
  added = allowed_for("{column_prefix}{column.name}", allowances)
  (classes, symbols) = with_characters_of(added, column.classes, column.symbols)
  Column { ..column, classes, symbols }
}

fn allowed_for(name: Str, allowances: [Allowance]) -> Text {
  var characters = ""
  for allowance in allowances {
    if allowance.name == name { characters.add(allowance.characters) }
  }

  characters
}
