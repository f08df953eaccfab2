// Characters that --allow adds to a field or a column, beyond those of its marked values.
import json
import ./characters { with_characters_of }
import ./meaning { brings, is_allowed, is_in_column }
import ./recipe { Column, ListRule, Recipe, Rule, column_prefix }

// With no control characters, it can't give a column a line break.
pub type Printable = Text where it.bytes.all(byte => byte >= ' ' and byte != 0x7f)

// A column's name begins with `item.`, as its marks do.
pub data Allowance { name: Text, characters: Printable }

pub table AllowanceProblem | message: Str {
  no_equals                | "expected NAME=CHARACTERS"
  no_characters            | "there are no characters after the ="
  control_character        | "a control character, such as a tab or a line break, can't be allowed"
  unmarked                 | "no sample marks that name"
}

pub data BadAllowance { name: Text, problem: AllowanceProblem }

pub BadAllowance is Shown {
  fn text(self) -> Text { "--allow {json.quote(@name)}: {@problem.message}" }
}

pub fn Allowance.parse(argument: Str) -> Allowance {
  (name, rest) = argument.cut('=')
  text = rest else fail BadAllowance { name, problem: :no_equals }
  if text.is_empty() { fail BadAllowance { name, problem: :no_characters } }
  characters = Printable.of(text) else fail BadAllowance { name, problem: :control_character }
  Allowance { name, characters }
}

// Whether an allowance for this very name brings the byte.
spec fn is_added(allowances: [Allowance], name: [u8], byte: u8) -> Bool {
  any allowance in allowances {
    allowance.name.bytes == name and brings(allowance.characters.bytes, byte)
  }
}

spec fn is_widened_field(wide: Rule, rule: Rule, allowances: [Allowance]) -> Bool {
  wide == Rule { ..rule, classes: wide.classes, symbols: wide.symbols } and every byte: u8 {
    is_allowed(wide, byte)
      == (is_allowed(rule, byte) or is_added(allowances, rule.name.bytes, byte))
  }
}

spec fn is_widened_column(wide: Column, column: Column, allowances: [Allowance]) -> Bool {
  name = "item.".bytes + column.name.bytes
  wide == Column { ..column, classes: wide.classes, symbols: wide.symbols } and every byte: u8 {
    is_in_column(wide, byte) == (is_in_column(column, byte) or is_added(allowances, name, byte))
  }
}

spec fn is_widened_list(wide: ListRule, list: ListRule, allowances: [Allowance]) -> Bool {
  wide == ListRule { ..list, columns: wide.columns }
    and wide.columns.size == list.columns.size
    and every i in 0..list.columns.size {
      is_widened_column(wide.columns[i], list.columns[i], allowances)
    }
}

// Whether each field and column has gained just what was allowed for it, and all else is the same.
pub spec fn is_widened(wide: Recipe, recipe: Recipe, allowances: [Allowance]) -> Bool {
  wide.fields.size == recipe.fields.size
    and (every i in 0..recipe.fields.size {
      is_widened_field(wide.fields[i], recipe.fields[i], allowances)
    })
    and match recipe.list {
      some(list) => wide.list is some(wide_list) and is_widened_list(wide_list, list, allowances)
      none => wide.list is none
    }
}

pub fn widen(recipe: Recipe, allowances: [Allowance]) -> Recipe {
  claim is_widened(result, recipe, allowances)
  claim if allowances.is_empty() { result == recipe }

  if allowances.is_empty() { return recipe }
  Recipe {
    fields: recipe.fields.map(rule => widen_field(rule, allowances)),
    list: recipe.list.map(list => {
      // allow(slow-guard): the columns' names are compared just once in a run.
      ListRule { ..list, columns: list.columns.map(column => widen_column(column, allowances)) }
    }),
  }
}

fn widen_field(rule: Rule, allowances: [Allowance]) -> Rule {
  claim is_widened_field(result, rule, allowances)

  added = allowed_for(rule.name, allowances)
  (classes, symbols) = with_characters_of(added, rule.classes, rule.symbols)
  Rule { ..rule, classes, symbols }
}

fn widen_column(column: Column, allowances: [Allowance]) -> Column {
  claim is_widened_column(result, column, allowances)

  added = allowed_for("{column_prefix}{column.name}", allowances)
  (classes, symbols) = with_characters_of(added, column.classes, column.symbols)
  Column { ..column, classes, symbols }
}

fn allowed_for(name: Str, allowances: [Allowance]) -> Text {
  claim every byte: u8 {
    brings(result.bytes, byte) == is_added(allowances, name.bytes, byte)
  }

  var characters = ""
  for allowance in allowances {
    if allowance.name == name { characters.add(allowance.characters) }
  }

  characters
}
