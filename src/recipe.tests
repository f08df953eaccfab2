const total = `{"name":"total","before":"Total: ","after":"\n","label":"before","classes":["digits"],"symbols":"."}`

fn read_fields(fields: Str) -> Recipe { Recipe.from_json("\{\"fields\":[{fields}]}") }

test "a recipe reads back as it was saved" (rule: Rule) {
  recipe = Recipe { fields: [rule] }
  expect Recipe.from_json(recipe.to_json()) == recipe
}

test "a rule allows its classes and its symbols, and nothing else" {
  rule = read_fields(total).fields[0]
  allowed = List.filled_by(256, byte => u8(byte)).filter(byte => rule.allows(byte))
  expect allowed == ".0123456789".bytes
}

test "a damaged recipe is refused" {
  expect read_fields("") fails json.Error { .. }
  expect read_fields("{total},{total}") fails json.Error { .. }
  expect read_fields(total.replace("label", "lable")) fails json.Error { .. }
  expect read_fields(total.replace("total", "source file")) fails json.Error { .. }
  expect read_fields(total.replace(`"."`, `"a"`)) fails json.Error { .. }
  expect read_fields(total.replace(`"Total: "`, `"Total:","padded":true`)) fails json.Error { .. }
}

const quantity = `{"name":"qty","classes":["digits"],"symbols":"","gap":"; "}`

fn read_columns(columns: Str) -> Recipe {
  Recipe.from_json(`{"fields":[],"list":{"before":"(","after":")","columns":[` + columns + "]}}")
}

test "a list needs no ordinary field, and a damaged one is refused" {
  recipe = read_columns(quantity)
  expect Recipe.from_json(recipe.to_json()) == recipe
  expect read_columns("") fails json.Error { .. }
  expect read_columns("{quantity},{quantity}") fails json.Error { .. }
  expect read_columns(quantity.replace("; ", each("", ";  "))) fails json.Error { .. }
  expect read_columns(quantity.replace(`""`, each(`"\n"`, `"\r"`))) fails json.Error { .. }
}

test "a recipe with no list is saved with no mention of one" {
  expect not read_fields(total).to_json().contains("list")
}

test "a list reads back as it was saved" (frame: Frame, column: Column) {
  recipe = Recipe { fields: [], list: ListRule { frame, columns: [column] } }
  expect Recipe.from_json(recipe.to_json()) == recipe
}

const whole_list = `{"fields":[],"list":{"before":"Items: ","after":".","label":"after",`
  + `"second_label":"before","padded":true,"may_split_number":["after"],"columns":[{"name":"qty",`
  + `"classes":["digits"],"symbols":"","gap":"; ","may_split_number":false}]}}`

test "a list's frame is saved as members of the list, before its columns" {
  recipe = Recipe.from_json(whole_list)
  expect recipe.list?.frame == Frame {
    before: "Items: ",
    after: ".",
    label: :after,
    second_label: :before,
    padded: true,
    may_split_number: [:after],
  }

  expect json.encode(recipe) == whole_list
}

test "a list whose padded anchor has no space is refused" {
  expect Recipe.from_json(whole_list.replace("Items: ", "Items:")) fails json.Error {
    path: "list",
    ..,
  }
}
