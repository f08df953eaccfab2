import ./learner { learn, list_from }
import ./marking { sample_of }

test "the final check rejects a recipe that's wrong in any way" {
  sample = sample_of("a=[n=1]; b=1;")
  rule = learn([sample]).fields[0]
  expect first_wrong_field([rule], sample) == none
  expect first_wrong_field([Rule { ..rule, before: "b=" }], sample) == "n"
  expect first_wrong_field([Rule { ..rule, name: "m" }], sample) == "m"
  expect first_wrong_field([Rule { ..rule, opening: "b" }], sample) == "n"
  expect first_wrong_field([rule, Rule { ..rule, name: "m" }], sample) == "m"
  expect first_wrong_field([rule], sample_of("a=[n=1]; b=[m=1];")) == "m"
}

test "the final check rejects a shared anchor that a sample lacks" {
  sample = sample_of("a=[n=1];||b=[m=1];")
  var recipe = learn([sample])
  recipe.fields[1].shares_anchor = true
  expect first_mismatch(recipe, sample) == :field("m")
}

test "the final check rejects a list that's wrong in any way" {
  text = "a=[item.n=1],[item.n=2]; b=1,2;"
  sample = sample_of(text)
  list = ListRule { ..list_from([text]), after: ";", second_label: none }
  expect reproduces_items(list, sample)
  expect not reproduces_items(none, sample)
  expect not reproduces_items(ListRule { ..list, before: "b=" }, sample)
  expect not reproduces_items(ListRule { ..list, after: "," }, sample)
  expect not reproduces_items(ListRule { ..list, second_label: :after }, sample)
  expect not reproduces_items(list, sample_of(text.replace("n=", "m=")))
}
