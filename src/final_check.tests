import ./learner { learn, list_from }
import ./marking { sample_of }
import ./recipe { Frame }

test "the final check rejects a recipe that's wrong in any way" {
  sample = sample_of("a=[n=1]; b=1;")
  rule = learn([sample]).fields[0]
  expect first_wrong_field([rule], sample) == none
  expect first_wrong_field([Rule { ..rule, before: "b=" }], sample) == "n"
  expect first_wrong_field([Rule { ..rule, name: "m" }], sample) == "m"
  expect first_wrong_field([Rule { ..rule, opening: "b" }], sample) == "n"
  expect first_wrong_field([rule, Rule { ..rule, name: "m" }], sample) == "m"
  expect first_wrong_field([rule], sample_of("a=[n=1]; b=[m=1];")) == "m"
}

test "the final check rejects a shared anchor that a sample lacks" {
  sample = sample_of("a=[n=1];||b=[m=1];")
  var recipe = learn([sample])
  recipe.fields[1].shares_anchor = true
  expect first_mismatch(recipe, sample) == :field("m")
}

test "the final check rejects a list that's wrong in any way" {
  text = "a=[item.n=1],[item.n=2]; b=1,2;"
  sample = sample_of(text)
  learned = list_from([text])
  frame = Frame { ..learned.frame, after: ";", second_label: none }
  list = ListRule { ..learned, frame }
  expect reproduces_items(list, sample)
  expect not reproduces_items(none, sample)
  expect not reproduces_items(list, sample_of(text.replace("n=", "m=")))

  wrong = each(
    Frame { ..frame, before: "b=" },
    Frame { ..frame, after: "," },
    Frame { ..frame, second_label: :after },
  )
  expect not reproduces_items(ListRule { ..list, frame: wrong }, sample)
}
