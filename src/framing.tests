import ./learner { extracted, learn_from, list_from }

// Returns the first field's anchors and label.
fn anchors_from(texts: [Str]) -> (Text, Text, Side?) {
  rule = learn_from(texts).fields[0]
  (rule.before, rule.after, rule.label)
}

test "a label grows until it's unique in every sample" {
  expect anchors_from([".|Ship to|Name: [to=Ann]|", ".|Bill to|Name: Cy|Ship to|Name: [to=Bob]|"])
    == ("\nShip to\nName: ", "\n", :before)
}

test "a label grows if its text opens another line of a sample" {
  expect anchors_from(["Name: Cy|Ship to|Name: [to=Bob]|"]) == ("\nShip to\nName: ", "\n", :before)
}

test "the other anchor grows until the value has one end" {
  expect anchors_from(["To:|[address=1 High St|Leeds]|Phone|Fax|"])
    == ("To:\n", "\nPhone\n", :before)
}

test "words after a value are its label if there are none before it" {
  expect anchors_from(["Ann|[n=2] items|", "Bob|[n=13] items|"]) == ("\n", " items\n", :after)
}

test "words after a value are preferred to markup before it" {
  expect anchors_from(["Ann<b>[n=2]</b> items", "Bob<b>[n=13]</b> items"])
    == ("<b>", "</b> items", :after)
}

test "part of a word is a last resort" {
  expect anchors_from(["Ann|[n=2] items|", "Jan|[n=13] items|"]) == ("\n", " items\n", :after)
  expect anchors_from(["xID[n=2].", "yID[n=3]."]) == ("ID", ".", :before)
}

test "punctuation is the label if there are no words" {
  expect anchors_from(["Ann @ [n=2]|", "Bob @ [n=3]|"]) == (" @ ", "\n", :before)
}

test "a pair of anchors can be unique when neither is" {
  expect anchors_from(["Ann;[n=2];x;y", "Bob;[n=13];z;w"]) == (";", ";", none)
}

test "a value may be at the notice's edge" {
  expect anchors_from(["[n=12]", "[n=3]"]) == ("", "", :before)
}

test "an anchor never includes another marked value" {
  recipe = learn_from(["Pay [currency=EUR] [total=5].", "Pay [currency=EUR] [total=6]."])
  expect recipe.fields[1].before == " "
}

// Returns the first field's anchor before its value, and whether that's padded.
fn padding_from(texts: [Str]) -> (Text, Bool) {
  rule = learn_from(texts).fields[0]
  (rule.before, rule.padded)
}

test "spaces are padding if every sample has some, after shared text, and not equally many" {
  expect padding_from(["Sum   [n=1];", "Sum [n=123];"]) == ("Sum ", true)
  expect padding_from(["Sum  [n=1];", "Sum  [n=123];"]) == ("Sum  ", false)
  expect padding_from(["Ann   [n=1];", "Bob  [n=12];"]) == ("  ", false)
  expect padding_from(["   [n=1];", "  [n=12];"]) == ("  ", false)
  expect learn_from(["Sum: [n=1];", "Sum:[n=12];"]) fails :no_fixed_text("n", :before)
}

test "spaces aren't padding if that wouldn't reproduce the samples" {
  expect padding_from(["Sum  [n=1];Sum 5;", "Sum   [n=2];"]) == ("  ", false)
}

test "a side may only split a number if a sample does so there" {
  expect learn_from(["Ann [n=3].a", "Bob [n=4].b"]).fields[0].may_split_number == []
  expect learn_from(["Ann [n=3].a", "B2 [n=4].b"]).fields[0].may_split_number == [:before]

  recipe = learn_from(["Ann [n=3].a", "Bob [n=4].50"])
  expect extracted(recipe, "Cy 200.50") == "200"
  expect extracted(recipe, "Cy 1 200.50") == none
}

test "the anchors of a list and of a field never include each other's values" {
  recipe = learn_from(["No [id=7]: [item.a=1],[item.a=2]; [sum=3] in all"])
  expect recipe.fields[0].after == ": " and recipe.fields[1].before == "; "
  expect recipe.list is some(list) and list.frame.before == ": " and list.frame.after == "; "
}

test "a list has padding and exemptions as a value does" {
  padded = list_from(["Items:|   [item.n=2]|  [item.n=10]|End", "Items:|  [item.n=12]|End"]).frame
  expect padded.before == "Items:\n " and padded.padded
  expect list_from(["Ann [item.n=1];[item.n=2].a", "Bob [item.n=4].5"]).frame.may_split_number
    == [:after]
}

test "a list's other anchor is a label just if it has its own word, and occurs once in each sample" {
  tail = each("", "x|End|", "> End|")
  list = list_from(["Items:|[item.n=1]|[item.n=2]|End|", "Items:|[item.n=3]|End|{tail}"])
  expect list.frame.label == :before and list.frame.after == "\nEnd\n"
  expect list.frame.second_label == if tail == "" { :after } else { none }
  expect list_from(["Items:|[item.n=1] kg|[item.n=2] kg;"]).frame.second_label == none
}
