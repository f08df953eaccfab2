import ./extractor { Extractor }
import ./learner { learn, list_from }
import ./marking { lines, sample_of, samples_of }

test "each of a list's anchors reaches past the words that are between its items" {
  list = list_from(["Hi|Items|-|Item [item.n=1] each|Item [item.n=2] each||Total|Bye"])
  expect list.frame.before == "\nItems\n-\nItem " and list.frame.after == " each\n\nTotal\n"
}

test "letters in the markup between items don't take a word from an anchor" {
  expect list_from(["Items:[item.n=1]<br Total>[item.n=2]||Total|Bye"]).frame.after == "\n\nTotal\n"
}

test "part of a word isn't an anchor's own word" {
  texts = ["Items:|[item.n=1]|[item.n=2]|Total", "Items:|[item.n=3]|Thanks"]
  samples = samples_of(texts)
  expect learn(samples).list is some(list)
    and list.frame.after == "\nT"
    and not has_own_word(list, :after, samples)
}

test "wherever a blank line is put, an order is whole or set aside" {
  (prefix, suffix) = each(("", ""), ("Item ", " each"), ("<p>", "</p>"))
  above = each("", "|Goods||{prefix}?")  // The second makes the list's end its label.
  recipe = learn(["a", "b"].map(name => {
    items = "{prefix}[item.n=1]{suffix}|{prefix}[item.n=2]{suffix}"
    sample_of("{above}{name}|Goods||{items}||Total|")
  }))

  var rows = ["4", "5", "6"].map(n => "{prefix}{n}{suffix}")
  blank_at = each(0..=4)
  if blank_at <= rows.size { rows.insert(blank_at, "") }
  notice = lines("c|Goods||{rows.join("|")}||Total|")
  match Extractor(recipe).read(notice) {
    :record(_, found) => expect found == ["4", "5", "6"]
    :set_aside(_) => expect rows.has("")
  }
}
