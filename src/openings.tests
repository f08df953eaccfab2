import ./learner { learn_from }

// Returns the opening of the field n.
fn opening_from(texts: [Str]) -> Text? {
  (learn_from(texts).fields.first_where(rule => rule.name == "n") else panic("n is marked")).opening
}

test "an opening ends with its last whole word, or its third" {
  expect opening_from(["Hi|Sum for Ann: [n=5];", "Hi|Sum for Bob: [n=5];"]) == "Sum for"
  expect opening_from(["Sum for Ann: [n=5];", "Sum for Anna: [n=5];"]) == "Sum for"
  expect opening_from(["  - Sum, (net) a: [n=5];", "  - Sum, (net) b: [n=5];"]) == "  - Sum, (net"
  expect opening_from(["One two three four five six: [n=5];"]) == "One two three"
  expect opening_from(["合計金額です：[n=5];"]) == "合計金"
  expect opening_from(["총 결제금액 김철수: [n=5];", "총 결제금액 김영희: [n=5];"]) == "총 결제금액"
  expect opening_from(["Paye\u{301} le\u{301} a: [n=5];", "Paye\u{301} le a: [n=5];"])
    == "Paye\u{301}"
}

test "an opening stops before a digit or a marked value" {
  expect opening_from(["Sum at {each("2", "٢")} per cent: [n=5];"]) == "Sum at"
  expect opening_from(["Ref7 is: [n=5];"]) == "Ref"
  expect opening_from(["Sum [to=Ann] is: [n=5];"]) == "Sum"
  expect opening_from(["Goods:|Item [item.a=x]|Item [item.a=y]; sum [n=5];"]) == "Item"
  expect opening_from(["To: [to=Ann|Leeds] pays [n=5];"]) == none
}

test "markup has no words for an opening" {
  expect opening_from(["<p>Sum&nbsp;due</p><p>a: [n=5];", "<p>Sum&nbsp;due</p><p>b: [n=5];"])
    == "<p>Sum&nbsp;due"
  expect opening_from(["<td class>a: [n=5];", "<td class>b: [n=5];"]) == none
  expect opening_from(["<td|class a>: [n=5];", "<td|class b>: [n=5];"]) == none
  expect opening_from(["<Sum a: [n=5];", "<Sum b>: [n=5];"]) == none
}

test "there's no opening without a whole word, or if the anchor includes the first" {
  expect opening_from(["Ann: [n=5];", "Anna: [n=5];"]) == none
  expect opening_from(["Sum|[n=5];"]) == none
  expect opening_from(["Hi|Sum due: [n=5];"]) == none
  expect opening_from(["** Sum now due: [n=5];"]) == none
  expect opening_from(["Sum   [n=5];", "Sum [n=5];"]) == none
  expect opening_from(["Sum 1 Sum: [n=5];"]) == "Sum"
}
