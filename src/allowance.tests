import ./learner { learn }
import ./sample { Sample }

test "the name ends at the first =, and each other character stands for itself" {
  expect Allowance.parse(`item.name==a-c\n é`)
    == Allowance { name: "item.name", characters: `=a-c\n é` }
}

test "an allowance needs an = and some characters" {
  expect Allowance.parse("name") fails BadAllowance { name: "name", problem: :no_equals }
  expect Allowance.parse("") fails BadAllowance { name: "", problem: :no_equals }
  expect Allowance.parse("name=") fails BadAllowance { name: "name", problem: :no_characters }
}

test "just the ASCII control characters are refused" {
  for code in 0..256 {
    characters = "&{Char(u8(code))}"
    if code < 32 or code == 127 {
      expect Allowance.parse("n={characters}") fails BadAllowance {
        problem: :control_character,
        ..,
      }
    } else {
      expect Allowance.parse("n={characters}").characters == characters
    }
  }
}

const names: List<Text> = ["n", "nn", "item.n", "item.nn"]

// Learns from one sample, in which each of `names` has this value.
fn learned_from(values: [Text]) -> Recipe {
  marks = List.filled_by(names.size, i => "\{\{{names[i]}={values[i]}}}")
  item = "{marks[2]}\t{marks[3]}\n"
  learn([Sample.parse("s", "A\t{marks[0]}\nB\t{marks[1]}\nItems\n{item}{item}End\n")])
}

test "a character adds what it would in a marked value, and to no other field or column" {
  at = each(0..4)
  var values: List<Text> = ["1", "A-1", "1.5", "a b"]
  recipe = learned_from(values)
  value = copy values[at]
  for code in 32..256 {
    if code == 127 { continue }
    c = Char(u8(code))
    values[at] = "{value}{c}{value}"
    expect widen(recipe, [Allowance.parse("{names[at]}={c}")]) == learned_from(values)
  }
}

test "a character that's already allowed changes nothing" {
  recipe = learned_from(["1", "A-1", "1.5", "a b"])
  expect widen(recipe, ["n=7", "nn=-Z", "item.nn=zÉ "].map(each => Allowance.parse(each))) == recipe
}

test "allowances add up, in any order" (picks: List<(u8, u8)>) {
  allowances = picks.map(((name, code)) => {
    Allowance.parse("{names[name % names.size]}={Char(32 + code % 95)}")
  })

  recipe = learned_from(["1", "A-1", "1.5", "a b"])
  var one_by_one = recipe
  for allowance in reverse allowances { one_by_one = widen(one_by_one, [allowance]) }
  expect widen(recipe, allowances) == one_by_one
}
