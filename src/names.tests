fn centers() -> Names {
  var names = Names()
  for name in [
    "Sault Ste Marie", "Salem Heights", "Salem", "Portland, OR", "Portland, ME", "Cañon City",
  ] {
    expect names.add(name)
  }

  names
}

test "a name is listed once, whatever its case" {
  var names = centers()
  expect not names.add("SALEM")
  expect names.all == centers().all
  expect names.find(" salem ") == "Salem" and names.find("sale") is none
}

test "a whole name is taken even if it's part of another" {
  expect centers().interpret("salem") == :certain("Salem")
}

test "words that only one name has are taken, in any order and case, with or without accents" {
  expect centers().interpret(each("port me", "ME PORT", "land, m")) == :certain("Portland, ME")
  expect centers().interpret(each("canon", "CAÑ")) == :certain("Cañon City")
}

test "several matches are offered, best first" {
  expect centers().interpret("sale") == :one_of(["Salem", "Salem Heights", "Sault Ste Marie"])
  expect centers().interpret("Portland") == :one_of(["Portland, OR", "Portland, ME"])
}

test "a lone match of scattered letters is only offered" {
  expect centers().interpret("slmhts") == :one_of(["Salem Heights"])
}

test "a name that nothing matches is unknown" {
  expect centers().interpret("boston") == :unknown
  expect Names().interpret("a") == :unknown
}

type Letter = a | b | c

fn spell(letters: [Letter]) -> Text { letters.map(letter => letter.name).join("") }

test "a part that's in two names is never taken for one of them" (
  part: List<Letter>,
  before: List<Letter>,
  after: List<Letter>,
) {
  var names = Names()
  typed = "a{spell(part)}"
  expect names.add("X{spell(before)}{typed}") and names.add("{typed.upper_ascii()}{spell(after)}y")
  expect names.interpret(typed) is :one_of(offered) and offered.sorted() == names.all.sorted()
}
