fn names_of(listed: [Str]) -> Names {
  var names = Names()
  for name in listed { expect names.add(name) }
  names
}

fn centers() -> Names {
  names_of([
    "Sault Ste Marie", "Salem Heights", "Salem", "Portland, OR", "Portland, ME", "Cañon City",
  ])
}

test "a name is listed once, whatever its case" {
  var names = centers()
  expect not names.add("SALEM")
  expect names.all == centers().all
  expect names.find(" salem ") == "Salem" and names.find("sale") is none
}

test "a whole name is taken even if it's part of another" {
  expect centers().interpret("salem") == :certain("Salem")
}

test "words that only one name has are taken, in any order and case, with or without accents" {
  expect centers().interpret(each("port me", "ME PORT", "land, m")) == :certain("Portland, ME")
  expect centers().interpret(each("canon", "CAÑ")) == :certain("Cañon City")
}

test "several matches are offered, best first" {
  expect centers().interpret("sale") == :one_of(["Salem", "Salem Heights", "Sault Ste Marie"])
  expect centers().interpret("Portland") == :one_of(["Portland, OR", "Portland, ME"])
}

test "a lone match of scattered letters is only offered" {
  expect centers().interpret("slmhts") == :one_of(["Salem Heights"])
}

test "a name that nothing matches is unknown" {
  expect centers().interpret("boston") == :unknown
  expect Names().interpret("a") == :unknown
}

test "a name with a ligature or a curly apostrophe isn't passed over for another" {
  names = names_of(["O’Fallon, IL", "O'Fallon, MO", "Sacré-Cœur, QC", "Coeur d'Alene, ID"])
  expect names.interpret(each("O’Fallon", "o'fallon")) == :one_of(["O’Fallon, IL", "O'Fallon, MO"])
  expect names.interpret(each("Cœur", "coeur")) == :one_of(["Coeur d'Alene, ID", "Sacré-Cœur, QC"])
}

test "a part is found as the list spells it, whatever its characters" {
  for code in 0x21..0x3000 {
    character = Char.of(u32(code)) else panic("these are below the surrogates")
    name = "Ka{character}u, HI"
    expect names_of([name]).interpret("Ka{character}u") == :certain(name)
  }
}

type Letter = a | b | c

fn spell(letters: [Letter]) -> Text { letters.map(letter => letter.name).join("") }

test "a part that's in two names is never taken for one of them" (
  part: List<Letter>,
  before: List<Letter>,
  after: List<Letter>,
) {
  var names = Names()
  typed = "a{spell(part)}"
  expect names.add("X{spell(before)}{typed}") and names.add("{typed.upper_ascii()}{spell(after)}y")
  expect names.interpret(typed) is :one_of(offered) and offered.sorted() == names.all.sorted()
}
