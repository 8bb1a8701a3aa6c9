fn names_of(listed: [Str]) -> Names {
  var names = Names()
  for name in listed { expect names.add(name) }
  names
}

fn centers() -> Names {
  names_of([
    "Sault Ste Marie", "Salem Heights", "Salem", "Portland, OR", "Portland, ME", "Cañon City",
  ])
}

test "a name is listed once, whatever its case" {
  var names = centers()
  expect not names.add("SALEM")
  expect names.all == centers().all
  expect names.find_by_name(" salem ") == "Salem" and names.find_by_name("sale") is none
}

test "a whole name is taken even if it's part of another" {
  expect centers().interpret("salem") == :certain("Salem")
}

test "words that only one name has are taken, in any order and case, with or without accents" {
  expect centers().interpret(each("port me", "ME PORT", "PORTLAND, m")) == :certain("Portland, ME")
  expect centers().interpret(each("canon", "CAÑ")) == :certain("Cañon City")
}

test "text with a comma has to begin the name, and other text needn't" {
  expect centers().interpret("land, m") == :one_of(["Portland, ME"])
  expect names_of(["West Salem, OR"]).interpret("salem") == :certain("West Salem, OR")
  expect names_of(["New York, NY"]).interpret("york ne") == :certain("New York, NY")
}

test "several matches are offered, best first" {
  expect centers().interpret("sale") == :one_of(["Salem", "Salem Heights", "Sault Ste Marie"])
  expect centers().interpret("Portland") == :one_of(["Portland, OR", "Portland, ME"])
}

test "a lone match of scattered letters is only offered" {
  expect centers().interpret("slmhts") == :one_of(["Salem Heights"])
}

test "several matches are offered, however many words are typed" {
  names = names_of(["Sault Ste Marie, MI", "Sault Ste Marie, ON"])
  expect names.interpret(each("sault", "sault ste", "sault ste marie", "sa ult ste ma rie"))
    == :one_of(names.all)
}

test "a lone match is only offered if any one of the typed words is scattered in it" {
  expect centers().interpret(each("salem hgts", "slm heights", "sal em hgts"))
    == :one_of(["Salem Heights"])
}

test "a town that isn't listed isn't taken for its namesake in another state" {
  (typed, listed) = each(
    ("Portland, OR", "Portland, ME"),
    ("Salem, OR", "North Salem, NY"),
    ("York, NE", "New York, NY"),
    ("newark ne", "Newark, NJ"),
    ("elk or", "Elk Harbor, WA"),
  )
  expect names_of([listed]).interpret(typed) == :one_of([listed])
}

test "a town that isn't listed isn't taken for one whose name ends the same way" {
  typed = each("Salem, OR", "salem, o", "Salem,", "st Salem, OR", ", OR", "Salem， OR")
  expect names_of(["West Salem, OR"]).interpret(typed) == :one_of(["West Salem, OR"])
}

test "the last word counts, however long the name is" {
  start = "Valley ".repeat(each(5, 50))
  names = names_of(["{start}North, OR", "{start}South, OR"])
  expect names.interpret("{start}south") == :certain("{start}South, OR")
  expect names.interpret(start) == :one_of(names.all)
}

test "a name that nothing matches is unknown" {
  expect centers().interpret("boston") == :unknown
  expect Names().interpret("a") == :unknown
}

test "a name with a ligature or a curly apostrophe isn't passed over for another" {
  names = names_of(["O’Fallon, IL", "O'Fallon, MO", "Sacré-Cœur, QC", "Coeur d'Alene, ID"])
  expect names.interpret(each("O’Fallon", "o'fallon")) == :one_of(["O’Fallon, IL", "O'Fallon, MO"])
  expect names.interpret(each("Cœur", "coeur")) == :one_of(["Coeur d'Alene, ID", "Sacré-Cœur, QC"])
}

test "a part is found as the list spells it, whatever its characters" {
  for code in 0x21..0x3000 {
    character = Char.of(u32(code)) else panic("these are below the surrogates")
    name = "Ka{character}u, HI"
    expect names_of([name]).interpret("Ka{character}u") == :certain(name)
  }
}

fn with_alias(take names: Names, alias: Str, name: Str) -> Names {
  var known = names
  position = known.all.find_where(listed => listed == name) else panic("a test's names are listed")
  expect known.add_alias(alias, position)
  known
}

test "a whole alias is taken, even if it's part of other names" {
  alias = each("SLT STE MR", "Portland", "sale", "canon")
  expect with_alias(centers(), alias, "Portland, ME").interpret(alias.lower_ascii())
    == :certain("Portland, ME")
}

test "what's nearly an alias finds only what it would without it" {
  typed = each("Old", "quarry", "old  quarry", "quarry old", "Óld Quarry", "ol", "o")
  expect with_alias(centers(), "Old Quarry", "Salem").interpret(typed) == centers().interpret(typed)
}

test "an alias with a comma is only offered, unless it begins its name" {
  names = names_of(["West Salem, OR", "Portland, OR", "Acme, Inc."])
  alias = each("Salem, OR", "Salem， OR", "Portland, O")
  expect with_alias(names, alias, "West Salem, OR").interpret(alias) == :one_of(["West Salem, OR"])
  expect with_alias(names, "ACME, INC", "Acme, Inc.").interpret("acme, inc")
    == :certain("Acme, Inc.")
}

type Letter = a | b | c

fn spell(letters: [Letter]) -> Text { letters.map(letter => letter.name).join("") }

test "a part that's in two names is never taken for one of them" (
  part: List<Letter>,
  before: List<Letter>,
  after: List<Letter>,
) {
  var names = Names()
  typed = "a{spell(part)}"
  expect names.add("X{spell(before)}{typed}") and names.add("{typed.upper_ascii()}{spell(after)}y")
  expect names.interpret(typed) is :one_of(offered) and offered.sorted() == names.all.sorted()
}

// Generated names are a few short words from three letters, so that they often share parts.
type Word = List<Letter> where 1 <= it.size <= 3
type Phrase = List<Word> where 1 <= it.size <= 5

fn spell_phrase(phrase: [Word]) -> Text { phrase.map(word => spell(word)).join(" ") }

test "a town and its state are never taken for another town or state" (
  town: Phrase,
  before: Phrase?,
  listed_state: (Letter, Letter),
  typed_state: (Letter, Letter),
) {
  listed_town = spell_phrase(if before is some(words) { words[..1] + town } else { town })
  listed = "{listed_town}, {listed_state.0}{listed_state.1}"
  meaning = names_of([listed]).interpret("{spell_phrase(town)}, {typed_state.0}{typed_state.1}")
  expect (meaning is :certain(_)) == (typed_state == listed_state and before is none)
}

test "of the pieces of a name that have its comma, just those that begin it are taken" (
  town: Phrase,
) {
  listed = "{spell_phrase(town)}, ab"
  comma = listed.size - 4
  for start in 0..=comma {
    for end in comma + 1..=listed.size {
      piece = listed[start..end]
      meaning = names_of([listed]).interpret(piece.upper_ascii().replace("A", "Á"))
      expect meaning == if start == 0 { :certain(listed) } else { :one_of([listed]) }
    }
  }
}

test "the beginnings of a name's words take it, however many and in either order" (town: Phrase) {
  listed = spell_phrase(town)
  beginnings = town.map(word => spell(word[..1]))
  typed = each(beginnings, beginnings.reversed()).join(" ")
  expect names_of([listed]).interpret(typed) == :certain(listed)
}

test "no part of a name counts for two typed words" (town: Phrase, extra: Word) {
  listed = spell_phrase(town)
  expect names_of([listed]).interpret("{listed} {spell(extra)}") is not :certain(_)
}

fn has_letters_in_order(name: Str, word: Str) -> Bool {
  var found = 0
  for letter in name.bytes {
    if word.get(found) == letter { found += 1 }
  }

  found == word.size
}

// Tries every way to give each typed word a different word of the name to begin.
fn begin_different_words(typed: [Str], own: [Str]) -> Bool {
  first = typed.first() else return true
  for at, word in own {
    if word.starts_with(first) and begin_different_words(typed[1..], own[..at] + own[at + 1..]) {
      return true
    }
  }

  false
}

data Alias { written: Text, name: Text }

// A slow model of the rules on names and aliases, for lower-case ASCII. It lists matches
// alphabetically.
fn model_meaning(listed: [Text], aliases: [Alias], typed: Str) -> Meaning {
  if listed.any(name => name == typed) { return :certain(typed) }
  if aliases.first_where(alias => alias.written == typed) is some(alias) {
    if typed.has(',') and not alias.name.starts_with(typed) { return :one_of([alias.name]) }
    return :certain(alias.name)
  }

  words = typed.words().list()
  matching = listed.filter(name => words.all(word => has_letters_in_order(name, word))).sorted()
  if matching.is_empty() { return :unknown }
  [only] = matching else return :one_of(matching)
  is_taken = if typed.has(',') {
    only.starts_with(typed)
  } else {
    only.contains(typed) or begin_different_words(words, only.words().list())
  }

  if is_taken { :certain(only) } else { :one_of(matching) }
}

fn expect_model_meaning(names: Names, typed: Str, aliases: [Alias] = []) {
  var meaning = names.interpret(typed.upper_ascii())
  if edit meaning is :one_of(matches) { matches.sort() }
  expect meaning == model_meaning(names.all, aliases, typed)
}

test "what's typed means what a plain search says" (listed: List<Phrase>, typed: Phrase) {
  var names = Names()
  for phrase in listed { _ = names.add(spell_phrase(phrase)) }
  expect_model_meaning(names, spell_phrase(typed))
}

test "text with a comma means what a plain search says" (
  listed: List<(Phrase, Word)>,
  town: Phrase,
  state: Word,
) {
  var names = Names()
  for (phrase, word) in listed { _ = names.add("{spell_phrase(phrase)}, {spell(word)}") }
  expect_model_meaning(names, "{spell_phrase(town)}{each(", ", ",", " ")}{spell(state)}")
}

test "among names with aliases, what's typed means what a plain search says" (
  rows: List<(Phrase, List<Phrase>)>,
  typed: Phrase,
) {
  space = each(" ", ", ")
  var names = Names(), aliases = List<Alias>()
  for (phrase, _) in rows {
    _ = names.add(spell_phrase(phrase).replace_first(" ", space))
  }

  for position, name in copy names.all {
    for phrase in rows[position].1 {
      written = spell_phrase(phrase).replace_first(" ", space)
      is_taken = (written != name and names.all.has(written))
        or aliases.any(other => other.written == written and other.name != name)
      expect names.add_alias(written, position) == not is_taken
      if not is_taken { aliases.push(Alias { written, name }) }
    }
  }

  expect_model_meaning(names, spell_phrase(typed).replace_first(" ", space), aliases)
  for alias in aliases.first_items(5) { expect_model_meaning(names, alias.written, aliases) }
}

// fuzzy searches a list of 256 names or more with other code than it does a short one.
test "in a long list of names, what's typed means what a plain search says" (typed: Phrase) {
  var names = Names()
  for n in 0..300 {
    digits = n.to_radix(3, 6).replace("0", "a").replace("1", "b").replace("2", "c")
    _ = names.add("{digits[..3]} {digits[3..]}")
  }

  expect_model_meaning(names, spell_phrase(typed))
}
