// A list of names, and which of them a partial name means.
import text_search
import unicode
import extra/fuzzy

// No two names differ only in case, so a name that's typed in full means just one of them.
pub type Names {
  pub readonly all: List<Text> = [],
  folded: List<Text> = [],  // The same names, in lower case and without accents.
  positions: Map<Text, Size> = Map(),
}

pub fn Names.new() -> Names { Names {} }

// Returns false, and adds nothing, if the name is already there.
pub fn Names.add(edit self, name: Str) -> Bool {
  key = unicode.name_key(name)
  if @positions.has(key) { return false }
  @positions[key] = @all.size
  @all.push(name)
  @folded.push(text_search.fold(name))
  true
}

// Finds a whole name, in any case, and returns it as the list spells it.
pub fn Names.find(self, name: Str) -> Str? { @all[try @positions.get(unicode.name_key(name))] }

// The names that have the letters of each typed word in order, best first.
pub fn Names.matches(self, typed: Str) -> List<Text> {
  // Without folding, a capital letter would make the query case-sensitive. The names have to be
  // folded too, since folding turns œ into oe and ’ into ', and fuzzy by itself doesn't.
  query = fuzzy.query(text_search.fold(typed))
  query.best_match_indexes(@folded, @all.size).map(position => copy @all[position])
}

pub type Meaning = certain(Text) | one_of(List<Text>) | unknown

pub fn Names.interpret(self, typed: Str) -> Meaning {
  if @find(typed) is some(name) { return :certain(name) }
  matches = @matches(typed)
  match matches {
    [] => :unknown
    [only] if has_every_word(only, typed) => :certain(only)
    else => :one_of(matches)
  }
}

// A match of scattered letters may be chance, as when the name that was meant is mistyped or isn't
// listed, so the agent has to confirm it even if it's the only one.
fn has_every_word(name: Str, typed: Str) -> Bool {
  folded = text_search.fold(name)
  text_search.fold(typed).words().all(word => folded.contains(word))
}
