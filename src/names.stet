// A list of names, and which of them an alias or a partial name means.
import printf
import text_search
import unicode
import extra/fuzzy

part proofs/pairing

// No two names differ only in case, so a name that's typed in full means just one of them.
pub type Names {
  pub readonly all: List<Text> = [],
  folded: List<Text> = [],  // The same names, in lower case and without accents.
  positions: Map<Text, Size> = Map(),
  alias_positions: Map<Text, Size> = Map(),
}
  claim @folded.size == @all.size
  claim every at, name in @all { @folded[at] == text_search.fold(name) }
  claim every at, name in @all { @positions.get(unicode.name_key(name)) == at }
  claim every key, at in @positions { at < @all.size and unicode.name_key(@all[at]) == key }
  claim every _, at in @alias_positions { at < @all.size }

// The two differ at most in case, in the space around them and in how an accent is encoded.
pub spec fn is_same_name(a: Str, b: Str) -> Bool { unicode.name_key(a) == unicode.name_key(b) }

// A line break or an escape in a name could pass for a part of the answer. Line separators and
// marks that change the direction of text count too.
pub fn has_control_character(name: Str) -> Bool { printf.replace_control_chars(name) != name }

pub fn Names.new() -> Names { Names {} }

// Returns false, and adds nothing, if the name is already there.
pub fn Names.add(edit self, name: Str) -> Bool {
  claim result == not any listed in old @all { is_same_name(listed, name) }
  claim @all == if result { old @all + [name] } else { old @all }

  key = unicode.name_key(name)
  if @positions.has(key) { return false }
  @positions[key] = @all.size
  @all.push(name)
  @folded.push(text_search.fold(name))
  true
}

// Finds a whole name, in any case, and returns it as the list spells it.
pub fn Names.find_by_name(self, name: Str) -> Str? {
  claim if result is some(found) { @all.has(found) and is_same_name(found, name) }
  claim every listed in @all {
    if is_same_name(listed, name) { result == listed }
  }

  @all[try @positions.get(unicode.name_key(name))]
}

// Returns false, and adds nothing, if the alias already means another name.
pub fn Names.add_alias(edit self, alias: Str, position: Size) -> Bool {
  require position < @all.size
  claim @all == old @all
  claim result
    == ((old self).find_by_name_or_alias(alias) is none or (old self).means(alias, @all[position]))
  claim every written: Text, name: Text {
    @means(written, name)
      == ((old self).means(written, name)
        or (result and is_same_name(written, alias) and name == @all[position]))
  }

  if @find_by_name_or_alias(alias) is some(meant) { return meant == @all[position] }
  @alias_positions[unicode.name_key(alias)] = position
  true
}

// What's written is the listed name, or else one of its aliases, in full.
pub spec fn Names.means(self, written: Str, name: Str) -> Bool {
  opaque

  key = unicode.name_key(written)
  (@positions.get(key) else @alias_positions.get(key)) is some(at) and @all[at] == name
}

// Finds a whole name or a whole alias, in any case, and returns the listed name.
pub fn Names.find_by_name_or_alias(self, written: Str) -> Str? {
  claim if result is some(found) { @all.has(found) and @means(written, found) }
  claim every name: Text {
    if @means(written, name) { result == name }
  }

  // No alias hides a listed name.
  claim if @find_by_name(written) is some(listed) { result == listed }

  key = unicode.name_key(written)
  @all[try (@positions.get(key) else @alias_positions.get(key))]
}

// Finds a whole alias that isn't a listed name too, and returns the name that it means.
pub fn Names.find_by_alias_only(self, written: Str) -> Str? {
  if @find_by_name(written) is none { @find_by_name_or_alias(written) } else { none }
}

// The names that have the letters of each typed word in order, best first.
pub fn Names.matches(self, typed: Str) -> List<Text> {
  claim every name in result { @all.has(name) }

  // Without folding, a capital letter would make the query case-sensitive. The names have to be
  // folded too, since folding turns œ into oe and ’ into ', and fuzzy by itself doesn't.
  query = fuzzy.query(text_search.fold(typed))
  query.best_match_indexes(@folded, @all.size).map(position => copy @all[position])
}

pub type Meaning = certain(Text) | one_of(List<Text>) | unknown

pub fn Names.interpret(self, typed: Str) -> Meaning {
  // Only a listed name is ever taken or offered.
  claim if result is :certain(name) { @all.has(name) }
  claim if result is :one_of(offered) {
    not offered.is_empty() and every name in offered { @all.has(name) }
  }

  // A town and its state are never taken for a name that doesn't begin with them.
  claim if result is :certain(name) and text_search.fold(typed).has(',') {
    is_same_name(name, typed) or text_search.fold(name).starts_with(text_search.fold(typed))
  }

  // A whole name is always taken. So is a whole alias, unless the rule above has the desk ask
  // first. A partial name is taken exactly when it has a lone match that's clear, and otherwise the
  // agent is offered all of its matches.
  claim if @find_by_name(typed) is some(whole) {
    result == :certain(whole)
  } else if @find_by_name_or_alias(typed) is some(meant) {
    if text_search.fold(typed).has(',') and not is_clear(meant, typed) {
      result is :one_of(offered) and offered == [meant]
    } else {
      result == :certain(meant)
    }
  } else {
    match result {
      :certain(name) => @matches(typed) == [name] and is_clear(name, typed)
      :one_of(offered) =>
        offered == @matches(typed) and not (offered.size == 1 and is_clear(offered[0], typed))
      :unknown => @matches(typed).is_empty()
    }
  }

  if @find_by_name(typed) is some(name) { return :certain(name) }
  aliased = @find_by_name_or_alias(typed)
  candidates: List<Text> = if aliased is some(name) { [name] } else { @matches(typed) }
  match candidates {
    [] => :unknown
    [only] if may_take(only, typed, is_alias: aliased is not none) => :certain(only)
    else => :one_of(candidates)
  }
}

// Whether a lone candidate is taken without asking. A match may be chance, as when the name that
// was meant is mistyped or isn't listed: "Portland, OR" matches Portland, ME.
fn may_take(name: Str, typed: Str, is_alias: Bool) -> Bool {
  claim result == (is_clear(name, typed) or (is_alias and not text_search.fold(typed).has(',')))

  // Text with a comma names a town and its state, so "Salem, OR" may not mean West Salem, OR, even
  // if it's that name's alias.
  wanted = text_search.fold(typed)
  if wanted.has(',') { return text_search.fold(name).starts_with(wanted) }
  if is_alias { return true }

  folded = text_search.fold(name)
  if folded.contains(wanted) { return true }

  // Each typed word has to begin a word of its own, so "newark ne" doesn't mean Newark, NJ.
  name_words = folded.words().list()
  typed_words = wanted.words().list()

  // That can be done exactly when no typed word begins more of the typed words than of the name's.
  proof pairing_is_counting(wanted.word_list(), folded.word_list())
  typed_words.all(word => count_starting(word, typed_words) <= count_starting(word, name_words))
}

fn count_starting(start: Str, words: [Str]) -> Int { words.count(word => word.starts_with(start)) }

// Text with a comma begins the name. Other text is in it in one piece, or begins its words.
spec fn is_clear(name: Str, typed: Str) -> Bool {
  folded = text_search.fold(name)
  wanted = text_search.fold(typed)
  if wanted.has(',') {
    folded.starts_with(wanted)
  } else {
    folded.contains(wanted) or begin_own_words(wanted.word_list(), folded.word_list())
  }
}

// The typed words can be paired off with different words of the name, so that each begins its own.
spec fn begin_own_words(typed: [[u8]], own: [[u8]]) -> Bool {
  decreases typed.size

  typed.is_empty() or any i in 0..typed.size {
    any j in 0..own.size {
      own[j].starts_with(typed[i]) and begin_own_words(typed.without(i), own.without(j))
    }
  }
}
