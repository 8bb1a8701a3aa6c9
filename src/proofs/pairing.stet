// Why counting words is enough to tell whether each typed word can begin a different word of a
// name.
part of names

spec fn starting(start: [u8], words: [[u8]]) -> Int { words.count(word => word.starts_with(start)) }

// No typed word begins more of the typed words than it does of the name's.
spec fn has_enough_words(typed: [[u8]], own: [[u8]]) -> Bool {
  every word in typed { starting(word, typed) <= starting(word, own) }
}

proof fn pairing_is_counting(typed: [[u8]], own: [[u8]]) {
  claim begin_own_words(typed, own) == has_enough_words(typed, own)

  if begin_own_words(typed, own) {
    prove every word in typed { starting(word, typed) <= starting(word, own) } by {
      pairs_are_counted(typed, own, word)
    }
  }

  if has_enough_words(typed, own) { enough_words_pair_off(typed, own) }
}

// Whatever begins a typed word also begins the word that it's paired with.
proof fn pairs_are_counted(typed: [[u8]], own: [[u8]], start: [u8]) {
  require begin_own_words(typed, own)
  claim starting(start, typed) <= starting(start, own)
  decreases typed.size

  prove every i in 0..typed.size {
    every j in 0..own.size {
      if own[j].starts_with(typed[i]) and begin_own_words(typed.without(i), own.without(j)) {
        starting(start, typed) <= starting(start, own)
      }
    }
  } by {
    pairs_are_counted(typed.without(i), own.without(j), start)
  }
}

// The longest typed word can have any word that it begins. Another typed word that begins that one
// begins the longest too, so both of its counts go down by one.
proof fn enough_words_pair_off(typed: [[u8]], own: [[u8]]) {
  require has_enough_words(typed, own)
  claim begin_own_words(typed, own)
  decreases typed.size

  if typed.is_empty() { return }
  i = longest(typed)
  j = own.find_where(word => word.starts_with(typed[i])) else return

  enough_words_pair_off(typed.without(i), own.without(j))
}

spec fn longest(words: [[u8]]) -> Int {
  claim if not words.is_empty() {
    0 <= result < words.size and every word in words { word.size <= words[result].size }
  }

  if words.size <= 1 { return 0 }
  last = words.size - 1
  earlier = longest(words[..last])
  if words[earlier].size >= words[last].size { earlier } else { last }
}
