// The terms that the desk's claims are stated in. None of them runs.
part of desk

// A list is in force, and what's typed is all digits.
spec fn Desk.is_choosing(self, typed: Str) -> Bool {
  not @offered.is_empty()
    and not typed.is_empty()
    and every byte in typed.bytes { '0' <= byte <= '9' }
}

// The name that's shown beside that number, if the list has it.
spec fn Desk.name_beside(self, digits: Str) -> Str? {
  if parsed_int(digits) is some(choice) and 1 <= choice <= @offered.size {
    @offered[choice - 1]
  } else {
    none
  }
}

spec fn Stage.has_listed_names(self, reference: Reference) -> Bool {
  centers = reference.centers.all
  carriers = reference.carriers.all
  match self {
    :number | :origin(_) => true
    :carrier(_, origin) => centers.has(origin)
    :destination(_, origin, carrier) => centers.has(origin) and carriers.has(carrier)
    :port_date(_, origin, carrier, destination) =>
      centers.has(origin) and carriers.has(carrier) and centers.has(destination)
  }
}

spec fn Stage.accepts(self, name: Text, reference: Reference) -> Bool {
  match self {
    :origin(_) | :destination(_, _, _) => reference.centers.all.has(name)
    :carrier(_, _) => reference.carriers.all.has(name)
    :number | :port_date(_, _, _, _) => false
  }
}

// The number's rate center is the one that lists its prefix, and is only asked for if none does.
spec fn Desk.follows_number(self, typed: Str, reply: [Text]) -> Bool {
  number = Number.parse(typed) else return @stage is :number
  if @reference.center_of(number) is some(center) {
    @stage is :carrier(kept, origin)
      and kept == number
      and origin == center
      and reply.size == 1
      and reply[0] == "  {number} is in {center}"
  } else {
    @stage is :origin(kept) and kept == number
  }
}

// A name is settled only by its number in the list that's showing, or by a search that's certain.
spec fn Desk.follows_name(self, before: Desk, typed: Str, reply: [Text]) -> Bool {
  if before.is_choosing(typed) {
    if before.name_beside(typed) is some(name) { return @has_settled(before, name, reply) }
    return @stage == before.stage and @offered == before.offered
  }

  names = if before.stage is :carrier(_, _) {
    before.reference.carriers
  } else {
    before.reference.centers
  }

  match names.interpret(typed) {
    :certain(name) => @has_settled(before, name, reply)
    :one_of(matches) => @stage == before.stage and @is_offering(matches, reply)
    :unknown => @stage == before.stage and @offered == before.offered
  }
}

// The answer is the decision on the centers that were settled, for the date that was typed.
spec fn Desk.follows_date(self, before: Desk, typed: Str, reply: [Text]) -> Bool {
  :port_date(number, origin, carrier, destination) = before.stage else return false
  port_date = Date.parse(typed) else return @stage == before.stage
  decision = moves.decide(before.reference.consolidations, origin, destination, port_date)
  @stage is :number
    and reply.size >= 2
    and reply[0] == "Move {number} to {destination}, leaving {carrier}?"
    and decision.is_shown_by(reply[1..reply.size - 1])
    and reply[reply.size - 1].is_empty()
}

// What's typed is the whole of the name or of one of its aliases, and answers the open question.
spec fn Desk.is_answered_by(self, typed: Str, name: Str) -> Bool {
  not typed.is_empty() and not @is_choosing(typed) and match @stage {
    :origin(_) | :destination(_, _, _) => @reference.centers.means(typed, name)
    :carrier(_, _) => @reference.carriers.means(typed, name)
    :number | :port_date(_, _, _, _) => false
  }
}

// The name is echoed and recorded as the answer to the open question, and no other answer changes.
spec fn Desk.has_settled(self, before: Desk, name: Str, reply: [Text]) -> Bool {
  @offered.is_empty() and reply.size == 1 and reply[0] == "  {name}" and match before.stage {
    :origin(number) => @stage == :carrier(number, name)
    :carrier(number, origin) => @stage == :destination(number, origin, name)
    :destination(number, origin, carrier) => @stage == :port_date(number, origin, carrier, name)
    :number | :port_date(_, _, _, _) => false
  }
}

// Up to nine of the first matches are offered.
spec fn Desk.is_offering(self, matches: [Text], reply: [Text]) -> Bool {
  @offered == matches[..min(matches.size, 9)] and shows_list(reply, @offered)
}

// Each name is shown beside the number that chooses it.
spec fn shows_list(reply: [Text], offered: [Text]) -> Bool {
  reply.size >= offered.size and every at, name in offered { reply[at] == "  {at + 1}. {name}" }
}

// It isn't the number or the date that's asked for, or isn't in the list, or matches no name.
spec fn Desk.is_mistake(self, typed: Str) -> Bool {
  not typed.is_empty() and match @stage {
    :number => Number.parse(typed) is none
    :port_date(_, _, _, _) => Date.parse(typed) is none
    _ if @is_choosing(typed) => @name_beside(typed) is none
    :carrier(_, _) => @reference.carriers.interpret(typed) is :unknown
    :origin(_) | :destination(_, _, _) => @reference.centers.interpret(typed) is :unknown
  }
}

spec fn Desk.is_allowed_on(self, typed: Str) -> Bool {
  @stage is :port_date(_, origin, _, destination)
    and Date.parse(typed) is some(date)
    and @reference.consolidations.are_joined(origin, destination, date)
}

// Only an answer starts at the margin, so nothing that's echoed can pass for one.
spec fn are_indented(lines: [Text]) -> Bool {
  every line in lines { line.starts_with(" ") }
}

// A whole alias offers its listed name, and anything else offers all of its matches.
spec fn offers_all(completions: [Text], names: Names, typed: Str) -> Bool {
  if names.find_by_alias_only(typed) is some(name) {
    return completions == [name] or completions == [name, ""]
  }

  matches = names.matches(typed)
  completions == matches or completions == matches + [""]
}
