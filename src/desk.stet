// The conversation with the agent: which question comes next, and the reply to each line.
import printf
import time { Date }
import unicode
import ./moves
import ./names { Names }
import ./phone { Number }
import ./reference { Reference }

// As many as can be chosen with one digit.
const max_offered = 9

pub table Question | label: Str {
  number           | "Number"
  origin           | "Number's rate center"
  carrier          | "Losing carrier"
  destination      | "Destination"
  port_date        | "Port date"
}

// The question that's open, with the answers so far.
type Stage =
  | number
  | origin(number: Number)
  | carrier(number: Number, origin: Text)
  | destination(number: Number, origin: Text, carrier: Text)
  | port_date(number: Number, origin: Text, carrier: Text, destination: Text)

pub type Desk {
  reference: Reference,
  stage: Stage = :number,
  offered: List<Text> = [],  // The numbered names that were last shown for the open question.
}
  // A list never outlasts its question, so a carrier can't be chosen as a rate center.
  claim @stage.has_listed_names(@reference)
  claim every name in @offered { @stage.accepts(name, @reference) }

spec fn Stage.has_listed_names(self, reference: Reference) -> Bool {
  centers = reference.centers.all
  carriers = reference.carriers.all
  match self {
    :number | :origin(_) => true
    :carrier(_, origin) => centers.has(origin)
    :destination(_, origin, carrier) => centers.has(origin) and carriers.has(carrier)
    :port_date(_, origin, carrier, destination) =>
      centers.has(origin) and carriers.has(carrier) and centers.has(destination)
  }
}

spec fn Stage.accepts(self, name: Text, reference: Reference) -> Bool {
  match self {
    :origin(_) | :destination(_, _, _) => reference.centers.all.has(name)
    :carrier(_, _) => reference.carriers.all.has(name)
    :number | :port_date(_, _, _, _) => false
  }
}

pub fn Desk.new(take reference: Reference) -> Desk {
  claim identical(result.reference, reference) and result.stage is :number

  Desk { reference }
}

pub fn Desk.question(self) -> Question {
  match @stage {
    :number => :number
    :origin(_) => :origin
    :carrier(_, _) => :carrier
    :destination(_, _, _) => :destination
    :port_date(_, _, _, _) => :port_date
  }
}

pub fn Desk.prompt(self) -> Text {
  hint = if @offered.is_empty() { "" } else { " (a number from the list, or a name)" }
  "{@question().label}{hint}: "
}

// The lines to print, and whether they turn down what was typed.
pub data Reply { lines: List<Text>, is_mistake: Bool = false }

fn Reply.of_mistake(problem: Str) -> Reply { Reply { lines: ["  {problem}"], is_mistake: true } }

// Takes a line that the agent typed.
pub fn Desk.hear(edit self, line: Str) -> Reply {
  spec before = old self
  spec heard = unicode.trim(line)
  claim identical(@reference, before.reference)
  claim if heard.is_empty() {
    identical(self, before) and result.lines.is_empty()
  } else {
    match before.stage {
      :number => @follows_number(heard, result.lines)
      :origin(_) | :carrier(_, _) | :destination(_, _, _) =>
        @follows_name(before, heard, result.lines)
      :port_date(_, _, _, _) => @follows_date(before, heard, result.lines)
    }
  }

  // An alias settles just what its listed name would, or else offers only that name.
  claim every name: Text {
    if before.is_answered_by(heard, name) {
      @has_settled(before, name, result.lines) or (@stage == before.stage and @offered == [name])
    }
  }

  // Every mistake is reported as one, and nothing else is. It leaves the request as it was.
  claim result.is_mistake == before.is_mistake(heard)
  claim if result.is_mistake { identical(self, before) }

  // While a question is open, its list stays in force unless the reply shows another.
  claim if @stage == before.stage and @offered != before.offered {
    not @offered.is_empty() and shows_list(result.lines, @offered)
  }

  // Whatever is typed or listed, no line reads as a yes unless the number stays in its rate center.
  claim every shown in result.lines {
    if shown.starts_with("YES") { before.is_allowed_on(heard) }
  }

  typed = unicode.trim(line)
  if typed.is_empty() { return Reply { lines: [] } }
  stage = copy @stage
  match stage {
    :number => @hear_number(typed)
    :origin(_) | :carrier(_, _) | :destination(_, _, _) => @hear_name(typed)
    :port_date(number, origin, carrier, destination) => {
      port_date = Date.read(typed)
        else return Reply.of_mistake("{quoted(typed)} isn't a date such as 2027-01-31.")
      decision = moves.decide(@reference.consolidations, origin, destination, port_date)
      @stage = :number
      heading = "Move {number} to {destination}, leaving {carrier}?"
      Reply { lines: [heading] + decision.lines() + [""] }
    }
  }
}

// What Tab offers for the line so far, best first.
pub fn Desk.completions(self, line: Str) -> List<Text> {
  spec heard = unicode.trim(line)
  claim match @stage {
    _ if @is_choice(heard) => result.is_empty()
    :origin(_) | :destination(_, _, _) => offers_all(result, @reference.centers, heard)
    :carrier(_, _) => offers_all(result, @reference.carriers, heard)
    :number | :port_date(_, _, _, _) => result.is_empty()
  }

  // The editor fills in a lone completion, so there's one only for a name that Enter would take.
  claim if result.size == 1 { @names().interpret(heard) == :certain(result[0]) }

  // Enter takes that name once it's on the line, too.
  claim if result.size == 1 { @would_take(result[0], result[0]) }

  // It also fills in a beginning that several share, so several always include a blank.
  claim if result.size > 1 { result[result.size - 1].is_empty() }

  typed = unicode.trim(line)
  if @is_choice(typed) or @stage is :number | :port_date(_, _, _, _) { return [] }
  matches: List<Text> = if @names().find_alias(typed) is some(name) {
    [name]
  } else {
    @names().matches(typed)
  }

  match matches {
    [] => []
    [only] if @may_fill_in(typed, only) => matches

    // The editor would also fill in a beginning that they all share, which may be a whole name. A
    // blank shares none, so it lists them.
    else => matches + [""]
  }
}

// A name that's all digits would choose from the list, once it was filled in.
fn Desk.may_fill_in(self, typed: Str, name: Text) -> Bool {
  not typed.is_empty() and @names().interpret(typed) == :certain(name) and not @is_choice(name)
}

// Entering this text settles the name, whether it's read as a number from the list or as a name.
spec fn Desk.would_take(self, typed: Str, name: Text) -> Bool {
  if @is_choice(typed) { @chosen(typed) == name } else { @names().find(typed) == name }
}

// A whole alias offers its listed name, and anything else offers all of its matches.
spec fn offers_all(completions: [Text], names: Names, typed: Str) -> Bool {
  if names.find_alias(typed) is some(name) {
    return completions == [name] or completions == [name, ""]
  }

  matches = names.matches(typed)
  completions == matches or completions == matches + [""]
}

// What Up should recall for a line that's about to be heard, if anything. Digits would mean
// something else once their list is gone, so the name that they choose stands in for them.
pub fn Desk.history_entry(self, line: Str) -> Text? {
  spec heard = unicode.trim(line)
  claim if not @is_choice(heard) {
    if line.is_blank() { result is none } else { result == line }
  } else if parsed_int(heard) is some(choice) and 1 <= choice <= @offered.size {
    result == @offered[choice - 1]
  } else {
    result is none
  }

  // With no list, that name means itself, even if it's all digits or is part of other names.
  claim if @is_choice(heard) and result is some(name) and @names().interpret(name) returns meaning {
    meaning == :certain(name)
  }

  typed = unicode.trim(line)
  if @is_choice(typed) { return try @chosen(typed) }
  if line.is_blank() { none } else { line }
}

// Drops the request that's under way.
pub fn Desk.cancel(edit self) {
  claim identical(@reference, old @reference) and @stage is :number

  @stage = :number
  @offered = []
}

// Only an answer starts at the margin, so nothing that's echoed can pass for one.
spec fn are_indented(lines: [Text]) -> Bool {
  every line in lines { line.starts_with(" ") }
}

spec fn Desk.is_allowed_on(self, typed: Str) -> Bool {
  known = @reference.consolidations
  @stage is :port_date(_, origin, _, destination)
    and Date.parse(typed) is some(date)
    and known.final_center(origin, date) == known.final_center(destination, date)
}

// It isn't the number or the date that's asked for, or isn't in the list, or matches no name.
spec fn Desk.is_mistake(self, typed: Str) -> Bool {
  not typed.is_empty() and match @stage {
    :number => Number.parse(typed) is none
    :port_date(_, _, _, _) => Date.parse(typed) is none
    _ if not @offered.is_empty() and every byte in typed.bytes { '0' <= byte <= '9' } =>
      not (parsed_int(typed) is some(choice) and 1 <= choice <= @offered.size)
    :carrier(_, _) => @reference.carriers.interpret(typed) is :unknown
    :origin(_) | :destination(_, _, _) => @reference.centers.interpret(typed) is :unknown
  }
}

// The number's rate center is the one that lists its prefix, and is only asked for if none does.
spec fn Desk.follows_number(self, typed: Str, reply: [Text]) -> Bool {
  number = Number.parse(typed) else return @stage is :number
  if @reference.center_of(number) is some(center) {
    @stage is :carrier(kept, origin)
      and kept == number
      and origin == center
      and reply.size == 1
      and reply[0] == "  {number} is in {center}"
  } else {
    @stage is :origin(kept) and kept == number
  }
}

// The answer is the decision on the centers that were settled, for the date that was typed.
spec fn Desk.follows_date(self, before: Desk, typed: Str, reply: [Text]) -> Bool {
  :port_date(number, origin, carrier, destination) = before.stage else return false
  port_date = Date.parse(typed) else return @stage == before.stage
  decision = moves.decide(before.reference.consolidations, origin, destination, port_date)
  @stage is :number
    and reply.size >= 2
    and reply[0] == "Move {number} to {destination}, leaving {carrier}?"
    and decision.is_shown_by(reply[1..reply.size - 1])
    and reply[reply.size - 1].is_empty()
}

// A name is settled only by its number in the list that's showing, or by a search that's certain.
spec fn Desk.follows_name(self, before: Desk, typed: Str, reply: [Text]) -> Bool {
  if not before.offered.is_empty() and every byte in typed.bytes { '0' <= byte <= '9' } {
    if parsed_int(typed) is some(choice) and 1 <= choice <= before.offered.size {
      return @has_settled(before, before.offered[choice - 1], reply)
    }

    return @stage == before.stage and @offered == before.offered
  }

  names = if before.stage is :carrier(_, _) {
    before.reference.carriers
  } else {
    before.reference.centers
  }

  match names.interpret(typed) {
    :certain(name) => @has_settled(before, name, reply)
    :one_of(matches) => @stage == before.stage and @is_offering(matches, reply)
    :unknown => @stage == before.stage and @offered == before.offered
  }
}

// What's typed is the whole of the name or of one of its aliases, and answers the open question.
spec fn Desk.is_answered_by(self, typed: Str, name: Str) -> Bool {
  not typed.is_empty() and not @is_choice(typed) and match @stage {
    :origin(_) | :destination(_, _, _) => @reference.centers.means(typed, name)
    :carrier(_, _) => @reference.carriers.means(typed, name)
    :number | :port_date(_, _, _, _) => false
  }
}

// The name is echoed and recorded as the answer to the open question, and no other answer changes.
spec fn Desk.has_settled(self, before: Desk, name: Text, reply: [Text]) -> Bool {
  @offered.is_empty() and reply.size == 1 and reply[0] == "  {name}" and match before.stage {
    :origin(number) => @stage == :carrier(number, name)
    :carrier(number, origin) => @stage == :destination(number, origin, name)
    :destination(number, origin, carrier) => @stage == :port_date(number, origin, carrier, name)
    :number | :port_date(_, _, _, _) => false
  }
}

// Up to nine of the first matches are offered.
spec fn Desk.is_offering(self, matches: [Text], reply: [Text]) -> Bool {
  @offered == matches[..min(matches.size, 9)] and shows_list(reply, @offered)
}

// Each name is shown beside the number that chooses it.
spec fn shows_list(reply: [Text], offered: [Text]) -> Bool {
  reply.size >= offered.size and every at, name in offered { reply[at] == "  {at + 1}. {name}" }
}

fn Desk.hear_number(edit self, typed: Str) -> Reply {
  proved require @stage is :number
  claim identical(@reference, old @reference)
  claim @follows_number(typed, result.lines)
  claim are_indented(result.lines)

  number = Number.parse(typed)
    else return Reply.of_mistake("{quoted(typed)} isn't a number such as 503-555-0142.")
  if @reference.center_of(number) is some(origin) {
    @stage = :carrier(number, origin)
    Reply { lines: ["  {number} is in {origin}"] }
  } else {
    @stage = :origin(number)
    Reply { lines: ["  No rate center lists the prefix {number.prefix}."] }
  }
}

fn Desk.hear_name(edit self, typed: Str) -> Reply {
  proved require @stage is :origin(_) | :carrier(_, _) | :destination(_, _, _)
  proved require not typed.is_empty()
  claim identical(@reference, old @reference)
  claim @follows_name(old self, typed, result.lines)
  claim are_indented(result.lines)

  meaning: names.Meaning = if @is_choice(typed) {
    :certain(@chosen(typed) else return Reply.of_mistake("The list has no number {typed}."))
  } else {
    @names().interpret(typed)
  }

  match meaning {
    :certain(name) => {
      @offered = []
      @stage = @stage.with_name(name)
      Reply { lines: ["  {name}"] }
    }
    :one_of(matches) => Reply { lines: @offer(matches) }
    :unknown => Reply.of_mistake("Nothing matches {quoted(typed)}.")
  }
}

fn Stage.with_name(self, name: Str) -> Stage {
  match self {
    :origin(number) => :carrier(number, name)
    :carrier(number, origin) => :destination(number, origin, name)
    :destination(number, origin, carrier) => :port_date(number, origin, carrier, name)
    :number | :port_date(_, _, _, _) => panic("this question doesn't ask for a name")
  }
}

// While a list is showing, digits choose from it, and are never searched for.
fn Desk.is_choice(self, typed: Str) -> Bool {
  not @offered.is_empty() and not typed.is_empty() and typed.bytes.all(byte => byte.is_digit())
}

fn Desk.chosen(self, digits: Str) -> Str? {
  choice = try digits.to_int()
  try @offered.get(choice - 1)
}

fn Desk.names(self) -> read Names {
  if @stage is :carrier(_, _) { @reference.carriers } else { @reference.centers }
}

fn Desk.offer(edit self, matches: [Text]) -> List<Text> {
  proved require every name in matches { @stage.accepts(name, @reference) }
  claim identical(@reference, old @reference) and @stage == old @stage
  claim @is_offering(matches, result)
  claim are_indented(result)

  @offered = matches.first_items(max_offered)
  var lines = List<Text>()
  for index, name in @offered { lines.push("  {index + 1}. {name}") }
  hidden = matches.size - @offered.size
  if hidden > 0 {
    lines.push("  And {hidden.with_commas()} more. Type more of the name to see them.")
  }

  lines
}

fn quoted(typed: Str) -> Text { "\"{printf.replace_control_chars(typed)}\"" }
