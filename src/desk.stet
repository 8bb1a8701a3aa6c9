// The conversation with the agent: which question comes next, and the reply to each line.
import printf
import time { Date }
import unicode
import ./moves
import ./names { Names }
import ./phone { Number }
import ./reference { Reference }

part desk_keys, desk_specs

// As many as can be chosen with one digit.
const max_offered = 9

pub table Question | label: Str {
  number           | "Number"
  origin           | "Number's rate center"
  carrier          | "Losing carrier"
  destination      | "Destination"
  port_date        | "Port date"
}

// The question that's open, with the answers so far.
type Stage =
  | number
  | origin(number: Number)
  | carrier(number: Number, origin: Text)
  | destination(number: Number, origin: Text, carrier: Text)
  | port_date(number: Number, origin: Text, carrier: Text, destination: Text)

pub type Desk {
  reference: Reference,
  stage: Stage = :number,
  offered: List<Text> = [],  // The numbered names that were last shown for the open question.
}
  // A list never outlasts its question, so a carrier can't be chosen as a rate center.
  claim @stage.has_listed_names(@reference)
  claim every name in @offered { @stage.accepts(name, @reference) }

pub fn Desk.new(take reference: Reference) -> Desk {
  claim identical(result.reference, reference) and result.stage is :number

  Desk { reference }
}

pub fn Desk.question(self) -> Question {
  match @stage {
    :number => :number
    :origin(_) => :origin
    :carrier(_, _) => :carrier
    :destination(_, _, _) => :destination
    :port_date(_, _, _, _) => :port_date
  }
}

pub fn Desk.prompt(self) -> Text {
  hint = if @offered.is_empty() { "" } else { " (a number from the list, or a name)" }
  "{@question().label}{hint}: "
}

// Drops the request that's under way.
pub fn Desk.cancel(edit self) {
  claim identical(@reference, old @reference) and @stage is :number

  @stage = :number
  @offered = []
}

// The lines to print, and whether they turn down what was typed.
pub data Reply { lines: List<Text>, is_mistake: Bool = false }

fn Reply.of_mistake(problem: Str) -> Reply { Reply { lines: ["  {problem}"], is_mistake: true } }

// How Enter reads a line. Tab and Up go by this too, so that they can't disagree with it.
type Reading =
  | blank
  | choice(name: Text)  // Digits that the list has.
  | missing_choice      // Digits that it doesn't have.
  | text                // A number, a date or a name, whichever is asked for.

// While a list is in force, digits choose from it, and are never searched for. The search is left
// to the caller, since it's slow among many names, and Up has no need of it.
fn Desk.reading(self, typed: Str) -> Reading {
  claim match result {
    :blank => typed.is_empty()
    :choice(name) => @is_choosing(typed) and @name_beside(typed) == name
    :missing_choice => @is_choosing(typed) and @name_beside(typed) is none
    :text => not typed.is_empty() and not @is_choosing(typed)
  }

  if typed.is_empty() { return :blank }
  if @offered.is_empty() or not typed.bytes.all(byte => byte.is_digit()) { return :text }
  choice = typed.to_int() else return :missing_choice
  :choice(@offered.get(choice - 1) else return :missing_choice)
}

// Takes a line that the agent typed.
pub fn Desk.hear(edit self, line: Str) -> Reply {
  spec before = old self
  spec heard = unicode.trim(line)
  claim identical(@reference, before.reference)
  claim if heard.is_empty() {
    identical(self, before) and result.lines.is_empty()
  } else {
    match before.stage {
      :number => @follows_number(heard, result.lines)
      :origin(_) | :carrier(_, _) | :destination(_, _, _) =>
        @follows_name(before, heard, result.lines)
      :port_date(_, _, _, _) => @follows_date(before, heard, result.lines)
    }
  }

  // An alias settles just what its listed name would, or else offers only that name.
  claim every name: Text {
    if before.is_answered_by(heard, name) {
      @has_settled(before, name, result.lines) or (@stage == before.stage and @offered == [name])
    }
  }

  // Every mistake is reported as one, and nothing else is. It leaves the request as it was.
  claim result.is_mistake == before.is_mistake(heard)
  claim if result.is_mistake { identical(self, before) }

  // While a question is open, its list stays in force unless the reply shows another.
  claim if @stage == before.stage and @offered != before.offered {
    not @offered.is_empty() and shows_list(result.lines, @offered)
  }

  // Whatever is typed or listed, no line reads as a yes unless the number stays in its rate center.
  claim every shown in result.lines {
    if shown.starts_with("YES") { before.is_allowed_on(heard) }
  }

  typed = unicode.trim(line)
  match @reading(typed) {
    :blank => Reply { lines: [] }
    :choice(name) => @settle(name)
    :missing_choice => Reply.of_mistake("The list has no number {typed}.")
    :text => match @stage {
      :number => @hear_number(typed)
      :origin(_) | :carrier(_, _) | :destination(_, _, _) => @hear_name(typed)
      :port_date(_, _, _, _) => @hear_date(typed)
    }
  }
}

fn Desk.hear_number(edit self, typed: Str) -> Reply {
  proved require @stage is :number
  claim identical(@reference, old @reference)
  claim @follows_number(typed, result.lines)
  claim are_indented(result.lines)

  number = Number.parse(typed)
    else return Reply.of_mistake("{quoted(typed)} isn't a number such as 503-555-0142.")
  if @reference.center_of(number) is some(origin) {
    @stage = :carrier(number, origin)
    Reply { lines: ["  {number} is in {origin}"] }
  } else {
    @stage = :origin(number)
    Reply { lines: ["  No rate center lists the prefix {number.prefix}."] }
  }
}

fn Desk.hear_name(edit self, typed: Str) -> Reply {
  proved require @stage is :origin(_) | :carrier(_, _) | :destination(_, _, _)
  proved require not @is_choosing(typed)
  claim identical(@reference, old @reference)
  claim @follows_name(old self, typed, result.lines)
  claim are_indented(result.lines)

  match @names().interpret(typed) {
    :certain(name) => @settle(name)
    :one_of(matches) => Reply { lines: @offer(matches) }
    :unknown => Reply.of_mistake("Nothing matches {quoted(typed)}.")
  }
}

fn Desk.hear_date(edit self, typed: Str) -> Reply {
  proved require @stage is :port_date(_, _, _, _)

  :port_date(number, origin, carrier, destination) =
    copy @stage else panic("this question doesn't ask for a date")
  port_date = Date.read(typed)
    else return Reply.of_mistake("{quoted(typed)} isn't a date such as 2027-01-31.")
  decision = moves.decide(@reference.consolidations, origin, destination, port_date)
  @stage = :number
  heading = "Move {number} to {destination}, leaving {carrier}?"
  Reply { lines: [heading] + decision.lines() + [""] }
}

// Takes the name as the answer to the open question.
fn Desk.settle(edit self, name: Text) -> Reply {
  proved require @stage.accepts(name, @reference)

  @offered = []
  @stage = @stage.with_name(name)
  Reply { lines: ["  {name}"] }
}

fn Desk.offer(edit self, matches: [Text]) -> List<Text> {
  proved require every name in matches { @stage.accepts(name, @reference) }
  claim identical(@reference, old @reference) and @stage == old @stage
  claim @is_offering(matches, result)
  claim are_indented(result)

  @offered = matches.first_items(max_offered)
  var lines = List<Text>()
  for index, name in @offered { lines.push("  {index + 1}. {name}") }
  hidden = matches.size - @offered.size
  if hidden > 0 {
    lines.push("  And {hidden.with_commas()} more. Type more of the name to see them.")
  }

  lines
}

fn Stage.with_name(self, name: Str) -> Stage {
  match self {
    :origin(number) => :carrier(number, name)
    :carrier(number, origin) => :destination(number, origin, name)
    :destination(number, origin, carrier) => :port_date(number, origin, carrier, name)
    :number | :port_date(_, _, _, _) => panic("this question doesn't ask for a name")
  }
}

fn Desk.names(self) -> read Names {
  if @stage is :carrier(_, _) { @reference.carriers } else { @reference.centers }
}

fn quoted(typed: Str) -> Text { "\"{printf.replace_control_chars(typed)}\"" }
