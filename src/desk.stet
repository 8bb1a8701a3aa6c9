// The conversation with the agent: which question comes next, and the reply to each line.
import printf
import time { Date }
import unicode
import ./moves
import ./names { Names }
import ./phone { Number }
import ./reference { Reference }

// As many as can be chosen with one digit.
const max_offered = 9

pub table Question | label: Str {
  number           | "Number"
  origin           | "Number's rate center"
  carrier          | "Losing carrier"
  destination      | "Destination"
  port_date        | "Port date"
}

// The question that's open, with the answers so far.
type Stage =
  | number
  | origin(number: Number)
  | carrier(number: Number, origin: Text)
  | destination(number: Number, origin: Text, carrier: Text)
  | port_date(number: Number, origin: Text, carrier: Text, destination: Text)

pub type Desk {
  reference: Reference,
  stage: Stage = :number,
  offered: List<Text> = [],  // The numbered names that were last shown for the open question.
}

pub fn Desk.new(take reference: Reference) -> Desk { Desk { reference } }

pub fn Desk.question(self) -> Question {
  match @stage {
    :number => :number
    :origin(_) => :origin
    :carrier(_, _) => :carrier
    :destination(_, _, _) => :destination
    :port_date(_, _, _, _) => :port_date
  }
}

pub fn Desk.prompt(self) -> Text {
  hint = if @offered.is_empty() { "" } else { " (a number from the list, or a name)" }
  "{@question().label}{hint}: "
}

// Takes a line that the agent typed, and returns the lines to print.
pub fn Desk.hear(edit self, line: Str) -> List<Text> {
  typed = unicode.trim(line)
  if typed.is_empty() { return [] }
  stage = copy @stage
  match stage {
    :number => @hear_number(typed)
    :origin(number) => @hear_name(typed, origin => :carrier(number, origin))
    :carrier(number, origin) => @hear_name(typed, carrier => :destination(number, origin, carrier))
    :destination(number, origin, carrier) =>
      @hear_name(typed, destination => :port_date(number, origin, carrier, destination))
    :port_date(number, origin, carrier, destination) => {
      port_date =
        Date.read(typed) else return ["  {quoted(typed)} isn't a date such as 2027-01-31."]
      decision = moves.decide(@reference.consolidations, origin, destination, port_date)
      @stage = :number
      ["Move {number} to {destination}, leaving {carrier}?"] + decision.lines() + [""]
    }
  }
}

// The names that could answer the open question and match what's typed so far, best first.
pub fn Desk.completions(self, typed: Str) -> List<Text> {
  match @question() {
    :origin | :carrier | :destination => @names().matches(typed)
    :number | :port_date => []
  }
}

// Drops the request that's under way.
pub fn Desk.cancel(edit self) {
  @stage = :number
  @offered = []
}

fn Desk.hear_number(edit self, typed: Str) -> List<Text> {
  number =
    Number.parse(typed) else return ["  {quoted(typed)} isn't a number such as 503-555-0142."]
  if @reference.center_of(number) is some(origin) {
    @stage = :carrier(number, origin)
    ["  {number} is in {origin}"]
  } else {
    @stage = :origin(number)
    ["  No rate center lists the prefix {number.prefix}."]
  }
}

fn Desk.hear_name(edit self, typed: Str, next_stage: fn(Str) -> Stage) -> List<Text> {
  // While a list is showing, digits choose from it, and are never searched for.
  meaning: names.Meaning = if not @offered.is_empty() and typed.bytes.all(byte => byte.is_digit()) {
    :certain(@chosen(typed) else return ["  The list has no number {typed}."])
  } else {
    @names().interpret(typed)
  }

  @offered = []
  match meaning {
    :certain(name) => {
      @stage = next_stage(name)
      ["  {name}"]
    }
    :one_of(matches) => @offer(matches)
    :unknown => ["  Nothing matches {quoted(typed)}."]
  }
}

fn Desk.chosen(self, digits: Str) -> Str? {
  choice = try digits.to_int()
  try @offered.get(choice - 1)
}

fn Desk.names(self) -> read Names {
  if @stage is :carrier(_, _) { @reference.carriers } else { @reference.centers }
}

fn Desk.offer(edit self, matches: [Text]) -> List<Text> {
  @offered = matches.first_items(max_offered)
  var lines = List<Text>()
  for index, name in @offered { lines.push("  {index + 1}. {name}") }
  hidden = matches.size - @offered.size
  if hidden > 0 {
    lines.push("  And {hidden.with_commas()} more. Type more of the name to see them.")
  }

  lines
}

fn quoted(typed: Str) -> Text { "\"{printf.replace_control_chars(typed)}\"" }
