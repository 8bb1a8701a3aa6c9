const centers = """
  name,prefixes
  Ash,503-555
  Birch Falls,
  Birch Hill,
  Zone 7,
  """

fn new_desk(
  rate_centers: Str = centers,
  consolidations: Str = "Ash,Birch Hill,2024-07-15",
) -> Desk {
  Desk(
    Reference.parse(
      rate_centers,
      "name\nAcme Wireless\nAcme Telephone\n",
      "absorbed,into,effective\n{consolidations}",
    )
  )
}

// What the agent sees on typing these lines, up to the question that's left open.
fn Desk.talk(edit self, lines: [Str]) -> Text {
  var seen = ""
  for line in lines {
    seen.add("{@prompt()}{line}\n")
    for reply in @hear(line).lines { seen.add("{reply}\n") }
  }

  seen + @prompt().trim()
}

test "a number with a listed prefix needs no rate center" {
  var desk = new_desk()
  expect desk.talk(["5035550142", "wire", "hill", "2024-07-15"]) == """
    Number: 5035550142
      503-555-0142 is in Ash
    Losing carrier: wire
      Acme Wireless
    Destination: hill
      Birch Hill
    Port date: 2024-07-15
    Move 503-555-0142 to Birch Hill, leaving Acme Wireless?
    YES: on 2024-07-15 both are in Birch Hill.
      Number's rate center: Ash
        absorbed into Birch Hill on 2024-07-15
      Destination: Birch Hill (no consolidation applies)

    Number:
    """
}

test "the agent names an unlisted prefix's rate center, and chooses among several matches" {
  var desk = new_desk()
  expect desk.talk(["212-555-0100", "birch", "2", "acme", "tele", "ash", "2030-01-01"]) == """
    Number: 212-555-0100
      No rate center lists the prefix 212-555.
    Number's rate center: birch
      1. Birch Hill
      2. Birch Falls
    Number's rate center (a number from the list, or a name): 2
      Birch Falls
    Losing carrier: acme
      1. Acme Wireless
      2. Acme Telephone
    Losing carrier (a number from the list, or a name): tele
      Acme Telephone
    Destination: ash
      Ash
    Port date: 2030-01-01
    Move 212-555-0100 to Ash, leaving Acme Telephone?
    NO: on 2030-01-01 the number is in Birch Falls, but the destination is in Birch Hill.
      Number's rate center: Birch Falls (no consolidation applies)
      Destination: Ash
        absorbed into Birch Hill on 2024-07-15

    Number:
    """
}

test "a move to a town that isn't listed gets no yes on account of its namesake" {
  var desk = new_desk("name,prefixes\n\"Elk Harbor, WA\",206-555\n", "")
  _ = desk.talk(["206-555-0142", "wire"])
  expect desk.hear("Elk Harbor, OR").lines == ["  1. Elk Harbor, WA"]
  expect desk.hear("2027-01-07").lines == [`  Nothing matches "2027-01-07".`]
}

test "a mistake or a blank line leaves the question open" {
  var desk = new_desk()
  expect desk.hear("555\u{1b}").lines == ["  \"555\u{fffd}\" isn't a number such as 503-555-0142."]
  expect desk.hear(" ").lines.is_empty() and desk.question() == :number
  _ = desk.hear("503-555-0142")
  expect desk.hear("birch").lines == [`  Nothing matches "birch".`] and desk.question() == :carrier
  _ = desk.talk(["wire", "ash"])
  expect desk.hear("2027-02-29").lines == [`  "2027-02-29" isn't a date such as 2027-01-31.`]
  expect desk.question() == :port_date
}

test "a number that's not in the list chooses nothing, even if a name has it" {
  var desk = new_desk()
  _ = desk.talk(["503-555-0142", "wire", "birch"])
  choice = each("0", "3", "7", "99999999999999999999")
  expect desk.hear(choice).lines == ["  The list has no number {choice}."]
  expect desk.hear("1").lines == ["  Birch Hill"]
}

test "a list is forgotten at the next question, and then digits are a search" {
  var desk = new_desk()
  _ = desk.talk(["503-555-0142", "acme", "1"])
  expect desk.hear("1").lines == [`  Nothing matches "1".`]
  expect desk.hear("7").lines == ["  Zone 7"]
}

test "a list outlasts a search that finds nothing, but not one that brings another" {
  var desk = new_desk()
  _ = desk.talk(["503-555-0142", "wire", "birch", "oak"])
  expect desk.hear("7").lines == ["  The list has no number 7."]
  expect desk.hear("zn").lines == ["  1. Zone 7"]
  expect desk.hear("2").lines == ["  The list has no number 2."]
  expect desk.hear("1").lines == ["  Zone 7"]
}

fn desk_with_aliases() -> Desk {
  rate_centers = """
    name,prefixes,aliases
    Ash,503-555,2; ASH
    Ashby,,
    Birch Falls,,"Falls, OR"
    Birch Hill,,Old Quarry; Fall
    1,,One
    """
  var desk = new_desk(rate_centers)
  _ = desk.talk(["503-555-0142", "wire"])
  desk
}

test "an alias with a comma is taken once the agent has confirmed it" {
  var desk = desk_with_aliases()
  expect desk.talk(["falls, or", "1"]) == """
    Destination: falls, or
      1. Birch Falls
    Destination (a number from the list, or a name): 1
      Birch Falls
    Port date:
    """
}

test "digits are an alias only while no list is in force" {
  (search, name) = each(("", "Ash"), ("birch", "Birch Falls"))
  var desk = desk_with_aliases()
  _ = desk.hear(search)
  expect desk.hear("2").lines == ["  {name}"]
}

// Its rate centers are Zone 10, Zone 11 and so on, and none lists a prefix.
fn desk_with_zones(count: Size) -> Desk {
  var zones = "name,prefixes\n"
  for n in 10..10 + count { zones.add("Zone {n},\n") }
  new_desk(zones, "")
}

test "each number in a list chooses the name beside it, and the answer is about that center" {
  var desk = desk_with_zones(12)
  from = each(1..=9)
  to = each(1..=9)
  origin = "Zone {9 + from}"
  destination = "Zone {9 + to}"
  _ = desk.hear("503-555-0142")
  expect desk.hear("zone").lines.has("  {from}. {origin}")
    and desk.hear("{from}").lines == ["  {origin}"]
  _ = desk.hear("wire")
  expect desk.hear("zone").lines.has("  {to}. {destination}")
    and desk.hear("{to}").lines == ["  {destination}"]
  expect desk.hear("2027-01-07").lines[1]
    == if from == to {
      "YES: on 2027-01-07 both are in {origin}."
    } else {
      "NO: on 2027-01-07 the number is in {origin}, but the destination is in {destination}."
    }
}

test "a list that just fits is shown whole, and one more name is counted" {
  count = each(9, 10)
  var desk = desk_with_zones(count)
  _ = desk.hear("503-555-0142")
  expect desk.hear("zone").lines.last()
    == if count == 9 { "  9. Zone 18" } else { "  And 1 more. Type more of the name to see them." }
}

test "a long list is cut short, and says so" {
  var desk = desk_with_zones(12)
  _ = desk.hear("503-555-0142")
  expect desk.hear("zone").lines[8..]
    == ["  9. Zone 18", "  And 3 more. Type more of the name to see them."]
  expect desk.hear("10").lines == ["  The list has no number 10."]
}

test "whatever is typed at any question, the reply is safe to print" (typed: Text) {
  var desk = new_desk()
  _ = desk.talk(["212-555-0100", "ash", "wire", "birch", "1"][..each(0..=5)])
  expect desk.hear(typed).lines.all(line => printf.replace_control_chars(line) == line)
}

type Digit = Int where 0 <= it <= 4
type Action = search(Search) | choose(Digit) | drop_request

// What these find among the names below: several, a lone match to confirm, one to take, or nothing.
table Search | typed: Str {
  zones      | "zone"
  carriers   | "acme"
  scattered  | "zn3"
  whole      | "Zone 2"
  slip       | "3x"
  blank      | ""
}

// The names in a reply's numbered list, as the agent reads them.
fn listed_in(reply: [Text]) -> List<Text> {
  reply.filter_map(line => copy (try line.cut_text(". ").1))
}

test "digits mean the list that was last shown" (actions: List<Action>) {
  var desk = new_desk("name,prefixes\nZone 3,\nZone 1,\nZone 2,\n", ""), shown = List<Text>()
  for action in actions {
    if desk.question() is :number | :port_date {
      desk.cancel()
      _ = desk.hear("503-555-0142")
    }

    asked = desk.question()
    match action {
      :search(search) => {
        listed = listed_in(desk.hear(search.typed).lines)
        if not listed.is_empty() { shown = listed }
      }
      :choose(digit) => {
        reply = desk.hear("{digit}").lines
        if shown.get(digit - 1) is some(name) {
          expect reply == ["  {name}"]
        } else if not shown.is_empty() {
          expect reply == ["  The list has no number {digit}."]
        }
      }
      :drop_request => desk.cancel()
    }

    if desk.question() != asked { shown = [] }
    expect desk.prompt().contains("a number from the list") == not shown.is_empty()
  }
}
