// Whole runs on generated files, compared with slow models and with each other. The models call
// none of the code that they check.
import server/scenarios { CommandResult, run_command, write_file }
import ../consolidations { Consolidation }
import ../helpers { Center, Day, Drawn, has_cycle, january, rows_of, without_cycles }
import ./fixtures { with_desk }
import ./steps { orders_header, printing_results, run_orders }

// Each center lists one prefix. The consolidations spell its name in capitals.
fn write_reference(rows: [Consolidation]) {
  centers = Center.all.map(center => "{center.name},503-20{Int(center)}\n").join("")
  steps = rows.map(row => "{row.absorbed},{row.into},{row.effective}\n".upper_ascii()).join("")
  write_file("ref/rate_centers.csv", "name,prefixes\n{centers}")
  write_file("ref/consolidations.csv", "absorbed,into,effective\n{steps}")
}

data ModelChain { start: Text, steps: List<Consolidation>, end: Text }

// A slow model of resolving a center on a day.
fn model_chain(rows: [Consolidation], start: Center, day: Day) -> ModelChain {
  var end: Text = start.name, steps = List<Consolidation>()
  while rows.first_where(row => row.absorbed == end and row.effective.day <= day) is some(row) {
    steps.push(row)
    end = row.into
  }

  ModelChain { start: start.name, steps, end }
}

// As the prompt shows it.
fn ModelChain.lines(self, title: Str) -> Text {
  remark = if @steps.is_empty() { " (no consolidation applies)" } else { "" }
  steps = @steps.map(step => "    absorbed into {step.into} on {step.effective}\n").join("")
  "  {title}: {@start}{remark}\n{steps}"
}

// As an order's result shows it.
fn ModelChain.cell(self) -> Text {
  @start + @steps.map(step => " > {step.into} on {step.effective}").join("")
}

test "a file is refused exactly when it has a cycle" (drawn: List<Drawn>) with scenarios {
  with_desk(() => {
    rows = rows_of(drawn)
    write_reference(rows)
    run = run_command("ref")
    if has_cycle(rows) {
      expect run.exit_code == 2 and run.stdout == "" and run.stderr.contains("there's a cycle")
    } else {
      expect run == CommandResult { stdout: "Number:\n" }
    }
  })
}

data Request { origin: Center, has_listed_prefix: Bool, destination: Center, day: Day }
type Requests = List<Request> where 1 <= it.size <= 4

// What the agent types for a request, and what the desk should print.
fn model_request(rows: [Consolidation], request: Request) -> (Text, Text) {
  Request { origin, has_listed_prefix, destination, day } = request
  number = if has_listed_prefix { "503-20{Int(origin)}-0142" } else { "212-555-0142" }
  var typed = "{number}\n", printed = "Number:\n"
  if has_listed_prefix {
    printed.add("  {number} is in {origin.name}\n")
  } else {
    typed.add("{origin.name}\n")
    printed.add("  No rate center lists the prefix 212-555.\n")
    printed.add("Number's rate center:\n  {origin.name}\n")
  }

  date = january(day)
  typed.add("wire\n{destination.name}\n{date}\n")
  printed.add("Losing carrier:\n  Acme Wireless\nDestination:\n  {destination.name}\nPort date:\n")
  printed.add("Move {number} to {destination.name}, leaving Acme Wireless?\n")

  from = model_chain(rows, origin, day)
  to = model_chain(rows, destination, day)
  answer = if from.end == to.end {
    "YES: on {date} both are in {to.end}."
  } else {
    "NO: on {date} the number is in {from.end}, but the destination is in {to.end}."
  }

  chains = from.lines("Number's rate center") + to.lines("Destination")
  (typed, "{printed}{answer}\n{chains}\n")
}

test "a run of requests prints just what a plain model does" (
  drawn: List<Drawn>,
  requests: Requests,
) with scenarios {
  with_desk(() => {
    rows = without_cycles(rows_of(drawn))
    write_reference(rows)
    modeled = requests.map(request => model_request(rows, request))
    expect run_command("ref", input: modeled.map(((typed, _)) => copy typed).join(""))
      == CommandResult {
        stdout: modeled.map(((_, printed)) => copy printed).join("") + "Number:\n",
      }
  })
}

// A number in 503-200 to 503-207. No center lists the last two of those prefixes.
type Exchange = Int where 0 <= it <= 7

table Ending | digits: Str {
  lowest     | "0000"
  middle     | "0142"
  highest    | "9999"
}

data Point { exchange: Exchange, ending: Ending }

fn Point.place(self) -> Int { @exchange * 3 + Int(@ending) }

fn Point.written(self) -> Text { "503-20{@exchange}-{@ending.digits}" }

table OrderName | written: Str {
  mill          | "Mill"
  shouted       | "MILL"
  bay           | "Bay"
  cove          | "Cove"
}

type Flaw = order | numbers | carrier | destination | port_date | rate_center

data OrderRow {
  order: OrderName,
  ends: (Point, Point),
  destination: Center,
  day: Day,
  rate_center: Center?,
  flaw: Flaw?,
}

type OrderRows = List<OrderRow> where 1 <= it.size <= 6

fn OrderRow.bounds(self) -> (Point, Point) {
  (a, b) = @ends
  if a.place() <= b.place() { (a, b) } else { (b, a) }
}

fn OrderRow.written(self) -> Text {
  (first, last) = @bounds()
  var cells: List<Text> = [
    @order.written,
    "{first.written()} to {last.written()}",
    "acme wireless",
    @destination.name.upper_ascii(),
    "{january(@day)}",
    @rate_center?.name else "",
  ]
  if @flaw is some(flaw) { cells[Int(flaw)] = "?\t?" }
  cells.join(",") + "\n"
}

fn OrderRow.is_in_order_of(self, other: OrderRow) -> Bool {
  @flaw != :order
    and other.flaw != :order
    and @order.written.equals_no_case_ascii(other.order.written)
}

// A row that has a number in common with another also has one of the drawn points in common.
fn OrderRow.has_place(self, place: Int) -> Bool {
  @flaw != :numbers and @bounds().0.place() <= place <= @bounds().1.place()
}

// `rest` is the cells that come after the order's answer.
data ModelResult { bounds: Text, answer: Text, rest: Text }

fn model_results(rows: [Consolidation], file: [OrderRow], row: OrderRow) -> List<ModelResult> {
  is_duplicate = List
    .filled_by(24, place => place)
    .any(
      place => row.has_place(place)
        and file.count(other => other.is_in_order_of(row) and other.has_place(place)) > 1
    )
  if row.flaw is not none or is_duplicate {
    return [
      ModelResult { bounds: ",", answer: "ERROR", rest: ",,,{row.flaw?.name else "duplicate"}" },
    ]
  }

  (first, last) = row.bounds()
  var modeled = List<ModelResult>()
  for exchange in first.exchange..=last.exchange {
    low = if exchange == first.exchange { first.ending.digits } else { "0000" }
    high = if exchange == last.exchange { last.ending.digits } else { "9999" }
    bounds = "503-20{exchange}-{low},503-20{exchange}-{high}"
    origin = if exchange < 6 { some(Center.all[exchange]) } else { row.rate_center }
    modeled.push(
      if origin is some(center) {
        model_decision(rows, row, center, bounds)
      } else {
        ModelResult { bounds, answer: "ERROR", rest: ",,,prefix" }
      }
    )
  }

  modeled
}

fn model_decision(
  rows: [Consolidation],
  row: OrderRow,
  origin: Center,
  bounds: Str,
) -> ModelResult {
  from = model_chain(rows, origin, row.day)
  to = model_chain(rows, row.destination, row.day)
  chains = "{from.cell()},{to.cell()},"
  if from.end == to.end {
    return ModelResult { bounds, answer: "YES", rest: ",{chains}" }
  }

  for day in row.day + 1..=5 {
    if model_chain(rows, origin, day).end == model_chain(rows, row.destination, day).end {
      return ModelResult { bounds, answer: "NO", rest: "{january(day)},{chains}" }
    }
  }

  ModelResult { bounds, answer: "NO", rest: ",{chains}" }
}

test "a file of orders prints just what a plain model does" (drawn: List<Drawn>, file: OrderRows)
    with scenarios {
  with_desk(() => {
    rows = without_cycles(rows_of(drawn))
    write_reference(rows)
    var printed = ""
    for at, row in file {
      answers = (file.filter(other => other.is_in_order_of(row)) + [row])
        .flat_map(other => model_results(rows, file, other))
        .map(modeled => copy modeled.answer)
      order_answer = if answers.has("ERROR") {
        "ERROR"
      } else if answers.has("NO") {
        "NO"
      } else {
        "YES"
      }

      order = if row.flaw == :order { "" } else { row.order.written }
      for modeled in model_results(rows, file, row) {
        ModelResult { bounds, answer, rest } = modeled
        printed.add("{at + 2},{order},{bounds},{answer},{order_answer},{rest}\n")
      }
    }

    expect run_orders(orders_header + file.map(row => row.written()).join(""))
      == printing_results(printed, exit_code: if printed.contains("ERROR") { 1 } else { 0 })
  })
}

// The answer and the two chains that the prompt gives, written as they are in a result.
fn ask_at_prompt(number: Str, row: OrderRow, port_date: Str) -> List<Text> {
  is_listed = not number.starts_with("503-206") and not number.starts_with("503-207")
  origin = if is_listed { "" } else { row.rate_center?.name else "" }
  run = run_command("ref", input: "{number}\n{origin}\nwire\n{row.destination.name}\n{port_date}\n")
  expect run.exit_code == 0
  var cells = List<Text>()
  for line in run.stdout.replace(" (no consolidation applies)", "").lines() {
    (title, some(rest)) = line.replace("    absorbed into", "step:").cut_text(": ") else continue
    match title {
      "YES" | "NO" => cells.push(title)
      "step" => cells[cells.size - 1].add(" > {rest}")
      else => cells.push(rest)
    }
  }

  cells
}

test "the prompt agrees with each result, and says yes from its allowed_from on" (
  drawn: List<Drawn>,
  row: OrderRow,
) with scenarios {
  with_desk(() => {
    write_reference(without_cycles(rows_of(drawn)))
    printed = run_orders(orders_header + OrderRow { ..row, flaw: none }.written()).stdout
    for line in printed.lines()[1..] {
      [_, _, first, last, answer, _, allowed_from, from, to, ""] =
        line.split(',').list() else continue
      for number in [first, last] {
        expect ask_at_prompt(number, row, "{january(row.day)}") == [answer, from, to]
      }

      if not allowed_from.is_empty() {
        day_before = helpers.date(allowed_from).plus_days(-1) else panic("it's a day in 2020")
        expect ask_at_prompt(first, row, allowed_from)[0] == "YES"
        expect ask_at_prompt(first, row, "{day_before}")[0] == "NO"
      }
    }
  })
}

// Gives each of write_reference's centers two aliases. A carrier has one of them too.
fn write_aliases() {
  centers = Center.all.map(center => {
    "{center.name},503-20{Int(center)},Old {center.name}; Was {center.name}\n"
  })

  write_file("ref/rate_centers.csv", "name,prefixes,aliases\n{centers.join("")}")
  write_file("ref/carriers.csv", "name,aliases\nAcme Wireless,Was a\nAcme Telephone,Was b\n")
}

// Puts an alias in place of each line or cell that gives a center or the carrier.
fn by_aliases(text: Str) -> Text {
  text.lines().map(line => line.split(',').map(cell => alias_for(cell)).join(",") + "\n").join("")
}

fn alias_for(cell: Str) -> Text {
  if cell is "wire" | "acme wireless" { return "was a" }
  if Center.from_name(cell.lower_ascii()) is some(center) { "WAS {center.name}" } else { cell }
}

test "requests by alias get what their listed names get from files without aliases" (
  drawn: List<Drawn>,
  requests: Requests,
) with scenarios {
  with_desk(() => {
    rows = without_cycles(rows_of(drawn))
    write_reference(rows)
    input = requests.map(request => model_request(rows, request).0).join("")
    by_names = run_command("ref", input: input)
    write_aliases()
    expect by_aliases(input).contains("was a\nWAS ")
    expect run_command("ref", input: by_aliases(input)) == by_names
    expect run_command("ref", input: input) == by_names
  })
}

test "orders by alias get what their listed names get from files without aliases" (
  drawn: List<Drawn>,
  file: OrderRows,
) with scenarios {
  with_desk(() => {
    write_reference(without_cycles(rows_of(drawn)))
    text = orders_header + file.map(row => row.written()).join("")
    by_names = run_orders(text)
    write_aliases()
    expect by_aliases(text) != text
    expect run_orders(by_aliases(text)) == by_names and run_orders(text) == by_names
  })
}
