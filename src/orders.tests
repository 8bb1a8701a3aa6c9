import ./helpers { date, range, small_reference }

fn rows_of(lines: [Text]) -> List<Row> {
  header = "order,numbers,carrier,destination,port_date,rate_center\n"
  parse(header + lines.join("\n"), small_reference())
}

fn problems(lines: [Text]) -> List<Text> {
  rows_of(lines).map(row => if row.content is :bad(problem) { copy problem.name } else { "" })
}

test "a good row keeps its order as it was written, and its centers as they're listed" {
  request = Request {
    numbers: range("503-555-0100 to 0199"),
    destination: "Birch Hill",
    port_date: date("2027-02-01"),
    rate_center: "Ash",
  }

  expect rows_of([" Mill\t,503-555-0100 to 0199,ACME FIBER, birch hill ,2027-02-01,ash"])
    == [Row { line: 2, order: "Mill", content: :good(request) }]
}

test "a row's problem is its first bad cell" {
  good = ["Mill", "503-555-0100", "Acme Fiber", "Birch Hill", "2027-02-01", "Ash"]
  bad = ["M\till", "555-0100", "Acme", "Birch", "2027-02-29", "As"]
  names = ["order", "numbers", "carrier", "destination", "port_date", "rate_center"]
  first = each(0..6)
  second = each(0..6)
  cells = List.filled_by(6, at => if at == first or at == second { bad[at] } else { good[at] })
  expect problems([cells.join(",")]) == [names[min(first, second)]]
}

test "a carrier isn't taken for a rate center, or the other way round" {
  expect problems([
    "a,503-555-0100,Ash,Ash,2027-02-01,",
    "b,503-555-0100,Acme Fiber,Acme Fiber,2027-02-01,",
    "c,503-555-0100,Acme Fiber,Ash,2027-02-01,Acme Fiber",
  ]) == ["carrier", "destination", "rate_center"]
}

test "an order that's blank or has a control character is left blank" {
  order = each("", " ", "\"a\nb\"", "a\u{1b}[2J", "a\u{7f}", "a\u{9b}b", "a\u{202e}b")
  expect rows_of(["{order},503-555-0100,Acme Fiber,Ash,2027-02-01,"])
    == [Row { line: 2, order: "", content: :bad(:order) }]
}

test "a row is skipped only if all of its cells are blank" {
  filled = each(0..6)
  lone_cell = List.filled_by(6, at => if at == filled { "x" } else { "" }).join(",")
  expect rows_of([",,,,,", " ,\t,\u{a0},,\"\",", lone_cell]).map(row => row.line) == [4]
}

test "a row with another problem keeps it, and still makes a duplicate of a good one" {
  expect problems([
    "Mill,503-555-0100,Acme Fiber,Ash,2027-02-01,",
    "Other,503-555-0100,Acme Fiber,Ash,2027-02-01,",
    "MILL,503-555-0000 to 0100,Acme Fiber,Ash,2027-02-01,Nowhere",
  ]) == ["duplicate", "", "rate_center"]
}

test "a row whose numbers are bad makes no duplicate" {
  expect problems([
    "Mill,503-555-0100,Acme Fiber,Ash,2027-02-01,",
    "Mill,503-555-0100 to 0000,Acme Fiber,Ash,2027-02-01,",
  ]) == ["", "numbers"]
}

test "orders are the same in any case, and differ by their accents" {
  lines =
    ["Peña", "PEN\u{303}A", "Pena"].map(order => "{order},503-555-0100,Acme Fiber,Ash,2027-02-01,")
  expect problems(lines) == ["duplicate", "duplicate", ""]
}
