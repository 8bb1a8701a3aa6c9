import ./helpers { date, range, small_reference }

fn checker() -> Checker { Checker(small_reference()) }

fn request_row(numbers: Str, order: Str = "Mill", rate_center: Text? = none) -> Row {
  request = Request {
    numbers: range(numbers),
    destination: "Birch Hill",
    port_date: date("2027-02-01"),
    rate_center,
  }

  Row { line: 2, order, content: :good(request) }
}

fn decided(numbers: Str, origin: Str, allowed_from: Date? = none) -> Result {
  known = small_reference().consolidations
  decision = moves.decide(known, origin, "Birch Hill", date("2027-02-01"))
  :decided(range(numbers), decision, allowed_from)
}

test "each prefix of a row has its own result, and an unlisted one doesn't stop the others" {
  expect checker().results(request_row("503-555-9990 to 503-558-0009")) == [
    decided("503-555-9990 to 9999", "Ash"),
    decided("503-556-0000 to 9999", "Birch Hill"),
    :unlisted_prefix(range("503-557-0000 to 9999")),
    decided("503-558-0000 to 0009", "Cedar", date("2030-01-01")),
  ]
}

test "a row's rate center is used only for a prefix that no center lists" {
  row = request_row("503-556-9999 to 503-557-0000", rate_center: "Dale")
  expect checker().results(row)
    == [decided("503-556-9999", "Birch Hill"), decided("503-557-0000", "Dale")]
}

table number_that_gets(answer: Answer) -> Str {
  :yes   => "503-555-0100"
  :no    => "503-558-0100"
  :error => "503-557-0100"
}

test "an order's answer is the worst of its rows', even if they're apart" (drawn: List<Answer>) {
  var rows: List<Row> = [request_row("503-555-0100", "MILL")]
  for answer in drawn {
    rows.push(request_row("503-556-0100", "Other"))
    rows.push(request_row(number_that_gets(answer)))
  }

  answers = checker().order_answers(rows)
  worst: Answer = if drawn.has(:error) { :error } else if drawn.has(:no) { :no } else { :yes }
  expect answers.get("mill") == worst
  expect drawn.is_empty() or answers.get("other") == :yes
}

test "a bad row has one result, which makes its order an error" {
  bad = Row { line: 3, order: "mill", content: :bad(:carrier) }
  expect checker().results(bad) == [:bad_row(:carrier)]
  expect checker().order_answers([bad, request_row("503-555-0100")]).values() == [:error]
}
