import ./helpers { date, range }
import ./moves { Decision }

fn row_of(order: Str) -> Row { Row { line: 7, order, content: :bad(:carrier) } }

test "an error has no chains, and a bad row has no numbers either" {
  expect line(row_of("Mill"), :bad_row(:port_date), :error) == "7,Mill,,,ERROR,ERROR,,,,port_date"
  expect line(row_of("Mill"), :unlisted_prefix(range("503-557-0001 to 0020")), :error)
    == "7,Mill,503-557-0001,503-557-0020,ERROR,ERROR,,,,prefix"
}

test "a chain is quoted as a whole if any of its names needs it" {
  steps = [helpers.row("Ash", "Birch", "2019-03-01"), helpers.row("Birch", `"C"`, "2024-07-15")]
  decision = Decision {
    is_allowed: false,
    port_date: date("2027-02-01"),
    origin: Chain { start: "Ash", steps, end: `"C"` },
    destination: Chain { start: "Dale", steps: [], end: "Dale" },
  }

  expect line(row_of("Mill"), :decided(range("503-555-0001"), decision, date("2030-01-01")), :error)
    == "7,Mill,503-555-0001,503-555-0001,NO,ERROR,2030-01-01,"
      + `"Ash > Birch on 2019-03-01 > ""C"" on 2024-07-15",Dale,`
}

test quoted {
  "Ash, OR"      => `"Ash, OR"`
  `12" Pipe`     => `"12"" Pipe"`
  "O'Fallon; MO" => "O'Fallon; MO"
  "\u{feff}Mill" => "\u{feff}Mill"
  "=1+1"         => "=1+1"
}
