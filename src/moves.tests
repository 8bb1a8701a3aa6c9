import ./consolidations { Consolidation }
import ./helpers { Center, Day, Drawn, date, january, row, rows_of, without_cycles }

fn valley() -> Consolidations {
  Consolidations.of([
    row("Ash", "Birch", "2019-03-01"),
    row("Birch", "Cedar", "2024-07-15"),
    row("Dale", "Cedar", "2021-01-01"),
  ])
}

test "a move is allowed from the day that the two chains meet, and both are shown" {
  expect decide(valley(), "Ash", "Dale", date("2024-07-15")).lines() == [
    "YES: on 2024-07-15 both are in Cedar.",
    "  Number's rate center: Ash",
    "    absorbed into Birch on 2019-03-01",
    "    absorbed into Cedar on 2024-07-15",
    "  Destination: Dale",
    "    absorbed into Cedar on 2021-01-01",
  ]
}

test "a move is refused the day before its chains meet, and the later consolidation isn't shown" {
  expect decide(valley(), "Ash", "Cedar", date("2024-07-14")).lines() == [
    "NO: on 2024-07-14 the number is in Birch, but the destination is in Cedar.",
    "  Number's rate center: Ash",
    "    absorbed into Birch on 2019-03-01",
    "  Destination: Cedar (no consolidation applies)",
  ]
}

test "every step of the destination's chain is shown" {
  expect decide(valley(), "Elm", "Ash", date("2024-07-15")).lines() == [
    "NO: on 2024-07-15 the number is in Elm, but the destination is in Cedar.",
    "  Number's rate center: Elm (no consolidation applies)",
    "  Destination: Ash",
    "    absorbed into Birch on 2019-03-01",
    "    absorbed into Cedar on 2024-07-15",
  ]
}

test "a move within one center is always allowed" {
  port_date = date(each("1900-01-01", "2020-01-01", "9999-12-31"))
  expect decide(valley(), "Ash", "Ash", port_date).is_allowed
}

// A model that follows no chain: it pools the territory of the two centers in each consolidation.
fn territory(rows: [Consolidation], center: Str, port_date: Date) -> Set<Text> {
  var pooled = Set<Text>()
  pooled.add(center)
  for _ in rows {
    for step in rows {
      if step.effective > port_date { continue }
      if pooled.has(step.absorbed) { pooled.add(step.into) }
      if pooled.has(step.into) { pooled.add(step.absorbed) }
    }
  }

  pooled
}

test "a move is allowed exactly within the pooled territory" (drawn: List<Drawn>, day: Day) {
  rows = without_cycles(rows_of(drawn))
  known = Consolidations.of(rows)
  for origin in Center.all {
    pooled = territory(rows, origin.name, january(day))
    for destination in Center.all {
      expect decide(known, origin.name, destination.name, january(day)).is_allowed
        == pooled.has(destination.name)
    }
  }
}
