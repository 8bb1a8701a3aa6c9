import random
import ./helpers { Center, Day, Drawn, date, has_cycle, january, row, rows_of, without_cycles }

test "a chain is followed as far as the date allows" {
  first = row("A", "B", "2020-06-01")
  second = row("B", "C", "2022-06-01")
  known = Consolidations.of([second, first])
  expect known.resolve("A", date("2020-05-31")) == Chain { start: "A", steps: [], end: "A" }
  expect known.resolve("A", date("2020-06-01")) == Chain { start: "A", steps: [first], end: "B" }
  expect known.resolve("A", date("2022-05-31")).end == "B"
  expect known.resolve("A", date("9999-12-31"))
    == Chain { start: "A", steps: [first, second], end: "C" }
  expect known.resolve("C", date("9999-12-31")).steps.is_empty()
}

test "a center can be absorbed into one that's already gone" {
  known = Consolidations.of([row("A", "B", "2022-01-01"), row("B", "C", "2020-01-01")])
  expect known.resolve("A", date("2021-01-01")).end == "A"
  expect known.resolve("A", date("2022-01-01")).end == "C"
}

test "with no consolidations, a center resolves to itself" {
  expect Consolidations.of([]).resolve("A", date("2020-01-01")).end == "A"
}

test "a cycle is refused whatever its dates, and is reported without what leads into it" {
  expect Consolidations.of([row("A", "A")]) fails :cycle(_)
  ring = [row("B", "C", "2001-01-01"), row("C", "B", "9999-01-01")]
  _ = Consolidations.of([row("A", "B"), ring[0], ring[1]]) catch conflict {
    expect conflict == :cycle(ring)
    return
  }

  expect false
}

test "a center that's absorbed twice is refused" {
  expect Consolidations.of([
    row("A", "B"),
    row("D", "B"),
    row("A", "C", "2021-01-01"),
  ]) fails :absorbed_twice(0, 2)
}

test "exactly the consolidations that have a cycle are refused" (drawn: List<Drawn>) {
  rows = rows_of(drawn)
  if has_cycle(rows) {
    expect Consolidations.of(rows) fails :cycle(_)
  } else {
    _ = Consolidations.of(rows)
  }
}

test "two centers are joined by the latest step before their chains meet" {
  known = Consolidations.of([
    row("A", "B", "2024-01-01"),
    row("B", "C", "2022-01-01"),
    row("D", "C", "2023-01-01"),
    row("C", "E", "9999-12-31"),
  ])
  since = date("2020-01-01")
  shortcuts = known.shortcuts()
  expect known.first_joined("A", "D", since, shortcuts) == date("2024-01-01")
  expect known.first_joined("D", "B", since, shortcuts) == date("2023-01-01")
  expect known.first_joined("C", "B", since, shortcuts) == date("2022-01-01")
  expect known.first_joined("A", "E", since, shortcuts) == date("9999-12-31")
  expect known.first_joined("A", "F", since, shortcuts) is none
  expect known.first_joined("A", "A", since, shortcuts) == since
}

test "the first date that joins two centers is the one found by trying each" (
  drawn: List<Drawn>,
  since: Day,
) {
  known = Consolidations.of(without_cycles(rows_of(drawn)))
  dates = january(since).through(january(5))
  for a in Center.all {
    for b in Center.all {
      expect known.first_joined(a.name, b.name, january(since), known.shortcuts())
        == dates.first_where(on => known.resolve(a.name, on).end == known.resolve(b.name, on).end)
    }
  }
}

// Each center is absorbed into one of the last few before it, so chains are long and they branch.
test "shortcuts along long chains skip no date, and never pass where two chains meet" (seed: u64) {
  var rng = random.new(seed), rows = List<Consolidation>()
  dates = january(1).through(date("2020-01-31"))
  for n in 1..40 {
    if rng.below(20) == 0 { continue }
    into = max(0, n - 1 - rng.below(3))
    rows.push(Consolidation { absorbed: "{n}", into: "{into}", effective: dates[rng.below(31)] })
  }

  rng.shuffle(edit rows)
  known = Consolidations.of(rows)
  shortcuts = known.shortcuts()
  a = "{rng.below(40)}"
  for n in 0..40 {
    expect known.first_joined(a, "{n}", january(1), shortcuts)
      == dates.first_where(on => known.resolve(a, on).end == known.resolve("{n}", on).end)
  }
}
