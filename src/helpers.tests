import time { Date }
import ./consolidations { Consolidation }
import ./phone { Range }
import ./reference { Reference }

pub fn date(text: Str) -> Date { Date.read(text) else panic("a test's dates are valid") }

pub fn row(absorbed: Str, into: Str, effective: Str = "2020-01-01") -> Consolidation {
  Consolidation { absorbed, into, effective: date(effective) }
}

// Generated consolidations use few centers and days, so that chains, cycles and ties are common.
pub type Center = a | b | c | d | e | f
pub type Day = Int where 1 <= it <= 5
pub data Drawn { absorbed: Center, into: Center, day: Day }

pub fn january(day: Day) -> Date { date("2020-01-0{day}") }

// Keeps the first consolidation that was drawn for each absorbed center.
pub fn rows_of(drawn: [Drawn]) -> List<Consolidation> {
  var rows = List<Consolidation>()
  for each_drawn in drawn {
    Drawn { absorbed, into, day } = each_drawn
    if rows.any(earlier => earlier.absorbed == absorbed.name) { continue }
    rows.push(Consolidation { absorbed: absorbed.name, into: into.name, effective: january(day) })
  }

  rows
}

// A slow model: there's a cycle if rows remain once those that lead nowhere are dropped repeatedly.
pub fn has_cycle(rows: [Consolidation]) -> Bool {
  var left = copy rows
  for _ in rows {
    left = left.filter(step => left.any(next => next.absorbed == step.into))
  }

  not left.is_empty()
}

// Leaves out each row that would close a cycle.
pub fn without_cycles(rows: [Consolidation]) -> List<Consolidation> {
  var kept = List<Consolidation>()
  for step in rows {
    if not has_cycle(kept + [step]) { kept.push(step) }
  }

  kept
}

pub fn range(text: Str) -> Range { Range.parse(text) else panic("a test's ranges are valid") }

// Birch absorbed Ash in 2020, and will absorb Cedar in 2030. No center lists 503-557.
pub fn small_reference() -> Reference {
  Reference.parse(
    "name,prefixes\nAsh,503-555\nBirch Hill,503-556\nCedar,503-558\nDale,206-555\n",
    "name\nAcme Fiber\n",
    "absorbed,into,effective\nAsh,Birch Hill,2020-01-01\nCedar,Birch Hill,2030-01-01\n",
  ) catch _ {
    panic("a test's reference files are valid")
  }
}
