// The dated consolidations of rate centers, and how a center resolves through them.
import time { Date }

// One rate center was absorbed into another. Both are named as the list of rate centers spells
// them.
pub data Consolidation { absorbed: Text, into: Text, effective: Date }

pub type Conflict =
  | absorbed_twice(first: Size, second: Size)  // Both are positions among the given consolidations.
  | cycle(steps: List<Consolidation>)

// Consolidations that have no conflict, so that every center has one final center on any date.
pub type Consolidations { by_absorbed: Map<Text, Consolidation> }

pub fn Consolidations.of(rows: [Consolidation]) -> Consolidations {
  by_absorbed = index_by_absorbed(rows)
  refuse_cycles(by_absorbed)
  Consolidations { by_absorbed }
}

fn index_by_absorbed(rows: [Consolidation]) -> Map<Text, Consolidation> {
  var by_absorbed = Map<Text, Consolidation>()
  for second, row in rows {
    if by_absorbed.has(row.absorbed) {
      first = rows.find_where(earlier => earlier.absorbed == row.absorbed)
        else panic("the row itself matches")
      fail Conflict.absorbed_twice(first, second)
    }

    by_absorbed[row.absorbed] = row
  }

  by_absorbed
}

// Dates are ignored, since on a late enough port date every consolidation applies. A walk stops at
// a center that an earlier walk has cleared, so the time is linear however long the chains are.
fn refuse_cycles(by_absorbed: Map<Text, Consolidation>) {
  var cleared = Set<Text>()
  for start, _ in by_absorbed {
    var path = List<Consolidation>(), positions = Map<Text, Size>(), center = copy start
    while not cleared.has(center) and by_absorbed.get(center) is some(step) {
      if positions.get(center) is some(at) { fail Conflict.cycle(path[at..]) }
      positions[center] = path.size
      path.push(step)
      center = step.into
    }

    for step in path { cleared.add(step.absorbed) }
  }
}

// The consolidations that lead from the center `start` to the center `end`, in order.
pub data Chain { start: Text, steps: List<Consolidation>, end: Text }

// Follows the consolidations that are in effect on the date, as far as they go.
pub fn Consolidations.resolve(self, center: Str, date: Date) -> Chain {
  var steps = List<Consolidation>(), end: Text = center
  while @by_absorbed.get(end) is some(step) and step.effective <= date {
    steps.push(step)
    end = step.into
  }

  Chain { start: center, steps, end }
}
