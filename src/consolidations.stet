// The dated consolidations of rate centers, and how a center resolves through them.
import time { Date }

part shortcuts, proofs/shortcuts

// One rate center was absorbed into another. Both are spelled as in the list of rate centers.
pub data Consolidation { absorbed: Text, into: Text, effective: Date }

pub type Conflict =
  | absorbed_twice(first: Size, second: Size)  // Both are positions among the given consolidations.
  | cycle(steps: List<Consolidation>)

// Consolidations that have no conflict, so that every center has one final center on any date.
pub type Consolidations { by_absorbed: Map<Text, Consolidation>, depths: Depths }
  // Each step leads to a center of less depth, which is why no chain can go on forever.
  claim every center, step in @by_absorbed {
    step.absorbed == center and depth(@depths, step.into) < depth(@depths, center)
  }

// How many consolidations lead on from each absorbed center, whatever their dates.
type Depths = Map<Text, Size>

fn depth(depths: Depths, center: Str) -> Size { depths.get(center) else 0 }

pub spec fn Consolidations.has(self, step: Consolidation) -> Bool {
  @by_absorbed.get(step.absorbed) == step
}

// Each step begins at the center that the one before it led to.
pub spec fn is_linked(steps: [Consolidation]) -> Bool {
  every i in 1..steps.size { steps[i - 1].into == steps[i].absorbed }
}

pub spec fn is_cycle(steps: [Consolidation]) -> Bool {
  steps.size > 0 and is_linked(steps) and steps[steps.size - 1].into == steps[0].absorbed
}

pub fn Consolidations.of(rows: [Consolidation]) -> Consolidations {
  claim terminates

  // No consolidation is lost or made up.
  claim if succeeds {
    every step: Consolidation { result.has(step) == rows.has(step) }
  }

  // Rows that have a cycle are always refused.
  claim if succeeds {
    every steps: List<Consolidation> { not is_among(:cycle(steps), rows) }
  }

  // The rows are only refused for a conflict that they really have.
  claim if fails Conflict(conflict) { is_among(conflict, rows) }

  by_absorbed = index_by_absorbed(rows)
  depths = measure_depths(by_absorbed)
  known = Consolidations { by_absorbed, depths }
  prove every steps: List<Consolidation> { not is_among(:cycle(steps), rows) } by {
    if is_among(:cycle(steps), rows) { depth_falls(known, steps, steps.size - 1) }
  }

  known
}

pub spec fn is_among(conflict: Conflict, rows: [Consolidation]) -> Bool {
  match conflict {
    :absorbed_twice(first, second) =>
      first < second < rows.size and rows[first].absorbed == rows[second].absorbed
    :cycle(steps) => is_cycle(steps) and every step in steps { rows.has(step) }
  }
}

fn index_by_absorbed(rows: [Consolidation]) -> Map<Text, Consolidation> {
  claim terminates
  claim if succeeds {
    every row in rows { result.get(row.absorbed) == row }
  }

  claim if succeeds {
    every center, row in result { row.absorbed == center and rows.has(row) }
  }

  claim if fails Conflict(conflict) { is_among(conflict, rows) }

  var by_absorbed = Map<Text, Consolidation>()
  for second, row in rows {
    invariant every done in rows[..second] { by_absorbed.get(done.absorbed) == done }
    invariant every center, done in by_absorbed {
      done.absorbed == center and rows[..second].has(done)
    }

    if by_absorbed.has(row.absorbed) {
      first = rows.find_where(earlier => earlier.absorbed == row.absorbed)
        else panic("the row itself matches")
      fail Conflict.absorbed_twice(first, second)
    }

    by_absorbed[row.absorbed] = row
  }

  by_absorbed
}

spec fn is_indexed(by_absorbed: Map<Text, Consolidation>) -> Bool {
  every center, step in by_absorbed { step.absorbed == center }
}

spec fn is_measured(by_absorbed: Map<Text, Consolidation>, depths: Depths, center: Str) -> Bool {
  depths.has(center) or not by_absorbed.has(center)
}

spec fn are_right(by_absorbed: Map<Text, Consolidation>, depths: Depths) -> Bool {
  every center, measured in depths {
    by_absorbed.get(center) is some(step)
      and is_measured(by_absorbed, depths, step.into)
      and measured == depth(depths, step.into) + 1
  }
}

spec fn is_cycle_in(by_absorbed: Map<Text, Consolidation>, conflict: Conflict) -> Bool {
  conflict is :cycle(steps)
    and is_cycle(steps)
    and every step in steps { by_absorbed.get(step.absorbed) == step }
}

// Fails if there's a cycle. Dates are ignored, since on a late enough port date every consolidation
// applies. Each center is visited once, so the time is linear however long the chains are.
fn measure_depths(by_absorbed: Map<Text, Consolidation>) -> Depths {
  proved require is_indexed(by_absorbed)
  claim terminates
  claim if succeeds { are_right(by_absorbed, result) }
  claim if succeeds {
    every center, _ in by_absorbed { result.has(center) }
  }

  claim if fails Conflict(conflict) { is_cycle_in(by_absorbed, conflict) }

  var depths = Depths()
  for start, _ in by_absorbed {
    invariant are_right(by_absorbed, depths)
    invariant every center, _ in by_absorbed { _rest.has(center) or depths.has(center) }

    path = unmeasured_path(by_absorbed, depths, start)
    spec before = depths
    for at, step in reverse path {
      invariant are_right(by_absorbed, depths)
      invariant every center, _ in before { depths.has(center) }
      invariant at == path.size or depths.has(path[at].absorbed)

      depths[step.absorbed] = depth(depths, step.into) + 1
    }
  }

  depths
}

// Follows the consolidations from `start`, up to a center that has a depth or was never absorbed.
fn unmeasured_path(
  by_absorbed: Map<Text, Consolidation>,
  depths: Depths,
  start: Str,
) -> List<Consolidation> {
  proved require is_indexed(by_absorbed)
  claim terminates
  claim if succeeds { leads(result, start, end_of(result, start)) }
  claim if succeeds { is_measured(by_absorbed, depths, end_of(result, start)) }
  claim if succeeds {
    every step in result { by_absorbed.get(step.absorbed) == step }
  }

  claim if fails Conflict(conflict) { is_cycle_in(by_absorbed, conflict) }

  var path = List<Consolidation>(), positions = Map<Text, Size>(), center: Text = start
  while not depths.has(center) and by_absorbed.get(center) is some(step) {
    invariant leads(path, start, center)
    invariant every seen, at in positions { at < path.size and path[at].absorbed == seen }
    invariant every done in path { positions.has(done.absorbed) }
    invariant path.all_distinct(done => done.absorbed)
    decreases by_absorbed.size - path.size

    if positions.get(center) is some(at) { fail Conflict.cycle(path[at..]) }
    positions[center] = path.size
    path.push(step)

    // No center is on the path twice, so it has at most one step for each consolidation.
    proof pigeonhole(path, done => done.absorbed, by_absorbed.keys())
    center = step.into
  }

  path
}

spec fn end_of(steps: [Consolidation], start: Str) -> Str {
  if steps.is_empty() { start } else { steps[steps.size - 1].into }
}

pub spec fn leads(steps: [Consolidation], start: Str, end: Str) -> Bool {
  is_linked(steps)
    and (steps.is_empty() or steps[0].absorbed == start)
    and end_of(steps, start) == end
}

// The consolidations that lead from the center `start` to the center `end`, in order.
pub data Chain { start: Text, steps: List<Consolidation>, end: Text }

// What the spec means by resolving a center on a date.
pub spec fn Consolidations.final_center(self, center: Str, date: Date) -> Str {
  decreases depth(@depths, center)

  if @by_absorbed.get(center) is some(step) and not step.effective > date {
    @final_center(step.into, date)
  } else {
    center
  }
}

// The chain goes from the center, by known steps that aren't dated after the date, to a center that
// hasn't been absorbed by then.
pub spec fn Consolidations.is_chain_of(self, chain: Chain, center: Str, date: Date) -> Bool {
  chain.start == center
    and leads(chain.steps, center, chain.end)
    and every step in chain.steps { @has(step) and not step.effective > date }
    and every step: Consolidation {
      if @has(step) and step.absorbed == chain.end { step.effective > date }
    }
}

// Follows the consolidations that are in effect on the date, as far as they go.
pub fn Consolidations.resolve(self, center: Str, date: Date) -> Chain {
  claim terminates
  claim result.end == @final_center(center, date)
  claim @is_chain_of(result, center, date)

  var steps = List<Consolidation>(), end: Text = center
  while @by_absorbed.get(end) is some(step) and step.effective <= date {
    invariant @final_center(end, date) == @final_center(center, date)
    decreases depth(@depths, end)

    steps.push(step)
    end = step.into
  }

  Chain { start: center, steps, end }
}

// Both centers resolve to the same one on the date.
pub spec fn Consolidations.are_joined(self, a: Str, b: Str, date: Date) -> Bool {
  @final_center(a, date) == @final_center(b, date)
}

// Depth falls along any linked steps, so they can't come back to where they began.
proof fn depth_falls(known: Consolidations, steps: [Consolidation], last: Int) {
  require 0 <= last < steps.size, is_linked(steps), every step in steps { known.has(step) }
  claim depth(known.depths, steps[last].into) < depth(known.depths, steps[0].absorbed)

  if last > 0 { depth_falls(known, steps, last - 1) }
}

// Resolving a center on an earlier date is a part of the way to where it resolves on a later one.
pub proof fn resolves_onward(known: Consolidations, center: Str, earlier: Date, later: Date) {
  require earlier <= later
  claim known.final_center(known.final_center(center, earlier), later)
    == known.final_center(center, later)
  decreases depth(known.depths, center)

  if known.by_absorbed.get(center) is some(step) {
    resolves_onward(known, step.into, earlier, later)
  }
}

// Two sets of consolidations differ, if at all, only in ones that are dated after the date.
pub spec fn agree_until(a: Consolidations, b: Consolidations, date: Date) -> Bool {
  every step: Consolidation { step.effective > date or a.has(step) == b.has(step) }
}

pub proof fn later_steps_are_ignored(
  a: Consolidations,
  b: Consolidations,
  center: Str,
  date: Date,
) {
  require agree_until(a, b, date)
  claim a.final_center(center, date) == b.final_center(center, date)
  decreases depth(a.depths, center)

  if b.by_absorbed.get(center) is some(step) { prove b.has(step) }
  if a.by_absorbed.get(center) is some(step) {
    prove a.has(step)
    later_steps_are_ignored(a, b, step.into, date)
  }
}
