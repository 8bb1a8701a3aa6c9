// Finds when two centers are first joined, in a few steps however long their chains are.
part of consolidations

// Leads from a center to one further along its chain. `latest` is the latest date on the way.
data Shortcut { into: Text, latest: Date }

// One for each absorbed center. They skip 1, 3, 7, 15 … steps, as skew-binary jump pointers do.
pub type Shortcuts { by_absorbed: Map<Text, Shortcut> }

pub spec fn Shortcuts.are_of(self, known: Consolidations) -> Bool {
  every center, shortcut in @by_absorbed { known.has_shortcut(center, shortcut) }
}

spec fn Consolidations.depth_of(self, center: Str) -> Int { @depths.get(center) else 0 }

// The first center on this one's chain that's no deeper than the limit, whatever the dates.
spec fn Consolidations.center_at(self, center: Str, limit: Int) -> Str {
  decreases @depth_of(center)

  if @by_absorbed.get(center) is some(step) and @depth_of(center) > limit {
    @center_at(step.into, limit)
  } else {
    center
  }
}

// From its latest date on, resolving the center goes the whole way, and before that it stops short.
spec fn Consolidations.has_shortcut(self, center: Str, shortcut: Shortcut) -> Bool {
  end_depth = @depth_of(shortcut.into)
  end_depth < @depth_of(center)
    and @center_at(center, end_depth) == shortcut.into
    and every date: Date {
      if shortcut.latest <= date {
        @final_center(center, date) == @final_center(shortcut.into, date)
      } else {
        @depth_of(@final_center(center, date)) > end_depth
      }
    }
}

pub fn Consolidations.shortcuts(self) -> Shortcuts {
  claim result.are_of(self)

  // `depths` lists each center after the one that absorbed it, so a chain's end comes first.
  var by_absorbed = Map<Text, Shortcut>()
  for center, _ in @depths {
    invariant every done, shortcut in by_absorbed { @has_shortcut(done, shortcut) }

    step = @by_absorbed.get(center) else panic("only an absorbed center has a depth")
    var shortcut = Shortcut { into: step.into, latest: step.effective }
    proof step_is_shortcut(self, center, shortcut)
    if by_absorbed.get(step.into) is some(near)
        and by_absorbed.get(near.into) is some(far)
        and @distance(step.into, near.into) == @distance(near.into, far.into) {
      shortcut = @extended(center, @extended(center, shortcut, near), far)
    }

    by_absorbed[center] = shortcut
  }

  Shortcuts { by_absorbed }
}

fn Consolidations.extended(self, center: Str, first: Shortcut, second: Shortcut) -> Shortcut {
  proved require @has_shortcut(center, first) and @has_shortcut(first.into, second)
  claim @has_shortcut(center, result) and result.into == second.into

  whole = Shortcut { into: second.into, latest: max(first.latest, second.latest) }
  proof shortcuts_join(self, center, first, second, whole)
  whole
}

fn Consolidations.distance(self, from: Str, to: Str) -> Int {
  depth(@depths, from) - depth(@depths, to)
}

// The first date, from `since` on, on which both centers resolve to the same one.
pub fn Consolidations.first_joined(
  self,
  a: Str,
  b: Str,
  since: Date,
  shortcuts: Shortcuts,
) -> Date? {
  proved require shortcuts.are_of(self)
  claim terminates
  claim every date: Date {
    (since <= date and @are_joined(a, b, date)) == (result is some(first) and first <= date)
  }

  // Every step that either center takes before their chains meet has to be in effect.
  var deeper: Text = a, other: Text = b, latest = since
  while deeper != other {
    invariant every date: Date {
      (since <= date and @are_joined(a, b, date))
        == (latest <= date and @are_joined(deeper, other, date))
    }

    decreases depth(@depths, deeper) + depth(@depths, other)

    if @distance(deeper, other) < 0 { swap(edit deeper, edit other) }
    shortcut = try @way_toward(deeper, other, shortcuts)
    latest = max(latest, shortcut.latest)
    deeper = shortcut.into
  }

  latest
}

// The two centers are joined exactly when the whole way is in effect, and its end is joined too.
spec fn Consolidations.is_needed(self, way: Shortcut, center: Str, other: Str) -> Bool {
  every date: Date {
    @are_joined(center, other, date) == (way.latest <= date and @are_joined(way.into, other, date))
  }
}

// The deeper center's shortcut, unless that may pass where the chains meet, or else its next step.
fn Consolidations.way_toward(self, deeper: Str, other: Str, shortcuts: Shortcuts) -> Shortcut? {
  proved require shortcuts.are_of(self)
  proved require deeper != other and @depth_of(deeper) >= @depth_of(other)
  claim terminates
  claim if result is some(way) {
    @is_needed(way, deeper, other) and @depth_of(way.into) < @depth_of(deeper)
  } else {
    every date: Date { not @are_joined(deeper, other, date) }
  }

  if shortcuts.by_absorbed.get(deeper) is some(own) {
    // If the chains are apart at some depth, they haven't met yet.
    are_apart = shortcuts.by_absorbed.get(other) is some(others)
      and @distance(own.into, others.into) == 0
      and own.into != others.into
    if are_apart or @distance(own.into, other) >= 0 {
      proof shortcut_is_needed(self, own, deeper, other)
      return own
    }
  }

  step = try @by_absorbed.get(deeper)
  Shortcut { into: step.into, latest: step.effective }
}
