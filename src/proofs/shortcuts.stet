// Why a shortcut stands for the steps that it skips.
part of consolidations

proof fn resolving_descends(known: Consolidations, center: Str, date: Date) {
  claim known.final_center(center, date) == center
    or known.depth_of(known.final_center(center, date)) < known.depth_of(center)
  decreases known.depth_of(center)

  if known.by_absorbed.get(center) is some(step) { resolving_descends(known, step.into, date) }
}

// Resolving a center keeps to its chain.
proof fn resolving_keeps_course(known: Consolidations, center: Str, date: Date, limit: Int) {
  claim if known.depth_of(known.final_center(center, date)) > limit {
    known.center_at(known.final_center(center, date), limit) == known.center_at(center, limit)
  }

  decreases known.depth_of(center)

  resolving_descends(known, center, date)
  if known.by_absorbed.get(center) is some(step) {
    resolving_keeps_course(known, step.into, date, limit)
  }
}

proof fn limits_nest(known: Consolidations, center: Str, near: Int, far: Int) {
  require far <= near
  claim known.center_at(known.center_at(center, near), far) == known.center_at(center, far)
  decreases known.depth_of(center)

  if known.by_absorbed.get(center) is some(step) { limits_nest(known, step.into, near, far) }
}

proof fn step_is_shortcut(known: Consolidations, center: Str, shortcut: Shortcut) {
  require known.by_absorbed.get(center) is some(step)
    and shortcut.into == step.into
    and shortcut.latest == step.effective
  claim known.has_shortcut(center, shortcut)
}

proof fn shortcuts_join(
  known: Consolidations,
  center: Str,
  first: Shortcut,
  second: Shortcut,
  whole: Shortcut,
) {
  require known.has_shortcut(center, first), known.has_shortcut(first.into, second)
  require whole.into == second.into, whole.latest == max(first.latest, second.latest)
  claim known.has_shortcut(center, whole)

  limits_nest(known, center, known.depth_of(first.into), known.depth_of(second.into))
}

// Two centers can't be joined partway along a shortcut that ends before their chains meet.
proof fn shortcut_is_needed(known: Consolidations, way: Shortcut, center: Str, other: Str) {
  require known.has_shortcut(center, way)
  require known.depth_of(other) <= known.depth_of(way.into)
    or known.center_at(other, known.depth_of(way.into)) != way.into
  claim known.is_needed(way, center, other)

  prove every date: Date {
    way.latest <= date or not known.are_joined(center, other, date)
  } by {
    resolving_descends(known, other, date)
    resolving_keeps_course(known, center, date, known.depth_of(way.into))
    resolving_keeps_course(known, other, date, known.depth_of(way.into))
  }
}
