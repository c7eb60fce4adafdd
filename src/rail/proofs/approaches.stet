// Why a walk misses no end: when it's over, nothing leads out of the legs that it has finished.
part of approaches

spec fn is_sound(steps: Map<Leg, Step>, walk: Walk) -> Bool {
  (every end in walk.ends { is_true_end(steps, end) }) and every leg in walk.finished {
    walk.seen.has(leg)
      and not walk.ends.is_empty()
      and names_if_end(steps, walk.ends, leg)
      and steps.get(leg) is some(step)
      and (step.finding.effect != :goes_on or every next in step.onward { walk.seen.has(next) })
  }
}

// Every leg that has been seen since is finished.
spec fn has_grown(before: Walk, after: Walk) -> Bool {
  (every leg in before.seen { after.seen.has(leg) })
    and (every leg in before.finished { after.finished.has(leg) })
    and every leg in after.seen { before.seen.has(leg) or after.finished.has(leg) }
}

proof fn stays_inside(steps: Map<Leg, Step>, walk: Walk, first: Leg, way: [Leg], at: Int) {
  require is_sound(steps, walk),
    walk.seen.has(first),
    every leg in walk.seen { walk.finished.has(leg) }
  require is_way(steps, first, way), 0 <= at < way.size
  claim walk.finished.has(way[at])

  if at > 0 { stays_inside(steps, walk, first, way, at - 1) }
}
