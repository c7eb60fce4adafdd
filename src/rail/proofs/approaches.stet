// Why a walk misses no end: when it's over, nothing leads out of the legs that it has finished.
part of approaches

spec fn is_sound(steps: Map<Leg, Step>, walk: Walk) -> Bool {
  every leg in walk.finished {
    walk.seen.has(leg)
      and not walk.ends.is_empty()
      and names_if_end(steps, walk.ends, leg)
      and steps.get(leg) is some(step)
      and (step.finding.effect != :goes_on or every next in step.onward { walk.seen.has(next) })
  }
}

// Every leg that has been seen since is finished.
spec fn has_grown(before: Walk, after: Walk) -> Bool {
  (every leg in before.seen { after.seen.has(leg) })
    and (every leg in before.finished { after.finished.has(leg) })
    and (every leg in after.finished { before.finished.has(leg) or not before.seen.has(leg) })
    and every leg in after.seen { before.seen.has(leg) or after.finished.has(leg) }
}

proof fn stays_inside(steps: Map<Leg, Step>, walk: Walk, first: Leg, way: [Leg], at: Int) {
  require is_sound(steps, walk),
    walk.seen.has(first),
    every leg in walk.seen { walk.finished.has(leg) }
  require is_way(steps, first, way), 0 <= at < way.size
  claim walk.finished.has(way[at])

  if at > 0 { stays_inside(steps, walk, first, way, at - 1) }
}

// Why it makes up no end: each leg that's seen and isn't finished is on the way that it has taken.

spec fn is_inside(walk: Walk, way: [Leg]) -> Bool {
  every leg in walk.seen { walk.finished.has(leg) or way.has(leg) }
}

spec fn are_true_ends(steps: Map<Leg, Step>, first: Leg, ends: [End]) -> Bool {
  every end in ends { is_true_end(steps, first, end) }
}

proof fn way_shows_end(steps: Map<Leg, Step>, way: Way, end: End) {
  require way.legs.size > 0,
    is_way_to(steps, way.legs[0], way.legs, end),
    end.finding.effect != :goes_on
  claim is_true_end(steps, way.legs[0], end)
}

proof fn way_goes_on(steps: Map<Leg, Step>, way: [Leg], next: Leg) {
  require way.size > 0, is_way(steps, way[0], way)
  require steps.get(way[way.size - 1]) is some(step)
    and step.finding.effect == :goes_on
    and step.onward.has(next)
  claim is_way(steps, way[0], way + [next])
}

// Why it misses no circle: until it finds one, a leg is finished after all that it leads on to.
// `ranks` has the order in which they were finished.

spec fn has_circled(ends: [End]) -> Bool {
  any end in ends { end.finding == :circles }
}

spec fn is_ranked(steps: Map<Leg, Step>, walk: Walk) -> Bool {
  has_circled(walk.ends) or are_ranked(steps, walk.finished, walk.ranks)
}

spec fn are_ranked(steps: Map<Leg, Step>, finished: Set<Leg>, ranks: SpecMap<Leg, Int>) -> Bool {
  every leg in finished {
    ranks.get(leg) is some(rank)
      and rank < finished.size
      and steps.get(leg) is some(step)
      and (step.finding.effect != :goes_on or every next in step.onward {
        finished.has(next) and ranks.get(next) is some(lower) and lower < rank
      })
  }
}

proof fn descends(
  steps: Map<Leg, Step>,
  finished: Set<Leg>,
  ranks: SpecMap<Leg, Int>,
  first: Leg,
  way: [Leg],
  at: Int,
) {
  require are_ranked(steps, finished, ranks), finished.has(first)
  require is_way(steps, first, way), 0 <= at < way.size
  claim finished.has(way[at])
  claim every before in 0..at {
    ranks.get(way[before]) is some(higher) and ranks.get(way[at]) is some(rank) and rank < higher
  }

  if at > 0 { descends(steps, finished, ranks, first, way, at - 1) }
}

proof fn finds_circle(steps: Map<Leg, Step>, walk: Walk, first: Leg, way: [Leg]) {
  require is_ranked(steps, walk),
    walk.finished.has(first),
    is_way(steps, first, way),
    ends_in_circle(way)
  claim has_circled(walk.ends)

  if not has_circled(walk.ends) {
    descends(steps, walk.finished, walk.ranks, first, way, way.size - 1)
  }
}
