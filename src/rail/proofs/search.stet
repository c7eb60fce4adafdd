// Why the search misses nothing: each leg that it has reached is either in the queue or settled.
part of search

spec fn is_contested(distances: Map<Leg, Int>, leg: Leg) -> Bool {
  other_branch(leg) is some(other) and distances.has(other)
}

spec fn finding_at(ground: Ground, distances: Map<Leg, Int>, leg: Leg) -> Finding? {
  distance_m = try distances.get(leg)
  judged(ground.station, ground.rules, ground.path, leg, distance_m, is_contested(distances, leg))
}

spec fn is_step_at(ground: Ground, distances: Map<Leg, Int>, leg: Leg, step: Step) -> Bool {
  distances.get(leg) == step.distance_m
    and finding_at(ground, distances, leg) == step.finding
    and goes_on_by_exits(ground.station, leg, step)
    and is_on_track(ground.station, leg, step)
}

spec fn is_reached(station: Layout, distances: Map<Leg, Int>, from: Leg, so_far_m: Int) -> Bool {
  station.links.get(from) is some(link)
    and distances.get(link.far_end) is some(distance_m)
    and distance_m <= so_far_m + link.length_m
}

// The search ends at this leg, or has reached all that comes next.
spec fn is_settled(ground: Ground, distances: Map<Leg, Int>, leg: Leg) -> Bool {
  distance_m = distances.get(leg) else return false
  finding = finding_at(ground, distances, leg) else return false
  finding.effect != :goes_on or every label in layout.exits(leg.label) {
    is_reached(ground.station, distances, Leg { node: leg.node, label }, distance_m)
  }
}

spec fn is_queued(frontier: Frontier, leg: Leg) -> Bool {
  frontier.distances.get(leg) is some(distance_m)
    and frontier.queue.items().has(Queued { leg, distance_m })
}

// No leg is lost or gets further away, and any whose finding may have changed is queued.
spec fn advances(before: Frontier, after: Frontier) -> Bool {
  (every leg, was in before.distances { after.distances.get(leg) is some(now) and now <= was })
    and every leg, now in after.distances {
      is_queued(after, leg)
        or (not is_queued(before, leg)
          and before.distances.get(leg) == now
          and is_contested(before.distances, leg) == is_contested(after.distances, leg))
    }
}

proof fn stays_settled(ground: Ground, before: Frontier, after: Frontier, leg: Leg) {
  require advances(before, after), after.distances.has(leg)
  claim is_queued(after, leg)
    or finding_at(ground, before.distances, leg) == finding_at(ground, after.distances, leg)
  claim if is_settled(ground, before.distances, leg) {
    is_queued(after, leg) or is_settled(ground, after.distances, leg)
  }
}

// Why it goes no further than it has to: a node that lets the search go on still does when more has
// been reached, or by a shorter way.

spec fn lets_on(ground: Ground, distances: Map<Leg, Int>, leg: Leg) -> Bool {
  finding_at(ground, distances, leg) is some(finding) and finding.effect == :goes_on
}

spec fn are_all_earned(ground: Ground, sides: [Leg], distances: Map<Leg, Int>) -> Bool {
  opaque
  every leg, distance_m in distances { is_earned(ground, sides, distances, leg, distance_m) }
}

spec fn is_earned(
  ground: Ground,
  sides: [Leg],
  distances: Map<Leg, Int>,
  leg: Leg,
  distance_m: Int,
) -> Bool {
  (any side in sides { leads_to(ground.station, side, leg, distance_m) })
    or any before, so_far_m in distances {
      lets_on(ground, distances, before)
        and is_next(ground.station, before, leg, distance_m - so_far_m)
    }
}

spec fn is_least(ground: Ground, sides: [Leg], distances: Map<Leg, Int>) -> Bool {
  opaque
  every rival: Map<Leg, Step> {
    if is_complete(ground.station, ground.rules, ground.path, sides, rival) {
      is_below(distances, rival)
    }
  }
}

spec fn is_below(distances: Map<Leg, Int>, rival: Map<Leg, Step>) -> Bool {
  every leg, distance_m in distances {
    rival.get(leg) is some(step) and step.distance_m <= distance_m
  }
}

spec fn has_only_passed(
  station: Layout,
  before: Map<Leg, Int>,
  after: Map<Leg, Int>,
  next: Queued,
) -> Bool {
  opaque
  (every leg, was in before { after.get(leg) is some(now) and now <= was })
    and every leg, now in after {
      before.get(leg) == now or is_next(station, next.leg, leg, now - next.distance_m)
    }
}

proof fn still_lets_on(ground: Ground, before: Map<Leg, Int>, after: Map<Leg, Int>, leg: Leg) {
  require every kept, was in before { after.get(kept) is some(now) and now <= was }
  claim if lets_on(ground, before, leg) { lets_on(ground, after, leg) }
}

proof fn earns(
  ground: Ground,
  sides: [Leg],
  distances: Map<Leg, Int>,
  from: Leg,
  leg: Leg,
  distance_m: Int,
  so_far_m: Int,
) {
  require lets_on(ground, distances, from), distances.get(from) is some(known) and known <= so_far_m
  require is_next(ground.station, from, leg, distance_m - so_far_m)
  claim is_earned(ground, sides, distances, leg, distance_m)
}

proof fn stays_earned(
  ground: Ground,
  sides: [Leg],
  before: Map<Leg, Int>,
  after: Map<Leg, Int>,
  next: Queued,
) {
  require are_all_earned(ground, sides, before),
    has_only_passed(ground.station, before, after, next)
  require lets_on(ground, before, next.leg),
    before.get(next.leg) is some(known) and known <= next.distance_m
  claim are_all_earned(ground, sides, after)

  prove every leg, _ in before {
    if lets_on(ground, before, leg) { lets_on(ground, after, leg) }
  } by {
    still_lets_on(ground, before, after, leg)
  }

  // A leg either keeps the way in that it had, or has just been reached through `next`.
  prove every leg, now in after { is_earned(ground, sides, after, leg, now) } by {
    if before.get(leg) == now {
      prove is_earned(ground, sides, before, leg, now)
      prove every from, was in before {
        if lets_on(ground, before, from) and is_next(ground.station, from, leg, now - was) {
          is_earned(ground, sides, after, leg, now)
        }
      } by {
        earns(ground, sides, after, from, leg, now, was)
      }
    } else {
      // This is the second of those cases.
      earns(ground, sides, after, next.leg, leg, now, next.distance_m)
    }
  }
}

proof fn stays_least(
  ground: Ground,
  sides: [Leg],
  before: Map<Leg, Int>,
  after: Map<Leg, Int>,
  next: Queued,
) {
  require is_least(ground, sides, before), has_only_passed(ground.station, before, after, next)
  require lets_on(ground, before, next.leg),
    before.get(next.leg) is some(known) and known <= next.distance_m
  claim is_least(ground, sides, after)

  prove every rival: Map<Leg, Step> {
    if is_complete(ground.station, ground.rules, ground.path, sides, rival) {
      is_below(after, rival)
    }
  } by {
    prove is_below(before, rival)
    prove rival.get(next.leg) is some(step) and step.finding.effect == :goes_on
  }
}

proof fn steps_agree(
  ground: Ground,
  sides: [Leg],
  distances: Map<Leg, Int>,
  steps: Map<Leg, Step>,
) {
  require every leg: Leg { steps.has(leg) == distances.has(leg) }
  require every leg, step in steps { is_step_at(ground, distances, leg, step) }
  require every leg, _ in distances { is_settled(ground, distances, leg) }
  require are_all_earned(ground, sides, distances)
  claim every leg, step in steps { is_followed(ground.station, steps, leg, step) }
  claim every leg, step in steps {
    has_way_in(ground.station, sides, steps, leg, step.distance_m)
  }

  prove every leg, distance_m in distances {
    steps.get(leg) is some(step)
      and step.distance_m == distance_m
      and finding_at(ground, distances, leg) == step.finding
  }
}

proof fn sums_up(
  station: Layout,
  rules: Rules,
  path: Path,
  sides: List<Leg>,
  steps: Map<Leg, Step>,
) {
  require is_the_search_from(station, rules, path, sides, steps)
  claim is_the_search(station, rules, path, steps)
}
