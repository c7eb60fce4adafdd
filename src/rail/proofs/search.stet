// Why the search misses nothing: each leg that it has reached is either in the queue or settled.
part of search

spec fn is_contested(arrivals: Map<Leg, Arrival>, leg: Leg) -> Bool {
  other_branch(leg) is some(other) and arrivals.has(other)
}

spec fn finding_at(ground: Ground, arrivals: Map<Leg, Arrival>, leg: Leg) -> Finding? {
  Arrival { distance_m, is_past_toe } = try arrivals.get(leg)
  judged(
    ground.station,
    ground.rules,
    ground.path,
    leg,
    distance_m,
    is_past_toe,
    is_contested(arrivals, leg),
  )
}

spec fn is_step_at(ground: Ground, arrivals: Map<Leg, Arrival>, leg: Leg, step: Step) -> Bool {
  arrivals.get(leg) is some(arrival)
    and arrival.distance_m == step.distance_m
    and arrival.is_past_toe == step.is_past_toe
    and finding_at(ground, arrivals, leg) == step.finding
    and goes_on_by_exits(ground.station, leg, step)
    and is_on_track(ground.station, leg, step)
}

spec fn is_reached(
  station: Layout,
  arrivals: Map<Leg, Arrival>,
  from: Leg,
  so_far_m: Int,
  is_past_toe: Bool,
) -> Bool {
  station.links.get(from) is some(link)
    and arrivals.get(link.far_end) is some(arrival)
    and arrival.distance_m <= so_far_m + link.length_m
    and (arrival.is_past_toe or not is_past_toe)
}

spec fn is_passed(
  station: Layout,
  arrivals: Map<Leg, Arrival>,
  leg: Leg,
  arrival: Arrival,
  exit: Label,
) -> Bool {
  is_reached(
    station,
    arrivals,
    Leg { node: leg.node, label: exit },
    arrival.distance_m,
    leads_past_toe(leg, arrival),
  )
}

spec fn leads_past_toe(leg: Leg, arrival: Arrival) -> Bool {
  arrival.is_past_toe or leg.label is (:left | :right)
}

// The search ends at this leg, or has reached all that comes next.
spec fn is_settled(ground: Ground, arrivals: Map<Leg, Arrival>, leg: Leg) -> Bool {
  arrival = arrivals.get(leg) else return false
  finding = finding_at(ground, arrivals, leg) else return false
  finding.effect != :goes_on or every label in layout.exits(leg.label) {
    is_passed(ground.station, arrivals, leg, arrival, label)
  }
}

spec fn is_queued(frontier: Frontier, leg: Leg) -> Bool {
  frontier.arrivals.get(leg) is some(arrival)
    and frontier.queue.items().has(Queued { leg, distance_m: arrival.distance_m })
}

// No leg is lost or gets further away, and any whose finding may have changed is queued.
spec fn advances(before: Frontier, after: Frontier) -> Bool {
  (every leg, was in before.arrivals { after.arrivals.get(leg) is some(now) and now.covers(was) })
    and every leg, now in after.arrivals {
      is_queued(after, leg)
        or (not is_queued(before, leg)
          and before.arrivals.get(leg) == now
          and is_contested(before.arrivals, leg) == is_contested(after.arrivals, leg))
    }
}

proof fn stays_settled(ground: Ground, before: Frontier, after: Frontier, leg: Leg) {
  require advances(before, after), after.arrivals.has(leg)
  claim is_queued(after, leg)
    or finding_at(ground, before.arrivals, leg) == finding_at(ground, after.arrivals, leg)
  claim if is_settled(ground, before.arrivals, leg) {
    is_queued(after, leg) or is_settled(ground, after.arrivals, leg)
  }
}

// Why it goes no further than it has to: a node that lets the search go on still does when more has
// been reached, or by a shorter way.

spec fn lets_on(ground: Ground, arrivals: Map<Leg, Arrival>, leg: Leg) -> Bool {
  finding_at(ground, arrivals, leg) is some(finding) and finding.effect == :goes_on
}

spec fn are_all_earned(ground: Ground, sides: [Leg], arrivals: Map<Leg, Arrival>) -> Bool {
  opaque
  every leg, arrival in arrivals { is_earned(ground, sides, arrivals, leg, arrival.distance_m) }
}

spec fn is_earned(
  ground: Ground,
  sides: [Leg],
  arrivals: Map<Leg, Arrival>,
  leg: Leg,
  distance_m: Int,
) -> Bool {
  (any side in sides { leads_to(ground.station, side, leg, distance_m) })
    or any before, so_far in arrivals {
      lets_on(ground, arrivals, before)
        and is_next(ground.station, before, leg, distance_m - so_far.distance_m)
    }
}

spec fn is_least(ground: Ground, sides: [Leg], arrivals: Map<Leg, Arrival>) -> Bool {
  opaque
  every rival: Map<Leg, Step> {
    if is_complete(ground.station, ground.rules, ground.path, sides, rival) {
      is_below(arrivals, rival)
    }
  }
}

spec fn is_below(arrivals: Map<Leg, Arrival>, rival: Map<Leg, Step>) -> Bool {
  every leg, arrival in arrivals {
    rival.get(leg) is some(step)
      and step.distance_m <= arrival.distance_m
      and (step.is_past_toe or not arrival.is_past_toe)
  }
}

spec fn has_only_passed(
  station: Layout,
  before: Map<Leg, Arrival>,
  after: Map<Leg, Arrival>,
  passed: Leg,
  arrival: Arrival,
) -> Bool {
  opaque
  (every leg, was in before { after.get(leg) is some(now) and now.covers(was) })
    and every leg, now in after {
      (before.get(leg)?.distance_m == now.distance_m
          or is_next(station, passed, leg, now.distance_m - arrival.distance_m))
        and (not now.is_past_toe
          or before.get(leg)?.is_past_toe == true
          or (leads_past_toe(passed, arrival) and is_next(station, passed, leg, Int.max_value())))
    }
}

proof fn still_lets_on(
  ground: Ground,
  before: Map<Leg, Arrival>,
  after: Map<Leg, Arrival>,
  leg: Leg,
) {
  require every kept, was in before { after.get(kept) is some(now) and now.covers(was) }
  claim if lets_on(ground, before, leg) { lets_on(ground, after, leg) }
}

proof fn earns(
  ground: Ground,
  sides: [Leg],
  arrivals: Map<Leg, Arrival>,
  from: Leg,
  leg: Leg,
  distance_m: Int,
  so_far_m: Int,
) {
  require lets_on(ground, arrivals, from),
    arrivals.get(from) is some(known) and known.distance_m <= so_far_m
  require is_next(ground.station, from, leg, distance_m - so_far_m)
  claim is_earned(ground, sides, arrivals, leg, distance_m)
}

proof fn stays_earned(
  ground: Ground,
  sides: [Leg],
  before: Map<Leg, Arrival>,
  after: Map<Leg, Arrival>,
  passed: Leg,
  arrival: Arrival,
) {
  require are_all_earned(ground, sides, before),
    has_only_passed(ground.station, before, after, passed, arrival)
  require lets_on(ground, before, passed), before.get(passed) == arrival
  claim are_all_earned(ground, sides, after)

  prove every leg, _ in before {
    if lets_on(ground, before, leg) { lets_on(ground, after, leg) }
  } by {
    still_lets_on(ground, before, after, leg)
  }

  // A leg either keeps the way in that it had, or has just been reached through `passed`.
  prove every leg, now in after { is_earned(ground, sides, after, leg, now.distance_m) } by {
    if before.get(leg)?.distance_m == now.distance_m {
      prove every from, was in before {
        if lets_on(ground, before, from)
            and is_next(ground.station, from, leg, now.distance_m - was.distance_m) {
          is_earned(ground, sides, after, leg, now.distance_m)
        }
      } by {
        earns(ground, sides, after, from, leg, now.distance_m, was.distance_m)
      }
    } else {
      // This is the second of those cases.
      earns(ground, sides, after, passed, leg, now.distance_m, arrival.distance_m)
    }
  }
}

proof fn stays_least(
  ground: Ground,
  sides: [Leg],
  before: Map<Leg, Arrival>,
  after: Map<Leg, Arrival>,
  passed: Leg,
  arrival: Arrival,
) {
  require is_least(ground, sides, before),
    has_only_passed(ground.station, before, after, passed, arrival)
  require lets_on(ground, before, passed), before.get(passed) == arrival
  claim is_least(ground, sides, after)

  prove every rival: Map<Leg, Step> {
    if is_complete(ground.station, ground.rules, ground.path, sides, rival) {
      is_below(after, rival)
    }
  } by {
    prove is_below(before, rival)
    prove rival.get(passed) is some(step) and step.finding.effect == :goes_on
  }
}

proof fn steps_agree(
  ground: Ground,
  sides: [Leg],
  arrivals: Map<Leg, Arrival>,
  steps: Map<Leg, Step>,
) {
  require every leg: Leg { steps.has(leg) == arrivals.has(leg) }
  require every leg, step in steps { is_step_at(ground, arrivals, leg, step) }
  require every leg, _ in arrivals { is_settled(ground, arrivals, leg) }
  require are_all_earned(ground, sides, arrivals)
  claim every leg, step in steps { is_followed(ground.station, steps, leg, step) }
  claim every leg, step in steps {
    has_way_in(ground.station, sides, steps, leg, step.distance_m)
  }

  prove every leg, arrival in arrivals {
    steps.get(leg) is some(step)
      and step.distance_m == arrival.distance_m
      and finding_at(ground, arrivals, leg) == step.finding
  }
}

proof fn sums_up(
  station: Layout,
  rules: Rules,
  path: Path,
  sides: List<Leg>,
  steps: Map<Leg, Step>,
) {
  require is_the_search_from(station, rules, path, sides, steps)
  claim is_the_search(station, rules, path, steps)
}
