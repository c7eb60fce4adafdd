// Why the search misses nothing: each leg that it has reached is either in the queue or settled.
part of search

spec fn is_contested(distances: Map<Leg, Int>, leg: Leg) -> Bool {
  other_branch(leg) is some(other) and distances.has(other)
}

spec fn finding_at(ground: Ground, distances: Map<Leg, Int>, leg: Leg) -> Finding? {
  distance_m = try distances.get(leg)
  judged(ground.station, ground.rules, ground.path, leg, distance_m, is_contested(distances, leg))
}

spec fn is_step_at(ground: Ground, distances: Map<Leg, Int>, leg: Leg, step: Step) -> Bool {
  distances.get(leg) == step.distance_m
    and finding_at(ground, distances, leg) == step.finding
    and goes_on_by_exits(ground.station, leg, step)
    and is_on_track(ground.station, leg, step)
}

spec fn is_reached(station: Layout, distances: Map<Leg, Int>, from: Leg, so_far_m: Int) -> Bool {
  station.links.get(from) is some(link)
    and distances.get(link.far_end) is some(distance_m)
    and distance_m <= so_far_m + link.length_m
}

// The search ends at this leg, or has reached all that comes next.
spec fn is_settled(ground: Ground, distances: Map<Leg, Int>, leg: Leg) -> Bool {
  distance_m = distances.get(leg) else return false
  finding = finding_at(ground, distances, leg) else return false
  finding.effect != :goes_on or every label in layout.exits(leg.label) {
    is_reached(ground.station, distances, Leg { node: leg.node, label }, distance_m)
  }
}

spec fn is_queued(frontier: Frontier, leg: Leg) -> Bool {
  frontier.distances.get(leg) is some(distance_m)
    and frontier.queue.items().has(Queued { leg, distance_m })
}

// No leg is lost or gets further away, and any whose finding may have changed is queued.
spec fn advances(before: Frontier, after: Frontier) -> Bool {
  (every leg, was in before.distances { after.distances.get(leg) is some(now) and now <= was })
    and every leg, now in after.distances {
      is_queued(after, leg)
        or (not is_queued(before, leg)
          and before.distances.get(leg) == now
          and is_contested(before.distances, leg) == is_contested(after.distances, leg))
    }
}

proof fn stays_settled(ground: Ground, before: Frontier, after: Frontier, leg: Leg) {
  require advances(before, after), after.distances.has(leg)
  claim is_queued(after, leg)
    or finding_at(ground, before.distances, leg) == finding_at(ground, after.distances, leg)
  claim if is_settled(ground, before.distances, leg) {
    is_queued(after, leg) or is_settled(ground, after.distances, leg)
  }
}
