// Why one sweep finds the same sides open as a walk from each of them does.
part of approaches

spec fn keeps_answers(before: Sweep, after: Sweep) -> Bool {
  every leg in before.seen {
    after.seen.has(leg) and after.shielded.has(leg) == before.shielded.has(leg)
  }
}

spec fn adds_only_shielded(seen: Set<Leg>, after: Sweep) -> Bool {
  every leg in after.seen { seen.has(leg) or after.shielded.has(leg) }
}

spec fn is_answered(station: Layout, sweep: Sweep, open: [Leg], side: Leg) -> Bool {
  station.links.get(side) is some(link)
    and sweep.seen.has(link.far_end)
    and open.has(side) == not sweep.shielded.has(link.far_end)
}

proof fn agrees_with_walk(
  station: Layout,
  steps: Map<Leg, Step>,
  sweep: Sweep,
  open: [Leg],
  found: Approach,
) {
  require are_shielded(steps, sweep), are_exposed_since(steps, Set<Leg>(), sweep)
  require is_accounted_for(station, steps, found), is_answered(station, sweep, open, found.side)
  claim open.has(found.side) == found.is_open

  first = station.links[found.side].far_end
  if sweep.shielded.has(first) {
    prove every end in found.ends { end.finding.effect == :protects } by {
      ends_in_protection(steps, sweep, first, end)
    }
  } else {
    leads_out(station, steps, sweep, found, [first], sweep.seen.keys())
  }
}

// A shielded leg isn't open, and was shielded after all that it leads on to. So a way from it comes
// to no open end and goes round no circle.

spec fn are_shielded(steps: Map<Leg, Step>, sweep: Sweep) -> Bool {
  are_ranked(steps, sweep.shielded, sweep.ranks) and every leg in sweep.shielded {
    sweep.seen.has(leg) and steps.get(leg) is some(step) and step.finding.effect != :open
  }
}

proof fn ends_in_protection(steps: Map<Leg, Step>, sweep: Sweep, first: Leg, end: End) {
  require are_shielded(steps, sweep), sweep.shielded.has(first), is_true_end(steps, first, end)
  claim end.finding.effect == :protects

  prove every way: Way {
    if is_way_to(steps, first, way.legs, end) { end.finding.effect != :open }
  } by {
    descends(steps, sweep.shielded, sweep.ranks, first, way.legs, way.legs.size - 1)
  }
}

// Any other leg that was seen is an open end, or leads on to another such leg. So a way through
// those comes to an open end, or runs out of new legs and circles.

spec fn is_exposed(sweep: Sweep, leg: Leg) -> Bool {
  sweep.seen.has(leg) and not sweep.shielded.has(leg)
}

spec fn are_exposed_since(steps: Map<Leg, Step>, seen: Set<Leg>, sweep: Sweep) -> Bool {
  every leg in sweep.seen {
    seen.has(leg) or sweep.shielded.has(leg) or leads_to_exposed(steps, sweep, leg)
  }
}

spec fn leads_to_exposed(steps: Map<Leg, Step>, sweep: Sweep, leg: Leg) -> Bool {
  step = steps.get(leg) else return false
  step.finding.effect == :open
    or (step.finding.effect == :goes_on and any next in step.onward { is_exposed(sweep, next) })
}

// `unused` has each leg that was seen, unless the way has already passed it.
proof fn leads_out(
  station: Layout,
  steps: Map<Leg, Step>,
  sweep: Sweep,
  found: Approach,
  way: [Leg],
  unused: [Leg],
) {
  require are_exposed_since(steps, Set<Leg>(), sweep), is_accounted_for(station, steps, found)
  require station.links.get(found.side) is some(link) and is_way(steps, link.far_end, way)
  require is_exposed(sweep, way[way.size - 1])
  require every leg in sweep.seen { unused.has(leg) or way[..way.size - 1].has(leg) }
  claim found.is_open
  decreases unused.size

  last = way[way.size - 1]
  has_ended = ends_in_circle(way) or steps[last].finding.effect == :open
  if not has_ended and steps[last].onward.first_where(leg => is_exposed(sweep, leg)) is some(next) {
    way_goes_on(steps, way, next)
    leads_out(station, steps, sweep, found, way + [next], unused.filter(leg => leg != last))
  }
}
