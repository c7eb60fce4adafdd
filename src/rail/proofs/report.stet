// Why no vehicle rolls in by a protected approach: traced backward, its roll is a way that the
// search took, since every end of that approach would have barred it.
part of report

spec fn is_searched(
  station: Layout,
  rules: Rules,
  path: Path,
  sides: [Leg],
  steps: Map<Leg, Step>,
) -> Bool {
  path.follows(station.plan)
    and search.is_complete(station, rules, path, sides, steps)
    and every leg, step in steps {
      search.goes_on_by_exits(station, leg, step) and station.links.has(leg)
    }
}

proof fn step_protects(
  shown: Report,
  station: Layout,
  rules: Rules,
  path: Path,
  sides: [Leg],
  steps: Map<Leg, Step>,
  end: End,
) {
  require is_report_of(shown, station, path, steps), is_searched(station, rules, path, sides, steps)
  require steps.get(end.at) is some(step)
    and step.finding == end.finding
    and step.distance_m == end.distance_m
  require end.finding.effect == :protects
  claim is_protection(shown, station, rules, path.route, end)
  claim station.plan.nodes.get(end.at.node) != :boundary
    and (end.at.label == :end or is_barred(shown, end.at))
}

proof fn end_protects(
  shown: Report,
  station: Layout,
  rules: Rules,
  path: Path,
  sides: [Leg],
  steps: Map<Leg, Step>,
  approach: Approach,
  end: End,
) {
  require is_report_of(shown, station, path, steps), is_searched(station, rules, path, sides, steps)
  require shown.approaches.has(approach), approach.ends.has(end), end.finding.effect == :protects
  claim is_protection(shown, station, rules, path.route, end)
  claim station.plan.nodes.get(end.at.node) != :boundary
    and (end.at.label == :end or is_barred(shown, end.at))

  step_protects(shown, station, rules, path, sides, steps, end)
}

proof fn way_ends_well(
  shown: Report,
  station: Layout,
  rules: Rules,
  path: Path,
  sides: [Leg],
  steps: Map<Leg, Step>,
  approach: Approach,
  way: List<Leg>,
) {
  require is_report_of(shown, station, path, steps), is_searched(station, rules, path, sides, steps)
  require shown.approaches.has(approach), not approach.is_open
  require way.size > 0,
    are_joined(station, approach.side, way[0]),
    approaches.is_way(steps, way[0], way)

  spec last = way[way.size - 1]
  claim steps.get(last) is some(step)
    and (step.finding.effect == :goes_on or last.label == :end or is_barred(shown, last))
  claim station.plan.nodes.get(last.node) != :boundary
    and not runs_to(station.plan, path.route, last.node)

  nodes_are_the_plans(station, path, last.node)
  prove approaches.names_if_end(steps, approach.ends, last)
  if approach.ends.first_where(end => end.at == last) is some(end) {
    end_protects(shown, station, rules, path, sides, steps, approach, end)
  }
}

proof fn roll_is_way(
  shown: Report,
  station: Layout,
  rules: Rules,
  path: Path,
  sides: [Leg],
  steps: Map<Leg, Step>,
  approach: Approach,
  roll: List<Leg>,
) {
  require is_report_of(shown, station, path, steps), is_searched(station, rules, path, sides, steps)
  require shown.approaches.has(approach),
    not approach.is_open,
    can_roll(shown, station, approach.side, roll)
  claim approaches.is_way(steps, roll[0], roll)
  decreases roll.size

  if roll.size > 1 {
    before = roll[..roll.size - 1]
    roll_is_way(shown, station, rules, path, sides, steps, approach, before)
    way_ends_well(shown, station, rules, path, sides, steps, approach, before)
  }
}

proof fn roll_is_open(
  shown: Report,
  station: Layout,
  rules: Rules,
  path: Path,
  sides: [Leg],
  steps: Map<Leg, Step>,
  approach: Approach,
  roll: List<Leg>,
) {
  require is_report_of(shown, station, path, steps), is_searched(station, rules, path, sides, steps)
  require shown.approaches.has(approach), rolls_in(shown, station, path.route, approach.side, roll)
  claim approach.is_open

  if not approach.is_open {
    roll_is_way(shown, station, rules, path, sides, steps, approach, roll)
    way_ends_well(shown, station, rules, path, sides, steps, approach, roll)
  }
}

// Why a headshunt is open: the search follows any roll that keeps off the route, and stays past a
// toe once it has passed one.

proof fn lets_roll(
  shown: Report,
  station: Layout,
  rules: Rules,
  path: Path,
  sides: [Leg],
  steps: Map<Leg, Step>,
  leg: Leg,
) {
  require is_report_of(shown, station, path, steps), is_searched(station, rules, path, sides, steps)
  require steps.has(leg), leg.label != :end, not is_barred(shown, leg)
  require not runs_to(station.plan, path.route, leg.node)
  claim steps[leg].finding.effect == :goes_on

  nodes_are_the_plans(station, path, leg.node)
}

proof fn roll_is_searched(
  shown: Report,
  station: Layout,
  rules: Rules,
  path: Path,
  sides: [Leg],
  steps: Map<Leg, Step>,
  side: Leg,
  roll: List<Leg>,
) {
  require is_report_of(shown, station, path, steps), is_searched(station, rules, path, sides, steps)
  require sides.has(side),
    can_roll(shown, station, side, roll),
    keeps_off(station, path.route, roll)
  claim approaches.is_way(steps, roll[0], roll)
  claim steps.get(roll[roll.size - 1]) is some(step) and (step.is_past_toe or not passes_toe(roll))
  decreases roll.size

  if roll.size > 1 {
    roll_is_searched(shown, station, rules, path, sides, steps, side, roll[..roll.size - 1])
    lets_roll(shown, station, rules, path, sides, steps, roll[roll.size - 2])
  }
}

proof fn headshunt_is_open(
  shown: Report,
  station: Layout,
  rules: Rules,
  path: Path,
  sides: [Leg],
  steps: Map<Leg, Step>,
  approach: Approach,
  roll: List<Leg>,
) {
  require is_report_of(shown, station, path, steps), is_searched(station, rules, path, sides, steps)
  require shown.approaches.has(approach), sides.has(approach.side)
  require rolls_from_headshunt(shown, station, path.route, approach.side, roll)
  claim approach.is_open and never_protects(shown, roll[roll.size - 1])

  roll_is_searched(shown, station, rules, path, sides, steps, approach.side, roll)
  last = roll[roll.size - 1]
  prove steps[last].finding.effect == :open
  prove approaches.names_if_end(steps, approach.ends, last)
}
