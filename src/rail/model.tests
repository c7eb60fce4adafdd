// Checks the search on random stations, against a slow model and against vehicles that roll. Both
// read the plan and the route as they were entered, and share no code with the search.
import random
import /src/names { Name }
import ./approaches
import ./layout { Kind, Label, Leg, Plan }
import ./overlaps
import ./path { Path, Route }
import ./rules { Rules }
import ./search
import ./settings { Setting }
import ./worlds { random_routes, world_of }

fn across(plan: Plan, leg: Leg) -> (Leg, Int) {
  for _, track in plan.tracks {
    if track.from == leg { return (track.to, track.length_m) }
    if track.to == leg { return (track.from, track.length_m) }
  }

  panic("every leg has a track")
}

const ways_through: List<(Label, Label)> = [
  (:toe, :left),
  (:toe, :right),
  (:approach, :beyond),
  (:a, :b),
  (:c, :d),
]

fn through(leg: Leg) -> List<Leg> {
  Label.all
    .filter(label => ways_through.has((leg.label, label)) or ways_through.has((label, leg.label)))
    .map(label => Leg { node: leg.node, label })
}

fn reserved(route: Route) -> List<Name> { route.tracks + route.overlap }

// Whether one of the route's tracks, or its overlap's, ends at this node.
fn is_on(plan: Plan, route: Route, node: Name) -> Bool {
  reserved(route)
    .any(name => plan.tracks[name].from.node == node or plan.tracks[name].to.node == node)
}

// ## The slow model
// It walks every way from every side, and starts again until it learns nothing new.

type Model { plan: Plan, rules: Rules, route: Route, nearest: Map<Leg, Int> = Map() }

// `way` has the legs by which it came in to the nodes before this one.
fn Model.protects(self, at: Leg, way: [Leg]) -> Bool {
  kind = @plan.nodes[at.node]
  branches = [Label.left, Label.right].count(label => @nearest.has(Leg { node: at.node, label }))
  @rules.protecting_kinds.has(kind) and match at.label {
    :left | :right => branches == 1
    :beyond => @nearest[at] >= @rules.min_signal_distance_m
      and @route.speed_kmh <= @rules.max_signal_speed_kmh
    :end => not way.any(passed => passed.label is (:left | :right))
    else => false
  }
}

// Adds the protections that it finds to `found`, and returns whether some way is open.
fn Model.walk(edit self, from: Leg, so_far_m: Int, way: List<Leg>, edit found: Set<Leg>) -> Bool {
  (at, length_m) = across(@plan, from)
  @nearest[at] = min(so_far_m + length_m, @nearest.get(at) else Int.max_value())
  if is_on(@plan, @route, at.node) or way.has(at) { return true }
  if @protects(at, way) {
    found.add(at)
    return false
  }

  var is_open = at.label == :end
  for next in through(at) {
    if @walk(next, so_far_m + length_m, way + [at], edit found) { is_open = true }
  }

  is_open
}

fn Model.answer(edit self, sides: [Leg]) -> List<(Bool, Set<Leg>)> {
  loop {
    before = @nearest
    var answers = List<(Bool, Set<Leg>)>()
    for side in sides {
      var found = Set<Leg>()
      is_open = @walk(side, 0, [], edit found)
      answers.push((is_open, found))
    }

    if @nearest == before { return answers }
  }
}

// The legs of the inner nodes of a route and its overlap, whose tracks aren't theirs.
fn sides_of(plan: Plan, route: Route) -> Set<Leg> {
  ends = reserved(route).flat_map(name => [plan.tracks[name].from.node, plan.tracks[name].to.node])
  var sides = Set<Leg>()
  for name, track in plan.tracks {
    if reserved(route).has(name) { continue }
    sides.extend([track.from, track.to].filter(leg => ends.count(node => node == leg.node) == 2))
  }

  sides
}

test "the search agrees with a slow model" (seed: u64) {
  world = world_of(seed)
  for path in world.paths {
    steps = search.search(world.station, world.rules, path)
    found = approaches.approaches(world.station, path, steps)
    sides = found.map(approach => approach.side)
    expect Set.of(sides) == sides_of(world.station.plan, path.route)

    var model = Model { plan: world.station.plan, rules: world.rules, route: path.route }
    expect model.answer(sides) == found.map(approach => {
      protections = approach.ends.filter(end => end.finding.effect == :protects)
      (approach.is_open, Set.of(protections.map(end => end.at)))
    })

    expect approaches.open_sides(world.station, path, steps)
      == found.filter(approach => approach.is_open).map(approach => approach.side)
    own_sides = sides_of(world.station.plan, Route { ..copy path.route, overlap: [] })
    expect found.map(approach => approach.is_in_overlap)
      == List.filled_by(found.size, at => at >= own_sides.size)
    expect Set.of(sides[..own_sides.size]) == own_sides
    expect model.nearest == Map.of_pairs(steps.map((leg, step) => (leg, step.distance_m)))
  }
}

// ## Designs

// All that an approval of a route rests on. A track's ends are a set, as their order is no matter.
pub data Design {
  rules: Rules,
  route: Route,
  nodes: Map<Name, Kind>,
  tracks: Map<Name, (Set<Leg>, Int)>,
  open_sides: Set<Leg>,
}

// Returns the overlap's length, and then the length that's required.
pub fn Design.overlap(self) -> (Int, Int) {
  (last_ends, _) = @tracks[@route.tracks[@route.tracks.size - 1]]
  runs_out = last_ends.any(end => @nodes[end.node] is (:buffer_stop | :boundary))
  due = @rules.overlap_lengths.filter(entry => not runs_out and @route.speed_kmh > entry.above_kmh)
  (@route.overlap.sum(name => @tracks[name].1), due.map(entry => Int(entry.length_m)).max() else 0)
}

pub fn Design.is_short(self) -> Bool { @overlap().0 < @overlap().1 }

test "an overlap measures what the model says" (seed: u64) {
  world = world_of(seed)
  for path in world.paths {
    design = design_of(world.station.plan, world.rules, path.route) else panic("it has no flaw")
    found = overlaps.measure(world.station, world.rules, path)
    expect (found.length_m, Int(found.required_m)) == design.overlap()
    expect found.is_short() == design.is_short()
  }
}

// This is none if the route is broken.
pub fn design_of(plan: Plan, rules: Rules, route: Route) -> Design? {
  if not can_run(plan, route) { return none }
  var model = Model { plan, rules, route }
  var design = Design { rules, route, nodes: Map(), tracks: Map(), open_sides: Set() }
  sides = sides_of(plan, route).keys()
  for at, (is_open, _) in model.answer(sides) {
    if is_open { design.open_sides.add(sides[at]) }
  }

  for name, track in plan.tracks {
    ends = [track.from, track.to]
    if not reserved(route).has(name) and not ends.any(end => model.nearest.has(end)) { continue }
    design.tracks[name] = (Set.of(ends), track.length_m)
    for end in ends { design.nodes[end.node] = plan.nodes[end.node] }
  }

  design
}

fn can_run(plan: Plan, route: Route) -> Bool {
  stop_signals = [Kind.main_signal, Kind.shunt_signal]
  if not stop_signals.has(plan.nodes.get(route.start) else return false) { return false }
  var at = Leg { node: route.start, label: :approach }, passed = Set.of([route.start])
  for index, name in reserved(route) {
    track = plan.tracks.get(name) else return false
    exit = through(at).first_where(leg => leg == track.from or leg == track.to) else return false
    at = across(plan, exit).0
    if passed.has(at.node) { return false }
    passed.add(at.node)
    is_at_signal = at.label == :approach and stop_signals.has(plan.nodes[at.node])
    if index + 1 == route.tracks.size and not is_at_signal {
      return at.label == :end and route.overlap.is_empty()
    }
  }

  never_last = [Kind.powered_switch, Kind.locked_switch, Kind.hand_switch, Kind.crossing]
  reserved(route).size <= 100 and not never_last.has(plan.nodes[at.node])
}

test "a route has a flaw just if the model's train can't run it" (seed: u64) {
  station = world_of(seed).station
  var rng = random.new(seed +% 1)
  for route in random_routes(edit rng, station) {
    path: Path? = Path(station, route) catch _ { none }
    expect (path is not none) == can_run(station.plan, route)
  }
}

// ## Vehicles that roll

// The legs at which a vehicle from this boundary can hit the route. It obeys the route's settings,
// and every other switch may lie either way.
fn hits(plan: Plan, route: Route, set: Map<Name, Setting>, at_stop: [Name], from: Leg) -> Set<Leg> {
  var leaving: List<Leg> = [from], seen = Set<Leg>(), hit = Set<Leg>()
  while leaving.pop() is some(leg) {
    if seen.has(leg) { continue }
    seen.add(leg)
    (at, _) = across(plan, leg)
    if is_on(plan, route, at.node) {
      hit.add(at)
    } else if not (at.label == :approach and at_stop.has(at.node)) {
      position = set.get(at.node)?.position
      leaving.extend(through(at).filter(next => {
        at.label != :toe or position is not some(lies) or lies.name == next.label.name
      }))
    }
  }

  hit
}

test "with a route's settings made, no vehicle rolls in by a protected approach" (seed: u64) {
  world = world_of(seed)
  for path in world.paths {
    steps = search.search(world.station, world.rules, path)
    (set, at_stop) = (settings.switch_settings(path, steps), settings.signals_at_stop(steps))
    found = approaches.approaches(world.station, path, steps)
    for node, kind in world.station.plan.nodes {
      if kind != :boundary { continue }
      hit = hits(world.station.plan, path.route, set, at_stop, Leg { node, label: :end })
      for side in sides_of(world.station.plan, path.route) {
        expect not hit.has(side)
          or found.any(approach => approach.side == side and approach.is_open)
      }
    }
  }
}

test "the random stations reach every finding" {
  var findings = Set<rules.Finding>()
  for seed in 0..200 {
    world = world_of(u64(seed))
    for path in world.paths {
      steps = search.search(world.station, world.rules, path)
      findings.extend(steps.map((_, step) => step.finding))
      for approach in approaches.approaches(world.station, path, steps) {
        findings.extend(approach.ends.map(end => end.finding))
      }
    }
  }

  expect findings == Set.of(rules.Finding.all)
}

test "the random overlaps' approaches come to every kind of end" {
  var findings = Set<rules.Finding>()
  for seed in 0..1_000 {
    world = world_of(u64(seed))
    for path in world.paths {
      steps = search.search(world.station, world.rules, path)
      for approach in approaches.approaches(world.station, path, steps) {
        if approach.is_in_overlap { findings.extend(approach.ends.map(end => end.finding)) }
      }
    }
  }

  expect findings == Set.of(rules.Finding.all.filter(finding => finding.effect != :goes_on))
}
