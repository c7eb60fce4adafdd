// Searches outward from a route, along all of its side approaches at once, nearest node first.
part proofs/search

import /src/names { Name }
import ./layout { Label, Layout, Leg }
import ./path { Path, is_side }
import ./rules { Encounter, Finding, Rules }

// What the search did at a leg that it came in by. The distance is from the route, by the shortest
// way that nothing protects. It's past a toe if such a way passes a switch from a branch to its
// toe. `onward` is the legs that it came in by next.
pub data Step {
  track: Name,
  distance_m: Int,
  is_past_toe: Bool,
  finding: Finding,
  onward: List<Leg>,
}

pub fn search(station: Layout, rules: Rules, path: Path) -> Map<Leg, Step> {
  // Every side approach is entered, and every way on from a node that doesn't end the search.
  claim every side in path.side_approaches(station) { is_entered(station, result, side, 0, false) }
  claim every leg, step in result { is_followed(station, result, leg, step) }

  // It goes on by just the ways that a vehicle can take, and so never from branch to branch.
  claim every leg, step in result { goes_on_by_exits(station, leg, step) }

  // It comes to a leg only from a side approach, or through a node that lets it go on.
  claim every leg, step in result {
    has_way_in(station, path.side_approaches(station), result, leg, step.distance_m)
  }

  // Each finding is what the rules make of the node, at the end of the search.
  claim every leg, step in result { is_judged(station, rules, path, result, leg, step) }

  // It goes no further than it has to: any search that leaves nothing out comes to all of these
  // legs, finds them no further away, and finds each past a toe if this one does. So a circle of
  // legs can't be each other's only way in.
  claim every rival: Map<Leg, Step> {
    if is_complete(station, rules, path, path.side_approaches(station), rival) {
      is_within(result, rival)
    }
  }

  claim every leg, step in result { is_on_track(station, leg, step) }
  claim if path.follows(station.plan) { is_the_search(station, rules, path, result) }
  claim diverts_once(path, result)
  claim never_trails_off(result)

  ground = Ground { station, rules, path }
  arrivals = ground.explore(path.side_approaches(station))

  // A leg's finding can change until the search is over, so none is recorded before.
  var steps = Map<Leg, Step>()
  for leg, _ in arrivals {
    invariant every done: Leg {
      steps.has(done) == (arrivals.has(done) and not _rest.has(done))
    }

    invariant every done, step in steps { is_step_at(ground, arrivals, done, step) }

    steps[leg] = ground.step(arrivals, leg)
  }

  proof steps_agree(ground, path.side_approaches(station), arrivals, steps)
  prove if path.follows(station.plan) { is_the_search(station, rules, path, steps) } by {
    sums_up(station, rules, path, path.side_approaches(station), steps)
  }

  steps
}

// These steps meet the claims above on what has to be entered, and on what is found there.
pub spec fn is_complete(
  station: Layout,
  rules: Rules,
  path: Path,
  sides: [Leg],
  steps: Map<Leg, Step>,
) -> Bool {
  (every side in sides { is_entered(station, steps, side, 0, false) })
    and every leg, step in steps {
      is_judged(station, rules, path, steps, leg, step) and is_followed(station, steps, leg, step)
    }
}

// The claims of `search` in one, for the proofs of other modules.
pub spec fn is_the_search(
  station: Layout,
  rules: Rules,
  path: Path,
  steps: Map<Leg, Step>,
) -> Bool {
  opaque
  any sides: List<Leg> { is_the_search_from(station, rules, path, sides, steps) }
}

pub spec fn is_the_search_from(
  station: Layout,
  rules: Rules,
  path: Path,
  sides: [Leg],
  steps: Map<Leg, Step>,
) -> Bool {
  (every leg: Leg { sides.has(leg) == is_side(station.plan, path.route, leg) })
    and is_complete(station, rules, path, sides, steps)
    and (every leg, step in steps {
      goes_on_by_exits(station, leg, step) and is_on_track(station, leg, step)
    })
    and every rival: Map<Leg, Step> {
      if is_complete(station, rules, path, sides, rival) { is_within(steps, rival) }
    }
}

pub spec fn is_within(steps: Map<Leg, Step>, rival: Map<Leg, Step>) -> Bool {
  every leg, step in steps {
    rival.get(leg) is some(same)
      and same.distance_m <= step.distance_m
      and (same.is_past_toe or not step.is_past_toe)
  }
}

spec fn is_followed(station: Layout, steps: Map<Leg, Step>, leg: Leg, step: Step) -> Bool {
  step.finding.effect != :goes_on or every label in layout.exits(leg.label) {
    is_entered(
      station,
      steps,
      Leg { node: leg.node, label },
      step.distance_m,
      step.is_past_toe or leg.label is (:left | :right),
    )
  }
}

spec fn is_judged(
  station: Layout,
  rules: Rules,
  path: Path,
  steps: Map<Leg, Step>,
  leg: Leg,
  step: Step,
) -> Bool {
  is_contested = other_branch(leg) is some(other) and steps.has(other)
  judged(station, rules, path, leg, step.distance_m, step.is_past_toe, is_contested) == step.finding
}

spec fn judged(
  station: Layout,
  rules: Rules,
  path: Path,
  leg: Leg,
  distance_m: Int,
  is_past_toe: Bool,
  is_contested: Bool,
) -> Finding? {
  kind = try station.plan.nodes.get(leg.node)
  if not Int.min_value() <= distance_m <= Int.max_value() { return none }
  rules.judge(path.route.speed_kmh, Encounter {
    kind,
    entry: leg.label,
    distance_m,
    is_past_toe,
    is_on_route: path.nodes.has(leg.node),
    is_reached_by_both_branches: is_contested,
  })
}

// The track from this leg has been searched, and its far end isn't taken to be further away than it
// is by this way. If this way is past a toe, so is that end.
spec fn is_entered(
  station: Layout,
  steps: Map<Leg, Step>,
  from: Leg,
  so_far_m: Int,
  is_past_toe: Bool,
) -> Bool {
  station.links.get(from) is some(link)
    and steps.get(link.far_end) is some(step)
    and step.distance_m <= so_far_m + link.length_m
    and (step.is_past_toe or not is_past_toe)
}

pub spec fn goes_on_by_exits(station: Layout, leg: Leg, step: Step) -> Bool {
  if step.finding.effect != :goes_on { return step.onward.is_empty() }
  exits = layout.exits(leg.label)
  step.onward.size == exits.size and every at, label in exits {
    station.links.get(Leg { node: leg.node, label }) is some(link)
      and step.onward[at] == link.far_end
  }
}

// The search came to this leg straight from a side approach, or through a node that let it go on,
// and the leg isn't taken to be nearer than it is by that way.
spec fn has_way_in(
  station: Layout,
  sides: [Leg],
  steps: Map<Leg, Step>,
  leg: Leg,
  distance_m: Int,
) -> Bool {
  (any side in sides { leads_to(station, side, leg, distance_m) }) or any before, step in steps {
    step.finding.effect == :goes_on and is_next(station, before, leg, distance_m - step.distance_m)
  }
}

spec fn is_next(station: Layout, before: Leg, leg: Leg, within_m: Int) -> Bool {
  any label in layout.exits(before.label) {
    leads_to(station, Leg { node: before.node, label }, leg, within_m)
  }
}

pub spec fn is_on_track(station: Layout, leg: Leg, step: Step) -> Bool {
  station.links.get(leg) is some(link) and link.track == step.track
}

spec fn leads_to(station: Layout, from: Leg, to: Leg, within_m: Int) -> Bool {
  station.links.get(from) is some(link) and link.far_end == to and link.length_m <= within_m
}

pub spec fn never_trails_off(steps: Map<Leg, Step>) -> Bool {
  every _, step in steps {
    step.finding.effect != :goes_on or not step.onward.is_empty()
  }
}

// A switch that diverts isn't the route's, and was met by one of its branches and not by the other.
pub spec fn diverts_once(path: Path, steps: Map<Leg, Step>) -> Bool {
  every leg, step in steps {
    if step.finding == :diverts {
      not path.nodes.has(leg.node) and other_branch(leg) is some(other) and not steps.has(other)
    }
  }
}

type Ground { station: read Layout, rules: read Rules, path: read Path }

// How the search comes to a leg, as in a Step.
data Arrival { distance_m: Int, is_past_toe: Bool }

// This already allows for the other way, so that way changes nothing.
fn Arrival.covers(self, other: Arrival) -> Bool {
  @distance_m <= other.distance_m and (@is_past_toe or not other.is_past_toe)
}

// Returns each leg that the search comes in by.
fn Ground.explore(self, sides: [Leg]) -> Map<Leg, Arrival> {
  claim every side in sides { is_reached(@station, result, side, 0, false) }
  claim every leg, _ in result { is_settled(self, result, leg) }
  claim are_all_earned(self, sides, result)
  claim is_least(self, sides, result)

  var frontier = Frontier {}
  for at, side in sides {
    invariant every done in sides[..at] { is_reached(@station, frontier.arrivals, done, 0, false) }
    invariant every leg, _ in frontier.arrivals { is_queued(frontier, leg) }
    invariant every leg, arrival in frontier.arrivals {
      not arrival.is_past_toe
        and any from in sides { leads_to(@station, from, leg, arrival.distance_m) }
    }

    link = @station.link(side)
    frontier.reach(link.far_end, Arrival { distance_m: link.length_m, is_past_toe: false })
  }

  loop {
    invariant are_all_earned(self, sides, frontier.arrivals)
    invariant is_least(self, sides, frontier.arrivals)
    invariant every side in sides { is_reached(@station, frontier.arrivals, side, 0, false) }
    invariant every leg, _ in frontier.arrivals {
      is_queued(frontier, leg) or is_settled(self, frontier.arrivals, leg)
    }

    next = frontier.take_nearest() else return frontier.arrivals

    // A shorter way to this leg has been queued since.
    arrival = frontier.arrivals[next.leg]
    if arrival.distance_m != next.distance_m { continue }
    if @finding(frontier.arrivals, next.leg).effect != :goes_on { continue }
    spec before = frontier
    frontier.go_past(@station, next.leg, arrival)
    prove every leg, _ in frontier.arrivals {
      is_queued(frontier, leg) or is_settled(self, frontier.arrivals, leg)
    } by {
      stays_settled(self, before, frontier, leg)
    }

    proof stays_earned(self, sides, before.arrivals, frontier.arrivals, next.leg, arrival)
    proof stays_least(self, sides, before.arrivals, frontier.arrivals, next.leg, arrival)
  }
}

fn Ground.finding(self, arrivals: Map<Leg, Arrival>, leg: Leg) -> Finding {
  claim finding_at(self, arrivals, leg) == result

  Arrival { distance_m, is_past_toe } = arrivals[leg]
  met = Encounter {
    kind: @station.kind(leg.node),
    entry: leg.label,
    distance_m,
    is_past_toe,
    is_on_route: @path.nodes.has(leg.node),
    is_reached_by_both_branches: other_branch(leg) is some(other) and arrivals.has(other),
  }

  @rules.judge(@path.route.speed_kmh, met)
}

fn Ground.step(self, arrivals: Map<Leg, Arrival>, leg: Leg) -> Step {
  claim is_step_at(self, arrivals, leg, result)

  finding = @finding(arrivals, leg)
  var onward = List<Leg>()
  if finding.effect == :goes_on {
    for label in layout.exits(leg.label) {
      onward.push(@station.link(Leg { node: leg.node, label }).far_end)
    }
  }

  Arrival { distance_m, is_past_toe } = arrivals[leg]
  Step { track: @station.link(leg).track, distance_m, is_past_toe, finding, onward }
}

fn other_branch(leg: Leg) -> Leg? {
  claim (result is not none) == (leg.label is (:left | :right))
  claim if result is some(other) {
    other.node == leg.node and other.label is (:left | :right) and other != leg
  }

  match leg.label {
    :left => Leg { node: leg.node, label: :right }
    :right => Leg { node: leg.node, label: :left }
    else => none
  }
}

data Queued { leg: Leg, distance_m: Int }

fn is_nearer(one: Queued, other: Queued) -> Bool { one.distance_m < other.distance_m }

// What's known so far of the ways to each leg, and the legs that still have to be looked at.
type Frontier { arrivals: Map<Leg, Arrival> = Map(), queue: Heap<Queued> = Heap() }

fn Frontier.take_nearest(edit self) -> Queued? {
  claim identical(@arrivals, old @arrivals)
  claim if result is none { @queue.items().is_empty() }
  claim every item in (old @queue).items() { result == item or @queue.items().has(item) }

  @queue.pop(is_nearer)
}

fn Frontier.go_past(edit self, station: Layout, leg: Leg, arrival: Arrival) {
  claim has_only_passed(station, old @arrivals, @arrivals, leg, arrival)
  claim advances(old self, self)
  claim every label in layout.exits(leg.label) {
    is_passed(station, @arrivals, leg, arrival, label)
  }

  exits = layout.exits(leg.label)
  for at, label in exits {
    invariant advances(old self, self)
    invariant has_only_passed(station, old @arrivals, @arrivals, leg, arrival)
    invariant every done in exits[..at] { is_passed(station, @arrivals, leg, arrival, done) }

    link = station.link(Leg { node: leg.node, label })
    @reach(link.far_end, Arrival {
      distance_m: arrival.distance_m + link.length_m,
      is_past_toe: arrival.is_past_toe or label == :toe,
    })
  }
}

fn Frontier.reach(edit self, leg: Leg, way: Arrival) {
  claim advances(old self, self)
  claim @arrivals.get(leg) is some(now) and now.covers(way)
  claim every other, now in @arrivals {
    was = (old @arrivals).get(other)
    (was?.distance_m == now.distance_m or (other == leg and now.distance_m == way.distance_m))
      and (not now.is_past_toe or was?.is_past_toe == true or (other == leg and way.is_past_toe))
  }

  var arrival = way
  if @arrivals.get(leg) is some(known) {
    if known.covers(way) { return }
    arrival.distance_m = min(known.distance_m, way.distance_m)
    arrival.is_past_toe = known.is_past_toe or way.is_past_toe
  }

  @arrivals[leg] = arrival
  @enqueue(Queued { leg, distance_m: arrival.distance_m })

  // A switch that protected its other branch no longer can, so that is looked at again.
  if other_branch(leg) is some(other) and @arrivals.get(other) is some(known) {
    @enqueue(Queued { leg: other, distance_m: known.distance_m })
  }
}

fn Frontier.enqueue(edit self, take item: Queued) {
  claim identical(@arrivals, old @arrivals)
  claim @queue.items().has(old item)
  claim every kept in (old @queue).items() { @queue.items().has(kept) }

  @queue.push(item, is_nearer)
}
