// Follows a route and its overlap through a layout, and finds where other tracks come in from the
// side.
part proofs/path

import json { Json }
import /src/names { Name }
import ./layout { Flaw, Label, Layout, Leg, Plan }

const max_tracks = 100

pub type Speed = Int where 1 <= it <= 1_000
pub type TrackNames = List<Name> where 1 <= it.size <= 100, "must have 1 to 100 tracks"

// A route as a designer enters it: the signal that it starts at, and its tracks in order. Its
// overlap is the tracks onward from its end signal, which are reserved in case a train slides past.
pub data Route { start: Name, tracks: TrackNames, speed_kmh: Speed, overlap: List<Name> = [] }

// A fingerprint hashes this, so a route with no overlap is written as it was before there were any.
pub Route is Json { omits_defaults = true }

pub spec fn Route.all_tracks(self) -> [Name] { @tracks + @overlap }

// The train's way through a node between the path's two ends. It's in the overlap if it leads on to
// one of the overlap's tracks.
pub data Passage { node: Name, entry: Label, exit: Label, is_in_overlap: Bool }

// A route that a train can run, on to the end of any overlap. `nodes` includes those at its ends.
pub type Path {
  pub readonly route: Route,
  pub readonly nodes: Set<Name>,
  pub readonly passages: List<Passage>,
  pub readonly end: Leg,
}
  claim has_just(@nodes, @route.start, @passages, @end.node)
  claim has_no_node_twice(@route.start, @passages, @end.node)
  claim every passage in @passages { layout.exits(passage.entry).has(passage.exit) }

spec fn has_just(nodes: Set<Name>, start: Name, passages: [Passage], last: Name) -> Bool {
  nodes.has(start)
    and nodes.has(last)
    and (every passage in passages { nodes.has(passage.node) })
    and every node in nodes {
      node == start or node == last or any passage in passages { passage.node == node }
    }
}

spec fn has_no_node_twice(start: Name, passages: [Passage], last: Name) -> Bool {
  start != last
    and (every passage in passages { passage.node != start and passage.node != last })
    and every j in 0..passages.size, i in 0..j { passages[i].node != passages[j].node }
}

// This is the path that its route takes through this plan.
pub spec fn Path.follows(self, plan: Plan) -> Bool { is_run(plan, @route, @passages, @end) }

// A train that keeps to the route's tracks and then its overlap's, as the plan has them, makes just
// these passages, and comes in to its last node by `end`.
spec fn is_run(plan: Plan, route: Route, passages: [Passage], end: Leg) -> Bool {
  passages.size == route.all_tracks().size - 1
    and route.all_tracks().size <= 100
    and plan.nodes.get(route.start) is some(:main_signal | :shunt_signal)
    and leads_through(plan, route, passages)
    and leads_to(plan, route, passages, passages.size, end)
    and has_no_node_twice(route.start, passages, end.node)
    and is_route_end(plan, arrival_in(route, passages, end, route.tracks.size))
    and plan.nodes.get(end.node) is some(kind)
    and kind.shape is (:joint | :signal | :track_end)
}

spec fn is_route_end(plan: Plan, end: Leg) -> Bool {
  match plan.nodes.get(end.node) {
    some(:main_signal | :shunt_signal) => end.label == :approach
    some(:buffer_stop | :boundary) => true
    else => false
  }
}

spec fn leads_through(plan: Plan, route: Route, passages: [Passage]) -> Bool {
  every at, passage in passages {
    leads_to(plan, route, passages, at, Leg { node: passage.node, label: passage.entry })
      and layout.exits(passage.entry).has(passage.exit)
      and passage.is_in_overlap == (at + 1 >= route.tracks.size)
  }
}

// The route's track at this index joins `to` with the leg by which the train left the node before.
spec fn leads_to(plan: Plan, route: Route, passages: [Passage], at: Int, to: Leg) -> Bool {
  from = departure(route, passages, at)
  route.all_tracks().get(at) is some(name)
    and plan.tracks.get(name) is some(track)
    and ((track.from == from and track.to == to) or (track.to == from and track.from == to))
}

spec fn departure(route: Route, passages: [Passage], at: Int) -> Leg {
  passage = passages.get(at - 1) else return Leg { node: route.start, label: :beyond }
  Leg { node: passage.node, label: passage.exit }
}

pub fn Path.new(station: Layout, route: Route) -> Path {
  claim if succeeds {
    identical(result.route, route) and result.follows(station.plan)
  }

  claim every node: Name {
    if succeeds { result.nodes.has(node) == runs_to(station.plan, route, node) }
  } by {
    nodes_are_the_plans(station, result, node)
  }

  // Only a route that no train could run is refused, and there's just one way to run it.
  claim every run: List<Passage>, end: Leg {
    if is_run(station.plan, route, run, end) { succeeds and result.passages == run }
  }

  if station.plan.nodes.get(route.start) is not some(:main_signal | :shunt_signal) {
    fail Flaw { message: "{route.start} isn't a main or a shunt signal" }
  }

  if route.tracks.size + route.overlap.size > max_tracks {
    fail Flaw { message: "a route and its overlap have at most {max_tracks} tracks" }
  }

  var arrival = Leg { node: route.start, label: :approach }
  var nodes = Set.of([route.start]), passages = List<Passage>()
  for index, track in route.tracks + route.overlap {
    invariant passages.size == max(index - 1, 0) and layout.has_leg(station.plan, arrival)
    invariant has_just(nodes, route.start, passages, arrival.node)
    invariant leads_through(station.plan, route, passages)
    invariant if index == 0 {
      arrival == Leg { node: route.start, label: :approach }
    } else {
      leads_to(station.plan, route, passages, index - 1, arrival)
        and has_no_node_twice(route.start, passages, arrival.node)
    }

    invariant index < route.tracks.size
      or is_route_end(station.plan, arrival_in(route, passages, arrival, route.tracks.size))

    invariant every run: List<Passage>, end: Leg {
      if is_run(station.plan, route, run, end) {
        passages.is_prefix_of(run) and arrival == arrival_in(route, run, end, index)
      }
    }

    exit = exit_onto(station, arrival, track)
    is_in_overlap = index >= route.tracks.size
    if index > 0 {
      passages.push(Passage { node: arrival.node, entry: arrival.label, exit, is_in_overlap })
    }

    arrival = station.link(Leg { node: arrival.node, label: exit }).far_end
    if nodes.has(arrival.node) {
      part = if is_in_overlap { "with its overlap, the route" } else { "the route" }
      fail Flaw { message: "{part} comes to {arrival.node} twice" }
    }

    nodes.add(arrival.node)
    if index == route.tracks.size - 1 { check_route_end(station, route, arrival) }
  }

  // A route's own end has been checked, so only an overlap can end at either of these.
  shape = station.kind(arrival.node).shape
  if shape is (:switch | :crossing) {
    fail Flaw { message: "the overlap ends at {arrival.node}, which is a {shape.name}" }
  }

  Path { route, nodes, passages, end: arrival }
}

fn exit_onto(station: Layout, arrival: Leg, track: Name) -> Label {
  claim if succeeds { is_exit_onto(station, arrival, track, result) }
  claim every label: Label {
    if is_exit_onto(station, arrival, track, label) { succeeds }
  }

  for label in layout.exits(arrival.label) {
    if station.link(Leg { node: arrival.node, label }).track == track { return label }
  }

  fail Flaw { message: "a train that comes in at {arrival} can't go on to {track}" }
}

fn check_route_end(station: Layout, route: Route, arrival: Leg) {
  if not can_end_at(station, arrival) {
    fail Flaw {
      message: "the route ends at {arrival}, which is no stop signal that faces it or end of track",
    }
  }

  if arrival.label == :end and not route.overlap.is_empty() {
    fail Flaw {
      message: "the route ends at {arrival}, which is no signal, so it can't have an overlap",
    }
  }
}

fn can_end_at(station: Layout, arrival: Leg) -> Bool {
  match station.kind(arrival.node) {
    :main_signal | :shunt_signal => arrival.label == :approach
    :buffer_stop | :boundary => true
    else => false
  }
}

pub fn Path.has_end_signal(self, station: Layout) -> Bool {
  claim if @follows(station.plan) { result == ends_at_signal(station.plan, @route) }

  not @route.overlap.is_empty() or station.kind(@end.node).shape == :signal
}

// A route that a train can run ends at a signal unless its last track leads to an end of the line.
pub spec fn ends_at_signal(plan: Plan, route: Route) -> Bool {
  plan.tracks.get(route.tracks[route.tracks.size - 1]) is some(last)
    and last.from.label != :end
    and last.to.label != :end
}

// The legs along the route and its overlap that the train doesn't use, in the order in which it
// passes them.
pub fn Path.side_approaches(self, station: Layout) -> List<Leg> {
  claim every passage in @passages, label: Label {
    if is_unused(station, passage, label) { result.has(Leg { node: passage.node, label }) }
  }

  claim every side in result {
    any passage in @passages {
      passage.node == side.node and is_unused(station, passage, side.label)
    }
  }

  // No switch or crossing on those tracks is overlooked, and no side approach is made up.
  claim every leg: Leg {
    if @follows(station.plan) { result.has(leg) == is_side(station.plan, @route, leg) }
  } by {
    used_legs_are_the_plans(station, self, leg)
  }

  var sides = List<Leg>()
  for passage in @passages {
    for label in layout.labels(station.kind(passage.node).shape) {
      if label != passage.entry and label != passage.exit {
        sides.push(Leg { node: passage.node, label })
      }
    }
  }

  sides
}

pub fn Path.passes_in_overlap(self, node: Name) -> Bool {
  @passages.any(passage => passage.is_in_overlap and passage.node == node)
}

spec fn is_unused(station: Layout, passage: Passage, label: Label) -> Bool {
  station.plan.nodes.get(passage.node) is some(kind)
    and layout.labels(kind.shape).has(label)
    and label != passage.entry
    and label != passage.exit
}

// A leg of a switch or a crossing that the route or its overlap runs to, where none of their tracks
// ends.
pub spec fn is_side(plan: Plan, route: Route, leg: Leg) -> Bool {
  layout.has_leg(plan, leg)
    and plan.nodes.get(leg.node) is some(kind)
    and kind.shape is (:switch | :crossing)
    and runs_to(plan, route, leg.node)
    and not runs_by(plan, route, leg)
}

pub spec fn runs_to(plan: Plan, route: Route, node: Name) -> Bool {
  any name in route.all_tracks() {
    plan.tracks.get(name) is some(track) and (track.from.node == node or track.to.node == node)
  }
}

pub spec fn overlap_runs_to(plan: Plan, route: Route, node: Name) -> Bool {
  any name in route.overlap {
    plan.tracks.get(name) is some(track) and (track.from.node == node or track.to.node == node)
  }
}

spec fn runs_by(plan: Plan, route: Route, leg: Leg) -> Bool {
  any name in route.all_tracks() { plan.tracks.get(name) is some(track) and track.ends_at(leg) }
}
