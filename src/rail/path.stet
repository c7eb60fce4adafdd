// Follows a route through a layout, and finds where other tracks come in from the side.
import json { Json }
import /src/names { Name }
import ./layout { Flaw, Label, Layout, Leg }

pub type Speed = Int where 1 <= it <= 1_000
pub type TrackNames = List<Name> where 1 <= it.size <= 100, "must have 1 to 100 tracks"

// A route as a designer enters it: the signal that it starts at, and its tracks in order.
pub data Route is Json { start: Name, tracks: TrackNames, speed_kmh: Speed }

// The train's way through a node between the route's two ends.
pub data Passage { node: Name, entry: Label, exit: Label }

// A route that a train can run. `nodes` includes those at its ends, and has none twice.
pub type Path {
  pub readonly route: Route,
  pub readonly nodes: Set<Name>,
  pub readonly passages: List<Passage>,
}
  claim every passage in @passages { @nodes.has(passage.node) }

pub fn Path.new(station: Layout, route: Route) -> Path {
  if station.plan.nodes.get(route.start) is not some(:main_signal | :shunt_signal) {
    fail Flaw { message: "{route.start} isn't a main or a shunt signal" }
  }

  var arrival = Leg { node: route.start, label: :approach }
  var nodes = Set.of([route.start]), passages = List<Passage>()
  for index, track in route.tracks {
    invariant nodes.has(arrival.node) and every passage in passages { nodes.has(passage.node) }

    exit = exit_onto(station, arrival, track)
    if index > 0 {
      passages.push(Passage { node: arrival.node, entry: arrival.label, exit })
    }

    arrival = station.link(Leg { node: arrival.node, label: exit }).far_end
    if nodes.has(arrival.node) {
      fail Flaw { message: "the route comes to {arrival.node} twice" }
    }

    nodes.add(arrival.node)
  }

  if not can_end_at(station, arrival) {
    fail Flaw {
      message: "the route ends at {arrival}, which is no stop signal that faces it or end of track",
    }
  }

  Path { route, nodes, passages }
}

fn exit_onto(station: Layout, arrival: Leg, track: Name) -> Label {
  for label in layout.exits(arrival.label) {
    if station.link(Leg { node: arrival.node, label }).track == track { return label }
  }

  fail Flaw { message: "a train that comes in at {arrival} can't go on to {track}" }
}

fn can_end_at(station: Layout, arrival: Leg) -> Bool {
  match station.kind(arrival.node) {
    :main_signal | :shunt_signal => arrival.label == :approach
    :buffer_stop | :boundary => true
    else => false
  }
}

// The legs along the route that the train doesn't use, in the order in which it passes them.
pub fn Path.side_approaches(self, station: Layout) -> List<Leg> {
  claim every passage in @passages, label: Label {
    if is_unused(station, passage, label) { result.has(Leg { node: passage.node, label }) }
  }

  var sides = List<Leg>()
  for passage in @passages {
    for label in layout.labels(station.kind(passage.node).shape) {
      if label != passage.entry and label != passage.exit {
        sides.push(Leg { node: passage.node, label })
      }
    }
  }

  sides
}

spec fn is_unused(station: Layout, passage: Passage, label: Label) -> Bool {
  station.plan.nodes.get(passage.node) is some(kind)
    and layout.labels(kind.shape).has(label)
    and label != passage.entry
    and label != passage.exit
}
