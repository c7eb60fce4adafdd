// Random stations for the tests. They're small and tangled, so loops and shared switches are
// common.
import random { Rng }
import /src/names { Name }
import ./layout { Kind, Layout, Leg, Meters, Plan, Track }
import ./path { Path, Route, TrackNames }
import ./rules { OverlapLengths, ProtectingKinds, Rules }
import ./samples { lengths_of, name }

pub data World { station: Layout, rules: Rules, paths: List<Path> }

pub fn world_of(seed: u64) -> World {
  var rng = random.new(seed)
  station = Layout(random_plan(edit rng))
  counted = Set.of(Kind.all.filter(kind => kind.can_protect and rng.chance(0.7)))
  rules = Rules {
    protecting_kinds: ProtectingKinds.of(counted) else panic("they can all protect"),
    min_signal_distance_m: random_length(edit rng),
    max_signal_speed_kmh: 100,
    overlap_lengths: random_overlap_lengths(edit rng),
  }

  paths = random_paths(edit rng, station)
  World { station, rules, paths }
}

pub fn random_paths(edit rng: Rng, station: Layout) -> List<Path> {
  random_routes(edit rng, station).filter_map(route => Path(station, route) catch _ { none })
}

// Many of these have a flaw. Each is there without an overlap, and then with a few.
pub fn random_routes(edit rng: Rng, station: Layout) -> List<Route> {
  var routes = List<Route>()
  for start, _ in station.plan.nodes {
    if not station.links.has(Leg { node: start, label: :beyond }) { continue }
    for _ in 0..3 {
      var arrival = Leg { node: start, label: :approach }
      tracks = random_run(edit rng, station, edit arrival, 1 + rng.below(6))
      route = Route {
        start,
        tracks: TrackNames.of(tracks) else panic("a signal has a track beyond it"),
        speed_kmh: 60 + 20 * rng.below(4),
      }

      routes.push(route)
      onward = random_run(edit rng, station, edit arrival, 4)
      for count in 1..=onward.size {
        routes.push(Route { ..copy route, overlap: onward[..count] })
      }
    }
  }

  routes
}

fn random_length(edit rng: Rng) -> Meters { 10 * rng.below(6) }

// They're by rising speed, as they're saved. Each speed is also that of some routes.
pub fn random_overlap_lengths(edit rng: Rng) -> OverlapLengths {
  var pairs = List<(Int, Int)>()
  for above_kmh in [60, 80, 100] {
    if rng.chance(0.5) { pairs.push((above_kmh, random_length(edit rng))) }
  }

  lengths_of(pairs)
}

fn random_plan(edit rng: Rng) -> Plan {
  var plan = Plan { nodes: Map(), tracks: Map() }, legs = List<Leg>()
  kinds = Kind.all.map(kind => kind) + [Kind.powered_switch, Kind.hand_switch, Kind.main_signal]
  while plan.nodes.size < 14 or legs.size % 2 == 1 {
    (node, kind) = (name("n{plan.nodes.size}"), kinds[rng.below(kinds.size)])
    plan.nodes[node] = kind
    for label in layout.labels(kind.shape) { legs.push(Leg { node, label }) }
  }

  rng.shuffle(edit legs)
  for at in 0..legs.size by 2 {
    length_m = random_length(edit rng)
    plan.tracks[name("t{at}")] = Track { from: legs[at], to: legs[at + 1], length_m }
  }

  plan
}

// Takes a train over this many tracks, or to the end of the line, and returns them.
fn random_run(edit rng: Rng, station: Layout, edit arrival: Leg, count: Int) -> List<Name> {
  var tracks = List<Name>()
  for _ in 0..count {
    label = rng.choice(layout.exits(arrival.label)) else break
    link = station.link(Leg { node: arrival.node, label })
    tracks.push(link.track)
    arrival = link.far_end
  }

  tracks
}

// Returns the plan after one random edit, which leaves it without a flaw.
pub fn edited(plan: Plan, edit rng: Rng) -> Plan {
  var after = copy plan
  tracks = rng.sample(plan.tracks.keys(), 2)
  (one, other) = (plan.tracks[tracks[0]], plan.tracks[tracks[1]])
  new = name("new {rng.below(1 << 40)}")
  match rng.below(8) {
    0 => {
      alike = Kind.all.filter(kind => kind.shape == plan.nodes[one.to.node].shape)
      after.nodes[one.to.node] = alike[rng.below(alike.size)]
    }
    1 => after.tracks[tracks[0]].length_m = random_length(edit rng)
    2 => {  // A signal splits a track.
      after.nodes[new] = :main_signal
      after.tracks[tracks[0]].to = Leg { node: new, label: :beyond }
      after.tracks[new] = Track { ..copy one, from: Leg { node: new, label: :approach } }
    }
    3 => {  // Two tracks swap an end.
      after.tracks[tracks[0]].to = other.to
      after.tracks[tracks[1]].to = one.to
    }
    4 => {  // A track is renamed.
      after.tracks.swap_remove(tracks[0])
      after.tracks[new] = one
    }
    5 => {  // A node is renamed.
      after.nodes.swap_remove(one.to.node)
      after.nodes[new] = plan.nodes[one.to.node]
      for _, edit track in after.tracks {
        if track.from.node == one.to.node { track.from.node = new }
        if track.to.node == one.to.node { track.to.node = new }
      }
    }
    6 => after.tracks[tracks[0]] = Track { from: one.to, to: one.from, length_m: one.length_m }
    else => {  // The same nodes and tracks are written in the opposite order.
      after.nodes = Map.of(plan.nodes.keys().reversed(), node => (node, plan.nodes[node]))
      after.tracks = Map.of(plan.tracks.keys().reversed(), track => (track, plan.tracks[track]))
    }
  }

  after
}
