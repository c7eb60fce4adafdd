// Random stations for the tests. They're small and tangled, so loops and shared switches are
// common.
import random { Rng }
import /src/names { Name }
import ./layout { Kind, Layout, Leg, Meters, Plan, Track }
import ./path { Path, Route, TrackNames }
import ./rules { ProtectingKinds, Rules }
import ./samples { name }

pub data World { station: Layout, rules: Rules, paths: List<Path> }

pub fn world_of(seed: u64) -> World {
  var rng = random.new(seed)
  station = Layout(random_plan(edit rng))
  counted = Set.of(Kind.all.filter(kind => kind.can_protect and rng.chance(0.7)))
  rules = Rules {
    protecting_kinds: ProtectingKinds.of(counted) else panic("they can all protect"),
    min_signal_distance_m: random_length(edit rng),
    max_signal_speed_kmh: 100,
  }

  paths = random_paths(edit rng, station)
  World { station, rules, paths }
}

pub fn random_paths(edit rng: Rng, station: Layout) -> List<Path> {
  var paths = List<Path>()
  for start, _ in station.plan.nodes {
    for _ in 0..3 {
      route = random_route(edit rng, station, start) else continue
      paths.push(Path(station, route) catch _ { continue })
    }
  }

  paths
}

fn random_length(edit rng: Rng) -> Meters { 10 * rng.below(6) }

fn random_plan(edit rng: Rng) -> Plan {
  var plan = Plan { nodes: Map(), tracks: Map() }, legs = List<Leg>()
  kinds = Kind.all.map(kind => kind) + [Kind.powered_switch, Kind.hand_switch, Kind.main_signal]
  while plan.nodes.size < 14 or legs.size % 2 == 1 {
    (node, kind) = (name("n{plan.nodes.size}"), kinds[rng.below(kinds.size)])
    plan.nodes[node] = kind
    for label in layout.labels(kind.shape) { legs.push(Leg { node, label }) }
  }

  rng.shuffle(edit legs)
  for at in 0..legs.size by 2 {
    length_m = random_length(edit rng)
    plan.tracks[name("t{at}")] = Track { from: legs[at], to: legs[at + 1], length_m }
  }

  plan
}

fn random_route(edit rng: Rng, station: Layout, start: Name) -> Route? {
  var link = copy try station.links.get(Leg { node: start, label: :beyond })
  var tracks: List<Name> = [link.track]
  for _ in 0..rng.below(6) {
    label = rng.choice(layout.exits(link.far_end.label)) else break
    link = station.link(Leg { node: link.far_end.node, label })
    tracks.push(link.track)
  }

  Route { start, tracks: try TrackNames.of(tracks), speed_kmh: 60 + 20 * rng.below(4) }
}

// Returns the plan after one random edit, which leaves it without a flaw.
pub fn edited(plan: Plan, edit rng: Rng) -> Plan {
  var after = copy plan
  tracks = rng.sample(plan.tracks.keys(), 2)
  (one, other) = (plan.tracks[tracks[0]], plan.tracks[tracks[1]])
  new = name("new {rng.below(1 << 40)}")
  match rng.below(8) {
    0 => {
      alike = Kind.all.filter(kind => kind.shape == plan.nodes[one.to.node].shape)
      after.nodes[one.to.node] = alike[rng.below(alike.size)]
    }
    1 => after.tracks[tracks[0]].length_m = random_length(edit rng)
    2 => {  // A signal splits a track.
      after.nodes[new] = :main_signal
      after.tracks[tracks[0]].to = Leg { node: new, label: :beyond }
      after.tracks[new] = Track { ..copy one, from: Leg { node: new, label: :approach } }
    }
    3 => {  // Two tracks swap an end.
      after.tracks[tracks[0]].to = other.to
      after.tracks[tracks[1]].to = one.to
    }
    4 => {  // A track is renamed.
      after.tracks.swap_remove(tracks[0])
      after.tracks[new] = one
    }
    5 => {  // A node is renamed.
      after.nodes.swap_remove(one.to.node)
      after.nodes[new] = plan.nodes[one.to.node]
      for _, edit track in after.tracks {
        if track.from.node == one.to.node { track.from.node = new }
        if track.to.node == one.to.node { track.to.node = new }
      }
    }
    6 => after.tracks[tracks[0]] = Track { from: one.to, to: one.from, length_m: one.length_m }
    else => {  // The same nodes and tracks are written in the opposite order.
      after.nodes = Map.of(plan.nodes.keys().reversed(), node => (node, plan.nodes[node]))
      after.tracks = Map.of(plan.tracks.keys().reversed(), track => (track, plan.tracks[track]))
    }
  }

  after
}
