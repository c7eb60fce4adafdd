// Random stations for the tests. They're small and tangled, so loops and shared switches are
// common.
import random { Rng }
import /src/names { Name }
import ./layout { Kind, Layout, Leg, Meters, Plan, Track }
import ./path { Path, Route, TrackNames }
import ./rules { ProtectingKinds, Rules }
import ./samples { name }

pub data World { station: Layout, rules: Rules, paths: List<Path> }

pub fn world_of(seed: u64) -> World {
  var rng = random.new(seed)
  station = Layout(random_plan(edit rng))
  counted = Set.of(Kind.all.filter(kind => kind.can_protect and rng.chance(0.7)))
  rules = Rules {
    protecting_kinds: ProtectingKinds.of(counted) else panic("they can all protect"),
    min_signal_distance_m: random_length(edit rng),
    max_signal_speed_kmh: 100,
  }

  var paths = List<Path>()
  for start, _ in station.plan.nodes {
    for _ in 0..3 {
      route = random_route(edit rng, station, start) else continue
      paths.push(Path(station, route) catch _ { continue })
    }
  }

  World { station, rules, paths }
}

pub fn random_length(edit rng: Rng) -> Meters { 10 * rng.below(6) }

fn random_plan(edit rng: Rng) -> Plan {
  var plan = Plan { nodes: Map(), tracks: Map() }, legs = List<Leg>()
  kinds = Kind.all.map(kind => kind) + [Kind.powered_switch, Kind.hand_switch, Kind.main_signal]
  while plan.nodes.size < 14 or legs.size % 2 == 1 {
    (node, kind) = (name("n{plan.nodes.size}"), kinds[rng.below(kinds.size)])
    plan.nodes[node] = kind
    for label in layout.labels(kind.shape) { legs.push(Leg { node, label }) }
  }

  rng.shuffle(edit legs)
  for at in 0..legs.size by 2 {
    length_m = random_length(edit rng)
    plan.tracks[name("t{at}")] = Track { from: legs[at], to: legs[at + 1], length_m }
  }

  plan
}

fn random_route(edit rng: Rng, station: Layout, start: Name) -> Route? {
  var link = copy try station.links.get(Leg { node: start, label: :beyond })
  var tracks: List<Name> = [link.track]
  for _ in 0..rng.below(6) {
    label = rng.choice(layout.exits(link.far_end.label)) else break
    link = station.link(Leg { node: link.far_end.node, label })
    tracks.push(link.track)
  }

  Route { start, tracks: try TrackNames.of(tracks), speed_kmh: 60 + 20 * rng.below(4) }
}
