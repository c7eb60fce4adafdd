// Searches outward from a route, along all of its side approaches at once, nearest node first.
import /src/names { Name }
import ./layout { Layout, Leg }
import ./path { Path }
import ./rules { Encounter, Finding, Rules }

// What the search did at a leg that it came in by. The distance is from the route, by the shortest
// way that nothing protects. `onward` is the legs that it came in by next.
pub data Step { track: Name, distance_m: Int, finding: Finding, onward: List<Leg> }

pub fn search(station: Layout, rules: Rules, path: Path) -> Map<Leg, Step> {
  ground = Ground { station, rules, path }
  var frontier = Frontier {}
  for side in path.side_approaches(station) {
    link = station.link(side)
    frontier.reach(link.far_end, link.length_m)
  }

  while frontier.queue.pop(is_nearer) is some(next) {
    // A shorter way to this leg has been queued since.
    if frontier.distances[next.leg] < next.distance_m { continue }
    if ground.finding(frontier.distances, next.leg).effect != :goes_on { continue }
    for label in layout.exits(next.leg.label) {
      link = station.link(Leg { node: next.leg.node, label })
      frontier.reach(link.far_end, next.distance_m + link.length_m)
    }
  }

  // A leg's finding can change until the search is over, so none is recorded before.
  var steps = Map<Leg, Step>()
  for leg, _ in frontier.distances { steps[leg] = ground.step(frontier.distances, leg) }
  steps
}

type Ground { station: read Layout, rules: read Rules, path: read Path }

fn Ground.finding(self, distances: Map<Leg, Int>, leg: Leg) -> Finding {
  met = Encounter {
    kind: @station.kind(leg.node),
    entry: leg.label,
    distance_m: distances[leg],
    is_on_route: @path.nodes.has(leg.node),
    is_reached_by_both_branches: other_branch(leg) is some(other) and distances.has(other),
  }

  @rules.judge(@path.route.speed_kmh, met)
}

fn Ground.step(self, distances: Map<Leg, Int>, leg: Leg) -> Step {
  finding = @finding(distances, leg)
  var onward = List<Leg>()
  if finding.effect == :goes_on {
    for label in layout.exits(leg.label) {
      onward.push(@station.link(Leg { node: leg.node, label }).far_end)
    }
  }

  Step { track: @station.link(leg).track, distance_m: distances[leg], finding, onward }
}

fn other_branch(leg: Leg) -> Leg? {
  match leg.label {
    :left => Leg { node: leg.node, label: :right }
    :right => Leg { node: leg.node, label: :left }
    else => none
  }
}

data Queued { leg: Leg, distance_m: Int }

fn is_nearer(one: Queued, other: Queued) -> Bool { one.distance_m < other.distance_m }

// The shortest way found so far to each leg, and the legs that still have to be looked at.
type Frontier { distances: Map<Leg, Int> = Map(), queue: Heap<Queued> = Heap() }

fn Frontier.reach(edit self, leg: Leg, distance_m: Int) {
  if @distances.get(leg) is some(known) and known <= distance_m { return }
  @distances[leg] = distance_m
  @queue.push(Queued { leg, distance_m }, is_nearer)

  // A switch that protected its other branch no longer can, so that is looked at again.
  if other_branch(leg) is some(other) and @distances.get(other) is some(known) {
    @queue.push(Queued { leg: other, distance_m: known }, is_nearer)
  }
}
