// Says where each of a route's side approaches ends.
part proofs/approaches

import json { Json }
import ./layout { Layout, Leg }
import ./path { Path }
import ./rules { Finding }
import ./search { Step }

pub data End is Json { at: Leg, finding: Finding, distance_m: Int }

// An approach that forks has several ends, and is open unless all of them protect.
pub data Approach is Json { side: Leg, is_open: Bool, ends: List<End> }

pub fn approaches(station: Layout, path: Path, steps: Map<Leg, Step>) -> List<Approach> {
  proved require search.never_trails_off(steps)
  claim result.map(found => found.side) == path.side_approaches(station)
  claim every found in result { is_accounted_for(station, steps, found) }

  path.side_approaches(station).map(side => approach(station, steps, side))
}

// The approach names at least one end, and the end of every way that the search took from it. It
// makes none up, and it's open unless they all protect.
spec fn is_accounted_for(station: Layout, steps: Map<Leg, Step>, found: Approach) -> Bool {
  link = station.links.get(found.side) else return false
  not found.ends.is_empty()
    and (every way: List<Leg> {
      if is_way(steps, link.far_end, way) { names_if_end(steps, found.ends, way[way.size - 1]) }
    })
    and (every end in found.ends { is_true_end(steps, end) })
    and found.is_open == any end in found.ends { end.finding.effect != :protects }
}

spec fn is_way(steps: Map<Leg, Step>, first: Leg, way: [Leg]) -> Bool {
  way.size > 0 and way[0] == first and every at in 1..way.size {
    steps.get(way[at - 1]) is some(step)
      and step.finding.effect == :goes_on
      and step.onward.has(way[at])
  }
}

spec fn names_if_end(steps: Map<Leg, Step>, ends: [End], at: Leg) -> Bool {
  step = steps.get(at) else return false
  step.finding.effect == :goes_on
    or any end in ends { end.at == at and end.finding == step.finding }
}

spec fn is_true_end(steps: Map<Leg, Step>, end: End) -> Bool {
  end.finding.effect != :goes_on
    and (end.finding == :circles or steps.get(end.at) is some(step) and step.finding == end.finding)
}

fn approach(station: Layout, steps: Map<Leg, Step>, side: Leg) -> Approach {
  proved require search.never_trails_off(steps)
  claim result.side == side and is_accounted_for(station, steps, result)

  var walk = Walk {}
  first = station.link(side).far_end
  walk.follow(steps, first)
  prove every way: List<Leg> {
    if is_way(steps, first, way) { names_if_end(steps, walk.ends, way[way.size - 1]) }
  } by {
    stays_inside(steps, walk, first, way, way.size - 1)
  }

  Approach { side, is_open: walk.ends.any(end => end.finding.effect != :protects), ends: walk.ends }
}

// `finished` has the legs of `seen` from which every way has been followed to its end.
type Walk { seen: Set<Leg> = Set(), finished: Set<Leg> = Set(), ends: List<End> = [] }

fn Walk.follow(edit self, steps: Map<Leg, Step>, at: Leg) {
  proved require search.never_trails_off(steps), is_sound(steps, self)
  claim is_sound(steps, self) and has_grown(old self, self)
  claim @seen.has(at) and not @ends.is_empty()

  if @finished.has(at) { return }
  step = steps.get(at) else panic("the search has a step for every leg that it goes on to")
  if @seen.has(at) {
    @ends.push(End { at, finding: :circles, distance_m: step.distance_m })
    return
  }

  @seen.add(at)
  if step.finding.effect == :goes_on {
    spec entered = self
    for index, next in step.onward {
      invariant is_sound(steps, self) and has_grown(entered, self)
      invariant every done in step.onward[..index] { @seen.has(done) }
      invariant index == 0 or not @ends.is_empty()

      // allow(may-not-terminate): each level adds a leg to `seen`, and a layout has at most 8,000.
      @follow(steps, next)
    }
  } else {
    @ends.push(End { at, finding: step.finding, distance_m: step.distance_m })
  }

  @finished.add(at)
}
