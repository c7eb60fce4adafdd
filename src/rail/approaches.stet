// Says where each of a route's side approaches ends.
import json { Json }
import ./layout { Layout, Leg }
import ./path { Path }
import ./rules { Finding }
import ./search { Step }

pub data End is Json { at: Leg, finding: Finding, distance_m: Int }

// An approach that forks has several ends, and is open unless all of them protect.
pub data Approach is Json { side: Leg, is_open: Bool, ends: List<End> }

pub fn approaches(station: Layout, path: Path, steps: Map<Leg, Step>) -> List<Approach> {
  path.side_approaches(station).map(side => approach(station, steps, side))
}

fn approach(station: Layout, steps: Map<Leg, Step>, side: Leg) -> Approach {
  var walk = Walk {}
  walk.follow(steps, station.link(side).far_end)
  Approach { side, is_open: walk.ends.any(end => end.finding.effect != :protects), ends: walk.ends }
}

// `finished` has the legs of `seen` from which every way has been followed to its end.
type Walk { seen: Set<Leg> = Set(), finished: Set<Leg> = Set(), ends: List<End> = [] }

fn Walk.follow(edit self, steps: Map<Leg, Step>, at: Leg) {
  if @finished.has(at) { return }
  step = steps.get(at) else panic("the search has a step for every leg that it goes on to")
  if @seen.has(at) {
    @ends.push(End { at, finding: :circles, distance_m: step.distance_m })
    return
  }

  @seen.add(at)
  if step.finding.effect == :goes_on {
    // allow(may-not-terminate): each level adds a leg to `seen`, and a layout has at most 8,000.
    for next in step.onward { @follow(steps, next) }
  } else {
    @ends.push(End { at, finding: step.finding, distance_m: step.distance_m })
  }

  @finished.add(at)
}
