// Says where each side approach of a route and its overlap ends.
part proofs/approaches, proofs/open_sides

import json { Json }
import ./layout { Layout, Leg }
import ./path { Path }
import ./rules { Finding }
import ./search { Step }

pub data End is Json { at: Leg, finding: Finding, distance_m: Int }

// An approach that forks has several ends, and is open unless all of them protect.
pub data Approach is Json { side: Leg, is_in_overlap: Bool, is_open: Bool, ends: List<End> }

pub fn approaches(station: Layout, path: Path, steps: Map<Leg, Step>) -> List<Approach> {
  proved require search.never_trails_off(steps)
  claim result.map(found => found.side) == path.side_approaches(station)
  claim every found in result { is_accounted_for(station, steps, found) }
  claim every found in result {
    found.is_in_overlap == path.passes_in_overlap(found.side.node)
  }

  path.side_approaches(station).map(side => {
    approach(station, steps, side, path.passes_in_overlap(side.node))
  })
}

// The approach names at least one end, and the end of every way that the search took from it. It
// makes none up, and it's open unless they all protect and no way goes round in a circle.
pub spec fn is_accounted_for(station: Layout, steps: Map<Leg, Step>, found: Approach) -> Bool {
  link = station.links.get(found.side) else return false
  not found.ends.is_empty()
    and (every way: Way {
      if is_way(steps, link.far_end, way.legs) {
        names_if_end(steps, found.ends, way.legs[way.legs.size - 1])
      }
    })
    and (every end in found.ends { is_true_end(steps, link.far_end, end) })
    and (every way: Way {
      if is_way(steps, link.far_end, way.legs) and ends_in_circle(way.legs) { found.is_open }
    })
    and found.is_open == any end in found.ends { end.finding.effect != :protects }
}

pub spec fn is_way(steps: Map<Leg, Step>, first: Leg, way: [Leg]) -> Bool {
  way.size > 0 and way[0] == first and every at in 1..way.size {
    steps.get(way[at - 1]) is some(step)
      and step.finding.effect == :goes_on
      and step.onward.has(way[at])
  }
}

pub spec fn names_if_end(steps: Map<Leg, Step>, ends: [End], at: Leg) -> Bool {
  step = steps.get(at) else return false
  step.finding.effect == :goes_on
    or any end in ends { end.at == at and end.finding == step.finding }
}

spec fn ends_in_circle(way: [Leg]) -> Bool {
  any at in 0..way.size - 1 { way[at] == way[way.size - 1] }
}

// Unlike a List, this has no limit on its size, so a proof can always extend one.
spec data Way { legs: List<Leg> }

// Some way from this very approach ends there, for the reason that's given.
spec fn is_true_end(steps: Map<Leg, Step>, first: Leg, end: End) -> Bool {
  opaque
  end.finding.effect != :goes_on and any way: Way { is_way_to(steps, first, way.legs, end) }
}

spec fn is_way_to(steps: Map<Leg, Step>, first: Leg, way: [Leg], end: End) -> Bool {
  is_way(steps, first, way)
    and way[way.size - 1] == end.at
    and steps.get(end.at) is some(step)
    and step.distance_m == end.distance_m
    and (step.finding == end.finding or (end.finding == :circles and ends_in_circle(way)))
}

fn approach(station: Layout, steps: Map<Leg, Step>, side: Leg, is_in_overlap: Bool) -> Approach {
  proved require search.never_trails_off(steps)
  claim result.side == side and result.is_in_overlap == is_in_overlap
  claim is_accounted_for(station, steps, result)

  var walk = Walk {}
  first = station.link(side).far_end
  walk.follow(steps, first, proof_only([first]))
  prove every way: Way {
    if is_way(steps, first, way.legs) {
      names_if_end(steps, walk.ends, way.legs[way.legs.size - 1])
    }
  } by {
    stays_inside(steps, walk, first, way.legs, way.legs.size - 1)
  }

  prove every way: Way {
    if is_way(steps, first, way.legs) and ends_in_circle(way.legs) { has_circled(walk.ends) }
  } by {
    finds_circle(steps, walk, first, way.legs)
  }

  is_open = walk.ends.any(end => end.finding.effect != :protects)
  Approach { side, is_in_overlap, is_open, ends: walk.ends }
}

// `finished` has the legs of `seen` from which every way has been followed to its end.
type Walk {
  seen: Set<Leg> = Set(),
  finished: Set<Leg> = Set(),
  ends: List<End> = [],
  ranks: ProofOnly<SpecMap<Leg, Int>> = proof_only(SpecMap<Leg, Int>()),
}

// `way` is the way that the walk has taken to `at`.
fn Walk.follow(edit self, steps: Map<Leg, Step>, at: Leg, way: ProofOnly<List<Leg>>) {
  proved require search.never_trails_off(steps), is_sound(steps, self)
  proved require way.size > 0, way[way.size - 1] == at, is_way(steps, way[0], way)
  proved require is_inside(self, way[..way.size - 1]), are_true_ends(steps, way[0], @ends)
  proved require is_ranked(steps, self)
  claim are_true_ends(steps, way[0], @ends) and is_ranked(steps, self)
  claim @finished.has(at) or has_circled(@ends)
  claim if has_circled(old @ends) { has_circled(@ends) }
  claim is_sound(steps, self) and has_grown(old self, self)
  claim @seen.has(at) and not @ends.is_empty()

  if @finished.has(at) { return }
  step = steps.get(at) else panic("the search has a step for every leg that it goes on to")
  if @seen.has(at) {
    @ends.push(End { at, finding: :circles, distance_m: step.distance_m })
    proof way_shows_end(steps, Way { legs: way }, @ends[@ends.size - 1])
    return
  }

  @seen.add(at)
  if step.finding.effect == :goes_on {
    spec entered = self
    for index, next in step.onward {
      invariant is_sound(steps, self) and has_grown(entered, self)
      invariant every done in step.onward[..index] { @seen.has(done) }
      invariant index == 0 or not @ends.is_empty()
      invariant are_true_ends(steps, way[0], @ends) and is_ranked(steps, self)
      invariant has_circled(@ends) or every done in step.onward[..index] { @finished.has(done) }
      invariant if has_circled(old @ends) { has_circled(@ends) }

      proof way_goes_on(steps, way, next)
      prove is_inside(self, way)

      // allow(may-not-terminate): each level adds a leg to `seen`, and a layout has at most 8,000.
      @follow(steps, next, proof_only(way + [next]))
    }
  } else {
    @ends.push(End { at, finding: step.finding, distance_m: step.distance_m })
    proof way_shows_end(steps, Way { legs: way }, @ends[@ends.size - 1])
  }

  @ranks = proof_only(@ranks.with_entry(at, @finished.size))
  @finished.add(at)
}

// Returns just the sides that are open. Naming the ends takes a walk for each approach, but this
// looks at each leg once, however many approaches lead to it.
pub fn open_sides(station: Layout, path: Path, steps: Map<Leg, Step>) -> List<Leg> {
  claim every side in result { path.side_approaches(station).has(side) }
  claim every found: Approach {
    if path.side_approaches(station).has(found.side) and is_accounted_for(station, steps, found) {
      result.has(found.side) == found.is_open
    }
  }

  sides = path.side_approaches(station)
  var sweep = Sweep {}, open = List<Leg>()
  for at, side in sides {
    invariant are_shielded(steps, sweep) and are_exposed_since(steps, Set<Leg>(), sweep)
    invariant every done in open { sides[..at].has(done) }
    invariant every done in sides[..at] { is_answered(station, sweep, open, done) }

    if not sweep.is_shielded(steps, station.link(side).far_end) { open.push(side) }
  }

  prove every found: Approach {
    if sides.has(found.side) and is_accounted_for(station, steps, found) {
      open.has(found.side) == found.is_open
    }
  } by {
    agrees_with_walk(station, steps, sweep, open, found)
  }

  open
}

// `shielded` has the legs of `seen` from which every way is known to end in protection.
type Sweep {
  seen: Set<Leg> = Set(),
  shielded: Set<Leg> = Set(),
  ranks: ProofOnly<SpecMap<Leg, Int>> = proof_only(SpecMap<Leg, Int>()),
}

fn Sweep.is_shielded(edit self, steps: Map<Leg, Step>, at: Leg) -> Bool {
  proved require are_shielded(steps, self)
  claim are_shielded(steps, self) and keeps_answers(old self, self)
  claim are_exposed_since(steps, old @seen, self)
  claim @seen.has(at) and result == @shielded.has(at)
  claim if result { adds_only_shielded(old @seen, self) }

  // A leg that's seen and isn't shielded is either open, or on the way here, which is a circle.
  if @seen.has(at) { return @shielded.has(at) }
  @seen.add(at)
  step = steps.get(at) else panic("the search has a step for every leg that it goes on to")
  if step.finding.effect == :open { return false }
  if step.finding.effect == :goes_on {
    spec entered = self
    for index, next in step.onward {
      invariant are_shielded(steps, self) and keeps_answers(entered, self)
      invariant adds_only_shielded(entered.seen, self)
      invariant every done in step.onward[..index] { @shielded.has(done) }

      // allow(may-not-terminate): each level adds a leg to `seen`, and a layout has at most 8,000.
      if not @is_shielded(steps, next) { return false }
    }
  }

  @ranks = proof_only(@ranks.with_entry(at, @shielded.size))
  @shielded.add(at)
  true
}
