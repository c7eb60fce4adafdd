// Why a path is the one way to run its route.
part of path

spec fn is_exit_onto(station: Layout, arrival: Leg, track: Name, label: Label) -> Bool {
  layout.exits(arrival.label).has(label)
    and station.links.get(Leg { node: arrival.node, label }) is some(link)
    and link.track == track
}

// The leg that the train has come in by, after this many tracks.
spec fn arrival_in(route: Route, run: [Passage], end: Leg, count: Int) -> Leg {
  if count == 0 { return Leg { node: route.start, label: :approach } }
  passage = run.get(count - 1) else return end
  Leg { node: passage.node, label: passage.entry }
}

proof fn track_joins(station: Layout, path: Path, at: Int) {
  require path.follows(station.plan), 0 <= at < path.route.all_tracks().size
  claim leads_to(
    station.plan,
    path.route,
    path.passages,
    at,
    arrival_in(path.route, path.passages, path.end, at + 1),
  )
}

pub proof fn nodes_are_the_plans(station: Layout, path: Path, node: Name) {
  require path.follows(station.plan)
  claim path.nodes.has(node) == runs_to(station.plan, path.route, node)

  track_joins(station, path, 0)

  prove every at, passage in path.passages { runs_to(station.plan, path.route, passage.node) } by {
    track_joins(station, path, at)
  }
}

pub proof fn overlap_is_the_plans(station: Layout, path: Path, node: Name) {
  require path.follows(station.plan)
  claim if path.passages.any(passage => passage.node == node) {
    path.passes_in_overlap(node) == overlap_runs_to(station.plan, path.route, node)
  }
}

proof fn used_legs_are_the_plans(station: Layout, path: Path, leg: Leg) {
  require path.follows(station.plan)
  claim every passage in path.passages {
    if passage.node == leg.node {
      is_unused(station, passage, leg.label) == is_side(station.plan, path.route, leg)
    }
  }

  prove every at, passage in path.passages {
    if passage.node == leg.node {
      is_unused(station, passage, leg.label) == is_side(station.plan, path.route, leg)
    }
  } by {
    passage_uses(station, path, at, leg)
  }
}

proof fn passage_uses(station: Layout, path: Path, at: Int, leg: Leg) {
  require path.follows(station.plan),
    0 <= at < path.passages.size,
    path.passages[at].node == leg.node

  spec passage = path.passages[at]
  claim is_unused(station, passage, leg.label) == is_side(station.plan, path.route, leg)

  track_joins(station, path, at)
  track_joins(station, path, at + 1)
  prove every other, name in path.route.all_tracks() {
    if station.plan.tracks.get(name) is some(track) and track.ends_at(leg) {
      leg.label == passage.entry or leg.label == passage.exit
    }
  } by {
    track_joins(station, path, other)
  }

  prove layout.has_leg(station.plan, Leg { node: leg.node, label: passage.entry })
}
