// Says which parts of a layout a route depends on, and which of those an edit touches.
part proofs/edits

import json { Json }
import /src/names { Name }
import ./layout { Layout, Leg, Plan, Track }
import ./overlaps
import ./path { Path, Route, is_side, nodes_are_the_plans, runs_to }
import ./rules { Rules }
import ./search { Step }

pub data Parts { nodes: Set<Name>, tracks: Set<Name> }
pub Parts is Json { is_saved = true }

pub fn Parts.is_empty(self) -> Bool { @nodes.is_empty() and @tracks.is_empty() }

pub fn Parts.first(self, count: Size) -> Parts {
  Parts {
    nodes: Set.of(@nodes.keys().first_items(count)),
    tracks: Set.of(@tracks.keys().first_items(count)),
  }
}

// The parts of a route and its search that an edit touches. The search is of the layout before the
// edit, since that's the one that was approved.
pub fn touched_by_edit(before: Layout, after: Plan, rules: Rules, path: Path) -> Parts {
  proved require path.follows(before.plan)
  claim identical(
    result,
    touched(footprint(path, search.search(before, rules, path)), before.plan, after),
  )

  // If it touches nothing, the train runs as it did, its overlap is as long, and a new search finds
  // all that it did before.
  claim if result.is_empty() { path.follows(after) }
  claim if result.is_empty() {
    overlaps.length_of(after, path.route) == overlaps.length_of(before.plan, path.route)
  }

  claim every edited: Layout, again: Path {
    if result.is_empty()
        and identical(edited.plan, after)
        and again.route == path.route
        and again.follows(after) {
      if search.search(edited, rules, again) returns found {
        found == search.search(before, rules, path)
      }
    }
  }

  steps = search.search(before, rules, path)
  parts = touched(footprint(path, steps), before.plan, after)
  prove if parts.is_empty() { is_kept(before.plan, after, path, steps) }
  prove if parts.is_empty() { path.follows(after) } by { still_follows(before, after, path, steps) }
  prove every edited: Layout, again: Path {
    if parts.is_empty()
        and identical(edited.plan, after)
        and again.route == path.route
        and again.follows(after) {
      if search.search(edited, rules, again) returns found { found == steps }
    }
  } by {
    if search.search(edited, rules, again) returns found {
      finds_the_same(before, edited, rules, path, again, steps, found)
    }
  }

  parts
}

// What the route and its overlap run over, and what the search ran over or stopped at.
pub fn footprint(path: Path, steps: Map<Leg, Step>) -> Parts {
  claim every node: Name {
    result.nodes.has(node) == (path.nodes.has(node) or any leg, _ in steps { leg.node == node })
  }

  claim every track: Name {
    result.tracks.has(track)
      == (path.route.all_tracks().has(track) or any _, step in steps { step.track == track })
  }

  var parts = Parts { nodes: path.nodes, tracks: Set.of(path.route.tracks + path.route.overlap) }
  for leg, step in steps {
    parts.nodes.add(leg.node)
    parts.tracks.add(step.track)
  }

  parts
}

// Those of `parts` that the edit changes or removes. A part that's added needs no test, because
// every leg already has a track, so joining anything on changes that track.
pub fn touched(parts: Parts, before: Plan, after: Plan) -> Parts {
  claim every node: Name {
    result.nodes.has(node)
      == (parts.nodes.has(node) and before.nodes.get(node) != after.nodes.get(node))
  }

  claim every track: Name {
    result.tracks.has(track)
      == (parts.tracks.has(track) and not is_track_kept(before, after, track))
  }

  claim if is_all_kept(before, after) { result.is_empty() }

  var found = Parts { nodes: Set(), tracks: Set() }
  for node in parts.nodes {
    if before.nodes.get(node) != after.nodes.get(node) { found.nodes.add(node) }
  }

  for track in parts.tracks {
    if not is_same_track(before.tracks.get(track), after.tracks.get(track)) {
      found.tracks.add(track)
    }
  }

  found
}

pub fn changes_nothing(before: Plan, after: Plan) -> Bool {
  claim result == is_all_kept(before, after)

  all = Parts {
    nodes: Set.of(before.nodes.keys() + after.nodes.keys()),
    tracks: Set.of(before.tracks.keys() + after.tracks.keys()),
  }

  touched(all, before, after).is_empty()
}

// No node or track is added, changed or removed, though they may be written in another way.
pub spec fn is_all_kept(before: Plan, after: Plan) -> Bool {
  (every node: Name { before.nodes.get(node) == after.nodes.get(node) })
    and every track: Name { is_track_kept(before, after, track) }
}

spec fn is_track_kept(before: Plan, after: Plan, name: Name) -> Bool {
  was = before.tracks.get(name) else return not after.tracks.has(name)
  after.tracks.get(name) is some(now)
    and (now == was or now == Track { from: was.to, to: was.from, length_m: was.length_m })
}

// It makes no difference which end is written first.
fn is_same_track(before: read Track?, after: read Track?) -> Bool {
  was = before else return after is none
  now = after else return false
  was.length_m == now.length_m
    and ((was.from == now.from and was.to == now.to) or (was.from == now.to and was.to == now.from))
}
