import random { Rng }
import ./layout { Kind, Layout }
import ./samples { crossover, layout_of, name, route_of, usual_rules }
import ./worlds { random_length, world_of }
import ./report

// The route "A N2 N3" is protected by W2, at the far end of X.
fn touched_by(change: Str) -> Text {
  (before, after) = (layout_of(crossover), layout_of("{crossover}, {change}"))
  path = Path(before, route_of("A N2 N3"))
  found =
    touched(footprint(path, search.search(before, usual_rules(), path)), before.plan, after.plan)
  (found.nodes.keys() + found.tracks.keys()).join(" ")
}

test "an edit to a route's own track or signals touches it" {
  expect touched_by("N3 W1.left B.approach 301") == "N3"
  expect touched_by("A shunt_signal") == "A"
  expect touched_by("B shunt_signal") == "B"
}

test "an edit to what was searched touches it, even if the protection stays the same" {
  expect touched_by("X W1.right W2.right 41") == "X"
  expect touched_by("W2 locked_switch") == "W2"
  expect touched_by("J joint, X W1.right J.a 20, X2 J.b W2.right 20") == "X"
}

test "an edit just past a protection, or past the route's ends, doesn't touch it" {
  expect touched_by("J joint, S3 W2.toe J.a 20, S5 J.b D.approach 280") == ""
  expect touched_by("S2 C.beyond W2.left 1, C distant_signal") == ""
  expect touched_by("N1 NW.end A.approach 1, N4 B.beyond NE.end 1") == ""
}

expect touched_by("X W2.right W1.right 40") == ""

// Changes a node's kind or a track's length, splits a track, or swaps two tracks' ends.
fn edited(plan: Plan, edit rng: Rng) -> Plan {
  var after = copy plan
  tracks = rng.sample(plan.tracks.keys(), 2)
  (one, other) = (plan.tracks[tracks[0]], plan.tracks[tracks[1]])
  match rng.below(4) {
    0 => {
      alike = Kind.all.filter(kind => kind.shape == plan.nodes[one.to.node].shape)
      after.nodes[one.to.node] = alike[rng.below(alike.size)]
    }
    1 => after.tracks[tracks[0]].length_m = random_length(edit rng)
    2 => {
      after.nodes[name("new")] = :main_signal
      after.tracks[tracks[0]].to = Leg { node: "new", label: :beyond }
      after.tracks[name("new")] = Track { ..copy one, from: Leg { node: "new", label: :approach } }
    }
    else => {
      after.tracks[tracks[0]].to = other.to
      after.tracks[tracks[1]].to = one.to
    }
  }

  after
}

test "an edit changes what a checker is shown of exactly the routes that it touches" (seed: u64) {
  world = world_of(seed)
  var rng = random.new(seed +% 1)
  after = Layout(edited(world.station.plan, edit rng))
  for path in world.paths {
    steps = search.search(world.station, world.rules, path)
    is_touched = not touched(footprint(path, steps), world.station.plan, after.plan).is_empty()
    now = Path(after, path.route) catch _ {
      expect is_touched
      continue
    }

    was_shown = json.encode(report.report(world.station, world.rules, path))
    expect is_touched == (json.encode(report.report(after, world.rules, now)) != was_shown)
  }
}
