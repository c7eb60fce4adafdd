import random
import ./samples { crossover, layout_of, plan_of, route_of, usual_rules }
import ./worlds { edited, world_of }
import ./model { design_of }
import ./report

// The route "A N2 N3" is protected by W2, at the far end of X.
fn touched_by(change: Str) -> Text {
  (before, after) = (layout_of(crossover), layout_of("{crossover}, {change}"))
  path = Path(before, route_of("A N2 N3"))
  found =
    touched(footprint(path, search.search(before, usual_rules(), path)), before.plan, after.plan)
  (found.nodes.keys() + found.tracks.keys()).join(" ")
}

test "an edit to a route's own track or signals touches it" {
  expect touched_by("N3 W1.left B.approach 301") == "N3"
  expect touched_by("A shunt_signal") == "A"
  expect touched_by("B shunt_signal") == "B"
}

test "an edit to what was searched touches it, even if the protection stays the same" {
  expect touched_by("X W1.right W2.right 41") == "X"
  expect touched_by("W2 locked_switch") == "W2"
  expect touched_by("J joint, X W1.right J.a 20, X2 J.b W2.right 20") == "X"
}

test "an edit just past a protection, or past the route's ends, doesn't touch it" {
  expect touched_by("J joint, S3 W2.toe J.a 20, S5 J.b D.approach 280") == ""
  expect touched_by("S2 C.beyond W2.left 1, C distant_signal") == ""
  expect touched_by("N1 NW.end A.approach 1, N4 B.beyond NE.end 1") == ""
}

expect touched_by("X W2.right W1.right 40") == ""

test "a layout that's only written another way has no change, and one with any other edit has" {
  reordered = crossover.split(',').list().reversed().join(",")
  expect changes_nothing(plan_of(crossover), plan_of("{reordered}, X W2.right W1.right 40"))
  for change in ["X W1.right W2.right 41", "W2 locked_switch", "J joint", "K J.a J.b 1"] {
    (before, after) = (plan_of(crossover), plan_of("{crossover}, {change}"))
    expect not changes_nothing(before, after) and not changes_nothing(after, before)
  }
}

test "an edit changes what a checker is shown of exactly the routes that it touches" (seed: u64) {
  world = world_of(seed)
  var rng = random.new(seed +% 1)
  after = Layout(edited(world.station.plan, edit rng))
  for path in world.paths {
    steps = search.search(world.station, world.rules, path)
    is_touched = not touched(footprint(path, steps), world.station.plan, after.plan).is_empty()
    design = design_of(world.station.plan, world.rules, path.route)
    expect is_touched == (design_of(after.plan, world.rules, path.route) != design)
    now = Path(after, path.route) catch _ {
      expect is_touched and design_of(after.plan, world.rules, path.route) is none
      continue
    }

    was_shown = report.report(world.station, world.rules, path)
    shown = report.report(after, world.rules, now)
    expect is_touched == (json.encode(shown) != json.encode(was_shown))
    expect is_touched == (shown.fingerprint != was_shown.fingerprint)
  }
}
