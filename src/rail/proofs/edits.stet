// Why an edit that touches nothing changes nothing: the search before it leaves nothing out after
// it either, and the other way round. Neither goes further than it has to, so they're the same.
part of edits

spec fn is_kept(before: Plan, after: Plan, path: Path, steps: Map<Leg, Step>) -> Bool {
  (every node in path.nodes { before.nodes.get(node) == after.nodes.get(node) })
    and (every track in path.route.all_tracks() { is_track_kept(before, after, track) })
    and every leg, step in steps {
      before.nodes.get(leg.node) == after.nodes.get(leg.node)
        and is_track_kept(before, after, step.track)
    }
}

proof fn still_follows(before: Layout, after: Plan, path: Path, steps: Map<Leg, Step>) {
  require path.follows(before.plan), is_kept(before.plan, after, path, steps)
  claim path.follows(after)
}

spec fn are_alike_at(one: Layout, other: Layout, steps: Map<Leg, Step>) -> Bool {
  every leg, _ in steps {
    one.plan.nodes.get(leg.node) == other.plan.nodes.get(leg.node)
      and one.links.get(leg) == other.links.get(leg)
  }
}

spec fn are_alike(path: Path, again: Path) -> Bool {
  path.route == again.route and every node: Name { path.nodes.has(node) == again.nodes.has(node) }
}

proof fn links_back(one: Layout, other: Layout, steps: Map<Leg, Step>) {
  require are_alike_at(one, other, steps)
  claim every from, link in one.links {
    if steps.has(link.far_end) { other.links.get(from) == link }
  }
}

proof fn stays_complete(
  one: Layout,
  other: Layout,
  rules: Rules,
  path: Path,
  again: Path,
  sides: [Leg],
  same_sides: [Leg],
  steps: Map<Leg, Step>,
) {
  require search.is_complete(one, rules, path, sides, steps),
    are_alike_at(one, other, steps),
    are_alike(path, again)
  require every side in same_sides { sides.has(side) }
  claim search.is_complete(other, rules, again, same_sides, steps)

  links_back(one, other, steps)
}

proof fn side_is_kept(before: Plan, after: Plan, route: Route, leg: Leg) {
  require every track in route.all_tracks() { is_track_kept(before, after, track) }
  require if runs_to(before, route, leg.node) {
    before.nodes.get(leg.node) == after.nodes.get(leg.node)
  }

  claim is_side(before, route, leg) == is_side(after, route, leg)
}

proof fn keeps_sides(
  before: Layout,
  after: Layout,
  path: Path,
  again: Path,
  steps: Map<Leg, Step>,
) {
  require path.follows(before.plan), again.follows(after.plan), path.route == again.route
  require is_kept(before.plan, after.plan, path, steps)
  claim are_alike(path, again)
  claim every leg: Leg {
    is_side(before.plan, path.route, leg) == is_side(after.plan, path.route, leg)
  }

  prove every node: Name {
    path.nodes.has(node) == runs_to(before.plan, path.route, node)
      and again.nodes.has(node) == runs_to(after.plan, path.route, node)
      and path.nodes.has(node) == again.nodes.has(node)
  } by {
    nodes_are_the_plans(before, path, node)
  }

  prove every leg: Leg {
    is_side(before.plan, path.route, leg) == is_side(after.plan, path.route, leg)
  } by {
    side_is_kept(before.plan, after.plan, path.route, leg)
  }
}

proof fn finds_the_same_from(
  before: Layout,
  after: Layout,
  rules: Rules,
  path: Path,
  again: Path,
  sides: [Leg],
  new_sides: [Leg],
  steps: Map<Leg, Step>,
  found: Map<Leg, Step>,
) {
  require path.follows(before.plan), again.follows(after.plan), path.route == again.route
  require is_kept(before.plan, after.plan, path, steps)
  require search.is_the_search_from(before, rules, path, sides, steps)
  require search.is_the_search_from(after, rules, again, new_sides, found)
  claim found == steps

  keeps_sides(before, after, path, again, steps)
  prove are_alike_at(before, after, steps)
  stays_complete(before, after, rules, path, again, sides, new_sides, steps)
  prove search.is_within(found, steps)
  stays_complete(after, before, rules, again, path, new_sides, sides, found)
  prove search.is_within(steps, found)
  prove every leg, step in steps { found.get(leg) == step } by {
    step_is_same(before, after, rules, path, again, sides, new_sides, steps, found, leg)
  }
}

proof fn step_is_same(
  before: Layout,
  after: Layout,
  rules: Rules,
  path: Path,
  again: Path,
  sides: [Leg],
  new_sides: [Leg],
  steps: Map<Leg, Step>,
  found: Map<Leg, Step>,
  leg: Leg,
) {
  require are_alike(path, again),
    are_alike_at(before, after, steps),
    search.is_within(found, steps),
    search.is_within(steps, found)
  require search.is_complete(before, rules, path, sides, steps),
    search.is_complete(after, rules, again, new_sides, found)
  require steps.get(leg) is some(step)
    and search.goes_on_by_exits(before, leg, step)
    and search.is_on_track(before, leg, step)
  require found.get(leg) is some(now)
    and search.goes_on_by_exits(after, leg, now)
    and search.is_on_track(after, leg, now)
  claim found.get(leg) == steps.get(leg)

  links_back(before, after, steps)
  prove found[leg].finding == steps[leg].finding
  prove found[leg].onward == steps[leg].onward
}

proof fn finds_the_same(
  before: Layout,
  after: Layout,
  rules: Rules,
  path: Path,
  again: Path,
  steps: Map<Leg, Step>,
  found: Map<Leg, Step>,
) {
  require path.follows(before.plan), again.follows(after.plan), path.route == again.route
  require is_kept(before.plan, after.plan, path, steps)
  require search.is_the_search(before, rules, path, steps),
    search.is_the_search(after, rules, again, found)
  claim found == steps

  prove every sides: List<Leg>, new_sides: List<Leg> {
    if search.is_the_search_from(before, rules, path, sides, steps)
        and search.is_the_search_from(after, rules, again, new_sides, found) {
      found == steps
    }
  } by {
    finds_the_same_from(before, after, rules, path, again, sides, new_sides, steps, found)
  }
}
