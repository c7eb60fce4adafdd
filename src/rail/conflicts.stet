// Finds the pairs of routes that need one switch set both ways.
import json { Json }
import /src/names { Name }
import ./settings { Position, Setting }

pub data Needs { route_id: Int, switches: Map<Name, Setting> }

pub data Clash is Json { switch: Name, first: Setting, second: Setting }
pub data Conflict is Json { first_route_id: Int, second_route_id: Int, switches: List<Clash> }

spec fn is_set_both_ways(
  first: Map<Name, Setting>,
  second: Map<Name, Setting>,
  switch: Name,
) -> Bool {
  first.get(switch) is some(one)
    and second.get(switch) is some(other)
    and one.position != other.position
}

pub fn clashes(first: Map<Name, Setting>, second: Map<Name, Setting>) -> List<Clash> {
  claim every switch, _ in first {
    if is_set_both_ways(first, second, switch) {
      any clash in result { clash.switch == switch }
    }
  }

  claim every clash in result {
    is_set_both_ways(first, second, clash.switch)
      and first.get(clash.switch) == clash.first
      and second.get(clash.switch) == clash.second
  }

  var found = List<Clash>()
  for switch, setting in first {
    if second.get(switch) is some(other) and other.position != setting.position {
      found.push(Clash { switch, first: setting, second: other })
    }
  }

  found
}

// Returns the first `limit` conflicts whose pair of ids comes after `after`. The routes are in
// order of id, and so is each pair.
pub fn conflicts(routes: [Needs], after: (Int, Int), limit: Int) -> List<Conflict> {
  // Unless the page is full, it has every pair that needs a switch set both ways.
  claim if result.size < limit {
    every i in 0..routes.size, j in i + 1..routes.size {
      is_listed_if_due(result, routes[i], routes[j], after)
    }
  }

  last_to_need = last_to_need_each(routes)
  var found = List<Conflict>()
  for at, first in routes {
    // Comparing every pair is slow in a large station where few conflict.
    if not is_opposed_after(last_to_need, first, at) { continue }
    for later in at + 1..routes.size {
      invariant every i in 0..at, j in i + 1..routes.size {
        is_listed_if_due(found, routes[i], routes[j], after)
      }

      invariant every j in at + 1..later { is_listed_if_due(found, first, routes[j], after) }

      second = routes[later]
      if (first.route_id, second.route_id) <= after { continue }
      if found.size >= limit { return found }
      switches = clashes(first.switches, second.switches)
      if switches.is_empty() { continue }
      found.push(Conflict {
        first_route_id: first.route_id,
        second_route_id: second.route_id,
        switches,
      })
    }
  }

  found
}

spec fn is_listed_if_due(page: [Conflict], first: Needs, second: Needs, after: (Int, Int)) -> Bool {
  is_due = (first.route_id, second.route_id) > after and any switch, _ in first.switches {
    is_set_both_ways(first.switches, second.switches, switch)
  }

  not is_due or any conflict in page {
    conflict.first_route_id == first.route_id and conflict.second_route_id == second.route_id
  }
}

// For each position of a switch, the index of the last route that needs it.
fn last_to_need_each(routes: [Needs]) -> Map<(Name, Position), Int> {
  claim every at, route in routes { is_noted(result, route, at) }

  var last = Map<(Name, Position), Int>()
  for at, route in routes {
    for switch, setting in route.switches {
      invariant every i in 0..at { is_noted(last, routes[i], i) }
      invariant every done, was in route.switches {
        _rest.has(done) or last.get((done, was.position)) == at
      }

      last[(switch, setting.position)] = at
    }
  }

  last
}

spec fn is_noted(last_to_need: Map<(Name, Position), Int>, route: Needs, at: Int) -> Bool {
  every switch, setting in route.switches {
    last_to_need.get((switch, setting.position)) is some(last) and last >= at
  }
}

fn is_opposed_after(last_to_need: Map<(Name, Position), Int>, route: Needs, at: Int) -> Bool {
  route.switches.any((switch, setting) => {
    last_to_need.get((switch, setting.position.opposite())) is some(last) and last > at
  })
}
