// Finds the pairs of routes that need one switch set both ways.
import json { Json }
import /src/names { Name }
import ./settings { Position, Setting }

pub data Needs { route_id: Int, switches: Map<Name, Setting> }

pub data Clash is Json { switch: Name, first: Setting, second: Setting }
pub data Conflict is Json { first_route_id: Int, second_route_id: Int, switches: List<Clash> }

spec fn is_set_both_ways(
  first: Map<Name, Setting>,
  second: Map<Name, Setting>,
  switch: Name,
) -> Bool {
  first.get(switch) is some(one)
    and second.get(switch) is some(other)
    and one.position != other.position
}

pub fn clashes(first: Map<Name, Setting>, second: Map<Name, Setting>) -> List<Clash> {
  claim every switch, _ in first {
    if is_set_both_ways(first, second, switch) {
      any clash in result { clash.switch == switch }
    }
  }

  claim every clash in result {
    is_set_both_ways(first, second, clash.switch)
      and first.get(clash.switch) == clash.first
      and second.get(clash.switch) == clash.second
  }

  var found = List<Clash>()
  for switch, setting in first {
    if second.get(switch) is some(other) and other.position != setting.position {
      found.push(Clash { switch, first: setting, second: other })
    }
  }

  found
}

// Returns the first `limit` conflicts whose pair of ids comes after `after`. The routes are in
// order of id, and so is each pair.
pub fn conflicts(routes: [Needs], after: (Int, Int), limit: Int) -> List<Conflict> {
  last_to_need = last_to_need_each(routes)
  var found = List<Conflict>()
  for at, first in routes {
    // Comparing every pair is slow in a large station where few conflict.
    if not is_opposed_after(last_to_need, first, at) { continue }
    for second in routes[at + 1..] {
      if (first.route_id, second.route_id) <= after { continue }
      if found.size >= limit { return found }
      switches = clashes(first.switches, second.switches)
      if switches.is_empty() { continue }
      found.push(Conflict {
        first_route_id: first.route_id,
        second_route_id: second.route_id,
        switches,
      })
    }
  }

  found
}

// For each position of a switch, the index of the last route that needs it.
fn last_to_need_each(routes: [Needs]) -> Map<(Name, Position), Int> {
  var last = Map<(Name, Position), Int>()
  for at, route in routes {
    for switch, setting in route.switches { last[(switch, setting.position)] = at }
  }

  last
}

fn is_opposed_after(last_to_need: Map<(Name, Position), Int>, route: Needs, at: Int) -> Bool {
  route.switches.any((switch, setting) => {
    last_to_need.get((switch, setting.position.opposite())) is some(last) and last > at
  })
}
