// Finds the pairs of routes that need one switch set both ways.
import json { Json }
import /src/names { Name }
import ./settings { Position, Setting }

pub data Needs { route_id: Int, switches: Map<Name, Setting> }

pub data Clash is Json { switch: Name, first: Setting, second: Setting }
pub data Conflict is Json { first_route_id: Int, second_route_id: Int, switches: List<Clash> }

spec fn is_set_both_ways(
  first: Map<Name, Setting>,
  second: Map<Name, Setting>,
  switch: Name,
) -> Bool {
  first.get(switch) is some(one)
    and second.get(switch) is some(other)
    and one.position != other.position
}

// The list has each switch that's needed both ways, with both of its settings, and no other.
spec fn are_the_clashes(
  listed: [Clash],
  first: Map<Name, Setting>,
  second: Map<Name, Setting>,
) -> Bool {
  opaque
  (every switch, _ in first {
    if is_set_both_ways(first, second, switch) {
      any clash in listed { clash.switch == switch }
    }
  })
    and every clash in listed {
      is_set_both_ways(first, second, clash.switch)
        and first.get(clash.switch) == clash.first
        and second.get(clash.switch) == clash.second
    }
}

spec fn do_conflict(first: Map<Name, Setting>, second: Map<Name, Setting>) -> Bool {
  any switch, _ in first { is_set_both_ways(first, second, switch) }
}

pub fn clashes(first: Map<Name, Setting>, second: Map<Name, Setting>) -> List<Clash> {
  claim are_the_clashes(result, first, second)
  claim result.is_empty() == not do_conflict(first, second)

  var found = List<Clash>()
  for switch, setting in first {
    if second.get(switch) is some(other) and other.position != setting.position {
      found.push(Clash { switch, first: setting, second: other })
    }
  }

  found
}

// A place in the list of conflicts, which is in order of the pairs' ids. It's written as "3-7".
pub data Pair { first: Int, second: Int }
pub Pair is Ordered

pub Pair is Shown {
  fn text(self) -> Text { "{@first}-{@second}" }
}

pub Pair is FromText {
  misfit = "must be the `next` of an earlier page"

  fn read(text: Str) -> Pair? {
    (first, second) = text.cut('-')
    Pair { first: try first.to_int(), second: try (try second).to_int() }
  }
}

pub fn Conflict.pair(self) -> Pair { Pair { first: @first_route_id, second: @second_route_id } }

// `next` is where the following page begins, if there is one.
pub data Page { items: List<Conflict>, next: Pair? }

pub spec fn are_in_order(routes: [Needs]) -> Bool {
  every j in 0..routes.size, i in 0..j { routes[i].route_id < routes[j].route_id }
}

// The page lists just the conflicting pairs from `after` up to its `next`, or to the end if it has
// none, so someone who follows `next` is told of each pair once.
pub spec fn is_page_of(page: Page, routes: [Needs], after: Pair) -> Bool {
  are_true(page.items, routes, after)
    and is_ascending(page.items)
    and (page.next is not some(next) or page.items.last() is some(last) and last.pair() == next)
    and has_all(page.items, routes, after, page.next is not none)
}

pub fn page(routes: [Needs], after: Pair, limit: Int) -> Page {
  require limit >= 1
  claim if are_in_order(routes) { is_page_of(result, routes, after) }
  claim result.items.size <= limit and (result.next is none or result.items.size == limit)

  // One more than fits shows whether there's a next page.
  var items = conflicts(routes, after, limit + 1)
  if items.size <= limit { return Page { items, next: none } }

  items.truncate(limit)
  next = items[limit - 1].pair()
  Page { items, next }
}

// Returns the first `limit` conflicts that come after `after`.
fn conflicts(routes: [Needs], after: Pair, limit: Int) -> List<Conflict> {
  claim result.size <= max(limit, 0) and are_true(result, routes, after)
  claim if are_in_order(routes) {
    is_ascending(result) and has_all(result, routes, after, result.size >= limit)
  }

  last_to_need = last_to_need_each(routes)
  var found = List<Conflict>()
  for at, first in routes {
    invariant if are_in_order(routes) {
      is_ascending(found) and every conflict in found {
        at > 0 and conflict.first_route_id <= routes[at - 1].route_id
      }
    }

    // Comparing every pair is slow in a large station where few conflict.
    if not is_opposed_after(last_to_need, first, at) { continue }
    for later in at + 1..routes.size {
      invariant every i in 0..at, j in i + 1..routes.size {
        is_listed_if_due(found, routes[i], routes[j], after)
      }

      invariant every j in at + 1..later { is_listed_if_due(found, first, routes[j], after) }
      invariant found.size <= max(limit, 0) and are_true(found, routes, after)
      invariant if are_in_order(routes) {
        is_ascending(found) and every conflict in found {
          conflict.first_route_id < first.route_id
            or (conflict.first_route_id == first.route_id
              and conflict.second_route_id <= routes[later - 1].route_id)
        }
      }

      second = routes[later]
      if (Pair { first: first.route_id, second: second.route_id }) <= after { continue }
      if found.size >= limit { return found }
      switches = clashes(first.switches, second.switches)
      if switches.is_empty() { continue }
      found.push(Conflict {
        first_route_id: first.route_id,
        second_route_id: second.route_id,
        switches,
      })
    }
  }

  found
}

spec fn are_true(listed: [Conflict], routes: [Needs], after: Pair) -> Bool {
  every conflict in listed { conflict.pair() > after and is_true(conflict, routes) }
}

spec fn is_true(conflict: Conflict, routes: [Needs]) -> Bool {
  opaque
  not conflict.switches.is_empty() and any j in 0..routes.size, i in 0..j {
    conflict.first_route_id == routes[i].route_id
      and conflict.second_route_id == routes[j].route_id
      and are_the_clashes(conflict.switches, routes[i].switches, routes[j].switches)
  }
}

spec fn is_ascending(listed: [Conflict]) -> Bool {
  every j in 0..listed.size, i in 0..j { listed[i].pair() < listed[j].pair() }
}

// A list that's cut short may only leave out pairs that come after all of its own.
spec fn has_all(listed: [Conflict], routes: [Needs], after: Pair, is_cut_short: Bool) -> Bool {
  every i in 0..routes.size, j in i + 1..routes.size {
    is_listed_if_due(listed, routes[i], routes[j], after)
      or (is_cut_short and are_before(listed, routes[i], routes[j]))
  }
}

spec fn are_before(listed: [Conflict], first: Needs, second: Needs) -> Bool {
  every conflict in listed {
    conflict.pair() < Pair { first: first.route_id, second: second.route_id }
  }
}

spec fn is_listed_if_due(listed: [Conflict], first: Needs, second: Needs, after: Pair) -> Bool {
  pair = Pair { first: first.route_id, second: second.route_id }
  pair <= after
    or not do_conflict(first.switches, second.switches)
    or any conflict in listed { conflict.pair() == pair }
}

// For each position of a switch, the index of the last route that needs it.
fn last_to_need_each(routes: [Needs]) -> Map<(Name, Position), Int> {
  claim every at, route in routes { is_noted(result, route, at) }

  var last = Map<(Name, Position), Int>()
  for at, route in routes {
    for switch, setting in route.switches {
      invariant every i in 0..at { is_noted(last, routes[i], i) }
      invariant every done, was in route.switches {
        _rest.has(done) or last.get((done, was.position)) == at
      }

      last[(switch, setting.position)] = at
    }
  }

  last
}

spec fn is_noted(last_to_need: Map<(Name, Position), Int>, route: Needs, at: Int) -> Bool {
  every switch, setting in route.switches {
    last_to_need.get((switch, setting.position)) is some(last) and last >= at
  }
}

fn is_opposed_after(last_to_need: Map<(Name, Position), Int>, route: Needs, at: Int) -> Bool {
  route.switches.any((switch, setting) => {
    last_to_need.get((switch, setting.position.opposite())) is some(last) and last > at
  })
}
