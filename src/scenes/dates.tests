// An approval's dates are in order, since it's dated after its call has waited.
import json
import random
import tasks
import server/scenarios { set_peer, wait }
import /src/main { with_server }
import /src/rail/samples { trapped_yard }
import ./helpers/bodies { Dated, Seen, batch_body, outcome_of }
import ./helpers/tables { holding }
import ./helpers/teams { add_team }
import ./helpers/yards { Yard, add_yard }

with main

// When each of these routes' approvals was given and withdrawn, from the oldest approval on.
fn Yard.dates(self, routes: [Seen]) -> List<Moment> {
  listed = json.decode<List<Dated>>(
    @team.checker.client.get("{@station}/approvals?limit=100").json_at("items")
  )
  var dates = List<Moment>()
  for approval in reverse listed {
    if not routes.any(route => route.route_id == approval.route_id) { continue }
    dates.push(approval.approved_at)
    if approval.withdrawn_at is some(date) { dates.push(date) }
  }

  dates
}

// Each caller's pauses are their own, so on a slow database they overtake each other.
test "however approvals, revocations and edits race, a route's dates never go back" (seed: u64) {
  set_time_limit(120s)
  var rng = random.new(seed)
  callers = List.filled_by(4, _ => List.filled_by(4, _ => (rng.below(300), rng.below(7))))
  with_server(() => {
    yard = add_yard(add_team())
    set_peer("sql", :slow(100ms))
    tasks.each_index(
      callers.size,
      at => for (pause, kind) in callers[at] {
        wait(Duration.from_ms(pause))
        match kind {
          0..=2 => _ = yard.try_approving(yard.to_b, is_batch: kind > 0)
          3..=5 => expect yard.team.revoke(yard.to_b.url) is 204 | 404
          else => {
            expect yard.lengthen_t4().status() is 200 | 409
            expect yard.team.set_layout(yard.station, trapped_yard).status() is 200 | 409
          }
        }
      },
    )

    set_peer("sql", :ok)
    expect yard.dates([yard.to_b]).is_sorted()
  })
}

test "whatever a call approves or withdraws has one date, from after all that it waited for" {
  with_server(() => {
    yard = add_yard(add_team())
    (twin, spare) = (yard.add_copy(1), yard.add_copy(2))
    expect outcome_of(yard.approve_many([yard.to_b, twin])) == "1, 4; "
    routes = yard.all() + [twin, spare]
    writes = yard.writes()
      + [(yard.team.checker, ("POST", "{yard.station}/approvals", batch_body(routes)))]
    (person, (method, url, body)) = writes[each(0..writes.size)]
    is_behind_a_checker = person.id == yard.team.checker.id and each(false, true)

    before = yard.dates(routes)
    waited_until = Clock.now() + 3s
    _ = tasks.all(
      () => holding(if is_behind_a_checker { :routes } else { :turn }, () => wait(3s)),
      () => {
        wait(1s)
        set_peer("sql", :slow(10ms))
        person.client.call(method, url, body)
      },
    )

    added = yard.dates(routes).filter(date => not before.has(date))
    expect added.size == yard.dates(routes).size - before.size
    expect added.all(date => date == added[0] and waited_until <= date <= Clock.now())
  })
}
