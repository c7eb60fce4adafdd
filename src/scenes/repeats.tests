// A write that's sent again under its `idempotency-key` is only done once. A removed member's
// repeat is in removals.tests.
import server/test_db
import /src/main { with_server }
import /src/rail/samples { plan_of, route_of, trapped_yard }
import ./helpers/bodies { route_body, station_body }
import ./helpers/teams { add_team }
import ./helpers/yards { add_yard }

with main

test "a retry doesn't add a route twice, even if a reply is lost" {
  with_server(() => {
    team = add_team()
    routes = "{team.add_station()}/routes"
    designer = team.designer.client.with_header("idempotency-key", "k")
    _ = simulate(only: [:lost_reply], () => designer.post(routes, route_body(route_of("B N4"))))
    expect designer.post(routes, route_body(route_of("B N4"))).status() == 201
    expect test_db.rows("select id from route").size == 1
  })
}

test "a repeated layout edit gets its first reply, and withdraws no later approval" {
  with_server(() => {
    yard = add_yard(add_team())
    (team, station) = (yard.team, yard.station)
    keyed = team.designer.client.with_header("idempotency-key", "k")
    longer = station_body(plan_of("{trapped_yard}, T4 W1.right W2.right 41"), revision: 1)
    expect team.approve(yard.to_b).status() == 201
    first = keyed.put(station, longer)
    expect first.status() == 200 and first.body == `{"revision":2,"withdrawn_route_ids":[1]}`
    expect team.approve(team.read(yard.to_b.url)).status() == 201

    again = keyed.put(station, longer)
    expect again.status() == 200 and again.body == first.body
    expect team.checker.client.get(station).int_at("revision") == 2
    expect team.is_approved(yard.to_b.url)

    unkeyed = team.designer.client.put(station, longer)
    expect unkeyed.status() == 409 and unkeyed.text_at("code") == "stale"
  })
}
