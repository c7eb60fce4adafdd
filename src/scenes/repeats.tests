// A write that's sent again under its `idempotency-key` is only done once.
import server/test_db
import /src/main { with_server }
import /src/rail/samples { route_of }
import ./helpers/bodies { route_body }
import ./helpers/teams { add_team }

with main

test "a retry doesn't add a route twice, even if a reply is lost" {
  with_server(() => {
    team = add_team()
    routes = "{team.add_station()}/routes"
    designer = team.designer.client.with_header("idempotency-key", "k")
    _ = simulate(only: [:lost_reply], () => designer.post(routes, route_body(route_of("B N4"))))
    expect designer.post(routes, route_body(route_of("B N4"))).status() == 201
    expect test_db.rows("select id from route").size == 1
  })
}
