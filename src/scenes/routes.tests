// Designers enter, edit and delete routes.
import tasks
import /src/main { with_server }
import /src/rail/path { Speed }
import /src/rail/samples { headshunt, route_of }
import ./helpers/bodies { approval_body, route_body, route_probes }
import ./helpers/teams { add_team }

with main

test "a designer enters routes that a train can run, each under its own name" {
  with_server(() => {
    team = add_team()
    (station, designer) = (team.add_station(), team.designer.client)
    route = team.add_route(station, "A N2 N3")
    same = route_body(route_of("A N2 N3"))
    expect designer.post("{station}/routes", same).status() == 409
    expect team.checker.client.post("{station}/routes", route_body(route_of("B N4"))).status()
      == 403

    refused = designer.post("{station}/routes", route_body(route_of("C S2 X")))
    expect refused.status() == 422
    expect refused.text_at("error") == "a train that comes in at W2.left can't go on to X"
    expect team.set_route(route, "C S2 X", revision: 1).status() == 422
    expect team.set_route(route, "B N4", revision: 1).status() == 200

    expect designer.delete("{team.add_station()}/routes/1").status() == 404
    expect designer.delete(route).status() == 204 and designer.delete(route).status() == 404
  })
}

test "a route can't be read, approved or edited against another station's layout" {
  with_server(() => {
    team = add_team()
    (station, twin) = (team.add_station(), team.add_station())
    route = team.add_route(station, "A N2 N3")
    for (method, url, body) in route_probes("{twin}/routes/1", approval_body(team.read(route))) {
      person = if url.ends_with("/approval") { team.checker } else { team.designer }
      expect person.client.call(method, url, body).status() == 404
    }
  })
}

test "a route's edit from an old revision changes nothing" {
  with_server(() => {
    team = add_team()
    (station, designer) = (team.add_station(headshunt), team.designer.client)
    route = team.add_route(station, "A T2 T3", 120, "A to East")
    other = team.add_route(station, "A T2 T4 T6")
    expect designer.get(route).int_at("revision") == 1
    seen = team.read(route)
    expect team.approve(seen, "Agreed.").status() == 201
    renamed = team.set_route(route, "A T2 T3", 120, "Main", revision: 1)
    expect renamed.status() == 200 and renamed.body == `{"revision":2}`

    shown = designer.get(route)
    for revision in [1, 3, 0, -1, Int.max_value()] {
      for words in ["A T2 T3", "A T2"] {
        refused = team.set_route(route, words, 40, "A to East", revision)
        expect refused.status() == 409 and refused.text_at("code") == "stale"
      }
    }

    expect team.set_route(route, "A T2 T3", 40).status() == 400
    expect team.set_route(route, "A T2 T3", 40, "A T2 T4 T6", revision: 2).status() == 409
    expect designer.get(route).body == shown.body
    expect shown.int_at("speed_kmh") == 120 and team.is_approved(route)
    expect designer.get("{route}/approvals").text_at("items.0.route_name") == "A to East"

    expect team.set_route(route, "A T2 T3", 120, "Main", revision: 2).int_at("revision") == 3
    expect team.read(route) == seen and team.is_approved(route)
    expect designer.get("{station}/routes").int_at("items.0.revision") == 3
    expect designer.get(other).int_at("revision") == 1
    expect designer.post("{station}/routes", route_body(route_of("A T2 T3"), revision: 1)).status()
      == 400
  })
}

// One of them may change nothing but the revision.
test "of two edits from the same revision of a route, only one is saved" {
  speeds: List<Speed> = [each(80, 81), 40]
  with_server(() => {
    team = add_team()
    route = team.add_route(team.add_station(), "A N2 N3")
    statuses = simulate(only: [], () => tasks.map_index(2, at => {
      team.set_route(route, "A N2 N3", speeds[at], revision: 1).status()
    }))

    expect statuses.sorted() == [200, 409]
    shown = team.checker.client.get(route)
    expect statuses.find(200) == speeds.find(shown.int_at("speed_kmh"))
    expect shown.int_at("revision") == 2
  })
}
