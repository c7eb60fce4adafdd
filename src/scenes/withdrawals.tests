// An edit withdraws the approvals that it touches, and their records are kept.
import json
import /src/main { with_server }
import /src/rail/layout { Kind }
import /src/rail/rules { Rules }
import /src/rail/samples {
  crossover, headshunt, overlap_rules, passing_loop, stricter_rules, trapped_yard, usual_rules,
}
import ./helpers/bodies { a_to_b, approval_body, route_probes }
import ./helpers/teams { add_team }
import ./helpers/yards { add_yard }

with main

// ## Edits of a layout

test "a layout edit withdraws approval from exactly the routes that it touches" {
  (change, withdrawn) = each(
    ("N3 W1.left B.approach 301", [1, 3]),  // The first runs over it, and the third searches it.
    ("S2 C.beyond W2.left 81", [2, 3]),
    ("W2 locked_switch", [1, 2, 3]),
    ("NE buffer_stop", [3]),
    ("B distant_signal", [1, 3]),  // This breaks the first.
    ("S4 D.beyond SE.end 21", List<Int>()),
  )

  with_server(() => {
    team = add_team()
    (station, twin) = (team.add_station(), team.add_station())
    routes = ["A N2 N3", "C S2 S3", "A N2 X S3"].map(words => team.add_route(station, words))
    elsewhere = team.add_route(twin, "A N2 N3")
    for route in routes + [elsewhere] {
      expect team.approve(team.read(route), "Agreed.").status() == 201
    }

    expect team.set_layout(station, "{crossover}, {change}").json_at("withdrawn_route_ids")
      == json.encode(withdrawn)
    for at, route in routes { expect team.is_approved(route) == not withdrawn.has(at + 1) }
    expect team.is_approved(elsewhere)
  })
}

test "a layout edit to an overlap or its search withdraws the approval" {
  change = each("T9 C.beyond W2.right 71", "C shunt_signal", "T5 W2.toe J.a 121", "W2 hand_switch")
  with_server(() => {
    team = add_team()
    ((station, route), checker) = (team.add_passing_loop(), team.checker.client)
    seen = team.read(route)
    expect team.approve(seen).status() == 201
    expect team.set_layout(station, "{passing_loop}, {change}").json_at("withdrawn_route_ids")
      == "[1]"
    expect checker.get("{route}/approvals").text_at("items.0.withdrawn_because") == "layout_edit"
    refused = team.approve(seen)
    expect refused.status() == 409 and refused.text_at("code") == "stale"
  })
}

test "an edit past an overlap and its search, or a new name, keeps the approval" {
  with_server(() => {
    team = add_team()
    (station, route) = team.add_passing_loop()
    seen = team.read(route)
    expect team.approve(seen).status() == 201
    for change in ["T6 J.b East.end 501", "T8 D.approach C.approach 501"] {
      expect team.set_layout(station, "{passing_loop}, {change}").status() == 200
      expect team.is_approved(route) and team.read(route) == seen
    }

    expect team.set_route(route, "A T2 T3 + T4 T5", 120, "Main", revision: 1).status() == 200
    expect team.is_approved(route) and team.read(route) == seen
  })
}

test "an edit that only adds a separate line changes no fingerprint, and withdraws nothing" {
  with_server(() => {
    yard = add_yard(add_team())
    for route in [yard.to_b, yard.to_east] { expect yard.team.approve(route).status() == 201 }

    line = "North boundary, South boundary, T8 North.end South.end 100"
    edited = yard.team.set_layout(yard.station, "{trapped_yard}, {line}")
    expect edited.status() == 200 and edited.body == `{"revision":2,"withdrawn_route_ids":[]}`
    expect yard.all().map(route => yard.team.read(route.url)) == yard.all()
    expect yard.are_approved() == [true, true, false]
  })
}

test "a withdrawal says who touched what, and undoing the edit doesn't undo it" {
  with_server(() => {
    team = add_team()
    station = team.add_station()
    route = team.add_route(station, "A N2 N3")
    expect team.approve(team.read(route)).status() == 201
    expect team.set_layout(station, "{crossover}, W2 hand_switch, D shunt_signal").status() == 200
    expect team.set_layout(station, "{crossover}, W2 powered_switch").json_at("withdrawn_route_ids")
      == "[]"
    expect not team.is_approved(route)

    history = team.checker.client.get("{route}/approvals")
    expect history.text_at("items.0.withdrawn_because") == "layout_edit"
    expect history.int_at("items.0.withdrawn_by") == team.designer.id
    expect history.json_at("items.0.touched") == `{"nodes":["W2"],"tracks":[]}`
  })
}

test "a withdrawal records 20 of the nodes and 20 of the tracks, and outlives its route" {
  with_server(() => {
    team = add_team()
    joints = List.filled_by(25, n => "J{n} joint, X{n} J{n}.b J{n + 1}.a 1").join(", ")
    station = team.add_station(
      "{crossover}, {joints}, J25 boundary, X W1.right J0.a 1, X24 J24.b J25.end 1, Y W2.right K.end 1, K boundary"
    )
    route = team.add_route(station, "A N2 N3")
    expect team.approve(team.read(route), "Agreed.").status() == 201
    expect team.set_layout(station, "{crossover}, X W1.right W2.right 40").status() == 200

    history = team.checker.client.get("{route}/approvals")
    expect history.int_at("items.0.touched.nodes.size") == 20
    expect history.int_at("items.0.touched.tracks.size") == 20
    expect team.designer.client.delete(route).status() == 204
    expect team.checker.client.get("{station}/approvals").body == history.body
  })
}

test "whatever fails, an edit and its withdrawals are saved together or not at all" {
  with_server(() => {
    team = add_team()
    station = team.add_station()
    routes = ["A N2 N3", "C S2 S3", "B N4"].map(words => team.add_route(station, words))
    for route in routes { expect team.approve(team.read(route)).status() == 201 }

    reply = simulate(() => team.set_layout(station, "{crossover}, W2 locked_switch", revision: 1))
    is_saved = team.checker.client.get(station).text_at("layout.nodes.W2") == "locked_switch"
    expect is_saved or reply.end is not :status(200)
    expect routes.map(route => team.is_approved(route)) == [not is_saved, not is_saved, true]
  })
}

// ## Edits and deletions of a route

test "editing a route withdraws its approval, but renaming it doesn't" {
  with_server(() => {
    team = add_team()
    station = team.add_station()
    (route, other) = (team.add_route(station, "A N2 N3"), team.add_route(station, "B N4"))
    expect team.approve(team.read(route)).status() == 201
      and team.approve(team.read(other)).status() == 201
    expect team.set_route(route, "A N2 N3", name: "A to B", revision: 1).status() == 200
    expect team.is_approved(route)
    expect team.set_route(route, "A N2 N3", speed_kmh: 81, revision: 2).status() == 200
    expect not team.is_approved(route) and team.is_approved(other)
    expect team.designer.client.delete(other).status() == 204
  })
}

test "removing, adding or changing an overlap withdraws the approval" {
  with_server(() => {
    team = add_team()
    ((_, route), checker) = (team.add_passing_loop(), team.checker.client)
    for at, (overlap, shown) in [
      ("", "[]"),
      ("T4 T5 T6", `["T4","T5","T6"]`),
      ("T4 T5", `["T4","T5"]`),
    ] {
      expect team.approve(team.read(route), "Agreed.").status() == 201
      expect team.designer.client.put(route, a_to_b(overlap, revision: at + 1)).status() == 200
      expect checker.get("{route}/approvals").text_at("items.0.withdrawn_because") == "route_edit"
      expect checker.get(route).json_at("overlap") == shown
    }
  })
}

test "a deleted route is gone, but its approvals stay in its station's list" {
  with_server(() => {
    (team, outsider) = (add_team("north"), add_team("south").checker.client)
    (station, twin) = (team.add_station(headshunt), team.add_station())
    route = team.add_route(station, "A T2 T3", 120, "A to East")
    (designer, checker) = (team.designer.client, team.checker.client)
    seen = team.read(route)
    expect team.approve(seen, "First").status() == 201
    expect team.revoke(route) == 204
    expect team.approve(team.read(route), "Second").status() == 201
    first = checker.get("{route}/approvals").json_at("items.1")
    expect designer.delete("{twin}/routes/1").status() == 404 and team.is_approved(route)

    expect designer.delete(route).status() == 204
    for (method, url, body) in route_probes(route, approval_body(seen, "Agreed.")) {
      person = if url.ends_with("/approval") { checker } else { designer }
      expect person.call(method, url, body).status() == 404
    }

    url = "{station}/approvals"
    kept = checker.get(url)
    expect kept.int_at("items.size") == 2 and designer.get(url).body == kept.body
    expect kept.text_at("items.0.waiver") == "Second" and kept.json_at("items.1") == first
    expect kept.text_at("items.0.withdrawn_because") == "route_deleted"
    expect kept.int_at("items.0.withdrawn_by") == team.designer.id
    expect kept.text_at("items.1.withdrawn_because") == "revoked"
    expect kept.int_at("items.1.withdrawn_by") == team.checker.id
    for at in 0..2 {
      expect kept.int_at("items.{at}.route_id") == 1
      expect kept.text_at("items.{at}.route_name") == "A to East"
    }

    page = checker.get("{url}?limit=1")
    expect page.json_at("items") == "[{kept.json_at("items.0")}]"
    rest = checker.get("{url}?limit=1&after={page.text_at("next")}")
    expect rest.json_at("items") == "[{first}]" and not rest.contains("next")

    expect outsider.get(url).status() == 404
      and outsider.get(url).body == outsider.get(station).body
    expect checker.get("{twin}/approvals").int_at("items.size") == 0
    expect checker.get("{team.project}/stations/9/approvals").status() == 404

    again = team.add_route(station, "A T2 T3", 120, "A to East")
    expect again == "{station}/routes/2"
    expect checker.get(again).int_at("revision") == 1 and not team.is_approved(again)
    expect checker.get("{again}/approvals").int_at("items.size") == 0
    expect checker.get(url).body == kept.body
  })
}

// ## Edits of the rules

test "new rules withdraw their own project's approvals, and the same rules withdraw none" {
  with_server(() => {
    teams = [add_team("north"), add_team("south")]
    routes = teams.map(team => team.add_route(team.add_station(), "A N2 N3"))
    for at, team in teams { expect team.approve(team.read(routes[at])).status() == 201 }

    expect teams[0].set_rules(usual_rules()).status() == 200
    reordered = Set.of([Kind.buffer_stop, Kind.main_signal, Kind.powered_switch])
    expect teams[0].set_rules(Rules { ..usual_rules(), protecting_kinds: reordered }).status()
      == 200
    expect teams[0].is_approved(routes[0])
    expect teams[0].set_rules(stricter_rules()).status() == 200
    expect not teams[0].is_approved(routes[0]) and teams[1].is_approved(routes[1])
  })
}

test "overlap lengths in another order keep an approval, and another length withdraws it" {
  with_server(() => {
    team = add_team()
    ((station, route), checker) = (team.add_passing_loop(), team.checker.client)
    seen = team.read(route)
    expect team.approve(seen).status() == 201
    expect team.set_rules(overlap_rules([(60, 200), (40, 100)])).status() == 200
    expect team.is_approved(route) and team.read(route) == seen
    expect checker.get("{team.project}/rules").json_at("overlap_lengths")
      == `[{"above_kmh":40,"length_m":100},{"above_kmh":60,"length_m":200}]`

    expect team.set_rules(overlap_rules([(40, 100), (60, 250)])).status() == 200
    expect checker.get("{route}/approvals").text_at("items.0.withdrawn_because") == "rules_edit"
    expect team.read(route) != seen
    expect team.overlap_of(station, route) == "200 of 250, short"
  })
}
