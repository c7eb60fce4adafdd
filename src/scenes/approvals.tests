// Checkers approve just what they read, and can take that back.
import json
import tasks
import /src/main { with_server }
import /src/rail/layout { Kind }
import /src/rail/rules { Rules }
import /src/rail/samples {
  crossover, lengths_of, route_of, stricter_rules, trapped_yard, usual_rules,
}
import ./helpers/bodies { Seen, approval_body, batch_body, outcome_of, route_body }
import ./helpers/teams { add_team }
import ./helpers/yards { Yard, add_yard }

with main

test "a checker approves a route once, and can take that back" {
  with_server(() => {
    team = add_team()
    (route, checker) = (team.add_route(team.add_station(), "A N2 N3"), team.checker.client)
    body = approval_body(team.read(route))
    expect team.designer.client.post("{route}/approval", body).status() == 403
    expect not team.is_approved(route)
    expect tasks.map_index(2, _ => team.approve(team.read(route)).status()).sorted() == [201, 409]
    expect team.is_approved(route)

    expect team.designer.client.delete("{route}/approval").status() == 403
    expect team.revoke(route) == 204 and not team.is_approved(route)
    expect team.revoke(route) == 404
    expect team.approve(team.read(route)).status() == 201

    history = team.designer.client.get("{route}/approvals")
    expect history.json_at("items.0.withdrawn_at") == "null"
    expect history.text_at("items.1.withdrawn_because") == "revoked"
    expect history.int_at("items.1.checker_id") == team.checker.id
  })
}

test "a refusal gives the first reason that fits, and in words" {
  with_server(() => {
    yard = add_yard(add_team())
    expect yard.team.approve(yard.to_b, "Seen on site.").status() == 201
    for (route, entries, status, code, message) in [
      (yard.to_b, "{trapped_yard}", 409, "approved", "the route is already approved"),
      (yard.to_yard, "{trapped_yard}", 409, "stale", "the design has changed since it was read"),
      (
        yard.to_east,
        trapped_yard.replace("T7", "T70"),
        422,
        "flawed",
        "a train that comes in at B.approach can't go on to T7",
      ),
    ] {
      expect yard.team.set_layout(yard.station, entries).status() == 200
      wrong = Seen { ..copy route, fingerprint: "wrong", route_name: "Wrong" }
      refused = yard.team.approve(wrong)
      expect refused.status() == status and refused.text_at("code") == code
      expect refused.text_at("error") == message
      expect yard.try_approving(wrong, is_batch: true) == code
    }
  })
}

test "of two revocations that race, one is saved" {
  with_server(() => {
    yard = add_yard(add_team())
    expect outcome_of(yard.approve_many([yard.to_b])) == "1; "
    statuses = simulate(only: [], () => tasks.map_index(2, _ => yard.team.revoke(yard.to_b.url)))
    expect statuses.sorted() == [204, 404]
  })
}

// ## The design that a checker saw

test "a checker can't approve what changed after they read it, but other edits don't matter" {
  with_server(() => {
    team = add_team()
    station = team.add_station()
    route = team.add_route(station, "A N2 N3")
    seen = team.read(route)
    expect team.set_layout(station, "{crossover}, X W1.right W2.right 41").status() == 200
    expect team.approve(seen).text_at("code") == "stale"
    expect team.set_layout(station, "{crossover}, B distant_signal").status() == 200
    expect team.approve(seen).status() == 422
    expect team.set_layout(station, "{crossover}, D shunt_signal").status() == 200
    expect team.approve(seen).status() == 201
  })
}

test "any change to the rules or the route makes a checker's reading stale" {
  (usual, same) = (usual_rules(), route_of("A N2 N3"))
  (rules, edited) = each(
    (Rules { ..usual_rules(), protecting_kinds: Set.of([Kind.powered_switch]) }, same),
    (Rules { ..usual_rules(), min_signal_distance_m: 51 }, same),
    (Rules { ..usual_rules(), max_signal_speed_kmh: 161 }, same),
    (Rules { ..usual_rules(), overlap_lengths: lengths_of([(999, 0)]) }, same),
    (usual, route_of("A N2 N3", 81)),
    (usual, route_of("A N2 N3 N4")),
    (usual, route_of("A N2 N3 + N4")),
  )

  with_server(() => {
    team = add_team()
    route = team.add_route(team.add_station(), "A N2 N3")
    (seen, designer) = (team.read(route), team.designer.client)
    expect team.set_rules(rules).status() == 200
    expect designer.put(route, route_body(edited, revision: 1)).status() == 200
    expect team.approve(seen).text_at("code") == "stale"
  })
}

test "rules that are put back in another order don't make a checker's reading stale" {
  with_server(() => {
    team = add_team()
    route = team.add_route(team.add_station(), "A N2 N3")
    seen = team.read(route)
    reordered = Set.of([Kind.buffer_stop, Kind.main_signal, Kind.powered_switch])
    for rules in [stricter_rules(), Rules { ..usual_rules(), protecting_kinds: reordered }] {
      expect team.set_rules(rules).status() == 200
    }

    expect team.approve(seen).status() == 201
  })
}

// ## The name that a checker saw

test "an approval that sends any but the route's current name is stale" {
  with_server(() => {
    yard = add_yard(add_team())
    yard.team.rename(yard.to_yard.url, "Old")
    yard.team.rename(yard.to_b.url, "A to Yard")
    for name in ["A to B", "a to yard", "A to Yard ", "", "A to Yard\u{0}", "x".repeat(101)] {
      for is_batch in [false, true] {
        expect yard.try_approving(yard.to_b.named(name), is_batch) == "stale"
      }
    }

    expect yard.try_approving(yard.to_yard.named("A to Yard"), is_batch: false) == "stale"
    expect yard.approvals().int_at("items.size") == 0
    expect yard.try_approving(yard.to_b.named("A to Yard"), is_batch: false) == "saved"
    expect yard.approvals().text_at("items.0.route_name") == "A to Yard"
    expect yard.try_approving(yard.to_b.named("A to B"), is_batch: false) == "approved"
    expect yard.team.approve(yard.to_east).status() == 201
  })
}

test "a name that's null or left out isn't checked" {
  with_server(() => {
    yard = add_yard(add_team())
    (url, checker) = (yard.to_b.url, yard.team.checker.client)
    yard.team.rename(url, "Main")
    body = batch_body([yard.to_b.named("A to B")]).replace(`"A to B"`, "null")
    expect outcome_of(checker.post("{yard.station}/approvals", body)) == "1; "
    expect yard.approvals().text_at("items.0.route_name") == "Main"

    left_out = json.object().put("fingerprint", yard.to_b.fingerprint).finish()
    expect yard.team.revoke(url) == 204 and checker.post("{url}/approval", left_out).status() == 201
  })
}

test "one call skips a route that's been renamed since it was read" {
  with_server(() => {
    yard = add_yard(add_team())
    yard.team.rename(yard.to_b.url, "Main")
    yard.team.rename(yard.to_yard.url, "Old")
    to_east = yard.to_east.named("B to East")
    expect outcome_of(yard.approve_many([
      yard.to_b.named("A to B"),
      to_east,
      yard.to_yard.named("A to Yard"),
    ])) == "2; 1 stale, 3 stale"

    yard.team.rename(yard.to_east.url, "Exit")
    expect outcome_of(yard.approve_many([
      yard.to_b.named("Main"),
      to_east,
      yard.to_yard.named("Old"),
    ])) == "1; 2 approved, 3 needs_waiver"
  })
}

test "an approval that races with a rename never records the new name" {
  is_batch = each(false, true)
  with_server(() => {
    yard = add_yard(add_team())
    replies = simulate(only: [], () => tasks.map_index(2, at => {
      if at == 0 {
        return yard.try_approving(yard.to_b.named("A to B"), is_batch)
      }

      "{yard.team.set_route(yard.to_b.url, "A T2 T3", 120, "Main", revision: 1).status()}"
    }))

    expect replies[0] is "saved" | "stale" and replies[1] == "200"
    listed = yard.approvals()
    expect listed.int_at("items.size") == if replies[0] == "saved" { 1 } else { 0 }
    expect not listed.contains("Main")
  })
}
