// A checker approves many routes in one call.
import tasks
import server/db
import server/test_db
import /src/main { with_server }
import /src/rail/samples { overlap_rules, trapped_yard }
import ./helpers/bodies { Seen, a_to_b, approval_body, approvals_in, batch_body, outcome_of }
import ./helpers/teams { add_person, add_team }
import ./helpers/yards { add_yard }

with main

test "one call approves the protected routes, in the order sent, and skips an open one" {
  with_server(() => {
    yard = add_yard(add_team())
    reply = yard.approve_many([yard.to_east, yard.to_yard, yard.to_b])
    expect reply.status() == 200
    expect reply.body
      == `{"approved":[{"route_id":2,"approval_id":2},{"route_id":1,"approval_id":1}],"skipped":[{"route_id":3,"code":"needs_waiver"}]}`
    expect yard.are_approved() == [true, true, false]

    listed = yard.approvals()
    expect listed.int_at("items.size") == 2
    for at, (id, name, seen) in [(2, "B to East", yard.to_east), (1, "A to B", yard.to_b)] {
      expect listed.int_at("items.{at}.id") == id
      expect listed.int_at("items.{at}.route_id") == seen.route_id
      expect listed.int_at("items.{at}.checker_id") == yard.team.checker.id
      expect listed.text_at("items.{at}.route_name") == name
      expect listed.text_at("items.{at}.fingerprint") == seen.fingerprint
      expect listed.json_at("items.{at}.waiver") == "null"
    }
  })
}

test "one call takes 1 to 50 different routes and no waiver, from the project's checkers" {
  with_server(() => {
    (yard, outsider) = (add_yard(add_team("north")), add_team("south").checker.client)
    (url, checker) = ("{yard.station}/approvals", yard.team.checker.client)
    ids = [Int.min_value(), Int.max_value(), 0] + List.filled_by(47, n => 100 + n)
    unknown = ids.map(route_id => Seen { route_id, fingerprint: yard.to_b.fingerprint })
    one = batch_body([yard.to_b])
    for bad in [
      `{}`,
      batch_body([]),
      batch_body(unknown + [yard.to_b]),
      batch_body([yard.to_b, yard.to_b]),
      batch_body([yard.to_b, yard.to_east, Seen { route_id: 1, fingerprint: "" }]),
      `{"routes":[{"route_id":1}]}`,
    ] {
      expect checker.post(url, bad).status() == 400
    }

    for waiver in [`"waiver":"Agreed.",`, `"waiver":null,`] {
      for field in [`"routes"`, `"route_id"`] {
        expect checker.post(url, one.replace(field, waiver + field)).status() == 400
      }
    }

    expect yard.team.designer.client.post(url, one).status() == 403
    expect outsider.post(url, one).status() == 404
    expect checker.post("{yard.team.project}/stations/9/approvals", one).status() == 404
    expect checker.post("{yard.team.project}/stations/9/approvals", batch_body([])).status() == 400
    expect yard.approvals().int_at("items.size") == 0

    expect outcome_of(yard.approve_many(unknown[..49] + [yard.to_b]))
      == "1; {ids[..49].map(id => "{id} not_found").join(", ")}"
  })
}

test "one call's approvals are withdrawn and revoked one at a time" {
  with_server(() => {
    yard = add_yard(add_team())
    expect outcome_of(yard.approve_many([yard.to_b, yard.to_east])) == "1, 2; "
    expect yard.lengthen_t4().json_at("withdrawn_route_ids") == "[1]"
    expect yard.are_approved() == [false, true, false]
    expect yard.team.revoke(yard.to_east.url) == 204
    expect yard.approve_many([yard.to_east]).body
      == `{"approved":[{"route_id":2,"approval_id":3}],"skipped":[]}`

    listed = yard.approvals()
    expect listed.int_at("items.size") == 3
    for at, cause in ["null", `"revoked"`, `"layout_edit"`] {
      expect listed.int_at("items.{at}.id") == 3 - at
      expect listed.json_at("items.{at}.withdrawn_because") == cause
    }
  })
}

// ## What it skips

test "one call leaves a standing approval as it is, whatever fingerprint is sent" {
  with_server(() => {
    yard = add_yard(add_team())
    expect yard.team.approve(yard.to_yard, "Agreed.").status() == 201
    first = yard.approvals().json_at("items.0")
    expect outcome_of(yard.approve_many(yard.all())) == "1, 2; 3 approved"

    again = yard.approve_many(yard.all())
    expect outcome_of(again) == "; 1 approved, 2 approved, 3 approved"
    expect again.json_at("approved") == "[]"
    expect outcome_of(yard.approve_many([Seen { route_id: 1, fingerprint: "" }])) == "; 1 approved"

    listed = yard.approvals()
    expect listed.int_at("items.size") == 3 and listed.json_at("items.2") == first
    expect listed.text_at("items.2.waiver") == "Agreed."
  })
}

test "one call skips what has changed since it was read, before it asks for a waiver" {
  with_server(() => {
    yard = add_yard(add_team())
    expect yard.lengthen_t4().status() == 200
    expect outcome_of(yard.approve_many(yard.all())) == "2; 1 stale, 3 stale"
    fresh = [yard.to_b, yard.to_yard].map(route => yard.team.read(route.url))
    expect outcome_of(yard.approve_many(fresh)) == "1; 3 needs_waiver"
  })
}

test "one call skips a broken route and a deleted one" {
  with_server(() => {
    yard = add_yard(add_team())
    expect yard.team.set_layout(yard.station, trapped_yard.replace("T7", "T70")).status() == 200
    expect yard.team.designer.client.delete(yard.to_yard.url).status() == 204
    expect outcome_of(yard.approve_many(yard.all())) == "1; 2 flawed, 3 not_found"
  })
}

test "one call skips a route whose overlap is short, though no approach is open" {
  with_server(() => {
    yard = add_yard(add_team())
    (team, to_b) = (yard.team, yard.to_b.url)
    expect team.set_rules(overlap_rules([(60, 400)])).status() == 200
    expect team.overlap_of(yard.station, to_b) == "0 of 400, short"
    expect outcome_of(yard.approve_many([yard.to_b])) == "; 1 stale"
    fresh = yard.all().map(route => team.read(route.url))
    expect outcome_of(yard.approve_many(fresh)) == "2; 1 needs_waiver, 3 needs_waiver"
    expect yard.are_approved() == [false, true, false]

    expect team.designer.client.put(to_b, a_to_b("T7", revision: 1)).status() == 200
    expect outcome_of(yard.approve_many([team.read(to_b)])) == "1; "
  })
}

test "one call finds no route of another station or another project" {
  with_server(() => {
    (north, south) = (add_team("north"), add_team("south"))
    yards = [add_yard(north), add_yard(north), add_yard(south)]
    expect outcome_of(yards[0].approve_many(yards.map(yard => copy yard.to_b)))
      == "1; 4 not_found, 7 not_found"
    expect yards.map(yard => yard.are_approved()[0]) == [true, false, false]
  })
}

// ## Races and failures

test "calls that race approve each route once, and each says just what it saved" {
  with_server(() => {
    (yard, other) = (add_yard(add_team()), add_person("other"))
    expect yard.team.join(other, "checker") == 204
    replies = simulate(only: [], () => tasks.map_index(3, at => match at {
      0 => yard.approve_many(yard.all())
      1 => other.client.post("{yard.station}/approvals", batch_body(yard.all().reversed()))
      else => other.client.post("{yard.to_east.url}/approval", approval_body(yard.to_east))
    }))

    var told = replies[..2].flat_map(reply => approvals_in(reply, "approved", "approval_id"))
    if replies[2].status() == 201 {
      told.push((2, replies[2].int_at("id")))
    } else {
      expect replies[2].text_at("code") == "approved"
    }

    expect told.sorted() == yard.saved() and yard.are_approved() == [true, true, false]
    expect [
      ("1, 2; 3 needs_waiver", "; 3 needs_waiver, 2 approved, 1 approved"),
      ("1; 2 approved, 3 needs_waiver", "; 3 needs_waiver, 2 approved, 1 approved"),
      ("; 1 approved, 2 approved, 3 needs_waiver", "2, 1; 3 needs_waiver"),
      ("; 1 approved, 2 approved, 3 needs_waiver", "1; 3 needs_waiver, 2 approved"),
    ].any(pair => pair.0 == outcome_of(replies[0]) and pair.1 == outcome_of(replies[1]))
  })
}

test "whatever fails, one call's approvals are saved together or not at all" {
  with_server(() => {
    yard = add_yard(add_team())
    (url, body) = ("{yard.station}/approvals", batch_body([yard.to_b, yard.to_yard, yard.to_east]))
    checker = yard.team.checker.client.with_header("idempotency-key", "k")
    reply = simulate(() => checker.post(url, body))
    saved = yard.saved()
    expect saved.is_empty() or saved.map(approval => approval.0) == [1, 2]
    if reply.end is :status(200) {
      expect approvals_in(reply, "approved", "approval_id") == saved
    }

    again = checker.post(url, body)
    expect outcome_of(again) == "1, 2; 3 needs_waiver"
    expect approvals_in(again, "approved", "approval_id") == yard.saved()

    // A repeat gets the first reply, and doesn't undo what has happened since.
    expect yard.team.revoke(yard.to_b.url) == 204
    expect checker.post(url, body).body == again.body
    expect yard.are_approved() == [false, true, false]
  })
}

test "if the database refuses a call's last approval, its first isn't saved either" {
  with_server(() => {
    yard = add_yard(add_team())
    with db.Pool = db.new_pool(), db.Db = test_db.of_scene() {
      _ = db.execute("alter table approval add check (route_id <> 2)")
    }

    expect yard.approve_many(yard.all()).status() == 400
    expect yard.saved().is_empty()
  })
}
