// A project's writes take turns, so an edit is always saved, and no approval outlasts one that
// touches its route.
import random
import tasks
import server/scenarios { set_peer, wait }
import server/test_db
import /src/main { with_server }
import /src/rail/samples { crossover, stricter_rules }
import ./helpers/bodies { a_to_b, approvals_in, outcome_of, rules_body }
import ./helpers/tables { holding }
import ./helpers/teams { add_team }
import ./helpers/yards { add_yard }

with main

shared port Progress = EditProgress { finish, has_finished }
shared type EditProgress { is_over: Bool = false }

fn EditProgress.finish(edit self) { @is_over = true }
fn EditProgress.has_finished(self) -> Bool { @is_over }

// ## No approval outlasts an edit

test "an approval that races with an edit never outlives it" {
  (edited, edit_at) = (each("layout", "route", "overlap", "rules"), each(0, 1))
  with_server(() => {
    team = add_team()
    station = team.add_station()
    route = team.add_route(station, "A N2 N3")
    (seen, designer) = (team.read(route), team.designer.client)
    statuses = simulate(only: [], () => tasks.map_index(2, at => {
      if at != edit_at { return team.approve(seen).status() }

      match edited {
        "layout" => team.set_layout(station, "{crossover}, W2 hand_switch", revision: 1).status()
        "route" => team.set_route(route, "A N2 N3", speed_kmh: 81, revision: 1).status()
        "overlap" => team.set_route(route, "A N2 N3 + N4", revision: 1).status()
        else => designer.put("{team.project}/rules", rules_body(stricter_rules(), 2)).status()
      }
    }))

    expect statuses[edit_at] == 200
    expect statuses[1 - edit_at] is 201 | 409
    expect not team.is_approved(route)
  })
}

test "an approval that races with a deletion is refused, or else kept as withdrawn" {
  delete_at = each(0, 1)
  with_server(() => {
    team = add_team()
    station = team.add_station()
    route = team.add_route(station, "A N2 N3")
    (seen, checker) = (team.read(route), team.checker.client)
    statuses = simulate(only: [], () => tasks.map_index(2, at => {
      if at == delete_at { return team.designer.client.delete(route).status() }
      team.approve(seen).status()
    }))

    expect statuses[delete_at] == 204 and statuses[1 - delete_at] is 201 | 404
    kept = checker.get("{station}/approvals")
    expect kept.int_at("items.size") == statuses.count(status => status == 201)
    if statuses.has(201) {
      expect kept.text_at("items.0.withdrawn_because") == "route_deleted"
    }
  })
}

test "one call that races with an edit leaves just the untouched routes approved" {
  ((edited, if_edit_is_first), edit_at) = (
    each(
      ("layout", "2; 1 stale"),
      ("route", "2; 1 stale"),
      ("deletion", "2; 1 not_found"),
      ("rules", "; 2 stale, 1 stale"),
    ),
    each(0, 1),
  )

  with_server(() => {
    yard = add_yard(add_team())
    (to_b, designer) = (yard.to_b.url, yard.team.designer.client)
    longer = designer.get(yard.station).body.replace(`"length_m":40}`, `"length_m":41}`)
    replies = simulate(only: [], () => tasks.map_index(2, at => {
      if at != edit_at { return yard.approve_many([yard.to_east, yard.to_b]) }
      match edited {
        "layout" => designer.put(yard.station, longer)
        "route" => designer.put(to_b, a_to_b("", 121, revision: 1))
        "deletion" => designer.delete(to_b)
        else => designer.put("{yard.team.project}/rules", rules_body(stricter_rules(), 2))
      }
    }))

    reply = replies[1 - edit_at]
    expect replies[edit_at].status() == if edited == "deletion" { 204 } else { 200 }
    expect outcome_of(reply) == "2, 1; " or outcome_of(reply) == if_edit_is_first
    expect approvals_in(reply, "approved", "approval_id").sorted() == yard.saved()
    expect test_db.rows("select id from approval where withdrawn_at is null and route_id = 1")
      .is_empty()
    expect yard.team.is_approved(yard.to_east.url) == (edited != "rules")
  })
}

// With W2 not counted, the first route's search runs on over S3. Nothing touches the third route.
test "when edits and approvals all race, just the untouched route ends up approved" {
  with_server(() => {
    team = add_team()
    station = team.add_station()
    routes = ["A N2 N3", "B N4", "D S4"].map(words => team.add_route(station, words))
    expect team.set_layout(station, "{crossover}, W2 hand_switch").status() == 200
    seen = routes.map(route => team.read(route))
    statuses = simulate(only: [], () => tasks.map_index(5, at => match at {
      0 => team.set_layout(
        station,
        "{crossover}, W2 hand_switch, S3 W2.toe D.approach 301",
        revision: 2,
      ).status()
      1 => team.set_route(routes[1], "B N4", speed_kmh: 81, revision: 1).status()
      else => team.approve(seen[at - 2], "Agreed.").status()
    }))

    expect statuses[0] == 200 and statuses[1] == 200 and statuses[4] == 201
    expect statuses[2] is 201 | 409 and statuses[3] is 201 | 409
    expect routes.map(route => team.is_approved(route)) == [false, false, true]
  })
}

// ## Who waits for whom

// The database is slow enough that an edit takes seconds. Each checker has a route of their own.
test "however others approve and revoke, an edit is saved and they get their usual answers" (
  seed: u64,
) with Progress = EditProgress {} {
  set_time_limit(120s)
  var rng = random.new(seed)
  edited = if rng.chance(0.5) { "layout" } else { "rules" }
  checkers = List.filled_by(1 + rng.below(6), _ => {
    (rng.below(2), rng.chance(0.5), Duration.from_ms(rng.below(2_000)))
  })

  with_server(() => {
    yards = [add_yard(add_team("north")), add_yard(add_team("south"))]
    routes = List.filled_by(checkers.size, at => yards[checkers[at].0].add_copy(at))
    expect outcome_of(yards[0].approve_many([yards[0].to_b])) == "1; "
    set_peer("sql", :slow(Duration.from_ms(200 + rng.below(400))))
    _ = tasks.map_index(checkers.size + 1, at => {
      (project, is_batch, pause) = checkers.get(at) else {
        expect yards[0].edit_design(edited).status() == 200
        return Progress.finish()
      }

      // Only the edited project's checkers may find that the edit came first.
      while not Progress.has_finished() {
        verdict = yards[project].try_approving(routes[at], is_batch)
        if project == 0 and verdict == "stale" { return }
        expect verdict == "saved"
        wait(pause)
        if project == 0 and Progress.has_finished() { return }
        status = yards[project].team.revoke(routes[at].url)
        expect status == 204 or (project == 0 and status == 404)
      }
    })

    set_peer("sql", :ok)
    expect not yards.any(yard => yard.are_approved().has(true))
  })
}

// More calls wait than there are connections, and for longer than a request usually has.
test "a project's writes wait for its edit, and other projects' don't" {
  edited = each("layout", "rules")
  with_server(() => {
    (north, south) = (add_yard(add_team("north")), add_yard(add_team("south")))
    copies = List.filled_by(20, at => north.add_copy(at))
    expect outcome_of(north.approve_many([north.to_b, north.to_east])) == "1, 2; "
    _ = tasks.map_index(copies.size + 3, at => {
      if at == 0 {
        return holding(:approvals_of(north.to_b.route_id), () => {
          wait(3s)
          expect south.try_approving(south.to_b, is_batch: false) == "saved"
          expect south.team.revoke(south.to_b.url) == 204
            and south.edit_design(edited).status() == 200
          expect south.team.revoke(north.to_b.url) == 404
          expect north.are_approved()[0]
          wait(40s)
        })
      }

      wait(if at == 1 { 1s } else { 2s })
      match at {
        1 => expect north.edit_design(edited).status() == 200
        2 => expect north.team.revoke(north.to_east.url)
          == if edited == "layout" { 204 } else { 404 }
        else => expect north.try_approving(copies[at - 3], is_batch: at % 2 == 0) == "stale"
      }
    })

    expect not north.are_approved().has(true)
  })
}

// To check its rules, the database locks rows of st_rule_turns until the commit. All projects share
// those, by a hash, so an edit that locked some for each route would hold up other projects'
// writes.
test "an edit takes no more of the locks that projects share if it withdraws more approvals" {
  edited = each("layout", "rules")
  with_server(() => {
    locked = [1, 10].map(count => {
      yard = add_yard(add_team("project {count}"))
      copies = List.filled_by(count, at => yard.add_copy(at))
      expect yard.approve_many(copies).int_at("approved.size") == count
      before = test_db.rows("select id, turns from st_rule_turns")
      expect yard.edit_design(edited).status() == 200
      test_db.rows("select id, turns from st_rule_turns").count(row => not before.has(row))
    })

    expect locked[0] > 0 and locked[1] == locked[0]
  })
}
