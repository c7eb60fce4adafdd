// These tests run the real server beside an empty database, on a simulated network and clock.
import json { Json }
import random
import sql
import tasks
import server/access_test { Customer }
import server/db
import server/scenarios { TestClient, anonymous, set_peer, wait }
import server/test_db
import ./rail/samples { crossover, plan_of, route_of, stricter_rules, trapped_yard, usual_rules }
import ./scenes/helpers/bodies {
  Probe, Seen, a_to_b, approval_body, approvals_in, batch_body, outcome_of, route_body,
  route_probes, rules_body, station_body,
}
import ./scenes/helpers/tables { approve_in_sql, holding, saved_rows }
import ./scenes/helpers/teams { Team, add_person, add_team, admin, signed_in }
import ./scenes/helpers/yards { Yard, add_yard }

with main

// ## Approvals

test "an approval stands after its checker leaves, and another checker can revoke it" {
  with_server(() => {
    (team, next) = (add_team(), add_person("next"))
    route = team.add_route(team.add_station(), "A N2 N3")
    seen = team.read(route)
    expect team.approve(seen).status() == 201
    expect team.remove(team.checker) == 204
    expect team.join(next, "checker") == 204
    expect next.client.get(route).json_at("is_approved") == "true"
    expect team.revoke(route) == 404
    expect next.client.delete("{route}/approval").status() == 204
    expect team.approve(seen).status() == 404
    expect next.client.get("{route}/approvals").int_at("items.0.withdrawn_by") == next.id
  })
}

test "the database itself keeps checkers independent, and a withdrawal final" {
  with_server(() => {
    team = add_team()
    route = team.add_route(team.add_station(), "A N2 N3")
    expect team.approve(team.read(route)).status() == 201
    expect team.revoke(route) == 204
    with db.Pool = db.new_pool(), db.Db = test_db.of_scene() {
      expect db.execute("update member set duty = 'checker'") fails _
      expect db.execute("delete from member where duty = 'designer'") fails _
      expect db.execute("""
        update approval set withdrawn_at = null, withdrawn_by = null, withdrawn_because = null
        """) fails _
      expect db.execute("delete from approval") fails _
      expect approve_in_sql(team.designer) fails _
      expect approve_in_sql(team.checker, route_name: "Another") fails _
      expect approve_in_sql(team.checker) == 1
      expect db.execute("delete from route") fails _
      expect team.designer.client.delete(route).status() == 204
      expect approve_in_sql(team.checker) fails _
    }
  })
}

test "the database itself takes no approval from a checker who has left" {
  with_server(() => {
    team = add_team()
    _ = team.add_route(team.add_station(), "A N2 N3")
    expect team.remove(team.checker) == 204
    with db.Pool = db.new_pool(), db.Db = test_db.of_scene() {
      expect approve_in_sql(team.checker) fails _
      expect team.join(team.checker, "checker") == 204
      expect approve_in_sql(team.checker) == 1
      expect approve_in_sql(team.checker) fails _
    }
  })
}

test "the database itself keeps an approved route, its rules and its record as they were" {
  with_server(() => {
    team = add_team()
    route = team.add_route(team.add_station(), "A N2 N3")
    _ = team.add_station()
    expect team.approve(team.read(route)).status() == 201
    with db.Pool = db.new_pool(), db.Db = test_db.of_scene() {
      changes: List<sql.Statement> = [
        "update route set speed_kmh = 81",
        "update route set start = 'B'",
        "update route set tracks = array['N2']",
        "update route set overlap = array['N4']",
        "update route set station_id = 2",
        "update project set rules = jsonb_set(rules, array['min_signal_distance_m'], '51')",
      ]

      for change in changes { expect db.execute(change) fails _ }
      expect db.execute("update route set name = 'A to B'") == 1
      expect withdraw_in_sql("fingerprint = ''") fails _
      expect withdraw_in_sql("waiver = 'Agreed.'") fails _
      expect withdraw_in_sql("approved_at = approved_at - interval '1 day'") fails _
      expect withdraw_in_sql("route_name = 'A to B'") fails _
      expect withdraw_in_sql("station_id = 2") fails _
      expect withdraw_in_sql("route_id = 2") fails _
      expect withdraw_in_sql("id = 2") fails _
      expect withdraw_in_sql("touched = null") == 1
      for change in changes { expect db.execute(change) == 1 }
    }
  })
}

type AlsoSet {}

fn withdraw_in_sql(also: sql.Fragment<AlsoSet>) -> Int {
  db.execute("""
    update approval
    set withdrawn_at = now(), withdrawn_by = checker_id, withdrawn_because = 'revoked', {also}
    """)
}

// ## Withdrawals

test "an approval that races with a deletion is refused, or else kept as withdrawn" {
  delete_at = each(0, 1)
  with_server(() => {
    team = add_team()
    station = team.add_station()
    route = team.add_route(station, "A N2 N3")
    (seen, checker) = (team.read(route), team.checker.client)
    statuses = simulate(only: [], () => tasks.map_index(2, at => {
      if at == delete_at { return team.designer.client.delete(route).status() }
      team.approve(seen).status()
    }))

    expect statuses[delete_at] == 204 and statuses[1 - delete_at] is 201 | 404
    kept = checker.get("{station}/approvals")
    expect kept.int_at("items.size") == statuses.count(status => status == 201)
    if statuses.has(201) {
      expect kept.text_at("items.0.withdrawn_because") == "route_deleted"
    }
  })
}

test "an approval that races with an edit never outlives it" {
  (edited, edit_at) = (each("layout", "route", "overlap", "rules"), each(0, 1))
  with_server(() => {
    team = add_team()
    station = team.add_station()
    route = team.add_route(station, "A N2 N3")
    (seen, designer) = (team.read(route), team.designer.client)
    statuses = simulate(only: [], () => tasks.map_index(2, at => {
      if at != edit_at { return team.approve(seen).status() }

      match edited {
        "layout" => team.set_layout(station, "{crossover}, W2 hand_switch", revision: 1).status()
        "route" => team.set_route(route, "A N2 N3", speed_kmh: 81, revision: 1).status()
        "overlap" => team.set_route(route, "A N2 N3 + N4", revision: 1).status()
        else => designer.put("{team.project}/rules", rules_body(stricter_rules(), 2)).status()
      }
    }))

    expect statuses[edit_at] == 200
    expect statuses[1 - edit_at] is 201 | 409
    expect not team.is_approved(route)
  })
}

// With W2 not counted, the first route's search runs on over S3. Nothing touches the third route.
test "when edits and approvals all race, just the untouched route ends up approved" {
  with_server(() => {
    team = add_team()
    station = team.add_station()
    routes = ["A N2 N3", "B N4", "D S4"].map(words => team.add_route(station, words))
    expect team.set_layout(station, "{crossover}, W2 hand_switch").status() == 200
    seen = routes.map(route => team.read(route))
    statuses = simulate(only: [], () => tasks.map_index(5, at => match at {
      0 => team.set_layout(
        station,
        "{crossover}, W2 hand_switch, S3 W2.toe D.approach 301",
        revision: 2,
      ).status()
      1 => team.set_route(routes[1], "B N4", speed_kmh: 81, revision: 1).status()
      else => team.approve(seen[at - 2], "Agreed.").status()
    }))

    expect statuses[0] == 200 and statuses[1] == 200 and statuses[4] == 201
    expect statuses[2] is 201 | 409 and statuses[3] is 201 | 409
    expect routes.map(route => team.is_approved(route)) == [false, false, true]
  })
}

// ## Approving many routes

test "one call that races with an edit leaves just the untouched routes approved" {
  ((edited, if_edit_is_first), edit_at) = (
    each(
      ("layout", "2; 1 stale"),
      ("route", "2; 1 stale"),
      ("deletion", "2; 1 not_found"),
      ("rules", "; 2 stale, 1 stale"),
    ),
    each(0, 1),
  )

  with_server(() => {
    yard = add_yard(add_team())
    (to_b, designer) = (yard.to_b.url, yard.team.designer.client)
    longer = designer.get(yard.station).body.replace(`"length_m":40}`, `"length_m":41}`)
    replies = simulate(only: [], () => tasks.map_index(2, at => {
      if at != edit_at { return yard.approve_many([yard.to_east, yard.to_b]) }
      match edited {
        "layout" => designer.put(yard.station, longer)
        "route" => designer.put(to_b, a_to_b("", 121, revision: 1))
        "deletion" => designer.delete(to_b)
        else => designer.put("{yard.team.project}/rules", rules_body(stricter_rules(), 2))
      }
    }))

    reply = replies[1 - edit_at]
    expect replies[edit_at].status() == if edited == "deletion" { 204 } else { 200 }
    expect outcome_of(reply) == "2, 1; " or outcome_of(reply) == if_edit_is_first
    expect approvals_in(reply, "approved", "approval_id").sorted() == yard.saved()
    expect test_db.rows("select id from approval where withdrawn_at is null and route_id = 1")
      .is_empty()
    expect yard.team.is_approved(yard.to_east.url) == (edited != "rules")
  })
}

// ## Waivers

test "an approval that was saved with an invisible waiver stands, and can be read and revoked" {
  with_server(() => {
    yard = add_yard(add_team())
    (route, checker) = (yard.to_yard.url, yard.team.checker)
    with db.Pool = db.new_pool(), db.Db = test_db.of_scene() {
      _ = db.execute("""
        insert into approval (project_id, station_id, route_id, route_name, checker_id, fingerprint, waiver)
        values (1, 1, 3, 'A to Yard', {checker.id}, {yard.to_yard.fingerprint}, chr(8203))
        """)
    }

    expect yard.team.is_approved(route)
    for listed in [yard.approvals(), checker.client.get("{route}/approvals")] {
      expect listed.text_at("items.0.waiver") == "\u{200B}"
    }

    expect yard.team.revoke(yard.to_yard.url) == 204
    expect yard.approvals().text_at("items.0.waiver") == "\u{200B}"
  })
}

// ## Edits while checkers work

shared port Progress = EditProgress { finish, has_finished }
shared type EditProgress { is_over: Bool = false }

fn EditProgress.finish(edit self) { @is_over = true }
fn EditProgress.has_finished(self) -> Bool { @is_over }

// The database is slow enough that an edit takes seconds. Each checker has a route of their own.
test "however others approve and revoke, an edit is saved and they get their usual answers" (
  seed: u64,
) with Progress = EditProgress {} {
  set_time_limit(120s)
  var rng = random.new(seed)
  edited = if rng.chance(0.5) { "layout" } else { "rules" }
  checkers = List.filled_by(1 + rng.below(6), _ => {
    (rng.below(2), rng.chance(0.5), Duration.from_ms(rng.below(2_000)))
  })

  with_server(() => {
    yards = [add_yard(add_team("north")), add_yard(add_team("south"))]
    routes = List.filled_by(checkers.size, at => yards[checkers[at].0].add_copy(at))
    expect outcome_of(yards[0].approve_many([yards[0].to_b])) == "1; "
    set_peer("sql", :slow(Duration.from_ms(200 + rng.below(400))))
    _ = tasks.map_index(checkers.size + 1, at => {
      (project, is_batch, pause) = checkers.get(at) else {
        expect yards[0].edit_design(edited).status() == 200
        return Progress.finish()
      }

      // Only the edited project's checkers may find that the edit came first.
      while not Progress.has_finished() {
        verdict = yards[project].try_approving(routes[at], is_batch)
        if project == 0 and verdict == "stale" { return }
        expect verdict == "saved"
        wait(pause)
        if project == 0 and Progress.has_finished() { return }
        status = yards[project].team.revoke(routes[at].url)
        expect status == 204 or (project == 0 and status == 404)
      }
    })

    set_peer("sql", :ok)
    expect not yards.any(yard => yard.are_approved().has(true))
  })
}

// More calls wait than there are connections, and for longer than a request usually has.
test "a project's writes wait for its edit, and other projects' don't" {
  edited = each("layout", "rules")
  with_server(() => {
    (north, south) = (add_yard(add_team("north")), add_yard(add_team("south")))
    copies = List.filled_by(20, at => north.add_copy(at))
    expect outcome_of(north.approve_many([north.to_b, north.to_east])) == "1, 2; "
    _ = tasks.map_index(copies.size + 3, at => {
      if at == 0 {
        return holding(:approvals_of(north.to_b.route_id), () => {
          wait(3s)
          expect south.try_approving(south.to_b, is_batch: false) == "saved"
          expect south.team.revoke(south.to_b.url) == 204
            and south.edit_design(edited).status() == 200
          expect south.team.revoke(north.to_b.url) == 404
          expect north.are_approved()[0]
          wait(40s)
        })
      }

      wait(if at == 1 { 1s } else { 2s })
      match at {
        1 => expect north.edit_design(edited).status() == 200
        2 => expect north.team.revoke(north.to_east.url)
          == if edited == "layout" { 204 } else { 404 }
        else => expect north.try_approving(copies[at - 3], is_batch: at % 2 == 0) == "stale"
      }
    })

    expect not north.are_approved().has(true)
  })
}

// To check its rules, the database locks rows of st_rule_turns until the commit. All projects share
// those, by a hash, so an edit that locked some for each route would hold up other projects'
// writes.
test "an edit takes no more of the locks that projects share if it withdraws more approvals" {
  edited = each("layout", "rules")
  with_server(() => {
    locked = [1, 10].map(count => {
      yard = add_yard(add_team("project {count}"))
      copies = List.filled_by(count, at => yard.add_copy(at))
      expect yard.approve_many(copies).int_at("approved.size") == count
      before = test_db.rows("select id, turns from st_rule_turns")
      expect yard.edit_design(edited).status() == 200
      test_db.rows("select id, turns from st_rule_turns").count(row => not before.has(row))
    })

    expect locked[0] > 0 and locked[1] == locked[0]
  })
}

test "an approval that races with its checker's removal is saved, or else gets 404" {
  with_server(() => {
    yard = add_yard(add_team())
    Team { designer, checker, .. } = yard.team
    statuses = simulate(only: [], () => tasks.map_index(2, at => {
      if at == 0 { return yard.approve_many([yard.to_b]).status() }
      yard.team.remove(checker)
    }))

    expect statuses[0] is 200 | 404 and statuses[1] == 204
    expect designer.client.get("{yard.station}/approvals").int_at("items.size")
      == if statuses[0] == 200 { 1 } else { 0 }
  })
}

// ## Removals

test "a designer's removal doesn't wait for their edit, which gets 404 and isn't saved" {
  edited = each("layout", "rules")
  with_server(() => {
    yard = add_yard(add_team())
    expect outcome_of(yard.approve_many([yard.to_b])) == "1; "
    _ = tasks.map_index(2, at => {
      if at == 0 {
        return holding(:approvals_of(yard.to_b.route_id), () => {
          wait(2s)
          expect yard.team.remove(yard.team.designer) == 204
        })
      }

      wait(1s)
      expect yard.edit_design(edited).status() == 404
    })

    expect yard.team.read(yard.to_b.url) == yard.to_b and yard.are_approved()[0]
  })
}

// The database is slow enough that the removal can fall between any two of the write's statements.
test "whenever someone is removed, their write is saved before that's answered, or gets 404" (
  seed: u64,
) {
  set_time_limit(120s)
  var rng = random.new(seed)
  (write_after, remove_after) = (1_000 + rng.below(300), 1_000 + rng.below(2_000))
  with_server(() => {
    yard = add_yard(add_team())
    expect outcome_of(yard.approve_many([yard.to_b])) == "1; "
    (writes, before) = (yard.writes(), saved_rows())
    (person, (method, url, body)) = writes[rng.below(writes.size)]
    set_peer("sql", :slow(100ms))
    (written, (removed, when_removed)) = tasks.all(
      () => {
        wait(Duration.from_ms(write_after))
        person.client.call(method, url, body).status()
      },
      () => {
        wait(Duration.from_ms(remove_after))
        (yard.team.remove(person), saved_rows())
      },
    )

    set_peer("sql", :ok)
    expect removed == 204 and saved_rows() == when_removed
    expect written is 200 | 201 | 204 | 404 | 409
    expect (saved_rows() != before) == (written < 300)
  })
}

test "whatever someone sent, it gets 404 if they're removed while it waits for its turn" {
  with_server(() => {
    yard = add_yard(add_team())
    expect outcome_of(yard.approve_many([yard.to_b])) == "1; "
    (writes, before) = (yard.writes(), saved_rows())
    (person, (method, url, body)) = writes[each(0..writes.size)]
    _ = tasks.map_index(2, task => {
      if task == 0 {
        return holding(:turn, () => {
          wait(2s)
          expect yard.team.remove(person) == 204
        })
      }

      wait(1s)
      expect person.client.call(method, url, body).status() == 404
    })

    expect saved_rows() == before
  })
}

test "a removal waits for its member's write that's already committing, and for no other" {
  with_server(() => {
    (yard, south) = (add_yard(add_team("north")), add_team("south"))
    expect south.join(yard.team.designer, "designer") == 204
    expect outcome_of(yard.approve_many([yard.to_b])) == "1; "
    (_, edited, when_removed) = tasks.all(
      () => holding(:commits, () => {
        wait(3s)
        expect south.remove(yard.team.designer) == 204 and yard.are_approved()[0]
      }),
      () => {
        wait(1s)
        yard.lengthen_t4().status()
      },
      () => {
        wait(2s)
        expect yard.team.remove(yard.team.designer) == 204
        saved_rows()
      },
    )

    expect edited == 200 and saved_rows() == when_removed
  })
}

// ## Dates

data Dated is Json { route_id: Int, approved_at: Moment, withdrawn_at: Moment? }

// When each of these routes' approvals was given and withdrawn, from the oldest approval on.
fn Yard.dates(self, routes: [Seen]) -> List<Moment> {
  listed = json.decode<List<Dated>>(
    @team.checker.client.get("{@station}/approvals?limit=100").json_at("items")
  )
  var dates = List<Moment>()
  for approval in reverse listed {
    if not routes.any(route => route.route_id == approval.route_id) { continue }
    dates.push(approval.approved_at)
    if approval.withdrawn_at is some(date) { dates.push(date) }
  }

  dates
}

// Each caller's pauses are their own, so on a slow database they overtake each other.
test "however approvals, revocations and edits race, a route's dates never go back" (seed: u64) {
  set_time_limit(120s)
  var rng = random.new(seed)
  callers = List.filled_by(4, _ => List.filled_by(4, _ => (rng.below(300), rng.below(7))))
  with_server(() => {
    yard = add_yard(add_team())
    set_peer("sql", :slow(100ms))
    tasks.each_index(
      callers.size,
      at => for (pause, kind) in callers[at] {
        wait(Duration.from_ms(pause))
        match kind {
          0..=2 => _ = yard.try_approving(yard.to_b, is_batch: kind > 0)
          3..=5 => expect yard.team.revoke(yard.to_b.url) is 204 | 404
          else => {
            expect yard.lengthen_t4().status() is 200 | 409
            expect yard.team.set_layout(yard.station, trapped_yard).status() is 200 | 409
          }
        }
      },
    )

    set_peer("sql", :ok)
    expect yard.dates([yard.to_b]).is_sorted()
  })
}

test "whatever a call approves or withdraws has one date, from after all that it waited for" {
  with_server(() => {
    yard = add_yard(add_team())
    (twin, spare) = (yard.add_copy(1), yard.add_copy(2))
    expect outcome_of(yard.approve_many([yard.to_b, twin])) == "1, 4; "
    routes = yard.all() + [twin, spare]
    writes = yard.writes()
      + [(yard.team.checker, ("POST", "{yard.station}/approvals", batch_body(routes)))]
    (person, (method, url, body)) = writes[each(0..writes.size)]
    is_behind_a_checker = person.id == yard.team.checker.id and each(false, true)

    before = yard.dates(routes)
    waited_until = Clock.now() + 3s
    _ = tasks.all(
      () => holding(if is_behind_a_checker { :routes } else { :turn }, () => wait(3s)),
      () => {
        wait(1s)
        set_peer("sql", :slow(10ms))
        person.client.call(method, url, body)
      },
    )

    added = yard.dates(routes).filter(date => not before.has(date))
    expect added.size == yard.dates(routes).size - before.size
    expect added.all(date => date == added[0] and waited_until <= date <= Clock.now())
  })
}

// ## Upgrades

// What the program saved before it had headshunts and revisions. It found this route protected, and
// gave it this fingerprint. The rules' kinds aren't in the order in which they'd now be saved.
const rows_before_headshunts: Sql = """
  insert into account (name, role) values ('designer', 'member'), ('checker', 'member');
  insert into project (name, rules) values ('north', '\{
    "protecting_kinds": ["buffer_stop", "main_signal", "powered_switch"],
    "min_signal_distance_m": 50, "max_signal_speed_kmh": 160}');
  insert into member (project_id, account_id, duty) values (1, 2, 'designer'), (1, 3, 'checker');
  insert into station (project_id, name, layout) values (1, 'Empty', '\{"nodes": \{}, "tracks": \{}}'),
    (1, 'Aston', '\{
    "nodes": \{"West": "boundary", "East": "boundary", "Yard": "boundary", "A": "main_signal",
      "W1": "powered_switch", "W2": "hand_switch", "Stop": "buffer_stop"},
    "tracks": \{"T1": \{"from": "West.end", "to": "A.approach", "length_m": 500},
      "T2": \{"from": "A.beyond", "to": "W1.toe", "length_m": 50},
      "T3": \{"from": "W1.left", "to": "East.end", "length_m": 600},
      "T4": \{"from": "W1.right", "to": "W2.right", "length_m": 40},
      "T5": \{"from": "Yard.end", "to": "W2.left", "length_m": 200},
      "T6": \{"from": "W2.toe", "to": "Stop.end", "length_m": 80}}}');
  insert into route (project_id, station_id, name, start, tracks, speed_kmh)
    values (1, 2, 'A to East', 'A', array['T2', 'T3'], 120);
  insert into approval (project_id, route_id, checker_id, fingerprint, withdrawn_at, withdrawn_by,
      withdrawn_because)
    values (1, 1, 3, 'earlier', now(), 3, 'revoked'),
      (1, 1, 3, '925761c1acb8d5a6c17e7dc1a57fbf2eea0d6fefccf9d0a0e3ec603640e3c132', null, null, null)
  """

const steps_before_headshunts = 18

// Both sets of rows have these people.
fn saved_team() -> Team {
  Team {
    project: "/projects/1",
    designer: signed_in(2, "designer"),
    checker: signed_in(3, "checker"),
  }
}

test "what was saved before starts at revision 1, and keeps its fingerprints and approvals" {
  with_upgraded_server(steps_before_headshunts, [rows_before_headshunts], () => {
    team = saved_team()
    (rules, route, designer) =
      ("/projects/1/rules", "/projects/1/stations/2/routes/1", team.designer.client)
    expect designer.get(rules).int_at("revision") == 1
    expect team.set_rules(usual_rules()).int_at("revision") == 2

    (shown, history) = (designer.get(route), designer.get("{route}/approvals"))
    expect shown.int_at("revision") == 1 and team.is_approved(route)
    expect shown.text_at("report.approaches.0.ends.0.finding") == "headshunt"
    expect shown.text_at("report.fingerprint") == history.text_at("items.0.fingerprint")
    expect history.text_at("items.1.withdrawn_because") == "revoked"
    for at in 0..2 {
      expect history.text_at("items.{at}.route_name") == "A to East"
    }

    expect team.set_route(route, "A T2 T3", 120, "Main", revision: 1).status() == 200
    expect designer.get("{route}/approvals").body == history.body
    expect designer.get("/projects/1/stations/2/approvals").body == history.body
    expect designer.delete(route).status() == 204
    expect designer.get("/projects/1/stations/2/approvals").int_at("items.size") == 2
  })
}

// What the program saved before it had overlaps, with the fingerprint that it gave this route.
const rows_before_overlaps: Sql = """
  insert into account (name, role) values ('designer', 'member'), ('checker', 'member');
  insert into project (name, rules) values ('north', '\{
    "protecting_kinds": ["powered_switch", "main_signal"],
    "min_signal_distance_m": 50, "max_signal_speed_kmh": 160}');
  insert into member (project_id, account_id, duty) values (1, 2, 'designer'), (1, 3, 'checker');
  insert into station (project_id, name, layout) values (1, 'Aston', '\{
    "nodes": \{"West": "boundary", "East": "boundary", "A": "main_signal", "B": "main_signal",
      "C": "main_signal", "D": "main_signal", "W1": "powered_switch", "W2": "powered_switch",
      "J": "joint"},
    "tracks": \{"T1": \{"from": "West.end", "to": "A.approach", "length_m": 500},
      "T2": \{"from": "A.beyond", "to": "W1.toe", "length_m": 50},
      "T3": \{"from": "W1.left", "to": "B.approach", "length_m": 600},
      "T4": \{"from": "B.beyond", "to": "W2.left", "length_m": 80},
      "T5": \{"from": "W2.toe", "to": "J.a", "length_m": 120},
      "T6": \{"from": "J.b", "to": "East.end", "length_m": 500},
      "T7": \{"from": "W1.right", "to": "D.beyond", "length_m": 60},
      "T8": \{"from": "D.approach", "to": "C.approach", "length_m": 500},
      "T9": \{"from": "C.beyond", "to": "W2.right", "length_m": 70}}}');
  insert into route (project_id, station_id, name, start, tracks, speed_kmh)
    values (1, 1, 'A to B', 'A', array['T2', 'T3'], 120);
  insert into approval (project_id, station_id, route_id, route_name, checker_id, fingerprint)
    values (1, 1, 1, 'A to B', 3, '17289eba6e91e158b52b5bf16f855b31523acab77e2eda0bc509595e29711b7d')
  """

const steps_before_overlaps = 28

test "what was saved before has no overlaps or lengths, and keeps its fingerprint and approval" {
  with_upgraded_server(steps_before_overlaps, [rows_before_overlaps], () => {
    (rules, route) = ("/projects/1/rules", "/projects/1/stations/1/routes/1")
    designer = saved_team().designer.client
    approved = designer.get("{route}/approvals").text_at("items.0.fingerprint")
    for revision in 1..=2 {
      (shown, shown_rules) = (designer.get(route), designer.get(rules))
      expect shown.json_at("overlap") == "[]" and shown_rules.json_at("overlap_lengths") == "[]"
      expect shown.text_at("report.fingerprint") == approved
        and shown.json_at("is_approved") == "true"

      same = a_to_b("", revision: revision).replace("\{", `{"overlap":[],`)
      expect designer.put(route, same).status() == 200
      expect designer.put(rules, shown_rules.body).status() == 200
    }
  })
}

test "an approval that was dated as withdrawn before it was given stays so, and holds nothing up" {
  backward: Sql = """
    update approval set withdrawn_at = approved_at - interval '2 seconds', withdrawn_by = 3,
      withdrawn_because = 'revoked'
    """
  with_upgraded_server(steps_before_overlaps, [rows_before_overlaps, backward], () => {
    team = saved_team()
    (station, checker) = ("/projects/1/stations/1", team.checker.client)
    route = "{station}/routes/1"
    saved = checker.get("{route}/approvals").json_at("items.0")
    dated = json.decode<Dated>(saved)
    expect dated.withdrawn_at == dated.approved_at - 2s
    expect checker.get("{station}/approvals").json_at("items") == "[{saved}]"

    expect team.approve(team.read(route)).status() == 201
    expect team.revoke(route) == 204
    for list in [route, station] {
      expect checker.get("{list}/approvals").json_at("items.1") == saved
    }
  })
}

// ## Access

fn set_up_project(name: Str) -> Customer {
  team = add_team(name)
  (designer, checker) = (team.designer.client, team.checker.client)
  _ = team.add_station(name: "{name} East")
  station = team.add_station(name: "{name} West")
  _ = designer.put(station, designer.get(station).body)
  routes = ["A N2 N3", "C S2 S3", "A N2 X S3"].map(words => team.add_route(station, words))
  _ = team.set_route(routes[0], "A N2 N3", name: "{name} main", revision: 1)
  _ = team.approve(team.read(routes[0]), "{name} agreed")
  _ = team.revoke(routes[0])
  _ = team.approve(team.read(routes[0]).named("{name} main"), "{name} agreed again")
  _ = checker.post("{station}/approvals", batch_body(routes[1..].map(route => team.read(route))))
  for list in [
    "{team.project}/stations",
    "{station}/routes",
    "{station}/conflicts",
    "{station}/approvals",
    "{routes[0]}/approvals",
  ] {
    _ = checker.get("{list}?after={checker.get("{list}?limit=1").text_at("next")}")
  }

  Customer {
    people: [designer, checker],
    refused: [
      (
        checker,
        "POST PUT DELETE /projects/:project/* except /projects/:project/stations/:station/routes/:route/approval /projects/:project/stations/:station/approvals",
      ),
      (designer, "POST /projects/:project/stations/:station/approvals"),
      (designer, "POST DELETE /projects/:project/stations/:station/routes/:route/approval"),
    ],
    staff: [admin()],
    staff_only: ["/accounts/*", "POST /projects", "/projects/:project/members/*"],
  }
}

// This finds each route by itself, and fails if one project's people can reach another's data.
test "each route keeps projects apart" {
  set_time_limit(5m)
  access_test.run(with_server, set_up_project)
}

fn station_probes(station: Str) -> List<Probe> {
  [
    ("GET", station, ""),
    ("GET", "{station}/routes", ""),
    ("GET", "{station}/conflicts", ""),
    ("GET", "{station}/approvals", ""),
    ("PUT", station, station_body(plan_of(crossover), revision: 1)),
    ("POST", "{station}/routes", route_body(route_of("A N2 N3"))),
  ]
}

// `two_worlds` would make up the requests, but takes many minutes on paths with three ids.
test "nothing that outsiders are sent depends on a project's designs, or on whether it has any" {
  with_server(() => {
    (north, south, leaver) = (add_team("north"), add_team("south"), add_person("leaver"))
    expect north.join(leaver, "designer") == 204
    expect north.remove(leaver) == 204
    own_route = south.add_route(south.add_station(), "A N2 N3")
    seen = south.read(own_route)  // This fits the same route in the north, too.

    // The north's station and route will both have the id 2. They're asked for under either
    // project.
    var probes = station_probes("/projects/1/stations/2") + station_probes("/projects/2/stations/2")
    for station in ["1/stations/2", "2/stations/2", "2/stations/1"] {
      probes.append(route_probes("/projects/{station}/routes/2", approval_body(seen)))
    }

    batch = batch_body([Seen { ..copy seen, route_id: 2 }])
    for station in ["1/stations/2", "2/stations/2", "2/stations/1"] {
      probes.push(("POST", "/projects/{station}/approvals", batch))
    }

    probes.push(("POST", "/projects/1/stations", station_body(plan_of(crossover))))
    probes.push(("PUT", "/projects/1/rules", rules_body(usual_rules(), 1)))
    for url in [
      "/projects",
      "/projects/1/rules",
      "/projects/1/stations",
      "/projects/2/rules",
      "/projects/2/stations",
      "/projects/2/stations/1/routes",
      "/projects/2/stations/1/conflicts",
      "/projects/2/stations/1/approvals",
      own_route,
      "{own_route}/approvals",
    ] {
      probes.push(("GET", url, ""))
    }

    outsiders = [south.designer.client, south.checker.client, leaver.client, admin(), anonymous()]
    before = replies_to(outsiders, probes)

    station = north.add_station()
    route = north.add_route(station, "A N2 N3")
    expect route == "/projects/1/stations/2/routes/2"
    expect replies_to(outsiders, probes) == before

    _ = north.add_route(station, "A N2 X S3")
    expect north.approve(north.read(route)).status() == 201
    expect replies_to(outsiders, probes) == before
    expect north.is_approved(route)

    expect north.set_layout(station, "{crossover}, B distant_signal").status() == 200
    expect north.set_rules(stricter_rules()).status() == 200
    expect replies_to(outsiders, probes) == before
  })
}

fn replies_to(clients: [TestClient], probes: [Probe]) -> List<Text> {
  clients.flat_map(client => probes.map(((method, path, body)) => {
    reply = client.call(method, path, body)
    "{client.name} {method} {path}: {reply.status()} {reply.body}"
  }))
}
