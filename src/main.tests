// These tests run the real server beside an empty database, on a simulated network and clock.
import json { Json }
import random
import sql
import tasks
import server/access_test { Customer }
import server/db
import server/scenarios { TestClient, anonymous, set_peer, wait }
import server/test_db
import ./rail/samples { crossover, plan_of, route_of, stricter_rules, trapped_yard, usual_rules }
import ./scenes/helpers/bodies {
  Probe, Seen, a_to_b, approval_body, batch_body, outcome_of, route_body, route_probes, rules_body,
  station_body,
}
import ./scenes/helpers/tables { approve_in_sql, holding }
import ./scenes/helpers/teams { Team, add_person, add_team, admin, signed_in }
import ./scenes/helpers/yards { Yard, add_yard }

with main

// ## Approvals

test "the database itself keeps checkers independent, and a withdrawal final" {
  with_server(() => {
    team = add_team()
    route = team.add_route(team.add_station(), "A N2 N3")
    expect team.approve(team.read(route)).status() == 201
    expect team.revoke(route) == 204
    with db.Pool = db.new_pool(), db.Db = test_db.of_scene() {
      expect db.execute("update member set duty = 'checker'") fails _
      expect db.execute("delete from member where duty = 'designer'") fails _
      expect db.execute("""
        update approval set withdrawn_at = null, withdrawn_by = null, withdrawn_because = null
        """) fails _
      expect db.execute("delete from approval") fails _
      expect approve_in_sql(team.designer) fails _
      expect approve_in_sql(team.checker, route_name: "Another") fails _
      expect approve_in_sql(team.checker) == 1
      expect db.execute("delete from route") fails _
      expect team.designer.client.delete(route).status() == 204
      expect approve_in_sql(team.checker) fails _
    }
  })
}

test "the database itself keeps an approved route, its rules and its record as they were" {
  with_server(() => {
    team = add_team()
    route = team.add_route(team.add_station(), "A N2 N3")
    _ = team.add_station()
    expect team.approve(team.read(route)).status() == 201
    with db.Pool = db.new_pool(), db.Db = test_db.of_scene() {
      changes: List<sql.Statement> = [
        "update route set speed_kmh = 81",
        "update route set start = 'B'",
        "update route set tracks = array['N2']",
        "update route set overlap = array['N4']",
        "update route set station_id = 2",
        "update project set rules = jsonb_set(rules, array['min_signal_distance_m'], '51')",
      ]

      for change in changes { expect db.execute(change) fails _ }
      expect db.execute("update route set name = 'A to B'") == 1
      expect withdraw_in_sql("fingerprint = ''") fails _
      expect withdraw_in_sql("waiver = 'Agreed.'") fails _
      expect withdraw_in_sql("approved_at = approved_at - interval '1 day'") fails _
      expect withdraw_in_sql("route_name = 'A to B'") fails _
      expect withdraw_in_sql("station_id = 2") fails _
      expect withdraw_in_sql("route_id = 2") fails _
      expect withdraw_in_sql("id = 2") fails _
      expect withdraw_in_sql("touched = null") == 1
      for change in changes { expect db.execute(change) == 1 }
    }
  })
}

type AlsoSet {}

fn withdraw_in_sql(also: sql.Fragment<AlsoSet>) -> Int {
  db.execute("""
    update approval
    set withdrawn_at = now(), withdrawn_by = checker_id, withdrawn_because = 'revoked', {also}
    """)
}

// ## Waivers

test "an approval that was saved with an invisible waiver stands, and can be read and revoked" {
  with_server(() => {
    yard = add_yard(add_team())
    (route, checker) = (yard.to_yard.url, yard.team.checker)
    with db.Pool = db.new_pool(), db.Db = test_db.of_scene() {
      _ = db.execute("""
        insert into approval (project_id, station_id, route_id, route_name, checker_id, fingerprint, waiver)
        values (1, 1, 3, 'A to Yard', {checker.id}, {yard.to_yard.fingerprint}, chr(8203))
        """)
    }

    expect yard.team.is_approved(route)
    for listed in [yard.approvals(), checker.client.get("{route}/approvals")] {
      expect listed.text_at("items.0.waiver") == "\u{200B}"
    }

    expect yard.team.revoke(yard.to_yard.url) == 204
    expect yard.approvals().text_at("items.0.waiver") == "\u{200B}"
  })
}

// ## Dates

data Dated is Json { route_id: Int, approved_at: Moment, withdrawn_at: Moment? }

// When each of these routes' approvals was given and withdrawn, from the oldest approval on.
fn Yard.dates(self, routes: [Seen]) -> List<Moment> {
  listed = json.decode<List<Dated>>(
    @team.checker.client.get("{@station}/approvals?limit=100").json_at("items")
  )
  var dates = List<Moment>()
  for approval in reverse listed {
    if not routes.any(route => route.route_id == approval.route_id) { continue }
    dates.push(approval.approved_at)
    if approval.withdrawn_at is some(date) { dates.push(date) }
  }

  dates
}

// Each caller's pauses are their own, so on a slow database they overtake each other.
test "however approvals, revocations and edits race, a route's dates never go back" (seed: u64) {
  set_time_limit(120s)
  var rng = random.new(seed)
  callers = List.filled_by(4, _ => List.filled_by(4, _ => (rng.below(300), rng.below(7))))
  with_server(() => {
    yard = add_yard(add_team())
    set_peer("sql", :slow(100ms))
    tasks.each_index(
      callers.size,
      at => for (pause, kind) in callers[at] {
        wait(Duration.from_ms(pause))
        match kind {
          0..=2 => _ = yard.try_approving(yard.to_b, is_batch: kind > 0)
          3..=5 => expect yard.team.revoke(yard.to_b.url) is 204 | 404
          else => {
            expect yard.lengthen_t4().status() is 200 | 409
            expect yard.team.set_layout(yard.station, trapped_yard).status() is 200 | 409
          }
        }
      },
    )

    set_peer("sql", :ok)
    expect yard.dates([yard.to_b]).is_sorted()
  })
}

test "whatever a call approves or withdraws has one date, from after all that it waited for" {
  with_server(() => {
    yard = add_yard(add_team())
    (twin, spare) = (yard.add_copy(1), yard.add_copy(2))
    expect outcome_of(yard.approve_many([yard.to_b, twin])) == "1, 4; "
    routes = yard.all() + [twin, spare]
    writes = yard.writes()
      + [(yard.team.checker, ("POST", "{yard.station}/approvals", batch_body(routes)))]
    (person, (method, url, body)) = writes[each(0..writes.size)]
    is_behind_a_checker = person.id == yard.team.checker.id and each(false, true)

    before = yard.dates(routes)
    waited_until = Clock.now() + 3s
    _ = tasks.all(
      () => holding(if is_behind_a_checker { :routes } else { :turn }, () => wait(3s)),
      () => {
        wait(1s)
        set_peer("sql", :slow(10ms))
        person.client.call(method, url, body)
      },
    )

    added = yard.dates(routes).filter(date => not before.has(date))
    expect added.size == yard.dates(routes).size - before.size
    expect added.all(date => date == added[0] and waited_until <= date <= Clock.now())
  })
}

// ## Upgrades

// What the program saved before it had headshunts and revisions. It found this route protected, and
// gave it this fingerprint. The rules' kinds aren't in the order in which they'd now be saved.
const rows_before_headshunts: Sql = """
  insert into account (name, role) values ('designer', 'member'), ('checker', 'member');
  insert into project (name, rules) values ('north', '\{
    "protecting_kinds": ["buffer_stop", "main_signal", "powered_switch"],
    "min_signal_distance_m": 50, "max_signal_speed_kmh": 160}');
  insert into member (project_id, account_id, duty) values (1, 2, 'designer'), (1, 3, 'checker');
  insert into station (project_id, name, layout) values (1, 'Empty', '\{"nodes": \{}, "tracks": \{}}'),
    (1, 'Aston', '\{
    "nodes": \{"West": "boundary", "East": "boundary", "Yard": "boundary", "A": "main_signal",
      "W1": "powered_switch", "W2": "hand_switch", "Stop": "buffer_stop"},
    "tracks": \{"T1": \{"from": "West.end", "to": "A.approach", "length_m": 500},
      "T2": \{"from": "A.beyond", "to": "W1.toe", "length_m": 50},
      "T3": \{"from": "W1.left", "to": "East.end", "length_m": 600},
      "T4": \{"from": "W1.right", "to": "W2.right", "length_m": 40},
      "T5": \{"from": "Yard.end", "to": "W2.left", "length_m": 200},
      "T6": \{"from": "W2.toe", "to": "Stop.end", "length_m": 80}}}');
  insert into route (project_id, station_id, name, start, tracks, speed_kmh)
    values (1, 2, 'A to East', 'A', array['T2', 'T3'], 120);
  insert into approval (project_id, route_id, checker_id, fingerprint, withdrawn_at, withdrawn_by,
      withdrawn_because)
    values (1, 1, 3, 'earlier', now(), 3, 'revoked'),
      (1, 1, 3, '925761c1acb8d5a6c17e7dc1a57fbf2eea0d6fefccf9d0a0e3ec603640e3c132', null, null, null)
  """

const steps_before_headshunts = 18

// Both sets of rows have these people.
fn saved_team() -> Team {
  Team {
    project: "/projects/1",
    designer: signed_in(2, "designer"),
    checker: signed_in(3, "checker"),
  }
}

test "what was saved before starts at revision 1, and keeps its fingerprints and approvals" {
  with_upgraded_server(steps_before_headshunts, [rows_before_headshunts], () => {
    team = saved_team()
    (rules, route, designer) =
      ("/projects/1/rules", "/projects/1/stations/2/routes/1", team.designer.client)
    expect designer.get(rules).int_at("revision") == 1
    expect team.set_rules(usual_rules()).int_at("revision") == 2

    (shown, history) = (designer.get(route), designer.get("{route}/approvals"))
    expect shown.int_at("revision") == 1 and team.is_approved(route)
    expect shown.text_at("report.approaches.0.ends.0.finding") == "headshunt"
    expect shown.text_at("report.fingerprint") == history.text_at("items.0.fingerprint")
    expect history.text_at("items.1.withdrawn_because") == "revoked"
    for at in 0..2 {
      expect history.text_at("items.{at}.route_name") == "A to East"
    }

    expect team.set_route(route, "A T2 T3", 120, "Main", revision: 1).status() == 200
    expect designer.get("{route}/approvals").body == history.body
    expect designer.get("/projects/1/stations/2/approvals").body == history.body
    expect designer.delete(route).status() == 204
    expect designer.get("/projects/1/stations/2/approvals").int_at("items.size") == 2
  })
}

// What the program saved before it had overlaps, with the fingerprint that it gave this route.
const rows_before_overlaps: Sql = """
  insert into account (name, role) values ('designer', 'member'), ('checker', 'member');
  insert into project (name, rules) values ('north', '\{
    "protecting_kinds": ["powered_switch", "main_signal"],
    "min_signal_distance_m": 50, "max_signal_speed_kmh": 160}');
  insert into member (project_id, account_id, duty) values (1, 2, 'designer'), (1, 3, 'checker');
  insert into station (project_id, name, layout) values (1, 'Aston', '\{
    "nodes": \{"West": "boundary", "East": "boundary", "A": "main_signal", "B": "main_signal",
      "C": "main_signal", "D": "main_signal", "W1": "powered_switch", "W2": "powered_switch",
      "J": "joint"},
    "tracks": \{"T1": \{"from": "West.end", "to": "A.approach", "length_m": 500},
      "T2": \{"from": "A.beyond", "to": "W1.toe", "length_m": 50},
      "T3": \{"from": "W1.left", "to": "B.approach", "length_m": 600},
      "T4": \{"from": "B.beyond", "to": "W2.left", "length_m": 80},
      "T5": \{"from": "W2.toe", "to": "J.a", "length_m": 120},
      "T6": \{"from": "J.b", "to": "East.end", "length_m": 500},
      "T7": \{"from": "W1.right", "to": "D.beyond", "length_m": 60},
      "T8": \{"from": "D.approach", "to": "C.approach", "length_m": 500},
      "T9": \{"from": "C.beyond", "to": "W2.right", "length_m": 70}}}');
  insert into route (project_id, station_id, name, start, tracks, speed_kmh)
    values (1, 1, 'A to B', 'A', array['T2', 'T3'], 120);
  insert into approval (project_id, station_id, route_id, route_name, checker_id, fingerprint)
    values (1, 1, 1, 'A to B', 3, '17289eba6e91e158b52b5bf16f855b31523acab77e2eda0bc509595e29711b7d')
  """

const steps_before_overlaps = 28

test "what was saved before has no overlaps or lengths, and keeps its fingerprint and approval" {
  with_upgraded_server(steps_before_overlaps, [rows_before_overlaps], () => {
    (rules, route) = ("/projects/1/rules", "/projects/1/stations/1/routes/1")
    designer = saved_team().designer.client
    approved = designer.get("{route}/approvals").text_at("items.0.fingerprint")
    for revision in 1..=2 {
      (shown, shown_rules) = (designer.get(route), designer.get(rules))
      expect shown.json_at("overlap") == "[]" and shown_rules.json_at("overlap_lengths") == "[]"
      expect shown.text_at("report.fingerprint") == approved
        and shown.json_at("is_approved") == "true"

      same = a_to_b("", revision: revision).replace("\{", `{"overlap":[],`)
      expect designer.put(route, same).status() == 200
      expect designer.put(rules, shown_rules.body).status() == 200
    }
  })
}

test "an approval that was dated as withdrawn before it was given stays so, and holds nothing up" {
  backward: Sql = """
    update approval set withdrawn_at = approved_at - interval '2 seconds', withdrawn_by = 3,
      withdrawn_because = 'revoked'
    """
  with_upgraded_server(steps_before_overlaps, [rows_before_overlaps, backward], () => {
    team = saved_team()
    (station, checker) = ("/projects/1/stations/1", team.checker.client)
    route = "{station}/routes/1"
    saved = checker.get("{route}/approvals").json_at("items.0")
    dated = json.decode<Dated>(saved)
    expect dated.withdrawn_at == dated.approved_at - 2s
    expect checker.get("{station}/approvals").json_at("items") == "[{saved}]"

    expect team.approve(team.read(route)).status() == 201
    expect team.revoke(route) == 204
    for list in [route, station] {
      expect checker.get("{list}/approvals").json_at("items.1") == saved
    }
  })
}

// ## Access

fn set_up_project(name: Str) -> Customer {
  team = add_team(name)
  (designer, checker) = (team.designer.client, team.checker.client)
  _ = team.add_station(name: "{name} East")
  station = team.add_station(name: "{name} West")
  _ = designer.put(station, designer.get(station).body)
  routes = ["A N2 N3", "C S2 S3", "A N2 X S3"].map(words => team.add_route(station, words))
  _ = team.set_route(routes[0], "A N2 N3", name: "{name} main", revision: 1)
  _ = team.approve(team.read(routes[0]), "{name} agreed")
  _ = team.revoke(routes[0])
  _ = team.approve(team.read(routes[0]).named("{name} main"), "{name} agreed again")
  _ = checker.post("{station}/approvals", batch_body(routes[1..].map(route => team.read(route))))
  for list in [
    "{team.project}/stations",
    "{station}/routes",
    "{station}/conflicts",
    "{station}/approvals",
    "{routes[0]}/approvals",
  ] {
    _ = checker.get("{list}?after={checker.get("{list}?limit=1").text_at("next")}")
  }

  Customer {
    people: [designer, checker],
    refused: [
      (
        checker,
        "POST PUT DELETE /projects/:project/* except /projects/:project/stations/:station/routes/:route/approval /projects/:project/stations/:station/approvals",
      ),
      (designer, "POST /projects/:project/stations/:station/approvals"),
      (designer, "POST DELETE /projects/:project/stations/:station/routes/:route/approval"),
    ],
    staff: [admin()],
    staff_only: ["/accounts/*", "POST /projects", "/projects/:project/members/*"],
  }
}

// This finds each route by itself, and fails if one project's people can reach another's data.
test "each route keeps projects apart" {
  set_time_limit(5m)
  access_test.run(with_server, set_up_project)
}

fn station_probes(station: Str) -> List<Probe> {
  [
    ("GET", station, ""),
    ("GET", "{station}/routes", ""),
    ("GET", "{station}/conflicts", ""),
    ("GET", "{station}/approvals", ""),
    ("PUT", station, station_body(plan_of(crossover), revision: 1)),
    ("POST", "{station}/routes", route_body(route_of("A N2 N3"))),
  ]
}

// `two_worlds` would make up the requests, but takes many minutes on paths with three ids.
test "nothing that outsiders are sent depends on a project's designs, or on whether it has any" {
  with_server(() => {
    (north, south, leaver) = (add_team("north"), add_team("south"), add_person("leaver"))
    expect north.join(leaver, "designer") == 204
    expect north.remove(leaver) == 204
    own_route = south.add_route(south.add_station(), "A N2 N3")
    seen = south.read(own_route)  // This fits the same route in the north, too.

    // The north's station and route will both have the id 2. They're asked for under either
    // project.
    var probes = station_probes("/projects/1/stations/2") + station_probes("/projects/2/stations/2")
    for station in ["1/stations/2", "2/stations/2", "2/stations/1"] {
      probes.append(route_probes("/projects/{station}/routes/2", approval_body(seen)))
    }

    batch = batch_body([Seen { ..copy seen, route_id: 2 }])
    for station in ["1/stations/2", "2/stations/2", "2/stations/1"] {
      probes.push(("POST", "/projects/{station}/approvals", batch))
    }

    probes.push(("POST", "/projects/1/stations", station_body(plan_of(crossover))))
    probes.push(("PUT", "/projects/1/rules", rules_body(usual_rules(), 1)))
    for url in [
      "/projects",
      "/projects/1/rules",
      "/projects/1/stations",
      "/projects/2/rules",
      "/projects/2/stations",
      "/projects/2/stations/1/routes",
      "/projects/2/stations/1/conflicts",
      "/projects/2/stations/1/approvals",
      own_route,
      "{own_route}/approvals",
    ] {
      probes.push(("GET", url, ""))
    }

    outsiders = [south.designer.client, south.checker.client, leaver.client, admin(), anonymous()]
    before = replies_to(outsiders, probes)

    station = north.add_station()
    route = north.add_route(station, "A N2 N3")
    expect route == "/projects/1/stations/2/routes/2"
    expect replies_to(outsiders, probes) == before

    _ = north.add_route(station, "A N2 X S3")
    expect north.approve(north.read(route)).status() == 201
    expect replies_to(outsiders, probes) == before
    expect north.is_approved(route)

    expect north.set_layout(station, "{crossover}, B distant_signal").status() == 200
    expect north.set_rules(stricter_rules()).status() == 200
    expect replies_to(outsiders, probes) == before
  })
}

fn replies_to(clients: [TestClient], probes: [Probe]) -> List<Text> {
  clients.flat_map(client => probes.map(((method, path, body)) => {
    reply = client.call(method, path, body)
    "{client.name} {method} {path}: {reply.status()} {reply.body}"
  }))
}
