// What an earlier release saved is still there, and means what it did.
import json
import sql
import server/db
import server/test_db
import /src/main { with_server, with_upgraded_server }
import /src/rail/samples { usual_rules }
import ./helpers/bodies { Dated, a_to_b }
import ./helpers/teams { Team, add_team, signed_in }
import ./helpers/yards { Yard, add_yard }

with main

// What the program saved before it had headshunts and revisions. It found this route protected, and
// gave it this fingerprint. The rules' kinds aren't in the order in which they'd now be saved.
const rows_before_headshunts: Sql = """
  insert into account (name, role) values ('designer', 'member'), ('checker', 'member');
  insert into project (name, rules) values ('north', '\{
    "protecting_kinds": ["buffer_stop", "main_signal", "powered_switch"],
    "min_signal_distance_m": 50, "max_signal_speed_kmh": 160}');
  insert into member (project_id, account_id, duty) values (1, 2, 'designer'), (1, 3, 'checker');
  insert into station (project_id, name, layout) values (1, 'Empty', '\{"nodes": \{}, "tracks": \{}}'),
    (1, 'Aston', '\{
    "nodes": \{"West": "boundary", "East": "boundary", "Yard": "boundary", "A": "main_signal",
      "W1": "powered_switch", "W2": "hand_switch", "Stop": "buffer_stop"},
    "tracks": \{"T1": \{"from": "West.end", "to": "A.approach", "length_m": 500},
      "T2": \{"from": "A.beyond", "to": "W1.toe", "length_m": 50},
      "T3": \{"from": "W1.left", "to": "East.end", "length_m": 600},
      "T4": \{"from": "W1.right", "to": "W2.right", "length_m": 40},
      "T5": \{"from": "Yard.end", "to": "W2.left", "length_m": 200},
      "T6": \{"from": "W2.toe", "to": "Stop.end", "length_m": 80}}}');
  insert into route (project_id, station_id, name, start, tracks, speed_kmh)
    values (1, 2, 'A to East', 'A', array['T2', 'T3'], 120);
  insert into approval (project_id, route_id, checker_id, fingerprint, withdrawn_at, withdrawn_by,
      withdrawn_because)
    values (1, 1, 3, 'earlier', now(), 3, 'revoked'),
      (1, 1, 3, '925761c1acb8d5a6c17e7dc1a57fbf2eea0d6fefccf9d0a0e3ec603640e3c132', null, null, null)
  """

const steps_before_headshunts = 18

// What the program saved before it had overlaps, with the fingerprint that it gave this route.
const rows_before_overlaps: Sql = """
  insert into account (name, role) values ('designer', 'member'), ('checker', 'member');
  insert into project (name, rules) values ('north', '\{
    "protecting_kinds": ["powered_switch", "main_signal"],
    "min_signal_distance_m": 50, "max_signal_speed_kmh": 160}');
  insert into member (project_id, account_id, duty) values (1, 2, 'designer'), (1, 3, 'checker');
  insert into station (project_id, name, layout) values (1, 'Aston', '\{
    "nodes": \{"West": "boundary", "East": "boundary", "A": "main_signal", "B": "main_signal",
      "C": "main_signal", "D": "main_signal", "W1": "powered_switch", "W2": "powered_switch",
      "J": "joint"},
    "tracks": \{"T1": \{"from": "West.end", "to": "A.approach", "length_m": 500},
      "T2": \{"from": "A.beyond", "to": "W1.toe", "length_m": 50},
      "T3": \{"from": "W1.left", "to": "B.approach", "length_m": 600},
      "T4": \{"from": "B.beyond", "to": "W2.left", "length_m": 80},
      "T5": \{"from": "W2.toe", "to": "J.a", "length_m": 120},
      "T6": \{"from": "J.b", "to": "East.end", "length_m": 500},
      "T7": \{"from": "W1.right", "to": "D.beyond", "length_m": 60},
      "T8": \{"from": "D.approach", "to": "C.approach", "length_m": 500},
      "T9": \{"from": "C.beyond", "to": "W2.right", "length_m": 70}}}');
  insert into route (project_id, station_id, name, start, tracks, speed_kmh)
    values (1, 1, 'A to B', 'A', array['T2', 'T3'], 120);
  insert into approval (project_id, station_id, route_id, route_name, checker_id, fingerprint)
    values (1, 1, 1, 'A to B', 3, '17289eba6e91e158b52b5bf16f855b31523acab77e2eda0bc509595e29711b7d')
  """

const steps_before_overlaps = 28

// Both sets of rows have these people.
fn saved_team() -> Team {
  Team {
    project: "/projects/1",
    designer: signed_in(2, "designer"),
    checker: signed_in(3, "checker"),
  }
}

test "what was saved before starts at revision 1, and keeps its fingerprints and approvals" {
  with_upgraded_server(steps_before_headshunts, [rows_before_headshunts], () => {
    team = saved_team()
    (rules, route, designer) =
      ("/projects/1/rules", "/projects/1/stations/2/routes/1", team.designer.client)
    expect designer.get(rules).int_at("revision") == 1
    expect team.set_rules(usual_rules()).int_at("revision") == 2

    (shown, history) = (designer.get(route), designer.get("{route}/approvals"))
    expect shown.int_at("revision") == 1 and team.is_approved(route)
    expect shown.text_at("report.approaches.0.ends.0.finding") == "headshunt"
    expect shown.text_at("report.fingerprint") == history.text_at("items.0.fingerprint")
    expect history.text_at("items.1.withdrawn_because") == "revoked"
    for at in 0..2 {
      expect history.text_at("items.{at}.route_name") == "A to East"
    }

    expect team.set_route(route, "A T2 T3", 120, "Main", revision: 1).status() == 200
    expect designer.get("{route}/approvals").body == history.body
    expect designer.get("/projects/1/stations/2/approvals").body == history.body
    expect designer.delete(route).status() == 204
    expect designer.get("/projects/1/stations/2/approvals").int_at("items.size") == 2
  })
}

test "what was saved before has no overlaps or lengths, and keeps its fingerprint and approval" {
  with_upgraded_server(steps_before_overlaps, [rows_before_overlaps], () => {
    (rules, route) = ("/projects/1/rules", "/projects/1/stations/1/routes/1")
    designer = saved_team().designer.client
    approved = designer.get("{route}/approvals").text_at("items.0.fingerprint")
    for revision in 1..=2 {
      (shown, shown_rules) = (designer.get(route), designer.get(rules))
      expect shown.json_at("overlap") == "[]" and shown_rules.json_at("overlap_lengths") == "[]"
      expect shown.text_at("report.fingerprint") == approved
        and shown.json_at("is_approved") == "true"

      same = a_to_b("", revision: revision).replace("\{", `{"overlap":[],`)
      expect designer.put(route, same).status() == 200
      expect designer.put(rules, shown_rules.body).status() == 200
    }
  })
}

test "an approval that was dated as withdrawn before it was given stays so, and holds nothing up" {
  backward: Sql = """
    update approval set withdrawn_at = approved_at - interval '2 seconds', withdrawn_by = 3,
      withdrawn_because = 'revoked'
    """
  with_upgraded_server(steps_before_overlaps, [rows_before_overlaps, backward], () => {
    team = saved_team()
    (station, checker) = ("/projects/1/stations/1", team.checker.client)
    route = "{station}/routes/1"
    saved = checker.get("{route}/approvals").json_at("items.0")
    dated = json.decode<Dated>(saved)
    expect dated.withdrawn_at == dated.approved_at - 2s
    expect checker.get("{station}/approvals").json_at("items") == "[{saved}]"

    expect team.approve(team.read(route)).status() == 201
    expect team.revoke(route) == 204
    for list in [route, station] {
      expect checker.get("{list}/approvals").json_at("items.1") == saved
    }
  })
}

test "an approval that was saved with an invisible waiver stands, and can be read and revoked" {
  with_server(() => {
    yard = add_yard(add_team())
    (route, checker) = (yard.to_yard.url, yard.team.checker)
    with db.Pool = db.new_pool(), db.Db = test_db.of_scene() {
      _ = db.execute("""
        insert into approval (project_id, station_id, route_id, route_name, checker_id, fingerprint, waiver)
        values (1, 1, 3, 'A to Yard', {checker.id}, {yard.to_yard.fingerprint}, chr(8203))
        """)
    }

    expect yard.team.is_approved(route)
    for listed in [yard.approvals(), checker.client.get("{route}/approvals")] {
      expect listed.text_at("items.0.waiver") == "\u{200B}"
    }

    expect yard.team.revoke(yard.to_yard.url) == 204
    expect yard.approvals().text_at("items.0.waiver") == "\u{200B}"
  })
}
