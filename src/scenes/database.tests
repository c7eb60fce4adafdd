// The database's own rules refuse what the handlers should never ask of it. Its rule about a
// checker who has left is in removals.tests.
import sql
import server/db
import server/test_db
import /src/main { with_server }
import ./helpers/tables { approve_in_sql }
import ./helpers/teams { add_team }

with main

type AlsoSet {}

fn withdraw_in_sql(also: sql.Fragment<AlsoSet>) -> Int {
  db.execute("""
    update approval
    set withdrawn_at = now(), withdrawn_by = checker_id, withdrawn_because = 'revoked', {also}
    """)
}

test "the database itself keeps checkers independent, and a withdrawal final" {
  with_server(() => {
    team = add_team()
    route = team.add_route(team.add_station(), "A N2 N3")
    expect team.approve(team.read(route)).status() == 201
    expect team.revoke(route) == 204
    with db.Pool = db.new_pool(), db.Db = test_db.of_scene() {
      expect db.execute("update member set duty = 'checker'") fails _
      expect db.execute("delete from member where duty = 'designer'") fails _
      expect db.execute("""
        update approval set withdrawn_at = null, withdrawn_by = null, withdrawn_because = null
        """) fails _
      expect db.execute("delete from approval") fails _
      expect approve_in_sql(team.designer) fails _
      expect approve_in_sql(team.checker, route_name: "Another") fails _
      expect approve_in_sql(team.checker) == 1
      expect db.execute("delete from route") fails _
      expect team.designer.client.delete(route).status() == 204
      expect approve_in_sql(team.checker) fails _
    }
  })
}

test "the database itself keeps an approved route, its rules and its record as they were" {
  with_server(() => {
    team = add_team()
    route = team.add_route(team.add_station(), "A N2 N3")
    _ = team.add_station()
    expect team.approve(team.read(route)).status() == 201
    with db.Pool = db.new_pool(), db.Db = test_db.of_scene() {
      changes: List<sql.Statement> = [
        "update route set speed_kmh = 81",
        "update route set start = 'B'",
        "update route set tracks = array['N2']",
        "update route set overlap = array['N4']",
        "update route set station_id = 2",
        "update project set rules = jsonb_set(rules, array['min_signal_distance_m'], '51')",
      ]

      for change in changes { expect db.execute(change) fails _ }
      expect db.execute("update route set name = 'A to B'") == 1
      expect withdraw_in_sql("fingerprint = ''") fails _
      expect withdraw_in_sql("waiver = 'Agreed.'") fails _
      expect withdraw_in_sql("approved_at = approved_at - interval '1 day'") fails _
      expect withdraw_in_sql("route_name = 'A to B'") fails _
      expect withdraw_in_sql("station_id = 2") fails _
      expect withdraw_in_sql("route_id = 2") fails _
      expect withdraw_in_sql("id = 2") fails _
      expect withdraw_in_sql("touched = null") == 1
      for change in changes { expect db.execute(change) == 1 }
    }
  })
}
