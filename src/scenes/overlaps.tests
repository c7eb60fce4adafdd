// A route's overlap is entered, searched and compared as a part of the route. When one needs a
// waiver is in waivers.tests, and when it costs an approval is in withdrawals.tests.
import /src/main { with_server }
import /src/rail/samples { crossover, passing_loop, route_of }
import ./helpers/bodies { a_to_b, route_body }
import ./helpers/teams { add_team }

with main

// ## Entering one

test "an empty overlap is the same as none" {
  with_server(() => {
    team = add_team()
    ((station, route), designer) = (team.add_passing_loop(), team.designer.client)
    (new, edited) = (route_body(route_of("A T2 T3", 120)), a_to_b("", revision: 1))
    expect designer.post("{station}/routes", new.replace("\{", `{"overlap":[],`)).status() == 201
    expect designer.put(route, edited.replace("\{", `{"overlap":[],`)).status() == 200

    left_out = designer.get(team.add_route(station, "A T2 T3", 120, "Left out"))
    for shown in [designer.get(route), designer.get("{station}/routes/2")] {
      expect shown.json_at("overlap") == "[]"
      expect shown.json_at("report") == left_out.json_at("report")
    }
  })
}

test "an overlap with a flaw is refused, and the reply names it" {
  with_server(() => {
    team = add_team()
    ((station, route), designer) = (team.add_passing_loop(), team.designer.client)
    for (words, flaw) in [
      ("A T2 T3 + T4", "the overlap ends at W2, which is a switch"),
      ("A T2 T3 + T5", "a train that comes in at B.approach can't go on to T5"),
      ("A T2 T3 + T4 T9", "a train that comes in at W2.left can't go on to T9"),
      (
        "C T9 T5 T6 + T1",
        "the route ends at East.end, which is no signal, so it can't have an overlap",
      ),
      ("A T2 T3 + {"T4 ".repeat(101)}", "a route and its overlap have at most 100 tracks"),
    ] {
      for refused in [
        designer.post("{station}/routes", route_body(route_of(words), name: "New")),
        team.set_route(route, words, name: "New", revision: 1),
      ] {
        expect refused.status() == 422 and refused.text_at("error") == flaw
      }
    }

    expect designer.put(route, a_to_b("T4 T5 T6", revision: 1)).status() == 200
    expect designer.get(route).json_at("overlap") == `["T4","T5","T6"]`
    expect team.overlap_of(station, route) == "700 of 200"
  })
}

test "a layout edit that gives an overlap a flaw breaks its route" {
  with_server(() => {
    team = add_team()
    ((station, route), checker) = (team.add_passing_loop(), team.checker.client)
    expect team.approve(team.read(route)).status() == 201
    expect team.set_layout(station, passing_loop.replace("T5", "T50")).status() == 200
    expect checker.get("{route}/approvals").text_at("items.0.withdrawn_because") == "layout_edit"
    expect checker.get(route).text_at("flaw")
      == "a train that comes in at W2.left can't go on to T5"
    expect checker.get("{station}/conflicts").json_at("broken_route_ids") == "[1]"
    expect checker.get("{station}/routes").json_at("items.0.is_overlap_short") == "null"
  })
}

// ## Its report

test "an overlap's switch is set, and its side is protected" {
  with_server(() => {
    team = add_team()
    (station, route) = team.add_passing_loop()
    shown = team.checker.client.get(route)
    expect shown.json_at("overlap") == `["T4","T5"]`
    expect team.checker.client.get("{station}/routes").json_at("items.0.overlap") == `["T4","T5"]`
    expect shown.json_at("report.switches")
      == `{"W1":{"position":"left","purpose":"running"},"W2":{"position":"left","purpose":"overlap"}}`
    expect shown.int_at("report.approaches.size") == 2
    expect shown.json_at("report.approaches.0")
      == `{"side":"W1.right","is_in_overlap":false,"is_open":false,"ends":[{"at":"D.beyond","finding":"stops","distance_m":60}]}`
    expect shown.json_at("report.approaches.1")
      == `{"side":"W2.right","is_in_overlap":true,"is_open":false,"ends":[{"at":"C.beyond","finding":"stops","distance_m":70}]}`
    expect shown.json_at("report.signals_at_stop") == `["D","C"]`
    expect team.overlap_of(station, route) == "200 of 200"
    expect team.approve(team.read(route)).status() == 201
  })
}

test "a route with no overlap is short of whatever its speed requires" {
  with_server(() => {
    team = add_team()
    (station, route) = team.add_passing_loop()
    for at, (speed_kmh, measured, status) in [
      (61, "0 of 200, short", 409),
      (60, "0 of 100, short", 409),
      (41, "0 of 100, short", 409),
      (40, "0 of 0", 201),
    ] {
      expect team.designer.client.put(route, a_to_b("", speed_kmh, at + 1)).status() == 200
      expect team.overlap_of(station, route) == measured
      expect team.checker.client.get(route).json_at("report.switches")
        == `{"W1":{"position":"left","purpose":"running"}}`
      expect team.approve(team.read(route)).status() == status
    }
  })
}

test "a way that comes to the overlap rejoins the route" {
  with_server(() => {
    team = add_team()
    (_, route) = team.add_passing_loop("{passing_loop}, T7 W1.right D.beyond 30")
    shown = team.checker.client.get(route)
    expect shown.json_at("report.searched.0")
      == `{"track":"T7","to":"D.beyond","distance_m":30,"finding":"too_close"}`
    expect shown.json_at("report.approaches.0")
      == `{"side":"W1.right","is_in_overlap":false,"is_open":true,"ends":[{"at":"W2.right","finding":"rejoins_route","distance_m":600}]}`
    expect shown.json_at("report.approaches.1")
      == `{"side":"W2.right","is_in_overlap":true,"is_open":false,"ends":[{"at":"C.beyond","finding":"stops","distance_m":70}]}`

    expect team.designer.client.put(route, a_to_b("", revision: 1)).status() == 200
    expect team.checker.client.get(route).json_at("report.approaches")
      == `[{"side":"W1.right","is_in_overlap":false,"is_open":false,"ends":[{"at":"W2.right","finding":"diverts","distance_m":600}]}]`
  })
}

test "a switch that a route and its overlap need both ways protects neither" {
  yard = """
    West boundary, East boundary, Yard boundary, A main_signal, B main_signal, J joint,
    W1 powered_switch, W2 powered_switch, W3 powered_switch,
    T1 West.end A.approach 500, T2 A.beyond W1.toe 50, T3 W1.left B.approach 600,
    T4 B.beyond W2.left 80, T5 W2.toe J.a 120, T6 J.b East.end 500,
    T7 W1.right W3.left 300, T8 W3.toe Yard.end 100, T9 W3.right W2.right 200
    """
  with_server(() => {
    team = add_team()
    ((station, route), checker) = (team.add_passing_loop(yard), team.checker.client)
    shown = checker.get(route)
    for at in 0..2 {
      expect shown.text_at("report.searched.{at}.finding") == "needed_both_ways"
      expect shown.json_at("report.approaches.{at}.is_open") == "true"
      expect shown.json_at("report.approaches.{at}.ends")
        == `[{"at":"Yard.end","finding":"boundary","distance_m":300}]`
    }

    expect not shown.json_at("report.switches").contains("W3")
    expect checker.get("{station}/routes").json_at("items.0.open_approaches")
      == `["W1.right","W2.right"]`

    expect team.designer.client.put(route, a_to_b("", revision: 1)).status() == 200
    without = checker.get(route)
    expect without.json_at("report.switches.W3") == `{"position":"right","purpose":"protection"}`
    expect without.json_at("report.approaches")
      == `[{"side":"W1.right","is_in_overlap":false,"is_open":false,"ends":[{"at":"W3.left","finding":"diverts","distance_m":300}]}]`
  })
}

// ## Its conflicts

test "an overlap's settings conflict like any others" {
  with_server(() => {
    team = add_team()
    ((station, route), checker) = (team.add_passing_loop(), team.checker.client)
    for words in ["C T9 T5 T6", "B T4 T5 T6"] { _ = team.add_route(station, words) }
    expect checker.get("{station}/routes/2").int_at("report.required_overlap_m") == 0
    listed = checker.get("{station}/conflicts")
    expect listed.json_at("items.0")
      == `{"first_route_id":1,"second_route_id":2,"switches":[{"switch":"W2","first":{"position":"left","purpose":"overlap"},"second":{"position":"right","purpose":"running"}}]}`
    expect listed.int_at("items.size") == 2 and listed.int_at("items.1.first_route_id") == 2

    expect team.designer.client.put(route, a_to_b("", revision: 1)).status() == 200
    expect checker.get("{station}/conflicts").json_at("items") == "[{listed.json_at("items.1")}]"
  })
}

test "an overlap conflicts even with a route that starts at its route's end signal" {
  with_server(() => {
    team = add_team()
    station = team.add_station(
      "{crossover}, NW main_signal, N1 NW.beyond A.approach 9, N0 NW.approach E.end 9, E boundary"
    )
    for words in ["NW N1 + N2 N3", "A N2 X S3"] { _ = team.add_route(station, words) }
    listed = team.checker.client.get("{station}/conflicts")
    expect listed.text_at("items.0.switches.0.first.purpose") == "overlap"
    expect listed.text_at("items.0.switches.1.first.purpose") == "protection"
  })
}
