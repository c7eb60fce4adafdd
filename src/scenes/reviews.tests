// What checkers read: a route's report, a station's list of routes, and its conflicts.
import /src/main { with_server }
import /src/rail/samples { crossover, headshunt }
import ./helpers/teams { add_team }

with main

test "a checker gets a route's settings, and where each approach ends" {
  with_server(() => {
    team = add_team()
    shown = team.checker.client.get(team.add_route(team.add_station(), "A N2 X S3"))
    expect shown.text_at("name") == "A N2 X S3" and shown.json_at("flaw") == "null"
    expect shown.json_at("report.switches.W2") == `{"position":"right","purpose":"running"}`
    expect shown.json_at("report.signals_at_stop") == `["C"]`
    expect shown.json_at("report.approaches.0")
      == `{"side":"W1.left","is_in_overlap":false,"is_open":true,"ends":[{"at":"NE.end","finding":"boundary","distance_m":800}]}`
    expect shown.json_at("report.approaches.1.ends.0.at") == `"C.beyond"`
    expect shown.json_at("report.searched.0")
      == `{"track":"N3","to":"B.approach","distance_m":300,"finding":"faces_away"}`
  })
}

test "past a toe, a fork still leads to a headshunt, and a signal still stops" {
  forked = """
    {headshunt}, W3 powered_switch, B main_signal, North boundary,
    T6 W2.toe W3.toe 30, T7 W3.left Stop.end 50, T8 W3.right B.beyond 60, T9 B.approach North.end 100
    """
  with_server(() => {
    team = add_team()
    shown = team.checker.client.get(team.add_route(team.add_station(forked), "A T2 T3", 120))
    expect shown.json_at("report.approaches.0.is_open") == "true"
    expect shown.json_at("report.approaches.0.ends")
      == `[{"at":"Stop.end","finding":"headshunt","distance_m":120},{"at":"B.beyond","finding":"stops","distance_m":130}]`
    expect shown.json_at("report.signals_at_stop") == `["B"]`
  })
}

test "a station's list has each route's open approaches, or what broke it" {
  with_server(() => {
    team = add_team()
    station = team.add_station()
    for words in ["A N2 X S3", "C S2 S3", "A N2 N3"] { _ = team.add_route(station, words) }
    expect team.set_layout(station, "{crossover}, B distant_signal").status() == 200

    first = team.checker.client.get("{station}/routes?limit=2")
    expect first.json_at("items.0.open_approaches") == `["W1.left"]`
    expect first.json_at("items.1.open_approaches") == "[]"
    rest = team.checker.client.get("{station}/routes?after={first.text_at("next")}")
    expect rest.text_at("items.0.flaw").starts_with("the route ends at B.approach")
    expect rest.json_at("items.0.open_approaches") == "null"
  })
}

test "a checker pages through the conflicts, and is told which routes couldn't be compared" {
  with_server(() => {
    team = add_team()
    (station, checker) = (team.add_station(), team.checker.client)
    for words in ["A N2 N3", "C S2 S3", "A N2 X S3"] { _ = team.add_route(station, words) }
    expect checker.get("{station}/conflicts").int_at("items.size") == 2
    expect checker.get("{station}/conflicts?after=x").status() == 400

    first = checker.get("{station}/conflicts?limit=1")
    expect first.int_at("items.size") == 1 and first.int_at("items.0.first_route_id") == 1
    rest = checker.get("{station}/conflicts?limit=1&after={first.text_at("next")}")
    expect rest.int_at("items.0.first_route_id") == 2
      and rest.int_at("items.0.second_route_id") == 3
    expect rest.text_at("items.0.switches.1.switch") == "W1" and not rest.contains("next")
    expect rest.json_at("items.0.switches.1.first") == `{"position":"left","purpose":"protection"}`

    expect team.set_layout(station, "{crossover}, B distant_signal").status() == 200
    broken = checker.get("{station}/conflicts")
    expect broken.int_at("items.size") == 1 and broken.json_at("broken_route_ids") == "[1]"
  })
}
