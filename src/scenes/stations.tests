// Designers enter stations, and edit their layouts.
import json
import tasks
import /src/main { with_server }
import /src/rail/samples { crossover, plan_of, trapped_yard }
import ./helpers/teams { add_team }
import ./helpers/yards { add_yard }

with main

test "a station reads back as it was entered, and only a designer edits it" {
  with_server(() => {
    team = add_team()
    station = team.add_station()
    shown = team.checker.client.get(station)
    expect shown.json_at("layout") == json.encode(plan_of(crossover))
    expect team.checker.client.put(station, shown.body).status() == 403
    expect team.designer.client.put(station, shown.body).int_at("revision") == 2
    expect team.checker.client.get("{team.project}/stations").json_at("items")
      == `[{"id":1,"name":"Aston","revision":2}]`
  })
}

test "a layout with a flaw is refused, and the reply names it" {
  with_server(() => {
    team = add_team()
    station = team.add_station()
    refused = team.set_layout(station, "{crossover}, J joint")
    expect refused.status() == 422 and refused.text_at("error") == "J.a has no track"
    expect team.checker.client.get(station).int_at("revision") == 1
  })
}

test "an edit from an old revision is stale, even if it has a flaw" {
  with_server(() => {
    yard = add_yard(add_team())
    expect yard.lengthen_t4().int_at("revision") == 2
    without_t7 = trapped_yard.replace(", T7 B.beyond East.end 400", "")

    stale = yard.team.set_layout(yard.station, without_t7, revision: 1)
    expect stale.status() == 409 and stale.text_at("code") == "stale"
    flawed = yard.team.set_layout(yard.station, without_t7, revision: 2)
    expect flawed.status() == 422 and flawed.text_at("code") == "flawed"
    expect flawed.text_at("error") == "East.end has no track"
  })
}

test "of two edits from the same revision, only one is saved" {
  with_server(() => {
    team = add_team()
    station = team.add_station()
    statuses = tasks.map_index(
      2,
      i => team.set_layout(station, "{crossover}, X W1.right W2.right {i}", revision: 1).status(),
    )
    expect statuses.sorted() == [200, 409]
    expect statuses.find(200) == team.checker.client.get(station).int_at("layout.tracks.X.length_m")
  })
}
