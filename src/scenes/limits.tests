// The limits on a project's stations, a name and a page. test/largest.py has those on a layout and
// its routes.
import /src/main { with_server }
import /src/rail/layout { Plan }
import /src/rail/samples { plan_of, route_of, trapped_yard }
import ./helpers/bodies { pages_of, route_body, station_body }
import ./helpers/teams { Team, add_team }
import ./helpers/yards { add_yard }

with main

test "a project has at most 1,000 stations, and another project's don't count" {
  set_time_limit(120s)
  with_server(() => {
    (north, south) = (add_team("north"), add_team("south"))
    (url, designer) = ("{north.project}/stations", north.designer.client)
    empty = station_body(Plan { nodes: Map(), tracks: Map() })
    for _ in 0..1_000 { expect designer.post(url, empty).status() == 201 }

    refused = designer.post(url, empty)
    expect refused.status() == 409 and refused.text_at("code") == "over_quota"
    expect pages_of(designer, url, limit: 100).sum(page => page.int_at("items.size")) == 1_000
    expect south.designer.client.post("{south.project}/stations", empty).status() == 201
  })
}

test "a station's or a route's name has 1 to 100 bytes, and no control character" {
  longest = "é".repeat(50)
  with_server(() => {
    yard = add_yard(add_team())
    Team { project, designer, .. } = yard.team
    for (name, status) in [(longest, 201), (longest + "x", 400), ("", 400), ("a\tb", 400)] {
      station = station_body(plan_of(trapped_yard), name)
      expect designer.client.post("{project}/stations", station).status() == status
      route = route_body(route_of("B T7"), name)
      expect designer.client.post("{yard.station}/routes", route).status() == status
    }
  })
}

test "a page's limit is from 1 to 100" {
  with_server(() => {
    yard = add_yard(add_team())
    for list in [
      "{yard.team.project}/stations",
      "{yard.station}/routes",
      "{yard.station}/conflicts",
      "{yard.station}/approvals",
      "{yard.to_b.url}/approvals",
    ] {
      for (limit, status) in [(0, 400), (1, 200), (100, 200), (101, 400)] {
        expect yard.team.checker.client.get("{list}?limit={limit}").status() == status
      }
    }
  })
}
