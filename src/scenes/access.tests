// Nobody outside a project sees or changes its designs.
import server/access_test { Customer }
import server/scenarios { TestClient, anonymous }
import /src/main { with_server }
import /src/rail/samples { crossover, plan_of, route_of, stricter_rules, usual_rules }
import ./helpers/bodies {
  Probe, Seen, approval_body, batch_body, route_body, route_probes, rules_body, station_body,
}
import ./helpers/teams { add_person, add_team, admin }

with main

fn set_up_project(name: Str) -> Customer {
  team = add_team(name)
  (designer, checker) = (team.designer.client, team.checker.client)
  _ = team.add_station(name: "{name} East")
  station = team.add_station(name: "{name} West")
  _ = designer.put(station, designer.get(station).body)
  routes = ["A N2 N3", "C S2 S3", "A N2 X S3"].map(words => team.add_route(station, words))
  _ = team.set_route(routes[0], "A N2 N3", name: "{name} main", revision: 1)
  _ = team.approve(team.read(routes[0]), "{name} agreed")
  _ = team.revoke(routes[0])
  _ = team.approve(team.read(routes[0]).named("{name} main"), "{name} agreed again")
  _ = checker.post("{station}/approvals", batch_body(routes[1..].map(route => team.read(route))))
  for list in [
    "{team.project}/stations",
    "{station}/routes",
    "{station}/conflicts",
    "{station}/approvals",
    "{routes[0]}/approvals",
  ] {
    _ = checker.get("{list}?after={checker.get("{list}?limit=1").text_at("next")}")
  }

  Customer {
    people: [designer, checker],
    refused: [
      (
        checker,
        "POST PUT DELETE /projects/:project/* except /projects/:project/stations/:station/routes/:route/approval /projects/:project/stations/:station/approvals",
      ),
      (designer, "POST /projects/:project/stations/:station/approvals"),
      (designer, "POST DELETE /projects/:project/stations/:station/routes/:route/approval"),
    ],
    staff: [admin()],
    staff_only: ["/accounts/*", "POST /projects", "/projects/:project/members/*"],
  }
}

fn station_probes(station: Str) -> List<Probe> {
  [
    ("GET", station, ""),
    ("GET", "{station}/routes", ""),
    ("GET", "{station}/conflicts", ""),
    ("GET", "{station}/approvals", ""),
    ("PUT", station, station_body(plan_of(crossover), revision: 1)),
    ("POST", "{station}/routes", route_body(route_of("A N2 N3"))),
  ]
}

fn replies_to(clients: [TestClient], probes: [Probe]) -> List<Text> {
  clients.flat_map(client => probes.map(((method, path, body)) => {
    reply = client.call(method, path, body)
    "{client.name} {method} {path}: {reply.status()} {reply.body}"
  }))
}

// This finds each route by itself, and fails if one project's people can reach another's data.
test "each route keeps projects apart" {
  set_time_limit(5m)
  access_test.run(with_server, set_up_project)
}

// `two_worlds` would make up the requests, but takes many minutes on paths with three ids.
test "nothing that outsiders are sent depends on a project's designs, or on whether it has any" {
  with_server(() => {
    (north, south, leaver) = (add_team("north"), add_team("south"), add_person("leaver"))
    expect north.join(leaver, "designer") == 204
    expect north.remove(leaver) == 204
    own_route = south.add_route(south.add_station(), "A N2 N3")
    seen = south.read(own_route)  // This fits the same route in the north, too.

    // The north's station and route will both have the id 2. They're asked for under either
    // project.
    var probes = station_probes("/projects/1/stations/2") + station_probes("/projects/2/stations/2")
    for station in ["1/stations/2", "2/stations/2", "2/stations/1"] {
      probes.append(route_probes("/projects/{station}/routes/2", approval_body(seen)))
    }

    batch = batch_body([Seen { ..copy seen, route_id: 2 }])
    for station in ["1/stations/2", "2/stations/2", "2/stations/1"] {
      probes.push(("POST", "/projects/{station}/approvals", batch))
    }

    probes.push(("POST", "/projects/1/stations", station_body(plan_of(crossover))))
    probes.push(("PUT", "/projects/1/rules", rules_body(usual_rules(), 1)))
    for url in [
      "/projects",
      "/projects/1/rules",
      "/projects/1/stations",
      "/projects/2/rules",
      "/projects/2/stations",
      "/projects/2/stations/1/routes",
      "/projects/2/stations/1/conflicts",
      "/projects/2/stations/1/approvals",
      own_route,
      "{own_route}/approvals",
    ] {
      probes.push(("GET", url, ""))
    }

    outsiders = [south.designer.client, south.checker.client, leaver.client, admin(), anonymous()]
    before = replies_to(outsiders, probes)

    station = north.add_station()
    route = north.add_route(station, "A N2 N3")
    expect route == "/projects/1/stations/2/routes/2"
    expect replies_to(outsiders, probes) == before

    _ = north.add_route(station, "A N2 X S3")
    expect north.approve(north.read(route)).status() == 201
    expect replies_to(outsiders, probes) == before
    expect north.is_approved(route)

    expect north.set_layout(station, "{crossover}, B distant_signal").status() == 200
    expect north.set_rules(stricter_rules()).status() == 200
    expect replies_to(outsiders, probes) == before
  })
}
