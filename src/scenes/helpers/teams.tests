// A project's people, and the calls that they make. A station or a route is known by its path.
import json
import server/scenarios { Reply, TestClient, as_user }
import /src/main { admin_token }
import /src/rail/path { Route, Speed }
import /src/rail/rules { Rules }
import /src/rail/samples { crossover, overlap_rules, passing_loop, plan_of, route_of, usual_rules }
import ./bodies { Seen, approval_body, route_body, rules_body, station_body }

// ## What staff do

pub fn with_token(name: Str, token: Str) -> TestClient {
  as_user(name).with_header("authorization", "Bearer {token}")
}

pub fn admin() -> TestClient { with_token("admin", admin_token) }

pub data Person { id: Int, client: TestClient }

pub fn signed_in(id: Int, name: Str) -> Person {
  Person { id, client: with_token(name, admin().post("/accounts/{id}/token", "").text_at("token")) }
}

pub fn add_person(name: Str) -> Person {
  body = json.object().put("name", name).put("role", "member").finish()
  signed_in(admin().post("/accounts", body).int_at("id"), name)
}

// `project` is the project's path.
pub data Team { project: Text, designer: Person, checker: Person }

pub fn add_team(name: Str = "north") -> Team {
  id = admin().post("/projects", json.object().put("name", name).finish()).int_at("id")
  team = Team {
    project: "/projects/{id}",
    designer: add_person("{name}'s designer"),
    checker: add_person("{name}'s checker"),
  }

  expect team.join(team.designer, "designer") == 204
  expect team.join(team.checker, "checker") == 204
  team
}

pub fn Team.join(self, person: Person, duty: Str) -> Int {
  admin().put("{@project}/members/{person.id}", json.object().put("duty", duty).finish()).status()
}

pub fn Team.remove(self, person: Person) -> Int {
  admin().delete("{@project}/members/{person.id}").status()
}

// ## What its designer does

// The edit begins from the current revision.
pub fn Team.set_rules(self, rules: Rules) -> Reply {
  url = "{@project}/rules"
  @designer.client.put(url, rules_body(rules, @designer.client.get(url).int_at("revision")))
}

// Sets the project's rules, and returns the path of a new station.
pub fn Team.add_station(
  self,
  entries: Str = crossover,
  rules: Rules = usual_rules(),
  name: Str = "Aston",
) -> Text {
  expect @set_rules(rules).status() == 200
  added = @designer.client.post("{@project}/stations", station_body(plan_of(entries), name))
  "{@project}/stations/{added.int_at("id")}"
}

// The edit begins from the current revision, unless it's given another.
pub fn Team.set_layout(self, station: Str, entries: Str, revision: Int? = none) -> Reply {
  began_from = revision else @designer.client.get(station).int_at("revision")
  @designer.client.put(station, station_body(plan_of(entries), revision: began_from))
}

// Returns the new route's path. `words` are what `route_of` reads.
pub fn Team.add_route(
  self,
  station: Str,
  words: Str,
  speed_kmh: Speed = 80,
  name: Str? = none,
) -> Text {
  added = @designer.client.post("{station}/routes", route_body(route_of(words, speed_kmh), name))
  "{station}/routes/{added.int_at("id")}"
}

pub fn Team.set_route(
  self,
  route: Str,
  words: Str,
  speed_kmh: Speed = 80,
  name: Str? = none,
  revision: Int? = none,
) -> Reply {
  @designer.client.put(route, route_body(route_of(words, speed_kmh), name, revision))
}

pub fn Team.rename(self, route: Str, name: Str) {
  shown = @designer.client.get(route)
  body = route_body(json.decode<Route>(shown.body), name, shown.int_at("revision"))
  expect @designer.client.put(route, body).status() == 200
}

// Returns the paths of a new station, and of its route "A to B".
pub fn Team.add_passing_loop(self, entries: Str = passing_loop) -> (Text, Text) {
  station = @add_station(entries, overlap_rules())
  (station, @add_route(station, "A T2 T3 + T4 T5", 120, "A to B"))
}

// ## What its checker does

pub fn Team.read(self, route: Str) -> Seen {
  shown = @checker.client.get(route)
  Seen {
    route_id: shown.int_at("id"),
    fingerprint: shown.text_at("report.fingerprint"),
    url: route,
  }
}

pub fn Team.approve(self, seen: Seen, waiver: Str? = none) -> Reply {
  @checker.client.post("{seen.url}/approval", approval_body(seen, waiver))
}

pub fn Team.revoke(self, route: Str) -> Int { @checker.client.delete("{route}/approval").status() }

pub fn Team.is_approved(self, route: Str) -> Bool {
  @checker.client.get(route).json_at("is_approved") == "true"
}

// The route has to be the station's first, and the list has to agree with its report.
pub fn Team.overlap_of(self, station: Str, route: Str) -> Text {
  shown = @checker.client.get(route)
  is_short = shown.json_at("report.is_overlap_short")
  expect @checker.client.get("{station}/routes").json_at("items.0.is_overlap_short") == is_short
  lengths = "{shown.int_at("report.overlap_m")} of {shown.int_at("report.required_overlap_m")}"
  if json.decode<Bool>(is_short) { "{lengths}, short" } else { lengths }
}
