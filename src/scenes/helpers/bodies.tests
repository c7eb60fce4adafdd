// Writes the bodies of requests, and reads those of replies.
import json { Json }
import server/scenarios { Reply, TestClient }
import /src/rail/layout { Plan }
import /src/rail/path { Route, Speed }
import /src/rail/rules { Rules }
import /src/rail/samples { route_of }

// A method, a path and a body.
pub type Probe = (Text, Text, Text)

pub fn rules_body(rules: Rules, revision: Int) -> Text {
  json.object()
    .put("protecting_kinds", rules.protecting_kinds)
    .put("min_signal_distance_m", rules.min_signal_distance_m)
    .put("max_signal_speed_kmh", rules.max_signal_speed_kmh)
    .put("overlap_lengths", rules.overlap_lengths)
    .put("revision", revision)
    .finish()
}

// Only an edit has a revision.
pub fn station_body(plan: Plan, name: Str = "Aston", revision: Int? = none) -> Text {
  var body = json.object().put("name", name).put("layout", plan)
  if revision is not none { body = body.put("revision", revision) }
  body.finish()
}

// A route is named by its start and its tracks, as in "A N2 N3", unless it's given a name. An empty
// overlap is left out, and only an edit has a revision.
pub fn route_body(route: Route, name: Str? = none, revision: Int? = none) -> Text {
  var body = json.object()
    .put("name", name else "{route.start} {route.tracks.join(" ")}")
    .put("start", route.start)
    .put("tracks", route.tracks)
    .put("speed_kmh", route.speed_kmh)
  if not route.overlap.is_empty() { body = body.put("overlap", route.overlap) }
  if revision is not none { body = body.put("revision", revision) }
  body.finish()
}

// The body of the route "A to B", in the passing loop or the yard.
pub fn a_to_b(overlap: Str, speed_kmh: Speed = 120, revision: Int? = none) -> Text {
  route_body(route_of("A T2 T3 + {overlap}", speed_kmh), "A to B", revision)
}

// A route as a checker read it, and what they send of it.
pub data Seen { route_id: Int, fingerprint: Text, route_name: Text? = none, url: Text = "" }
pub Seen is Json { skip url }

pub fn Seen.named(self, route_name: Str) -> Seen { Seen { ..copy self, route_name } }

pub fn approval_body(seen: Seen, waiver: Str? = none) -> Text {
  json.object()
    .put("fingerprint", seen.fingerprint)
    .put("route_name", seen.route_name)
    .put("waiver", waiver)
    .finish()
}

pub fn batch_body(entries: [Seen]) -> Text { json.object().put("routes", entries).finish() }

// Each call that there is about one route.
pub fn route_probes(route: Str, approval: Str) -> List<Probe> {
  [
    ("GET", route, ""),
    ("GET", "{route}/approvals", ""),
    ("PUT", route, route_body(route_of("A N2 N3"), revision: 1)),
    ("POST", "{route}/approval", approval),
    ("DELETE", "{route}/approval", ""),
    ("DELETE", route, ""),
  ]
}

// Returns the ids of the routes that were approved, and then of those skipped, as in "2, 1; 3
// stale".
pub fn outcome_of(reply: Reply) -> Text {
  expect reply.status() == 200
  approved =
    List.filled_by(reply.int_at("approved.size"), at => { reply.json_at("approved.{at}.route_id") })

  skipped = List.filled_by(reply.int_at("skipped.size"), at => {
    "{reply.int_at("skipped.{at}.route_id")} {reply.text_at("skipped.{at}.code")}"
  })

  "{approved.join(", ")}; {skipped.join(", ")}"
}

// Returns each approval in a reply, as its route's id and its own.
pub fn approvals_in(reply: Reply, list: Str, id: Str) -> List<(Int, Int)> {
  List.filled_by(reply.int_at("{list}.size"), at => {
    (reply.int_at("{list}.{at}.route_id"), reply.int_at("{list}.{at}.{id}"))
  })
}

// An approval in a list, with just its dates.
pub data Dated is Json { route_id: Int, approved_at: Moment, withdrawn_at: Moment? }

// Reads a list from its first page to its last.
pub fn pages_of(client: TestClient, list: Str, limit: Int) -> List<Reply> {
  var pages = List<Reply>(), after = ""
  loop {
    page = client.get("{list}?limit={limit}&after={after}")
    pages.push(page)
    after = json.parse(page.body).at("next").opt_text() else return pages
  }
}
