// Draws a history of edits and approvals, runs it on the real server, and compares each reply with
// a model. The model has no notion of touching. An approval simply stands for as long as its
// route's design, by the slow search, is still the one that the checker read.
import json { Json }
import random { Rng }
import server/scenarios { kill, start }
import /src/main { with_server }
import /src/names { Name }
import /src/rail/layout { Layout, Plan }
import /src/rail/model { Design, design_of }
import /src/rail/path { Route }
import /src/rail/report { Report }
import /src/rail/rules { Rules }
import /src/rail/samples { usual_rules }
import /src/rail/worlds { edited, random_overlap_lengths, random_paths, world_of }
import ./helpers/bodies {
  Seen, batch_body, outcome_of, pages_of, route_body, rules_body, station_body,
}
import ./helpers/teams { Team, add_team }

with main

// `plans` has every revision of the layout, and `given` every approval, oldest first.
type Station { url: Text, plans: List<Plan>, given: List<Given> = [] }

fn Station.plan(self) -> read Plan { @plans[@plans.size - 1] }

// `seen` has the route's name only if the checker is to send that.
data Reading { seen: Seen, design: Design }

// `causes` says why each earlier approval was withdrawn, oldest first.
type Entered {
  id: Int,
  station: Int,
  name: Text,
  route: Route,
  revision: Int = 1,
  last_read: Reading? = none,
  approved: Design? = none,
  causes: List<Text> = [],
}

fn Entered.withdraw(edit self, cause: Str) {
  @approved = none
  @causes.push(cause)
}

// What an approval has to go on showing, whatever becomes of its route.
data Given is Json { route_id: Int, route_name: Text, fingerprint: Text, waiver: Text? }

type History {
  rng: Rng,
  team: Team,
  rules: Rules,
  rules_revision: Int = 1,
  stations: List<Station> = [],
  routes: List<Entered> = [],
  deleted: List<Entered> = [],
}

fn History.url(self, entered: Entered) -> Text {
  "{@stations[entered.station].url}/routes/{entered.id}"
}

fn History.design(self, entered: Entered) -> Design? {
  design_of(@stations[entered.station].plan(), @rules, entered.route)
}

// Returns the ids of the routes whose designs are no longer the approved ones.
fn History.withdraw_changed(edit self, cause: Str) -> List<Int> {
  var ids = List<Int>()
  for at in 0..@routes.size {
    if @routes[at].approved is none or @routes[at].approved == @design(@routes[at]) { continue }
    @routes[at].withdraw(cause)
    ids.push(@routes[at].id)
  }

  ids
}

// ## What designers do

// Two stations begin with the same layout, so that a slip between them would show.
fn History.begin(seed: u64) -> History {
  var rng = random.new(seed), world = world_of(seed)
  while world.paths.size < 4 { world = world_of(u64(rng.below(1 << 40))) }

  var history = History { rng, team: add_team(), rules: world.rules }
  history.set_rules(world.rules)
  for station in 0..2 {
    url = "{history.team.project}/stations"
    id = history.team.designer.client.post(url, station_body(world.station.plan)).int_at("id")
    history.stations.push(Station { url: "{url}/{id}", plans: [world.station.plan] })
    for _ in 0..3 { history.add_route(station) }
  }

  history
}

// The order of the kinds and of the lengths means nothing, so they're sent in any.
fn History.set_rules(edit self, rules: Rules) {
  var kinds = rules.protecting_kinds.keys()
  @rng.shuffle(edit kinds)
  overlap_lengths = @rng.sample(rules.overlap_lengths, rules.overlap_lengths.size)
  shuffled = Rules { ..copy rules, protecting_kinds: Set.of(kinds), overlap_lengths }
  body = rules_body(shuffled, @rules_revision)
  @rules_revision += 1
  expect @team.designer.client.put("{@team.project}/rules", body).int_at("revision")
    == @rules_revision
  @rules = rules
  _ = @withdraw_changed("rules_edit")
}

fn History.edit_rules(edit self) {
  var rules = copy @rules
  match @rng.below(5) {
    0 => rules.protecting_kinds = usual_rules().protecting_kinds
    1 => rules.min_signal_distance_m = 10 * @rng.below(6)
    2 => rules.max_signal_speed_kmh = 60 + 20 * @rng.below(4)
    3 => rules.overlap_lengths = random_overlap_lengths(edit @rng)
    else => {}
  }

  if @rng.chance(0.75) { return @set_rules(rules) }
  stale = rules_body(rules, @rng.below(@rules_revision))
  expect @team.designer.client.put("{@team.project}/rules", stale).text_at("code") == "stale"
}

// One edit in four goes back to an earlier revision.
fn History.edit_layout(edit self, at: Int) {
  plans = @stations[at].plans
  is_undo = @rng.chance(0.25)
  plan = if is_undo {
    copy plans[@rng.below(plans.size)]
  } else {
    edited(plans[plans.size - 1], edit @rng)
  }

  @set_layout(at, plan)
}

fn History.set_layout(edit self, at: Int, plan: Plan) {
  Station { url, plans, .. } = @stations[at]
  reply = @team.designer.client.put(url, station_body(plan, "A{plans.size}", plans.size))
  @stations[at].plans.push(plan)
  expect reply.json_at("withdrawn_route_ids") == json.encode(@withdraw_changed("layout_edit"))
}

fn History.random_route(edit self, station: Int) -> Route? {
  paths = random_paths(edit @rng, Layout(@stations[station].plan()))
  if paths.is_empty() { none } else { copy paths[@rng.below(paths.size)].route }
}

// This may have a flaw. It's one track longer or shorter than the route's overlap, or else none.
fn History.other_overlap(edit self, entered: Entered) -> List<Name> {
  Route { tracks, overlap, .. } = entered.route
  if not overlap.is_empty() and @rng.chance(0.5) {
    return overlap[..if @rng.chance(0.5) { 0 } else { overlap.size - 1 }]
  }

  station = Layout(@stations[entered.station].plan())
  last = station.plan.tracks.get(overlap.last() else tracks[tracks.size - 1]) else return []
  joined = station.links.filter_map((leg, link) => {
    is_next =
      [last.from.node, last.to.node].has(leg.node) and not (tracks + overlap).has(link.track)
    if is_next { copy link.track } else { none }
  })

  overlap + [copy (@rng.choice(joined) else return [])]
}

fn History.new_name(edit self) -> Text { "route {@rng.below(1 << 40)}" }

fn History.add_route(edit self, station: Int) {
  route = @random_route(station) else return
  name = @new_name()
  body = route_body(route, name)
  id = @team.designer.client.post("{@stations[station].url}/routes", body).int_at("id")
  @routes.push(Entered { id, station, name, route })
}

fn History.edit_route(edit self, at: Int) {
  var changed = copy @routes[at]
  match @rng.below(4) {
    0 => changed.route = Route {
      ..(@random_route(changed.station) else return),
      speed_kmh: changed.route.speed_kmh,
    }
    1 => changed.route.speed_kmh = 60 + 20 * @rng.below(4)
    2 => changed.route.overlap = @other_overlap(changed)
    else => {}
  }

  is_stale = @rng.chance(0.2)
  changed.name = @new_name()
  body = route_body(
    changed.route,
    changed.name,
    if is_stale { changed.revision - 1 } else { changed.revision },
  )
  status = @team.designer.client.put(@url(changed), body).status()
  expect status == if is_stale { 409 } else if @design(changed) is none { 422 } else { 200 }
  changed.revision += 1
  if status == 200 { @routes[at] = changed }
  _ = @withdraw_changed("route_edit")
}

fn History.delete_route(edit self, at: Int) {
  expect @team.designer.client.delete(@url(@routes[at])).status() == 204
  if @routes[at].approved is not none { @routes[at].withdraw("route_deleted") }
  @deleted.push(@routes.remove(at))
}

// ## What checkers do

fn History.read(edit self, at: Int) {
  design = @design(@routes[at]) else return
  var seen = @team.read(@url(@routes[at]))
  if @rng.chance(0.7) { seen.route_name = @routes[at].name }
  @routes[at].last_read = Reading { seen, design }
}

// Returns the code that an approval of this reading is refused with, or else "saved".
fn History.verdict(self, entered: Entered, reading: Reading?, waiver: Str?) -> Text {
  match @design(entered) {
    _ if entered.approved is not none => "approved"
    none => "flawed"
    some(design) if reading?.design != design => "stale"
    some(_) if reading?.seen.route_name is some(name) and name != entered.name => "stale"
    some(design) if waiver is none and not design.open_sides.is_empty() => "needs_waiver"
    some(design) if waiver is none and design.is_short() => "needs_waiver"
    some(_) => "saved"
  }
}

fn History.record_approval(edit self, at: Int, waiver: Str?) {
  entered = @routes[at]
  reading = entered.last_read else panic("only a route that was read is approved")
  @routes[at].approved = reading.design
  @stations[entered.station].given.push(Given {
    route_id: entered.id,
    route_name: reading.seen.route_name else entered.name,
    fingerprint: reading.seen.fingerprint,
    waiver,
  })
}

// The checker approves what they last read, however long ago that was.
fn History.approve(edit self, at: Int) {
  entered = @routes[at]
  reading = entered.last_read else return
  waiver: Str? = if @rng.chance(0.8) { "Agreed." } else { none }
  expected = @verdict(entered, entered.last_read, waiver)
  reply = @team.approve(reading.seen, waiver)
  expect (if reply.status() == 201 { "saved" } else { reply.text_at("code") }) == expected
  if expected == "saved" { @record_approval(at, waiver) }
}

// The checker sends routes in any order, with some that are deleted or are the other station's.
fn History.approve_many(edit self, station: Int) {
  for at in 0..@routes.size {
    if @routes[at].station == station and @rng.chance(0.7) { @read(at) }
  }

  known = @routes + @deleted
  sent = @rng.sample(known, max(1, known.size - @rng.below(3)))
  var approved = List<Int>(), skipped = List<Text>()
  for entered in sent {
    at = @routes.find_where(other => other.id == entered.id and other.station == station) else {
      skipped.push("{entered.id} not_found")
      continue
    }

    match @verdict(entered, entered.last_read, none) {
      "saved" => approved.push(at)
      code => skipped.push("{entered.id} {code}")
    }
  }

  entries = sent.map(entered => {
    copy entered.last_read?.seen else Seen { route_id: entered.id, fingerprint: "" }
  })

  url = "{@stations[station].url}/approvals"
  reply = @team.checker.client.post(url, batch_body(entries))
  ids = approved.map(at => "{@routes[at].id}")
  expect outcome_of(reply) == "{ids.join(", ")}; {skipped.join(", ")}"
  for at in approved.sorted_by(at => @routes[at].id) { @record_approval(at, none) }
  for at, id in ids {
    latest = @team.checker.client.get("{@stations[station].url}/routes/{id}/approvals?limit=1")
    expect latest.int_at("items.0.id") == reply.int_at("approved.{at}.approval_id")
  }
}

fn History.revoke(edit self, at: Int) {
  status = @team.revoke(@url(@routes[at]))
  expect status == if @routes[at].approved is none { 404 } else { 204 }
  if status == 204 { @routes[at].withdraw("revoked") }
}

// ## What has to hold

fn History.check_lists(self) {
  for station in 0..@stations.size {
    listed = @team.checker.client.get("{@stations[station].url}/routes")
    routes = @routes.filter(entered => entered.station == station)
    expect listed.int_at("items.size") == routes.size
    for at, entered in routes {
      expect listed.int_at("items.{at}.id") == entered.id
      expect listed.int_at("items.{at}.revision") == entered.revision
      expect listed.json_at("items.{at}.overlap") == json.encode(entered.route.overlap)
      expect listed.json_at("items.{at}.is_approved") == "{entered.approved is not none}"
      open_sides = json.decode<Set<layout.Leg>?>(listed.json_at("items.{at}.open_approaches"))
      design = @design(entered)
      expect open_sides == design.map(found => copy found.open_sides)
      expect listed.json_at("items.{at}.is_overlap_short") == json.encode(design?.is_short())
    }
  }
}

fn History.report(self, entered: Entered) -> Report? {
  json.decode<Report?>(@team.checker.client.get(@url(entered)).json_at("report"))
}

fn History.check_approvals(self, entered: Entered) {
  listed = @team.checker.client.get("{@url(entered)}/approvals")
  causes = entered.causes.map(cause => json.encode(cause))
    + if entered.approved is none { [] } else { ["null"] }
  expect causes.reversed() == List.filled_by(
    listed.int_at("items.size"),
    at => listed.json_at("items.{at}.withdrawn_because"),
  )
  if entered.approved is not none {
    expect @report(entered)?.fingerprint == listed.text_at("items.0.fingerprint")
  }
}

data Listed is Json { route_id: Int, withdrawn_because: Text? }

fn History.check_record(self, station: Int) {
  var items = List<Text>()
  for reply in pages_of(@team.checker.client, "{@stations[station].url}/approvals", limit: 5) {
    for at in 0..reply.int_at("items.size") { items.push(reply.json_at("items.{at}")) }
  }

  items.reverse()
  expect items.map(item => json.decode<Given>(item)) == @stations[station].given
  listed = items.map(item => json.decode<Listed>(item))
  for entered in @routes + @deleted {
    if entered.station != station { continue }
    own = listed.filter(item => item.route_id == entered.id)
    expect own.filter_map(item => copy item.withdrawn_because) == entered.causes
  }
}

// The conflicts are those that a checker would find by comparing the routes' reports.
fn History.check_conflicts(self, station: Int) {
  routes = @routes.filter(entered => entered.station == station)
  reports = routes.map(entered => @report(entered))
  var expected = List<(Int, Int)>()
  for i in 0..routes.size {
    for j in i + 1..routes.size {
      (some(one), some(other)) = (reports[i], reports[j]) else continue
      if one.switches.any(
        (switch, set) => other.switches.get(switch)?.position == set.position.opposite()
      ) {
        expected.push((routes[i].id, routes[j].id))
      }
    }
  }

  broken = routes.filter(entered => @design(entered) is none).map(entered => entered.id)
  var listed = List<(Int, Int)>()
  for reply in pages_of(@team.checker.client, "{@stations[station].url}/conflicts", limit: 2) {
    expect reply.json_at("broken_route_ids") == json.encode(broken)
    for at in 0..reply.int_at("items.size") {
      listed.push(
        (reply.int_at("items.{at}.first_route_id"), reply.int_at("items.{at}.second_route_id"))
      )
    }
  }

  expect listed == expected
}

fn History.take_step(edit self) {
  station = @rng.below(@stations.size)
  if @routes.is_empty() { return @add_route(station) }
  at = @rng.below(@routes.size)
  match @rng.below(28) {
    0..=8 => @edit_layout(station)
    9..=11 => @edit_route(at)
    12 => @edit_rules()
    13 => @add_route(station)
    14 => @delete_route(at)
    15 => @revoke(at)
    16 => {
      kill()
      start([])
    }
    17..=19 => @approve(at)
    20..=23 => @approve_many(station)
    else => @review_all()
  }
}

// Some routes are approved as they were read earlier, which may be stale by now.
fn History.review_all(edit self) {
  for at in 0..@routes.size {
    if @routes[at].approved is not none { continue }
    if @routes[at].last_read is none or @rng.chance(0.7) { @read(at) }
    if @rng.chance(0.8) { @approve(at) }
  }
}

test "an approval stands exactly as long as its design is the one that was read" (seed: u64) {
  set_time_limit(120s)
  with_server(() => {
    var history = History.begin(seed)
    history.approve_many(0)
    history.review_all()
    for _ in 0..30 {
      history.take_step()
      history.check_lists()
    }

    for entered in history.routes { history.check_approvals(entered) }
    for station in 0..history.stations.size {
      history.check_record(station)
      history.check_conflicts(station)
    }
  })
}

test "a reading with a name is good only until the route is renamed" (seed: u64) {
  set_time_limit(120s)
  with_server(() => {
    var history = History.begin(seed)
    for at in 0..history.routes.size {
      history.read(at)
      history.edit_route(at)
      if history.rng.chance(0.5) { history.approve(at) }
    }

    for station in 0..history.stations.size {
      history.approve_many(station)
      history.check_record(station)
    }
  })
}

test "a reading is good again once the design is put back, however that's written" (seed: u64) {
  set_time_limit(120s)
  with_server(() => {
    var history = History.begin(seed)
    for at in 0..history.routes.size { history.read(at) }

    (rules, plan) = (copy history.rules, copy history.stations[0].plan())
    history.set_rules(Rules { ..copy rules, min_signal_distance_m: 999 })
    history.edit_layout(0)
    history.set_rules(rules)
    history.set_layout(0, rewritten(plan, edit history.rng))
    for at in 0..history.routes.size { history.approve(at) }
  })
}

// The same layout, in another order and with some tracks written from their other ends.
fn rewritten(plan: Plan, edit rng: Rng) -> Plan {
  var nodes = plan.nodes.keys(), tracks = plan.tracks.keys()
  rng.shuffle(edit nodes)
  rng.shuffle(edit tracks)
  var same = Plan {
    nodes: Map.of(nodes, node => (node, plan.nodes[node])),
    tracks: Map.of(tracks, track => (track, plan.tracks[track])),
  }

  for _, edit track in same.tracks {
    if rng.chance(0.5) { swap(edit track.from, edit track.to) }
  }

  same
}
