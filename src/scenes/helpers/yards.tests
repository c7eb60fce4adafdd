// A ready-made station, for tests that need several routes. Its layout is `trapped_yard`.
import json
import server/scenarios { Reply }
import /src/rail/samples {
  crossover, overlap_rules, plan_of, route_of, stricter_rules, trapped_yard,
}
import ./bodies {
  Probe, Seen, a_to_b, approval_body, approvals_in, batch_body, route_body, rules_body,
  station_body,
}
import ./teams { Person, Team }

// A station and its three routes, as its checker first read them.
pub data Yard { team: Team, station: Text, to_b: Seen, to_east: Seen, to_yard: Seen }

pub fn add_yard(team: Team) -> Yard {
  station = team.add_station(trapped_yard, overlap_rules([]))
  Yard {
    team,
    station,
    to_b: team.read(team.add_route(station, "A T2 T3", 120, "A to B")),
    to_east: team.read(team.add_route(station, "B T7", 120, "B to East")),
    to_yard: team.read(team.add_route(station, "A T2 T4 T6", 40, "A to Yard")),
  }
}

pub fn Yard.all(self) -> List<Seen> { [@to_b, @to_east, @to_yard] }

// A copy of "A to B", as its checker read it.
pub fn Yard.add_copy(self, number: Int) -> Seen {
  @team.read(@team.add_route(@station, "A T2 T3", 120, "Copy {number}"))
}

// This touches "A to B" and "A to Yard", and leaves "B to East".
pub fn Yard.lengthen_t4(self) -> Reply {
  @team.set_layout(@station, "{trapped_yard}, T4 W1.right W2.right 41")
}

// An edit that touches "A to B" and leaves "B to East", or one of the rules, which touches both.
pub fn Yard.edit_design(self, edited: Str) -> Reply {
  if edited == "layout" { @lengthen_t4() } else { @team.set_rules(stricter_rules()) }
}

pub fn Yard.approve_many(self, entries: [Seen]) -> Reply {
  @team.checker.client.post("{@station}/approvals", batch_body(entries))
}

// For the rules that hold of both ways to approve a route. Returns "saved", or the refusal's code.
pub fn Yard.try_approving(self, seen: Seen, is_batch: Bool) -> Text {
  if is_batch {
    reply = @approve_many([seen])
    expect reply.status() == 200
    return if reply.int_at("approved.size") == 1 {
      "saved"
    } else {
      reply.text_at("skipped.0.code")
    }
  }

  reply = @team.approve(seen)
  expect reply.status() is 201 | 409
  if reply.status() == 201 { "saved" } else { reply.text_at("code") }
}

// A call of each kind that a member saves with, and some that are refused. "A to B" is approved.
pub fn Yard.writes(self) -> List<(Person, Probe)> {
  Team { project, designer, checker } = @team
  (to_b, to_east) = (@to_b.url, @to_east.url)
  longer = designer.client.get(@station).body.replace(`"length_m":40}`, `"length_m":41}`)
  designs: List<Probe> = [
    ("PUT", "{project}/rules", rules_body(stricter_rules(), 2)),
    ("POST", "{project}/stations", station_body(plan_of(crossover), "Bray")),
    ("PUT", @station, longer),
    ("POST", "{@station}/routes", route_body(route_of("A T2 T3"))),
    ("PUT", to_b, a_to_b("", 121, revision: 1)),
    ("DELETE", to_b, ""),
    ("PUT", to_b, a_to_b("", 121, revision: 0)),
    ("POST", "{@station}/routes", a_to_b("")),
  ]

  checks: List<Probe> = [
    ("POST", "{to_east}/approval", approval_body(@to_east)),
    ("POST", "{@station}/approvals", batch_body(@all())),
    ("DELETE", "{to_b}/approval", ""),
    ("POST", "{to_b}/approval", approval_body(@to_b)),
  ]

  designs.map(write => (designer, write)) + checks.map(write => (checker, write))
}

pub fn Yard.approvals(self) -> Reply { @team.checker.client.get("{@station}/approvals") }

// The station's approvals, as `approvals_in` gives them.
pub fn Yard.saved(self) -> List<(Int, Int)> { approvals_in(@approvals(), "items", "id").sorted() }

pub fn Yard.are_approved(self) -> List<Bool> {
  listed = @team.checker.client.get("{@station}/routes")
  List.filled_by(listed.int_at("items.size"), at => {
    json.decode<Bool>(listed.json_at("items.{at}.is_approved"))
  })
}
