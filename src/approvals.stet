// Checkers approve routes. A withdrawn approval is kept, with the reason, even if its route isn't.
import error
import json { Json }
import sql { Row }
import unicode
import server/db { Page, Tx }
import server/http { Created }
import server/row
import server/verbs { Verbs }
import ./access { Checker, Member }
import ./projects
import ./rail/edits { Parts }
import ./rail/layout { Layout }
import ./rail/overlaps
import ./rail/path { Path }
import ./rail/report { Report }
import ./rail/rules { Rules }
import ./routes { Saved }
import ./stations
import ./wire { Added, Paging }

pub fn add_routes(edit router: http.Router<Text>) {
  router.query("GET /projects/:project/stations/:station/approvals", list_station_approvals)
  router.query("GET /projects/:project/stations/:station/routes/:route/approvals", list_approvals)
  router.change("DELETE /projects/:project/stations/:station/routes/:route/approval", revoke)
  router.with(http.Options { cpu: 2s }, searching => {
    searching.change("POST /projects/:project/stations/:station/routes/:route/approval", approve)
    searching.change("POST /projects/:project/stations/:station/approvals", approve_many)
  })
}

type Waiver = Text
  where not unicode.trim(it).is_empty() and it.size <= 10_000,
    "must give a reason, in at most 10,000 bytes"

data Decision is Json { fingerprint: Text, waiver: Waiver? = none }

// All but `stale` need a waiver.
type Refusal = stale | open | short | open_and_short

fn refusal(current: Report, decision: Decision) -> Refusal? {
  claim (result is none)
    == (decision.fingerprint == current.fingerprint
      and (decision.waiver is not none
        or (not current.is_overlap_short
          and every approach in current.approaches { not approach.is_open })))

  if decision.fingerprint != current.fingerprint { return :stale }
  if decision.waiver is not none { return none }
  is_open = not current.open_approaches().is_empty()
  if current.is_overlap_short {
    return if is_open { :open_and_short } else { :short }
  }

  if is_open { :open } else { none }
}

fn approve(
  checker: Checker,
  edit tx: Tx,
  station: Int,
  route: Int,
  decision: Decision,
) -> Created<Added> {
  // What's saved is the decision that was sent, once it has passed the test against a report of
  // the route, the layout and the rules as this transaction read them. Whatever that test is, a
  // short overlap has a waiver.
  claim before save(_, _, station_id, approved, given) {
    station_id == station
      and given == decision
      and any report.report(layout, rules, path) returned current {
        refusal(current, given) is none
          and (given.waiver is not none or not overlaps.falls_short(layout.plan, rules, path.route))
          and (any routes.find(_, _, in_station, id) returned saved {
            in_station == station
              and id == route
              and saved == approved
              and saved.route() == path.route
          })
          and (any stations.layout_of(_, _, id) returned found {
            id == station and identical(found, layout)
          })
          and any projects.rules_of(_, _) returned found { identical(found, rules) }
      }
  }

  claim if succeeds { save returned _ }

  saved = routes.find(checker.member, edit tx, station, route)
  if saved.is_approved {
    fail error.conflict("the route is already approved", code: "approved")
  }

  layout = stations.layout_of(checker.member, edit tx, station)
  path = Path(layout, saved.route()) catch flaw { fail wire.refusal(flaw) }
  current = report.report(layout, projects.rules_of(checker.member, edit tx), path)
  match refusal(current, decision) {
    some(:stale) => fail error.conflict("the design has changed since it was read", code: "stale")
    some(:open) => fail needs_waiver("an approach is open")
    some(:short) => fail needs_waiver("the overlap is short")
    some(:open_and_short) => fail needs_waiver("an approach is open, and the overlap is short")
    none => {}
  }

  Created(save(checker, edit tx, station, saved, decision))
}

fn needs_waiver(why: Literal) -> error.Error { error.conflict("{why}", code: "needs_waiver") }

data Entry is Json { route_id: Int, fingerprint: Text }

type Entries = List<Entry>
  where 1 <= it.size <= 50
      and every j in 0..it.size, i in 0..j { it[i].route_id != it[j].route_id },
    "must have 1 to 50 entries, and no route twice"

data Batch is Json { routes: Entries }

type Skip = not_found | approved | flawed | stale | needs_waiver
type Verdict = approved(approval_id: Int) | skipped(Skip)

data Approved { route_id: Int, approval_id: Int }
data Skipped { route_id: Int, code: Skip }
data Outcome is Json { approved: List<Approved>, skipped: List<Skipped> }

fn approve_many(checker: Checker, edit tx: Tx, station: Int, batch: Batch) -> Outcome {
  claim before save(_, _, station_id, approved, given) {
    station_id == station
      and given.waiver is none
      and any reason_to_skip(_, _, saved, fingerprint) returned none {
        saved == approved and fingerprint == given.fingerprint
      }
  }

  layout = stations.layout_of(checker.member, edit tx, station)
  rules = projects.rules_of(checker.member, edit tx)

  // Every call saves in order of id, so that two calls for the same routes can't deadlock.
  var verdicts = Map<Int, Verdict>()
  for entry in batch.routes.sorted_by(sent => sent.route_id) {
    verdicts[entry.route_id] = approve_entry(checker, edit tx, station, layout, rules, entry)
  }

  outcome(batch.routes, verdicts)
}

// The searches together can take longer than the database lets a transaction sit idle, so each
// route is read just before its own. Waiting for it also gives other requests a turn.
fn approve_entry(
  checker: Checker,
  edit tx: Tx,
  station: Int,
  layout: Layout,
  rules: Rules,
  entry: Entry,
) -> Verdict {
  Entry { route_id, fingerprint } = entry
  saved =
    routes.look_up(checker.member, edit tx, station, route_id) else return :skipped(:not_found)
  if reason_to_skip(layout, rules, saved, fingerprint) is some(code) { return :skipped(code) }
  :approved(save(checker, edit tx, station, saved, Decision { fingerprint }).id)
}

fn outcome(entries: [Entry], verdicts: Map<Int, Verdict>) -> Outcome {
  var approved = List<Approved>(), skipped = List<Skipped>()
  for Entry { route_id, .. } in entries {
    match verdicts[route_id] {
      :approved(approval_id) => approved.push(Approved { route_id, approval_id })
      :skipped(code) => skipped.push(Skipped { route_id, code })
    }
  }

  Outcome { approved, skipped }
}

fn reason_to_skip(layout: Layout, rules: Rules, saved: Saved, fingerprint: Str) -> Skip? {
  if saved.is_approved { return :approved }
  path = Path(layout, saved.route()) catch _ { return :flawed }
  current = report.gist(layout, rules, path)
  if fingerprint != current.fingerprint { return :stale }
  if current.is_open or current.is_overlap_short { :needs_waiver } else { none }
}

fn save(checker: Checker, edit tx: Tx, station: Int, route: Saved, decision: Decision) -> Added {
  row.required(tx.execute_one<Added>("""
    insert into {checker.approvals()}
      (station_id, route_id, route_name, checker_id, fingerprint, waiver)
    values ({station}, {route.id}, {route.name}, {checker.member.account_id},
      {decision.fingerprint}, {decision.waiver})
    returning id
    """))
}

// Any of the project's checkers may, since the one who gave it may have left.
fn revoke(checker: Checker, edit tx: Tx, station: Int, route: Int) {
  if not routes.find(checker.member, edit tx, station, route).is_approved { fail error.not_found() }
  checker.member.withdraw(edit tx, "route_id = {route}", :revoked)
}

data Approval {
  id: Int,
  route_id: Int,
  route_name: Text,  // This is the name that the route had when it was approved.
  checker_id: Int,
  fingerprint: Text,
  waiver: Text?,
  approved_at: Moment,
  withdrawn_at: Moment?,
  withdrawn_by: Int?,
  withdrawn_because: access.Cause?,
  touched: json.AsText<Parts>?,
}

Approval is Json { writes_null = true }
Approval is Row

fn list_approvals(
  member: Member,
  edit tx: Tx,
  station: Int,
  route: Int,
  paging: Paging,
) -> Page<Approval> {
  _ = routes.find(member, edit tx, station, route)
  tx.page<Approval>(member.approvals().where("route_id = {route}"), "id desc", paging.page())
}

fn list_station_approvals(
  member: Member,
  edit tx: Tx,
  station: Int,
  paging: Paging,
) -> Page<Approval> {
  _ = error.found(tx.find<Added>(member.stations(), station))
  tx.page<Approval>(member.approvals().where("station_id = {station}"), "id desc", paging.page())
}
