// Checkers approve routes. A withdrawn approval is kept, with the reason, even if its route isn't.
import error
import json { Json }
import sql { Row }
import unicode
import server/db { Page, Tx }
import server/http { Created }
import server/row
import server/verbs { Verbs }
import ./access { Checker, Member }
import ./projects
import ./rail/edits { Parts }
import ./rail/layout { Layout }
import ./rail/overlaps
import ./rail/path { Path }
import ./rail/report { Report }
import ./rail/rules { Rules }
import ./routes { Saved }
import ./stations
import ./turns
import ./wire { Added, Paging }

pub fn add_routes(edit router: http.Router<Text>) {
  router.query("GET /projects/:project/stations/:station/approvals", list_station_approvals)
  router.query("GET /projects/:project/stations/:station/routes/:route/approvals", list_approvals)
  turns.change(
    edit router,
    "DELETE /projects/:project/stations/:station/routes/:route/approval",
    revoke,
  )
  router.with(http.Options { cpu: 2s }, searching => {
    turns.change(
      edit searching,
      "POST /projects/:project/stations/:station/routes/:route/approval",
      approve,
    )
    turns.change(
      edit searching,
      "POST /projects/:project/stations/:station/approvals",
      approve_many,
    )
  })
}

// This is only for new waivers. One that was saved earlier may have nothing to read.
type Waiver = Text
  where it.size <= 10_000 and it.chars.any(is_readable),
    "must give a reason, in at most 10,000 bytes"

// A few letters are invisible, such as the Hangul filler U+3164.
fn is_readable(char: Char) -> Bool {
  (unicode.is_letter(char) or unicode.is_digit(char)) and not unicode.is_default_ignorable(char)
}

data Decision is Json { fingerprint: Text, route_name: Text? = none, waiver: Waiver? = none }

// A name is no part of a fingerprint, so a checker may send the one that they read.
fn is_renamed(route: Saved, name_read: Text?) -> Bool {
  name_read is some(name) and name != route.name
}

// All but `stale` need a waiver.
type Refusal = stale | open | short | open_and_short

fn refusal(route: Saved, current: Report, decision: Decision) -> Refusal? {
  claim (result is none)
    == (decision.fingerprint == current.fingerprint
      and (decision.route_name is none or decision.route_name == route.name)
      and (decision.waiver is not none
        or (not current.is_overlap_short
          and every approach in current.approaches { not approach.is_open })))

  if decision.fingerprint != current.fingerprint { return :stale }
  if is_renamed(route, decision.route_name) { return :stale }
  if decision.waiver is not none { return none }
  is_open = not current.open_approaches().is_empty()
  if current.is_overlap_short {
    return if is_open { :open_and_short } else { :short }
  }

  if is_open { :open } else { none }
}

fn approve(
  checker: Checker,
  edit tx: Tx,
  station: Int,
  route: Int,
  decision: Decision,
) -> Created<Added> {
  // What's saved is the decision that was sent, once it has passed the test against a report of
  // the route, the layout and the rules as this transaction read them. Whatever that test is, a
  // short overlap has a waiver.
  claim before save(_, _, station_id, approved, given) {
    station_id == station
      and given == decision
      and any report.report(layout, rules, path) returned current {
        refusal(approved, current, given) is none
          and (given.waiver is not none or not overlaps.falls_short(layout.plan, rules, path.route))
          and (any routes.find(_, _, in_station, id) returned saved {
            in_station == station
              and id == route
              and saved == approved
              and saved.route() == path.route
          })
          and (any stations.layout_of(_, _, id) returned found {
            id == station and identical(found, layout)
          })
          and any projects.rules_of(_, _) returned found { identical(found, rules) }
      }
  }

  claim before save(_, _, _, approved, _) {
    if decision.route_name is some(name) { approved.name == name }
  }

  claim if succeeds { save returned _ }

  checker.lock_routes(edit tx, [route])
  saved = routes.find(checker.member, edit tx, station, route)
  if saved.is_approved {
    fail error.conflict("the route is already approved", code: "approved")
  }

  layout = stations.layout_of(checker.member, edit tx, station)
  path = Path(layout, saved.route()) catch flaw { fail wire.refusal(flaw) }
  current = report.report(layout, projects.rules_of(checker.member, edit tx), path)
  match refusal(saved, current, decision) {
    some(:stale) => fail error.conflict("the design has changed since it was read", code: "stale")
    some(:open) => fail needs_waiver("an approach is open")
    some(:short) => fail needs_waiver("the overlap is short")
    some(:open_and_short) => fail needs_waiver("an approach is open, and the overlap is short")
    none => {}
  }

  Created(save(checker, edit tx, station, saved, decision))
}

fn needs_waiver(why: Literal) -> error.Error { error.conflict("{why}", code: "needs_waiver") }

data Entry is Json { route_id: Int, fingerprint: Text, route_name: Text? = none }

type Entries = List<Entry>
  where 1 <= it.size <= 50
      and every j in 0..it.size, i in 0..j { it[i].route_id != it[j].route_id },
    "must have 1 to 50 entries, and no route twice"

data Batch is Json { routes: Entries }

type Skip = not_found | approved | flawed | stale | needs_waiver
type Verdict = approved(approval_id: Int) | skipped(Skip)

data Approved { route_id: Int, approval_id: Int }
data Skipped { route_id: Int, code: Skip }
data Outcome is Json { approved: List<Approved>, skipped: List<Skipped> }

fn approve_many(checker: Checker, edit tx: Tx, station: Int, batch: Batch) -> Outcome {
  // What's saved is an entry that was sent, with no waiver, once there's no reason to skip it by
  // the route, the layout and the rules as this transaction read them.
  claim before save(_, _, station_id, approved, given) {
    station_id == station and given.waiver is none and any entry in batch.routes {
      entry.fingerprint == given.fingerprint
        and was_read(station, entry.route_id, approved)
        and was_judged(station, approved, entry, none)
        and if entry.route_name is some(name) { approved.name == name }
    }
  }

  // Each route comes back once, in the order that was sent.
  claim if succeeds { answers(result, batch.routes) }

  // The reply has every approval that was saved and no other, and each skip's own reason.
  claim if succeeds { save never failed }
  claim every save(_, _, _, _, _) returned added {
    fails or any row in result.approved { row.approval_id == added.id }
  }

  claim if succeeds {
    every row in result.approved { was_saved(station, row.route_id, row.approval_id) }
  }

  claim if succeeds {
    every row in result.skipped {
      any entry in batch.routes {
        entry.route_id == row.route_id and was_skipped(station, entry, row.code)
      }
    }
  }

  layout = stations.layout_of(checker.member, edit tx, station)
  rules = projects.rules_of(checker.member, edit tx)

  // The approvals are numbered in the order of their routes' ids.
  by_id = batch.routes.sorted_by(sent => sent.route_id)
  checker.lock_routes(edit tx, by_id.map(sent => sent.route_id))
  date = access.read_clock(edit tx)
  var verdicts = Map<Int, Verdict>()
  for at, entry in by_id {
    invariant every done in by_id[..at] {
      match verdicts.get(done.route_id) {
        some(:approved(id)) => was_saved(station, done.route_id, id)
        some(:skipped(code)) => was_skipped(station, done, code)
        none => false
      }
    }

    invariant every save(_, _, _, _, _) returned added {
      any done in by_id[..at] { verdicts.get(done.route_id) == :approved(added.id) }
    }

    verdicts[entry.route_id] = approve_entry(checker, edit tx, station, layout, rules, entry, date)
  }

  outcome(batch.routes, verdicts)
}

spec fn was_saved(station: Int, route: Int, approval_id: Int) -> Bool {
  any save(_, _, _, saved, _) returned added {
    added.id == approval_id and was_read(station, route, saved)
  }
}

spec fn was_skipped(station: Int, entry: Entry, code: Skip) -> Bool {
  any routes.look_up(_, _, in_station, id) returned found {
    in_station == station and id == entry.route_id and match found {
      some(saved) => was_judged(station, saved, entry, code)
      none => code == :not_found
    }
  }
}

spec fn was_read(station: Int, route: Int, saved: Saved) -> Bool {
  any routes.look_up(_, _, in_station, id) returned some(found) {
    in_station == station and id == route and found == saved
  }
}

spec fn was_judged(station: Int, saved: Saved, entry: Entry, reason: Skip?) -> Bool {
  any reason_to_skip(layout, rules, route, sent) returned given {
    route == saved
      and sent == entry
      and given == reason
      and (any stations.layout_of(_, _, id) returned found {
        id == station and identical(found, layout)
      })
      and any projects.rules_of(_, _) returned found { identical(found, rules) }
  }
}

spec fn answers(reply: Outcome, entries: [Entry]) -> Bool {
  sent = ids_of(entries)
  approved = reply.approved.map(row => row.route_id)
  skipped = reply.skipped.map(row => row.route_id)
  approved == sent.filter(id => approved.has(id))
    and skipped == sent.filter(id => not approved.has(id))
}

spec fn ids_of(entries: [Entry]) -> [Int] { entries.map(entry => entry.route_id) }

// The searches together can take longer than the database lets a transaction sit idle, so each
// route is read just before its own. Waiting for it also gives other requests a turn.
fn approve_entry(
  checker: Checker,
  edit tx: Tx,
  station: Int,
  layout: Layout,
  rules: Rules,
  entry: Entry,
  date: Moment,
) -> Verdict {
  Entry { route_id, fingerprint, .. } = entry
  saved =
    routes.look_up(checker.member, edit tx, station, route_id) else return :skipped(:not_found)
  if reason_to_skip(layout, rules, saved, entry) is some(code) { return :skipped(code) }
  :approved(save(checker, edit tx, station, saved, Decision { fingerprint }, date).id)
}

fn outcome(entries: [Entry], verdicts: Map<Int, Verdict>) -> Outcome {
  claim answers(result, entries)
  claim every row in result.approved {
    verdicts.get(row.route_id) == :approved(row.approval_id)
      and any entry in entries { entry.route_id == row.route_id }
  }

  claim every row in result.skipped {
    verdicts.get(row.route_id) == :skipped(row.code)
      and any entry in entries { entry.route_id == row.route_id }
  }

  claim every entry in entries {
    if verdicts.get(entry.route_id) is some(:approved(id)) {
      any row in result.approved { row.approval_id == id }
    }
  }

  var approved = List<Approved>(), skipped = List<Skipped>()
  for at, entry in entries {
    invariant approved.map(row => row.route_id)
      == ids_of(entries[..at]).filter(id => verdicts.get(id) is some(:approved(_)))
    invariant skipped.map(row => row.route_id)
      == ids_of(entries[..at]).filter(id => verdicts.get(id) is not some(:approved(_)))

    route_id = entry.route_id
    match verdicts[route_id] {
      :approved(approval_id) => approved.push(Approved { route_id, approval_id })
      :skipped(code) => skipped.push(Skipped { route_id, code })
    }
  }

  Outcome { approved, skipped }
}

fn reason_to_skip(layout: Layout, rules: Rules, saved: Saved, entry: Entry) -> Skip? {
  claim if saved.is_approved {
    result == :approved
  } else if Path(layout, saved.route()) fails _ {
    result == :flawed
  }

  claim if not saved.is_approved and Path(layout, saved.route()) returns path {
    if report.report(layout, rules, path) returns shown {
      if entry.fingerprint != shown.fingerprint
          or (entry.route_name is not none and entry.route_name != saved.name) {
        result == :stale
      } else if shown.is_overlap_short or any approach in shown.approaches { approach.is_open } {
        result == :needs_waiver
      } else {
        result is none
      }
    }
  }

  // Whatever a report says, a short overlap is never let through, since this takes no waiver.
  claim if result is none { not overlaps.falls_short(layout.plan, rules, saved.route()) }

  if saved.is_approved { return :approved }
  path = Path(layout, saved.route()) catch _ { return :flawed }
  current = report.gist(layout, rules, path)
  if entry.fingerprint != current.fingerprint { return :stale }
  if is_renamed(saved, entry.route_name) { return :stale }
  if current.is_open or current.is_overlap_short { :needs_waiver } else { none }
}

fn save(
  checker: Checker,
  edit tx: Tx,
  station: Int,
  route: Saved,
  decision: Decision,
  date: Moment? = none,
) -> Added {
  row.required(tx.execute_one<Added>("""
    insert into {checker.approvals()}
      (station_id, route_id, route_name, checker_id, fingerprint, waiver, approved_at)
    values ({station}, {route.id}, {route.name}, {checker.member.account_id},
      {decision.fingerprint}, {decision.waiver}, coalesce({date}, statement_timestamp()))
    returning id
    """))
}

// Any of the project's checkers may, since the one who gave it may have left.
fn revoke(checker: Checker, edit tx: Tx, station: Int, route: Int) {
  checker.lock_routes(edit tx, [route])
  if not routes.find(checker.member, edit tx, station, route).is_approved { fail error.not_found() }
  checker.member.withdraw(edit tx, "route_id = {route}", :revoked)
}

data Approval {
  id: Int,
  route_id: Int,
  route_name: Text,  // This is the name that the route had when it was approved.
  checker_id: Int,
  fingerprint: Text,
  waiver: Text?,
  approved_at: Moment,
  withdrawn_at: Moment?,
  withdrawn_by: Int?,
  withdrawn_because: access.Cause?,
  touched: json.AsText<Parts>?,
}

Approval is Json { writes_null = true }
Approval is Row

fn list_approvals(
  member: Member,
  edit tx: Tx,
  station: Int,
  route: Int,
  paging: Paging,
) -> Page<Approval> {
  _ = routes.find(member, edit tx, station, route)
  tx.page<Approval>(member.approvals().where("route_id = {route}"), "id desc", paging.page())
}

fn list_station_approvals(
  member: Member,
  edit tx: Tx,
  station: Int,
  paging: Paging,
) -> Page<Approval> {
  _ = error.found(tx.find<Added>(member.stations(), station))
  tx.page<Approval>(member.approvals().where("station_id = {station}"), "id desc", paging.page())
}
