// Checkers approve routes. A withdrawn approval is kept, with the reason, even if its route isn't.
import error
import json { Json }
import sql { Row }
import server/db { Page, Tx }
import server/http { Created }
import server/row
import server/verbs { Verbs }
import ./access { Checker, Member }
import ./dates { Date }
import ./projects
import ./rail/edits { Parts }
import ./rail/layout { Layout }
import ./rail/rules { Rules }
import ./refusals { Decision, Refusal, Skip }
import ./routes { Saved }
import ./stations
import ./turns
import ./wire { Added, Paging }

pub fn add_routes(edit router: http.Router<Text>) {
  router.query("GET /projects/:project/stations/:station/approvals", list_station_approvals)
  router.query("GET /projects/:project/stations/:station/routes/:route/approvals", list_approvals)
  turns.change(
    edit router,
    "DELETE /projects/:project/stations/:station/routes/:route/approval",
    revoke,
  )
  router.with(http.Options { cpu: 2s }, searching => {
    turns.change(
      edit searching,
      "POST /projects/:project/stations/:station/routes/:route/approval",
      approve,
    )
    turns.change(
      edit searching,
      "POST /projects/:project/stations/:station/approvals",
      approve_many,
    )
  })
}

fn approve(
  checker: Checker,
  edit tx: Tx,
  station: Int,
  route: Int,
  decision: Decision,
) -> Created<Added> {
  // What's saved is the decision that was sent, once there's no reason to refuse it.
  claim before save(_, _, station_id, approved, given) {
    station_id == station
      and given == decision
      and was_read(station, route, approved)
      and was_judged(station, approved, decision, none)
      and if decision.route_name is some(name) { approved.name == name }
  }

  claim if succeeds { save returned _ }

  checker.lock_routes(edit tx, [route])
  saved = routes.find(checker.member, edit tx, station, route)

  // The judge would say the same, but a large layout is slow to read.
  if saved.is_approved { fail Refusal.approved.failure() }

  layout = stations.layout_of(checker.member, edit tx, station)
  rules = projects.rules_of(checker.member, edit tx)
  if refusals.judge(layout, rules, saved, decision) is some(refusal) { fail refusal.failure() }

  Created(save(checker, edit tx, station, saved, decision, :of_statement))
}

// One route among many. This only says what may be sent, which is a decision with no waiver.
data Entry is Json { route_id: Int, fingerprint: Text, route_name: Text? = none }

fn Entry.decision(self) -> Decision {
  // The claims of `approve_many` rest on this.
  claim result.fingerprint == @fingerprint and result.route_name == @route_name
  claim result.waiver is none

  Decision { fingerprint: @fingerprint, route_name: @route_name }
}

type Entries = List<Entry>
  where 1 <= it.size <= 50
      and every j in 0..it.size, i in 0..j { it[i].route_id != it[j].route_id },
    "must have 1 to 50 entries, and no route twice"

data Batch is Json { routes: Entries }

type Verdict = approved(approval_id: Int) | skipped(Skip)

data Approved { route_id: Int, approval_id: Int }
data Skipped { route_id: Int, code: Skip }
data Outcome is Json { approved: List<Approved>, skipped: List<Skipped> }

fn approve_many(checker: Checker, edit tx: Tx, station: Int, batch: Batch) -> Outcome {
  // What's saved is an entry that was sent, with no waiver, once there's no reason to refuse it.
  claim before save(_, _, station_id, approved, given) {
    station_id == station and given.waiver is none and any entry in batch.routes {
      entry.fingerprint == given.fingerprint
        and was_read(station, entry.route_id, approved)
        and was_judged(station, approved, entry.decision(), none)
        and if entry.route_name is some(name) { approved.name == name }
    }
  }

  // Each route comes back once, in the order that was sent.
  claim if succeeds { answers(result, batch.routes) }

  // The reply has every approval that was saved and no other, and each skip's own reason.
  claim if succeeds { save never failed }
  claim every save(_, _, _, _, _) returned added {
    fails or any row in result.approved { row.approval_id == added.id }
  }

  claim if succeeds {
    every row in result.approved { was_saved(station, row.route_id, row.approval_id) }
  }

  claim if succeeds {
    every row in result.skipped {
      any entry in batch.routes {
        entry.route_id == row.route_id and was_skipped(station, entry, row.code)
      }
    }
  }

  layout = stations.layout_of(checker.member, edit tx, station)
  rules = projects.rules_of(checker.member, edit tx)

  // The approvals are numbered in the order of their routes' ids.
  by_id = batch.routes.sorted_by(sent => sent.route_id)
  checker.lock_routes(edit tx, by_id.map(sent => sent.route_id))
  date = dates.read_clock(edit tx)
  var verdicts = Map<Int, Verdict>()
  for at, entry in by_id {
    invariant every done in by_id[..at] {
      match verdicts.get(done.route_id) {
        some(:approved(id)) => was_saved(station, done.route_id, id)
        some(:skipped(code)) => was_skipped(station, done, code)
        none => false
      }
    }

    invariant every save(_, _, _, _, _) returned added {
      any done in by_id[..at] { verdicts.get(done.route_id) == :approved(added.id) }
    }

    verdicts[entry.route_id] = approve_entry(checker, edit tx, station, layout, rules, entry, date)
  }

  outcome(batch.routes, verdicts)
}

spec fn was_saved(station: Int, route: Int, approval_id: Int) -> Bool {
  any save(_, _, _, saved, _) returned added {
    added.id == approval_id and was_read(station, route, saved)
  }
}

spec fn was_skipped(station: Int, entry: Entry, code: Skip) -> Bool {
  any routes.look_up(_, _, in_station, id) returned found {
    in_station == station and id == entry.route_id and match found {
      some(saved) => was_judged(station, saved, entry.decision(), code)
      none => code == :not_found
    }
  }
}

spec fn was_read(station: Int, route: Int, saved: Saved) -> Bool {
  any routes.look_up(_, _, in_station, id) returned some(found) {
    in_station == station and id == route and found == saved
  }
}

// The route was judged by the layout and the rules as this transaction read them. `code` is that
// of its refusal, or none if there wasn't one.
spec fn was_judged(station: Int, saved: Saved, decision: Decision, code: Skip?) -> Bool {
  any refusals.judge(layout, rules, route, sent) returned given {
    route == saved
      and sent == decision
      and given?.skip() == code
      and (any stations.layout_of(_, _, id) returned found {
        id == station and identical(found, layout)
      })
      and any projects.rules_of(_, _) returned found { identical(found, rules) }
  }
}

spec fn answers(reply: Outcome, entries: [Entry]) -> Bool {
  sent = ids_of(entries)
  approved = reply.approved.map(row => row.route_id)
  skipped = reply.skipped.map(row => row.route_id)
  approved == sent.filter(id => approved.has(id))
    and skipped == sent.filter(id => not approved.has(id))
}

spec fn ids_of(entries: [Entry]) -> [Int] { entries.map(entry => entry.route_id) }

// The searches together can take longer than the database lets a transaction sit idle, so each
// route is read just before its own. Waiting for it also gives other requests a turn.
fn approve_entry(
  checker: Checker,
  edit tx: Tx,
  station: Int,
  layout: Layout,
  rules: Rules,
  entry: Entry,
  date: Date,
) -> Verdict {
  (route_id, decision) = (entry.route_id, entry.decision())
  saved =
    routes.look_up(checker.member, edit tx, station, route_id) else return :skipped(:not_found)
  if refusals.judge(layout, rules, saved, decision) is some(refusal) {
    return :skipped(refusal.skip())
  }

  :approved(save(checker, edit tx, station, saved, decision, date).id)
}

fn outcome(entries: [Entry], verdicts: Map<Int, Verdict>) -> Outcome {
  claim answers(result, entries)
  claim every row in result.approved {
    verdicts.get(row.route_id) == :approved(row.approval_id)
      and any entry in entries { entry.route_id == row.route_id }
  }

  claim every row in result.skipped {
    verdicts.get(row.route_id) == :skipped(row.code)
      and any entry in entries { entry.route_id == row.route_id }
  }

  claim every entry in entries {
    if verdicts.get(entry.route_id) is some(:approved(id)) {
      any row in result.approved { row.approval_id == id }
    }
  }

  var approved = List<Approved>(), skipped = List<Skipped>()
  for at, entry in entries {
    invariant approved.map(row => row.route_id)
      == ids_of(entries[..at]).filter(id => verdicts.get(id) is some(:approved(_)))
    invariant skipped.map(row => row.route_id)
      == ids_of(entries[..at]).filter(id => verdicts.get(id) is not some(:approved(_)))

    route_id = entry.route_id
    match verdicts[route_id] {
      :approved(approval_id) => approved.push(Approved { route_id, approval_id })
      :skipped(code) => skipped.push(Skipped { route_id, code })
    }
  }

  Outcome { approved, skipped }
}

fn save(
  checker: Checker,
  edit tx: Tx,
  station: Int,
  route: Saved,
  decision: Decision,
  date: Date,
) -> Added {
  row.required(tx.execute_one<Added>("""
    insert into {checker.approvals()}
      (station_id, route_id, route_name, checker_id, fingerprint, waiver, approved_at)
    values ({station}, {route.id}, {route.name}, {checker.member.account_id},
      {decision.fingerprint}, {decision.waiver}, {date.in_sql()})
    returning id
    """))
}

// Any of the project's checkers may, since the one who gave it may have left.
fn revoke(checker: Checker, edit tx: Tx, station: Int, route: Int) {
  checker.lock_routes(edit tx, [route])
  if not routes.find(checker.member, edit tx, station, route).is_approved { fail error.not_found() }
  checker.member.withdraw(edit tx, "route_id = {route}", :revoked, :of_statement)
}

data Approval {
  id: Int,
  route_id: Int,
  route_name: Text,  // This is the name that the route had when it was approved.
  checker_id: Int,
  fingerprint: Text,
  waiver: Text?,
  approved_at: Moment,
  withdrawn_at: Moment?,
  withdrawn_by: Int?,
  withdrawn_because: access.Cause?,
  touched: json.AsText<Parts>?,
}

Approval is Json { writes_null = true }
Approval is Row

fn list_approvals(
  member: Member,
  edit tx: Tx,
  station: Int,
  route: Int,
  paging: Paging,
) -> Page<Approval> {
  _ = routes.find(member, edit tx, station, route)
  tx.page<Approval>(member.approvals().where("route_id = {route}"), "id desc", paging.page())
}

fn list_station_approvals(
  member: Member,
  edit tx: Tx,
  station: Int,
  paging: Paging,
) -> Page<Approval> {
  access.must_exist(edit tx, member.stations(), station)
  tx.page<Approval>(member.approvals().where("station_id = {station}"), "id desc", paging.page())
}
