// A project's writes take turns. A designer's runs alone, and checkers' run beside each other. So
// the design and the approvals that an edit reads stay as they are until it's saved, and it never
// has to start again.
import error
import type_parts
import server/db { Tx }
import server/http { Input }
import server/marks
import server/repeats
import server/row_ids
import server/slots
import server/verbs { Caller, Outcome }
import ./access { Checker, Designer, Member }

// A handler's first parameter, if the handler writes a project's design or its approvals.
pub trait Writer: Caller<Text> {
  turn(self) -> Turn
  as_member(self) -> read Member
}

pub data Turn { project_id: Int, is_alone: Bool }

pub Designer is Writer {
  fn turn(self) -> Turn { Turn { project_id: @member.project_id(), is_alone: true } }
  fn as_member(self) -> read Member { @member }
}

pub Checker is Writer {
  fn turn(self) -> Turn { Turn { project_id: @member.project_id(), is_alone: false } }
  fn as_member(self) -> read Member { @member }
}

// This is long, since it includes the wait for a turn.
const time_limit = 10m

// Each copy of the server has this many places for one project's writes.
const places_per_project = 4

type Handler<W, A: record of Input, O> =
  pure fn(W, edit Tx, ..A) -> O fails error.Error allowing marks.InTx

// Like `router.change`, but the handler runs in its turn.
pub fn change<W: Writer, A: record of Input, O: row_ids.Searchable + Outcome of db.Recorded>(
  edit router: http.Router<Text>,
  route: Route<W, A>,
  handler: Handler<W, A, O>,
) {
  from handler

  router.with(http.Options { time_limit }, group => {
    group.writes(
      route.planned,
      before_body: call => { _ = turn_of<W>(call) },
      steps: call => write<W, A, O>(call, handler),
    )
  })
}

// A write waits in its project's queue, and then runs as one transaction. Its caller is admitted up
// to four times, since each time settles something that the others can't:
// 1. Before its body is read, so that an outsider can't have the server read a large one.
// 2. Before it queues, to learn whose turn it needs. An outsider holds nobody up.
// 3. As its transaction begins, since it may have waited. That gives the handler its caller, and
//    keeps a removed member from getting the first reply to a repeat.
// 4. If it's refused, to see whether that should be 404.
fn write<W: Writer, A: record of Input, O: row_ids.Searchable + Outcome of db.Recorded>(
  call: http.Call<W.By>,
  handler: Handler<W, A, O>,
) -> http.Response {
  key = repeats.key_sent(call)
  turn = turn_of<W>(call)
  turn.queue(() => transact<W, A, O>(call, key, turn, handler)) catch error.Error(failure) {
    fail if is_of_removed_member<W>(call, failure) { error.not_found() } else { failure }
  }
}

// A member's removal takes no turn, so it can come at any time before the commit.
fn transact<W: Writer, A: record of Input, O: row_ids.Searchable + Outcome of db.Recorded>(
  call: http.Call<W.By>,
  key: repeats.Key?,
  turn: Turn,
  handler: Handler<W, A, O>,
) -> http.Response {
  verbs.change_once<http.Router<Text>, W, A, O>(call, key, :optional, (writer, tx) => {
    turn.lock(edit tx)
    outcome = handler(writer, edit tx, ..call.inputs<A>())
    writer.as_member().keep_until_commit(edit tx)
    outcome
  })
}

// A write that fails never gets to `keep_until_commit`, and its failure could tell a removed member
// what others have done since. One that may have been saved has to keep its own answer.
fn is_of_removed_member<W: Writer>(call: http.Call<W.By>, failure: error.Error) -> Bool {
  if not failure.had_no_effect() { return false }
  _ = turn_of<W>(call) catch e { return e.status == 404 }
  false
}

// Admits the caller in a short transaction of its own, and fails if they may not make the call.
fn turn_of<W: Writer>(call: http.Call<W.By>) -> Turn {
  given = call.inputs<W.Given>()
  W.Tx.by_itself(tx => W.admit(call.verified(), given, edit tx).turn())
}

// Calls wait here before they take a connection to the database, which leaves those to other
// projects. A checker takes one place. A designer takes them all, since any write that was let in
// beside theirs would only hold a connection while it waited for the lock.
fn Turn.queue(self, run: fn() -> http.Response fails error.Error) -> http.Response {
  places = if @is_alone { places_per_project } else { 1 }
  slots.run_when_free_by_size("{@project_id}", places, places_per_project, time_limit, run)
    else fail error.unavailable("the project's other writes took too long")
}

// This holds across all copies of the server, until the commit. Postgres grants these locks in
// order, unlike a row's, so a steady stream of checkers can't keep a designer out.
//
// A lock's key is one number, which the whole database sees. So it's a hash of the schema's name,
// seeded with the project's id, to tell it from the same id in another schema. Both kinds of lock
// have to use the same key, and so does any release that runs beside this one.
pub fn Turn.lock(self, edit tx: Tx) {
  if @is_alone {
    tx.execute("select pg_advisory_xact_lock(hashtextextended(current_schema(), {@project_id}))")
  } else {
    tx.execute(
      "select pg_advisory_xact_lock_shared(hashtextextended(current_schema(), {@project_id}))"
    )
  }
}

// A method and a path, which are checked against the handler when the program is built.
pub type Route<W: Writer, A> { planned: read http.Planned<http.Writes, W.By> }

pub Route<W: Writer, A: record of Input> is FromLiteral<()> {
  fn plan(pieces: [Str], _known: [type_parts.Nothing?]) -> http.Planned<http.Writes, W.By>
      fails type_parts.Refused {
    http.plan<http.Writes, Text, W.By>(
      pieces[0],
      W.checks,
      http.taken_by<A>,
      http.taken_by<W.Given>,
      W.role,
    )
  }

  fn fill(plan: http.Planned<http.Writes, W.By>, .._holes: ()) -> Route<W, A> {
    Route { planned: plan }
  }
}
