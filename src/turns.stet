// A project's writes take turns. A designer's runs alone, and checkers' run beside each other. So
// the design and the approvals that an edit reads stay as they are until it's saved, and it never
// has to start again. A member's removal takes no turn, so each write looks for one as it ends.
import error
import type_parts
import server/db { Tx }
import server/http { Input }
import server/marks
import server/repeats
import server/row_ids
import server/slots
import server/verbs { Caller, Outcome }
import ./access { Checker, Designer, Member }

// A handler's first parameter, if the handler writes a project's design or its approvals.
pub trait Writer: Caller<Text> {
  turn(self) -> Turn
  as_member(self) -> read Member
}

pub data Turn { project_id: Int, is_alone: Bool }

pub Designer is Writer {
  fn turn(self) -> Turn { Turn { project_id: @member.project_id(), is_alone: true } }
  fn as_member(self) -> read Member { @member }
}

pub Checker is Writer {
  fn turn(self) -> Turn { Turn { project_id: @member.project_id(), is_alone: false } }
  fn as_member(self) -> read Member { @member }
}

// This is long, since it includes the wait for a turn.
const time_limit = 10m

const checkers_at_once = 4

// Like `router.change`, but the handler runs in its turn.
pub fn change<W: Writer, A: record of Input, O: row_ids.Searchable + Outcome of db.Recorded>(
  edit router: http.Router<Text>,
  route: Route<W, A>,
  handler: pure fn(W, edit Tx, ..A) -> O fails error.Error allowing marks.InTx,
) {
  from handler

  router.with(http.Options { time_limit }, group => {
    group.writes(route.planned, before_body: call => { _ = turn_of<W>(call) }, steps: call => {
      key = repeats.key_sent(call)
      turn = turn_of<W>(call)
      turn.queue(() => {
        verbs.change_once<http.Router<Text>, W, A, O>(call, key, :optional, (writer, tx) => {
          turn.lock(edit tx)
          outcome = handler(writer, edit tx, ..call.inputs<A>())
          writer.as_member().keep_until_commit(edit tx)
          outcome
        })
      }) catch error.Error(refusal) {
        // A refusal may come of what others did after the caller was removed.
        if refusal.had_no_effect() and is_shut_out<W>(call) { fail error.not_found() }
        fail refusal
      }
    })
  })
}

// Whoever may not make the call is refused at once, and holds nobody up.
fn turn_of<W: Writer>(call: http.Call<W.By>) -> Turn {
  given = call.inputs<W.Given>()
  W.Tx.by_itself(tx => W.admit(call.verified(), given, edit tx).turn())
}

fn is_shut_out<W: Writer>(call: http.Call<W.By>) -> Bool {
  _ = turn_of<W>(call) catch e { return e.status == 404 }
  false
}

// Calls wait here before they take a connection to the database, which leaves those to other
// projects.
fn Turn.queue(self, write: fn() -> http.Response fails error.Error) -> http.Response {
  share = if @is_alone { checkers_at_once } else { 1 }
  slots.run_when_free_by_size("{@project_id}", share, checkers_at_once, time_limit, write)
    else fail error.unavailable("the project's other writes took too long")
}

// This holds across all copies of the server, until the commit. Postgres grants these locks in
// order, unlike a row's, so a steady stream of checkers can't keep a designer out.
pub fn Turn.lock(self, edit tx: Tx) {
  if @is_alone {
    tx.execute("select pg_advisory_xact_lock(hashtextextended(current_schema(), {@project_id}))")
  } else {
    tx.execute(
      "select pg_advisory_xact_lock_shared(hashtextextended(current_schema(), {@project_id}))"
    )
  }
}

// A method and a path, which are checked against the handler when the program is built.
pub type Route<W: Writer, A> { planned: read http.Planned<http.Writes, W.By> }

pub Route<W: Writer, A: record of Input> is FromLiteral<()> {
  fn plan(pieces: [Str], _known: [type_parts.Nothing?]) -> http.Planned<http.Writes, W.By>
      fails type_parts.Refused {
    http.plan<http.Writes, Text, W.By>(
      pieces[0],
      W.checks,
      http.taken_by<A>,
      http.taken_by<W.Given>,
      W.role,
    )
  }

  fn fill(plan: http.Planned<http.Writes, W.By>, .._holes: ()) -> Route<W, A> {
    Route { planned: plan }
  }
}
