// Paces the searches that a layout edit makes inside its transaction.
import error
import server/db { Tx }

// The project's other writes wait for an edit, so it has to end.
const max_search_time = 30s

const time_between_pauses = 10ms

// A stopwatch that stands still during each pause, so that other people's work can't use up an
// edit's time.
pub type Pacer { spent: Duration = 0s, next_pause: Duration = 0s, began: MonotonicTime? = none }

pub fn Pacer.new() -> Pacer { Pacer {} }

// Fails with 503 if the searches so far have taken too long.
pub fn Pacer.before_search(edit self, edit tx: Tx) {
  if @began is some(began) { @spent += Clock.monotonic() - began }
  if @spent > max_search_time { fail error.unavailable("the edit's searches took too long") }

  // The searches together can take longer than the database lets a transaction sit idle, so they
  // pause for a statement. Waiting for it also gives other requests a turn.
  if @spent >= @next_pause {
    _ = tx.one<Int>("select 1")
    @next_pause = @spent + time_between_pauses
  }

  @began = Clock.monotonic()
}
