// What the routes' requests and replies have in common.
import error
import json { Json }
import sql { Row }
import server/http
import server/owned
import ./rail/layout { Flaw }

// The reply to a call that adds a row.
pub data Added is Json, Row { id: Int }

pub data Revised is Json { revision: Int }

// An edit has the revision that it began from, so that it can't undo another designer's unseen.
pub fn next_revision(of: Literal, current: Int, began_from: Int) -> Int {
  claim succeeds == (began_from == current)
  claim if succeeds { result == began_from + 1 }

  if began_from != current {
    fail error.conflict("{of} now at revision {current}", code: "stale")
  }

  current + 1
}

// Returns those of a request's fields that a T has, by their names. A request that held the T as a
// `Flat` would take the T's defaults, and could name another of its faults in a 400.
pub fn part_of<T: Json + Owned>(request: any Json) -> T {
  json.decode<T>(json.encode(request)) catch _ { panic("a request has all of its part's fields") }
}

// Reads a list's `after` and `limit` from the query string.
pub type Paging = owned.Wanted<100>

// A flaw has the designer's own names in it, so it's sent to them and kept out of the log.
pub fn flawed(flaw: Flaw) -> error.Error {
  refused = error.new(422, "the design has a flaw", code: "flawed")
  error.with_sentence(refused, `{flaw}`, [("flaw", flaw.message)])
}

pub fn errors(request: http.Request, failure: error.Error) -> http.Response {
  if failure.sentence() is some((_, [("flaw", message)])) {
    body = json.object().put("error", message).put("code", failure.client_code())
    return http.json(failure.status, body.finish())
  }

  http.json_errors(request, failure)
}
