// What the routes' requests and replies have in common.
import error
import json { Json }
import sql { Row }
import server/http
import server/owned
import ./rail/layout { Flaw }

pub data Added is Json, Row { id: Int }

// Reads a list's `after` and `limit` from the query string.
pub type Paging = owned.Wanted<100>

// A flaw has the designer's own names in it, so it's sent to them and kept out of the log.
pub fn refusal(flaw: Flaw) -> error.Error {
  refused = error.new(422, "the design has a flaw", code: "flawed")
  error.with_sentence(refused, `{flaw}`, [("flaw", flaw.message)])
}

pub fn errors(request: http.Request, failure: error.Error) -> http.Response {
  if failure.sentence() is some((_, [("flaw", message)])) {
    body = json.object().put("error", message).put("code", failure.client_code())
    return http.json(failure.status, body.finish())
  }

  http.json_errors(request, failure)
}
