// What the routes' requests and replies have in common.
import json { Json }
import sql { Row }
import server/owned

pub data Added is Json, Row { id: Int }

// Reads a list's `after` and `limit` from the query string.
pub type Paging = owned.Wanted<100>
