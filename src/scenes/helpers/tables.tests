// Reaches the scene's database directly, behind the server's back.
import server/db
import server/test_db
import /src/turns
import ./teams { Person }

// The designs and the approvals, as they are at one moment.
pub fn saved_rows() -> List<List<Text?>> {
  test_db.rows("""
    select project::text from project union all select station::text from station
    union all select route::text from route union all select approval::text from approval order by 1
    """)
}

pub fn approve_in_sql(person: Person, route_name: Str = "A N2 N3") -> Int {
  db.execute("""
    insert into approval (project_id, station_id, route_id, route_name, checker_id, fingerprint)
    values (1, 1, 1, {route_name}, {person.id}, '')
    """)
}

// What a test can hold in the database, to stop the server's writes at a known step.
pub type Hold =
  | turn               // the first project's turn, as another copy of the server may
  | routes             // every route, as another checker's call may
  | approvals_of(Int)  // one route's approvals, so that an edit stops as it withdraws one
  | commits            // the commit of any write to an approval

pub fn holding(hold: Hold, meanwhile: fn()) {
  var patient = test_db.of_scene()
  patient.idle_transaction_timeout = none
  with db.Pool = db.new_pool(), db.Db = patient {
    if hold is :commits {
      _ = db.execute("""
        create function hold() returns trigger language plpgsql
        as 'begin perform pg_advisory_xact_lock(0); return null; end'
        """)
      _ = db.execute("""
        create constraint trigger hold after insert or update on approval initially deferred
        for each row execute function hold()
        """)
    }

    db.transaction_no_retry(tx => {
      match hold {
        :turn => turns.Turn { project_id: 1, is_alone: true }.lock(edit tx)
        :routes => _ = tx.all<Int>("select id from route for update")
        :approvals_of(id) =>
          _ = tx.all<Int>("select id from approval where route_id = {id} for update")
        :commits => tx.execute("select pg_advisory_xact_lock(0)")
      }

      meanwhile()
    })
  }
}
