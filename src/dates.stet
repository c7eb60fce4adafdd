// Dates approvals and withdrawals by the database's clock, from after their call has its locks.
// `now()` won't do, since that's from before whatever the call waited for.
import sql
import server/db { Tx }
import server/row

// All that one call approves or withdraws has one date. A call that writes it all in one statement
// passes `:of_statement`, which takes no round trip. Any other passes what `read_clock` gave it.
pub type Date = of_statement | read_earlier(Moment)

// The call has to have its locks by now.
pub fn read_clock(edit tx: Tx) -> Date {
  :read_earlier(row.required(tx.one<Moment>("select clock_timestamp()")))
}

pub fn Date.in_sql(self) -> sql.Fragment<Date> {
  match self {
    :of_statement => "statement_timestamp()"
    :read_earlier(moment) => "{moment}"
  }
}
