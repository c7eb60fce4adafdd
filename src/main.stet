// A design review service that finds what protects the sides of a train's route. Any number of
// copies can share the database. NOTES.md lists what must always hold.

import cores
import keys
import settings
import system
import server/config
import server/db { Db, Tx }
import server/http
import server/slots
import server/verbs
import ./access { Role }
import ./accounts
import ./approvals
import ./database
import ./projects
import ./reviews
import ./routes
import ./stations
import ./turns
import ./wire

// An approval can only be added by the functions whose claims say when it may.
claim never uses access.Checker.approvals except [approvals.save]
claim never uses approvals.save except [approvals.approve, approvals.approve_many]

// A design or an approval is only written once its transaction has asked for the project's lock.
claim before access.Designer.own_project(_) inside verbs.change_once { turns.Turn.lock returned _ }
claim before access.Designer.stations(_) inside verbs.change_once { turns.Turn.lock returned _ }
claim before access.Designer.routes(_) inside verbs.change_once { turns.Turn.lock returned _ }
claim before access.Checker.approvals(_) inside verbs.change_once { turns.Turn.lock returned _ }

claim before access.Member.withdraw(_, _, _, _, _) inside verbs.change_once {
  turns.Turn.lock returned _
}

fn add_routes(edit router: http.Router<Text>) {
  accounts.add_routes(edit router)
  projects.add_routes(edit router)
  stations.add_routes(edit router)
  routes.add_routes(edit router)
  reviews.add_routes(edit router)
  approvals.add_routes(edit router)
  router.health("/healthz", () => true)
}

// HOSTS lists the names that the server answers to, and DATABASE_URL names the database.
fn main() {
  system.private_file_modes()  // so that this machine's other users can't read what it saves
  host = settings.host("HOST") else "127.0.0.1"
  port = settings.port("PORT") else 8080
  admin_token = Keys.get("ADMIN_TOKEN") else fail config.invalid("ADMIN_TOKEN", "it isn't set")
  if not keys.has_min_size(admin_token, 16) {
    fail config.invalid("ADMIN_TOKEN", "it's under 16 bytes, so it could be guessed")
  }

  http_config = http.Config { max_body: 65_536, staff_role: Int(Role.staff) }

  // Check the settings first, since a migration can't be undone.
  http_config.validate(host)

  // What a handler has checked is still true when it commits, because a project's writes take
  // turns. A long serializable transaction would keep losing to short ones, even of other projects.
  var opened = db.open_from_settings(db.all_read_committed())
  opened.migrate<database.Migrations>()

  // Up to four cores serve requests. They share what's created above, the database's
  // connections, and the projects' queues.
  with slots.Slots = slots.SlotTable.new() {
    cores.each(config.core_count(port), _ => {
      with Db = opened {
        http.serve(
          host,
          port,
          http_config,
          request => access.sign_in(request, admin_token),
          wire.errors,
          add_routes,
        )
      }
    })
  }
}
