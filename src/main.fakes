// Runs the real server beside an empty database, on a simulated network and clock. A file of tests
// in scenes/ gets all that by saying `with main`.
import keys { FakeKeys }
import sql
import server/db { Schema }
import server/scenarios
import server/test_db

with scenarios

pub const admin_token: Str = "the admin's token for tests"

// The test database accepts any client, so its password is empty.
with Keys, KeyChecks =
  FakeKeys.with_keys([("DATABASE_URL", "".bytes), ("ADMIN_TOKEN", admin_token.bytes)])

pub fn with_server(scene: fn()) { test_db.run(main, database.Migrations.steps, scene) }

// The database has had only its first migrations, and holds these rows, when the server starts.
pub fn with_upgraded_server(step_count: Size, inserts: [Sql], scene: fn()) {
  test_db.run(main, database.Migrations.steps[..step_count], inserts: inserts, scene)
}
