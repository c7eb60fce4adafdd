// These tests run the real server beside an empty database, on a simulated network and clock.
import json
import keys { FakeKeys }
import server/db { Schema }
import server/scenarios { Reply, TestClient, anonymous, as_user }
import server/test_db

with scenarios

const admin_token: Str = "the admin's token for tests"

// The test database accepts any client, so its password is empty.
with Keys, KeyChecks =
  FakeKeys.with_keys([("DATABASE_URL", "".bytes), ("ADMIN_TOKEN", admin_token.bytes)])

fn with_server(scene: fn()) { test_db.run(main, database.Migrations.steps, scene) }

fn with_token(name: Str, token: Str) -> TestClient {
  as_user(name).with_header("authorization", "Bearer {token}")
}

fn admin() -> TestClient { with_token("admin", admin_token) }

data Person { id: Int, client: TestClient }

fn add_person(name: Str) -> Person {
  body = json.object().put("name", name).put("role", "member").finish()
  id = admin().post("/accounts", body).int_at("id")
  Person { id, client: with_token(name, admin().post("/accounts/{id}/token", "").text_at("token")) }
}

// ## Accounts and projects

test "only staff add projects and hand out tokens, and a new token ends the last one" {
  with_server(() => {
    ann = add_person("ann").client
    expect admin().post("/projects", `{"name":"North line"}`).status() == 201
    expect ann.post("/projects", `{"name":"North line"}`).status() == 403
    expect anonymous().post("/projects", `{"name":"North line"}`).status() == 401
    expect ann.post("/accounts/2/token", "").status() == 403
    expect admin().post("/accounts/2/token", "").status() == 201
    expect ann.post("/projects", `{"name":"North line"}`).status() == 401
  })
}
