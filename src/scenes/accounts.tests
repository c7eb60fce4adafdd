// Staff add accounts and projects, and say who does what in each.
import server/scenarios { TestClient, anonymous }
import /src/main { with_server }
import ./helpers/teams { Team, add_person, add_team, admin, with_token }

with main

test "only staff add projects and hand out tokens, and a new token ends the last one" {
  with_server(() => {
    ann = add_person("ann").client
    expect admin().post("/projects", `{"name":"North line"}`).status() == 201
    expect ann.post("/projects", `{"name":"North line"}`).status() == 403
    expect anonymous().post("/projects", `{"name":"North line"}`).status() == 401
    expect ann.post("/accounts/2/token", "").status() == 403
    expect admin().post("/accounts/2/token", "").status() == 201
    expect ann.post("/projects", `{"name":"North line"}`).status() == 401
  })
}

test "the admin's token is a setting, so the API doesn't say that it has replaced it" {
  with_server(() => {
    refused = admin().post("/accounts/1/token", "")
    expect refused.status() == 409 and refused.text_at("code") == "token_is_a_setting"
  })
}

test "whoever asks for whose token, each account is left with just its latest" {
  requests = [(each(0, 1), each(0..3)), (each(0, 1), each(0..3))]
  with_server(() => {
    _ = admin().post("/accounts", `{"name":"sam","role":"staff"}`)
    sam = with_token("sam", admin().post("/accounts/2/token", "").text_at("token"))

    // Each account's tokens, oldest first.
    var held: List<List<TestClient>> = [[admin()], [sam], [add_person("ann").client]]
    for (asker, owner) in requests {
      reply = held[asker][held[asker].size - 1].post("/accounts/{owner + 1}/token", "")
      expect reply.status() == 201 or owner == 0
      if reply.status() == 201 { held[owner].push(with_token("new", reply.text_at("token"))) }
    }

    for clients in held {
      for at, client in clients {
        expect client.get("/projects").status() == if at == clients.size - 1 { 200 } else { 401 }
      }
    }
  })
}

test "people see the projects that they are in" {
  with_server(() => {
    (north, _) = (add_team("north"), add_team("south"))
    expect admin().get("/projects").int_at("items.size") == 2
    expect north.checker.client.get("/projects").json_at("items") == `[{"id":1,"name":"north"}]`
    expect north.remove(north.checker) == 204
    expect north.checker.client.get("/projects").int_at("items.size") == 0
    unknown = Team { ..copy north, project: "/projects/9" }
    expect unknown.join(north.checker, "checker") == 404
  })
}

test "a designer never becomes a checker in the same project, even after leaving it" {
  with_server(() => {
    (north, south) = (add_team("north"), add_team("south"))
    expect north.join(north.designer, "checker") == 409
    expect north.remove(north.designer) == 204
    expect north.join(north.designer, "checker") == 409
    expect admin().get("{north.project}/members").json_at("items.0.is_removed") == "true"
    expect north.join(north.designer, "designer") == 204
    expect south.join(north.designer, "checker") == 204
  })
}
