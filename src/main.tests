// These tests run the real server beside an empty database, on a simulated network and clock.
import json
import keys { FakeKeys }
import tasks
import server/db { Schema }
import server/scenarios {
  Reply, TestClient, anonymous, as_user, becomes_true, day, kill, start, wait,
}
import server/test_db

with scenarios

const admin_token: Str = "the admin's token for tests"

// The test database accepts any client, so its password is empty.
with Keys, KeyChecks =
  FakeKeys.with_keys([("DATABASE_URL", "".bytes), ("ADMIN_TOKEN", admin_token.bytes)])

fn with_server(scene: fn()) { test_db.run(main, database.Migrations.steps, scene) }

fn with_token(name: Str, token: Str) -> TestClient {
  as_user(name).with_header("authorization", "Bearer {token}")
}

fn admin() -> TestClient { with_token("admin", admin_token) }

fn add_account(name: Str, role: Str) -> TestClient {
  body = json.object().put("name", name).put("role", role).finish()
  id = admin().post("/accounts", body).int_at("id")
  with_token(name, admin().post("/accounts/{id}/token", "").text_at("token"))
}

fn add_entity(client: TestClient, kind: Str, name: Str) -> Reply {
  client.post("/entities", json.object().put("kind", kind).put("name", name).finish())
}

test "only an admin hands out tokens, and a new token ends the last one" {
  with_server(() => {
    ed = add_account("ed", "editor")
    expect ed.get("/entities").status() == 200 and anonymous().get("/entities").status() == 401
    expect ed.post("/accounts/2/token", "").status() == 403
    expect admin().post("/accounts/2/token", "").status() == 201
    expect ed.get("/entities").status() == 401
  })
}

test "a name is entered once for each kind, however it's capitalized or spaced" {
  with_server(() => {
    rae = add_account("rae", "reporter")
    expect add_entity(rae, "person", "Ada Vale").status() == 201
    expect add_entity(rae, "person", " ada  VALE").text_at("code") == "name_taken"
    expect add_entity(rae, "company", "Ada Vale").status() == 201
    expect add_entity(rae, "agency", " ").status() == 400
    expect rae.get("/entities").int_at("items.size") == 2
    expect rae.get("/entities?kind=person&name=vale").int_at("items.size") == 1
    expect rae.get("/entities?name=%25").int_at("items.size") == 0
  })
}
