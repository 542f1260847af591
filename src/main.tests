// These tests run the real server beside an empty database, on a simulated network and clock.

import json
import keys { FakeKeys }
import server/db { Schema }
import server/scenarios { TestClient, anonymous, as_user }
import server/test_db

with scenarios

const admin_token: Str = "the admin's token for tests"

// The test database accepts any client, so its password is empty.
with Keys, KeyChecks =
  FakeKeys.with_keys([("DATABASE_URL", "".bytes), ("ADMIN_TOKEN", admin_token.bytes)])

fn with_server(scene: fn()) { test_db.run(main, database.Migrations.steps, scene) }

fn with_token(name: Str, token: Str) -> TestClient {
  as_user(name).with_header("authorization", "Bearer {token}")
}

fn admin() -> TestClient { with_token("admin", admin_token) }

fn add_account(name: Str, body: Str) -> TestClient {
  id = admin().post("/accounts", body).int_at("id")
  with_token(name, admin().post("/accounts/{id}/token", "").text_at("token"))
}

fn add_duty_officer(name: Str) -> TestClient {
  add_account(name, json.object().put("name", name).put("role", "duty_officer").finish())
}

// ## Accounts

test "only an admin hands out tokens, and a new token ends the last one" {
  with_server(() => {
    officer = add_duty_officer("olga")
    expect anonymous().post("/accounts/2/token", "").status() == 401
    expect officer.post("/accounts/2/token", "").status() == 403
    expect admin().post("/accounts/2/token", "").status() == 201
    expect officer.post("/accounts/2/token", "").status() == 401
  })
}

test "a removed account can't sign in, and the first admin stays" {
  with_server(() => {
    officer = add_duty_officer("olga")
    expect admin().get("/accounts").text_at("items.1.name") == "olga"
    expect admin().delete("/accounts/2").status() == 204
    expect officer.get("/accounts").status() == 401
    expect admin().delete("/accounts/1").status() == 409
    expect admin().get("/accounts").int_at("items.size") == 1
  })
}
