// Who sends the requests in a scene, and the requests that several scenes send.

import json { Json }
import tasks
import server/scenarios { Reply, TestClient, as_user, wait }
import /src/main { admin_token }

pub fn field<T: Json>(name: Str, value: T) -> Text { "\{\"{name}\":{json.encode(value)}}" }

pub fn words(text: Str) -> List<Text> { text.words().map(word => copy word) }

pub fn new_id(reply: Reply) -> Int {
  expect reply.status() == 201
  reply.int_at("id")
}

// ## Accounts

pub fn with_token(name: Str, token: Str) -> TestClient {
  as_user(name).with_header("authorization", "Bearer {token}")
}

pub fn admin() -> TestClient { with_token("admin", admin_token) }

fn add_account(name: Str, body: Str) -> TestClient {
  id = admin().post("/accounts", body).int_at("id")
  with_token(name, admin().post("/accounts/{id}/token", "").text_at("token"))
}

pub fn add_duty_officer(name: Str) -> TestClient {
  add_account(name, json.object().put("name", name).put("role", "duty_officer").finish())
}

pub fn coordinator_json(name: Str, district_id: Int) -> Text {
  json.object()
    .put("name", name)
    .put("role", "coordinator")
    .put("district_id", district_id)
    .finish()
}

pub fn add_coordinator(name: Str, district_id: Int) -> TestClient {
  add_account(name, coordinator_json(name, district_id))
}

pub fn admin_json(name: Str) -> Text {
  json.object().put("name", name).put("role", "admin").finish()
}

pub fn add_admin(name: Str) -> TestClient { add_account(name, admin_json(name)) }

// The request signs in at once, but `meanwhile` runs before the end of its body has arrived.
pub fn held_open(client: TestClient, method: Str, path: Str, body: Str, meanwhile: fn()) -> Reply {
  (reply, _) = tasks.all(
    () => client.with_slow_body(1s).call(method, path, body),
    () => {
      wait(200ms)
      meanwhile()
    },
  )
  reply
}

// ## The tree

pub fn set_center(languages: Str, call_limit: Int) -> Reply {
  body = json.object().put("languages", words(languages)).put("call_limit", call_limit)
  admin().put("/center", body.finish())
}

pub fn set_phones(id: Int, numbers: Str) -> Reply {
  admin().patch("/contacts/{id}", field("phones", words(numbers)))
}

pub fn merge(client: TestClient, duplicate: Int, into: Int) -> Reply {
  client.post("/contacts/{duplicate}/merge", field("into", into))
}

pub fn assign(client: TestClient, id: Int, caller: Int) -> Reply {
  body = json.object().object("caller", json.object().put("contact", caller)).finish()
  client.put("/contacts/{id}/caller", body)
}

// ## Call-outs

pub fn report(client: TestClient, contact_id: Int, state: Str, callout_id: Int = 1) -> Reply {
  body = json.object().put("contact_id", contact_id).put("state", state).finish()
  client.post("/callouts/{callout_id}/reports", body)
}

pub fn report_all(client: TestClient, reports: [(Int, Str)]) {
  for (id, state) in reports { expect report(client, id, state).status() == 200 }
}

pub fn undo(client: TestClient, contact_id: Int, callout_id: Int = 1) -> Reply {
  client.post("/callouts/{callout_id}/undo", field("contact_id", contact_id))
}
