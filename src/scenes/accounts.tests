// Accounts and their tokens.

import random
import tasks
import server/scenarios { anonymous }
import /src/main { admin_token, with_server }
import ./support/choices { Seed, one_of }
import ./support/coasts { west, with_coast }
import ./support/requests {
  add_admin, add_duty_officer, admin, admin_json, coordinator_json, held_open, new_id, with_token,
}

with main

test "only an admin hands out tokens, and a new token ends the last one" {
  with_server(() => {
    officer = add_duty_officer("olga")
    expect anonymous().post("/accounts/2/token", "").status() == 401
    expect officer.post("/accounts/2/token", "").status() == 403
    expect admin().post("/accounts/2/token", "").status() == 201
    expect officer.post("/accounts/2/token", "").status() == 401
  })
}

test "a repeated request for a token makes a new one and ends the first, whatever its key" {
  with_server(() => {
    id = new_id(admin().post("/accounts", `{"name":"olga","role":"duty_officer"}`))
    client = admin().with_header("idempotency-key", "k")
    replies = List.filled_by(2, _ => client.post("/accounts/{id}/token", ""))
    expect replies.map(reply => reply.status()) == [201, 201]

    holders = replies.map(reply => with_token("olga", reply.text_at("token")))
    expect holders.map(holder => holder.get("/gaps").status()) == [401, 200]
  })
}

test "a removed account can't sign in, and the first admin stays" {
  with_server(() => {
    officer = add_duty_officer("olga")
    expect admin().get("/accounts").text_at("items.1.name") == "olga"
    expect admin().delete("/accounts/2").status() == 204
    expect officer.get("/accounts").status() == 401
    expect admin().delete("/accounts/1").status() == 409
    expect admin().get("/accounts").int_at("items.size") == 1
  })
}

test "an admin can't make a token for the first admin, which would outlast their own account" {
  with_server(() => {
    reply = add_admin("eve").post("/accounts/1/token", "")
    expect reply.status() == 409 and reply.text_at("code") == "first_admin"
  })
}

test "an admin who is removed during a request doesn't get another admin's token" {
  with_server(() => {
    (eve, ivy) = (add_admin("eve"), add_admin("ivy"))
    reply = held_open(eve, "POST", "/accounts/3/token", "\{}", () => {
      expect admin().delete("/accounts/2").status() == 204
    })

    expect reply.status() == 401 and ivy.get("/accounts").status() == 200
  })
}

test "when two admins remove each other at once, one stays" {
  with_server(() => {
    admins = [add_admin("eve"), add_admin("ivy")]
    statuses = simulate(only: [], () => {
      tasks.map_index(2, at => admins[at].delete("/accounts/{3 - at}").status())
    })

    expect statuses.sorted() == [204, 401] and admin().get("/accounts").int_at("items.size") == 2
  })
}

// Every token that was ever given out is tried after each step. Account 1 begins with ADMIN_TOKEN.
test "only the latest token of an account that's still there signs in" (seed: Seed) {
  with_server(() => {
    var rng = random.new(u64(seed)), issued: List<Text> = [admin_token]
    var latest = Map<Int, Text>.of_pairs([(1, admin_token)])
    for name in ["eve", "ivy", "una"] { _ = admin().post("/accounts", admin_json(name)) }
    for _ in 0..10 {
      (client, id) = (with_token("someone", one_of(edit rng, latest.values())), rng.between(1, 4))
      if rng.chance(0.2) {
        if client.delete("/accounts/{id}").status() == 204 { latest.swap_remove(id) }
      } else {
        reply = client.post("/accounts/{id}/token", "")
        if reply.status() == 201 {
          latest[id] = reply.text_at("token")
          issued.push(reply.text_at("token"))
        }
      }

      for token in issued {
        expect with_token("someone", token).get("/accounts").status()
          == if latest.values().has(token) { 200 } else { 401 }
      }
    }
  })
}

test "a coordinator, and nobody else, has a district" {
  with_coast("en", 1, cove_in: west, () => {
    expect admin().post("/accounts", coordinator_json("nia", 9)).status() == 404
    expect admin().post("/accounts", `{"name":"nia","role":"coordinator"}`).status() == 400
    expect admin().post("/accounts", `{"name":"nia","role":"admin","district_id":1}`).status()
      == 400
  })
}
