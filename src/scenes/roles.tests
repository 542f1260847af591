// Who may use each route.

import json
import server/access_test { Customer }
import server/scenarios { anonymous }
import server/test_db
import /src/main { with_server }
import /src/samples { center }
import ./support/coasts {
  add_contact, add_district, add_village, contact_json, cove, east, village_json, west, with_coast,
  with_four_contacts,
}
import ./support/replies { links, moved, moves }
import ./support/requests {
  add_admin, add_coordinator, add_duty_officer, admin, admin_json, assign, field, held_open, merge,
  report, set_center, undo, with_token,
}

with main

test "a coordinator adds only to their own district, and a duty officer only reads" {
  with_coast("en", 1, cove_in: west, () => {
    (nia, officer) = (add_coordinator("nia", east), add_duty_officer("olga"))
    expect nia.post("/contacts", contact_json("Ana", "en", 1)).status() == 201
    expect nia.post("/contacts", contact_json("Cai", "en", 1, cove)).status() == 403
    expect nia.post("/villages", village_json("Dune", east)).status() == 201
    expect nia.post("/villages", village_json("Dune", west)).status() == 403
    expect nia.post("/districts", `{"name":"West"}`).status() == 403
    expect nia.put("/center", `{"languages":[],"call_limit":0}`).status() == 403
    expect officer.post("/contacts", contact_json("Ben", "en", 1)).status() == 403
    expect officer.get("/contacts").int_at("items.size") == 1
    expect anonymous().get("/contacts").status() == 401
  })
}

test "a coordinator can't choose an outsider's caller, but the repair of their edit can" {
  with_coast("en", 1, cove_in: west, () => {
    ana = add_contact("Ana", "en", 1)
    sina = add_contact("Sina", "en", 1, cove)
    _ = add_contact("Ben", "en", 0)
    expect links() == "Ana<center, Sina<Ana, Ben<Sina"

    nia = add_coordinator("nia", east)
    expect nia.put("/contacts/{sina}/caller", `{"caller":"center"}`).status() == 403
    reply = nia.delete("/contacts/{ana}")
    expect reply.status() == 200 and moves(reply) == [moved(sina, from: ana, to: center)]
  })
}

// A body that each route takes. It needn't be one whose edit is accepted.
fn body_for(method: Str, pattern: Str) -> Text {
  match "{method} {pattern}" {
    "POST /accounts" => admin_json("ivy")
    "PUT /center" => `{"languages":["en"],"call_limit":9}`
    "POST /districts" | "PATCH /villages/:id" | "POST /callouts" => `{"name":"West"}`
    "POST /districts/:id/merge" | "POST /villages/:id/merge" | "POST /contacts/:id/merge" =>
      `{"into":1}`
    "POST /villages" => village_json("Dune", east)
    "POST /villages/:id/transfer" => `{"district_id":2}`
    "POST /contacts" | "POST /contacts/:id/replace" => contact_json("Eru", "en", 1)
    "PUT /contacts/:id/caller" => `{"caller":"center"}`
    "POST /callouts/:id/reports" => `{"contact_id":1,"state":"warned"}`
    "POST /callouts/:id/undo" => `{"contact_id":1}`
    else => "\{}"
  }
}

// This finds each route by itself, including any that's added later.
test "no route makes a change for a token that has ended since the request began" {
  (ending, suffix) = each(("DELETE", ""), ("POST", "/token"))
  with_four_contacts(_ => {
    _ = add_admin("ivy")
    for (method, pattern) in scenarios.served_routes() {
      if method == "GET" { continue }
      id = admin().post("/accounts", admin_json("eve")).int_at("id")
      eve = with_token("eve", admin().post("/accounts/{id}/token", "").text_at("token"))
      reply = held_open(eve, method, pattern.replace(":id", "2"), body_for(method, pattern), () => {
        expect admin().call(ending, "/accounts/{id}{suffix}", "").status() is 201 | 204
      })

      expect (method, pattern, reply.status()) == (method, pattern, 401)
    }
  })
}

// Each customer is a district, whose people all work for the one center.
fn set_up_district(name: Str) -> Customer {
  _ = set_center("en", 9)
  named = json.object().put("name", name).finish()
  (district_id, spare_id) = (add_district(name), add_district(name))
  _ = admin().post("/districts/{spare_id}/merge", json.object().put("into", district_id).finish())
  (coordinator, officer) = (add_coordinator(name, district_id), add_duty_officer("{name} on duty"))

  (village_id, empty_id) = (add_village(name, district_id), add_village(name, district_id))
  ids = List.filled_by(5, _ => add_contact(name, "en", 2, village_id))
  _ = assign(coordinator, ids[1], ids[0])
  _ = merge(coordinator, ids[4], into: ids[3])
  _ = coordinator.delete("/villages/{empty_id}")
  twin_id = add_village(name, district_id)
  _ = coordinator.post("/villages/{twin_id}/merge", field("into", village_id))
  _ = add_village(name, district_id)
  callout_id = officer.post("/callouts", named).int_at("id")
  _ = report(officer, ids[0], "no_answer", callout_id)
  _ = (report(officer, ids[1], "warned", callout_id), undo(officer, ids[1], callout_id))
  Customer {
    people: [coordinator, officer],
    staff: [admin()],
    staff_only: ["/accounts/*", "PUT /center", "POST /districts/*"],
    refused: [
      (officer, "POST PUT PATCH DELETE /* except /callouts/*"),
      (coordinator, "POST PUT PATCH DELETE /callouts/*"),
    ],
    never_changes: [
      ([coordinator], "select id, role, district_id, token_hash::text from account"),
      ([coordinator], "select * from district"),
      ([coordinator], "select languages, call_limit from center"),
      ([coordinator], "select * from callout"),
      ([coordinator], "select * from callout_contact"),
      ([officer], "select * from center"),
      ([officer], "select * from contact"),
      ([officer], "select * from sheet"),
    ],
  }
}

// This finds each route by itself, including any that's added later.
test "each route keeps to the caller's role" {
  set_time_limit(5m)
  access_test.run(with_server, set_up_district, [:shared("/*")], read_rows: test_db.rows)
}
