// Changes to villages and districts.

import tasks
import /src/main
import ./support/coasts {
  add_contact, add_district, add_village, bay, contact_json, cove, east, point, post_contact, west,
  with_coast, with_four_contacts, with_two_anas,
}
import ./support/replies { callers, column, links, moves }
import ./support/requests { add_coordinator, admin, field, merge }
import ./support/rows { stored }

with main

// ## Mistaken villages

test "a village can be renamed, and removed only if it has no contacts" {
  with_four_contacts(ids => {
    nia = add_coordinator("nia", east)
    expect callers(nia.patch("/villages/{point}", `{"name":"Bight"}`), "revised_sheets")
      == [ids.ana]
    expect nia.patch("/villages/{cove}", `{"name":"Bight"}`).status() == 403
    expect nia.delete("/villages/{point}").text_at("code") == "village_has_contacts"
    expect nia.delete("/villages/{cove}").status() == 403
    expect admin().delete("/villages/{cove}").status() == 200
    expect column(nia.get("/villages"), "items", "name") == `"Bay" "Bight"`
  })
}

test "a village that was entered twice is merged, and then its duplicate contact can be" {
  with_two_anas(ids => {
    pointe = add_village("Pointe", east)
    rua_t = add_contact("Rua T", "mi", 0, pointe)
    nia = add_coordinator("nia", east)
    expect merge(nia, rua_t, into: ids.rua).text_at("code") == "last_contact"
    expect nia.post("/villages/{pointe}/merge", field("into", point)).body
      == `{"revision":13,"reassigned":[],"cut_off":[],"revised_sheets":[{"contact":4}]}`
    expect column(nia.get("/call-sheets?since=12"), "sheets.0.calls", "village")
      == `"Point" "Point" "Point"`
    expect column(nia.get("/villages"), "items", "name") == `"Bay" "Point"`
    expect column(nia.get("/villages"), "items", "rounds") == "1 2"
    expect merge(nia, rua_t, into: ids.rua).status() == 200
  })
}

test "only an admin merges villages across districts, and either may be empty" {
  with_two_anas(_ => {
    expect add_district("West") == west and add_village("Cove", west) == cove
    (nia, before) = (add_coordinator("nia", east), stored())
    expect nia.post("/villages/{point}/merge", field("into", cove)).status() == 403
    expect nia.post("/villages/{cove}/merge", field("into", point)).status() == 403
    for (id, into, status, code) in [
      (point, point, 400, "merge_with_itself"),
      (point, 99, 404, "unknown_village"),
      (99, point, 404, "unknown_village"),
    ] {
      refused = admin().post("/villages/{id}/merge", field("into", into))
      expect refused.status() == status and refused.text_at("code") == code
    }

    expect stored() == before
    expect admin().post("/villages/{point}/merge", field("into", cove)).status() == 200
    expect column(admin().get("/contacts"), "items", "village_id") == "1 1 1 3 3 3"
    expect links() == "Ana<center, Ana T<center, Sina<Ana, Hemi<Ana T, Rua<Hemi, Tai<Hemi"
    expect admin().get("/gaps").body == `{"revision":13,"villages":[],"contacts":[]}`

    kove = add_village("Kove", east)
    expect admin().post("/villages/{kove}/merge", field("into", cove)).json_at("revised_sheets")
      == "[]"
    expect admin().get("/villages").json_at("items")
      == `[{"id":1,"name":"Bay","district_id":1,"rounds":1},{"id":3,"name":"Cove","district_id":2,"rounds":2}]`
  })
}

test "when two villages are merged into each other as a contact is added, nobody is lost" {
  with_two_anas(_ => {
    statuses = simulate(only: [], () => tasks.map_index(3, at => match at {
      2 => post_contact("Eru", "mi", 0).status()
      else => admin().post("/villages/{at + 1}/merge", field("into", 2 - at)).status()
    }))

    expect statuses[..2].sorted() == [200, 404] and statuses[2] is 201 | 404
    tree = stored().tree
    expect tree.villages.size == 1 and tree.rounds().size == if statuses[2] == 201 { 7 } else { 6 }
  })
}

// ## Districts

test "a coordinator hands a village over, and its calls and their rights go with it" {
  with_coast("en", 2, cove_in: west, () => {
    _ = add_contact("Ana", "en", 1)
    _ = add_contact("Eru", "en", 1, cove)
    cai = add_contact("Cai", "en", 0, point)
    expect links() == "Ana<center, Eru<center, Cai<Ana"

    (nia, sam) = (add_coordinator("nia", east), add_coordinator("sam", west))
    expect sam.post("/villages/{point}/transfer", field("district_id", west)).status() == 403
    expect nia.post("/villages/{point}/transfer", `{"district_id":9}`).status() == 404
    expect nia.post("/villages/{point}/transfer", field("district_id", west)).status() == 200
    expect links() == "Ana<center, Eru<center, Cai<Eru"
    expect nia.patch("/contacts/{cai}", `{"name":"Kai"}`).status() == 403
    expect sam.patch("/contacts/{cai}", `{"name":"Kai"}`).status() == 200
  })
}

test "combined districts share their villages and coordinators, and keep their calls" {
  with_four_contacts(_ => {
    nia = add_coordinator("nia", east)
    expect nia.post("/districts/{west}/merge", field("into", east)).status() == 403
    expect admin().post("/districts/{east}/merge", field("into", east)).status() == 400
    expect moves(admin().post("/districts/{east}/merge", field("into", west))) == []
    expect admin().get("/districts").json_at("items") == `[{"id":2,"name":"West"}]`
    for village_id in [bay, cove] {
      expect nia.post("/contacts", contact_json("Eru", "en", 0, village_id)).status() == 201
    }
  })
}

test "when two districts are merged into each other at once, one is left" {
  with_coast("en", 1, cove_in: west, () => {
    statuses = tasks.map_index(
      2,
      i => admin().post("/districts/{i + 1}/merge", "\{\"into\":{2 - i}}").status(),
    )
    expect statuses.sorted() == [200, 404] and admin().get("/districts").int_at("items.size") == 1
  })
}
