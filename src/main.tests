// These tests run the real server beside an empty database, on a simulated network and clock.

import json { Json }
import random { Rng }
import sql
import tasks
import server/access_test { Customer }
import server/db { Schema }
import server/scenarios {
  PeerResponse, Reply, TestClient, anonymous, becomes_true, kill, move_clock, set_peer, start, wait,
}
import server/test_db
import ./callout { CallOut, Report, State }
import ./edits { Corrections, Edit, Reach }
import ./repair
import ./rerouting
import ./sheets { Sheet }
import ./store
import ./tree {
  Caller, Center, ContactId, Details, District, DistrictId, Language, Name, Phone, Tree, Village,
  VillageId,
}
import ./scenes/support/coasts {
  add_contact, add_district, add_village, ana, bay, ben, contact_json, cove, east, hemi, point, rua,
  sina, tai, village_json, west, with_callout, with_coast, with_four_contacts, with_two_anas,
}
import ./scenes/support/replies { calls, column, gaps, links, no_changes, refusal }
import ./scenes/support/requests {
  add_admin, add_coordinator, add_duty_officer, admin, admin_json, assign, coordinator_json, field,
  held_open, report, report_all, set_center, set_phones, undo, with_token,
}
import ./scenes/support/rows { hold, refusal_of, stored, stored_callout, write_rows }

with main

pub fn with_server(scene: fn()) { test_db.run(main, database.Migrations.steps, scene) }

// The server starts on an older database, which has these rows. Its last migration is the one whose
// statement has the words `up_to`.
pub fn with_older_database(up_to: Str, rows: Sql, scene: fn()) {
  steps = database.Migrations.steps
  last = steps.find_where(step => step.statement().with_placeholders().contains(up_to))
    else panic("no migration has those words")
  test_db.run(main, steps[..last + 1], inserts: [rows], scene)
}

// ## Accounts

test "only an admin hands out tokens, and a new token ends the last one" {
  with_server(() => {
    officer = add_duty_officer("olga")
    expect anonymous().post("/accounts/2/token", "").status() == 401
    expect officer.post("/accounts/2/token", "").status() == 403
    expect admin().post("/accounts/2/token", "").status() == 201
    expect officer.post("/accounts/2/token", "").status() == 401
  })
}

test "a removed account can't sign in, and the first admin stays" {
  with_server(() => {
    officer = add_duty_officer("olga")
    expect admin().get("/accounts").text_at("items.1.name") == "olga"
    expect admin().delete("/accounts/2").status() == 204
    expect officer.get("/accounts").status() == 401
    expect admin().delete("/accounts/1").status() == 409
    expect admin().get("/accounts").int_at("items.size") == 1
  })
}

test "an admin can't make a token for the first admin, which would outlast their own account" {
  with_server(() => {
    reply = add_admin("eve").post("/accounts/1/token", "")
    expect reply.status() == 409 and reply.text_at("code") == "first_admin"
  })
}

test "an admin who is removed during a request doesn't get another admin's token" {
  with_server(() => {
    (eve, ivy) = (add_admin("eve"), add_admin("ivy"))
    reply = held_open(eve, "POST", "/accounts/3/token", "\{}", () => {
      expect admin().delete("/accounts/2").status() == 204
    })

    expect reply.status() == 401 and ivy.get("/accounts").status() == 200
  })
}

test "when two admins remove each other at once, one stays" {
  with_server(() => {
    admins = [add_admin("eve"), add_admin("ivy")]
    statuses = simulate(only: [], () => {
      tasks.map_index(2, at => admins[at].delete("/accounts/{3 - at}").status())
    })

    expect statuses.sorted() == [204, 401] and admin().get("/accounts").int_at("items.size") == 2
  })
}

// Every token that was ever given out is tried after each step. Account 1 begins with ADMIN_TOKEN.
test "only the latest token of an account that's still there signs in" (seed: Seed) {
  with_server(() => {
    var rng = random.new(u64(seed)), issued: List<Text> = [admin_token]
    var latest = Map<Int, Text>.of_pairs([(1, admin_token)])
    for name in ["eve", "ivy", "una"] { _ = admin().post("/accounts", admin_json(name)) }
    for _ in 0..10 {
      (client, id) = (with_token("someone", one_of(edit rng, latest.values())), rng.between(1, 4))
      if rng.chance(0.2) {
        if client.delete("/accounts/{id}").status() == 204 { latest.swap_remove(id) }
      } else {
        reply = client.post("/accounts/{id}/token", "")
        if reply.status() == 201 {
          latest[id] = reply.text_at("token")
          issued.push(reply.text_at("token"))
        }
      }

      for token in issued {
        expect with_token("someone", token).get("/accounts").status()
          == if latest.values().has(token) { 200 } else { 401 }
      }
    }
  })
}

// ## Building the tree

test "new contacts are given callers, and outlast a restart" {
  with_coast("en", 1, cove_in: west, () => {
    expect add_contact("Ana", "en mi", 1).body
      == `{"id":1,"revision":7,"reassigned":[{"contact_id":1,"from":"nobody","to":"center"}],"cut_off":[],"revised_sheets":["center"]}`
    expect add_contact("Ben", "mi", 0).json_at("reassigned.0.to") == `{"contact":1}`
    expect add_contact("Cai", "sm", 0).json_at("cut_off") == "[3]"

    kill()
    start([])
    expect links() == "1<center 2<1 3<nobody"
    expect admin().get("/contacts/2").body
      == `{"id":2,"name":"Ben","phones":["+64555"],"village_id":1,"languages":["mi"],"call_limit":0,"caller":{"contact":1},"round":2}`
    expect admin().get("/districts").text_at("items.1.name") == "West"
  })
}

test "a change to the center mends the tree" {
  with_coast("en", 2, cove_in: west, () => {
    _ = (add_contact("Ana", "en", 0), add_contact("Cai", "sm", 1))
    expect set_center("en sm", 2).status() == 200 and links() == "1<center 2<center"
    expect set_center("sm", 2).json_at("cut_off") == "[1]" and links() == "1<nobody 2<center"
    expect admin().get("/center").body == `{"languages":["sm"],"call_limit":2}`
  })
}

test "bad details and unknown places are refused" {
  with_coast("en", 1, cove_in: west, () => {
    expect add_contact(" ", "en", 1).status() == 400
    expect add_contact("Ana", "", 1).status() == 400 and add_contact("Ana", "EN", 1).status() == 400
    expect add_contact("Ana", "en", -1).status() == 400
    expect add_contact("Ana", "en", 1, village_id: 9).text_at("code") == "unknown_village"
    expect admin().post("/villages", village_json("Dune", 9)).text_at("code") == "unknown_district"
    expect links() == "" and admin().get("/contacts/1").status() == 404
  })
}

test "contacts who are added at once don't share the center's last call" {
  with_coast("en", 1, cove_in: west, () => {
    statuses = tasks.map_index(4, _ => add_contact("Ana", "en", 0).status())
    expect statuses.all(status => status == 201)
    expect links().count("center") == 1 and links().count("nobody") == 3
  })
}

test "a retry doesn't add a contact twice, even if a reply is lost" {
  with_coast("en", 1, cove_in: west, () => {
    (client, body) = (admin().with_header("idempotency-key", "k"), contact_json("Ana", "en", 1))
    _ = simulate(only: [:lost_reply], () => client.post("/contacts", body))
    expect client.post("/contacts", body).status() == 201
    expect admin().get("/contacts").int_at("items.size") == 1
  })
}

// ## Coordinators

test "a coordinator, and nobody else, has a district" {
  with_coast("en", 1, cove_in: west, () => {
    expect admin().post("/accounts", coordinator_json("nia", 9)).status() == 404
    expect admin().post("/accounts", `{"name":"nia","role":"coordinator"}`).status() == 400
    expect admin().post("/accounts", `{"name":"nia","role":"admin","district_id":1}`).status()
      == 400
  })
}

test "a coordinator adds only to their own district, and a duty officer only reads" {
  with_coast("en", 1, cove_in: west, () => {
    (nia, officer) = (add_coordinator("nia", east), add_duty_officer("olga"))
    expect nia.post("/contacts", contact_json("Ana", "en", 1)).status() == 201
    expect nia.post("/contacts", contact_json("Cai", "en", 1, cove)).status() == 403
    expect nia.post("/villages", village_json("Dune", east)).status() == 201
    expect nia.post("/villages", village_json("Dune", west)).status() == 403
    expect nia.post("/districts", `{"name":"West"}`).status() == 403
    expect nia.put("/center", `{"languages":[],"call_limit":0}`).status() == 403
    expect officer.post("/contacts", contact_json("Ben", "en", 1)).status() == 403
    expect officer.get("/contacts").int_at("items.size") == 1
    expect anonymous().get("/contacts").status() == 401
  })
}

// ## People who leave

test "when someone leaves, only those whom they called get new callers" {
  with_four_contacts(() => {
    expect add_coordinator("sam", west).delete("/contacts/1").status() == 403
    reply = add_coordinator("nia", east).delete("/contacts/1")
    expect reply.int_at("reassigned.size") == 2 and reply.json_at("cut_off") == "[]"
    expect links() == "2<center 3<2 4<2"
    expect admin().delete("/contacts/1").status() == 404
  })
}

test "the last caller with a language leaves a gap, until another comes" {
  with_four_contacts(() => {
    expect admin().delete("/contacts/2").json_at("cut_off") == "[4]"
    expect links() == "1<center 3<1 4<nobody"
    expect admin().patch("/contacts/3", `{"languages":["en","sm"]}`).status() == 200
    expect links() == "1<center 3<1 4<3"
  })
}

test "a lower limit takes calls away, and leaves the other details" {
  with_four_contacts(() => {
    expect admin().patch("/contacts/1", `{"call_limit":1}`).int_at("reassigned.size") == 1
    expect links() == "1<center 2<1 3<2 4<2"
    expect admin().get("/contacts/1").json_at("languages") == `["en","mi"]`
    expect admin().patch("/contacts/1", `{"call_limit":null}`).status() == 400
  })
}

test "a village's last contact can only be replaced, by someone in that village" {
  with_four_contacts(() => {
    expect admin().delete("/contacts/3").text_at("code") == "last_contact"
    expect admin().patch("/contacts/3", field("village_id", bay)).text_at("code") == "last_contact"
    expect admin().post("/contacts/3/replace", contact_json("Eru", "en", 0)).status() == 409
    expect links() == "1<center 2<1 3<1 4<2"

    reply = admin().post("/contacts/3/replace", contact_json("Eru", "mi", 0, point))
    expect reply.status() == 201 and links() == "1<center 2<1 4<2 {reply.int_at("id")}<1"
  })
}

test "a successor takes over only the calls that they can make" {
  with_four_contacts(() => {
    expect admin().post("/contacts/1/replace", contact_json("Eru", "en", 1)).status() == 201
    expect links() == "2<5 3<2 4<2 5<center"
  })
}

test "when a village's last two contacts are removed at once, one stays" {
  with_coast("en", 2, cove_in: west, () => {
    _ = (add_contact("Ana", "en", 1), add_contact("Ben", "en", 1))
    statuses = tasks.map_index(2, i => admin().delete("/contacts/{i + 1}").status())
    expect statuses.sorted() == [200, 409]
    expect links() == if statuses[0] == 200 { "2<center" } else { "1<center" }
  })
}

// ## Duplicates

test "a merged contact has both records' phones, languages and calls, within one limit" {
  with_four_contacts(() => {
    expect admin().patch("/contacts/1", `{"phones":["111","+64555"]}`).status() == 200
    expect add_coordinator("nia", east).post("/contacts/1/merge", `{"into":2}`).status() == 200
    expect links() == "2<center 3<2 4<2"
    expect admin().get("/contacts/2").body
      == `{"id":2,"name":"Ben","phones":["+64555","111"],"village_id":1,"languages":["en","sm","mi"],"call_limit":2,"caller":"center","round":1}`
  })
}

test "a merge that's refused changes nothing" {
  with_four_contacts(() => {
    _ = (add_contact("Eru", "en", 0, cove), add_contact("Fai", "en", 0, cove))
    (nia, before) = (add_coordinator("nia", east), admin().get("/contacts").body)
    expect nia.post("/contacts/1/merge", `{"into":1}`).status() == 400
    expect nia.post("/contacts/1/merge", `{"into":9}`).status() == 404
    expect nia.post("/contacts/9/merge", `{"into":1}`).status() == 404
    expect nia.post("/contacts/3/merge", `{"into":1}`).text_at("code") == "last_contact"
    expect nia.post("/contacts/1/merge", `{"into":5}`).status() == 403
    expect nia.post("/contacts/5/merge", `{"into":1}`).status() == 403
    expect admin().get("/contacts").body == before
  })
}

test "a merge that would cost a village its warning is refused, until the limit is raised" {
  with_two_anas(() => {
    (client, before) = (admin().with_header("idempotency-key", "k"), admin().get("/contacts").body)
    refused = client.post("/contacts/2/merge", `{"into":1}`)
    expect refused.status() == 409 and refused.text_at("code") == "would_cut_off"
    expect refused.contains("3 people") and refused.contains("raising the survivor's call limit")
    expect admin().get("/contacts").body == before
    expect admin().get("/gaps").body == `{"revision":10,"villages":[],"contacts":[]}`

    expect admin().patch("/contacts/1", `{"call_limit":2}`).status() == 200
    expect client.post("/contacts/2/merge", `{"into":1}`).json_at("cut_off") == "[]"
    expect links() == "1<center 3<1 4<1 5<4 6<4"
    expect column(admin().get("/villages"), "items", "rounds") == "1 2"
  })
}

test "one person who would be cut off is enough, and the merge's other refusals come first" {
  with_two_anas(() => {
    expect admin().post("/contacts/1/merge", `{"into":2}`).contains("cut off 1 person.")

    ten_phones = List.filled_by(10, at => "10{at}")
    _ = admin().patch("/contacts/1", json.object().put("phones", ten_phones).finish())
    expect admin().post("/contacts/1/merge", `{"into":2}`).text_at("code") == "too_much_to_merge"
  })
}

test "a merge is judged by the tree that it's made to, even if that has only just changed" {
  with_two_anas(() => {
    _ = admin().patch("/contacts/1", `{"call_limit":2}`)
    (merge, lowering) = simulate(
      only: [],
      () => tasks.all(
        () => admin().post("/contacts/2/merge", `{"into":1}`),
        () => admin().patch("/contacts/1", `{"call_limit":1}`),
      ),
    )

    expect lowering.status() == 200
    if lowering.int_at("revision") == 12 {
      expect merge.text_at("code") == "would_cut_off"
    } else {
      expect merge.json_at("cut_off") == "[]"
    }
  })
}

test "a merge is accepted if its repair finds callers for all who were reached" {
  with_two_anas(() => {
    expect admin().patch("/contacts/3", `{"languages":["sm","en"]}`).status() == 200
    expect admin().post("/contacts/2/merge", `{"into":1}`).json_at("cut_off") == "[]"
    expect links() == "1<center 3<center 4<1 5<4 6<4"
  })
}

test "a lower limit is always recorded, and those whom it cuts off don't hold up a merge" {
  with_two_anas(() => {
    expect admin().patch("/contacts/2", `{"call_limit":0}`).json_at("cut_off") == "[4,5,6]"
    expect admin().post("/contacts/2/merge", `{"into":1}`).json_at("cut_off") == "[]"
  })
}

// ## Repeats

test "a phone or a language that's listed twice is kept once, at its first place" {
  with_two_anas(() => {
    body = `{"phones":["1002","1001","1002"],"languages":["mi","mi"]}`
    expect admin().patch("/contacts/5", body).status() == 200
    (record, sheets) = (admin().get("/contacts/5"), admin().get("/call-sheets?since=10"))
    expect record.json_at("phones") == `["1002","1001"]` and record.json_at("languages") == `["mi"]`
    expect sheets.json_at("sheets.0.calls.0")
      == `{"id":5,"name":"Rua","phones":["1002","1001"],"village":"Point","languages":["mi"]}`

    expect set_center("en en", 2).status() == 200
    expect admin().get("/center").json_at("languages") == `["en"]`
  })
}

test "repeats don't count toward a merge's limit, but they do toward a request's" {
  with_two_anas(() => {
    expect set_phones(5, "1001 ".repeat(10)).status() == 200
      and set_phones(6, "1002").status() == 200
    expect admin().post("/contacts/6/merge", `{"into":5}`).status() == 200
    expect admin().get("/contacts/5").json_at("phones") == `["1001","1002"]`
    expect set_phones(5, "1001 ".repeat(11)).status() == 400
    expect add_contact("Eru", "mi ".repeat(31), 0).status() == 400
  })
}

test "records that were saved with repeats still load, and a merge keeps each once" {
  with_two_anas(() => {
    write_rows("update center set languages = array['en', 'en']")
    write_rows("""
      update contact set phones = array_fill('100' || id, array[10]),
        languages = array_fill('mi'::text, array[30]) where id >= 5
      """)

    expect admin().patch("/contacts/5", `{"name":"Ru"}`).status() == 200
    expect admin().post("/contacts/6/merge", `{"into":5}`).status() == 200
    record = admin().get("/contacts/5")
    expect record.json_at("phones") == `["1005","1006"]` and record.json_at("languages") == `["mi"]`
  })
}

// ## Districts

test "a coordinator hands a village over, and its calls and their rights go with it" {
  with_coast("en", 2, cove_in: west, () => {
    _ = (add_contact("Ana", "en", 1), add_contact("Eru", "en", 1, cove))
    _ = add_contact("Cai", "en", 0, point)
    expect links() == "1<center 2<center 3<1"

    (nia, sam) = (add_coordinator("nia", east), add_coordinator("sam", west))
    expect sam.post("/villages/{point}/transfer", field("district_id", west)).status() == 403
    expect nia.post("/villages/{point}/transfer", `{"district_id":9}`).status() == 404
    expect nia.post("/villages/{point}/transfer", field("district_id", west)).status() == 200
    expect links() == "1<center 2<center 3<2"
    expect nia.patch("/contacts/3", `{"name":"Kai"}`).status() == 403
    expect sam.patch("/contacts/3", `{"name":"Kai"}`).status() == 200
  })
}

test "combined districts share their villages and coordinators, and keep their calls" {
  with_four_contacts(() => {
    nia = add_coordinator("nia", east)
    expect nia.post("/districts/{west}/merge", field("into", east)).status() == 403
    expect admin().post("/districts/{east}/merge", field("into", east)).status() == 400
    expect admin().post("/districts/{east}/merge", field("into", west)).json_at("reassigned")
      == "[]"
    expect admin().get("/districts").json_at("items") == `[{"id":2,"name":"West"}]`
    for village_id in [bay, cove] {
      expect nia.post("/contacts", contact_json("Eru", "en", 0, village_id)).status() == 201
    }
  })
}

test "when two districts are merged into each other at once, one is left" {
  with_coast("en", 1, cove_in: west, () => {
    statuses = tasks.map_index(
      2,
      i => admin().post("/districts/{i + 1}/merge", "\{\"into\":{2 - i}}").status(),
    )
    expect statuses.sorted() == [200, 404] and admin().get("/districts").int_at("items.size") == 1
  })
}

// ## Rounds and gaps

test "a village's rounds are those of its earliest contact" {
  with_four_contacts(() => {
    officer = add_duty_officer("olga")
    expect column(officer.get("/villages"), "items", "rounds") == "1 2 null"
    _ = add_contact("Eru", "sm", 0, cove)
    expect column(officer.get("/villages"), "items", "rounds") == "1 2 3"
    expect officer.get("/gaps").body == `{"revision":11,"villages":[],"contacts":[]}`
  })
}

test "the gap list has everyone who is cut off, and says why" {
  with_four_contacts(() => {
    _ = admin().patch("/contacts/1", `{"languages":["en"],"call_limit":0}`)
    _ = admin().patch("/contacts/2", `{"languages":["sm"]}`)
    _ = admin().patch("/contacts/3", `{"call_limit":0}`)
    gaps = add_duty_officer("olga").get("/gaps")
    expect column(gaps, "contacts", "id") == "1 2 4"
    expect column(gaps, "contacts", "reason")
      == `"no_free_call" "no_shared_language" "caller_cut_off"`
    expect column(gaps, "villages", "name") == `"Bay" "Cove"`
  })
}

// ## Call sheets

test "a sheet lists each call, with the languages to use" {
  with_four_contacts(() => {
    reply = add_duty_officer("olga").get("/call-sheets")
    expect column(reply, "sheets", "caller") == `"center" {"contact":1} {"contact":2}`
    expect reply.json_at("sheets.2")
      == `{"caller":{"contact":2},"name":"Ben","calls":[{"id":4,"name":"Dee","phones":["+64555"],"village":"Bay","languages":["sm"]}]}`
  })
}

test "a duty officer gets just the sheets that have changed since their last look" {
  with_four_contacts(() => {
    officer = add_duty_officer("olga")
    expect officer.get("/call-sheets?since=10").body == `{"revision":10,"sheets":[],"withdrawn":[]}`
    expect admin().patch("/contacts/4", `{"phones":["111"]}`).json_at("revised_sheets")
      == `[{"contact":2}]`
    expect column(officer.get("/call-sheets?since=10"), "sheets", "name") == `"Ben"`

    _ = admin().delete("/contacts/2")
    reply = officer.get("/call-sheets?since=11")
    expect column(reply, "sheets", "name") == `"Ana"`
      and reply.json_at("withdrawn") == `[{"contact":2}]`
    expect officer.get("/call-sheets?since=13").status() == 400
  })
}

// ## Callers chosen by hand

test "a caller can be chosen by hand, but only one who fits" {
  with_four_contacts(() => {
    nia = add_coordinator("nia", east)
    expect assign(nia, 3, 2).status() == 200 and links() == "1<center 2<1 3<2 4<2"
    expect assign(nia, 3, 2).json_at("reassigned") == "[]"
    expect assign(nia, 4, 1).text_at("code") == "no_shared_language"
    expect nia.put("/contacts/3/caller", `{"caller":"center"}`).text_at("code") == "no_free_call"
    expect assign(nia, 1, 3).text_at("code") == "no_chain"
    expect assign(nia, 3, 3).text_at("code") == "no_chain"
    expect assign(nia, 3, 9).status() == 404

    _ = add_contact("Eru", "en", 1, cove)
    expect assign(nia, 3, 5).status() == 403 and assign(nia, 5, 3).status() == 403
    expect links() == "1<center 2<1 3<2 4<2 5<1"
  })
}

// ## Mistaken villages

test "a village can be renamed, and removed only if it has no contacts" {
  with_four_contacts(() => {
    nia = add_coordinator("nia", east)
    expect nia.patch("/villages/{point}", `{"name":"Bight"}`).json_at("revised_sheets")
      == `[{"contact":1}]`
    expect nia.patch("/villages/{cove}", `{"name":"Bight"}`).status() == 403
    expect nia.delete("/villages/{point}").text_at("code") == "village_has_contacts"
    expect nia.delete("/villages/{cove}").status() == 403
    expect admin().delete("/villages/{cove}").status() == 200
    expect column(nia.get("/villages"), "items", "name") == `"Bay" "Bight"`
  })
}

test "a village that was entered twice is merged, and then its duplicate contact can be" {
  with_two_anas(() => {
    pointe = add_village("Pointe", east)
    _ = add_contact("Rua T", "mi", 0, pointe)
    nia = add_coordinator("nia", east)
    expect nia.post("/contacts/7/merge", `{"into":5}`).text_at("code") == "last_contact"
    expect nia.post("/villages/{pointe}/merge", field("into", point)).body
      == `{"revision":13,"reassigned":[],"cut_off":[],"revised_sheets":[{"contact":4}]}`
    expect column(nia.get("/call-sheets?since=12"), "sheets.0.calls", "village")
      == `"Point" "Point" "Point"`
    expect column(nia.get("/villages"), "items", "name") == `"Bay" "Point"`
    expect column(nia.get("/villages"), "items", "rounds") == "1 2"
    expect nia.post("/contacts/7/merge", `{"into":5}`).status() == 200
  })
}

test "only an admin merges villages across districts, and either may be empty" {
  with_two_anas(() => {
    expect add_district("West") == west and add_village("Cove", west) == cove
    (nia, before) = (add_coordinator("nia", east), stored())
    expect nia.post("/villages/{point}/merge", field("into", cove)).status() == 403
    expect nia.post("/villages/{cove}/merge", field("into", point)).status() == 403
    for (id, into, status, code) in [
      (point, point, 400, "merge_with_itself"),
      (point, 99, 404, "unknown_village"),
      (99, point, 404, "unknown_village"),
    ] {
      refused = admin().post("/villages/{id}/merge", field("into", into))
      expect refused.status() == status and refused.text_at("code") == code
    }

    expect stored() == before
    expect admin().post("/villages/{point}/merge", field("into", cove)).status() == 200
    expect column(admin().get("/contacts"), "items", "village_id") == "1 1 1 3 3 3"
    expect links() == "1<center 2<center 3<1 4<2 5<4 6<4"
    expect admin().get("/gaps").body == `{"revision":13,"villages":[],"contacts":[]}`

    kove = add_village("Kove", east)
    expect admin().post("/villages/{kove}/merge", field("into", cove)).json_at("revised_sheets")
      == "[]"
    expect admin().get("/villages").json_at("items")
      == `[{"id":1,"name":"Bay","district_id":1,"rounds":1},{"id":3,"name":"Cove","district_id":2,"rounds":2}]`
  })
}

test "when two villages are merged into each other as a contact is added, nobody is lost" {
  with_two_anas(() => {
    statuses = simulate(only: [], () => tasks.map_index(3, at => match at {
      2 => add_contact("Eru", "mi", 0).status()
      else => admin().post("/villages/{at + 1}/merge", field("into", 2 - at)).status()
    }))

    expect statuses[..2].sorted() == [200, 404] and statuses[2] is 201 | 404
    tree = stored().tree
    expect tree.villages.size == 1 and tree.rounds().size == if statuses[2] == 201 { 7 } else { 6 }
  })
}

// ## The database's own rules

test "the database refuses rows that break a rule" {
  with_four_contacts(() => {
    bad_writes: List<(Sql, Str)> = [
      ("update center set call_limit = 0", "center_keeps_limit"),
      ("update contact set call_limit = 1 where id = 1", "contact_keeps_limit"),
      ("update center set languages = array['sm']", "center_is_understood"),
      ("update contact set languages = array['en'] where id = 2", "caller_is_understood"),
      ("delete from contact where id = 3", "last_contact_is_not_deleted"),
      ("update contact set village_id = 1 where id = 3", "last_contact_is_not_moved_out"),
      ("update contact set center_id = 1 where id = 2", "one_caller"),
      ("update account set token_hash = 'x' where id = 1", "first_admin_has_no_token"),
    ]
    for (statement, rule) in bad_writes { expect refusal_of(statement).contains(rule) }
  })
}

// ## The health check

// A monitor that gets no answer within ten seconds fails the test.
fn health() -> Int { anonymous().with_timeout(10s).get("/healthz").status() }

test "the health check fails while the database is down, and passes once it's back" {
  with_two_anas(() => {
    sheets = admin().get("/call-sheets").body
    set_peer("sql", :down)
    expect health() == 503

    set_peer("sql", :ok)
    wait(1s)
    expect health() == 200 and admin().get("/call-sheets").body == sheets
  })
}

test "however the database is lost, the health check says whether an officer can get sheets" {
  (outage, length) = (each(PeerResponse.down, :stall, :drop), each(0s, 1m, 10m))
  with_two_anas(() => {
    expect health() == 200
    set_peer("sql", outage)
    wait(length + 1s)
    expect tasks.map_index(3, _ => health()) == [503, 503, 503]
    expect admin().get("/call-sheets").end is not :status(200)

    set_peer("sql", :ok)
    expect becomes_true(10s, () => health() == 200)
    expect admin().get("/call-sheets").status() == 200
  })
}

// The changes that wait for their turn are more than the server has connections.
test "the health check neither waits for a change nor fails because of one" {
  with_two_anas(() => {
    (_, statuses) = tasks.all(
      () => hold(:tree, () => {
        for _ in 0..4 {
          wait(500ms)
          expect anonymous().with_timeout(100ms).get("/healthz").status() == 200
        }
      }),
      () => {
        wait(100ms)
        tasks.map_index(20, _ => admin().patch("/contacts/1", `{"name":"Anna"}`).status())
      },
    )

    expect statuses.all(status => status == 200)
  })
}

// ## Failures and roles

test "a removal and its repair are saved together or not at all, whatever fails" {
  set_time_limit(5m)
  with_four_contacts(() => {
    client = admin().with_header("idempotency-key", "k")
    first = simulate(() => client.delete("/contacts/1"))
    expect becomes_true(5m, () => admin().get("/center").end is :status(200))

    // A change outlives its caller's connection, and could otherwise end between these two reads.
    wait(30s)
    (saved, sheets) = (links(), admin().get("/call-sheets?since=10"))
    is_removed = saved == "2<center 3<2 4<2"
    expect is_removed or (saved == "1<center 2<1 3<1 4<2" and first.end is not :status(200))
    expect sheets.int_at("sheets.size") == if is_removed { 2 } else { 0 }
    expect client.delete("/contacts/1").int_at("revision") == 11
  })
}

// A body that each route takes. It needn't be one whose edit is accepted.
fn body_for(method: Str, pattern: Str) -> Text {
  match "{method} {pattern}" {
    "POST /accounts" => admin_json("ivy")
    "PUT /center" => `{"languages":["en"],"call_limit":9}`
    "POST /districts" | "PATCH /villages/:id" | "POST /callouts" => `{"name":"West"}`
    "POST /districts/:id/merge" | "POST /villages/:id/merge" | "POST /contacts/:id/merge" =>
      `{"into":1}`
    "POST /villages" => village_json("Dune", east)
    "POST /villages/:id/transfer" => `{"district_id":2}`
    "POST /contacts" | "POST /contacts/:id/replace" => contact_json("Eru", "en", 1)
    "PUT /contacts/:id/caller" => `{"caller":"center"}`
    "POST /callouts/:id/reports" => `{"contact_id":1,"state":"warned"}`
    "POST /callouts/:id/undo" => `{"contact_id":1}`
    else => "\{}"
  }
}

// This finds each route by itself, including any that's added later.
test "no route makes a change for a token that has ended since the request began" {
  (ending, suffix) = each(("DELETE", ""), ("POST", "/token"))
  with_four_contacts(() => {
    _ = add_admin("ivy")
    for (method, pattern) in scenarios.served_routes() {
      if method == "GET" { continue }
      id = admin().post("/accounts", admin_json("eve")).int_at("id")
      eve = with_token("eve", admin().post("/accounts/{id}/token", "").text_at("token"))
      reply = held_open(eve, method, pattern.replace(":id", "2"), body_for(method, pattern), () => {
        expect admin().call(ending, "/accounts/{id}{suffix}", "").status() is 201 | 204
      })

      expect (method, pattern, reply.status()) == (method, pattern, 401)
    }
  })
}

// Each customer is a district, whose people all work for the one center.
fn set_up_district(name: Str) -> Customer {
  _ = set_center("en", 9)
  named = json.object().put("name", name).finish()
  (district_id, spare_id) = (add_district(name), add_district(name))
  _ = admin().post("/districts/{spare_id}/merge", json.object().put("into", district_id).finish())
  (coordinator, officer) = (add_coordinator(name, district_id), add_duty_officer("{name} on duty"))

  (village_id, empty_id) = (add_village(name, district_id), add_village(name, district_id))
  ids = List.filled_by(5, _ => add_contact(name, "en", 2, village_id).int_at("id"))
  _ = assign(coordinator, ids[1], ids[0])
  _ = coordinator.post("/contacts/{ids[4]}/merge", json.object().put("into", ids[3]).finish())
  _ = coordinator.delete("/villages/{empty_id}")
  twin_id = add_village(name, district_id)
  _ = coordinator.post("/villages/{twin_id}/merge", field("into", village_id))
  _ = add_village(name, district_id)
  callout_id = officer.post("/callouts", named).int_at("id")
  _ = report(officer, ids[0], "no_answer", callout_id)
  _ = (report(officer, ids[1], "warned", callout_id), undo(officer, ids[1], callout_id))
  Customer {
    people: [coordinator, officer],
    staff: [admin()],
    staff_only: ["/accounts/*", "PUT /center", "POST /districts/*"],
    refused: [
      (officer, "POST PUT PATCH DELETE /* except /callouts/*"),
      (coordinator, "POST PUT PATCH DELETE /callouts/*"),
    ],
    never_changes: [
      ([coordinator], "select id, role, district_id, token_hash::text from account"),
      ([coordinator], "select * from district"),
      ([coordinator], "select languages, call_limit from center"),
      ([coordinator], "select * from callout"),
      ([coordinator], "select * from callout_contact"),
      ([officer], "select * from center"),
      ([officer], "select * from contact"),
      ([officer], "select * from sheet"),
    ],
  }
}

// This finds each route by itself, including any that's added later.
test "each route keeps to the caller's role" {
  set_time_limit(5m)
  access_test.run(with_server, set_up_district, [:shared("/*")], read_rows: test_db.rows)
}

// ## Histories
// Each edit is sent to the server, and also made to a tree in memory that never meets the database.

// Some of these mean something else in SQL, in an array's text or in JSON.
const names: List<Name> = ["Ana", "NULL", `O'Neil "Jo", \N {x}`, " Māhoe 🌊 ", "007"]
const phones: List<Phone> = ["111", "+111", "0111", "+00000000000000000000"]
const tags: List<Language> = ["en", "null", "--", "00"]

fn one_of<T: Copy>(edit rng: Rng, items: [T]) -> T { items[rng.below(items.size)] }

// They're in any order, and may repeat.
fn some_of<T: Copy>(edit rng: Rng, items: [T]) -> List<T> {
  List.filled_by(rng.between(1, 3), _ => one_of(edit rng, items))
}

fn maybe<T: Owned>(edit rng: Rng, take value: T) -> T? {
  if rng.chance(0.4) { value } else { none }
}

// The server chooses a new record's id, so that's 0 here.
fn draw_edit(edit rng: Rng, tree: Tree, kind: Int) -> Edit {
  district_id = one_of(edit rng, tree.districts.keys())
  village_id = one_of(edit rng, tree.villages.keys())
  (id, other) = (one_of(edit rng, tree.contacts.keys()), one_of(edit rng, tree.contacts.keys()))
  name = one_of(edit rng, names)
  details = Details {
    name,
    phones: some_of(edit rng, phones),
    village_id,
    languages: some_of(edit rng, tags),
    call_limit: rng.below(4),
  }

  match kind {
    0 => :set_center(Center { languages: rng.sample(tags, rng.below(5)), call_limit: rng.below(4) })
    1 => :add_district(DistrictId(0), District { name })
    2 => :merge_districts(district_id, one_of(edit rng, tree.districts.keys()))
    3 => :add_village(VillageId(0), Village { name, district_id })
    4 => :rename_village(village_id, name)
    5 => :transfer_village(village_id, district_id)
    6 => :remove_village(village_id)
    7 => :remove_contact(id)
    8 => :replace_contact(id, ContactId(0), Details {
      ..details,
      village_id: tree.contacts[id].details.village_id,
    })
    9 => :merge_contacts(id, other)
    10 => :assign_caller(id, if id == other { :center } else { :contact(other) })
    11 | 12 => :update_contact(id, Corrections {
      name: maybe(edit rng, name),
      phones: maybe(edit rng, details.phones),
      village_id: maybe(edit rng, village_id),
      languages: maybe(edit rng, details.languages),
      call_limit: maybe(edit rng, details.call_limit),
    })
    13 => :merge_villages(village_id, one_of(edit rng, tree.villages.keys()))
    else => :add_contact(ContactId(0), details)
  }
}

fn send(client: TestClient, change: Edit) -> Reply {
  match change {
    :set_center(center) => client.put("/center", json.encode(center))
    :add_district(_, district) => client.post("/districts", json.encode(district))
    :merge_districts(id, into) => client.post("/districts/{Int(id)}/merge", field("into", into))
    :add_village(_, village) => client.post("/villages", json.encode(village))
    :rename_village(id, name) => client.patch("/villages/{Int(id)}", field("name", name))
    :transfer_village(id, to) =>
      client.post("/villages/{Int(id)}/transfer", field("district_id", to))
    :remove_village(id) => client.delete("/villages/{Int(id)}")
    :merge_villages(id, into) => client.post("/villages/{Int(id)}/merge", field("into", into))
    :add_contact(_, details) => client.post("/contacts", json.encode(details))
    :update_contact(id, corrections) =>
      client.patch("/contacts/{Int(id)}", json.encode(corrections))
    :remove_contact(id) => client.delete("/contacts/{Int(id)}")
    :replace_contact(id, _, details) =>
      client.post("/contacts/{Int(id)}/replace", json.encode(details))
    :merge_contacts(id, into) => client.post("/contacts/{Int(id)}/merge", field("into", into))
    :assign_caller(id, caller) => client.put("/contacts/{Int(id)}/caller", field("caller", caller))
  }
}

fn with_new_id(change: Edit, id: Int) -> Edit {
  match change {
    :add_district(_, district) => :add_district(DistrictId(id), district)
    :add_village(_, village) => :add_village(VillageId(id), village)
    :add_contact(_, details) => :add_contact(ContactId(id), details)
    :replace_contact(leaver, _, details) => :replace_contact(leaver, ContactId(id), details)
    else => change
  }
}

// Returns the tree that the server should now have, or none if it rightly refused.
fn make_in_both(client: TestClient, reach: Reach, before: Tree, change: Edit) -> Tree? {
  reply = send(client, change)
  var edited = copy before
  edits.apply(
    edit edited,
    reach,
    with_new_id(change, if reply.status() == 201 { reply.int_at("id") } else { 0 }),
  ) catch refusal {
    // The router turns a coordinator away from that one route, in its own words.
    is_admins_route = change is :merge_districts(_, _) and reach is :district(_)
    expect reply.status() == refusal.status
    expect is_admins_route or reply.text_at("code") == "{refusal}"
    return none
  }

  var after = repair.mend(before, edited)
  reached = after.rounds()
  lost = before.rounds().count((id, _) => after.contacts.has(id) and not reached.has(id))
  if change is :merge_contacts(_, _) and lost > 0 {
    expect reply.status() == 409 and reply.text_at("code") == "would_cut_off"
    expect reply.contains("cut off {lost.with_noun("person", "people")}.")
    return none
  }

  expect reply.status() is 200 | 201

  // The repair breaks ties by this order, which is the one that the server loads.
  after.contacts = Map.of(after.contacts.keys().sorted(), id => (id, copy after.contacts[id]))
  after
}

data SheetReply is Json { revision: Int, sheets: List<Sheet>, withdrawn: List<Caller> }

// What an officer holds after applying a reply to the sheets that they had.
fn updated(take held: Map<Caller, Sheet>, reply: Reply) -> Map<Caller, Sheet> {
  update = json.decode<SheetReply>(reply.body)
  for sheet in update.sheets { held[sheet.caller] = sheet }
  for caller in update.withdrawn { held.swap_remove(caller) }

  held
}

type Seed = Int where 0 <= it < 16

test "a history is stored as it was made, and any revision's sheets can catch up" (seed: Seed) {
  set_time_limit(5m)
  with_four_contacts(() => {
    (coordinator, officer) = (add_coordinator("nia", east), add_duty_officer("olga"))
    store.Saved { revision: first, tree: start } = stored()
    var rng = random.new(u64(seed)), history: List<Tree> = [start], own = DistrictId(east)
    for step in 0..72 {
      before = copy history[history.size - 1]
      change = draw_edit(edit rng, before, step % 17)
      made = if rng.chance(0.3) {
        make_in_both(coordinator, :district(own), before, change)
      } else {
        make_in_both(admin(), :everywhere, before, change)
      }

      if made is some(after) {
        history.push(after)
        if change is :merge_districts(closed, survivor) and closed == own { own = survivor }
      }

      today = history[history.size - 1]
      expect stored() == store.Saved { revision: first + history.size - 1, tree: today }
      if step % 8 != 7 { continue }

      current = sheets.sheets_of(today)
      expect updated(Map(), officer.get("/call-sheets")) == current
      expect updated(Map(), officer.get("/call-sheets?since=0")) == current
      for at, earlier in history {
        expect updated(sheets.sheets_of(earlier), officer.get("/call-sheets?since={first + at}"))
          == current
      }
    }
  })
}

test "an officer who looks while changes are being saved misses none of them" {
  with_four_contacts(() => {
    officer = add_duty_officer("olga")
    held = updated(Map(), officer.get("/call-sheets"))
    replies = simulate(only: [], () => tasks.map_index(3, at => match at {
      0 => officer.get("/call-sheets?since=10")
      1 => admin().delete("/contacts/1")
      else => admin().patch("/contacts/4", `{"phones":["111"]}`)
    }))

    expect replies.all(reply => reply.status() == 200)
    path = "/call-sheets?since={replies[0].int_at("revision")}"
    expect updated(updated(held, replies[0]), officer.get(path)) == sheets.sheets_of(stored().tree)
  })
}

// ## Call-outs

test "a call-out begins with everyone waiting, and a coordinator can only read it" {
  with_callout(_ => {
    coordinator = add_coordinator("eva", east)
    view = coordinator.get("/callouts/1")
    expect view.body.starts_with(`{"id":1,"name":"Drill","open":true,"revision":13,`)
    expect view.json_at("contacts.2")
      == `{"id":3,"name":"Hemi","phones":["+64555"],"village_id":2,"languages":["mi","sm"],"call_limit":2,"state":"waiting","caller":{"contact":1},"rounds_left":2}`
    expect column(view, "contacts", "state").count("waiting") == 6
    expect column(view, "contacts", "caller") == column(admin().get("/contacts"), "items", "caller")
    expect column(view, "villages", "rounds_left") == "1 2 3"
    expect view.json_at("gaps") == `{"villages":[],"contacts":[]}`
    expect column(view, "sheets", "caller") == `"center" {"contact":1} {"contact":3} {"contact":5}`
    expect view.json_at("sheets.0") == admin().get("/call-sheets").json_at("sheets.0")
    expect view.json_at("sheets.1.phones") == `["+64555"]`

    expect coordinator.get("/callouts").int_at("items.size") == 1
    expect coordinator.get("/callouts/99").text_at("code") == "unknown_callout"
    expect coordinator.post("/callouts", `{"name":"Drill"}`).status() == 403
    expect report(coordinator, ana, "warned").status() == 403
    expect coordinator.post("/callouts/1/close", "").status() == 403
  })
}

test "a call-out keeps the phones, villages and gaps that it copied, whatever is edited later" {
  with_callout(officer => {
    dune = add_village("Dune", east)
    _ = (set_phones(ana, "111 222"), add_contact("Kiri", "to", 0))
    _ = officer.post("/callouts", `{"name":"Warning"}`)
    view = officer.get("/callouts/2")
    expect view.json_at("sheets.1.phones") == `["111","222"]`
    expect view.json_at("gaps.villages")
      == `[{"id":4,"name":"Dune","district_id":1,"rounds_left":null}]`
    expect view.json_at("gaps.contacts") == admin().get("/gaps").json_at("contacts")

    _ = (set_phones(ana, "333"), admin().post("/villages/{cove}/merge", field("into", dune)))
    _ = (set_center("to", 1), admin().delete("/contacts/{ben}"))
    expect officer.get("/callouts/2").body == view.body
  })
}

test "a closed call-out is kept for years, with the names and phones of those who have left" {
  with_callout(officer => {
    _ = (report(officer, ana, "warned"), officer.post("/callouts/1/close", ""))
    record = officer.get("/callouts/1").body
    expect admin().delete("/contacts/{ana}").status() == 200
    expect admin().delete("/accounts/2").status() == 204
    expect admin().delete("/callouts/1").status() == 405

    kill()
    move_clock(24h * 365 * 10)
    start([])
    wait(1m)
    expect admin().get("/callouts/1").body == record
  })
}

test "a call-out can be started before the tree has anything in it" {
  with_server(() => {
    expect admin().post("/callouts", `{"name":"Drill"}`).status() == 201
    expect admin().get("/callouts/1").body
      == `{"id":1,"name":"Drill","open":true,"revision":0,"contacts":[],"villages":[],"sheets":[],"gaps":{"villages":[],"contacts":[]}}`
  })
}

test "call-outs are listed newest first, and closing one twice leaves the others open" {
  with_callout(officer => {
    expect admin().post("/callouts", `{"name":"Warning"}`).status() == 201
    expect officer.post("/callouts", `{"name":" "}`).status() == 400
    for _ in 0..2 { expect officer.post("/callouts/1/close", "").status() == 200 }

    missing = officer.post("/callouts/99/close", "")
    expect missing.status() == 404 and missing.text_at("code") == "unknown_callout"
    expect add_coordinator("eva", east).get("/callouts").json_at("items")
      == `[{"id":2,"name":"Warning","open":true},{"id":1,"name":"Drill","open":false}]`
  })
}

test "a call-out that starts during a change copies the whole of one revision" {
  with_callout(officer => {
    before = stored()
    (started, _) = simulate(
      only: [],
      () => tasks.all(
        () => officer.post("/callouts", `{"name":"Warning"}`),
        () => admin().post("/villages/{cove}/merge", field("into", point)),
      ),
    )

    copied = stored_callout(started.int_at("id"))
    original = if copied.heading.revision == before.revision { before } else { stored() }
    expect copied.heading.revision == original.revision
    expect copied.callout == CallOut { tree: Tree { ..original.tree, districts: Map() } }
  })
}

test "a retry doesn't start a call-out twice, whatever fails" {
  set_time_limit(5m)
  with_callout(officer => {
    (client, body) = (officer.with_header("idempotency-key", "k"), `{"name":"Warning"}`)
    _ = simulate(() => client.post("/callouts", body))
    expect becomes_true(5m, () => officer.get("/callouts").end is :status(200))

    retry = client.post("/callouts", body)
    expect retry.status() == 201 and client.post("/callouts", body).body == retry.body
    expect column(officer.get("/callouts"), "items", "name") == `"Warning" "Drill"`
    expect stored_callout(retry.int_at("id")).callout == stored_callout(1).callout
  })
}

test "no call-out is started after its officer's removal has been answered" {
  with_callout(officer => {
    (started, listed) = simulate(
      only: [],
      () => tasks.all(
        () => officer.post("/callouts", `{"name":"Warning"}`).status(),
        () => {
          expect admin().delete("/accounts/2").status() == 204
          admin().get("/callouts").int_at("items.size")
        },
      ),
    )

    expect (started, listed) is (201, 2) | (401, 1)
    expect admin().get("/callouts").int_at("items.size") == listed
  })
}

// ## Reports

test "a silent phone's calls go to others, and the standing tree stays as it was" {
  with_callout(officer => {
    standing = officer.get("/call-sheets").body
    reply = report(officer, ana, "no_answer")
    expect reply.json_at("reassigned")
      == `[{"contact_id":3,"from":{"contact":1},"to":{"contact":2}},{"contact_id":4,"from":{"contact":1},"to":{"contact":3}}]`
    expect reply.json_at("cut_off") == "[]" and calls(reply) == "Ben:Hemi Hemi:Rua,Sina"
    expect reply.json_at("sheets.0")
      == `{"caller":{"contact":2},"name":"Ben","calls":[{"id":3,"name":"Hemi","phones":["+64555"],"village":"Point","languages":["mi"]}],"phones":["+64555"]}`
    expect gaps(officer.get("/callouts/1")) == "1:no_answer"
    expect officer.get("/call-sheets").body == standing

    expect report(officer, ana, "warned").body == no_changes
    view = officer.get("/callouts/1")
    expect gaps(view) == "" and view.int_at("villages.0.rounds_left") == 0
    expect officer.get("/call-sheets").body == standing
  })
}

test "someone warned needs no caller, and can ring at once" {
  with_callout(officer => {
    expect report(officer, hemi, "warned").body == no_changes
    view = officer.get("/callouts/1")
    expect view.text_at("contacts.0.state") == "waiting"
    expect calls(view) == "center:Ana,Ben Ana:Rua Hemi:Sina Sina:Tai"
    expect column(view, "villages", "rounds_left") == "1 0 1"

    expect report(officer, ana, "no_answer").json_at("reassigned")
      == `[{"contact_id":4,"from":{"contact":1},"to":{"contact":3}}]`
    later = officer.get("/callouts/1")
    expect later.text_at("contacts.2.state") == "warned"
      and later.text_at("contacts.2.caller") == "nobody"
    expect column(later, "contacts", "rounds_left") == "null 1 0 1 1 2"
  })
}

test "a branch that's cut off keeps its sheets, and is reached once its head hears the warning" {
  with_callout(officer => {
    expect report(officer, hemi, "no_answer").json_at("cut_off") == "[5,6]"
    view = officer.get("/callouts/1")
    expect gaps(view) == "3:no_answer 5:no_shared_language 6:caller_cut_off Cove"
    expect column(view, "villages", "rounds_left") == "1 2 null"
    expect calls(view) == "center:Ana,Ben Ana:Rua Sina:Tai"

    expect report(officer, sina, "warned").body == no_changes
    later = officer.get("/callouts/1")
    expect gaps(later) == "3:no_answer" and later.int_at("villages.2.rounds_left") == 0
    expect later.int_at("contacts.5.rounds_left") == 1
  })
}

test "someone who stops makes no more calls, and room is made for their callee when it can be" {
  with_callout(officer => {
    _ = report(officer, ana, "no_answer")
    expect report(officer, sina, "stopped").json_at("cut_off") == "[6]"
    view = officer.get("/callouts/1")
    expect gaps(view) == "1:no_answer 6:no_free_call" and view.int_at("villages.2.rounds_left") == 0
    expect calls(view) == "center:Ben Ben:Hemi Hemi:Rua"

    expect report(officer, sina, "warned").body == no_changes
    expect view.text_at("contacts.4.state") == "stopped"
      and officer.get("/callouts/1").body == view.body

    reply = report(officer, ana, "warned")
    expect reply.json_at("reassigned")
      == `[{"contact_id":4,"from":{"contact":3},"to":{"contact":1}},{"contact_id":6,"from":"nobody","to":{"contact":3}}]`
    expect calls(reply) == "Ana:Rua Hemi:Tai" and gaps(officer.get("/callouts/1")) == ""
  })
}

test "a caller who has spent all their calls is given no more" {
  with_callout(officer => {
    for (id, state) in [(ana, "no_answer"), (sina, "stopped"), (rua, "warned"), (ana, "warned")] {
      expect report(officer, id, state).status() == 200
    }

    view = officer.get("/callouts/1")
    expect calls(view) == "center:Ben Ben:Hemi" and gaps(view) == "6:no_free_call"
    expect view.int_at("contacts.2.call_limit") == 2
  })
}

test "call-outs are apart from each other and from later edits, and outlast a restart" {
  with_callout(officer => {
    _ = officer.post("/callouts", `{"name":"Warning"}`)
    expect admin().delete("/contacts/{ben}").status() == 200
    refused = report(officer, add_contact("Kiri", "en", 1).int_at("id"), "warned")
    expect refused.status() == 404 and refused.text_at("code") == "unknown_contact"
    expect report(officer, ben, "warned").status() == 200

    (first, second) = (officer.get("/callouts/1"), officer.get("/callouts/2"))
    expect first.text_at("contacts.1.state") == "warned"
      and second.text_at("contacts.1.state") == "waiting"
    kill()
    start([])
    expect officer.get("/callouts/1").body == first.body
      and officer.get("/callouts/2").body == second.body
    expect column(officer.get("/callouts"), "items", "id") == "2 1"
  })
}

test "a repeated report changes nothing, and nor does one that's refused" {
  with_callout(officer => {
    expect report(officer, ben, "warned").status() == 200
    (view, saved) = (officer.get("/callouts/1").body, stored_callout(1))
    expect report(officer, ben, "warned").body == no_changes and stored_callout(1) == saved
    expect refusal(report(officer, ben, "no_answer")) == "409 already_warned"
    expect report(officer, ana, "asleep").status() == 400
      and report(officer, ana, "waiting").status() == 400
    expect refusal(report(officer, 99, "warned", callout_id: 99)) == "404 unknown_callout"

    for _ in 0..2 { expect officer.post("/callouts/1/close", "").status() == 200 }
    for id in [ana, ben, 99] {
      expect refusal(report(officer, id, "no_answer")) == "409 callout_closed"
    }

    expect officer.get("/callouts/1").body == view.replace(`"open":true`, `"open":false`)
  })
}

test "reports that are sent at once all count, as if they came in some order" {
  with_callout(officer => {
    reports: List<(Int, Report)> = [(ana, :no_answer), (ben, :warned), (sina, :stopped)]
    fresh = stored_callout(1).callout
    statuses = simulate(only: [], () => tasks.map_index(3, at => {
      report(if at == 0 { admin() } else { officer }, reports[at].0, reports[at].1.name).status()
    }))

    outcomes = [[0, 1, 2], [0, 2, 1], [1, 0, 2], [1, 2, 0], [2, 0, 1], [2, 1, 0]].map(order => {
      var callout = copy fresh
      for at in order {
        callout = rerouting.after_report(callout, ContactId(reports[at].0), reports[at].1)
      }

      callout
    })

    expect statuses == [200, 200, 200] and outcomes.has(stored_callout(1).callout)
  })
}

test "a report that races a close is either refused, or saved before it" {
  with_callout(officer => {
    (reply, closed) = simulate(
      only: [],
      () => tasks.all(
        () => report(officer, ana, "warned"),
        () => {
          expect admin().post("/callouts/1/close", "").status() == 200
          admin().get("/callouts/1")
        },
      ),
    )

    expect (reply.status(), closed.text_at("contacts.0.state") == "warned") is (200, true)
      | (409, false)
    expect officer.get("/callouts/1").body == closed.body
  })
}

test "no report is saved after its officer's token has been replaced" {
  with_callout(officer => {
    (reply, view) = simulate(
      only: [],
      () => tasks.all(
        () => report(officer, ana, "warned"),
        () => {
          expect admin().post("/accounts/2/token", "").status() == 201
          admin().get("/callouts/1")
        },
      ),
    )

    expect (reply.status(), view.text_at("contacts.0.state") == "warned") is (200, true)
      | (401, false)
    expect admin().get("/callouts/1").body == view.body
  })
}

test "a report and its repair are saved together or not at all, and a retry gets its sheets" {
  set_time_limit(5m)
  with_callout(officer => {
    client = officer.with_header("idempotency-key", "k")
    first = simulate(() => report(client, ana, "no_answer"))
    expect becomes_true(5m, () => officer.get("/callouts/1").end is :status(200))

    view = officer.get("/callouts/1")
    if view.text_at("contacts.0.state") == "waiting" {
      expect first.end is not :status(200)
      expect calls(view) == "center:Ana,Ben Ana:Hemi,Rua Hemi:Sina Sina:Tai"
    } else {
      expect calls(view) == "center:Ben Ben:Hemi Hemi:Rua,Sina Sina:Tai"
    }

    retry = report(client, ana, "no_answer")
    expect calls(retry) == "Ben:Hemi Hemi:Rua,Sina"

    // Without its key, this would now be refused.
    expect report(officer, ana, "warned").status() == 200
    expect report(client, ana, "no_answer").body == retry.body
  })
}

test "a call-out is stored as its reports and undos left it, and touches nothing else" (
  seed: Seed,
) {
  set_time_limit(5m)
  with_callout(officer => {
    _ = officer.post("/callouts", `{"name":"Warning"}`)
    (standing, sheets, other) =
      (stored(), officer.get("/call-sheets?since=0").body, stored_callout(2))
    var rng = random.new(u64(seed)), expected = copy other.callout
    for _ in 0..10 {
      id = rng.between(ana, tai)
      state: Report = State.all[rng.between(1, 3)]
      reply = report(officer, id, state.name)
      expected = rerouting.after_report(expected, ContactId(id), state) catch refused {
        expect refusal(reply) == "{refused.status} {refused}"
        copy expected
      }

      expect stored_callout(1).callout == expected
      if rng.below(2) == 0 { continue }

      mistaken = rng.between(ana, tai)
      expect undo(officer, mistaken).status() == 200
      expected = rerouting.after_undo(expected, ContactId(mistaken))
      expect stored_callout(1).callout == expected
    }

    expect stored() == standing and stored_callout(2) == other
    expect officer.get("/call-sheets?since=0").body == sheets
  })
}

// The changes that wait for their turn are more than the server has connections.
test "a call-out waits neither for a long change, nor for those that queue behind it" {
  with_callout(officer => {
    (_, statuses) = tasks.all(
      () => hold(:tree, () => {
        wait(1s)
        for client in [officer.with_timeout(1s), admin().with_timeout(1s)] {
          started =
            client.with_header("idempotency-key", "k").post("/callouts", `{"name":"Warning"}`)
          id = started.int_at("id")
          expect report(client, ana, "no_answer", id).status() == 200
          expect undo(client, ana, id).status() == 200
          expect client.get("/callouts/{id}").int_at("revision") == 13
          expect client.get("/callouts").int_at("items.0.id") == id
          expect client.post("/callouts/{id}/close", "").status() == 200
        }
      }),
      () => {
        wait(100ms)
        tasks.map_index(20, at => match at {
          0 => admin().post("/accounts/2/token", "").status()
          else => admin().patch("/contacts/1", `{"name":"Anna"}`).status()
        })
      },
    )

    expect statuses.all(status => status is 200 | 201)
  })
}

test "reports that queue in one call-out hold up no other call-out, read or change" {
  with_callout(officer => {
    _ = officer.post("/callouts", `{"name":"Warning"}`)
    (_, statuses) = tasks.all(
      () => hold(:callout(1), () => {
        wait(1s)
        expect report(officer.with_timeout(1s), ana, "warned", callout_id: 2).status() == 200
        expect officer.with_timeout(1s).get("/callouts/1").status() == 200
        expect admin().with_timeout(1s).delete("/contacts/{ben}").status() == 200
      }),
      () => {
        wait(100ms)
        tasks.map_index(20, at => report(officer, 1 + at % 6, "warned").status())
      },
    )

    expect statuses.all(status => status == 200)
    expect column(officer.get("/callouts/1"), "contacts", "state").count("warned") == 6
  })
}

test "a body that's too large is refused after the caller's checks, as it would be with no queue" {
  with_callout(officer => {
    body = field("name", "x".repeat(70_000))
    statuses =
      [anonymous(), officer, admin()].map(client => client.post("/districts", body).status())
    expect statuses == [401, 403, 413]
  })
}

test "a report that's waiting for its turn is refused if its token ends meanwhile" {
  with_callout(officer => {
    before = stored_callout(1)
    (_, reply) = tasks.all(
      () => hold(:callout(1), () => {
        wait(1s)
        expect admin().delete("/accounts/2").status() == 204
      }),
      () => {
        wait(100ms)
        report(officer, ana, "warned")
      },
    )

    expect refusal(reply) == "401 token_ended" and stored_callout(1) == before
  })
}

test "the database refuses a call-out's rows that break a rule" {
  with_callout(_ => {
    bad_writes: List<(Sql, Str)> = [
      ("update callout set spent = 3", "center_spends_within_limit"),
      ("update callout_contact set spent = 1 where id = 4", "contact_spends_within_limit"),
      ("update callout_contact set state = 'warned'", "only_waiting_are_called"),
      ("update callout_contact set center_id = 1", "copy_has_one_caller"),
      ("update callout_contact set last_caller_id = 1", "only_reported_have_a_last_caller"),
      ("update callout_contact set last_call_is_spent = true", "spent_call_had_a_caller"),
      ("delete from callout_village", "callout_village_is_kept"),
      ("delete from callout_contact", "callout_contact_is_kept"),
    ]
    for (statement, rule) in bad_writes { expect refusal_of(statement).contains(rule) }
  })
}

test "the database refuses to delete even an empty call-out" {
  with_server(() => {
    _ = admin().post("/callouts", `{"name":"Drill"}`)
    expect refusal_of("delete from callout").contains("callout_is_kept")
  })
}

// ## Taking reports back

test "undoing a mistaken warning puts the call-out back as it was, and a repeat changes nothing" {
  with_callout(officer => {
    (fresh, saved) = (officer.get("/callouts/1"), stored_callout(1))
    report_all(officer, [(sina, "warned")])
    expect officer.get("/callouts/1").int_at("villages.2.rounds_left") == 0

    reply = undo(officer, sina)
    expect reply.status() == 200 and reply.json_at("cut_off") == "[]"
    expect reply.json_at("reassigned") == `[{"contact_id":5,"from":"nobody","to":{"contact":3}}]`
    expect calls(reply) == "Hemi:Sina"
    expect officer.get("/callouts/1").body == fresh.body
      and fresh.int_at("villages.2.rounds_left") == 3

    again = undo(officer, sina)
    expect again.status() == 200 and again.body == no_changes and stored_callout(1) == saved
  })
}

test "someone goes back to their own caller after a restart, though another could ring sooner" {
  with_callout(officer => {
    report_all(officer, [(ben, "warned"), (rua, "warned")])
    kill()
    start([])
    expect undo(officer, rua).json_at("reassigned")
      == `[{"contact_id":4,"from":"nobody","to":{"contact":1}}]`

    view = officer.get("/callouts/1")
    expect view.int_at("contacts.3.rounds_left") == 2
      and view.text_at("contacts.1.state") == "warned"
    expect report(officer, rua, "no_answer").status() == 200
  })
}

test "calls that were rerouted around a mistaken silence aren't moved back" {
  with_callout(officer => {
    report_all(officer, [(ana, "no_answer")])
    reply = undo(officer, ana)
    expect reply.json_at("reassigned") == `[{"contact_id":1,"from":"nobody","to":"center"}]`
    expect calls(reply) == "center:Ana,Ben"

    view = officer.get("/callouts/1")
    expect calls(view) == "center:Ana,Ben Ben:Hemi Hemi:Rua,Sina Sina:Tai" and gaps(view) == ""
  })
}

test "the call that's given back is the one that rings them again" {
  with_callout(officer => {
    expect calls(report(officer, sina, "stopped")) == "Hemi:Tai"
    expect calls(undo(officer, sina)) == "Hemi:Sina,Tai"
    expect column(officer.get("/callouts/1"), "contacts", "rounds_left") == "1 1 2 2 3 3"
  })
}

test "a branch that a mistake cut off is reached again" {
  with_callout(officer => {
    expect report(officer, hemi, "no_answer").json_at("cut_off") == "[5,6]"
    reply = undo(officer, hemi)
    expect reply.json_at("reassigned")
      == `[{"contact_id":3,"from":"nobody","to":{"contact":1}},{"contact_id":5,"from":"nobody","to":{"contact":3}}]`
    expect calls(reply) == "Ana:Hemi,Rua Hemi:Sina" and gaps(officer.get("/callouts/1")) == ""
  })
}

test "someone who had no caller goes back on the gap list, with their branch" {
  with_callout(officer => {
    report_all(officer, [(hemi, "no_answer"), (sina, "warned")])
    expect undo(officer, sina).body == `{"reassigned":[],"cut_off":[5,6],"sheets":[]}`
    expect gaps(officer.get("/callouts/1"))
      == "3:no_answer 5:no_shared_language 6:caller_cut_off Cove"
  })
}

test "someone who didn't answer and still can't be reached isn't newly cut off" {
  with_callout(officer => {
    report_all(officer, [(hemi, "no_answer"), (tai, "no_answer")])
    expect undo(officer, tai).json_at("cut_off") == "[]"
    expect gaps(officer.get("/callouts/1"))
      == "3:no_answer 5:no_shared_language 6:caller_cut_off Cove"
  })
}

test "the calls that someone spent on others stay spent" {
  with_callout(officer => {
    report_all(officer, [(hemi, "warned"), (sina, "warned"), (hemi, "stopped")])
    expect undo(officer, hemi).status() == 200
    view = officer.get("/callouts/1")
    expect view.text_at("contacts.2.state") == "waiting"
      and view.int_at("contacts.2.caller.contact") == ana
    expect view.text_at("contacts.4.state") == "warned"

    expect calls(report(officer, ana, "no_answer")) == "Ben:Hemi Hemi:Rua"
    expect report(officer, sina, "stopped").json_at("cut_off") == "[6]"
    expect gaps(officer.get("/callouts/1")) == "1:no_answer 6:no_free_call"
  })
}

test "an undo that's refused changes nothing" {
  with_callout(officer => {
    report_all(officer, [(ben, "warned")])
    saved = stored_callout(1).callout
    expect undo(add_coordinator("eva", east), ben).status() == 403
    expect officer.post("/callouts/1/undo", "\{}").status() == 400
    expect refusal(undo(officer, 999)) == "404 unknown_contact"
    expect refusal(undo(officer, 999, callout_id: 99)) == "404 unknown_callout"

    expect officer.post("/callouts/1/close", "").status() == 200
    for id in [ana, ben, 999] { expect refusal(undo(officer, id)) == "409 callout_closed" }

    expect officer.get("/callouts/1").text_at("contacts.1.state") == "warned"
    expect stored_callout(1).callout == saved
  })
}

// The center spent both its calls, on Ana and Ben. Ana has one to spare.
const old_callout: Sql = """
  insert into callout values (1, 'Drill', true, 0, array['en'], 2, 2);
  insert into callout_village values (1, 1, 'Bay', 1);
  insert into callout_contact values
    (1, 1, 'Ana', array['555'], 1, array['en'], 1, null, null, 'warned', 0),
    (1, 2, 'Ben', array['555'], 1, array['en'], 0, null, null, 'warned', 0)
  """

test "a report from before last calls were kept is taken back as if there had been no caller" {
  with_older_database(up_to: "create table callout (", old_callout, () => {
    report_all(admin(), [(ben, "stopped")])
    expect calls(undo(admin(), ben)) == "Ana:Ben"
    expect undo(admin(), ana).body == `{"reassigned":[],"cut_off":[1,2],"sheets":[]}`
    expect stored_callout(1).callout.spent_by(:center) == 2
  })
}

test "undos and reports that are sent at once give a call back only once, and lose none" {
  with_callout(officer => {
    report_all(officer, [(hemi, "warned")])
    replies = simulate(only: [], () => tasks.map_index(3, at => match at {
      0 => undo(officer, hemi)
      1 => undo(admin(), hemi)
      else => report(officer, rua, "warned")
    }))

    expect replies.all(reply => reply.status() == 200)
    expect replies.map(reply => calls(reply)).count(sheets => sheets.starts_with("Ana:Hemi")) == 1
    expect stored_callout(1).callout.spent
      == Map.of_pairs([(Caller.contact(ContactId(ana)), Size(1))])
    expect calls(officer.get("/callouts/1")) == "center:Ana,Ben Ana:Hemi Hemi:Sina Sina:Tai"
  })
}

test "an undo that races a close or a new token is either refused, or saved before it" {
  (path, refused) = each(("/callouts/1/close", 409), ("/accounts/2/token", 401))
  with_callout(officer => {
    report_all(officer, [(ana, "warned")])
    (reply, view) = simulate(
      only: [],
      () => tasks.all(
        () => undo(officer, ana),
        () => {
          expect admin().post(path, "").status() is 200 | 201
          admin().get("/callouts/1")
        },
      ),
    )

    expect reply.status()
      == if view.text_at("contacts.0.state") == "waiting" { 200 } else { refused }
    expect admin().get("/callouts/1").body == view.body
  })
}

test "an undo and its repair are saved together or not at all, and a retry undoes nothing newer" {
  set_time_limit(5m)
  with_callout(officer => {
    fresh = stored_callout(1)
    report_all(officer, [(hemi, "stopped")])
    (mistaken, client) = (stored_callout(1), officer.with_header("idempotency-key", "k"))
    first = simulate(() => undo(client, hemi))
    expect becomes_true(5m, () => officer.get("/callouts/1").end is :status(200))

    saved = stored_callout(1)
    expect saved == fresh or (saved == mistaken and first.end is not :status(200))
    retry = undo(client, hemi)
    expect calls(retry) == "Ana:Hemi,Rua Hemi:Sina" and stored_callout(1) == fresh

    report_all(officer, [(hemi, "stopped")])
    expect undo(client, hemi).body == retry.body and stored_callout(1) == mistaken
  })
}

// If undos had a queue of their own, these would hold every connection.
test "reports and undos that queue in two call-outs don't hold up a third" {
  with_callout(officer => {
    for _ in 0..2 { _ = officer.post("/callouts", `{"name":"Warning"}`) }

    (_, statuses) = tasks.all(
      () => hold(:callout(1), () => hold(:callout(2), () => {
        wait(1s)
        expect report(officer.with_timeout(1s), ana, "warned", callout_id: 3).status() == 200
        expect calls(undo(officer.with_timeout(1s), ana, callout_id: 3)) == "center:Ana,Ben"
      })),
      () => {
        wait(100ms)
        tasks.map_index(20, at => {
          id = 1 + at % 2
          (if at < 10 {
            report(officer, ben, "warned", id)
          } else {
            undo(officer, ana, id)
          }).status()
        })
      },
    )

    expect statuses.all(status => status == 200)
  })
}

// ## Warning people soon, when calls are scarce or cross a border

test "a border through ten calls delays nobody by more than two rounds" {
  (path, body) = each(
    ("/villages/{point}/transfer", field("district_id", west)),
    ("/villages/{bay}/transfer", field("district_id", west)),
    ("/villages/{point}/merge", field("into", cove)),
  )
  with_coast("en", 1, cove_in: west, () => {
    _ = add_contact("Ana", "en", 10)
    for _ in 0..10 { _ = add_contact("Someone", "en", 3, point) }
    _ = add_contact("Sina", "en", 0, cove)
    expect links() == "1<center 2<1 3<1 4<1 5<1 6<1 7<1 8<1 9<1 10<1 11<1 12<2"

    expect admin().post(path, body).json_at("cut_off") == "[]"
    contacts = admin().get("/contacts")
    for at in 1..=10 { expect contacts.int_at("items.{at}.round") <= 4 }
    expect contacts.int_at("items.11.round") <= 5
    expect links().words().list().count(link => link.ends_with("<1")) < 10
  })
}

// Ana is contact 1, Ben 2 and Hemi 3.
fn with_ben_calling_hemi(center_languages: Str, village_id: Int, scene: fn()) {
  with_coast(center_languages, 2, () => {
    _ = (add_contact("Ana", "en", 0), add_contact("Ben", "en", 1))
    _ = add_contact("Hemi", "en", 0, village_id)
    scene()
  })
}

test "a call that a removal frees goes to someone who was reached, before the gap list" {
  (village_id, has_luc) = (each(point, bay), each(false, true))
  with_ben_calling_hemi("en", village_id, () => {
    _ = add_contact("Tom", "en", 0)
    if has_luc { _ = add_contact("Luc", "fr", 0) }

    reply = admin().delete("/contacts/2")
    expect reply.json_at("reassigned") == `[{"contact_id":3,"from":{"contact":2},"to":"center"}]`
    expect reply.json_at("cut_off") == "[]" and links().starts_with("1<center 3<center 4<nobody")
  })
}

test "it goes to the gap list only if more people are reached that way" {
  has_zoe = each(true, false)
  with_ben_calling_hemi("en fr", point, () => {
    _ = add_contact("Luc", "fr", 1)
    if has_zoe { _ = add_contact("Zoe", "fr", 0) }

    expect admin().delete("/contacts/2").json_at("cut_off") == if has_zoe { "[3]" } else { "[]" }
    expect links()
      == if has_zoe { "1<center 3<nobody 4<center 5<4" } else { "1<center 3<center 4<nobody" }
  })
}

test "those who were reached come first, though each side would pass the warning on" {
  with_coast("en fr", 1, () => {
    _ = (add_contact("Ben", "en", 2), add_contact("Hemi", "en", 1), add_contact("Rua", "en", 0))
    _ = (add_contact("Luc", "fr", 2), add_contact("Zoe", "fr", 0))
    expect links() == "1<center 2<1 3<1 4<nobody 5<nobody"
    expect admin().delete("/contacts/1").json_at("cut_off") == "[]"
    expect links() == "2<center 3<2 4<nobody 5<nobody"
  })
}

// ## Taking a mistake back at once

// Ana is contact 1, Hemi 2, Rua 3, Tai 4 and Luc 5.
fn with_luc_on_the_gap_list(scene: fn(TestClient)) {
  with_coast("en fr", 1, () => {
    _ = (add_contact("Ana", "en mi", 1), add_contact("Hemi", "mi", 2))
    _ = (add_contact("Rua", "mi", 1), add_contact("Tai", "mi", 0), add_contact("Luc", "fr", 0))
    expect links() == "1<center 2<1 3<2 4<2 5<nobody"

    officer = add_duty_officer("olga")
    expect officer.post("/callouts", `{"name":"Drill"}`).status() == 201
    scene(officer)
  })
}

test "an undo that would leave people cut off puts every call back, even after a restart" {
  with_luc_on_the_gap_list(officer => {
    fresh = officer.get("/callouts/1").body
    expect calls(report(officer, 2, "warned")) == "Rua:Ana center:Luc"
    expect report(officer, 2, "warned").body == no_changes
    kill()
    start([])

    reply = undo(officer, 2)
    expect reply.json_at("reassigned")
      == `[{"contact_id":1,"from":{"contact":3},"to":"center"},{"contact_id":2,"from":"nobody","to":{"contact":1}},{"contact_id":5,"from":"center","to":"nobody"}]`
    expect reply.json_at("cut_off") == "[5]" and calls(reply) == "center:Ana Ana:Hemi"
    expect officer.get("/callouts/1").body == fresh
  })
}

test "calls aren't put back once someone else has been reported" {
  with_luc_on_the_gap_list(officer => {
    report_all(officer, [(2, "warned"), (5, "warned")])
    expect undo(officer, 2).json_at("cut_off") == "[1,2,3,4]"
    expect officer.get("/callouts/1").text_at("contacts.4.state") == "warned"
    expect stored_callout(1).callout.spent_by(:center) == 1
  })
}

test "a chain that a mistaken silence turned round is put back" {
  has_stopped = each(false, true)
  with_coast("en sm", 1, () => {
    _ = (add_contact("Ana", "en mi", 1), add_contact("Hemi", "mi to", 1))
    _ = (add_contact("Sina", "to sm", 0), admin().post("/callouts", `{"name":"Drill"}`))
    expect calls(report(admin(), 1, "no_answer")) == "center:Sina"
    if has_stopped { report_all(admin(), [(1, "stopped")]) }

    expect undo(admin(), 1).status() == 200
    view = admin().get("/callouts/1")
    expect calls(view) == "center:Ana Ana:Hemi Hemi:Sina" and gaps(view) == "Point"  // It's empty.
  })
}

// The center was to call Ana, who didn't answer, and Luc got that call.
const mistake_without_checkpoint: Sql = """
  insert into callout values (1, 'Drill', true, 0, array['en', 'fr'], 1, 0);
  insert into callout_village values (1, 1, 'Bay', 1);
  insert into callout_contact values
    (1, 1, 'Ana', array['555'], 1, array['en'], 0, null, null, 'no_answer', 0, true, null, false),
    (1, 2, 'Luc', array['555'], 1, array['fr'], 0, 1, null, 'waiting', 0, false, null, false)
  """

test "calls aren't put back for a report from before checkpoints were kept" {
  with_older_database(up_to: "add last_caller_id", mistake_without_checkpoint, () => {
    report_all(admin(), [(1, "stopped")])
    expect undo(admin(), 1).body == `{"reassigned":[],"cut_off":[1],"sheets":[]}`
    expect calls(admin().get("/callouts/1")) == "center:Luc"
  })
}

// ## A village's only contact

test "a caller whose limit is lowered keeps a village's only contact" {
  with_coast("en", 1, () => {
    _ = (add_contact("Ana", "en", 2), add_contact("Ben", "en", 0))
    _ = add_contact("Hemi", "en", 0, point)

    reply = admin().patch("/contacts/1", `{"call_limit":1}`)
    expect reply.json_at("reassigned") == `[{"contact_id":2,"from":{"contact":1},"to":"nobody"}]`
    expect reply.json_at("cut_off") == "[2]"
    expect column(admin().get("/villages"), "items", "rounds") == "1 2"
  })
}

test "the last free call goes to a village's only contact, in a call-out as after a removal" {
  is_tom_first = each(true, false)
  with_coast("en", 2, () => {
    _ = (add_contact("Ana", "en", 0), add_contact("Ben", "en", 2))
    if is_tom_first { _ = add_contact("Tom", "en", 0) }
    _ = add_contact("Hemi", "en", 0, point)
    if not is_tom_first { _ = add_contact("Tom", "en", 0) }
    tom = if is_tom_first { 3 } else { 4 }

    _ = admin().post("/callouts", `{"name":"Drill"}`)
    reported = report(admin(), 2, "no_answer")
    expect calls(reported) == "center:Ana,Hemi" and reported.json_at("cut_off") == "[{tom}]"
    expect gaps(admin().get("/callouts/1")) == "2:no_answer {tom}:no_free_call"

    removed = admin().delete("/contacts/2")
    expect removed.json_at("reassigned") == reported.json_at("reassigned")
    expect removed.json_at("cut_off") == "[{tom}]"
    expect admin().get("/gaps").json_at("villages") == "[]"
  })
}
