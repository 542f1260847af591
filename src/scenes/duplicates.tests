// Merging two records of one contact.

import json
import tasks
import /src/main
import ./support/coasts { add_contact, cove, east, with_four_contacts, with_two_anas }
import ./support/replies { column, links }
import ./support/requests { add_coordinator, admin }

with main

test "a merged contact has both records' phones, languages and calls, within one limit" {
  with_four_contacts(() => {
    expect admin().patch("/contacts/1", `{"phones":["111","+64555"]}`).status() == 200
    expect add_coordinator("nia", east).post("/contacts/1/merge", `{"into":2}`).status() == 200
    expect links() == "Ben<center, Cai<Ben, Dee<Ben"
    expect admin().get("/contacts/2").body
      == `{"id":2,"name":"Ben","phones":["+64555","111"],"village_id":1,"languages":["en","sm","mi"],"call_limit":2,"caller":"center","round":1}`
  })
}

test "a merge that's refused changes nothing" {
  with_four_contacts(() => {
    _ = (add_contact("Eru", "en", 0, cove), add_contact("Fai", "en", 0, cove))
    (nia, before) = (add_coordinator("nia", east), admin().get("/contacts").body)
    expect nia.post("/contacts/1/merge", `{"into":1}`).status() == 400
    expect nia.post("/contacts/1/merge", `{"into":9}`).status() == 404
    expect nia.post("/contacts/9/merge", `{"into":1}`).status() == 404
    expect nia.post("/contacts/3/merge", `{"into":1}`).text_at("code") == "last_contact"
    expect nia.post("/contacts/1/merge", `{"into":5}`).status() == 403
    expect nia.post("/contacts/5/merge", `{"into":1}`).status() == 403
    expect admin().get("/contacts").body == before
  })
}

test "a merge that would cost a village its warning is refused, until the limit is raised" {
  with_two_anas(() => {
    (client, before) = (admin().with_header("idempotency-key", "k"), admin().get("/contacts").body)
    refused = client.post("/contacts/2/merge", `{"into":1}`)
    expect refused.status() == 409 and refused.text_at("code") == "would_cut_off"
    expect refused.contains("3 people") and refused.contains("raising the survivor's call limit")
    expect admin().get("/contacts").body == before
    expect admin().get("/gaps").body == `{"revision":10,"villages":[],"contacts":[]}`

    expect admin().patch("/contacts/1", `{"call_limit":2}`).status() == 200
    expect client.post("/contacts/2/merge", `{"into":1}`).json_at("cut_off") == "[]"
    expect links() == "Ana<center, Sina<Ana, Hemi<Ana, Rua<Hemi, Tai<Hemi"
    expect column(admin().get("/villages"), "items", "rounds") == "1 2"
  })
}

test "one person who would be cut off is enough, and the merge's other refusals come first" {
  with_two_anas(() => {
    expect admin().post("/contacts/1/merge", `{"into":2}`).contains("cut off 1 person.")

    ten_phones = List.filled_by(10, at => "10{at}")
    _ = admin().patch("/contacts/1", json.object().put("phones", ten_phones).finish())
    expect admin().post("/contacts/1/merge", `{"into":2}`).text_at("code") == "too_much_to_merge"
  })
}

test "a merge is judged by the tree that it's made to, even if that has only just changed" {
  with_two_anas(() => {
    _ = admin().patch("/contacts/1", `{"call_limit":2}`)
    (merge, lowering) = simulate(
      only: [],
      () => tasks.all(
        () => admin().post("/contacts/2/merge", `{"into":1}`),
        () => admin().patch("/contacts/1", `{"call_limit":1}`),
      ),
    )

    expect lowering.status() == 200
    if lowering.int_at("revision") == 12 {
      expect merge.text_at("code") == "would_cut_off"
    } else {
      expect merge.json_at("cut_off") == "[]"
    }
  })
}

test "a merge is accepted if its repair finds callers for all who were reached" {
  with_two_anas(() => {
    expect admin().patch("/contacts/3", `{"languages":["sm","en"]}`).status() == 200
    expect admin().post("/contacts/2/merge", `{"into":1}`).json_at("cut_off") == "[]"
    expect links() == "Ana<center, Sina<center, Hemi<Ana, Rua<Hemi, Tai<Hemi"
  })
}

test "a lower limit is always recorded, and those whom it cuts off don't hold up a merge" {
  with_two_anas(() => {
    expect admin().patch("/contacts/2", `{"call_limit":0}`).json_at("cut_off") == "[4,5,6]"
    expect admin().post("/contacts/2/merge", `{"into":1}`).json_at("cut_off") == "[]"
  })
}
