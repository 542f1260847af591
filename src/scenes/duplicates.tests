// Merging two records of one contact.

import json
import tasks
import /src/main
import ./support/coasts { add_contact, cove, east, with_four_contacts, with_two_anas }
import ./support/replies { column, cut_off, links }
import ./support/requests { add_coordinator, admin, merge }

with main

test "a merged contact has both records' phones, languages and calls, within one limit" {
  with_four_contacts(ids => {
    expect admin().patch("/contacts/{ids.ana}", `{"phones":["111","+64555"]}`).status() == 200
    expect merge(add_coordinator("nia", east), ids.ana, into: ids.ben).status() == 200
    expect links() == "Ben<center, Cai<Ben, Dee<Ben"
    expect admin().get("/contacts/{ids.ben}").body
      == `{"id":2,"name":"Ben","phones":["+64555","111"],"village_id":1,"languages":["en","sm","mi"],"call_limit":2,"caller":"center","round":1}`
  })
}

test "a merge that's refused changes nothing" {
  with_four_contacts(ids => {
    eru = add_contact("Eru", "en", 0, cove)
    _ = add_contact("Fai", "en", 0, cove)
    (nia, before) = (add_coordinator("nia", east), admin().get("/contacts").body)
    expect merge(nia, ids.ana, into: ids.ana).status() == 400
    expect merge(nia, ids.ana, into: 9).status() == 404
    expect merge(nia, 9, into: ids.ana).status() == 404
    expect merge(nia, ids.cai, into: ids.ana).text_at("code") == "last_contact"
    expect merge(nia, ids.ana, into: eru).status() == 403
    expect merge(nia, eru, into: ids.ana).status() == 403
    expect admin().get("/contacts").body == before
  })
}

test "a merge that would cost a village its warning is refused, until the limit is raised" {
  with_two_anas(ids => {
    (client, before) = (admin().with_header("idempotency-key", "k"), admin().get("/contacts").body)
    refused = merge(client, ids.ana_t, into: ids.ana)
    expect refused.status() == 409 and refused.text_at("code") == "would_cut_off"
    expect refused.contains("3 people") and refused.contains("raising the survivor's call limit")
    expect admin().get("/contacts").body == before
    expect admin().get("/gaps").body == `{"revision":10,"villages":[],"contacts":[]}`

    expect admin().patch("/contacts/{ids.ana}", `{"call_limit":2}`).status() == 200
    expect cut_off(merge(client, ids.ana_t, into: ids.ana)) == []
    expect links() == "Ana<center, Sina<Ana, Hemi<Ana, Rua<Hemi, Tai<Hemi"
    expect column(admin().get("/villages"), "items", "rounds") == "1 2"
  })
}

test "one person who would be cut off is enough, and the merge's other refusals come first" {
  with_two_anas(ids => {
    expect merge(admin(), ids.ana, into: ids.ana_t).contains("cut off 1 person.")

    ten_phones = List.filled_by(10, at => "10{at}")
    _ = admin().patch("/contacts/{ids.ana}", json.object().put("phones", ten_phones).finish())
    expect merge(admin(), ids.ana, into: ids.ana_t).text_at("code") == "too_much_to_merge"
  })
}

test "a merge is judged by the tree that it's made to, even if that has only just changed" {
  with_two_anas(ids => {
    _ = admin().patch("/contacts/{ids.ana}", `{"call_limit":2}`)
    (merged, lowering) = simulate(
      only: [],
      () => tasks.all(
        () => merge(admin(), ids.ana_t, into: ids.ana),
        () => admin().patch("/contacts/{ids.ana}", `{"call_limit":1}`),
      ),
    )

    expect lowering.status() == 200
    if lowering.int_at("revision") == 12 {
      expect merged.text_at("code") == "would_cut_off"
    } else {
      expect cut_off(merged) == []
    }
  })
}

test "a merge is accepted if its repair finds callers for all who were reached" {
  with_two_anas(ids => {
    expect admin().patch("/contacts/{ids.sina}", `{"languages":["sm","en"]}`).status() == 200
    expect cut_off(merge(admin(), ids.ana_t, into: ids.ana)) == []
    expect links() == "Ana<center, Sina<center, Hemi<Ana, Rua<Hemi, Tai<Hemi"
  })
}

test "a lower limit is always recorded, and those whom it cuts off don't hold up a merge" {
  with_two_anas(ids => {
    expect cut_off(admin().patch("/contacts/{ids.ana_t}", `{"call_limit":0}`))
      == [ids.hemi, ids.rua, ids.tai]
    expect cut_off(merge(admin(), ids.ana_t, into: ids.ana)) == []
  })
}
