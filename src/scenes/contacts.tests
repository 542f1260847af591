// Adding, correcting and removing contacts, and choosing their callers.

import tasks
import server/scenarios { kill, start }
import /src/main
import /src/sheets
import ./support/coasts {
  add_contact, bay, contact_json, cove, east, point, post_contact, village_json, west, with_coast,
  with_four_contacts, with_two_anas,
}
import ./support/replies { calls, column, cut_off, links, moves, refusal }
import ./support/requests {
  add_coordinator, admin, assign, field, merge, new_id, set_center, set_phones,
}
import ./support/rows { stored, write_rows }

with main

// ## Building the tree

test "new contacts are given callers, and outlast a restart" {
  with_coast("en", 1, cove_in: west, () => {
    expect post_contact("Ana", "en mi", 1).body
      == `{"id":1,"revision":7,"reassigned":[{"contact_id":1,"from":"nobody","to":"center"}],"cut_off":[],"revised_sheets":["center"]}`
    (ben, cai) = (post_contact("Ben", "mi", 0), post_contact("Cai", "sm", 0))
    expect ben.json_at("reassigned.0.to") == `{"contact":1}` and cut_off(cai) == [new_id(cai)]

    kill()
    start([])
    expect links() == "Ana<center, Ben<Ana, Cai<nobody"
    expect admin().get("/contacts/{new_id(ben)}").body
      == `{"id":2,"name":"Ben","phones":["+64555"],"village_id":1,"languages":["mi"],"call_limit":0,"caller":{"contact":1},"round":2}`
    expect admin().get("/districts").text_at("items.1.name") == "West"
  })
}

test "a change to the center mends the tree" {
  with_coast("en", 2, cove_in: west, () => {
    ana = add_contact("Ana", "en", 0)
    _ = add_contact("Cai", "sm", 1)
    expect set_center("en sm", 2).status() == 200 and links() == "Ana<center, Cai<center"
    expect cut_off(set_center("sm", 2)) == [ana] and links() == "Ana<nobody, Cai<center"
    expect admin().get("/center").body == `{"languages":["sm"],"call_limit":2}`
  })
}

test "two languages match only if their tags are the same" {
  with_coast("pt", 2, cove_in: west, () => {
    ana = add_contact("Ana", "pt-br", 1)
    listed = admin().get("/gaps")
    expect column(listed, "contacts", "id") == "{ana}"
    expect column(listed, "contacts", "reason") == `"no_shared_language"`

    _ = add_contact("Ben", "pt pt-br", 1)
    sheets = admin().get("/call-sheets")
    expect calls(sheets) == "Ben:Ana center:Ben"
    expect column(sheets, "sheets", "calls.0.languages") == `["pt-br"] ["pt"]`
  })
}

test "bad details and unknown places are refused" {
  with_coast("en", 1, cove_in: west, () => {
    expect post_contact(" ", "en", 1).status() == 400
    expect post_contact("Ana", "", 1).status() == 400
      and post_contact("Ana", "EN", 1).status() == 400
    expect post_contact("Ana", "en", -1).status() == 400
    expect post_contact("Ana", "en", 1, village_id: 9).text_at("code") == "unknown_village"
    expect admin().post("/villages", village_json("Dune", 9)).text_at("code") == "unknown_district"
    expect links() == "" and admin().get("/contacts/1").status() == 404
  })
}

// ## People who leave

test "when someone leaves, only those whom they called get new callers" {
  with_four_contacts(ids => {
    expect add_coordinator("sam", west).delete("/contacts/{ids.ana}").status() == 403
    reply = add_coordinator("nia", east).delete("/contacts/{ids.ana}")
    expect reply.int_at("reassigned.size") == 2 and cut_off(reply) == []
    expect links() == "Ben<center, Cai<Ben, Dee<Ben"
    expect admin().delete("/contacts/{ids.ana}").status() == 404
  })
}

test "the last caller with a language leaves a gap, until another comes" {
  with_four_contacts(ids => {
    expect cut_off(admin().delete("/contacts/{ids.ben}")) == [ids.dee]
    expect links() == "Ana<center, Cai<Ana, Dee<nobody"
    expect admin().patch("/contacts/{ids.cai}", `{"languages":["en","sm"]}`).status() == 200
    expect links() == "Ana<center, Cai<Ana, Dee<Cai"
  })
}

test "a lower limit takes calls away, and leaves the other details" {
  with_four_contacts(ids => {
    expect admin().patch("/contacts/{ids.ana}", `{"call_limit":1}`).int_at("reassigned.size") == 1
    expect links() == "Ana<center, Ben<Ana, Cai<Ben, Dee<Ben"
    expect admin().get("/contacts/{ids.ana}").json_at("languages") == `["en","mi"]`
    expect admin().patch("/contacts/{ids.ana}", `{"call_limit":null}`).status() == 400
  })
}

test "a village's last contact can only be replaced, by someone in that village" {
  with_four_contacts(ids => {
    expect admin().delete("/contacts/{ids.cai}").text_at("code") == "last_contact"
    expect admin().patch("/contacts/{ids.cai}", field("village_id", bay)).text_at("code")
      == "last_contact"
    expect admin().post("/contacts/{ids.cai}/replace", contact_json("Eru", "en", 0)).status() == 409
    expect links() == "Ana<center, Ben<Ana, Cai<Ana, Dee<Ben"

    reply = admin().post("/contacts/{ids.cai}/replace", contact_json("Eru", "mi", 0, point))
    expect admin().get("/contacts/{new_id(reply)}").text_at("name") == "Eru"
    expect links() == "Ana<center, Ben<Ana, Dee<Ben, Eru<Ana"
  })
}

test "a successor takes over only the calls that they can make" {
  with_four_contacts(ids => {
    expect admin().post("/contacts/{ids.ana}/replace", contact_json("Eru", "en", 1)).status() == 201
    expect links() == "Ben<Eru, Cai<Ben, Dee<Ben, Eru<center"
  })
}

test "when a village's last two contacts are removed at once, one stays" {
  with_coast("en", 2, cove_in: west, () => {
    _ = add_contact("Ana", "en", 1)
    _ = add_contact("Ben", "en", 1)
    statuses = tasks.map_index(2, i => admin().delete("/contacts/{i + 1}").status())
    expect statuses.sorted() == [200, 409]
    expect links() == if statuses[0] == 200 { "Ben<center" } else { "Ana<center" }
  })
}

// ## Callers chosen by hand

test "a caller can be chosen by hand, but only one who fits" {
  with_four_contacts(ids => {
    nia = add_coordinator("nia", east)
    expect assign(nia, ids.cai, ids.ben).status() == 200
      and links() == "Ana<center, Ben<Ana, Cai<Ben, Dee<Ben"
    expect moves(assign(nia, ids.cai, ids.ben)) == []
    expect assign(nia, ids.dee, ids.ana).text_at("code") == "no_shared_language"
    expect nia.put("/contacts/{ids.cai}/caller", `{"caller":"center"}`).text_at("code")
      == "no_free_call"
    expect assign(nia, ids.ana, ids.cai).text_at("code") == "no_chain"
    expect assign(nia, ids.cai, ids.cai).text_at("code") == "no_chain"
    expect assign(nia, ids.cai, 9).status() == 404

    eru = add_contact("Eru", "en", 1, cove)
    expect assign(nia, ids.cai, eru).status() == 403 and assign(nia, eru, ids.cai).status() == 403
    expect links() == "Ana<center, Ben<Ana, Cai<Ben, Dee<Ben, Eru<Ana"
  })
}

test "a caller who is chosen by hand can't be cut off, and can't be nobody" {
  with_coast("en", 1, cove_in: west, () => {
    ana = add_contact("Ana", "en", 0)
    luc = add_contact("Luc", "fr", 1)
    zoe = add_contact("Zoe", "fr", 0)
    expect links() == "Ana<center, Luc<nobody, Zoe<nobody"

    before = stored()
    expect refusal(assign(admin(), zoe, luc)) == "409 no_chain"
    expect refusal(admin().put("/contacts/{ana}/caller", `{"caller":"nobody"}`)) == "409 no_chain"
    expect stored() == before
  })
}

// ## Repeats

test "a phone or a language that's listed twice is kept once, at its first place" {
  with_two_anas(ids => {
    body = `{"phones":["1002","1001","1002"],"languages":["mi","mi"]}`
    expect admin().patch("/contacts/{ids.rua}", body).status() == 200
    (record, sheets) = (admin().get("/contacts/{ids.rua}"), admin().get("/call-sheets?since=10"))
    expect record.json_at("phones") == `["1002","1001"]` and record.json_at("languages") == `["mi"]`
    expect sheets.json_at("sheets.0.calls.0")
      == `{"id":5,"name":"Rua","phones":["1002","1001"],"village":"Point","languages":["mi"]}`

    expect set_center("en en", 2).status() == 200
    expect admin().get("/center").json_at("languages") == `["en"]`
  })
}

test "repeats don't count toward a merge's limit, but they do toward a request's" {
  with_two_anas(ids => {
    expect set_phones(ids.rua, "1001 ".repeat(10)).status() == 200
      and set_phones(ids.tai, "1002").status() == 200
    expect merge(admin(), ids.tai, into: ids.rua).status() == 200
    expect admin().get("/contacts/{ids.rua}").json_at("phones") == `["1001","1002"]`
    expect set_phones(ids.rua, "1001 ".repeat(11)).status() == 400
    expect post_contact("Eru", "mi ".repeat(31), 0).status() == 400
  })
}

test "records that were saved with repeats still load, and a merge keeps each once" {
  with_two_anas(ids => {
    write_rows("update center set languages = array['en', 'en']")
    write_rows("""
      update contact set phones = array_fill('100' || id, array[10]),
        languages = array_fill('mi'::text, array[30]) where id >= 5
      """)

    expect admin().patch("/contacts/{ids.rua}", `{"name":"Ru"}`).status() == 200
    expect merge(admin(), ids.tai, into: ids.rua).status() == 200
    record = admin().get("/contacts/{ids.rua}")
    expect record.json_at("phones") == `["1005","1006"]` and record.json_at("languages") == `["mi"]`
  })
}
