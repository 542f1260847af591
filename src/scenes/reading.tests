// What a duty officer reads of the standing tree.

import /src/main
import ./support/coasts { add_contact, cove, with_four_contacts }
import ./support/replies { callers, column }
import ./support/requests { add_duty_officer, admin }

with main

// ## Rounds and gaps

test "a village's rounds are those of its earliest contact" {
  with_four_contacts(_ => {
    officer = add_duty_officer("olga")
    expect column(officer.get("/villages"), "items", "rounds") == "1 2 null"
    _ = add_contact("Eru", "sm", 0, cove)
    expect column(officer.get("/villages"), "items", "rounds") == "1 2 3"
    expect officer.get("/gaps").body == `{"revision":11,"villages":[],"contacts":[]}`
  })
}

test "the gap list has everyone who is cut off, and says why" {
  with_four_contacts(ids => {
    _ = admin().patch("/contacts/{ids.ana}", `{"languages":["en"],"call_limit":0}`)
    _ = admin().patch("/contacts/{ids.ben}", `{"languages":["sm"]}`)
    _ = admin().patch("/contacts/{ids.cai}", `{"call_limit":0}`)
    gaps = add_duty_officer("olga").get("/gaps")
    expect column(gaps, "contacts", "id") == "{ids.ana} {ids.ben} {ids.dee}"
    expect column(gaps, "contacts", "reason")
      == `"no_free_call" "no_shared_language" "caller_cut_off"`
    expect column(gaps, "villages", "name") == `"Bay" "Cove"`
  })
}

// ## Call sheets

test "a sheet lists each call, with the languages to use" {
  with_four_contacts(_ => {
    reply = add_duty_officer("olga").get("/call-sheets")
    expect column(reply, "sheets", "caller") == `"center" {"contact":1} {"contact":2}`
    expect reply.json_at("sheets.2")
      == `{"caller":{"contact":2},"name":"Ben","calls":[{"id":4,"name":"Dee","phones":["+64555"],"village":"Bay","languages":["sm"]}]}`
  })
}

test "a duty officer gets just the sheets that have changed since their last look" {
  with_four_contacts(ids => {
    officer = add_duty_officer("olga")
    expect officer.get("/call-sheets?since=10").body == `{"revision":10,"sheets":[],"withdrawn":[]}`
    expect callers(admin().patch("/contacts/{ids.dee}", `{"phones":["111"]}`), "revised_sheets")
      == [ids.ben]
    expect column(officer.get("/call-sheets?since=10"), "sheets", "name") == `"Ben"`

    _ = admin().delete("/contacts/{ids.ben}")
    reply = officer.get("/call-sheets?since=11")
    expect column(reply, "sheets", "name") == `"Ana"` and callers(reply, "withdrawn") == [ids.ben]
    expect officer.get("/call-sheets?since=13").status() == 400
  })
}
