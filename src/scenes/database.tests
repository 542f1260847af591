// What's saved when requests race or fail, and the rules that the database keeps by itself.

import sql
import tasks
import server/scenarios { becomes_true, wait }
import /src/main { with_server }
import /src/sheets
import ./support/coasts {
  contact_json, post_contact, west, with_callout, with_coast, with_four_contacts,
}
import ./support/replies { links }
import ./support/requests { admin }
import ./support/rows { refusal_of }

with main

// ## Saving a change

test "contacts who are added at once don't share the center's last call" {
  with_coast("en", 1, cove_in: west, () => {
    statuses = tasks.map_index(4, _ => post_contact("Ana", "en", 0).status())
    expect statuses.all(status => status == 201)
    expect links().count("center") == 1 and links().count("nobody") == 3
  })
}

test "a retry doesn't add a contact twice, even if a reply is lost" {
  with_coast("en", 1, cove_in: west, () => {
    (client, body) = (admin().with_header("idempotency-key", "k"), contact_json("Ana", "en", 1))
    _ = simulate(only: [:lost_reply], () => client.post("/contacts", body))
    expect client.post("/contacts", body).status() == 201
    expect admin().get("/contacts").int_at("items.size") == 1
  })
}

test "a removal and its repair are saved together or not at all, whatever fails" {
  set_time_limit(5m)
  with_four_contacts(ids => {
    client = admin().with_header("idempotency-key", "k")
    first = simulate(() => client.delete("/contacts/{ids.ana}"))
    expect becomes_true(5m, () => admin().get("/center").end is :status(200))

    // A change outlives its caller's connection, and could otherwise end between these two reads.
    wait(30s)
    (saved, sheets) = (links(), admin().get("/call-sheets?since=10"))
    is_removed = saved == "Ben<center, Cai<Ben, Dee<Ben"
    expect is_removed
      or (saved == "Ana<center, Ben<Ana, Cai<Ana, Dee<Ben" and first.end is not :status(200))
    expect sheets.int_at("sheets.size") == if is_removed { 2 } else { 0 }
    expect client.delete("/contacts/{ids.ana}").int_at("revision") == 11
  })
}

// ## The database's own rules

test "the database refuses rows that break a rule" {
  with_four_contacts(_ => {
    bad_writes: List<(Sql, Str)> = [
      ("update center set call_limit = 0", "center_keeps_limit"),
      ("update contact set call_limit = 1 where id = 1", "contact_keeps_limit"),
      ("update center set languages = array['sm']", "center_is_understood"),
      ("update contact set languages = array['en'] where id = 2", "caller_is_understood"),
      ("delete from contact where id = 3", "last_contact_is_not_deleted"),
      ("update contact set village_id = 1 where id = 3", "last_contact_is_not_moved_out"),
      ("update contact set center_id = 1 where id = 2", "one_caller"),
      ("update account set token_hash = 'x' where id = 1", "first_admin_has_no_token"),
    ]
    for (statement, rule) in bad_writes { expect refusal_of(statement).contains(rule) }
  })
}

test "the database refuses a call-out's rows that break a rule" {
  with_callout((_, _) => {
    bad_writes: List<(Sql, Str)> = [
      ("update callout set spent = 3", "center_spends_within_limit"),
      ("update callout_contact set spent = 1 where id = 4", "contact_spends_within_limit"),
      ("update callout_contact set state = 'warned'", "only_waiting_are_called"),
      ("update callout_contact set center_id = 1", "copy_has_one_caller"),
      ("update callout_contact set last_caller_id = 1", "only_reported_have_a_last_caller"),
      ("update callout_contact set last_call_is_spent = true", "spent_call_had_a_caller"),
      ("delete from callout_village", "callout_village_is_kept"),
      ("delete from callout_contact", "callout_contact_is_kept"),
    ]
    for (statement, rule) in bad_writes { expect refusal_of(statement).contains(rule) }
  })
}

test "the database refuses to delete even an empty call-out" {
  with_server(() => {
    _ = admin().post("/callouts", `{"name":"Drill"}`)
    expect refusal_of("delete from callout").contains("callout_is_kept")
  })
}
