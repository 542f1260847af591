// Starting, reading, keeping and closing call-outs.

import random
import tasks
import server/scenarios { becomes_true, kill, move_clock, start, wait }
import /src/callout { CallOut, Report, State }
import /src/main { with_server }
import /src/rerouting
import /src/tree { ContactId, Tree }
import ./support/choices { Seed }
import ./support/coasts { add_contact, add_village, cove, east, point, with_callout }
import ./support/replies { column, refusal, state_of }
import ./support/requests { add_coordinator, admin, field, report, set_center, set_phones, undo }
import ./support/rows { stored, stored_callout }

with main

test "a call-out begins with everyone waiting, and a coordinator can only read it" {
  with_callout((_, ids) => {
    coordinator = add_coordinator("eva", east)
    view = coordinator.get("/callouts/1")
    expect view.body.starts_with(`{"id":1,"name":"Drill","open":true,"revision":13,`)
    expect view.json_at("contacts.2")
      == `{"id":3,"name":"Hemi","phones":["+64555"],"village_id":2,"languages":["mi","sm"],"call_limit":2,"state":"waiting","caller":{"contact":1},"rounds_left":2}`
    expect column(view, "contacts", "state").count("waiting") == 6
    expect column(view, "contacts", "caller") == column(admin().get("/contacts"), "items", "caller")
    expect column(view, "villages", "rounds_left") == "1 2 3"
    expect view.json_at("gaps") == `{"villages":[],"contacts":[]}`
    expect column(view, "sheets", "caller") == `"center" {"contact":1} {"contact":3} {"contact":5}`
    expect view.json_at("sheets.0") == admin().get("/call-sheets").json_at("sheets.0")
    expect view.json_at("sheets.1.phones") == `["+64555"]`

    expect coordinator.get("/callouts").int_at("items.size") == 1
    expect coordinator.get("/callouts/99").text_at("code") == "unknown_callout"
    expect coordinator.post("/callouts", `{"name":"Drill"}`).status() == 403
    expect report(coordinator, ids.ana, "warned").status() == 403
    expect coordinator.post("/callouts/1/close", "").status() == 403
  })
}

test "a call-out keeps the phones, villages and gaps that it copied, whatever is edited later" {
  with_callout((officer, ids) => {
    dune = add_village("Dune", east)
    _ = (set_phones(ids.ana, "111 222"), add_contact("Kiri", "to", 0))
    _ = officer.post("/callouts", `{"name":"Warning"}`)
    view = officer.get("/callouts/2")
    expect view.json_at("sheets.1.phones") == `["111","222"]`
    expect view.json_at("gaps.villages")
      == `[{"id":4,"name":"Dune","district_id":1,"rounds_left":null}]`
    expect view.json_at("gaps.contacts") == admin().get("/gaps").json_at("contacts")

    _ = (set_phones(ids.ana, "333"), admin().post("/villages/{cove}/merge", field("into", dune)))
    _ = (set_center("to", 1), admin().delete("/contacts/{ids.ben}"))
    expect officer.get("/callouts/2").body == view.body
  })
}

test "a closed call-out is kept for years, with the names and phones of those who have left" {
  with_callout((officer, ids) => {
    _ = (report(officer, ids.ana, "warned"), officer.post("/callouts/1/close", ""))
    record = officer.get("/callouts/1").body
    expect admin().delete("/contacts/{ids.ana}").status() == 200
    expect admin().delete("/accounts/2").status() == 204
    expect admin().delete("/callouts/1").status() == 405

    kill()
    move_clock(24h * 365 * 10)
    start([])
    wait(1m)
    expect admin().get("/callouts/1").body == record
  })
}

test "a call-out can be started before the tree has anything in it" {
  with_server(() => {
    expect admin().post("/callouts", `{"name":"Drill"}`).status() == 201
    expect admin().get("/callouts/1").body
      == `{"id":1,"name":"Drill","open":true,"revision":0,"contacts":[],"villages":[],"sheets":[],"gaps":{"villages":[],"contacts":[]}}`
  })
}

test "call-outs are listed newest first, and closing one twice leaves the others open" {
  with_callout((officer, _) => {
    expect admin().post("/callouts", `{"name":"Warning"}`).status() == 201
    expect officer.post("/callouts", `{"name":" "}`).status() == 400
    for _ in 0..2 { expect officer.post("/callouts/1/close", "").status() == 200 }

    missing = officer.post("/callouts/99/close", "")
    expect missing.status() == 404 and missing.text_at("code") == "unknown_callout"
    expect add_coordinator("eva", east).get("/callouts").json_at("items")
      == `[{"id":2,"name":"Warning","open":true},{"id":1,"name":"Drill","open":false}]`
  })
}

test "a call-out that starts during a change copies the whole of one revision" {
  with_callout((officer, _) => {
    before = stored()
    (started, _) = simulate(
      only: [],
      () => tasks.all(
        () => officer.post("/callouts", `{"name":"Warning"}`),
        () => admin().post("/villages/{cove}/merge", field("into", point)),
      ),
    )

    copied = stored_callout(started.int_at("id"))
    original = if copied.heading.revision == before.revision { before } else { stored() }
    expect copied.heading.revision == original.revision
    expect copied.callout == CallOut { tree: Tree { ..original.tree, districts: Map() } }
  })
}

test "a retry doesn't start a call-out twice, whatever fails" {
  set_time_limit(5m)
  with_callout((officer, _) => {
    (client, body) = (officer.with_header("idempotency-key", "k"), `{"name":"Warning"}`)
    _ = simulate(() => client.post("/callouts", body))
    expect becomes_true(5m, () => officer.get("/callouts").end is :status(200))

    retry = client.post("/callouts", body)
    expect retry.status() == 201 and client.post("/callouts", body).body == retry.body
    expect column(officer.get("/callouts"), "items", "name") == `"Warning" "Drill"`
    expect stored_callout(retry.int_at("id")).callout == stored_callout(1).callout
  })
}

test "no call-out is started after its officer's removal has been answered" {
  with_callout((officer, _) => {
    (started, listed) = simulate(
      only: [],
      () => tasks.all(
        () => officer.post("/callouts", `{"name":"Warning"}`).status(),
        () => {
          expect admin().delete("/accounts/2").status() == 204
          admin().get("/callouts").int_at("items.size")
        },
      ),
    )

    expect (started, listed) is (201, 2) | (401, 1)
    expect admin().get("/callouts").int_at("items.size") == listed
  })
}

test "call-outs are apart from each other and from later edits, and outlast a restart" {
  with_callout((officer, ids) => {
    _ = officer.post("/callouts", `{"name":"Warning"}`)
    expect admin().delete("/contacts/{ids.ben}").status() == 200
    refused = report(officer, add_contact("Kiri", "en", 1), "warned")
    expect refused.status() == 404 and refused.text_at("code") == "unknown_contact"
    expect report(officer, ids.ben, "warned").status() == 200

    (first, second) = (officer.get("/callouts/1"), officer.get("/callouts/2"))
    expect state_of(first, ids.ben) == "warned" and state_of(second, ids.ben) == "waiting"
    kill()
    start([])
    expect officer.get("/callouts/1").body == first.body
      and officer.get("/callouts/2").body == second.body
    expect column(officer.get("/callouts"), "items", "id") == "2 1"
  })
}

test "a call-out is stored as its reports and undos left it, and touches nothing else" (
  seed: Seed,
) {
  set_time_limit(5m)
  with_callout((officer, ids) => {
    _ = officer.post("/callouts", `{"name":"Warning"}`)
    (standing, sheets, other) =
      (stored(), officer.get("/call-sheets?since=0").body, stored_callout(2))
    var rng = random.new(u64(seed)), expected = copy other.callout
    for _ in 0..10 {
      id = rng.between(ids.ana, ids.tai)
      state: Report = State.all[rng.between(1, 3)]
      reply = report(officer, id, state.name)
      expected = rerouting.after_report(expected, ContactId(id), state) catch refused {
        expect refusal(reply) == "{refused.status} {refused}"
        copy expected
      }

      expect stored_callout(1).callout == expected
      if rng.below(2) == 0 { continue }

      mistaken = rng.between(ids.ana, ids.tai)
      expect undo(officer, mistaken).status() == 200
      expected = rerouting.after_undo(expected, ContactId(mistaken))
      expect stored_callout(1).callout == expected
    }

    expect stored() == standing and stored_callout(2) == other
    expect officer.get("/call-sheets?since=0").body == sheets
  })
}
