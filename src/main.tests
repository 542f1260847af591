// These tests run the real server beside an empty database, on a simulated network and clock.

import random
import sql
import tasks
import server/db { Schema }
import server/scenarios { TestClient, anonymous, becomes_true, kill, move_clock, start, wait }
import server/test_db
import ./callout { CallOut, Report, State }
import ./rerouting
import ./tree { Caller, ContactId, Tree }
import ./scenes/support/choices { Seed }
import ./scenes/support/coasts {
  add_contact, add_village, ana, ben, cove, east, hemi, point, rua, sina, tai, with_callout,
  with_coast,
}
import ./scenes/support/replies { calls, column, gaps, links, no_changes, refusal }
import ./scenes/support/requests {
  add_coordinator, add_duty_officer, admin, field, report, report_all, set_center, set_phones, undo,
}
import ./scenes/support/rows { hold, stored, stored_callout }

with main

pub fn with_server(scene: fn()) { test_db.run(main, database.Migrations.steps, scene) }

// The server starts on an older database, which has these rows. Its last migration is the one whose
// statement has the words `up_to`.
pub fn with_older_database(up_to: Str, rows: Sql, scene: fn()) {
  steps = database.Migrations.steps
  last = steps.find_where(step => step.statement().with_placeholders().contains(up_to))
    else panic("no migration has those words")
  test_db.run(main, steps[..last + 1], inserts: [rows], scene)
}

// ## Call-outs

test "a call-out begins with everyone waiting, and a coordinator can only read it" {
  with_callout(_ => {
    coordinator = add_coordinator("eva", east)
    view = coordinator.get("/callouts/1")
    expect view.body.starts_with(`{"id":1,"name":"Drill","open":true,"revision":13,`)
    expect view.json_at("contacts.2")
      == `{"id":3,"name":"Hemi","phones":["+64555"],"village_id":2,"languages":["mi","sm"],"call_limit":2,"state":"waiting","caller":{"contact":1},"rounds_left":2}`
    expect column(view, "contacts", "state").count("waiting") == 6
    expect column(view, "contacts", "caller") == column(admin().get("/contacts"), "items", "caller")
    expect column(view, "villages", "rounds_left") == "1 2 3"
    expect view.json_at("gaps") == `{"villages":[],"contacts":[]}`
    expect column(view, "sheets", "caller") == `"center" {"contact":1} {"contact":3} {"contact":5}`
    expect view.json_at("sheets.0") == admin().get("/call-sheets").json_at("sheets.0")
    expect view.json_at("sheets.1.phones") == `["+64555"]`

    expect coordinator.get("/callouts").int_at("items.size") == 1
    expect coordinator.get("/callouts/99").text_at("code") == "unknown_callout"
    expect coordinator.post("/callouts", `{"name":"Drill"}`).status() == 403
    expect report(coordinator, ana, "warned").status() == 403
    expect coordinator.post("/callouts/1/close", "").status() == 403
  })
}

test "a call-out keeps the phones, villages and gaps that it copied, whatever is edited later" {
  with_callout(officer => {
    dune = add_village("Dune", east)
    _ = (set_phones(ana, "111 222"), add_contact("Kiri", "to", 0))
    _ = officer.post("/callouts", `{"name":"Warning"}`)
    view = officer.get("/callouts/2")
    expect view.json_at("sheets.1.phones") == `["111","222"]`
    expect view.json_at("gaps.villages")
      == `[{"id":4,"name":"Dune","district_id":1,"rounds_left":null}]`
    expect view.json_at("gaps.contacts") == admin().get("/gaps").json_at("contacts")

    _ = (set_phones(ana, "333"), admin().post("/villages/{cove}/merge", field("into", dune)))
    _ = (set_center("to", 1), admin().delete("/contacts/{ben}"))
    expect officer.get("/callouts/2").body == view.body
  })
}

test "a closed call-out is kept for years, with the names and phones of those who have left" {
  with_callout(officer => {
    _ = (report(officer, ana, "warned"), officer.post("/callouts/1/close", ""))
    record = officer.get("/callouts/1").body
    expect admin().delete("/contacts/{ana}").status() == 200
    expect admin().delete("/accounts/2").status() == 204
    expect admin().delete("/callouts/1").status() == 405

    kill()
    move_clock(24h * 365 * 10)
    start([])
    wait(1m)
    expect admin().get("/callouts/1").body == record
  })
}

test "a call-out can be started before the tree has anything in it" {
  with_server(() => {
    expect admin().post("/callouts", `{"name":"Drill"}`).status() == 201
    expect admin().get("/callouts/1").body
      == `{"id":1,"name":"Drill","open":true,"revision":0,"contacts":[],"villages":[],"sheets":[],"gaps":{"villages":[],"contacts":[]}}`
  })
}

test "call-outs are listed newest first, and closing one twice leaves the others open" {
  with_callout(officer => {
    expect admin().post("/callouts", `{"name":"Warning"}`).status() == 201
    expect officer.post("/callouts", `{"name":" "}`).status() == 400
    for _ in 0..2 { expect officer.post("/callouts/1/close", "").status() == 200 }

    missing = officer.post("/callouts/99/close", "")
    expect missing.status() == 404 and missing.text_at("code") == "unknown_callout"
    expect add_coordinator("eva", east).get("/callouts").json_at("items")
      == `[{"id":2,"name":"Warning","open":true},{"id":1,"name":"Drill","open":false}]`
  })
}

test "a call-out that starts during a change copies the whole of one revision" {
  with_callout(officer => {
    before = stored()
    (started, _) = simulate(
      only: [],
      () => tasks.all(
        () => officer.post("/callouts", `{"name":"Warning"}`),
        () => admin().post("/villages/{cove}/merge", field("into", point)),
      ),
    )

    copied = stored_callout(started.int_at("id"))
    original = if copied.heading.revision == before.revision { before } else { stored() }
    expect copied.heading.revision == original.revision
    expect copied.callout == CallOut { tree: Tree { ..original.tree, districts: Map() } }
  })
}

test "a retry doesn't start a call-out twice, whatever fails" {
  set_time_limit(5m)
  with_callout(officer => {
    (client, body) = (officer.with_header("idempotency-key", "k"), `{"name":"Warning"}`)
    _ = simulate(() => client.post("/callouts", body))
    expect becomes_true(5m, () => officer.get("/callouts").end is :status(200))

    retry = client.post("/callouts", body)
    expect retry.status() == 201 and client.post("/callouts", body).body == retry.body
    expect column(officer.get("/callouts"), "items", "name") == `"Warning" "Drill"`
    expect stored_callout(retry.int_at("id")).callout == stored_callout(1).callout
  })
}

test "no call-out is started after its officer's removal has been answered" {
  with_callout(officer => {
    (started, listed) = simulate(
      only: [],
      () => tasks.all(
        () => officer.post("/callouts", `{"name":"Warning"}`).status(),
        () => {
          expect admin().delete("/accounts/2").status() == 204
          admin().get("/callouts").int_at("items.size")
        },
      ),
    )

    expect (started, listed) is (201, 2) | (401, 1)
    expect admin().get("/callouts").int_at("items.size") == listed
  })
}

// ## Reports

test "a silent phone's calls go to others, and the standing tree stays as it was" {
  with_callout(officer => {
    standing = officer.get("/call-sheets").body
    reply = report(officer, ana, "no_answer")
    expect reply.json_at("reassigned")
      == `[{"contact_id":3,"from":{"contact":1},"to":{"contact":2}},{"contact_id":4,"from":{"contact":1},"to":{"contact":3}}]`
    expect reply.json_at("cut_off") == "[]" and calls(reply) == "Ben:Hemi Hemi:Rua,Sina"
    expect reply.json_at("sheets.0")
      == `{"caller":{"contact":2},"name":"Ben","calls":[{"id":3,"name":"Hemi","phones":["+64555"],"village":"Point","languages":["mi"]}],"phones":["+64555"]}`
    expect gaps(officer.get("/callouts/1")) == "1:no_answer"
    expect officer.get("/call-sheets").body == standing

    expect report(officer, ana, "warned").body == no_changes
    view = officer.get("/callouts/1")
    expect gaps(view) == "" and view.int_at("villages.0.rounds_left") == 0
    expect officer.get("/call-sheets").body == standing
  })
}

test "someone warned needs no caller, and can ring at once" {
  with_callout(officer => {
    expect report(officer, hemi, "warned").body == no_changes
    view = officer.get("/callouts/1")
    expect view.text_at("contacts.0.state") == "waiting"
    expect calls(view) == "center:Ana,Ben Ana:Rua Hemi:Sina Sina:Tai"
    expect column(view, "villages", "rounds_left") == "1 0 1"

    expect report(officer, ana, "no_answer").json_at("reassigned")
      == `[{"contact_id":4,"from":{"contact":1},"to":{"contact":3}}]`
    later = officer.get("/callouts/1")
    expect later.text_at("contacts.2.state") == "warned"
      and later.text_at("contacts.2.caller") == "nobody"
    expect column(later, "contacts", "rounds_left") == "null 1 0 1 1 2"
  })
}

test "a branch that's cut off keeps its sheets, and is reached once its head hears the warning" {
  with_callout(officer => {
    expect report(officer, hemi, "no_answer").json_at("cut_off") == "[5,6]"
    view = officer.get("/callouts/1")
    expect gaps(view) == "3:no_answer 5:no_shared_language 6:caller_cut_off Cove"
    expect column(view, "villages", "rounds_left") == "1 2 null"
    expect calls(view) == "center:Ana,Ben Ana:Rua Sina:Tai"

    expect report(officer, sina, "warned").body == no_changes
    later = officer.get("/callouts/1")
    expect gaps(later) == "3:no_answer" and later.int_at("villages.2.rounds_left") == 0
    expect later.int_at("contacts.5.rounds_left") == 1
  })
}

test "someone who stops makes no more calls, and room is made for their callee when it can be" {
  with_callout(officer => {
    _ = report(officer, ana, "no_answer")
    expect report(officer, sina, "stopped").json_at("cut_off") == "[6]"
    view = officer.get("/callouts/1")
    expect gaps(view) == "1:no_answer 6:no_free_call" and view.int_at("villages.2.rounds_left") == 0
    expect calls(view) == "center:Ben Ben:Hemi Hemi:Rua"

    expect report(officer, sina, "warned").body == no_changes
    expect view.text_at("contacts.4.state") == "stopped"
      and officer.get("/callouts/1").body == view.body

    reply = report(officer, ana, "warned")
    expect reply.json_at("reassigned")
      == `[{"contact_id":4,"from":{"contact":3},"to":{"contact":1}},{"contact_id":6,"from":"nobody","to":{"contact":3}}]`
    expect calls(reply) == "Ana:Rua Hemi:Tai" and gaps(officer.get("/callouts/1")) == ""
  })
}

test "a caller who has spent all their calls is given no more" {
  with_callout(officer => {
    for (id, state) in [(ana, "no_answer"), (sina, "stopped"), (rua, "warned"), (ana, "warned")] {
      expect report(officer, id, state).status() == 200
    }

    view = officer.get("/callouts/1")
    expect calls(view) == "center:Ben Ben:Hemi" and gaps(view) == "6:no_free_call"
    expect view.int_at("contacts.2.call_limit") == 2
  })
}

test "call-outs are apart from each other and from later edits, and outlast a restart" {
  with_callout(officer => {
    _ = officer.post("/callouts", `{"name":"Warning"}`)
    expect admin().delete("/contacts/{ben}").status() == 200
    refused = report(officer, add_contact("Kiri", "en", 1).int_at("id"), "warned")
    expect refused.status() == 404 and refused.text_at("code") == "unknown_contact"
    expect report(officer, ben, "warned").status() == 200

    (first, second) = (officer.get("/callouts/1"), officer.get("/callouts/2"))
    expect first.text_at("contacts.1.state") == "warned"
      and second.text_at("contacts.1.state") == "waiting"
    kill()
    start([])
    expect officer.get("/callouts/1").body == first.body
      and officer.get("/callouts/2").body == second.body
    expect column(officer.get("/callouts"), "items", "id") == "2 1"
  })
}

test "a repeated report changes nothing, and nor does one that's refused" {
  with_callout(officer => {
    expect report(officer, ben, "warned").status() == 200
    (view, saved) = (officer.get("/callouts/1").body, stored_callout(1))
    expect report(officer, ben, "warned").body == no_changes and stored_callout(1) == saved
    expect refusal(report(officer, ben, "no_answer")) == "409 already_warned"
    expect report(officer, ana, "asleep").status() == 400
      and report(officer, ana, "waiting").status() == 400
    expect refusal(report(officer, 99, "warned", callout_id: 99)) == "404 unknown_callout"

    for _ in 0..2 { expect officer.post("/callouts/1/close", "").status() == 200 }
    for id in [ana, ben, 99] {
      expect refusal(report(officer, id, "no_answer")) == "409 callout_closed"
    }

    expect officer.get("/callouts/1").body == view.replace(`"open":true`, `"open":false`)
  })
}

test "reports that are sent at once all count, as if they came in some order" {
  with_callout(officer => {
    reports: List<(Int, Report)> = [(ana, :no_answer), (ben, :warned), (sina, :stopped)]
    fresh = stored_callout(1).callout
    statuses = simulate(only: [], () => tasks.map_index(3, at => {
      report(if at == 0 { admin() } else { officer }, reports[at].0, reports[at].1.name).status()
    }))

    outcomes = [[0, 1, 2], [0, 2, 1], [1, 0, 2], [1, 2, 0], [2, 0, 1], [2, 1, 0]].map(order => {
      var callout = copy fresh
      for at in order {
        callout = rerouting.after_report(callout, ContactId(reports[at].0), reports[at].1)
      }

      callout
    })

    expect statuses == [200, 200, 200] and outcomes.has(stored_callout(1).callout)
  })
}

test "a report that races a close is either refused, or saved before it" {
  with_callout(officer => {
    (reply, closed) = simulate(
      only: [],
      () => tasks.all(
        () => report(officer, ana, "warned"),
        () => {
          expect admin().post("/callouts/1/close", "").status() == 200
          admin().get("/callouts/1")
        },
      ),
    )

    expect (reply.status(), closed.text_at("contacts.0.state") == "warned") is (200, true)
      | (409, false)
    expect officer.get("/callouts/1").body == closed.body
  })
}

test "no report is saved after its officer's token has been replaced" {
  with_callout(officer => {
    (reply, view) = simulate(
      only: [],
      () => tasks.all(
        () => report(officer, ana, "warned"),
        () => {
          expect admin().post("/accounts/2/token", "").status() == 201
          admin().get("/callouts/1")
        },
      ),
    )

    expect (reply.status(), view.text_at("contacts.0.state") == "warned") is (200, true)
      | (401, false)
    expect admin().get("/callouts/1").body == view.body
  })
}

test "a report and its repair are saved together or not at all, and a retry gets its sheets" {
  set_time_limit(5m)
  with_callout(officer => {
    client = officer.with_header("idempotency-key", "k")
    first = simulate(() => report(client, ana, "no_answer"))
    expect becomes_true(5m, () => officer.get("/callouts/1").end is :status(200))

    view = officer.get("/callouts/1")
    if view.text_at("contacts.0.state") == "waiting" {
      expect first.end is not :status(200)
      expect calls(view) == "center:Ana,Ben Ana:Hemi,Rua Hemi:Sina Sina:Tai"
    } else {
      expect calls(view) == "center:Ben Ben:Hemi Hemi:Rua,Sina Sina:Tai"
    }

    retry = report(client, ana, "no_answer")
    expect calls(retry) == "Ben:Hemi Hemi:Rua,Sina"

    // Without its key, this would now be refused.
    expect report(officer, ana, "warned").status() == 200
    expect report(client, ana, "no_answer").body == retry.body
  })
}

test "a call-out is stored as its reports and undos left it, and touches nothing else" (
  seed: Seed,
) {
  set_time_limit(5m)
  with_callout(officer => {
    _ = officer.post("/callouts", `{"name":"Warning"}`)
    (standing, sheets, other) =
      (stored(), officer.get("/call-sheets?since=0").body, stored_callout(2))
    var rng = random.new(u64(seed)), expected = copy other.callout
    for _ in 0..10 {
      id = rng.between(ana, tai)
      state: Report = State.all[rng.between(1, 3)]
      reply = report(officer, id, state.name)
      expected = rerouting.after_report(expected, ContactId(id), state) catch refused {
        expect refusal(reply) == "{refused.status} {refused}"
        copy expected
      }

      expect stored_callout(1).callout == expected
      if rng.below(2) == 0 { continue }

      mistaken = rng.between(ana, tai)
      expect undo(officer, mistaken).status() == 200
      expected = rerouting.after_undo(expected, ContactId(mistaken))
      expect stored_callout(1).callout == expected
    }

    expect stored() == standing and stored_callout(2) == other
    expect officer.get("/call-sheets?since=0").body == sheets
  })
}

// The changes that wait for their turn are more than the server has connections.
test "a call-out waits neither for a long change, nor for those that queue behind it" {
  with_callout(officer => {
    (_, statuses) = tasks.all(
      () => hold(:tree, () => {
        wait(1s)
        for client in [officer.with_timeout(1s), admin().with_timeout(1s)] {
          started =
            client.with_header("idempotency-key", "k").post("/callouts", `{"name":"Warning"}`)
          id = started.int_at("id")
          expect report(client, ana, "no_answer", id).status() == 200
          expect undo(client, ana, id).status() == 200
          expect client.get("/callouts/{id}").int_at("revision") == 13
          expect client.get("/callouts").int_at("items.0.id") == id
          expect client.post("/callouts/{id}/close", "").status() == 200
        }
      }),
      () => {
        wait(100ms)
        tasks.map_index(20, at => match at {
          0 => admin().post("/accounts/2/token", "").status()
          else => admin().patch("/contacts/1", `{"name":"Anna"}`).status()
        })
      },
    )

    expect statuses.all(status => status is 200 | 201)
  })
}

test "reports that queue in one call-out hold up no other call-out, read or change" {
  with_callout(officer => {
    _ = officer.post("/callouts", `{"name":"Warning"}`)
    (_, statuses) = tasks.all(
      () => hold(:callout(1), () => {
        wait(1s)
        expect report(officer.with_timeout(1s), ana, "warned", callout_id: 2).status() == 200
        expect officer.with_timeout(1s).get("/callouts/1").status() == 200
        expect admin().with_timeout(1s).delete("/contacts/{ben}").status() == 200
      }),
      () => {
        wait(100ms)
        tasks.map_index(20, at => report(officer, 1 + at % 6, "warned").status())
      },
    )

    expect statuses.all(status => status == 200)
    expect column(officer.get("/callouts/1"), "contacts", "state").count("warned") == 6
  })
}

test "a body that's too large is refused after the caller's checks, as it would be with no queue" {
  with_callout(officer => {
    body = field("name", "x".repeat(70_000))
    statuses =
      [anonymous(), officer, admin()].map(client => client.post("/districts", body).status())
    expect statuses == [401, 403, 413]
  })
}

test "a report that's waiting for its turn is refused if its token ends meanwhile" {
  with_callout(officer => {
    before = stored_callout(1)
    (_, reply) = tasks.all(
      () => hold(:callout(1), () => {
        wait(1s)
        expect admin().delete("/accounts/2").status() == 204
      }),
      () => {
        wait(100ms)
        report(officer, ana, "warned")
      },
    )

    expect refusal(reply) == "401 token_ended" and stored_callout(1) == before
  })
}

// ## Taking reports back

test "undoing a mistaken warning puts the call-out back as it was, and a repeat changes nothing" {
  with_callout(officer => {
    (fresh, saved) = (officer.get("/callouts/1"), stored_callout(1))
    report_all(officer, [(sina, "warned")])
    expect officer.get("/callouts/1").int_at("villages.2.rounds_left") == 0

    reply = undo(officer, sina)
    expect reply.status() == 200 and reply.json_at("cut_off") == "[]"
    expect reply.json_at("reassigned") == `[{"contact_id":5,"from":"nobody","to":{"contact":3}}]`
    expect calls(reply) == "Hemi:Sina"
    expect officer.get("/callouts/1").body == fresh.body
      and fresh.int_at("villages.2.rounds_left") == 3

    again = undo(officer, sina)
    expect again.status() == 200 and again.body == no_changes and stored_callout(1) == saved
  })
}

test "someone goes back to their own caller after a restart, though another could ring sooner" {
  with_callout(officer => {
    report_all(officer, [(ben, "warned"), (rua, "warned")])
    kill()
    start([])
    expect undo(officer, rua).json_at("reassigned")
      == `[{"contact_id":4,"from":"nobody","to":{"contact":1}}]`

    view = officer.get("/callouts/1")
    expect view.int_at("contacts.3.rounds_left") == 2
      and view.text_at("contacts.1.state") == "warned"
    expect report(officer, rua, "no_answer").status() == 200
  })
}

test "calls that were rerouted around a mistaken silence aren't moved back" {
  with_callout(officer => {
    report_all(officer, [(ana, "no_answer")])
    reply = undo(officer, ana)
    expect reply.json_at("reassigned") == `[{"contact_id":1,"from":"nobody","to":"center"}]`
    expect calls(reply) == "center:Ana,Ben"

    view = officer.get("/callouts/1")
    expect calls(view) == "center:Ana,Ben Ben:Hemi Hemi:Rua,Sina Sina:Tai" and gaps(view) == ""
  })
}

test "the call that's given back is the one that rings them again" {
  with_callout(officer => {
    expect calls(report(officer, sina, "stopped")) == "Hemi:Tai"
    expect calls(undo(officer, sina)) == "Hemi:Sina,Tai"
    expect column(officer.get("/callouts/1"), "contacts", "rounds_left") == "1 1 2 2 3 3"
  })
}

test "a branch that a mistake cut off is reached again" {
  with_callout(officer => {
    expect report(officer, hemi, "no_answer").json_at("cut_off") == "[5,6]"
    reply = undo(officer, hemi)
    expect reply.json_at("reassigned")
      == `[{"contact_id":3,"from":"nobody","to":{"contact":1}},{"contact_id":5,"from":"nobody","to":{"contact":3}}]`
    expect calls(reply) == "Ana:Hemi,Rua Hemi:Sina" and gaps(officer.get("/callouts/1")) == ""
  })
}

test "someone who had no caller goes back on the gap list, with their branch" {
  with_callout(officer => {
    report_all(officer, [(hemi, "no_answer"), (sina, "warned")])
    expect undo(officer, sina).body == `{"reassigned":[],"cut_off":[5,6],"sheets":[]}`
    expect gaps(officer.get("/callouts/1"))
      == "3:no_answer 5:no_shared_language 6:caller_cut_off Cove"
  })
}

test "someone who didn't answer and still can't be reached isn't newly cut off" {
  with_callout(officer => {
    report_all(officer, [(hemi, "no_answer"), (tai, "no_answer")])
    expect undo(officer, tai).json_at("cut_off") == "[]"
    expect gaps(officer.get("/callouts/1"))
      == "3:no_answer 5:no_shared_language 6:caller_cut_off Cove"
  })
}

test "the calls that someone spent on others stay spent" {
  with_callout(officer => {
    report_all(officer, [(hemi, "warned"), (sina, "warned"), (hemi, "stopped")])
    expect undo(officer, hemi).status() == 200
    view = officer.get("/callouts/1")
    expect view.text_at("contacts.2.state") == "waiting"
      and view.int_at("contacts.2.caller.contact") == ana
    expect view.text_at("contacts.4.state") == "warned"

    expect calls(report(officer, ana, "no_answer")) == "Ben:Hemi Hemi:Rua"
    expect report(officer, sina, "stopped").json_at("cut_off") == "[6]"
    expect gaps(officer.get("/callouts/1")) == "1:no_answer 6:no_free_call"
  })
}

test "an undo that's refused changes nothing" {
  with_callout(officer => {
    report_all(officer, [(ben, "warned")])
    saved = stored_callout(1).callout
    expect undo(add_coordinator("eva", east), ben).status() == 403
    expect officer.post("/callouts/1/undo", "\{}").status() == 400
    expect refusal(undo(officer, 999)) == "404 unknown_contact"
    expect refusal(undo(officer, 999, callout_id: 99)) == "404 unknown_callout"

    expect officer.post("/callouts/1/close", "").status() == 200
    for id in [ana, ben, 999] { expect refusal(undo(officer, id)) == "409 callout_closed" }

    expect officer.get("/callouts/1").text_at("contacts.1.state") == "warned"
    expect stored_callout(1).callout == saved
  })
}

// The center spent both its calls, on Ana and Ben. Ana has one to spare.
const old_callout: Sql = """
  insert into callout values (1, 'Drill', true, 0, array['en'], 2, 2);
  insert into callout_village values (1, 1, 'Bay', 1);
  insert into callout_contact values
    (1, 1, 'Ana', array['555'], 1, array['en'], 1, null, null, 'warned', 0),
    (1, 2, 'Ben', array['555'], 1, array['en'], 0, null, null, 'warned', 0)
  """

test "a report from before last calls were kept is taken back as if there had been no caller" {
  with_older_database(up_to: "create table callout (", old_callout, () => {
    report_all(admin(), [(ben, "stopped")])
    expect calls(undo(admin(), ben)) == "Ana:Ben"
    expect undo(admin(), ana).body == `{"reassigned":[],"cut_off":[1,2],"sheets":[]}`
    expect stored_callout(1).callout.spent_by(:center) == 2
  })
}

test "undos and reports that are sent at once give a call back only once, and lose none" {
  with_callout(officer => {
    report_all(officer, [(hemi, "warned")])
    replies = simulate(only: [], () => tasks.map_index(3, at => match at {
      0 => undo(officer, hemi)
      1 => undo(admin(), hemi)
      else => report(officer, rua, "warned")
    }))

    expect replies.all(reply => reply.status() == 200)
    expect replies.map(reply => calls(reply)).count(sheets => sheets.starts_with("Ana:Hemi")) == 1
    expect stored_callout(1).callout.spent
      == Map.of_pairs([(Caller.contact(ContactId(ana)), Size(1))])
    expect calls(officer.get("/callouts/1")) == "center:Ana,Ben Ana:Hemi Hemi:Sina Sina:Tai"
  })
}

test "an undo that races a close or a new token is either refused, or saved before it" {
  (path, refused) = each(("/callouts/1/close", 409), ("/accounts/2/token", 401))
  with_callout(officer => {
    report_all(officer, [(ana, "warned")])
    (reply, view) = simulate(
      only: [],
      () => tasks.all(
        () => undo(officer, ana),
        () => {
          expect admin().post(path, "").status() is 200 | 201
          admin().get("/callouts/1")
        },
      ),
    )

    expect reply.status()
      == if view.text_at("contacts.0.state") == "waiting" { 200 } else { refused }
    expect admin().get("/callouts/1").body == view.body
  })
}

test "an undo and its repair are saved together or not at all, and a retry undoes nothing newer" {
  set_time_limit(5m)
  with_callout(officer => {
    fresh = stored_callout(1)
    report_all(officer, [(hemi, "stopped")])
    (mistaken, client) = (stored_callout(1), officer.with_header("idempotency-key", "k"))
    first = simulate(() => undo(client, hemi))
    expect becomes_true(5m, () => officer.get("/callouts/1").end is :status(200))

    saved = stored_callout(1)
    expect saved == fresh or (saved == mistaken and first.end is not :status(200))
    retry = undo(client, hemi)
    expect calls(retry) == "Ana:Hemi,Rua Hemi:Sina" and stored_callout(1) == fresh

    report_all(officer, [(hemi, "stopped")])
    expect undo(client, hemi).body == retry.body and stored_callout(1) == mistaken
  })
}

// If undos had a queue of their own, these would hold every connection.
test "reports and undos that queue in two call-outs don't hold up a third" {
  with_callout(officer => {
    for _ in 0..2 { _ = officer.post("/callouts", `{"name":"Warning"}`) }

    (_, statuses) = tasks.all(
      () => hold(:callout(1), () => hold(:callout(2), () => {
        wait(1s)
        expect report(officer.with_timeout(1s), ana, "warned", callout_id: 3).status() == 200
        expect calls(undo(officer.with_timeout(1s), ana, callout_id: 3)) == "center:Ana,Ben"
      })),
      () => {
        wait(100ms)
        tasks.map_index(20, at => {
          id = 1 + at % 2
          (if at < 10 {
            report(officer, ben, "warned", id)
          } else {
            undo(officer, ana, id)
          }).status()
        })
      },
    )

    expect statuses.all(status => status == 200)
  })
}

// ## Taking a mistake back at once

// Ana is contact 1, Hemi 2, Rua 3, Tai 4 and Luc 5.
fn with_luc_on_the_gap_list(scene: fn(TestClient)) {
  with_coast("en fr", 1, () => {
    _ = (add_contact("Ana", "en mi", 1), add_contact("Hemi", "mi", 2))
    _ = (add_contact("Rua", "mi", 1), add_contact("Tai", "mi", 0), add_contact("Luc", "fr", 0))
    expect links() == "1<center 2<1 3<2 4<2 5<nobody"

    officer = add_duty_officer("olga")
    expect officer.post("/callouts", `{"name":"Drill"}`).status() == 201
    scene(officer)
  })
}

test "an undo that would leave people cut off puts every call back, even after a restart" {
  with_luc_on_the_gap_list(officer => {
    fresh = officer.get("/callouts/1").body
    expect calls(report(officer, 2, "warned")) == "Rua:Ana center:Luc"
    expect report(officer, 2, "warned").body == no_changes
    kill()
    start([])

    reply = undo(officer, 2)
    expect reply.json_at("reassigned")
      == `[{"contact_id":1,"from":{"contact":3},"to":"center"},{"contact_id":2,"from":"nobody","to":{"contact":1}},{"contact_id":5,"from":"center","to":"nobody"}]`
    expect reply.json_at("cut_off") == "[5]" and calls(reply) == "center:Ana Ana:Hemi"
    expect officer.get("/callouts/1").body == fresh
  })
}

test "calls aren't put back once someone else has been reported" {
  with_luc_on_the_gap_list(officer => {
    report_all(officer, [(2, "warned"), (5, "warned")])
    expect undo(officer, 2).json_at("cut_off") == "[1,2,3,4]"
    expect officer.get("/callouts/1").text_at("contacts.4.state") == "warned"
    expect stored_callout(1).callout.spent_by(:center) == 1
  })
}

test "a chain that a mistaken silence turned round is put back" {
  has_stopped = each(false, true)
  with_coast("en sm", 1, () => {
    _ = (add_contact("Ana", "en mi", 1), add_contact("Hemi", "mi to", 1))
    _ = (add_contact("Sina", "to sm", 0), admin().post("/callouts", `{"name":"Drill"}`))
    expect calls(report(admin(), 1, "no_answer")) == "center:Sina"
    if has_stopped { report_all(admin(), [(1, "stopped")]) }

    expect undo(admin(), 1).status() == 200
    view = admin().get("/callouts/1")
    expect calls(view) == "center:Ana Ana:Hemi Hemi:Sina" and gaps(view) == "Point"  // It's empty.
  })
}

// The center was to call Ana, who didn't answer, and Luc got that call.
const mistake_without_checkpoint: Sql = """
  insert into callout values (1, 'Drill', true, 0, array['en', 'fr'], 1, 0);
  insert into callout_village values (1, 1, 'Bay', 1);
  insert into callout_contact values
    (1, 1, 'Ana', array['555'], 1, array['en'], 0, null, null, 'no_answer', 0, true, null, false),
    (1, 2, 'Luc', array['555'], 1, array['fr'], 0, 1, null, 'waiting', 0, false, null, false)
  """

test "calls aren't put back for a report from before checkpoints were kept" {
  with_older_database(up_to: "add last_caller_id", mistake_without_checkpoint, () => {
    report_all(admin(), [(1, "stopped")])
    expect undo(admin(), 1).body == `{"reassigned":[],"cut_off":[1],"sheets":[]}`
    expect calls(admin().get("/callouts/1")) == "center:Luc"
  })
}
