// Reports in a call-out.

import tasks
import server/scenarios { becomes_true }
import /src/callout { Report }
import /src/main
import /src/rerouting
import /src/samples { nobody }
import /src/tree { ContactId }
import ./support/coasts {
  add_contact, bay, cove, point, start_drill, west, with_callout, with_coast,
}
import ./support/replies {
  calls, column, contact_field, cut_off, gaps, links, moved, moves, no_changes, refusal,
  rounds_left_in, state_of,
}
import ./support/requests { admin, report, report_all }
import ./support/rows { stored_callout }

with main

test "a silent phone's calls go to others, and the standing tree stays as it was" {
  with_callout((officer, ids) => {
    standing = officer.get("/call-sheets").body
    reply = report(officer, ids.ana, "no_answer")
    expect moves(reply)
      == [moved(ids.hemi, from: ids.ana, to: ids.ben), moved(ids.rua, from: ids.ana, to: ids.hemi)]
    expect cut_off(reply) == [] and calls(reply) == "Ben:Hemi Hemi:Rua,Sina"
    expect reply.json_at("sheets.0")
      == `{"caller":{"contact":2},"name":"Ben","calls":[{"id":3,"name":"Hemi","phones":["+64555"],"village":"Point","languages":["mi"]}],"phones":["+64555"]}`
    expect gaps(officer.get("/callouts/1")) == "Ana:no_answer"
    expect officer.get("/call-sheets").body == standing

    expect report(officer, ids.ana, "warned").body == no_changes
    view = officer.get("/callouts/1")
    expect gaps(view) == "" and rounds_left_in(view, bay) == 0
    expect officer.get("/call-sheets").body == standing
  })
}

test "someone warned needs no caller, and can ring at once" {
  with_callout((officer, ids) => {
    expect report(officer, ids.hemi, "warned").body == no_changes
    view = officer.get("/callouts/1")
    expect state_of(view, ids.ana) == "waiting"
    expect calls(view) == "center:Ana,Ben Ana:Rua Hemi:Sina Sina:Tai"
    expect column(view, "villages", "rounds_left") == "1 0 1"

    expect moves(report(officer, ids.ana, "no_answer"))
      == [moved(ids.rua, from: ids.ana, to: ids.hemi)]
    later = officer.get("/callouts/1")
    expect state_of(later, ids.hemi) == "warned"
      and contact_field(later, ids.hemi, "caller") == `"nobody"`
    expect column(later, "contacts", "rounds_left") == "null 1 0 1 1 2"
  })
}

test "a branch that's cut off keeps its sheets, and is reached once its head hears the warning" {
  with_callout((officer, ids) => {
    expect cut_off(report(officer, ids.hemi, "no_answer")) == [ids.sina, ids.tai]
    view = officer.get("/callouts/1")
    expect gaps(view) == "Hemi:no_answer Sina:no_shared_language Tai:caller_cut_off Cove"
    expect column(view, "villages", "rounds_left") == "1 2 null"
    expect calls(view) == "center:Ana,Ben Ana:Rua Sina:Tai"

    expect report(officer, ids.sina, "warned").body == no_changes
    later = officer.get("/callouts/1")
    expect gaps(later) == "Hemi:no_answer" and rounds_left_in(later, cove) == 0
    expect contact_field(later, ids.tai, "rounds_left") == "1"
  })
}

test "someone who stops makes no more calls, and room is made for their callee when it can be" {
  with_callout((officer, ids) => {
    _ = report(officer, ids.ana, "no_answer")
    expect cut_off(report(officer, ids.sina, "stopped")) == [ids.tai]
    view = officer.get("/callouts/1")
    expect gaps(view) == "Ana:no_answer Tai:no_free_call" and rounds_left_in(view, cove) == 0
    expect calls(view) == "center:Ben Ben:Hemi Hemi:Rua"

    expect report(officer, ids.sina, "warned").body == no_changes
    expect state_of(view, ids.sina) == "stopped" and officer.get("/callouts/1").body == view.body

    reply = report(officer, ids.ana, "warned")
    expect moves(reply)
      == [moved(ids.rua, from: ids.hemi, to: ids.ana), moved(ids.tai, from: nobody, to: ids.hemi)]
    expect calls(reply) == "Ana:Rua Hemi:Tai" and gaps(officer.get("/callouts/1")) == ""
  })
}

test "a caller who has spent all their calls is given no more" {
  with_callout((officer, ids) => {
    for (id, state) in [
      (ids.ana, "no_answer"),
      (ids.sina, "stopped"),
      (ids.rua, "warned"),
      (ids.ana, "warned"),
    ] {
      expect report(officer, id, state).status() == 200
    }

    view = officer.get("/callouts/1")
    expect calls(view) == "center:Ben Ben:Hemi" and gaps(view) == "Tai:no_free_call"
    expect contact_field(view, ids.hemi, "call_limit") == "2"
  })
}

test "a call is spent though its caller is still waiting, even if that costs someone their warning" {
  with_coast("en", 2, cove_in: west, () => {
    _ = add_contact("Ana", "en mi", 1)
    ben = add_contact("Ben", "en mi", 1)
    hemi = add_contact("Hemi", "mi", 0)
    rua = add_contact("Rua", "mi", 0, point)
    expect links() == "Ana<center, Ben<center, Hemi<Ana, Rua<Ben"

    officer = start_drill()
    report_all(officer, [(hemi, "warned")])
    expect cut_off(report(officer, ben, "no_answer")) == [rua]
    expect gaps(officer.get("/callouts/1")) == "Ben:no_answer Rua:no_free_call Point Cove"
  })
}

test "a repeated report changes nothing, and nor does one that's refused" {
  with_callout((officer, ids) => {
    expect report(officer, ids.ben, "warned").status() == 200
    (view, saved) = (officer.get("/callouts/1").body, stored_callout(1))
    expect report(officer, ids.ben, "warned").body == no_changes and stored_callout(1) == saved
    expect refusal(report(officer, ids.ben, "no_answer")) == "409 already_warned"
    expect report(officer, ids.ana, "asleep").status() == 400
      and report(officer, ids.ana, "waiting").status() == 400
    expect refusal(report(officer, 99, "warned", callout_id: 99)) == "404 unknown_callout"

    for _ in 0..2 { expect officer.post("/callouts/1/close", "").status() == 200 }
    for id in [ids.ana, ids.ben, 99] {
      expect refusal(report(officer, id, "no_answer")) == "409 callout_closed"
    }

    expect officer.get("/callouts/1").body == view.replace(`"open":true`, `"open":false`)
  })
}

test "reports that are sent at once all count, as if they came in some order" {
  with_callout((officer, ids) => {
    reports: List<(Int, Report)> = [(ids.ana, :no_answer), (ids.ben, :warned), (ids.sina, :stopped)]
    fresh = stored_callout(1).callout
    statuses = simulate(only: [], () => tasks.map_index(3, at => {
      report(if at == 0 { admin() } else { officer }, reports[at].0, reports[at].1.name).status()
    }))

    outcomes = [[0, 1, 2], [0, 2, 1], [1, 0, 2], [1, 2, 0], [2, 0, 1], [2, 1, 0]].map(order => {
      var callout = copy fresh
      for at in order {
        callout = rerouting.after_report(callout, ContactId(reports[at].0), reports[at].1)
      }

      callout
    })

    expect statuses == [200, 200, 200] and outcomes.has(stored_callout(1).callout)
  })
}

test "a report that races a close is either refused, or saved before it" {
  with_callout((officer, ids) => {
    (reply, closed) = simulate(
      only: [],
      () => tasks.all(
        () => report(officer, ids.ana, "warned"),
        () => {
          expect admin().post("/callouts/1/close", "").status() == 200
          admin().get("/callouts/1")
        },
      ),
    )

    expect (reply.status(), state_of(closed, ids.ana) == "warned") is (200, true) | (409, false)
    expect officer.get("/callouts/1").body == closed.body
  })
}

test "no report is saved after its officer's token has been replaced" {
  with_callout((officer, ids) => {
    (reply, view) = simulate(
      only: [],
      () => tasks.all(
        () => report(officer, ids.ana, "warned"),
        () => {
          expect admin().post("/accounts/2/token", "").status() == 201
          admin().get("/callouts/1")
        },
      ),
    )

    expect (reply.status(), state_of(view, ids.ana) == "warned") is (200, true) | (401, false)
    expect admin().get("/callouts/1").body == view.body
  })
}

test "a report and its repair are saved together or not at all, and a retry gets its sheets" {
  set_time_limit(5m)
  with_callout((officer, ids) => {
    client = officer.with_header("idempotency-key", "k")
    first = simulate(() => report(client, ids.ana, "no_answer"))
    expect becomes_true(5m, () => officer.get("/callouts/1").end is :status(200))

    view = officer.get("/callouts/1")
    if state_of(view, ids.ana) == "waiting" {
      expect first.end is not :status(200)
      expect calls(view) == "center:Ana,Ben Ana:Hemi,Rua Hemi:Sina Sina:Tai"
    } else {
      expect calls(view) == "center:Ben Ben:Hemi Hemi:Rua,Sina Sina:Tai"
    }

    retry = report(client, ids.ana, "no_answer")
    expect calls(retry) == "Ben:Hemi Hemi:Rua,Sina"

    // Without its key, this would now be refused.
    expect report(officer, ids.ana, "warned").status() == 200
    expect report(client, ids.ana, "no_answer").body == retry.body
  })
}
