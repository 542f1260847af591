// Taking reports back.

import sql
import tasks
import server/scenarios { TestClient, becomes_true, kill, start }
import /src/main { with_older_database }
import /src/samples { center, nobody }
import /src/sheets
import /src/tree { Caller, ContactId }
import ./support/coasts { add_contact, cove, east, start_drill, west, with_callout, with_coast }
import ./support/replies {
  calls, column, contact_field, cut_off, gaps, links, moved, moves, no_changes, refusal,
  rounds_left_in, state_of,
}
import ./support/requests { add_coordinator, admin, report, report_all, undo }
import ./support/rows { stored_callout, write_rows }

with main

test "undoing a mistaken warning puts the call-out back as it was, and a repeat changes nothing" {
  with_callout((officer, ids) => {
    (fresh, saved) = (officer.get("/callouts/1"), stored_callout(1))
    report_all(officer, [(ids.sina, "warned")])
    expect rounds_left_in(officer.get("/callouts/1"), cove) == 0

    reply = undo(officer, ids.sina)
    expect reply.status() == 200 and cut_off(reply) == []
    expect moves(reply) == [moved(ids.sina, from: nobody, to: ids.hemi)]
    expect calls(reply) == "Hemi:Sina"
    expect officer.get("/callouts/1").body == fresh.body and rounds_left_in(fresh, cove) == 3

    again = undo(officer, ids.sina)
    expect again.status() == 200 and again.body == no_changes and stored_callout(1) == saved
  })
}

test "someone goes back to their own caller after a restart, though another could ring sooner" {
  with_callout((officer, ids) => {
    report_all(officer, [(ids.ben, "warned"), (ids.rua, "warned")])
    kill()
    start([])
    expect moves(undo(officer, ids.rua)) == [moved(ids.rua, from: nobody, to: ids.ana)]

    view = officer.get("/callouts/1")
    expect contact_field(view, ids.rua, "rounds_left") == "2"
      and state_of(view, ids.ben) == "warned"
    expect report(officer, ids.rua, "no_answer").status() == 200
  })
}

test "calls that were rerouted around a mistaken silence aren't moved back" {
  with_callout((officer, ids) => {
    report_all(officer, [(ids.ana, "no_answer")])
    reply = undo(officer, ids.ana)
    expect moves(reply) == [moved(ids.ana, from: nobody, to: center)]
    expect calls(reply) == "center:Ana,Ben"

    view = officer.get("/callouts/1")
    expect calls(view) == "center:Ana,Ben Ben:Hemi Hemi:Rua,Sina Sina:Tai" and gaps(view) == ""
  })
}

test "the call that's given back is the one that rings them again" {
  with_callout((officer, ids) => {
    expect calls(report(officer, ids.sina, "stopped")) == "Hemi:Tai"
    expect calls(undo(officer, ids.sina)) == "Hemi:Sina,Tai"
    expect column(officer.get("/callouts/1"), "contacts", "rounds_left") == "1 1 2 2 3 3"
  })
}

test "a branch that a mistake cut off is reached again" {
  with_callout((officer, ids) => {
    expect cut_off(report(officer, ids.hemi, "no_answer")) == [ids.sina, ids.tai]
    reply = undo(officer, ids.hemi)
    expect moves(reply)
      == [moved(ids.hemi, from: nobody, to: ids.ana), moved(ids.sina, from: nobody, to: ids.hemi)]
    expect calls(reply) == "Ana:Hemi,Rua Hemi:Sina" and gaps(officer.get("/callouts/1")) == ""
  })
}

test "someone who had no caller goes back on the gap list, with their branch" {
  with_callout((officer, ids) => {
    report_all(officer, [(ids.hemi, "no_answer"), (ids.sina, "warned")])
    expect undo(officer, ids.sina).body == `{"reassigned":[],"cut_off":[5,6],"sheets":[]}`
    expect gaps(officer.get("/callouts/1"))
      == "Hemi:no_answer Sina:no_shared_language Tai:caller_cut_off Cove"
  })
}

test "someone who didn't answer and still can't be reached isn't newly cut off" {
  with_callout((officer, ids) => {
    report_all(officer, [(ids.hemi, "no_answer"), (ids.tai, "no_answer")])
    expect cut_off(undo(officer, ids.tai)) == []
    expect gaps(officer.get("/callouts/1"))
      == "Hemi:no_answer Sina:no_shared_language Tai:caller_cut_off Cove"
  })
}

test "the calls that someone spent on others stay spent" {
  with_callout((officer, ids) => {
    report_all(officer, [(ids.hemi, "warned"), (ids.sina, "warned"), (ids.hemi, "stopped")])
    expect undo(officer, ids.hemi).status() == 200
    view = officer.get("/callouts/1")
    expect state_of(view, ids.hemi) == "waiting"
      and contact_field(view, ids.hemi, "caller.contact") == "{ids.ana}"
    expect state_of(view, ids.sina) == "warned"

    expect calls(report(officer, ids.ana, "no_answer")) == "Ben:Hemi Hemi:Rua"
    expect cut_off(report(officer, ids.sina, "stopped")) == [ids.tai]
    expect gaps(officer.get("/callouts/1")) == "Ana:no_answer Tai:no_free_call"
  })
}

test "an undo that's refused changes nothing" {
  with_callout((officer, ids) => {
    report_all(officer, [(ids.ben, "warned")])
    saved = stored_callout(1).callout
    expect undo(add_coordinator("eva", east), ids.ben).status() == 403
    expect officer.post("/callouts/1/undo", "\{}").status() == 400
    expect refusal(undo(officer, 999)) == "404 unknown_contact"
    expect refusal(undo(officer, 999, callout_id: 99)) == "404 unknown_callout"

    expect officer.post("/callouts/1/close", "").status() == 200
    for id in [ids.ana, ids.ben, 999] { expect refusal(undo(officer, id)) == "409 callout_closed" }

    expect state_of(officer.get("/callouts/1"), ids.ben) == "warned"
    expect stored_callout(1).callout == saved
  })
}

// ## Putting every call back

data FiveContacts { ana: Int, hemi: Int, rua: Int, tai: Int, luc: Int }

fn with_luc_on_the_gap_list(scene: fn(TestClient, FiveContacts)) {
  with_coast("en fr", 1, () => {
    ids = FiveContacts {
      ana: add_contact("Ana", "en mi", 1),
      hemi: add_contact("Hemi", "mi", 2),
      rua: add_contact("Rua", "mi", 1),
      tai: add_contact("Tai", "mi", 0),
      luc: add_contact("Luc", "fr", 0),
    }

    expect links() == "Ana<center, Hemi<Ana, Rua<Hemi, Tai<Hemi, Luc<nobody"
    scene(start_drill(), ids)
  })
}

test "an undo that would leave people cut off puts every call back, even after a restart" {
  with_luc_on_the_gap_list((officer, ids) => {
    fresh = officer.get("/callouts/1").body
    expect calls(report(officer, ids.hemi, "warned")) == "Rua:Ana center:Luc"
    expect report(officer, ids.hemi, "warned").body == no_changes
    kill()
    start([])

    reply = undo(officer, ids.hemi)
    expect moves(reply) == [
      moved(ids.ana, from: ids.rua, to: center),
      moved(ids.hemi, from: nobody, to: ids.ana),
      moved(ids.luc, from: center, to: nobody),
    ]
    expect cut_off(reply) == [ids.luc] and calls(reply) == "center:Ana Ana:Hemi"
    expect officer.get("/callouts/1").body == fresh
  })
}

test "calls aren't put back once someone else has been reported" {
  with_luc_on_the_gap_list((officer, ids) => {
    report_all(officer, [(ids.hemi, "warned"), (ids.luc, "warned")])
    expect cut_off(undo(officer, ids.hemi)) == [ids.ana, ids.hemi, ids.rua, ids.tai]
    expect state_of(officer.get("/callouts/1"), ids.luc) == "warned"
    expect stored_callout(1).callout.spent_by(:center) == 1
  })
}

test "a chain that a mistaken silence turned round is put back" {
  has_stopped = each(false, true)
  with_coast("en sm", 1, () => {
    ana = add_contact("Ana", "en mi", 1)
    _ = add_contact("Hemi", "mi to", 1)
    _ = add_contact("Sina", "to sm", 0)
    _ = admin().post("/callouts", `{"name":"Drill"}`)
    expect calls(report(admin(), ana, "no_answer")) == "center:Sina"
    if has_stopped { report_all(admin(), [(ana, "stopped")]) }

    expect undo(admin(), ana).status() == 200
    view = admin().get("/callouts/1")
    expect calls(view) == "center:Ana Ana:Hemi Hemi:Sina" and gaps(view) == "Point"  // It's empty.
  })
}

// ## Races and failures

test "undos and reports that are sent at once give a call back only once, and lose none" {
  with_callout((officer, ids) => {
    report_all(officer, [(ids.hemi, "warned")])
    replies = simulate(only: [], () => tasks.map_index(3, at => match at {
      0 => undo(officer, ids.hemi)
      1 => undo(admin(), ids.hemi)
      else => report(officer, ids.rua, "warned")
    }))

    expect replies.all(reply => reply.status() == 200)
    expect replies.map(reply => calls(reply)).count(sheets => sheets.starts_with("Ana:Hemi")) == 1
    expect stored_callout(1).callout.spent
      == Map.of_pairs([(Caller.contact(ContactId(ids.ana)), Size(1))])
    expect calls(officer.get("/callouts/1")) == "center:Ana,Ben Ana:Hemi Hemi:Sina Sina:Tai"
  })
}

test "an undo that races a close or a new token is either refused, or saved before it" {
  (path, refused) = each(("/callouts/1/close", 409), ("/accounts/2/token", 401))
  with_callout((officer, ids) => {
    report_all(officer, [(ids.ana, "warned")])
    (reply, view) = simulate(
      only: [],
      () => tasks.all(
        () => undo(officer, ids.ana),
        () => {
          expect admin().post(path, "").status() is 200 | 201
          admin().get("/callouts/1")
        },
      ),
    )

    expect reply.status() == if state_of(view, ids.ana) == "waiting" { 200 } else { refused }
    expect admin().get("/callouts/1").body == view.body
  })
}

test "an undo and its repair are saved together or not at all, and a retry undoes nothing newer" {
  set_time_limit(5m)
  with_callout((officer, ids) => {
    fresh = stored_callout(1)
    report_all(officer, [(ids.hemi, "stopped")])
    (mistaken, client) = (stored_callout(1), officer.with_header("idempotency-key", "k"))
    first = simulate(() => undo(client, ids.hemi))
    expect becomes_true(5m, () => officer.get("/callouts/1").end is :status(200))

    saved = stored_callout(1)
    expect saved == fresh or (saved == mistaken and first.end is not :status(200))
    retry = undo(client, ids.hemi)
    expect calls(retry) == "Ana:Hemi,Rua Hemi:Sina" and stored_callout(1) == fresh

    report_all(officer, [(ids.hemi, "stopped")])
    expect undo(client, ids.hemi).body == retry.body and stored_callout(1) == mistaken
  })
}

// Adding so many through the API would take minutes.
fn add_thousand_callees(caller: Int) {
  write_rows("""
    insert into contact (name, phones, village_id, languages, call_limit, caller_id)
    select 'Someone', phones, village_id, languages, 0, id
    from contact, generate_series(1, 1000) where id = {caller}
    """)
}

test "an undo whose reply is over 1 MiB is made once, and a retry is told that it's done" {
  set_time_limit(5m)
  languages = List.filled_by(30, at => "{at}".pad_start(35, 'x')).join(" ")
  with_coast(languages, 1, cove_in: west, () => {
    ana = add_contact("Ana", languages, 1000)
    add_thousand_callees(ana)
    (officer, first) = (start_drill(), ana + 1)
    report_all(officer, [(first, "no_answer")])

    client = officer.with_header("idempotency-key", "k")
    reply = undo(client, first)
    sheet = reply.json_at("sheets.0")
    expect reply.status() == 200 and reply.text_at("sheets.0.name") == "Ana"
    expect reply.int_at("sheets.0.calls.size") == 1000 and sheet.size > 1 << 20

    expect refusal(undo(client, first)) == "409 already_done"
    expect officer.get("/callouts/1").json_at("sheets.1") == sheet
  })
}

// ## Reports that an older version saved

// The center spent both its calls, on Ana and Ben. Ana has one to spare.
const old_callout: Sql = """
  insert into callout values (1, 'Drill', true, 0, array['en'], 2, 2);
  insert into callout_village values (1, 1, 'Bay', 1);
  insert into callout_contact values
    (1, 1, 'Ana', array['555'], 1, array['en'], 1, null, null, 'warned', 0),
    (1, 2, 'Ben', array['555'], 1, array['en'], 0, null, null, 'warned', 0)
  """

test "a report from before last calls were kept is taken back as if there had been no caller" {
  (ana, ben) = (1, 2)
  with_older_database(up_to: "create table callout (", old_callout, () => {
    report_all(admin(), [(ben, "stopped")])
    expect calls(undo(admin(), ben)) == "Ana:Ben"
    expect undo(admin(), ana).body == `{"reassigned":[],"cut_off":[1,2],"sheets":[]}`
    expect stored_callout(1).callout.spent_by(:center) == 2
  })
}

// The center was to call Ana, who didn't answer, and Luc got that call.
const mistake_without_checkpoint: Sql = """
  insert into callout values (1, 'Drill', true, 0, array['en', 'fr'], 1, 0);
  insert into callout_village values (1, 1, 'Bay', 1);
  insert into callout_contact values
    (1, 1, 'Ana', array['555'], 1, array['en'], 0, null, null, 'no_answer', 0, true, null, false),
    (1, 2, 'Luc', array['555'], 1, array['fr'], 0, 1, null, 'waiting', 0, false, null, false)
  """

test "calls aren't put back for a report from before checkpoints were kept" {
  ana = 1
  with_older_database(up_to: "add last_caller_id", mistake_without_checkpoint, () => {
    report_all(admin(), [(ana, "stopped")])
    expect undo(admin(), ana).body == `{"reassigned":[],"cut_off":[1],"sheets":[]}`
    expect calls(admin().get("/callouts/1")) == "center:Luc"
  })
}
