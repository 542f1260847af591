// The routes that run call-outs and read them.

import error
import format { Flat }
import json { Json }
import server/db { Tx }
import server/http { Created, SignedIn }
import server/row_ids
import server/verbs { Verbs }
import ./access { Login, Officer }
import ./callout { CallOut, CallOutId, Report }
import ./callout_rules
import ./callout_store { Heading }
import ./callout_views { ContactView, Outcome, SheetView, VillageView }
import ./coverage { Gap }
import ./pace { Pace }
import ./rerouting { Refusal }
import ./store
import ./tree { ContactId, Name }

pub fn add_routes(edit router: http.Router<Login>) {
  // A call-out neither changes the standing tree, nor takes its lock.
  claim never uses store.save
  claim never uses store.take_turn

  // A route that saved a call-out in another way would escape what's proved of reports and undos.
  claim never uses callout_store.save except [carry_out]

  router.change_after("POST /callouts", copy_tree, start)
  router.change("POST /callouts/:id/reports", report)
  router.change("POST /callouts/:id/undo", undo)
  router.change("POST /callouts/:id/close", close)
  router.read("GET /callouts", list)
  router.query("GET /callouts/:id", show)
}

data Summary is Json { id: CallOutId, name: Name, open: Bool }

// A call-out is never deleted, so a repeated request may be shown its text again.
Summary is row_ids.Searchable { skip name }

fn Summary.new(heading: Heading) -> Summary {
  Summary { id: heading.id, name: heading.name, open: heading.is_open }
}

data NewCallOut is Json { name: Name }
data Opening { name: Name, revision: Int, callout: CallOut }

// A snapshot has the whole of one revision, without waiting for the tree's lock.
fn copy_tree(_: Officer, take _key: http.CallKey, new: NewCallOut) -> Opening {
  store.Saved { revision, tree } = db.snapshot(tx => store.load(edit tx))
  Opening { name: new.name, revision, callout: CallOut { tree } }
}

fn start(officer: Officer, edit tx: Tx, opening: Opening) -> Created<Summary> {
  claim if succeeds { Officer.hold_token returned _ }

  heading = callout_store.add(edit tx, opening.name, opening.revision, opening.callout)
  officer.hold_token(edit tx)
  Created(Summary(heading))
}

fn close(officer: Officer, edit tx: Tx, id: CallOutId) -> Summary {
  claim if succeeds { Officer.hold_token returned _ }

  heading = callout_store.close(edit tx, id) else fail refuse(:unknown_callout)
  officer.hold_token(edit tx)
  Summary(heading)
}

data NewReport is Json { contact_id: ContactId, state: Report }

fn report(officer: Officer, edit tx: Tx, id: CallOutId, new: NewReport) -> Outcome {
  claim if succeeds { carry_out returned _ }
  claim before carry_out(_, _, _, action) { action == :report(new.contact_id, new.state) }

  carry_out(officer, edit tx, id, :report(new.contact_id, new.state))
}

data Mistake is Json { contact_id: ContactId }

fn undo(officer: Officer, edit tx: Tx, id: CallOutId, mistake: Mistake) -> Outcome {
  claim if succeeds { carry_out returned _ }
  claim before carry_out(_, _, _, action) { action == :undo(mistake.contact_id) }

  carry_out(officer, edit tx, id, :undo(mistake.contact_id))
}

type Action = report(ContactId, Report) | undo(ContactId)

// Records a report or takes a contact's reports back, mends the call-out and saves it.
fn carry_out(officer: Officer, edit tx: Tx, id: CallOutId, action: Action) -> Outcome {
  claim if succeeds {
    Officer.hold_token returned _ and callout_store.save returned _
  }

  // What's saved is this report or undo of the locked call-out, mended, and only while it's open.
  claim before callout_store.save(_, held, saved) {
    held.saved.heading.is_open and match action {
      :report(asked_id, asked_state) => last rerouting.after_report(
        from, contact_id, state, _,
      ) returned mended
        and identical(from, held.saved.callout)
        and contact_id == asked_id
        and state == asked_state
        and identical(mended, saved)
      :undo(asked_id) => last rerouting.after_undo(from, contact_id, _) returned mended
        and identical(from, held.saved.callout)
        and contact_id == asked_id
        and identical(mended, saved)
    }
  }

  locked = lock_open(edit tx, id)
  before = locked.saved.callout
  var pace = Pace()
  after = match action {
    :report(contact_id, state) =>
      rerouting.after_report(before, contact_id, state, () => pace.pause(edit tx))
    :undo(contact_id) => rerouting.after_undo(before, contact_id, () => pace.pause(edit tx))
  } catch Refusal(refusal) {
    fail refuse(refusal)
  }

  callout_store.save(edit tx, locked, after)
  outcome = Outcome(before, after)
  officer.hold_token(edit tx)
  outcome
}

fn lock_open(edit tx: Tx, id: CallOutId) -> callout_store.Locked {
  claim if succeeds {
    result.saved.heading.is_open and callout_rules.keeps_rules(result.saved.callout)
  }

  locked = callout_store.lock(edit tx, id) else fail refuse(:unknown_callout)
  if not locked.saved.heading.is_open { fail refuse(:callout_closed) }

  // The proof starts from a sound call-out, and another program may have written the rows.
  if not callout_rules.is_sound(locked.saved.callout) { panic("the stored call-out broke a rule") }
  locked
}

fn refuse(refusal: Refusal) -> error.Error {
  error.new(refusal.status, "{refusal.message}", code: "{refusal}")
}

data Listing is Json { items: List<Summary> }

fn list(_: SignedIn<Login>) -> Listing {
  Listing { items: callout_store.newest_first().map(Summary.new) }
}

data GapList is Json { villages: List<VillageView>, contacts: List<Gap> }

data CallOutView is Json {
  summary: Flat<Summary>,
  revision: Int,
  contacts: List<ContactView>,
  villages: List<VillageView>,
  sheets: List<SheetView>,
  gaps: GapList,
}

fn show(_: SignedIn<Login>, edit tx: Tx, id: CallOutId) -> CallOutView {
  callout_store.Saved { heading, callout } =
    callout_store.load(edit tx, id) else fail refuse(:unknown_callout)
  villages = callout_views.villages(callout)
  CallOutView {
    summary: Flat(Summary(heading)),
    revision: heading.revision,
    contacts: callout_views.contacts(callout),
    villages,
    sheets: callout_views.call_sheets(callout),
    gaps: GapList {
      villages: villages.filter(village => village.rounds_left is none),
      contacts: callout_views.gaps(callout),
    },
  }
}
