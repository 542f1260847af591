// Loads and saves call-outs. No other module can reach their tables.

import json
import sql { Row }
import server/db { Tx }
import server/row
import server/tables
import ./callout { CallOut, CallOutId, Checkpoint, LastCall, State }
import ./callout_rules
import ./store { ContactRow }
import ./tree { Caller, Center, ContactId, Name, Tree, Village, VillageId }

// `revision` is that of the standing tree when it was copied.
pub data Heading is Row { id: CallOutId, name: Name, is_open: Bool, revision: Int }

// `spent` counts the center's calls.
data CallOutRow is Row {
  heading: Heading,
  center: Center,
  spent: Size,
  checkpoint: json.AsText<Checkpoint>?,
}

CallOutRow is tables.Shared {
  name = "callout"
  fixed = ["name"]
}

data VillageCopy is Row { callout_id: CallOutId, id: VillageId, village: Village }

VillageCopy is tables.Shared {
  name = "callout_village"
  fixed = ["name"]
}

data LastCallRow is Row {
  last_caller_is_center: Bool,
  last_caller_id: ContactId?,
  last_call_is_spent: Bool,
}

fn LastCallRow.new(call: LastCall) -> LastCallRow {
  claim result.call() == call

  LastCallRow {
    last_caller_is_center: call.caller is :center,
    last_caller_id: if call.caller is :contact(id) { id } else { none },
    last_call_is_spent: call.is_spent,
  }
}

fn LastCallRow.call(self) -> LastCall {
  LastCall {
    caller: match @last_caller_id {
      some(id) => :contact(id)
      none => if @last_caller_is_center { :center } else { :nobody }
    },
    is_spent: @last_call_is_spent,
  }
}

data ContactCopy is Row {
  callout_id: CallOutId,
  record: ContactRow,
  state: State,
  spent: Size,
  last: LastCallRow,
}

ContactCopy is tables.Shared {
  name = "callout_contact"
  fixed = ["name", "phones"]
}

fn ContactCopy.new(callout_id: CallOutId, callout: CallOut, id: ContactId) -> ContactCopy {
  ContactCopy {
    callout_id,
    record: ContactRow(id, callout.tree.contacts[id]),
    state: callout.state_of(id),
    spent: callout.spent_by(:contact(id)),
    last: LastCallRow(callout.last_call_to(id)),
  }
}

pub fn add(edit tx: Tx, name: Name, revision: Int, callout: CallOut) -> Heading {
  tree = callout.tree
  heading = row.required(tx.execute_one<Heading>("""
    insert into {CallOutRow.rows()} (name, is_open, revision, languages, call_limit, spent)
    values ({name}, true, {revision}, {tree.center.languages}::text[], {tree.center.call_limit},
      {callout.spent_by(:center)})
    returning id, name, is_open, revision
    """))

  villages = tree.villages.map((id, village) => VillageCopy { callout_id: heading.id, id, village })
  _ = tx.insert_all(VillageCopy.rows(), villages)
  _ = tx.insert_all(
    ContactCopy.rows(),
    tree.contacts.map((id, _) => ContactCopy(heading.id, callout, id)),
  )
  heading
}

pub fn newest_first() -> List<Heading> {
  db.all<Heading>("select id, name, is_open, revision from {CallOutRow.rows()} order by id desc")
}

// It waits for any report or undo that's under way.
pub fn close(edit tx: Tx, id: CallOutId) -> Heading? {
  tx.execute_one<Heading>("""
    update {CallOutRow.rows()} set is_open = false where id = {id}
    returning id, name, is_open, revision
    """)
}

pub data Saved { heading: Heading, callout: CallOut }

// It takes several statements, so `tx` has to be a snapshot, or hold the call-out's lock. The tree
// has no districts, since a repair needs only their ids.
pub fn load(edit tx: Tx, id: CallOutId) -> Saved? {
  top = try tx.find<CallOutRow>(CallOutRow.rows(), id)
  villages =
    tx.all<VillageCopy>("select * from {VillageCopy.rows()} where callout_id = {id} order by id")
  contacts =
    tx.all<ContactCopy>("select * from {ContactCopy.rows()} where callout_id = {id} order by id")
  var callout = CallOut {
    tree: Tree {
      center: top.center,
      villages: Map.of(villages, each => (each.id, copy each.village)),
      contacts: Map.of(contacts, each => (each.record.id, each.record.contact())),
    },
    checkpoint: top.checkpoint?.value,
  }

  if top.spent != 0 { callout.spent[:center] = top.spent }
  for each in contacts {
    if each.state != :waiting { callout.states[each.record.id] = each.state }
    if each.spent != 0 { callout.spent[:contact(each.record.id)] = each.spent }
    last_call = each.last.call()
    if last_call.caller is not :nobody { callout.last_calls[each.record.id] = last_call }
  }

  Saved { heading: top.heading, callout }
}

// A call-out as it's stored, which nobody else can change until the transaction ends.
pub check Locked { pub saved: Saved }

// Waits for any other report or undo in this call-out, and for nothing else.
pub fn lock(edit tx: Tx, id: CallOutId) -> Locked? {
  _ = try tx.find_for_update<CallOutRow>(CallOutRow.rows(), id)
  Locked { saved: try load(edit tx, id) }
}

// Writes the checkpoint, and the callers, states, spent calls and last calls that differ.
pub fn save(edit tx: Tx, locked: Locked, after: CallOut) {
  proved require callout_rules.keeps_rules(after)

  (callout_id, before) = (locked.saved.heading.id, locked.saved.callout)
  checkpoint = after.checkpoint.map(kept => json.AsText(kept))
  tx.must_change("""
    update {CallOutRow.rows()} set spent = {after.spent_by(:center)}, checkpoint = {checkpoint}
    where id = {callout_id}
    """)

  changed = after.tree.contacts.keys().filter(id => progress(before, id) != progress(after, id))
  _ = tx.insert_all(ContactCopy.rows(), changed.map(id => ContactCopy(callout_id, after, id)), """
    (callout_id, id) do update set center_id = excluded.center_id, caller_id = excluded.caller_id,
      state = excluded.state, spent = excluded.spent,
      last_caller_is_center = excluded.last_caller_is_center,
      last_caller_id = excluded.last_caller_id, last_call_is_spent = excluded.last_call_is_spent
    """)
}

fn progress(callout: CallOut, id: ContactId) -> (Caller, State, Size, LastCall) {
  (
    callout.tree.contacts[id].caller,
    callout.state_of(id),
    callout.spent_by(:contact(id)),
    callout.last_call_to(id),
  )
}
