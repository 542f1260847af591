// A call-out as a plain value: its own copy of the tree, and how far a warning has got through it.

import json { Json }
import sql { Row }
import ./tree { Caller, ContactId, Tree }

pub type CallOutId = distinct Int
pub CallOutId is Json, Row

pub type State = waiting | warned | stopped | no_answer
pub State is Json, Row

pub type Report = State where it is not :waiting, "must be warned, stopped or no_answer"

// The call that was to reach someone when they were last waiting. Their state doesn't say whether
// it was spent, since they may have missed it and been warned later.
pub data LastCall { caller: Caller = :nobody, is_spent: Bool = false }

// Everyone's caller when one contact was last waiting. It's kept only while the reports on that
// contact are the call-out's latest changes, since nothing else would have to be taken back.
pub data Checkpoint is Json { contact_id: ContactId, callers: Map<ContactId, Caller> }

pub fn Checkpoint.new(contact_id: ContactId, tree: Tree) -> Checkpoint {
  claim result.contact_id == contact_id and result.has_calls_of(tree)

  callers = Map.of(tree.contacts.keys(), id => (id, tree.contacts[id].caller))
  Checkpoint { contact_id, callers }
}

pub spec fn Checkpoint.has_calls_of(self, tree: Tree) -> Bool {
  every id, contact in tree.contacts { @callers.get(id) == contact.caller }
}

// The tree's callers are just the calls still to be made. Its details never change.
pub data CallOut {
  tree: Tree,
  states: Map<ContactId, State> = Map(),         // Those who are waiting are left out,
  spent: Map<Caller, Size> = Map(),              // and so are those who have spent no call.
  last_calls: Map<ContactId, LastCall> = Map(),  // For those who were reported while they had one.
  checkpoint: Checkpoint? = none,
}

pub fn CallOut.state_of(self, id: ContactId) -> State { @states.get(id) else :waiting }
pub fn CallOut.spent_by(self, caller: Caller) -> Size { @spent.get(caller) else 0 }

pub fn CallOut.last_call_to(self, id: ContactId) -> LastCall {
  @last_calls.get(id) else LastCall {}
}

// It's none unless the latest changes were reports on this contact.
pub fn CallOut.checkpoint_of(self, id: ContactId) -> read Checkpoint? {
  claim if @checkpoint is some(kept) and kept.contact_id == id {
    result is some(found) and identical(found, kept)
  } else {
    result is none
  }

  if @checkpoint is some(kept) and kept.contact_id == id { kept } else { none }
}

// Those who have the warning, whether or not they've stopped.
pub fn CallOut.warned(self) -> Set<ContactId> {
  claim every id: ContactId { result.has(id) == (@state_of(id) is :warned | :stopped) }

  Set.of(@states.keys().filter(id => @states[id] is :warned | :stopped))
}
