// The rules that a call-out has to keep. They use none of the rerouting's code.

import ./callout { CallOut, LastCall, State }
import ./rules
import ./tree { Caller, ContactId, Tree }

pub fn is_sound(callout: CallOut) -> Bool {
  claim result == keeps_rules(callout)

  (tree, calls) = (callout.tree, rules.count_calls(callout.tree))
  rules.is_sound(tree)
    and callout.spent_by(:center) + (calls.get(:center) else 0) <= tree.center.call_limit
    and tree.contacts.all((id, contact) => {
      callout.spent_by(:contact(id)) + (calls.get(:contact(id)) else 0)
          <= contact.details.call_limit
        and (contact.caller is :nobody or callout.state_of(id) is :waiting)
        and not (contact.caller is :contact(above)
          and callout.state_of(above) is :stopped | :no_answer)
    })
}

// As in the standing tree, every pair shares a language, and no chain goes round in a circle.
pub spec fn keeps_rules(callout: CallOut) -> Bool {
  rules.keeps_rules(callout.tree) and keeps_limits(callout) and respects_states(callout)
}

// Nobody's spent and remaining calls together exceed their limit.
pub spec fn keeps_limits(callout: CallOut) -> Bool {
  spec tree = callout.tree
  callout.spent_by(:center) + rules.calls_made(tree, :center) <= tree.center.call_limit
    and every id, contact in tree.contacts {
      callout.spent_by(:contact(id)) + rules.calls_made(tree, :contact(id))
        <= contact.details.call_limit
    }
}

// Only those who are waiting have a caller, who is never someone who stopped or didn't answer.
pub spec fn respects_states(callout: CallOut) -> Bool {
  every id, contact in callout.tree.contacts {
    (contact.caller is :nobody or callout.state_of(id) is :waiting)
      and if contact.caller is :contact(above) { callout.state_of(above) is :waiting | :warned }
  }
}

// The report names a contact, and isn't `no_answer` for one who has the warning.
pub spec fn is_valid(callout: CallOut, id: ContactId, state: State) -> Bool {
  callout.tree.contacts.has(id)
    and not (state is :no_answer and callout.state_of(id) is :warned | :stopped)
}

pub spec fn is_old_news(callout: CallOut, id: ContactId, state: State) -> Bool {
  callout.state_of(id) == state or (state is :warned and callout.state_of(id) is :stopped)
}

// Only that contact's state changes. If they now have the warning, their call is spent. If they had
// a caller, it's kept for an undo.
pub spec fn is_recorded(before: CallOut, after: CallOut, id: ContactId, state: State) -> Bool {
  changes_one_state(before, after, id, state)
    and before.tree.contacts.get(id) is some(contact)
    and after.last_call_to(id)
      == (if contact.caller is :nobody {
        before.last_call_to(id)
      } else {
        LastCall { caller: contact.caller, is_spent: state is :warned | :stopped }
      })
    and every caller: Caller {
      spec is_spent =
        state is :warned | :stopped and caller == contact.caller and caller is not :nobody
      after.spent_by(caller) == before.spent_by(caller) + Int(is_spent)
    }
}

// That contact is waiting again. The call that was spent on them is given back, and then forgotten.
pub spec fn is_taken_back(before: CallOut, after: CallOut, id: ContactId) -> Bool {
  spec last = before.last_call_to(id)
  changes_one_state(before, after, id, :waiting)
    and after.last_call_to(id) == LastCall { caller: :nobody, is_spent: false }
    and every caller: Caller {
      after.spent_by(caller)
        == before.spent_by(caller) - Int(last.is_spent and last.caller == caller)
    }
}

// A mistake that's taken back leaves no mark on anyone's state or spent calls.
pub proof fn undo_cancels_a_report(
  before: CallOut,
  mistaken: CallOut,
  after: CallOut,
  id: ContactId,
  state: State,
) {
  require before.state_of(id) is :waiting and not before.last_call_to(id).is_spent
  require is_recorded(before, mistaken, id, state), is_taken_back(mistaken, after, id)
  claim every other: ContactId { after.state_of(other) == before.state_of(other) }
  claim every caller: Caller { after.spent_by(caller) == before.spent_by(caller) }
}

// All that has happened since `earlier` is a run of reports on one contact, who was waiting then,
// and the checkpoint has the calls as they were.
pub spec fn is_mistake_in(earlier: CallOut, mistaken: CallOut, id: ContactId) -> Bool {
  spec last = mistaken.last_call_to(id)
  earlier.state_of(id) is :waiting
    and mistaken.state_of(id) is not :waiting
    and mistaken.tree.differs_only_in_callers(earlier.tree)
    and (every other: ContactId {
      other == id or mistaken.state_of(other) == earlier.state_of(other)
    })
    and (every caller: Caller {
      mistaken.spent_by(caller)
        == earlier.spent_by(caller) + Int(last.is_spent and last.caller == caller)
    })
    and has_checkpoint(mistaken, id, earlier.tree)
}

// The undo of this contact's reports left every call as it was before them.
pub spec fn is_put_back(before: CallOut, after: CallOut, id: ContactId) -> Bool {
  has_checkpoint(before, id, after.tree)
}

// The call-out's latest changes were reports on this contact, and it has kept these calls as the
// ones from before them.
spec fn has_checkpoint(callout: CallOut, id: ContactId, calls: Tree) -> Bool {
  callout.checkpoint is some(kept) and kept.contact_id == id and kept.has_calls_of(calls)
}

// Everyone who was reached in this call-out has a round.
pub spec fn keeps_chains(callout: CallOut, rounds: Map<ContactId, Int>) -> Bool {
  every chain: List<ContactId> {
    if is_chain(callout, chain) {
      every member in chain { rounds.has(member) }
    }
  }
}

// Everyone keeps their details, and everyone else keeps their state and their last call.
spec fn changes_one_state(before: CallOut, after: CallOut, id: ContactId, state: State) -> Bool {
  after.tree.differs_only_in_callers(before.tree)
    and after.state_of(id) == state
    and every other: ContactId {
      other == id
        or (after.state_of(other) == before.state_of(other)
          and after.last_call_to(other) == before.last_call_to(other))
    }
}

// Each of these is to call the next. The first has the warning, or the center is to call them.
pub spec fn is_chain(callout: CallOut, chain: [ContactId]) -> Bool {
  every at, id in chain {
    callout.tree.contacts.get(id) is some(contact)
      and if at == 0 {
        contact.caller is :center or callout.state_of(id) is :warned | :stopped
      } else {
        contact.caller == :contact(chain[at - 1])
      }
  }
}

// Nobody who is waiting is cut off while someone who is reached, and shares a language, could make
// one more call.
pub spec fn wastes_no_call(callout: CallOut, rounds: Map<ContactId, Int>) -> Bool {
  every id, contact in callout.tree.contacts {
    if callout.state_of(id) is :waiting and not rounds.has(id) {
      every caller: Caller {
        not (rules.could_call(callout.tree, rounds, caller, contact)
          and has_call_to_spare(callout, caller))
      }
    }
  }
}

pub spec fn has_call_to_spare(callout: CallOut, caller: Caller) -> Bool {
  spec calls = callout.spent_by(caller) + rules.calls_made(callout.tree, caller)
  match caller {
    :nobody => false
    :center => calls < callout.tree.center.call_limit
    :contact(id) => callout.state_of(id) is :waiting | :warned
      and callout.tree.contacts.get(id) is some(contact)
      and calls < contact.details.call_limit
  }
}

// A report or an undo costs nobody their warning, unless their chain ran through someone who has
// now stopped, didn't answer, or is waiting again.
pub spec fn keeps_other_chains(
  before: CallOut,
  id: ContactId,
  state: State,
  rounds: Map<ContactId, Int>,
) -> Bool {
  every chain: List<ContactId> {
    if is_chain(before, chain) and (state is :warned or not chain.has(id)) {
      every member in chain { rounds.has(member) }
    }
  }
}
