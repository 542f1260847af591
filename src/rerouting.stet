// Records a report in a call-out, and has the repair mend the calls that are still to be made.

part proofs/rerouting

import ./callout { CallOut, LastCall, Report }
import ./callout_rules
import ./repair
import ./rules
import ./tree { Caller, ContactId, Tree, are_depths_from }

// In the order that they're checked.
pub table Refusal | status: u16 | message: Literal {
  unknown_callout | 404         | "There's no such call-out."
  callout_closed  | 409         | "That call-out has been closed."
  unknown_contact | 404         | "There's no such contact in that call-out."
  already_warned  | 409         | "They've already been reported to have the warning."
}

pub fn after_report<E>(
  before: CallOut,
  id: ContactId,
  state: Report,
  pause: fn() fails E = repair.never_pause,
) -> CallOut {
  proved require callout_rules.keeps_rules(before)
  claim if succeeds { callout_rules.keeps_rules(result) }
  claim if succeeds {
    if callout_rules.is_old_news(before, id, state) {
      identical(result, before)
    } else {
      callout_rules.is_recorded(before, result, id, state)
    }
  }

  claim if succeeds and result.tree.rounds(result.warned()) returns rounds {
    callout_rules.is_old_news(before, id, state)
      or (callout_rules.keeps_other_chains(before, id, state, rounds)
        and callout_rules.wastes_no_call(result, rounds))
  }

  // Only `pause` can make the repair fail.
  claim if callout_rules.is_valid(before, id, state) {
    succeeds or repair.mend failed
  } else {
    fails
  }

  if not before.tree.contacts.has(id) { fail Refusal.unknown_contact }
  was = before.state_of(id)
  if state is :no_answer and was is :warned | :stopped { fail Refusal.already_warned }
  if was == state or was is :stopped { return before }

  var after = copy before
  record(edit after, id, state)
  spec recorded = after
  (left, warned) = (remaining(after), after.warned())
  spec unmended = left
  proof fewer_calls_make_no_circle(before.tree, left)
  mended = repair.mend(before.tree, left, pause, before.warned(), warned)
  take_callers(edit after.tree, mended)
  prove is_left_of(after, mended)
  proof keeps_rules_of_what_is_left(after, mended)
  proof if after.tree.rounds(after.warned()) returns rounds {
    prove are_depths_from(mended, :center, warned, rounds)
    calls_still_work(before, recorded, unmended, id, state)
    other_chains_are_kept(before, unmended, id, state, warned, rounds)
    wastes_no_call_of_what_is_left(after, mended, rounds)
  }

  after
}

// It leaves the calls that they can no longer make for the repair.
fn record(edit callout: CallOut, id: ContactId, state: Report) {
  claim callout_rules.is_recorded(old callout, callout, id, state)
  claim if callout_rules.keeps_limits(old callout) { callout_rules.keeps_limits(callout) }
  claim every other, contact in callout.tree.contacts {
    (old callout).tree.contacts.get(other) is some(was)
      and contact.caller == if other == id { :nobody } else { was.caller }
  }

  caller = replace(edit callout.tree.contacts[id].caller, :nobody)
  if caller is not :nobody {
    is_spent = state is not :no_answer
    if is_spent { callout.spent[caller] = callout.spent_by(caller) + 1 }
    callout.last_calls[id] = LastCall { caller, is_spent }
  }

  callout.states[id] = state
}

// The tree that's left to mend. Those who didn't answer are gone from it, and each limit is the
// number of calls that its owner may still make.
fn remaining(callout: CallOut) -> Tree {
  claim is_left_of(callout, result)

  var tree = copy callout.tree
  tree.center.call_limit -= callout.spent_by(:center)
  tree.contacts.retain((id, _) => callout.state_of(id) is not :no_answer)
  for id, edit contact in tree.contacts {
    contact.details.call_limit = if callout.state_of(id) is :stopped {
      0
    } else {
      contact.details.call_limit - callout.spent_by(:contact(id))
    }
  }

  tree
}

fn take_callers(edit tree: Tree, mended: Tree) {
  claim tree.differs_only_in_callers(old tree)
  claim every id, contact in tree.contacts {
    contact.caller == if mended.contacts.get(id) is some(kept) { kept.caller } else { :nobody }
  }

  for id, edit contact in tree.contacts {
    contact.caller = mended.contacts.get(id)?.caller else :nobody
  }
}
