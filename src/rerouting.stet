// Records a report in a call-out or takes one back, and has the repair mend the calls that are
// still to be made.

part proofs/rerouting

import ./callout { CallOut, Checkpoint, LastCall, Report, State }
import ./callout_rules
import ./repair
import ./rules
import ./tree { Caller, ContactId, Tree, are_depths_from }

// In the order that they're checked.
pub table Refusal | status: u16 | message: Literal {
  unknown_callout | 404         | "There's no such call-out."
  callout_closed  | 409         | "That call-out has been closed."
  unknown_contact | 404         | "There's no such contact in that call-out."
  already_warned  | 409         | "They've already been reported to have the warning."
}

// ## Reporting

pub fn after_report<E>(
  before: CallOut,
  id: ContactId,
  state: Report,
  pause: fn() fails E = repair.never_pause,
) -> CallOut {
  proved require callout_rules.keeps_rules(before)
  claim if succeeds { callout_rules.keeps_rules(result) }
  claim if succeeds {
    if callout_rules.is_old_news(before, id, state) {
      identical(result, before)
    } else {
      callout_rules.is_recorded(before, result, id, state)
    }
  }

  claim if succeeds and result.tree.rounds(result.warned()) returns rounds {
    callout_rules.is_old_news(before, id, state)
      or (callout_rules.keeps_other_chains(before, id, state, rounds)
        and callout_rules.wastes_no_call(result, rounds))
  }

  // A run of reports on one contact can be taken back, until anyone else's changes anything.
  claim if succeeds and before.state_of(id) is :waiting and not before.last_call_to(id).is_spent {
    callout_rules.is_mistake_in(before, result, id)
  }

  claim if succeeds {
    every earlier: CallOut {
      if callout_rules.is_mistake_in(earlier, before, id) {
        callout_rules.is_mistake_in(earlier, result, id)
      }
    }
  }

  claim if succeeds and result.checkpoint is some(kept) {
    kept.contact_id == id or callout_rules.is_old_news(before, id, state)
  }

  // Only `pause` can make the repair fail.
  claim if callout_rules.is_valid(before, id, state) {
    succeeds or repair.mend failed
  } else {
    fails
  }

  if not before.tree.contacts.has(id) { fail Refusal.unknown_contact }
  was = before.state_of(id)
  if state is :no_answer and was is :warned | :stopped { fail Refusal.already_warned }
  if was == state or was is :stopped { return before }

  var after = copy before
  record(edit after, id, state)
  after.checkpoint = if was is :waiting {
    Checkpoint(id, before.tree)
  } else {
    before.checkpoint_of(id)
  }

  proof fewer_calls_make_no_circle(before.tree, after.tree)
  reroute(before, edit after, pause)
  after
}

// It leaves the calls that they can no longer make for the repair.
fn record(edit callout: CallOut, id: ContactId, state: Report) {
  claim callout_rules.is_recorded(old callout, callout, id, state)
  claim if callout_rules.keeps_limits(old callout) { callout_rules.keeps_limits(callout) }
  claim every other, contact in callout.tree.contacts {
    (old callout).tree.contacts.get(other) is some(was)
      and contact.caller == if other == id { :nobody } else { was.caller }
  }

  caller = replace(edit callout.tree.contacts[id].caller, :nobody)
  if caller is not :nobody {
    is_spent = state is not :no_answer
    if is_spent { callout.spent[caller] = callout.spent_by(caller) + 1 }
    callout.last_calls[id] = LastCall { caller, is_spent }
  }

  callout.states[id] = state
}

// ## Undoing

// Takes back every report on one contact. If those were the latest changes, it reaches everyone who
// was reached before them, even if every call has to be put back.
pub fn after_undo<E>(
  before: CallOut,
  id: ContactId,
  pause: fn() fails E = repair.never_pause,
) -> CallOut {
  proved require callout_rules.keeps_rules(before)
  claim if succeeds { callout_rules.keeps_rules(result) }
  claim if succeeds {
    if before.state_of(id) is :waiting {
      identical(result, before)
    } else {
      callout_rules.is_taken_back(before, result, id) and result.checkpoint is none
    }
  }

  claim if succeeds and result.tree.rounds(result.warned()) returns rounds {
    before.state_of(id) is :waiting
      or callout_rules.is_put_back(before, result, id)
      or (callout_rules.keeps_other_chains(before, id, :waiting, rounds)
        and callout_rules.wastes_no_call(result, rounds))
  }

  // Taking back a mistake at once reaches everyone who was reached before it.
  claim if succeeds and result.tree.rounds(result.warned()) returns rounds {
    every earlier: CallOut {
      if callout_rules.keeps_rules(earlier) and callout_rules.is_mistake_in(earlier, before, id) {
        callout_rules.keeps_chains(earlier, rounds)
      }
    }
  }

  // Only `pause` can make the repair fail.
  claim if before.tree.contacts.has(id) { succeeds or repair.mend failed } else { fails }

  if not before.tree.contacts.has(id) { fail Refusal.unknown_contact }
  if before.state_of(id) is :waiting { return before }

  undone = undo_and_reroute(before, id, pause)
  put_back_if_anyone_is_missed(before, id, undone)
}

// The ordinary undo, which leaves rerouted calls where they are unless one can close a gap.
fn undo_and_reroute<E>(before: CallOut, id: ContactId, pause: fn() fails E) -> CallOut {
  proved require callout_rules.keeps_rules(before)
  proved require before.tree.contacts.has(id) and before.state_of(id) is not :waiting
  claim succeeds or repair.mend failed
  claim if succeeds {
    callout_rules.keeps_rules(result) and is_undone(before, result, id)
  }

  claim if succeeds and result.tree.rounds(result.warned()) returns rounds {
    callout_rules.keeps_other_chains(before, id, :waiting, rounds)
      and callout_rules.wastes_no_call(result, rounds)
  }

  var after = copy before
  take_back(edit after, id)
  return_to_caller(edit after, id, before.last_call_to(id).caller)
  reroute(before, edit after, pause)
  after
}

fn take_back(edit callout: CallOut, id: ContactId) {
  claim callout_rules.is_taken_back(old callout, callout, id)
  claim identical(callout.tree, old callout.tree) and callout.checkpoint is none

  _ = callout.states.swap_remove(id)
  callout.checkpoint = none
  last = callout.last_calls.swap_remove(id) else return
  if not last.is_spent { return }

  callout.spent[last.caller] -= 1
  if callout.spent[last.caller] == 0 { _ = callout.spent.swap_remove(last.caller) }
}

// The caller may since have stopped, not answered, filled their sheet, or been moved into this
// contact's own branch. Then the contact is left for the repair, and displaces nobody.
fn return_to_caller(edit callout: CallOut, id: ContactId, caller: Caller) {
  proved require callout_rules.keeps_rules(callout)
  proved require callout.tree.contacts.get(id) is some(contact) and contact.caller is :nobody
  claim callout_rules.keeps_rules(callout) and differs_only_at(old callout, callout, id)
  claim identical(callout, CallOut { ..old callout, tree: callout.tree })

  callout.tree.contacts[id].caller = caller
  if not callout_rules.is_sound(callout) { callout.tree.contacts[id].caller = :nobody }
}

// ## Putting every call back

// `undone` is the ordinary undo. It stands unless it misses someone whom the calls from before the
// mistake would reach.
fn put_back_if_anyone_is_missed(before: CallOut, id: ContactId, take undone: CallOut) -> CallOut {
  proved require callout_rules.keeps_rules(undone) and is_undone(before, undone, id)
  claim callout_rules.keeps_rules(result) and is_undone(before, result, id)
  claim identical(result, undone) or callout_rules.is_put_back(before, result, id)
  claim if result.tree.rounds(result.warned()) returns rounds {
    every earlier: CallOut {
      if callout_rules.keeps_rules(earlier) and callout_rules.is_mistake_in(earlier, before, id) {
        callout_rules.keeps_chains(earlier, rounds)
      }
    }
  }

  checkpoint = before.checkpoint_of(id) else return undone
  proof only_calls_are_left_to_undo(before, undone, id)
  restored = with_calls_put_back(undone, checkpoint) else return undone
  proof rounds_keep_chains(restored)
  proof copies_have_chains(restored)
  if reaches_everyone_of(undone, restored) { undone } else { restored }
}

// It's none if those calls would break a rule, since another program may have written the rows.
fn with_calls_put_back(callout: CallOut, checkpoint: Checkpoint) -> CallOut? {
  claim if result is some(restored) {
    callout_rules.keeps_rules(restored)
      and identical(restored, CallOut { ..callout, tree: restored.tree })
      and restored.tree.differs_only_in_callers(callout.tree)
      and checkpoint.has_calls_of(restored.tree)
  }

  claim every earlier: CallOut {
    if callout_rules.keeps_rules(earlier)
        and differs_only_in_calls(callout, earlier)
        and checkpoint.has_calls_of(earlier.tree) {
      result is some(restored) and has_calls_of(restored.tree, earlier.tree)
    }
  }

  var restored = copy callout
  for id, edit contact in restored.tree.contacts { contact.caller = try checkpoint.callers.get(id) }

  prove every earlier: CallOut {
    if callout_rules.keeps_rules(earlier) and is_copy_of(restored, earlier) {
      callout_rules.keeps_rules(restored)
    }
  } by {
    copy_keeps_rules(restored, earlier)
  }

  if callout_rules.is_sound(restored) { restored } else { none }
}

fn reaches_everyone_of(callout: CallOut, other: CallOut) -> Bool {
  claim if result and callout.tree.rounds(callout.warned()) returns rounds {
    callout_rules.keeps_chains(other, rounds)
  }

  warned = other.warned()
  (ours, theirs) = (callout.tree.rounds(callout.warned()), other.tree.rounds(warned))
  proof chains_have_rounds(other, warned, theirs)
  theirs.all((id, _) => ours.has(id))
}

// ## Mending the calls that are left

// Mends a call-out in which one contact's state has changed.
fn reroute<E>(before: CallOut, edit after: CallOut, pause: fn() fails E) {
  proved require callout_rules.keeps_rules(before) and is_ready_to_mend(after)
  claim succeeds or repair.mend failed
  claim identical(after, CallOut { ..old after, tree: after.tree })
  claim if succeeds {
    callout_rules.keeps_rules(after) and after.tree.differs_only_in_callers(old after.tree)
  }

  claim if succeeds and after.tree.rounds(after.warned()) returns rounds {
    callout_rules.wastes_no_call(after, rounds) and every id: ContactId {
      if differs_only_at(before, old after, id) {
        callout_rules.keeps_other_chains(before, id, after.state_of(id), rounds)
      }
    }
  }

  (left, warned) = (remaining(after), after.warned())
  spec unmended = left
  mended = repair.mend(before.tree, left, pause, before.warned(), warned)
  take_callers(edit after.tree, mended)
  prove is_left_of(after, mended)
  proof keeps_rules_of_what_is_left(after, mended)
  proof if after.tree.rounds(after.warned()) returns rounds {
    prove are_depths_from(mended, :center, warned, rounds)
    wastes_no_call_of_what_is_left(after, mended, rounds)
    prove every id: ContactId {
      if differs_only_at(before, old after, id) {
        callout_rules.keeps_other_chains(before, id, after.state_of(id), rounds)
      }
    } by {
      calls_still_work(before, old after, unmended, id)
      other_chains_are_kept(before, unmended, id, after.state_of(id), warned, rounds)
    }
  }
}

// The tree that's left to mend. Those who didn't answer are gone from it, and each limit is the
// number of calls that its owner may still make.
fn remaining(callout: CallOut) -> Tree {
  claim is_left_of(callout, result)

  var tree = copy callout.tree
  tree.center.call_limit -= callout.spent_by(:center)
  tree.contacts.retain((id, _) => callout.state_of(id) is not :no_answer)
  for id, edit contact in tree.contacts {
    contact.details.call_limit = if callout.state_of(id) is :stopped {
      0
    } else {
      contact.details.call_limit - callout.spent_by(:contact(id))
    }
  }

  tree
}

fn take_callers(edit tree: Tree, mended: Tree) {
  claim tree.differs_only_in_callers(old tree)
  claim every id, contact in tree.contacts {
    contact.caller == if mended.contacts.get(id) is some(kept) { kept.caller } else { :nobody }
  }

  for id, edit contact in tree.contacts {
    contact.caller = mended.contacts.get(id)?.caller else :nobody
  }
}
