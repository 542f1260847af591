// Lemmas that carry the repair's claims from the tree that's left to mend over to its call-out.

part of rerouting

// Someone who stopped or didn't answer may still have calls to make.
spec fn is_ready_to_mend(callout: CallOut) -> Bool {
  callout_rules.keeps_limits(callout)
    and rules.has_no_circle(callout.tree)
    and rules.knows_villages(callout.tree)
    and every id, contact in callout.tree.contacts {
      contact.caller is :nobody or callout.state_of(id) is :waiting
    }
}

// Everyone else has the same state and caller.
spec fn differs_only_at(before: CallOut, after: CallOut, id: ContactId) -> Bool {
  after.tree.differs_only_in_callers(before.tree)
    and (every other: ContactId {
      other == id or after.state_of(other) == before.state_of(other)
    })
    and every other, contact in after.tree.contacts {
      before.tree.contacts.get(other) is some(was) and (other == id or contact.caller == was.caller)
    }
}

spec fn is_left_of(callout: CallOut, left: Tree) -> Bool {
  left.center.languages == callout.tree.center.languages
    and left.center.call_limit == callout.tree.center.call_limit - callout.spent_by(:center)
    and (every id, _ in callout.tree.contacts {
      left.contacts.has(id) == (callout.state_of(id) is not :no_answer)
    })
    and every id, kept in left.contacts {
      callout.tree.contacts.get(id) is some(contact)
        and kept.caller == contact.caller
        and kept.details.languages == contact.details.languages
        and kept.details.call_limit
          == if callout.state_of(id) is :stopped {
            0
          } else {
            contact.details.call_limit - callout.spent_by(:contact(id))
          }
    }
}

spec fn has_calls_of(tree: Tree, other: Tree) -> Bool {
  every id, contact in other.contacts {
    contact.caller is :nobody
      or (tree.contacts.get(id) is some(same) and same.caller == contact.caller)
  }
}

proof fn fewer_calls_make_no_circle(tree: Tree, fewer: Tree) {
  require has_calls_of(tree, fewer), rules.has_no_circle(tree)
  claim rules.has_no_circle(fewer)
}

proof fn counts_no_more_calls(tree: Tree, fewer: Tree, caller: Caller) {
  require has_calls_of(tree, fewer), caller is not :nobody
  claim rules.calls_made(fewer, caller) <= rules.calls_made(tree, caller)

  counts_callees(tree, caller)
  counts_callees(fewer, caller)
  pigeonhole(callees_of(fewer, caller), id => id, callees_of(tree, caller))
}

spec fn callees_of(tree: Tree, caller: Caller) -> [ContactId] {
  tree.contacts.keys()
    .filter(id => tree.contacts.get(id) is some(contact) and contact.caller == caller)
}

proof fn counts_callees(tree: Tree, caller: Caller) {
  claim callees_of(tree, caller).size == rules.calls_made(tree, caller)
}

proof fn keeps_rules_of_what_is_left(callout: CallOut, left: Tree) {
  require is_left_of(callout, left), has_calls_of(left, callout.tree)
  require rules.keeps_limits(left), rules.keeps_languages(left), rules.has_no_circle(left)
  require rules.knows_villages(callout.tree)
  require every id, contact in callout.tree.contacts {
    callout.spent_by(:contact(id)) <= contact.details.call_limit
      and (contact.caller is :nobody or callout.state_of(id) is :waiting)
  }

  claim callout_rules.keeps_rules(callout)

  fewer_calls_make_no_circle(left, callout.tree)
  prove every caller: Caller {
    caller is :nobody or rules.calls_made(callout.tree, caller) <= rules.calls_made(left, caller)
  } by {
    if caller is not :nobody { counts_no_more_calls(left, callout.tree, caller) }
  }

  prove rules.keeps_languages(callout.tree)
  prove callout_rules.respects_states(callout)
  prove callout_rules.keeps_limits(callout)
}

proof fn wastes_no_call_of_what_is_left(callout: CallOut, left: Tree, rounds: Map<ContactId, Int>) {
  require is_left_of(callout, left), rules.wastes_no_call(left, rounds)
  claim callout_rules.wastes_no_call(callout, rounds)

  prove every id, contact in callout.tree.contacts {
    if callout.state_of(id) is :waiting and not rounds.has(id) {
      every caller: Caller {
        not (rules.could_call(callout.tree, rounds, caller, contact)
          and callout_rules.has_call_to_spare(callout, caller))
      }
    }
  } by {
    prove every caller: Caller {
      if rules.could_call(callout.tree, rounds, caller, contact)
          and callout_rules.has_call_to_spare(callout, caller) {
        left.contacts.get(id) is some(kept) and rules.could_call(left, rounds, caller, kept)
      }
    } by {
      counts_no_more_calls(callout.tree, left, caller)
    }
  }
}

// Every call works as it did, but the one to this contact, and any that they can no longer make.
spec fn keeps_other_calls(before: CallOut, left: Tree, id: ContactId, state: State) -> Bool {
  every other, was in before.tree.contacts {
    if other != id
        and was.caller is not :nobody
        and (state is :warned or was.caller != :contact(id)) {
      left.contacts.get(other) is some(kept)
        and kept.caller == was.caller
        and rules.has_working_call(left, other)
    }
  }
}

proof fn calls_still_work(before: CallOut, recorded: CallOut, left: Tree, id: ContactId) {
  require callout_rules.keeps_rules(before), differs_only_at(before, recorded, id)
  require callout_rules.keeps_limits(recorded), is_left_of(recorded, left)
  claim keeps_other_calls(before, left, id, recorded.state_of(id))

  prove every caller: Caller {
    caller is :nobody or rules.calls_made(left, caller) <= rules.calls_made(recorded.tree, caller)
  } by {
    if caller is not :nobody { counts_no_more_calls(recorded.tree, left, caller) }
  }
}

proof fn other_chains_are_kept(
  before: CallOut,
  left: Tree,
  id: ContactId,
  state: State,
  warned: Set<ContactId>,
  rounds: Map<ContactId, Int>,
) {
  require keeps_other_calls(before, left, id, state),
    rules.reaches_working_chains(left, warned, rounds)
  require every other, _ in before.tree.contacts {
    if (if other == id { state } else { before.state_of(other) }) is :warned | :stopped {
      warned.has(other) and left.contacts.has(other)
    }
  }

  claim callout_rules.keeps_other_chains(before, id, state, rounds)

  prove every chain: List<ContactId> {
    if callout_rules.is_chain(before, chain) and (state is :warned or not chain.has(id)) {
      every at in 0..chain.size { rounds.has(chain[at]) }
    }
  } by {
    prove every at in 0..chain.size { rounds.has(chain[at]) } by {
      end_is_reached(left, warned, rounds, chain[..at + 1])
    }
  }
}

// The part of a chain that matters begins at its last member who is warned, or else at the center.
proof fn end_is_reached(
  left: Tree,
  warned: Set<ContactId>,
  rounds: Map<ContactId, Int>,
  chain: [ContactId],
) {
  require rules.reaches_working_chains(left, warned, rounds), chain.size > 0
  require every at, id in chain {
    left.contacts.get(id) is some(contact)
      and (warned.has(id)
        or (rules.has_working_call(left, id)
          and contact.caller == if at == 0 { :center } else { :contact(chain[at - 1]) }))
  }

  claim rounds.has(chain[chain.size - 1])

  if chain.find_last_where(id => warned.has(id)) is some(start) {
    prove rules.chain_works_from(left, warned, chain[start..])
  } else {
    prove rules.chain_works(left, chain)  // The prover doesn't need this, but it's the other case.
  }
}

// ## Undoing, and putting every call back

spec fn is_undone(before: CallOut, after: CallOut, id: ContactId) -> Bool {
  callout_rules.is_taken_back(before, after, id) and after.checkpoint is none
}

spec fn differs_only_in_calls(callout: CallOut, other: CallOut) -> Bool {
  callout.tree.differs_only_in_callers(other.tree)
    and (every id: ContactId { callout.state_of(id) == other.state_of(id) })
    and every caller: Caller { callout.spent_by(caller) == other.spent_by(caller) }
}

proof fn only_calls_are_left_to_undo(mistaken: CallOut, undone: CallOut, id: ContactId) {
  require is_undone(mistaken, undone, id)
  claim every earlier: CallOut {
    if callout_rules.is_mistake_in(earlier, mistaken, id) { differs_only_in_calls(undone, earlier) }
  }
}

spec fn is_copy_of(callout: CallOut, other: CallOut) -> Bool {
  differs_only_in_calls(callout, other) and has_calls_of(other.tree, callout.tree)
}

proof fn copy_keeps_rules(callout: CallOut, other: CallOut) {
  require callout_rules.keeps_rules(other), is_copy_of(callout, other)
  claim callout_rules.keeps_rules(callout)

  fewer_calls_make_no_circle(other.tree, callout.tree)
  prove every caller: Caller {
    caller is :nobody
      or rules.calls_made(callout.tree, caller) <= rules.calls_made(other.tree, caller)
  } by {
    if caller is not :nobody { counts_no_more_calls(other.tree, callout.tree, caller) }
  }
}

spec fn has_chains_of(callout: CallOut, other: CallOut) -> Bool {
  every chain: List<ContactId> {
    if callout_rules.is_chain(other, chain) { callout_rules.is_chain(callout, chain) }
  }
}

proof fn copies_have_chains(callout: CallOut) {
  claim every other: CallOut {
    if differs_only_in_calls(callout, other) and has_calls_of(callout.tree, other.tree) {
      has_chains_of(callout, other)
    }
  }
}

proof fn chains_have_rounds(callout: CallOut, warned: Set<ContactId>, rounds: Map<ContactId, Int>) {
  require are_depths_from(callout.tree, :center, warned, rounds)
  require every id: ContactId {
    warned.has(id) == (callout.state_of(id) is :warned | :stopped)
  }

  claim callout_rules.keeps_chains(callout, rounds)

  // By induction down the chain.
  prove every chain: List<ContactId> {
    if callout_rules.is_chain(callout, chain) {
      every at in 0..chain.size { rounds.has(chain[at]) }
    }
  }
}

proof fn rounds_keep_chains(callout: CallOut) {
  claim if callout.tree.rounds(callout.warned()) returns rounds {
    callout_rules.keeps_chains(callout, rounds)
  }

  if callout.warned() returns warned and callout.tree.rounds(warned) returns rounds {
    chains_have_rounds(callout, warned, rounds)
  }
}
