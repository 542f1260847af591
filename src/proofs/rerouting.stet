// Lemmas that carry the repair's claims from the tree that's left to mend over to its call-out.

part of rerouting

spec fn is_left_of(callout: CallOut, left: Tree) -> Bool {
  left.center.languages == callout.tree.center.languages
    and left.center.call_limit == callout.tree.center.call_limit - callout.spent_by(:center)
    and (every id, _ in callout.tree.contacts {
      left.contacts.has(id) == (callout.state_of(id) is not :no_answer)
    })
    and every id, kept in left.contacts {
      callout.tree.contacts.get(id) is some(contact)
        and kept.caller == contact.caller
        and kept.details.languages == contact.details.languages
        and kept.details.call_limit
          == if callout.state_of(id) is :stopped {
            0
          } else {
            contact.details.call_limit - callout.spent_by(:contact(id))
          }
    }
}

spec fn has_calls_of(tree: Tree, other: Tree) -> Bool {
  every id, contact in other.contacts {
    contact.caller is :nobody
      or (tree.contacts.get(id) is some(same) and same.caller == contact.caller)
  }
}

proof fn fewer_calls_make_no_circle(tree: Tree, fewer: Tree) {
  require has_calls_of(tree, fewer), rules.has_no_circle(tree)
  claim rules.has_no_circle(fewer)

  prove every group: List<ContactId> {
    if rules.call_each_other(fewer, group) { rules.call_each_other(tree, group) }
  }
}

proof fn counts_no_more_calls(tree: Tree, fewer: Tree, caller: Caller) {
  require has_calls_of(tree, fewer), caller is not :nobody
  claim rules.calls_made(fewer, caller) <= rules.calls_made(tree, caller)

  counts_callees(tree, caller)
  counts_callees(fewer, caller)
  pigeonhole(callees_of(fewer, caller), id => id, callees_of(tree, caller))
}

spec fn callees_of(tree: Tree, caller: Caller) -> [ContactId] {
  tree.contacts.keys()
    .filter(id => tree.contacts.get(id) is some(contact) and contact.caller == caller)
}

proof fn counts_callees(tree: Tree, caller: Caller) {
  claim callees_of(tree, caller).size == rules.calls_made(tree, caller)
}

proof fn keeps_rules_of_what_is_left(callout: CallOut, left: Tree) {
  require is_left_of(callout, left), has_calls_of(left, callout.tree)
  require rules.keeps_limits(left), rules.keeps_languages(left), rules.has_no_circle(left)
  require rules.knows_villages(callout.tree)
  require every id, contact in callout.tree.contacts {
    callout.spent_by(:contact(id)) <= contact.details.call_limit
      and (contact.caller is :nobody or callout.state_of(id) is :waiting)
  }

  claim callout_rules.keeps_rules(callout)

  fewer_calls_make_no_circle(left, callout.tree)
  prove every caller: Caller {
    caller is :nobody or rules.calls_made(callout.tree, caller) <= rules.calls_made(left, caller)
  } by {
    if caller is not :nobody { counts_no_more_calls(left, callout.tree, caller) }
  }

  prove rules.keeps_languages(callout.tree)
  prove callout_rules.respects_states(callout)
  prove callout_rules.keeps_limits(callout)
}
