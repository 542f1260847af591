// The rules that a tree has to meet before it's saved, and those that a repair has to keep. They
// share no code with the repair.

part proofs/rules

import ./tree { Caller, Contact, ContactId, Language, Tree, are_depths }

pub fn is_sound(tree: Tree) -> Bool {
  claim result == keeps_rules(tree)

  is_within_limits(tree) and is_understood(tree) and has_no_loose_ends(tree)
}

pub spec fn keeps_rules(tree: Tree) -> Bool {
  keeps_limits(tree) and keeps_languages(tree) and knows_villages(tree) and has_no_circle(tree)
}

// Nobody is given more calls than their limit.
pub spec fn keeps_limits(tree: Tree) -> Bool {
  calls_made(tree, :center) <= tree.center.call_limit and every id, contact in tree.contacts {
    calls_made(tree, :contact(id)) <= contact.details.call_limit
  }
}

pub spec fn calls_made(tree: Tree, caller: Caller) -> Int {
  tree.contacts.values().count(contact => contact.caller == caller)
}

// Each caller exists, and shares a language with everyone whom they call.
pub spec fn keeps_languages(tree: Tree) -> Bool {
  every _, contact in tree.contacts { understands_caller(tree, contact) }
}

spec fn understands_caller(tree: Tree, contact: Contact) -> Bool {
  match contact.caller {
    :nobody => true
    :center => any language in contact.details.languages { tree.center.languages.has(language) }
    :contact(id) => tree.contacts.has(id) and any language in contact.details.languages {
      tree.contacts[id].details.languages.has(language)
    }
  }
}

// No chain of callers goes round in a circle.
pub spec fn has_no_circle(tree: Tree) -> Bool {
  every group: List<ContactId> {
    if call_each_other(tree, group) { group.size == 0 }
  }
}

pub spec fn call_each_other(tree: Tree, group: [ContactId]) -> Bool {
  every id in group {
    tree.contacts.get(id) is some(contact)
      and contact.caller is :contact(above)
      and group.has(above)
  }
}

pub spec fn knows_villages(tree: Tree) -> Bool {
  every _, contact in tree.contacts { tree.villages.has(contact.details.village_id) }
}

pub spec fn knows_callers(tree: Tree) -> Bool {
  every _, contact in tree.contacts {
    if contact.caller is :contact(id) { tree.contacts.has(id) }
  }
}

// None of these contacts has a caller.
pub spec fn calls_none_of(tree: Tree, ids: Set<ContactId>) -> Bool {
  every id, contact in tree.contacts { contact.caller is :nobody or not ids.has(id) }
}

// Each village that had a contact still has one.
pub spec fn keeps_villages(before: Tree, after: Tree) -> Bool {
  every _, was in before.contacts {
    any _, contact in after.contacts { contact.details.village_id == was.details.village_id }
  }
}

// The same, except that a village may be gone if none of its contacts is.
pub spec fn empties_no_village(before: Tree, after: Tree) -> Bool {
  every id, was in before.contacts {
    (not after.villages.has(was.details.village_id) and after.contacts.has(id))
      or any _, contact in after.contacts { contact.details.village_id == was.details.village_id }
  }
}

// Everyone who had a round before a merge has one after it. The duplicate lives on as the survivor.
pub spec fn keeps_warnings(
  before: Map<ContactId, Int>,
  after: Map<ContactId, Int>,
  duplicate: ContactId,
  survivor: ContactId,
) -> Bool {
  every id, _ in before {
    after.has(if id == duplicate { survivor } else { id })
  }
}

// The center calls the first of these, each calls the next, and the last is `caller`.
pub spec fn leads_to(tree: Tree, chain: [ContactId], caller: Caller) -> Bool {
  caller == caller_after(chain, chain.size) and every at in 0..chain.size {
    tree.contacts.get(chain[at]) is some(contact) and contact.caller == caller_after(chain, at)
  }
}

spec fn caller_after(chain: [ContactId], steps: Int) -> Caller {
  if chain.get(steps - 1) is some(id) { :contact(id) } else { :center }
}

// Each call of this chain from the center has a shared language, and a caller within their limit.
pub spec fn chain_works(tree: Tree, chain: [ContactId]) -> Bool {
  leads_to(tree, chain, caller_after(chain, chain.size))
    and every id in chain { has_working_call(tree, id) }
}

// The same, for a chain that begins at someone who is warned.
pub spec fn chain_works_from(tree: Tree, warned: Set<ContactId>, chain: [ContactId]) -> Bool {
  chain.first() is some(first)
    and warned.has(first)
    and tree.contacts.has(first)
    and every at in 1..chain.size {
      tree.contacts.get(chain[at]) is some(contact)
        and contact.caller == :contact(chain[at - 1])
        and has_working_call(tree, chain[at])
    }
}

pub spec fn reaches_working_chains(
  tree: Tree,
  warned: Set<ContactId>,
  rounds: Map<ContactId, Int>,
) -> Bool {
  every chain: List<ContactId> {
    if chain_works(tree, chain) or chain_works_from(tree, warned, chain) {
      every id in chain { rounds.has(id) }
    }
  }
}

pub spec fn has_working_call(tree: Tree, id: ContactId) -> Bool {
  contact = tree.contacts.get(id) else return false
  understands_caller(tree, contact) and match contact.caller {
    :nobody => false
    :center => calls_made(tree, :center) <= tree.center.call_limit
    :contact(above) => calls_made(tree, contact.caller) <= tree.contacts[above].details.call_limit
  }
}

// The same contacts have the same callers, languages and limits.
pub spec fn has_same_calls(before: Tree, after: Tree) -> Bool {
  after.center == before.center
    and after.contacts.size == before.contacts.size
    and every at in 0..before.contacts.size {
      spec was = before.contacts.value_at(at)
      spec now = after.contacts.value_at(at)
      after.contacts.key_at(at) == before.contacts.key_at(at)
        and now.caller == was.caller
        and now.details.languages == was.details.languages
        and now.details.call_limit == was.details.call_limit
    }
}

// Nobody is cut off while someone who is reached, and shares a language, has a call to spare.
pub spec fn wastes_no_call(tree: Tree, rounds: Map<ContactId, Int>) -> Bool {
  every id, contact in tree.contacts {
    rounds.has(id) or every caller: Caller { not could_call(tree, rounds, caller, contact) }
  }
}

pub spec fn could_call(
  tree: Tree,
  rounds: Map<ContactId, Int>,
  caller: Caller,
  contact: Contact,
) -> Bool {
  understands_caller(tree, Contact { ..contact, caller }) and match caller {
    :nobody => false
    :center => calls_made(tree, :center) < tree.center.call_limit
    :contact(above) =>
      rounds.has(above) and calls_made(tree, caller) < tree.contacts[above].details.call_limit
  }
}

fn is_within_limits(tree: Tree) -> Bool {
  claim result == keeps_limits(tree)

  calls = count_calls(tree)
  (calls.get(:center) else 0) <= tree.center.call_limit and tree.contacts.all((id, contact) => {
    (calls.get(:contact(id)) else 0) <= contact.details.call_limit
  })
}

pub fn count_calls(tree: Tree) -> Map<Caller, Int> {
  claim every caller: Caller { (result.get(caller) else 0) == calls_made(tree, caller) }

  var calls = Map<Caller, Int>()
  contacts = tree.contacts.values()
  for at, contact in contacts {
    invariant every caller: Caller {
      (calls.get(caller) else 0) == contacts[..at].count(other => other.caller == caller)
    }

    calls.increment(contact.caller)
  }

  calls
}

fn is_understood(tree: Tree) -> Bool {
  claim result == keeps_languages(tree)

  centers = Set.of(tree.center.languages)  // It may have thousands.
  tree.contacts.all((_, contact) => match contact.caller {
    :nobody => true
    :center => contact.details.languages.any(language => centers.has(language))
    :contact(id) => tree.contacts.get(id) is some(caller)
      and overlap(contact.details.languages, caller.details.languages)
  })
}

fn overlap(ours: [Language], theirs: [Language]) -> Bool {
  ours.any(language => theirs.has(language))
}

// Everyone lives in a known village, and their chain of callers doesn't go round in a circle. It
// begins either at the center, or at someone whom nobody calls.
fn has_no_loose_ends(tree: Tree) -> Bool {
  claim result == (knows_villages(tree) and knows_callers(tree) and has_no_circle(tree))

  (reached, cut_off) = (tree.depths_below(:center), tree.depths_below(:nobody))
  proof chains_end(tree, reached, cut_off)
  tree.contacts.all((id, contact) => {
    tree.villages.has(contact.details.village_id) and (reached.has(id) or cut_off.has(id))
  })
}
