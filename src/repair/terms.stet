// Terms that the claims of the repair's steps share.

import ./draft { Draft, Node }

pub spec fn is_fit(plan: Draft) -> Bool {
  plan.is_consistent() and plan.keeps_limits() and plan.keeps_languages()
}

// What each step of the repair keeps true, once the unfit calls are dropped. Whoever was reached
// stays so, and nobody gets a new caller without being reached by it.
pub spec fn improves_on(plan: Draft, last: Draft) -> Bool {
  is_fit(plan) and plan.has_same_people(last) and every node, was in last.people {
    spec now = plan.people[node]
    now.is_reached() or (not was.is_reached() and (now.caller is none or now.caller == was.caller))
  }
}

// A step that gives up leaves each call, and who is reached, as it found them.
pub spec fn is_unchanged(plan: Draft, last: Draft) -> Bool {
  is_fit(plan) and plan.has_same_people(last) and every node, was in last.people {
    plan.people[node].caller == was.caller
      and plan.people[node].is_reached() == was.is_reached()
      and plan.people[node].callees.size == was.callees.size
  }
}

pub spec fn is_cut_off(plan: Draft, node: Node) -> Bool {
  node < plan.people.size and not plan.people[node].is_reached()
}

pub spec fn has_place_for(plan: Draft, mover: Node, newcomer: Node) -> Bool {
  plan.people.get(mover) is some(person)
    and person.caller is some(caller)
    and plan.can_reach(caller, newcomer)
}
