// Who is still reached once the unfit calls are dropped. The rest of a repair has to respect that.

import ./draft { Draft, Node }
import ./terms { improves_on, is_fit }

// They're reached in one of two ways, and each has its own protection.
pub type Start {
  // It reaches just those whose chains still work, whom the repair never cuts off. Anyone else has
  // the caller that they go back to if they're reached and then cut off again.
  pub readonly working: Draft,

  // Those who are reached only because a caller past their limit chose to keep their branch. That
  // choice has weighed sizes already, so they can lose their call in a tie, and in no other way.
  kept_by_choice: Set<Node>,
}

// `chosen` are the callees whom callers past their limit kept.
pub fn Start.new(plan: Draft, chosen: [Node]) -> Start {
  proved require is_fit(plan)
    and every node in chosen { node < plan.people.size and not plan.people[node].is_warned }

  claim is_fit(result.working) and improves_on(plan, result.working)
  claim every node, person in result.working.people {
    person.callees.size <= plan.people[node].callees.size
      and (person.caller == plan.people[node].caller
        or (person.caller is none and chosen.has(node)))
  }

  var working = copy plan
  for node in chosen {
    if plan.people[node].is_reached() { working.set_caller(node, none) }
  }

  proof draft.all_stay_reached(working, plan)
  kept_by_choice = plan.everyone()
    .filter(node => plan.people[node].is_reached() and not working.people[node].is_reached())
  Start { working, kept_by_choice: Set.of(kept_by_choice) }
}

pub fn Start.kept_any_by_choice(self, nodes: [Node]) -> Bool {
  nodes.any(node => @kept_by_choice.has(node))
}
