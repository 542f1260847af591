// Lemmas about a draft, and about the tree that it stands for. Each induction goes up a chain of
// callers, by its rounds.

part of draft

proof fn reached_early(before: Draft, after: Draft, moved: Node) {
  require before.is_consistent(),
    after.is_consistent(),
    after.has_same_people(before),
    moved < before.people.size
  require every node, person in after.people {
    node == moved or person.caller == before.people[node].caller
  }

  claim every node, person in before.people {
    if person.round is some(round)
        and not (before.people[moved].round is some(first) and first <= round) {
      after.people[node].is_reached()
    }
  }

  prove every node, person in before.people {
    if person.round is some(round)
        and not (before.people[moved].round is some(first) and first <= round) {
      after.people[node].is_reached()
    }
  } by {
    stays_reached(before, after, node)
  }
}

pub proof fn all_stay_reached(before: Draft, after: Draft) {
  require before.is_consistent(), after.is_consistent(), after.has_same_people(before)
  require every node, person in before.people {
    if person.is_reached() {
      after.people[node].caller == person.caller or after.people[node].is_reached()
    }
  }

  claim every node, person in before.people {
    if person.is_reached() { after.people[node].is_reached() }
  }

  prove every node, person in before.people {
    if person.is_reached() { after.people[node].is_reached() }
  } by {
    stays_reached(before, after, node)
  }
}

// Someone stays reached if all those up to their round keep their callers, or are reached anew.
proof fn stays_reached(before: Draft, after: Draft, node: Int) {
  require before.is_consistent(), after.is_consistent(), after.has_same_people(before)
  require 0 <= node < before.people.size
  require before.people[node].round is some(last) and every other, person in before.people {
    if person.round is some(round) and round <= last {
      after.people[other].caller == person.caller or after.people[other].is_reached()
    }
  }

  claim after.people[node].is_reached()
  decreases before.people[node].round else 0

  if before.people[node].caller is some(caller) { stays_reached(before, after, caller) }
}

// Moving people within a branch cuts off nobody outside it.
pub proof fn others_stay_reached(before: Draft, after: Draft, branch: [Node]) {
  require leaves_alone_all_but(before, after, branch)
  claim every node, person in before.people {
    if person.is_reached() and not branch.has(node) { after.people[node].is_reached() }
  }

  prove every node, person in before.people {
    if person.is_reached() and not branch.has(node) { after.people[node].is_reached() }
  } by {
    outsider_stays_reached(before, after, branch, node)
  }
}

proof fn outsider_stays_reached(before: Draft, after: Draft, branch: [Node], node: Node) {
  require leaves_alone_all_but(before, after, branch)
  require node < before.people.size and before.people[node].is_reached() and not branch.has(node)
  claim after.people[node].is_reached()
  decreases before.people[node].round else 0

  if before.people[node].caller is some(caller) {
    outsider_stays_reached(before, after, branch, caller)
  }
}

spec fn leaves_alone_all_but(before: Draft, after: Draft, branch: [Node]) -> Bool {
  before.is_consistent()
    and after.is_consistent()
    and after.has_same_people(before)
    and every node, person in before.people {
      branch.has(node)
        or (after.people[node].caller == person.caller
          and not (person.caller is some(caller) and branch.has(caller)))
    }
}

// If everyone who was reached keeps their caller, they keep their round.
pub proof fn rounds_stay(before: Draft, after: Draft) {
  require keeps_reached_calls(before, after)
  claim every node, person in before.people {
    if person.is_reached() { after.people[node].round == person.round }
  }

  prove every node, person in before.people {
    if person.is_reached() { after.people[node].round == person.round }
  } by {
    round_stays(before, after, node)
  }
}

proof fn round_stays(before: Draft, after: Draft, node: Node) {
  require keeps_reached_calls(before, after)
  require node < before.people.size and before.people[node].is_reached()
  claim after.people[node].round == before.people[node].round
  decreases before.people[node].round else 0

  if before.people[node].caller is some(caller) { round_stays(before, after, caller) }
}

spec fn keeps_reached_calls(before: Draft, after: Draft) -> Bool {
  before.is_consistent()
    and after.is_consistent()
    and after.has_same_people(before)
    and every node, person in before.people {
      if person.is_reached() { after.people[node].caller == person.caller }
    }
}

// A move delays those in the branch no more than its top, and delays nobody else.
pub proof fn move_delays_only_its_branch(
  before: Draft,
  after: Draft,
  branch: [Node],
  top: Node,
  delay: Int,
) {
  require is_move(before, after, branch, top, delay)
  claim every node in 0..before.people.size {
    is_delayed_at_most(before, after, node, if branch.has(node) { delay } else { 0 })
  }

  prove every node in 0..before.people.size {
    is_delayed_at_most(before, after, node, if branch.has(node) { delay } else { 0 })
  } by {
    delay_of_move(before, after, branch, top, delay, node)
  }
}

proof fn delay_of_move(
  before: Draft,
  after: Draft,
  branch: [Node],
  top: Node,
  delay: Int,
  node: Node,
) {
  require is_move(before, after, branch, top, delay), node < before.people.size
  claim is_delayed_at_most(before, after, node, if branch.has(node) { delay } else { 0 })
  decreases before.people[node].round else 0

  if before.people[node].is_reached() and before.people[node].caller is some(caller) {
    delay_of_move(before, after, branch, top, delay, caller)
  }
}

spec fn is_move(before: Draft, after: Draft, branch: [Node], top: Node, delay: Int) -> Bool {
  before.is_consistent()
    and after.is_consistent()
    and after.has_same_people(before)
    and delay >= 0
    and branch.has(top)
    and is_delayed_at_most(before, after, top, delay)
    and every node, person in before.people {
      (node == top or after.people[node].caller == person.caller)
        and if person.caller is some(caller) and branch.has(caller) { branch.has(node) }
    }
}

pub spec fn is_delayed_at_most(before: Draft, after: Draft, node: Int, delay: Int) -> Bool {
  if before.people.get(node) is some(was) and was.round is some(earlier) {
    after.people.get(node) is some(now) and now.round is some(round) and round <= earlier + delay
  } else {
    true
  }
}

// ## From a draft to its tree

proof fn callees_are_counted(people: [Person], caller: Node) {
  require are_linked(people), caller < people.size
  claim people[caller].callees.size
    == range_list(0, people.size).count(node => people[node].caller == caller)

  spec called = range_list(0, people.size).filter(node => people[node].caller == caller)
  spec listed = people[caller].callees.map(callee => Int(callee))
  pigeonhole(called, node => node, listed)
  prove every node in listed { called.has(node) } by {
    prove range_list(0, people.size)[node] == node
  }

  pigeonhole(listed, node => node, called)
}

pub proof fn counts_calls(plan: Draft, tree: Tree, caller: Caller, node: Node) {
  require plan.is_consistent(), plan.has_calls_of(tree), node_of(tree, caller) == node
  claim node < plan.people.size and plan.people[node].callees.size == rules.calls_made(tree, caller)

  callees_are_counted(plan.people, node)
  prove every done in 0..=tree.contacts.size {
    range_list(0, done + 1).count(other => plan.people[other].caller == node)
      == tree.contacts.values()[..done].count(contact => contact.caller == caller)
  }
}

pub proof fn tree_keeps_limits(plan: Draft, tree: Tree) {
  require plan.is_consistent(),
    plan.has_people_of(tree),
    plan.has_calls_of(tree),
    plan.keeps_limits()
  claim rules.keeps_limits(tree)

  counts_calls(plan, tree, :center, center)
  prove every at in 0..tree.contacts.size {
    rules.calls_made(tree, :contact(tree.contacts.key_at(at)))
      <= tree.contacts.value_at(at).details.call_limit
  } by {
    counts_calls(plan, tree, :contact(tree.contacts.key_at(at)), at + 1)
  }
}

pub proof fn tree_keeps_languages(plan: Draft, tree: Tree) {
  require plan.has_people_of(tree),
    plan.has_calls_of(tree),
    plan.keeps_languages(),
    rules.knows_callers(tree)
  claim rules.keeps_languages(tree)
}

// Someone who is reached isn't in a circle.
proof fn is_in_no_circle(plan: Draft, tree: Tree, group: [ContactId], node: Node) {
  require plan.is_consistent(), plan.has_calls_of(tree), rules.call_each_other(tree, group)
  require center < node < plan.people.size and plan.people[node].is_reached()
  claim not group.has(tree.contacts.key_at(node - 1))
  decreases plan.people[node].round else 0

  if plan.people[node].caller is some(caller) and caller != center {
    is_in_no_circle(plan, tree, group, caller)
  }
}

// Any circle is among those who are cut off, and they were given no new callers.
pub proof fn tree_gains_no_circle(plan: Draft, before: Tree, after: Tree) {
  require plan.is_consistent(), plan.has_calls_of(after), after.differs_only_in_callers(before)
  require every node, person in plan.people {
    person.is_reached()
      or person.caller is none
      or person.caller == node_of(before, caller_at(before, node))
  }

  claim if rules.has_no_circle(before) { rules.has_no_circle(after) }

  prove every group: List<ContactId> {
    if rules.call_each_other(after, group) { rules.call_each_other(before, group) }
  } by {
    prove every id in group {
      before.contacts.get(id) is some(was) and was.caller == after.contacts[id].caller
    } by {
      if after.contacts.position(id) is some(at) {
        if plan.people[at + 1].is_reached() { is_in_no_circle(plan, after, group, at + 1) }
      }
    }
  }
}

proof fn working_call_is_fit(plan: Draft, tree: Tree, id: ContactId) {
  require plan.is_consistent(),
    plan.has_people_of(tree),
    plan.has_calls_of(tree),
    rules.has_working_call(tree, id)
  claim tree.contacts.position(id) is some(at) and plan.has_fit_call(at + 1)

  if tree.contacts.position(id) is some(at) and plan.people[at + 1].caller is some(caller) {
    counts_calls(plan, tree, tree.contacts[id].caller, caller)
  }
}

pub proof fn working_chains_are_reached(
  before: Draft,
  after: Draft,
  tree: Tree,
  warned: Set<ContactId>,
) {
  require before.is_consistent(), before.has_people_of(tree), before.has_calls_of(tree)
  require after.is_consistent(), after.has_warned(tree, warned)
  require every node, was in before.people {
    if before.has_fit_call(node) { after.people[node].caller == was.caller }
  }

  claim every chain: List<ContactId> {
    if rules.chain_works(tree, chain) or rules.chain_works_from(tree, warned, chain) {
      every id in chain { after.reaches(tree, id) }
    }
  }

  prove every chain: List<ContactId> {
    if rules.chain_works(tree, chain) {
      every at in 0..chain.size { after.reaches(tree, chain[at]) }
    }
  } by {
    prove every at in 0..chain.size { after.reaches(tree, chain[at]) } by {
      working_call_is_fit(before, tree, chain[at])
    }
  }

  prove every chain: List<ContactId> {
    if rules.chain_works_from(tree, warned, chain) {
      every at in 0..chain.size { after.reaches(tree, chain[at]) }
    }
  } by {
    prove every at in 0..chain.size { after.reaches(tree, chain[at]) } by {
      if at > 0 { working_call_is_fit(before, tree, chain[at]) }
    }
  }
}

pub proof fn tree_has_rounds(
  plan: Draft,
  tree: Tree,
  warned: Set<ContactId>,
  rounds: Map<ContactId, Int>,
) {
  require plan.is_consistent(),
    plan.has_calls_of(tree),
    plan.has_warned(tree, warned),
    are_depths_from(tree, :center, warned, rounds)
  claim every id, _ in tree.contacts {
    if plan.reaches(tree, id) { rounds.has(id) }
  }

  prove every at in 0..tree.contacts.size {
    if plan.people[at + 1].is_reached() { rounds.has(tree.contacts.key_at(at)) }
  } by {
    has_round(plan, tree, warned, rounds, at + 1)
  }
}

proof fn has_round(
  plan: Draft,
  tree: Tree,
  warned: Set<ContactId>,
  rounds: Map<ContactId, Int>,
  node: Node,
) {
  require plan.is_consistent(),
    plan.has_calls_of(tree),
    plan.has_warned(tree, warned),
    are_depths_from(tree, :center, warned, rounds)
  require center < node < plan.people.size and plan.people[node].is_reached()
  claim rounds.has(tree.contacts.key_at(node - 1))
  decreases plan.people[node].round else 0

  if plan.people[node].caller is some(caller) and caller != center {
    has_round(plan, tree, warned, rounds, caller)
  }
}

proof fn is_reached(
  plan: Draft,
  tree: Tree,
  warned: Set<ContactId>,
  rounds: Map<ContactId, Int>,
  id: ContactId,
) {
  require plan.is_consistent(),
    plan.has_calls_of(tree),
    plan.has_warned(tree, warned),
    are_depths_from(tree, :center, warned, rounds),
    rounds.has(id)
  claim plan.reaches(tree, id)
  decreases rounds[id]

  if not warned.has(id) and tree.contacts[id].caller is :contact(above) {
    is_reached(plan, tree, warned, rounds, above)
  }
}

pub proof fn tree_wastes_no_call(
  plan: Draft,
  tree: Tree,
  warned: Set<ContactId>,
  rounds: Map<ContactId, Int>,
) {
  require plan.is_consistent(),
    plan.has_people_of(tree),
    plan.has_calls_of(tree),
    plan.uses_free_calls()
  require plan.has_warned(tree, warned), are_depths_from(tree, :center, warned, rounds)
  claim rules.wastes_no_call(tree, rounds)

  tree_has_rounds(plan, tree, warned, rounds)
  prove every at in 0..tree.contacts.size {
    every caller: Caller {
      if rules.could_call(tree, rounds, caller, tree.contacts.value_at(at)) {
        plan.people[at + 1].is_reached()
      }
    }
  } by {
    if caller is :contact(above) { is_reached(plan, tree, warned, rounds, above) }
    if node_of(tree, caller) is some(node) { counts_calls(plan, tree, caller, node) }
  }
}
