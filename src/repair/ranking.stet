// Chooses the caller who suits someone best.

import ./draft { Draft, Node, Person }
import ./terms { improves_on, is_cut_off, is_fit }

// A caller from another district is chosen over a local one only if the warning would arrive more
// than this many rounds sooner. The center is local to everyone. It's also the most that anyone is
// delayed in one change, so that calls which a border has split can be made locally. That limit
// doesn't cover a move that closes a gap, since a late warning is better than none.
pub const local_advantage = 2

// How well a caller suits someone. The fields are compared in order, and lower is better.
pub data Rank { is_new: Bool, distance: Int, is_outsider: Bool, calls: Int }
pub Rank is Ordered

// It's none for a caller who is cut off.
pub fn rank_of(plan: Draft, candidate: Node, callee: Person) -> Rank? {
  caller = plan.people[candidate]
  is_outsider = caller.is_outsider_to(callee)
  Rank {
    is_new: callee.former_caller != candidate,
    distance: (try caller.round) + if is_outsider { local_advantage } else { 0 },
    is_outsider,
    calls: caller.callees.size,
  }
}

pub fn best_free_caller(plan: Draft, node: Node, is_acceptable: fn(Rank) -> Bool) -> Node? {
  proved require plan.is_consistent() and node < plan.people.size
  claim if result is none and every rank: Rank { is_acceptable(rank) } {
    plan.has_no_free_caller(node)
  }

  claim if result is some(caller) {
    plan.can_reach(caller, node)
      and plan.people[caller].has_free_call()
      and rank_of(plan, caller, plan.people[node]) is some(rank)
      and is_acceptable(rank)
  }

  callee = plan.people[node]
  if not plan.has_free_speaker(node) { return none }

  var best: (Node, Rank)? = none
  for candidate, caller in plan.people {
    if not caller.has_free_call() { continue }
    rank = rank_of(plan, candidate, callee) else continue
    if best is some((_, best_rank)) and best_rank <= rank { continue }
    if is_acceptable(rank) and caller.can_talk_to(callee) { best = (candidate, rank) }
  }

  best.map(((candidate, _)) => candidate)
}

// Gives someone who is cut off the best caller who has a free call, if there is one.
pub fn give_free_call(edit plan: Draft, node: Node) -> Bool {
  proved require is_fit(plan) and is_cut_off(plan, node)
  claim if result {
    improves_on(plan, old plan) and plan.people[node].is_reached()
  } else {
    identical(plan, old plan)
  }

  claim every other, was in (old plan).people {
    other == node or plan.people[other].caller == was.caller
  }

  claim result or plan.has_no_free_caller(node)

  caller = best_free_caller(plan, node, _ => true) else return false
  plan.set_caller(node, caller)
  true
}
