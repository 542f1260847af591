// Finds local callers for the calls that a change has split by a district's border.

import ./draft { Draft, Node }
import ./ranking { best_free_caller, local_advantage, rank_of }
import ./terms { improves_on, is_fit, is_unchanged }

// A move can put a district's border between a caller and a callee. Each such callee gets a local
// caller if a good one is free, and otherwise stays where they are. Returns whether any moved, as
// that frees calls for others. Delays add up, since a move takes a whole branch along, so everyone
// has one deadline for the whole repair. It doesn't bind a move that closes a gap, in room.stet.
pub fn bring_calls_home<E>(
  edit plan: Draft,
  edit deadlines: Map<Node, Int>,
  pause: fn() fails E,
) -> Bool {
  proved require is_fit(plan)
  claim if succeeds {
    improves_on(plan, old plan) and (result or is_unchanged(plan, old plan))
  }

  // A deadline is two rounds after where someone first stood, and never changes. Nobody, however
  // far down a chain, is delayed past theirs.
  claim every node, deadline in old deadlines { deadlines.get(node) == deadline }
  claim every node, was in (old plan).people {
    if was.round is some(round) and not (old deadlines).has(node) {
      deadlines.get(node) == round + 2
    }
  }

  claim if succeeds { meets_deadlines(plan, old plan, deadlines) }

  for node, person in plan.people {
    if person.round is some(round) { _ = deadlines.get_or_insert(node, round + local_advantage) }
  }

  var has_moved = false
  for node in 0..plan.people.size {
    invariant improves_on(plan, old plan) and (has_moved or is_unchanged(plan, old plan))
    invariant meets_deadlines(plan, old plan, deadlines)

    callee = plan.people[node]
    caller = callee.caller else continue
    if not callee.had_local_caller or callee.former_caller != caller { continue }
    rank = rank_of(plan, caller, callee) else continue
    if not rank.is_outsider { continue }

    pause()
    spec last = plan
    branch = plan.branch(node)
    delay = time_to_spare(plan, deadlines, branch)
    farthest = rank.distance - local_advantage + delay
    plan.set_caller(node, none)  // This rules out the callers in their own branch.
    spec detached = plan
    local =
      best_free_caller(plan, node, other => not other.is_outsider and other.distance <= farthest)
    plan.set_caller(node, local else caller)
    proof draft.all_stay_reached(last, plan)
    proof if local is none {
      draft.all_stay_reached(plan, last)
      draft.rounds_stay(last, plan)
    } else {
      draft.rounds_stay(detached, plan)
      draft.move_delays_only_its_branch(last, plan, branch, node, max(delay, 0))
    }

    if local is not none { has_moved = true }
  }

  has_moved
}

// How many rounds later a branch that's reached could be called.
fn time_to_spare(plan: Draft, deadlines: Map<Node, Int>, branch: [Node]) -> Int {
  claim every member in branch {
    plan.people.get(member) is some(person)
      and person.round is some(round)
      and deadlines.get(member) is some(deadline)
      and round + result <= deadline
  }

  var rounds = local_advantage
  for member in branch {
    round = plan.people[member].round else panic("the top of their branch is reached")
    rounds = min(rounds, deadlines[member] - round)
  }

  rounds
}

// ## Terms for the claims

// Whoever was reached still is, and is either no later than they were, or within their deadline.
spec fn meets_deadlines(plan: Draft, last: Draft, deadlines: Map<Node, Int>) -> Bool {
  plan.people.size == last.people.size and every node, was in last.people {
    if was.round is some(earlier) {
      plan.people[node].round is some(round)
        and (round <= earlier or (deadlines.get(node) is some(deadline) and round <= deadline))
    }
  }
}
