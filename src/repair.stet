// Finds new callers for those whom an edit has cut off. It's proved against rules.stet.
//
// An attempt at a repair works on a Draft, and its steps are in repair/:
// 1. unfit_calls.stet drops the calls that can no longer be made, and start.stet notes who is
//    still reached.
// 2. reconnect.stet offers those who are cut off the best free caller (ranking.stet), or else moves
//    someone to make room for them (room.stet).
// 3. hand_over.stet passes a call to a branch that needs it more, and then step 2 runs again.
// 4. borders.stet finds local callers. If that frees a call, steps 2 and 3 run again.
//
// When calls are scarce, the aim is the greatest Worth (worth.stet): the most people, then the most
// who were reached before the edit, and then the most villages. Three things work toward that, and
// each mends what the one before it can't see:
// - Steps 1 and 2 serve branches in an Order (order.stet), largest first. But a call goes out as
//   soon as it turns up, perhaps before a larger branch can be entered.
// - So step 3 looks at each such call again. `favor_larger_branch` hands calls to larger branches,
//   and once it's done, `break_ties` chooses between branches of one size. But both weigh a branch
//   as it stands, and leave out those whom its free calls would go on to reach.
// - So if a tie may still have been lost, `best_attempt` starts again in an order that puts the
//   tie-breaks first. It keeps that attempt only if it wins the tie, and reaches no fewer people.

import ./rules
import ./tree { ContactId, Tree, are_depths_from }
import ./repair/borders { bring_calls_home }
import ./repair/draft { Draft, Node }
import ./repair/hand_over { break_ties, favor_larger_branch }
import ./repair/order { Order }
import ./repair/reconnect { reconnect }
import ./repair/start { Start }
import ./repair/terms { improves_on, is_fit }
import ./repair/unfit_calls { drop_unfit_calls, drops_only_unfit_calls }
import ./repair/worth { may_have_lost_a_tie, total_worth }

// It can take seconds, so it calls `pause` between its steps, and gives up if that fails. In a
// call-out, some contacts `were_warned` before the edit, and some are `warned` after it.
pub fn mend<E>(
  before: Tree,
  take edited: Tree,
  pause: fn() fails E = never_pause,
  were_warned: Set<ContactId> = Set(),
  warned: Set<ContactId> = Set(),
) -> Tree fails E {
  proved require rules.calls_none_of(edited, warned)
  claim if succeeds { rules.calls_none_of(result, warned) }
  claim if succeeds { result.differs_only_in_callers(old edited) }
  claim if succeeds { rules.keeps_limits(result) and rules.keeps_languages(result) }
  claim if succeeds and rules.has_no_circle(old edited) { rules.has_no_circle(result) }

  // Nobody whose chain still works is cut off, and no call that could reach someone is left free.
  claim if succeeds {
    every rounds: Map<ContactId, Int> {
      if are_depths_from(result, :center, warned, rounds) {
        rules.reaches_working_chains(old edited, warned, rounds)
          and rules.wastes_no_call(result, rounds)
      }
    }
  }

  unmended = Draft(before, edited, were_warned, warned)
  plan = best_attempt(unmended, pause)
  plan.write_callers(edit edited)
  prove every chain: List<ContactId> {
    if rules.chain_works(old edited, chain) or rules.chain_works_from(old edited, warned, chain) {
      every id in chain { plan.reaches(edited, id) }
    }
  } by {
    prove every working: Draft {
      if is_repair_of(plan, working, unmended) {
        every id in chain { plan.reaches(edited, id) }
      }
    } by {
      draft.working_chains_are_reached(unmended, working, old edited, warned)
    }
  }

  proof draft.tree_keeps_limits(plan, edited)
  proof draft.tree_keeps_languages(plan, edited)
  proof draft.tree_gains_no_circle(plan, old edited, edited)

  prove every rounds: Map<ContactId, Int> {
    if are_depths_from(edited, :center, warned, rounds) {
      rules.reaches_working_chains(old edited, warned, rounds)
        and rules.wastes_no_call(edited, rounds)
    }
  } by {
    draft.tree_has_rounds(plan, edited, warned, rounds)
    draft.tree_wastes_no_call(plan, edited, warned, rounds)
  }

  edited
}

pub fn never_pause() {}

fn best_attempt<E>(unmended: Draft, pause: fn() fails E) -> Draft {
  proved require unmended.is_consistent()
  claim if succeeds {
    any working: Draft { is_repair_of(result, working, unmended) }
  }

  first = attempt(unmended, :by_size, pause)
  if not may_have_lost_a_tie(first) { return first }

  // A tie isn't worth losing the change for, so if there's no time left, the first one stands.
  second = attempt(unmended, :by_need, pause) catch _ { return first }
  if total_worth(second).wins_tie_with(total_worth(first)) { second } else { first }
}

fn attempt<E>(unmended: Draft, order: Order, pause: fn() fails E) -> Draft {
  proved require unmended.is_consistent()
  claim if succeeds {
    any working: Draft { is_repair_of(result, working, unmended) }
  }

  var plan = unmended.in_order(order)
  chosen = drop_unfit_calls(edit plan)
  start = Start(plan, chosen)
  settle(edit plan, start, pause)
  var deadlines = Map<Node, Int>()
  while bring_calls_home(edit plan, edit deadlines, pause) {
    invariant improves_on(plan, start.working) and plan.uses_free_calls()

    settle(edit plan, start, pause)
  }

  prove is_repair_of(plan, start.working, unmended)
  plan
}

// Reaches whoever can be reached. Calls are given out as they turn up, so one can go to a branch
// that needs it less than another, and is then taken back. Each pass is worth more than the last.
fn settle<E>(edit plan: Draft, start: Start, pause: fn() fails E) {
  proved require is_fit(start.working) and improves_on(plan, start.working)
  claim if succeeds { improves_on(plan, start.working) and plan.uses_free_calls() }

  reconnect(edit plan, pause)
  while favor_larger_branch(edit plan, start) or break_ties(edit plan, start, pause) {
    // A call may be taken back, so it's the start that each pass improves on, and not the last
    // pass.
    invariant improves_on(plan, start.working) and plan.uses_free_calls()

    reconnect(edit plan, pause)
  }
}

// ## Terms for the claims

// `working` has lost only unfit calls, and the plan improves on it as far as free calls allow.
spec fn is_repair_of(plan: Draft, working: Draft, unmended: Draft) -> Bool {
  drops_only_unfit_calls(working, unmended)
    and improves_on(plan, working)
    and plan.uses_free_calls()
}
