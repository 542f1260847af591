// Finds new callers for those whom an edit has cut off. It's proved against rules.stet.

import ./rules
import ./tree { ContactId, Tree, are_depths_from }
import ./repair/borders { bring_calls_home }
import ./repair/draft { Draft, Node }
import ./repair/hand_over { break_ties, favor_larger_branch }
import ./repair/order { Order }
import ./repair/reconnect { reconnect }
import ./repair/terms { improves_on, is_fit }
import ./repair/unfit_calls { drop_unfit_calls, drops_only_unfit_calls, working_part }
import ./repair/worth { may_have_lost_a_tie, total_worth }

// It can take seconds, so it calls `pause` between its steps, and gives up if that fails. In a
// call-out, some contacts `were_warned` before the edit, and some are `warned` after it.
pub fn mend<E>(
  before: Tree,
  take edited: Tree,
  pause: fn() fails E = never_pause,
  were_warned: Set<ContactId> = Set(),
  warned: Set<ContactId> = Set(),
) -> Tree fails E {
  proved require rules.calls_none_of(edited, warned)
  claim if succeeds { rules.calls_none_of(result, warned) }
  claim if succeeds { result.differs_only_in_callers(old edited) }
  claim if succeeds { rules.keeps_limits(result) and rules.keeps_languages(result) }
  claim if succeeds and rules.has_no_circle(old edited) { rules.has_no_circle(result) }

  // Nobody whose chain still works is cut off, and no call that could reach someone is left free.
  claim if succeeds {
    every rounds: Map<ContactId, Int> {
      if are_depths_from(result, :center, warned, rounds) {
        rules.reaches_working_chains(old edited, warned, rounds)
          and rules.wastes_no_call(result, rounds)
      }
    }
  }

  unmended = Draft(before, edited, were_warned, warned)
  var plan = attempt(unmended, :by_size, pause)

  // What a call reaches isn't known until the calls behind it are given too. So if a tie may have
  // gone the wrong way, the repair is made again with the tie-breaks first, and the two are
  // compared.
  if may_have_lost_a_tie(plan) {
    // A tie isn't worth losing the change for, so if there's no time left, the first one stands.
    other = attempt(unmended, :by_need, pause) catch _ { copy plan }
    if total_worth(other).wins_tie_with(total_worth(plan)) { plan = other }
  }

  plan.write_callers(edit edited)
  prove every chain: List<ContactId> {
    if rules.chain_works(old edited, chain) or rules.chain_works_from(old edited, warned, chain) {
      every id in chain { plan.reaches(edited, id) }
    }
  } by {
    prove every start: Draft {
      if is_repair_of(plan, start, unmended) {
        every id in chain { plan.reaches(edited, id) }
      }
    } by {
      draft.working_chains_are_reached(unmended, start, old edited, warned)
    }
  }

  proof draft.tree_keeps_limits(plan, edited)
  proof draft.tree_keeps_languages(plan, edited)
  proof draft.tree_gains_no_circle(plan, old edited, edited)

  prove every rounds: Map<ContactId, Int> {
    if are_depths_from(edited, :center, warned, rounds) {
      rules.reaches_working_chains(old edited, warned, rounds)
        and rules.wastes_no_call(edited, rounds)
    }
  } by {
    draft.tree_has_rounds(plan, edited, warned, rounds)
    draft.tree_wastes_no_call(plan, edited, warned, rounds)
  }

  edited
}

pub fn never_pause() {}

fn attempt<E>(unmended: Draft, order: Order, pause: fn() fails E) -> Draft {
  proved require unmended.is_consistent()
  claim if succeeds {
    any start: Draft { is_repair_of(result, start, unmended) }
  }

  var plan = copy unmended
  chosen = drop_unfit_calls(edit plan, order)
  plan.mark_reached_as_kept()
  start = working_part(plan, chosen)
  settle(edit plan, start, order, pause)
  var deadlines = Map<Node, Int>()
  while bring_calls_home(edit plan, edit deadlines, pause) {
    invariant improves_on(plan, start) and plan.uses_free_calls()

    settle(edit plan, start, order, pause)
  }

  prove is_repair_of(plan, start, unmended)
  plan
}

// Reaches whoever can be reached. Calls are given out as they turn up, so one can go to a branch
// that needs it less than another, and is then taken back. Each pass is worth more than the last.
fn settle<E>(edit plan: Draft, start: Draft, order: Order, pause: fn() fails E) {
  proved require is_fit(start) and improves_on(plan, start)
  claim if succeeds { improves_on(plan, start) and plan.uses_free_calls() }

  reconnect(edit plan, order, pause)
  while favor_larger_branch(edit plan, start) or break_ties(edit plan, start, pause) {
    // A call may be taken back, so it's the start that each pass improves on, and not the last
    // pass.
    invariant improves_on(plan, start) and plan.uses_free_calls()

    reconnect(edit plan, order, pause)
  }
}

// ## Terms for the claims

// `start` has lost only unfit calls, and the plan improves on it as far as free calls allow.
spec fn is_repair_of(plan: Draft, start: Draft, unmended: Draft) -> Bool {
  drops_only_unfit_calls(start, unmended) and improves_on(plan, start) and plan.uses_free_calls()
}
