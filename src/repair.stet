// Finds new callers for those whom an edit has cut off. It's proved against rules.stet.

import ./rules
import ./tree { ContactId, Tree, are_depths_from }
import ./repair/draft { Draft, Node }
import ./repair/order { Order, cut_off_by_urgency }
import ./repair/ranking { best_free_caller, local_advantage, rank_of }
import ./repair/reconnect { reconnect }
import ./repair/terms { has_place_for, improves_on, is_cut_off, is_fit, is_unchanged }
import ./repair/worth { Tally, Worth, may_have_lost_a_tie, most_needed_first, total_worth }

// It can take seconds, so it calls `pause` between its steps, and gives up if that fails. In a
// call-out, some contacts `were_warned` before the edit, and some are `warned` after it.
pub fn mend<E>(
  before: Tree,
  take edited: Tree,
  pause: fn() fails E = never_pause,
  were_warned: Set<ContactId> = Set(),
  warned: Set<ContactId> = Set(),
) -> Tree fails E {
  proved require rules.calls_none_of(edited, warned)
  claim if succeeds { rules.calls_none_of(result, warned) }
  claim if succeeds { result.differs_only_in_callers(old edited) }
  claim if succeeds { rules.keeps_limits(result) and rules.keeps_languages(result) }
  claim if succeeds and rules.has_no_circle(old edited) { rules.has_no_circle(result) }

  // Nobody whose chain still works is cut off, and no call that could reach someone is left free.
  claim if succeeds {
    every rounds: Map<ContactId, Int> {
      if are_depths_from(result, :center, warned, rounds) {
        rules.reaches_working_chains(old edited, warned, rounds)
          and rules.wastes_no_call(result, rounds)
      }
    }
  }

  unmended = Draft(before, edited, were_warned, warned)
  var plan = attempt(unmended, :by_size, pause)

  // What a call reaches isn't known until the calls behind it are given too. So if a tie may have
  // gone the wrong way, the repair is made again with the tie-breaks first, and the two are
  // compared.
  if may_have_lost_a_tie(plan) {
    // A tie isn't worth losing the change for, so if there's no time left, the first one stands.
    other = attempt(unmended, :by_need, pause) catch _ { copy plan }
    if total_worth(other).wins_tie_with(total_worth(plan)) { plan = other }
  }

  plan.write_callers(edit edited)
  prove every chain: List<ContactId> {
    if rules.chain_works(old edited, chain) or rules.chain_works_from(old edited, warned, chain) {
      every id in chain { plan.reaches(edited, id) }
    }
  } by {
    prove every start: Draft {
      if is_repair_of(plan, start, unmended) {
        every id in chain { plan.reaches(edited, id) }
      }
    } by {
      draft.working_chains_are_reached(unmended, start, old edited, warned)
    }
  }

  proof draft.tree_keeps_limits(plan, edited)
  proof draft.tree_keeps_languages(plan, edited)
  proof draft.tree_gains_no_circle(plan, old edited, edited)

  prove every rounds: Map<ContactId, Int> {
    if are_depths_from(edited, :center, warned, rounds) {
      rules.reaches_working_chains(old edited, warned, rounds)
        and rules.wastes_no_call(edited, rounds)
    }
  } by {
    draft.tree_has_rounds(plan, edited, warned, rounds)
    draft.tree_wastes_no_call(plan, edited, warned, rounds)
  }

  edited
}

pub fn never_pause() {}

fn attempt<E>(unmended: Draft, order: Order, pause: fn() fails E) -> Draft {
  proved require unmended.is_consistent()
  claim if succeeds {
    any start: Draft { is_repair_of(result, start, unmended) }
  }

  var plan = copy unmended
  chosen = drop_unfit_calls(edit plan, order)
  plan.mark_reached_as_kept()
  start = working_part(plan, chosen)
  settle(edit plan, start, order, pause)
  var deadlines = Map<Node, Int>()
  while bring_calls_home(edit plan, edit deadlines, pause) {
    invariant improves_on(plan, start) and plan.uses_free_calls()

    settle(edit plan, start, order, pause)
  }

  prove is_repair_of(plan, start, unmended)
  plan
}

// Drops each call that has no shared language, or is past its caller's limit. A caller keeps those
// who were reached before the edit, then those whom they already called, and then those on whom the
// most people depend. Returns those who were chosen in that way.
fn drop_unfit_calls(edit plan: Draft, order: Order) -> List<Node> {
  proved require plan.is_consistent()
  claim is_fit(plan) and drops_only_unfit_calls(plan, old plan)
  claim every node in result { is_chosen(old plan, node) }

  for node in 0..plan.people.size {
    invariant drops_only_unfit_calls(plan, old plan)

    caller = plan.people[node].caller else continue
    if not plan.people[caller].can_talk_to(plan.people[node]) { plan.set_caller(node, none) }
  }

  sizes = plan.branch_sizes()
  var chosen = List<Node>()
  for caller in 0..plan.people.size {
    invariant drops_only_unfit_calls(plan, old plan) and plan.keeps_languages()
    invariant every done in plan.people[..caller] { done.callees.size <= done.call_limit }

    limit = plan.people[caller].call_limit
    if plan.people[caller].callees.size <= limit { continue }
    var callees = copy plan.people[caller].callees
    if order is :by_need { callees = most_needed_first(plan, callees) }
    callees.sort_by(callee => {
      person = plan.people[callee]
      (not person.was_reached, person.former_caller != caller, -sizes[callee])
    })

    chosen.extend(callees[..limit])
    for at, callee in callees[limit..] {
      invariant plan.people[caller].callees.size == callees.size - at
      invariant every next in limit + at..callees.size {
        callees[next] < plan.people.size and plan.people[callees[next]].caller == caller
      }

      plan.set_caller(callee, none)
    }
  }

  chosen
}

// A draft that reaches just those whose chains still work, and whom the repair mustn't cut off. One
// who was `chosen` isn't among them, since it may turn out that another was the one to keep.
fn working_part(plan: Draft, chosen: [Node]) -> Draft {
  proved require is_fit(plan)
    and every node in chosen { node < plan.people.size and not plan.people[node].is_warned }

  claim is_fit(result) and improves_on(plan, result)
  claim every node, person in result.people {
    person.callees.size <= plan.people[node].callees.size
      and (person.caller == plan.people[node].caller
        or (person.caller is none and chosen.has(node)))
  }

  var start = copy plan
  for node in chosen {
    if plan.people[node].is_reached() { start.set_caller(node, none) }
  }

  proof draft.all_stay_reached(start, plan)
  start
}

// Reaches whoever can be reached. Calls are given out as they turn up, so one can go to a branch
// that needs it less than another, and is then taken back. Each pass is worth more than the last.
fn settle<E>(edit plan: Draft, start: Draft, order: Order, pause: fn() fails E) {
  proved require is_fit(start) and improves_on(plan, start)
  claim if succeeds { improves_on(plan, start) and plan.uses_free_calls() }

  reconnect(edit plan, order, pause)
  while favor_larger_branch(edit plan, start) or break_ties(edit plan, start, pause) {
    // A call may be taken back, so it's the start that each pass improves on, and not the last
    // pass.
    invariant improves_on(plan, start) and plan.uses_free_calls()

    reconnect(edit plan, order, pause)
  }
}

// Hands one call from a smaller branch to a larger one, and returns whether it did.
fn favor_larger_branch(edit plan: Draft, start: Draft) -> Bool {
  proved require is_fit(start) and improves_on(plan, start)
  claim improves_on(plan, start) and (result or identical(plan, old plan))

  (smaller, larger) = find_passed_over(plan, start) else return false
  hand_over(edit plan, start, smaller, larger)
  true
}

// Hands calls to branches that are as large as those that have them, and worth more. Returns
// whether it did. There can be thousands, so they're all handed over in one pass.
fn break_ties<E>(edit plan: Draft, start: Draft, pause: fn() fails E) -> Bool {
  proved require is_fit(start) and improves_on(plan, start)
  claim if succeeds {
    improves_on(plan, start) and (result or identical(plan, old plan))
  }

  sizes = plan.branch_sizes()
  rivals = cut_off_by_urgency(plan, :by_size).filter(node => plan.is_understood(node))
  rivals_sizes = Set.of(rivals.map(node => sizes[node]))
  var tally = Tally(plan)
  holders = plan.everyone()
    .filter(node => rivals_sizes.has(sizes[node]) and can_take_back(plan, start, node))
    .map(node => {
      served = plan.branch(node)
      (tally.worth_of_keeping(plan, served), node)
    })
    .sorted()
    .group_by(((held, _)) => held.people)

  var has_changed = false
  for rival in rivals {
    pause()
    holder = find_outweighed(plan, start, tally, holders.get(sizes[rival]) else continue, rival)
      else continue
    hand_over(edit plan, start, holder, rival)
    tally = Tally(plan)
    has_changed = true
  }

  has_changed
}

// The first of these whose call would be worth more if `rival` had it. They're in order of worth,
// but calls may have changed hands since they were listed.
fn find_outweighed(
  plan: Draft,
  start: Draft,
  tally: Tally,
  holders: [(Worth, Node)],
  rival: Node,
) -> Node? {
  proved require plan.is_consistent() and plan.has_same_people(start)
  claim if result is some(holder) { can_hand_over(plan, start, holder, rival) }

  if plan.people[rival].is_reached() { return none }
  branch = plan.branch(rival)
  too_much = tally.worth_to_beat(plan, branch)
  for (listed, holder) in holders {
    if listed >= too_much { break }
    caller = plan.people[holder].caller else continue
    if not plan.people[caller].can_talk_to(plan.people[rival]) { continue }
    if not was_chosen_over(plan, start, holder, rival) { continue }
    if not can_take_back(plan, start, holder) { continue }

    served = plan.branch(holder)
    offered = tally.worth_in_place_of(plan, branch, served)
    if offered > tally.worth_of_keeping(plan, served) { return holder }
  }

  none
}

// Gives the call that one person has to someone who is cut off.
fn hand_over(edit plan: Draft, start: Draft, from: Node, to: Node) {
  proved require is_fit(start) and improves_on(plan, start) and can_hand_over(plan, start, from, to)
  claim improves_on(plan, start)

  caller = plan.people[from].caller
  plan.set_caller(from, none)
  prove every branch: List<Node> {
    if is_spare_branch(old plan, start, from, branch) { keeps_reached(plan, start) }
  } by {
    draft.others_stay_reached(old plan, plan, branch)
  }

  proof draft.all_stay_reached(plan, old plan)

  plan.set_caller(to, caller)
  restore_cut_off_calls(edit plan, start)
}

// Someone whose call can be taken back, and someone cut off who could have it and has a larger
// branch.
fn find_passed_over(plan: Draft, start: Draft) -> (Node, Node)? {
  proved require plan.is_consistent() and plan.has_same_people(start)
  claim if result is some((smaller, larger)) { can_hand_over(plan, start, smaller, larger) }

  sizes = plan.branch_sizes()
  cut_off = cut_off_by_urgency(plan, :by_size)
  largest = sizes[try cut_off.first()]
  served = plan.everyone()
    .filter(
      node => sizes[node] < largest
        and has_new_call(plan, node)
        and can_take_back(plan, start, node)
    )
    .sorted_by(node => (sizes[node], plan.people[node].was_reached))

  prove every node in served { is_spare(plan, start, node) }
  firsts = firsts_by_callers_language(plan, served)
  for larger in cut_off {
    at = plan.people[larger].languages.filter_map(language => firsts.get(language)).min()
      else continue
    if sizes[served[at]] < sizes[larger] { return (served[at], larger) }
  }

  none
}

// For each language, the position of the first of these people whose caller speaks it.
fn firsts_by_callers_language(plan: Draft, nodes: [Node]) -> Map<Size, Size> {
  claim every language, at in result {
    nodes.get(at) is some(node)
      and plan.people.get(node) is some(person)
      and person.caller is some(caller)
      and plan.people.get(caller) is some(above)
      and above.languages.has(language)
  }

  var firsts = Map<Size, Size>()
  for at, node in nodes {
    caller = plan.people[node].caller else panic("this repair gave them a caller")
    for language in plan.people[caller].languages { _ = firsts.get_or_insert(language, at) }
  }

  firsts
}

// They're reached, and nobody depends on them whose chain still worked.
fn can_take_back(plan: Draft, start: Draft, node: Node) -> Bool {
  proved require plan.is_consistent() and plan.has_same_people(start)
  claim if result { is_spare(plan, start, node) }

  plan.people[node].is_reached()
    and not start.people[node].is_reached()
    and not plan.branch(node).any(member => start.people[member].is_reached())
}

// This repair gave them their caller, and nobody depends on them who was reached without it.
fn has_new_call(plan: Draft, node: Node) -> Bool {
  person = plan.people[node]
  person.is_reached()
    and person.caller != person.given_caller
    and not plan.branch(node).any(member => plan.people[member].was_kept)
}

// Whether this repair chose that `holder` has their call. It did if it gave them that call, or if
// it had to drop `rival` and could have dropped them. Any other call stays with its branch.
fn was_chosen_over(plan: Draft, start: Draft, holder: Node, rival: Node) -> Bool {
  (kept, dropped) = (plan.people[holder], plan.people[rival])
  if kept.caller != kept.given_caller { return true }
  if dropped.caller is not none { return false }

  // They were dropped to make room, or else by a caller who was past their limit.
  start.people[rival].caller is not none
    or (dropped.given_caller == kept.given_caller and dropped.former_caller == kept.former_caller)
}

// Those who are cut off again go back to the callers that they had, so that a branch which can't be
// reached keeps its own calls. They all let go first, or two could call each other.
fn restore_cut_off_calls(edit plan: Draft, start: Draft) {
  proved require is_fit(start) and keeps_reached(plan, start)
  claim improves_on(plan, start)

  for node, was in start.people {
    invariant keeps_reached(plan, start) and every done in 0..node {
      plan.people[done].is_reached()
        or plan.people[done].caller is none
        or plan.people[done].caller == start.people[done].caller
    }

    person = plan.people[node]
    if not person.is_reached() and person.caller != was.caller { plan.set_caller(node, none) }
  }

  for node, was in start.people {
    caller = was.caller else continue
    if plan.people[node].caller is none and plan.people[caller].has_free_call() {
      plan.set_caller(node, caller)
    }
  }
}

// A move can put a district's border between a caller and a callee. Each such callee gets a local
// caller if a good one is free, and otherwise stays where they are. Returns whether any moved, as
// that frees calls for others. Delays add up, since a move takes a whole branch along, so everyone
// has one deadline for the whole repair.
fn bring_calls_home<E>(
  edit plan: Draft,
  edit deadlines: Map<Node, Int>,
  pause: fn() fails E,
) -> Bool {
  proved require is_fit(plan)
  claim if succeeds {
    improves_on(plan, old plan) and (result or is_unchanged(plan, old plan))
  }

  // A deadline is two rounds after where someone first stood, and never changes. Nobody, however
  // far down a chain, is delayed past theirs.
  claim every node, deadline in old deadlines { deadlines.get(node) == deadline }
  claim every node, was in (old plan).people {
    if was.round is some(round) and not (old deadlines).has(node) {
      deadlines.get(node) == round + 2
    }
  }

  claim if succeeds { meets_deadlines(plan, old plan, deadlines) }

  for node, person in plan.people {
    if person.round is some(round) { _ = deadlines.get_or_insert(node, round + local_advantage) }
  }

  var has_moved = false
  for node in 0..plan.people.size {
    invariant improves_on(plan, old plan) and (has_moved or is_unchanged(plan, old plan))
    invariant meets_deadlines(plan, old plan, deadlines)

    callee = plan.people[node]
    caller = callee.caller else continue
    if not callee.had_local_caller or callee.former_caller != caller { continue }
    rank = rank_of(plan, caller, callee) else continue
    if not rank.is_outsider { continue }

    pause()
    spec last = plan
    branch = plan.branch(node)
    delay = time_to_spare(plan, deadlines, branch)
    farthest = rank.distance - local_advantage + delay
    plan.set_caller(node, none)  // This rules out the callers in their own branch.
    spec detached = plan
    local =
      best_free_caller(plan, node, other => not other.is_outsider and other.distance <= farthest)
    plan.set_caller(node, local else caller)
    proof draft.all_stay_reached(last, plan)
    proof if local is none {
      draft.all_stay_reached(plan, last)
      draft.rounds_stay(last, plan)
    } else {
      draft.rounds_stay(detached, plan)
      draft.move_delays_only_its_branch(last, plan, branch, node, max(delay, 0))
    }

    if local is not none { has_moved = true }
  }

  has_moved
}

// How many rounds later a branch that's reached could be called.
fn time_to_spare(plan: Draft, deadlines: Map<Node, Int>, branch: [Node]) -> Int {
  claim every member in branch {
    plan.people.get(member) is some(person)
      and person.round is some(round)
      and deadlines.get(member) is some(deadline)
      and round + result <= deadline
  }

  var rounds = local_advantage
  for member in branch {
    round = plan.people[member].round else panic("the top of their branch is reached")
    rounds = min(rounds, deadlines[member] - round)
  }

  rounds
}

// ## Terms for the claims

spec fn keeps_reached(plan: Draft, last: Draft) -> Bool {
  is_fit(plan) and plan.has_same_people(last) and every node, was in last.people {
    if was.is_reached() { plan.people[node].is_reached() }
  }
}

// They're reached, and nobody in their branch was at the start.
spec fn is_spare(plan: Draft, start: Draft, node: Node) -> Bool {
  plan.people.get(node) is some(person)
    and person.is_reached()
    and any branch: List<Node> { is_spare_branch(plan, start, node, branch) }
}

spec fn can_hand_over(plan: Draft, start: Draft, from: Node, to: Node) -> Bool {
  has_place_for(plan, from, to) and is_cut_off(plan, to) and is_spare(plan, start, from)
}

spec fn is_spare_branch(plan: Draft, start: Draft, top: Node, branch: [Node]) -> Bool {
  branch.has(top) and every member in branch {
    is_cut_off(start, member)
      and member < plan.people.size
      and every callee in plan.people[member].callees { branch.has(callee) }
  }
}

spec fn drops_only_unfit_calls(plan: Draft, last: Draft) -> Bool {
  plan.is_consistent() and plan.has_same_people(last) and every node, was in last.people {
    plan.people[node].callees.size <= was.callees.size
      and (plan.people[node].caller == was.caller
        or (plan.people[node].caller is none and not last.has_fit_call(node)))
  }
}

// `start` has lost only unfit calls, and the plan improves on it as far as free calls allow.
spec fn is_repair_of(plan: Draft, start: Draft, unmended: Draft) -> Bool {
  drops_only_unfit_calls(start, unmended) and improves_on(plan, start) and plan.uses_free_calls()
}

// Whoever was reached still is, and is either no later than they were, or within their deadline.
spec fn meets_deadlines(plan: Draft, last: Draft, deadlines: Map<Node, Int>) -> Bool {
  plan.people.size == last.people.size and every node, was in last.people {
    if was.round is some(earlier) {
      plan.people[node].round is some(round)
        and (round <= earlier or (deadlines.get(node) is some(deadline) and round <= deadline))
    }
  }
}

spec fn is_chosen(plan: Draft, node: Node) -> Bool {
  node < plan.people.size and not plan.people[node].is_warned and not plan.has_fit_call(node)
}
