// Hands a scarce call from the branch that got it to one that needs it more.

import ./draft { Draft, Node }
import ./order { cut_off_by_size }
import ./start { Start }
import ./terms { has_place_for, improves_on, is_cut_off, is_fit }
import ./worth { Tally, Worth }

// ## To a larger branch

// Hands one call from a smaller branch to a larger one, and returns whether it did.
pub fn favor_larger_branch(edit plan: Draft, start: Start) -> Bool {
  proved require is_fit(start.working) and improves_on(plan, start.working)
  claim improves_on(plan, start.working) and (result or identical(plan, old plan))

  (smaller, larger) = find_passed_over(plan, start) else return false
  hand_over(edit plan, start, smaller, larger)
  true
}

// Someone who got their call in this repair, and someone cut off who could have it and has a larger
// branch. Nobody who was reached at the start may depend on that call.
fn find_passed_over(plan: Draft, start: Start) -> (Node, Node)? {
  proved require plan.is_consistent() and plan.has_same_people(start.working)
  claim if result is some((smaller, larger)) { can_hand_over(plan, start.working, smaller, larger) }

  sizes = plan.branch_sizes()
  cut_off = cut_off_by_size(plan, sizes)
  largest = sizes[try cut_off.first()]
  served = plan.everyone()
    .filter(node => {
      sizes[node] < largest
        and plan.people[node].has_new_caller()
        and is_safe_to_cut_off(plan, start, node)
        and not start.kept_any_by_choice(plan.branch(node))
    })
    .sorted_by(node => (sizes[node], plan.people[node].was_reached))

  prove every node in served { is_expendable(plan, start.working, node) }
  firsts = firsts_by_callers_language(plan, served)
  for larger in cut_off {
    at = plan.people[larger].languages.filter_map(language => firsts.get(language)).min()
      else continue
    if sizes[served[at]] < sizes[larger] { return (served[at], larger) }
  }

  none
}

// For each language, the position of the first of these people whose caller speaks it.
fn firsts_by_callers_language(plan: Draft, nodes: [Node]) -> Map<Size, Size> {
  claim every language, at in result {
    nodes.get(at) is some(node)
      and plan.people.get(node) is some(person)
      and person.caller is some(caller)
      and plan.people.get(caller) is some(above)
      and above.languages.has(language)
  }

  var firsts = Map<Size, Size>()
  for at, node in nodes {
    caller = plan.people[node].caller else panic("this repair gave them a caller")
    for language in plan.people[caller].languages { _ = firsts.get_or_insert(language, at) }
  }

  firsts
}

// ## To a branch that wins a tie

// Hands calls to branches that are as large as those that have them, and worth more. Returns
// whether it did. There can be thousands, so they're all handed over in one pass.
pub fn break_ties<E>(edit plan: Draft, start: Start, pause: fn() fails E) -> Bool {
  proved require is_fit(start.working) and improves_on(plan, start.working)
  claim if succeeds {
    improves_on(plan, start.working) and (result or identical(plan, old plan))
  }

  sizes = plan.branch_sizes()
  rivals = cut_off_by_size(plan, sizes).filter(node => plan.is_understood(node))
  rivals_sizes = Set.of(rivals.map(node => sizes[node]))
  var tally = Tally(plan)
  holders = plan.everyone()
    .filter(node => rivals_sizes.has(sizes[node]) and is_safe_to_cut_off(plan, start, node))
    .map(node => {
      served = plan.branch(node)
      (tally.worth_of_keeping(plan, served), node)
    })
    .sorted()
    .group_by(((held, _)) => held.people)

  var has_changed = false
  for rival in rivals {
    pause()
    holder = find_outweighed(plan, start, tally, holders.get(sizes[rival]) else continue, rival)
      else continue
    hand_over(edit plan, start, holder, rival)
    tally = Tally(plan)
    has_changed = true
  }

  has_changed
}

// The first of these whose call would be worth more if `rival` had it. They're in order of worth,
// but calls may have changed hands since they were listed.
fn find_outweighed(
  plan: Draft,
  start: Start,
  tally: Tally,
  holders: [(Worth, Node)],
  rival: Node,
) -> Node? {
  proved require plan.is_consistent() and plan.has_same_people(start.working)
  claim if result is some(holder) { can_hand_over(plan, start.working, holder, rival) }

  if plan.people[rival].is_reached() { return none }
  branch = plan.branch(rival)
  too_much = tally.worth_to_beat(plan, branch)
  for (listed, holder) in holders {
    if listed >= too_much { break }
    caller = plan.people[holder].caller else continue
    if not plan.people[caller].can_talk_to(plan.people[rival]) { continue }
    if not may_contest(plan, start, rival, holder) { continue }
    if not is_safe_to_cut_off(plan, start, holder) { continue }

    served = plan.branch(holder)
    offered = tally.worth_in_place_of(plan, branch, served)
    if offered > tally.worth_of_keeping(plan, served) { return holder }
  }

  none
}

// Whether `rival` has a claim to `holder`'s call. They do if this repair gave that call out, or if
// it had to drop `rival` and could have dropped `holder`. Any other call stays with its branch.
fn may_contest(plan: Draft, start: Start, rival: Node, holder: Node) -> Bool {
  (kept, dropped) = (plan.people[holder], plan.people[rival])
  if kept.has_new_caller() { return true }
  if dropped.caller is not none { return false }

  // They were dropped to make room, or else by a caller who was past their limit.
  start.working.people[rival].caller is not none
    or (dropped.given_caller == kept.given_caller and dropped.former_caller == kept.former_caller)
}

// ## Handing one over

// No call is handed over without this. They're reached, and nobody depends on them whose chain
// still worked.
fn is_safe_to_cut_off(plan: Draft, start: Start, node: Node) -> Bool {
  proved require plan.is_consistent() and plan.has_same_people(start.working)
  claim if result { is_expendable(plan, start.working, node) }

  plan.people[node].is_reached()
    and not start.working.people[node].is_reached()
    and not plan.branch(node).any(member => start.working.people[member].is_reached())
}

// Gives the call that one person has to someone who is cut off.
fn hand_over(edit plan: Draft, start: Start, from: Node, to: Node) {
  proved require is_fit(start.working)
    and improves_on(plan, start.working)
    and can_hand_over(plan, start.working, from, to)
  claim improves_on(plan, start.working)

  caller = plan.people[from].caller
  plan.set_caller(from, none)
  prove every branch: List<Node> {
    if is_expendable_branch(old plan, start.working, from, branch) {
      keeps_reached(plan, start.working)
    }
  } by {
    draft.others_stay_reached(old plan, plan, branch)
  }

  proof draft.all_stay_reached(plan, old plan)

  plan.set_caller(to, caller)
  restore_cut_off_calls(edit plan, start)
}

// Those who are cut off again go back to the callers that they had, so that a branch which can't be
// reached keeps its own calls. They all let go first, or two could call each other.
fn restore_cut_off_calls(edit plan: Draft, start: Start) {
  proved require is_fit(start.working) and keeps_reached(plan, start.working)
  claim improves_on(plan, start.working)

  for node, was in start.working.people {
    invariant keeps_reached(plan, start.working) and every done in 0..node {
      plan.people[done].is_reached()
        or plan.people[done].caller is none
        or plan.people[done].caller == start.working.people[done].caller
    }

    person = plan.people[node]
    if not person.is_reached() and person.caller != was.caller { plan.set_caller(node, none) }
  }

  for node, was in start.working.people {
    caller = was.caller else continue
    if plan.people[node].caller is none and plan.people[caller].has_free_call() {
      plan.set_caller(node, caller)
    }
  }
}

// ## Terms for the claims

spec fn keeps_reached(plan: Draft, last: Draft) -> Bool {
  is_fit(plan) and plan.has_same_people(last) and every node, was in last.people {
    if was.is_reached() { plan.people[node].is_reached() }
  }
}

// They're reached, and nobody in their branch has a chain that still worked.
spec fn is_expendable(plan: Draft, working: Draft, node: Node) -> Bool {
  plan.people.get(node) is some(person)
    and person.is_reached()
    and any branch: List<Node> { is_expendable_branch(plan, working, node, branch) }
}

spec fn can_hand_over(plan: Draft, working: Draft, from: Node, to: Node) -> Bool {
  has_place_for(plan, from, to) and is_cut_off(plan, to) and is_expendable(plan, working, from)
}

spec fn is_expendable_branch(plan: Draft, working: Draft, top: Node, branch: [Node]) -> Bool {
  branch.has(top) and every member in branch {
    is_cut_off(working, member)
      and member < plan.people.size
      and every callee in plan.people[member].callees { branch.has(callee) }
  }
}
