// Hands a scarce call from the branch that got it to one that needs it more.

import ./draft { Draft, Node }
import ./order { cut_off_by_size }
import ./terms { has_place_for, improves_on, is_cut_off, is_fit }
import ./worth { Tally, Worth }

// ## To a larger branch

// Hands one call from a smaller branch to a larger one, and returns whether it did.
pub fn favor_larger_branch(edit plan: Draft, start: Draft) -> Bool {
  proved require is_fit(start) and improves_on(plan, start)
  claim improves_on(plan, start) and (result or identical(plan, old plan))

  (smaller, larger) = find_passed_over(plan, start) else return false
  hand_over(edit plan, start, smaller, larger)
  true
}

// Someone whose call can be taken back, and someone cut off who could have it and has a larger
// branch.
fn find_passed_over(plan: Draft, start: Draft) -> (Node, Node)? {
  proved require plan.is_consistent() and plan.has_same_people(start)
  claim if result is some((smaller, larger)) { can_hand_over(plan, start, smaller, larger) }

  sizes = plan.branch_sizes()
  cut_off = cut_off_by_size(plan, sizes)
  largest = sizes[try cut_off.first()]
  served = plan.everyone()
    .filter(
      node => sizes[node] < largest
        and has_new_call(plan, node)
        and can_take_back(plan, start, node)
    )
    .sorted_by(node => (sizes[node], plan.people[node].was_reached))

  prove every node in served { is_spare(plan, start, node) }
  firsts = firsts_by_callers_language(plan, served)
  for larger in cut_off {
    at = plan.people[larger].languages.filter_map(language => firsts.get(language)).min()
      else continue
    if sizes[served[at]] < sizes[larger] { return (served[at], larger) }
  }

  none
}

// For each language, the position of the first of these people whose caller speaks it.
fn firsts_by_callers_language(plan: Draft, nodes: [Node]) -> Map<Size, Size> {
  claim every language, at in result {
    nodes.get(at) is some(node)
      and plan.people.get(node) is some(person)
      and person.caller is some(caller)
      and plan.people.get(caller) is some(above)
      and above.languages.has(language)
  }

  var firsts = Map<Size, Size>()
  for at, node in nodes {
    caller = plan.people[node].caller else panic("this repair gave them a caller")
    for language in plan.people[caller].languages { _ = firsts.get_or_insert(language, at) }
  }

  firsts
}

// This repair gave them their caller, and nobody depends on them who was reached without it.
fn has_new_call(plan: Draft, node: Node) -> Bool {
  person = plan.people[node]
  person.is_reached()
    and person.caller != person.given_caller
    and not plan.branch(node).any(member => plan.people[member].was_kept)
}

// ## To a branch that wins a tie

// Hands calls to branches that are as large as those that have them, and worth more. Returns
// whether it did. There can be thousands, so they're all handed over in one pass.
pub fn break_ties<E>(edit plan: Draft, start: Draft, pause: fn() fails E) -> Bool {
  proved require is_fit(start) and improves_on(plan, start)
  claim if succeeds {
    improves_on(plan, start) and (result or identical(plan, old plan))
  }

  sizes = plan.branch_sizes()
  rivals = cut_off_by_size(plan, sizes).filter(node => plan.is_understood(node))
  rivals_sizes = Set.of(rivals.map(node => sizes[node]))
  var tally = Tally(plan)
  holders = plan.everyone()
    .filter(node => rivals_sizes.has(sizes[node]) and can_take_back(plan, start, node))
    .map(node => {
      served = plan.branch(node)
      (tally.worth_of_keeping(plan, served), node)
    })
    .sorted()
    .group_by(((held, _)) => held.people)

  var has_changed = false
  for rival in rivals {
    pause()
    holder = find_outweighed(plan, start, tally, holders.get(sizes[rival]) else continue, rival)
      else continue
    hand_over(edit plan, start, holder, rival)
    tally = Tally(plan)
    has_changed = true
  }

  has_changed
}

// The first of these whose call would be worth more if `rival` had it. They're in order of worth,
// but calls may have changed hands since they were listed.
fn find_outweighed(
  plan: Draft,
  start: Draft,
  tally: Tally,
  holders: [(Worth, Node)],
  rival: Node,
) -> Node? {
  proved require plan.is_consistent() and plan.has_same_people(start)
  claim if result is some(holder) { can_hand_over(plan, start, holder, rival) }

  if plan.people[rival].is_reached() { return none }
  branch = plan.branch(rival)
  too_much = tally.worth_to_beat(plan, branch)
  for (listed, holder) in holders {
    if listed >= too_much { break }
    caller = plan.people[holder].caller else continue
    if not plan.people[caller].can_talk_to(plan.people[rival]) { continue }
    if not was_chosen_over(plan, start, holder, rival) { continue }
    if not can_take_back(plan, start, holder) { continue }

    served = plan.branch(holder)
    offered = tally.worth_in_place_of(plan, branch, served)
    if offered > tally.worth_of_keeping(plan, served) { return holder }
  }

  none
}

// Whether this repair chose that `holder` has their call. It did if it gave them that call, or if
// it had to drop `rival` and could have dropped them. Any other call stays with its branch.
fn was_chosen_over(plan: Draft, start: Draft, holder: Node, rival: Node) -> Bool {
  (kept, dropped) = (plan.people[holder], plan.people[rival])
  if kept.caller != kept.given_caller { return true }
  if dropped.caller is not none { return false }

  // They were dropped to make room, or else by a caller who was past their limit.
  start.people[rival].caller is not none
    or (dropped.given_caller == kept.given_caller and dropped.former_caller == kept.former_caller)
}

// ## Handing one over

// They're reached, and nobody depends on them whose chain still worked.
fn can_take_back(plan: Draft, start: Draft, node: Node) -> Bool {
  proved require plan.is_consistent() and plan.has_same_people(start)
  claim if result { is_spare(plan, start, node) }

  plan.people[node].is_reached()
    and not start.people[node].is_reached()
    and not plan.branch(node).any(member => start.people[member].is_reached())
}

// Gives the call that one person has to someone who is cut off.
fn hand_over(edit plan: Draft, start: Draft, from: Node, to: Node) {
  proved require is_fit(start) and improves_on(plan, start) and can_hand_over(plan, start, from, to)
  claim improves_on(plan, start)

  caller = plan.people[from].caller
  plan.set_caller(from, none)
  prove every branch: List<Node> {
    if is_spare_branch(old plan, start, from, branch) { keeps_reached(plan, start) }
  } by {
    draft.others_stay_reached(old plan, plan, branch)
  }

  proof draft.all_stay_reached(plan, old plan)

  plan.set_caller(to, caller)
  restore_cut_off_calls(edit plan, start)
}

// Those who are cut off again go back to the callers that they had, so that a branch which can't be
// reached keeps its own calls. They all let go first, or two could call each other.
fn restore_cut_off_calls(edit plan: Draft, start: Draft) {
  proved require is_fit(start) and keeps_reached(plan, start)
  claim improves_on(plan, start)

  for node, was in start.people {
    invariant keeps_reached(plan, start) and every done in 0..node {
      plan.people[done].is_reached()
        or plan.people[done].caller is none
        or plan.people[done].caller == start.people[done].caller
    }

    person = plan.people[node]
    if not person.is_reached() and person.caller != was.caller { plan.set_caller(node, none) }
  }

  for node, was in start.people {
    caller = was.caller else continue
    if plan.people[node].caller is none and plan.people[caller].has_free_call() {
      plan.set_caller(node, caller)
    }
  }
}

// ## Terms for the claims

spec fn keeps_reached(plan: Draft, last: Draft) -> Bool {
  is_fit(plan) and plan.has_same_people(last) and every node, was in last.people {
    if was.is_reached() { plan.people[node].is_reached() }
  }
}

// They're reached, and nobody in their branch was at the start.
spec fn is_spare(plan: Draft, start: Draft, node: Node) -> Bool {
  plan.people.get(node) is some(person)
    and person.is_reached()
    and any branch: List<Node> { is_spare_branch(plan, start, node, branch) }
}

spec fn can_hand_over(plan: Draft, start: Draft, from: Node, to: Node) -> Bool {
  has_place_for(plan, from, to) and is_cut_off(plan, to) and is_spare(plan, start, from)
}

spec fn is_spare_branch(plan: Draft, start: Draft, top: Node, branch: [Node]) -> Bool {
  branch.has(top) and every member in branch {
    is_cut_off(start, member)
      and member < plan.people.size
      and every callee in plan.people[member].callees { branch.has(callee) }
  }
}
