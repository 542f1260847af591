// Which branches are served first. These are the only choices in which a repair's two attempts
// differ.

import ./draft { Draft, Node }
import ./terms { is_cut_off }
import ./worth { Tally }

pub type Order =
  | by_size  // The largest come first, and then those whose head can make the most calls.
  | by_need  // Those who were reached come first, and then new villages break ties of size.

// Everyone who is cut off, in the order that they're offered calls.
pub fn cut_off_by_urgency(plan: Draft) -> List<Node> {
  claim lists_those_cut_off(plan, result)

  sizes = plan.branch_sizes()
  var cut_off = cut_off_by_size(plan, sizes)
  if plan.order is :by_need {
    villages = new_villages(plan)
    cut_off.sort_by(node => (not plan.people[node].was_reached, -sizes[node], -villages[node]))
  }

  cut_off
}

// Everyone who is cut off, with the largest branches first, whatever the attempt's order.
pub fn cut_off_by_size(plan: Draft, sizes: [Int]) -> List<Node> {
  claim lists_those_cut_off(plan, result)

  var cut_off = List<Node>()
  for node, person in plan.people {
    if not person.is_reached() { cut_off.push(node) }
  }

  cut_off.sort_by(node => (-sizes[node], -plan.people[node].call_limit))
  cut_off
}

// The callees of someone who is past their limit, with those to keep first. Those who were reached
// before the edit come first, then the caller's own before any who were handed to them, and then
// the largest branches. By need, villages that only one branch reaches settle what's left.
pub fn callees_by_priority(plan: Draft, caller: Node, sizes: [Int]) -> List<Node> {
  claim caller < plan.people.size and is_permutation(result, plan.people[caller].callees)

  var callees = copy plan.people[caller].callees
  if plan.order is :by_need {
    tally = Tally(plan)
    callees =
      callees.sorted_by(callee => -tally.worth_of_keeping(plan, plan.branch(callee)).villages)
  }

  callees.sort_by(callee => {
    person = plan.people[callee]
    (not person.was_reached, person.former_caller != caller, -sizes[callee])
  })

  callees
}

// For each head of a branch that's cut off, how many unreached villages it has. Others have 0.
fn new_villages(plan: Draft) -> List<Int> {
  tally = Tally(plan)
  plan.everyone().map(node => {
    person = plan.people[node]
    if person.is_reached() or person.caller is not none { return 0 }
    tally.worth_of_adding(plan, plan.branch(node)).villages
  })
}

// It has each of them once, and nobody else.
pub spec fn lists_those_cut_off(plan: Draft, nodes: [Node]) -> Bool {
  (every node, person in plan.people { person.is_reached() or nodes.has(node) })
    and nodes.all_distinct(node => node)
    and every node in nodes { is_cut_off(plan, node) }
}
