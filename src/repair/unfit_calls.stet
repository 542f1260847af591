// Drops the calls that an edit has made impossible.

import ./draft { Draft, Node }
import ./order { callees_by_priority }
import ./terms { is_fit }

// Drops each call that has no shared language, or is past its caller's limit. Such a caller keeps
// those who were reached before the edit, then their own callees, then the largest branches, and
// then those that leave fewer villages unreached. Villages count here only in an attempt by need,
// and otherwise when `break_ties` looks again. Returns those who were chosen in that way.
pub fn drop_unfit_calls(edit plan: Draft) -> List<Node> {
  proved require plan.is_consistent()
  claim is_fit(plan) and drops_only_unfit_calls(plan, old plan)
  claim every node in result { is_chosen(old plan, node) }

  for node in 0..plan.people.size {
    invariant drops_only_unfit_calls(plan, old plan)

    caller = plan.people[node].caller else continue
    if not plan.people[caller].can_talk_to(plan.people[node]) { plan.set_caller(node, none) }
  }

  sizes = plan.branch_sizes()
  var chosen = List<Node>()
  for caller in 0..plan.people.size {
    invariant drops_only_unfit_calls(plan, old plan) and plan.keeps_languages()
    invariant every done in plan.people[..caller] { done.callees.size <= done.call_limit }

    limit = plan.people[caller].call_limit
    if plan.people[caller].callees.size <= limit { continue }
    callees = callees_by_priority(plan, caller, sizes)
    chosen.extend(callees[..limit])
    for at, callee in callees[limit..] {
      invariant plan.people[caller].callees.size == callees.size - at
      invariant every next in limit + at..callees.size {
        callees[next] < plan.people.size and plan.people[callees[next]].caller == caller
      }

      plan.set_caller(callee, none)
    }
  }

  chosen
}

// ## Terms for the claims

pub spec fn drops_only_unfit_calls(plan: Draft, last: Draft) -> Bool {
  plan.is_consistent() and plan.has_same_people(last) and every node, was in last.people {
    plan.people[node].callees.size <= was.callees.size
      and (plan.people[node].caller == was.caller
        or (plan.people[node].caller is none and not last.has_fit_call(node)))
  }
}

spec fn is_chosen(plan: Draft, node: Node) -> Bool {
  node < plan.people.size and not plan.people[node].is_warned and not plan.has_fit_call(node)
}
