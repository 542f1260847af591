// The order in which branches are served.

import ./draft { Draft, Node }
import ./terms { is_cut_off }
import ./worth { new_villages }

// In which order branches are served.
pub type Order =
  | by_size  // The largest come first, and then those whose head can make the most calls.
  | by_need  // Those who were reached come first, and then new villages break ties of size.

pub fn cut_off_by_urgency(plan: Draft, order: Order) -> List<Node> {
  claim every node, person in plan.people { person.is_reached() or result.has(node) }
  claim result.all_distinct(node => node) and every node in result { is_cut_off(plan, node) }

  sizes = plan.branch_sizes()
  var cut_off = List<Node>()
  for node, person in plan.people {
    invariant cut_off.all_distinct(done => done)
      and every done in cut_off { done < node and is_cut_off(plan, done) }

    if not person.is_reached() { cut_off.push(node) }
  }

  cut_off.sort_by(node => (-sizes[node], -plan.people[node].call_limit))
  if order is :by_need {
    villages = new_villages(plan)
    cut_off.sort_by(node => (not plan.people[node].was_reached, -sizes[node], -villages[node]))
  }

  cut_off
}
