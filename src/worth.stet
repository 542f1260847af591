// What the repair weighs when there aren't enough calls for everyone.

import ./draft { Draft, Node }

// What it's worth to reach some people. The fields are compared in order, and higher is better.
pub data Worth { people: Int, were_reached: Int }
pub Worth is Ordered

// It reaches at least as many people, and is better by what comes after that.
pub fn Worth.wins_tie_with(self, other: Worth) -> Bool {
  @people >= other.people and Worth { ..self, people: other.people } > other
}

pub fn worth_of(plan: Draft, nodes: [Node]) -> Worth {
  Worth { people: nodes.size, were_reached: nodes.count(node => plan.people[node].was_reached) }
}

pub fn total_worth(plan: Draft) -> Worth {
  worth_of(plan, plan.everyone().filter(node => plan.people[node].is_reached()))
}

// Whether reaching as many people could have been worth more.
pub fn may_have_lost_a_tie(plan: Draft) -> Bool {
  waiting = plan.everyone().filter(node => not plan.people[node].is_reached())
  waiting.any(node => plan.is_understood(node))
    and waiting.any(node => plan.people[node].was_reached)
}
