// What the repair weighs when there aren't enough calls for everyone.

import /src/tree { VillageId }
import ./draft { Draft, Node }

// What it's worth to reach some people. The fields are compared in order, and higher is better.
pub data Worth {
  people: Int,
  were_reached: Int,  // Those of them who were reached before the edit.
  villages: Int,      // Those in which nobody else is reached.
}

pub Worth is Ordered

fn Worth.new(plan: Draft, nodes: [Node], villages: Int) -> Worth {
  were_reached = nodes.count(node => plan.people[node].was_reached)
  Worth { people: nodes.size, were_reached, villages }
}

// It reaches at least as many people, and is better by what comes after that.
pub fn Worth.wins_tie_with(self, other: Worth) -> Bool {
  @people >= other.people and Worth { ..self, people: other.people } > other
}

// How many people are reached in each village. It holds until someone is reached or cut off.
pub type Tally { reached: Map<VillageId, Int> }

pub fn Tally.new(plan: Draft) -> Tally {
  Tally { reached: count_by_village(plan, reached_in(plan)) }
}

// What's gained if a branch that's cut off is reached as well.
pub fn Tally.worth_of_adding(self, plan: Draft, branch: [Node]) -> Worth {
  villages = count_by_village(plan, branch).count((village_id, _) => not @reached.has(village_id))
  Worth(plan, branch, villages)
}

// What's lost if a branch that's reached is cut off.
pub fn Tally.worth_of_keeping(self, plan: Draft, branch: [Node]) -> Worth {
  villages =
    count_by_village(plan, branch).count((village_id, people) => @reached.get(village_id) == people)
  Worth(plan, branch, villages)
}

// What a branch that's cut off is worth if it's reached in place of those who are `served` now. It
// gets credit for a village that only they reach.
pub fn Tally.worth_in_place_of(self, plan: Draft, branch: [Node], served: [Node]) -> Worth {
  at_stake = count_by_village(plan, served)
  villages = count_by_village(plan, branch)
    .count((village_id, _) => @reached.get(village_id) == at_stake.get(village_id))
  Worth(plan, branch, villages)
}

// A branch that's cut off can't do better with a call than those who have it, if they're worth this
// much. It has to bring a new village to win on those, and may then also keep some of theirs.
pub fn Tally.worth_to_beat(self, plan: Draft, branch: [Node]) -> Worth {
  worth = @worth_of_adding(plan, branch)
  Worth { ..worth, villages: if worth.villages == 0 { 0 } else { worth.people } }
}

pub fn total_worth(plan: Draft) -> Worth { Tally(plan).worth_of_keeping(plan, reached_in(plan)) }

// Whether reaching as many people could have been worth more.
pub fn may_have_lost_a_tie(plan: Draft) -> Bool {
  cut_off = plan.everyone().filter(node => not plan.people[node].is_reached())
  missed = Tally(plan).worth_of_adding(plan, cut_off)
  has_newcomer = plan.people.any(
    person => person.is_reached() and not person.was_reached and not person.is_warned
  )
  cut_off.any(node => plan.is_understood(node))
    and ((missed.were_reached > 0 and has_newcomer) or missed.villages > 0)
}

fn reached_in(plan: Draft) -> List<Node> {
  plan.everyone().filter(node => plan.people[node].is_reached())
}

fn count_by_village(plan: Draft, nodes: [Node]) -> Map<VillageId, Int> {
  var counts = Map<VillageId, Int>()
  for node in nodes {
    if plan.people[node].village_id is some(village_id) { counts.increment(village_id) }
  }

  counts
}
