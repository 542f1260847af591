// Lemmas about circles and chains of callers.

part of rules

// Someone whose chain has a beginning isn't in a circle.
proof fn is_in_no_circle(
  tree: Tree,
  top: Caller,
  depths: Map<ContactId, Int>,
  group: [ContactId],
  id: ContactId,
) {
  require top is not :contact(_),
    are_depths(tree, top, depths),
    call_each_other(tree, group),
    depths.has(id)
  claim not group.has(id)
  decreases depths[id]

  if tree.contacts[id].caller is :contact(above) {
    is_in_no_circle(tree, top, depths, group, above)
  }
}

pub proof fn chains_end(tree: Tree, reached: Map<ContactId, Int>, cut_off: Map<ContactId, Int>) {
  require are_depths(tree, :center, reached), are_depths(tree, :nobody, cut_off)
  claim (every id, _ in tree.contacts { reached.has(id) or cut_off.has(id) })
    == (knows_callers(tree) and has_no_circle(tree))

  spec loose = tree.contacts.keys().filter(id => not reached.has(id) and not cut_off.has(id))
  if loose.size == 0 {
    prove every group: List<ContactId> {
      if call_each_other(tree, group) { group.size == 0 }
    } by {
      if group.first() is some(id) {
        if reached.has(id) {
          is_in_no_circle(tree, :center, reached, group, id)
        } else {
          is_in_no_circle(tree, :nobody, cut_off, group, id)
        }
      }
    }
  } else if knows_callers(tree) {
    prove call_each_other(tree, loose)
  }
}

// A new call makes no circle if it leaves its callee with a chain from the center.
pub proof fn reaching_makes_no_circle(before: Tree, after: Tree, rounds: Map<ContactId, Int>) {
  require are_depths(after, :center, rounds)
  require every id, contact in after.contacts {
    rounds.has(id)
      or contact.caller is :nobody
      or (before.contacts.get(id) is some(was) and was.caller == contact.caller)
  }

  claim if has_no_circle(before) { has_no_circle(after) }

  prove every group: List<ContactId> {
    if call_each_other(after, group) { call_each_other(before, group) }
  } by {
    prove every id in group { not rounds.has(id) } by {
      if rounds.has(id) { is_in_no_circle(after, :center, rounds, group, id) }
    }
  }
}

// Each contact of `after` has the caller of the one whom they stand for in `before`. Only `heir`
// stands for someone else, who is `source`, and they make the calls of the one who has `gone`.
spec fn inherits(
  before: Tree,
  after: Tree,
  gone: ContactId,
  heir: ContactId,
  source: ContactId,
) -> Bool {
  every id, contact in after.contacts {
    before.contacts.get(if id == heir { source } else { id }) is some(was)
      and contact.caller == if was.caller == :contact(gone) { :contact(heir) } else { was.caller }
  }
}

pub proof fn renaming_makes_no_circle(before: Tree, after: Tree, gone: ContactId, heir: ContactId) {
  require inherits(before, after, gone, heir, gone), knows_callers(before)
  require heir == gone or not before.contacts.has(heir)
  claim if has_no_circle(before) { has_no_circle(after) }

  prove every group: List<ContactId> {
    if has_no_circle(before) and call_each_other(after, group) { group.size == 0 }
  } by {
    spec renamed = group.map(id => if id == heir { gone } else { id })
    prove every id in group {
      renamed.has(if id == heir { gone } else { id })
    }

    prove call_each_other(before, renamed)
  }
}

// Everyone ranks after their caller, and those who are cut off rank after `last`.
spec fn rank(
  reached: Map<ContactId, Int>,
  cut_off: Map<ContactId, Int>,
  last: Int,
  id: ContactId,
) -> Int {
  if reached.get(id) is some(round) { round } else { last + (cut_off.get(id) else 0) }
}

// The merged contact has the caller of `earlier`, which is one of the two.
pub proof fn merging_makes_no_circle(
  before: Tree,
  after: Tree,
  reached: Map<ContactId, Int>,
  cut_off: Map<ContactId, Int>,
  gone: ContactId,
  heir: ContactId,
  earlier: ContactId,
) {
  require are_depths(before, :center, reached), are_depths(before, :nobody, cut_off)
  require inherits(before, after, gone, heir, earlier),
    before.contacts.has(gone),
    before.contacts.has(heir)

  spec last = (reached.get(earlier) else 0)

  require if knows_callers(before) and has_no_circle(before) {
    rank(reached, cut_off, last, earlier)
      <= min(rank(reached, cut_off, last, gone), rank(reached, cut_off, last, heir))
  }

  claim if knows_callers(before) and has_no_circle(before) { has_no_circle(after) }

  chains_end(before, reached, cut_off)
  if knows_callers(before) and has_no_circle(before) {
    ranks_allow_no_circle(
      after,
      id => rank(reached, cut_off, last, if id == heir { earlier } else { id }),
    )
  }
}

proof fn ranks_allow_no_circle(tree: Tree, rank_of: fn(ContactId) -> Int) {
  require every id, contact in tree.contacts {
    if contact.caller is :contact(above) { rank_of(above) < rank_of(id) }
  }

  claim has_no_circle(tree)

  prove every group: List<ContactId> {
    if call_each_other(tree, group) { group.size == 0 }
  } by {
    // The member who ranks first would have a caller who ranks before them.
    if group.size > 0 {
      spec first = group[position_of_least(group.map(id => rank_of(id)))]
      prove every id in group { rank_of(first) <= rank_of(id) }
    }
  }
}

spec fn position_of_least(numbers: [Int]) -> Int {
  claim if numbers.size > 0 {
    0 <= result < numbers.size and every number in numbers { numbers[result] <= number }
  }

  if numbers.size <= 1 { return 0 }
  earlier = position_of_least(numbers[..numbers.size - 1])
  if numbers[earlier] <= numbers[numbers.size - 1] { earlier } else { numbers.size - 1 }
}

// If an edit changes no call, every chain still works, so a repair that keeps those loses nobody.
pub proof fn same_calls_reach_same_people(
  before: Tree,
  edited: Tree,
  were_reached: Map<ContactId, Int>,
  are_reached: Map<ContactId, Int>,
) {
  require keeps_limits(before), keeps_languages(before), are_depths(before, :center, were_reached)
  require has_same_calls(before, edited)
  require every chain: List<ContactId> {
    if chain_works(edited, chain) {
      every id in chain { are_reached.has(id) }
    }
  }

  claim every id, _ in were_reached { are_reached.has(id) }

  prove every caller: Caller { calls_made(edited, caller) == calls_made(before, caller) }
  prove every id, round in were_reached { are_reached.has(id) } by {
    has_working_chain(edited, were_reached, id)
    spec chain = chain_to(edited, id, round)
    pigeonhole(chain, each => each, were_reached.keys())
  }
}

// The contacts from the center down to this one.
spec fn chain_to(tree: Tree, id: ContactId, round: Int) -> [ContactId] {
  claim result.last() == id

  if round > 1 and tree.contacts.get(id) is some(contact) and contact.caller is :contact(above) {
    chain_to(tree, above, round - 1) + [id]
  } else {
    [id]
  }
}

proof fn has_working_chain(tree: Tree, rounds: Map<ContactId, Int>, id: ContactId) {
  require keeps_limits(tree),
    keeps_languages(tree),
    are_depths(tree, :center, rounds),
    rounds.has(id)
  claim chain_works(tree, chain_to(tree, id, rounds[id]))
  claim every at, each in chain_to(tree, id, rounds[id]) { rounds.get(each) == at + 1 }
  claim chain_to(tree, id, rounds[id]).size == rounds[id]
  decreases rounds[id]

  prove has_working_call(tree, id)

  if tree.contacts[id].caller is :contact(above) { has_working_chain(tree, rounds, above) }
}
