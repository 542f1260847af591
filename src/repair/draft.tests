// The repair panics if `who_can_move` promises a free call that isn't there, and passes over a gap
// that it could close if a count is too low. No proof covers these, so they're compared with plain
// searches after each of many moves.

import random
import /src/drawn_trees { draw_languages }
import /src/samples { ids, nobody, person, tree_of }

fn Draft.is_in_branch(self, node: Node, top: Node) -> Bool {
  node == top or (@people[node].caller is some(caller) and @is_in_branch(caller, top))
}

fn Draft.expect_plain_answers(self, node: Node) {
  (branch, others) = (
    @everyone().filter(other => @is_in_branch(other, node)),
    @everyone().filter(other => not @is_in_branch(other, node)),
  )
  expect @branch(node).sorted() == branch and @branch_sizes()[node] == branch.size

  free = branch.filter(other => @people[other].has_free_call())
  expect @free_languages_in_branch(node)
    == Set.of(free.flat_map(other => copy @people[other].languages))

  callee = @people[node]
  expect @is_understood(node)
    == @people.any(other => other.is_reached() and other.can_talk_to(callee))

  has_offer = others.any(other => {
    caller = @people[other]
    caller.is_reached() and caller.has_free_call() and caller.can_talk_to(callee)
  })

  expect @who_can_move()[node] == (callee.is_reached() and has_offer)
}

test "a draft's shortcuts agree with plain searches, whoever has moved" (seed: u8) {
  var rng = random.new(u64(seed))
  contacts = List.filled_by(12, _ => {
    // A record that was saved long ago may list a language twice.
    languages = draw_languages(edit rng)
    person(if rng.chance(0.2) { "{languages} mi mi" } else { copy languages }, rng.below(3), nobody)
  })

  tree = tree_of("en", 2, contacts)
  warned = ids(List.filled_by(rng.below(4), _ => rng.between(1, contacts.size)))
  var plan = Draft(tree, tree, were_warned: warned, warned: warned)
  for _ in 0..30 {
    (node, caller) = (rng.between(1, contacts.size), rng.between(0, contacts.size))
    if not plan.people[node].is_warned {
      plan.set_caller(node, if plan.is_in_branch(caller, node) { none } else { caller })
    }

    for other in plan.everyone() { plan.expect_plain_answers(other) }
  }
}
