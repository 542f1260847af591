import random
import /src/drawn_trees { draw_strained_tree }
import ./order { cut_off_by_urgency }

// A wrong "no" would leave someone on the gap list, and no proof covers it.
test "a survey finds room just where a plain search does" (seed: u8) {
  var rng = random.new(u64(seed))
  tree = draw_strained_tree(edit rng)
  plan = Draft(tree, tree)
  var survey = Survey(plan)
  for _ in 0..20 {
    language = rng.below(plan.speakers.size)
    offered = Set.of(List.filled_by(rng.below(3), _ => Size(rng.below(plan.speakers.size))))
    var has_room = false
    for node, person in plan.people {
      caller = person.caller else continue
      if not person.is_reached() or not plan.people[caller].languages.has(language) { continue }
      if plan.who_can_move()[node] or person.languages.any(spoken => offered.has(spoken)) {
        has_room = true
      }
    }

    expect survey.has_room(plan, language, offered) == has_room
  }
}

test "it finds room in a branch that's cut off just where a walk of each branch does" (seed: u8) {
  var rng = random.new(u64(seed))
  for _ in 0..10 {
    tree = draw_strained_tree(edit rng)
    var plan = Draft(tree, tree)
    plan.set_caller(rng.between(1, 12), none)
    var survey = Survey(plan)
    cut_off = cut_off_by_urgency(plan)
    walked = cut_off.filter(node => {
      plan.people[node].caller is not none
        and survey.has_room_for(plan, node, plan.free_languages_in_branch(node))
    })

    heads = cut_off.filter(node => plan.people[node].caller is none)
    expect survey.who_has_room(plan, heads) == Set.of(walked)
  }
}
