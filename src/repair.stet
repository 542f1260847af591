// Finds new callers for those whom an edit has cut off. It only proposes a tree, and rules.stet
// decides whether that may be saved.

import ./draft { Draft, Node, Person }
import ./tree { Tree }

// A caller from another district is chosen over a local one only if the warning would arrive more
// than this many rounds sooner. The center is local to everyone.
const local_advantage = 2

pub fn mend(before: Tree, take edited: Tree) -> Tree {
  claim result.differs_only_in_callers(old edited)

  var plan = Draft(before, edited)
  drop_unfit_calls(edit plan)
  reconnect(edit plan)
  while bring_calls_home(edit plan) { reconnect(edit plan) }
  plan.write_callers(edit edited)
  edited
}

// Drops each call that has no shared language, or is past its caller's limit. A caller keeps those
// whom they called before the edit, and then those on whom the most people depend.
fn drop_unfit_calls(edit plan: Draft) {
  for node in 0..plan.people.size {
    caller = plan.people[node].caller else continue
    if not plan.people[caller].can_talk_to(plan.people[node]) { plan.set_caller(node, none) }
  }

  sizes = plan.branch_sizes()
  for caller in 0..plan.people.size {
    limit = plan.people[caller].call_limit
    if plan.people[caller].callees.size <= limit { continue }
    callees = plan.people[caller].callees.sorted_by(callee => {
      (plan.people[callee].former_caller != caller, -sizes[callee])
    })

    for callee in callees[limit..] { plan.set_caller(callee, none) }
  }
}

// A move can put a district's border between a caller and a callee. Each such callee gets a local
// caller if a good one is free, and otherwise stays where they are. Returns whether any moved, as
// that frees calls for others.
fn bring_calls_home(edit plan: Draft) -> Bool {
  var has_moved = false
  for node in 0..plan.people.size {
    callee = plan.people[node]
    caller = callee.caller else continue
    if not callee.had_local_caller or callee.former_caller != caller { continue }
    rank = rank_of(plan, caller, callee) else continue
    if not rank.is_outsider { continue }

    plan.set_caller(node, none)  // This rules out the callers in their own branch.
    local = best_free_caller(
      plan,
      node,
      other => not other.is_outsider and other.distance <= rank.distance,
    )
    plan.set_caller(node, local else caller)
    if local is not none { has_moved = true }
  }

  has_moved
}

// Tries the ways to reach someone, least disturbing first, and starts again whenever one works. The
// head of a branch brings the whole branch along, so a branch is only split if no head can be
// reached. Each pass reaches more people, or is the last.
fn reconnect(edit plan: Draft) {
  loop {
    waiting = cut_off_by_urgency(plan)
    heads = waiting.filter(node => plan.people[node].caller is none)
    followers = waiting.filter(node => plan.people[node].caller is not none)

    var has_progress = false
    for head in heads {
      if give_free_call(edit plan, head) { has_progress = true }
    }

    if has_progress { continue }

    var survey = Survey { can_move: plan.who_can_move() }
    if heads.any(node => make_room(edit plan, edit survey, node)) { continue }
    if followers.any(node => give_free_call(edit plan, node)) { continue }
    if followers.any(node => make_room(edit plan, edit survey, node)) { continue }
    if not waiting.any(node => make_room_by_dropping_a_call(edit plan, edit survey, node)) {
      return
    }
  }
}

// The largest branches come first, and then those who can make the most calls.
fn cut_off_by_urgency(plan: Draft) -> List<Node> {
  sizes = plan.branch_sizes()
  var waiting = List<Node>()
  for node, person in plan.people {
    if not person.is_reached() { waiting.push(node) }
  }

  waiting.sort_by(node => (-sizes[node], -plan.people[node].call_limit))
  waiting
}

// Gives someone who is cut off the best caller who has a free call, if there is one.
fn give_free_call(edit plan: Draft, node: Node) -> Bool {
  caller = best_free_caller(plan, node, _ => true) else return false
  plan.set_caller(node, caller)
  true
}

// What the searches for room have learned. It holds until a reached contact's calls change.
type Survey {
  can_move: List<Bool>,

  // The searches that failed, by the newcomer's languages and those on offer in their branch. Most
  // people who stay cut off are alike in these.
  dead_ends: Set<(List<Size>, List<Size>)> = Set(),
}

// Gives someone who is cut off the place of a reached contact. That contact moves to another free
// call, which may be in the newcomer's own branch. Returns false if nobody can be moved.
fn make_room(edit plan: Draft, edit survey: Survey, newcomer: Node) -> Bool {
  if not plan.is_understood(newcomer) { return false }
  offered = plan.free_languages_in_branch(newcomer)
  search = (plan.people[newcomer].languages.sorted(), offered.keys().sorted())
  if not survey.dead_ends.add(search) { return false }

  mover = best_mover(plan, newcomer, candidate => {
    survey.can_move[candidate]
      or plan.people[candidate].languages.any(language => offered.has(language))
  }) else return false

  caller = plan.people[mover].caller
  plan.set_caller(mover, none)
  plan.set_caller(newcomer, caller)
  if not give_free_call(edit plan, mover) { panic("the mover was chosen for having a free caller") }
  true
}

// The reached contact who should give up their place to a newcomer. It's one whose move undoes the
// fewest assignments, and then one who makes the fewest calls.
fn best_mover(plan: Draft, node: Node, can_move: fn(Node) -> Bool) -> Node? {
  newcomer = plan.people[node]
  var best: (Node, (Int, Int, Rank))? = none
  for mover, person in plan.people {
    caller = person.caller else continue
    rank = rank_of(plan, caller, newcomer) else continue
    changes = [rank.is_new, person.former_caller == caller].count(is_change => is_change)
    cost = (changes, person.callees.size, rank)
    if best is some((_, best_cost)) and best_cost <= cost { continue }
    if can_move(mover) and plan.people[caller].can_talk_to(newcomer) { best = (mover, cost) }
  }

  best.map(((mover, _)) => mover)
}

// The last resort, for a newcomer who has no call to spare for the contact whose place they'd take.
// They drop one of their own callees, who was cut off anyway.
fn make_room_by_dropping_a_call(edit plan: Draft, edit survey: Survey, newcomer: Node) -> Bool {
  if plan.people[newcomer].has_free_call() { return false }
  if not plan.is_understood(newcomer) { return false }
  callees = copy plan.people[newcomer].callees
  dropped = callees.min_by(callee => plan.people[callee].callees.size) else return false
  plan.set_caller(dropped, none)
  if make_room(edit plan, edit survey, newcomer) { return true }
  plan.set_caller(dropped, newcomer)
  false
}

fn best_free_caller(plan: Draft, node: Node, is_acceptable: fn(Rank) -> Bool) -> Node? {
  callee = plan.people[node]
  if callee.languages.all(language => plan.speakers[language].free == 0) { return none }

  var best: (Node, Rank)? = none
  for candidate, caller in plan.people {
    if not caller.has_free_call() { continue }
    rank = rank_of(plan, candidate, callee) else continue
    if best is some((_, best_rank)) and best_rank <= rank { continue }
    if is_acceptable(rank) and caller.can_talk_to(callee) { best = (candidate, rank) }
  }

  best.map(((candidate, _)) => candidate)
}

// How well a caller suits someone. The fields are compared in order, and lower is better.
data Rank { is_new: Bool, distance: Int, is_outsider: Bool, calls: Int }
Rank is Ordered

// It's none for a caller who is cut off.
fn rank_of(plan: Draft, candidate: Node, callee: Person) -> Rank? {
  caller = plan.people[candidate]
  is_outsider = caller.is_outsider_to(callee)
  Rank {
    is_new: callee.former_caller != candidate,
    distance: (try caller.round) + if is_outsider { local_advantage } else { 0 },
    is_outsider,
    calls: caller.callees.size,
  }
}
