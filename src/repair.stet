// Finds new callers for those whom an edit has cut off. It's proved against rules.stet.

import ./draft { Draft, Node, Person }
import ./rules
import ./tree { ContactId, Tree, are_depths_from }
import ./worth { Tally, Worth, may_have_lost_a_tie, total_worth }

// A caller from another district is chosen over a local one only if the warning would arrive more
// than this many rounds sooner. The center is local to everyone. It's also the most that anyone is
// delayed in one change, so that calls which a border has split can be made locally. That limit
// doesn't cover a move that closes a gap, since a late warning is better than none.
const local_advantage = 2

// A chain of this many calls is reconnected all at once, and not one person at a time.
const long_chain = 8

// It can take seconds, so it calls `pause` between its steps, and gives up if that fails. In a
// call-out, some contacts `were_warned` before the edit, and some are `warned` after it.
pub fn mend<E>(
  before: Tree,
  take edited: Tree,
  pause: fn() fails E = never_pause,
  were_warned: Set<ContactId> = Set(),
  warned: Set<ContactId> = Set(),
) -> Tree fails E {
  proved require rules.calls_none_of(edited, warned)
  claim if succeeds { rules.calls_none_of(result, warned) }
  claim if succeeds { result.differs_only_in_callers(old edited) }
  claim if succeeds { rules.keeps_limits(result) and rules.keeps_languages(result) }
  claim if succeeds and rules.has_no_circle(old edited) { rules.has_no_circle(result) }

  // Nobody whose chain still works is cut off, and no call that could reach someone is left free.
  claim if succeeds {
    every rounds: Map<ContactId, Int> {
      if are_depths_from(result, :center, warned, rounds) {
        rules.reaches_working_chains(old edited, warned, rounds)
          and rules.wastes_no_call(result, rounds)
      }
    }
  }

  unmended = Draft(before, edited, were_warned, warned)
  var plan = attempt(unmended, :by_size, pause)

  // What a call reaches isn't known until the calls behind it are given too. So if a tie may have
  // gone the wrong way, the repair is made again with the tie-breaks first, and the two are
  // compared.
  if may_have_lost_a_tie(plan) {
    // A tie isn't worth losing the change for, so if there's no time left, the first one stands.
    other = attempt(unmended, :by_need, pause) catch _ { copy plan }
    if total_worth(other).wins_tie_with(total_worth(plan)) { plan = other }
  }

  plan.write_callers(edit edited)
  prove every chain: List<ContactId> {
    if rules.chain_works(old edited, chain) or rules.chain_works_from(old edited, warned, chain) {
      every id in chain { plan.reaches(edited, id) }
    }
  } by {
    prove every start: Draft {
      if is_repair_of(plan, start, unmended) {
        every id in chain { plan.reaches(edited, id) }
      }
    } by {
      draft.working_chains_are_reached(unmended, start, old edited, warned)
    }
  }

  proof draft.tree_keeps_limits(plan, edited)
  proof draft.tree_keeps_languages(plan, edited)
  proof draft.tree_gains_no_circle(plan, old edited, edited)

  prove every rounds: Map<ContactId, Int> {
    if are_depths_from(edited, :center, warned, rounds) {
      rules.reaches_working_chains(old edited, warned, rounds)
        and rules.wastes_no_call(edited, rounds)
    }
  } by {
    draft.tree_has_rounds(plan, edited, warned, rounds)
    draft.tree_wastes_no_call(plan, edited, warned, rounds)
  }

  edited
}

pub fn never_pause() {}

// In which order branches are served.
type Order =
  | by_size  // The largest come first, and then those whose head can make the most calls.
  | by_need  // Those who were reached come first, and then new villages break ties of size.

fn attempt<E>(unmended: Draft, order: Order, pause: fn() fails E) -> Draft {
  proved require unmended.is_consistent()
  claim if succeeds {
    any start: Draft { is_repair_of(result, start, unmended) }
  }

  var plan = copy unmended
  chosen = drop_unfit_calls(edit plan, order)
  plan.mark_reached_as_kept()
  start = working_part(plan, chosen)
  settle(edit plan, start, order, pause)
  var deadlines = Map<Node, Int>()
  while bring_calls_home(edit plan, edit deadlines, pause) {
    invariant improves_on(plan, start) and plan.uses_free_calls()

    settle(edit plan, start, order, pause)
  }

  prove is_repair_of(plan, start, unmended)
  plan
}

// Drops each call that has no shared language, or is past its caller's limit. A caller keeps those
// who were reached before the edit, then those whom they already called, and then those on whom the
// most people depend. Returns those who were chosen in that way.
fn drop_unfit_calls(edit plan: Draft, order: Order) -> List<Node> {
  proved require plan.is_consistent()
  claim is_fit(plan) and drops_only_unfit_calls(plan, old plan)
  claim every node in result { is_chosen(old plan, node) }

  for node in 0..plan.people.size {
    invariant drops_only_unfit_calls(plan, old plan)

    caller = plan.people[node].caller else continue
    if not plan.people[caller].can_talk_to(plan.people[node]) { plan.set_caller(node, none) }
  }

  sizes = plan.branch_sizes()
  var chosen = List<Node>()
  for caller in 0..plan.people.size {
    invariant drops_only_unfit_calls(plan, old plan) and plan.keeps_languages()
    invariant every done in plan.people[..caller] { done.callees.size <= done.call_limit }

    limit = plan.people[caller].call_limit
    if plan.people[caller].callees.size <= limit { continue }
    var callees = copy plan.people[caller].callees
    if order is :by_need { callees = worth.most_needed_first(plan, callees) }
    callees.sort_by(callee => {
      person = plan.people[callee]
      (not person.was_reached, person.former_caller != caller, -sizes[callee])
    })

    chosen.extend(callees[..limit])
    for at, callee in callees[limit..] {
      invariant plan.people[caller].callees.size == callees.size - at
      invariant every next in limit + at..callees.size {
        callees[next] < plan.people.size and plan.people[callees[next]].caller == caller
      }

      plan.set_caller(callee, none)
    }
  }

  chosen
}

// A draft that reaches just those whose chains still work, and whom the repair mustn't cut off. One
// who was `chosen` isn't among them, since it may turn out that another was the one to keep.
fn working_part(plan: Draft, chosen: [Node]) -> Draft {
  proved require is_fit(plan)
    and every node in chosen { node < plan.people.size and not plan.people[node].is_warned }

  claim is_fit(result) and improves_on(plan, result)
  claim every node, person in result.people {
    person.callees.size <= plan.people[node].callees.size
      and (person.caller == plan.people[node].caller
        or (person.caller is none and chosen.has(node)))
  }

  var start = copy plan
  for node in chosen {
    if plan.people[node].is_reached() { start.set_caller(node, none) }
  }

  proof draft.all_stay_reached(start, plan)
  start
}

// Reaches whoever can be reached. Calls are given out as they turn up, so one can go to a branch
// that needs it less than another, and is then taken back. Each pass is worth more than the last.
fn settle<E>(edit plan: Draft, start: Draft, order: Order, pause: fn() fails E) {
  proved require is_fit(start) and improves_on(plan, start)
  claim if succeeds { improves_on(plan, start) and plan.uses_free_calls() }

  reconnect(edit plan, order, pause)
  while favor_larger_branch(edit plan, start) or break_ties(edit plan, start, pause) {
    // A call may be taken back, so it's the start that each pass improves on, and not the last
    // pass.
    invariant improves_on(plan, start) and plan.uses_free_calls()

    reconnect(edit plan, order, pause)
  }
}

// Hands one call from a smaller branch to a larger one, and returns whether it did.
fn favor_larger_branch(edit plan: Draft, start: Draft) -> Bool {
  proved require is_fit(start) and improves_on(plan, start)
  claim improves_on(plan, start) and (result or identical(plan, old plan))

  (smaller, larger) = find_passed_over(plan, start) else return false
  hand_over(edit plan, start, smaller, larger)
  true
}

// Hands calls to branches that are as large as those that have them, and worth more. Returns
// whether it did. There can be thousands, so they're all handed over in one pass.
fn break_ties<E>(edit plan: Draft, start: Draft, pause: fn() fails E) -> Bool {
  proved require is_fit(start) and improves_on(plan, start)
  claim if succeeds {
    improves_on(plan, start) and (result or identical(plan, old plan))
  }

  sizes = plan.branch_sizes()
  rivals = cut_off_by_urgency(plan, :by_size).filter(node => plan.is_understood(node))
  rivals_sizes = Set.of(rivals.map(node => sizes[node]))
  var tally = Tally(plan)
  holders = plan.everyone()
    .filter(node => rivals_sizes.has(sizes[node]) and can_take_back(plan, start, node))
    .map(node => {
      served = plan.branch(node)
      (tally.worth_of_keeping(plan, served), node)
    })
    .sorted()
    .group_by(((held, _)) => held.people)

  var has_changed = false
  for rival in rivals {
    pause()
    holder = find_outweighed(plan, start, tally, holders.get(sizes[rival]) else continue, rival)
      else continue
    hand_over(edit plan, start, holder, rival)
    tally = Tally(plan)
    has_changed = true
  }

  has_changed
}

// The first of these whose call would be worth more if `rival` had it. They're in order of worth,
// but calls may have changed hands since they were listed.
fn find_outweighed(
  plan: Draft,
  start: Draft,
  tally: Tally,
  holders: [(Worth, Node)],
  rival: Node,
) -> Node? {
  proved require plan.is_consistent() and plan.has_same_people(start)
  claim if result is some(holder) { can_hand_over(plan, start, holder, rival) }

  if plan.people[rival].is_reached() { return none }
  branch = plan.branch(rival)
  too_much = tally.worth_to_beat(plan, branch)
  for (listed, holder) in holders {
    if listed >= too_much { break }
    caller = plan.people[holder].caller else continue
    if not plan.people[caller].can_talk_to(plan.people[rival]) { continue }
    if not was_chosen_over(plan, start, holder, rival) { continue }
    if not can_take_back(plan, start, holder) { continue }

    served = plan.branch(holder)
    offered = tally.worth_in_place_of(plan, branch, served)
    if offered > tally.worth_of_keeping(plan, served) { return holder }
  }

  none
}

// Gives the call that one person has to someone who is cut off.
fn hand_over(edit plan: Draft, start: Draft, from: Node, to: Node) {
  proved require is_fit(start) and improves_on(plan, start) and can_hand_over(plan, start, from, to)
  claim improves_on(plan, start)

  caller = plan.people[from].caller
  plan.set_caller(from, none)
  prove every branch: List<Node> {
    if is_spare_branch(old plan, start, from, branch) { keeps_reached(plan, start) }
  } by {
    draft.others_stay_reached(old plan, plan, branch)
  }

  proof draft.all_stay_reached(plan, old plan)

  plan.set_caller(to, caller)
  restore_cut_off_calls(edit plan, start)
}

// Someone whose call can be taken back, and someone cut off who could have it and has a larger
// branch.
fn find_passed_over(plan: Draft, start: Draft) -> (Node, Node)? {
  proved require plan.is_consistent() and plan.has_same_people(start)
  claim if result is some((smaller, larger)) { can_hand_over(plan, start, smaller, larger) }

  sizes = plan.branch_sizes()
  cut_off = cut_off_by_urgency(plan, :by_size)
  largest = sizes[try cut_off.first()]
  served = plan.everyone()
    .filter(
      node => sizes[node] < largest
        and has_new_call(plan, node)
        and can_take_back(plan, start, node)
    )
    .sorted_by(node => (sizes[node], plan.people[node].was_reached))

  prove every node in served { is_spare(plan, start, node) }
  firsts = firsts_by_callers_language(plan, served)
  for larger in cut_off {
    at = plan.people[larger].languages.filter_map(language => firsts.get(language)).min()
      else continue
    if sizes[served[at]] < sizes[larger] { return (served[at], larger) }
  }

  none
}

// For each language, the position of the first of these people whose caller speaks it.
fn firsts_by_callers_language(plan: Draft, nodes: [Node]) -> Map<Size, Size> {
  claim every language, at in result {
    nodes.get(at) is some(node)
      and plan.people.get(node) is some(person)
      and person.caller is some(caller)
      and plan.people.get(caller) is some(above)
      and above.languages.has(language)
  }

  var firsts = Map<Size, Size>()
  for at, node in nodes {
    caller = plan.people[node].caller else panic("this repair gave them a caller")
    for language in plan.people[caller].languages { _ = firsts.get_or_insert(language, at) }
  }

  firsts
}

// They're reached, and nobody depends on them whose chain still worked.
fn can_take_back(plan: Draft, start: Draft, node: Node) -> Bool {
  proved require plan.is_consistent() and plan.has_same_people(start)
  claim if result { is_spare(plan, start, node) }

  plan.people[node].is_reached()
    and not start.people[node].is_reached()
    and not plan.branch(node).any(member => start.people[member].is_reached())
}

// This repair gave them their caller, and nobody depends on them who was reached without it.
fn has_new_call(plan: Draft, node: Node) -> Bool {
  person = plan.people[node]
  person.is_reached()
    and person.caller != person.given_caller
    and not plan.branch(node).any(member => plan.people[member].was_kept)
}

// Whether this repair chose that `holder` has their call. It did if it gave them that call, or if
// it had to drop `rival` and could have dropped them. Any other call stays with its branch.
fn was_chosen_over(plan: Draft, start: Draft, holder: Node, rival: Node) -> Bool {
  (kept, dropped) = (plan.people[holder], plan.people[rival])
  if kept.caller != kept.given_caller { return true }
  if dropped.caller is not none { return false }

  // They were dropped to make room, or else by a caller who was past their limit.
  start.people[rival].caller is not none
    or (dropped.given_caller == kept.given_caller and dropped.former_caller == kept.former_caller)
}

// Those who are cut off again go back to the callers that they had, so that a branch which can't be
// reached keeps its own calls. They all let go first, or two could call each other.
fn restore_cut_off_calls(edit plan: Draft, start: Draft) {
  proved require is_fit(start) and keeps_reached(plan, start)
  claim improves_on(plan, start)

  for node, was in start.people {
    invariant keeps_reached(plan, start) and every done in 0..node {
      plan.people[done].is_reached()
        or plan.people[done].caller is none
        or plan.people[done].caller == start.people[done].caller
    }

    person = plan.people[node]
    if not person.is_reached() and person.caller != was.caller { plan.set_caller(node, none) }
  }

  for node, was in start.people {
    caller = was.caller else continue
    if plan.people[node].caller is none and plan.people[caller].has_free_call() {
      plan.set_caller(node, caller)
    }
  }
}

// A move can put a district's border between a caller and a callee. Each such callee gets a local
// caller if a good one is free, and otherwise stays where they are. Returns whether any moved, as
// that frees calls for others. Delays add up, since a move takes a whole branch along, so everyone
// has one deadline for the whole repair.
fn bring_calls_home<E>(
  edit plan: Draft,
  edit deadlines: Map<Node, Int>,
  pause: fn() fails E,
) -> Bool {
  proved require is_fit(plan)
  claim if succeeds {
    improves_on(plan, old plan) and (result or is_unchanged(plan, old plan))
  }

  // A deadline is two rounds after where someone first stood, and never changes. Nobody, however
  // far down a chain, is delayed past theirs.
  claim every node, deadline in old deadlines { deadlines.get(node) == deadline }
  claim every node, was in (old plan).people {
    if was.round is some(round) and not (old deadlines).has(node) {
      deadlines.get(node) == round + 2
    }
  }

  claim if succeeds { meets_deadlines(plan, old plan, deadlines) }

  for node, person in plan.people {
    if person.round is some(round) { _ = deadlines.get_or_insert(node, round + local_advantage) }
  }

  var has_moved = false
  for node in 0..plan.people.size {
    invariant improves_on(plan, old plan) and (has_moved or is_unchanged(plan, old plan))
    invariant meets_deadlines(plan, old plan, deadlines)

    callee = plan.people[node]
    caller = callee.caller else continue
    if not callee.had_local_caller or callee.former_caller != caller { continue }
    rank = rank_of(plan, caller, callee) else continue
    if not rank.is_outsider { continue }

    pause()
    spec last = plan
    branch = plan.branch(node)
    delay = time_to_spare(plan, deadlines, branch)
    farthest = rank.distance - local_advantage + delay
    plan.set_caller(node, none)  // This rules out the callers in their own branch.
    spec detached = plan
    local =
      best_free_caller(plan, node, other => not other.is_outsider and other.distance <= farthest)
    plan.set_caller(node, local else caller)
    proof draft.all_stay_reached(last, plan)
    proof if local is none {
      draft.all_stay_reached(plan, last)
      draft.rounds_stay(last, plan)
    } else {
      draft.rounds_stay(detached, plan)
      draft.move_delays_only_its_branch(last, plan, branch, node, max(delay, 0))
    }

    if local is not none { has_moved = true }
  }

  has_moved
}

// How many rounds later a branch that's reached could be called.
fn time_to_spare(plan: Draft, deadlines: Map<Node, Int>, branch: [Node]) -> Int {
  claim every member in branch {
    plan.people.get(member) is some(person)
      and person.round is some(round)
      and deadlines.get(member) is some(deadline)
      and round + result <= deadline
  }

  var rounds = local_advantage
  for member in branch {
    round = plan.people[member].round else panic("the top of their branch is reached")
    rounds = min(rounds, deadlines[member] - round)
  }

  rounds
}

// Tries the ways to reach someone, least disturbing first, and starts again whenever one works. The
// head of a branch brings the whole branch along, so a branch is only split if no head can be
// reached. Each pass reaches more people, or is the last.
fn reconnect<E>(edit plan: Draft, order: Order, pause: fn() fails E) {
  proved require is_fit(plan)
  claim if succeeds { improves_on(plan, old plan) and plan.uses_free_calls() }

  loop {
    // Each way of reaching someone keeps the rules by itself, so their order is free to change.
    invariant improves_on(plan, old plan)

    cut_off = cut_off_by_urgency(plan, order)
    heads = cut_off.filter(node => plan.people[node].caller is none)
    followers = cut_off.filter(node => plan.people[node].caller is not none)

    var has_progress = false
    spec last = plan
    for at, head in heads {
      invariant improves_on(plan, old plan)
      invariant has_progress
        or (identical(plan, last) and every done in heads[..at] { plan.has_no_free_caller(done) })
      invariant every next in at..heads.size {
        heads[next] < plan.people.size
          and plan.people[heads[next]].caller is none
          and not plan.people[heads[next]].is_warned
      }

      pause()
      if give_free_call(edit plan, head) { has_progress = true }
    }

    if has_progress { continue }

    var survey = Survey(plan)
    if try_each(edit plan, edit survey, heads, :make_room, pause) { continue }
    if try_each(edit plan, edit survey, followers, :free_call, pause) { continue }
    has_room = survey.who_has_room(plan, heads)
    hopeful = followers.filter(node => has_room.has(node))
    if try_each(edit plan, edit survey, hopeful, :make_room, pause) { continue }
    if not try_each(edit plan, edit survey, cut_off, :drop_a_call, pause) { return }
  }
}

type Way = free_call | make_room | drop_a_call

// Tries one way of reaching each of these people, and stops at the first for whom it works.
fn try_each<E>(
  edit plan: Draft,
  edit survey: Survey,
  nodes: [Node],
  way: Way,
  pause: fn() fails E,
) -> Bool {
  proved require is_fit(plan) and every node in nodes { is_cut_off(plan, node) }
  claim if succeeds {
    if result { improves_on(plan, old plan) } else { is_unchanged(plan, old plan) }
  }

  claim if succeeds and way is :free_call and not result {
    every node in nodes { (old plan).has_no_free_caller(node) }
  }

  for node in nodes {
    pause()
    is_reached = match way {
      :free_call => give_free_call(edit plan, node)
      :make_room => make_room(edit plan, edit survey, node)
      :drop_a_call => make_room_by_dropping_a_call(edit plan, edit survey, node)
    }

    if is_reached { return true }
  }

  false
}

fn cut_off_by_urgency(plan: Draft, order: Order) -> List<Node> {
  claim every node, person in plan.people { person.is_reached() or result.has(node) }
  claim result.all_distinct(node => node) and every node in result { is_cut_off(plan, node) }

  sizes = plan.branch_sizes()
  var cut_off = List<Node>()
  for node, person in plan.people {
    invariant cut_off.all_distinct(done => done)
      and every done in cut_off { done < node and is_cut_off(plan, done) }

    if not person.is_reached() { cut_off.push(node) }
  }

  cut_off.sort_by(node => (-sizes[node], -plan.people[node].call_limit))
  if order is :by_need {
    villages = worth.new_villages(plan)
    cut_off.sort_by(node => (not plan.people[node].was_reached, -sizes[node], -villages[node]))
  }

  cut_off
}

// Gives someone who is cut off the best caller who has a free call, if there is one.
fn give_free_call(edit plan: Draft, node: Node) -> Bool {
  proved require is_fit(plan) and is_cut_off(plan, node)
  claim if result {
    improves_on(plan, old plan) and plan.people[node].is_reached()
  } else {
    identical(plan, old plan)
  }

  claim every other, was in (old plan).people {
    other == node or plan.people[other].caller == was.caller
  }

  claim result or plan.has_no_free_caller(node)

  caller = best_free_caller(plan, node, _ => true) else return false
  plan.set_caller(node, caller)
  true
}

// Where room could be made. It holds until a reached contact's calls change. Those who stay cut off
// are tried again after each success, so this lets them fail without a search of the whole tree.
type Survey {
  can_move: List<Bool>,

  // For each language, the reached contacts whose caller speaks it, and whether any can move.
  places: List<List<Node>>,
  has_mover: List<Bool>,

  // The languages that a language's `places` speak, for those that have been asked about.
  spoken_in_places: Map<Size, Set<Size>> = Map(),
}

fn Survey.new(plan: Draft) -> Survey {
  can_move = plan.who_can_move()
  var places = List.filled(plan.speakers.size, List<Node>())
  for node, person in plan.people {
    caller = person.caller else continue
    if not person.is_reached() { continue }
    for language in plan.people[caller].languages { places[language].push(node) }
  }

  has_mover = places.map(nodes => nodes.any(node => can_move[node]))
  Survey { can_move, places, has_mover }
}

// Whether a speaker of this language calls someone who could move, either to a free call elsewhere
// or to one in an `offered` language.
fn Survey.has_room(edit self, plan: Draft, language: Size, offered: Set<Size>) -> Bool {
  if @has_mover[language] { return true }
  if offered.is_empty() { return false }
  places = @places[language]
  spoken = @spoken_in_places.get_or_insert_by(language, () => {
    var languages = Set<Size>()
    for node in places { languages.extend(plan.people[node].languages) }

    languages
  })

  spoken.has_any(offered)
}

// Whether anyone could give up their place to this person, whose branch has free calls in the
// `offered` languages.
fn Survey.has_room_for(edit self, plan: Draft, newcomer: Node, offered: Set<Size>) -> Bool {
  plan.people[newcomer].languages.any(language => @has_room(plan, language, offered))
}

// Those below these heads for whom room can be made. Each person passes their branch's free
// languages up to their caller, since it's too slow to walk everyone's branch in a long chain.
fn Survey.who_has_room(edit self, plan: Draft, heads: [Node]) -> Set<Node> {
  var found = Set<Node>(), passed_up = List.filled(plan.people.size, Set<Size>())
  below = heads.flat_map(head => plan.people[head].callees.flat_map(callee => plan.branch(callee)))
  for node in reverse below {
    person = plan.people[node]
    var offered = replace(edit passed_up[node], Set())
    if person.has_free_call() { offered.extend(person.languages) }
    if @has_room_for(plan, node, offered) { found.add(node) }

    caller = person.caller else panic("they're below a head")
    if passed_up[caller].size < offered.size { swap(edit passed_up[caller], edit offered) }
    passed_up[caller].add_all(offered)
  }

  found
}

// Gives someone who is cut off the place of a reached contact. That contact moves to another free
// call, which may be in the newcomer's own branch. Returns false if nobody can be moved.
fn make_room(edit plan: Draft, edit survey: Survey, newcomer: Node) -> Bool {
  proved require is_fit(plan) and is_cut_off(plan, newcomer)
  claim if result { improves_on(plan, old plan) } else { identical(plan, old plan) }

  if not plan.is_understood(newcomer) { return false }
  offered = plan.free_languages_in_branch(newcomer)
  mover = find_mover(plan, edit survey, newcomer, offered) else return false
  take_place(edit plan, mover, newcomer)
  true
}

fn take_place(edit plan: Draft, mover: Node, newcomer: Node) {
  proved require is_fit(plan)
    and is_cut_off(plan, newcomer)
    and has_place_for(plan, mover, newcomer)
  claim improves_on(plan, old plan)

  caller = plan.people[mover].caller
  plan.set_caller(mover, none)
  plan.set_caller(newcomer, caller)
  if not give_free_call(edit plan, mover) { panic("the mover was chosen for having a free caller") }
  proof draft.all_stay_reached(old plan, plan)
}

// Someone who could give up their place, and move to a free call elsewhere or in an `offered`
// language.
fn find_mover(plan: Draft, edit survey: Survey, newcomer: Node, offered: Set<Size>) -> Node? {
  claim if result is some(mover) { has_place_for(plan, mover, newcomer) }

  if not survey.has_room_for(plan, newcomer, offered) { return none }
  best_mover(plan, newcomer, candidate => {
    survey.can_move[candidate]
      or plan.people[candidate].languages.any(language => offered.has(language))
  })
}

// The reached contact who should give up their place to a newcomer. It's one whose move undoes the
// fewest assignments, and then one who makes the fewest calls.
fn best_mover(plan: Draft, node: Node, can_move: fn(Node) -> Bool) -> Node? {
  claim if result is some(mover) { has_place_for(plan, mover, node) }

  newcomer = plan.people[node]
  var best: (Node, (Int, Int, Rank))? = none
  for mover, person in plan.people {
    caller = person.caller else continue
    rank = rank_of(plan, caller, newcomer) else continue
    changes = [rank.is_new, person.former_caller == caller].count(is_change => is_change)
    cost = (changes, person.callees.size, rank)
    if best is some((_, best_cost)) and best_cost <= cost { continue }
    if can_move(mover) and plan.people[caller].can_talk_to(newcomer) { best = (mover, cost) }
  }

  best.map(((mover, _)) => mover)
}

// The last resort, for a newcomer whose branch has no call to spare for the contact whose place
// they'd take. The branch drops someone, who was cut off anyway.
fn make_room_by_dropping_a_call(edit plan: Draft, edit survey: Survey, newcomer: Node) -> Bool {
  proved require is_fit(plan) and is_cut_off(plan, newcomer)
  claim if result { improves_on(plan, old plan) } else { identical(plan, old plan) }

  person = plan.people[newcomer]
  if person.has_free_call() or person.callees.is_empty() { return false }
  if not plan.is_understood(newcomer) { return false }
  mover = find_mover(plan, edit survey, newcomer, Set.of(person.languages)) else return false
  dropped = whom_to_drop(plan, newcomer, mover)
  plan.set_caller(dropped, none)
  proof draft.all_stay_reached(plan, old plan)
  take_place(edit plan, mover, newcomer)
  true
}

// It's the callee of `top` who makes the fewest calls. Room is then made for that one in turn, and
// so on down, which gives each a chance of a better place but takes a pass apiece. So in a long
// chain it's the last one down that way whose caller could call `mover` instead.
fn whom_to_drop(plan: Draft, top: Node, mover: Node) -> Node {
  proved require plan.is_consistent() and is_cut_off(plan, top)
  claim is_cut_off(plan, result)

  first = least_busy_callee(plan, top) else panic("only someone with a callee drops one")
  var last = first, caller = first, length = 1
  while least_busy_callee(plan, caller) is some(callee) {
    invariant is_cut_off(plan, last) and is_cut_off(plan, caller)

    if plan.people[caller].can_talk_to(plan.people[mover]) { last = callee }
    caller = callee
    length += 1
  }

  if length < long_chain { first } else { last }
}

fn least_busy_callee(plan: Draft, caller: Node) -> Node? {
  plan.people[caller].callees.min_by(callee => plan.people[callee].callees.size)
}

fn best_free_caller(plan: Draft, node: Node, is_acceptable: fn(Rank) -> Bool) -> Node? {
  proved require plan.is_consistent() and node < plan.people.size
  claim if result is none and every rank: Rank { is_acceptable(rank) } {
    plan.has_no_free_caller(node)
  }

  claim if result is some(caller) {
    plan.can_reach(caller, node)
      and plan.people[caller].has_free_call()
      and rank_of(plan, caller, plan.people[node]) is some(rank)
      and is_acceptable(rank)
  }

  callee = plan.people[node]
  if not plan.has_free_speaker(node) { return none }

  var best: (Node, Rank)? = none
  for candidate, caller in plan.people {
    if not caller.has_free_call() { continue }
    rank = rank_of(plan, candidate, callee) else continue
    if best is some((_, best_rank)) and best_rank <= rank { continue }
    if is_acceptable(rank) and caller.can_talk_to(callee) { best = (candidate, rank) }
  }

  best.map(((candidate, _)) => candidate)
}

// How well a caller suits someone. The fields are compared in order, and lower is better.
data Rank { is_new: Bool, distance: Int, is_outsider: Bool, calls: Int }
Rank is Ordered

// It's none for a caller who is cut off.
fn rank_of(plan: Draft, candidate: Node, callee: Person) -> Rank? {
  caller = plan.people[candidate]
  is_outsider = caller.is_outsider_to(callee)
  Rank {
    is_new: callee.former_caller != candidate,
    distance: (try caller.round) + if is_outsider { local_advantage } else { 0 },
    is_outsider,
    calls: caller.callees.size,
  }
}

// ## Terms for the claims

spec fn is_fit(plan: Draft) -> Bool {
  plan.is_consistent() and plan.keeps_limits() and plan.keeps_languages()
}

// What each step of the repair keeps true, once the unfit calls are dropped. Whoever was reached
// stays so, and nobody gets a new caller without being reached by it.
spec fn improves_on(plan: Draft, last: Draft) -> Bool {
  is_fit(plan) and plan.has_same_people(last) and every node, was in last.people {
    spec now = plan.people[node]
    now.is_reached() or (not was.is_reached() and (now.caller is none or now.caller == was.caller))
  }
}

spec fn keeps_reached(plan: Draft, last: Draft) -> Bool {
  is_fit(plan) and plan.has_same_people(last) and every node, was in last.people {
    if was.is_reached() { plan.people[node].is_reached() }
  }
}

// They're reached, and nobody in their branch was at the start.
spec fn is_spare(plan: Draft, start: Draft, node: Node) -> Bool {
  plan.people.get(node) is some(person)
    and person.is_reached()
    and any branch: List<Node> { is_spare_branch(plan, start, node, branch) }
}

spec fn can_hand_over(plan: Draft, start: Draft, from: Node, to: Node) -> Bool {
  has_place_for(plan, from, to) and is_cut_off(plan, to) and is_spare(plan, start, from)
}

spec fn is_spare_branch(plan: Draft, start: Draft, top: Node, branch: [Node]) -> Bool {
  branch.has(top) and every member in branch {
    is_cut_off(start, member)
      and member < plan.people.size
      and every callee in plan.people[member].callees { branch.has(callee) }
  }
}

// A step that gives up leaves each call, and who is reached, as it found them.
spec fn is_unchanged(plan: Draft, last: Draft) -> Bool {
  is_fit(plan) and plan.has_same_people(last) and every node, was in last.people {
    plan.people[node].caller == was.caller
      and plan.people[node].is_reached() == was.is_reached()
      and plan.people[node].callees.size == was.callees.size
  }
}

spec fn is_cut_off(plan: Draft, node: Node) -> Bool {
  node < plan.people.size and not plan.people[node].is_reached()
}

spec fn drops_only_unfit_calls(plan: Draft, last: Draft) -> Bool {
  plan.is_consistent() and plan.has_same_people(last) and every node, was in last.people {
    plan.people[node].callees.size <= was.callees.size
      and (plan.people[node].caller == was.caller
        or (plan.people[node].caller is none and not last.has_fit_call(node)))
  }
}

// `start` has lost only unfit calls, and the plan improves on it as far as free calls allow.
spec fn is_repair_of(plan: Draft, start: Draft, unmended: Draft) -> Bool {
  drops_only_unfit_calls(start, unmended) and improves_on(plan, start) and plan.uses_free_calls()
}

// Whoever was reached still is, and is either no later than they were, or within their deadline.
spec fn meets_deadlines(plan: Draft, last: Draft, deadlines: Map<Node, Int>) -> Bool {
  plan.people.size == last.people.size and every node, was in last.people {
    if was.round is some(earlier) {
      plan.people[node].round is some(round)
        and (round <= earlier or (deadlines.get(node) is some(deadline) and round <= deadline))
    }
  }
}

spec fn is_chosen(plan: Draft, node: Node) -> Bool {
  node < plan.people.size and not plan.people[node].is_warned and not plan.has_fit_call(node)
}

spec fn has_place_for(plan: Draft, mover: Node, newcomer: Node) -> Bool {
  plan.people.get(mover) is some(person)
    and person.caller is some(caller)
    and plan.can_reach(caller, newcomer)
}
