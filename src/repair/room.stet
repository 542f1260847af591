// Makes room for someone who is cut off, when no caller who understands them has a free call.

import ./draft { Draft, Node }
import ./ranking { Rank, give_free_call, rank_of }
import ./terms { has_place_for, improves_on, is_cut_off, is_fit }

// A chain of this many calls is reconnected all at once, and not one person at a time.
const long_chain = 8

// Gives someone who is cut off the place of a reached contact. That contact moves to another free
// call, which may be in the newcomer's own branch. Returns false if nobody can be moved.
pub fn make_room(edit plan: Draft, edit survey: Survey, newcomer: Node) -> Bool {
  proved require is_fit(plan) and is_cut_off(plan, newcomer)
  claim if result { improves_on(plan, old plan) } else { identical(plan, old plan) }

  if not plan.is_understood(newcomer) { return false }
  offered = plan.free_languages_in_branch(newcomer)
  mover = find_mover(plan, edit survey, newcomer, offered) else return false
  take_place(edit plan, mover, newcomer)
  true
}

fn take_place(edit plan: Draft, mover: Node, newcomer: Node) {
  proved require is_fit(plan)
    and is_cut_off(plan, newcomer)
    and has_place_for(plan, mover, newcomer)
  claim improves_on(plan, old plan)

  caller = plan.people[mover].caller
  plan.set_caller(mover, none)
  plan.set_caller(newcomer, caller)
  if not give_free_call(edit plan, mover) { panic("the mover was chosen for having a free caller") }
  proof draft.all_stay_reached(old plan, plan)
}

// Someone who could give up their place, and move to a free call elsewhere or in an `offered`
// language.
fn find_mover(plan: Draft, edit survey: Survey, newcomer: Node, offered: Set<Size>) -> Node? {
  claim if result is some(mover) { has_place_for(plan, mover, newcomer) }

  if not survey.has_room_for(plan, newcomer, offered) { return none }
  best_mover(plan, newcomer, candidate => {
    survey.can_move[candidate]
      or plan.people[candidate].languages.any(language => offered.has(language))
  })
}

// The reached contact who should give up their place to a newcomer. It's one whose move undoes the
// fewest assignments, and then one who makes the fewest calls.
fn best_mover(plan: Draft, node: Node, can_move: fn(Node) -> Bool) -> Node? {
  claim if result is some(mover) { has_place_for(plan, mover, node) }

  newcomer = plan.people[node]
  var best: (Node, (Int, Int, Rank))? = none
  for mover, person in plan.people {
    caller = person.caller else continue
    rank = rank_of(plan, caller, newcomer) else continue
    changes = [rank.is_new, person.former_caller == caller].count(is_change => is_change)
    cost = (changes, person.callees.size, rank)
    if best is some((_, best_cost)) and best_cost <= cost { continue }
    if can_move(mover) and plan.people[caller].can_talk_to(newcomer) { best = (mover, cost) }
  }

  best.map(((mover, _)) => mover)
}

// The last resort, for a newcomer whose branch has no call to spare for the contact whose place
// they'd take. The branch drops someone, who was cut off anyway.
pub fn make_room_by_dropping_a_call(edit plan: Draft, edit survey: Survey, newcomer: Node) -> Bool {
  proved require is_fit(plan) and is_cut_off(plan, newcomer)
  claim if result { improves_on(plan, old plan) } else { identical(plan, old plan) }

  person = plan.people[newcomer]
  if person.has_free_call() or person.callees.is_empty() { return false }
  if not plan.is_understood(newcomer) { return false }
  mover = find_mover(plan, edit survey, newcomer, Set.of(person.languages)) else return false
  dropped = whom_to_drop(plan, newcomer, mover)
  plan.set_caller(dropped, none)
  proof draft.all_stay_reached(plan, old plan)
  take_place(edit plan, mover, newcomer)
  true
}

// It's the callee of `top` who makes the fewest calls. Room is then made for that one in turn, and
// so on down, which gives each a chance of a better place but takes a pass apiece. So in a long
// chain it's the last one down that way whose caller could call `mover` instead.
fn whom_to_drop(plan: Draft, top: Node, mover: Node) -> Node {
  proved require plan.is_consistent() and is_cut_off(plan, top)
  claim is_cut_off(plan, result)

  first = least_busy_callee(plan, top) else panic("only someone with a callee drops one")
  var last = first, caller = first, length = 1
  while least_busy_callee(plan, caller) is some(callee) {
    invariant is_cut_off(plan, last) and is_cut_off(plan, caller)

    if plan.people[caller].can_talk_to(plan.people[mover]) { last = callee }
    caller = callee
    length += 1
  }

  if length < long_chain { first } else { last }
}

fn least_busy_callee(plan: Draft, caller: Node) -> Node? {
  plan.people[caller].callees.min_by(callee => plan.people[callee].callees.size)
}

// ## Finding room quickly

// Where room could be made. It holds until a reached contact's calls change. Those who stay cut off
// are tried again after each success, so this lets them fail without a search of the whole tree.
pub type Survey {
  can_move: List<Bool>,

  // For each language, the reached contacts whose caller speaks it, and whether any can move.
  places: List<List<Node>>,
  has_mover: List<Bool>,

  // The languages that a language's `places` speak, for those that have been asked about.
  spoken_in_places: Map<Size, Set<Size>> = Map(),
}

pub fn Survey.new(plan: Draft) -> Survey {
  can_move = plan.who_can_move()
  var places = List.filled(plan.speakers.size, List<Node>())
  for node, person in plan.people {
    caller = person.caller else continue
    if not person.is_reached() { continue }
    for language in plan.people[caller].languages { places[language].push(node) }
  }

  has_mover = places.map(nodes => nodes.any(node => can_move[node]))
  Survey { can_move, places, has_mover }
}

// Whether a speaker of this language calls someone who could move, either to a free call elsewhere
// or to one in an `offered` language.
fn Survey.has_room(edit self, plan: Draft, language: Size, offered: Set<Size>) -> Bool {
  if @has_mover[language] { return true }
  if offered.is_empty() { return false }
  places = @places[language]
  spoken = @spoken_in_places.get_or_insert_by(language, () => {
    var languages = Set<Size>()
    for node in places { languages.extend(plan.people[node].languages) }

    languages
  })

  spoken.has_any(offered)
}

// Whether anyone could give up their place to this person, whose branch has free calls in the
// `offered` languages.
fn Survey.has_room_for(edit self, plan: Draft, newcomer: Node, offered: Set<Size>) -> Bool {
  plan.people[newcomer].languages.any(language => @has_room(plan, language, offered))
}

// Those below these heads for whom room can be made. Each person passes their branch's free
// languages up to their caller, since it's too slow to walk everyone's branch in a long chain.
pub fn Survey.who_has_room(edit self, plan: Draft, heads: [Node]) -> Set<Node> {
  var found = Set<Node>(), passed_up = List.filled(plan.people.size, Set<Size>())
  below = heads.flat_map(head => plan.people[head].callees.flat_map(callee => plan.branch(callee)))
  for node in reverse below {
    person = plan.people[node]
    var offered = replace(edit passed_up[node], Set())
    if person.has_free_call() { offered.extend(person.languages) }
    if @has_room_for(plan, node, offered) { found.add(node) }

    caller = person.caller else panic("they're below a head")
    if passed_up[caller].size < offered.size { swap(edit passed_up[caller], edit offered) }
    passed_up[caller].add_all(offered)
  }

  found
}
