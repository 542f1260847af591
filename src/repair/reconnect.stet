// Finds callers for those who are cut off, and cuts nobody off to do it.

import ./draft { Draft, Node }
import ./order { cut_off_by_urgency }
import ./ranking { give_free_call }
import ./room { Survey, make_room, make_room_by_dropping_a_call }
import ./terms { improves_on, is_cut_off, is_fit, is_unchanged }

// Tries the ways to reach someone, least disturbing first, and starts again whenever one works. The
// head of a branch brings the whole branch along, so a branch is only split if no head can be
// reached. Each pass reaches more people, or is the last.
pub fn reconnect<E>(edit plan: Draft, pause: fn() fails E) {
  proved require is_fit(plan)
  claim if succeeds { improves_on(plan, old plan) and plan.uses_free_calls() }

  loop {
    // Each way of reaching someone keeps the rules by itself, so their order is free to change.
    invariant improves_on(plan, old plan)

    cut_off = cut_off_by_urgency(plan)
    heads = cut_off.filter(node => plan.people[node].caller is none)
    followers = cut_off.filter(node => plan.people[node].caller is not none)

    var has_progress = false
    spec last = plan
    for at, head in heads {
      invariant improves_on(plan, old plan)
      invariant has_progress
        or (identical(plan, last) and every done in heads[..at] { plan.has_no_free_caller(done) })
      invariant every next in at..heads.size {
        heads[next] < plan.people.size
          and plan.people[heads[next]].caller is none
          and not plan.people[heads[next]].is_warned
      }

      pause()
      if give_free_call(edit plan, head) { has_progress = true }
    }

    if has_progress { continue }

    var survey = Survey(plan)
    if try_each(edit plan, edit survey, heads, :make_room, pause) { continue }
    if try_each(edit plan, edit survey, followers, :free_call, pause) { continue }
    has_room = survey.who_has_room(plan, heads)
    hopeful = followers.filter(node => has_room.has(node))
    if try_each(edit plan, edit survey, hopeful, :make_room, pause) { continue }
    if not try_each(edit plan, edit survey, cut_off, :drop_a_call, pause) { return }
  }
}

type Way = free_call | make_room | drop_a_call

// Tries one way of reaching each of these people, and stops at the first for whom it works.
fn try_each<E>(
  edit plan: Draft,
  edit survey: Survey,
  nodes: [Node],
  way: Way,
  pause: fn() fails E,
) -> Bool {
  proved require is_fit(plan) and every node in nodes { is_cut_off(plan, node) }
  claim if succeeds {
    if result { improves_on(plan, old plan) } else { is_unchanged(plan, old plan) }
  }

  claim if succeeds and way is :free_call and not result {
    every node in nodes { (old plan).has_no_free_caller(node) }
  }

  for node in nodes {
    pause()
    is_reached = match way {
      :free_call => give_free_call(edit plan, node)
      :make_room => make_room(edit plan, edit survey, node)
      :drop_a_call => make_room_by_dropping_a_call(edit plan, edit survey, node)
    }

    if is_reached { return true }
  }

  false
}
