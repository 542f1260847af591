import random
import ./coverage
import ./drawn_trees { Drawn, Tongues, World, draw_coast, draw_languages, draw_strained_tree }
import ./edits { Corrections, Edit }
import ./rules
import ./samples { callers, center, details, ids, nobody, person, tree_of }
import ./tree { Caller, Center, ContactId, DistrictId }

fn mended(tree: Tree) -> List<Int> { callers(mend(tree, tree)) }

test "a branch that's cut off gets one new caller, and keeps its own calls" {
  tree = tree_of("en", 1, [person("en", 1, 99), person("en", 2, 1), person("en", 0, 2)])
  expect mended(tree) == [center, 1, 2]
}

test "a new caller shares a language and has a free call" {
  reached = [person("en", 5, center), person("en mi", 0, center), person("en mi", 1, 1)]
  expect mended(tree_of("en", 3, reached + [person("mi", 0, nobody)]))[3] == 3
  expect mended(tree_of("en", 3, reached + [person("sm", 0, nobody)]))[3] == nobody
}

test "a local caller is chosen, unless an outsider is more than two rounds sooner" {
  outsider = person("en", 5, center, village: 3)
  line = [outsider, person("en", 1, center), person("en", 1, 2), person("en", 1, 3)]
  expect mended(tree_of("en", 2, line + [person("en", 0, nobody)]))[4] == 4
  expect mended(tree_of("en", 2, line + [person("en", 1, 4), person("en", 0, nobody)]))[5] == 1
}

test "among local callers, the earliest is chosen, and then the least busy" {
  reached = [person("en", 3, center), person("en", 3, center), person("en", 3, 1)]
  expect mended(tree_of("en", 2, reached + [person("en", 0, nobody)]))[3] == 2
}

test "the last free call goes to the largest branch" {
  tree = tree_of("en", 1, [person("en", 0, nobody), person("en mi", 1, nobody), person("mi", 0, 2)])
  expect mended(tree) == [nobody, center, 2]
}

test "so does a call that only turns up once another branch is reached" {
  small = [person("en mi", 1, nobody), person("en", 0, nobody)]
  large = [person("mi", 2, nobody), person("mi", 0, 3), person("mi", 0, 3)]
  expect mended(tree_of("en", 1, small[..] + large)) == [center, nobody, 1, 3, 3]
}

test "and it goes there even if the largest branch has to be entered lower down" {
  large = [person("sm", 1, nobody), person("en sm", 2, 1), person("sm", 0, 2), person("sm", 0, 2)]
  expect mended(tree_of("en mi", 1, large[..] + [person("mi", 0, nobody)]))
    == [2, center, 1, 2, nobody]
}

// Contact 1 gets the center's call and takes on 3, before the call goes to 5.
test "someone who is cut off again returns to the branch that they were in" {
  small = [person("en", 1, nobody), person("sm", 1, nobody), person("en sm", 0, 2)]
  large = [person("to", 1, nobody), person("mi to", 2, 4), person("to", 0, 5), person("to", 0, 5)]
  expect mended(tree_of("en mi", 1, small[..] + large)) == [nobody, nobody, 2, 5, center, 4, 5]
}

test "a caller past their limit keeps the largest branch" {
  contacts = [person("en", 0, center), person("en", 1, center), person("en", 1, 2)]
  expect mended(tree_of("en", 1, contacts)) == [3, center, 2]
}

test "a branch whose head can't be reached is entered lower down" {
  contacts = [person("mi", 2, nobody), person("en mi", 1, 1), person("mi", 0, 1)]
  expect mended(tree_of("en", 1, contacts)) == [2, center, 1]
}

test "the only caller who speaks a language hands a call over, to make room" {
  reached = [person("en mi", 1, center), person("en", 1, center), person("en", 0, 1)]
  expect mended(tree_of("en", 2, reached + [person("mi", 0, nobody)])) == [center, center, 2, 1]
}

test "a newcomer takes over the call whose place they take" {
  expect mended(tree_of("en", 1, [person("en", 0, center), person("en", 1, nobody)])) == [2, center]
}

test "a newcomer with no call to spare drops one, so that more people are reached" {
  contacts = [
    person("en", 0, center),
    person("en", 2, nobody),
    person("en", 0, 2),
    person("en", 0, 2),
  ]
  expect mended(tree_of("en", 1, contacts)) == [2, center, nobody, 2]
}

test "a long chain with no call to spare loses only its last contact, by three changes" {
  size = each(4..20)
  contacts = List.filled_by(size, at => person("en", Int(at != 1 and at != size - 1), at))
  expected = List.filled_by(size, at => match at {
    1 => size - 1
    2 => 1
    else => if at == size - 1 { nobody } else { at }
  })

  expect mended(tree_of("en", 1, contacts)) == expected
}

test "nobody gives up their place if they'd be cut off" {
  contacts = [person("en", 0, center), person("mi", 5, nobody), person("mi", 0, 2)]
  expect mended(tree_of("en mi", 1, contacts)) == [center, nobody, 2]
}

test "a caller past their limit drops the call that someone else can take" {
  contacts = [
    person("en mi", 1, center),
    person("en", 1, center),
    person("en", 0, 1),
    person("mi", 0, 1),
  ]
  expect mended(tree_of("en", 2, contacts)) == [center, center, 2, 1]
}

test "people count before villages, and a branch keeps its own calls" {
  contacts = [person("en", 1, center), person("en", 0, 1), person("en", 0, center, village: 2)]
  expect mended(tree_of("en", 1, contacts)) == [center, 1, nobody]
}

test "a village that's reached anyway doesn't decide whom a caller past their limit keeps" {
  both = [person("en", 1, center), person("en", 1, center)]
  callees = [person("en", 0, 1), person("en", 0, 1, village: 2)]
  expect mended(tree_of("en", 2, both[..] + callees)) == [center, center, 1, 2]
}

// The second branch is reached by making room, so one of the two has to lose its last contact.
test "of two equal branches, the one that's kept whole is the one with another village" {
  (caller, language) = (each(1, 99), each("en", "mi"))
  first = [person("en", 1, caller), person("en", 0, 3)]
  second = [person("en mi", 1, caller), person(language, 0, 5, village: 2)]
  tree = tree_of("en", 2, [person("en", 1, center), person("en", 0, center)] + first + second)
  after = mend(tree, tree)
  expect after.rounds().size == 5 and coverage.village_rounds(after).size == 2
}

data OutOfTime {}

fn count_down(edit left: Int) {
  if left == 0 { fail OutOfTime {} }
  left -= 1
}

// Only the second try gives the call to 3, who brings 4 and their village.
test "a repair that runs out of time on its second try keeps the first" {
  first = [person("mi", 2, nobody), person("mi", 0, nobody)]
  second = [person("en", 1, nobody), person("en", 0, nobody, village: 2)]
  tree = tree_of("en mi sm", 2, first[..] + second + [person("sm", 0, center)])
  var answers = List<List<Int>?>()
  for pauses in 0..100 {
    var left = pauses
    answers.push_unique(some(callers(mend(tree, tree, () => count_down(edit left)))) catch _ {
      none
    })
  }

  expect answers
    == [none, some([center, 1, nobody, nobody, center]), some([nobody, nobody, center, 3, center])]
}

// ## Those who are warned already

fn mended_with(tree: Tree, warned: [Int]) -> List<Int> {
  callers(mend(tree, tree, were_warned: ids(warned), warned: ids(warned)))
}

test "someone warned gets no caller, and calls ahead of those who are still waiting" {
  contacts = [person("en mi", 1, center), person("en mi", 1, nobody), person("mi", 0, nobody)]
  expect mended_with(tree_of("en", 2, contacts), [2]) == [center, nobody, 2]
}

test "a warned outsider is chosen only if they're more than two rounds sooner" {
  (outsider, newcomer) = (person("mi", 1, nobody, village: 3), person("mi", 0, nobody))
  line = [outsider, person("en", 1, center), person("en mi", 1, 2)]
  expect mended_with(tree_of("en", 1, line + [newcomer]), [1])[3] == 3
  expect mended_with(tree_of("en", 1, line + [person("en mi", 1, 3), newcomer]), [1])[4] == 1
}

test "room is made by moving a call from one warned caller to another" {
  warned = [person("mi sm", 1, nobody), person("mi", 1, nobody)]
  tree = tree_of("en", 0, warned + [person("mi", 0, 1), person("sm", 0, nobody)])
  expect mended_with(tree, [1, 2]) == [nobody, nobody, 2, 1]
}

// ## Generated trees

test "a mended tree is sound, and mending it again changes nothing" (world: World) {
  tree = mend(world.tree(), world.tree())
  expect rules.is_sound(tree)
  expect mend(tree, tree) == tree
}

// Whether every call on the way from the center has a shared language and a caller within limits.
fn has_working_chain(tree: Tree, id: ContactId) -> Bool {
  contact = tree.contacts[id]
  (languages, call_limit) = match contact.caller {
    :nobody => return false
    :center => (copy tree.center.languages, tree.center.call_limit)
    :contact(above) => {
      if not tree.contacts.has(above) or not has_working_chain(tree, above) { return false }
      (copy tree.contacts[above].details.languages, tree.contacts[above].details.call_limit)
    }
  }

  languages.any(language => contact.details.languages.has(language))
    and tree.contacts.count((_, other) => other.caller == contact.caller) <= call_limit
}

test "nobody whose chain still works is cut off" (world: World) {
  tree = world.tree()
  rounds = mend(tree, tree).rounds()
  for id, _ in tree.contacts {
    if has_working_chain(tree, id) { expect rounds.has(id) }
  }
}

test "at most one working assignment is changed for each person who is reconnected" (world: World) {
  tree = world.tree()
  after = mend(tree, tree)
  moved = tree.contacts.count((id, contact) => {
    has_working_chain(tree, id) and after.contacts[id].caller != contact.caller
  })

  expect moved <= after.rounds().count((id, _) => not has_working_chain(tree, id))
}

test "with calls to spare, only those who lost their caller get a new one" (world: World) {
  var tree = world.tree()
  tree.center = Center { languages: ["en"], call_limit: 20 }
  for _, edit contact in tree.contacts {
    contact.details.languages.push("en")
    contact.details.call_limit = 20
  }

  for id, contact in mend(tree, tree).contacts {
    last = tree.contacts[id].caller
    is_still_there = last is :center or (last is :contact(above) and tree.contacts.has(above))
    expect if is_still_there { contact.caller == last } else { contact.caller is not :nobody }
  }
}

// Tries every new caller for each cut-off contact, together with every new caller for one other.
test "nobody stays cut off whom two changes could reach" (world: World) {
  tree = mend(world.tree(), world.tree())
  reached = tree.rounds()
  all_callers = [Caller.center] + tree.contacts.keys().map(id => Caller.contact(id))
  for id, _ in tree.contacts {
    if reached.has(id) { continue }
    for other, _ in tree.contacts {
      for caller in all_callers {
        for others_caller in all_callers {
          var tried = copy tree
          tried.contacts[other].caller = others_caller
          tried.contacts[id].caller = caller
          rounds = tried.rounds()
          is_better = rounds.has(id) and reached.all((kept, _) => rounds.has(kept))
          expect not (is_better and rules.is_sound(tried))
        }
      }
    }
  }
}

test "with one language, as many are reached as there are calls" (world: World) {
  contacts = world.contacts.map(((drawn, caller)) => (Drawn { ..drawn, tongues: :en }, caller))
  tree = World { ..world, tongues: :en, contacts }.tree()
  calls = world.call_limit + contacts.sum(((drawn, _)) => drawn.call_limit)
  most = if world.call_limit == 0 { 0 } else { min(calls, contacts.size) }
  expect mend(tree, tree).rounds().size == most
}

// ## Real edits
// What an edit leaves working is judged from the calls before it and the records after it, so these
// don't trust the calls that the edit itself hands over.

// Every removal, merge, transfer and choice of caller, and a spread of the other edits.
fn edits_of(tree: Tree, new_id: ContactId) -> List<Edit> {
  var all = List<Edit>()
  for tongues in Tongues.all {
    for call_limit in 0..3 {
      new = details(tongues.words, call_limit)
      all.push(:set_center(Center { languages: new.languages, call_limit }))
      all.push(:add_contact(new_id, new))
      for id, contact in tree.contacts {
        village = Int(contact.details.village_id)
        all.push(:replace_contact(id, new_id, details(tongues.words, call_limit, village)))
      }
    }
  }

  for id, _ in tree.contacts {
    all.extend([Edit.remove_contact(id), :assign_caller(id, :center)])
    for other, _ in tree.contacts {
      all.extend([Edit.merge_contacts(id, other), :assign_caller(id, :contact(other))])
    }

    for call_limit in 0..4 { all.push(:update_contact(id, Corrections { call_limit })) }
    for village_id, _ in tree.villages { all.push(:update_contact(id, Corrections { village_id })) }
    for tongues in Tongues.all {
      all.push(:update_contact(id, Corrections { languages: details(tongues.words, 0).languages }))
    }
  }

  for district_id, _ in tree.districts {
    for id, _ in tree.villages { all.push(:transfer_village(id, district_id)) }
  }

  for id, _ in tree.villages {
    for other, _ in tree.villages { all.push(:merge_villages(id, other)) }
  }

  all + [Edit.merge_districts(DistrictId(1), DistrictId(2))]
}

data Change { before: Tree, asked: Edit, after: Tree }

// It's none if the edit is refused.
fn change_of(before: Tree, asked: Edit) -> Change? {
  var edited = copy before
  edits.apply(edit edited, :everywhere, asked) catch _ { return none }
  Change { before, asked, after: mend(before, edited) }
}

// Whether both ends of the call that this contact had are still here, and share a language.
fn Change.is_call_possible(self, id: ContactId) -> Bool {
  (was, now) =
    (@before.contacts.get(id) else return false, @after.contacts.get(id) else return false)
  languages = match was.caller {
    :nobody => return false
    :center => @after.center.languages
    :contact(above) => (@after.contacts.get(above) else return false).details.languages
  }

  languages.any(language => now.details.languages.has(language))
}

// How many of a caller's possible calls are past their new limit.
fn Change.excess(self, caller: Caller) -> Int {
  calls = @before.contacts.count((id, was) => was.caller == caller and @is_call_possible(id))
  call_limit = if caller is :contact(id) {
    @after.contacts[id].details.call_limit
  } else {
    @after.center.call_limit
  }

  max(calls - call_limit, 0)
}

fn Change.chain_still_works(self, id: ContactId) -> Bool {
  if not @is_call_possible(id) { return false }
  caller = @before.contacts[id].caller
  @excess(caller) == 0 and not (caller is :contact(above) and not @chain_still_works(above))
}

// Whether the edit itself may give this contact another caller.
fn Change.may_place(self, id: ContactId) -> Bool {
  @asked is :assign_caller(placed, _) | :merge_contacts(_, placed) and placed == id
}

// The caller is in this contact's district, or is the center.
fn is_local_caller(tree: Tree, id: ContactId, caller: Caller) -> Bool {
  caller is :center
    or (caller is :contact(above)
      and tree.contacts.get(above) is some(other)
      and tree.district_of(other) == tree.district_of(tree.contacts[id]))
}

// Whether the edit put a border between this contact and their caller, and they now have a local
// one.
fn Change.was_brought_home(self, id: ContactId) -> Bool {
  last = @before.contacts[id].caller
  is_local_caller(@before, id, last)
    and not is_local_caller(@after, id, last)
    and is_local_caller(@after, id, @after.contacts[id].caller)
}

// Those whose chain still worked, and who have a new caller that the edit doesn't explain.
fn Change.disturbed(self) -> List<ContactId> {
  @after.contacts.keys().filter(id => {
    @chain_still_works(id)
      and @after.contacts[id].caller != @before.contacts[id].caller
      and not @may_place(id)
      and not @was_brought_home(id)
  })
}

fn Change.expect_a_fair_repair(self) {
  expect rules.is_sound(@after)
  rounds = @after.rounds()
  expect @before.contacts.keys().filter(id => @chain_still_works(id) and not rounds.has(id)) == []
  expect @disturbed().size <= rounds.count((id, _) => not @chain_still_works(id))
}

test "no edit cuts off a working chain, or disturbs more than it reconnects" (world: World) {
  before = mend(world.tree(), world.tree())
  for asked in edits_of(before, ContactId(100)) {
    if change_of(before, asked) is some(change) { change.expect_a_fair_repair() }
  }
}

// The center can take over any call here, so nobody has to make room.
test "with calls to spare, an edit changes only as many calls as it breaks" (world: World) {
  var before = mend(world.tree(), world.tree())
  before.center = Center { languages: ["en", "mi", "sm"], call_limit: 20 }
  before = mend(before, before)
  for asked in edits_of(before, ContactId(100)) {
    if asked is :set_center(_) { continue }
    change = change_of(before, asked) else continue
    kept = before.contacts.keys().filter(id => change.after.contacts.has(id))
    moved = kept.filter(id => {
      change.is_call_possible(id)
        and change.after.contacts[id].caller != before.contacts[id].caller
        and not change.may_place(id)
        and not change.was_brought_home(id)
    })

    expect change.after.rounds().size == change.after.contacts.size
    expect moved.size == kept.sum(id => change.excess(:contact(id)))
  }
}

test "merging villages cuts nobody off, and changes just the calls that a transfer would" (
  world: World,
) {
  before = mend(world.tree(), world.tree())
  for duplicate, left in before.villages {
    for survivor, kept in before.villages {
      if duplicate == survivor { continue }
      merge = change_of(before, :merge_villages(duplicate, survivor)) else panic("it's valid")
      transfer =
        change_of(before, :transfer_village(duplicate, kept.district_id)) else panic("it's valid")
      expect callers(merge.after) == callers(transfer.after)
      if left.district_id == kept.district_id { expect callers(merge.after) == callers(before) }

      rounds = merge.after.rounds()
      expect before.rounds().all((id, _) => rounds.has(id))
    }
  }
}

// Drawn worlds are small and shallow. These trees grow to dozens of contacts, and deepen with age.
test "the same holds through a long history of edits" (seed: u8) {
  var rng = random.new(u64(seed)), tree = tree_of("en mi", 2, [])
  for at in 1..=80 {
    village_id = tree.villages.key_at(rng.below(tree.villages.size))
    new = details(draw_languages(edit rng), rng.below(4), Int(village_id))
    asked = if rng.chance(0.5) {
      Edit.add_contact(ContactId(at), new)
    } else {
      rng.choice(edits_of(tree, ContactId(at))) else panic("the center can always be set")
    }

    change = change_of(tree, asked) else continue
    change.expect_a_fair_repair()
    tree = change.after
  }
}

// ## Borders

// Every edit that can put a border between two people, and does nothing else.
fn border_edits_of(tree: Tree) -> List<Edit> {
  edits_of(tree, ContactId(100)).filter(asked => match asked {
    :transfer_village(_, _) | :merge_villages(_, _) => true
    :update_contact(_, corrections) => corrections.village_id is not none
    else => false
  })
}

fn greatest_delay(before: Tree, after: Tree) -> Int {
  rounds = after.rounds()
  before.rounds().map((id, was) => rounds[id] - was).max() else 0
}

// A call that a border has split stays only if no local caller could take it in time.
fn Change.expect_no_timely_local_caller(self) {
  rounds = @after.rounds()
  for id, round in rounds {
    last = @before.contacts[id].caller
    if @after.contacts[id].caller != last { continue }
    if not is_local_caller(@before, id, last)
        or last is :center
        or is_local_caller(@after, id, last) {
      continue
    }

    for caller in [Caller.center] + rounds.keys().map(other => Caller.contact(other)) {
      if not is_local_caller(@after, id, caller) { continue }
      var tried = copy @after
      tried.contacts[id].caller = caller
      expect not (rules.is_sound(tried)
        and tried.rounds()[id] <= round + 2
        and greatest_delay(@before, tried) <= 2)
    }
  }
}

test "a new border delays nobody by more than two rounds, and local callers are found" (seed: u8) {
  var rng = random.new(u64(seed))
  before = draw_coast(edit rng)
  for asked in border_edits_of(before) {
    change = change_of(before, asked) else continue

    // A call that's freed may close a gap, and making room for that has no limit on rounds.
    if change.after.rounds().size > before.rounds().size { continue }
    expect greatest_delay(before, change.after) <= 2
    change.expect_no_timely_local_caller()
  }
}

// ## Scarce calls

test "a merge cuts nobody off if the survivor can call those who were reached" (seed: u8) {
  var rng = random.new(u64(seed))
  for _ in 0..20 {
    before = draw_strained_tree(edit rng)
    reached = before.rounds()
    for duplicate, _ in before.contacts {
      for survivor, kept in before.contacts {
        pair = [duplicate, survivor]
        needed = reached.count((id, _) => {
          not pair.has(id) and before.contacts[id].caller is :contact(above) and pair.has(above)
        })

        if needed > kept.details.call_limit { continue }
        change = change_of(before, :merge_contacts(duplicate, survivor)) else continue
        rounds = change.after.rounds()
        expect reached.keys().filter(id => id != duplicate and not rounds.has(id)) == []
      }
    }
  }
}

// This contact, and everyone whose chain passes through them.
fn branch_of(tree: Tree, top: ContactId) -> List<ContactId> {
  [top] + tree.contacts.keys()
    .filter(id => tree.contacts[id].caller == :contact(top))
    .flat_map(id => branch_of(tree, id))
}

// What a tree is worth to those who rely on it, with what matters most first.
fn Change.worth(self, tree: Tree) -> (Int, Int, Int) {
  (rounds, former_rounds) = (tree.rounds(), @before.rounds())
  (rounds.size, rounds.count((id, _) => former_rounds.has(id)), coverage.village_rounds(tree).size)
}

// No call that the repair gave would be worth more if it went to someone on the gap list. A branch
// that holds a chain which still worked has to keep its call.
fn Change.expect_no_better_use_of_a_call(self) {
  rounds = @after.rounds()
  for served, _ in rounds {
    (caller, branch) = (@after.contacts[served].caller, branch_of(@after, served))
    if caller == @before.contacts[served].caller { continue }
    if branch.any(id => @chain_still_works(id)) { continue }
    for rival, _ in @after.contacts {
      if rounds.has(rival) { continue }
      var tried = copy @after
      tried.contacts[served].caller = :nobody
      tried.contacts[rival].caller = caller
      expect not (rules.is_sound(tried) and @worth(tried) > @worth(@after))
    }
  }
}

test "after a removal, no new call goes to a branch that matters less than another" (seed: u8) {
  var rng = random.new(u64(seed))
  for at in 0..80 {
    before = draw_strained_tree(edit rng, has_villages: at >= 40)
    for leaver, _ in before.contacts {
      change = change_of(before, :remove_contact(leaver)) else continue
      change.expect_a_fair_repair()
      change.expect_no_better_use_of_a_call()

      // A branch that stays cut off keeps its own calls.
      rounds = change.after.rounds()
      for id, contact in change.after.contacts {
        last = before.contacts[id].caller
        if rounds.has(id) or contact.caller == last { continue }
        expect contact.caller is :nobody
        expect not (last is :contact(above) and above != leaver and not rounds.has(above))
      }
    }
  }
}

// Nobody was dropped who would be worth more in the place of another of that caller's callees.
fn Change.expect_no_better_callee_to_keep(self, caller: Caller) {
  rounds = @after.rounds()
  callees = @before.contacts.keys().filter(id => @before.contacts[id].caller == caller)
  for kept in callees.filter(id => rounds.has(id)) {
    if branch_of(@after, kept).any(id => @chain_still_works(id)) { continue }
    for dropped in callees.filter(id => not rounds.has(id)) {
      var tried = copy @after
      tried.contacts[kept].caller = :nobody
      tried.contacts[dropped].caller = @after.contacts[kept].caller
      expect not (rules.is_sound(tried)
        and tried.rounds().size == rounds.size
        and @worth(tried) > @worth(@after))
    }
  }
}

test "when a limit changes, no village is left out that a tie could have reached" (seed: u8) {
  var rng = random.new(u64(seed))
  for _ in 0..20 {
    before = draw_strained_tree(edit rng, has_villages: true)
    for call_limit in 1..=3 {
      for id, contact in before.contacts {
        asked = Edit.update_contact(id, Corrections { call_limit })
        change = change_of(before, asked) else panic("it's valid")
        if call_limit < contact.details.call_limit {
          change.expect_no_better_callee_to_keep(:contact(id))
        } else {
          change.expect_no_better_use_of_a_call()
        }
      }

      change = change_of(before, :set_center(Center { ..before.center, call_limit }))
        else panic("it's valid")
      change.expect_no_better_callee_to_keep(:center)
    }
  }
}
