// What people may do to the tree. An edit does just what was asked, and leaves the calls that it
// breaks for the repair.

import json { Json }
import ./edit_rules
import ./rules
import ./tree {
  Language, Caller, CallLimit, Languages, Name, Phones, Center, Contact, ContactId, Details,
  District, DistrictId, Tree, Village, VillageId,
}

// Every request reads the whole tree, so each kind of record has a quota.
pub const quota = 5000

pub type Edit =
  | set_center(Center)
  | add_district(DistrictId, District)
  | merge_districts(closed: DistrictId, survivor: DistrictId)
  | add_village(VillageId, Village)
  | rename_village(VillageId, Name)
  | transfer_village(VillageId, DistrictId)
  | remove_village(VillageId)
  | merge_villages(duplicate: VillageId, survivor: VillageId)
  | add_contact(ContactId, Details)
  | update_contact(ContactId, Corrections)
  | remove_contact(ContactId)
  | replace_contact(leaver: ContactId, successor: ContactId, details: Details)
  | merge_contacts(duplicate: ContactId, survivor: ContactId)
  | assign_caller(ContactId, Caller)

// The details to change. The others are kept.
pub data Corrections {
  name: Name? = none,
  phones: Phones? = none,
  village_id: VillageId? = none,
  languages: Languages? = none,
  call_limit: CallLimit? = none,
}

pub Corrections is Json { null_is_none = false }

// What an editor may change.
pub type Reach = everywhere | district(DistrictId)

pub table Refusal      | status: u16 | message: Literal {
  unknown_district     | 404         | "There's no such district."
  unknown_village      | 404         | "There's no such village."
  unknown_contact      | 404         | "There's no such contact."
  last_contact         | 409         | "That's the village's last contact. Add another first, or replace them."
  village_has_contacts | 409         | "Only a village with no contacts can be removed."
  merge_with_itself    | 400         | "A record can't be merged into itself."
  too_much_to_merge    | 409         | "Together they have more phones or languages than a contact can."
  no_shared_language   | 409         | "The two share no language."
  no_free_call         | 409         | "That caller is at their limit."
  no_chain             | 409         | "That would leave the contact with no chain from the center."
  out_of_reach         | 403         | "A coordinator may only change their own district's contacts and villages."
  over_quota           | 409         | "The tree can't hold any more of those."
}

// A tree whose edit is refused may be half changed, so it has to be dropped.
pub fn apply(edit tree: Tree, reach: Reach, change: Edit) {
  claim if succeeds and reach is :district(own) { leaves_others_alone(old tree, tree, own) }
  claim if succeeds { rules.empties_no_village(old tree, tree) }
  claim if succeeds and change is not :merge_villages(_, _) { rules.keeps_villages(old tree, tree) }
  claim if succeeds {
    edit_rules.changes_only_what_it_names(old tree, tree, change)
  }

  claim if succeeds { edit_rules.is_carried_out(old tree, tree, change) }

  // The repair relies on these.
  claim if succeeds and rules.knows_villages(old tree) { rules.knows_villages(tree) }
  claim if succeeds and rules.knows_callers(old tree) and rules.has_no_circle(old tree) {
    rules.has_no_circle(tree)
  }

  claim if succeeds and change is :merge_villages(_, _) { rules.has_same_calls(old tree, tree) }

  // A valid edit is accepted from anyone who may ask for it, and from nobody else.
  spec may_ask = edit_rules.may_ask(old tree, reach, change)
  claim if may_ask and edit_rules.is_valid(old tree, change) { succeeds }
  claim if succeeds and rules.knows_villages(old tree) { may_ask }

  if reach is :district(own) and not is_within_reach(tree, own, change) {
    fail Refusal.out_of_reach
  }

  match change {
    :set_center(center) => tree.center = Center {
      ..center,
      languages: without_repeats(center.languages),
    }
    :add_district(id, district) => add(edit tree.districts, id, district)
    :merge_districts(closed, survivor) => merge_districts(edit tree, closed, survivor)
    :add_village(id, village) => {
      if not tree.districts.has(village.district_id) { fail Refusal.unknown_district }
      add(edit tree.villages, id, village)
    }
    :rename_village(id, name) => {
      edit village = tree.villages.get(id) else fail Refusal.unknown_village
      village.name = name
    }
    :transfer_village(id, district_id) => {
      if not tree.districts.has(district_id) { fail Refusal.unknown_district }
      edit village = tree.villages.get(id) else fail Refusal.unknown_village
      village.district_id = district_id
    }
    :remove_village(id) => {
      if tree.has_contact_in(id) { fail Refusal.village_has_contacts }
      if tree.villages.swap_remove(id) is none { fail Refusal.unknown_village }
    }
    :merge_villages(duplicate, survivor) => merge_villages(edit tree, duplicate, survivor)
    :add_contact(id, details) => add_contact(edit tree, id, Contact { details })
    :update_contact(id, corrections) => update_contact(edit tree, id, corrections)
    :remove_contact(id) => {
      village_id = (tree.contacts.get(id) else fail Refusal.unknown_contact).details.village_id

      // The repair's last ties go by the contacts' order, which a call-out keeps too.
      tree.contacts.retain((other, _) => other != id)
      check_has_contact(tree, village_id)
    }
    :replace_contact(leaver, successor, details) =>
      replace_contact(edit tree, leaver, successor, details)
    :merge_contacts(duplicate, survivor) => merge_contacts(edit tree, duplicate, survivor)
    :assign_caller(id, caller) => assign_caller(edit tree, id, caller)
  }
}

fn merge_districts(edit tree: Tree, closed: DistrictId, survivor: DistrictId) {
  if closed == survivor { fail Refusal.merge_with_itself }
  if not tree.districts.has(closed) or not tree.districts.has(survivor) {
    fail Refusal.unknown_district
  }

  tree.districts.swap_remove(closed)
  for _, edit village in tree.villages {
    if village.district_id == closed { village.district_id = survivor }
  }
}

fn merge_villages(edit tree: Tree, duplicate: VillageId, survivor: VillageId) {
  if duplicate == survivor { fail Refusal.merge_with_itself }
  if not tree.villages.has(duplicate) or not tree.villages.has(survivor) {
    fail Refusal.unknown_village
  }

  tree.villages.swap_remove(duplicate)
  for _, edit contact in tree.contacts {
    if contact.details.village_id == duplicate { contact.details.village_id = survivor }
  }
}

fn add_contact(edit tree: Tree, id: ContactId, take contact: Contact) {
  if not tree.villages.has(contact.details.village_id) { fail Refusal.unknown_village }
  contact.details.phones = without_repeats(contact.details.phones)
  contact.details.languages = without_repeats(contact.details.languages)
  add(edit tree.contacts, id, contact)
}

fn update_contact(edit tree: Tree, id: ContactId, corrections: Corrections) {
  last = copy (tree.contacts.get(id) else fail Refusal.unknown_contact).details
  village_id = corrections.village_id else last.village_id
  if not tree.villages.has(village_id) { fail Refusal.unknown_village }
  tree.contacts[id].details = Details {
    name: corrections.name else last.name,
    phones: if corrections.phones is some(given) { without_repeats(given) } else { last.phones },
    village_id,
    languages: if corrections.languages is some(given) {
      without_repeats(given)
    } else {
      last.languages
    },
    call_limit: corrections.call_limit else last.call_limit,
  }

  check_has_contact(tree, last.village_id)
}

// The successor takes the leaver's place and calls.
fn replace_contact(edit tree: Tree, id: ContactId, successor: ContactId, details: Details) {
  spec change = Edit.replace_contact(id, successor, details)
  claim if edit_rules.is_valid(old tree, change) { succeeds }
  claim if succeeds { edit_rules.is_carried_out(old tree, tree, change) }
  claim if succeeds {
    edit_rules.changes_only_what_it_names(old tree, tree, change)
  }

  claim if succeeds { rules.keeps_villages(old tree, tree) }
  claim if succeeds and rules.knows_callers(old tree) and rules.has_no_circle(old tree) {
    rules.has_no_circle(tree)
  }

  leaver = tree.contacts.swap_remove(id) else fail Refusal.unknown_contact
  add_contact(edit tree, successor, Contact { details, caller: leaver.caller })
  hand_over_calls(edit tree, id, successor)
  check_has_contact(tree, leaver.details.village_id)
  proof if rules.knows_callers(old tree) {
    rules.renaming_makes_no_circle(old tree, tree, id, successor)
  }
}

// The two records are one person, who has the phones and languages of both, and the earlier place.
// Their limits aren't added up, so the survivor's stands.
fn merge_contacts(edit tree: Tree, duplicate_id: ContactId, survivor_id: ContactId) {
  spec change = Edit.merge_contacts(duplicate_id, survivor_id)
  claim if edit_rules.is_valid(old tree, change) { succeeds }
  claim if succeeds { edit_rules.is_carried_out(old tree, tree, change) }
  claim if succeeds {
    edit_rules.changes_only_what_it_names(old tree, tree, change)
  }

  claim if succeeds { rules.keeps_villages(old tree, tree) }
  claim if succeeds and rules.knows_callers(old tree) and rules.has_no_circle(old tree) {
    rules.has_no_circle(tree)
  }

  if duplicate_id == survivor_id { fail Refusal.merge_with_itself }
  if not tree.contacts.has(survivor_id) { fail Refusal.unknown_contact }
  (rounds, cut_off) = (tree.rounds(), tree.depths_below(:nobody))
  proof rules.chains_end(tree, rounds, cut_off)
  takes_place = comes_before(rounds, cut_off, duplicate_id, survivor_id)
  duplicate = tree.contacts.swap_remove(duplicate_id) else fail Refusal.unknown_contact

  edit survivor = tree.contacts[survivor_id]
  survivor.details.phones = Phones.of(union(survivor.details.phones, duplicate.details.phones))
    else fail Refusal.too_much_to_merge
  survivor.details.languages = Languages.of(
    union(survivor.details.languages, duplicate.details.languages)
  ) else fail Refusal.too_much_to_merge
  if takes_place { survivor.caller = duplicate.caller }

  hand_over_calls(edit tree, duplicate_id, survivor_id)
  check_has_contact(tree, duplicate.details.village_id)
  proof if takes_place {
    rules.merging_makes_no_circle(
      old tree,
      tree,
      rounds,
      cut_off,
      duplicate_id,
      survivor_id,
      duplicate_id,
    )
  } else {
    rules.merging_makes_no_circle(
      old tree,
      tree,
      rounds,
      cut_off,
      duplicate_id,
      survivor_id,
      survivor_id,
    )
  }
}

fn union<T: Owned + Key + Copy>(first: [T], second: [T]) -> List<T> {
  claim edit_rules.has_each_once(result, first + second)
  claim every most: Int {
    if edit_rules.fit_together(first, second, most) { result.size <= most }
  }

  merged = without_repeats(first + second)
  prove every room: List<T> {
    if every item in first + second { room.has(item) } { merged.size <= room.size }
  } by {
    pigeonhole(merged, item => item, room)
  }

  merged
}

// Lists that were saved with repeats still have to load, so their types can't rule repeats out.
fn without_repeats<T: Key + Copy>(items: [T]) -> List<T> {
  claim edit_rules.has_each_once(result, items)
  claim result.size <= items.size and (result.size > 0 or items.size == 0)

  Set.of(items).keys()
}

// Whether the center reaches `first` sooner than `second`, or both are cut off and `first` is
// nearer the head of a branch. Everyone comes before those below them, so a merge can't make a
// circle.
fn comes_before(
  rounds: Map<ContactId, Int>,
  cut_off: Map<ContactId, Int>,
  first: ContactId,
  second: ContactId,
) -> Bool {
  depths = if rounds.has(first) or rounds.has(second) { rounds } else { cut_off }
  depths.get(first) is some(ours) and not (depths.get(second) is some(theirs) and theirs <= ours)
}

// A caller who is chosen by hand is refused if they don't fit, since the repair would undo that.
fn assign_caller(edit tree: Tree, id: ContactId, caller: Caller) {
  claim if edit_rules.is_valid(old tree, :assign_caller(id, caller)) { succeeds }
  claim if succeeds and rules.has_no_circle(old tree) { rules.has_no_circle(tree) }

  contact = tree.contacts.get(id) else fail Refusal.unknown_contact
  (languages, call_limit): ([Language], Int) = match caller {
    :nobody => fail Refusal.no_chain
    :center => (tree.center.languages, tree.center.call_limit)
    :contact(above) => {
      details = (tree.contacts.get(above) else fail Refusal.unknown_contact).details
      (details.languages, details.call_limit)
    }
  }

  if not contact.details.languages.any(language => languages.has(language)) {
    fail Refusal.no_shared_language
  }

  other_calls = tree.contacts.count((other_id, other) => other_id != id and other.caller == caller)
  if other_calls >= call_limit { fail Refusal.no_free_call }

  tree.contacts[id].caller = caller
  rounds = tree.rounds()

  // A chain that doesn't pass through this contact is as it was, so it still reaches the caller.
  prove every chain: List<ContactId> {
    if rules.leads_to(old tree, chain, caller) and not chain.has(id) { rounds.has(id) }
  } by {
    prove every at in 0..chain.size { rounds.has(chain[at]) }
  }

  if not rounds.has(id) { fail Refusal.no_chain }
  proof rules.reaching_makes_no_circle(old tree, tree, rounds)
}

fn hand_over_calls(edit tree: Tree, from: ContactId, to: ContactId) {
  claim tree.differs_only_in_callers(old tree)
  claim every at in 0..tree.contacts.size {
    spec was = (old tree).contacts.value_at(at).caller
    tree.contacts.value_at(at).caller == if was == :contact(from) { :contact(to) } else { was }
  }

  for at in 0..tree.contacts.size {
    edit contact = tree.contacts.value_at(at)
    if contact.caller == :contact(from) { contact.caller = :contact(to) }
  }
}

// Called once someone has left the village.
fn check_has_contact(tree: Tree, village_id: VillageId) {
  if not tree.has_contact_in(village_id) { fail Refusal.last_contact }
}

// Whether the coordinator of `own` may ask for this. An id that names nothing passes here, so that
// it's refused as unknown.
fn is_within_reach(tree: Tree, own: DistrictId, change: Edit) -> Bool {
  match change {
    :set_center(_) | :add_district(_, _) | :merge_districts(_, _) => false
    :add_village(_, village) => village.district_id == own
    :rename_village(id, _) | :transfer_village(id, _) | :remove_village(id) =>
      not tree.is_outside(id, own)
    :merge_villages(duplicate, survivor) =>
      not tree.is_outside(duplicate, own) and not tree.is_outside(survivor, own)
    :add_contact(_, details) => not tree.is_outside(details.village_id, own)
    :update_contact(id, corrections) => not tree.lives_outside(id, own)
      and not (corrections.village_id is some(village_id) and tree.is_outside(village_id, own))
    :merge_contacts(duplicate, survivor) =>
      not tree.lives_outside(duplicate, own) and not tree.lives_outside(survivor, own)
    :assign_caller(id, caller) => not tree.lives_outside(id, own)
      and not (caller is :contact(above) and tree.lives_outside(above, own))
    :remove_contact(id) => not tree.lives_outside(id, own)
    :replace_contact(leaver, _, details) =>
      not tree.lives_outside(leaver, own) and not tree.is_outside(details.village_id, own)
  }
}

// The center, the districts, and other districts' villages and contacts are as they were, apart
// from who calls whom.
pub spec fn leaves_others_alone(before: Tree, after: Tree, own: DistrictId) -> Bool {
  after.center == before.center
    and after.districts == before.districts
    and (every id, village in before.villages {
      village.district_id == own or after.villages.get(id) == village
    })
    and (every id, village in after.villages {
      before.villages.has(id) or village.district_id == own
    })
    and has_outsiders_of(before, after, before, own)
    and has_outsiders_of(after, before, before, own)
}

// Each contact of `from` whose village is outside `own` on the `map` is in `to` as well.
spec fn has_outsiders_of(from: Tree, to: Tree, map: Tree, own: DistrictId) -> Bool {
  every id, contact in from.contacts {
    if map.villages.get(contact.details.village_id) is some(village)
        and village.district_id != own {
      to.contacts.get(id) is some(same) and same.details == contact.details
    }
  }
}

fn add<K: Key + Plain, V: Owned>(edit records: Map<K, V>, id: K, take record: V) {
  if records.has(id) { panic("a new record's id comes from a sequence") }
  if records.size >= quota { fail Refusal.over_quota }
  records[id] = record
}
