// When an edit has to be accepted, what it has to do, and what it has to leave alone. edits.stet is
// proved against these, so they share no code with it.

import ./edits { Corrections, Edit, Reach }
import ./rules
import ./tree { Caller, Contact, ContactId, Details, DistrictId, Tree, Village, VillageId }

// ## Who may ask for an edit

pub spec fn may_ask(tree: Tree, reach: Reach, change: Edit) -> Bool {
  :district(own) = reach else return true
  match change {
    :set_center(_) | :add_district(_, _) | :merge_districts(_, _) => false
    :add_village(_, village) => village.district_id == own
    :rename_village(id, _) | :transfer_village(id, _) | :remove_village(id) =>
      is_own_village(tree, own, id)
    :merge_villages(duplicate, survivor) =>
      is_own_village(tree, own, duplicate) and is_own_village(tree, own, survivor)
    :add_contact(_, details) => is_own_village(tree, own, details.village_id)
    :update_contact(id, corrections) => is_own_contact(tree, own, id)
      and if corrections.village_id is some(village_id) { is_own_village(tree, own, village_id) }
    :remove_contact(id) => is_own_contact(tree, own, id)
    :replace_contact(leaver, _, details) =>
      is_own_contact(tree, own, leaver) and is_own_village(tree, own, details.village_id)
    :merge_contacts(duplicate, survivor) =>
      is_own_contact(tree, own, duplicate) and is_own_contact(tree, own, survivor)
    :assign_caller(id, caller) => is_own_contact(tree, own, id)
      and if caller is :contact(above) { is_own_contact(tree, own, above) }
  }
}

spec fn is_own_village(tree: Tree, own: DistrictId, id: VillageId) -> Bool {
  tree.villages.get(id) is some(village) and village.district_id == own
}

spec fn is_own_contact(tree: Tree, own: DistrictId, id: ContactId) -> Bool {
  tree.contacts.get(id) is some(contact) and is_own_village(tree, own, contact.details.village_id)
}

// ## Which edits are valid
// A valid merge of contacts can still be refused after its repair, in changes.stet.
// The limits are README.md's, written out so that a slip in the code's constants is caught.

pub spec fn is_valid(tree: Tree, change: Edit) -> Bool {
  match change {
    :set_center(_) => true
    :add_district(_, _) => tree.districts.size < 5000
    :merge_districts(closed, survivor) =>
      closed != survivor and tree.districts.has(closed) and tree.districts.has(survivor)
    :add_village(_, village) =>
      tree.districts.has(village.district_id) and tree.villages.size < 5000
    :rename_village(id, _) => tree.villages.has(id)
    :transfer_village(id, district_id) => tree.villages.has(id) and tree.districts.has(district_id)
    :remove_village(id) => tree.villages.has(id)
      and every _, contact in tree.contacts { contact.details.village_id != id }
    :merge_villages(duplicate, survivor) =>
      duplicate != survivor and tree.villages.has(duplicate) and tree.villages.has(survivor)
    :add_contact(_, details) => tree.villages.has(details.village_id) and tree.contacts.size < 5000
    :update_contact(id, corrections) => tree.contacts.get(id) is some(contact)
      and may_hand_over(tree, id, corrections.village_id else contact.details.village_id)
    :remove_contact(id) => has_neighbor(tree, id)
    :replace_contact(leaver, _, details) =>
      may_hand_over(tree, leaver, details.village_id) and tree.contacts.size <= 5000
    :merge_contacts(duplicate_id, survivor_id) => duplicate_id != survivor_id
      and has_neighbor(tree, duplicate_id)
      and tree.contacts.get(duplicate_id) is some(duplicate)
      and tree.contacts.get(survivor_id) is some(survivor)
      and fit_together(survivor.details.phones, duplicate.details.phones, 10)
      and fit_together(survivor.details.languages, duplicate.details.languages, 30)
    :assign_caller(id, caller) => can_take_call(tree, caller, id)
      and any chain: List<ContactId> { rules.leads_to(tree, chain, caller) and not chain.has(id) }
  }
}

// Their village has another contact.
spec fn has_neighbor(tree: Tree, id: ContactId) -> Bool {
  tree.contacts.get(id) is some(contact) and any other_id, other in tree.contacts {
    other_id != id and other.details.village_id == contact.details.village_id
  }
}

// Their village still has a contact if they give way to a record in this one.
spec fn may_hand_over(tree: Tree, id: ContactId, village_id: VillageId) -> Bool {
  tree.villages.has(village_id)
    and tree.contacts.get(id) is some(contact)
    and (village_id == contact.details.village_id or has_neighbor(tree, id))
}

// The two lists have no more than this many different items between them.
pub spec fn fit_together<T: Owned + Equal + Copy>(first: [T], second: [T], most: Int) -> Bool {
  any room: List<T> {
    room.size <= most and every item in first + second { room.has(item) }
  }
}

// The two share a language, and the caller's other calls leave room for this one.
spec fn can_take_call(tree: Tree, caller: Caller, id: ContactId) -> Bool {
  contact = tree.contacts.get(id) else return false
  other_calls =
    tree.contacts.entry_list().count(other => other.key != id and other.value.caller == caller)
  match caller {
    :nobody => false
    :center => other_calls < tree.center.call_limit
      and any language in contact.details.languages { tree.center.languages.has(language) }
    :contact(above) => tree.contacts.get(above) is some(chosen)
      and other_calls < chosen.details.call_limit
      and any language in contact.details.languages { chosen.details.languages.has(language) }
  }
}

// ## What an edit leaves alone

// No record is added, changed or removed unless the edit names it. The one exception is that a
// successor or a survivor takes over the calls of the contact who goes.
pub spec fn changes_only_what_it_names(before: Tree, after: Tree, change: Edit) -> Bool {
  (change is :set_center(_) or after.center == before.center)
    and (every id: DistrictId {
      names_district(change, id) or after.districts.get(id) == before.districts.get(id)
    })
    and (every id: VillageId {
      names_village(before, change, id) or after.villages.get(id) == before.villages.get(id)
    })
    and every id: ContactId {
      names_contact(before, change, id) or is_carried_over(before, after, change, id)
    }
}

spec fn names_district(change: Edit, id: DistrictId) -> Bool {
  change is :add_district(named, _) | :merge_districts(named, _) and named == id
}

// Closing a district names all of its villages.
spec fn names_village(tree: Tree, change: Edit, id: VillageId) -> Bool {
  match change {
    :add_village(named, _)
      | :rename_village(named, _)
      | :transfer_village(named, _)
      | :remove_village(named)
      | :merge_villages(named, _) => named == id
    :merge_districts(closed, _) =>
      tree.villages.get(id) is some(village) and village.district_id == closed
    else => false
  }
}

// Merging a village away names all of its contacts.
spec fn names_contact(tree: Tree, change: Edit, id: ContactId) -> Bool {
  match change {
    :add_contact(named, _)
      | :update_contact(named, _)
      | :remove_contact(named)
      | :assign_caller(named, _) => named == id
    :replace_contact(first, second, _) | :merge_contacts(first, second) =>
      first == id or second == id
    :merge_villages(duplicate, _) =>
      tree.contacts.get(id) is some(contact) and contact.details.village_id == duplicate
    else => false
  }
}

spec fn is_carried_over(before: Tree, after: Tree, change: Edit, id: ContactId) -> Bool {
  was = before.contacts.get(id) else return not after.contacts.has(id)
  after.contacts.get(id) is some(now)
    and now.details == was.details
    and now.caller == heir_of(was.caller, change)
}

// Who makes this caller's calls after the edit.
spec fn heir_of(caller: Caller, change: Edit) -> Caller {
  if change is :replace_contact(gone, heir, _) | :merge_contacts(gone, heir)
      and caller == :contact(gone) {
    :contact(heir)
  } else {
    caller
  }
}

// ## What an edit does

pub spec fn is_carried_out(before: Tree, after: Tree, change: Edit) -> Bool {
  match change {
    :set_center(center) => after.center.call_limit == center.call_limit
      and has_each_once(after.center.languages, center.languages)
    :add_district(id, district) =>
      not before.districts.has(id) and after.districts.get(id) == district
    :merge_districts(closed, survivor) => not after.districts.has(closed)
      and after.districts.has(survivor)
      and every id, was in before.villages {
        was.district_id != closed
          or after.villages.get(id) == Village { ..was, district_id: survivor }
      }
    :add_village(id, village) => not before.villages.has(id) and after.villages.get(id) == village
    :rename_village(id, name) => before.villages.get(id) is some(was)
      and after.villages.get(id) == Village { ..was, name }
    :transfer_village(id, district_id) => before.villages.get(id) is some(was)
      and after.villages.get(id) == Village { ..was, district_id }
    :remove_village(id) => not after.villages.has(id)
    :merge_villages(duplicate, survivor) => not after.villages.has(duplicate)
      and after.villages.has(survivor)
      and every id, was in before.contacts {
        was.details.village_id != duplicate
          or after.contacts.get(id)
            == Contact { ..was, details: Details { ..was.details, village_id: survivor } }
      }
    :add_contact(id, details) => not before.contacts.has(id)
      and after.contacts.get(id) is some(now)
      and now.caller is :nobody
      and is_entered(details, now.details)
    :update_contact(id, corrections) => before.contacts.get(id) is some(was)
      and after.contacts.get(id) is some(now)
      and now.caller == was.caller
      and is_corrected(was.details, now.details, corrections)
    :remove_contact(id) => not after.contacts.has(id)
    :replace_contact(leaver, successor, details) => before.contacts.get(leaver) is some(was)
      and (successor == leaver
        or not (before.contacts.has(successor) or after.contacts.has(leaver)))
      and after.contacts.get(successor) is some(now)
      and now.caller == heir_of(was.caller, change)
      and is_entered(details, now.details)
    :merge_contacts(duplicate_id, survivor_id) => not after.contacts.has(duplicate_id)
      and before.contacts.get(duplicate_id) is some(duplicate)
      and before.contacts.get(survivor_id) is some(was)
      and after.contacts.get(survivor_id) is some(now)
      and is_merged(duplicate.details, was.details, now.details)
      and (now.caller == heir_of(was.caller, change)
        or now.caller == heir_of(duplicate.caller, change))
    :assign_caller(id, caller) => before.contacts.get(id) is some(was)
      and after.contacts.get(id) == Contact { ..was, caller }
  }
}

spec fn is_entered(given: Details, now: Details) -> Bool {
  now.name == given.name
    and has_each_once(now.phones, given.phones)
    and now.village_id == given.village_id
    and has_each_once(now.languages, given.languages)
    and now.call_limit == given.call_limit
}

spec fn is_corrected(was: Details, now: Details, corrections: Corrections) -> Bool {
  now.name == (corrections.name else was.name)
    and (if corrections.phones is some(given) {
      has_each_once(now.phones, given)
    } else {
      now.phones == was.phones
    })
    and now.village_id == (corrections.village_id else was.village_id)
    and (if corrections.languages is some(given) {
      has_each_once(now.languages, given)
    } else {
      now.languages == was.languages
    })
    and now.call_limit == (corrections.call_limit else was.call_limit)
}

// The survivor keeps their name, village and limit. No phone or language is lost, or made up.
spec fn is_merged(duplicate: Details, was: Details, now: Details) -> Bool {
  now.name == was.name
    and now.village_id == was.village_id
    and now.call_limit == was.call_limit
    and has_each_once(now.phones, was.phones + duplicate.phones)
    and has_each_once(now.languages, was.languages + duplicate.languages)
}

// Just the items that were given, once each, in the order of their first places.
pub spec fn has_each_once<T: Exact + Equal>(kept: [T], given: [T]) -> Bool {
  (every item in given { kept.has(item) })
    and (every item in kept { given.has(item) })
    and every later in 0..kept.size {
      every earlier in 0..later {
        first_place(given, kept[earlier]) < first_place(given, kept[later])
      }
    }
}

spec fn first_place<T: Exact + Equal>(items: [T], item: T) -> Int {
  items.find(item) else items.size
}
