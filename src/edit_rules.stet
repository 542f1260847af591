// What each edit has to do, and what it has to leave alone. edits.stet is proved against these, so
// they share no code with it.

import ./edits { Corrections, Edit }
import ./tree { Caller, Contact, ContactId, Details, DistrictId, Tree, Village, VillageId }

// ## What an edit leaves alone

// No record is added, changed or removed unless the edit names it. The one exception is that a
// successor or a survivor takes over the calls of the contact who goes.
pub spec fn changes_only_what_it_names(before: Tree, after: Tree, change: Edit) -> Bool {
  (change is :set_center(_) or after.center == before.center)
    and (every id: DistrictId {
      names_district(change, id) or after.districts.get(id) == before.districts.get(id)
    })
    and (every id: VillageId {
      names_village(before, change, id) or after.villages.get(id) == before.villages.get(id)
    })
    and every id: ContactId {
      names_contact(change, id) or is_carried_over(before, after, change, id)
    }
}

spec fn names_district(change: Edit, id: DistrictId) -> Bool {
  change is :add_district(named, _) | :merge_districts(named, _) and named == id
}

// Closing a district names all of its villages.
spec fn names_village(tree: Tree, change: Edit, id: VillageId) -> Bool {
  match change {
    :add_village(named, _)
      | :rename_village(named, _)
      | :transfer_village(named, _)
      | :remove_village(named) => named == id
    :merge_districts(closed, _) =>
      tree.villages.get(id) is some(village) and village.district_id == closed
    else => false
  }
}

spec fn names_contact(change: Edit, id: ContactId) -> Bool {
  match change {
    :add_contact(named, _)
      | :update_contact(named, _)
      | :remove_contact(named)
      | :assign_caller(named, _) => named == id
    :replace_contact(first, second, _) | :merge_contacts(first, second) =>
      first == id or second == id
    else => false
  }
}

spec fn is_carried_over(before: Tree, after: Tree, change: Edit, id: ContactId) -> Bool {
  was = before.contacts.get(id) else return not after.contacts.has(id)
  after.contacts.get(id) is some(now)
    and now.details == was.details
    and now.caller == heir_of(was.caller, change)
}

// Who makes this caller's calls after the edit.
spec fn heir_of(caller: Caller, change: Edit) -> Caller {
  if change is :replace_contact(gone, heir, _) | :merge_contacts(gone, heir)
      and caller == :contact(gone) {
    :contact(heir)
  } else {
    caller
  }
}

// ## What an edit does

pub spec fn is_carried_out(before: Tree, after: Tree, change: Edit) -> Bool {
  match change {
    :set_center(center) => after.center == center
    :add_district(id, district) =>
      not before.districts.has(id) and after.districts.get(id) == district
    :merge_districts(closed, survivor) => not after.districts.has(closed)
      and after.districts.has(survivor)
      and every id, was in before.villages {
        was.district_id != closed
          or after.villages.get(id) == Village { ..was, district_id: survivor }
      }
    :add_village(id, village) => not before.villages.has(id) and after.villages.get(id) == village
    :rename_village(id, name) => before.villages.get(id) is some(was)
      and after.villages.get(id) == Village { ..was, name }
    :transfer_village(id, district_id) => before.villages.get(id) is some(was)
      and after.villages.get(id) == Village { ..was, district_id }
    :remove_village(id) => not after.villages.has(id)
    :add_contact(id, details) => not before.contacts.has(id)
      and after.contacts.get(id) == Contact { details, caller: :nobody }
    :update_contact(id, corrections) => before.contacts.get(id) is some(was)
      and after.contacts.get(id) is some(now)
      and now.caller == was.caller
      and is_corrected(was.details, now.details, corrections)
    :remove_contact(id) => not after.contacts.has(id)
    :replace_contact(leaver, successor, details) => before.contacts.get(leaver) is some(was)
      and (successor == leaver
        or not (before.contacts.has(successor) or after.contacts.has(leaver)))
      and after.contacts.get(successor) == Contact { details, caller: heir_of(was.caller, change) }
    :merge_contacts(duplicate_id, survivor_id) => not after.contacts.has(duplicate_id)
      and before.contacts.get(duplicate_id) is some(duplicate)
      and before.contacts.get(survivor_id) is some(was)
      and after.contacts.get(survivor_id) is some(now)
      and is_merged(duplicate.details, was.details, now.details)
      and (now.caller == heir_of(was.caller, change)
        or now.caller == heir_of(duplicate.caller, change))
    :assign_caller(id, caller) => before.contacts.get(id) is some(was)
      and after.contacts.get(id) == Contact { ..was, caller }
  }
}

spec fn is_corrected(was: Details, now: Details, corrections: Corrections) -> Bool {
  now.name == (corrections.name else was.name)
    and now.phones == (corrections.phones else was.phones)
    and now.village_id == (corrections.village_id else was.village_id)
    and now.languages == (corrections.languages else was.languages)
    and now.call_limit == (corrections.call_limit else was.call_limit)
}

// The survivor keeps their name, village and limit. No phone or language is lost, or made up.
spec fn is_merged(duplicate: Details, was: Details, now: Details) -> Bool {
  now.name == was.name
    and now.village_id == was.village_id
    and now.call_limit == was.call_limit
    and has_just_both(now.phones, was.phones, duplicate.phones)
    and has_just_both(now.languages, was.languages, duplicate.languages)
}

spec fn has_just_both<T: Exact + Equal>(merged: [T], first: [T], second: [T]) -> Bool {
  (every item in first { merged.has(item) })
    and (every item in second { merged.has(item) })
    and every item in merged { first.has(item) or second.has(item) }
}
