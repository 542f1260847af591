// What people may do to the tree. An edit does just what was asked, and leaves the calls that it
// breaks for the repair.

import ./tree {
  Center, Contact, ContactId, Details, District, DistrictId, Tree, Village, VillageId,
}

// Every request reads the whole tree, so each kind of record has a quota.
pub const quota = 5000

pub type Edit =
  | set_center(Center)
  | add_district(DistrictId, District)
  | add_village(VillageId, Village)
  | add_contact(ContactId, Details)

// What an editor may change.
pub type Reach = everywhere | district(DistrictId)

pub table Refusal  | status: u16 | message: Literal {
  unknown_district | 404         | "There's no such district."
  unknown_village  | 404         | "There's no such village."
  out_of_reach     | 403         | "A coordinator may only change their own district's contacts and villages."
  over_quota       | 409         | "The tree can't hold any more of those."
}

// A tree whose edit is refused may be half changed, so it has to be dropped.
pub fn apply(edit tree: Tree, reach: Reach, change: Edit) {
  claim if succeeds and reach is :district(own) { leaves_others_alone(old tree, tree, own) }

  if reach is :district(own) and not is_local(tree, own, change) { fail Refusal.out_of_reach }
  match change {
    :set_center(center) => tree.center = center
    :add_district(id, district) => add(edit tree.districts, id, district)
    :add_village(id, village) => {
      if not tree.districts.has(village.district_id) { fail Refusal.unknown_district }
      add(edit tree.villages, id, village)
    }
    :add_contact(id, details) => {
      if not tree.villages.has(details.village_id) { fail Refusal.unknown_village }
      add(edit tree.contacts, id, Contact { details })
    }
  }
}

// Whether the coordinator of `own` may ask for this. An id that names nothing passes here, so that
// it's refused as unknown.
fn is_local(tree: Tree, own: DistrictId, change: Edit) -> Bool {
  match change {
    :set_center(_) | :add_district(_, _) => false
    :add_village(_, village) => village.district_id == own
    :add_contact(_, details) => not tree.is_outside(details.village_id, own)
  }
}

// The center, the districts, and other districts' villages and contacts are as they were, apart
// from who calls whom.
pub spec fn leaves_others_alone(before: Tree, after: Tree, own: DistrictId) -> Bool {
  after.center == before.center
    and after.districts == before.districts
    and (every id, village in before.villages {
      village.district_id == own or after.villages.get(id) == village
    })
    and has_outsiders_of(before, after, before, own)
    and has_outsiders_of(after, before, before, own)
}

// Each contact of `from` whose village is outside `own` on the `map` is in `to` as well.
spec fn has_outsiders_of(from: Tree, to: Tree, map: Tree, own: DistrictId) -> Bool {
  every id, contact in from.contacts {
    if map.villages.get(contact.details.village_id) is some(village)
        and village.district_id != own {
      to.contacts.get(id) is some(same) and same.details == contact.details
    }
  }
}

fn add<K: Key + Plain, V: Owned>(edit records: Map<K, V>, id: K, take record: V) {
  if records.has(id) { panic("a new record's id comes from a sequence") }
  if records.size >= quota { fail Refusal.over_quota }
  records[id] = record
}
