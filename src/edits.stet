// What people may do to the tree. An edit does just what was asked, and leaves the calls that it
// breaks for the repair.

import ./tree {
  Center, Contact, ContactId, Details, District, DistrictId, Tree, Village, VillageId,
}

// Every request reads the whole tree, so each kind of record has a quota.
pub const quota = 5000

pub type Edit =
  | set_center(Center)
  | add_district(DistrictId, District)
  | add_village(VillageId, Village)
  | add_contact(ContactId, Details)

pub table Refusal  | status: u16 | message: Literal {
  unknown_district | 404         | "There's no such district."
  unknown_village  | 404         | "There's no such village."
  over_quota       | 409         | "The tree can't hold any more of those."
}

// A tree whose edit is refused may be half changed, so it has to be dropped.
pub fn apply(edit tree: Tree, change: Edit) {
  match change {
    :set_center(center) => tree.center = center
    :add_district(id, district) => add(edit tree.districts, id, district)
    :add_village(id, village) => {
      if not tree.districts.has(village.district_id) { fail Refusal.unknown_district }
      add(edit tree.villages, id, village)
    }
    :add_contact(id, details) => {
      if not tree.villages.has(details.village_id) { fail Refusal.unknown_village }
      add(edit tree.contacts, id, Contact { details })
    }
  }
}

fn add<K: Key + Plain, V: Owned>(edit records: Map<K, V>, id: K, take record: V) {
  if records.has(id) { panic("a new record's id comes from a sequence") }
  if records.size >= quota { fail Refusal.over_quota }
  records[id] = record
}
