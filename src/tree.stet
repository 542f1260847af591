// The telephone tree as a plain value: who the contacts are, and who calls each of them.

import json { Json }
import sql { Row }

pub type DistrictId = distinct Int
pub DistrictId is Json, Row
pub type VillageId = distinct Int
pub VillageId is Json, Row
pub type ContactId = distinct Int
pub ContactId is Json, Row

pub type Name = Text where is_name(it), "must have 1 to 100 printable characters"
pub type Phone = Text where is_phone(it), "must be 3 to 20 digits, which may follow a +"
pub type Language = Text where is_language(it), "must be a lower-case tag, such as en or pt-br"

pub const max_phones = 10
pub const max_languages = 30

pub type Phones = List<Phone> where 1 <= it.size <= max_phones
pub type Languages = List<Language> where 1 <= it.size <= max_languages
pub type CallLimit = Int where 0 <= it <= 1000

fn is_name(text: Str) -> Bool {
  not text.chars.all(c => c.is_space())
    and not text.chars.any(c => c.is_unsafe_to_print())
    and text.char_count() <= 100
}

fn is_phone(text: Str) -> Bool {
  digits = text.trim_prefix("+")
  3 <= digits.size <= 20 and digits.bytes.all(byte => byte.is_digit())
}

// Only one spelling is accepted, so that "EN" can't fail to match "en".
fn is_language(text: Str) -> Bool {
  2 <= text.size <= 35 and text.bytes.all(byte => byte is 'a'..='z' | '0'..='9' | '-')
}

// Until the center is set up, it has no languages and makes no calls.
pub data Center is Json, Row { languages: List<Language>, call_limit: CallLimit }

pub data District is Json, Row { name: Name }
pub data Village is Json, Row { name: Name, district_id: DistrictId }

// All that a coordinator says about a contact.
pub data Details is Json, Row {
  name: Name,
  phones: Phones,
  village_id: VillageId,
  languages: Languages,
  call_limit: CallLimit,
}

pub type Caller = center | contact(ContactId) | nobody
pub Caller is Json

pub data Contact { details: Details, caller: Caller = :nobody }

// A contact has one field for its caller, so it can't have two chains. While a tree is being
// edited it may break the other rules, which are in rules.stet.
pub data Tree {
  center: Center,
  districts: Map<DistrictId, District> = Map(),
  villages: Map<VillageId, Village> = Map(),
  contacts: Map<ContactId, Contact> = Map(),
}

pub fn Tree.district_of(self, contact: Contact) -> DistrictId {
  @villages[contact.details.village_id].district_id
}

pub fn Tree.has_contact_in(self, village_id: VillageId) -> Bool {
  @contacts.any((_, contact) => contact.details.village_id == village_id)
}

// Whether this is a village of some other district.
pub fn Tree.is_outside(self, village_id: VillageId, district_id: DistrictId) -> Bool {
  @villages.get(village_id) is some(village) and village.district_id != district_id
}

pub fn Tree.lives_outside(self, id: ContactId, district_id: DistrictId) -> Bool {
  @contacts.get(id) is some(contact) and @is_outside(contact.details.village_id, district_id)
}

// The round in which each contact is called. Those who are cut off are left out. In a call-out,
// some are `warned` already. Their round is 0, and a chain can begin at them as at the center.
pub fn Tree.rounds(self, warned: Set<ContactId> = Set()) -> Map<ContactId, Int> {
  claim are_depths_from(self, :center, warned, result)

  @depths_below(:center, warned)
}

// The contacts whose chain of callers begins at `top` or at someone warned, each with the length of
// that chain.
pub fn Tree.depths_below(self, top: Caller, warned: Set<ContactId> = Set()) -> Map<ContactId, Int> {
  proved require top is not :contact(_)
  claim are_depths_from(self, top, warned, result)

  callees = @callees()
  var depths = Map<ContactId, Int>()
  var pending: List<Caller> = [top]
  for id in warned {
    invariant every done in warned {
      _rest.has(done) or depths.has(done) or not @contacts.has(done)
    }

    if not @contacts.has(id) { continue }
    depths[id] = 0
    pending.push(:contact(id))
  }

  while pending.pop() is some(caller) {
    invariant follow_callers(self, top, warned, depths)
    invariant every id in warned { depths.has(id) or not @contacts.has(id) }
    invariant every waiting in pending { depth_of(waiting, top, depths) is not none }
    invariant every id, contact in @contacts {
      depths.has(id) or depth_of(contact.caller, top, depths) is none or pending.has(contact.caller)
    }

    ids = callees.get(caller) else continue
    depth = if caller is :contact(above) { depths[above] + 1 } else { 1 }
    for at, callee in ids {
      invariant follow_callers(self, top, warned, depths)
      invariant every id in warned { depths.has(id) or not @contacts.has(id) }
      invariant depth_of(caller, top, depths) is some(last) and depth == last + 1
      invariant every waiting in pending { depth_of(waiting, top, depths) is not none }
      invariant every done in ids[..at] { depths.has(done) }
      invariant every id, contact in @contacts {
        depths.has(id)
          or depth_of(contact.caller, top, depths) is none
          or pending.has(contact.caller)
          or contact.caller == caller
      }

      if warned.has(callee) { continue }
      depths[callee] = depth
      pending.push(:contact(callee))
    }
  }

  depths
}

// Only one map fits this. Following the callers of a contact who has a depth must end at `top` or
// at someone warned, and everyone who is called from there has one.
pub spec fn are_depths_from(
  tree: Tree,
  top: Caller,
  warned: Set<ContactId>,
  depths: Map<ContactId, Int>,
) -> Bool {
  follow_callers(tree, top, warned, depths) and every id, contact in tree.contacts {
    if warned.has(id) or depth_of(contact.caller, top, depths) is not none { depths.has(id) }
  }
}

// The same, while nobody is warned.
pub spec fn are_depths(tree: Tree, top: Caller, depths: Map<ContactId, Int>) -> Bool {
  are_depths_from(tree, top, Set(), depths)
}

// The warned have a depth of 0, and each other depth is one more than the caller's.
spec fn follow_callers(
  tree: Tree,
  top: Caller,
  warned: Set<ContactId>,
  depths: Map<ContactId, Int>,
) -> Bool {
  every id, depth in depths {
    tree.contacts.get(id) is some(contact)
      and if warned.has(id) {
        depth == 0
      } else {
        depth >= 1 and depth_of(contact.caller, top, depths) is some(above) and depth == above + 1
      }
  }
}

spec fn depth_of(caller: Caller, top: Caller, depths: Map<ContactId, Int>) -> Int? {
  if caller is :contact(id) { depths.get(id) } else if caller == top { 0 } else { none }
}

// Whom each caller calls. One who makes no calls is left out.
pub fn Tree.callees(self) -> Map<Caller, List<ContactId>> {
  claim every id, contact in @contacts { result.get(contact.caller) is some(ids) and ids.has(id) }
  claim every caller, ids in result {
    every id in ids {
      @contacts.get(id) is some(contact) and contact.caller == caller
    }
  }

  claim every _, ids in result { ids.size > 0 and ids.all_distinct(id => id) }

  var callees = Map<Caller, List<ContactId>>()
  for id, contact in @contacts {
    invariant every _, ids in callees {
      ids.all_distinct(done => done) and every done in ids { not _rest.has(done) }
    }

    callees.get_or_insert(contact.caller, []).push(id)
  }

  callees
}

pub spec fn Tree.differs_only_in_callers(self, other: Tree) -> Bool {
  @center == other.center
    and identical(@districts, other.districts)
    and identical(@villages, other.villages)
    and @contacts.size == other.contacts.size
    and every at in 0..@contacts.size {
      @contacts.key_at(at) == other.contacts.key_at(at)
        and @contacts.value_at(at).details == other.contacts.value_at(at).details
    }
}
