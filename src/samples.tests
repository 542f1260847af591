// Short ways to write trees in tests.

import ./tree { CallLimit, Caller, Center, Contact, ContactId, Details, DistrictId, Tree }
import ./tree { District, Village, VillageId }

// Languages are separated by spaces.
pub fn details(languages: Str, call_limit: CallLimit, village: Int = 1) -> Details {
  Details {
    name: "Someone",
    phones: ["555"],
    village_id: VillageId(village),
    languages: languages.words().map(word => copy word),
    call_limit,
  }
}

// A caller is written as a number: 0 for the center, a contact's id, or -1 for nobody.
pub const center = 0
pub const nobody = -1

pub fn caller(number: Int) -> Caller {
  if number == center {
    :center
  } else if number == nobody {
    :nobody
  } else {
    :contact(ContactId(number))
  }
}

pub fn person(languages: Str, call_limit: CallLimit, called_by: Int, village: Int = 1) -> Contact {
  Contact { details: details(languages, call_limit, village), caller: caller(called_by) }
}

// The contacts' ids count from 1. Villages 1 and 2 are in district 1, and 3 and 4 in district 2.
pub fn tree_of(languages: Str, call_limit: CallLimit, contacts: [Contact]) -> Tree {
  var tree = Tree {
    center: Center { languages: languages.words().map(word => copy word), call_limit },
  }

  for id in 1..=2 { tree.districts[DistrictId(id)] = District { name: "D{id}" } }
  for id in 1..=4 {
    tree.villages[VillageId(id)] = Village { name: "V{id}", district_id: DistrictId((id + 1) / 2) }
  }

  for at, contact in contacts { tree.contacts[ContactId(at + 1)] = contact }

  tree
}

pub fn ids(numbers: [Int]) -> Set<ContactId> { Set.of(numbers.map(number => ContactId(number))) }

// Each contact's caller, in order of their ids.
pub fn callers(tree: Tree) -> List<Int> {
  tree.contacts.keys().sorted().map(id => match tree.contacts[id].caller {
    :center => center
    :contact(above) => Int(above)
    :nobody => nobody
  })
}
