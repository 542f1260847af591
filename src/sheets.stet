// Call sheets: what each caller needs in their hand. A sheet has no rounds on it, so it stays good
// when its holder's branch moves.

import json { Json }
import ./tree { Caller, ContactId, Language, Name, Phones, Tree }

pub data Call is Json {
  id: ContactId,
  name: Name,
  phones: Phones,
  village: Name,
  languages: List<Language>,  // Those that the two share.
}

// The center's sheet has no name.
pub data Sheet is Json { caller: Caller, name: Name?, calls: List<Call> }

// A sheet for everyone who makes a call, even in a branch that's cut off.
pub fn sheets_of(tree: Tree) -> Map<Caller, Sheet> {
  claim every id, contact in tree.contacts {
    contact.caller is :nobody
      or (result.get(contact.caller) is some(sheet) and any call in sheet.calls { call.id == id })
  }

  claim every caller, sheet in result {
    sheet.caller == caller and every call in sheet.calls {
      tree.contacts.get(call.id) is some(contact) and contact.caller == caller
    }
  }

  var sheets = Map<Caller, Sheet>()
  callees = tree.callees()
  for caller, ids in callees {
    invariant every done, done_ids in callees {
      done is :nobody
        or _rest.has(done)
        or (sheets.get(done) is some(sheet) and every id in done_ids {
          any call in sheet.calls { call.id == id }
        })
    }

    (name, languages): (Name?, [Language]) = match caller {
      :nobody => continue
      :center => (none, tree.center.languages)
      :contact(id) => (copy tree.contacts[id].details.name, tree.contacts[id].details.languages)
    }

    sheets[caller] = Sheet { caller, name, calls: calls_to(tree, ids, languages) }
  }

  sheets
}

fn calls_to(tree: Tree, ids: [ContactId], callers_languages: [Language]) -> List<Call> {
  claim every id in ids {
    any call in result { call.id == id }
  }

  claim every call in result { ids.has(call.id) }

  ids.sorted().map(id => call_to(tree, id, callers_languages))
}

fn call_to(tree: Tree, id: ContactId, callers_languages: [Language]) -> Call {
  details = tree.contacts[id].details
  Call {
    id,
    name: details.name,
    phones: details.phones,
    village: tree.villages[details.village_id].name,
    languages: details.languages.filter(language => callers_languages.has(language)),
  }
}

// The callers whose sheets are new, changed or withdrawn.
pub fn revised(before: Map<Caller, Sheet>, after: Map<Caller, Sheet>) -> List<Caller> {
  claim every caller: Caller {
    result.has(caller) == (before.get(caller) != after.get(caller))
  }

  after.keys().filter(caller => before.get(caller) != after.get(caller))
    + before.keys().filter(caller => not after.has(caller))
}
