// Call sheets: what each caller needs in their hand. A sheet has no rounds on it, so it stays good
// when its holder's branch moves.

import json { Json }
import ./tree { Caller, ContactId, Language, Name, Phones, Tree }

pub data Call is Json {
  id: ContactId,
  name: Name,
  phones: Phones,
  village: Name,
  languages: List<Language>,  // Those that the two share.
}

// The center's sheet has no name.
pub data Sheet is Json { caller: Caller, name: Name?, calls: List<Call> }

// A sheet for everyone who makes a call, even in a branch that's cut off.
pub fn sheets_of(tree: Tree) -> Map<Caller, Sheet> {
  claim every id, contact in tree.contacts {
    contact.caller is :nobody
      or (result.get(contact.caller) is some(sheet) and any call in sheet.calls { call.id == id })
  }

  claim every caller, sheet in result {
    sheet.caller == caller and every call in sheet.calls {
      tree.contacts.get(call.id) is some(contact) and contact.caller == caller
    }
  }

  claim every _, sheet in result { is_filled_in(tree, sheet) }

  var sheets = Map<Caller, Sheet>()
  callees = tree.callees()
  for caller, ids in callees {
    invariant every done, done_ids in callees {
      done is :nobody
        or _rest.has(done)
        or (sheets.get(done) is some(sheet) and every id in done_ids {
          any call in sheet.calls { call.id == id }
        })
    }

    (name, languages): (Name?, [Language]) = match caller {
      :nobody => continue
      :center => (none, tree.center.languages)
      :contact(id) => (copy tree.contacts[id].details.name, tree.contacts[id].details.languages)
    }

    sheets[caller] = Sheet { caller, name, calls: calls_to(tree, ids, languages) }
  }

  sheets
}

// The sheet has its holder's name, and at least one call. Nobody is on it twice.
spec fn is_filled_in(tree: Tree, sheet: Sheet) -> Bool {
  sheet.calls.size > 0 and sheet.calls.all_distinct(call => call.id) and match sheet.caller {
    :nobody => false
    :center => sheet.name is none
      and every call in sheet.calls { is_accurate(tree, call, tree.center.languages) }
    :contact(id) => tree.contacts.get(id) is some(holder)
      and sheet.name == holder.details.name
      and every call in sheet.calls { is_accurate(tree, call, holder.details.languages) }
  }
}

// The call has that contact's own name, phones and village, and just the languages that the two
// share.
spec fn is_accurate(tree: Tree, call: Call, callers_languages: [Language]) -> Bool {
  tree.contacts.get(call.id) is some(contact)
    and call.name == contact.details.name
    and call.phones == contact.details.phones
    and tree.villages.get(contact.details.village_id) is some(village)
    and call.village == village.name
    and every language: Language {
      call.languages.has(language)
        == (contact.details.languages.has(language) and callers_languages.has(language))
    }
}

fn calls_to(tree: Tree, ids: [ContactId], callers_languages: [Language]) -> List<Call> {
  claim every id in ids {
    any call in result { call.id == id }
  }

  claim every call in result {
    ids.has(call.id) and is_accurate(tree, call, callers_languages)
  }

  claim if ids.all_distinct(id => id) { result.all_distinct(call => call.id) }

  spoken = Set.of(callers_languages)  // The center may have thousands.
  ids.sorted().map(id => call_to(tree, id, spoken))
}

fn call_to(tree: Tree, id: ContactId, callers_languages: Set<Language>) -> Call {
  claim result.id == id and is_accurate(tree, result, callers_languages.keys())

  details = tree.contacts[id].details
  Call {
    id,
    name: details.name,
    phones: details.phones,
    village: tree.villages[details.village_id].name,
    languages: details.languages.filter(language => callers_languages.has(language)),
  }
}

// The callers whose sheets are new, changed or withdrawn.
pub fn revised(before: Map<Caller, Sheet>, after: Map<Caller, Sheet>) -> List<Caller> {
  claim every caller: Caller {
    result.has(caller) == (before.get(caller) != after.get(caller))
  }

  claim result.all_distinct(caller => caller)

  after.keys().filter(caller => before.get(caller) != after.get(caller))
    + before.keys().filter(caller => not after.has(caller))
}

// What an officer needs in order to bring their sheets up to date.
pub data Update { sheets: List<Sheet>, withdrawn: List<Caller> }

pub fn update_for(callers: [Caller], current: Map<Caller, Sheet>) -> Update {
  claim every caller in callers {
    if current.get(caller) is some(sheet) {
      result.sheets.has(sheet)
    } else {
      result.withdrawn.has(caller)
    }
  }

  claim every sheet in result.sheets {
    any caller in callers { current.get(caller) == sheet }
  }

  claim every caller in result.withdrawn { callers.has(caller) and not current.has(caller) }

  Update {
    sheets: callers.filter_map(caller => copy current.get(caller)),
    withdrawn: callers.filter(caller => not current.has(caller)),
  }
}

// The sheet that an officer holds for a caller once they've applied an update.
spec fn held_after(held: Map<Caller, Sheet>, update: Update, caller: Caller) -> Sheet? {
  if update.withdrawn.has(caller) { return none }
  update.sheets.first_where(sheet => sheet.caller == caller) else held.get(caller)
}

// `history` has the sheets of each revision, from the officer's to today's. If a caller is marked
// whenever `revised` lists them, the officer ends with today's sheet for them.
pub proof fn officer_catches_up(history: [Map<Caller, Sheet>], marked: [Caller], caller: Caller) {
  require history.size > 0

  spec today = history[history.size - 1]

  require every holder, sheet in today { sheet.caller == holder }
  require every at in 1..history.size {
    history[at].get(caller) == history[at - 1].get(caller) or marked.has(caller)
  }

  claim held_after(history[0], update_for(marked, today), caller) == today.get(caller)

  if not marked.has(caller) {
    prove every at in 0..history.size { history[at].get(caller) == history[0].get(caller) }
  }
}
