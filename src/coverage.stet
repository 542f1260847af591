// How soon a warning reaches each village, and whom it doesn't reach. In a call-out, some are
// `warned` already.

import format { Flat }
import json { Json }
import ./tree { Caller, ContactId, Details, DistrictId, Language, Name, Tree, VillageId }

// Each village's round is that of its earliest contact. A village that isn't reached is left out.
pub fn village_rounds(tree: Tree, warned: Set<ContactId> = Set()) -> Map<VillageId, Int> {
  claim every id, round in tree.rounds(warned) {
    result.get(tree.contacts[id].details.village_id) is some(first) and first <= round
  }

  claim every village_id, first in result {
    any id, round in tree.rounds(warned) {
      round == first and tree.contacts[id].details.village_id == village_id
    }
  }

  var firsts = Map<VillageId, Int>()
  for id, round in tree.rounds(warned) {
    village_id = tree.contacts[id].details.village_id
    firsts[village_id] = min(round, firsts.get(village_id) else round)
  }

  firsts
}

pub type GapReason =
  | no_shared_language  // Nobody who is reached speaks any of their languages.
  | no_free_call        // Some do, but all of those are at their limit.
  | caller_cut_off      // They have a caller, who is on the list too.
  | no_answer           // Only in a call-out.

pub data Gap { id: ContactId, details: Flat<Details>, caller: Caller, reason: GapReason }
pub Gap is Json

// The urgent gap list.
pub fn gaps(tree: Tree, warned: Set<ContactId> = Set()) -> List<Gap> {
  claim every id, _ in tree.contacts {
    tree.rounds(warned).has(id) or any gap in result { gap.id == id }
  }

  claim every gap in result {
    tree.contacts.has(gap.id) and not tree.rounds(warned).has(gap.id)
  }

  claim result.all_distinct(gap => gap.id)
  claim every gap in result { is_accurate(tree, tree.rounds(warned), gap) }

  rounds = tree.rounds(warned)
  spoken = languages_of_reached(tree, rounds)
  var list = List<Gap>()
  for id, contact in tree.contacts {
    invariant list.all_distinct(gap => gap.id) and every gap in list { not _rest.has(gap.id) }

    if rounds.has(id) { continue }
    reason: GapReason = if contact.caller is not :nobody {
      :caller_cut_off
    } else if contact.details.languages.any(language => spoken.has(language)) {
      :no_free_call
    } else {
      :no_shared_language
    }

    list.push(Gap { id, details: Flat(contact.details), caller: contact.caller, reason })
  }

  list
}

// The entry has that contact's own details and caller, and the reason that fits them.
spec fn is_accurate(tree: Tree, rounds: Map<ContactId, Int>, gap: Gap) -> Bool {
  tree.contacts.get(gap.id) is some(contact)
    and gap.details.value == contact.details
    and gap.caller == contact.caller
    and gap.reason is not :no_answer
    and (gap.reason is :caller_cut_off) == (contact.caller is not :nobody)
    and if contact.caller is :nobody {
      (gap.reason is :no_shared_language)
        == every language in contact.details.languages { not is_spoken(tree, rounds, language) }
    }
}

// The center, or someone who is reached, speaks it.
spec fn is_spoken(tree: Tree, rounds: Map<ContactId, Int>, language: Language) -> Bool {
  tree.center.languages.has(language) or any id, _ in rounds {
    tree.contacts.get(id) is some(contact) and contact.details.languages.has(language)
  }
}

fn languages_of_reached(tree: Tree, rounds: Map<ContactId, Int>) -> Set<Language> {
  claim every language: Language { result.has(language) == is_spoken(tree, rounds, language) }

  var spoken = Set.of(tree.center.languages)
  for id, _ in rounds { spoken.extend(tree.contacts[id].details.languages) }

  spoken
}
