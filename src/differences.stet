// What a change, a report or an undo did, as seen from the trees before and after it.

import json { Json }
import ./tree { Caller, ContactId, Tree }

pub data Reassignment is Json { contact_id: ContactId, from: Caller, to: Caller }

pub fn reassignments(before: Tree, after: Tree) -> List<Reassignment> {
  claim every id, contact in after.contacts {
    contact.caller == caller_in(before, id) or any each in result { each.contact_id == id }
  }

  claim every each in result {
    after.contacts.has(each.contact_id)
      and each.from == caller_in(before, each.contact_id)
      and each.to == caller_in(after, each.contact_id)
      and each.from != each.to
  }

  after.contacts
    .filter_map((contact_id, contact) => {
      from = before.contacts.get(contact_id)?.caller else :nobody
      if from == contact.caller {
        none
      } else {
        Reassignment { contact_id, from, to: contact.caller }
      }
    })
    .sorted_by(each => each.contact_id)
}

spec fn caller_in(tree: Tree, id: ContactId) -> Caller {
  if tree.contacts.get(id) is some(contact) { contact.caller } else { :nobody }
}

pub fn newly_cut_off(
  before: Tree,
  after: Tree,
  were_warned: Set<ContactId> = Set(),
  warned: Set<ContactId> = Set(),
) -> List<ContactId> {
  claim every id: ContactId {
    result.has(id)
      == (is_cut_off(after, after.rounds(warned), id)
        and not is_cut_off(before, before.rounds(were_warned), id))
  }

  (were_reached, are_reached) = (before.rounds(were_warned), after.rounds(warned))
  after.contacts.keys()
    .filter(id => {
      not are_reached.has(id) and (were_reached.has(id) or not before.contacts.has(id))
    })
    .sorted()
}

spec fn is_cut_off(tree: Tree, rounds: Map<ContactId, Int>, id: ContactId) -> Bool {
  tree.contacts.has(id) and not rounds.has(id)
}
