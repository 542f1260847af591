// What an officer reads of a call-out.

import format { Flat }
import json { Json }
import server/row_ids
import ./callout { CallOut, State }
import ./callout_rules
import ./coverage { Gap }
import ./sheets { Sheet }
import ./tree { Caller, ContactId, Details, DistrictId, Name, Phones, VillageId }
import ./differences { Reassignment }

pub data ContactView {
  id: ContactId,
  details: Flat<Details>,
  state: State,
  caller: Caller,
  rounds_left: Int?,
}

pub ContactView is Json { writes_null = true }

pub fn contacts(callout: CallOut) -> List<ContactView> {
  claim result.size == callout.tree.contacts.size and every at, view in result {
    view.id == callout.tree.contacts.key_at(at)
      and view.details.value == callout.tree.contacts.value_at(at).details
      and view.caller == callout.tree.contacts.value_at(at).caller
      and view.state == callout.state_of(view.id)
      and view.rounds_left == callout.tree.rounds(callout.warned()).get(view.id)
  }

  rounds = callout.tree.rounds(callout.warned())
  callout.tree.contacts.map((id, contact) => ContactView {
    id,
    details: Flat(contact.details),
    state: callout.state_of(id),
    caller: contact.caller,
    rounds_left: rounds.get(id),
  })
}

pub data VillageView { id: VillageId, name: Name, district_id: DistrictId, rounds_left: Int? }
pub VillageView is Json { writes_null = true }

pub fn villages(callout: CallOut) -> List<VillageView> {
  rounds = coverage.village_rounds(callout.tree, callout.warned())
  callout.tree.villages.map((id, village) => VillageView {
    id,
    name: village.name,
    district_id: village.district_id,
    rounds_left: rounds.get(id),
  })
}

// The officer has to ring a sheet's holder, so it has their phones, unless it's the center's.
pub data SheetView is Json { sheet: Flat<Sheet>, phones: Phones? }

spec fn SheetView.has_call(self, caller: Caller, id: ContactId) -> Bool {
  @sheet.value.caller == caller and any call in @sheet.value.calls { call.id == id }
}

// The calls still to be made.
pub fn call_sheets(callout: CallOut) -> List<SheetView> {
  claim result.map(view => view.sheet.value) == sheets.sheets_of(callout.tree).values()
  claim every id, contact in callout.tree.contacts {
    contact.caller is :nobody or any view in result { view.has_call(contact.caller, id) }
  }

  claim every view in result {
    if view.sheet.value.caller is :contact(id) {
      callout.tree.contacts.get(id) is some(holder) and view.phones == holder.details.phones
    }
  }

  sheets.sheets_of(callout.tree).map((caller, sheet) => SheetView {
    sheet: Flat(sheet),
    phones: if caller is :contact(id) { callout.tree.contacts[id].details.phones } else { none },
  })
}

// Those who didn't answer have no caller, so they're on the tree's gap list, for another reason.
pub fn gaps(callout: CallOut) -> List<Gap> {
  // Everyone has the warning, has a chain from the center or from someone who has it, or is listed.
  claim every id, _ in callout.tree.contacts {
    callout.tree.rounds(callout.warned()).has(id) != any gap in result { gap.id == id }
  }

  claim result.all_distinct(gap => gap.id) and every gap in result {
    callout.tree.contacts.get(gap.id) is some(contact)
      and gap.details.value == contact.details
      and gap.caller == contact.caller
      and (gap.reason is :no_answer) == (callout.state_of(gap.id) is :no_answer)
  }

  // A silent phone is never taken for one that will be reached.
  claim if callout_rules.keeps_rules(callout) {
    every id, _ in callout.tree.contacts {
      if callout.state_of(id) is :no_answer {
        any gap in result { gap.id == id }
      }
    }
  }

  coverage.gaps(callout.tree, callout.warned()).map(gap => {
    if callout.state_of(gap.id) is :no_answer { Gap { ..gap, reason: :no_answer } } else { gap }
  })
}

// What a report or an undo did to those who are now waiting.
pub data Outcome is Json {
  reassigned: List<Reassignment>,
  cut_off: List<ContactId>,
  sheets: List<SheetView>,  // Those of the callers who gained a call.
}

// A call-out is never deleted, so a repeated request may be shown its text again.
pub Outcome is row_ids.Searchable { skip sheets }

pub fn Outcome.new(before: CallOut, after: CallOut) -> Outcome {
  // Nobody who is still waiting gets a new caller without the officer getting that caller's sheet.
  claim every id, contact in after.tree.contacts {
    if after.state_of(id) is :waiting
        and contact.caller is not :nobody
        and before.tree.contacts.get(id) is some(was)
        and was.caller != contact.caller {
      any view in result.sheets { view.has_call(contact.caller, id) }
    }
  }

  reassigned = differences.reassignments(before.tree, after.tree)
    .filter(each => after.state_of(each.contact_id) is :waiting)
  cut_off = differences.newly_cut_off(before.tree, after.tree, before.warned(), after.warned())
    .filter(id => after.state_of(id) is :waiting)
  gainers = Set.of(reassigned.map(each => each.to))
  Outcome {
    reassigned,
    cut_off,
    sheets: call_sheets(after).filter(view => gainers.has(view.sheet.value.caller)),
  }
}
