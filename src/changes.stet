// The routes that change the tree. Each names an Edit, and `make` does the rest.

import error
import json { Json }
import server/db { Tx }
import server/http { Created, SignedIn, Staff }
import server/verbs { Verbs }
import ./access { Editor, Login }
import ./edit_rules
import ./edits { Corrections, Edit, Reach, Refusal }
import ./pace { Pace }
import ./repair
import ./rules
import ./store
import ./tree {
  Name, Caller, Center, ContactId, Details, District, DistrictId, Tree, Village, VillageId,
}
import ./differences { Reassignment }

pub fn add_routes(edit router: http.Router<Login>) {
  router.change("PUT /center", set_center)
  router.change("POST /districts", add_district)
  router.change("POST /districts/:id/merge", merge_district)
  router.change("POST /villages", add_village)
  router.change("PATCH /villages/:id", rename_village)
  router.change("DELETE /villages/:id", remove_village)
  router.change("POST /villages/:id/transfer", transfer_village)
  router.change("POST /villages/:id/merge", merge_village)
  router.change("POST /contacts", add_contact)
  router.change("PATCH /contacts/:id", update_contact)
  router.change("DELETE /contacts/:id", remove_contact)
  router.change("POST /contacts/:id/replace", replace_contact)
  router.change("POST /contacts/:id/merge", merge_contact)
  router.change("PUT /contacts/:id/caller", assign_caller)
}

fn set_center(editor: Editor, edit tx: Tx, center: Center) -> Outcome {
  make(edit tx, editor.caller, :set_center(center))
}

fn add_district(editor: Editor, edit tx: Tx, district: District) -> Created<Outcome> {
  id = store.new_district_id(edit tx)
  created(Int(id), make(edit tx, editor.caller, :add_district(id, district)))
}

data DistrictMerge is Json { into: DistrictId }

fn merge_district(
  admin: Staff<Login>,
  edit tx: Tx,
  id: DistrictId,
  merge: DistrictMerge,
) -> Outcome {
  outcome = make(edit tx, http.caller_of_staff(admin), :merge_districts(id, merge.into))
  access.move_coordinators(edit tx, admin, id, merge.into)
  outcome
}

fn add_village(editor: Editor, edit tx: Tx, village: Village) -> Created<Outcome> {
  id = store.new_village_id(edit tx)
  created(Int(id), make(edit tx, editor.caller, :add_village(id, village)))
}

data Renaming is Json { name: Name }

fn rename_village(editor: Editor, edit tx: Tx, id: VillageId, renaming: Renaming) -> Outcome {
  make(edit tx, editor.caller, :rename_village(id, renaming.name))
}

fn remove_village(editor: Editor, edit tx: Tx, id: VillageId) -> Outcome {
  make(edit tx, editor.caller, :remove_village(id))
}

data Transfer is Json { district_id: DistrictId }

fn transfer_village(editor: Editor, edit tx: Tx, id: VillageId, transfer: Transfer) -> Outcome {
  make(edit tx, editor.caller, :transfer_village(id, transfer.district_id))
}

data VillageMerge is Json { into: VillageId }

fn merge_village(editor: Editor, edit tx: Tx, id: VillageId, merge: VillageMerge) -> Outcome {
  make(edit tx, editor.caller, :merge_villages(id, merge.into))
}

fn add_contact(editor: Editor, edit tx: Tx, details: Details) -> Created<Outcome> {
  id = store.new_contact_id(edit tx)
  created(Int(id), make(edit tx, editor.caller, :add_contact(id, details)))
}

fn update_contact(editor: Editor, edit tx: Tx, id: ContactId, corrections: Corrections) -> Outcome {
  make(edit tx, editor.caller, :update_contact(id, corrections))
}

fn remove_contact(editor: Editor, edit tx: Tx, id: ContactId) -> Outcome {
  make(edit tx, editor.caller, :remove_contact(id))
}

fn replace_contact(
  editor: Editor,
  edit tx: Tx,
  id: ContactId,
  details: Details,
) -> Created<Outcome> {
  successor = store.new_contact_id(edit tx)
  created(Int(successor), make(edit tx, editor.caller, :replace_contact(id, successor, details)))
}

data ContactMerge is Json { into: ContactId }

fn merge_contact(editor: Editor, edit tx: Tx, id: ContactId, merge: ContactMerge) -> Outcome {
  make(edit tx, editor.caller, :merge_contacts(id, merge.into))
}

data Assignment is Json { caller: Caller }

fn assign_caller(editor: Editor, edit tx: Tx, id: ContactId, assignment: Assignment) -> Outcome {
  make(edit tx, editor.caller, :assign_caller(id, assignment.caller))
}

fn created(id: Int, take outcome: Outcome) -> Created<Outcome> {
  Created(Outcome { ..outcome, id })
}

data Outcome is Json {
  id: Int? = none,  // The record that was added, if any.
  revision: Int,
  reassigned: List<Reassignment>,
  cut_off: List<ContactId>,  // Those whom this change put on the gap list.
  revised_sheets: List<Caller>,
}

// Edits the tree, mends it and saves it.
fn make(edit tx: Tx, editor: SignedIn<Login>, change: Edit) -> Outcome {
  // The editor's reach is read under the lock, and it's the one that the edit is held to.
  claim before access.reach_of(_, _) { store.lock returned _ }
  claim before edit_and_mend(_, held_to, _, _) { last access.reach_of returned held_to }

  // What's saved is this edit of the locked tree, mended.
  claim before store.save(_, held, saved) {
    last edit_and_mend(from, _, asked, _) returned mended
      and identical(from, held.saved.tree)
      and asked == change
      and identical(mended, saved)
  }

  // Merging two contacts never cuts off anyone who was reached.
  claim before store.save(_, held, saved) {
    if change is :merge_contacts(duplicate, survivor) {
      rules.keeps_warnings(held.saved.tree.rounds(), saved.rounds(), duplicate, survivor)
    }
  }

  // A change that's refused writes nothing.
  claim if fails { store.save never returned _ }

  locked = store.lock(edit tx)
  reach = access.reach_of(edit tx, editor)
  before = locked.saved.tree
  var pace = Pace()
  after = edit_and_mend(before, reach, change, () => pace.pause(edit tx)) catch Refusal(refusal) {
    fail error.new(refusal.status, "{refusal.message}", code: "{refusal}")
  }

  check_costs_no_warning(before, after, change)

  // The proof starts from a sound tree, and another program may have written the rows.
  if not rules.is_sound(after) { panic("the stored tree broke a rule") }
  store.Receipt { revision, revised_sheets } = store.save(edit tx, locked, after)
  Outcome {
    revision,
    reassigned: differences.reassignments(before, after),
    cut_off: differences.newly_cut_off(before, after),
    revised_sheets,
  }
}

fn edit_and_mend<E>(before: Tree, reach: Reach, change: Edit, pause: fn() fails E) -> Tree {
  claim if edit_rules.may_ask(before, reach, change) and edit_rules.is_valid(before, change) {
    succeeds or repair.mend failed  // Only `pause` can make that fail.
  }

  claim if succeeds and rules.keeps_rules(before) { rules.keeps_rules(result) }
  claim if succeeds { rules.empties_no_village(before, result) }
  claim if succeeds and change is not :merge_villages(_, _) { rules.keeps_villages(before, result) }
  claim if succeeds {
    any asked: Tree {
      edit_rules.is_carried_out(before, asked, change)
        and edit_rules.changes_only_what_it_names(before, asked, change)
        and result.differs_only_in_callers(asked)
    }
  }

  // The repair's answer is the one that's returned, with no call lost on the way.
  claim if succeeds and result.rounds() returns rounds {
    rules.wastes_no_call(result, rounds) and any asked: Tree {
      edit_rules.is_carried_out(before, asked, change)
        and edit_rules.changes_only_what_it_names(before, asked, change)
        and every chain: List<ContactId> {
          if rules.chain_works(asked, chain) {
            every id in chain { rounds.has(id) }
          }
        }
    }
  }

  // Merging two villages loses no contact, and cuts off nobody who was reached.
  claim if succeeds and change is :merge_villages(_, _) {
    every id, _ in before.contacts { result.contacts.has(id) }
  }

  claim if succeeds and change is :merge_villages(_, _) and rules.keeps_rules(before) {
    if before.rounds() returns were_reached and result.rounds() returns are_reached {
      every id, _ in were_reached { are_reached.has(id) }
    }
  }

  var edited = copy before
  edits.apply(edit edited, reach, change)
  spec asked = edited
  mended = repair.mend(before, edited, pause)
  proof if change is :merge_villages(_, _) and rules.keeps_rules(before) {
    if before.rounds() returns were_reached and mended.rounds() returns are_reached {
      rules.same_calls_reach_same_people(before, asked, were_reached, are_reached)
    }
  }

  mended
}

// A merge of contacts only tidies the records, and can't be undone. Any other edit has to be
// recorded, whoever it cuts off.
fn check_costs_no_warning(before: Tree, after: Tree, change: Edit) {
  claim fails
    == (change is :merge_contacts(duplicate, survivor)
      and not rules.keeps_warnings(before.rounds(), after.rounds(), duplicate, survivor))

  :merge_contacts(duplicate, survivor) = change else return
  rounds = after.rounds()
  lost =
    before.rounds().count((id, _) => not rounds.has(if id == duplicate { survivor } else { id }))
  if lost == 0 { return }

  people: Literal = if lost == 1 { "person" } else { "people" }
  fail error.conflict(
    "That merge would cut off {lost} {people}. Try raising the survivor's call limit first.",
    code: "would_cut_off",
  )
}
