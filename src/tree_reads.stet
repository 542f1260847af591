// The routes that read the tree. Anyone who is signed in may read all of it.

import error
import format { Flat }
import json { Json }
import server/db { Tx }
import server/http { SignedIn }
import server/verbs { Verbs }
import ./access { Login }
import ./coverage { Gap }
import ./sheets { Sheet }
import ./store
import ./tree { Caller, Center, Contact, ContactId, Details, DistrictId, Tree, VillageId }

pub fn add_routes(edit router: http.Router<Login>) {
  router.query("GET /center", show_center)
  router.query("GET /districts", list_districts)
  router.query("GET /villages", list_villages)
  router.query("GET /contacts", list_contacts)
  router.query("GET /contacts/:id", show_contact)
  router.query("GET /gaps", list_gaps)
  router.query("GET /call-sheets", list_sheets)
}

// Each list is the whole of one revision, since pages of different revisions wouldn't fit together.
data Listing<T> { revision: Int, items: List<T> }

Listing<T: Json> is Json

fn show_center(_: SignedIn<Login>, edit tx: Tx) -> Center { store.load(edit tx).tree.center }

data DistrictView is Json { id: DistrictId, name: Text }

fn list_districts(_: SignedIn<Login>, edit tx: Tx) -> Listing<DistrictView> {
  store.Saved { revision, tree } = store.load(edit tx)
  items = tree.districts.map((id, district) => DistrictView { id, name: district.name })
  Listing { revision, items }
}

data VillageView { id: VillageId, name: Text, district_id: DistrictId, rounds: Int? }
VillageView is Json { writes_null = true }

fn village_views(tree: Tree) -> List<VillageView> {
  rounds = coverage.village_rounds(tree)
  tree.villages.map((id, village) => {
    VillageView { id, name: village.name, district_id: village.district_id, rounds: rounds.get(id) }
  })
}

fn list_villages(_: SignedIn<Login>, edit tx: Tx) -> Listing<VillageView> {
  store.Saved { revision, tree } = store.load(edit tx)
  Listing { revision, items: village_views(tree) }
}

data ContactView { id: ContactId, details: Flat<Details>, caller: Caller, round: Int? }
ContactView is Json { writes_null = true }

fn ContactView.new(id: ContactId, contact: Contact, rounds: Map<ContactId, Int>) -> ContactView {
  ContactView { id, details: Flat(contact.details), caller: contact.caller, round: rounds.get(id) }
}

fn list_contacts(_: SignedIn<Login>, edit tx: Tx) -> Listing<ContactView> {
  store.Saved { revision, tree } = store.load(edit tx)
  rounds = tree.rounds()
  Listing { revision, items: tree.contacts.map((id, contact) => ContactView(id, contact, rounds)) }
}

fn show_contact(_: SignedIn<Login>, edit tx: Tx, id: ContactId) -> ContactView {
  tree = store.load(edit tx).tree
  ContactView(id, error.found(tree.contacts.get(id)), tree.rounds())
}

data GapList is Json { revision: Int, villages: List<VillageView>, contacts: List<Gap> }

// The villages include any that has never had a contact.
fn list_gaps(_: SignedIn<Login>, edit tx: Tx) -> GapList {
  store.Saved { revision, tree } = store.load(edit tx)
  villages = village_views(tree).filter(village => village.rounds is none)
  GapList { revision, villages, contacts: coverage.gaps(tree) }
}

data Since is http.Query { since: Int? = none }
data SheetList is Json { revision: Int, sheets: List<Sheet>, withdrawn: List<Caller> }

// Every sheet, or with `since`, what brings that revision's sheets up to date.
fn list_sheets(_: SignedIn<Login>, edit tx: Tx, query: Since) -> SheetList {
  store.Saved { revision, tree } = store.load(edit tx)
  current = sheets.sheets_of(tree)
  since = query.since else return SheetList { revision, sheets: current.values(), withdrawn: [] }
  error.check(0 <= since <= revision, "There's no such revision.", code: "unknown_revision")

  update = sheets.update_for(store.sheets_revised_since(edit tx, since), current)
  SheetList { revision, sheets: update.sheets, withdrawn: update.withdrawn }
}
