// The routes that read the tree. Anyone who is signed in may read all of it.

import error
import format { Flat }
import json { Json }
import server/db { Tx }
import server/http { SignedIn }
import server/verbs { Verbs }
import ./store
import ./tree { Caller, Center, Contact, ContactId, Details, DistrictId }

pub fn add_routes(edit router: http.Router<Text>) {
  router.query("GET /center", show_center)
  router.query("GET /districts", list_districts)
  router.query("GET /contacts", list_contacts)
  router.query("GET /contacts/:id", show_contact)
}

// Each list is the whole of one revision, since pages of different revisions wouldn't fit together.
data Listing<T> { revision: Int, items: List<T> }

Listing<T: Json> is Json

fn show_center(_: SignedIn<Text>, edit tx: Tx) -> Center { store.load(edit tx).tree.center }

data DistrictView is Json { id: DistrictId, name: Text }

fn list_districts(_: SignedIn<Text>, edit tx: Tx) -> Listing<DistrictView> {
  store.Saved { revision, tree } = store.load(edit tx)
  items = tree.districts.map((id, district) => DistrictView { id, name: district.name })
  Listing { revision, items }
}

data ContactView { id: ContactId, details: Flat<Details>, caller: Caller, round: Int? }
ContactView is Json { writes_null = true }

fn ContactView.new(id: ContactId, contact: Contact, rounds: Map<ContactId, Int>) -> ContactView {
  ContactView { id, details: Flat(contact.details), caller: contact.caller, round: rounds.get(id) }
}

fn list_contacts(_: SignedIn<Text>, edit tx: Tx) -> Listing<ContactView> {
  store.Saved { revision, tree } = store.load(edit tx)
  rounds = tree.rounds()
  Listing { revision, items: tree.contacts.map((id, contact) => ContactView(id, contact, rounds)) }
}

fn show_contact(_: SignedIn<Text>, edit tx: Tx, id: ContactId) -> ContactView {
  tree = store.load(edit tx).tree
  ContactView(id, error.found(tree.contacts.get(id)), tree.rounds())
}
