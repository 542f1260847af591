// Loads and saves the whole tree. No other module can reach its tables.

import sql { Row }
import server/db { Tx }
import server/row
import server/tables
import ./rules
import ./sheets
import ./tree {
  Caller, Center, Contact, ContactId, Details, District, DistrictId, Tree, Village, VillageId,
}

// The center's table has one row, which has this id.
const center_id = 1

data CenterRow is Row { id: Int, revision: Int, center: Center }
CenterRow is tables.Shared { name = "center" }

data DistrictRow is Row { id: DistrictId, district: District }
DistrictRow is tables.Shared { name = "district" }

data VillageRow is Row { id: VillageId, village: Village }
VillageRow is tables.Shared { name = "village" }

// A contact who is called by the center has its id in `center_id`.
pub data ContactRow { id: ContactId, details: Details, center_id: Int?, caller_id: ContactId? }
pub ContactRow is Row
ContactRow is tables.Shared { name = "contact" }

pub fn ContactRow.new(id: ContactId, contact: Contact) -> ContactRow {
  claim result.id == id and result.contact() == contact

  ContactRow {
    id,
    details: contact.details,
    center_id: if contact.caller is :center { center_id } else { none },
    caller_id: if contact.caller is :contact(caller) { caller } else { none },
  }
}

pub fn ContactRow.contact(self) -> Contact {
  Contact {
    details: @details,
    caller: match (@caller_id, @center_id) {
      (some(id), _) => :contact(id)
      (none, some(_)) => :center
      (none, none) => :nobody
    },
  }
}

// A sheet's holder is a contact's id, or this for the center.
const center_holder = 0

data SheetRow is Row { holder: Int, revision: Int }
SheetRow is tables.Shared { name = "sheet" }

// Each saved change adds one to the revision.
pub data Saved { revision: Int, tree: Tree }

// It takes several statements, so `tx` has to be a snapshot, or hold the lock.
pub fn load(edit tx: Tx) -> Saved {
  top = row.required(tx.find<CenterRow>(CenterRow.rows(), center_id))
  districts = tx.all<DistrictRow>("select * from {DistrictRow.rows()} order by id")
  villages = tx.all<VillageRow>("select * from {VillageRow.rows()} order by id")
  contacts = tx.all<ContactRow>("select * from {ContactRow.rows()} order by id")
  Saved {
    revision: top.revision,
    tree: Tree {
      center: top.center,
      districts: Map.of(districts, each => (each.id, copy each.district)),
      villages: Map.of(villages, each => (each.id, copy each.village)),
      contacts: Map.of(contacts, each => (each.id, each.contact())),
    },
  }
}

// Fails unless the tree can be read. It takes no lock, and as it's no transaction, it can use the
// connections that waiting changes can't.
pub fn probe() {
  _ = row.required(db.one<Int>("select revision from {CenterRow.rows()}"))
}

// The tree as it's stored, which nobody else can change until the transaction ends.
pub check Locked { pub saved: Saved }

pub fn lock(edit tx: Tx) -> Locked {
  take_turn(edit tx)
  Locked { saved: load(edit tx) }
}

// Waits for any other change to end, and holds off the next until this transaction does.
pub fn take_turn(edit tx: Tx) {
  _ = row.required(tx.find_for_update<CenterRow>(CenterRow.rows(), center_id))
}

pub data Receipt { revision: Int, revised_sheets: List<Caller> }

// Writes the rows that differ, and marks the sheets that do. `since` relies on every save doing
// both.
pub fn save(edit tx: Tx, locked: Locked, after: Tree) -> Receipt {
  proved require rules.is_sound(after)
  proved require rules.empties_no_village(locked.saved.tree, after)

  before = locked.saved.tree
  revision = locked.saved.revision + 1
  tx.must_change("""
    update {CenterRow.rows()} set revision = {revision},
      languages = {after.center.languages}::text[], call_limit = {after.center.call_limit}
    """)

  _ = tx.insert_all(
    DistrictRow.rows(),
    written(before.districts, after.districts, (id, district) => DistrictRow { id, district }),
    "(id) do update set name = excluded.name",
  )
  _ = tx.insert_all(
    VillageRow.rows(),
    written(before.villages, after.villages, (id, village) => VillageRow { id, village }),
    "(id) do update set name = excluded.name, district_id = excluded.district_id",
  )
  _ = tx.insert_all(
    ContactRow.rows(),
    written(before.contacts, after.contacts, ContactRow.new),
    """
      (id) do update set name = excluded.name, phones = excluded.phones,
        village_id = excluded.village_id, languages = excluded.languages,
        call_limit = excluded.call_limit, center_id = excluded.center_id,
        caller_id = excluded.caller_id
      """,
  )

  gone_contacts = gone(before.contacts, after.contacts)
  tx.execute("delete from {ContactRow.rows()} where id = any({gone_contacts})")
  gone_villages = gone(before.villages, after.villages)
  tx.execute("delete from {VillageRow.rows()} where id = any({gone_villages})")
  gone_districts = gone(before.districts, after.districts)
  tx.execute("delete from {DistrictRow.rows()} where id = any({gone_districts})")

  revised_sheets = sheets.revised(sheets.sheets_of(before), sheets.sheets_of(after))
  mark_sheets_revised(edit tx, revised_sheets, revision)
  Receipt { revision, revised_sheets }
}

fn gone<K: Key + Copy, V>(before: Map<K, V>, after: Map<K, V>) -> List<K> {
  before.keys().filter(id => not after.has(id))
}

// A row for each entry that's new or has changed.
fn written<K: Key, V: Equal, R>(
  before: Map<K, V>,
  after: Map<K, V>,
  to_row: fn(K, V) -> R,
) -> List<R> {
  after.filter_map((id, value) => {
    if before.get(id) is some(last) and last == value { none } else { some(to_row(id, value)) }
  })
}

fn mark_sheets_revised(edit tx: Tx, callers: [Caller], revision: Int) {
  rows = callers.map(caller => SheetRow {
    holder: match caller {
      :center => center_holder
      :contact(id) => Int(id)
      :nobody => panic("only a caller has a sheet")
    },
    revision,
  })

  _ = tx.insert_all(SheetRow.rows(), rows, "(holder) do update set revision = excluded.revision")
}

// The callers whose sheets have changed since a revision, with the center first.
pub fn sheets_revised_since(edit tx: Tx, revision: Int) -> List<Caller> {
  tx.all<Int>("select holder from {SheetRow.rows()} where revision > {revision} order by holder")
    .map(holder => if holder == center_holder { :center } else { :contact(ContactId(holder)) })
}

pub fn new_district_id(edit tx: Tx) -> DistrictId {
  row.required(tx.execute_one<DistrictId>("select nextval('district_id_seq')"))
}

pub fn new_village_id(edit tx: Tx) -> VillageId {
  row.required(tx.execute_one<VillageId>("select nextval('village_id_seq')"))
}

pub fn new_contact_id(edit tx: Tx) -> ContactId {
  row.required(tx.execute_one<ContactId>("select nextval('contact_id_seq')"))
}
