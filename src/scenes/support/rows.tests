// Reads and writes the scene's database directly, as another program could.

import sql
import server/db
import /src/callout { CallOutId }
import /src/callout_store
import /src/store

pub fn stored() -> store.Saved { db.snapshot(tx => store.load(edit tx)) }

pub fn stored_callout(id: Int) -> callout_store.Saved {
  db.snapshot(tx => callout_store.load(edit tx, CallOutId(id))) else panic("it was started")
}

pub fn write_rows(statement: Sql) { _ = db.execute(db.unchecked(statement)) }

pub fn refusal_of(statement: Sql) -> Text {
  write_rows(statement) catch e { return e.operator_message() }
  "it was saved"
}

pub type Lock = tree | callout(Int)

// Holds a lock as a long change, report or undo would.
pub fn hold(lock: Lock, meanwhile: fn()) {
  db.transaction_no_retry(tx => {
    match lock {
      :tree => store.take_turn(edit tx)
      :callout(id) => expect callout_store.lock(edit tx, CallOutId(id)) is not none
    }

    meanwhile()
  })
}
