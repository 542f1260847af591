// An admin adds and removes accounts, and hands out their tokens.

import error
import json { Json }
import sql { Row }
import server/auth
import server/db { Page, Tx }
import server/http { Created, Staff }
import server/owned
import server/row
import server/verbs { Verbs }
import ./access { Login, Role }
import ./store
import ./tree { DistrictId, Name }

pub fn add_routes(edit router: http.Router<Login>) {
  router.read("GET /accounts", list_accounts)
  router.change("POST /accounts", add_account)
  router.change("DELETE /accounts/:id", remove_account)

  // A token is never stored, so a retry can't be sent the same one. It gets a new one.
  router.change("POST /accounts/:id/token", replace_token, key: :ignored)
}

data Account is Json, Row { id: Int, name: Text, role: Role, district_id: DistrictId? }

fn list_accounts(admin: Staff<Login>, paging: owned.Wanted<100>) -> Page<Account> {
  db.page<Account>(access.accounts_to_read(admin), "id", paging.page())
}

data NewAccount is Json { name: Name, role: Role, district_id: DistrictId? }
data Added is Json, Row { id: Int }

fn add_account(admin: Staff<Login>, edit tx: Tx, new: NewAccount) -> Created<Added> {
  error.check(
    (new.role == :coordinator) == (new.district_id is not none),
    "A coordinator needs a district_id, and other roles have none.",
  )
  accounts = access.accounts_to_change(edit tx, admin)
  if new.district_id is some(id) and not store.lock(edit tx).saved.tree.districts.has(id) {
    fail error.new(404, "There's no such district.", code: "unknown_district")
  }

  Created(row.required(tx.execute_one<Added>("""
    insert into {accounts} (name, role, district_id)
    values ({new.name}, {new.role}, {new.district_id}) returning *
    """)))
}

fn remove_account(admin: Staff<Login>, edit tx: Tx, id: Int) {
  if id == access.first_admin_id {
    fail error.conflict("The first admin can't be removed.", code: "first_admin")
  }

  accounts = access.accounts_to_change(edit tx, admin)
  tx.must_change("delete from {accounts} where id = {id}")
}

// The account's last token stops working.
fn replace_token(admin: Staff<Login>, edit tx: Tx, id: Int) -> http.Response {
  if id == access.first_admin_id {
    fail error.conflict("The first admin's token is the ADMIN_TOKEN setting.", code: "first_admin")
  }

  accounts = access.accounts_to_change(edit tx, admin)
  token = auth.new_token()
  tx.must_change("update {accounts} set token_hash = {token.hash} where id = {id}")
  http.json_with_token(201, "token", token)
}
