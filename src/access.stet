// Who is calling, and which rows they may reach.

import error
import json { Json }
import keys
import sql { Row }
import server/auth
import server/db { Tx }
import server/http { SignedIn, Staff }
import server/tables
import server/verbs
import ./edits { Reach }
import ./store
import ./tree { DistrictId }

// In order of rank, since the library knows a role by its number. An admin is its "staff".
pub type Role = duty_officer | coordinator | admin
pub Role is Json
pub Role is Row

// The first migration adds this account, which ADMIN_TOKEN signs in.
pub const first_admin_id = 1

// Who signed in, and by which stored token. The first admin has none.
pub type Login { account_id: Int, token_hash: [u8; 32]? = none }

fn Login.account(self) -> Text { "{@account_id}" }

data TokenOwner is Row { id: Int, role: Role }

// The first admin's token is a setting. Every other is stored, as its hash.
pub fn sign_in(request: http.SignInRequest, admin_token: keys.Key) -> auth.SignIn<Login> {
  proof = auth.verify_key("ADMIN_TOKEN", request.bearer(), admin_token) catch e {
    return auth.key_unavailable(e)
  }

  if proof is not none {
    return auth.by_proof_lookup_with_id(
      proof,
      _ => :found(Login { account_id: first_admin_id }, Int(Role.admin)),
      Login.account,
    )
  }

  auth.by_hash_with_id(request.bearer(), hash => {
    owner = Accounts.whole().find_by_token<TokenOwner>("token_hash", hash) else return :unknown
    :found(Login { account_id: owner.id, token_hash: hash }, Int(owner.role))
  }, Login.account)
}

// A coordinator or an admin.
pub type Editor = verbs.HasRole<Login, editor_rank>
const editor_rank = 1
expect editor_rank == Int(Role.coordinator)

data Standing is Row { role: Role, district_id: DistrictId? }

// Since a caller signed in, another change may have ended their token, or moved them to another
// district. So each change reads this once it has its turn.
fn standing_of(edit tx: Tx, caller: SignedIn<Login>) -> Standing {
  own = Accounts.readable(caller.owner())
  tx.one<Standing>(
    "select * from {own} where token_hash is not distinct from {caller.id.token_hash}"
  ) else fail token_ended()
}

fn token_ended() -> error.Error { error.new(401, "That token has ended.", code: "token_ended") }

// A duty officer or an admin, who may run call-outs. A coordinator ranks between them, and may not.
pub check Officer { caller: SignedIn<Login> }

data NoInputs {}

pub Officer is verbs.Caller<Login> {
  checks = ["not a coordinator"]

  fn admit(take by: SignedIn<Login>, _: NoInputs, edit tx: Tx) -> Officer {
    match standing_of(edit tx, by).role {
      :duty_officer | :admin => Officer { caller: by }
      :coordinator => fail error.forbidden()
    }
  }
}

// A call-out can't take turns with the changes that end tokens, since those wait for the tree's. So
// this locks the officer's own account, which keeps their token from ending before `tx` does. Call
// it last, so that a long report holds up neither their other call-outs nor their removal.
pub fn Officer.hold_token(self, edit tx: Tx) {
  own = Accounts.writable(@caller.owner())
  _ = tx.execute_one<Int>(
    "select id from {own} where token_hash is not distinct from {@caller.id.token_hash} for update"
  ) else fail token_ended()
}

// Read this after taking the tree's lock.
pub fn reach_of(edit tx: Tx, editor: SignedIn<Login>) -> Reach {
  standing = standing_of(edit tx, editor)
  match standing.role {
    :admin => :everywhere
    :coordinator => :district(standing.district_id else panic("the table requires a district"))
    :duty_officer => fail error.forbidden()
  }
}

// When two districts combine, so do their coordinators.
pub fn move_coordinators(edit tx: Tx, admin: Staff<Login>, from: DistrictId, to: DistrictId) {
  accounts = accounts_to_change(edit tx, admin)
  tx.execute("update {accounts} set district_id = {to} where district_id = {from}")
}

pub type Accounts {}

Accounts is tables.OfMember {
  name = "account"
  member_column = "id"
}

pub fn accounts_to_read(admin: Staff<Login>) -> sql.Rows<Accounts> {
  Accounts.whole().for_staff(admin).read_only()
}

// It's the only way to write an account. These changes take turns with the tree's, so none is saved
// after its token has ended.
pub fn accounts_to_change(
  edit tx: Tx,
  admin: Staff<Login>,
) -> sql.Writable<Accounts, sql.Everyone> {
  store.take_turn(edit tx)
  _ = standing_of(edit tx, http.caller_of_staff(admin))
  Accounts.whole().for_staff(admin)
}
