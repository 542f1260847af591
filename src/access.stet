// Who is calling, and which rows they may reach.

import error
import json { Json }
import keys
import sql { Row }
import server/auth
import server/db { Tx }
import server/http { SignedIn, Staff }
import server/tables
import server/verbs
import ./edits { Reach }
import ./tree { DistrictId }

// In order of rank, since the library knows a role by its number. An admin is its "staff".
pub type Role = duty_officer | coordinator | admin
pub Role is Json
pub Role is Row

// The first migration adds this account, which ADMIN_TOKEN signs in.
pub const first_admin_id = 1

data TokenOwner is Row { id: Int, role: Role }

// The first admin's token is a setting. Every other is stored, as its hash.
pub fn sign_in(request: http.SignInRequest, admin_token: keys.Key) -> auth.SignIn<Text> {
  proof = auth.verify_key("ADMIN_TOKEN", request.bearer(), admin_token) catch e {
    return auth.key_unavailable(e)
  }

  if proof is not none {
    return auth.by_proof_lookup(proof, _ => :found("{first_admin_id}", Int(Role.admin)))
  }

  auth.by_hash(request.bearer(), hash => {
    owner = Accounts.whole().find_by_token<TokenOwner>("token_hash", hash) else return :unknown
    :found("{owner.id}", Int(owner.role))
  })
}

// A coordinator or an admin.
pub type Editor = verbs.HasRole<Text, editor_rank>
const editor_rank = 1
expect editor_rank == Int(Role.coordinator)

data Standing is Row { role: Role, district_id: DistrictId? }

// Read this after taking the tree's lock, since a change can move a coordinator to another
// district.
pub fn reach_of(edit tx: Tx, editor: SignedIn<Text>) -> Reach {
  own = Accounts.readable(editor.owner())
  standing = tx.one<Standing>("select * from {own}") else fail error.forbidden()
  match standing.role {
    :admin => :everywhere
    :coordinator => :district(standing.district_id else panic("the table requires a district"))
    :duty_officer => fail error.forbidden()
  }
}

// When two districts combine, so do their coordinators.
pub fn move_coordinators(edit tx: Tx, admin: Staff<Text>, from: DistrictId, to: DistrictId) {
  tx.execute("update {accounts_for_admin(admin)} set district_id = {to} where district_id = {from}")
}

pub type Accounts {}

Accounts is tables.OfMember {
  name = "account"
  member_column = "id"
}

pub fn accounts_for_admin(admin: Staff<Text>) -> sql.Writable<Accounts, sql.Everyone> {
  Accounts.whole().for_staff(admin)
}
