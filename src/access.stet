// Who is calling, and which rows they may reach. A statement takes each table from one of these
// functions, and the library adds the owner's condition, so a handler can't forget it.

import json { Json }
import keys
import sql { Row }
import server/auth
import server/http { MaybeStaff, SignedIn, Staff }
import server/row_ids
import server/tables

// ## Callers
// In order of rank, since the library knows a role by its number.
pub type Role = guest | producer | admin
pub Role is Json
pub Role is Row

pub type Admin = Staff<Text>

// The first migration adds this account, which is an administrator.
const admin_id: Str = "1"

data TokenOwner is Row { id: Int, role: Role }

// The admin's token is a setting. Every other is stored, as its hash.
pub fn sign_in(request: http.SignInRequest, admin_token: keys.Key) -> auth.SignIn<Text> {
  proof = auth.verify_key("ADMIN_TOKEN", request.bearer(), admin_token) catch e {
    return auth.key_unavailable(e)
  }

  if proof is not none {
    return auth.by_proof_lookup(proof, _ => :found(copy admin_id, Int(Role.admin)))
  }

  auth.by_hash(request.bearer(), hash => {
    owner = Accounts.whole().find_by_token<TokenOwner>("token_hash", hash) else return :unknown
    :found("{owner.id}", Int(owner.role))
  })
}

// ## Tables

pub type Accounts {}

Accounts is tables.OfMember {
  name = "account"
  member_column = "id"
}

pub fn all_accounts(admin: Admin) -> sql.Writable<Accounts, sql.Everyone> {
  Accounts.whole().for_staff(admin)
}

// Anyone may read a place's clock rules, and only an administrator changes them.
pub type Places {}
Places is tables.Shared { name = "place" }

pub Places is row_ids.Table {
  Key = Int
  fn column() -> row_ids.Column { Places.whole().ids_in("id") }
}

pub type ClockChanges {}
ClockChanges is tables.Shared { name = "clock_change" }

pub fn places() -> sql.Rows<Places> { Places.rows().read_only() }
pub fn clock_changes() -> sql.Rows<ClockChanges> { ClockChanges.rows().read_only() }
pub fn all_places(_: Admin) -> sql.Writable<Places, sql.Everyone> { Places.rows() }

pub fn all_clock_changes(_: Admin) -> sql.Writable<ClockChanges, sql.Everyone> {
  ClockChanges.rows()
}
