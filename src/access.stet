// Who is calling, and which rows they may reach. The service belongs to one supplier, so everyone
// who's signed in may read its business. A table can only be written by the role whose job that is.

import error
import json { Json }
import keys
import sql { Row }
import server/auth
import server/http { SignedIn, Staff }
import server/row_ids
import server/tables
import server/verbs

// ## Callers

// The library knows a role by its number, and calls the highest "staff". The admin only manages
// accounts, so the jobs below ask for an exact role, and not for a rank.
pub type Role = shipping | planner | admin
pub Role is Json
pub Role is Row

pub check Planner { pub account_id: Int }

pub Planner is verbs.Caller<Text> {
  checks = ["planner"]
  fn admit(take by: SignedIn<Text>, _given: (), edit _tx: verbs.NoDatabase) -> Planner {
    Planner { account_id: account_with_role(by, :planner) }
  }
}

fn account_with_role(caller: SignedIn<Text>, role: Role) -> Int {
  if caller.role != Int(role) { fail error.forbidden("this takes the {role} role") }
  caller.id.to_int() else panic("sign_in gives an account's id")
}

// The first migration adds this account, which is the admin.
const admin_id: Str = "1"

data TokenOwner is Row { id: Int, role: Role }

// The admin's token is a setting. Every other is stored, as its hash.
pub fn sign_in(request: http.SignInRequest, admin_token: keys.Key) -> auth.SignIn<Text> {
  proof = auth.verify_key("ADMIN_TOKEN", request.bearer(), admin_token) catch e {
    return auth.key_unavailable(e)
  }

  if proof is not none {
    return auth.by_proof_lookup(proof, _ => :found(copy admin_id, Int(Role.admin)))
  }

  auth.by_hash(request.bearer(), hash => {
    owner = Accounts.whole().find_by_token<TokenOwner>("token_hash", hash) else return :unknown
    :found("{owner.id}", Int(owner.role))
  })
}

// ## Tables

pub type Accounts {}

Accounts is tables.OfMember {
  name = "account"
  member_column = "id"
}

pub fn accounts_for_staff(staff: Staff<Text>) -> sql.Writable<Accounts, sql.Everyone> {
  Accounts.whole().for_staff(staff)
}

pub type Agreements {}
Agreements is tables.Shared { name = "agreement" }

// A change that replies with a row's text needs that row's `Id`, which this line allows.
pub Agreements is row_ids.Table {
  Key = Int
  fn column() -> row_ids.Column { Agreements.whole().ids_in("id") }
}

pub fn agreements_to_add(_: Planner) -> sql.Writable<Agreements, sql.Everyone> { Agreements.rows() }
