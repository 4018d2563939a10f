// Who is calling, and which rows they may reach. The service belongs to one supplier, so everyone
// who's signed in may read its business. A table can only be written by the role whose job that is.

import error
import json { Json }
import keys
import sql { Row }
import server/auth
import server/db { Tx }
import server/http { SignedIn, Staff }
import server/row_ids
import server/tables
import server/verbs

// ## Callers

// The library knows a role by its number, and calls the highest "staff". The admin only manages
// accounts, so the jobs below ask for an exact role, and not for a rank.
pub type Role = shipping | planner | admin
pub Role is Json
pub Role is Row

pub check Planner { pub account_id: Int }

pub Planner is verbs.Caller<Text> {
  checks = ["planner"]
  fn admit(take by: SignedIn<Text>, _given: (), edit _tx: verbs.NoDatabase) -> Planner {
    Planner { account_id: account_with_role(by, :planner) }
  }
}

pub check Shipper { pub account_id: Int }

pub Shipper is verbs.Caller<Text> {
  checks = ["shipping"]
  fn admit(take by: SignedIn<Text>, _given: (), edit _tx: verbs.NoDatabase) -> Shipper {
    Shipper { account_id: account_with_role(by, :shipping) }
  }
}

fn account_with_role(caller: SignedIn<Text>, role: Role) -> Int {
  if caller.role != Int(role) { fail error.forbidden("this takes the {role} role") }
  caller.id.to_int() else panic("sign_in gives an account's id")
}

// The first migration adds this account, which is the admin.
pub const admin_id = 1

data TokenOwner is Row { id: Int, role: Role }

// The admin's only token is a setting. Every other account's is stored, as its hash.
pub fn sign_in(request: http.SignInRequest, admin_token: keys.Key) -> auth.SignIn<Text> {
  proof = auth.verify_key("ADMIN_TOKEN", request.bearer(), admin_token) catch e {
    return auth.key_unavailable(e)
  }

  if proof is not none {
    return auth.by_proof_lookup(proof, _ => :found("{admin_id}", Int(Role.admin)))
  }

  auth.by_hash(request.bearer(), hash => {
    owner = Accounts.whole().find_by_token<TokenOwner>("token_hash", hash) else return :unknown

    // An earlier build may have stored one for the admin.
    if owner.id == admin_id { return :unknown }
    :found("{owner.id}", Int(owner.role))
  })
}

// ## Tables

pub type Accounts {}

Accounts is tables.OfMember {
  name = "account"
  member_column = "id"
}

pub fn accounts_for_staff(staff: Staff<Text>) -> sql.Writable<Accounts, sql.Everyone> {
  Accounts.whole().for_staff(staff)
}

pub type Agreements {}
Agreements is tables.Shared { name = "agreement" }

// A change that replies with a row's text needs that row's `Id`, which this line allows.
pub Agreements is row_ids.Table {
  Key = Int
  fn column() -> row_ids.Column { Agreements.whole().ids_in("id") }
}

pub fn agreements() -> sql.Rows<Agreements> { Agreements.rows().read_only() }

pub fn agreements_to_add(_: Planner) -> sql.Writable<Agreements, sql.Everyone> { Agreements.rows() }

// Shows that this transaction holds an agreement's lock. Every write to an agreement's records
// needs one, so those writes take turns, and what each has read is still true when it commits.
pub check Locked { pub agreement_id: Int }

// Call this before reading anything that the write depends on.
pub fn lock_agreement(edit tx: Tx, id: Int) -> Locked {
  found = tx.one<Int>("select id from {Agreements.rows()} where id = {id} for no key update")
  Locked { agreement_id: error.found(found) }
}

pub fn agreement_to_change(_: Planner, locked: Locked) -> sql.Writable<Agreements, sql.Everyone> {
  Agreements.rows().restrict_to("id = {locked.agreement_id}")
}

pub type PriceChanges {}
PriceChanges is tables.Shared { name = "price_change" }

pub fn price_changes(agreement_id: Int) -> sql.Rows<PriceChanges> {
  PriceChanges.rows().where("agreement_id = {agreement_id}").read_only()
}

pub fn price_changes_to_write(
  _: Planner,
  locked: Locked,
) -> sql.Writable<PriceChanges, sql.Everyone> {
  PriceChanges.rows().restrict_to("agreement_id = {locked.agreement_id}")
}

pub type Dispatches {}

Dispatches is tables.Shared {
  name = "dispatch"
  fixed = ["agreement_id", "delivery_note"]
}

pub Dispatches is row_ids.Table {
  Key = Int
  fn column() -> row_ids.Column { Dispatches.whole().ids_in("id") }
}

pub fn all_dispatches() -> sql.Rows<Dispatches> { Dispatches.rows().read_only() }

pub fn dispatches(agreement_id: Int) -> sql.Rows<Dispatches> {
  Dispatches.rows().where("agreement_id = {agreement_id}").read_only()
}

pub fn dispatches_to_write(_: Shipper, locked: Locked) -> sql.Writable<Dispatches, sql.Everyone> {
  Dispatches.rows().restrict_to("agreement_id = {locked.agreement_id}")
}

pub type Corrections {}
Corrections is tables.Shared { name = "correction" }

pub fn corrections(agreement_id: Int) -> sql.Rows<Corrections> {
  Corrections.rows().where("agreement_id = {agreement_id}").read_only()
}

pub fn corrections_to_write(_: Shipper, locked: Locked) -> sql.Writable<Corrections, sql.Everyone> {
  Corrections.rows().restrict_to("agreement_id = {locked.agreement_id}")
}

pub type Schedules {}
Schedules is tables.Shared { name = "schedule" }

pub Schedules is row_ids.Table {
  Key = Int
  fn column() -> row_ids.Column { Schedules.whole().ids_in("id") }
}

// A schedule stands until it's withdrawn. Everything is worked out from those that stand.
pub fn all_standing_schedules() -> sql.Rows<Schedules> {
  Schedules.rows().where("withdrawn_at is null").read_only()
}

pub fn standing_schedules(agreement_id: Int) -> sql.Rows<Schedules> {
  all_standing_schedules().where("agreement_id = {agreement_id}")
}

pub fn schedules_with_withdrawn(agreement_id: Int) -> sql.Rows<Schedules> {
  Schedules.rows().where("agreement_id = {agreement_id}").read_only()
}

pub fn schedules_to_write(_: Planner, locked: Locked) -> sql.Writable<Schedules, sql.Everyone> {
  Schedules.rows().restrict_to("agreement_id = {locked.agreement_id}")
}

pub type Steps {}

Steps is tables.Shared {
  name = "schedule_step"
  fixed = ["schedule_id", "due_on", "wanted"]
}

pub fn all_steps() -> sql.Rows<Steps> { Steps.rows().read_only() }

pub fn steps_to_write(_: Planner, locked: Locked) -> sql.Writable<Steps, sql.Everyone> {
  Steps.rows().restrict_to("agreement_id = {locked.agreement_id}")
}

pub type Acceptances {}
Acceptances is tables.Shared { name = "acceptance" }

pub fn acceptances(agreement_id: Int) -> sql.Rows<Acceptances> {
  Acceptances.rows().where("agreement_id = {agreement_id}").read_only()
}

pub fn acceptances_to_write(_: Planner, locked: Locked) -> sql.Writable<Acceptances, sql.Everyone> {
  Acceptances.rows().restrict_to("agreement_id = {locked.agreement_id}")
}

pub type Claims {}
Claims is tables.Shared { name = "claim" }

pub fn claims(agreement_id: Int) -> sql.Rows<Claims> {
  Claims.rows().where("agreement_id = {agreement_id}").read_only()
}

// Nobody enters a claim. It follows from a planner's change or from shipping's.
pub fn claims_to_write(locked: Locked) -> sql.Writable<Claims, sql.Everyone> {
  Claims.rows().restrict_to("agreement_id = {locked.agreement_id}")
}

pub type ShippingTerms {}

ShippingTerms is tables.Shared {
  name = "shipping_terms"
  fixed = ["agreement_id"]
}

pub fn shipping_terms(agreement_ids: [Int]) -> sql.Rows<ShippingTerms> {
  ShippingTerms.rows().where("agreement_id = any({agreement_ids})").read_only()
}

pub fn shipping_terms_to_write(
  _: Planner,
  locked: Locked,
) -> sql.Writable<ShippingTerms, sql.Everyone> {
  ShippingTerms.rows().restrict_to("agreement_id = {locked.agreement_id}")
}

pub type ClosedDays {}
ClosedDays is tables.Shared { name = "closed_days" }

pub fn closed_days() -> sql.Rows<ClosedDays> { ClosedDays.rows().read_only() }

pub fn closed_days_to_write(_: Planner) -> sql.Writable<ClosedDays, sql.Everyone> {
  ClosedDays.rows()
}
