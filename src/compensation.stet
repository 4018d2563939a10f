// Compensation claims. Each is the difference between what the carmaker owes now and what has been
// claimed before, so no part is charged twice. If demand comes back, that's a credit. If the prices
// change, the difference has an amount and no parts.
import json { Json }
import sql { Row }
import server/db { Page, Tx }
import server/http { SignedIn }
import server/row
import server/verbs { Verbs }
import ./access { Locked }
import ./agreements { Agreement, Paging }
import ./authorization { Authorized }
import ./dispatches
import ./liability { Canceled }
import ./schedules
import ./units { Money, Quantity }

pub fn add_routes(edit router: http.Router<Text>) {
  router.query("GET /agreements/:id/compensation", show_compensation)
  router.query("GET /agreements/:id/claims", list_claims)
}

// The figures that a calculation rests on.
data Basis is Json, Row {
  schedule_id: Int,
  authorized: Authorized,
  wanted: Quantity,
  shipped: Quantity,
}

data Compensation is Json { basis: Basis, canceled: Canceled, amount: Money, currency: Text }

// Returns none if no schedule stands.
fn calculate(edit tx: Tx, agreement: Agreement) -> Compensation? {
  schedule = try schedules.current(edit tx, agreement.id.value)
  basis = Basis {
    schedule_id: schedule.id.value,
    authorized: schedule.authorized,
    wanted: schedules.read_plan(edit tx, schedule).total(),
    shipped: dispatches.shipped(edit tx, agreement),
  }

  canceled = liability.canceled(basis.authorized, basis.wanted, basis.shipped)
  amount = canceled.amount(agreement.part_price, agreement.material_cost)
  Compensation { basis, canceled, amount, currency: agreement.currency }
}

fn show_compensation(_: SignedIn<Text>, edit tx: Tx, id: Int) -> Compensation {
  calculate(edit tx, agreements.find(edit tx, id)) else fail schedules.none_loaded()
}

pub type Cause = schedule | dispatch | correction | withdrawal | price_change
pub Cause is Json
pub Cause is Row

// Any of these may be negative.
data Charge is Json, Row { finished: Int, material_only: Int, amount: Money }
data NewClaim is Row { agreement_id: Int, cause: Cause, basis: Basis, charge: Charge }
data Claim is Json, Row { id: Int, cause: Cause, basis: Basis, charge: Charge, raised_at: Moment }

// Adds a claim if the earlier ones no longer add up to what's owed. Call it at the end of each
// change to an agreement's demand, shipments or prices.
pub fn update_claims(edit tx: Tx, locked: Locked, agreement: Agreement, cause: Cause) {
  // A schedule that stands alone cancels nothing, so withdrawing it leaves nothing to credit.
  owed = calculate(edit tx, agreement) else return
  claimed = row.required(tx.one<Charge>("""
    select
      coalesce(sum(finished), 0)::bigint as finished,
      coalesce(sum(material_only), 0)::bigint as material_only,
      coalesce(sum(amount), 0) as amount
    from {access.claims(locked.agreement_id)}
    """))

  charge = Charge {
    finished: owed.canceled.finished - claimed.finished,
    material_only: owed.canceled.material_only - claimed.material_only,
    amount: owed.amount - claimed.amount,
  }

  if charge.finished == 0 and charge.material_only == 0 and charge.amount == 0 { return }
  new = NewClaim { agreement_id: locked.agreement_id, cause, basis: owed.basis, charge }
  tx.insert(access.claims_to_write(locked), new)
}

fn list_claims(_: SignedIn<Text>, edit tx: Tx, id: Int, paging: Paging) -> Page<Claim> {
  _ = agreements.find(edit tx, id)
  tx.page<Claim>(access.claims(id), "id desc", paging.page())
}
