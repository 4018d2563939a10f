// Shipping staff correct a dispatch that was mistyped, lost or sent back. A quantity of 0 cancels
// it. Each correction keeps what it replaced.
import error
import json { Json }
import sql { Row }
import time { Date }
import server/db { Page, Tx }
import server/http { SignedIn }
import server/verbs { Verbs }
import ./access { Shipper }
import ./agreements { Paging }
import ./compensation
import ./dispatches { Dispatch }
import ./schedules
import ./units { Label, Quantity }

pub fn add_routes(edit router: http.Router<Text>) {
  router.change("PUT /agreements/:id/dispatches/:dispatch_id", correct_dispatch)
  router.query("GET /agreements/:id/corrections", list_corrections)
}

data NewCorrection is Json { shipped_on: Date, quantity: Quantity, reason: Label }

fn correct_dispatch(
  shipper: Shipper,
  edit tx: Tx,
  id: Int,
  dispatch_id: Int,
  new: NewCorrection,
) -> Dispatch {
  locked = access.lock_agreement(edit tx, id)
  agreement = agreements.find(edit tx, id)
  before = error.found(tx.find<Dispatch>(access.dispatches(id), dispatch_id))
  dispatches.refuse_future_date(new.shipped_on)
  dispatches.refuse_excess_total(edit tx, agreement, new.quantity - before.quantity)

  after = Dispatch { ..copy before, shipped_on: new.shipped_on, quantity: new.quantity }
  tx.save(access.dispatches_to_write(shipper, locked), before, after)
  tx.execute("""
    insert into {access.corrections_to_write(shipper, locked)} (
      agreement_id, dispatch_id, old_shipped_on, old_quantity, reason, corrected_by)
    values (
      {id}, {dispatch_id}, {before.shipped_on}, {before.quantity}, {new.reason},
      {shipper.account_id})
    """)

  if schedules.current(edit tx, id) is some(schedule) {
    dispatches.refuse_excess_receipts(edit tx, agreement, schedule.received, schedule.issued_on)
  }

  compensation.update_claims(edit tx, locked, agreement, :correction)
  after
}

data Correction is Json, Row {
  id: Int,
  dispatch_id: Int,
  old_shipped_on: Date,
  old_quantity: Quantity,
  reason: Text,
  corrected_by: Int,
  corrected_at: Moment,
}

fn list_corrections(_: SignedIn<Text>, edit tx: Tx, id: Int, paging: Paging) -> Page<Correction> {
  _ = agreements.find(edit tx, id)
  tx.page<Correction>(access.corrections(id), "id desc", paging.page())
}
