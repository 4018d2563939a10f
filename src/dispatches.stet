// Shipping staff record each dispatch under its delivery note.
import error
import json { Json }
import sql { Row }
import time { Date }
import server/db { Page, Tx }
import server/http { Created, SignedIn }
import server/row
import server/row_ids { Id }
import server/verbs { Verbs }
import ./access { Dispatches, Shipper }
import ./agreements { Agreement, Paging }
import ./calendar
import ./compensation
import ./units { PositiveQuantity, Quantity }

pub fn add_routes(edit router: http.Router<Text>) {
  router.change("POST /agreements/:id/dispatches", record_dispatch)
  router.query("GET /agreements/:id/dispatches", list_dispatches)
}

pub data Dispatch is Json, Row {
  id: Id<Dispatches>,
  delivery_note: Text,
  shipped_on: Date,
  quantity: Quantity,
  recorded_by: Int,
  recorded_at: Moment,
}

// With other characters, two notes could look alike and both count. A saved one may still have any.
type DeliveryNote = Text
  where 1 <= it.size <= 100 and it.bytes.all(byte => byte is '!'..='~'),
    "must have 1 to 100 ASCII characters, from ! to ~"

data NewDispatch is Json {
  delivery_note: DeliveryNote,
  shipped_on: Date,
  quantity: PositiveQuantity,
}

fn record_dispatch(shipper: Shipper, edit tx: Tx, id: Int, new: NewDispatch) -> Created<Dispatch> {
  locked = access.lock_agreement(edit tx, id)
  agreement = agreements.find(edit tx, id)
  refuse_future_date(new.shipped_on)
  refuse_excess_total(edit tx, agreement, new.quantity)
  if is_recorded(edit tx, id, new.delivery_note) {
    fail error.conflict("that delivery note is already recorded", code: "note_exists")
  }

  added = row.required(tx.execute_one<Dispatch>("""
    insert into {access.dispatches_to_write(shipper, locked)} (
      agreement_id, delivery_note, shipped_on, quantity, recorded_by)
    values ({id}, {new.delivery_note}, {new.shipped_on}, {new.quantity}, {shipper.account_id})
    returning *
    """))

  compensation.update_claims(edit tx, locked, agreement, :dispatch)
  Created(added)
}

// Notes that differ only in the case of their letters are the same.
fn is_recorded(edit tx: Tx, agreement_id: Int, note: DeliveryNote) -> Bool {
  row.required(tx.one<Bool>("""
    select exists (
      select 1 from {access.dispatches(agreement_id)}
      where lower(delivery_note collate "C") = {note.lower_ascii()})
    """))
}

pub fn refuse_future_date(shipped_on: Date) {
  if shipped_on > calendar.today() { fail error.bad_request("shipped_on is in the future") }
}

// For a write that changes the total shipped by `difference`.
pub fn refuse_excess_total(edit tx: Tx, agreement: Agreement, difference: Int) {
  if Quantity.of(shipped(edit tx, agreement) + difference) is none {
    fail error.conflict("the total shipped would be over 999,999,999", code: "total_too_large")
  }
}

// The carmaker can only have received what had left by the day it counted. If a missing dispatch
// were let through, later ones would be taken as received, and requested again while in transit.
pub fn refuse_excess_receipts(
  edit tx: Tx,
  agreement: Agreement,
  received: Quantity,
  issued_on: Date,
) {
  dispatched = shipped(edit tx, agreement, by: issued_on)
  if received > dispatched {
    fail error.conflict(
      "the schedule has {received} received, but only {dispatched} would be dispatched by its date",
      code: "received_exceeds_shipped",
    )
  }
}

fn list_dispatches(_: SignedIn<Text>, edit tx: Tx, id: Int, paging: Paging) -> Page<Dispatch> {
  _ = agreements.find(edit tx, id)
  tx.page<Dispatch>(access.dispatches(id), "id desc", paging.page())
}

// The cumulative quantity that has left the supplier, whether or not it has arrived. With `by`,
// it's the quantity at the end of that day.
pub fn shipped(edit tx: Tx, agreement: Agreement, by: Date? = none) -> Quantity {
  row.required(tx.one<Quantity>("""
    select {agreement.opening_quantity} + coalesce(sum(quantity), 0)::bigint
    from {access.dispatches(agreement.id.value)}
    where {by}::date is null or shipped_on <= {by}
    """))
}
