// An agreement holds the terms on which one carmaker buys one part. Only its prices
// (prices.stet) and its opening quantity (opening_quantities.stet) change. So do its shipping
// terms, which are kept apart (shipping_terms.stet).
import error
import json { Json }
import sql { Row }
import server/db { Page, Tx }
import server/http { Created, SignedIn }
import server/owned
import server/row_ids { Id }
import server/verbs { Verbs }
import ./access { Agreements, Planner }
import ./units { Days, Label, Price, Quantity }

pub fn add_routes(edit router: http.Router<Text>) {
  router.change("POST /agreements", add_agreement)
  router.read("GET /agreements", list_agreements)
  router.query("GET /agreements/:id", show_agreement)
}

// Reads a list's `after` and `limit` from the query string.
pub type Paging = owned.Wanted<100>

type Currency = Text
  where it.size == 3 and it.bytes.all(letter => letter is 'A'..='Z'),
    "must be three capital letters, such as EUR"

pub data Agreement is Json, Row {
  id: Id<Agreements>,
  carmaker: Text,
  reference: Text,
  part: Text,
  opening_quantity: Quantity,  // what was shipped before this service kept count
  frozen_days: Days,
  production_days: Days,
  material_days: Days,
  currency: Text,
  part_price: Price,
  material_cost: Price,  // of the raw material for one part
}

data NewAgreement is Json {
  carmaker: Label,
  reference: Label,
  part: Label,
  opening_quantity: Quantity = 0,
  frozen_days: Days,
  production_days: Days,
  material_days: Days,
  currency: Currency,
  part_price: Price,
  material_cost: Price,
}

fn add_agreement(planner: Planner, edit tx: Tx, new: NewAgreement) -> Created<Agreement> {
  if new.material_days < new.production_days {
    fail error.bad_request("material_days can't be less than production_days")
  }

  check_prices(new.part_price, new.material_cost)
  added = tx.execute_one<Agreement>("""
    insert into {access.agreements_to_add(planner)} (
      carmaker, reference, part, opening_quantity, frozen_days, production_days, material_days,
      currency, part_price, material_cost)
    values (
      {new.carmaker}, {new.reference}, {new.part}, {new.opening_quantity}, {new.frozen_days},
      {new.production_days}, {new.material_days}, {new.currency}, {new.part_price},
      {new.material_cost})
    on conflict (carmaker, reference, part) do nothing returning *
    """)
    else fail error.conflict("that agreement already exists", code: "agreement_exists")

  Created(added)
}

pub fn check_prices(part_price: Price, material_cost: Price) {
  if material_cost > part_price {
    fail error.bad_request("material_cost can't be more than part_price")
  }
}

fn list_agreements(_: SignedIn<Text>, paging: Paging) -> Page<Agreement> {
  db.page<Agreement>(access.agreements(), "id", paging.page())
}

fn show_agreement(_: SignedIn<Text>, edit tx: Tx, id: Int) -> Agreement { find(edit tx, id) }

// Fails with 404 if there's none.
pub fn find(edit tx: Tx, id: Int) -> Agreement {
  error.found(tx.find<Agreement>(access.agreements(), id))
}
