// A planner changes an agreement's prices, which apply at once. Each change keeps what it replaced.
import json { Json }
import sql { Row }
import server/db { Page, Tx }
import server/http { SignedIn }
import server/verbs { Verbs }
import ./access { Planner }
import ./agreements { Agreement, Paging }
import ./compensation
import ./units { Label, Price }

pub fn add_routes(edit router: http.Router<Text>) {
  router.change("PUT /agreements/:id/prices", set_prices)
  router.query("GET /agreements/:id/price-changes", list_price_changes)
}

data NewPrices is Json { part_price: Price, material_cost: Price, reason: Label }

fn set_prices(planner: Planner, edit tx: Tx, id: Int, new: NewPrices) -> Agreement {
  agreements.check_prices(new.part_price, new.material_cost)
  locked = access.lock_agreement(edit tx, id)
  before = agreements.find(edit tx, id)
  after = Agreement { ..copy before, part_price: new.part_price, material_cost: new.material_cost }
  if after == before { return after }

  tx.save(access.agreement_to_change(planner, locked), before, after)
  tx.execute("""
    insert into {access.price_changes_to_write(planner, locked)} (
      agreement_id, old_part_price, old_material_cost, part_price, material_cost, reason,
      changed_by)
    values (
      {id}, {before.part_price}, {before.material_cost}, {after.part_price}, {after.material_cost},
      {new.reason}, {planner.account_id})
    """)

  compensation.update_claims(edit tx, locked, after, :price_change)
  after
}

data PriceChange is Json, Row {
  id: Int,
  old_part_price: Price,
  old_material_cost: Price,
  part_price: Price,
  material_cost: Price,
  reason: Text,
  changed_by: Int,
  changed_at: Moment,
}

fn list_price_changes(
  _: SignedIn<Text>,
  edit tx: Tx,
  id: Int,
  paging: Paging,
) -> Page<PriceChange> {
  _ = agreements.find(edit tx, id)
  tx.page<PriceChange>(access.price_changes(id), "id desc", paging.page())
}
