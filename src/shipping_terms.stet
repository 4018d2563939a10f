// Planners say how an agreement's parts travel. Unlike its other terms, these can change.
import sql { Row }
import server/db { Tx }
import server/http { SignedIn }
import server/verbs { Verbs }
import ./access { Planner }
import ./agreements
import ./shipping_days { ShippingTerms }

pub fn add_routes(edit router: http.Router<Text>) {
  router.change("PUT /agreements/:id/shipping-terms", set_terms)
  router.query("GET /agreements/:id/shipping-terms", show_terms)
}

fn set_terms(planner: Planner, edit tx: Tx, id: Int, new: ShippingTerms) -> ShippingTerms {
  locked = access.lock_agreement(edit tx, id)
  pickup_days = new.pickup_days.sorted_by(day => Int(day))
  tx.execute("""
    insert into {access.shipping_terms_to_write(planner, locked)} (
      agreement_id, transit_days, pack_size, pickup_days)
    values ({id}, {new.transit_days}, {new.pack_size}, {pickup_days}::text[])
    on conflict (agreement_id) do update set
      transit_days = excluded.transit_days, pack_size = excluded.pack_size,
      pickup_days = excluded.pickup_days
    """)

  of_agreement(edit tx, id)
}

fn show_terms(_: SignedIn<Text>, edit tx: Tx, id: Int) -> ShippingTerms {
  _ = agreements.find(edit tx, id)
  of_agreement(edit tx, id)
}

pub fn of_agreement(edit tx: Tx, agreement_id: Int) -> ShippingTerms {
  of_agreements(edit tx, [agreement_id])[0]
}

data Saved is Row { agreement_id: Int, terms: ShippingTerms }

// The terms of each of these agreements, in the same order.
pub fn of_agreements(edit tx: Tx, agreement_ids: [Int]) -> List<ShippingTerms> {
  saved = tx.all<Saved>("select * from {access.shipping_terms(agreement_ids)}")
  agreement_ids.map(id => {
    saved.first_where(row => row.agreement_id == id)?.terms else ShippingTerms.standard()
  })
}
