// A planner puts right a mistyped opening quantity.
//
// Each schedule was checked against the total shipped, and its claims were worked out from that. So
// this is only allowed while none stands, when nothing is due or owed.
import error
import json { Json }
import server/db { Tx }
import server/http
import server/verbs { Verbs }
import ./access { Planner }
import ./agreements { Agreement }
import ./dispatches
import ./schedules
import ./units { Quantity }

pub fn add_routes(edit router: http.Router<Text>) {
  router.change("PUT /agreements/:id/opening-quantity", set_opening_quantity)
}

data NewOpening is Json { opening_quantity: Quantity }

fn set_opening_quantity(planner: Planner, edit tx: Tx, id: Int, new: NewOpening) -> Agreement {
  locked = access.lock_agreement(edit tx, id)
  before = agreements.find(edit tx, id)
  if schedules.current(edit tx, id) is not none {
    fail error.conflict(
      "the agreement's schedules have to be withdrawn first",
      code: "schedule_stands",
    )
  }

  dispatches.refuse_excess_total(edit tx, before, new.opening_quantity - before.opening_quantity)
  after = Agreement { ..copy before, opening_quantity: new.opening_quantity }
  tx.save(access.agreement_to_change(planner, locked), before, after)
  after
}
