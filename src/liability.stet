// Who pays for canceled demand.
must only panic explicitly

import json { Json }
import time { Date }
import ./authorization { Authorized }
import ./plan { Plan }
import ./units { Days, Money, Price, Quantity, max_quantity }

// Parts that a schedule once asked for, and that are now neither wanted nor shipped.
pub data Canceled is Json {
  finished: Quantity,       // authorized for production, so the carmaker pays their price
  material_only: Quantity,  // authorized only for raw material, so the carmaker pays for that
  unauthorized: Quantity,   // only forecast, so the supplier bears any cost
} where finished + material_only + unauthorized <= max_quantity

// `wanted` is the current schedule's cumulative total, so parts that are only put off aren't
// canceled. Nor are those that have left, which are invoiced as usual.
pub fn canceled(authorized: Authorized, wanted: Quantity, shipped: Quantity) -> Canceled {
  spec sold = max(wanted, shipped)

  // Think of the parts as numbered from 1. Those above `sold` fall into the three groups in order,
  // and each is in the group of the highest authorization that reaches it.
  claim every part: Int {
    if part > sold {
      (part <= sold + result.finished) == (part <= authorized.production)
        and (part <= sold + result.finished + result.material_only) == (part <= authorized.material)
        and (part <= sold + result.total()) == (part <= authorized.forecast)
    }
  }

  taken = max(wanted, shipped)
  made = max(authorized.production, taken)
  bought = max(authorized.material, taken)
  Canceled {
    finished: made - taken,
    material_only: bought - made,
    unauthorized: max(authorized.forecast, taken) - bought,
  }
}

spec fn Canceled.total(self) -> Int { @finished + @material_only + @unauthorized }

// What the carmaker owes for them.
pub fn Canceled.amount(self, part_price: Price, material_cost: Price) -> Money {
  claim result.units == @finished * part_price.units + @material_only * material_cost.units

  Money(part_price) * @finished + Money(material_cost) * @material_only
}

// The carmaker never pays more than it would have by taking the authorized parts that it canceled,
// and the supplier never pays.
pub proof fn costs_no_more_than_the_parts(
  authorized: Authorized,
  wanted: Quantity,
  shipped: Quantity,
  part_price: Price,
  material_cost: Price,
) {
  require material_cost <= part_price
  claim 0
    <= canceled(authorized, wanted, shipped).amount(part_price, material_cost).units
    <= max(authorized.material - max(wanted, shipped), 0) * part_price.units
}

// Nothing is owed while only one schedule stands.
pub proof fn a_first_schedule_cancels_nothing(
  plan: Plan,
  issued_on: Date,
  production_days: Days,
  material_days: Days,
  shipped: Quantity,
) {
  require production_days <= material_days

  spec authorized = authorization.nothing.after(plan, issued_on, production_days, material_days)
  claim canceled(authorized, plan.total(), shipped).total() == 0
}
