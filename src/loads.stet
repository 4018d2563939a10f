// Turns what's binding in a plan into loads of whole packs, on the days that they have to leave.
import json { Json }
import time { Date }
import ./netting { unshipped }
import ./plan { Plan }
import ./shipping_days { ShippingTerms }
import ./units { Quantity }

pub data Load is Json { ship_on: Date, arrives_on: Date, quantity: Quantity, packs: Quantity }

// What shipping has to know of one agreement.
pub data Outlook is Json {
  behind: Quantity,      // binding, and past its day to ship by
  unaccepted: Quantity,  // due, but waiting for a planner
  loads: List<Load>,
}

pub fn Outlook.is_empty(self) -> Bool { @behind == 0 and @unaccepted == 0 and @loads.is_empty() }

pub fn outlook(
  plan: Plan,
  shipped: Quantity,
  terms: ShippingTerms,
  closed: Set<Int>,
  today: Date,
  through: Date,
) -> Outlook {
  last_missed = terms.last_due(closed, today.day_number() - 1)
  last_listed = terms.last_due(closed, through.day_number())
  Outlook {
    behind: unshipped(plan.agreed_by(last_missed), shipped),
    unaccepted: unshipped(plan.wanted_by(last_listed), shipped)
      - unshipped(plan.agreed_by(last_listed), shipped),
    loads: plan_loads(plan, shipped, terms, closed, today, through),
  }
}

fn plan_loads(
  plan: Plan,
  shipped: Quantity,
  terms: ShippingTerms,
  closed: Set<Int>,
  today: Date,
  through: Date,
) -> List<Load> {
  var loads = List<Load>(), sent = shipped
  for ship_on in today.through(through) {
    day = ship_on.day_number()
    if not terms.ships_on(closed, day) { continue }

    needed = plan.agreed_by(terms.last_due(closed, day)) - sent
    if needed <= 0 { continue }

    packs = needed.ceil_div(terms.pack_size)
    quantity = min(packs * terms.pack_size, plan.agreed_total() - sent)
    arrives_on = ship_on.plus_days(terms.transit_days) else panic("it's long before the year 9999")
    loads.push(Load { ship_on, arrives_on, quantity, packs })
    sent += quantity
  }

  loads
}
