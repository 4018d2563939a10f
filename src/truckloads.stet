// Turns what's binding in a plan into truckloads of whole packs, on the days that they must leave.
import json { Json }
import time { Date }
import ./netting { unshipped }
import ./plan { Plan }
import ./shipping_days { ShippingTerms }
import ./units { Quantity }

pub data Truckload is Json { ship_on: Date, arrives_on: Date, quantity: Quantity, packs: Quantity }

// What shipping has to know of one agreement.
pub data Outlook is Json {
  behind: Quantity,      // binding, and past its day to ship by
  unaccepted: Quantity,  // due, but waiting for a planner
  loads: List<Truckload>,
}

pub fn Outlook.is_empty(self) -> Bool { @behind == 0 and @unaccepted == 0 and @loads.is_empty() }

pub fn outlook(
  plan: Plan,
  shipped: Quantity,
  terms: ShippingTerms,
  closed: Set<Int>,
  today: Date,
  through: Date,
) -> Outlook {
  require plan.received <= shipped

  claim result.loads == plan_truckloads(plan, shipped, terms, closed, today, through)

  // What's behind is just what was agreed to ship by yesterday and hasn't left.
  spec yesterday = today.day_number() - 1
  claim every step in plan.steps {
    if terms.must_ship(closed, step.day(), yesterday) { shipped + result.behind >= step.agreed }
  }

  claim result.behind == 0 or any step in plan.steps {
    terms.must_ship(closed, step.day(), yesterday) and shipped + result.behind == step.agreed
  }

  // If the first `count` lines are those to ship by `through`, this is their due less their
  // binding.
  claim every count in 0..=plan.steps.size {
    if every at, step in plan.steps {
      (at < count) == terms.must_ship(closed, step.day(), through.day_number())
    } {
      result.unaccepted
        == max(plan.wanted_before(count), shipped) - max(plan.agreed_before(count), shipped)
    }
  }

  last_missed = terms.last_due(closed, today.day_number() - 1)
  last_listed = terms.last_due(closed, through.day_number())
  Outlook {
    behind: unshipped(plan.agreed_by(last_missed), shipped),
    unaccepted: unshipped(plan.wanted_by(last_listed), shipped)
      - unshipped(plan.agreed_by(last_listed), shipped),
    loads: plan_truckloads(plan, shipped, terms, closed, today, through),
  }
}

spec fn loaded_by(loads: [Truckload], day: Int) -> Int {
  loads.sum(load => if load.ship_on.day_number() <= day { Int(load.quantity) } else { 0 })
}

fn plan_truckloads(
  plan: Plan,
  shipped: Quantity,
  terms: ShippingTerms,
  closed: Set<Int>,
  today: Date,
  through: Date,
) -> List<Truckload> {
  require plan.received <= shipped

  // After each shipping day, all that was agreed to ship by then has left.
  claim every day in today.day_number()..=through.day_number() {
    every step in plan.steps {
      if terms.is_shipping_day(closed, day) and terms.must_ship(closed, step.day(), day) {
        shipped + loaded_by(result, day) >= step.agreed
      }
    }
  }

  // The loads so far exceed what that took by less than a pack, and there are none if it had left.
  claim every day: Int {
    loaded_by(result, day) == 0 or any step in plan.steps {
      terms.must_ship(closed, step.day(), day)
        and shipped < step.agreed
        and shipped + loaded_by(result, day) < step.agreed + terms.pack_size
    }
  }

  // They never take the total shipped beyond what's agreed on the whole schedule.
  spec total = shipped + result.sum(load => load.quantity)
  claim result.is_empty() or total <= plan.agreed_total()

  // Each has a shipping day of its own, earliest first.
  claim every at in 1..result.size {
    result[at - 1].ship_on.day_number() < result[at].ship_on.day_number()
  }

  claim every load in result {
    today.day_number() <= load.ship_on.day_number() <= through.day_number()
      and terms.is_shipping_day(closed, load.ship_on.day_number())
      and load.arrives_on.day_number() == load.ship_on.day_number() + terms.transit_days
  }

  // No pack is empty, and only one that finishes the schedule is part-filled.
  claim every at, load in result {
    load.quantity > 0
      and load.packs == load.quantity.ceil_div(terms.pack_size)
      and (load.quantity == load.packs * terms.pack_size
        or (at == result.size - 1 and total == plan.agreed_total()))
  }

  var loads = List<Truckload>(), sent = shipped
  for done, ship_on in today.through(through) {
    invariant sent == shipped + loads.sum(load => load.quantity)
    invariant loads.is_empty() or sent <= plan.agreed_total()
    invariant every load in loads { load.ship_on.day_number() < today.day_number() + done }
    invariant every other: Int {
      if other >= today.day_number() + done { shipped + loaded_by(loads, other) == sent }
    }

    invariant every other in today.day_number()..today.day_number() + done {
      every step in plan.steps {
        if terms.is_shipping_day(closed, other) and terms.must_ship(closed, step.day(), other) {
          shipped + loaded_by(loads, other) >= step.agreed
        }
      }
    }

    day = ship_on.day_number()
    if not terms.ships_on(closed, day) { continue }

    needed = plan.agreed_by(terms.last_due(closed, day)) - sent
    if needed <= 0 { continue }

    packs = needed.ceil_div(terms.pack_size)
    quantity = min(packs * terms.pack_size, plan.agreed_total() - sent)
    arrives_on = ship_on.plus_days(terms.transit_days) else panic("it's long before the year 9999")
    loads.push(Truckload { ship_on, arrives_on, quantity, packs })
    sent += quantity
  }

  loads
}
