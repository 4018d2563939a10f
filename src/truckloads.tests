import ./examples { date, plan_of }
import ./shipping_days { PackSize }

fn every_day(pack_size: PackSize) -> ShippingTerms {
  ShippingTerms { ..ShippingTerms.standard(), pack_size }
}

// Plans from day 0. Each load is its day, its quantity and its packs.
fn loads_of(
  plan: Plan,
  shipped: Quantity,
  terms: ShippingTerms,
  through: Int,
) -> List<(Int, Int, Int)> {
  outlook(plan, shipped, terms, Set(), date(0), date(through)).loads.map(load => {
    (time.days_between(date(0), load.ship_on), Int(load.quantity), Int(load.packs))
  })
}

test "a pack's surplus counts toward the next load, and only the last pack is part-filled" {
  plan = plan_of(0, [(0, 10), (1, 38), (2, 1), (3, 60)])
  expect loads_of(plan, 0, every_day(48), 9) == [(0, 48, 1), (2, 48, 1), (3, 13, 1)]
}

test "there's no load for parts that have left, or for an empty schedule" {
  plan = plan_of(500, [(-1, 100), (1, 100)])
  expect loads_of(plan, 630, every_day(1), 9) == [(1, 70, 70)]
  expect outlook(plan, each(700, 900), every_day(48), Set(), date(0), date(9)).is_empty()
  expect outlook(plan_of(500, []), 500, every_day(48), Set(), date(0), date(9)).is_empty()
}

test "a pack isn't filled with an increase that wasn't accepted" {
  plan = plan_of(0, [(0, 150)]).replacing(plan_of(0, [(0, 100)]), date(0), 14)
  expect loads_of(plan, 0, every_day(48), 0) == [(0, 100, 3)]
  expect outlook(plan, 0, every_day(48), Set(), date(0), date(0)).unaccepted == 50
}

test "parts that are behind wait for the next shipping day" {
  terms = ShippingTerms { transit_days: 2, pack_size: 1, pickup_days: [:thu] }
  plan = plan_of(0, [(4, 10), (5, 20), (12, 40)])
  expect outlook(plan, 0, terms, Set(), date(0), date(2))
    == Outlook { behind: 10, unaccepted: 0, loads: [] }
  expect loads_of(plan, 0, terms, 3) == [(3, 30, 30)]
}

test "rounding up never takes a load past the largest total" {
  plan = plan_of(0, [(0, 999_999_999)])
  expect loads_of(plan, 0, every_day(1_000_000), 0) == [(0, 999_999_999, 1000)]
}
