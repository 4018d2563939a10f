// An agreement's shipping terms, and the closed days of all agreements.
import tasks
import server/scenarios { anonymous }
import ./supplier { admin, closed_json, every_day, shipping_json, with_supplier }

with scenarios

test "a planner replaces one agreement's shipping terms, which show their days in order" {
  with_supplier(supplier => {
    other = supplier.with_agreement("SA-2")
    expect supplier.get("shipping-terms").body == shipping_json(0, 1)

    set = supplier.set_shipping(3, 48, ["thu", "mon"])
    expect set.status() == 200 and set.body == shipping_json(3, 48, ["mon", "thu"])
    expect supplier.shipping.get("{supplier.path}/shipping-terms").body == set.body

    expect supplier.set_shipping(90, 1_000_000, ["sun"]).status() == 200
    expect supplier.get("shipping-terms").body == shipping_json(90, 1_000_000, ["sun"])
    expect other.get("shipping-terms").body == shipping_json(0, 1)
  })
}

test "shipping terms from anyone else, or that make no sense, change nothing" {
  with_supplier(supplier => {
    saved = supplier.set_shipping(3, 48, ["mon"]).body
    supplier.expect_only(:planner, other => other.set_shipping(1, 1))
    unknown = supplier.on_agreement(99)
    expect unknown.set_shipping(1, 1).status() == 404
    expect unknown.get("shipping-terms").status() == 404

    for body in [
      shipping_json(-1, 1),
      shipping_json(91, 1),
      shipping_json(0, 0),
      shipping_json(0, 1_000_001),
      shipping_json(0, 1, []),
      shipping_json(0, 1, ["mon", "tue", "mon"]),
      shipping_json(0, 1, ["Monday"]),
      `{"pack_size": 1, "pickup_days": ["mon"]}`,
      `{"transit_days": 0, "pickup_days": ["mon"]}`,
      `{"transit_days": 0, "pack_size": 1}`,
    ] {
      expect supplier.planner.put("{supplier.path}/shipping-terms", body).status() == 400
    }

    expect supplier.get("shipping-terms").body == saved
  })
}

test "of shipping terms that are set at the same time, one is kept whole" {
  with_supplier(supplier => {
    replies = simulate(only: [], () => tasks.map_index(2, i => {
      supplier.set_shipping(i, i + 1, [every_day[i]]).body
    }))

    expect replies == [shipping_json(0, 1, ["mon"]), shipping_json(1, 2, ["tue"])]
    expect replies.has(supplier.get("shipping-terms").body)
  })
}

// ## Closed days

test "a planner replaces the closed days, which are shown earliest first" {
  with_supplier(supplier => {
    expect supplier.shipping.get("/closed-days").body == `{"dates":[]}`
    set = supplier.close([9, -3, 2])
    expect set.status() == 200 and set.body == closed_json([-3, 2, 9])
    expect supplier.shipping.get("/closed-days").body == set.body

    for days in [List.filled_by(500, i => i + 10), []] {
      expect supplier.close(days).body == closed_json(days)
      expect admin().get("/closed-days").body == closed_json(days)
    }
  })
}

test "closed days from anyone else, or that make no sense, change nothing" {
  with_supplier(supplier => {
    saved = supplier.close([4]).body
    supplier.expect_only(:planner, other => other.close([]))
    expect supplier.close([1, 2, 1]).status() == 400
    expect supplier.close(List.filled_by(501, i => i)).status() == 400
    for body in [
      `{}`,
      `{"dates": null}`,
      `{"dates": ["2027-02-30"]}`,
      `{"dates": ["0000-12-31"]}`,
    ] {
      expect supplier.planner.put("/closed-days", body).status() == 400
    }

    expect supplier.planner.get("/closed-days").body == saved
    expect anonymous().get("/closed-days").status() == 401
  })
}

test "of closed days that are set at the same time, one list is kept whole" {
  with_supplier(supplier => {
    replies = simulate(only: [], () => tasks.map_index(2, i => supplier.close([i, 5]).body))
    expect replies == [closed_json([0, 5]), closed_json([1, 5])]
    expect replies.has(supplier.planner.get("/closed-days").body)
  })
}
