// Changing an agreement's prices.
import json
import server/scenarios { anonymous, wait }
import ../examples { on }
import ./supplier { prices_json, race, with_supplier }

with scenarios

test "a planner changes an agreement's prices, and that's recorded once" {
  with_supplier(today: on("2027-01-07"), supplier => {
    expect supplier.price_changes() == []
    before = supplier.planner.get(supplier.path).body
    set = supplier.set_prices("12.10", "4.25")
    expect set.status() == 200
    expect set.body == before.replace("12.50", "12.10").replace("4.00", "4.25")
    expect supplier.shipping.get(supplier.path).body == set.body
    expect supplier.shipping.get("/agreements").json_at("items.0") == set.body

    listed = supplier.shipping.get("{supplier.path}/price-changes")
    changed_at = listed.text_at("items.0.changed_at")
    expect changed_at.starts_with("2027-01-07T09:00")
    expect listed.json_at("items")
      == `[{"id":1,"old_part_price":12.50,"old_material_cost":4.00,"part_price":12.10,`
        + `"material_cost":4.25,"reason":"2027 prices","changed_by":2,"changed_at":`
        + "{json.quote(changed_at)}}]"

    for body in [prices_json("12.10", "4.25"), prices_json("12.1", "4.25", "another reason")] {
      again = supplier.planner.put("{supplier.path}/prices", body)
      expect again.status() == 200 and again.body == set.body
      expect supplier.get("price-changes").body == listed.body
    }
  })
}

test "prices from anyone else, or that make no sense, change nothing" {
  with_supplier(today: on("2027-01-07"), supplier => {
    before = supplier.planner.get(supplier.path).body
    supplier.expect_only(:planner, other => other.set_prices("12.10", "4.25"))
    expect anonymous().get("{supplier.path}/price-changes").status() == 401
    unknown = supplier.on_agreement(99)
    expect unknown.set_prices("12.10", "4.25").status() == 404
    expect unknown.get("price-changes").status() == 404

    for body in [
      prices_json("-1", "0"),
      prices_json("12.105", "4.25"),
      prices_json("10000000.01", "4.25"),
      prices_json("12.10", "-0.01"),
      prices_json("12.10", "4.255"),
      prices_json("4.00", "4.01"),
      prices_json("12.10", "4.25", ""),
      prices_json("12.10", "4.25", "steel "),
      prices_json("12.10", "4.25", "st\u{0}eel"),
      prices_json("12.10", "4.25", "x".repeat(101)),
      prices_json("12.50", "4.00", ""),
      `{"material_cost": 4.25, "reason": "steel"}`,
      `{"part_price": 12.10, "reason": "steel"}`,
      `{"part_price": 12.10, "material_cost": 4.25}`,
      `{"part_price": 12.10, "material_cost": 4.25, "reason": "steel", "currency": "EUR"}`,
    ] {
      expect supplier.planner.put("{supplier.path}/prices", body).status() == 400
    }

    expect supplier.planner.get(supplier.path).body == before and supplier.price_changes() == []
    expect supplier.set_prices("10000000.00", "10000000.00").status() == 200
    expect supplier.price_changes() == ["12.50/4.00 to 10000000.00/10000000.00"]
  })
}

test "a cut is claimed at the new prices, even of parts that were authorized earlier" {
  with_supplier(today: on("2027-01-07"), supplier => {
    supplier.load_release_1()
    supplier.cut_at_new_prices()
  })
}

test "a claim and its credit are at the latest of several prices" {
  with_supplier(today: on("2027-01-07"), supplier => {
    supplier.load_release_1()
    expect supplier.set_prices("12.10", "4.25").status() == 200
    expect supplier.set_prices("13.00", "5.00").status() == 200
    expect supplier.price_changes() == ["12.10/4.25 to 13.00/5.00", "12.50/4.00 to 12.10/4.25"]

    _ = supplier.load_release_2()
    expect supplier.ship("N1", on("2027-01-07"), 150).status() == 201
    expect supplier.claims() == ["schedule 5900.00", "dispatch -650.00"]
    expect supplier.get("compensation").json_at("amount") == "5250.00"
  })
}

test "each agreement has its own prices, even for the same carmaker and part" {
  with_supplier(today: on("2027-01-07"), first => {
    second = first.with_agreement("SA-2")
    for supplier in [first, second] { supplier.load_release_1() }
    expect first.set_prices("12.50", "0.00").status() == 200
    for supplier in [first, second] { _ = supplier.load_release_2() }
    expect first.claims() == ["schedule 3750.00"] and second.claims() == ["schedule 5350.00"]
    expect second.price_changes() == []

    // Material that was claimed for nothing is charged once it has a cost.
    expect first.set_prices("12.50", "4.00").status() == 200
    expect first.claims() == ["schedule 3750.00", "price_change 1600.00"]
    expect second.claims() == ["schedule 5350.00"]
  })
}

test "new prices for parts that were already claimed are made up by one claim or credit" {
  with_supplier(today: on("2027-01-07"), supplier => {
    supplier.load_release_1()
    id = supplier.load_release_2()
    first = supplier.get("claims").json_at("items.0")
    expect supplier.set_prices("12.10", "4.25").status() == 200
    expect supplier.get("compensation").json_at("amount") == "5330.00"

    claims = supplier.get("claims")
    expect claims.json_at("items.0.charge") == `{"finished":0,"material_only":0,"amount":-20.00}`
    expect claims.json_at("items.1") == first

    // The second of these changes leaves just as much owed.
    expect supplier.set_prices("13.00", "5.00").status() == 200
    expect supplier.set_prices("17.00", "2.00").status() == 200
    expect supplier.withdraw(id).status() == 201
    expect supplier.claims()
      == ["schedule 5350.00", "price_change -20.00", "price_change 570.00", "withdrawal -5900.00"]
  })
}

test "a retried change of prices gets its first reply, and doesn't undo a later one" {
  with_supplier(supplier => {
    keyed = supplier.with_key("k")
    first = keyed.set_prices("12.10", "4.25")
    expect supplier.set_prices("13.00", "5.00").status() == 200
    expect keyed.set_prices("12.10", "4.25").body == first.body
    expect supplier.price_changes() == ["12.10/4.25 to 13.00/5.00", "12.50/4.00 to 12.10/4.25"]
  })
}

test "changes of prices at the same time each keep what they replaced" {
  with_supplier(supplier => {
    statuses = race(() => supplier.set_prices("10", "0"), () => supplier.set_prices("11", "1"))
    expect statuses == [200, 200]
    last = supplier.planner.get(supplier.path).json_at("part_price")
    expect supplier.price_changes()
      == if last == "11.00" {
        ["10.00/0.00 to 11.00/1.00", "12.50/4.00 to 10.00/0.00"]
      } else {
        ["11.00/1.00 to 10.00/0.00", "12.50/4.00 to 11.00/1.00"]
      }
  })
}

test "the same new prices are recorded once, even if they're sent twice at the same time" {
  with_supplier(supplier => {
    statuses = race(() => supplier.set_prices("13", "5"), () => supplier.set_prices("13", "5"))
    expect statuses == [200, 200] and supplier.price_changes() == ["12.50/4.00 to 13.00/5.00"]
  })
}

test "a cut that races a change of prices ends up claimed at the new ones" {
  with_supplier(supplier => {
    supplier.load_full_demand("1")
    statuses =
      race(() => supplier.set_prices("13", "5"), () => supplier.load("2", 0, 0, [(20, 100)]))
    claims = supplier.claims()
    expect statuses == [200, 201]
    expect claims == ["schedule 5900.00"] or claims == ["schedule 5350.00", "price_change 550.00"]
  })
}

test "new prices, their record and their claim are saved together, whatever fails" {
  set_time_limit(120s)
  with_supplier(supplier => {
    supplier.load_full_demand("1")
    expect supplier.load("2", 0, 0, [(20, 100)]).status() == 201
    _ = simulate(() => supplier.set_prices("13", "5"))

    wait(1m)
    is_saved = supplier.planner.get(supplier.path).json_at("part_price") == "13.00"
    expect (supplier.price_changes().size, supplier.claims().size)
      == if is_saved { (1, 2) } else { (0, 1) }

    expect supplier.set_prices("13", "5").status() == 200
    expect supplier.price_changes() == ["12.50/4.00 to 13.00/5.00"]
    expect supplier.claims() == ["schedule 5350.00", "price_change 550.00"]
  })
}
