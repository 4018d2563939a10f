// Putting right an opening quantity.
import server/scenarios
import ../examples { on }
import ./supplier { is_refusal, race, with_supplier }

with scenarios

test "a mistyped opening quantity is put right once no schedule stands" {
  with_supplier(today: on("2027-01-07"), opening_quantity: 50_000, supplier => {
    entered = supplier.planner.get(supplier.path).body
    supplier.load_release_1(received: 5_000)
    due = supplier.get("due")
    expect due.int_at("in_transit") == 45_000 and due.int_at("due") == 0
    for quantity in [5_000, 50_000] {
      expect is_refusal(supplier.set_opening(quantity), 409, "schedule_stands")
    }

    expect supplier.withdraw(due.int_at("schedule_id")).status() == 201
    corrected = supplier.set_opening(5_000)
    expect corrected.status() == 200 and corrected.body == entered.replace("50000", "5000")
    expect supplier.planner.get(supplier.path).body == corrected.body

    supplier.load_release_1(received: 5_000)
    again = supplier.get("due")
    expect again.int_at("in_transit") == 0 and again.int_at("due") == 800
    expect supplier.claims() == []
  })
}

test "only a planner sets an opening quantity, and within the limit on the total shipped" {
  with_supplier(today: on("2027-01-07"), supplier => {
    expect supplier.ship("N1", on("2027-01-07"), 10).status() == 201
    supplier.expect_only(:planner, other => other.set_opening(5))
    expect supplier.on_agreement(99).set_opening(5).status() == 404
    for quantity in [-1, 1_000_000_000] { expect supplier.set_opening(quantity).status() == 400 }
    expect supplier.planner.put("{supplier.path}/opening-quantity", `{}`).status() == 400
    expect is_refusal(supplier.set_opening(999_999_990), 409, "total_too_large")
    expect supplier.planner.get(supplier.path).int_at("opening_quantity") == 0

    // The new quantity replaces the old one, and isn't added to it.
    for quantity in [999_999_989, 999_999_989, 0] {
      expect supplier.set_opening(quantity).int_at("opening_quantity") == quantity
    }
  })
}

test "a new opening quantity leaves dispatches, withdrawn schedules, claims and other agreements alone" {
  with_supplier(today: on("2027-01-07"), supplier => {
    other = supplier.with_agreement("SA-2")
    supplier.load_release_1()
    expect supplier.ship("N1", on("2027-01-04"), 10).status() == 201
    expect supplier.withdraw(supplier.load_release_2()).status() == 201
    expect is_refusal(supplier.set_opening(70), 409, "schedule_stands")
    expect supplier.withdraw(1).status() == 201
    expect supplier.claims() == ["schedule 5350.00", "withdrawal -5350.00"]
    other.load_release_1()

    pages = ["dispatches", "schedules", "schedules/2", "claims", "price-changes"]
    before = supplier.bodies(pages)
    expect supplier.set_opening(70).status() == 200
    expect supplier.bodies(pages) == before
    expect other.get("due").int_at("shipped") == 0
  })
}

test "of a lower opening quantity and a schedule that needs the old one, only one gets through" {
  with_supplier(today: on("2027-01-07"), opening_quantity: 100, supplier => {
    statuses =
      race(() => supplier.set_opening(10), () => supplier.load("1", on("2027-01-04"), 100, []))
    opening = supplier.planner.get(supplier.path).int_at("opening_quantity")
    expect (statuses == [200, 409] and opening == 10) or (statuses == [409, 201] and opening == 100)
  })
}

test "an opening quantity and a dispatch at the same time can't take the total past its limit" {
  with_supplier(supplier => {
    statuses = race(() => supplier.set_opening(999_999_999), () => supplier.ship("N1", 0, 1))
    expect statuses == [200, 409] or statuses == [409, 201]
  })
}
