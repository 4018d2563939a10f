// Increases inside the frozen period.
import tasks
import server/scenarios
import ../examples { on }
import ./supplier { Supplier, column, is_refusal, let_days_pass, race, with_supplier }

with scenarios

test "an increase inside the agreement's frozen period is flagged" {
  with_supplier(supplier => {
    expect column(supplier.load("1", -7, 0, [(13, 100), (14, 100)]), "increase") == [0, 0]
    expect column(supplier.load("2", 0, 0, [(13, 150), (14, 170)]), "increase") == [50, 0]
    expect column(supplier.load("3", 0, 0, [(13, 150), (14, 170)]), "increase") == [50, 0]
  })
}

test "the frozen period counts from a schedule's issue, and not from the day that it's loaded" {
  with_supplier(supplier => {
    expect supplier.load("1", -12, 0, [(8, 100), (9, 100)]).status() == 201
    expect column(supplier.load("2", -5, 0, [(8, 150), (9, 170)]), "increase") == [50, 0]
  })
}

test "a schedule that's loaded after its frozen period can raise a date that's then late at once" {
  with_supplier(today: on("2027-01-07"), supplier => {
    (issued_on, flagged, late) = each((on("2026-12-18"), 0, 900), (on("2026-12-23"), 800, 100))
    expect supplier.load("1", on("2026-12-11"), 0, [(on("2027-01-05"), 100)]).status() == 201
    expect supplier.load("2", issued_on, 0, [(on("2027-01-05"), 900)]).status() == 201
    due = supplier.get("due")
    expect column(due, "increase") == [flagged] and due.int_at("late") == late
  })
}

test "an increase that wasn't accepted is due, but is never late" {
  with_supplier(supplier => {
    expect supplier.load("1", -7, 0, [(3, 100), (10, 100), (17, 100)]).status() == 201
    expect supplier.load("2", 0, 0, [(3, 150), (10, 100), (17, 100)]).status() == 201
    expect supplier.ship("N1", 0, 100).status() == 201

    let_days_pass(7)
    expect supplier.get("due").int_at("late") == 0
    expect supplier.load("3", 7, 100, [(7, 50), (10, 100), (17, 100)]).status() == 201
    expect supplier.ship("N2", 7, 180).status() == 201

    // The frozen period is over. Of the 70 that are due, 20 had been agreed.
    let_days_pass(30)
    due = supplier.get("due")
    expect due.int_at("due") == 70 and due.int_at("late") == 20
  })
}

// ## Acceptances

test "what a planner accepts can be late, and stays accepted in the next schedule" {
  with_supplier(supplier => {
    id = supplier.load_increase()
    supplier.expect_only(:planner, other => other.accept(id, 3, 30))
    expect supplier.accept(id, 3, 30).status() == 201
    expect supplier.get("acceptances").int_at("items.0.quantity") == 30
    due = supplier.get("due")
    expect column(due, "increase") == [20]
    expect column(due, "due") == [150] and column(due, "binding") == [130]

    let_days_pass(7)
    expect supplier.get("due").int_at("late") == 130
    expect column(supplier.load("3", 7, 0, [(3, 150)]), "increase") == [20]
    expect supplier.get("due").int_at("late") == 130
  })
}

test "only an increase that's flagged in the current schedule can be accepted" {
  with_supplier(supplier => {
    expect is_refusal(supplier.accept(1, 3, 50), 404, "no_schedule")
    id = supplier.load_increase()
    expect is_refusal(supplier.accept(id, 3, 51), 409, "not_flagged")
    expect is_refusal(supplier.accept(id, 4, 1), 409, "not_flagged")
    expect supplier.load("3", 0, 0, [(3, 900)]).status() == 201
    expect is_refusal(supplier.accept(id, 3, 50), 409, "schedule_outdated")
  })
}

test "planners who accept at the same time can't accept more than is flagged" {
  with_supplier(supplier => {
    id = supplier.load_increase()
    expect tasks.map_index(3, _ => supplier.accept(id, 3, 20).status()).sorted() == [201, 201, 409]
    expect column(supplier.get("due"), "increase") == [10]
  })
}

test "an acceptance that races a new schedule either carries over or is refused" {
  with_supplier(supplier => {
    id = supplier.load_increase()
    statuses = race(() => supplier.accept(id, 3, 30), () => supplier.load("3", 0, 0, [(3, 150)]))
    flagged = column(supplier.get("due"), "increase")
    expect (statuses == [201, 201] and flagged == [20])
      or (statuses == [409, 201] and flagged == [50])
  })
}

// ## An increase that was shipped and never accepted

// The carmaker raises 400 to 900 inside the frozen period, and gets them without an acceptance. It
// still wants 400 on `next`. The last schedule is frozen from December 11 to 24.
fn Supplier.ship_an_increase(self, next: Int) {
  expect @load("1", on("2026-11-27"), 0, [(on("2026-12-07"), 400), (next, 400)]).status() == 201
  raised = @load("2", on("2026-12-04"), 0, [(on("2026-12-07"), 900), (next, 400)])
  expect column(raised, "increase") == [500, 0]
  expect @ship("N1", on("2026-12-07"), 900).status() == 201

  // Until the next schedule, the 900 cover both of the dates that were agreed.
  due = @get("due")
  expect column(due, "increase") == [500, 0] and due.int_at("late") == 0
  expect @load("3", on("2026-12-11"), 900, [(next, 400)]).status() == 201
}

test "after an increase is received, the next date is flagged if it's inside the frozen period" {
  with_supplier(supplier => {
    supplier.ship_an_increase(on("2026-12-24"))
    due = supplier.get("due")
    expect column(due, "increase") == [400] and column(due, "binding") == [0]
    expect due.int_at("due") == 400 and due.int_at("late") == 0

    expect column(supplier.load("4", 0, 900, [(on("2026-12-24"), 400)]), "increase") == [400]
    expect supplier.get("due").int_at("late") == 0
  })
}

test "after an increase is received, the next date is binding if it's past the frozen period" {
  with_supplier(supplier => {
    supplier.ship_an_increase(on("2026-12-25"))
    due = supplier.get("due")
    expect column(due, "increase") == [0] and column(due, "binding") == [400]
    expect due.int_at("due") == 400 and due.int_at("late") == 400

    // It stays binding once a later frozen period does take it in.
    expect column(supplier.load("4", on("2026-12-18"), 900, [(on("2026-12-25"), 400)]), "increase")
      == [0]
    expect supplier.get("due").int_at("late") == 400
  })
}
