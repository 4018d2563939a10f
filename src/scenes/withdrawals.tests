// Withdrawing a schedule.
import server/scenarios { wait }
import ./supplier { authorized, column, hire, is_refusal, race, with_supplier }

with scenarios

test "withdrawing a mistyped schedule and its replacement leaves nothing owed" {
  with_supplier(supplier => {
    expect supplier.load("1", -7, 0, [(5, 100)]).status() == 201
    mistyped = supplier.load("2", 0, 0, [(5, 100_000)]).int_at("id")
    replacement = supplier.load("2b", 0, 0, [(5, 100)]).int_at("id")
    expect is_refusal(supplier.withdraw(mistyped), 409, "schedule_outdated")
    for id in [replacement, mistyped] {
      expect supplier.withdraw(id).status() == 201
      expect supplier.claims() == ["schedule 1248750.00", "withdrawal -1248750.00"]
    }

    (due, owed) = (supplier.get("due"), supplier.get("compensation"))
    expect due.text_at("release") == "1" and due.int_at("due") == 100
    expect column(due, "increase") == [0]
    expect owed.json_at("basis.authorized") == `{"production":100,"material":100,"forecast":100}`
    expect owed.json_at("amount") == "0.00"

    expect is_refusal(supplier.load("1", -1, 0, [(5, 100)]), 409, "release_exists")
    expect supplier.load("2", -1, 0, [(5, 100)]).status() == 201
    listed = supplier.get("schedules")
    expect listed.int_at("items.size") == 4
    expect List.filled_by(4, i => listed.json_at("items.{i}").contains("withdrawn"))
      == [false, true, true, false]
  })
}

test "parts that were cut by mistake are still agreed once that's withdrawn" {
  with_supplier(supplier => {
    expect supplier.load("1", -14, 0, [(-2, 1000)]).status() == 201
    expect supplier.withdraw(supplier.load("2", -7, 0, [(-2, 100)]).int_at("id")).status() == 201
    expect supplier.load("2", -7, 0, [(-2, 1000)]).status() == 201
    due = supplier.get("due")
    expect due.int_at("late") == 1000 and column(due, "increase") == [0]
    expect supplier.claims() == ["schedule 11250.00", "withdrawal -11250.00"]
  })
}

test "a withdrawal claims again for what its schedule credited" {
  with_supplier(supplier => {
    expect supplier.load("1", -14, 0, [(5, 300), (30, 400)]).status() == 201
    expect supplier.load("2", -7, 0, [(5, 100)]).status() == 201
    expect supplier.withdraw(supplier.load("3", 0, 0, [(5, 1000)]).int_at("id")).status() == 201
    expect supplier.claims() == ["schedule 4100.00", "schedule -4100.00", "withdrawal 4100.00"]

    owed = supplier.get("compensation")
    expect owed.json_at("canceled") == `{"finished":200,"material_only":400,"unauthorized":0}`
    expect owed.json_at("basis.authorized") == `{"production":300,"material":700,"forecast":700}`
  })
}

test "a withdrawn schedule's acceptances stay readable, and no longer count" {
  with_supplier(supplier => {
    expect supplier.load("1", -14, 0, [(-2, 100)]).status() == 201
    second = supplier.load("2", -7, 0, [(-2, 150)]).int_at("id")
    expect supplier.accept(second, -2, 20).status() == 201
    third = supplier.load("3", -6, 0, [(-2, 500)]).int_at("id")
    expect supplier.accept(third, -2, 380).status() == 201

    expect supplier.withdraw(third).status() == 201
    due = supplier.get("due")
    expect due.int_at("due") == 150 and due.int_at("late") == 120
    expect column(due, "increase") == [30]
    expect supplier.get("acceptances").int_at("items.0.quantity") == 380

    expect is_refusal(supplier.accept(third, -2, 30), 409, "schedule_outdated")
    expect supplier.accept(second, -2, 30).status() == 201
    expect supplier.get("due").int_at("late") == 150
  })
}

test "a receipt is taken back past a withdrawn schedule, and can't return without its dispatch" {
  with_supplier(supplier => {
    expect supplier.load("1", -20, 0, [(-10, 400), (-2, 300)]).status() == 201
    dispatch_id = supplier.ship("N1", -10, 400).int_at("id")
    expect supplier.withdraw(supplier.load("2", -8, 400, [(-2, 30)]).int_at("id")).status() == 201
    expect supplier.load("2", -8, 400, [(-2, 300)]).status() == 201
    third = supplier.load("3", -4, 350, [(-2, 350)], taken_back: 50).int_at("id")
    due = supplier.get("due")
    expect due.int_at("in_transit") == 50 and due.int_at("due") == 300
    expect due.int_at("late") == 300 and column(due, "increase") == [0]

    expect supplier.correct(dispatch_id, -10, 350).status() == 200
    pages = ["due", "schedules", "compensation", "claims"]
    before = supplier.bodies(pages)
    expect is_refusal(supplier.withdraw(third), 409, "received_exceeds_shipped")
    expect supplier.bodies(pages) == before

    // Only what had left by release 2's own date counts.
    expect supplier.ship("N2", -7, 50).status() == 201
    expect is_refusal(supplier.withdraw(third), 409, "received_exceeds_shipped")
    expect supplier.ship("N3", -8, 50).status() == 201
    expect supplier.withdraw(third).status() == 201
  })
}

test "once a planner withdraws its only schedule, an agreement answers as before its first" {
  with_supplier(supplier => {
    id = supplier.load("1", 0, 0, [(5, 100_000)]).int_at("id")
    supplier.expect_only(:planner, other => other.withdraw(id))
    for reason in ["", "typo ", "x".repeat(101)] {
      expect supplier.withdraw(id, reason).status() == 400
    }

    expect supplier.withdraw(id).status() == 201
    expect is_refusal(supplier.get("due"), 404, "no_schedule")
    expect is_refusal(supplier.get("compensation"), 404, "no_schedule")
    expect is_refusal(supplier.accept(id, 5, 1), 404, "no_schedule")
    expect is_refusal(supplier.withdraw(id), 409, "schedule_outdated")

    again = supplier.load("1", 0, 0, [(2, 100)])
    expect column(again, "increase") == [0] and authorized(again) == (100, 100)
  })
}

test "a withdrawn schedule shows who withdrew it, when and why" {
  with_supplier(supplier => {
    loaded = supplier.load("1", 0, 0, [(5, 100)])
    expect not loaded.body.contains("withdrawn")

    wait(1h)
    id = loaded.int_at("id")
    colleague = supplier.sent_by(hire("paul", :planner))
    reply = colleague.withdraw(id, "zu früh geladen")
    expect reply.int_at("id") == id and column(reply, "quantity") == [100]
    expect reply.text_at("withdrawn.reason") == "zu früh geladen"
    expect reply.int_at("loaded_by") == 2 and reply.int_at("withdrawn.by") == 4
    expect reply.text_at("withdrawn.at").starts_with("2027-03-01T10:00")
    expect supplier.get("schedules/{id}").body == reply.body
    expect supplier.get("schedules").json_at("items.0.withdrawn") == reply.json_at("withdrawn")
  })
}

test "a schedule can only be withdrawn from its own agreement" {
  with_supplier(first => {
    second = first.with_agreement("SA-2")
    own = first.load("1", 0, 0, []).int_at("id")
    expect first.withdraw(second.load("1", 0, 0, []).int_at("id")).status() == 404
    expect first.withdraw(99).status() == 404
    expect first.withdraw(own).status() == 201
    expect second.get("due").text_at("release") == "1"
  })
}

test "a retried withdrawal or load gets its first reply, and changes nothing" {
  with_supplier(supplier => {
    loader = supplier.with_key("a")
    undoer = supplier.with_key("b")
    loaded = loader.load("1", 0, 0, [(5, 100)])
    withdrawn = undoer.withdraw(loaded.int_at("id"))
    expect undoer.withdraw(loaded.int_at("id")).body == withdrawn.body
    expect loader.load("1", 0, 0, [(5, 100)]).body == loaded.body
    expect is_refusal(supplier.get("due"), 404, "no_schedule")
  })
}

test "planners who withdraw a schedule at the same time withdraw and credit it once" {
  with_supplier(supplier => {
    supplier.load_full_demand("1")
    id = supplier.load("2", 0, 0, [(20, 100)]).int_at("id")
    statuses = race(() => supplier.withdraw(id), () => supplier.withdraw(id))
    expect statuses.sorted() == [201, 409]
    expect supplier.get("due").text_at("release") == "1"
    expect supplier.claims() == ["schedule 5350.00", "withdrawal -5350.00"]
  })
}

test "a withdrawal that races a new schedule either comes first or is refused" {
  with_supplier(supplier => {
    expect supplier.load("1", -7, 0, [(3, 1000)]).status() == 201
    id = supplier.load("2", 0, 0, [(3, 100)]).int_at("id")
    statuses = race(() => supplier.withdraw(id), () => supplier.load("3", 0, 0, [(3, 1000)]))
    flagged = column(supplier.get("due"), "increase")
    expect (statuses == [201, 201] and flagged == [0])
      or (statuses == [409, 201] and flagged == [900])
  })
}

test "of a withdrawal and a correction that contradict each other, only one gets through" {
  with_supplier(supplier => {
    dispatch_id = supplier.ship("N1", 0, 100).int_at("id")
    expect supplier.load("1", 0, 100, []).status() == 201
    id = supplier.load("2", 0, 90, [], taken_back: 10).int_at("id")
    statuses = race(() => supplier.withdraw(id), () => supplier.correct(dispatch_id, 0, 90))
    expect statuses == [201, 409] or statuses == [409, 200]
  })
}

test "a withdrawal and its credit are saved together, whatever fails" {
  set_time_limit(120s)
  with_supplier(supplier => {
    supplier.load_full_demand("1")
    id = supplier.load("2", 0, 0, [(20, 100)]).int_at("id")
    _ = simulate(() => supplier.withdraw(id))

    wait(1m)
    is_saved = supplier.get("due").text_at("release") == "1"
    expect supplier.claims().size == if is_saved { 2 } else { 1 }

    expect supplier.withdraw(id).status() == if is_saved { 409 } else { 201 }
    expect supplier.claims() == ["schedule 5350.00", "withdrawal -5350.00"]
  })
}
