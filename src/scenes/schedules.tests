// Loading schedules, and what they authorize.
import tasks
import server/scenarios
import ../examples { on }
import ./supplier { authorized, column, is_refusal, with_supplier }

with scenarios

test "a planner loads a schedule, whose lines may be in any order" {
  with_supplier(supplier => {
    supplier.expect_only(:planner, other => other.load("1", 0, 0, []))
    expect supplier.ship("N1", -2, 40).status() == 201

    loaded = supplier.load("1", 0, 40, [(10, 70), (3, 100)])
    expect column(loaded, "quantity") == [100, 70] and column(loaded, "cumulative") == [140, 210]
    expect supplier.get("schedules/{loaded.int_at("id")}").body == loaded.body
    expect supplier.get("schedules/99").status() == 404
  })
}

test "an old or repeated schedule doesn't replace the current one" {
  with_supplier(supplier => {
    expect supplier.load("2", -1, 0, []).status() == 201
    expect is_refusal(supplier.load("1", -8, 0, []), 409, "schedule_outdated")
    expect supplier.load("2b", -1, 0, []).status() == 201
    expect is_refusal(supplier.load("2", -1, 0, []), 409, "release_exists")
    expect supplier.get("schedules").text_at("items.0.release") == "2b"
  })
}

test "releases that differ in case aren't the same, and only a first schedule keeps a line of 0" {
  with_supplier(today: on("2027-01-07"), supplier => {
    lines = [(on("2027-01-08"), 100), (on("2027-01-15"), 0), (on("2027-01-22"), 300)]
    first = supplier.load("a1", on("2026-12-28"), 0, lines)
    for reply in [first, supplier.get("due")] { expect column(reply, "quantity") == [100, 0, 300] }

    second = supplier.load("A1", on("2027-01-04"), 0, lines)
    expect second.status() == 201
    due = supplier.get("due")
    for reply in [second, due] {
      expect column(reply, "quantity") == [100, 300]
      expect reply.text_at("lines.0.due_on") == "2027-01-08"
      expect reply.text_at("lines.1.due_on") == "2027-01-22"
    }

    expect column(due, "due") == [100, 300] and supplier.claims() == []
  })
}

test "of two schedules that are loaded at the same time, the later one ends up current" {
  with_supplier(supplier => {
    _ = tasks.map_index(2, i => supplier.load("day {-i}", -i, 0, [(3, 100)]).status())
    expect supplier.get("schedules").text_at("items.0.release") == "day 0"
  })
}

test "a schedule can't have received what hadn't left by its date" {
  with_supplier(supplier => {
    expect supplier.ship("N2", 0, 60).status() == 201
    expect is_refusal(supplier.load("1", -1, 50, []), 409, "received_exceeds_shipped")
    expect supplier.ship("N1", -1, 50).status() == 201
    expect supplier.load("1", -1, 50, []).status() == 201
  })
}

test "a schedule that makes no sense is refused" {
  with_supplier(supplier => {
    expect supplier.load("1", 1, 0, []).status() == 400
    expect supplier.load("1", 0, -1, []).status() == 400
    expect supplier.load("1", 0, 0, [(3, 1), (4, 1), (3, 1)]).status() == 400
    expect supplier.load("1", 0, 0, [(3, 999_999_999), (4, 1)]).status() == 400
    expect supplier.load("1", 0, 0, [(1828, 1)]).status() == 400
    expect supplier.load("1", 0, 0, [(-1828, 1)]).status() == 400
    expect supplier.get("schedules").int_at("items.size") == 0
  })
}

// ## Authorizations

test "a later schedule never lowers what's authorized" {
  with_supplier(supplier => {
    expect authorized(supplier.load("1", 0, 0, [(27, 100), (55, 200), (56, 400)])) == (100, 300)
    expect authorized(supplier.load("2", 0, 0, [])) == (100, 300)
    expect authorized(supplier.load("3", 0, 0, [(20, 150), (90, 900)])) == (150, 300)
    expect supplier.get("schedules").int_at("items.0.authorized.production") == 150
  })
}

test "the windows count from a schedule's issue, and not from the day that it's loaded" {
  with_supplier(supplier => {
    expect authorized(supplier.load("1", -5, 0, [(22, 1), (23, 10), (50, 100), (51, 1000)]))
      == (1, 111)
  })
}
