// Claims and credits for canceled demand.
import tasks
import server/scenarios { wait }
import server/test_db
import ../examples { on }
import ./supplier { authorized, is_refusal, with_supplier }

with scenarios

test "a cut builds a claim, and a deeper one only claims the rest" {
  with_supplier(supplier => {
    expect is_refusal(supplier.get("compensation"), 404, "no_schedule")
    supplier.load_full_demand("1")
    expect supplier.load("2", 0, 0, [(20, 400), (50, 100)]).status() == 201
    expect supplier.load("3", 0, 0, [(20, 100)]).status() == 201
    expect supplier.load("4", 0, 0, [(20, 100)]).status() == 201
    expect supplier.claims() == ["schedule 1200.00", "schedule 4150.00"]

    owed = supplier.get("compensation")
    expect owed.json_at("canceled") == `{"finished":300,"material_only":400,"unauthorized":200}`
    expect owed.json_at("amount") == "5350.00" and owed.text_at("currency") == "EUR"
  })
}

test "demand that's put off, or was only forecast, builds no claim" {
  with_supplier(supplier => {
    supplier.load_full_demand("1")
    expect supplier.load("2", 0, 0, [(300, 800)]).status() == 201
    expect supplier.get("compensation").int_at("canceled.unauthorized") == 200
    expect supplier.claims().is_empty()
  })
}

test "parts that are shipped or wanted after all are credited" {
  with_supplier(supplier => {
    supplier.load_full_demand("1")
    expect supplier.load("2", 0, 0, [(20, 100)]).status() == 201
    expect supplier.correct(supplier.ship("N1", 0, 110).int_at("id"), 0, 104).status() == 200
    supplier.load_full_demand("3")
    expect supplier.claims()
      == ["schedule 5350.00", "dispatch -125.00", "correction 75.00", "schedule -5300.00"]
  })
}

test "parts that nobody ordered build no claim when they're sent back" {
  with_supplier(supplier => {
    expect supplier.load("1", -7, 0, [(-4, 100)]).status() == 201
    id = supplier.ship("N1", -4, 150).int_at("id")
    expect supplier.load("2", -1, 150, []).status() == 201
    expect supplier.load("3", 0, 100, [], taken_back: 50).status() == 201
    expect supplier.correct(id, -4, 100).status() == 200
    expect supplier.claims() == []
  })
}

test "over-shipped parts are claimed when they're sent back, if a line asked for more on top" {
  with_supplier(today: on("2027-01-07"), supplier => {
    expect supplier.load("1", on("2026-12-01"), 0, [(on("2026-12-08"), 100)]).status() == 201
    id = supplier.ship("N1", on("2026-12-05"), 1_000).int_at("id")
    lines = [(on("2026-12-30"), 10)]
    expect authorized(supplier.load("2", on("2026-12-10"), 1_000, lines)) == (1_010, 1_010)

    expect supplier.load("3", on("2026-12-17"), 100, lines, taken_back: 900).status() == 201
    expect supplier.claims() == ["schedule 125.00"]
    expect supplier.correct(id, on("2026-12-05"), 100).status() == 200
    expect supplier.claims() == ["schedule 125.00", "correction 11125.00"]
    expect supplier.get("compensation").json_at("amount") == "11250.00"
  })
}

test "a cut that's loaded twice while parts are shipped is claimed once" {
  with_supplier(supplier => {
    supplier.load_full_demand("1")
    statuses = tasks.map_index(4, i => {
      reply = if i < 2 { supplier.load("cut {i}", 0, 0, []) } else { supplier.ship("N{i}", 0, 50) }
      reply.status()
    })

    expect statuses == [201, 201, 201, 201]
    expect test_db.rows("select sum(amount) from claim") == [["5350.00"]]
  })
}

test "a cut and its claim are saved together, whatever fails" {
  set_time_limit(120s)
  with_supplier(supplier => {
    supplier.load_full_demand("1")
    _ = simulate(() => supplier.load("2", 0, 0, [(20, 100)]))

    // A write goes on after its client is cut off, so only one statement sees a single moment.
    expect test_db.rows("select (select count(*) from schedule) - (select count(*) from claim)")
      == [["1"]]

    wait(1m)
    is_saved = supplier.get("due").text_at("release") == "2"
    expect supplier.claims().size == if is_saved { 1 } else { 0 }

    expect supplier.load("2", 0, 0, [(20, 100)]).status() == if is_saved { 409 } else { 201 }
    expect supplier.claims() == ["schedule 5350.00"]
  })
}
