// What's due, and the day that it has to ship by.
import server/scenarios { kill, start }
import ../examples { on }
import ./supplier { AgreementForm, Supplier, column, is_refusal, with_supplier }

with scenarios

test "parts in transit aren't requested again by the next schedule" {
  with_supplier(supplier => {
    expect is_refusal(supplier.get("due"), 404, "no_schedule")
    expect supplier.load("1", -7, 0, [(-4, 100), (3, 100), (10, 100)]).status() == 201
    expect supplier.ship("N1", -6, 100).status() == 201
    expect supplier.ship("N2", -1, 130).status() == 201
    expect column(supplier.get("due"), "due") == [0, 0, 70]

    // The carmaker has only seen the first dispatch, so it still asks for the rest.
    expect supplier.load("2", 0, 100, [(3, 100), (10, 100), (17, 100)]).status() == 201
    due = supplier.get("due")
    expect due.int_at("in_transit") == 130 and due.int_at("due") == 170
    expect column(due, "in_transit") == [100, 30, 0] and column(due, "due") == [0, 70, 100]

    kill()
    start([])
    expect supplier.get("due").body == due.body
  })
}

test "parts that never arrive stay in transit until their dispatch is corrected" {
  with_supplier(today: on("2027-01-07"), supplier => {
    lines = [(on("2026-11-18"), 100)]
    expect supplier.load("1", on("2026-11-06"), 0, lines).status() == 201
    id = supplier.ship("N1", on("2026-11-13"), 100).int_at("id")
    expect supplier.load("2", on("2027-01-04"), 0, lines).status() == 201
    before = supplier.due()
    expect (before.in_transit, before.due, before.late) == (100, 0, 0)
    expect supplier.listed() is none

    expect supplier.correct(id, on("2026-11-13"), 0).status() == 200
    after = supplier.due()
    expect (after.in_transit, after.due, after.late) == (0, 100, 100)
    expect supplier.listed() is some((100, 0, _))
  })
}

test "each agreement has its own count, which starts from its opening quantity" {
  with_supplier(first => {
    second = first.add_agreement(AgreementForm { reference: "SA-2", opening_quantity: 5000 })
    expect first.ship("N1", 0, 7).status() == 201 and second.ship("N1", 0, 10).status() == 201

    schedule_id = second.load("1", 0, 4950, [(3, 100)]).int_at("id")
    expect column(second.get("due"), "due") == [40]
    expect first.get("due").status() == 404
    expect first.get("schedules/{schedule_id}").status() == 404
  })
}

// ## The day to ship by

// Each line's `ship_by`, without its year.
fn Supplier.ship_by(self) -> List<Text> {
  due = @get("due")
  List.filled_by(due.int_at("lines.size"), i => {
    Text(due.text_at("lines.{i}.ship_by").trim_prefix("2027-"))
  })
}

test "without shipping terms, a line ships by the day that it's due" {
  with_supplier(today: on("2027-01-06"), supplier => {
    lines = [(on("2027-01-05"), 100), (on("2027-01-06"), 200), (on("2027-01-07"), 300)]
    expect supplier.load("1", on("2026-12-28"), 0, lines).status() == 201
    expect supplier.ship_by() == ["01-05", "01-06", "01-07"]
  })
}

test "a line ships by the last open pickup day that's in time, and isn't late until it's due" {
  with_supplier(today: on("2027-01-06"), supplier => {
    supplier.set_up_twice_a_week()
    expect supplier.ship_by() == ["01-07", "01-07", "01-11", "01-14", "02-11"]
    expect supplier.close([on("2027-01-07"), on("2027-01-14")]).status() == 200
    expect supplier.ship_by() == ["01-04", "01-04", "01-11", "01-11", "02-11"]
    expect supplier.get("due").int_at("late") == 0
  })
}

test "a line on the earliest date that can be saved has a day to ship by" {
  with_supplier(supplier => {
    first = on("0001-01-01")
    expect supplier.load("1", first, 0, [(first - 1, 5)]).status() == 400
    expect supplier.load("1", first, 0, [(first, 5)]).status() == 201
    expect supplier.set_shipping(90, 1, ["wed"]).status() == 200
    expect supplier.ship_by() == ["0000-09-27"]
  })
}
