// Correcting a dispatch.
import server/scenarios
import ./supplier { is_refusal, race, with_supplier }

with scenarios

test "parts that were lost on the way are due again once their dispatch is corrected" {
  with_supplier(supplier => {
    expect supplier.load("1", 0, 0, [(3, 100)]).status() == 201
    id = supplier.ship("N1", 0, 100).int_at("id")
    supplier.expect_only(:shipping, other => other.correct(id, 0, 0))
    expect supplier.correct(99, 0, 60).status() == 404
    expect supplier.correct(id, 1, 60).status() == 400

    expect supplier.correct(id, 0, 60).int_at("quantity") == 60
    expect supplier.get("due").int_at("due") == 40
    expect supplier.get("corrections").int_at("items.0.old_quantity") == 100
  })
}

test "a correction can't undo what the carmaker has received" {
  with_supplier(supplier => {
    id = supplier.ship("N1", -3, 100).int_at("id")
    expect supplier.load("1", -1, 80, []).status() == 201
    expect is_refusal(supplier.correct(id, -3, 79), 409, "received_exceeds_shipped")
    expect is_refusal(supplier.correct(id, 0, 100), 409, "received_exceeds_shipped")
    expect supplier.get("due").int_at("shipped") == 100
    expect supplier.get("corrections").int_at("items.size") == 0
    expect supplier.correct(id, -1, 80).status() == 200
  })
}

test "of a correction and a schedule that contradict each other, only one gets through" {
  with_supplier(supplier => {
    id = supplier.ship("N1", 0, 100).int_at("id")
    statuses = race(() => supplier.correct(id, 0, 0), () => supplier.load("1", 0, 100, []))
    expect statuses == [200, 409] or statuses == [409, 201]
  })
}

test "corrections at the same time each keep what they replaced" {
  with_supplier(supplier => {
    id = supplier.ship("N1", 0, 100).int_at("id")
    statuses = race(() => supplier.correct(id, 0, 1), () => supplier.correct(id, 0, 2))
    expect statuses == [200, 200]

    history = supplier.get("corrections")
    last = supplier.get("dispatches").int_at("items.0.quantity")
    expect history.int_at("items.1.old_quantity") == 100
    expect [history.int_at("items.0.old_quantity"), last].sorted() == [1, 2]
  })
}
