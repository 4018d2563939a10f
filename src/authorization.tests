import ./examples { date, plan_of }

test "a window begins on the day of issue, and takes in what's overdue" {
  plan = plan_of(1000, [(-3, 1), (27, 10), (28, 20), (55, 100), (56, 200)])
  expect nothing.after(plan, date(0), 28, 56)
    == Authorized { production: 1011, material: 1131, forecast: 1331 }
}

test "a receipt only counts in a window that asks for more on top of it" {
  expect nothing.after(plan_of(150, [(3, 0)]), date(0), 28, 56) == nothing
  expect nothing.after(plan_of(150, [(3, 0), (40, 10)]), date(0), 28, 56)
    == Authorized { production: 0, material: 160, forecast: 160 }
}

test "each mark keeps its own highest value" {
  before = Authorized { production: 100, material: 500, forecast: 900 }
  expect before.after(plan_of(0, [(3, 200)]), date(0), 28, 56)
    == Authorized { production: 200, material: 500, forecast: 900 }
}
