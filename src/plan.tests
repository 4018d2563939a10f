import ./examples { date, plan_of }

test "lines add up on top of what was received" {
  expect plan_of(500, [(3, 100), (10, 0), (17, 50)]).steps.map(step => step.wanted)
    == [600, 600, 650]
  expect plan_of(500, []).total() == 500
}

test "a repeated date or too large a total is refused" {
  expect plan_of(0, [(3, 1), (3, 1)]) fails :dates_not_rising
  expect plan_of(999_999_999, [(3, 1)]) fails :total_too_large
}

// ## The frozen period

// Each plan here is frozen for 14 days from the day that it's issued.
fn replace_on(day: Int, previous: Plan, received: Quantity, pairs: [(Int, Int)]) -> Plan {
  plan_of(received, pairs).replacing(previous, date(day), 14)
}

fn increases(plan: Plan) -> List<Int> {
  List.filled_by(plan.steps.size, at => plan.increase_at(at))
}

fn agreed(plan: Plan) -> List<Int> { plan.steps.map(step => Int(step.agreed)) }

test "an increase is flagged on the last frozen day, and not on the next" {
  first = plan_of(0, [(13, 100), (14, 100)])
  expect increases(replace_on(0, first, 0, [(13, 150), (14, 100)])) == [50, 0]
  expect increases(replace_on(0, first, 0, [(13, 100), (14, 150)])) == [0, 0]
}

test "an increase doesn't become binding when the frozen period ends, or by being repeated" {
  second = replace_on(0, plan_of(0, [(3, 100), (20, 100)]), 0, [(3, 150), (20, 130)])
  expect agreed(second) == [100, 230]

  third = replace_on(30, second, 0, [(3, 150), (20, 130), (60, 10)])
  expect agreed(third) == [100, 230, 240] and increases(third) == [50, 0, 0]
}

test "parts that are pulled forward are flagged, and stay binding on their old date" {
  second = replace_on(0, plan_of(0, [(3, 100), (20, 100)]), 0, [(3, 200), (40, 100)])
  expect second.steps.map(step => step.due_on) == [date(3), date(20), date(40)]
  expect agreed(second) == [100, 200, 300] and increases(second) == [100, 0, 0]
}

test "receipts, cuts and later dates aren't increases" {
  first = plan_of(0, [(-4, 100), (3, 100), (10, 100)])
  expect increases(replace_on(0, first, 60, [(0, 40), (3, 100), (10, 100)])) == [0, 0, 0]
  expect increases(replace_on(0, first, 100, [(3, 20), (10, 180)])) == [0, 0]
  expect increases(replace_on(0, first, 250, [(10, 50)])) == [0]
}

test "an increase that's moved out of the frozen period is binding" {
  second = replace_on(0, plan_of(0, [(3, 100)]), 0, [(3, 150)])
  expect agreed(replace_on(1, second, 0, [(3, 100), (15, 50)])) == [100, 150]
}

test "accepting an increase binds the supplier from its date on" {
  second = replace_on(0, plan_of(0, [(3, 100), (20, 100)]), 0, [(3, 150), (20, 100)])
  expect agreed(second.accepting(0, 30)) == [130, 230]
}

test "accepting parts that were pulled forward doesn't accept another increase" {
  second = replace_on(0, plan_of(0, [(5, 50)]), 0, [(1, 20), (3, 50), (8, 30)])
  expect agreed(second) == [0, 0, 50, 50] and increases(second) == [20, 50, 0, 30]
  expect agreed(second.accepting(1, 50)) == [0, 50, 50, 50]
}
