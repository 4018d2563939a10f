import ./examples { plan_of }

test "lines add up on top of what was received" {
  expect plan_of(500, [(3, 100), (10, 0), (17, 50)]).steps.map(step => step.wanted)
    == [600, 600, 650]
  expect plan_of(500, []).total() == 500
}

test "a repeated date or too large a total is refused" {
  expect plan_of(0, [(3, 1), (3, 1)]) fails :dates_not_rising
  expect plan_of(999_999_999, [(3, 1)]) fails :total_too_large
}
