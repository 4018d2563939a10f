import ./examples { date, plan_of }

test "parts in transit fill the earliest dates" {
  plan = plan_of(500, [(3, 100), (10, 100), (17, 100)])
  expect net(plan, 500, date(0)).map(need => need.due) == [100, 100, 100]
  expect net(plan, 630, date(0)).map(need => need.due) == [0, 70, 100]
  expect net(plan, 630, date(0)).map(need => need.in_transit) == [100, 30, 0]
}

test "nothing is due once more was shipped than is wanted" {
  expect net(plan_of(500, [(3, 100)]), 900, date(0)).map(need => (need.in_transit, need.due))
    == [(100, 0)]
}

test "parts are late from the day after their date" {
  plan = plan_of(0, [(3, 100), (10, 100)])
  expect net(plan, 30, date(3)).map(need => need.late) == [0, 0]
  expect net(plan, 30, date(4)).map(need => need.late) == [70, 0]
}

test "parts that were pulled forward are only late after their old date" {
  plan = plan_of(0, [(3, 100)]).replacing(plan_of(0, [(10, 100)]), date(0), 14)
  expect net(plan, 0, date(10)).map(need => (need.due, need.late)) == [(100, 0), (0, 0)]
  expect net(plan, 0, date(11)).map(need => (need.due, need.late)) == [(100, 0), (0, 100)]
}

test "an increase is due but isn't binding, and shipments fill what's agreed first" {
  first = plan_of(0, [(3, 100), (10, 100)])
  plan = plan_of(0, [(3, 150), (10, 100)]).replacing(first, date(0), 14)
  expect net(plan, 0, date(0)).map(need => (need.due, need.binding)) == [(150, 100), (100, 100)]
  expect net(plan, 120, date(0)).map(need => (need.due, need.binding)) == [(30, 0), (100, 80)]
}
