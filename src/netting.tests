import ./examples { plan_of }

test "parts in transit fill the earliest dates" {
  plan = plan_of(500, [(3, 100), (10, 100), (17, 100)])
  expect net(plan, 500).map(need => need.due) == [100, 100, 100]
  expect net(plan, 630).map(need => need.due) == [0, 70, 100]
  expect net(plan, 630).map(need => need.in_transit) == [100, 30, 0]
}

test "nothing is due once more was shipped than is wanted" {
  expect net(plan_of(500, [(3, 100)]), 900).map(need => (need.in_transit, need.due)) == [(100, 0)]
}
