const marks = Authorized { production: 400, material: 800, forecast: 1000 }

fn groups(wanted: Quantity, shipped: Quantity) -> List<Int> {
  found = canceled(marks, wanted, shipped)
  [found.finished, found.material_only, found.unauthorized]
}

test "a cut takes the forecast first, then material, then production" {
  expect groups(1000, 0) == [0, 0, 0]
  expect groups(800, 0) == [0, 0, 200]
  expect groups(500, 0) == [0, 300, 200]
  expect groups(100, 0) == [300, 400, 200]
}

test "parts that have left aren't canceled" {
  expect groups(100, 250) == [150, 400, 200]
  expect groups(100, 1200) == [0, 0, 0]
}

expect canceled(marks, 100, 0).amount(12.50, 4.00) == 5350.00
