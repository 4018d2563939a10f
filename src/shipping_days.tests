import ./examples { date }

test "a day's weekday is the calendar's" (day: time.DayNumber) {
  expect Int(weekday(day)) + 1 == time.Date.from_day_number(day).weekday()
}

test "a line may have to ship years early, if every pickup day until then is closed" {
  monday = date(0).day_number()
  terms = ShippingTerms { transit_days: 90, pack_size: 1, pickup_days: [:mon] }
  closed = Set.of(List.filled_by(500, week => monday - 7 * week))
  expect terms.ship_by(closed, monday + 96) == monday - 3500
  expect terms.ship_by(closed, monday + 97) == monday + 7
}

test "dates in any order each get their own day to ship by" {
  monday = date(0).day_number()
  terms = ShippingTerms { transit_days: 2, pack_size: 1, pickup_days: [:mon, :thu] }
  dues = [2, 4, 5, 1, 8, 9, 9].map(day => date(day).day_number())
  expect terms.ship_by_each(Set(), dues).map(day => day - monday) == [0, 0, 3, -4, 3, 7, 7]
}
