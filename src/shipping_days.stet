// The days on which an agreement's parts can leave, and the last of them that's in time for a date.
// Days go by their number, as in plan.stet.
import json { Json }
import sql { Row }
import time

pub type Weekday = mon | tue | wed | thu | fri | sat | sun
pub Weekday is Json
pub Weekday is Row

pub type TransitDays = Int where 0 <= it <= 90
pub type PackSize = Int where 1 <= it <= 1_000_000

pub type PickupDays = List<Weekday>
  where not it.is_empty() and Set.of(it).size == it.size,
    "must have one or more days, with none repeated"

pub data ShippingTerms is Json, Row {
  transit_days: TransitDays,
  pack_size: PackSize,
  pickup_days: PickupDays,
}

// An agreement has these until a planner sets others.
pub fn ShippingTerms.standard() -> ShippingTerms {
  ShippingTerms { transit_days: 0, pack_size: 1, pickup_days: copy Weekday.all }
}

// Day 0 was a Thursday.
fn weekday(day: Int) -> Weekday { Weekday.all[(day.floor_mod(7) + 3) % 7] }

// The claims count weeks from day 4, which was Monday 1970-01-05.
pub spec fn ShippingTerms.is_shipping_day(self, closed: Set<Int>, day: Int) -> Bool {
  not closed.has(day) and any pickup in @pickup_days { Int(pickup) == (day - 4).floor_mod(7) }
}

// A line has to ship by `day` if no later shipping day is in time for it.
pub spec fn ShippingTerms.must_ship(self, closed: Set<Int>, due: Int, day: Int) -> Bool {
  every later in day + 1..=due - @transit_days { not @is_shipping_day(closed, later) }
}

spec fn ShippingTerms.is_ship_by(self, closed: Set<Int>, due: Int, day: Int) -> Bool {
  @is_shipping_day(closed, day) and day + @transit_days <= due and @must_ship(closed, due, day)
}

pub fn ShippingTerms.ships_on(self, closed: Set<Int>, day: Int) -> Bool {
  claim result == @is_shipping_day(closed, day)

  @pickup_days.has(weekday(day)) and not closed.has(day)
}

// The last shipping day on which parts can leave and arrive by `due`. There always is one, since
// each week has a pickup day and only so many days are closed.
fn ShippingTerms.ship_by(self, closed: Set<Int>, due: time.DayNumber) -> Int {
  claim @is_ship_by(closed, due, result)

  var day = due - @transit_days
  while not @ships_on(closed, day) { day -= 1 }
  day
}

// The last date whose line has to ship by `day`. The next shipping day is in time for a later one.
pub fn ShippingTerms.last_due(self, closed: Set<Int>, day: Int) -> Int {
  claim every due: Int { (due <= result) == @must_ship(closed, due, day) }

  var next = day + 1
  while not @ships_on(closed, next) { next += 1 }
  next + @transit_days - 1
}

// Each date's `ship_by`. Dates in a row often share one, so a long closure is only crossed once.
pub fn ShippingTerms.ship_by_each(self, closed: Set<Int>, dues: [time.DayNumber]) -> List<Int> {
  claim result.size == dues.size
  claim every at, day in result { @is_ship_by(closed, dues[at], day) }

  var days = List<Int>(), day = 0, first = 0, last = -1
  for due in dues {
    invariant every other in first..=last { @is_ship_by(closed, other, day) }

    if not (first <= due <= last) {
      day = @ship_by(closed, due)
      first = due
      last = @last_due(closed, day)
    }

    days.push(day)
  }

  days
}
