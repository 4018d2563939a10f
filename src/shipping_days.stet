// The days on which an agreement's parts can leave, and the last of them that's in time for a date.
// Days go by their number, as in plan.stet.
import json { Json }
import sql { Row }
import time

pub type Weekday = mon | tue | wed | thu | fri | sat | sun
pub Weekday is Json
pub Weekday is Row

pub type TransitDays = Int where 0 <= it <= 90
pub type PackSize = Int where 1 <= it <= 1_000_000

pub type PickupDays = List<Weekday>
  where not it.is_empty() and Set.of(it).size == it.size,
    "must have one or more days, with none repeated"

pub data ShippingTerms is Json, Row {
  transit_days: TransitDays,
  pack_size: PackSize,
  pickup_days: PickupDays,
}

// An agreement has these until a planner sets others.
pub fn ShippingTerms.standard() -> ShippingTerms {
  ShippingTerms { transit_days: 0, pack_size: 1, pickup_days: copy Weekday.all }
}

// Day 0 was a Thursday.
fn weekday(day: Int) -> Weekday { Weekday.all[(day.floor_mod(7) + 3) % 7] }

pub fn ShippingTerms.ships_on(self, closed: Set<Int>, day: Int) -> Bool {
  @pickup_days.has(weekday(day)) and not closed.has(day)
}

// The last shipping day on which parts can leave and arrive by `due`. There always is one, since
// each week has a pickup day and only so many days are closed.
pub fn ShippingTerms.ship_by(self, closed: Set<Int>, due: time.DayNumber) -> Int {
  var day = due - @transit_days
  while not @ships_on(closed, day) { day -= 1 }
  day
}

// The last date whose line has to ship by `day`. The next shipping day is in time for a later one.
pub fn ShippingTerms.last_due(self, closed: Set<Int>, day: Int) -> Int {
  var next = day + 1
  while not @ships_on(closed, next) { next += 1 }
  next + @transit_days - 1
}

// Each date's `ship_by`. Dates in a row often share one, so a long closure is only crossed once.
pub fn ShippingTerms.ship_by_each(self, closed: Set<Int>, dues: [time.DayNumber]) -> List<Int> {
  var days = List<Int>(), day = 0, first = 0, last = -1
  for due in dues {
    if not (first <= due <= last) {
      day = @ship_by(closed, due)
      first = due
      last = @last_due(closed, day)
    }

    days.push(day)
  }

  days
}
