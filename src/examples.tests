// Short ways for tests to write dates, plans and small numbers.
import time { Date }
import ./plan { Line, Plan }
import ./units { Quantity }

// Generated values only meet often if there are few of them.
pub type Few = Int where 0 <= it <= 9
pub type Period = Int where 0 <= it <= 28

// Tests count days from Monday 2027-03-01, on which a scene begins.
pub fn date(day: Int) -> Date {
  Date { year: 2027, month: 3, day: 1 }.plus_days(day) else panic("it's near 2027")
}

// The day of a date that's written as 2027-01-07.
pub fn on(text: Str) -> Int {
  time.days_between(date(0), Date.parse(text) else panic("a test writes a real date"))
}

// Each pair is a day and a quantity.
pub fn lines_of(pairs: [(Int, Int)]) -> List<Line> {
  pairs.map(((day, quantity)) => Line { due_on: date(day), quantity })
}

pub fn plan_of(received: Quantity, pairs: [(Int, Int)]) -> Plan {
  Plan.from_lines(received, lines_of(pairs))
}
