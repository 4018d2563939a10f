// A plain version of the rules, which keeps a number for every day and for every part. It shares no
// code with the service.

// No test goes past this day.
const horizon = 250

pub data Model {
  today: Int = 0,
  shipped: Int = 0,
  received: Int = 0,
  wanted: List<Int> = [],  // cumulative, for each day; empty until a schedule is loaded
  agreed: List<Int> = [],
  worth: List<Int> = [],  // the most cents that each part was ever authorized for
}

// Loads a schedule that's issued today, on the terms in main.tests. Its days count from day 0.
pub fn Model.load(edit self, received: Int, lines: [(Int, Int)]) {
  wanted = List.filled_by(horizon, day => {
    received + lines.sum(((due_on, quantity)) => if due_on <= day { quantity } else { 0 })
  })

  var agreed = List<Int>(), excused = 0
  for day, total in wanted {
    extra = if @agreed.is_empty() { 0 } else { max(total - max(@agreed[day], received), 0) }
    excused = if day < @today + 14 { extra } else { min(excused, extra) }
    agreed.push(total - excused)
  }

  @worth.grow_to(max(@worth.size, wanted[horizon - 1]), 0)
  for part in 0..wanted[@today + 55] { @worth[part] = max(@worth[part], 400) }
  for part in 0..wanted[@today + 27] { @worth[part] = 1250 }
  @received = received
  @wanted = wanted
  @agreed = agreed
}

pub fn Model.accept_all(edit self) { @agreed = @wanted }

pub fn Model.due(self) -> Int { max(@wanted[horizon - 1] - @shipped, 0) }

pub fn Model.late(self) -> Int {
  if @today == 0 { 0 } else { max(@agreed[@today - 1] - @shipped, 0) }
}

pub fn Model.cents_owed(self) -> Int {
  var cents = 0
  for part, worth in @worth {
    if part >= @shipped and part >= @wanted[horizon - 1] { cents += worth }
  }

  cents
}
