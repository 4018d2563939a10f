// Receipts that the carmaker takes back.
//
// What a schedule reports as received counts as agreed. So before a lower total is compared with
// what's agreed, that has to be worked out again as if the receipts had never been reported:
// 1. Go back to the last schedule that had received no more than the new total.
// 2. For each later one, find what it would have asked for without those receipts (Demand).
// 3. Apply its frozen period and its acceptances to that again (replay).
import time { Date }
import server/db { Tx }
import ./acceptances
import ./agreements { Agreement }
import ./plan { Plan, repeating_changes_nothing }
import ./schedules { Schedule }
import ./units { Days, Quantity, max_quantity }

// What a new schedule is compared with. That's the current plan, as it would be if no schedule had
// reported more than `received`. Returns none if no schedule stands.
pub fn plan_to_replace(
  edit tx: Tx,
  agreement: Agreement,
  current: Schedule?,
  received: Quantity,
) -> Plan? {
  last = try current
  if last.received <= received { return schedules.read_plan(edit tx, last) }

  recent = schedules.since_received(edit tx, agreement.id.value, received)
  var plan = schedules.read_plan(edit tx, recent[0])
  var demand = Demand.of(plan)
  for schedule in recent[1..] {
    demand = demand.followed_by(schedules.read_plan(edit tx, schedule))
    plan = replay(edit tx, agreement, schedule, demand.receiving_only(received), plan)
  }

  plan
}

// Works out again what a saved schedule agreed, had it asked for `wanted`. What's saved doesn't
// change.
fn replay(
  edit tx: Tx,
  agreement: Agreement,
  schedule: Schedule,
  wanted: Plan,
  previous: Plan,
) -> Plan {
  claim before Plan.replacing(_, _, first_day, frozen_days) {
    first_day == schedule.issued_on and frozen_days == agreement.frozen_days
  }

  var plan = wanted.replacing(previous, schedule.issued_on, agreement.frozen_days)
  for accepted in acceptances.of_schedule(edit tx, agreement.id.value, schedule.id.value) {
    at = plan.steps.find_where(step => step.due_on == accepted.due_on)
      else panic("an acceptance is for a date on which parts are wanted")

    // Some of it may have been an increase only because it came on top of the receipts.
    plan = plan.accepting(at, min(accepted.quantity, plan.increase_at(at)))
  }

  plan
}

// ## When each part is wanted

// Parts are numbered as the carmaker counts them. Those in `first..end` are wanted on this date.
data Lot { due_on: Date, first: Quantity, end: Quantity } where first <= end

// When each part is wanted, after a run of schedules. A part that has been received keeps its date
// from the last schedule that hadn't received it, and has none if it was over-shipped.
//
// A Plan can't hold this. It only has totals by date, so once parts have come early or were
// over-shipped, it can't tell them from those that are wanted on top.
pub type Demand {
  least_received: Quantity,  // by any of those schedules
  lots: List<Lot>,
}
  // No part has two dates, and those that every schedule had as received have none.
  claim every first: Int, end: Int, day: Int {
    if first <= end {
      wanted_between(@lots, first, end, day)
        <= max(end, @least_received) - max(first, @least_received)
    }
  }

// How many of the first `parts` parts are wanted by the end of a day.
spec fn wanted_of(lots: [Lot], parts: Int, day: Int) -> Int {
  lots.sum(lot => {
    if lot.due_on.day_number() <= day { min(lot.end, parts) - min(lot.first, parts) } else { 0 }
  })
}

// The same, of the parts in `first..end`.
spec fn wanted_between(lots: [Lot], first: Int, end: Int, day: Int) -> Int {
  wanted_of(lots, end, day) - wanted_of(lots, first, day)
}

// The same, of every part after the first `received`. None is numbered beyond the largest total.
spec fn wanted_on_top(lots: [Lot], received: Int, day: Int) -> Int {
  wanted_between(lots, received, max_quantity, day)
}

// The last schedule had received as much as `plan`, and wanted the same on top.
spec fn Demand.ends_with(self, plan: Plan) -> Bool {
  @least_received <= plan.received and every parts: Int, day: Int {
    wanted_between(@lots, min(parts, plan.received), parts, day)
      == min(plan.wanted_by(day), parts) - min(plan.received, parts)
  }
}

pub fn Demand.of(plan: Plan) -> Demand {
  claim result.ends_with(plan) and result.least_received == plan.received
  claim every parts: Int, day: Int {
    wanted_of(result.lots, parts, day)
      == min(plan.wanted_by(day), parts) - min(plan.received, parts)
  }

  var lots = List<Lot>()
  for at, step in plan.steps {
    invariant every parts: Int, day: Int {
      wanted_of(lots, parts, day)
        == min(min(plan.wanted_by(day), plan.wanted_before(at)), parts) - min(plan.received, parts)
    }

    lots.push(Lot { due_on: step.due_on, first: plan.wanted_before(at), end: step.wanted })
  }

  Demand { least_received: plan.received, lots }
}

// What `plan` has received keeps its dates, and the rest is wanted when it says.
pub fn Demand.followed_by(self, plan: Plan) -> Demand {
  claim result.ends_with(plan) and result.least_received == min(@least_received, plan.received)
  claim every parts: Int, day: Int {
    if parts <= plan.received {
      wanted_of(result.lots, parts, day) == wanted_of(@lots, parts, day)
    }
  }

  var lots = List<Lot>()
  for at, lot in @lots {
    invariant every parts: Int, day: Int {
      wanted_of(lots, parts, day) == wanted_of(@lots[..at], min(parts, plan.received), day)
    }

    end = min(lot.end, plan.received)
    if lot.first < end { lots.push(Lot { ..lot, end }) }
  }

  Demand { least_received: min(@least_received, plan.received), lots: lots + Demand.of(plan).lots }
}

// Returns the last schedule's plan as if none had reported more than `received`, with all of it
// agreed. Parts that every schedule had as received have no date, and stay received.
pub fn Demand.receiving_only(self, received: Quantity) -> Plan {
  claim never panics
  claim result.received == max(received, @least_received)
  claim every day: Int {
    result.wanted_by(day) == result.received + wanted_on_top(@lots, received, day)
  }

  var plan = Plan.empty(max(received, @least_received))
  lots = @lots.sorted_by(lot => lot.due_on.day_number())
  prove every parts: Int, day: Int { wanted_of(lots, parts, day) == wanted_of(@lots, parts, day) }
  for at, lot in lots {
    invariant every step in plan.steps { at > 0 and step.day() <= lots[at - 1].due_on.day_number() }
    invariant every day: Int {
      plan.wanted_by(day) == plan.received + wanted_on_top(lots[..at], received, day)
    }

    proof more_lots_want_more(lots, at + 1, received, lot.due_on.day_number())
    plan.add(lot.due_on, max(lot.end, received) - max(lot.first, received))
  }

  plan
}

proof fn more_lots_want_more(lots: [Lot], count: Size, received: Quantity, day: Int) {
  require count <= lots.size

  claim wanted_on_top(lots[..count], received, day) <= wanted_on_top(lots, received, day)
  decreases lots.size - count

  if count < lots.size { more_lots_want_more(lots, count + 1, received, day) }
}

// ## The harm that this is there to prevent

// Say that a schedule only reports more as received, and wants the rest as before. Taking that back
// leaves just what was agreed: no increase becomes binding, and nothing that was agreed or accepted
// is excused.
pub proof fn taking_back_undoes_a_receipt(
  plan: Plan,
  previous: Plan,
  issued_on: Date,
  frozen_days: Days,
  day: time.DayNumber,
) {
  require plan.received >= previous.received
  require every other: Int {
    plan.wanted_by(other) == max(previous.wanted_by(other), plan.received)
  }

  require every at, step in previous.steps {
    if previous.increase_at(at) > 0 { step.day() < issued_on.day_number() + frozen_days }
  }

  spec undone = Demand.of(previous).followed_by(plan).receiving_only(previous.received)
  claim undone.replacing(previous, issued_on, frozen_days).agreed_by(day) == previous.agreed_by(day)

  repeating_changes_nothing(undone, previous, issued_on, frozen_days, day)
}

// Nor does a repeat count for anything, however many receipts are taken back. It leaves each part's
// date as it was, so later schedules can't tell that it was there. And if `current` is what the
// schedule before it came to, with any acceptances, it leaves what's agreed as it was too.
pub proof fn a_repeat_counts_for_nothing(
  demand: Demand,
  repeat: Plan,
  repeated: Demand,
  received: Quantity,
  current: Plan,
  issued_on: Date,
  frozen_days: Days,
  day: time.DayNumber,
) {
  require demand.ends_with(repeat) and repeated == demand.followed_by(repeat)
  require current.received == demand.receiving_only(received).received
  require every other: Int {
    current.wanted_by(other) == demand.receiving_only(received).wanted_by(other)
  }

  require every at, step in current.steps {
    if current.increase_at(at) > 0 { step.day() < issued_on.day_number() + frozen_days }
  }

  claim repeated.least_received == demand.least_received
  claim every parts: Int {
    wanted_of(repeated.lots, parts, day) == wanted_of(demand.lots, parts, day)
  }

  spec undone = repeated.receiving_only(received)
  claim undone.replacing(current, issued_on, frozen_days).agreed_by(day) == current.agreed_by(day)

  repeating_changes_nothing(undone, current, issued_on, frozen_days, day)
}
