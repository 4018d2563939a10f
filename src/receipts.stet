// Receipts that the carmaker takes back.
//
// What a schedule reports as received counts as agreed. So before a lower total is compared with
// what's agreed, that has to be worked out again as if the receipts had never been reported.
part of plan

// Parts are numbered as the carmaker counts them. Those in `first..end` are wanted on this date.
data Lot { due_on: Date, first: Quantity, end: Quantity } where first <= end

// When each part is wanted, after a run of schedules. A part that has been received keeps its date
// from the last schedule that hadn't received it, and has none if it was over-shipped.
//
// A Plan can't hold this. It only has totals by date, so once parts have come early or were
// over-shipped, it can't tell them from those that are wanted on top.
pub type Demand {
  least_received: Quantity,  // by any of those schedules
  lots: List<Lot>,
}
  // No part has two dates, and those that every schedule had as received have none.
  claim every first: Int, end: Int, day: Int {
    if first <= end {
      wanted_of(@lots, end, day) - wanted_of(@lots, first, day)
        <= max(end, @least_received) - max(first, @least_received)
    }
  }

// How many of the first `parts` parts are wanted by the end of a day.
spec fn wanted_of(lots: [Lot], parts: Int, day: Int) -> Int {
  lots.sum(lot => {
    if lot.due_on.day_number() <= day { min(lot.end, parts) - min(lot.first, parts) } else { 0 }
  })
}

// The last schedule had received as much as `plan`, and wanted the same on top.
spec fn Demand.ends_with(self, plan: Plan) -> Bool {
  @least_received <= plan.received and every parts: Int, day: Int {
    wanted_of(@lots, parts, day) - wanted_of(@lots, min(parts, plan.received), day)
      == min(plan.wanted_by(day), parts) - min(plan.received, parts)
  }
}

pub fn Demand.of(plan: Plan) -> Demand {
  claim result.ends_with(plan) and result.least_received == plan.received
  claim every parts: Int, day: Int {
    wanted_of(result.lots, parts, day)
      == min(plan.wanted_by(day), parts) - min(plan.received, parts)
  }

  var lots = List<Lot>()
  for at, step in plan.steps {
    invariant every parts: Int, day: Int {
      wanted_of(lots, parts, day)
        == min(min(plan.wanted_by(day), plan.wanted_before(at)), parts) - min(plan.received, parts)
    }

    lots.push(Lot { due_on: step.due_on, first: plan.wanted_before(at), end: step.wanted })
  }

  Demand { least_received: plan.received, lots }
}

// What `plan` has received keeps its dates, and the rest is wanted when it says.
pub fn Demand.followed_by(self, plan: Plan) -> Demand {
  claim result.ends_with(plan) and result.least_received == min(@least_received, plan.received)
  claim every parts: Int, day: Int {
    if parts <= plan.received {
      wanted_of(result.lots, parts, day) == wanted_of(@lots, parts, day)
    }
  }

  var lots = List<Lot>()
  for at, lot in @lots {
    invariant every parts: Int, day: Int {
      wanted_of(lots, parts, day) == wanted_of(@lots[..at], min(parts, plan.received), day)
    }

    end = min(lot.end, plan.received)
    if lot.first < end { lots.push(Lot { ..lot, end }) }
  }

  Demand { least_received: min(@least_received, plan.received), lots: lots + Demand.of(plan).lots }
}

// Returns the last schedule's plan as if none had reported more than `received`, with all of it
// agreed. Parts that every schedule had as received have no date, and stay received.
pub fn Demand.receiving_only(self, received: Quantity) -> Plan {
  claim never panics
  claim result.received == max(received, @least_received)
  claim every day: Int {
    result.wanted_by(day)
      == result.received + wanted_of(@lots, 999_999_999, day) - wanted_of(@lots, received, day)
  }

  var plan = Plan { received: max(received, @least_received), steps: [] }
  lots = @lots.sorted_by(lot => lot.due_on.day_number())
  prove every parts: Int, day: Int { wanted_of(lots, parts, day) == wanted_of(@lots, parts, day) }
  for at, lot in lots {
    invariant every step in plan.steps { at > 0 and step.day() <= lots[at - 1].due_on.day_number() }
    invariant every day: Int {
      plan.wanted_by(day)
        == plan.received
          + wanted_of(lots[..at], 999_999_999, day)
          - wanted_of(lots[..at], received, day)
    }

    proof more_lots_want_more(lots, at + 1, received, lot.due_on.day_number())
    plan.add(lot.due_on, max(lot.end, received) - max(lot.first, received))
  }

  plan
}

proof fn more_lots_want_more(lots: [Lot], count: Size, received: Quantity, day: Int) {
  require count <= lots.size

  claim wanted_of(lots[..count], 999_999_999, day) - wanted_of(lots[..count], received, day)
    <= wanted_of(lots, 999_999_999, day) - wanted_of(lots, received, day)
  decreases lots.size - count

  if count < lots.size { more_lots_want_more(lots, count + 1, received, day) }
}

// Wants more parts, on the last step's date or a later one.
fn Plan.add(edit self, due_on: Date, quantity: Quantity) {
  proved require every step in @steps { step.day() <= due_on.day_number() }
  proved require @wanted_by(due_on.day_number()) + quantity <= 999_999_999
  claim never panics
  claim @received == old @received and every step in @steps { step.day() <= due_on.day_number() }
  claim every day: Int {
    @wanted_by(day)
      == (old self).wanted_by(day) + if day < due_on.day_number() { 0 } else { quantity }
  }

  wanted = @total() + quantity
  if @end() > due_on.day_number() { _ = @steps.pop() }
  @push(Step { due_on, wanted, agreed: wanted })
}

// The harm that this is there to prevent. Say that a schedule only reports more as received, and
// wants the rest as before. Taking that back leaves just what was agreed: no increase becomes
// binding, and nothing that was agreed or accepted is excused.
pub proof fn taking_back_undoes_a_receipt(
  plan: Plan,
  previous: Plan,
  issued_on: Date,
  frozen_days: Days,
  day: time.DayNumber,
) {
  require plan.received >= previous.received
  require every other: Int {
    plan.wanted_by(other) == max(previous.wanted_by(other), plan.received)
  }

  require every at, step in previous.steps {
    if previous.increase_at(at) > 0 { step.day() < issued_on.day_number() + frozen_days }
  }

  spec undone = Demand.of(previous).followed_by(plan).receiving_only(previous.received)
  claim undone.replacing(previous, issued_on, frozen_days).agreed_by(day) == previous.agreed_by(day)

  repeating_changes_nothing(undone, previous, issued_on, frozen_days, day)
}

// Nor does a repeat count for anything, however many receipts are taken back. It leaves each part's
// date as it was, so later schedules can't tell that it was there. And if `current` is what the
// schedule before it came to, with any acceptances, it leaves what's agreed as it was too.
pub proof fn a_repeat_counts_for_nothing(
  demand: Demand,
  repeat: Plan,
  repeated: Demand,
  received: Quantity,
  current: Plan,
  issued_on: Date,
  frozen_days: Days,
  day: time.DayNumber,
) {
  require demand.ends_with(repeat) and repeated == demand.followed_by(repeat)
  require current.received == demand.receiving_only(received).received
  require every other: Int {
    current.wanted_by(other) == demand.receiving_only(received).wanted_by(other)
  }

  require every at, step in current.steps {
    if current.increase_at(at) > 0 { step.day() < issued_on.day_number() + frozen_days }
  }

  claim repeated.least_received == demand.least_received
  claim every parts: Int {
    wanted_of(repeated.lots, parts, day) == wanted_of(demand.lots, parts, day)
  }

  spec undone = repeated.receiving_only(received)
  claim undone.replacing(current, issued_on, frozen_days).agreed_by(day) == current.agreed_by(day)

  repeating_changes_nothing(undone, current, issued_on, frozen_days, day)
}
