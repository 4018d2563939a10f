// Receipts that the carmaker takes back.
//
// What a schedule reports as received counts as agreed. So before a lower total is compared with
// what's agreed, that has to be worked out again as if the receipts had never been reported.
part of plan

// Returns this plan's demand as if it had reported only `received`. The other parts are still
// wanted when `previous` wanted them, unless that had them as received or didn't want them at all.
pub fn Plan.receiving_only(self, received: Quantity, previous: Plan) -> Plan {
  require received <= @received

  claim result.received == previous.received.clamp(received, @received)
  claim every day: Int {
    result.wanted_by(day) == @wanted_if_received(received, previous, day)
  }

  var next = Plan { received: previous.received.clamp(received, @received), steps: [] }
  var wanted = next.received
  for day in min(@start(), previous.start())..max(@end(), previous.end()) {
    invariant wanted == @wanted_if_received(received, previous, day - 1)
    invariant next.received == previous.received.clamp(received, @received)
    invariant every step in next.steps { step.day() < day }
    invariant every other: Int {
      next.wanted_by(other) == @wanted_if_received(received, previous, min(other, day - 1))
    }

    now_wanted = @wanted_if_received(received, previous, day)
    if now_wanted > wanted {
      proof time.date_round_trip_from_day(day)
      next.push(Step { due_on: Date.from_day_number(day), wanted: now_wanted, agreed: now_wanted })
    }

    wanted = now_wanted
  }

  next
}

fn Plan.wanted_if_received(self, received: Quantity, previous: Plan, day: Int) -> Quantity {
  require received <= @received

  @wanted_by(day) - @received + previous.wanted_by(day).clamp(received, @received)
}

// The harm that this is there to prevent. Say that a schedule only reports more as received, and
// wants the rest as before. Taking that back leaves just what was agreed: no increase becomes
// binding, and nothing that was agreed or accepted is excused.
pub proof fn taking_back_undoes_a_receipt(
  plan: Plan,
  previous: Plan,
  issued_on: Date,
  frozen_days: Days,
  day: time.DayNumber,
) {
  require plan.received >= previous.received
  require every other: Int {
    plan.wanted_by(other) == max(previous.wanted_by(other), plan.received)
  }

  require every at, step in previous.steps {
    if previous.increase_at(at) > 0 { step.day() < issued_on.day_number() + frozen_days }
  }

  spec undone = plan.receiving_only(previous.received, previous)
  claim undone.replacing(previous, issued_on, frozen_days).agreed_by(day) == previous.agreed_by(day)

  repeating_changes_nothing(undone, previous, issued_on, frozen_days, day)
}
