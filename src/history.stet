// Finds what a new schedule is compared with. That's the current plan, unless the schedule takes
// back receipts (see receipts.stet).
import server/db { Tx }
import ./acceptances
import ./agreements { Agreement }
import ./plan { Demand, Plan }
import ./schedules { Schedule }
import ./units { Quantity }

// The current plan, as it would be if no schedule had reported more than `received`. Returns none
// if no schedule stands.
pub fn plan_to_replace(
  edit tx: Tx,
  agreement: Agreement,
  current: Schedule?,
  received: Quantity,
) -> Plan? {
  last = try current
  if last.received <= received { return schedules.read_plan(edit tx, last) }

  recent = schedules.since_received(edit tx, agreement.id.value, received)
  var plan = schedules.read_plan(edit tx, recent[0])
  var demand = Demand.of(plan)
  for schedule in recent[1..] {
    demand = demand.followed_by(schedules.read_plan(edit tx, schedule))
    plan = replay(edit tx, agreement, schedule, demand.receiving_only(received), plan)
  }

  plan
}

// Works out again what a saved schedule agreed, had it asked for `wanted`. What's saved doesn't
// change.
fn replay(
  edit tx: Tx,
  agreement: Agreement,
  schedule: Schedule,
  wanted: Plan,
  previous: Plan,
) -> Plan {
  claim before Plan.replacing(_, _, first_day, frozen_days) {
    first_day == schedule.issued_on and frozen_days == agreement.frozen_days
  }

  var plan = wanted.replacing(previous, schedule.issued_on, agreement.frozen_days)
  for accepted in acceptances.of_schedule(edit tx, agreement.id.value, schedule.id.value) {
    at = plan.steps.find_where(step => step.due_on == accepted.due_on)
      else panic("an acceptance is for a date on which parts are wanted")

    // Some of it may have been an increase only because it came on top of the receipts.
    plan = plan.accepting(at, min(accepted.quantity, plan.increase_at(at)))
  }

  plan
}
