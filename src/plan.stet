// A schedule's demand as cumulative quantities, counted from the start of the agreement. In that
// form it can be compared with the total shipped, and with any other schedule.
import json { Json }
import sql { Row }
import time { Date }
import ./units { Quantity }

// One line of a schedule as the carmaker sends it. It's on top of what the carmaker has received.
pub data Line is Json { due_on: Date, quantity: Quantity }

// The carmaker wants to have had `wanted` parts in all by this date.
pub data Step is Row { due_on: Date, wanted: Quantity }

pub type Plan { pub readonly received: Quantity, pub readonly steps: List<Step> }
  claim is_sound(@received, @steps)

spec fn is_sound(received: Int, steps: [Step]) -> Bool {
  (every step in steps { received <= step.wanted }) and every j in 0..steps.size {
    every i in 0..j { steps[i].leads_to(steps[j]) }
  }
}

fn Step.leads_to(self, later: Step) -> Bool { @due_on < later.due_on and @wanted <= later.wanted }

pub type BadLines = dates_not_rising | total_too_large

pub fn Plan.from_lines(received: Quantity, lines: [Line]) -> Plan {
  claim succeeds
    == ((every i in 1..lines.size { lines[i - 1].due_on < lines[i].due_on })
      and received + lines.sum(line => line.quantity) <= 999_999_999)
  claim if succeeds {
    result.received == received and result.steps.size == lines.size
  }

  claim if succeeds {
    every i, step in result.steps {
      step.due_on == lines[i].due_on
        and step.wanted == received + lines[..i + 1].sum(line => line.quantity)
    }
  }

  var steps = List<Step>(), wanted = received
  for line in lines {
    if steps.last() is some(last) and last.due_on >= line.due_on { fail BadLines.dates_not_rising }
    wanted = Quantity.of(wanted + line.quantity) else fail BadLines.total_too_large
    steps.push(Step { due_on: line.due_on, wanted })
  }

  Plan { received, steps }
}

// Rebuilds a plan that was saved.
pub fn Plan.restore(received: Quantity, take steps: List<Step>) -> Plan? {
  claim (result is not none) == is_sound(received, old steps)
  claim if result is some(plan) { plan.received == received and plan.steps == old steps }

  for at, step in steps {
    if step.wanted < received or (at > 0 and not steps[at - 1].leads_to(step)) { return none }
  }

  Plan { received, steps }
}

// The cumulative quantity that's wanted before step `at`.
pub fn Plan.wanted_before(self, at: Size) -> Quantity {
  require at <= @steps.size

  if at == 0 { @received } else { @steps[at - 1].wanted }
}

// The cumulative quantity at the end of the schedule.
pub fn Plan.total(self) -> Quantity { @wanted_before(@steps.size) }
