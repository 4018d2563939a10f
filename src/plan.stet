// A schedule's demand as cumulative quantities, counted from the start of the agreement. In that
// form it can be compared with the total shipped, and with any other schedule.
part frozen

import json { Json }
import sql { Row }
import time { Date }
import ./units { Days, Quantity, max_quantity }

// One line of a schedule as the carmaker sends it. It's on top of what the carmaker has received.
pub data Line is Json { due_on: Date, quantity: Quantity }

// The carmaker wants to have had `wanted` parts in all by this date, and the supplier is bound to
// `agreed` of them. The rest are increases that it hasn't accepted.
pub data Step is Row { due_on: Date, wanted: Quantity, agreed: Quantity }

// The rules count days by their number.
pub fn Step.day(self) -> time.DayNumber { @due_on.day_number() }

pub type Plan { pub readonly received: Quantity, pub readonly steps: List<Step> }
  claim is_sound(@received, @steps)

spec fn is_sound(received: Int, steps: [Step]) -> Bool {
  (every step in steps { received <= step.agreed <= step.wanted }) and every j in 0..steps.size {
    every i in 0..j { steps[i].leads_to(steps[j]) }
  }
}

fn Step.leads_to(self, later: Step) -> Bool {
  @day() < later.day() and @wanted <= later.wanted and @agreed <= later.agreed
}

pub type BadLines = dates_not_rising | total_too_large

// All of this plan is agreed, as an agreement's first schedule is.
pub fn Plan.from_lines(received: Quantity, lines: [Line]) -> Plan {
  claim succeeds
    == ((every i in 1..lines.size {
      lines[i - 1].due_on.day_number() < lines[i].due_on.day_number()
    }) and received + lines.sum(line => line.quantity) <= 999_999_999)

  claim if succeeds {
    result.received == received and result.steps.size == lines.size
  }

  claim if succeeds {
    every i, step in result.steps {
      step.due_on == lines[i].due_on
        and step.wanted == received + lines[..i + 1].sum(line => line.quantity)
        and step.agreed == step.wanted
    }
  }

  var steps = List<Step>(), wanted = received
  for line in lines {
    if steps.last() is some(last) and last.day() >= line.due_on.day_number() {
      fail BadLines.dates_not_rising
    }

    wanted = Quantity.of(wanted + line.quantity) else fail BadLines.total_too_large
    steps.push(Step { due_on: line.due_on, wanted, agreed: wanted })
  }

  Plan { received, steps }
}

// Rebuilds a plan that was saved.
pub fn Plan.restore(received: Quantity, take steps: List<Step>) -> Plan? {
  claim (result is not none) == is_sound(received, old steps)
  claim if result is some(plan) { plan.received == received and plan.steps == old steps }

  for at, step in steps {
    if not (received <= step.agreed <= step.wanted) { return none }
    if at > 0 and not steps[at - 1].leads_to(step) { return none }
  }

  Plan { received, steps }
}

// The cumulative quantity that's wanted before step `at`.
pub fn Plan.wanted_before(self, at: Size) -> Quantity {
  require at <= @steps.size

  if at == 0 { @received } else { @steps[at - 1].wanted }
}

pub fn Plan.agreed_before(self, at: Size) -> Quantity {
  require at <= @steps.size

  if at == 0 { @received } else { @steps[at - 1].agreed }
}

// The cumulative quantity that's wanted by the end of a day.
pub fn Plan.wanted_by(self, day: Int) -> Quantity {
  claim result >= @received and every step in @steps {
    if step.day() <= day { result >= step.wanted }
  }

  claim result == @received or any step in @steps { step.day() <= day and result == step.wanted }

  @wanted_before(@steps_by(day))
}

pub fn Plan.agreed_by(self, day: Int) -> Quantity {
  claim result >= @received and every step in @steps {
    if step.day() <= day { result >= step.agreed }
  }

  claim result == @received or any step in @steps { step.day() <= day and result == step.agreed }

  @agreed_before(@steps_by(day))
}

// How many steps are on or before a day.
fn Plan.steps_by(self, day: Int) -> Size {
  claim result <= @steps.size
  claim every at, step in @steps { (at < result) == (step.day() <= day) }

  @steps.partition_point(step => step.day() <= day)
}

// How much more is wanted at this step than the supplier has agreed to, apart from what earlier
// steps already ask for.
pub fn Plan.increase_at(self, at: Size) -> Quantity {
  require at < @steps.size

  max(@unagreed_before(at + 1) - @unagreed_before(at), 0)
}

// A flag is what its date adds to the wanted total beyond what it adds to the agreed one.
pub proof fn flag_is_the_excess(plan: Plan, at: Size) {
  require at < plan.steps.size

  spec day = plan.steps[at].day()
  claim plan.increase_at(at) == max(plan.unagreed_by(day) - plan.unagreed_by(day - 1), 0)
}

fn Plan.unagreed_by(self, day: Int) -> Int { @wanted_by(day) - @agreed_by(day) }

fn Plan.unagreed_before(self, at: Size) -> Quantity {
  require at <= @steps.size

  @wanted_before(at) - @agreed_before(at)
}

// The cumulative quantity at the end of the schedule.
pub fn Plan.total(self) -> Quantity {
  claim result >= @received and every step in @steps { result >= step.wanted }
  claim result == @received or any step in @steps { result == step.wanted }

  @wanted_before(@steps.size)
}

// What the supplier is bound to by the end of the schedule.
pub fn Plan.agreed_total(self) -> Quantity {
  claim result >= @received and every step in @steps { result >= step.agreed }
  claim result == @received or any step in @steps { result == step.agreed }

  @agreed_before(@steps.size)
}

// The first day after the last step.
fn Plan.end(self) -> Int { (@steps.last() else return Int.min_value()).day() + 1 }

// ## Building a plan a date at a time

pub fn Plan.empty(received: Quantity) -> Plan {
  claim result.received == received and result.steps.is_empty()

  Plan { received, steps: [] }
}

// Wants more parts, on the last step's date or a later one.
pub fn Plan.add(edit self, due_on: Date, quantity: Quantity) {
  proved require every step in @steps { step.day() <= due_on.day_number() }
  proved require @wanted_by(due_on.day_number()) + quantity <= max_quantity
  claim never panics
  claim @received == old @received and every step in @steps { step.day() <= due_on.day_number() }
  claim every day: Int {
    @wanted_by(day)
      == (old self).wanted_by(day) + if day < due_on.day_number() { 0 } else { quantity }
  }

  wanted = @total() + quantity
  if @end() > due_on.day_number() { _ = @steps.pop() }
  @push(Step { due_on, wanted, agreed: wanted })
}

fn Plan.push(edit self, step: Step) {
  proved require every earlier in @steps { earlier.day() < step.day() }
  proved require @wanted_by(step.day()) <= step.wanted
  proved require @agreed_by(step.day()) <= step.agreed <= step.wanted
  claim @received == old @received and @steps == old @steps + [step]
  claim every day: Int {
    @wanted_by(day) == (if day < step.day() { (old self).wanted_by(day) } else { step.wanted })
      and @agreed_by(day)
        == (if day < step.day() { (old self).agreed_by(day) } else { step.agreed })
  }

  @steps.push(step)
}
