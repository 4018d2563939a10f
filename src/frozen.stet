// The frozen period, which decides how much of a new schedule binds the supplier.
//
// A schedule is compared with what was agreed before it, and not with what was wanted. Otherwise a
// carmaker could make an increase binding just by repeating it.
part of plan

// Returns this plan as the successor of `previous`. Its day of issue is the first of its frozen
// days, however much later it's loaded.
pub fn Plan.replacing(self, previous: Plan, issued_on: Date, frozen_days: Days) -> Plan {
  claim result.received == @received
  claim every day: Int { result.wanted_by(day) == @wanted_by(day) }
  claim every day: Int {
    result.agreed_by(day) == @agreed_by_rule(previous, issued_on.day_number() + frozen_days, day)
  }

  thaw = issued_on.day_number() + frozen_days
  var next = Plan.empty(@received)
  first = @steps.first() else return next

  // Parts that were pulled forward become binding on their old date, so that may need a step too.
  end = max(@end(), previous.end())
  var wanted = @received, agreed = @received
  for day in first.day()..end {
    invariant wanted == @wanted_by(day - 1) and agreed == @agreed_by_rule(previous, thaw, day - 1)
    invariant next.received == @received and every step in next.steps { step.day() < day }
    invariant every other: Int {
      next.wanted_by(other) == @wanted_by(min(other, day - 1))
        and next.agreed_by(other) == @agreed_by_rule(previous, thaw, min(other, day - 1))
    }

    now_wanted = @wanted_by(day)
    kept = min(now_wanted, max(@received, previous.agreed_by(day)))
    now_agreed = if day < thaw { kept } else { max(kept, agreed + now_wanted - wanted) }
    if now_wanted > wanted or now_agreed > agreed {
      proof time.date_round_trip_from_day(day)
      next.push(Step { due_on: Date.from_day_number(day), wanted: now_wanted, agreed: now_agreed })
    }

    wanted = now_wanted
    agreed = now_agreed
  }

  next
}

// The number of the first day after a frozen period, which may be past the end of the calendar.
type Thaw = Int where -719_528 <= it <= 3_000_000

// What the supplier is bound to by a day, under a plan that replaces `previous`.
spec fn Plan.agreed_by_rule(self, previous: Plan, thaw: Thaw, day: Int) -> Int {
  decreases day - thaw + 1
  claim @still_agreed(previous, day) <= result <= @wanted_by(day)

  if day < thaw { return @still_agreed(previous, day) }

  // The carmaker is free to ask for more here, but an increase from the frozen period stays out.
  asked = @wanted_by(day) - @wanted_by(day - 1)
  max(@still_agreed(previous, day), @agreed_by_rule(previous, thaw, day - 1) + asked)
}

// What had been agreed or has been received, as far as it's still wanted.
spec fn Plan.still_agreed(self, previous: Plan, day: Int) -> Int {
  min(@wanted_by(day), max(@received, previous.agreed_by(day)))
}

// The harm that the rule is there to prevent. If a schedule wants `extra` more than was agreed by
// the end of its frozen period, and goes on wanting that much more until `day`, then the supplier
// isn't bound to those parts on that day either.
pub proof fn increase_stays_out(
  plan: Plan,
  previous: Plan,
  issued_on: Date,
  frozen_days: Days,
  day: time.DayNumber,
  extra: Quantity,
) {
  require every other in min(issued_on.day_number() + frozen_days - 1, day)..=day {
    plan.wanted_by(other) >= max(plan.received, previous.agreed_by(other)) + extra
  }

  claim plan.replacing(previous, issued_on, frozen_days).agreed_by(day)
    <= plan.wanted_by(day) - extra

  rule_leaves_out(plan, previous, issued_on.day_number() + frozen_days, day, extra)
}

proof fn rule_leaves_out(plan: Plan, previous: Plan, thaw: Thaw, day: Int, extra: Int) {
  require -1_000_000 <= day <= 3_000_000
  require every other in min(thaw - 1, day)..=day {
    plan.wanted_by(other) >= max(plan.received, previous.agreed_by(other)) + extra
  }

  claim plan.agreed_by_rule(previous, thaw, day) <= plan.wanted_by(day) - extra
  decreases day - thaw + 1

  if day >= thaw { rule_leaves_out(plan, previous, thaw, day - 1, extra) }
}

// The harm to the carmaker. A flag excuses the supplier, so there's none after the frozen period,
// or on a date by which the carmaker wants no more than was already agreed or received.
pub proof fn only_frozen_increases_are_flagged(
  plan: Plan,
  previous: Plan,
  issued_on: Date,
  frozen_days: Days,
) {
  spec next = plan.replacing(previous, issued_on, frozen_days)
  claim every at, step in next.steps {
    if next.increase_at(at) > 0 {
      step.day() < issued_on.day_number() + frozen_days
        and step.wanted > max(plan.received, previous.agreed_by(step.day()))
    }
  } by {
    flag_is_the_excess(next, at)
  }
}

// Sending the current schedule's demand again changes nothing that's agreed, so it neither makes an
// increase binding nor undoes an acceptance. That holds however often it's sent, since the current
// flags are all inside their own frozen period, and a later one never ends earlier.
pub proof fn repeating_changes_nothing(
  plan: Plan,
  current: Plan,
  issued_on: Date,
  frozen_days: Days,
  day: time.DayNumber,
) {
  require plan.received == current.received
  require every other: Int { plan.wanted_by(other) == current.wanted_by(other) }
  require every at, step in current.steps {
    if current.increase_at(at) > 0 { step.day() < issued_on.day_number() + frozen_days }
  }

  claim plan.replacing(current, issued_on, frozen_days).agreed_by(day) == current.agreed_by(day)

  rule_repeats(plan, current, issued_on.day_number() + frozen_days, day)
}

proof fn rule_repeats(plan: Plan, current: Plan, thaw: Thaw, day: Int) {
  require -1_000_000 <= day <= 3_000_000
  require plan.received == current.received
  require every other: Int { plan.wanted_by(other) == current.wanted_by(other) }
  require every at, step in current.steps {
    if current.increase_at(at) > 0 { step.day() < thaw }
  }

  claim plan.agreed_by_rule(current, thaw, day) == current.agreed_by(day)
  decreases day - thaw + 1

  if day >= thaw { rule_repeats(plan, current, thaw, day - 1) }
}

// Returns this plan with `quantity` of the increase at step `at` agreed.
pub fn Plan.accepting(self, at: Size, quantity: Quantity) -> Plan {
  require at < @steps.size and quantity <= @increase_at(at)

  claim result.received == @received and result.steps.size == @steps.size
  claim every i, step in result.steps {
    step.due_on == @steps[i].due_on and step.wanted == @steps[i].wanted
  }

  // The supplier is bound to that much more on that date, to no more earlier, and never to more
  // than it accepted. No other increase is touched.
  claim result.steps[at].agreed == @steps[at].agreed + quantity
  claim every i, step in result.steps {
    0 <= step.agreed - @steps[i].agreed <= if i < at { 0 } else { quantity }
  }

  claim every i in 0..@steps.size {
    result.increase_at(i) == @increase_at(i) - if i == at { quantity } else { 0 }
  }

  // Parts that were pulled forward are already agreed from their old date, so they aren't added to
  // it again. That shows as the unagreed quantity falling toward what other increases account for.
  others = @unagreed_before(at + 1) - quantity
  var steps = List<Step>(), added: Int = 0
  for i, step in @steps {
    invariant steps.size == i
    invariant added == if i == 0 { 0 } else { steps[i - 1].agreed - @steps[i - 1].agreed }
    invariant if i <= at {
      added == 0
    } else {
      0 <= added <= quantity and added <= max(@unagreed_before(i) - others, 0)
    }

    if i == at { added = quantity }
    added = min(added, max(step.wanted - step.agreed - others, 0))
    steps.push(Step { ..step, agreed: step.agreed + added })
  }

  Plan { received: @received, steps }
}
