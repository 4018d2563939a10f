// A planner loads the carmaker's next schedule, which becomes the current one.
import error
import json { Json }
import time { Date }
import server/db { Tx }
import server/http { Created }
import server/row
import server/verbs { Verbs }
import ./access { Locked, Planner }
import ./agreements { Agreement }
import ./authorization { Authorized }
import ./calendar
import ./compensation
import ./dispatches
import ./plan { Line, Plan }
import ./schedule_views { ScheduleView }
import ./schedules { Schedule }
import ./taking_back
import ./units { Label, Quantity }

pub fn add_routes(edit router: http.Router<Text>) {
  // There's room for a line on every day that a schedule may name.
  router.with(http.Options { max_body: 512 << 10 }, group => {
    group.change("POST /agreements/:id/schedules", load_schedule)
  })
}

data NewSchedule is Json {
  release: Label,
  issued_on: Date,
  received: Quantity,
  taken_back: Quantity = 0,  // how much less it has received than the current schedule
  lines: List<Line>,
}

// The claims are about the steps together, so they're here. Nothing is written until every refusal
// has been passed.
fn load_schedule(
  planner: Planner,
  edit tx: Tx,
  id: Int,
  new: NewSchedule,
) -> Created<ScheduleView> {
  // A schedule is often loaded days after its issue. Each period still counts from the issue, and
  // is as long as the agreement says. taking_back.replay claims the same of the schedules before
  // this one.
  claim before Plan.replacing(_, _, first_day, frozen_days) {
    (first_day == new.issued_on or taking_back.plan_to_replace never returned _)
      and any agreements.find(_, _) returned terms { frozen_days == terms.frozen_days }
  }

  // Each but the first is compared with the current plan, less any receipts that it takes back.
  claim before taking_back.plan_to_replace(_, _, given, received) {
    received == new.received
      and last schedules.current(_, _) returned standing
      and given == standing
  }

  claim if succeeds { taking_back.plan_to_replace returned _ }
  claim after taking_back.plan_to_replace returned some(replaced) {
    Plan.replacing(_, replaced, new.issued_on) called
  }

  claim before Authorized.after(_, _, first_day, production_days, material_days) {
    first_day == new.issued_on and any agreements.find(_, _) returned terms {
      production_days == terms.production_days and material_days == terms.material_days
    }
  }

  // The total received only falls by what the planner says.
  claim if succeeds { schedules.save_plan called }
  claim before schedules.save_plan(_, _, _, _, _) {
    last schedules.current(_, _) returned standing
      and new.taken_back == max((standing?.received else 0) - new.received, 0)
  }

  locked = access.lock_agreement(edit tx, id)
  agreement = agreements.find(edit tx, id)
  wanted = new.to_plan(calendar.today())
  previous = schedules.current(edit tx, id)
  new.refuse_conflicts(edit tx, agreement, previous)

  plan = new.agreed_plan(edit tx, agreement, previous, wanted)
  schedule = new.insert(edit tx, planner, locked, new.authorized(agreement, previous, plan))
  schedules.save_plan(edit tx, planner, locked, schedule, plan)
  compensation.update_claims(edit tx, locked, agreement, :schedule)
  Created(schedule_views.view_of_new(schedule, plan))
}

// ## Refusals

// Five years. This limits a plan's size, and catches a mistyped year.
const max_days_from_issue = 1827

fn NewSchedule.to_plan(self, today: Date) -> Plan {
  if @issued_on > today { fail error.bad_request("issued_on is in the future") }
  if @lines.any(line => time.days_between(@issued_on, line.due_on).abs() > max_days_from_issue) {
    fail error.bad_request("a line is over five years from issued_on")
  }

  Plan.from_lines(@received, @lines.sorted_by(line => line.due_on)) catch e {
    fail match e {
      :dates_not_rising => error.bad_request("two lines have the same date")
      :total_too_large => error.bad_request("the cumulative total would be over 999,999,999")
    }
  }
}

// If there are several, the caller is told of the first.
fn NewSchedule.refuse_conflicts(self, edit tx: Tx, agreement: Agreement, previous: Schedule?) {
  claim if succeeds {
    @taken_back == max((previous?.received else 0) - @received, 0)
  }

  if previous is some(last) and @issued_on < last.issued_on {
    fail error.conflict("a later schedule is already loaded", code: "schedule_outdated")
  }

  dispatches.refuse_excess_receipts(edit tx, agreement, @received, @issued_on)
  if schedules.has_release(edit tx, agreement.id.value, @release) {
    fail error.conflict("that release is already loaded", code: "release_exists")
  }

  @refuse_wrong_taken_back(previous?.received)
}

// A lower total may be a return, a typing mistake or a restarted count. Only the planner can tell.
fn NewSchedule.refuse_wrong_taken_back(self, received_before: Quantity?) {
  if @taken_back == max((received_before else 0) - @received, 0) { return }

  totals: error.Sentence = if received_before is some(before) {
    "the current schedule has {before} received and this one has {@received}"
  } else {
    "no schedule stands and this one has {@received} received"
  }

  fail error.conflict("{totals}, but taken_back is {@taken_back}", code: "taken_back_mismatch")
}

// ## Calculation

// Decides how much of `wanted` binds the supplier. If no schedule stands, that's all of it.
fn NewSchedule.agreed_plan(
  self,
  edit tx: Tx,
  agreement: Agreement,
  previous: Schedule?,
  wanted: Plan,
) -> Plan {
  replaced = taking_back.plan_to_replace(edit tx, agreement, previous, @received) else return wanted
  wanted.replacing(replaced, @issued_on, agreement.frozen_days)
}

fn NewSchedule.authorized(
  self,
  agreement: Agreement,
  previous: Schedule?,
  plan: Plan,
) -> Authorized {
  before = previous?.authorized else authorization.nothing
  before.after(plan, @issued_on, agreement.production_days, agreement.material_days)
}

// ## Saving

fn NewSchedule.insert(
  self,
  edit tx: Tx,
  planner: Planner,
  locked: Locked,
  authorized: Authorized,
) -> Schedule {
  row.required(tx.execute_one<Schedule>("""
    insert into {access.schedules_to_write(planner, locked)} (
      agreement_id, release, issued_on, received, production_authorized, material_authorized,
      highest_forecast, loaded_by)
    values (
      {locked.agreement_id}, {@release}, {@issued_on}, {@received}, {authorized.production},
      {authorized.material}, {authorized.forecast}, {planner.account_id})
    returning *
    """))
}
