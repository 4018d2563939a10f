// Planners load the carmaker's schedules. Each replaces the last, and all of them are kept.
import error
import format
import json { Json }
import sql { Row }
import time { Date }
import server/db { Page, Tx }
import server/http { Created, SignedIn }
import server/row_ids { Id }
import server/verbs { Verbs }
import ./access { Locked, Planner, Schedules }
import ./agreements { Paging }
import ./authorization { Authorized }
import ./calendar
import ./compensation
import ./dispatches
import ./history
import ./plan { Line, Plan, Step }
import ./units { Label, Quantity }

pub fn add_routes(edit router: http.Router<Text>) {
  // There's room for a line on every day that a schedule may name.
  router.with(http.Options { max_body: 512 << 10 }, group => {
    group.change("POST /agreements/:id/schedules", load_schedule)
  })

  router.query("GET /agreements/:id/schedules", list_schedules)
  router.query("GET /agreements/:id/schedules/:schedule_id", show_schedule)
}

pub data Schedule is Json, Row {
  id: Id<Schedules>,
  release: Text,  // the carmaker's name or number for it
  issued_on: Date,
  received: Quantity,
  authorized: Authorized,  // by this schedule and all that stood before it
  loaded_by: Int,
  loaded_at: Moment,
}

// ## Loading

data NewSchedule is Json {
  release: Label,
  issued_on: Date,
  received: Quantity,
  taken_back: Quantity = 0,  // how much less it has received than the current schedule
  lines: List<Line>,
}

fn load_schedule(
  planner: Planner,
  edit tx: Tx,
  id: Int,
  new: NewSchedule,
) -> Created<ScheduleView> {
  // A schedule is often loaded days after its issue. Each period still counts from the issue, and
  // is as long as the agreement says. history.replay claims the same of the schedules before this
  // one.
  claim before Plan.replacing(_, _, first_day, frozen_days) {
    (first_day == new.issued_on or history.plan_to_replace never returned _)
      and any agreements.find(_, _) returned terms { frozen_days == terms.frozen_days }
  }

  // Each but the first is compared with the plan that history.stet finds for its total received.
  claim before history.plan_to_replace(_, _, received) { received == new.received }
  claim if succeeds { history.plan_to_replace returned _ }
  claim after history.plan_to_replace returned some(replaced) {
    Plan.replacing(_, replaced, new.issued_on) called
  }

  claim before Authorized.after(_, _, first_day, production_days, material_days) {
    first_day == new.issued_on and any agreements.find(_, _) returned terms {
      production_days == terms.production_days and material_days == terms.material_days
    }
  }

  // The total received only falls by what the planner says.
  claim if succeeds { save_plan called }
  claim before save_plan(_, _, _, _, _) {
    last current(_, _) returned standing
      and new.taken_back == max((standing?.received else 0) - new.received, 0)
  }

  locked = access.lock_agreement(edit tx, id)
  agreement = agreements.find(edit tx, id)
  var plan = new.to_plan(calendar.today())
  previous = current(edit tx, id)
  if previous is some(last) and new.issued_on < last.issued_on {
    fail error.conflict("a later schedule is already loaded", code: "schedule_outdated")
  }

  if history.plan_to_replace(edit tx, agreement, new.received) is some(replaced) {
    plan = plan.replacing(replaced, new.issued_on, agreement.frozen_days)
  }

  dispatches.refuse_excess_receipts(edit tx, agreement, new.received, new.issued_on)
  authorized = (previous?.authorized else authorization.nothing).after(
    plan, new.issued_on, agreement.production_days, agreement.material_days,
  )

  schedule = tx.execute_one<Schedule>("""
    insert into {access.schedules_to_write(planner, locked)} (
      agreement_id, release, issued_on, received, production_authorized, material_authorized,
      highest_forecast, loaded_by)
    values (
      {id}, {new.release}, {new.issued_on}, {new.received}, {authorized.production},
      {authorized.material}, {authorized.forecast}, {planner.account_id})
    on conflict (agreement_id, release) where withdrawn_at is null do nothing returning *
    """)
    else fail error.conflict("that release is already loaded", code: "release_exists")

  // Every other refusal comes first, so this follows the insert, which failing rolls back.
  new.check_taken_back(previous?.received)
  save_plan(edit tx, planner, locked, schedule, plan)
  compensation.update_claims(edit tx, locked, agreement, :schedule)
  Created(view(Heading { schedule: format.Flat(schedule) }, plan))
}

data StepRow is Row { agreement_id: Int, schedule_id: Int, step: Step }

// Once a plan has been saved, only what's agreed can change.
pub fn save_plan(edit tx: Tx, planner: Planner, locked: Locked, schedule: Schedule, plan: Plan) {
  rows = plan.steps.map(step => {
    StepRow { agreement_id: locked.agreement_id, schedule_id: schedule.id.value, step }
  })

  _ = tx.insert_all(
    access.steps_to_write(planner, locked),
    rows,
    on_conflict: "(schedule_id, due_on) do update set agreed = excluded.agreed",
  )
}

// Five years. This limits a plan's size, and catches a mistyped year.
const max_days_from_issue = 1827

fn NewSchedule.to_plan(self, today: Date) -> Plan {
  if @issued_on > today { fail error.bad_request("issued_on is in the future") }
  if @lines.any(line => time.days_between(@issued_on, line.due_on).abs() > max_days_from_issue) {
    fail error.bad_request("a line is over five years from issued_on")
  }

  Plan.from_lines(@received, @lines.sorted_by(line => line.due_on)) catch e {
    fail match e {
      :dates_not_rising => error.bad_request("two lines have the same date")
      :total_too_large => error.bad_request("the cumulative total would be over 999,999,999")
    }
  }
}

// A lower total may be a return, a typing mistake or a restarted count. Only the planner can tell.
fn NewSchedule.check_taken_back(self, received_before: Quantity?) {
  if @taken_back == max((received_before else 0) - @received, 0) { return }

  totals: error.Sentence = if received_before is some(before) {
    "the current schedule has {before} received and this one has {@received}"
  } else {
    "no schedule stands and this one has {@received} received"
  }

  fail error.conflict("{totals}, but taken_back is {@taken_back}", code: "taken_back_mismatch")
}

// ## Reading

// Ids follow the order of loading, since each is drawn under the agreement's lock.
pub fn current(edit tx: Tx, agreement_id: Int) -> Schedule? {
  tx.one<Schedule>(
    "select * from {access.standing_schedules(agreement_id)} order by id desc limit 1"
  )
}

// The last schedule that had received no more than this, and those after it, oldest first. If each
// had received more, that's all of them.
pub fn since_received(edit tx: Tx, agreement_id: Int, received: Quantity) -> List<Schedule> {
  tx.all<Schedule>("""
    select * from {access.standing_schedules(agreement_id)}
    where id >= (
      select coalesce(max(id), 0) from {access.standing_schedules(agreement_id)}
      where received <= {received})
    order by id
    """)
}

pub fn none_loaded() -> error.Error {
  error.new(404, "the agreement has no schedule yet", code: "no_schedule")
}

pub fn not_current() -> error.Error {
  error.conflict("that isn't the current schedule", code: "schedule_outdated")
}

// What it takes to read a schedule's plan, whose steps don't hold its total received.
pub data PlanKey { schedule_id: Int, received: Quantity }

pub fn read_plan(edit tx: Tx, schedule: Schedule) -> Plan {
  read_plans(edit tx, [PlanKey { schedule_id: schedule.id.value, received: schedule.received }])[0]
}

// The plans of several schedules, in the same order.
pub fn read_plans(edit tx: Tx, keys: [PlanKey]) -> List<Plan> {
  // Most requests read one plan, and Postgres answers `=` sooner than `= any`.
  ids = keys.map(key => key.schedule_id)
  wanted = access.all_steps()
    .where(if ids is [id] { "schedule_id = {id}" } else { "schedule_id = any({ids})" })
  rows = tx.all<StepRow>("select * from {wanted} order by schedule_id, due_on")

  var steps = Map<Int, List<Step>>()
  for row in rows { steps.get_or_insert(row.schedule_id, []).push(row.step) }
  keys.map(key => {
    Plan.restore(key.received, steps.swap_remove(key.schedule_id) else [])
      else panic("only sound plans are saved")
  })
}

// ## Showing
// A withdrawn schedule is still shown.

pub data Withdrawal is Json { reason: Text, by: Int, at: Moment }
pub data Heading is Json { schedule: format.Flat<Schedule>, withdrawn: Withdrawal? = none }

// A withdrawal is part of its schedule's row, so it has no id of its own.
pub Heading is row_ids.Searchable { skip withdrawn }

data HeadingRow is Row {
  schedule: Schedule,
  withdrawn_reason: Text?,
  withdrawn_by: Int?,
  withdrawn_at: Moment?,
}

fn HeadingRow.heading(self) -> Heading {
  Heading { schedule: format.Flat(@schedule), withdrawn: @withdrawal() }
}

fn HeadingRow.withdrawal(self) -> Withdrawal? {
  Withdrawal { reason: try @withdrawn_reason, by: try @withdrawn_by, at: try @withdrawn_at }
}

fn list_schedules(_: SignedIn<Text>, edit tx: Tx, id: Int, paging: Paging) -> Page<Heading> {
  _ = agreements.find(edit tx, id)
  page = tx.page<HeadingRow>(access.schedules_with_withdrawn(id), "id desc", paging.page())
  Page { items: page.items.map(saved => saved.heading()), next: page.next }
}

fn show_schedule(_: SignedIn<Text>, edit tx: Tx, id: Int, schedule_id: Int) -> ScheduleView {
  read_view(edit tx, id, schedule_id)
}

// Fails with 404 if the agreement has no such schedule.
pub fn read_view(edit tx: Tx, agreement_id: Int, schedule_id: Int) -> ScheduleView {
  saved =
    error.found(tx.find<HeadingRow>(access.schedules_with_withdrawn(agreement_id), schedule_id))
  view(saved.heading(), read_plan(edit tx, saved.schedule))
}

pub data ScheduleView is Json { heading: format.Flat<Heading>, lines: List<LineView> }

pub data LineView is Json {
  due_on: Date,
  quantity: Quantity,
  cumulative: Quantity,
  increase: Quantity,
}

fn view(heading: Heading, plan: Plan) -> ScheduleView {
  lines = List.filled_by(plan.steps.size, at => {
    step = plan.steps[at]
    quantity = step.wanted - plan.wanted_before(at)
    LineView {
      due_on: step.due_on,
      quantity,
      cumulative: step.wanted,
      increase: plan.increase_at(at),
    }
  })

  ScheduleView { heading: format.Flat(heading), lines }
}
