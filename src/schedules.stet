// The saved schedules and their plans. Each schedule replaces the last, and all of them are kept.
// schedule_loading.stet adds them, and schedule_views.stet shows them.
import error
import json { Json }
import sql { Row }
import time { Date }
import server/db { Tx }
import server/row
import server/row_ids { Id }
import ./access { Locked, Planner, Schedules }
import ./authorization { Authorized }
import ./plan { Plan, Step }
import ./units { Quantity }

pub data Schedule is Json, Row {
  id: Id<Schedules>,
  release: Text,  // the carmaker's name or number for it
  issued_on: Date,
  received: Quantity,
  authorized: Authorized,  // by this schedule and all that stood before it
  loaded_by: Int,
  loaded_at: Moment,
}

// Ids follow the order of loading, since each is drawn under the agreement's lock.
pub fn current(edit tx: Tx, agreement_id: Int) -> Schedule? {
  tx.one<Schedule>(
    "select * from {access.standing_schedules(agreement_id)} order by id desc limit 1"
  )
}

// A withdrawn schedule's release may be used again.
pub fn has_release(edit tx: Tx, agreement_id: Int, release: Str) -> Bool {
  row.required(tx.one<Bool>("""
    select exists (
      select 1 from {access.standing_schedules(agreement_id)} where release = {release})
    """))
}

// The last schedule that had received no more than this, and those after it, oldest first. If each
// had received more, that's all of them.
pub fn since_received(edit tx: Tx, agreement_id: Int, received: Quantity) -> List<Schedule> {
  tx.all<Schedule>("""
    select * from {access.standing_schedules(agreement_id)}
    where id >= (
      select coalesce(max(id), 0) from {access.standing_schedules(agreement_id)}
      where received <= {received})
    order by id
    """)
}

pub fn none_loaded() -> error.Error {
  error.new(404, "the agreement has no schedule yet", code: "no_schedule")
}

pub fn not_current() -> error.Error {
  error.conflict("that isn't the current schedule", code: "schedule_outdated")
}

// ## Plans

data StepRow is Row { agreement_id: Int, schedule_id: Int, step: Step }

// Once a plan has been saved, only what's agreed can change.
pub fn save_plan(edit tx: Tx, planner: Planner, locked: Locked, schedule: Schedule, plan: Plan) {
  rows = plan.steps.map(step => {
    StepRow { agreement_id: locked.agreement_id, schedule_id: schedule.id.value, step }
  })

  _ = tx.insert_all(
    access.steps_to_write(planner, locked),
    rows,
    on_conflict: "(schedule_id, due_on) do update set agreed = excluded.agreed",
  )
}

// What it takes to read a schedule's plan, whose steps don't hold its total received.
pub data PlanKey { schedule_id: Int, received: Quantity }

pub fn read_plan(edit tx: Tx, schedule: Schedule) -> Plan {
  read_plans(edit tx, [PlanKey { schedule_id: schedule.id.value, received: schedule.received }])[0]
}

// The plans of several schedules, in the same order.
pub fn read_plans(edit tx: Tx, keys: [PlanKey]) -> List<Plan> {
  // Most requests read one plan, and Postgres answers `=` sooner than `= any`.
  ids = keys.map(key => key.schedule_id)
  wanted = access.all_steps()
    .where(if ids is [id] { "schedule_id = {id}" } else { "schedule_id = any({ids})" })
  rows = tx.all<StepRow>("select * from {wanted} order by schedule_id, due_on")

  var steps = Map<Int, List<Step>>()
  for saved in rows { steps.get_or_insert(saved.schedule_id, []).push(saved.step) }
  keys.map(key => {
    Plan.restore(key.received, steps.swap_remove(key.schedule_id) else [])
      else panic("only sound plans are saved")
  })
}
