// A planner accepts all or part of a flagged increase, which then counts as late like any other
// demand. Turning one down takes no action.
import error
import json { Json }
import sql { Row }
import time { Date }
import server/db { Page, Tx }
import server/http { Created, SignedIn }
import server/row
import server/verbs { Verbs }
import ./access { Planner }
import ./agreements { Paging }
import ./schedules
import ./units { PositiveQuantity, Quantity }

pub fn add_routes(edit router: http.Router<Text>) {
  router.change("POST /agreements/:id/acceptances", accept_increase)
  router.query("GET /agreements/:id/acceptances", list_acceptances)
}

pub data Acceptance is Json, Row {
  id: Int,
  schedule_id: Int,
  due_on: Date,
  quantity: Quantity,
  accepted_by: Int,
  accepted_at: Moment,
}

// It names the schedule that the planner saw, in case another has been loaded since.
data NewAcceptance is Json { schedule_id: Int, due_on: Date, quantity: PositiveQuantity }

fn accept_increase(
  planner: Planner,
  edit tx: Tx,
  id: Int,
  new: NewAcceptance,
) -> Created<Acceptance> {
  locked = access.lock_agreement(edit tx, id)
  schedule = schedules.current(edit tx, id) else fail schedules.none_loaded()
  if schedule.id.value != new.schedule_id { fail schedules.not_current() }

  plan = schedules.read_plan(edit tx, schedule)
  at = plan.steps.find_where(step => step.due_on == new.due_on) else fail not_flagged(0)
  if new.quantity > plan.increase_at(at) { fail not_flagged(plan.increase_at(at)) }

  schedules.save_plan(edit tx, planner, locked, schedule, plan.accepting(at, new.quantity))
  Created(row.required(tx.execute_one<Acceptance>("""
    insert into {access.acceptances_to_write(planner, locked)} (
      agreement_id, schedule_id, due_on, quantity, accepted_by)
    values ({id}, {schedule.id}, {new.due_on}, {new.quantity}, {planner.account_id})
    returning *
    """)))
}

fn not_flagged(increase: Quantity) -> error.Error {
  error.conflict("the increase that's flagged on that date is {increase}", code: "not_flagged")
}

pub fn of_schedule(edit tx: Tx, agreement_id: Int, schedule_id: Int) -> List<Acceptance> {
  tx.all<Acceptance>("""
    select * from {access.acceptances(agreement_id)} where schedule_id = {schedule_id} order by id
    """)
}

fn list_acceptances(_: SignedIn<Text>, edit tx: Tx, id: Int, paging: Paging) -> Page<Acceptance> {
  _ = agreements.find(edit tx, id)
  tx.page<Acceptance>(access.acceptances(id), "id desc", paging.page())
}
