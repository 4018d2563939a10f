// Shows schedules, including those that were withdrawn.
import error
import format
import json { Json }
import sql { Row }
import time { Date }
import server/db { Page, Tx }
import server/http { SignedIn }
import server/row_ids
import server/verbs { Verbs }
import ./access
import ./agreements { Paging }
import ./plan { Plan }
import ./schedules { Schedule }
import ./units { Quantity }

pub fn add_routes(edit router: http.Router<Text>) {
  router.query("GET /agreements/:id/schedules", list_schedules)
  router.query("GET /agreements/:id/schedules/:schedule_id", show_schedule)
}

pub data Withdrawal is Json { reason: Text, by: Int, at: Moment }
pub data Heading is Json { schedule: format.Flat<Schedule>, withdrawn: Withdrawal? = none }

// A withdrawal is part of its schedule's row, so it has no id of its own.
pub Heading is row_ids.Searchable { skip withdrawn }

data HeadingRow is Row {
  schedule: Schedule,
  withdrawn_reason: Text?,
  withdrawn_by: Int?,
  withdrawn_at: Moment?,
}

fn HeadingRow.heading(self) -> Heading {
  Heading { schedule: format.Flat(@schedule), withdrawn: @withdrawal() }
}

fn HeadingRow.withdrawal(self) -> Withdrawal? {
  Withdrawal { reason: try @withdrawn_reason, by: try @withdrawn_by, at: try @withdrawn_at }
}

fn list_schedules(_: SignedIn<Text>, edit tx: Tx, id: Int, paging: Paging) -> Page<Heading> {
  _ = agreements.find(edit tx, id)
  page = tx.page<HeadingRow>(access.schedules_with_withdrawn(id), "id desc", paging.page())
  Page { items: page.items.map(saved => saved.heading()), next: page.next }
}

fn show_schedule(_: SignedIn<Text>, edit tx: Tx, id: Int, schedule_id: Int) -> ScheduleView {
  read_view(edit tx, id, schedule_id)
}

// Fails with 404 if the agreement has no such schedule.
pub fn read_view(edit tx: Tx, agreement_id: Int, schedule_id: Int) -> ScheduleView {
  saved =
    error.found(tx.find<HeadingRow>(access.schedules_with_withdrawn(agreement_id), schedule_id))
  view(saved.heading(), schedules.read_plan(edit tx, saved.schedule))
}

// For a schedule that has just been loaded, so that it needn't be read back.
pub fn view_of_new(schedule: Schedule, plan: Plan) -> ScheduleView {
  view(Heading { schedule: format.Flat(schedule) }, plan)
}

pub data ScheduleView is Json { heading: format.Flat<Heading>, lines: List<LineView> }

pub data LineView is Json {
  due_on: Date,
  quantity: Quantity,
  cumulative: Quantity,
  increase: Quantity,
}

fn view(heading: Heading, plan: Plan) -> ScheduleView {
  lines = List.filled_by(plan.steps.size, at => {
    step = plan.steps[at]
    quantity = step.wanted - plan.wanted_before(at)
    LineView {
      due_on: step.due_on,
      quantity,
      cumulative: step.wanted,
      increase: plan.increase_at(at),
    }
  })

  ScheduleView { heading: format.Flat(heading), lines }
}
