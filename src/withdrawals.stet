// A planner withdraws a mistyped schedule, and the last one that still stands is current again.
//
// Nothing has to be undone. A schedule's authorizations, plan and acceptances are saved under its
// own id, and loading it changes no earlier one's. Only the current schedule can be withdrawn, so
// none that stands was worked out from it.
import error
import json { Json }
import server/db { Tx }
import server/http { Created }
import server/verbs { Verbs }
import ./access { Planner }
import ./agreements
import ./compensation
import ./dispatches
import ./schedule_views { ScheduleView }
import ./schedules { Schedule }
import ./units { Label }

pub fn add_routes(edit router: http.Router<Text>) {
  router.change("POST /agreements/:id/schedules/:schedule_id/withdrawal", withdraw_schedule)
}

data NewWithdrawal is Json { reason: Label }

fn withdraw_schedule(
  planner: Planner,
  edit tx: Tx,
  id: Int,
  schedule_id: Int,
  new: NewWithdrawal,
) -> Created<ScheduleView> {
  locked = access.lock_agreement(edit tx, id)
  agreement = agreements.find(edit tx, id)
  _ = error.found(tx.find<Schedule>(access.schedules_with_withdrawn(id), schedule_id))
  if schedules.current(edit tx, id)?.id.value != schedule_id { fail schedules.not_current() }

  tx.must_change("""
    update {access.schedules_to_write(planner, locked)}
    set withdrawn_reason = {new.reason}, withdrawn_by = {planner.account_id}, withdrawn_at = now()
    where id = {schedule_id}
    """)

  if schedules.current(edit tx, id) is some(restored) {
    dispatches.refuse_excess_receipts(edit tx, agreement, restored.received, restored.issued_on)
  }

  compensation.update_claims(edit tx, locked, agreement, :withdrawal)
  Created(schedule_views.read_view(edit tx, id, schedule_id))
}
