// Where an agreement stands today: what's in transit, what's really due, and what's late.
import json { Json }
import time { Date }
import server/db { Tx }
import server/http { SignedIn }
import server/verbs { Verbs }
import ./agreements
import ./calendar
import ./dispatches
import ./netting { Need }
import ./schedules
import ./units { Quantity }

pub fn add_routes(edit router: http.Router<Text>) {
  router.query("GET /agreements/:id/due", show_due)
}

data Due is Json {
  today: Date,
  schedule_id: Int,
  release: Text,
  shipped: Quantity,
  received: Quantity,
  in_transit: Quantity,
  due: Quantity,
  late: Quantity,
  lines: List<Need>,
}

fn show_due(_: SignedIn<Text>, edit tx: Tx, id: Int) -> Due {
  agreement = agreements.find(edit tx, id)
  schedule = schedules.current(edit tx, id) else fail schedules.none_loaded()
  plan = schedules.read_plan(edit tx, id, schedule)
  shipped = dispatches.shipped(edit tx, agreement)
  today = calendar.today()
  lines = netting.net(plan, shipped, today)
  Due {
    today,
    schedule_id: schedule.id.value,
    release: schedule.release,
    shipped,
    received: plan.received,
    in_transit: shipped - plan.received,
    due: netting.unshipped(plan.total(), shipped),
    late: lines.sum(need => Int(need.late)),
    lines,
  }
}
