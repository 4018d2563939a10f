// Where an agreement stands today: what's in transit, what's really due, and what's late.
import format
import json { Json }
import time { Date }
import server/db { Tx }
import server/http { SignedIn }
import server/verbs { Verbs }
import ./agreements
import ./calendar
import ./closed_days
import ./dispatches
import ./netting { Need }
import ./schedules
import ./shipping_terms
import ./units { Quantity }

pub fn add_routes(edit router: http.Router<Text>) {
  router.query("GET /agreements/:id/due", show_due)
}

data Due is Json {
  today: Date,
  schedule_id: Int,
  release: Text,
  shipped: Quantity,
  received: Quantity,
  in_transit: Quantity,
  due: Quantity,
  late: Quantity,
  lines: List<DueLine>,
}

data DueLine is Json { need: format.Flat<Need>, ship_by: Date }

fn show_due(_: SignedIn<Text>, edit tx: Tx, id: Int) -> Due {
  agreement = agreements.find(edit tx, id)
  schedule = schedules.current(edit tx, id) else fail schedules.none_loaded()
  plan = schedules.read_plan(edit tx, schedule)
  shipped = dispatches.shipped(edit tx, agreement)
  today = calendar.today()
  needs = netting.net(plan, shipped, today)
  Due {
    today,
    schedule_id: schedule.id.value,
    release: schedule.release,
    shipped,
    received: plan.received,
    in_transit: shipped - plan.received,
    due: netting.unshipped(plan.total(), shipped),
    late: needs.sum(need => Int(need.late)),
    lines: with_ship_by(edit tx, id, needs),
  }
}

fn with_ship_by(edit tx: Tx, agreement_id: Int, needs: [Need]) -> List<DueLine> {
  terms = shipping_terms.of_agreement(edit tx, agreement_id)
  closed = closed_days.current(edit tx).day_numbers()
  days = terms.ship_by_each(closed, needs.map(need => need.due_on.day_number()))
  List.filled_by(needs.size, at => {
    // The calendar begins with the year 0, which has room for the longest transit.
    day = time.DayNumber.of(days[at])
      else panic("the database has no line or closed day before the year 1")
    DueLine { need: format.Flat(needs[at]), ship_by: Date.from_day_number(day) }
  })
}
