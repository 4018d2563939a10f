// Planners list the days on which nothing is picked up, for any agreement.
import json { Json }
import sql { Row }
import time { Date }
import server/db { Tx }
import server/http { SignedIn }
import server/row
import server/verbs { Verbs }
import ./access { Planner }

pub fn add_routes(edit router: http.Router<Text>) {
  router.change("PUT /closed-days", set_closed_days)
  router.query("GET /closed-days", show_closed_days)
}

type Dates = List<Date>
  where it.size <= 500 and Set.of(it).size == it.size,
    "must have up to 500 days, with none repeated"

pub data ClosedDays is Json, Row { dates: Dates }

fn set_closed_days(planner: Planner, edit tx: Tx, new: ClosedDays) -> ClosedDays {
  tx.must_change(
    "update {access.closed_days_to_write(planner)} set dates = {new.dates.sorted()}::date[]"
  )
  current(edit tx)
}

fn show_closed_days(_: SignedIn<Text>, edit tx: Tx) -> ClosedDays { current(edit tx) }

pub fn current(edit tx: Tx) -> ClosedDays {
  row.required(tx.one<ClosedDays>("select dates from {access.closed_days()}"))
}

pub fn ClosedDays.day_numbers(self) -> Set<Int> {
  Set.of(@dates.map(date => Int(date.day_number())))
}
