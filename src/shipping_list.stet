// One list for shipping, across all agreements: what must leave, on which day, in how many packs.
import error
import format
import json { Json }
import sql { Row }
import time { Date }
import url
import server/db { Page, PageRequest, Tx }
import server/http { SignedIn }
import server/verbs { Verbs }
import ./access
import ./agreements { Agreement, Paging }
import ./calendar
import ./closed_days
import ./truckloads { Outlook }
import ./schedules { PlanKey }
import ./shipping_terms
import ./units { Quantity }

pub fn add_routes(edit router: http.Router<Text>) {
  // This is the usual time limit. Without one of its own, only two requests on a core could compute
  // for long at once, and a page may have to go through many long schedules.
  router.with(http.Options { time_limit: 30s }, group => {
    group.query("GET /shipping-list", show_list)
  })
}

// Without `through` the list only has today's loads, so an empty or misspelled one is refused.
data Horizon { through: Date? }
Horizon is http.Query { null_is_none = false }

// The library skips a query's unknown names.
fn check_query_names(request: http.Request) {
  (_, query) = request.target().cut('?')
  if url.parse_query(query else return)
      .any(param => param.name is not "through" | "after" | "limit") {
    fail error.bad_request("the query can only have through, after and limit")
  }
}

const max_days_ahead = 60

fn Horizon.last_day(self, today: Date) -> Date {
  through = @through else today
  if through < today { fail error.bad_request("through is in the past") }
  if time.days_between(today, through) > max_days_ahead {
    fail error.bad_request("through is over {max_days_ahead} days ahead")
  }

  through
}

data Item is Json {
  agreement_id: Int,
  carmaker: Text,
  reference: Text,
  part: Text,
  release: Text,
  outlook: format.Flat<Outlook>,
}

// Room for the largest page, and for the item that shows whether there's another.
const batch_size = 101

// Any number of agreements may be left out, so this reads batches of them until the page is full.
fn show_list(
  _: SignedIn<Text>,
  edit tx: Tx,
  request: http.Request,
  horizon: Horizon,
  paging: Paging,
) -> Page<Item> {
  check_query_names(request)
  today = calendar.today()
  through = horizon.last_day(today)
  closed = closed_days.current(edit tx).day_numbers()
  wanted = paging.page()
  var items = List<Item>(), after = wanted.after
  while items.size <= wanted.limit {
    batch = tx.page<Scheduled>(scheduled(), "id", PageRequest { after, limit: batch_size })
    items.append(items_of(edit tx, batch.items, closed, today, through))
    if batch.next is none { break }
    after = batch.next
  }

  // The library writes a page's `next`, so it's asked for this page of the agreements found.
  found = access.agreements().where("id = any({items.map(item => item.agreement_id)})")
  next = tx.page<Agreement>(found, "id", wanted).next
  items.truncate(wanted.limit)
  Page { items, next }
}

// An agreement that has a current schedule.
data Scheduled is Row {
  id: Int,
  carmaker: Text,
  reference: Text,
  part: Text,
  schedule_id: Int,
  release: Text,
  received: Quantity,
  shipped: Quantity,
}

// This does what schedules.current and dispatches.shipped do, for many agreements at once.
fn scheduled() -> sql.Rows<Scheduled> {
  """
    select
      agreement.id, carmaker, reference, part, latest.id as schedule_id, release, received,
      opening_quantity + (
        select coalesce(sum(quantity), 0)::bigint from {access.all_dispatches()}
        where agreement_id = agreement.id) as shipped
    from {access.agreements()}, lateral (
      select id, release, received from {access.all_standing_schedules()}
      where agreement_id = agreement.id order by id desc limit 1) latest
    """
}

fn items_of(
  edit tx: Tx,
  batch: [Scheduled],
  closed: Set<Int>,
  today: Date,
  through: Date,
) -> List<Item> {
  keys = batch.map(row => PlanKey { schedule_id: row.schedule_id, received: row.received })
  plans = schedules.read_plans(edit tx, keys)
  terms = shipping_terms.of_agreements(edit tx, batch.map(row => row.id))
  var items = List<Item>()
  for at, row in batch {
    outlook = truckloads.outlook(plans[at], row.shipped, terms[at], closed, today, through)
    if outlook.is_empty() { continue }
    items.push(Item {
      agreement_id: row.id,
      carmaker: row.carmaker,
      reference: row.reference,
      part: row.part,
      release: row.release,
      outlook: format.Flat(outlook),
    })
  }

  items
}
