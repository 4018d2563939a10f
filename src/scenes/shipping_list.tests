// The list of what must leave.
import json
import sql
import tasks
import server/scenarios { anonymous }
import ../examples { Few, Period, date, on }
import ../model { Item }
import ./supplier { Supplier, admin, with_saved_rows, with_supplier }

with scenarios

test "without shipping terms, today's load has what's behind and what's due today" {
  with_supplier(today: on("2027-01-06"), supplier => {
    lines = [(on("2027-01-05"), 100), (on("2027-01-06"), 200), (on("2027-01-07"), 300)]
    expect supplier.load("1", on("2026-12-28"), 0, lines).status() == 201
    expect supplier.ship("N1", on("2027-01-05"), 80).status() == 201
    expect supplier.list().json_at("items")
      == `[{"agreement_id":1,"carmaker":"Aurora","reference":"SA-1","part":"DISC-300",`
        + `"release":"1","behind":20,"unaccepted":0,"loads":[`
        + `{"ship_on":"2027-01-06","arrives_on":"2027-01-06","quantity":220,"packs":220}]}]`
    expect supplier.listed(on("2027-01-07"))
      == (20, 0, ["220 in 220, 01-06 to 01-06", "300 in 300, 01-07 to 01-07"])
  })
}

const both_loads: List<Text> = ["240 in 5, 01-07 to 01-10", "96 in 2, 01-14 to 01-17"]

test "loads are whole packs on pickup days, less what has left" {
  with_supplier(today: on("2027-01-06"), supplier => {
    supplier.set_up_twice_a_week()
    expect supplier.listed() is none
    expect supplier.listed(on("2027-01-14")) == (0, 0, both_loads)

    sent = supplier.ship("N1", on("2027-01-06"), 240)
    expect sent.status() == 201
    expect supplier.listed(on("2027-01-14")) == (0, 0, ["96 in 2, 01-14 to 01-17"])
    expect supplier.correct(sent.int_at("id"), on("2027-01-06"), 192).status() == 200
    expect supplier.listed(on("2027-01-14"))
      == (0, 0, ["48 in 1, 01-07 to 01-10", "96 in 2, 01-14 to 01-17"])
  })
}

test "closed days bring loads forward, and can put parts behind" {
  with_supplier(today: on("2027-01-06"), supplier => {
    supplier.set_up_twice_a_week()
    expect supplier.close([on("2027-01-07"), on("2027-01-14")]).status() == 200
    expect supplier.listed() == (200, 0, [])
    expect supplier.listed(on("2027-01-14")) == (200, 0, ["336 in 7, 01-11 to 01-14"])

    expect supplier.close([]).status() == 200
    expect supplier.listed() is none
    expect supplier.listed(on("2027-01-14")) == (0, 0, both_loads)
  })
}

test "an increase is only loaded once it's accepted, and while its schedule stands" {
  with_supplier(today: on("2027-01-06"), supplier => {
    saved = supplier.set_shipping(2, 48).body
    first = supplier.load("1", on("2026-12-28"), 0, [(on("2027-01-08"), 100)]).int_at("id")
    second = supplier.load("2", on("2027-01-04"), 0, [(on("2027-01-08"), 150)]).int_at("id")
    expect supplier.listed() == (0, 50, ["100 in 3, 01-06 to 01-08"])
    expect supplier.accept(second, on("2027-01-08"), 20).status() == 201
    expect supplier.listed() == (0, 30, ["120 in 3, 01-06 to 01-08"])
    expect supplier.accept(second, on("2027-01-08"), 30).status() == 201
    expect supplier.listed() == (0, 0, ["150 in 4, 01-06 to 01-08"])
    expect supplier.list().text_at("items.0.release") == "2"

    expect supplier.withdraw(second).status() == 201
    expect supplier.listed() == (0, 0, ["100 in 3, 01-06 to 01-08"])
    expect supplier.list().text_at("items.0.release") == "1"
    expect supplier.withdraw(first).status() == 201
    expect supplier.listed() is none and supplier.get("shipping-terms").body == saved
  })
}

test "parts that were pulled forward and not accepted are loaded for their old date" {
  with_supplier(today: on("2027-01-06"), supplier => {
    expect supplier.set_shipping(2, 1).status() == 200
    expect supplier.load("1", on("2026-12-28"), 0, [
      (on("2027-01-08"), 100),
      (on("2027-01-15"), 200),
    ]).status() == 201
    expect supplier.load("2", on("2027-01-04"), 0, [(on("2027-01-08"), 300)]).status() == 201
    expect supplier.listed() == (0, 200, ["100 in 100, 01-06 to 01-08"])
    expect supplier.listed(on("2027-01-13"))
      == (0, 0, ["100 in 100, 01-06 to 01-08", "200 in 200, 01-13 to 01-15"])

    expect supplier.ship("N1", on("2027-01-06"), 150).status() == 201
    expect supplier.listed() == (0, 150, [])
  })
}

test "a pack isn't filled with parts that were canceled" {
  with_supplier(today: on("2027-01-06"), supplier => {
    expect supplier.set_shipping(0, 48).status() == 200
    expect supplier.load("1", on("2026-12-28"), 0, [(on("2027-01-06"), 1000)]).status() == 201
    expect supplier.load("2", on("2027-01-04"), 0, [(on("2027-01-06"), 100)]).status() == 201
    expect supplier.listed() == (0, 0, ["100 in 3, 01-06 to 01-06"])

    expect supplier.ship("N1", on("2027-01-06"), 100).status() == 201
    expect supplier.listed() is none
    expect supplier.claims() == ["schedule 11250.00"]
    expect supplier.get("compensation").json_at("amount") == "11250.00"
  })
}

test "a pack is filled with parts that are only forecast, and a dispatch doesn't end today's load" {
  with_supplier(today: on("2027-01-07"), supplier => {
    expect supplier.set_shipping(0, 48).status() == 200
    lines = [(on("2027-01-07"), 100), (on("2027-04-01"), 100)]
    expect supplier.load("1", on("2027-01-04"), 0, lines).json_at("authorized")
      == `{"production":100,"material":100,"forecast":200}`
    expect supplier.listed() == (0, 0, ["144 in 3, 01-07 to 01-07"])

    expect supplier.ship("N1", on("2027-01-07"), 96).status() == 201
    expect supplier.listed() == (0, 0, ["48 in 1, 01-07 to 01-07"])
  })
}

test "each item has its own agreement's terms, schedule and total shipped" {
  with_supplier(today: on("2027-01-06"), first => {
    (empty, third) = (first.with_agreement("SA-2"), first.with_agreement("SA-3"))
    expect third.set_shipping(0, 7).status() == 200 and empty.set_shipping(9, 9).status() == 200
    expect third.load("c", on("2027-01-04"), 0, [(on("2027-01-06"), 20), (on("2027-01-07"), 20)])
        .status()
      == 201
    expect empty.load("b", on("2027-01-04"), 0, []).status() == 201
    expect first.load("a", on("2027-01-04"), 0, [(on("2027-01-06"), 50)]).status() == 201
    expect first.ship("N1", on("2027-01-05"), 5).status() == 201
    expect third.ship("N1", on("2027-01-05"), 10).status() == 201

    page = first.list()
    expect page.int_at("items.size") == 2
    for at, (reference, release, quantity) in [("SA-1", "a", 45), ("SA-3", "c", 14)] {
      expect page.text_at("items.{at}.reference") == reference
      expect page.text_at("items.{at}.release") == release
      expect page.int_at("items.{at}.loads.0.quantity") == quantity
    }
  })
}

test "the list shows one moment, whatever is saved while it's read" {
  with_supplier(supplier => {
    expect supplier.load("1", 0, 0, [(0, 100), (20, 100)]).status() == 201
    expect supplier.ship("N1", 0, 40).status() == 201
    seen = simulate(only: [], () => tasks.map_index(2, i => {
      if i == 0 { return supplier.listed() }
      expect supplier.set_shipping(0, 50).status() == 200
      expect supplier.close([0]).status() == 200
      expect supplier.load("2", 0, 40, [(0, 10)]).status() == 201
      none
    }))

    expect seen[0] == (0, 0, ["60 in 60, 03-01 to 03-01"])
      or seen[0] == (0, 0, ["100 in 2, 03-01 to 03-01"])
      or seen[0] == (60, 0, [])
      or seen[0] == (10, 0, [])
  })
}

// ## Its query and its pages

test "anyone who's signed in reads the list, for up to 60 days ahead" {
  with_supplier(today: on("2027-01-06"), supplier => {
    expect anonymous().get("/shipping-list").status() == 401
    for caller in [supplier.planner, admin()] {
      expect caller.get("/shipping-list").status() == 200
    }

    for through in ["2027-01-06", "2027-03-07"] {
      expect supplier.list("?through={through}").status() == 200
    }

    for query in [
      "through=2027-01-05", "through=2027-03-08", "through=soon", "after=x", "limit=101",
    ] {
      expect supplier.list("?{query}").status() == 400
    }
  })
}

test "a misspelled or empty through is refused, and doesn't hide loads" {
  with_supplier(today: on("2027-01-07"), supplier => {
    supplier.load_release_1()
    for query in [
      "thru=2027-01-22", "Through=2027-01-22", "through=", "through",
      "through=2027-01-22&part=DISC-300",
    ] {
      expect supplier.list("?{query}").status() == 400
    }

    expect supplier.list().status() == 200
    query = "?through=2027-01-22&limit=1"
    loads = json.decode<Item>(supplier.list(query).json_at("items.0")).loads
    expect loads.map(load => (load.ship_on, load.quantity))
      == [(date(on("2027-01-08")), 100), (date(on("2027-01-22")), 300)]

    supplier.with_agreement("SA-2").load_release_1()
    second = supplier.list("{query}&after={supplier.list(query).text_at("next")}")
    expect second.text_at("items.0.reference") == "SA-2"
      and second.int_at("items.0.loads.size") == 2
  })
}

// One slip in typing a query, at one of its bytes.
type Slip = leave_out | double | capitalize | put_before(Few) | stop_after

test "after any slip in its query, the list is refused or still has every load" (
  slips: [(Period, Slip); 20],
) {
  with_supplier(today: on("2027-01-07"), supplier => {
    supplier.load_release_1()
    query = "through=2027-01-22"
    whole = supplier.list("?{query}").body
    for (position, slip) in slips {
      at = position % query.size
      (before, byte, after) = (query[..at], query[at..at + 1], query[at + 1..])
      typed = match slip {
        :leave_out => "{before}{after}"
        :double => "{before}{byte}{byte}{after}"
        :capitalize => "{before}{byte.upper_ascii()}{after}"
        :put_before(which) => "{before}{"&=+;?_.-s%"[which..which + 1]}{byte}{after}"
        :stop_after => "{before}{byte}"
      }

      reply = supplier.list("?{typed}")
      expect reply.status() == 400 or reply.body == whole
    }
  })
}

// The agreements on each page of the shipping list.
fn Supplier.pages(self, limit: Int) -> List<List<Int>> {
  var pages = List<List<Int>>(), after = ""
  loop {
    page = @list("?limit={limit}&after={after}")
    pages.push(
      List.filled_by(page.int_at("items.size"), i => page.int_at("items.{i}.agreement_id"))
    )
    after = json.parse(page.body).at("next").opt_text() else return pages
  }
}

test "only the shipping list's last page is short, however many agreements are left out" {
  set_time_limit(120s)

  // Of 500 agreements, the even ones from 122 to 360 want parts today, and the rest in April.
  rows: Sql = """
    with added as (
      insert into agreement (
        carmaker, reference, part, opening_quantity, frozen_days, production_days, material_days,
        currency, part_price, material_cost)
      select 'Aurora', n::text, 'DISC-300', 0, 0, 0, 0, 'EUR', 1, 1 from generate_series(2, 500) n
      returning id
    ), headings as (
      insert into schedule (
        agreement_id, release, issued_on, received, production_authorized, material_authorized,
        highest_forecast, loaded_by)
      select id, '1', '2027-03-01', 0, 0, 0, 10, 1 from added returning id, agreement_id
    )
    insert into schedule_step (agreement_id, schedule_id, due_on, wanted, agreed)
    select
      agreement_id, id,
      case when agreement_id % 2 = 0 and agreement_id between 122 and 360
        then date '2027-03-01' else date '2027-04-01' end,
      10, 10
    from headings
    """

  with_saved_rows(rows, supplier => {
    ids = List.filled_by(120, i => 122 + 2 * i)
    for limit in [100, 60, 41, 17] {
      expect supplier.pages(limit) == ids.chunks(limit).map(page => copy page)
    }
  })
}
