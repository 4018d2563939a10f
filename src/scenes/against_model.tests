// The service against the plain model, on generated histories.
import json
import server/scenarios
import ../examples { Few, Period, date }
import ../main { with_server }
import ../model { Item, Schedule, Terms }
import ./model_driver {
  Action, Actions, DrawnPrices, DrawnShipping, DrawnTerms, Heading, act, compare, first_issue,
  form_of, lines_around, load_first, load_in_both, load_schedule, set_shipped_in_both,
  set_shipping_in_both, set_up_both,
}
import ./supplier { hire_staff, is_refusal }

with scenarios

test "the service agrees with a plain model" (
  drawn: DrawnTerms,
  first: [Few; 9],
  actions: Actions,
) {
  set_time_limit(5m)
  with_server(() => {
    var (supplier, model) = set_up_both(drawn.terms(), first)
    compare(supplier, model)
    for i, action in actions {
      act(supplier, edit model, "step-{i}", action)
      compare(supplier, model)
    }
  })
}

test "receipts that are reported and then taken back leave everything as it was" (
  drawn: DrawnTerms,
  first: [Few; 9],
  second: [Few; 9],
  accepted: Few?,
  receipts: [Period; 3],
) {
  set_time_limit(5m)
  with_server(() => {
    var (supplier, model) = set_up_both(drawn.terms(), first)
    act(
      supplier,
      edit model,
      "second",
      :load(Heading { days_after_last: 0, in_transit: 0 }, second),
    )
    if accepted is some(quantity) { act(supplier, edit model, "accept", :accept(0, quantity)) }

    // The model isn't told of any of this.
    id = supplier.ship("N1", first_issue, 29).int_at("id")
    for week, extra in receipts.map(receipt => receipt + 1) + [0] {
      schedule = model.schedule.reissued(first_issue + 7 * week, model.schedule.received + extra)
      expect load_schedule(supplier, "week {week}", schedule).status() == 201
    }

    expect supplier.correct(id, first_issue, 0).status() == 200
    expect supplier.due() == model.due()
  })
}

// A schedule whose total received has nothing to do with what was wanted. So parts come early, are
// over-shipped and are taken back. Each line is some days from its issue, and a quantity.
data Week {
  days_after_last: Few,
  received: Period,
  lines: [(Period, Few); 2],
  repeats: [Few?; 2],  // each some days after the issue, and before the next
  accepted: Few?,
}

test "a repeated schedule changes nothing, then or after any receipts are taken back" (
  drawn: DrawnTerms,
  first: [Few; 9],
  weeks: [Week; 6],
) {
  set_time_limit(5m)
  with_server(() => {
    var (supplier, model) = set_up_both(drawn.terms(), first)
    act(supplier, edit model, "N1", :ship(days: 3, quantity: 0))
    id = supplier.get("dispatches").int_at("items.0.id")
    var day = first_issue
    for i, week in weeks {
      day = min(day + week.days_after_last / 2, model.today)
      lines = Map.of(week.lines, ((days, quantity)) => (day - 3 + days, Int(quantity)))
      schedule = Schedule {
        issued_on: day,
        received: week.received,
        lines: lines.map((due_on, quantity) => (due_on, quantity)),
      }

      // Parts in transit would hide what's binding, so there are only some during the load.
      set_shipped_in_both(supplier, edit model, id, 28)
      load_in_both(supplier, edit model, "{i}", schedule)
      set_shipped_in_both(supplier, edit model, id, week.received)
      expect supplier.due() == model.due()

      // The model isn't told of these.
      for n, repeat in week.repeats {
        day = min(day + (repeat else continue) / 2, model.today)
        expect supplier.load("{i}.{n}", day, schedule.received, schedule.lines).status() == 201
        expect supplier.due() == model.due()
      }

      if week.accepted is some(quantity) { act(supplier, edit model, "{i}", :accept(0, quantity)) }
    }
  })
}

test "an opening quantity that was put right leaves no trace, and is fixed while a schedule stands" (
  drawn: DrawnTerms,
  mistyped: Period,
  wrong: [Few; 9],
  first: [Few; 9],
  rounds: [(Action, Few); 4],
) {
  set_time_limit(5m)
  with_server(() => {
    chosen = drawn.terms()
    supplier = hire_staff().add_agreement(form_of(Terms { ..chosen, opening_quantity: mistyped }))
    id = supplier.load("first", 0, mistyped, lines_around(chosen, 0, wrong)).int_at("id")
    expect supplier.withdraw(id).status() == 201
    expect supplier.set_opening(chosen.opening_quantity).status() == 200

    // The model is only told of the right quantity.
    var model = load_first(supplier, chosen, first)
    for i, (action, quantity) in rounds {
      expect is_refusal(supplier.set_opening(quantity), 409, "schedule_stands")
      act(supplier, edit model, "step-{i}", action)
      compare(supplier, model)
    }
  })
}

type DaysAhead = Int where 0 <= it <= 60
data Round { action: Action, shipping: DrawnShipping, days_ahead: DaysAhead }

// The model's shipping terms only decide `ship_by` and the list. So this also shows that they
// change nothing that's due, flagged, late, authorized or owed.
test "the shipping list agrees with a plain model, whatever its terms and closed days" (
  drawn: DrawnTerms,
  first: [Few; 9],
  second: [Few; 9],
  rounds: [Round; 6],
) {
  set_time_limit(5m)
  with_server(() => {
    var (supplier, model) = set_up_both(drawn.terms(), first)
    act(
      supplier,
      edit model,
      "second",
      :load(Heading { days_after_last: 9, in_transit: 0 }, second),
    )
    for i, round in rounds {
      set_shipping_in_both(supplier, edit model, round.shipping)
      act(supplier, edit model, "step-{i}", round.action)
      compare(supplier, model)
      for through in [model.today, model.today + round.days_ahead] {
        page = supplier.list("?through={date(through)}")
        expect json.decode<List<Item>>(page.json_at("items")) == model.listed(through)
      }
    }
  })
}

// The model's prices only decide what's owed, and a cut comes first so that something usually is.
test "a change of prices changes nothing but what's owed, and the claims follow that" (
  drawn: DrawnTerms,
  first: [Few; 9],
  second: [Few; 9],
  shipping: DrawnShipping,
  rounds: [(DrawnPrices, Action); 3],
) {
  set_time_limit(5m)
  with_server(() => {
    var (supplier, model) = set_up_both(drawn.terms(), first)
    set_shipping_in_both(supplier, edit model, shipping)
    var cut = second
    for edit quantity in cut { quantity /= 3 }
    act(supplier, edit model, "cut", :load(Heading { days_after_last: 9, in_transit: 0 }, cut))
    for i, (prices, action) in rounds {
      pages = [
        "{supplier.path}/due",
        "{supplier.path}/schedules",
        "/shipping-list?through={date(model.today + 60)}",
      ]
      before = pages.map(page => supplier.shipping.get(page).body)
      act(supplier, edit model, "step-{i}", :set_prices(prices))
      expect pages.map(page => supplier.shipping.get(page).body) == before
      compare(supplier, model)

      act(supplier, edit model, "step-{i}", action)
      compare(supplier, model)
    }
  })
}

// A schedule that's loaded by mistake, any change of prices while it stands, and what happens once
// it has been withdrawn.
data Mistake {
  days_after_last: Few,
  in_transit: Few,
  quantities: [Few; 9],
  prices: DrawnPrices?,
  then: Action,
}

test "schedules that are loaded and then withdrawn leave everything as it was, then and later" (
  drawn: DrawnTerms,
  first: [Few; 9],
  mistakes: [Mistake; 4],
) {
  set_time_limit(5m)
  with_server(() => {
    var (supplier, model) = set_up_both(drawn.terms(), first)
    for i, mistake in mistakes {
      // Only a copy of the model is told of the mistake.
      var misled = copy model
      heading = Heading { days_after_last: mistake.days_after_last, in_transit: mistake.in_transit }
      act(supplier, edit misled, "step-{i}", :load(heading, mistake.quantities))
      act(supplier, edit misled, "step-{i}", :accept_all)
      if mistake.prices is some(prices) {
        act(supplier, edit model, "step-{i}", :set_prices(prices))
      }

      expect supplier.withdraw(supplier.get("due").int_at("schedule_id")).status() == 201
      compare(supplier, model)

      act(supplier, edit model, "step-{i}", mistake.then)
      compare(supplier, model)
    }

    // Taking back every receipt goes through the saved schedules again.
    load_in_both(supplier, edit model, "last", model.schedule.reissued(model.schedule.issued_on, 0))
    compare(supplier, model)
  })
}
