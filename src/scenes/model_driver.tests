// Takes generated actions on both the service and the plain model of model.tests, and compares
// them.
import json
import server/scenarios { Reply }
import server/test_db
import ../examples { Few, Period }
import ../model { Dispatch, Model, Refusal, Schedule, Shipping, Terms, money }
import ./supplier {
  AgreementForm, Euros, Supplier, every_day, hire_staff, is_refusal, let_days_pass,
}

// ## What's generated

type Cents = Int where 0 <= it <= 1250

// Material's window is this much longer than production's, and a part costs this much more.
pub data DrawnTerms {
  opening_quantity: Few,
  frozen_days: Period,
  production_days: Period,
  more_days: Period,
  material_cents: Cents,
  more_cents: Cents,
}

pub fn DrawnTerms.terms(self) -> Terms {
  Terms {
    opening_quantity: @opening_quantity,
    frozen_days: @frozen_days,
    production_days: @production_days,
    material_days: @production_days + @more_days,
    part_cents: @material_cents + @more_cents,
    material_cents: @material_cents,
  }
}

pub fn form_of(chosen: Terms) -> AgreementForm {
  AgreementForm {
    opening_quantity: chosen.opening_quantity,
    frozen_days: chosen.frozen_days,
    production_days: chosen.production_days,
    material_days: chosen.material_days,
    part_price: Euros.units(chosen.part_cents),
    material_cost: Euros.units(chosen.material_cents),
  }
}

// A schedule has a line that's overdue, two that are close, and one on each side of every period's
// end. Those that fall on the same day are added up.
pub fn lines_around(chosen: Terms, issued_on: Int, quantities: [Few; 9]) -> List<(Int, Int)> {
  ends = [chosen.frozen_days, chosen.production_days, chosen.material_days]
  var lines = Map<Int, Int>()
  for i, offset in [-3, 0, 6] + ends.flat_map(end => [end - 1, end]) {
    lines.get_or_insert(issued_on + offset, 0) += quantities[i]
  }

  lines.map((day, quantity) => (day, quantity))
}

// The first schedule is three weeks old, so those after it are often loaded days after their issue.
pub const first_issue = -21

// A schedule's date and total received, counted from what's allowed. A -1 is just too far.
type FewOrTooFew = Int where -1 <= it <= 9
pub data Heading { days_after_last: FewOrTooFew, in_transit: FewOrTooFew }

fn Heading.in_model(self, model: Model) -> (Int, Int) {
  issued_on = min(model.schedule.issued_on + @days_after_last, model.today)
  (issued_on, max(model.shipped_by(issued_on) - @in_transit, 0))
}

// A dispatch leaves up to three days before the current schedule's issue, or some days after it.
fn dispatch_in_model(model: Model, days: Few, quantity: Int) -> Dispatch {
  Dispatch { day: min(model.schedule.issued_on - 3 + days, model.today), quantity }
}

// A price that's none stays as it is, as far as material costs no more than the part.
pub data DrawnPrices { part_cents: Cents?, material_cents: Cents? }

pub type Action =
  | load(Heading, quantities: [Few; 9])
  | reissue(Heading)
  | cancel_all
  | withdraw
  | ship(days: Few, quantity: Few)
  | correct(which: Few, days: Few, quantity: Few)
  | accept(which: Few, quantity: Few)
  | accept_all
  | pass_days(Few)
  | set_prices(DrawnPrices)

pub type Actions = List<Action> where it.size <= 16

// One pickup day is certain. The closed days are around today.
pub data DrawnShipping {
  transit_days: Period,
  pack_size: Period,
  pickups: [Bool; 7],
  certain: Few,
  closed: [Period; 6],
}

// ## Acting on both

pub fn set_up_both(chosen: Terms, first: [Few; 9]) -> (Supplier, Model) {
  supplier = hire_staff().add_agreement(form_of(chosen))
  (supplier, load_first(supplier, chosen, first))
}

pub fn load_first(supplier: Supplier, chosen: Terms, first: [Few; 9]) -> Model {
  lines = lines_around(chosen, first_issue, first)
  schedule = Schedule { issued_on: first_issue, received: chosen.opening_quantity, lines }
  expect load_schedule(supplier, "first", schedule).status() == 201
  Model(chosen, schedule)
}

// The planner says rightly what's taken back.
pub fn load_schedule(supplier: Supplier, release: Str, schedule: Schedule) -> Reply {
  due = supplier.get("due")
  fall = if due.status() == 200 { max(due.int_at("received") - schedule.received, 0) } else { 0 }
  supplier.load(release, schedule.issued_on, schedule.received, schedule.lines, taken_back: fall)
}

fn is_outcome(reply: Reply, success: Int, refusal: Refusal?) -> Bool {
  if refusal is some(code) { is_refusal(reply, 409, code.name) } else { reply.status() == success }
}

pub fn load_in_both(supplier: Supplier, edit model: Model, release: Str, schedule: Schedule) {
  expect is_outcome(load_schedule(supplier, release, schedule), 201, model.load(schedule))
}

fn accept_in_both(supplier: Supplier, edit model: Model, day: Int, quantity: Int) {
  reply = supplier.accept(supplier.get("due").int_at("schedule_id"), day, quantity)
  expect is_outcome(reply, 201, model.accept(day, quantity))
}

pub fn act(supplier: Supplier, edit model: Model, name: Str, action: Action) {
  match action {
    :load(heading, quantities) => {
      (issued_on, received) = heading.in_model(model)
      lines = lines_around(model.terms, issued_on, quantities)
      load_in_both(supplier, edit model, name, Schedule { issued_on, received, lines })
    }
    :reissue(heading) => {
      (issued_on, received) = heading.in_model(model)
      load_in_both(supplier, edit model, name, model.schedule.reissued(issued_on, received))
    }
    :cancel_all =>
      act(supplier, edit model, name, :load(Heading { days_after_last: 0, in_transit: 0 }, [0; 9]))
    :withdraw => if model.can_withdraw() {
      reply = supplier.withdraw(supplier.get("due").int_at("schedule_id"))
      expect is_outcome(reply, 201, model.withdraw())
    }
    :ship(days, quantity) => {
      dispatch = dispatch_in_model(model, days, quantity + 1)
      expect supplier.ship(name, dispatch.day, dispatch.quantity).status() == 201
      model.ship(dispatch)
    }
    :correct(which, days, quantity) => {
      if model.dispatches.is_empty() { return }
      at = which % model.dispatches.size
      id = supplier.get("dispatches").int_at("items.{model.dispatches.size - 1 - at}.id")
      dispatch = dispatch_in_model(model, days, quantity)
      reply = supplier.correct(id, dispatch.day, dispatch.quantity)
      expect is_outcome(reply, 200, model.correct(at, dispatch))
    }
    :accept(which, quantity) => {
      days = model.flagged_days()
      if days.is_empty() { return }

      // It may be for part of the increase, for all of it, or for one too many.
      day = days[which % days.size]
      accept_in_both(supplier, edit model, day, 1 + quantity % (model.flagged_on(day) + 1))
    }
    :accept_all => for day in model.flagged_days() {
      accept_in_both(supplier, edit model, day, model.flagged_on(day))
    }
    :pass_days(days) => {
      let_days_pass(days)
      model.today += days
    }
    :set_prices(drawn) => {
      part_cents = drawn.part_cents else model.terms.part_cents
      material_cents = min(drawn.material_cents else model.terms.material_cents, part_cents)
      expect supplier.set_prices(money(part_cents), money(material_cents)).status() == 200
      model.set_prices(part_cents, material_cents)
      expect supplier.price_changes() == model.price_changes
    }
  }
}

// Corrects the only dispatch, to bring the total shipped as near to `total` as it can be.
pub fn set_shipped_in_both(supplier: Supplier, edit model: Model, dispatch_id: Int, total: Int) {
  dispatch = Dispatch { day: first_issue, quantity: max(total - model.terms.opening_quantity, 0) }
  reply = supplier.correct(dispatch_id, dispatch.day, dispatch.quantity)
  expect is_outcome(reply, 200, model.correct(0, dispatch))
}

pub fn set_shipping_in_both(supplier: Supplier, edit model: Model, drawn: DrawnShipping) {
  var chosen = Shipping {
    transit_days: drawn.transit_days,
    pack_size: drawn.pack_size + 1,
    pickups: drawn.pickups,
    closed: Set.of(drawn.closed.map(days => model.today - 7 + days)).keys(),
  }

  chosen.pickups[drawn.certain % 7] = true
  days = List.filled_by(7, i => i).filter(i => chosen.pickups[i]).map(i => every_day[i])
  expect supplier.set_shipping(chosen.transit_days, chosen.pack_size, days).status() == 200
  expect supplier.close(chosen.closed).status() == 200
  model.shipping = chosen
}

// ## Comparing them

pub fn compare(supplier: Supplier, model: Model) {
  expect supplier.due() == model.due()

  owed = supplier.get("compensation")
  canceled = model.canceled()
  expect (owed.int_at("basis.authorized.production"), owed.int_at("basis.authorized.material"))
    == model.authorized()
  expect owed.json_at("canceled") == json.encode(canceled)
  expect owed.json_at("amount") == money(model.cents_owed())

  claimed = test_db.rows("""
    select coalesce(sum(finished), 0), coalesce(sum(material_only), 0), coalesce(sum(amount), 0.00)
    from claim
    """)
  expect claimed == [["{canceled.finished}", "{canceled.material_only}", money(model.cents_owed())]]
}
