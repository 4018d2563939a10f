// These tests run the real server beside an empty database, on a simulated network and clock. Each
// begins on Monday 2027-03-01, just after 09:00 UTC.
import json
import sql
import server/access_test { Customer }
import server/db { Schema }
import server/request_search
import server/scenarios { Reply, anonymous, becomes_true, kill, set_peer, start, wait }
import server/test_db
import server/two_worlds
import ./examples { Few, Period, date }
import ./model { Dispatch, Item, Model, Refusal, Schedule, Shipping, Terms, money }
import ./scenes/supplier {
  AgreementForm, Euros, Supplier, add_account, admin, every_day, hire, hire_staff, is_refusal,
  let_days_pass, new_token, usual_agreement, with_saved_rows, with_token,
}

with scenarios

pub const admin_token: Str = "the admin's token for tests"

pub fn with_server(settings: [Str] = [], scene: fn()) {
  run(database.Migrations.steps, settings, [], scene)
}

// Adds rows to the first 20 migrations' tables. The server runs the rest when it starts.
pub fn with_upgraded_server(inserts: [Sql], scene: fn()) {
  run(database.Migrations.steps[..20], [], inserts, scene)
}

fn run(migrations: [db.Step], settings: [Str], inserts: [Sql], scene: fn()) {
  all_settings: List<Str> = ["ADMIN_TOKEN={admin_token}"] + settings
  test_db.run(main, migrations, settings: all_settings, inserts: inserts, scene)
}

// ## Against a plain model

type Cents = Int where 0 <= it <= 1250

// Material's window is this much longer than production's, and a part costs this much more.
data DrawnTerms {
  opening_quantity: Few,
  frozen_days: Period,
  production_days: Period,
  more_days: Period,
  material_cents: Cents,
  more_cents: Cents,
}

fn DrawnTerms.terms(self) -> Terms {
  Terms {
    opening_quantity: @opening_quantity,
    frozen_days: @frozen_days,
    production_days: @production_days,
    material_days: @production_days + @more_days,
    part_cents: @material_cents + @more_cents,
    material_cents: @material_cents,
  }
}

fn form_of(chosen: Terms) -> AgreementForm {
  AgreementForm {
    opening_quantity: chosen.opening_quantity,
    frozen_days: chosen.frozen_days,
    production_days: chosen.production_days,
    material_days: chosen.material_days,
    part_price: Euros.units(chosen.part_cents),
    material_cost: Euros.units(chosen.material_cents),
  }
}

// A schedule has a line that's overdue, two that are close, and one on each side of every period's
// end. Those that fall on the same day are added up.
fn lines_around(chosen: Terms, issued_on: Int, quantities: [Few; 9]) -> List<(Int, Int)> {
  ends = [chosen.frozen_days, chosen.production_days, chosen.material_days]
  var lines = Map<Int, Int>()
  for i, offset in [-3, 0, 6] + ends.flat_map(end => [end - 1, end]) {
    lines.get_or_insert(issued_on + offset, 0) += quantities[i]
  }

  lines.map((day, quantity) => (day, quantity))
}

// The first schedule is three weeks old, so those after it are often loaded days after their issue.
const first_issue = -21

// A schedule's date and total received, counted from what's allowed. A -1 is just too far.
type FewOrTooFew = Int where -1 <= it <= 9
data Heading { days_after_last: FewOrTooFew, in_transit: FewOrTooFew }

fn Heading.in_model(self, model: Model) -> (Int, Int) {
  issued_on = min(model.schedule.issued_on + @days_after_last, model.today)
  (issued_on, max(model.shipped_by(issued_on) - @in_transit, 0))
}

// A dispatch leaves up to three days before the current schedule's issue, or some days after it.
fn dispatch_in_model(model: Model, days: Few, quantity: Int) -> Dispatch {
  Dispatch { day: min(model.schedule.issued_on - 3 + days, model.today), quantity }
}

// A price that's none stays as it is, as far as material costs no more than the part.
data DrawnPrices { part_cents: Cents?, material_cents: Cents? }

type Action =
  | load(Heading, quantities: [Few; 9])
  | reissue(Heading)
  | cancel_all
  | withdraw
  | ship(days: Few, quantity: Few)
  | correct(which: Few, days: Few, quantity: Few)
  | accept(which: Few, quantity: Few)
  | accept_all
  | pass_days(Few)
  | set_prices(DrawnPrices)

type Actions = List<Action> where it.size <= 16

// The planner says rightly what's taken back.
fn Supplier.load_schedule(self, release: Str, schedule: Schedule) -> Reply {
  due = @get("due")
  fall = if due.status() == 200 { max(due.int_at("received") - schedule.received, 0) } else { 0 }
  @load(release, schedule.issued_on, schedule.received, schedule.lines, taken_back: fall)
}

fn is_outcome(reply: Reply, success: Int, refusal: Refusal?) -> Bool {
  if refusal is some(code) { is_refusal(reply, 409, code.name) } else { reply.status() == success }
}

fn Supplier.load_in_both(self, edit model: Model, release: Str, schedule: Schedule) {
  expect is_outcome(@load_schedule(release, schedule), 201, model.load(schedule))
}

fn Supplier.accept_in_both(self, edit model: Model, day: Int, quantity: Int) {
  reply = @accept(@get("due").int_at("schedule_id"), day, quantity)
  expect is_outcome(reply, 201, model.accept(day, quantity))
}

fn Supplier.act(self, edit model: Model, name: Str, action: Action) {
  match action {
    :load(heading, quantities) => {
      (issued_on, received) = heading.in_model(model)
      lines = lines_around(model.terms, issued_on, quantities)
      @load_in_both(edit model, name, Schedule { issued_on, received, lines })
    }
    :reissue(heading) => {
      (issued_on, received) = heading.in_model(model)
      @load_in_both(edit model, name, model.schedule.reissued(issued_on, received))
    }
    :cancel_all =>
      @act(edit model, name, :load(Heading { days_after_last: 0, in_transit: 0 }, [0; 9]))
    :withdraw => if model.can_withdraw() {
      expect is_outcome(@withdraw(@get("due").int_at("schedule_id")), 201, model.withdraw())
    }
    :ship(days, quantity) => {
      dispatch = dispatch_in_model(model, days, quantity + 1)
      expect @ship(name, dispatch.day, dispatch.quantity).status() == 201
      model.ship(dispatch)
    }
    :correct(which, days, quantity) => {
      if model.dispatches.is_empty() { return }
      at = which % model.dispatches.size
      id = @get("dispatches").int_at("items.{model.dispatches.size - 1 - at}.id")
      dispatch = dispatch_in_model(model, days, quantity)
      reply = @correct(id, dispatch.day, dispatch.quantity)
      expect is_outcome(reply, 200, model.correct(at, dispatch))
    }
    :accept(which, quantity) => {
      days = model.flagged_days()
      if days.is_empty() { return }

      // It may be for part of the increase, for all of it, or for one too many.
      day = days[which % days.size]
      @accept_in_both(edit model, day, 1 + quantity % (model.flagged_on(day) + 1))
    }
    :accept_all => for day in model.flagged_days() {
      @accept_in_both(edit model, day, model.flagged_on(day))
    }
    :pass_days(days) => {
      let_days_pass(days)
      model.today += days
    }
    :set_prices(drawn) => {
      part_cents = drawn.part_cents else model.terms.part_cents
      material_cents = min(drawn.material_cents else model.terms.material_cents, part_cents)
      expect @set_prices(money(part_cents), money(material_cents)).status() == 200
      model.set_prices(part_cents, material_cents)
      expect @price_changes() == model.price_changes
    }
  }
}

fn Supplier.compare_with(self, model: Model) {
  expect @due() == model.due()

  owed = @get("compensation")
  canceled = model.canceled()
  expect (owed.int_at("basis.authorized.production"), owed.int_at("basis.authorized.material"))
    == model.authorized()
  expect owed.json_at("canceled") == json.encode(canceled)
  expect owed.json_at("amount") == money(model.cents_owed())

  claimed = test_db.rows("""
    select coalesce(sum(finished), 0), coalesce(sum(material_only), 0), coalesce(sum(amount), 0.00)
    from claim
    """)
  expect claimed == [["{canceled.finished}", "{canceled.material_only}", money(model.cents_owed())]]
}

fn set_up_both(chosen: Terms, first: [Few; 9]) -> (Supplier, Model) {
  supplier = hire_staff().add_agreement(form_of(chosen))
  (supplier, supplier.load_first(chosen, first))
}

fn Supplier.load_first(self, chosen: Terms, first: [Few; 9]) -> Model {
  lines = lines_around(chosen, first_issue, first)
  schedule = Schedule { issued_on: first_issue, received: chosen.opening_quantity, lines }
  expect @load_schedule("first", schedule).status() == 201
  Model(chosen, schedule)
}

test "the service agrees with a plain model" (
  drawn: DrawnTerms,
  first: [Few; 9],
  actions: Actions,
) {
  set_time_limit(5m)
  with_server(() => {
    var (supplier, model) = set_up_both(drawn.terms(), first)
    supplier.compare_with(model)
    for i, action in actions {
      supplier.act(edit model, "step-{i}", action)
      supplier.compare_with(model)
    }
  })
}

test "receipts that are reported and then taken back leave everything as it was" (
  drawn: DrawnTerms,
  first: [Few; 9],
  second: [Few; 9],
  accepted: Few?,
  receipts: [Period; 3],
) {
  set_time_limit(5m)
  with_server(() => {
    var (supplier, model) = set_up_both(drawn.terms(), first)
    supplier.act(edit model, "second", :load(Heading { days_after_last: 0, in_transit: 0 }, second))
    if accepted is some(quantity) { supplier.act(edit model, "accept", :accept(0, quantity)) }

    // The model isn't told of any of this.
    id = supplier.ship("N1", first_issue, 29).int_at("id")
    for week, extra in receipts.map(receipt => receipt + 1) + [0] {
      schedule = model.schedule.reissued(first_issue + 7 * week, model.schedule.received + extra)
      expect supplier.load_schedule("week {week}", schedule).status() == 201
    }

    expect supplier.correct(id, first_issue, 0).status() == 200
    expect supplier.due() == model.due()
  })
}

// A schedule whose total received has nothing to do with what was wanted. So parts come early, are
// over-shipped and are taken back. Each line is some days from its issue, and a quantity.
data Week {
  days_after_last: Few,
  received: Period,
  lines: [(Period, Few); 2],
  repeats: [Few?; 2],  // each some days after the issue, and before the next
  accepted: Few?,
}

test "a repeated schedule changes nothing, then or after any receipts are taken back" (
  drawn: DrawnTerms,
  first: [Few; 9],
  weeks: [Week; 6],
) {
  set_time_limit(5m)
  with_server(() => {
    var (supplier, model) = set_up_both(drawn.terms(), first)
    supplier.act(edit model, "N1", :ship(days: 3, quantity: 0))
    id = supplier.get("dispatches").int_at("items.0.id")
    var day = first_issue
    for i, week in weeks {
      day = min(day + week.days_after_last / 2, model.today)
      lines = Map.of(week.lines, ((days, quantity)) => (day - 3 + days, Int(quantity)))
      schedule = Schedule {
        issued_on: day,
        received: week.received,
        lines: lines.map((due_on, quantity) => (due_on, quantity)),
      }

      // Parts in transit would hide what's binding, so there are only some during the load.
      supplier.set_shipped_in_both(edit model, id, 28)
      supplier.load_in_both(edit model, "{i}", schedule)
      supplier.set_shipped_in_both(edit model, id, week.received)
      expect supplier.due() == model.due()

      // The model isn't told of these.
      for n, repeat in week.repeats {
        day = min(day + (repeat else continue) / 2, model.today)
        expect supplier.load("{i}.{n}", day, schedule.received, schedule.lines).status() == 201
        expect supplier.due() == model.due()
      }

      if week.accepted is some(quantity) { supplier.act(edit model, "{i}", :accept(0, quantity)) }
    }
  })
}

// Corrects the only dispatch, to bring the total shipped as near to `total` as it can be.
fn Supplier.set_shipped_in_both(self, edit model: Model, dispatch_id: Int, total: Int) {
  dispatch = Dispatch { day: first_issue, quantity: max(total - model.terms.opening_quantity, 0) }
  reply = @correct(dispatch_id, dispatch.day, dispatch.quantity)
  expect is_outcome(reply, 200, model.correct(0, dispatch))
}

test "an opening quantity that was put right leaves no trace, and is fixed while a schedule stands" (
  drawn: DrawnTerms,
  mistyped: Period,
  wrong: [Few; 9],
  first: [Few; 9],
  rounds: [(Action, Few); 4],
) {
  set_time_limit(5m)
  with_server(() => {
    chosen = drawn.terms()
    supplier = hire_staff().add_agreement(form_of(Terms { ..chosen, opening_quantity: mistyped }))
    id = supplier.load("first", 0, mistyped, lines_around(chosen, 0, wrong)).int_at("id")
    expect supplier.withdraw(id).status() == 201
    expect supplier.set_opening(chosen.opening_quantity).status() == 200

    // The model is only told of the right quantity.
    var model = supplier.load_first(chosen, first)
    for i, (action, quantity) in rounds {
      expect is_refusal(supplier.set_opening(quantity), 409, "schedule_stands")
      supplier.act(edit model, "step-{i}", action)
      supplier.compare_with(model)
    }
  })
}

// One pickup day is certain. The closed days are around today.
data DrawnShipping {
  transit_days: Period,
  pack_size: Period,
  pickups: [Bool; 7],
  certain: Few,
  closed: [Period; 6],
}

fn Supplier.set_shipping_in_both(self, edit model: Model, drawn: DrawnShipping) {
  var chosen = Shipping {
    transit_days: drawn.transit_days,
    pack_size: drawn.pack_size + 1,
    pickups: drawn.pickups,
    closed: Set.of(drawn.closed.map(days => model.today - 7 + days)).keys(),
  }

  chosen.pickups[drawn.certain % 7] = true
  days = List.filled_by(7, i => i).filter(i => chosen.pickups[i]).map(i => every_day[i])
  expect @set_shipping(chosen.transit_days, chosen.pack_size, days).status() == 200
  expect @close(chosen.closed).status() == 200
  model.shipping = chosen
}

type DaysAhead = Int where 0 <= it <= 60
data Round { action: Action, shipping: DrawnShipping, days_ahead: DaysAhead }

// The model's shipping terms only decide `ship_by` and the list. So this also shows that they
// change nothing that's due, flagged, late, authorized or owed.
test "the shipping list agrees with a plain model, whatever its terms and closed days" (
  drawn: DrawnTerms,
  first: [Few; 9],
  second: [Few; 9],
  rounds: [Round; 6],
) {
  set_time_limit(5m)
  with_server(() => {
    var (supplier, model) = set_up_both(drawn.terms(), first)
    supplier.act(edit model, "second", :load(Heading { days_after_last: 9, in_transit: 0 }, second))
    for i, round in rounds {
      supplier.set_shipping_in_both(edit model, round.shipping)
      supplier.act(edit model, "step-{i}", round.action)
      supplier.compare_with(model)
      for through in [model.today, model.today + round.days_ahead] {
        page = supplier.list("?through={date(through)}")
        expect json.decode<List<Item>>(page.json_at("items")) == model.listed(through)
      }
    }
  })
}

// The model's prices only decide what's owed, and a cut comes first so that something usually is.
test "a change of prices changes nothing but what's owed, and the claims follow that" (
  drawn: DrawnTerms,
  first: [Few; 9],
  second: [Few; 9],
  shipping: DrawnShipping,
  rounds: [(DrawnPrices, Action); 3],
) {
  set_time_limit(5m)
  with_server(() => {
    var (supplier, model) = set_up_both(drawn.terms(), first)
    supplier.set_shipping_in_both(edit model, shipping)
    var cut = second
    for edit quantity in cut { quantity /= 3 }
    supplier.act(edit model, "cut", :load(Heading { days_after_last: 9, in_transit: 0 }, cut))
    for i, (prices, action) in rounds {
      pages = [
        "{supplier.path}/due",
        "{supplier.path}/schedules",
        "/shipping-list?through={date(model.today + 60)}",
      ]
      before = pages.map(page => supplier.shipping.get(page).body)
      supplier.act(edit model, "step-{i}", :set_prices(prices))
      expect pages.map(page => supplier.shipping.get(page).body) == before
      supplier.compare_with(model)

      supplier.act(edit model, "step-{i}", action)
      supplier.compare_with(model)
    }
  })
}

// A schedule that's loaded by mistake, any change of prices while it stands, and what happens once
// it has been withdrawn.
data Mistake {
  days_after_last: Few,
  in_transit: Few,
  quantities: [Few; 9],
  prices: DrawnPrices?,
  then: Action,
}

test "schedules that are loaded and then withdrawn leave everything as it was, then and later" (
  drawn: DrawnTerms,
  first: [Few; 9],
  mistakes: [Mistake; 4],
) {
  set_time_limit(5m)
  with_server(() => {
    var (supplier, model) = set_up_both(drawn.terms(), first)
    for i, mistake in mistakes {
      // Only a copy of the model is told of the mistake.
      var misled = copy model
      heading = Heading { days_after_last: mistake.days_after_last, in_transit: mistake.in_transit }
      supplier.act(edit misled, "step-{i}", :load(heading, mistake.quantities))
      supplier.act(edit misled, "step-{i}", :accept_all)
      if mistake.prices is some(prices) {
        supplier.act(edit model, "step-{i}", :set_prices(prices))
      }

      expect supplier.withdraw(supplier.get("due").int_at("schedule_id")).status() == 201
      supplier.compare_with(model)

      supplier.act(edit model, "step-{i}", mistake.then)
      supplier.compare_with(model)
    }

    // Taking back every receipt goes through the saved schedules again.
    supplier.load_in_both(edit model, "last", model.schedule.reissued(model.schedule.issued_on, 0))
    supplier.compare_with(model)
  })
}

// ## Readiness

// The check's last answer is reused for 250 ms.
fn readiness() -> Int {
  wait(1s)
  anonymous().get("/healthz").status()
}

test "the service is ready just while it can reach the database" {
  with_server(() => {
    expect readiness() == 200
    set_peer("sql", each(:down, :drop, :stall))
    expect readiness() == 503 and readiness() == 503
    set_peer("sql", :ok)
    expect readiness() == 200
  })
}

test "a service that starts without its database is ready once that's back" {
  with_server(() => {
    kill()
    set_peer("sql", :down)
    start([])
    expect readiness() == 503
    set_peer("sql", :ok)
    expect becomes_true(10s, () => readiness() == 200)
    expect admin().get("/accounts").status() == 200
  })
}

// ## Accounts

test "only the admin hands out tokens, and a new token ends the last one" {
  with_server(() => {
    planner = hire("pia", :planner)
    expect planner.post("/accounts/2/token", "").status() == 403
    expect admin().post("/accounts/2/token", "").status() == 201
    expect planner.post("/agreements", usual_agreement()).status() == 401
  })
}

test "account 1 can't be given a token, though another admin can" {
  with_server(() => {
    second = hire("ada", :admin)
    expect second.get("/accounts").int_at("items.size") == 2
    for caller in [admin(), second] {
      expect is_refusal(caller.post("/accounts/1/token", ""), 409, "token_is_a_setting")
    }

    expect hire("pia", :planner).post("/accounts/1/token", "").status() == 403
    expect admin().get("/accounts").status() == 200
  })
}

// An earlier build gave account 1 the token "made-earlier", and a second admin "adas-token".
const saved_tokens: Sql = """
  with first as (update account set token_hash = sha256('made-earlier') where id = 1)
  insert into account (name, role, token_hash) values ('ada', 'admin', sha256('adas-token'))
  """

test "a token that was saved for account 1 no longer works" {
  with_saved_rows(saved_tokens, _ => {
    expect with_token("ada", "adas-token").get("/accounts").status() == 200
    expect with_token("eve", "made-earlier").get("/accounts").status() == 401
    expect admin().get("/accounts").status() == 200
  })
}

// What someone does who has the admin's token. A token is asked for with any that they hold.
type Misuse = add_account(Role) | take_token(account: Few, using: Few)

test "README.md's steps shut out whoever had the admin's token, whatever they did with it" (
  misuses: [Misuse; 6],
) {
  set_time_limit(5m)
  with_saved_rows(saved_tokens, _ => {
    var held: List<Text> = [admin_token, "made-earlier", "adas-token"]
    for misuse in misuses {
      match misuse {
        :add_account(role) => held.push(new_token(admin(), add_account("eve", role)))
        :take_token(account, using) => {
          eve = with_token("eve", held[using % held.size])
          reply = eve.post("/accounts/{account + 1}/token", "")
          if reply.status() == 201 { held.push(reply.text_at("token")) }
        }
      }
    }

    changed = "the token that replaces the admin's"
    start(["ADMIN_TOKEN={changed}"])
    owner = with_token("owner", changed)
    accounts = owner.get("/accounts")
    for at in 1..accounts.int_at("items.size") {
      _ = new_token(owner, accounts.int_at("items.{at}.id"))
    }

    for token in held {
      expect with_token("eve", token).get("/agreements").status() == 401
    }
  })
}

test "only the admin lists the accounts" {
  with_server(() => {
    expect hire("pia", :planner).get("/accounts").status() == 403
    expect admin().get("/accounts").text_at("items.1.name") == "pia"
  })
}

test "nobody but the admin can tell an account's name" {
  set_time_limit(5m)
  two_worlds.run(with_server, worlds => {
    supplier = hire_staff().add_agreement()
    schedule_id = supplier.load_increase()
    expect supplier.ship("N1", 0, 5).status() == 201
    unscheduled = supplier.with_agreement("SA-2")
    _ = worlds.secretly_either(
      owner: admin(),
      outsiders: [supplier.planner, supplier.shipping, anonymous()],
      () => admin().post("/accounts", `{"name": "Ada", "role": "planner"}`),
      () => admin().post("/accounts", `{"name": "Zoe Quist", "role": "planner"}`),
    )

    // An acceptance's inputs have to agree, so the search can't make one up.
    expect supplier.accept(schedule_id, 3, 1).status() == 201
    supplier.expect_only(:planner, other => other.accept(schedule_id, 3, 1))

    // Nor does it find an agreement whose opening quantity can be set.
    expect unscheduled.set_opening(5).status() == 200
    unscheduled.expect_only(:planner, other => other.set_opening(5))
  })
}

// Sends every kind of write and turns some pages, so that the access test has a request to copy.
fn set_up_team(name: Str) -> Customer {
  supplier =
    hire_staff("{name} plans", "{name} ships").add_agreement(AgreementForm { carmaker: name })
  expect supplier.set_opening(1).status() == 200
  schedule_id = supplier.load_increase()
  for round in 1..=2 {
    expect supplier.accept(schedule_id, 3, round).status() == 201
    expect supplier.set_prices("1{round}.00", "4.25").status() == 200
  }

  dispatch_id = supplier.ship(name, 0, 5).int_at("id")
  for round in 1..=2 {
    expect supplier.correct(dispatch_id, 0, round).status() == 200
    expect supplier.load("cut {round}", 0, 0, [(3, 130 - round)]).status() == 201
  }

  for list in ["acceptances", "corrections", "claims", "price-changes"] {
    next = supplier.get("{list}?limit=1").text_at("next")
    expect supplier.get("{list}?after={next}").int_at("items.size") == 1
  }

  expect supplier.load("received", 0, 2, [(3, 126)]).status() == 201
  expect supplier.load("returned", 0, 0, [(3, 128)], taken_back: 2).status() == 201
  expect supplier.withdraw(supplier.load("typo", 0, 0, [(3, 13)]).int_at("id")).status() == 201
  expect supplier.set_shipping(3, 48, ["mon", "thu"]).status() == 200
  expect supplier.close([3]).status() == 200

  (planner, shipping) = (supplier.planner, supplier.shipping)
  Customer {
    people: [planner, shipping],
    staff: [admin()],
    staff_only: ["/accounts/*"],
    never_changes: [
      ([planner, shipping], "select id, name, role, token_hash::text from account"),
      ([planner, admin()], "select * from dispatch"),
      ([planner, admin()], "select * from correction"),
      ([shipping, admin()], "select * from agreement"),
      ([shipping, admin()], "select * from price_change"),
      ([shipping, admin()], "select * from schedule"),
      ([shipping, admin()], "select * from schedule_step"),
      ([shipping, admin()], "select * from acceptance"),
      ([shipping, admin()], "select * from shipping_terms"),
      ([shipping, admin()], "select * from closed_days"),
      ([admin()], "select * from claim"),
    ],
  }
}

// This finds each route by itself, including any that are added later. Everyone works for the same
// supplier, so only roles and strangers are kept apart.
test "each route keeps to its role" {
  set_time_limit(5m)
  access_test.run(with_server, set_up_team, [:shared("/*")], read_rows: test_db.rows)
}

// A handler that leaves out a check runs into one of the database's rules, and that's a 500.
test "no request breaks a rule or gets a 500" (seed: request_search.Seed) {
  set_time_limit(5m)
  request_search.run(with_server, seed, set_up_team, requests: 200)
}
