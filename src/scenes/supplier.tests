// The helpers that scenes share. One that a single file needs is in that file.
//
// Days count from Monday 2027-03-01, as in examples.tests.
import json { Json }
import sql
import tasks
import server/scenarios { Reply, TestClient, anonymous, as_user, kill, move_clock, start, wait }
import ../access { Role }
import ../examples { date, lines_of, on }
import ../main { admin_token, with_server, with_upgraded_server }
import ../model { Due }

// ## People

pub fn with_token(name: Str, token: Str) -> TestClient {
  as_user(name).with_header("authorization", "Bearer {token}")
}

pub fn admin() -> TestClient { with_token("admin", admin_token) }

pub fn add_account(name: Str, role: Role) -> Int {
  body = json.object().text("name", name).text("role", role.name).finish()
  admin().post("/accounts", body).int_at("id")
}

pub fn new_token(caller: TestClient, account_id: Int) -> Text {
  caller.post("/accounts/{account_id}/token", "").text_at("token")
}

pub fn hire(name: Str, role: Role) -> TestClient {
  with_token(name, new_token(admin(), add_account(name, role)))
}

// ## Beginning a scene

pub type Euros = Decimal(2)

// What a planner sends to add an agreement. A test only names the terms that it's about.
pub data AgreementForm is Json {
  carmaker: Text = "Aurora",
  reference: Text = "SA-1",
  part: Text = "DISC-300",
  opening_quantity: Int? = none,
  frozen_days: Int = 14,
  production_days: Int = 28,
  material_days: Int = 56,
  currency: Text = "EUR",
  part_price: Euros = 12.50,
  material_cost: Euros = 4.00,
}

pub fn usual_agreement() -> Text { json.encode(AgreementForm {}) }

// The staff, and the path of the agreement that they work on.
pub data Supplier { planner: TestClient, shipping: TestClient, path: Text }

// Two new members of staff, who have no agreement yet.
pub fn hire_staff(planner: Str = "pia", shipping: Str = "sam") -> Supplier {
  Supplier { planner: hire(planner, :planner), shipping: hire(shipping, :shipping), path: "" }
}

// The same staff, on a new agreement.
pub fn Supplier.add_agreement(self, form: AgreementForm = AgreementForm {}) -> Supplier {
  @on_agreement(@planner.post("/agreements", json.encode(form)).int_at("id"))
}

pub fn Supplier.with_agreement(self, reference: Str) -> Supplier {
  @add_agreement(AgreementForm { reference })
}

// Runs a scene with one agreement, on the usual terms. The clock is first moved to `today`.
pub fn with_supplier(today: Int = 0, opening_quantity: Int? = none, scene: fn(Supplier)) {
  with_server(() => {
    supplier = hire_staff().add_agreement(AgreementForm { opening_quantity })
    if today != 0 { move_clock(24h * today) }
    scene(supplier)
  })
}

// Runs a scene with agreement 1 and these rows, as an early build saved them.
pub fn with_saved_rows(rows: Sql, scene: fn(Supplier)) {
  agreement: Sql = """
    insert into agreement (
      carmaker, reference, part, opening_quantity, frozen_days, production_days, material_days,
      currency, part_price, material_cost)
    values ('Aurora', 'SA-1', 'DISC-300', 0, 14, 28, 56, 'EUR', 12.50, 4.00)
    """

  with_upgraded_server([agreement, rows], () => scene(hire_staff().on_agreement(1)))
}

// ## Who sends a request, and when

pub fn Supplier.on_agreement(self, id: Int) -> Supplier {
  Supplier { ..self, path: "/agreements/{id}" }
}

// The same agreement, with every request sent by `caller`.
pub fn Supplier.sent_by(self, caller: TestClient) -> Supplier {
  Supplier { ..self, planner: caller, shipping: caller }
}

// The same staff, whose requests all have this idempotency key.
pub fn Supplier.with_key(self, key: Str) -> Supplier {
  Supplier {
    ..self,
    planner: @planner.with_header("idempotency-key", key),
    shipping: @shipping.with_header("idempotency-key", key),
  }
}

// Has each other role and a stranger send a request, and expects them to be refused.
pub fn Supplier.expect_only(self, allowed: Role, send: fn(Supplier) -> Reply) {
  for (role, caller) in [
    (Role.planner, @planner),
    (Role.shipping, @shipping),
    (Role.admin, admin()),
  ] {
    if role != allowed { expect send(@sent_by(caller)).status() == 403 }
  }

  expect send(@sent_by(anonymous())).status() == 401
}

// Sends two requests at the same time, in each order of the server's tasks that the simulation
// tries. Returns their statuses.
pub fn race(first: concurrent fn() -> Reply, second: concurrent fn() -> Reply) -> List<Int> {
  simulate(only: [], () => tasks.map_index(2, i => {
    reply = if i == 0 { first() } else { second() }
    reply.status()
  }))
}

// Time passes quickest while the server is off.
pub fn let_days_pass(days: Int) {
  kill()
  wait(24h * days)
  start([])
}

// ## Writes

pub fn Supplier.load(
  self,
  release: Str,
  day: Int,
  received: Int,
  lines: [(Int, Int)],
  taken_back: Int? = none,
) -> Reply {
  var body = json.object().text("release", release).text("issued_on", "{date(day)}")
  if taken_back is some(quantity) { body = body.int("taken_back", quantity) }
  @planner.post(
    "{@path}/schedules",
    body.int("received", received).put("lines", lines_of(lines)).finish(),
  )
}

pub fn Supplier.withdraw(self, schedule_id: Int, reason: Str = "mistyped") -> Reply {
  body = json.object().text("reason", reason).finish()
  @planner.post("{@path}/schedules/{schedule_id}/withdrawal", body)
}

pub fn Supplier.accept(self, schedule_id: Int, day: Int, quantity: Int) -> Reply {
  body = json.object().int("schedule_id", schedule_id).text("due_on", "{date(day)}")
  @planner.post("{@path}/acceptances", body.int("quantity", quantity).finish())
}

pub fn Supplier.ship(self, note: Str, day: Int, quantity: Int) -> Reply {
  body = json.object().text("delivery_note", note).text("shipped_on", "{date(day)}")
  @shipping.post("{@path}/dispatches", body.int("quantity", quantity).finish())
}

pub fn Supplier.correct(self, dispatch_id: Int, day: Int, quantity: Int) -> Reply {
  body = json.object().text("shipped_on", "{date(day)}").int("quantity", quantity)
  @shipping.put("{@path}/dispatches/{dispatch_id}", body.text("reason", "lost").finish())
}

pub fn Supplier.set_opening(self, quantity: Int) -> Reply {
  @planner.put("{@path}/opening-quantity", json.object().int("opening_quantity", quantity).finish())
}

pub fn prices_json(part_price: Str, material_cost: Str, reason: Str = "2027 prices") -> Text {
  """
    \{"part_price": {part_price}, "material_cost": {material_cost}, "reason": {json.quote(reason)}}
    """
}

pub fn Supplier.set_prices(self, part_price: Str, material_cost: Str) -> Reply {
  @planner.put("{@path}/prices", prices_json(part_price, material_cost))
}

pub const every_day: [Str] = ["mon", "tue", "wed", "thu", "fri", "sat", "sun"]

pub fn shipping_json(transit_days: Int, pack_size: Int, pickup_days: [Str] = every_day) -> Text {
  body = json.object().int("transit_days", transit_days).int("pack_size", pack_size)
  body.put("pickup_days", pickup_days.map(day => Text(day))).finish()
}

pub fn Supplier.set_shipping(
  self,
  transit_days: Int,
  pack_size: Int,
  pickup_days: [Str] = every_day,
) -> Reply {
  @planner.put("{@path}/shipping-terms", shipping_json(transit_days, pack_size, pickup_days))
}

pub fn closed_json(days: [Int]) -> Text { json.object().put("dates", days.map(date)).finish() }

pub fn Supplier.close(self, days: [Int]) -> Reply {
  @planner.put("/closed-days", closed_json(days))
}

// ## Reads

pub fn Supplier.get(self, page: Str) -> Reply { @planner.get("{@path}/{page}") }

pub fn Supplier.bodies(self, pages: [Str]) -> List<Text> { pages.map(page => @get(page).body) }

pub fn Supplier.due(self) -> Due {
  var due = json.decode<Due>(@get("due").body)
  due.lines.retain(line => not line.is_blank())
  due
}

// Each line of /due, as its date, quantity, increase, binding and late.
pub fn Supplier.due_lines(self) -> List<(Text, Int, Int, Int, Int)> {
  @due().lines.map(line => ("{line.due_on}", line.quantity, line.increase, line.binding, line.late))
}

// Each claim's cause and amount, oldest first.
pub fn Supplier.claims(self) -> List<Text> {
  page = @get("claims")
  List
    .filled_by(page.int_at("items.size"), i => {
      "{page.text_at("items.{i}.cause")} {page.json_at("items.{i}.charge.amount")}"
    })
    .reversed()
}

// Each change's old and new prices, newest first.
pub fn Supplier.price_changes(self) -> List<Text> {
  page = @get("price-changes")
  List.filled_by(page.int_at("items.size"), i => {
    ["old_", ""]
      .map(age => {
        "{page.json_at("items.{i}.{age}part_price")}/{page.json_at("items.{i}.{age}material_cost")}"
      })
      .join(" to ")
  })
}

pub fn Supplier.list(self, query: Str = "") -> Reply { @shipping.get("/shipping-list{query}") }

// The only item's `behind` and `unaccepted`, and its loads. It's none if the list is empty.
pub fn Supplier.listed(self, through: Int? = none) -> (Int, Int, List<Text>)? {
  page = @list(through.map(day => "?through={date(day)}") else "")
  if page.int_at("items.size") == 0 { return none }

  expect page.int_at("items.size") == 1
  loads = List.filled_by(page.int_at("items.0.loads.size"), i => {
    at = "items.0.loads.{i}"
    (ship_on, arrives_on) = (page.text_at("{at}.ship_on"), page.text_at("{at}.arrives_on"))
    days = "{ship_on} to {arrives_on}".replace("2027-", "")
    "{page.int_at("{at}.quantity")} in {page.int_at("{at}.packs")}, {days}"
  })

  (page.int_at("items.0.behind"), page.int_at("items.0.unaccepted"), loads)
}

// ## Replies

pub fn is_refusal(reply: Reply, status: Int, code: Str) -> Bool {
  reply.status() == status and reply.text_at("code") == code
}

// One field of each of a reply's lines.
pub fn column(reply: Reply, field: Str) -> List<Int> {
  List.filled_by(reply.int_at("lines.size"), i => reply.int_at("lines.{i}.{field}"))
}

pub fn authorized(reply: Reply) -> (Int, Int) {
  (reply.int_at("authorized.production"), reply.int_at("authorized.material"))
}

// ## Steps that several subjects share

// Returns the id of a schedule that asks for 50 more on day 3.
pub fn Supplier.load_increase(self) -> Int {
  expect @load("1", -7, 0, [(3, 100)]).status() == 201
  @load("2", 0, 0, [(3, 150)]).int_at("id")
}

// Authorizes 400 for production and 800 for material, and forecasts 1,000.
pub fn Supplier.load_full_demand(self, release: Str) {
  expect @load(release, 0, 0, [(20, 400), (50, 400), (80, 200)]).status() == 201
}

pub fn usual_lines() -> List<(Int, Int)> {
  [(on("2027-01-08"), 100), (on("2027-01-22"), 300), (on("2027-02-12"), 400)]
}

// Authorizes 400 more for production and 800 more for material.
pub fn Supplier.load_release_1(self, received: Int = 0) {
  expect @load("1", on("2026-12-28"), received, usual_lines()).status() == 201
}

// Cancels 300 finished parts and material for 400, and returns the schedule's id.
pub fn Supplier.load_release_2(self) -> Int {
  @load("2", on("2027-01-04"), 0, [(on("2027-01-08"), 100)]).int_at("id")
}

// Transit is 3 days, a pack is 48, and pickups are on Monday and Thursday.
pub fn Supplier.set_up_twice_a_week(self) {
  expect @set_shipping(3, 48, ["thu", "mon"]).status() == 200
  lines = [
    (on("2027-01-11"), 100),
    (on("2027-01-13"), 100),
    (on("2027-01-14"), 30),
    (on("2027-01-18"), 100),
    (on("2027-02-15"), 500),
  ]
  expect @load("1", on("2026-12-28"), 0, lines).status() == 201
}

// Changes the prices, loads release 2 and withdraws it. Release 1 has to be loaded first.
pub fn Supplier.cut_at_new_prices(self) {
  (due, listed) = (@get("due").body, @list("?through=2027-01-22").body)
  expect @set_prices("12.10", "4.25").status() == 200
  expect @get("due").body == due and @list("?through=2027-01-22").body == listed
  expect @get("compensation").json_at("basis.authorized")
    == `{"production":400,"material":800,"forecast":800}`

  id = @load_release_2()
  expect @get("claims").json_at("items.0.charge")
    == `{"finished":300,"material_only":400,"amount":5330.00}`
  expect @get("compensation").json_at("amount") == "5330.00"

  expect @withdraw(id).status() == 201
  expect @claims() == ["schedule 5330.00", "withdrawal -5330.00"]
  expect @planner.get(@path).body.ends_with(`"part_price":12.10,"material_cost":4.25}`)
}
