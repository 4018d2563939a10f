// A plain version of the rules, which goes through every day and every part. It shares no code with
// the service. Its days count as in examples.tests.
import json { Json }
import time { Date }
import ./examples { date }

// No test has a line outside these days.
const first_day = -30
const horizon = 220

pub data Terms {
  opening_quantity: Int,
  frozen_days: Int,
  production_days: Int,
  material_days: Int,
  part_cents: Int,
  material_cents: Int,
}

// One part that the supplier isn't bound to, from the day on which it's flagged. A part that was
// pulled forward is only excused until its old date.
data Excuse { from: Int, until: Int = horizon }

pub data Schedule {
  issued_on: Int,
  received: Int,
  lines: List<(Int, Int)>,  // each a day and a quantity
}

pub data Dispatch { day: Int, quantity: Int }

// Pickups are by the day of the week, from Monday.
pub data Shipping {
  transit_days: Int = 0,
  pack_size: Int = 1,
  pickups: [Bool; 7] = [true; 7],
  closed: List<Int> = [],
}

// The code of the 409 that the service should answer with.
pub type Refusal = schedule_outdated | received_exceeds_shipped | not_flagged

// The most that the carmaker ever said about one part.
type Grade = forecast | material | production

// A schedule that has been replaced, as it stood then.
data Replaced { schedule: Schedule, excuses: List<Excuse>, accepted: List<(Int, Int)> }

pub type Model {
  pub readonly terms: Terms,
  pub today: Int = 0,
  pub shipping: Shipping = Shipping {},
  pub readonly dispatches: List<Dispatch> = [],
  pub readonly schedule: Schedule,
  pub readonly price_changes: List<Text> = [],  // newest first
  excuses: List<Excuse> = [],
  accepted: List<(Int, Int)> = [],  // each a day and a quantity, in the current schedule
  past: List<Replaced> = [],
  parts: List<Grade> = [],
}

// ## Changes
// One that's refused changes nothing.

pub fn Model.new(terms: Terms, first: Schedule) -> Model {
  var model = Model { terms, schedule: first }
  model.authorize(first)
  model
}

pub fn Model.load(edit self, next: Schedule) -> Refusal? {
  if next.issued_on < @schedule.issued_on { return :schedule_outdated }
  if next.received > @shipped_by(next.issued_on) { return :received_exceeds_shipped }

  @past.push(Replaced { schedule: @schedule, excuses: @excuses, accepted: @accepted })
  @forget_receipts_over(next.received, @past.size - 1)
  @replace_with(next)
  @authorize(next)
  none
}

// The model always has a schedule, so it doesn't withdraw its first.
pub fn Model.can_withdraw(self) -> Bool { not @past.is_empty() }

pub fn Model.withdraw(edit self) -> Refusal? {
  last = @past[@past.size - 1]
  if last.schedule.received > @shipped_by(last.schedule.issued_on) {
    return :received_exceeds_shipped
  }

  @schedule = last.schedule
  @excuses = last.excuses
  @accepted = last.accepted
  @parts = []
  for standing in copy @past { @authorize(standing.schedule) }
  @past.truncate(@past.size - 1)
  none
}

// Goes back to how things would have stood after schedule `at`, without those receipts.
fn Model.forget_receipts_over(edit self, received: Int, at: Size) {
  then = @past[at]
  if at == 0 or then.schedule.received <= received {
    @schedule = then.schedule
    @excuses = then.excuses
    return
  }

  @forget_receipts_over(received, at - 1)
  var schedule = Schedule { ..then.schedule, received }
  for part in received..then.schedule.received {
    // It's wanted when the last schedule that hadn't received it wanted it, if at all.
    last = @past[..at].last_where(earlier => earlier.schedule.received <= part) else {
      schedule.received += 1
      continue
    }

    if last.schedule.day_of(part) is some(day) { schedule.lines.push((day, 1)) }
  }

  @replace_with(schedule)
  for (day, quantity) in then.accepted {
    for _ in 0..quantity { _ = @accept(day, 1) }
  }
}

fn Model.replace_with(edit self, next: Schedule) {
  var ended = List<Excuse>(), open = List<Excuse>()
  for day in first_day..horizon {
    extra = max(next.wanted_by(day) - max(@agreed_by(day), next.received), 0)
    is_frozen = day < next.issued_on + @terms.frozen_days
    while is_frozen and open.size < extra { open.push(Excuse { from: day }) }
    while open.size > extra {
      ended.push(Excuse { ..open.remove(open.size - 1), until: day })
    }
  }

  @excuses = ended + open
  @schedule = next
  @accepted = []
}

fn Model.authorize(edit self, schedule: Schedule) {
  for (day, quantity) in schedule.lines {
    if quantity == 0 { continue }
    @parts.grow_to(max(@parts.size, schedule.wanted_by(day)), :forecast)
    for part in 0..schedule.wanted_by(day) {
      if day < schedule.issued_on + @terms.production_days {
        @parts[part] = :production
      } else if day < schedule.issued_on + @terms.material_days and @parts[part] == :forecast {
        @parts[part] = :material
      }
    }
  }
}

// The excuses are in the order in which they end, so parts that were pulled forward go first.
pub fn Model.accept(edit self, day: Int, quantity: Int) -> Refusal? {
  if quantity > @flagged_on(day) { return :not_flagged }
  for _ in 0..quantity {
    at = @excuses.find_where(excuse => excuse.from == day) else panic("it's flagged")
    @excuses.remove(at)
  }

  @accepted.push((day, quantity))
  none
}

pub fn Model.ship(edit self, dispatch: Dispatch) { @dispatches.push(dispatch) }

pub fn Model.correct(edit self, at: Size, corrected: Dispatch) -> Refusal? {
  before = replace(edit @dispatches[at], corrected)
  if @schedule.received <= @shipped_by(@schedule.issued_on) { return none }
  @dispatches[at] = before
  :received_exceeds_shipped
}

pub fn Model.set_prices(edit self, part_cents: Int, material_cents: Int) {
  before = @prices()
  @terms.part_cents = part_cents
  @terms.material_cents = material_cents
  if @prices() != before { @price_changes.insert(0, "{before} to {@prices()}") }
}

fn Model.prices(self) -> Text { "{money(@terms.part_cents)}/{money(@terms.material_cents)}" }

pub fn money(cents: Int) -> Text { "{cents / 100}.{(cents % 100).zero_pad(2)}" }

// ## Shipments and demand

pub fn Model.shipped_by(self, day: Int) -> Int {
  @terms.opening_quantity + @dispatches.sum(sent => if sent.day <= day { sent.quantity } else { 0 })
}

fn Model.shipped(self) -> Int { @shipped_by(@today) }

// The same lines, less whatever has been received since.
pub fn Schedule.reissued(self, issued_on: Int, received: Int) -> Schedule {
  lines = @lines.map(((day, _)) => {
    (day, max(@wanted_by(day), received) - max(@wanted_by(day - 1), received))
  })

  Schedule { issued_on, received, lines }
}

fn Schedule.wanted_by(self, day: Int) -> Int {
  @received + @lines.sum(((due_on, quantity)) => if due_on <= day { quantity } else { 0 })
}

fn Schedule.day_of(self, part: Int) -> Int? {
  @lines.map(((day, _)) => day).filter(day => part < @wanted_by(day)).min()
}

fn Model.agreed_by(self, day: Int) -> Int {
  @schedule.wanted_by(day) - @excuses.count(excuse => excuse.from <= day < excuse.until)
}

pub fn Model.flagged_on(self, day: Int) -> Int { @excuses.count(excuse => excuse.from == day) }

pub fn Model.flagged_days(self) -> List<Int> {
  Set.of(@excuses.map(excuse => excuse.from)).keys().sorted()
}

// ## What the service should say

pub data Due is Json {
  shipped: Int,
  received: Int,
  in_transit: Int,
  due: Int,
  late: Int,
  lines: List<DueLine>,
}

pub data DueLine is Json {
  due_on: Date,
  ship_by: Date,
  quantity: Int = 0,
  in_transit: Int = 0,
  due: Int = 0,
  increase: Int = 0,
  binding: Int = 0,
  late: Int = 0,
}

pub fn DueLine.is_blank(self) -> Bool { self == DueLine { due_on: @due_on, ship_by: @ship_by } }

pub fn Model.due(self) -> Due {
  lines = List.filled_by(horizon - first_day, i => @line_on(first_day + i))
  Due {
    shipped: @shipped(),
    received: @schedule.received,
    in_transit: @shipped() - @schedule.received,
    due: max(@schedule.wanted_by(horizon) - @shipped(), 0),
    late: max(@agreed_by(@today - 1) - @shipped(), 0),
    lines: lines.filter(line => not line.is_blank()),
  }
}

fn Model.line_on(self, day: Int) -> DueLine {
  var line = DueLine { due_on: date(day), ship_by: date(@ship_by(day)), increase: @flagged_on(day) }
  for part in @schedule.wanted_by(day - 1)..@schedule.wanted_by(day) {
    line.quantity += 1
    if part < @shipped() { line.in_transit += 1 } else { line.due += 1 }
  }

  for part in @agreed_by(day - 1)..@agreed_by(day) {
    if part >= @shipped() { line.binding += 1 }
  }

  if day < @today { line.late = line.binding }
  line
}

// The highest quantities authorized, for production and for material.
pub fn Model.authorized(self) -> (Int, Int) {
  (@parts.count(grade => grade == :production), @parts.count(grade => grade != :forecast))
}

pub data Canceled is Json { finished: Int = 0, material_only: Int = 0, unauthorized: Int = 0 }

pub fn Model.canceled(self) -> Canceled {
  var canceled = Canceled {}
  for part, grade in @parts {
    if part < @shipped() or part < @schedule.wanted_by(horizon) { continue }
    match grade {
      :production => canceled.finished += 1
      :material => canceled.material_only += 1
      :forecast => canceled.unauthorized += 1
    }
  }

  canceled
}

pub fn Model.cents_owed(self) -> Int {
  @canceled().finished * @terms.part_cents + @canceled().material_only * @terms.material_cents
}

// ## The shipping list

fn Model.is_shipping_day(self, day: Int) -> Bool {
  @shipping.pickups[day.floor_mod(7)] and not @shipping.closed.has(day)
}

fn Model.ship_by(self, due_on: Int) -> Int {
  var day = due_on
  while not @is_shipping_day(day) or day + @shipping.transit_days > due_on { day -= 1 }
  day
}

pub data Item is Json { behind: Int = 0, unaccepted: Int = 0, loads: List<Truckload> = [] }
pub data Truckload is Json { ship_on: Date, arrives_on: Date, quantity: Int = 0, packs: Int = 0 }

// The agreement's item, unless it's left out.
pub fn Model.listed(self, through: Int) -> List<Item> {
  lines = @due().lines
  var item = Item {}
  for line in lines {
    if line.ship_by < date(@today) { item.behind += line.binding }
    if line.ship_by <= date(through) { item.unaccepted += line.due - line.binding }
  }

  var loaded = 0
  for day in @today..=through {
    if not @is_shipping_day(day) { continue }
    needed = lines.filter(line => line.ship_by <= date(day)).sum(line => line.binding)
    var load = Truckload { ship_on: date(day), arrives_on: date(day + @shipping.transit_days) }
    while loaded < needed {
      load.packs += 1
      for _ in 0..@shipping.pack_size {
        if loaded == lines.sum(line => line.binding) { break }
        load.quantity += 1
        loaded += 1
      }
    }

    if load.packs > 0 { item.loads.push(load) }
  }

  if item == Item {} { [] } else { [item] }
}
