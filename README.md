# Rolling Parts Schedules

This is an HTTP service for a brake supplier. Every week, a carmaker sends the supplier a new list of the parts that it wants, which replaces the last. The service compares that list with what has been shipped. It works out what's really due, what must leave on which day, and what the carmaker owes when it cancels parts that it had told the supplier to make.

## The trade's words
- An **agreement** holds the terms on which one carmaker buys one part. Quantities are counted from its start. Its **opening quantity** is what was shipped before this service kept count.
- A **schedule** is the carmaker's list. It gives the total that the carmaker has **received** so far, and has a **line** for each date on which it wants more. Its **release** is the carmaker's name or number for it.
- A **planner** works for the supplier, and **loads** each schedule into the service. A schedule **stands** unless a planner withdraws it, and the last one that stands is the **current** one.
- A **dispatch** is a delivery that has left the supplier. Shipping staff record it under the number of its **delivery note**.
- Parts are **in transit** if they've left, and the current schedule hasn't received them. They're **due** if they're wanted and haven't left.
- The **frozen period** is a schedule's first days, in which the carmaker can't raise its demand without the supplier's consent. If it asks for more there, that's an **increase**, and the service **flags** it until a planner **accepts** it.
- Parts that the supplier is bound to deliver are **agreed**. They're **binding** until they leave, and **late** if their date passes first.
- A schedule **authorizes** the supplier to make the parts that it wants soon, and to buy raw material for those that it wants a little later. The agreement gives the length of both **windows**. Anything beyond them is only a **forecast**.
- Parts are **canceled** if a schedule once asked for them, and they're now neither wanted nor shipped. A **claim** charges the carmaker for those that it had authorized, and a **credit** is a claim that gives money back.
- A **pack** holds a fixed number of parts. On the shipping list, a **load** is what goes on one day's truck.

## Running it
You need Postgres 14 or later, with an empty database. `stet release` builds the server into out/, and the server creates its own tables.

    export DATABASE_URL=postgres://localhost/parts ADMIN_TOKEN=$(openssl rand -hex 16)
    out/main &

It listens on 127.0.0.1:8080. [Settings and upgrades](#settings-and-upgrades) has the other settings.

### An example
Run these in the same shell once the server has started. They need curl 7.82 or later. First, the admin adds a planner and someone in shipping, and gets a token for each.

    call() { token=$1 route=$2; shift 2; curl -s -w '\n' -H "Authorization: Bearer $token" "127.0.0.1:8080$route" "$@"; }
    call $ADMIN_TOKEN /accounts --json '{"name": "Pia", "role": "planner"}'
    call $ADMIN_TOKEN /accounts --json '{"name": "Sam", "role": "shipping"}'
    PIA=$(call $ADMIN_TOKEN /accounts/2/token -X POST | cut -d'"' -f4)
    SAM=$(call $ADMIN_TOKEN /accounts/3/token -X POST | cut -d'"' -f4)

The replies are `{"id":2}` and `{"id":3}`. Pia now adds an agreement and loads its first schedule, and Sam records a dispatch.

    call $PIA /agreements --json '{"carmaker": "Aurora", "reference": "SA-1", "part": "DISC-300",
      "frozen_days": 14, "production_days": 28, "material_days": 56,
      "currency": "EUR", "part_price": 12.50, "material_cost": 4.00}'
    call $PIA /agreements/1/schedules --json '{"release": "1", "issued_on": "2026-11-23", "received": 0, "lines": [
      {"due_on": "2026-12-04", "quantity": 400}, {"due_on": "2027-01-04", "quantity": 400}]}'
    call $SAM /agreements/1/dispatches --json '{"delivery_note": "N1", "shipped_on": "2026-11-30", "quantity": 80}'

Each reply shows what was saved, with the `id` 1. The schedule's has `"authorized":{"production":400,"material":800,"forecast":800}`.

The next schedule hasn't received those 80 parts, and asks for 50 more inside its frozen period.

    call $PIA /agreements/1/schedules --json '{"release": "2", "issued_on": "2026-11-30", "received": 0, "lines": [
      {"due_on": "2026-12-04", "quantity": 450}, {"due_on": "2027-01-04", "quantity": 400}]}'
    call $SAM /agreements/1/due

Of the 850 parts, 80 are in transit and 770 are due. Both dates have passed, but only 720 are late, because the other 50 are an increase. The second reply has today's date, and then this:

```json
"schedule_id":2,"release":"2","shipped":80,"received":0,"in_transit":80,"due":770,"late":720,"lines":[
{"due_on":"2026-12-04","quantity":450,"in_transit":80,"due":370,"increase":50,"binding":320,"late":320,"ship_by":"2026-12-04"},
{"due_on":"2027-01-04","quantity":400,"in_transit":0,"due":400,"increase":0,"binding":400,"late":400,"ship_by":"2027-01-04"}]
```

Pia accepts the increase. But the third schedule has received the 80 and only wants 70 more, so it cancels the other 700. Pia looks at the claims, and Sam asks what must leave today.

    call $PIA /agreements/1/acceptances --json '{"schedule_id": 2, "due_on": "2026-12-04", "quantity": 50}'
    call $PIA /agreements/1/schedules --json '{"release": "3", "issued_on": "2026-12-07", "received": 80, "lines": [
      {"due_on": "2026-12-11", "quantity": 70}]}'
    call $PIA /agreements/1/claims
    call $SAM /shipping-list

There's one claim, with `"charge":{"finished":300,"material_only":400,"amount":5350.00}`. That's 300 parts at 12.50, and material for 400 more at 4.00. The shipping list has one load for today, with `"quantity":70`.

## Routes and their rules
Each request but `/healthz` needs a token, as in the example. Anyone who's signed in may read everything but the accounts. The tables below say which role may write.

A list has `items`, and a `next` to pass as `?after=` for the following page. A page has up to 100 items, or fewer with `?limit=`. A refusal has an `error`, and a conflict has a `code` too.

To retry a write safely, send an `idempotency-key` header. A request that repeats a key gets the reply that was saved for it, even a load whose schedule has since been withdrawn. So loading that release again takes a new key.

### Accounts
| Route | Role | What it does |
|-|-|-|
| `POST, GET /accounts` | admin | Adds or lists people, each with a `name` and the `role` of `planner`, `shipping` or `admin` |
| `POST /accounts/:id/token` | admin | Makes a new token, which ends the last one |

Account 1 is the first admin. Its only token is ADMIN_TOKEN, so asking for another gets 409 `token_is_a_setting`.

#### Shutting someone out
Accounts can't be removed. To shut out a planner or someone in shipping, make a new token for their account, and don't give it to them.

Someone who had ADMIN_TOKEN, or another admin's token, could also add accounts and take a token for any other. So take these steps:
1. Keep them from reaching the service until you're done, or they can undo these steps with an admin's token that's still good.
2. If they had ADMIN_TOKEN, change it, and restart every copy. A token that an earlier build made for account 1 already gets 401.
3. Go through every page of `GET /accounts`, and replace the token of each account but 1, starting with the admins. That includes any accounts that they added.
4. Hand the new tokens to the people who should have them, and throw the rest away.

### Agreements
| Route | Role | What it does |
|-|-|-|
| `POST, GET /agreements`, `GET /agreements/:id` | planner | Adds or shows agreements |
| `PUT /agreements/:id/opening-quantity` | planner | Puts right a mistyped `opening_quantity`, and answers with the agreement |

An agreement has the fields in the example, and an `opening_quantity`, which is 0 if it's left out. One with the same carmaker, reference and part as another gets 409 `agreement_exists`. Only its prices, opening quantity and shipping terms can change later.

Material can't cost more than the part, and its window can't be shorter than production's. Periods are up to 730 days. Prices have two decimal places, and are up to 10,000,000. Totals are up to 999,999,999 parts, and a write that would take the total shipped past that gets 409 `total_too_large`.

A new opening quantity gets 409 `schedule_stands` while any schedule stands. So withdraw them all first, and afterward load them and make their acceptances again.

### Schedules
| Route | Role | What it does |
|-|-|-|
| `POST, GET /agreements/:id/schedules`, `GET …/:schedule_id` | planner | Loads or shows schedules, each with the highest quantities authorized so far |
| `POST /agreements/:id/schedules/:schedule_id/withdrawal` | planner | Withdraws the current schedule, with a `reason` |

A schedule can't be dated in the future. Its lines may be in any order, but each needs its own date, within five years of `issued_on`. The frozen period and both windows count `issued_on` as their first day, however much later the schedule is loaded. Of one day's schedules, the last to be loaded is the newer.

A load gets 409 with the first of these codes that applies:
1. `schedule_outdated` means that it's older than the current schedule.
2. `received_exceeds_shipped` means that it has received more than was dispatched by its date. Record the missing dispatch first.
3. `release_exists` means that a schedule with that release stands.
4. `taken_back_mismatch` means that its `taken_back` is wrong. The error gives the totals received.

#### Taking back receipts
A carmaker may lower its total received, as after a return. The load then needs `taken_back`, which has to be how much less it has received than the current schedule. Otherwise, and if no schedule stands, leave that out or send 0. Only give it for receipts that the carmaker has really taken back. Those parts count as in transit until shipping corrects a dispatch.

#### Withdrawing a schedule
Only the current schedule can be withdrawn, and that's final. Any other gets 409 `schedule_outdated`, so withdraw the later ones first. If the schedule that would become current has received more than is now dispatched by its date, the answer is 409 `received_exceeds_shipped`.

Everything is then worked out as if that schedule and its acceptances had never been there. So its release may be loaded again, and so may an older schedule. It can still be read, and so can its acceptances. It's shown with `withdrawn`, which has `reason`, `by` and `at`.

### Dispatches
| Route | Role | What it does |
|-|-|-|
| `POST, GET /agreements/:id/dispatches` | shipping | Records or lists dispatches |
| `PUT /agreements/:id/dispatches/:dispatch_id` | shipping | Corrects one, with `shipped_on`, `quantity` and `reason`. A quantity of 0 cancels it |
| `GET /agreements/:id/corrections` | | Lists what each correction replaced |

A dispatch can't be dated in the future. A correction gets 409 `received_exceeds_shipped` if the current schedule would then have received more than was dispatched by its date.

A new delivery note has 1 to 100 characters, and only the ASCII ones from `!` to `~`, so no spaces or accents. Any other gets 400. It's shown as it was typed, but two notes of an agreement that differ only in the case of their letters are the same, so the second gets 409 `note_exists`. Dispatches that were saved before these rules all still count, and can be read and corrected.

### What's due, and increases
| Route | Role | What it does |
|-|-|-|
| `GET /agreements/:id/due` | | Shows what's in transit, due and late, in all and by date |
| `POST, GET /agreements/:id/acceptances` | planner | Accepts all or part of an increase, or lists what was accepted |

`/due` gets 404 `no_schedule` while no schedule stands. In each of its lines:
- `quantity` is what the carmaker asks for, and is `in_transit` plus `due`.
- `increase` is the part of that which is flagged.
- `binding` is what the supplier has agreed to for that date and hasn't shipped. It's `late` once the date has passed.
- `ship_by` is the last day on which the parts can leave and be in time, which may be in the past.

A schedule that's loaded when none stands has nothing to be compared with, so all of it is agreed.

An acceptance names the current schedule, or else gets 409 `schedule_outdated`. If it's for more than is flagged on its date, it gets 409 `not_flagged`. It carries over to later schedules, and is only undone by withdrawing the one that it names. To turn an increase down, do nothing.

### Claims and prices
| Route | Role | What it does |
|-|-|-|
| `GET /agreements/:id/compensation` | | Shows what's canceled as things stand, and what the carmaker owes for it |
| `GET /agreements/:id/claims` | | Lists the claims and credits that add up to that |
| `PUT /agreements/:id/prices` | planner | Sets `part_price` and `material_cost`, with a `reason`. It needs all three, and answers with the agreement |
| `GET /agreements/:id/price-changes` | | Lists each change's old and new prices, with who made it, when and why, newest first |

Of `canceled` parts, the carmaker pays `part_price` for the `finished` ones, which it authorized for production, and `material_cost` for the `material_only` ones. The supplier bears the `unauthorized` ones, which were only forecast.

Nobody enters a claim, and none is ever changed. When a write changes what's owed, the service adds one claim or credit for the difference. Its `cause` is `schedule`, `dispatch`, `correction`, `withdrawal` or `price_change`. So if claimed parts are later wanted or shipped, they're credited.

What's owed is always at the current prices. A claim with the cause `price_change` has an amount but no parts. Sending the prices that an agreement already has records nothing.

### The shipping list
| Route | Role | What it does |
|-|-|-|
| `PUT, GET /agreements/:id/shipping-terms` | planner | Sets or shows `transit_days` (0 to 90), `pack_size` (1 to 1,000,000) and `pickup_days` (one or more of `mon` to `sun`) |
| `PUT, GET /closed-days` | planner | Sets or shows `dates`, which are up to 500 days on which nothing is picked up, for any agreement |
| `GET /shipping-list?through=DATE` | | Lists what must leave from today through that date |

Until a planner sets its shipping terms, an agreement has no days in transit, packs of 1 and a pickup on every day. Each PUT needs every field, can't repeat a day, and replaces what was there. An agreement's shipping days are its pickup days that aren't closed. A line's `ship_by` is the last of those that's at least `transit_days` before its date.

`through` is today by default, and at most 60 days ahead. Send it with every page, since `next` doesn't remember it. An empty `through` gets 400, and so does any name in the query but `through`, `after` and `limit`.

An item of the list is one agreement's current schedule, with `agreement_id`, `carmaker`, `reference`, `part` and `release`. Items are in order of `agreement_id`, and only the last page may be short. An agreement is left out if it has none of these:
- `behind` is what's binding on lines whose `ship_by` has passed. It may need express freight, and is part of the first load.
- `unaccepted` is what's due less what's binding, over the lines to ship by `through`. It waits for a planner.
- `loads` each have `ship_on`, `arrives_on`, `quantity` and `packs`. A shipping day's load is what's binding on the lines to ship by then, less the earlier loads, rounded up to whole packs. Together they never exceed what's binding on the whole schedule, so the last pack may be part-filled.

### Limits to know about
These all follow from the rules, but could catch a planner out. NOTES.md has the finer rules.
- **A restarted count has to be added to the old one.** If a carmaker starts counting again, as in a new year, add the old count to the total received of each schedule from then on. So after a restart at 10,000, a schedule that says 250 is loaded with 10,250. A restart is only noticed when the total falls. If the new count has already reached the old one, the schedule loads with no warning.
- **Parts that never arrive stay in transit, with no warning.** They aren't due or late, or on the shipping list, until shipping corrects their dispatch.
- **Over-shipped parts can be charged.** A receipt alone authorizes nothing. But a line that asks for more authorizes the whole total up to it, including received parts that were never ordered. If those are then sent back, the carmaker is charged for them.
- **A shipped increase counts as agreed once it's received,** even if nobody accepted it. What the carmaker still wants on top of it is then new demand, which can be late.
- **Nothing is owed for demand that's put off,** even for years. Parts are only canceled when the schedule's total falls, so each schedule has to list all that the carmaker still wants.
- **New prices reprice old claims.** They apply at once to all that's canceled, whenever it was authorized or claimed, and a new claim or credit makes up the difference.
- **Payments aren't tracked.** What's shown as owed doesn't fall when the carmaker pays.
- **The shipping list can ask for parts that aren't yet authorized for production.** It fills up a pack with parts that are binding, even if they're only forecast. That can add up to a pack less one part.

### Settings and upgrades
HOST and PORT say where the server listens, and HOSTS lists the names that it answers to. TIME_ZONE, such as Europe/Berlin, decides when a day begins, and is UTC by default. ADMIN_TOKEN needs at least 16 bytes. Several copies of the server may share a database.

`GET /healthz` is a readiness check. It answers 200 if the database answers within 2 seconds, and otherwise 503.

A new build updates the tables when it starts. Three kinds of older build need care:
- If it has no withdrawals, stop its copies first. On the new tables they can't load a schedule, would count a withdrawn one, and won't start again.
- If it has no changes of prices, replace its copies before anyone changes a price. They can't list a claim with the cause `price_change`.
- If it has no `taken_back`, replace all of its copies. They let the total received fall unasked, and take a stored token for account 1.

## What's proved and what's tested
Here, what's wanted or agreed by a date is a running total since the agreement began.

### Proved
These hold of the calculations, for all inputs. That each is given the right figures, and that its answer is saved and shown, is only tested.

#### What's due
- Shipping what's due by a date brings the total shipped to just what's wanted by then. If that much has already left, nothing is due. So parts in transit aren't requested again.
- In the same way, shipping what's binding by a date brings the total to just what's agreed by then.
- A line is late for what's binding once its date has passed, and for nothing else.

#### The frozen period
- Inside its frozen period, a schedule that replaces another binds the supplier to no more than was already agreed or received. The excess is flagged. It isn't agreed on later dates either, for as long as the carmaker wants it on top of what was.
- Nothing is flagged after the frozen period, or on a date by which no more is wanted than was agreed or received.
- Sending the same demand again, with the same total received, changes nothing that's agreed. Nor does it when that repeat is worked out again with any receipts taken back, and it leaves each received part's date as it was for later schedules. Going through the saved schedules in turn is only tested.
- Accepting part or all of an increase adds just that much to what's agreed by its date, and leaves the other flags alone. It adds nothing earlier, and at most that much later. That it takes pulled-forward parts first is only tested.
- Taking back a receipt restores what was agreed before it. That's proved for the whole of one schedule's receipt, if that schedule changed nothing else. Taking back part of one, or going back through several schedules and their acceptances, is only tested.

#### Who pays
- A schedule never lowers an authorization, and raises it just enough to cover the lines that ask for parts in its window. A receipt alone doesn't raise it.
- A canceled part costs its price if it was authorized for production, its material if only that was authorized, and otherwise nothing. No part that's shipped or still wanted is charged.
- What's owed is never negative, or more than the price of the authorized parts that were canceled.
- Nothing is owed while a first schedule stands alone.

#### The shipping list
- A date's `ship_by` is the last shipping day that's in time for it.
- If each load leaves as listed, then after every shipping day through `through`, all that was agreed to ship by that day has left. The loads so far exceed what was needed by less than a pack, and there are none if nothing was needed.
- The loads never take the total shipped beyond what's agreed on the whole schedule.
- Each load has its own shipping day from today through `through`, and arrives `transit_days` later. It's in whole packs unless it finishes what's agreed.
- `behind` is just what was agreed to ship by yesterday and hasn't left. `unaccepted` is what's due less what's binding, on the lines to ship by `through`.

#### What those proofs leave out
They take it that no more was received than shipped, and that a new schedule isn't older than the last. The database checks both.

They also take the parts that the carmaker reports as received to be agreed. So they don't rule out two of the [limits](#limits-to-know-about): a shipped increase counts as agreed once it's received, and over-shipped parts can be charged.

#### The routes
- A schedule is only loaded if its `taken_back` is how far the total received falls from the current schedule's. Finding the current one is only tested.
- Loading a schedule counts the frozen period and both windows from its `issued_on`, and takes their lengths from the agreement.
- Each route that changes an agreement or its records asks for a lock before it reads any of them. That the lock makes those writes take turns is only tested, since no proof sees what a SQL statement does.

### Checked by the database
The database checks these before each commit, whichever route or program made the change:
- An agreement's claims add up to what's owed, in finished parts, material and money at the current prices, and to nothing if no schedule stands.
- The current schedule has received no more than was dispatched by its date.
- A new schedule isn't older than any that stands, and its authorizations aren't lower.
- A new dispatch's delivery note isn't one that its agreement has, whatever the case of its letters.
- No two schedules that stand in an agreement have the same release.
- A schedule is only withdrawn if no later one stands, and that's final.
- A schedule is never deleted, and its release, date, total received and authorizations never change. Its lines have no such check.
- An agreement's terms don't change, apart from its prices, opening quantity and shipping terms.
- Its opening quantity doesn't change while a schedule stands.
- Its prices only change if its latest record of a change has those old and new prices.
- A claim, or a record of a change of prices, is never changed or deleted.

### Only tested
Everything else is only tested, including these:
- Each route keeps to its role, and accepts a valid request. ADMIN_TOKEN is account 1's only token, and only the admin can tell an account's name.
- A withdrawal leaves things as if its schedule had never been loaded.
- Shipping terms and closed days change nothing that's due, flagged, late, authorized or owed.
- A change of prices leaves alone what's due, flagged, late and authorized, and the shipping list.
- An agreement whose opening quantity was put right behaves as if it had been entered so.
- The shipping list has the right agreements, is paged as described, and refuses a wrong query.
- The totals at the top of `/due` are right, and so are the flags in a schedule's own reply.
- A load's refusals come in the order that's given above.
- The service knows what day it is, limits a delivery note's characters, and reports its readiness.

Most of the tests are in src/scenes/, by subject, and run the real server on Postgres. Besides trying worked examples, they do the following:
- They compare every line of `/due`, the authorizations, the claims and the refusals with a plain model, on generated terms, schedules, withdrawals, dispatches, corrections, acceptances and changes of prices.
- They compare `ship_by` and the shipping list with that model, on generated shipping terms and closed days too.
- They report generated receipts and take them back, which has to leave every line and flag as it was.
- They repeat generated schedules, with parts that came early, were over-shipped or are taken back, which has to change no line or flag, then or later.
- They load, accept and withdraw generated schedules, which has to leave every figure as it was, then and later.
- They start on rows that an earlier build saved.
- They try to break the database's rules, with plain statements and with generated requests.
- They race callers and inject faults.

test/full_size.py runs the largest schedules, the highest prices and a list of 600 agreements through two copies of the built server.
