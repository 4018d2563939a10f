# Rolling Parts Schedules

A brake supplier's HTTP service, on Postgres. Planners load a carmaker's weekly delivery schedules, and shipping staff record dispatches. The service nets the two to find what's really due, flags increases inside the frozen period, and builds a compensation claim when authorized demand is cut. It also lists what must leave, on which day and in how many packs. SPEC.md has the brief, and NOTES.md has the rules.

## Running it
`stet release` builds the server into out/. It needs Postgres 14 or later, and creates its own tables. Several copies may share a database.

    export DATABASE_URL=postgres://localhost/parts ADMIN_TOKEN=$(openssl rand -hex 16)
    out/main &

It listens on 127.0.0.1:8080, unless you set HOST or PORT. HOSTS lists the names that it answers to. TIME_ZONE, such as Europe/Berlin, decides when a day begins, and is UTC by default.

To upgrade from a build that has no withdrawals, stop its copies first. On the new tables they can't load a schedule, would count a withdrawn one, and won't start again. A build that has no changes of prices can't list a claim with the cause `price_change`, so replace its copies before anyone changes a price. A build that has no `taken_back` lets the total received fall unasked, and takes a stored token for account 1, so replace all of its copies too.

## Shutting someone out
Accounts can't be removed. To shut out a planner or someone in shipping, call `POST /accounts/:id/token` for their account, and don't give them the new token.

Someone who had ADMIN_TOKEN, or another admin's token, could also add accounts and take a token for any other. So:
1. Keep them from reaching the service until you're done, or they can undo these steps with an admin's token that's still good.
2. If they had ADMIN_TOKEN, change it, and restart every copy. That's account 1's only token. One that an earlier build made for that account gets 401.
3. Go through every page of `GET /accounts`, and replace the token of each account but 1, starting with the admins. That includes any accounts that they added.
4. Hand the new tokens to the people who should have them, and throw the rest away.

## An example
    call() { token=$1 route=$2; shift 2; curl -s -w '\n' -H "Authorization: Bearer $token" "127.0.0.1:8080$route" "$@"; }
    call $ADMIN_TOKEN /accounts --json '{"name": "Pia", "role": "planner"}'
    call $ADMIN_TOKEN /accounts --json '{"name": "Sam", "role": "shipping"}'
    PIA=$(call $ADMIN_TOKEN /accounts/2/token -X POST | cut -d'"' -f4)
    SAM=$(call $ADMIN_TOKEN /accounts/3/token -X POST | cut -d'"' -f4)

    call $PIA /agreements --json '{"carmaker": "Aurora", "reference": "SA-1", "part": "DISC-300",
      "frozen_days": 14, "production_days": 28, "material_days": 56,
      "currency": "EUR", "part_price": 12.50, "material_cost": 4.00}'
    call $PIA /agreements/1/schedules --json '{"release": "1", "issued_on": "2026-12-28", "received": 0, "lines": [
      {"due_on": "2027-01-08", "quantity": 100}, {"due_on": "2027-01-22", "quantity": 300},
      {"due_on": "2027-02-12", "quantity": 400}]}'
    call $SAM /agreements/1/dispatches --json '{"delivery_note": "N1", "shipped_on": "2027-01-04", "quantity": 80}'

    # The next schedule asks for 50 more inside the frozen period, and cancels the rest.
    call $PIA /agreements/1/schedules --json '{"release": "2", "issued_on": "2027-01-04", "received": 0, "lines": [
      {"due_on": "2027-01-08", "quantity": 150}]}'
    call $SAM /agreements/1/due        # 80 in transit, 70 due, and an increase of 50
    call $PIA /agreements/1/acceptances --json '{"schedule_id": 2, "due_on": "2027-01-08", "quantity": 50}'
    call $PIA /agreements/1/claims     # 250 finished parts and material for 400, which is 4725.00

    # That schedule was mistyped. Withdrawing it credits the claim, and release 1 is current again.
    call $PIA /agreements/1/schedules/2/withdrawal --json '{"reason": "two lines were left out"}'

    # From now on, a cut is claimed at these prices.
    call $PIA /agreements/1/prices -X PUT --json '{"part_price": 12.10, "material_cost": 4.25, "reason": "2027 prices"}'

    # The journey takes 3 days, in packs of 48, and nothing is picked up on 2027-01-14.
    call $PIA /agreements/1/shipping-terms -X PUT --json '{"transit_days": 3, "pack_size": 48, "pickup_days": ["mon", "thu"]}'
    call $PIA /closed-days -X PUT --json '{"dates": ["2027-01-14"]}'
    call $SAM /shipping-list           # what must leave today

## Routes
Anyone who's signed in may read an agreement's records. A list has `items`, and a `next` to pass as `?after=`. A refusal has an `error`, and a conflict has a `code` too. To retry a write safely, send an `idempotency-key` header.

| Route | Who writes | What it's for |
|-|-|-|
| `POST, GET /accounts` | admin, who alone reads too | People, each with the role `planner`, `shipping` or `admin` |
| `POST /accounts/:id/token` | admin | A new token, which ends the last one. Account 1's only token is ADMIN_TOKEN, so it gets 409 `token_is_a_setting` |
| `POST, GET /agreements`, `GET /agreements/:id` | planner | The terms for one part. `opening_quantity` is what was shipped before the service kept count |
| `PUT /agreements/:id/opening-quantity` | planner | Putting right a mistyped `opening_quantity`. It answers with the agreement |
| `PUT /agreements/:id/prices` | planner | A new `part_price` and `material_cost`, with a `reason`. It needs all three, and answers with the agreement |
| `GET /agreements/:id/price-changes` | | Each change's old and new prices, with who made it, when and why, newest first |
| `POST, GET /agreements/:id/schedules`, `GET …/:schedule_id` | planner | Schedules, each with the highest quantities authorized so far |
| `POST /agreements/:id/schedules/:schedule_id/withdrawal` | planner | Withdrawing the current schedule, with a `reason` |
| `POST, GET /agreements/:id/dispatches` | shipping | Dispatches |
| `PUT /agreements/:id/dispatches/:dispatch_id` | shipping | A correction, with `shipped_on`, `quantity` and `reason`. A quantity of 0 cancels the dispatch |
| `GET /agreements/:id/corrections` | | What each correction replaced |
| `GET /agreements/:id/due` | | What's in transit, due and late, in all and by date |
| `POST, GET /agreements/:id/acceptances` | planner | Accepting all or part of a flagged increase |
| `GET /agreements/:id/compensation` | | What's canceled as things stand, and what the carmaker owes for it |
| `GET /agreements/:id/claims` | | The claims and credits that add up to that |
| `PUT, GET /agreements/:id/shipping-terms` | planner | `transit_days` (0 to 90), `pack_size` (1 to 1,000,000) and `pickup_days` (one or more of `mon` to `sun`). Until they're set, they're 0, 1 and all seven |
| `PUT, GET /closed-days` | planner | `dates`, which are up to 500 days on which nothing is picked up, for any agreement |
| `GET /shipping-list?through=DATE` | | What must leave from today through that date, which is today by default and at most 60 days ahead. An empty `through` gets 400, and so does any name in the query but `through`, `after` and `limit` |
| `GET /healthz` | | A readiness check, which needs no token. It's 200 if the database answers within 2 seconds, and otherwise 503 |

A load may give `taken_back`, which is 0 if it's left out. It has to be how much less the schedule has received than the current one, or 0 if it hasn't received less or none stands. Otherwise, unless it's refused for another reason, it gets 409 `taken_back_mismatch`, with the totals received. Only give it for receipts that the carmaker has really taken back, as after a return.

**If a carmaker restarts its count,** as in a new year, add the old count to the total received of each schedule from then on. So after a restart at 10,000, a schedule that says 250 is loaded with 10,250. A restart is only noticed when the total falls. If the new count has already reached the old one, the schedule loads with no warning.

Once a schedule is withdrawn, everything is worked out as if it and its acceptances had never been there, and its release may be loaded again. It's still shown, with `withdrawn`, which has `reason`, `by` and `at`. If what's owed changes, a claim or a credit with the cause `withdrawal` makes up the difference. Any schedule but the current one gets 409 `schedule_outdated`, so withdraw the later ones first. If the schedule that would become current has received more than is now dispatched by its date, the answer is 409 `received_exceeds_shipped`.

A new opening quantity gets 409 `schedule_stands` while any schedule stands, so withdraw them all first, and load them again afterward. Their acceptances have to be made again too. It gets 409 `total_too_large` if the total shipped would pass 999,999,999. Dispatches, withdrawn schedules and claims stay as they are.

A new delivery note has 1 to 100 characters, and only the ASCII ones from `!` to `~`, so no spaces or accents. Any other gets 400. It's shown as it was typed, but two notes of an agreement that differ only in the case of their letters are the same, so the second gets 409 `note_exists`. Dispatches that were saved before these rules all still count, and can be read and corrected.

In a line of `/due`, `quantity` is what the carmaker asks for, and is `in_transit` plus `due`. `increase` is the part that's flagged. `binding` is what the supplier has agreed to for that date and hasn't shipped, and it's `late` once the date has passed. `ship_by` is the last shipping day that's at least `transit_days` before that date, and may be in the past. An agreement's shipping days are its pickup days that aren't closed. A PUT of either needs every field, repeats no day, and replaces what was there.

An item of the shipping list is one agreement's current schedule, with `agreement_id`, `carmaker`, `reference`, `part` and `release`. Items are in order of `agreement_id`, only the last page may be short, and an agreement is left out if it has none of these:
- `behind` is what's binding on lines whose `ship_by` has passed. It may need express freight, and is part of the first load.
- `unaccepted` is what's due less what's binding, over the lines to ship by `through`. It waits for a planner.
- `loads` each have `ship_on`, `arrives_on`, `quantity` and `packs`. A shipping day's load is what's binding on the lines to ship by then, less the earlier loads, rounded up to whole packs. Together they never exceed what's binding on the whole schedule, so the last pack may be part-filled.

Of `canceled` parts, the carmaker pays `part_price` for the `finished` ones, which it authorized for production, and `material_cost` for the `material_only` ones. The supplier bears the `unauthorized` ones, which were only forecast.

New prices apply at once, to all that's canceled, whenever it was authorized or claimed. Earlier claims stay as they are. So if what's owed changes, a claim or a credit with the cause `price_change` makes up the difference, and has an amount but no parts. Sending the prices that an agreement already has records nothing.

## What's proved and what's tested
Here, what's *wanted* or *agreed* by a date is a running total since the agreement began. Agreed parts are those that the supplier is bound to, and they're *binding* until they leave.

### Proved
These hold of the calculations, for all inputs. That each is given the right figures, and that its answer is saved and shown, is only tested.

What's due:
- Shipping what's due by a date brings the total shipped to just what's wanted by then. If that much has already left, nothing is due. So parts in transit aren't requested again.
- In the same way, shipping what's binding by a date brings the total to just what's agreed by then.
- A line is late for what's binding once its date has passed, and for nothing else.

The frozen period:
- Inside its frozen period, a schedule that replaces another binds the supplier to no more than was already agreed or received. The excess is flagged. It isn't agreed on later dates either, for as long as the carmaker wants it on top of what was.
- Nothing is flagged after the frozen period, or on a date by which no more is wanted than was agreed or received.
- Sending the same demand again, with the same total received, changes nothing that's agreed. Nor does it when that repeat is worked out again with any receipts taken back, and it leaves each received part's date as it was for later schedules. Going through the saved schedules in turn is only tested.
- Accepting part or all of an increase adds just that much to what's agreed by its date, and leaves the other flags alone. It adds nothing earlier, and at most that much later. That it takes pulled-forward parts first is only tested.
- Taking back a receipt restores what was agreed before it. That's proved for the whole of one schedule's receipt, if that schedule changed nothing else. Taking back part of one, or going back through several schedules and their acceptances, is only tested.

Who pays:
- A schedule never lowers an authorization, and raises it just enough to cover the lines that ask for parts in its window. A receipt alone doesn't raise it.
- A canceled part costs its price if it was authorized for production, its material if only that was authorized, and otherwise nothing. No part that's shipped or still wanted is charged.
- What's owed is never negative, or more than the price of the authorized parts that were canceled.
- Nothing is owed while a first schedule stands alone.

The shipping list:
- A date's `ship_by` is the last shipping day that's in time for it.
- If each load leaves as listed, then after every shipping day through `through`, all that was agreed to ship by that day has left. The loads so far exceed what was needed by less than a pack, and there are none if nothing was needed.
- The loads never take the total shipped beyond what's agreed on the whole schedule.
- Each load has its own shipping day from today through `through`, and arrives `transit_days` later. It's in whole packs unless it finishes what's agreed.
- `behind` is just what was agreed to ship by yesterday and hasn't left. `unaccepted` is what's due less what's binding, on the lines to ship by `through`.

These proofs take it that no more was received than shipped, and that a new schedule isn't older than the last. The database checks both.

They leave two gaps, both about parts that the carmaker reports as received. NOTES.md has the rules for each.
- Those parts count as agreed, even if they were an increase that was shipped and never accepted.
- A line that asks for more on top of them authorizes them too, even if they were never ordered. If they're then sent back, the carmaker can be charged for them.

Three things are proved of the routes:
- A schedule is only loaded if its `taken_back` is how far the total received falls from the current schedule's. Finding the current one is only tested.
- Loading a schedule counts the frozen period and both windows from its `issued_on`, and takes their lengths from the agreement.
- Each route that changes an agreement or its records asks for a lock before it reads any of them. That the lock makes those writes take turns is only tested, since no proof sees what a SQL statement does.

### Checked by the database
It checks these before each commit, whichever route or program made the change:
- An agreement's claims add up to what's owed, in finished parts, material and money at the current prices, and to nothing if no schedule stands.
- The current schedule has received no more than was dispatched by its date.
- A new schedule isn't older than any that stands, and its authorizations aren't lower.
- A new dispatch's delivery note isn't one that its agreement has, whatever the case of its letters.
- No two schedules that stand in an agreement have the same release.
- A schedule is only withdrawn if no later one stands, and that's final.
- A schedule is never deleted, and its release, date, total received and authorizations never change. Its lines have no such check.
- An agreement's terms don't change, apart from its prices, opening quantity and shipping terms.
- Its opening quantity doesn't change while a schedule stands.
- Its prices only change if its latest record of a change has those old and new prices.
- A claim, or a record of a change of prices, is never changed or deleted.

### Only tested
Everything else is only tested, including:
- the roles, that ADMIN_TOKEN is account 1's only token, that only the admin can tell an account's name, and that a valid request is accepted
- that a withdrawal leaves things as if its schedule had never been loaded
- that shipping terms and closed days change nothing that's due, flagged, late, authorized or owed
- that a change of prices leaves alone what's due, flagged, late and authorized, and the shipping list
- that an agreement whose opening quantity was put right behaves as if it had been entered so
- which agreements the shipping list has, how it's paged, and which queries it refuses
- the totals at the top of `/due`, and the flags in a schedule's own reply
- what day it is, a delivery note's characters, and `/healthz`.

The tests:
- compare every line of `/due`, the authorizations, the claims and the refusals with a plain model, on generated terms, schedules, withdrawals, dispatches, corrections, acceptances and changes of prices
- compare `ship_by` and the shipping list with that model, on generated shipping terms and closed days too
- report generated receipts and take them back, which has to leave every line and flag as it was
- repeat generated schedules, with parts that came early, were over-shipped or are taken back, which has to change no line or flag, then or later
- load, accept and withdraw generated schedules, which has to leave every figure as it was, then and later
- start on rows that an earlier build saved
- try to break the database's rules, with plain statements and with generated requests
- race callers, inject faults, and run the largest schedules, the highest prices and a list of 600 agreements through two copies of the built server.
