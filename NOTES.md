# Notes

## Open questions
None.

## Rules that must always hold
1. Parts in transit are never requested a second time.
2. A later schedule never lowers the cumulative quantity already authorized. Only a withdrawal does, and never below what a schedule that still stands has authorized.
3. An increase inside the frozen period is flagged, and doesn't count as late unless the supplier accepted it, however often the carmaker repeats it.
4. The carmaker pays for a canceled part only if it authorized it, and never twice.
5. An old or repeated schedule never replaces a newer one that still stands, and a delivery note never counts twice.
6. Only planners load or withdraw schedules, accept increases, change prices and opening quantities, and set shipping terms and closed days, and only shipping staff record dispatches.
7. Loading a schedule and then withdrawing it leaves what's due, flagged, late, authorized and owed as if it had never been loaded, then and later.
8. An agreement's claims always add up to what's owed, and none is ever changed or removed.
9. If each load leaves as the shipping list has it, then after every shipping day through `through`, all that was agreed to ship by that day has left, and the loads so far exceed what that took by less than one pack.
10. The shipping list never asks for a part that has left, and never takes the total shipped beyond what's agreed on the whole schedule.
11. Shipping terms and closed days never change what's due, flagged, late, authorized or owed.
12. Every change of an agreement's prices is on record.
13. A change of prices never changes what's due, flagged, late or authorized, or the shipping list.
14. The total received never falls by a load unless the planner says by how much.
15. A schedule that only repeats the one before it never changes what's flagged, binding or late, then or after any receipts are taken back.
16. An opening quantity never changes while a schedule stands.

## Other rules
- The frozen period and both authorization windows count the day of issue as their first day, however much later the schedule is loaded, and take in every earlier date. They only move when a schedule is loaded or withdrawn. So a schedule that's loaded after its frozen period can raise a date that has just passed, and that's late at once, with no flag.
- An agreement's first schedule has nothing to be compared with, so all of it is agreed. So is one that's loaded when none stands.
- Increases are cumulative. Pulling parts forward into the frozen period is one, and putting them off or repeating a backlog isn't. What's cut is no longer agreed, so restoring it inside the frozen period is an increase.
- Parts that were pulled forward and not accepted are late after their old date, which shows as a line with a quantity of 0. A later schedule's own lines of 0 are left out.
- An increase that the carmaker moves to a date after the frozen period is binding.
- Shipping an increase doesn't accept it, so the parts count toward the dates that were agreed next. Once a schedule reports them as received, what it still wants on those dates is new demand, and its own frozen period decides:
  - A date inside that period is flagged, and is never late unless a planner accepts it.
  - A date after that period isn't flagged. It's binding and can be late, even once a later frozen period takes it in.
  - For example, with 14 frozen days, a schedule of 2026-11-27 wants 400 on 12-07 and 400 on 12-25, one of 12-04 raises the first to 900, and 900 leave on 12-07. One of 12-11 has 900 received and wants 400 on 12-25. Nothing is flagged, and those 400 can go late. With 12-24 in place of 12-25 throughout, they're flagged and never late.
- Authorizations come from the agreement's production and material windows. Each schedule authorizes what it wants inside them.
- An increase authorizes production and material whether or not it's accepted.
- A receipt alone authorizes nothing. A line that asks for parts authorizes its cumulative total, which includes what was received, even if that was over-shipped. So an authorization can be less than the total received.
- An acceptance names the current schedule, carries over to later ones, and is only undone by withdrawing the schedule that it names. If it's for part of an increase, it takes the parts that were pulled forward first.
- Shipments fill agreed demand before any increase. Lateness is as of today, and no history of it is kept.
- A part is on time when it leaves. Overdue parts that get a new date are only late after that date.
- Schedules are ordered by `issued_on`, and of one day's, the last loaded is the newer. Neither a schedule nor a dispatch may be dated in the future.
- A schedule is refused if it has received more than was dispatched by its date, and so is a correction that would make that so of the current one. Record the missing dispatch first.
- A schedule may lower the total received, if its `taken_back` says by how much. The difference counts as in transit until shipping corrects a dispatch. What's agreed is worked out as if those receipts had never been reported, so an increase among them is flagged again, and parts that came early are binding from their old date. An acceptance since then still counts, up to what's then flagged on its date.
- The last parts to be received are the first to be taken back. Each counts as wanted on the date that it had in the last schedule that hadn't received it, and on none if it was over-shipped.
- A saved schedule's flags aren't worked out again, even if an earlier build got them wrong, and the next schedule is compared with them. To have them worked out again, withdraw it and load it again.
- Only the current schedule can be withdrawn, and that's final. The last one that still stands becomes current, with its flags and acceptances as they were. If none stands, the agreement answers as before its first. Dispatches and corrections stay.
- A withdrawal is refused if the schedule that would become current has received more than is now dispatched by its date.
- A withdrawn schedule and its acceptances stay readable. Its release may be loaded again, and its date doesn't hold back an older schedule.
- A request that repeats an `idempotency-key` gets the first reply, even a load whose schedule has since been withdrawn. So loading that release again takes a new key.
- A saved delivery note that only looks like a new one doesn't block it, unless only their case differs. Both count until shipping corrects one to 0.
- A release or an agreement's name is compared exactly, so n1 isn't N1. It's refused if it begins or ends with any kind of space, or an invisible character.
- A schedule's lines may be in any order, but each needs its own date, within five years of its issue.
- Demand is canceled when the schedule's cumulative total falls, and not when it's put off, even for years. So a schedule has to cover the whole horizon.
- A claim needs no proof of stock. It charges for all that was authorized, canceled and not shipped.
- A claim is raised by the change that causes it, and is final. If claimed parts are later wanted or shipped, they're credited. If a withdrawal or a change of prices changes what's owed, one claim or credit makes up the difference. Payments aren't tracked.
- What's owed is always at the current prices, whenever the parts were authorized or canceled, and even if they were already claimed. So is each new claim or credit. Withdrawing a schedule leaves the prices as they are.
- An agreement's terms never change, apart from its prices, opening quantity and shipping terms. Material costs no more than the part, and its window is no shorter than production's. Periods are up to 730 days, prices have two decimal places and are up to 10,000,000, and cumulative quantities are up to 999,999,999.
- An opening quantity keeps no history. While a schedule stands, even the quantity that the agreement already has is refused.
- Shipping terms and closed days keep no history. The current ones decide every `ship_by`, even one in the past, so changing them can put parts behind at once.
- A pack may be filled up with parts that are binding but only forecast. So up to a pack less one part can leave before the carmaker has authorized it for production.
- The shipping list knows no time of day. If today is a shipping day, it has a load for whatever is still needed, even after today's dispatch.
- Each page of the shipping list is worked out when it's asked for, and its `next` doesn't remember `through`. So send that with every page.
