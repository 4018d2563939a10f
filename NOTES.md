# Notes

## Open questions
None.

## Rules that must always hold
1. Parts in transit are never requested a second time.
2. A later schedule never lowers the cumulative quantity already authorized. Only a withdrawal does, and never below what a schedule that still stands has authorized.
3. An increase inside the frozen period is flagged, and doesn't count as late unless the supplier accepted it. A schedule that only repeats the one before it never changes what's flagged, binding or late, then or after any receipts are taken back.
4. The carmaker pays for a canceled part only if it authorized it, and never twice. An agreement's claims always add up to what's owed, and none is ever changed or removed.
5. An old or repeated schedule never replaces a newer one that still stands, and a delivery note never counts twice.
6. Only planners load or withdraw schedules, accept increases, change prices and opening quantities, and set shipping terms and closed days, and only shipping staff record dispatches.
7. Loading a schedule and then withdrawing it leaves what's due, flagged, late, authorized and owed as if it had never been loaded, then and later.
8. If each load leaves as the shipping list has it, then after every shipping day through `through`, all that was agreed to ship by that day has left, and the loads so far exceed what that took by less than one pack. They never include a part that has left, or take the total shipped beyond what's agreed on the whole schedule.
9. Shipping terms, closed days and prices never change what's due, flagged, late or authorized. Of the three, only prices change what's owed, and only the other two change the shipping list.
10. Every change of an agreement's prices is on record.
11. The total received never falls by a load unless the planner says by how much.
12. An opening quantity never changes while a schedule stands.

## Other rules
These are the rules that neither SPEC.md nor README.md gives.

### Increases and lateness
- The frozen period and both windows take in every date before the day of issue too. They only move when a schedule is loaded or withdrawn. So a schedule that's loaded after its frozen period can raise a date that has just passed, and that's late at once, with no flag.
- Increases are cumulative. Pulling parts forward into the frozen period is one, and putting them off or repeating a backlog isn't. What's cut is no longer agreed, so restoring it inside the frozen period is an increase. One that the carmaker moves to a date after the frozen period is binding.
- Parts that were pulled forward and not accepted are late after their old date, which shows as a line with a quantity of 0. A later schedule's own lines of 0 are left out.
- Shipments fill agreed demand before any increase, so shipping an increase doesn't accept it, and the parts count toward the dates that were agreed next. Once a schedule reports them as received, its own frozen period decides about what it still wants on those dates:
  - A date inside that period is flagged, and is never late unless a planner accepts it.
  - A date after that period isn't flagged. It's binding and can be late, even once a later frozen period takes it in.
  - For example, with 14 frozen days, a schedule of 2026-11-27 wants 400 on 12-07 and 400 on 12-25, one of 12-04 raises the first to 900, and 900 leave on 12-07. One of 12-11 has 900 received and wants 400 on 12-25. Nothing is flagged, and those 400 can go late. With 12-24 in place of 12-25 throughout, they're flagged and never late.
- Lateness is as of today, and no history of it is kept. Overdue parts that get a new date are only late after that date.
- A saved schedule's flags aren't worked out again, even if an earlier build got them wrong, and the next schedule is compared with them. To have them worked out again, withdraw it and load it again.

### Taking back receipts
- What's agreed is worked out as if the receipts that are taken back had never been reported. So an increase among them is flagged again, and parts that came early are binding from their old date. An acceptance since then still counts, up to what's then flagged on its date.
- The last parts to be received are the first to be taken back. Each counts as wanted on the date that it had in the last schedule that hadn't received it, and on none if it was over-shipped.

### Who pays
- An increase authorizes production and material whether or not it's accepted.
- A claim needs no proof of stock. It charges for all that was authorized, canceled and not shipped.

### Names and records
- A release or an agreement's name is compared exactly, so n1 isn't N1. It's refused if it begins or ends with any kind of space, or an invisible character.
- A saved delivery note that only looks like a new one doesn't block it, unless only their case differs. Both count until shipping corrects one to 0.
- An opening quantity keeps no history. While a schedule stands, even the quantity that the agreement already has is refused.

### Shipping
- Shipping terms and closed days keep no history. The current ones decide every `ship_by`, even one in the past, so changing them can put parts behind at once.
- The shipping list knows no time of day. If today is a shipping day, it has a load for whatever is still needed, even after today's dispatch.
- Each page of the shipping list is worked out when it's asked for.
