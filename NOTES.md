# Notes

## Open questions
SPEC.md is a brief, so these are decisions that the owner may want to change.

- **Where do authorizations come from?** Here the agreement has a production window and a material window, in days, and each schedule authorizes what it wants inside them. A carmaker that sends its own figures has no field for them.
- **Does a claim need proof of stock?** Here it doesn't. It charges for all that was authorized, canceled and not shipped, whether or not it was made or bought.
- **Does shipping an increase accept it?** Here it doesn't, since the service can't tell such a shipment from an early one. So the parts count toward the dates that were agreed next. Once a schedule reports them as received, what it still wants on those dates is new demand, and its own frozen period decides:
  - A date inside that period is flagged, and is never late unless a planner accepts it.
  - A date after that period isn't flagged. It's binding and can be late, even once a later frozen period takes it in.
  - For example, with 14 frozen days, a schedule of 2026-11-27 wants 400 on 12-07 and 400 on 12-25, one of 12-04 raises the first to 900, and 900 leave on 12-07. One of 12-11 has 900 received and wants 400 on 12-25. Nothing is flagged, and those 400 can go late. With 12-24 in place of 12-25 throughout, they're flagged and never late.
- **Is a part on time when it leaves or when it arrives?** Here it's when it leaves. Transit times aren't kept.
- **Can a mistyped schedule be taken back?** Here it can't. A later one replaces its demand, but what it authorized stays. So 100,000 typed for 100, and put right at once, raises a claim for 99,900 parts. The alternative is to let a planner void the current schedule.
- **Should the frozen period count from the day that a schedule is loaded?** Here it counts from the issue. So with 14 frozen days, a schedule that's loaded 20 days after its issue can raise a date that has just passed, and that's late at once, with no flag.
- **Is demand that's put off for years canceled?** Here it isn't, so a carmaker that keeps moving authorized parts to a distant date never gets a claim. The alternative is a date by which it has to take them.
- **Are overdue parts still late once a schedule gives them a new date?** Here they aren't until that date has passed. So a schedule that lists the backlog under today's date takes `late` to 0 for the day.
- **Which of two schedules of one day is the newer?** Here it's the one that's loaded last, since releases are only names. If they're numbered, their order could decide.
- **Are delivery notes that only look alike the same?** Here they aren't, and both count, if they differ in case, in how an accent is encoded, or by an unseen character in the middle. The alternative is to allow only certain characters.

## Rules that must always hold
1. Parts in transit are never requested a second time.
2. A later schedule never lowers the cumulative quantity already authorized.
3. An increase inside the frozen period is flagged, and doesn't count as late unless the supplier accepted it, however often the carmaker repeats it.
4. The carmaker pays for a canceled part only if it authorized it, and never twice.
5. An old or repeated schedule never replaces a newer one, and a delivery note never counts twice.
6. Only planners load schedules and accept increases, and only shipping staff record dispatches.

## Other rules
- The frozen period and both authorization windows count the day of issue as their first day, however much later the schedule is loaded, and take in every earlier date. They only move when a schedule is loaded.
- An agreement's first schedule has nothing to be compared with, so all of it is agreed.
- Increases are cumulative. Pulling parts forward into the frozen period is one, and putting them off or repeating a backlog isn't. What's cut is no longer agreed, so restoring it inside the frozen period is an increase.
- Parts that were pulled forward and not accepted are late after their old date, which shows as a line with a quantity of 0. A later schedule's own lines of 0 are left out.
- An increase that the carmaker moves to a date after the frozen period is binding.
- An increase authorizes production and material whether or not it's accepted.
- A receipt alone authorizes nothing. A line that asks for parts authorizes its cumulative total, which includes what was received. So an authorization can be less than the total received.
- An acceptance names the current schedule, carries over to later ones, and can't be undone. If it's for part of an increase, it takes the parts that were pulled forward first.
- Shipments fill agreed demand before any increase. Lateness is as of today, and no history of it is kept.
- Schedules are ordered by `issued_on`, and those of one day by when they're loaded. Neither a schedule nor a dispatch may be dated in the future.
- A schedule is refused if it has received more than was dispatched by its date, and so is a correction that would make that so of the current one. Record the missing dispatch first.
- A schedule may lower the total received. The difference counts as in transit until shipping corrects a dispatch. What's agreed is worked out as if those receipts had never been reported, so an increase among them is flagged again, and parts that came early are binding from their old date. An acceptance since then still counts, up to what's then flagged on its date.
- A delivery note, a release or an agreement's name is compared exactly, so n1 isn't N1. It's refused if it begins or ends with any kind of space, or an invisible character.
- A schedule's lines may be in any order, but each needs its own date, within five years of its issue.
- Demand is canceled when the schedule's cumulative total falls, and not when it's put off. So a schedule has to cover the whole horizon.
- A claim is raised by the change that causes it, and is final. If claimed parts are later wanted or shipped, they're credited. Payments aren't tracked.
- An agreement's terms never change. Material costs no more than the part, and its window is no shorter than production's. Periods are up to 730 days, prices have two decimal places and are up to 10,000,000, and cumulative quantities are up to 999,999,999.
