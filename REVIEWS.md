# Reviews

## 2027-01-07, at 8606f57
**No bug was found.**

### What was tried
All of it was on the built server, with Postgres.
- 500 random histories of 40 loads, dispatches, corrections, acceptances, withdrawals and changes of prices. A separate model agreed on what's due, authorized and owed, the refusals, `ship_by` and the paged shipping list. No claim ever changed, and no change of prices changed `/due`.
- 400 histories with receipts, some taken back, against twins that reported none. In 36, what's binding differed. The four that I read followed from NOTES.md's rule on acceptances after a receipt is taken back.
- Odd prices, reasons, dates, ids and paging; strangers and the wrong roles; and reused idempotency keys.
- 16 callers on one agreement through two copies, one of which was killed three times. Each of 1,510 changes of prices was on record once, each began where the last ended, and the claims added up.
- Plain SQL against the database's rules, README.md's example across an upgrade from the build before this ticket, and a time zone in which it's still yesterday.
- 999,999,999 parts at 10,000,000.00, and schedules of 3,655 lines (0.2 s). Taking back every receipt of 1,500 schedules took 2 s.

### For the owner to decide
These all follow the rules as written, but could hurt a user. Each was seen, with 14, 28 and 56 days, at 12.50 and 4.00.

1. **New prices reprice old claims,** which is the open question in NOTES.md. A cut of 300 finished parts in March 2026 was claimed at 3750.00. Setting 13.00 and 5.00 in January raised another 150.00 for it. A mistyped price of 0 credits all that's owed, and putting it right claims it again, both for good.
2. **The carmaker can be charged for parts that it never ordered.** It wants 100, and 1,000 are dispatched. A schedule reports 1,000 received and wants 10 more, which authorizes 1,010. The next reports 100 received and wants the same 10, and shipping corrects the dispatch to 100. The carmaker owes 11,250.00 for 900 parts.
3. **A mistyped schedule can be hard to withdraw.**
   - If 100,000 was typed for 100, and the right schedule was loaded on top, 1,248,750.00 is owed until both are withdrawn and the right one is loaded again.
   - If the mistyped one also lowered the total received from 100 to 50, and shipping corrected the dispatch to match, its withdrawal gets 409 `received_exceeds_shipped`. It only works if shipping first puts back a quantity that it knows is wrong.
4. **An increase that was never accepted can be late.**
   - A schedule of 2026-12-18 that raises 01-05 from 100 to 900 is loaded on 01-07. Its own frozen period ended before that date, so all 900 are late at once, with no flag.
   - 100 are agreed for 12-18 and 300 for 01-05. The carmaker raises the first to 600, which is flagged, and the next day drops the 300. That counts as pulling them forward, so 300 are late on 01-05, a date for which it wants nothing.
   - In NOTES.md's example of a shipped increase, 400 go late although 900 have left and 800 were first agreed.
5. **Of two schedules of one day, the last loaded wins.** Loading release 7 after release 8 makes it current, and raised a claim of 5350.00 with no warning.
6. **A carmaker can avoid a claim by putting demand off.** Moving all of 800 authorized parts to a date almost five years away raises none.
7. **A claim doesn't show its prices, and the times don't always tell.** When writes overlap, `changed_at` can be earlier than that of the change before, by up to 0.4 s with 16 callers. The list's order is right.
