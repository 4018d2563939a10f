# Reviews

## 2027-01-07, second review, at 5299b5a
**One bug was found.**

### Bug: repeating a schedule makes an unaccepted increase late, once a receipt is taken back
Each case has a new agreement with 14, 28 and 56 days. Today is 2027-01-07, and nothing is ever accepted.

**Over-shipped parts that are sent back.**
1. Release 1, of 2026-11-13, has received 0 and wants 100 on 11-20. 400 are dispatched on 11-18.
2. Release 2, of 11-20, has received 400 and wants 100 on 2027-01-05.
3. Releases 3, 4 and 5, of 11-27, 12-04 and 12-11, repeat release 2 unchanged.
4. Release 6, of 2027-01-01, has received 100 and wants 400 on 01-05. The dispatch is corrected to 100.

`/due` should have 300 flagged and 100 late. Release 6 raises that line from 100 to 400 inside its frozen period (rule 3), and NOTES.md says that what's agreed is worked out as if the receipts had never been reported. The program gives that answer if they never were, and also if step 3 is left out.

It has **nothing flagged and 400 late**. Each repeat makes another 100 binding, so one leaves 200 late, and two leave 300.

**Parts that came early and are sent back.**
1. Release 1, of 2026-11-27, has received 0 and wants 100 on 2027-02-01. They're dispatched on 11-30.
2. Release 2, of 12-04, has received 100 and wants 100 on 2027-01-05.
3. Release 3, of 12-11, repeats release 2 unchanged.
4. Release 4, of 2027-01-01, has received 0 and wants 200 on 01-05. The dispatch is corrected to 0.

`/due` should have 100 flagged and 100 late on 01-05, and 100 binding on 02-01, since NOTES.md says that "parts that came early are binding from their old date". Again, that's its answer without step 3, or if the receipt was never reported.

It has **nothing flagged and 200 late**, and no line for 02-01. The shipping list has 200 `behind` and 0 `unaccepted`, where both should be 100.

**How often.** Of 1,988 random histories that end by taking back receipts, adding one exact repeat of an earlier schedule changed what's binding in 49. In 47 it bound the supplier to more, and in 2 to less by some date.

### What else was tried
All of it was on the built server, with Postgres, and none of it showed a bug.
- Taking back one part in each of those histories, which never moved what's binding by more than one.
- Upgrades from 866c7a8 and 0ab5be4, each with 150 random histories that the old build saved. They read the same and could be carried on. So could a dump that was restored, and the two database rules that I tried on it still held.
- 12 callers that retried through two copies, while one copy's database connections were cut 25 times, refused and stalled, and the other copy was frozen. Each of 5,378 writes was saved once, the claims added up, and `/healthz` followed the database.
- 2,000 agreements with a million dispatches (0.9 s for the shipping list), and ten years of one agreement's weekly schedules and daily dispatches (1.3 s to take back every receipt).
- NUL and half a surrogate pair in text, odd JSON numbers, the years 0, 1 and 9999, another agreement's ids, a retry of the largest schedule, and README.md's example.

### For the owner to decide
These follow the rules as written, but could hurt a user. Each was seen. They go on from the first review's seven, below.

8. **A mistyped `opening_quantity` can't be put right.** With 50,000 typed for 5,000, 45,000 stay in transit, so nothing is due until that many more are wanted. It can't be changed, there's no dispatch to correct, and entering the agreement again under its own names gets 409 `agreement_exists`.
9. **A carmaker that restarts its count, as in a new year, silently stops all shipping.** 10,000 were received, and 800 more are wanted. The next schedule wants the same 800 and has received 0. It gets 201, nothing is due, and 6,600.00 is owed although nothing was canceled.
10. **Parts stay in transit for ever, with no warning.** 100 left on 2026-11-13 for 11-18, and a schedule of 2027-01-04 still hasn't received them. Nothing is due or late until shipping corrects the dispatch.
11. **Changing ADMIN_TOKEN doesn't shut out whoever had it.** They can get a token from `POST /accounts/1/token`, which is still the admin's after the change. No account can be removed, so each one's token has to be replaced too.
12. **A misspelled `through` is ignored.** `/shipping-list?thru=2027-01-20` gets 200, and the reply doesn't say how far it reaches. An unknown name in a body gets 400.

## 2027-01-07, at 8606f57
**No bug was found.**

### What was tried
All of it was on the built server, with Postgres.
- 500 random histories of 40 loads, dispatches, corrections, acceptances, withdrawals and changes of prices. A separate model agreed on what's due, authorized and owed, the refusals, `ship_by` and the paged shipping list. No claim ever changed, and no change of prices changed `/due`.
- 400 histories with receipts, some taken back, against twins that reported none. In 36, what's binding differed. The four that I read followed from NOTES.md's rule on acceptances after a receipt is taken back.
- Odd prices, reasons, dates, ids and paging; strangers and the wrong roles; and reused idempotency keys.
- 16 callers on one agreement through two copies, one of which was killed three times. Each of 1,510 changes of prices was on record once, each began where the last ended, and the claims added up.
- Plain SQL against the database's rules, README.md's example across an upgrade from the build before this ticket, and a time zone in which it's still yesterday.
- 999,999,999 parts at 10,000,000.00, and schedules of 3,655 lines (0.2 s). Taking back every receipt of 1,500 schedules took 2 s.

### For the owner to decide
These all follow the rules as written, but could hurt a user. Each was seen, with 14, 28 and 56 days, at 12.50 and 4.00.

1. **New prices reprice old claims,** which is the open question in NOTES.md. A cut of 300 finished parts in March 2026 was claimed at 3750.00. Setting 13.00 and 5.00 in January raised another 150.00 for it. A mistyped price of 0 credits all that's owed, and putting it right claims it again, both for good.
2. **The carmaker can be charged for parts that it never ordered.** It wants 100, and 1,000 are dispatched. A schedule reports 1,000 received and wants 10 more, which authorizes 1,010. The next reports 100 received and wants the same 10, and shipping corrects the dispatch to 100. The carmaker owes 11,250.00 for 900 parts.
3. **A mistyped schedule can be hard to withdraw.**
   - If 100,000 was typed for 100, and the right schedule was loaded on top, 1,248,750.00 is owed until both are withdrawn and the right one is loaded again.
   - If the mistyped one also lowered the total received from 100 to 50, and shipping corrected the dispatch to match, its withdrawal gets 409 `received_exceeds_shipped`. It only works if shipping first puts back a quantity that it knows is wrong.
4. **An increase that was never accepted can be late.**
   - A schedule of 2026-12-18 that raises 01-05 from 100 to 900 is loaded on 01-07. Its own frozen period ended before that date, so all 900 are late at once, with no flag.
   - 100 are agreed for 12-18 and 300 for 01-05. The carmaker raises the first to 600, which is flagged, and the next day drops the 300. That counts as pulling them forward, so 300 are late on 01-05, a date for which it wants nothing.
   - In NOTES.md's example of a shipped increase, 400 go late although 900 have left and 800 were first agreed.
5. **Of two schedules of one day, the last loaded wins.** Loading release 7 after release 8 makes it current, and raised a claim of 5350.00 with no warning.
6. **A carmaker can avoid a claim by putting demand off.** Moving all of 800 authorized parts to a date almost five years away raises none.
7. **A claim doesn't show its prices, and the times don't always tell.** When writes overlap, `changed_at` can be earlier than that of the change before, by up to 0.4 s with 16 callers. The list's order is right.
