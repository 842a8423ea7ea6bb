# Reviews

## 2027-01-09, of commit 7886516
**No bug found.**

### What was tried
All of it was on the built program, with Postgres.
- **Random histories.** Eight callers entered 14,366 documents on 534 jobs, with payments, transfers,
  voids and corrections, through two copies. Meanwhile 20 periods were closed, and a copy was killed
  ten times. Every job matched a separately written model on every day, receipt and line. No retry was
  lost or doubled, no closed report changed, and each customer's list of money agreed with their jobs.
- **Odd input.** Amounts, dates, names, ids and cursors at and past their limits, unknown and repeated
  fields, strangers, and a key that's used again by another account or for another request.
- **Interruptions.** Reading a job while it changes. A retry, a close and corrections during a payment
  to 25 large jobs, and losing the database's connections during its void.
- **Size.** Six shapes of job at or near the limit, 300 credits of 100 lines, and 300 receipts entered
  newest first on 100 lines. The slowest of these requests took under 6 s.
- **Older books,** written by the build from before effective days, then corrected and paid.

### For the owner to decide
README.md or NOTES.md names each of these, so none is counted as a bug. Each was seen, and could hurt
someone. The worst are first.
1. **A misspelled customer can't be corrected once they've made a payment.** Invoice 120.00 to "ann",
   enter her payment, and correct the job to "Ann". That's a 409 `shared_money`, even though the whole
   payment is on that job. The ticket lists no such refusal. This is the open question in NOTES.md.
2. **A bounced check can leave nothing due.** Write off an invoice of 120.00, receive the 120.00 after
   all, and void that receipt. The job is `written_off` with 0.00 due, so a list of what's due misses
   it. A refund does the same. The tax is right.
3. **A full job refuses money that really came in.** With 100 lines, 30 receipts and credits on 32 days,
   the next receipt is a 409 `job_full`, while 11,661.60 is still due.
4. **An owner can act as the accountant.** The owner took the accountant's token and closed a period,
   which can't be undone. Its `closed_by` names the accountant.
5. **A credit's date isn't checked against its invoice's.** With an invoice and its payment on 1 March
   2026, a full credit that's mistyped as July 2025 is accepted. The first quarter's 20.00 of tax goes
   to 0.00 without warning. A refund that's dated before its receipt is refused.
6. **A deposit outlives its voided quote.** Ask for 600.00 on a quote, void the quote, and quote 120.00
   with no deposit. All 120.00 is due at once.
7. **Voiding credits can leave a line away from its rate.** Enter 200 credits of 0.05 on 99.00 at 8.875%,
   and void the 89 that took a cent of tax. The 93.45 that's left is taxed 8.79, where its rate gives 8.29.
8. **One large payment can hold up everyone.** It took 15 s, with a close and 14 corrections waiting
   behind it. Another customer's receipt waited 13 s, and a read of their job waited 10 s.

## 2027-01-09, a second review, of commit 1dce353
**No bug found.** This one looked where the first didn't, and the code is the same.

### What was tried
All of it was on the built program, with Postgres.
- **Refusals.** 30,903 random requests, with amounts of a few cents, free lines, rates from 0 to 100%
  and many tied dates. A model written for this review predicted which would be accepted, and 17,355
  weren't. It also matched each payment's parts, and each job's status and what was due after every one.
- **Large books.** 24,000 jobs over seven years, half of them one customer's, with 433,000 entries.
  Each of 84 closed reports agreed with its pages of entries, and their sum agreed with the jobs. That
  customer's 22,503 movements of money added up. A page took under 0.1 s, and their payment took 1 s.
- **Long histories.** A job with about 300 documents of nearly every kind and the longest notes, and one
  with 100 lines and 290 receipts that was invoiced 40 times. The slowest request that was timed took 9 s.
  Twelve jobs at or near the limit on size were changed at once, and all were accepted within 10 s.
- **Older jobs that are over the limit.** At 100 lines, 300 receipts and 300 days with a refund, the
  first void took 57 s, and the next took 5 s.
- **Extremes.** An invoice of 100 lines at about the highest price and rate, paid by 205 of the largest
  receipts, collected its tax to the cent. Periods of one day, a leap day, and the years 1 and 9999.
- **Running it.** A dump and a restore, a changed `ADMIN_TOKEN`, several businesses in one database, and
  a database with another time zone, date style and isolation level. A job that stayed locked past the
  time limit, and a caller who hung up during a payment: each retry was entered once. README.md's example.

### For the owner to decide
These are in addition to the eight above. Each follows from rules in README.md or NOTES.md, so none is
counted as a bug. Each was seen, and the worst are first.

9. **A check that bounces after part of it was refunded can't be recorded truly.** Invoice 120.00, receive
   200.00, and refund the extra 80.00. Voiding the receipt is a 409 `in_use` until the refund is voided,
   though that money really left the bank. The customer then shows 120.00 due and an empty list of
   money, when they owe 200.00.
10. **A payment without parts passes over a written-off invoice, and its tax isn't reported.** Write off
    an invoice of 100.00 at 20%, and invoice the same customer 50.00 at 0%. They pay all 170.00. The
    120.00 is held on the second job, and the quarter reports 0.00 of tax where they meant to pay 20.00.
    Only `held` shows it.
11. **Voiding a corrected invoice bills the mistake again.** Invoice 1,000.00 at 20%, replace that with
    100.00, and void the new one because the job is canceled. Now 1,200.00 is due. The customer's 105.00
    for a later invoice at 5%, entered without parts, goes to the canceled job and reports 17.50 of tax
    in place of 5.00.
12. **Ending an owner's token may not lock them out.** A second owner added another owner's account, and
    took its token. That still worked after their own was ended. `GET /accounts` doesn't show who added
    an account, or whether it has a token.
13. **Names that look the same can be different customers.** "Ann " with a space isn't "Ann", and the two
    ways to encode "José" are two customers. A name of just a space is accepted. By item 1, a payment
    then blocks the correction.

## What the owner decided, 2027-01-09
Items 5, 10, 11, 12 and 13 are fixed, and item 4 is now true only of the first owner. Item 1 stays, so
NOTES.md no longer has its question. The other items stay as they are.
