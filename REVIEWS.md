# Reviews

## 2027-01-09, of commit 7886516
**No bug found.**

### What was tried
All of it was on the built program, with Postgres.
- **Random histories.** Eight callers entered 14,366 documents on 534 jobs, with payments, transfers,
  voids and corrections, through two copies. Meanwhile 20 periods were closed, and a copy was killed
  ten times. Every job matched a separately written model on every day, receipt and line. No retry was
  lost or doubled, no closed report changed, and each customer's list of money agreed with their jobs.
- **Odd input.** Amounts, dates, names, ids and cursors at and past their limits, unknown and repeated
  fields, strangers, and a key that's used again by another account or for another request.
- **Interruptions.** Reading a job while it changes. A retry, a close and corrections during a payment
  to 25 large jobs, and losing the database's connections during its void.
- **Size.** Six shapes of job at or near the limit, 300 credits of 100 lines, and 300 receipts entered
  newest first on 100 lines. The slowest of these requests took under 6 s.
- **Older books,** written by the build from before effective days, then corrected and paid.

### For the owner to decide
README.md or NOTES.md names each of these, so none is counted as a bug. Each was seen, and could hurt
someone. The worst are first.
1. **A misspelled customer can't be corrected once they've made a payment.** Invoice 120.00 to "ann",
   enter her payment, and correct the job to "Ann". That's a 409 `shared_money`, even though the whole
   payment is on that job. The ticket lists no such refusal. This is the open question in NOTES.md.
2. **A bounced check can leave nothing due.** Write off an invoice of 120.00, receive the 120.00 after
   all, and void that receipt. The job is `written_off` with 0.00 due, so a list of what's due misses
   it. A refund does the same. The tax is right.
3. **A full job refuses money that really came in.** With 100 lines, 30 receipts and credits on 32 days,
   the next receipt is a 409 `job_full`, while 11,661.60 is still due.
4. **An owner can act as the accountant.** The owner took the accountant's token and closed a period,
   which can't be undone. Its `closed_by` names the accountant.
5. **A credit's date isn't checked against its invoice's.** With an invoice and its payment on 1 March
   2026, a full credit that's mistyped as July 2025 is accepted. The first quarter's 20.00 of tax goes
   to 0.00 without warning. A refund that's dated before its receipt is refused.
6. **A deposit outlives its voided quote.** Ask for 600.00 on a quote, void the quote, and quote 120.00
   with no deposit. All 120.00 is due at once.
7. **Voiding credits can leave a line away from its rate.** Enter 200 credits of 0.05 on 99.00 at 8.875%,
   and void the 89 that took a cent of tax. The 93.45 that's left is taxed 8.79, where its rate gives 8.29.
8. **One large payment can hold up everyone.** It took 15 s, with a close and 14 corrections waiting
   behind it. Another customer's receipt waited 13 s, and a read of their job waited 10 s.
