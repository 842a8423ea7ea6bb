# Notes

## Open questions
SPEC.md is silent on these. Each says what the program does until the owner decides otherwise.

- **Is a deposit money, or a request for it?** A request. The owner asks for it on a quote, and the
  bookkeeper records the money like any other receipt. A deposit that's never paid creates no tax.
- **Where does a correction go while the receipt's own period is still open?** Into that period,
  whatever the date of the invoice, credit or refund that caused it. Once that period is closed, it
  goes into the earliest open one. A tax office that wants a refund reported on its own date would
  need another rule.
- **Does a credit change how earlier part payments were spread?** Yes. They're spread again over the
  lines as they now stand. So crediting an untaxed line can raise the tax collected so far.
- **Is tax due on money beyond the quote or the invoice?** No, since it pays no line. It's held for
  the customer, untaxed, until it's refunded or a larger invoice takes it up.
- **Is tax rounded on each line or on the whole invoice?** On each line, to the nearest cent, with
  half a cent going up.
- **Can a job be billed in stages?** No. A job has one invoice at a time, so make each stage a job.
- **Should a credit take tax back before the money is refunded?** It does. Credit all of a paid
  invoice of 120.00, and its 20.00 of tax is taken back while the 120.00 is still held. The other
  way is to wait for the refund.
- **Does a write-off end once its money has come after all?** No, it stands until it's voided. If
  90.00 is written off and then paid, and an earlier 30.00 bounces, that shows as written off and not
  as due. The tax is the same either way.
- **May any of a line's credits be voided, or only its last?** Any. Each earlier one can leave the
  line's tax up to a cent from its rate, until later credits make that up.
- **May an owner act as someone else?** An owner can take a new token for any other account, and the
  books then name that person for what's done with it. Only the end of their own token shows that.
- **How old may a receipt be?** Any age, so one that's mistyped as the year 0026 is reported in the
  first period. It can be voided. The other way is a first day for the books.
- **Is 300 receipts enough for a job?** After that many, even if some are voided, no more money can
  be recorded on it. What's still due has to be credited, and billed on a new job.

## Rules that must always hold
1. Once an invoice is fully paid, the tax that I've reported for it, over all periods, is its tax to
   the cent.
2. I only owe tax on money that I've received and kept. What's unpaid or written off creates none.
3. Every cent that I've received is on a line, held for the customer or refunded, and no line is
   paid more than it costs.
4. A closed period never changes. A correction to it appears in the next open one, with its cause.
5. Every amount that's reported leads back to one receipt and one line of its own job, and that
   record is never edited or deleted.
6. Only the owner bills, only a bookkeeper records money, and only an accountant closes a period.
7. The money that came first pays first, and each receipt's tax stays with that receipt, since its
   date decides the period. A line that's been replaced or voided is left with nothing on it.
8. Periods have no gap and close in order, so every entry up to the last one's end is in one report.

## Other rules
- One server keeps one business's books, in one currency. No role includes another, so an owner who
  keeps the books too makes a second account.
- A document takes effect when it's entered. Only a receipt's date decides a period, and receipts of
  one day pay in the order they were entered.
- Days are in UTC. A document may be dated as late as tomorrow, since it may be that already where
  the business is. A period can be closed from the day after it ends, once the earlier ones are.
- The first period has no start. An entry that's after the last period waits for the next to be added.
- A payment's odd cents go to the lines that lost the most by rounding down, and then to the first.
  So a late, refunded or voided receipt can move a few cents among the receipts that follow it.
- A new quote replaces the last, until the job is invoiced. Voiding a quote or an invoice brings back
  whichever it replaced.
- A deposit is refused if it would take the job's deposits over its quote. It doesn't limit what may
  be received, and it's still due after the quote is revised, or voided and entered again.
- A job with money on it has to have a quote or an invoice. A receipt or a void that would leave it
  with neither is refused.
- A credit's tax is whatever leaves the rest of the line taxed at its rate, so it can be a cent away
  from its rate of the credit. If the line was off, it makes that up too, as far as its size allows.
  Voiding a credit gives back just the tax that it took.
- A write-off can't be more than is due. Money that comes after it is taxed, and lowers what's shown
  as written off.
- A refund is of one receipt, and isn't dated before it. For a payment that was made twice, refund the
  receipt that's `held`, or the tax moves to that one's period.
- Held money stays on its job. To move it, refund it, and record it on the other.
- An invoice can't be replaced or voided until its credits and write-offs are voided, nor a receipt
  until its refunds are. A void can't be voided, so enter the document again.
- Changes to one job take turns, and those to different jobs don't. Documents that are entered while
  a period is being closed wait for that, so the reply to a close is the final report.
- A document has up to 100 lines, and a price or an amount is under 10,000,000,000. No price is
  negative, so enter a discount as a lower price or a credit.
- A job has up to 300 documents of each kind, counting voided ones. Voids aren't limited.
