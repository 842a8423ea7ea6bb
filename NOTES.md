# Notes

## Rules that must always hold
1. Once an invoice is fully paid, the tax that I've reported for it, over all periods, is its tax to
   the cent.
2. Up to any effective day, tax comes only out of money that I'd received and kept by that day.
   What's unpaid or written off creates none.
3. No cent is made, lost or handed to another customer. All that a job has received is on a line,
   held, refunded or transferred, and no line is paid more than it costs. Up to any day, a customer's
   jobs have kept what that customer really paid, less what I really refunded.
4. The money that came first pays first, and each receipt's tax stays with that receipt. A line
   that's been replaced or voided is left with nothing on it.
5. For any day, receipt and line, the entries that are effective up to that day add up to what that
   receipt pays of that line as of that day, in gross and in tax. Each document adds just the entries
   that keep this true. So on a job that's up to date, a new receipt, refund, transfer or credit
   changes nothing that's effective before its own date.
6. Every amount that's reported leads back to one receipt and one line of its own job, and to money
   that really came in. That record is never edited or deleted. Once the money is voided, no tax is
   left from it on any job.
7. Periods have no gap and close in order, so every entry up to the last one's end is in one report.
   A closed period never changes. A correction to it appears in the next open one, with its cause.
8. A payment, a transfer or a void of either happens on all of its jobs or on none, even in a crash
   or while a period is closing.
9. A payment without parts overpays no job unless it's more than all that the customer has due and
   written off.
10. A replaced invoice comes back only when I name it.
11. Jobs with exactly the same `customer` belong to one customer, even when corrections and new jobs
    come at once.
12. Correcting a job changes no amount on it, no entry and no period's report.
13. Only an owner bills or corrects a job, only a bookkeeper records money, and only an accountant
    closes a period. Only the first owner adds an account or gives out a token.

## Other rules
These are the ones that neither SPEC.md nor README.md gives.

### The business and its periods
- One server keeps one business's books, in one currency. No role includes another, so an owner who
  keeps the books too makes a second account.
- Days are in UTC. A period can be closed from the day after it ends.
- An entry that's after the last period waits for the next to be added.
- Documents that are entered while a period is being closed wait for that, so the reply to a close is
  the final report.

### Quotes, deposits and invoices
- What a job shows, and what may be entered on it, go by all of its documents, whatever their dates.
- Half a cent of tax is rounded up. No price is negative, so enter a discount as a lower price or a
  credit.
- A new quote replaces the last, until the job is invoiced. Voiding a quote, or the only unvoided
  invoice, brings back the last quote that isn't voided. That needs no `restores`, and can't have one.
- A job has one invoice at a time. To bill in stages, make each stage a job.
- A deposit doesn't limit what may be received.
- A deposit outlives its quote. It's due again under a revised or a new one, up to that quote's total,
  until the deposit itself is voided.

### Credits and write-offs
- From its own date, a credit spreads earlier receipts again over the lines as they then stand, and
  takes tax back without waiting for a refund. So crediting an untaxed line can raise the tax.
- A credit's tax is whatever leaves the rest of the line taxed at its rate, so it can be a cent away
  from its rate of the credit. If the line was off, it makes that up too, as far as its size allows.
- A stored credit keeps the tax that it took, even if another is later dated before it. It counts
  whatever its date, even once the invoice that allowed that date is voided.
- Any of a line's credits may be voided, which gives back just the tax that it took. Each earlier one
  can leave the line's tax up to a cent from its rate, and those cents add up until later credits make
  them good.
- Money that comes after a write-off is taxed, and lowers what's shown as written off. The write-off
  stands until it's voided. So if a receipt then bounces or is refunded, that shows as written off, and
  a list of what's due misses it.

### Receipts, payments and transfers
- A receipt's odd cents go to the lines that lost the most by rounding down, and then to the first. So
  a late, refunded or voided receipt can move a few cents among the receipts that follow it.
- Held money stays on its job until it's refunded or transferred, or a larger invoice takes it up. A
  payment doesn't draw on it.
- If a customer paid twice, refund the receipt that's `held`, or the tax moves to that one on the
  refund's date.
- A payment without parts goes by what's due and written off when it's entered, whatever its own
  date. Its receipts are in the order of their jobs, oldest first. It doesn't pass over a job that
  refuses its part.
- A transfer's receipt has the transfer's note. Moved money pays in the order of that receipt's date,
  and not of the day that it first came in.
- Changes to one job take turns, and those to different jobs don't. A payment, a transfer or a void
  of either takes one turn on all of its jobs. A payment without parts takes it on all of the
  customer's jobs, and a job that's added for that customer or corrected to them waits for it.

### Customers
- A job can be corrected whatever its status, and in closed periods. A null for either field is
  refused. A voided payment stays with whoever made it.
- A customer with no jobs keeps their id and can be read by it. An older name such as "Ann " still
  means its own customer then, so a new job with exactly that name lists them again.
- A customer's list of money shows a refund as a positive amount, and no transfer. One day's payments
  come first, then its receipts, then its refunds. A payment's `id` is a payment's, and the others are
  documents'.

### Limits
- A document has up to 100 lines, and a price or an amount is under 10,000,000,000.
- After 300 receipts, what's still due has to be credited, and billed on a new job.
- In older books, a document that's dated before 2000 counts, and can be voided.
