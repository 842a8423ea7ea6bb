# Notes

## Rules that must always hold
1. Once an invoice is fully paid, the tax that I've reported for it, over all periods, is its tax to
   the cent.
2. Up to any effective day, tax comes only out of money that I'd received and kept by that day.
   What's unpaid or written off creates none.
3. Every cent that a job has received is on a line, held for the customer, refunded or transferred,
   and no line is paid more than it costs.
4. A closed period never changes. A correction to it appears in the next open one, with its cause.
5. Every amount that's reported leads back to one receipt and one line of its own job, and that
   record is never edited or deleted.
6. Only the owner bills or corrects a job, only a bookkeeper records money, and only an accountant
   closes a period.
7. The money that came first pays first, and each receipt's tax stays with that receipt. A line
   that's been replaced or voided is left with nothing on it.
8. Periods have no gap and close in order, so every entry up to the last one's end is in one report.
9. For any day, receipt and line, the entries that are effective up to that day add up to what that
   receipt pays of that line as of that day, in gross and in tax. Each document adds just the
   entries that keep this true.
10. A new receipt, refund, transfer or credit changes nothing that's effective before its own date,
    on a job that's up to date.
11. Splitting or moving money never makes or loses a cent, or hands it to another customer. Up to any
    day, what a customer's jobs have kept is what that customer really paid, less what I really
    refunded.
12. A payment, a transfer or a void of either happens on all of its jobs or on none, even in a crash
    or while a period is closing.
13. Every amount that's reported leads back to money that really came in. Once that is voided, no tax
    is left from it on any job.
14. Correcting a job changes no amount on it, no entry and no period's report.
15. Jobs with exactly the same `customer` belong to one customer, even when corrections and new jobs
    come at once.
16. A payment without parts overpays no job unless it's more than all that the customer has due and
    written off.
17. A replaced invoice comes back only when I name it.
18. Only the first owner adds an account or gives out a token.

## Other rules
- One server keeps one business's books, in one currency. No role includes another, so an owner who
  keeps the books too makes a second account.
- The first owner can take a new token for any other account, and the books then name that person for
  what's done with it. Only the end of their own token shows that.
- On its own job, a transfer is a refund in every rule below, but for a customer's list of money.
- A job as of a day has just its unvoided receipts, refunds and credits that are dated up to that day,
  over its current invoice, or else its quote. So quotes, invoices and voids reach back, whatever
  their own dates. Receipts of one day pay in the order they were entered.
- What a job shows, and what may be entered on it, go by all of its documents, whatever their dates.
- An entry is booked on its effective day or, if that's closed, on the first open day. Only then is
  it a correction, and it corrects its effective day's period.
- An entry that was stored before entries had an effective day is effective on its receipt's date.
  Its job is brought into line by its next document of any kind, which is those entries' cause.
- Days are in UTC. A document may be dated as late as tomorrow, since it may be that already where
  the business is. A period can be closed from the day after it ends, once the earlier ones are.
- A new document can't be dated before 2000-01-01. One that's already stored counts, and can be voided.
- The first period has no start. An entry that's after the last period waits for the next to be added.
- Tax is rounded on each line, to the nearest cent, with half a cent going up.
- A payment's odd cents go to the lines that lost the most by rounding down, and then to the first.
  So a late, refunded or voided receipt can move a few cents among the receipts that follow it.
- A new quote replaces the last, until the job is invoiced. Voiding a quote, or the only unvoided
  invoice, brings back the last quote that isn't voided. That needs no `restores`, and can't have one.
- A void's other refusals come before `would_restore` and `not_replaced`.
- A job has one invoice at a time. To bill in stages, make each stage a job.
- A deposit is a request, and creates no tax. Its money is recorded like any other receipt.
- A deposit is refused if it would take the job's deposits over its quote. It doesn't limit what may
  be received, and it's still due after the quote is revised, or voided and entered again.
- A job with money on it has to have a quote or an invoice. A receipt or a void that would leave it
  with neither is refused.
- From its own date, a credit spreads earlier payments again over the lines as they then stand, and
  takes tax back without waiting for a refund. So crediting an untaxed line can raise the tax.
- A credit is refused as `before_invoice` only if its lines are otherwise right. One that's stored
  counts whatever its date, even once the invoice that allowed that date is voided.
- A credit's tax is whatever leaves the rest of the line taxed at its rate, so it can be a cent away
  from its rate of the credit. If the line was off, it makes that up too, as far as its size allows.
  It keeps the tax that it took when it was entered, even if another is later dated before it.
- Any of a line's credits may be voided, which gives back just the tax that it took. Each earlier one
  can leave the line's tax up to a cent from its rate, until later credits make that up.
- A write-off can't be more than is due. Money that comes after it is taxed, and lowers what's shown
  as written off. It stands until it's voided, so if an earlier payment then bounces, that shows as
  written off and not as due.
- A refund is of one receipt, and isn't dated before it. For a payment that was made twice, refund the
  receipt that's `held`, or the tax moves to that one on the refund's date.
- Money beyond the quote or the invoice is held, untaxed, until it's refunded or a larger invoice
  takes it up. It stays on its job until it's transferred, and a payment doesn't draw on it.
- A name's length is checked once it's trimmed and composed. A stored name such as "Ann " still means
  its own customer after all of their jobs have left, so a new job with exactly that name lists them
  again.
- A job's customer and title can be corrected whatever its status, and in closed periods. Its directly
  entered receipts and their refunds go with it. A null for either field is refused.
- A payment or a transfer never follows a job to another customer. So a job's customer can't change
  while it has an unvoided part of a payment, or an unvoided transfer to or from it, even if that money
  has been refunded or is all on that job. A voided payment stays with whoever made it.
- A customer with no jobs isn't listed, but keeps their id and can be read by it.
- A part or a transfer for a job that doesn't exist is refused as `other_customer` too.
- A payment without parts goes by what's due and written off when it's entered, whatever its own
  date. Its receipts are in the order of their jobs, oldest first. If one of those jobs refuses its
  share, the payment is refused, and doesn't pass over that job.
- A transfer's receipt has the transfer's note. Moved money pays in the order of that receipt's date,
  and not of the day that it first came in.
- A customer's list of money shows a refund as a positive amount. One day's payments come first, then
  its receipts, then its refunds. A payment's `id` is a payment's, and the others are documents'.
- An invoice can't be replaced or voided until its credits and write-offs are voided, nor a receipt
  until its refunds are. A void can't be voided, so enter the document again.
- Changes to one job take turns, and those to different jobs don't. A payment, a transfer or a void
  of either takes one turn on all of its jobs. A payment without parts takes it on all of the
  customer's jobs, and a job that's added for that customer or corrected to them waits for it.
- Documents that are entered while a period is being closed wait for that, so the reply to a close is
  the final report.
- A document has up to 100 lines, and a price or an amount is under 10,000,000,000. No price is
  negative, so enter a discount as a lower price or a credit.
- A job has up to 300 documents of each kind, counting voided ones, and its transfers count among its
  refunds. Voids aren't limited. After 300 receipts, what's still due has to be credited, and billed
  on a new job.
- README.md gives the limit on a job's size. A job that was already over it takes nothing but voids
  until it's under, and the first of those brings it into line.
