# Notes

## Open questions
SPEC.md is silent on these. Each says what the program does until the owner decides otherwise.

- **Is a deposit money, or a request for it?** A request. The owner asks for it on a quote, and the
  bookkeeper records the money like any other receipt. A deposit that's never paid creates no tax.
- **Where does a correction go while the receipt's own period is still open?** Into that period,
  whatever the date of the invoice, credit or refund that caused it. Once that period is closed, it
  goes into the earliest open one. A tax office that wants a refund reported on its own date would
  need another rule.
- **Does a credit change how earlier part payments were spread?** Yes. They're spread again over the
  lines as they now stand. So crediting an untaxed line can raise the tax collected so far.
- **Is tax due on money beyond the quote or the invoice?** No, since it pays no line. It's held for
  the customer, untaxed, until it's refunded or a larger invoice takes it up.
- **Is tax rounded on each line or on the whole invoice?** On each line, to the nearest cent, with
  half a cent going up.
- **Can a job be billed in stages?** No. A job has one invoice at a time, so make each stage a job.

## Rules that must always hold
1. Once an invoice is fully paid, the tax that I've reported for it, over all periods, is its tax to
   the cent.
2. I only owe tax on money that I've received and kept. What's unpaid or written off creates none.
3. Every cent that I've received is on a line, held for the customer or refunded, and no line is
   paid more than it costs.
4. A closed period never changes. A correction to it appears in the next open one, with its cause.
5. Every amount that's reported leads back to one receipt and one line, and that record is never
   edited or deleted.
6. Only the owner bills, only a bookkeeper records money, and only an accountant closes a period.
