# Sales Tax as Paid

An HTTP invoicing service on Postgres, for a small business that owes sales tax only when its
customers pay. It spreads each payment over a job's lines, so that each period reports only the tax
that was collected. SPEC.md has the brief, and NOTES.md has the rules.

## How it works
A **job** is one piece of work for one customer. Everything that's entered on it is a **document**:
a quote, a deposit, an invoice, a credit, a write-off, a receipt, a refund, a transfer or a void.

After each one, the job's receipts are spread again, in date order, over the lines of its invoice,
or of its quote if it has no invoice yet. Each goes to the lines in proportion to what's open on
them. Any difference from what's been reported is added as **entries**, each of which names one
receipt, one line and the document that caused it. That's how a deposit moves from the quote to the
invoice.

A receipt, a refund or a credit counts from its own date. So each entry is **effective** on a day,
and the entries up to any day add up to the job as of that day: with just the receipts, refunds and
credits that are dated by then. Quotes, invoices and voids reach back, whatever their own dates.

An entry is reported in the **period** that has its effective day. If that one is closed, it's
booked on the first open day, as a correction.

Jobs with exactly the same `customer` belong to one **customer**. A customer's **payment** is split
into a receipt on each of several jobs. A **transfer** moves money from one of their receipts to
another of their jobs, where it makes a receipt of its own date. On its own job it counts as a refund,
and what this page says of refunds there is true of it too. Every receipt and entry shows the
`first_receipt_id` by which its money came in, and that receipt's `payment_id`, if it has one.

When a job is added or corrected, its `customer` loses any Unicode white space at both ends and is put
in composed form (NFC), and then has to have 1 to 200 characters. A name that a stored customer has
exactly, such as "Ann " in older books, is left as it is and still means them. **Any other difference
makes another customer,** such as case, spaces inside the name, or a character that's invisible or
looks like another. So "ann" isn't "Ann".

The owner can **correct** a job's `customer` or `title` at any time, which changes no amount, entry or
report. The job joins the customer with that name, and takes its own receipts and refunds along.

## Running it
`stet build` writes the program to tmp/main. It needs Postgres 14 or later, and these settings:

| Setting | |
|-|-|
| `ADMIN_TOKEN` | The first owner's token, of at least 16 bytes |
| `DATABASE_URL` | The database, whose tables it makes itself. Several copies may share one |
| `HOST`, `PORT` | Where it listens. The default is 127.0.0.1:8080 |
| `HOSTS` | The names that it answers to, once it's deployed |

When you upgrade from a build without payments, stop its copies first. It won't start again on the
upgraded database. Stored jobs are given their customers, and no amount changes. Entries from before
there were effective days stay effective on their receipts' dates, until a job's next document adds
the entries that bring it into line.

To try it on a development database:

    export ADMIN_TOKEN=$(openssl rand -hex 16)
    kit/bin/with-database tmp/main &

Once it's ready, add a bookkeeper and an accountant:

    call() { who=$1 route=$2; shift 2; curl -s "127.0.0.1:8080$route" -H "Authorization: Bearer $who" "$@"; echo; }
    OWNER=$ADMIN_TOKEN
    call $OWNER /accounts --json '{"name": "Bo", "role": "bookkeeper"}'
    call $OWNER /accounts --json '{"name": "Cy", "role": "accountant"}'
    BO=$(call $OWNER /accounts/2/token -X POST | cut -d'"' -f4)
    CY=$(call $OWNER /accounts/3/token -X POST | cut -d'"' -f4)

A deposit is paid on a quote at 20%, and the first quarter closes with a tax of 10.00:

    call $CY /periods --json '{"ends_on": "2026-03-31"}'
    call $CY /periods --json '{"ends_on": "2026-06-30"}'
    call $OWNER /jobs --json '{"customer": "Ann", "title": "Kitchen"}'
    call $OWNER /jobs/1/quotes --json '{"date": "2026-03-02", "lines": [{"description": "Cabinets", "net": 100, "rate": 20}]}'
    call $OWNER /jobs/1/deposits --json '{"date": "2026-03-02", "amount": 60}'
    call $BO /jobs/1/receipts --json '{"date": "2026-03-09", "amount": 60}'
    call $CY /periods/1/close -X POST

The final job has untaxed labor too. So the second quarter corrects the deposit's tax by -5.00, and
collects 15.00 from the last payment. Together, the quarters report the invoice's 20.00.

    call $OWNER /jobs/1/invoices --json '{"date": "2026-04-20", "lines": [{"description": "Cabinets", "net": 100, "rate": 20}, {"description": "Labor", "net": 120, "rate": 0}]}'
    call $BO /jobs/1/receipts --json '{"date": "2026-05-04", "amount": 180}'
    call $CY /periods/2
    call $CY '/periods/2/entries?is_correction=true'

## Routes
Amounts have two places, and a rate is a percentage with up to four. `net` is before tax, and
`amount`, `gross` and `total` include it. Any document may also have a `note`, such as a bank's
reference. Its `date` is from 2000-01-01 to tomorrow.

| Role | Route | Body |
|-|-|-|
| Owner | `POST /jobs` | `customer`, `title` |
| | `PATCH /jobs/:id` | `customer`, `title` or both. The reply is the job as it's listed |
| | `POST /jobs/:id/quotes` | `date`, and `lines` of `description`, `net` and `rate` |
| | `POST /jobs/:id/deposits` | `date`, `amount` |
| | `POST /jobs/:id/invoices` | As for a quote. To correct one, add `replaces` with its id |
| | `POST /jobs/:id/credits` | `date`, and `lines` of `line_id` and `net` |
| | `POST /jobs/:id/write-offs` | `date`, `amount` |
| | `DELETE /accounts/:id/token` | None. The account's token stops working |
| First owner | `POST /accounts` | `name`, `role` |
| | `POST /accounts/:id/token` | None. The reply has a new `token`, and the last one stops working |
| Bookkeeper | `POST /jobs/:id/receipts` | `date`, `amount` |
| | `POST /jobs/:id/refunds` | `receipt_id`, `date`, `amount` |
| | `POST /jobs/:id/transfers` | `receipt_id`, `to_job_id`, `date`, `amount`. The reply has a `to_receipt_id` |
| | `POST /customers/:id/payments` | `date`, `amount`, and optionally 1 to 50 `parts` of `job_id` and `amount` |
| | `POST /payments/:id/void` | `reason`. It voids all of the payment's receipts |
| Whichever enters that kind | `POST /documents/:id/void` | `reason`, and `restores` if it brings back an invoice. A transfer's receipt is voided with it |
| Accountant | `POST /periods` | `ends_on`. It starts when the last one ends |
| | `POST /periods/:id/close` | None |
| | `DELETE /periods/:id` | None. It has to be the last, and open |

| Anyone who's signed in | Gets |
|-|-|
| `GET /periods/:id` | The `net` and `tax` to report, in all and by rate. `corrected_net` and `corrected_tax` are the part of those that corrects closed periods |
| `GET /periods/:id/entries?rate=&is_correction=` | The entries behind those amounts, with `receipt_id`, `line_id`, `cause_id`, `effective_on`, `booked_on` and `corrects_period_id` |
| `GET /documents/:id` | A receipt, a cause or any other document, with its lines |
| `GET /jobs/:id` | What's `paid`, `due`, `held` and `written_off`, and how each line and receipt stands |
| `GET /jobs?status=&customer_id=` | Jobs that are `new`, `quoted`, `invoiced`, `paid` or `written_off`, or are one customer's |
| `GET /customers`, `/customers/:id` | Each one's `name`, and what their jobs have `received`, `due` and `held`. The list leaves out those with no jobs |
| `GET /customers/:id/money` | What crossed the bank account, by date: each unvoided `payment`, directly entered `receipt` and `refund` |
| `GET /payments/:id` | A payment, with `entered_by`, `is_voided` and its `receipts` |
| `GET /jobs/:id/documents`, `/jobs/:id/entries`, `/periods`, `/accounts` | Those lists |

A payment without `parts` pays what's due on the customer's jobs, oldest first: by the date of the
current invoice, or else quote, and then by id. Then it pays what's `written_off`, in the same order.
What's left over goes to the last job that had something due, or else to the last written-off one.
Each job gets one receipt at most. The payment is refused as `nothing_to_pay` if nothing is due or
written off, and as `too_many_jobs` if it would reach over 50 jobs.

If one job refuses its share of a payment, a transfer or a void of either, nothing is stored, and the
409 has that `job_id`. Another customer's job is refused as `other_customer`. A receipt that a payment
or a transfer made can't be voided alone (`is_part`), nor while a refund or a transfer from it stands
(`in_use`).

A credit is refused as `before_invoice` if it's dated before all of the job's unvoided invoices,
including replaced ones. The same day is allowed.

Voiding a job's current invoice would bring back the last earlier one that isn't voided. That's refused
as `would_restore`, with a message that names it, unless `restores` has its id. Any other `restores` is
refused as `not_replaced`. **To cancel such a job, void the earlier invoices first,** and the current
one last. A quote comes back without being named.

Correcting a job to another customer is refused as `shared_money` while it has an unvoided part of a
payment, or an unvoided transfer to or from it, since that money would go to someone else. The
bookkeeper has to void those first, and enter them again afterward.

**The first owner, who signs in with `ADMIN_TOKEN`, can take any account's token,** and act in that
person's name. Only the end of their own token shows that it happened. No other owner can give out a
token. But one that they gave out under an older build works until it's ended, and the books don't say
who gave it. So to lock out such an owner, also end or replace every token that they could have taken.

A list has `items`, and a `next` to pass as `after`. A refusal has an `error`, and a 409 has a `code`
too. Send an `Idempotency-Key` header with a write, and a retry within a day isn't entered twice.

## The limit on a job's size
Each change works out every receipt on every line, and then again for each day that has a refund or a
credit. So any document but a void is refused as `job_full` if it would leave this over **100,000**:

    lines × receipts × (1 + days with a refund or a credit)

Voided documents don't count. That allows 100 lines with 300 receipts and 2 such days, or 20 lines
with 50 receipts and 99. A void can bring back a replaced quote or invoice, so the lines of each of
those have to fit too, counting only the days with a refund. Void one to stop it counting.

A payment takes as long as a receipt on each of its jobs would, one after another. Closing a period
waits for it, and every new document waits for that close. Requests that wait for their turn each
hold one of the database's connections, so a pile of them for one customer can hold up others.
`SQL_POOL` sets how many there are, which is 16 by default. A correction waits for any payment on its
job, and meanwhile holds up payments without parts by the customer that it names.

## What's proved, and what isn't
The proofs cover the calculations, for any job and whatever entries it already has. They don't show
that a calculation finishes, that each route calls the right one, that the right rows are loaded, or
that the answer is stored and reported. Below, money that's **kept** is what was received, less
refunds and transfers out. Every job is **up to date**, except one from older books that's still
waiting for its next document (see "Running it").

**Proved of a job's tax:**
- Once the money that's kept covers the lines, less credits, the job's entries add up to their tax
  exactly. Until then, they add up to no more than that.
- Tax comes only out of what's kept from a receipt. A voided or fully refunded one is left with none.
- Every cent that's kept is on a line or held, and none is held while a line isn't fully paid. No line
  is overpaid, and the tax on each is in proportion to how much of it is paid, to the nearest cent.
- Earlier money pays first, by its date and then by the order in which it was entered.
- A receipt is split among the lines in proportion to what's still unpaid on each, to within a cent.
  Its tax on a line is what it adds to that line's rounded tax.
- Money goes to the lines of the last invoice that isn't voided, or else of the last such quote. Any
  other line is left with nothing on it.
- The check on `restores` passes if, and only if, it names the replaced invoice that comes back, or it's
  left out and none does. Which of the two refusals is given is only tested.
- On a job that's up to date, a write-off or a request for a deposit adds no entry.

**Proved of its days:**
- The entries that are effective up to any day add up to what each receipt pays of each line as of
  that day, in gross and in tax. That tax comes only out of what had been received and kept by then.
- On a job that's up to date, a new receipt, refund or credit changes none of those sums for a day
  before its own date.
- An entry is booked on its effective day or, if that's closed, on the first day that isn't.
- No entry is empty, and a document adds at most one for each receipt, line and day.

**Proved of lines and credits:**
- A quote's or an invoice's line has the price and the rate that were asked for, and its tax is that
  rate of that price, to the nearest cent.
- A credit takes no more than is left of a line, and one for all of that takes all of the tax. Refusing
  a credit that names the same line twice is only tested.
- A new credit isn't dated before all of the job's unvoided invoices. That it may be dated on the first
  one's day, or later, is only tested.
- If a line is taxed at its rate, to the nearest cent, then so is what a new credit leaves of it. That
  counts all of its credits, whatever their dates. Voiding a credit can leave the line off its rate.

**Proved of payments, refunds and transfers:**
- A payment's parts add up to it exactly. Parts that the bookkeeper gives are valid if, and only if,
  they add up and name 1 to 50 different jobs.
- A payment without parts pays what's due on each job in turn, and then what's written off. It overpays
  none unless it's more than all of that, and then the rest goes to the job that's given above. Finding
  those jobs and putting the oldest first is only tested.
- A receipt allows a refund or a transfer if, and only if, it isn't voided, isn't dated later, and has
  that much left. It then can't be voided until that refund or transfer is.
- Before a transfer's date, both jobs have kept what they had. From that day, one has exactly its
  amount less and the other exactly that much more.
- A job may change its customer if, and only if, it has no unvoided part of a payment and no unvoided
  transfer to or from it. So all that it takes along is its directly entered receipts, less refunds.

**Checked at run time:** A job's documents and lines are loaded in order of their ids, with none
twice. The database refuses any change that would break one of these:
- Documents, payments, lines, entries and closed periods are never changed or deleted.
- A new entry names a receipt and a quote's or invoice's line of its own job, and that job's latest
  document as its cause. It's effective on its receipt's date, or on the later date of one of the
  job's refunds or credits. It's booked on the day given above, and never in a closed period.
- Periods have no gap or overlap, the first has no start, and they're closed in order.
- A job's entries add up to its balance, and a paid job's tax is all collected.
- A payment's receipts add up to it, have its date, and are voided together. Until then, they're on
  its customer's jobs.
- A transfer has one receipt, of its date and amount, on another job. That has the same first receipt
  and payment as the one that it came from. The two are voided together, and before the one that it
  came from. Until then, both jobs are one customer's.
- No two customers have the same name, and a job's `customer` is its customer's name.

**Only tested:** Loading a job's documents, lines and earlier entries, and storing each new entry on
the receipt, line and day that it was worked out for. Which line gets a payment's odd cent. Reports,
lists and `corrects_period_id`. Opening older books. A job's status and what's due on it. A customer's
sums, and that their list of money agrees with their jobs on every day. Trimming and composing names.
That correcting a job changes no amount, entry or report. The limits on a job's size and on dates, and
other refusals. Roles, crashes and retries. That requests which come at once take turns on their jobs
and on the periods, and that one customer's don't wait for another's locks. That no reply depends on
another account's token.

Random histories of two jobs, with every kind of document and periods of varied lengths, are compared
with a plain model, entry by entry and report by report. So are histories of two customers' payments
and transfers, with and without jobs that move between them, payments of jobs that are partly written
off, and long chains of invoices and voids. The scripts in test/ run two copies at once, and a job with
the most lines and receipts, both alone and while other jobs are being paid. They also take two jobs to
the limit on size. The one in slow/, which is run by hand, pays 50 of the largest jobs at once.

## The code
In src/, money, spread, ledger, balance, job and split hold the rules, and use no database. books and entries
store what they decide, database has the tables, and access says who may change them. The rest are
mostly routes, and src/proofs/ has the longer lemmas.
