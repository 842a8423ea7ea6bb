# Sales Tax as Paid

This is an invoicing service for a small business that owes sales tax only when its customers pay.
The owner enters quotes and invoices, whose lines may have different tax rates, and a bookkeeper
records the money that comes in. The service works out how much of that money is tax. An accountant
closes each period, reports its tax, and can trace every amount to a receipt and a line.

It has an HTTP API, and keeps its data in Postgres. SPEC.md is the owner's brief, and NOTES.md lists
the rules that must always hold, along with the finer ones that this page leaves out.

## Try it
You need Stet, curl and Postgres 14 or later. These commands build the program, start it on a new
development database, and wait until it's ready:

    stet build
    export ADMIN_TOKEN=$(openssl rand -hex 16)
    DATA=$(mktemp -d) kit/bin/with-database tmp/main > tmp/main.log 2>&1 &
    until curl -sf 127.0.0.1:8080/healthz > /dev/null; do sleep 1; done

That token is the owner's. Add a bookkeeper, Bo, and an accountant, Cy, who adds two quarters:

    call() { who=$1 route=$2; shift 2; curl -s "127.0.0.1:8080$route" -H "Authorization: Bearer $who" "$@"; echo; }
    OWNER=$ADMIN_TOKEN
    call $OWNER /accounts --json '{"name": "Bo", "role": "bookkeeper"}'
    call $OWNER /accounts --json '{"name": "Cy", "role": "accountant"}'
    BO=$(call $OWNER /accounts/2/token -X POST | cut -d'"' -f4)
    CY=$(call $OWNER /accounts/3/token -X POST | cut -d'"' -f4)
    call $CY /periods --json '{"ends_on": "2026-03-31"}'
    call $CY /periods --json '{"ends_on": "2026-06-30"}'

Ann is quoted 100.00 plus 20% tax for a kitchen, and pays a deposit of 60.00 in March. Then Cy closes
the first quarter:

    call $OWNER /jobs --json '{"customer": "Ann", "title": "Kitchen"}'
    call $OWNER /jobs/1/quotes --json '{"date": "2026-03-02", "lines": [{"description": "Cabinets", "net": 100, "rate": 20}]}'
    call $OWNER /jobs/1/deposits --json '{"date": "2026-03-02", "amount": 60}'
    call $BO /jobs/1/receipts --json '{"date": "2026-03-09", "amount": 60}'
    call $CY /periods/1/close -X POST

She has paid half of the quote, so the last reply reports half of its tax. Here it is in part:

```json
{"id":1, … "net":50.00,"tax":10.00,"corrected_net":0.00,"corrected_tax":0.00, …}
```

The final invoice also has 120.00 of untaxed labor, and Ann pays the remaining 180.00 in May:

    call $OWNER /jobs/1/invoices --json '{"date": "2026-04-20", "lines": [{"description": "Cabinets", "net": 100, "rate": 20}, {"description": "Labor", "net": 120, "rate": 0}]}'
    call $BO /jobs/1/receipts --json '{"date": "2026-05-04", "amount": 180}'
    call $CY /periods/2

```json
{"id":2, … "net":170.00,"tax":10.00,"corrected_net":5.00,"corrected_tax":-5.00, …}
```

Half of the deposit turned out to be for labor, so it had only 5.00 of tax in it. The first quarter is
closed, so the second corrects it by -5.00, and adds the 15.00 that came in May. Together, the two
quarters report the invoice's 20.00. To see where the correction came from, list its entries:

    call $CY '/periods/2/entries?is_correction=true'

| `receipt_id` | `line_document_id` | `description` | `gross` | `tax` | `cause_kind` | `corrects_period_id` |
|-|-|-|-|-|-|-|
| 3 | 1, the quote | Cabinets | -60.00 | -10.00 | invoice | 1 |
| 3 | 4, the invoice | Cabinets | 30.00 | 5.00 | invoice | 1 |
| 3 | 4, the invoice | Labor | 30.00 | 0.00 | invoice | 1 |

When you're done, `kill $!` stops the program and its database.

## How it works
A **job** is one piece of work for one customer. Everything that's entered on it is a **document**:
a quote, a deposit, an invoice, a credit, a write-off, a receipt, a refund, a transfer or a void. A
deposit only asks for money, and a **receipt** records money that has come in. No document is ever
edited. A mistake, or a check that bounces, is undone by a **void**.

What's **kept** from a receipt is its amount, less any refunds and transfers out of it. After each
document, that money is spread again, in date order, over the lines of the job's invoice, or of its
quote if it has no invoice yet. Each receipt goes to the lines in proportion to what's unpaid on them,
and what it pays of one line is a **share**. Money beyond the total is **held**, and isn't taxed.

Any difference from what's been reported is added as **entries**. Each names one receipt, one line
and the document that caused it. That's how the example's deposit moved from the quote to the invoice.

### Days and periods
A receipt counts from its own date. So does an **adjustment**, which is a refund, a transfer or a
credit, and changes what earlier receipts pay. Each entry is therefore **effective** on a day, and the
entries up to any day add up to the job with just the receipts and adjustments that are dated by then.
Quotes, invoices and voids reach back, whatever their own dates.

An entry is reported in the **period** that has its effective day. If that one is closed, the entry is
booked on the first open day instead, as a **correction** to it.

### Customers, payments and transfers
Jobs with the same `customer` belong to one **customer**. A **payment** is one sum from a customer
that's split into **parts**, each of which becomes a receipt on one of their jobs.

A payment that's sent without `parts` pays what's due on the customer's jobs, oldest first. That goes
by the date of the current invoice, or else quote, and then by id. Then it pays what's `written_off`,
in the same order. What's left over goes to the last job that had something due, or else to the last
written-off one. Each job gets one receipt at most.

A **transfer** moves money from one of a customer's receipts to another of their jobs, where it makes
a receipt of its own date. On the job that the money leaves, it works as a refund does. Every receipt
and entry shows the `first_receipt_id` by which its money came in, and that receipt's `payment_id`, if
it has one.

The owner can correct a job's `title` at any time, and its `customer` unless a payment or a transfer
stands on the job. Neither changes any amount, entry or report. The job joins the customer with the
new name, and takes its own receipts and refunds along.

A name loses any Unicode white space at both ends and is put in composed form (NFC), and then has to
have 1 to 200 characters. Any other difference makes another customer, such as case, spaces inside the
name, or a character that's invisible or looks like another. So "ann" isn't "Ann".

## Routes
Amounts have two places, and a rate is a percentage with up to four. `net` is before tax, and
`amount`, `gross` and `total` include it. Any document may also have a `note`, such as a bank's
reference. Its `date` is from 2000-01-01 to tomorrow. The first owner is the one who signs in with
`ADMIN_TOKEN`.

| Role | Route | Body |
|-|-|-|
| Owner | `POST /jobs` | `customer`, `title` |
| | `PATCH /jobs/:id` | `customer`, `title` or both. The reply is the job as it's listed |
| | `POST /jobs/:id/quotes` | `date`, and `lines` of `description`, `net` and `rate` |
| | `POST /jobs/:id/deposits` | `date`, `amount` |
| | `POST /jobs/:id/invoices` | As for a quote. To correct one, add `replaces` with its id |
| | `POST /jobs/:id/credits` | `date`, and `lines` of `line_id` and `net` |
| | `POST /jobs/:id/write-offs` | `date`, `amount` |
| | `DELETE /accounts/:id/token` | None. The account's token stops working |
| First owner | `POST /accounts` | `name`, `role` |
| | `POST /accounts/:id/token` | None. The reply has a new `token`, and the last one stops working |
| Bookkeeper | `POST /jobs/:id/receipts` | `date`, `amount` |
| | `POST /jobs/:id/refunds` | `receipt_id`, `date`, `amount` |
| | `POST /jobs/:id/transfers` | `receipt_id`, `to_job_id`, `date`, `amount`. The reply has a `to_receipt_id` |
| | `POST /customers/:id/payments` | `date`, `amount`, and optionally 1 to 50 `parts` of `job_id` and `amount` |
| | `POST /payments/:id/void` | `reason`. It voids all of the payment's receipts |
| Whichever enters that kind | `POST /documents/:id/void` | `reason`, and `restores` if it brings back an invoice. A transfer's receipt is voided with it |
| Accountant | `POST /periods` | `ends_on`. It starts when the last one ends |
| | `POST /periods/:id/close` | None |
| | `DELETE /periods/:id` | None. It has to be the last, and open |

| Anyone who's signed in | Gets |
|-|-|
| `GET /periods/:id` | The `net` and `tax` to report, in all and by rate. `corrected_net` and `corrected_tax` are the part of those that corrects closed periods |
| `GET /periods/:id/entries?rate=&is_correction=` | The entries behind those amounts, with `receipt_id`, `line_id`, `cause_id`, `effective_on`, `booked_on` and `corrects_period_id` |
| `GET /documents/:id` | A receipt, a cause or any other document, with its lines |
| `GET /jobs/:id` | What's `paid`, `due`, `held` and `written_off`, and how each line and receipt stands |
| `GET /jobs?status=&customer_id=` | Jobs that are `new`, `quoted`, `invoiced`, `paid` or `written_off`, or are one customer's |
| `GET /customers`, `/customers/:id` | Each one's `name`, and what their jobs have `received`, `due` and `held`. The list leaves out those with no jobs |
| `GET /customers/:id/money` | What crossed the bank account, by date: each unvoided `payment`, directly entered `receipt` and `refund` |
| `GET /payments/:id` | A payment, with `entered_by`, `is_voided` and its `receipts` |
| `GET /jobs/:id/documents`, `/jobs/:id/entries`, `/periods`, `/accounts` | Those lists |

A list has `items`, and a `next` to pass as `after`. If you send an `Idempotency-Key` header with a
write, a retry within a day isn't entered twice.

## Refusals
A request that's refused stores nothing, and its reply has an `error` that says why. Its status is 401
without a valid token, 403 for the wrong role, 400 for a bad field and 404 for an unknown id.

A 409 means that the books don't allow the request, and it has a `code` too. The table gives each
request's codes in the order that they're checked. If one job refuses a payment, a transfer or a void
of either, the reply also has that `job_id`.

| Request | Code | When |
|-|-|-|
| A quote | `invoiced` | The job has an invoice. |
| A deposit | `invoiced`, `no_quote` | The job has an invoice, or has no quote. |
| | `too_much` | The job's deposits would be more than its quote. |
| An invoice | `invoiced` | The job has one, and `replaces` is left out. |
| | `not_current` | `replaces` isn't the job's current invoice. |
| | `in_use` | That invoice has a credit or a write-off that isn't voided. |
| A credit | `no_invoice` | The job has no invoice. |
| | `no_line`, `too_much` | A line isn't on that invoice, or has less than that left. |
| | `before_invoice` | It's dated before all of the job's unvoided invoices, including replaced ones. The same day is allowed. |
| A write-off | `no_invoice`, `too_much` | The job has no invoice, or less than that is due. |
| A payment | `nothing_to_pay` | It has no parts, and nothing is due or written off. |
| | `too_many_jobs` | It has no parts, and would reach over 50 jobs. |
| A payment or a transfer | `other_customer` | One of its jobs is another customer's, or doesn't exist. |
| A refund or a transfer | `no_receipt` | The job has no such receipt, or it's voided. |
| | `before_receipt`, `too_much` | It's dated before the receipt, or is more than is kept from it. |
| Then any of those, or a receipt | `job_full` | The job is at one of the limits below. |
| | `nothing_to_pay` | A job would have money on it, and no quote or invoice. |
| A void | `is_void` | The document is a void. To undo one, enter what it voided again. |
| | `is_part` | It's a receipt that a payment or a transfer made. Void that instead. |
| | `voided` | It has been voided already. |
| | `in_use` | A credit, a write-off, a refund or a transfer stands on it. Void that first. |
| | `nothing_to_pay` | A job would have money on it, and no quote or invoice. |
| | `would_restore` | It would bring back a replaced invoice, and `restores` is left out. The message names that invoice. |
| | `not_replaced` | `restores` isn't an invoice that it would bring back. |
| Correcting a job's customer | `shared_money` | The job has an unvoided part of a payment, or an unvoided transfer to or from it. |
| Adding a period | `overlaps` | It doesn't end after the last one. |
| Closing a period | `closed`, `not_ended`, `earlier_open` | It's closed already, it hasn't ended, or an earlier one is open. |
| Deleting a period | `closed`, `not_last` | It's closed, or it isn't the last. |
| A write with an `Idempotency-Key` | `key_reused` | That key was sent with another request. |
| Giving out or ending a token | `admin_account` | It's the first owner's, whose token is a setting. |

Voiding a job's current invoice brings back the last earlier one that isn't voided. **To cancel such a
job, void the earlier invoices first,** and the current one last.

## Limits
**A check that bounces after part of it was refunded can't be recorded truly.** The refund has to be
voided before the receipt can be. The tax comes out right, but the money that really left is then in
neither the customer's list nor what's due. Say that an invoice of 120.00 gets a check for 200.00, and
you refund 80.00 before it bounces. The books then show 120.00 due, when the customer owes 200.00.

**A misspelled customer can't simply be corrected once they've made a payment.** That holds even if
all of the money is on that job, or has been refunded. The bookkeeper has to void the job's payments
and transfers first, and enter them again afterward.

**The first owner can take any account's token,** and act in that person's name, even to close a
period. Only the end of that person's own token shows that it happened. `GET /accounts` doesn't show
who added an account, or whether it has a token.

**A full job refuses even money that really came in.** A job has up to 300 documents of each kind,
counting voided ones, and its transfers count among its refunds. Each change also works out every
receipt on every line, and then again for each day with an adjustment. So a document is refused if it
would leave this size over 100,000:

    lines × receipts × (1 + days with an adjustment)

Voided documents don't count toward the size. That allows 100 lines with 300 receipts and 2 such days,
or 20 lines with 50 receipts and 99. A void can bring back a replaced quote or invoice, so the lines of
each of those have to fit too, counting only the days with a refund or a transfer. Void one to stop it
counting. Neither limit ever refuses a void.

**One large payment can hold up everyone.** It takes as long as a receipt on each of its jobs would,
one after another, which was about 45 s for 50 of the largest jobs. Closing a period waits for it, and
every new document waits for that close. Correcting a job waits for any payment on it, and meanwhile
holds up payments without parts by the customer that it names. Each request that waits holds one of the
database's connections, so a pile of them for one customer can hold up others' reads too.

## What's proved, and what isn't
The calculations are proved, for any job and whatever entries it already has. Once an invoice is fully
paid, its job's entries add up to its tax exactly, less any credits, and tax only ever comes out of
money that was kept. The proofs don't show that a calculation finishes, that each route calls the right
one, that the right rows are loaded, or that the answer is stored and reported. The database checks
some of that, and the rest is only tested.

Below, a job is **up to date** unless it's from older books, and is still waiting for its next document
(see "Upgrading older books").

**Proved of a job's tax:**
- Once the money that's kept covers the lines, less credits, the job's entries add up to their tax
  exactly. Until then, they add up to no more than that.
- Tax comes only out of what's kept from a receipt. A voided or fully refunded one is left with none.
- Every cent that's kept is on a line or held, and none is held while a line isn't fully paid. No line
  is overpaid, and the tax on each is in proportion to how much of it is paid, to the nearest cent.
- Earlier money pays first, by its date and then by the order in which it was entered.
- A receipt is split among the lines in proportion to what's still unpaid on each, to within a cent.
  Its tax on a line is what it adds to that line's rounded tax.
- Money goes to the lines of the last invoice that isn't voided, or else of the last such quote. Any
  other line is left with nothing on it.
- The check on `restores` passes if, and only if, it names the replaced invoice that comes back, or it's
  left out and none does. Which of the two refusals is given is only tested.
- On a job that's up to date, a write-off or a request for a deposit adds no entry.

**Proved of its days:**
- The entries that are effective up to any day add up to what each receipt pays of each line as of
  that day, in gross and in tax. That tax comes only out of what had been received and kept by then.
- On a job that's up to date, a new receipt or adjustment changes none of those sums for a day before
  its own date.
- An entry is booked on its effective day or, if that's closed, on the first day that isn't.
- No entry is empty, and a document adds at most one for each receipt, line and day.

**Proved of lines and credits:**
- A quote's or an invoice's line has the price and the rate that were asked for, and its tax is that
  rate of that price, to the nearest cent.
- A credit takes no more than is left of a line, and one for all of that takes all of the tax. Refusing
  a credit that names the same line twice is only tested.
- A new credit isn't dated before all of the job's unvoided invoices. That it may be dated on the first
  one's day, or later, is only tested.
- If a line is taxed at its rate, to the nearest cent, then so is what a new credit leaves of it. That
  counts all of its credits, whatever their dates. Voiding a credit can leave the line off its rate.

**Proved of payments, refunds and transfers:**
- A payment's parts add up to it exactly. Parts that the bookkeeper gives are valid if, and only if,
  they add up and name 1 to 50 different jobs.
- A payment without parts pays what's due on each job in turn, and then what's written off. It overpays
  none unless it's more than all of that, and then the rest goes to the job that's given above. Finding
  those jobs and putting the oldest first is only tested.
- A receipt allows a refund or a transfer if, and only if, it isn't voided, isn't dated later, and has
  that much left. It then can't be voided until that refund or transfer is.
- Before a transfer's date, both jobs have kept what they had. From that day, one has exactly its
  amount less and the other exactly that much more.
- A job may change its customer if, and only if, it has no unvoided part of a payment and no unvoided
  transfer to or from it. So all that it takes along is its directly entered receipts, less refunds.

**Checked at run time:** A job's documents and lines are loaded in order of their ids, with none
twice. The database refuses any change that would break one of these:
- Documents, payments, lines, entries and closed periods are never changed or deleted.
- A new entry names a receipt and a quote's or invoice's line of its own job, and that job's latest
  document as its cause. It's effective on its receipt's date, or on the later date of one of the
  job's adjustments. It's booked on the day given above, and never in a closed period.
- Periods have no gap or overlap, the first has no start, and they're closed in order.
- A job's entries add up to its balance, and a paid job's tax is all collected.
- A payment's receipts add up to it, have its date, and are voided together. Until then, they're on
  its customer's jobs.
- A transfer has one receipt, of its date and amount, on another job. That has the same first receipt
  and payment as the one that it came from. The two are voided together, and before the one that it
  came from. Until then, both jobs are one customer's.
- No two customers have the same name, and a job's `customer` is its customer's name.

**Only tested:**
- A job's documents, lines and earlier entries are loaded, and each new entry is stored on the receipt,
  line and day that it was worked out for.
- A receipt's odd cents go to the right lines, and a job shows the right status and what's due.
- Reports, lists and `corrects_period_id` agree with the entries.
- A customer's sums are right, and their list of money agrees with their jobs on every day.
- Names are trimmed and composed, and correcting a job changes no amount, entry or report.
- The limits on a job's size and on dates hold, and the other refusals are given.
- Each role changes only what's its own, and no reply depends on another account's token.
- Requests that come at once take turns on their jobs and on the periods, and one customer's don't wait
  for another's locks. A crash or a retry enters nothing twice.
- Older books open with the same amounts.

Random histories of two jobs, with every kind of document and periods of varied lengths, are compared
with a plain model, entry by entry and report by report. So are histories of two customers' payments
and transfers, with and without jobs that move between them, payments of jobs that are partly written
off, and long chains of invoices and voids. The scripts in test/ run two copies at once, and a job with
the most lines and receipts, both alone and while other jobs are being paid. They also take two jobs to
the limit on size. The one in slow/, which is run by hand, pays 50 of the largest jobs at once.

## Running it for a business
`stet build` writes the program to tmp/main. It reads these settings from its environment:

| Setting | Meaning |
|-|-|
| `ADMIN_TOKEN` | The first owner's token, of at least 16 bytes |
| `DATABASE_URL` | The database, whose tables it makes itself. Several copies may share one |
| `SQL_POOL` | How many connections it has to the database. The default is 16 |
| `HOST`, `PORT` | Where it listens. The default is 127.0.0.1:8080 |
| `HOSTS` | The names that it answers to, once it's deployed |

### Upgrading older books
- If the older build has no payments, stop its copies first. It won't start again on the upgraded
  database. Stored jobs are given their customers, and no amount changes.
- Entries from before there were effective days stay effective on their receipts' dates. The job's next
  document of any kind brings it into line, and is the cause of the entries that do so.
- A job that's already over the limit on size takes nothing but voids until it's under. The first of
  those can take a minute.
- A name that a stored customer has exactly, such as "Ann " with its space, is left as it is and still
  means them.
- Under an older build, any owner could give out a token. It works until it's ended, and the books don't
  say who gave it. So to lock out such an owner, also end or replace every token that they could have
  taken.

## The code
`stet prove` proves the claims, and `stet test --scripts` runs the tests.

| Where | What's there |
|-|-|
| money, spread, ledger, balance, split and document, in src/ | The calculations and their types, which send no SQL |
| src/job.stet and src/job/ | What a job comes to, how it stood on earlier days, and what may be entered on it |
| src/proofs/ | The longer lemmas |
| books and entries, in src/ | Locking a job, and storing its documents and entries |
| src/database.stet | The migrations. The rules that the database keeps today are in src/database/rules.stet |
| src/access.stet | Who may change which tables |
| src/tests/ | The server's tests, in a file for each subject, with their shared helpers in support/ |
| src/model.tests | The plain model that random histories are compared with |

The other modules in src/ are mostly routes.
