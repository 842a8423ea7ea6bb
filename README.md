# Sales Tax as Paid

An HTTP invoicing service on Postgres, for a small business that owes sales tax only when its
customers pay. It spreads each payment over a job's lines, so that each period reports only the tax
that was collected. SPEC.md has the brief, and NOTES.md has the rules and the open questions.

## How it works
A **job** is one piece of work for one customer. Everything that's entered on it is a **document**:
a quote, a deposit, an invoice, a credit, a write-off, a receipt, a refund or a void.

After each one, the job's receipts are spread again, in date order, over the lines of its invoice,
or of its quote if it has no invoice yet. Each goes to the lines in proportion to what's open on
them. Any difference from what's been reported is added as **entries**, each of which names one
receipt, one line and the document that caused it. That's how a deposit moves from the quote to the
invoice.

An entry is reported in the **period** in which its money came in. If that one is closed, it's
reported in the next open one, as a correction.

## Running it
`stet build` writes the program to tmp/main. It needs Postgres 14 or later, and these settings:

| Setting | |
|-|-|
| `ADMIN_TOKEN` | The first owner's token, of at least 16 bytes |
| `DATABASE_URL` | The database, whose tables it makes itself. Several copies may share one |
| `HOST`, `PORT` | Where it listens. The default is 127.0.0.1:8080 |
| `HOSTS` | The names that it answers to, once it's deployed |

To try it on a development database:

    export ADMIN_TOKEN=$(openssl rand -hex 16)
    kit/bin/with-database tmp/main &

Once it's ready, add a bookkeeper and an accountant:

    call() { who=$1 route=$2; shift 2; curl -s "127.0.0.1:8080$route" -H "Authorization: Bearer $who" "$@"; echo; }
    OWNER=$ADMIN_TOKEN
    call $OWNER /accounts --json '{"name": "Bo", "role": "bookkeeper"}'
    call $OWNER /accounts --json '{"name": "Cy", "role": "accountant"}'
    BO=$(call $OWNER /accounts/2/token -X POST | cut -d'"' -f4)
    CY=$(call $OWNER /accounts/3/token -X POST | cut -d'"' -f4)

A deposit is paid on a quote at 20%, and the first quarter closes with a tax of 10.00:

    call $CY /periods --json '{"ends_on": "2026-03-31"}'
    call $CY /periods --json '{"ends_on": "2026-06-30"}'
    call $OWNER /jobs --json '{"customer": "Ann", "title": "Kitchen"}'
    call $OWNER /jobs/1/quotes --json '{"date": "2026-03-02", "lines": [{"description": "Cabinets", "net": 100, "rate": 20}]}'
    call $OWNER /jobs/1/deposits --json '{"date": "2026-03-02", "amount": 60}'
    call $BO /jobs/1/receipts --json '{"date": "2026-03-09", "amount": 60}'
    call $CY /periods/1/close -X POST

The final job has untaxed labor too. So the second quarter corrects the deposit's tax by -5.00, and
collects 15.00 from the last payment. Together, the quarters report the invoice's 20.00.

    call $OWNER /jobs/1/invoices --json '{"date": "2026-04-20", "lines": [{"description": "Cabinets", "net": 100, "rate": 20}, {"description": "Labor", "net": 120, "rate": 0}]}'
    call $BO /jobs/1/receipts --json '{"date": "2026-05-04", "amount": 180}'
    call $CY /periods/2
    call $CY '/periods/2/entries?is_correction=true'

## Routes
Amounts have two places, and a rate is a percentage with up to four. `net` is before tax, and
`amount`, `gross` and `total` include it. Any document may also have a `note`, such as a bank's
reference.

| Role | Route | Body |
|-|-|-|
| Owner | `POST /jobs` | `customer`, `title` |
| | `POST /jobs/:id/quotes` | `date`, and `lines` of `description`, `net` and `rate` |
| | `POST /jobs/:id/deposits` | `date`, `amount` |
| | `POST /jobs/:id/invoices` | As for a quote. To correct one, add `replaces` with its id |
| | `POST /jobs/:id/credits` | `date`, and `lines` of `line_id` and `net` |
| | `POST /jobs/:id/write-offs` | `date`, `amount` |
| | `POST /accounts` | `name`, `role` |
| | `POST` or `DELETE /accounts/:id/token` | None. The account's last token stops working |
| Bookkeeper | `POST /jobs/:id/receipts` | `date`, `amount` |
| | `POST /jobs/:id/refunds` | `receipt_id`, `date`, `amount` |
| Whichever enters that kind | `POST /documents/:id/void` | `reason` |
| Accountant | `POST /periods` | `ends_on`. It starts when the last one ends |
| | `POST /periods/:id/close` | None |
| | `DELETE /periods/:id` | None. It has to be the last, and open |

| Anyone who's signed in | Gets |
|-|-|
| `GET /periods/:id` | The `net` and `tax` to report, in all and by rate. `corrected_net` and `corrected_tax` are the part of those that corrects closed periods |
| `GET /periods/:id/entries?rate=&is_correction=` | The entries behind those amounts, with `receipt_id`, `line_id`, `cause_id` and `corrects_period_id` |
| `GET /documents/:id` | A receipt, a cause or any other document, with its lines |
| `GET /jobs/:id` | What's `paid`, `due`, `held` and `written_off`, and how each line and receipt stands |
| `GET /jobs?status=` | Jobs that are `new`, `quoted`, `invoiced`, `paid` or `written_off` |
| `GET /jobs/:id/documents`, `/jobs/:id/entries`, `/periods`, `/accounts` | Those lists |

A list has `items`, and a `next` to pass as `after`. A refusal has an `error`, and a 409 has a `code`
too. Send an `Idempotency-Key` header with a write, and a retry within a day isn't entered twice.

## What's proved, and what isn't
**Proved,** for any lines, any payments and any earlier entries, of a calculation that finishes:
- Once the payments cover the lines, the job's entries add up to its tax exactly. Until then, they
  add up to no more than that, and no more than the money received.
- Every cent that's kept is on a line or held, and none is held while a line is open. No receipt
  pays for more than was kept from it.
- If the lines' ids differ, none is overpaid, and the tax on each is in proportion to how much of it
  is paid, to the nearest cent.
- The step that applies write-offs leaves what's paid and its tax as they were.
- An entry's day is its receipt's, unless that's closed. Then it's the first day that isn't.
- A line's tax is its rate of its price, to the nearest cent. A credit takes no more than is left of
  a line, and one for all of that takes all of its tax.

**Checked by the database at each commit:** Documents, lines, entries and closed periods are never
changed or deleted. No entry is added to a closed period, and periods don't overlap. A job's entries
add up to its balance, and a paid job's tax is all collected.

**Only tested:** Finding a job's lines, payments and last closed day from what's stored, which the
proofs start from. Dividing a payment in proportion, storing the entries and their causes, and adding
them up in reports. Refusals, roles, races, crashes and retries. Random histories are compared with a
plain model, and the scripts in test/ run two copies at once, and a job with the most lines and
receipts.

## The code
In src/, money, spread, ledger, balance and job hold the rules, and use no database. books and entries
store what they decide, database has the tables, and access says who may change them. The rest are
mostly routes.
