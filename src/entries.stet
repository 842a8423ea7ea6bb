// The ledger's rows. Each is an amount of tax to report, on one line and from one receipt.
import json { Json }
import sql { Row }
import time { Date }
import server/db { Page, Tx }
import server/http { SignedIn }
import server/owned
import server/verbs { Verbs }
import ./access { Author }
import ./books
import ./document { Kind }
import ./job { Job }
import ./money { Money, Rate }
import ./periods
import ./spread { Share }

pub fn add_routes(edit router: http.Router<Text>) {
  router.query("GET /jobs/:id/entries", list_for_job)
  router.query("GET /periods/:id/entries", list_for_period)
}

// What one entry, or several together, put on one line from one receipt.
pub data Sum is Row { receipt_id: Int, line_id: Int, gross: Money, tax: Money }

// A share as it's stored. It's effective on its receipt's date, unless it's deferred to a later
// one.
data Stored is Row { sum: Sum, deferred_to: Date? }

const key: Sql = "receipt_id, line_id"
const day_key: Sql = "{key}, deferred_to"
const amounts: Sql = "sum(gross) as gross, sum(tax) as tax"
const is_not_nothing: Sql = "(sum(gross) <> 0 or sum(tax) <> 0)"

// Returns what the job's entries add up to over all days, for each receipt and line.
pub fn sums(edit tx: Tx, job_id: Int) -> List<Sum> {
  // Sorting first keeps Postgres from hashing the groups, which spills to disk on a large job.
  tx.all<Sum>("""
    select {key}, {amounts}
    from (select {key}, gross, tax from {access.entries()}
      where job_id = {job_id} order by {key}) sorted
    group by {key} having {is_not_nothing} order by {key}
    """)
}

// Returns what the job's entries add up to, for each receipt, line and effective day.
pub fn posted(edit tx: Tx, job: Job) -> List<Share> {
  dates = dates_of(job)

  // Nothing is deferred on such a job. One column less is quicker to sort and to read, even than a
  // null in its place.
  if not job.ever_had_adjustment() {
    return sums(edit tx, job.id).map(sum => sum.as_share(dates, deferred_to: none))
  }

  by_day = tx.all<Stored>("""
    select {day_key}, {amounts}
    from (select {day_key}, gross, tax from {access.entries()}
      where job_id = {job.id} order by {day_key} nulls first) sorted
    group by {day_key} having {is_not_nothing} order by {day_key} nulls first
    """)
  by_day.map(stored => stored.sum.as_share(dates, stored.deferred_to))
}

fn Sum.as_share(self, dates: Map<Int, Date>, deferred_to: Date?) -> Share {
  day = deferred_to else dates.get(@receipt_id) else panic("an entry's receipt is one of its job's")
  Share { receipt_id: @receipt_id, line_id: @line_id, effective_on: day, gross: @gross, tax: @tax }
}

fn dates_of(job: Job) -> Map<Int, Date> {
  Map.of(job.documents, document => (document.id.value, document.date))
}

data NewEntry is Row { job_id: Int, cause_id: Int, booked_on: Date, share: Stored }

// `cause_id` is the document that made these entries necessary.
pub fn post(edit tx: Tx, author: Author, job: Job, cause_id: Int, shares: [Share]) {
  new = book(job, cause_id, shares, periods.closed_through(edit tx))
  _ = tx.insert_all(access.entries_to_add(author), new)
}

fn book(job: Job, cause_id: Int, shares: [Share], closed: Date?) -> List<NewEntry> {
  claim result.size == shares.size
    and every at, entry in result { is_stored_as(job, shares[at], entry.share) }
  claim every entry in result { entry.job_id == job.id and entry.cause_id == cause_id }

  // Each entry goes by its own effective day, and none lands in a closed period.
  claim every at, entry in result {
    entry.booked_on == periods.booking_day(shares[at].effective_on, closed)
  }

  claim if closed is some(last) {
    every entry in result { entry.booked_on > last }
  }

  dates = dates_of(job)
  shares.map(share => {
    received_on = dates.get(share.receipt_id) else panic("a share's receipt is one of its job's")
    NewEntry {
      job_id: job.id,
      cause_id,
      booked_on: periods.booking_day(share.effective_on, closed),
      share: Stored {
        sum: Sum {
          receipt_id: share.receipt_id,
          line_id: share.line_id,
          gross: share.gross,
          tax: share.tax,
        },
        deferred_to: if share.effective_on == received_on { none } else { share.effective_on },
      },
    }
  })
}

spec fn is_stored_as(job: Job, share: Share, stored: Stored) -> Bool {
  (stored.sum.receipt_id, stored.sum.line_id) == (share.receipt_id, share.line_id)
    and (stored.sum.gross, stored.sum.tax) == (share.gross, share.tax)
    and any receipt in job.documents {
      receipt.id.value == share.receipt_id
        and (stored.deferred_to else receipt.date) == share.effective_on
    }
}

const effective_on: Sql = "coalesce(entry.deferred_to, receipt.date)"

// An entry is a correction if its effective day was closed, so that it was booked on a later one.
pub const is_correction: Sql = "(entry.booked_on > {effective_on})"

data Entry is Row {
  id: Int,
  job_id: Int,
  effective_on: Date,
  booked_on: Date,
  period_id: Int?,           // none until the accountant adds a period that has that day
  corrects_period_id: Int?,  // its effective day's period, if that was already closed
  net: Money,
  tax: Money,
  gross: Money,
  receipt_id: Int,
  received_on: Date,
  first_receipt_id: Int,
  payment_id: Int?,
  line_id: Int,
  line_document_id: Int,
  description: Text,
  rate: Rate,
  cause_id: Int,
  cause_kind: Kind,
  is_correction: Bool = false,  // for the filter, and not shown
}

Entry is Json {
  writes_null = true
  skip is_correction
}

fn traced() -> sql.Rows<Entry> {
  """
    select entry.id, entry.job_id, {effective_on} as effective_on, entry.booked_on,
      entry.gross - entry.tax as net, entry.tax, entry.gross, entry.receipt_id,
      receipt.date as received_on, coalesce(receipt.origin_id, receipt.id) as first_receipt_id,
      receipt.payment_id, entry.line_id, line.document_id as line_document_id,
      line.description, line.rate, entry.cause_id, cause.kind as cause_kind,
      {is_correction} as is_correction,
      (select id from {access.periods()} where period.ends_on >= entry.booked_on
        order by period.ends_on limit 1) as period_id,
      (select id from {access.periods()}
        where {is_correction} and period.ends_on >= {effective_on}
        order by period.ends_on limit 1) as corrects_period_id
    from {access.entries()}
    join {access.documents()} receipt on receipt.id = entry.receipt_id
    join {access.documents()} cause on cause.id = entry.cause_id
    join {access.lines()} on line.id = entry.line_id
    """
}

fn list_for_job(_: SignedIn<Text>, edit tx: Tx, id: Int, paging: owned.Wanted<500>) -> Page<Entry> {
  books.must_exist(edit tx, id)
  tx.page<Entry>(traced().where("job_id = {id}"), "id", paging.page())
}

data Filter is http.Query { rate: Rate? = none, is_correction: Bool? = none }

// With these filters, each amount in a period's report has a list of entries that adds up to it.
fn list_for_period(
  _: SignedIn<Text>,
  edit tx: Tx,
  id: Int,
  filter: Filter,
  paging: owned.Wanted<500>,
) -> Page<Entry> {
  period = periods.find(edit tx, id)
  var rows = traced().where("booked_on <= {period.ends_on}")
  if period.starts_on is some(start) { rows = rows.where("booked_on >= {start}") }
  if filter.rate is some(rate) { rows = rows.where("rate = {rate}") }
  if filter.is_correction is some(wanted) { rows = rows.where("is_correction = {wanted}") }
  tx.page<Entry>(rows, "booked_on, id", paging.page())
}
