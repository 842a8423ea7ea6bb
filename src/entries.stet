// The ledger's rows. Each is an amount of tax to report, on one line and from one receipt.
import json { Json }
import sql { Row }
import time { Date }
import server/db { Page, Tx }
import server/http { SignedIn }
import server/owned
import server/verbs { Verbs }
import ./access { Author }
import ./books
import ./document { Kind }
import ./money { Money, Rate }
import ./periods
import ./spread { Share }

pub fn add_routes(edit router: http.Router<Text>) {
  router.query("GET /jobs/:id/entries", list_for_job)
  router.query("GET /periods/:id/entries", list_for_period)
}

// An entry that was stored before there were effective days has none, and goes by its receipt's.
pub const effective_on: Sql = "coalesce(entry.effective_on, receipt.date)"

// Returns what the job's entries add up to, for each receipt, line and effective day.
pub fn posted(edit tx: Tx, job_id: Int) -> List<Share> {
  tx.all<Share>("""
    select receipt_id, line_id, {effective_on} as effective_on, sum(gross) as gross, sum(tax) as tax
    from {access.entries()}
    join {access.documents()} receipt on receipt.id = entry.receipt_id and receipt.job_id = {job_id}
    where entry.job_id = {job_id}
    group by 1, 2, 3 having (sum(gross), sum(tax)) <> (0, 0)
    order by 1, 2, 3
    """)
}

data NewEntry is Row { job_id: Int, cause_id: Int, booked_on: Date, share: Share }

// `cause_id` is the document that made these entries necessary.
pub fn post(edit tx: Tx, author: Author, job_id: Int, cause_id: Int, shares: [Share]) {
  new = book(job_id, cause_id, shares, periods.closed_through(edit tx))
  _ = tx.insert_all(access.entries_to_add(author), new)
}

fn book(job_id: Int, cause_id: Int, shares: [Share], closed: Date?) -> List<NewEntry> {
  claim result.map(entry => entry.share) == shares
  claim every entry in result { entry.job_id == job_id and entry.cause_id == cause_id }

  // Each entry goes by its own effective day, and none lands in a closed period.
  claim every entry in result {
    entry.booked_on == periods.booking_day(entry.share.effective_on, closed)
  }

  claim if closed is some(last) {
    every entry in result { entry.booked_on > last }
  }

  shares.map(share => NewEntry {
    job_id,
    cause_id,
    booked_on: periods.booking_day(share.effective_on, closed),
    share,
  })
}

data Entry is Row {
  id: Int,
  job_id: Int,
  effective_on: Date,
  booked_on: Date,
  period_id: Int?,           // none until the accountant adds a period that has that day
  corrects_period_id: Int?,  // its effective day's period, if that was already closed
  net: Money,
  tax: Money,
  gross: Money,
  receipt_id: Int,
  received_on: Date,
  line_id: Int,
  line_document_id: Int,
  description: Text,
  rate: Rate,
  cause_id: Int,
  cause_kind: Kind,
}

Entry is Json { writes_null = true }

fn traced() -> sql.Rows<Entry> {
  """
    select entry.id, entry.job_id, {effective_on} as effective_on, entry.booked_on,
      entry.gross - entry.tax as net, entry.tax, entry.gross, entry.receipt_id,
      receipt.date as received_on, entry.line_id, line.document_id as line_document_id,
      line.description, line.rate, entry.cause_id, cause.kind as cause_kind,
      (select id from {access.periods()} where period.ends_on >= entry.booked_on
        order by period.ends_on limit 1) as period_id,
      (select id from {access.periods()}
        where entry.booked_on > {effective_on} and period.ends_on >= {effective_on}
        order by period.ends_on limit 1) as corrects_period_id
    from {access.entries()}
    join {access.documents()} receipt on receipt.id = entry.receipt_id
    join {access.documents()} cause on cause.id = entry.cause_id
    join {access.lines()} on line.id = entry.line_id
    """
}

fn list_for_job(_: SignedIn<Text>, edit tx: Tx, id: Int, paging: owned.Wanted<500>) -> Page<Entry> {
  books.must_exist(edit tx, id)
  tx.page<Entry>(traced().where("job_id = {id}"), "id", paging.page())
}

data Filter is http.Query { rate: Rate? = none, is_correction: Bool? = none }

// With these filters, each amount in a period's report has a list of entries that adds up to it.
fn list_for_period(
  _: SignedIn<Text>,
  edit tx: Tx,
  id: Int,
  filter: Filter,
  paging: owned.Wanted<500>,
) -> Page<Entry> {
  period = periods.find(edit tx, id)
  var rows = traced().where("booked_on <= {period.ends_on}")
  if period.starts_on is some(start) { rows = rows.where("booked_on >= {start}") }
  if filter.rate is some(rate) { rows = rows.where("rate = {rate}") }
  if filter.is_correction is some(wanted) {
    rows = rows.where("(booked_on > effective_on) = {wanted}")
  }

  tx.page<Entry>(rows, "booked_on, id", paging.page())
}
