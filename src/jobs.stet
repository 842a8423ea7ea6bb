// The routes for jobs. A job is one piece of work for one customer.
import error
import format
import json { Json }
import sql { Row }
import time { Date }
import server/db { Page, Tx }
import server/http { Created, SignedIn }
import server/owned
import server/row
import server/row_ids { Id }
import server/verbs { Verbs }
import ./access { Jobs, Owner }
import ./balance { Balance, Status }
import ./books
import ./document { Label }
import ./entries
import ./money { Money, Rate }

pub fn add_routes(edit router: http.Router<Text>) {
  router.change("POST /jobs", add_job)
  router.change("PATCH /jobs/:id", correct_job)
  router.read("GET /jobs", list_jobs)
  router.query("GET /jobs/:id", show_job)
}

data NewJob is Json { customer: Label, title: Label }

data Summary is Json, Row {
  id: Id<Jobs>,
  customer_id: Int,
  customer: Text,
  title: Text,
  balance: format.Flat<Balance>,
}

fn add_job(owner: Owner, edit tx: Tx, new: NewJob) -> Created<Summary> {
  // Looking first keeps a known customer from using up an id.
  tx.execute("""
    insert into {access.customers_to_add(owner)} (name) select {new.customer}
    where not exists (select 1 from {access.customers()} known where known.name = {new.customer})
    on conflict do nothing
    """)

  // `for share` waits for `books.lock_every_job`.
  Created(row.required(tx.execute_one<Summary>("""
    insert into {access.jobs_to_change(owner.author)} (customer_id, customer, title)
    values ((select id from {access.customers_to_add(owner)} where name = {new.customer} for share),
      {new.customer}, {new.title})
    returning *
    """)))
}

data Correction is Json { title: Label }

// This adds no document, so the job's amounts and entries stay as they are.
fn correct_job(owner: Owner, edit tx: Tx, id: Int, new: Correction) -> Summary {
  error.found(
    tx.execute_one<Summary>(
      "update {access.jobs_to_change(owner.author)} set title = {new.title} where id = {id} returning *"
    )
  )
}

data Filter is http.Query { status: Status? = none, customer_id: Int? = none }

fn list_jobs(_: SignedIn<Text>, filter: Filter, paging: owned.Wanted<100>) -> Page<Summary> {
  var rows = access.jobs()
  if filter.status is some(status) { rows = rows.where("status = {status}") }
  if filter.customer_id is some(id) { rows = rows.where("customer_id = {id}") }
  db.page<Summary>(rows, "id", paging.page())
}

data LineBalance is Json {
  id: Int,
  description: Text,
  rate: Rate,
  total: Money,
  tax: Money,
  paid: Money,
  tax_collected: Money,
}

data ReceiptBalance is Json {
  id: Int,
  date: Date,
  first_receipt_id: Int?,
  payment_id: Int?,
  received: Money,
  held: Money,
}

data Details is Json {
  summary: format.Flat<Summary>,
  lines: List<LineBalance>,
  receipts: List<ReceiptBalance>,
}

fn show_job(_: SignedIn<Text>, edit tx: Tx, id: Int) -> Details {
  summary = error.found(tx.find<Summary>(access.jobs(), id))
  (job, posted) = (books.load(edit tx, id), entries.totals(edit tx, id))

  lines = job.charges().map(charge => {
    line = job.line(charge.line_id)
    shares = posted.filter(share => share.line_id == charge.line_id)
    LineBalance {
      id: charge.line_id,
      description: line.description,
      rate: line.rate,
      total: charge.gross,
      tax: charge.tax,
      paid: shares.sum(share => share.gross),
      tax_collected: shares.sum(share => share.tax),
    }
  })

  var spent = Map<Int, Money>()
  for share in posted { spent.get_or_insert(share.receipt_id, 0) += share.gross }
  receipts = job.payments().map(payment => {
    receipt = job.document(payment.receipt_id)
    ReceiptBalance {
      id: payment.receipt_id,
      date: receipt.date,
      first_receipt_id: receipt.first_receipt_id,
      payment_id: receipt.payment_id,
      received: payment.amount,
      held: payment.amount - (spent.get(payment.receipt_id) else 0),
    }
  })

  Details { summary: format.Flat(summary), lines, receipts }
}
