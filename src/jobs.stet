// The routes for jobs. A job is one piece of work for one customer.
import error
import format
import json { Json }
import sql { Row }
import time { Date }
import server/db { Page, Tx }
import server/http { Created, SignedIn }
import server/owned
import server/row
import server/row_ids { Id }
import server/verbs { Verbs }
import ./access { Jobs, Owner }
import ./balance { Balance, Status }
import ./books
import ./customers
import ./document { Label }
import ./entries
import ./money { Money, Rate }

pub fn add_routes(edit router: http.Router<Text>) {
  router.change("POST /jobs", add_job)
  router.change("PATCH /jobs/:id", correct_job)
  router.read("GET /jobs", list_jobs)
  router.query("GET /jobs/:id", show_job)
}

data NewJob is Json { customer: Text, title: Label }

data Summary is Json, Row {
  id: Id<Jobs>,
  customer_id: Int,
  customer: Text,
  title: Text,
  balance: format.Flat<Balance>,
}

fn add_job(owner: Owner, edit tx: Tx, new: NewJob) -> Created<Summary> {
  name = customers.name_for(edit tx, new.customer)
  customer_id = customers.to_join(edit tx, owner, name)
  Created(row.required(tx.execute_one<Summary>("""
    insert into {access.jobs_to_change(owner.author)} (customer_id, customer, title)
    values ({customer_id}, {name.text}, {new.title}) returning *
    """)))
}

data Correction { customer: Text?, title: Label? }
Correction is Json { null_is_none = false }

// This adds no document, so the job's amounts and entries stay as they are.
fn correct_job(owner: Owner, edit tx: Tx, id: Int, new: Correction) -> Summary {
  if new.customer is none and new.title is none {
    fail error.bad_request("give a customer, a title or both")
  }

  name = new.customer.map(typed => customers.name_for(edit tx, typed))
  books.must_exist(edit tx, id)
  customer_id = name.map(given => customers.to_join(edit tx, owner, given))

  // With the job locked, no payment or transfer can reach it between this check and the commit.
  jobs = access.jobs_to_change(owner.author)
  before = error.found(tx.find_for_update<Summary>(jobs, id))
  after = Summary {
    ..before,
    customer_id: customer_id else before.customer_id,
    customer: name?.text else before.customer,
    title: new.title else before.title,
  }

  if after.customer_id != before.customer_id { books.load(edit tx, id).refuse_if_money_is_shared() }
  tx.save(jobs, before, after)
  after
}

data Filter is http.Query { status: Status? = none, customer_id: Int? = none }

fn list_jobs(_: SignedIn<Text>, filter: Filter, paging: owned.Wanted<100>) -> Page<Summary> {
  var rows = access.jobs()
  if filter.status is some(status) { rows = rows.where("status = {status}") }
  if filter.customer_id is some(id) { rows = rows.where("customer_id = {id}") }
  db.page<Summary>(rows, "id", paging.page())
}

data LineBalance is Json {
  id: Int,
  description: Text,
  rate: Rate,
  total: Money,
  tax: Money,
  paid: Money,
  tax_collected: Money,
}

data ReceiptBalance is Json {
  id: Int,
  date: Date,
  first_receipt_id: Int?,
  payment_id: Int?,
  received: Money,
  held: Money,
}

data Details is Json {
  summary: format.Flat<Summary>,
  lines: List<LineBalance>,
  receipts: List<ReceiptBalance>,
}

fn show_job(_: SignedIn<Text>, edit tx: Tx, id: Int) -> Details {
  summary = error.found(tx.find<Summary>(access.jobs(), id))
  (job, posted) = (books.load(edit tx, id), entries.sums(edit tx, id))

  lines = job.charges().map(charge => {
    line = job.line(charge.line_id)
    shares = posted.filter(share => share.line_id == charge.line_id)
    LineBalance {
      id: charge.line_id,
      description: line.description,
      rate: line.rate,
      total: charge.gross,
      tax: charge.tax,
      paid: shares.sum(share => share.gross),
      tax_collected: shares.sum(share => share.tax),
    }
  })

  var spent = Map<Int, Money>()
  for share in posted { spent.get_or_insert(share.receipt_id, 0) += share.gross }
  receipts = job.kept_receipts().map(kept => {
    receipt = job.document(kept.receipt_id)
    ReceiptBalance {
      id: kept.receipt_id,
      date: receipt.date,
      first_receipt_id: receipt.first_receipt_id,
      payment_id: receipt.payment_id,
      received: kept.amount,
      held: kept.amount - (spent.get(kept.receipt_id) else 0),
    }
  })

  Details { summary: format.Flat(summary), lines, receipts }
}
