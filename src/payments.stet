// The routes for a customer's payments. Each part of one is a receipt on one of their jobs.
import error
import format
import json { Json }
import sql { Row }
import time { Date }
import server/db { Tx }
import server/http { Created, SignedIn }
import server/row
import server/row_ids { Id }
import server/verbs { Verbs }
import ./access { Bookkeeper, Payments }
import ./books
import ./customers
import ./document { Document, Draft, Label, NewDate, Note }
import ./money { Amount, Money }
import ./split { Part, Unpaid }

pub fn add_routes(edit router: http.Router<Text>) {
  router.query("GET /payments/:id", show_payment)
  router.with(books.long_change, group => {
    group.change("POST /customers/:id/payments", add_payment)
    group.change("POST /payments/:id/void", void_payment)
  })
}

data Payment is Json, Row {
  id: Id<Payments>,
  customer_id: Int,
  date: Date,
  amount: Money,
  note: Text,
  entered_by: Int,
  entered_at: Moment,
}

data WithReceipts is Json {
  payment: format.Flat<Payment>,
  is_voided: Bool,
  receipts: List<Document>,
}

fn with_receipts(edit tx: Tx, id: Int) -> WithReceipts {
  payment = error.found(tx.find<Payment>(access.payments(), id))

  // A receipt that refers to a transfer has the payment's money, but isn't one of its parts.
  receipts = tx.all<Document>(
    "select * from {books.documents()} listed where payment_id = {id} and refers_to is null order by id"
  )

  // They're only ever voided together.
  is_voided = receipts.any(receipt => receipt.voided_by is not none)
  WithReceipts { payment: format.Flat(payment), is_voided, receipts }
}

fn show_payment(_: SignedIn<Text>, edit tx: Tx, id: Int) -> WithReceipts {
  with_receipts(edit tx, id)
}

data NewPayment is Json { date: NewDate, amount: Amount, note: Note = "", parts: List<Part>? }

fn add_payment(by: Bookkeeper, edit tx: Tx, id: Int, new: NewPayment) -> Created<WithReceipts> {
  books.refuse_future(new.date)
  customers.must_exist(edit tx, id)
  parts = new.parts else split.in_turn(new.amount, unpaid_jobs(edit tx, by, id))
  split.refuse_bad_parts(new.amount, parts)

  locked = books.lock(edit tx, by.author, id, parts.map(part => part.job_id))
  payment_id = row.required(tx.execute_one<Int>("""
    insert into {access.payments_to_add(by)} (customer_id, date, amount, note, entered_by)
    values ({id}, {new.date}, {new.amount}, {new.note}, {by.author.account_id})
    returning id
    """))
  for part in parts {
    _ = locked.enter(edit tx, part.job_id, _ => Draft {
      kind: :receipt,
      date: new.date,
      amount: part.amount,
      note: new.note,
      payment_id,
    })
  }

  Created(with_receipts(edit tx, payment_id))
}

// Returns what's due or written off on the customer's jobs, by the date of each one's current
// invoice, or else quote. It stays so until the commit.
fn unpaid_jobs(edit tx: Tx, by: Bookkeeper, customer_id: Int) -> List<Unpaid> {
  books.lock_every_job(edit tx, by, customer_id)
  tx.all<Unpaid>("""
    select id as job_id, due, written_off from {access.jobs()}
    where customer_id = {customer_id} and (due > 0 or written_off > 0)
    order by (
      select basis.date from {books.documents()} basis
      where basis.job_id = job.id and basis.kind in ('invoice', 'quote') and basis.voided_by is null
      order by basis.kind = 'invoice' desc, basis.id desc limit 1), id
    """)
}

data NewVoid is Json { reason: Label }

fn void_payment(by: Bookkeeper, edit tx: Tx, id: Int, new: NewVoid) -> Created<WithReceipts> {
  voided = with_receipts(edit tx, id)
  _ = books.void_together(edit tx, by.author, voided.receipts, new.reason)
  Created(with_receipts(edit tx, id))
}
