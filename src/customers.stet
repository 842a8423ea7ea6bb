// The routes that show customers. Jobs that give exactly the same name belong to one.
import error
import json { Json }
import sql { Row }
import time { Date }
import server/db { Page, Tx }
import server/http { SignedIn }
import server/owned
import server/verbs { Verbs }
import ./access
import ./books
import ./money { Money }

pub fn add_routes(edit router: http.Router<Text>) {
  router.read("GET /customers", list_customers)
  router.read("GET /customers/:id", show_customer)
  router.query("GET /customers/:id/money", list_money)
}

pub fn must_exist(edit tx: Tx, id: Int) {
  _ = error.found(tx.one<Int>("select id from {access.customers()} where id = {id}"))
}

// A job's customer never changes, so this needs no lock.
pub fn of_job(edit tx: Tx, job_id: Int) -> Int {
  error.found(tx.one<Int>("select customer_id from {access.jobs()} where id = {job_id}"))
}

data Customer is Json, Row { id: Int, name: Text, received: Money, due: Money, held: Money }

fn with_totals() -> sql.Rows<Customer> {
  """
    select customer.id, customer.name, totals.* from {access.customers()}
    cross join lateral (
      select coalesce(sum(received), 0) as received, coalesce(sum(due), 0) as due,
        coalesce(sum(held), 0) as held
      from {access.jobs()} where job.customer_id = customer.id) totals
    """
}

fn list_customers(_: SignedIn<Text>, paging: owned.Wanted<100>) -> Page<Customer> {
  db.page<Customer>(with_totals(), "id", paging.page())
}

fn show_customer(_: SignedIn<Text>, id: Int) -> Customer {
  error.found(db.find<Customer>(with_totals(), id))
}

// Money that really crossed the bank account. A payment's `id` is its own, and not a document's.
data Movement is Json, Row { kind: Text, id: Int, date: Date, amount: Money, note: Text }

fn list_money(
  _: SignedIn<Text>,
  edit tx: Tx,
  id: Int,
  paging: owned.Wanted<100>,
) -> Page<Movement> {
  must_exist(edit tx, id)

  // A payment's parts are voided together, and only once none of its money stands elsewhere.
  rows: sql.Rows<Movement> = """
    select 'payment' as kind, id, date, amount, note from {access.payments()}
    where customer_id = {id} and exists (select 1 from {books.documents()} part
      where part.payment_id = payment.id and part.voided_by is null)
    union all
    select kind, id, date, amount, note from {books.documents()} listed
    where job_id in (select job.id from {access.jobs()} where job.customer_id = {id})
      and voided_by is null
      and (kind = 'refund' or kind = 'receipt' and payment_id is null and refers_to is null)
    """
  tx.page<Movement>(rows, "date, kind, id", paging.page())
}
