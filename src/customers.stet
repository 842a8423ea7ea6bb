// The routes that show customers. Jobs that give the same `Name` belong to one.
import error
import json { Json }
import sql { Row }
import time { Date }
import unicode
import server/db { Page, Tx }
import server/http { SignedIn }
import server/owned
import server/row
import server/verbs { Verbs }
import ./access { Owner }
import ./books
import ./document { Label }
import ./money { Money }

pub fn add_routes(edit router: http.Router<Text>) {
  router.read("GET /customers", list_customers)
  router.read("GET /customers/:id", show_customer)
  router.query("GET /customers/:id/money", list_money)
}

pub fn must_exist(edit tx: Tx, id: Int) {
  _ = error.found(tx.one<Int>("select id from {access.customers()} where id = {id}"))
}

// A customer's name, as it's matched, stored and shown.
pub check Name { pub text: Label }

// Trims and composes what the owner typed. Older books may have a customer whose name is in another
// form, and exactly that name still means them.
pub fn name_for(edit tx: Tx, typed: Str) -> Name {
  tidy = unicode.nfc(unicode.trim(typed))
  stored = if tidy == typed {
    none
  } else {
    tx.one<Text>("select name from {access.customers()} where name = {typed}")
  }

  text = Label.of(stored else tidy)
    else fail error.with_field(error.bad_request("must have 1 to 200 characters"), "customer")
  Name { text }
}

// Returns the id of the customer with exactly this name, who is added if there's none, so that a
// job can be given to them. This waits for `books.lock_every_job`, so call it before locking any
// job.
pub fn to_join(edit tx: Tx, owner: Owner, name: Name) -> Int {
  // Looking first keeps a known customer from using up an id.
  tx.execute("""
    insert into {access.customers_to_add(owner)} (name) select {name.text}
    where not exists (select 1 from {access.customers()} known where known.name = {name.text})
    on conflict do nothing
    """)
  row.required(
    tx.one<Int>(
      "select id from {access.customers_to_add(owner)} where name = {name.text} for share"
    )
  )
}

// This takes no lock, so the job may be corrected meanwhile. `books.lock` checks it again.
pub fn of_job(edit tx: Tx, job_id: Int) -> Int {
  error.found(tx.one<Int>("select customer_id from {access.jobs()} where id = {job_id}"))
}

data Customer is Json, Row { id: Int, name: Text, received: Money, due: Money, held: Money }

fn with_totals(least_jobs: Int = 0) -> sql.Rows<Customer> {
  """
    select customer.id, customer.name, totals.* from {access.customers()}
    cross join lateral (
      select coalesce(sum(received), 0) as received, coalesce(sum(due), 0) as due,
        coalesce(sum(held), 0) as held
      from {access.jobs()} where job.customer_id = customer.id having count(*) >= {least_jobs}) totals
    """
}

fn list_customers(_: SignedIn<Text>, paging: owned.Wanted<100>) -> Page<Customer> {
  db.page<Customer>(with_totals(least_jobs: 1), "id", paging.page())
}

fn show_customer(_: SignedIn<Text>, id: Int) -> Customer {
  error.found(db.find<Customer>(with_totals(), id))
}

// Money that really crossed the bank account. A payment's `id` is its own, and not a document's.
data Movement is Json, Row { kind: Text, id: Int, date: Date, amount: Money, note: Text }

fn list_money(
  _: SignedIn<Text>,
  edit tx: Tx,
  id: Int,
  paging: owned.Wanted<100>,
) -> Page<Movement> {
  must_exist(edit tx, id)

  // A payment's parts are voided together, and only once none of its money stands elsewhere.
  rows: sql.Rows<Movement> = """
    select 'payment' as kind, id, date, amount, note from {access.payments()}
    where customer_id = {id} and exists (select 1 from {books.documents()} part
      where part.payment_id = payment.id and part.voided_by is null)
    union all
    select kind, id, date, amount, note from {books.documents()} listed
    where job_id in (select job.id from {access.jobs()} where job.customer_id = {id})
      and voided_by is null
      and (kind = 'refund' or kind = 'receipt' and payment_id is null and refers_to is null)
    """
  tx.page<Movement>(rows, "date, kind, id", paging.page())
}
