// The routes that show customers. Jobs that give exactly the same name belong to one.
import error
import json { Json }
import sql { Row }
import server/db { Page, Tx }
import server/http { SignedIn }
import server/owned
import server/verbs { Verbs }
import ./access
import ./money { Money }

pub fn add_routes(edit router: http.Router<Text>) {
  router.read("GET /customers", list_customers)
  router.read("GET /customers/:id", show_customer)
}

pub fn must_exist(edit tx: Tx, id: Int) {
  _ = error.found(tx.one<Int>("select id from {access.customers()} where id = {id}"))
}

// A job's customer never changes, so this needs no lock.
pub fn of_job(edit tx: Tx, job_id: Int) -> Int {
  error.found(tx.one<Int>("select customer_id from {access.jobs()} where id = {job_id}"))
}

data Customer is Json, Row { id: Int, name: Text, received: Money, due: Money, held: Money }

fn with_totals() -> sql.Rows<Customer> {
  """
    select customer.id, customer.name, totals.* from {access.customers()}
    cross join lateral (
      select coalesce(sum(received), 0) as received, coalesce(sum(due), 0) as due,
        coalesce(sum(held), 0) as held
      from {access.jobs()} where job.customer_id = customer.id) totals
    """
}

fn list_customers(_: SignedIn<Text>, paging: owned.Wanted<100>) -> Page<Customer> {
  db.page<Customer>(with_totals(), "id", paging.page())
}

fn show_customer(_: SignedIn<Text>, id: Int) -> Customer {
  error.found(db.find<Customer>(with_totals(), id))
}
