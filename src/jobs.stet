// The routes for jobs. A job is one piece of work for one customer.
import json { Json }
import sql { Row }
import server/db { Tx }
import server/http { Created }
import server/row
import server/row_ids { Id }
import server/verbs { Verbs }
import ./access { Jobs, Owner }
import ./document { Label }

pub fn add_routes(edit router: http.Router<Text>) { router.change("POST /jobs", add_job) }

data NewJob is Json { customer: Label, title: Label }
data JobRow is Json, Row { id: Id<Jobs>, customer: Text, title: Text }

fn add_job(owner: Owner, edit tx: Tx, new: NewJob) -> Created<JobRow> {
  Created(row.required(tx.execute_one<JobRow>("""
    insert into {access.jobs_to_change(owner.author)} (customer, title)
    values ({new.customer}, {new.title}) returning *
    """)))
}
