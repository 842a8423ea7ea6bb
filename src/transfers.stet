// Moves money between a customer's jobs. A transfer takes it off one, and a receipt puts it on the
// other.
import error
import json { Json }
import server/db { Tx }
import server/http { Created }
import server/verbs { Verbs }
import ./access { Bookkeeper }
import ./books
import ./customers
import ./document { Draft, NewDate, Note, WithLines }
import ./money { Amount }
import ./refusal

pub fn add_routes(edit router: http.Router<Text>) {
  router.with(books.long_change, group => group.change("POST /jobs/:id/transfers", add_transfer))
}

data NewTransfer is Json {
  receipt_id: Int,
  to_job_id: Int,
  date: NewDate,
  amount: Amount,
  note: Note = "",
}

fn add_transfer(by: Bookkeeper, edit tx: Tx, id: Int, new: NewTransfer) -> Created<WithLines> {
  customer_id = customers.of_job(edit tx, id)
  if new.to_job_id == id {
    fail error.with_field(error.bad_request("is the receipt's own job"), "to_job_id")
  }

  // The refusal names the other job, even if it's this one whose customer has just been corrected.
  locked = books.lock(edit tx, by.author, customer_id, [id, new.to_job_id]) catch e {
    fail if e.code == "other_customer" { refusal.other_customer(new.to_job_id) } else { e }
  }

  transfer_id = locked.enter(
    edit tx,
    id,
    job => job.draft_outflow(:transfer, new.date, new.note, new.amount, new.receipt_id),
  )

  (transfer, source) = (books.find(edit tx, transfer_id), books.find(edit tx, new.receipt_id))
  _ = locked.enter(edit tx, new.to_job_id, _ => Draft.of_moved_money(transfer, source))
  Created(books.with_lines(edit tx, transfer_id))
}
