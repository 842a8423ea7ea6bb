// The routes by which a bookkeeper records money.
import json { Json }
import server/db { Tx }
import server/http { Created }
import server/verbs { Verbs }
import ./access { Bookkeeper }
import ./books
import ./document { Draft, NewDate, Note, WithLines }
import ./money { Amount }

pub fn add_routes(edit router: http.Router<Text>) {
  router.change("POST /jobs/:id/receipts", add_receipt)
  router.change("POST /jobs/:id/refunds", add_refund)
}

data NewReceipt is Json { date: NewDate, amount: Amount, note: Note = "" }

fn add_receipt(by: Bookkeeper, edit tx: Tx, id: Int, new: NewReceipt) -> Created<WithLines> {
  books.enter(edit tx, by.author, id, _ => Draft {
    kind: :receipt,
    date: new.date,
    amount: new.amount,
    note: new.note,
  })
}

data NewRefund is Json { receipt_id: Int, date: NewDate, amount: Amount, note: Note = "" }

fn add_refund(by: Bookkeeper, edit tx: Tx, id: Int, new: NewRefund) -> Created<WithLines> {
  books.enter(
    edit tx,
    by.author,
    id,
    job => job.draft_outflow(:refund, new.date, new.note, new.amount, new.receipt_id),
  )
}
