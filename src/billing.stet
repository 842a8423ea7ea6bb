// The routes by which the owner says what a customer has to pay.
import json { Json }
import time { Date }
import server/db { Tx }
import server/http { Created }
import server/verbs { Verbs }
import ./access { Owner }
import ./books
import ./document { Item, Note, WithLines }

pub fn add_routes(edit router: http.Router<Text>) {
  router.change("POST /jobs/:id/quotes", add_quote)
  router.change("POST /jobs/:id/invoices", add_invoice)
}

const max_lines = 100
type Items = List<Item> where 1 <= it.size <= max_lines

data NewQuote is Json { date: Date, lines: Items, note: Note = "" }

fn add_quote(owner: Owner, edit tx: Tx, id: Int, new: NewQuote) -> Created<WithLines> {
  books.enter(edit tx, owner.author, id, job => job.draft_quote(new.date, new.note, new.lines))
}

data NewInvoice is Json { date: Date, lines: Items, note: Note = "", replaces: Int? = none }

fn add_invoice(owner: Owner, edit tx: Tx, id: Int, new: NewInvoice) -> Created<WithLines> {
  books.enter(
    edit tx,
    owner.author,
    id,
    job => job.draft_invoice(new.date, new.note, new.lines, new.replaces),
  )
}
