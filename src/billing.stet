// The routes by which the owner says what a customer has to pay.
import json { Json }
import server/db { Tx }
import server/http { Created }
import server/verbs { Verbs }
import ./access { Owner }
import ./books
import ./document { CreditItem, Item, NewDate, Note, WithLines }
import ./money { Amount }

pub fn add_routes(edit router: http.Router<Text>) {
  router.change("POST /jobs/:id/quotes", add_quote)
  router.change("POST /jobs/:id/deposits", add_deposit)
  router.change("POST /jobs/:id/invoices", add_invoice)
  router.change("POST /jobs/:id/credits", add_credit)
  router.change("POST /jobs/:id/write-offs", add_write_off)
}

const max_lines = 100
type Items = List<Item> where 1 <= it.size <= max_lines

data NewQuote is Json { date: NewDate, lines: Items, note: Note = "" }

fn add_quote(owner: Owner, edit tx: Tx, id: Int, new: NewQuote) -> Created<WithLines> {
  books.enter(edit tx, owner.author, id, job => job.draft_quote(new.date, new.note, new.lines))
}

data NewAmount is Json { date: NewDate, amount: Amount, note: Note = "" }

// This asks for the money. A bookkeeper records it as a receipt when it comes.
fn add_deposit(owner: Owner, edit tx: Tx, id: Int, new: NewAmount) -> Created<WithLines> {
  books.enter(edit tx, owner.author, id, job => job.draft_deposit(new.date, new.note, new.amount))
}

data NewInvoice is Json { date: NewDate, lines: Items, note: Note = "", replaces: Int? = none }

fn add_invoice(owner: Owner, edit tx: Tx, id: Int, new: NewInvoice) -> Created<WithLines> {
  books.enter(
    edit tx,
    owner.author,
    id,
    job => job.draft_invoice(new.date, new.note, new.lines, new.replaces),
  )
}

type CreditItems = List<CreditItem> where 1 <= it.size <= max_lines

data NewCredit is Json { date: NewDate, lines: CreditItems, note: Note = "" }

fn add_credit(owner: Owner, edit tx: Tx, id: Int, new: NewCredit) -> Created<WithLines> {
  books.enter(edit tx, owner.author, id, job => job.draft_credit(new.date, new.note, new.lines))
}

fn add_write_off(owner: Owner, edit tx: Tx, id: Int, new: NewAmount) -> Created<WithLines> {
  books.enter(edit tx, owner.author, id, job => job.draft_write_off(new.date, new.note, new.amount))
}
