// The routes that show a document of any kind, or void one.
import error
import json { Json }
import time
import server/db { Page, Tx }
import server/http { Created, SignedIn }
import server/owned
import server/verbs { Verbs }
import ./access { Author }
import ./books
import ./document { Document, Label, WithLines }
import ./refusal

pub fn add_routes(edit router: http.Router<Text>) {
  router.query("GET /documents/:id", show_document)
  router.query("GET /jobs/:id/documents", list_documents)

  // A job from before there was a limit on its size may be far over it, and still takes voids.
  router.with(books.long_change, group => group.change("POST /documents/:id/void", void_document))
}

fn show_document(_: SignedIn<Text>, edit tx: Tx, id: Int) -> WithLines {
  books.with_lines(edit tx, id)
}

fn list_documents(
  _: SignedIn<Text>,
  edit tx: Tx,
  id: Int,
  paging: owned.Wanted<100>,
) -> Page<Document> {
  books.must_exist(edit tx, id)
  tx.page<Document>(books.documents().where("job_id = {id}"), "id", paging.page())
}

data NewVoid is Json { reason: Label, restores: Int? = none }

// This undoes a mistake, or a receipt that bounced. The refusals that go by the document alone come
// first, and `books.void` has those that go by its job.
fn void_document(author: Author, edit tx: Tx, id: Int, new: NewVoid) -> Created<WithLines> {
  voided = books.find(edit tx, id)
  role = voided.kind.voider else fail error.conflict("a void can't be voided", code: "is_void")
  if author.role != role { fail error.forbidden("only the role {role} may void that") }
  if voided.is_part() {
    fail error.conflict("void its payment or its transfer instead", code: "is_part")
  }

  void_id = if voided.to_receipt_id is some(receipt_id) {
    void_transfer(edit tx, author, voided, receipt_id, new)
  } else {
    books.void(edit tx, author, voided, time.date(Clock.now()), new.reason, new.restores)
  }

  Created(books.with_lines(edit tx, void_id))
}

// Voids the receipt that the transfer made, and then the transfer, whose void's id is returned.
fn void_transfer(
  edit tx: Tx,
  author: Author,
  transfer: Document,
  receipt_id: Int,
  new: NewVoid,
) -> Int {
  receipt = books.find(edit tx, receipt_id)
  void_ids = books.void_together(edit tx, author, [receipt, transfer], new.reason)

  // This brings back no invoice, so any `restores` is wrong. As for any void, that's the last
  // refusal, and both jobs' own only show by voiding. It names no job, and it undoes both voids.
  if new.restores is not none { fail refusal.not_replaced() }
  void_ids[1]
}
