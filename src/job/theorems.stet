// What's proved of a job across its days, and across a new document. None of this runs.
part of job

// For any day, receipt and line, the entries that are effective up to that day add up to what that
// receipt pays of that line as of that day. Their tax comes out of what had been received and kept.
pub proof fn entries_add_up_on_any_day(job: Job, posted: [Share], day: Date, then: Job) {
  require is_as_of(then, job, day)
  require job.settle(posted) succeeds and then.shares() returns _

  spec entries = posted + job.settle(posted).entries
  claim spread.are_shares_by(day, entries, then.shares())
  claim every id: Int {
    0
      <= spread.tax_up_to(entries, day, id, none)
      <= spread.paid_up_to(entries, day, id, none)
      <= kept(then.documents, id)
  }

  day_is_in_a_snapshot(job, posted, day, then)
  spread.sums_follow_shares(then.charges(), then.shares())
}

// A new receipt, outflow or credit changes nothing that's effective before its own date, on a job
// that was up to date.
pub proof fn earlier_days_stand(
  before: Job,
  added: Document,
  added_lines: [Line],
  after: Job,
  posted: [Share],
  day: Date,
  then: Job,
) {
  require is_dated(added) and day < added.date
  require after.documents == before.documents + [added]
    and after.lines == before.lines + added_lines
  require every line in added_lines { is_credit_with(added, line) }
  require every line in before.lines { line.document_id != added.id.value }
  require is_as_of(then, before, day) and then.shares() returns _
  require before.settle(posted) succeeds and after.settle(posted) succeeds
  claim if before.settle(posted).entries.is_empty() {
    ledger.adds_up_by(day, after.settle(posted).entries, [], [])
  }

  later_document_is_left_out(before, added, added_lines, after, day, then)

  // Both ledgers add up to the same shares on that day.
  day_is_in_a_snapshot(before, posted, day, then)
  day_is_in_a_snapshot(after, posted, day, then)
  if before.settle(posted).entries.is_empty() {
    ledger.nothing_is_added(day, posted, after.settle(posted).entries, then.shares())
  }
}

// Entering a write-off, or asking for a deposit, adds no entry to a ledger that was up to date.
pub proof fn unpaid_amounts_add_no_entry(
  before: Job,
  added: Document,
  after: Job,
  posted: [Share],
) {
  require added.kind is :write_off | :deposit
  require after.documents == before.documents + [added] and after.lines == before.lines

  // It's right to suppose that the same lines are loaded.
  claim every id: Int {
    after.priced_documents().has(id) == before.priced_documents().has(id)
  }

  claim if before.settle(posted) returns first and after.settle(posted) returns second {
    first == second
  }

  same_kept_receipts(before, added, after)
  if before.past() returns _ and after.past() returns _ { same_past(before, added, after) }
}

// On any day, two jobs have kept just as much between them after a transfer as before it. What one
// loses from the transfer's date, the other gains. `made` is new, so nothing refers to it yet.
pub proof fn transfer_only_moves_money(
  from: Job,
  to: Job,
  source: Document,
  date: NewDate,
  amount: Amount,
  transfer: Document,
  made: Document,
  day: Date,
) {
  require from.draft_outflow(:transfer, date, transfer.note, amount, source.id.value) succeeds
  require is_entered_as(
    from.draft_outflow(:transfer, date, transfer.note, amount, source.id.value),
    transfer,
  )
  require Draft.of_moved_money(transfer, source) returns _
    and is_entered_as(Draft.of_moved_money(transfer, source), made)
  require every each in to.documents { each.refers_to != made.id.value }

  spec moved = if date <= day { amount.units } else { 0 }
  claim received_by(from.documents + [transfer], day) == received_by(from.documents, day) - moved
  claim received_by(to.documents + [made], day) == received_by(to.documents, day) + moved

  ids_name_one(from.documents)
  if date <= day {
    outflow_is_taken_once(as_of(from.documents, day), transfer)
    receipt_is_added(as_of(to.documents, day), made)
  }
}

// ## Terms for the claims, in cents

// What each receipt pays of each line.
fn Job.shares(self) -> List<Share> { spread.spread(@charges(), @kept_receipts()) }

// `then` has all of the job but the receipts, outflows and credits that are dated after `day`.
spec fn is_as_of(then: Job, job: Job, day: Date) -> Bool {
  then.documents == job.documents.filter(each => not (is_dated(each) and each.date > day))
    and then.lines == job.lines.filter(line => not any each in job.documents {
      is_credit_with(each, line) and each.date > day
    })
}

// The documents that a job has as of `day`.
spec fn as_of(documents: [Document], day: Date) -> [Document] {
  documents.filter(each => not (is_dated(each) and each.date > day))
}

spec fn received_by(documents: [Document], day: Date) -> Int { received(as_of(documents, day)) }

spec fn is_entered_as(draft: Draft, document: Document) -> Bool {
  counts(document, draft.kind)
    and document.date == draft.date
    and document.amount == draft.amount
    and document.refers_to == draft.refers_to
}
