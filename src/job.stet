// What a job's documents come to, and which may be added to them. Nothing here uses the database.
part job/customer, job/drafts, job/limits, proofs/job

import error
import time { Date }
import ./balance { Balance }
import ./document {
  CreditItem, Document, Draft, DraftLine, Item, Kind, Line, NewDate, adjustment_kinds,
  outflow_kinds,
}
import ./ledger { Settlement, Snapshot, Totals }
import ./money { Amount, Money, Rate }
import ./refusal
import ./spread {
  Charge, KeptReceipt, Share, gross_in, paid_from, paid_on, tax_from, tax_in, tax_on,
}

// Both lists are in the order that they were entered. `lines` has those of `priced_documents`.
pub data Job { id: Int, documents: List<Document>, lines: List<Line> = [] }
  where every i in 1..documents.size { documents[i - 1].id.value < documents[i].id.value }
    and every i in 1..lines.size { lines[i - 1].id.value < lines[i].id.value }

pub fn Job.document(self, id: Int) -> read Document {
  @documents.first_where(each => each.id.value == id) else panic("the id is from this job")
}

pub fn Job.line(self, id: Int) -> read Line {
  @lines.first_where(each => each.id.value == id) else panic("the id is from this job's charges")
}

// A later quote or invoice takes the place of an earlier one.
fn Job.latest(self, kind: Kind) -> read Document? {
  @documents.last_where(each => each.stands_as(kind))
}

// The document whose lines money is spread over. Until there's an invoice, the quote is assumed.
fn Job.basis(self) -> read Document? {
  claim (result is not none) == has_basis(@documents)
  claim if result is some(basis) {
    @documents.has(basis) and every each in @documents {
      is_basis(@documents, each) == (each.id.value == basis.id.value)
    }
  }

  proof ids_name_one(@documents)
  @latest(:invoice) else @latest(:quote)
}

// The documents whose lines say what the job costs now.
pub fn Job.priced_documents(self) -> List<Int> {
  claim every id: Int {
    result.has(id) == any each in @documents {
      each.id.value == id
        and (is_basis(@documents, each) or (counts(each, :credit) and has_basis(@documents)))
    }
  }

  proof ids_name_one(@documents)
  basis = @basis() else return []
  credits = @documents.filter(each => each.stands_as(:credit))
  [basis.id.value] + credits.map(credit => credit.id.value)
}

// Returns what each line of the basis costs, less its credits.
pub fn Job.charges(self) -> List<Charge> {
  claim spread.has_distinct_ids(result)
  claim every id: Int { spread.is_charged(result, id) == is_billed(@lines, id) }
  claim every charge in result {
    charge.gross.units == gross_of(@lines, charge.line_id)
      and charge.tax.units == tax_of(@lines, charge.line_id)
  }

  claim every id: Int {
    is_billed(@lines, id) or (gross_of(@lines, id) == 0 and tax_of(@lines, id) == 0)
  }

  claim result.sum(charge => charge.gross.units) == billed_gross(@lines)
  claim result.sum(charge => charge.tax.units) == billed_tax(@lines)

  var charges = Map<Int, Charge>()
  for at, line in @lines {
    invariant every id: Int { charges.has(id) == is_billed(@lines[..at], id) }
    invariant every id: Int {
      charges.has(id) or (gross_of(@lines[..at], id) == 0 and tax_of(@lines[..at], id) == 0)
    }

    invariant every id, charge in charges {
      charge.line_id == id
        and charge.gross.units == gross_of(@lines[..at], id)
        and charge.tax.units == tax_of(@lines[..at], id)
    }

    invariant charges.values().sum(charge => charge.gross.units) == billed_gross(@lines[..at])
    invariant charges.values().sum(charge => charge.tax.units) == billed_tax(@lines[..at])

    prove every i in 0..at { @lines[i].id.value < line.id.value }
    gross = line.net + line.tax
    if line.credits_line_id is some(line_id) {
      edit charge = charges.get(line_id) else panic("a credit follows the invoice that it's for")
      charge = Charge { line_id, gross: charge.gross - gross, tax: charge.tax - line.tax }
    } else {
      charges[line.id.value] = Charge { line_id: line.id.value, gross, tax: line.tax }
    }
  }

  charges.values()
}

// These are in the order that the money came in, whichever order it was recorded in.
pub fn Job.kept_receipts(self) -> List<KeptReceipt> {
  claim spread.has_distinct_receipts(result)
  claim every id: Int { spread.kept_from(result, id) == kept(@documents, id) }
  claim result.sum(each => each.amount.units) == received(@documents)
  claim result.size == @receipts().size and every i, receipt in @receipts() {
    result[i].receipt_id == receipt.id.value
      and result[i].amount.units == left_of(@documents, receipt)
  }

  claim every i, receipt in @receipts() { result[i].received_on == receipt.date }
  claim every each in result { is_receipt(@documents, each.receipt_id) }
  claim every j in 0..result.size {
    every i in 0..j {
      comes_before(@documents, result[i].receipt_id, result[j].receipt_id)
    }
  }

  receipts = @receipts()
  kept_receipts = receipts.map(receipt => KeptReceipt {
    receipt_id: receipt.id.value,
    received_on: receipt.date,
    amount: @kept_from(receipt),
  })

  prove every i in 0..receipts.size {
    kept_receipts[i].receipt_id == receipts[i].id.value
      and kept_receipts[i].amount.units == left_of(@documents, receipts[i])
  }

  prove every j in 0..receipts.size {
    every i in 0..j {
      comes_before(@documents, receipts[i].id.value, receipts[j].id.value)
    }
  } by {
    order_is_by_id(@documents, receipts[i], receipts[j])
  }

  kept_receipts
}

fn Job.receipts(self) -> List<Document> {
  claim every each in result { @documents.has(each) and counts(each, :receipt) }
  claim every each in @documents {
    if counts(each, :receipt) { result.has(each) }
  }

  claim every j in 0..result.size {
    every i in 0..j {
      result[i].id.value != result[j].id.value and is_earlier(result[i], result[j])
    }
  }

  claim every id: Int {
    kept(@documents, id)
      == result.sum(each => if each.id.value == id { left_of(@documents, each) } else { 0 })
  }

  claim received(@documents) == result.sum(each => left_of(@documents, each))

  proof ids_name_one(@documents)
  by_date(@standing(:receipt))
}

fn Job.standing(self, kind: Kind) -> List<Document> {
  @documents.filter(each => each.stands_as(kind))
}

fn by_date(take documents: List<Document>) -> List<Document> {
  documents.sorted_by(each => each.date)
}

fn Job.kept_from(self, receipt: Document) -> Money {
  claim result.units == left_of(@documents, receipt)

  outflows =
    @documents.filter(each => each.stands_as_outflow() and each.refers_to == receipt.id.value)
  receipt.amount - outflows.sum(outflow => outflow.amount)
}

// Returns the job as of the day before `day`. Quotes, invoices and voids count whatever their
// dates.
fn Job.before(take self, day: Date) -> Job {
  claim is_before(result, old self, day)

  later_credits = Set.of(
    @documents.filter_map(each => if each.stands_as(:credit) and each.date >= day {
      each.id.value
    } else {
      none
    })
  )
  var documents = take @documents, lines = take @lines
  documents.retain(each => not (counts_from_its_date(each) and each.date >= day))
  lines.retain(line => not later_credits.has(line.document_id))

  // allow(slow-guard): It's one more pass over what was just filtered.
  Job { id: @id, documents, lines }
}

fn counts_from_its_date(document: Document) -> Bool {
  document.stands_as(:receipt) or document.stands_as_adjustment()
}

// The dates of the documents of these kinds, in order and with none twice.
fn Job.days_of(self, kinds: [Kind]) -> List<Date> {
  claim every j in 0..result.size {
    every i in 0..j { result[i] < result[j] }
  }

  claim every day: Date {
    result.has(day) == any each in @documents {
      kinds.has(each.kind) and each.voided_by is none and each.date == day
    }
  }

  Set.of(
    @documents
      .filter(each => kinds.has(each.kind) and each.voided_by is none)
      .map(each => each.date)
  )
    .keys()
    .sorted()
}

pub fn Job.has_adjustment(self) -> Bool { @documents.any(each => each.stands_as_adjustment()) }

// Unlike `has_adjustment`, this counts one that's voided, since its entries are still in the
// ledger.
pub fn Job.ever_had_adjustment(self) -> Bool { @documents.any(each => each.kind.is_adjustment) }

// Returns how the job stood before each day that has an adjustment. Going back from the last takes
// just one copy of the job.
fn Job.past(self) -> List<Snapshot> {
  claim @days_of([:credit, :refund, :transfer]) returns _
    and result.map(snapshot => snapshot.until) == @days_of([:credit, :refund, :transfer])
  claim every snapshot in result { is_snapshot(snapshot, self) }

  days = @days_of(adjustment_kinds)
  if days.is_empty() { return [] }

  var job = copy self, past = List<Snapshot>()
  for at, day in reverse days {
    invariant if at < days.size { is_before(job, self, days[at]) } else { job == self }
    invariant past.size == days.size - at
    invariant every i in 0..past.size { past[i].until == days[days.size - 1 - i] }
    invariant every snapshot in past { is_snapshot(snapshot, self) }

    spec later = job
    job = job.before(day)
    prove is_before(job, self, day) by {
      if at + 1 < days.size { back_again(self, later, days[at + 1], job, day) }
    }

    past.push(Snapshot { charges: job.charges(), receipts: job.kept_receipts(), until: day })
  }

  past.reversed()
}

// Fails if the job has money and no lines, since that money's tax would go unreported.
pub fn Job.settle(self, posted: [Share]) -> Settlement {
  claim fails
    == (not has_basis(@documents)
      and any each in @documents { kept(@documents, each.id.value) > 0 })

  // Once the job is fully paid, its entries add up to the tax that's billed, less credits.
  claim if succeeds and received(@documents) >= billed_gross(@lines) {
    tax_in(posted + result.entries) == billed_tax(@lines)
  }

  // Tax only comes out of what's kept from a receipt. Nothing is left in the name of one that's
  // voided or fully refunded, or of a deposit, a write-off or any other kind of document.
  claim if succeeds {
    every id: Int {
      0
        <= tax_from(posted + result.entries, id)
        <= paid_from(posted + result.entries, id)
        <= kept(@documents, id)
    }
  }

  // Every cent that's kept is on a line or held, and none is held while a line is open.
  claim if succeeds {
    gross_in(posted + result.entries) == min(received(@documents), billed_gross(@lines))
      and gross_in(posted + result.entries) + result.totals.held.units == received(@documents)
  }

  // No line is overpaid, and what's unpaid on one isn't taxed.
  claim if succeeds {
    every id: Int {
      paid_on(posted + result.entries, id) <= gross_of(@lines, id)
        and tax_on(posted + result.entries, id) == money.exact_tax_on_part(
          tax_of(@lines, id),
          paid_on(posted + result.entries, id),
          gross_of(@lines, id),
        )
    }
  }

  // No receipt pays anything, and so draws tax into its period, while earlier money is held.
  claim if succeeds {
    every first in @documents {
      every second in @documents {
        waits_for(posted + result.entries, @documents, first, second)
      }
    }
  }

  // All that `ledger.settle` says of each receipt on each line is true of the job.
  claim if succeeds {
    result == ledger.settle(@past(), @charges(), @kept_receipts(), posted)
  }

  kept_receipts = @kept_receipts()
  proof spread.each_is_kept(kept_receipts)
  if @basis() is none and kept_receipts.any(each => each.amount > 0) {
    fail error.conflict(
      "a job with money on it needs a quote or an invoice",
      code: "nothing_to_pay",
    )
  }

  settlement = ledger.settle(@past(), @charges(), kept_receipts, posted)
  prove every first in @documents {
    every second in @documents {
      waits_for(posted + settlement.entries, @documents, first, second)
    }
  } by {
    later_money_waits(posted + settlement.entries, @documents, kept_receipts, first, second)
  }

  settlement
}

// For any day, receipt and line, the entries that are effective up to that day add up to what that
// receipt pays of that line as of that day. Their tax comes out of what had been received and kept.
pub proof fn entries_add_up_on_any_day(job: Job, posted: [Share], day: Date, then: Job) {
  require is_as_of(then, job, day)
  require job.settle(posted) succeeds and then.shares() returns _

  spec entries = posted + job.settle(posted).entries
  claim spread.are_shares_by(day, entries, then.shares())
  claim every id: Int {
    0
      <= spread.tax_up_to(entries, day, id, none)
      <= spread.paid_up_to(entries, day, id, none)
      <= kept(then.documents, id)
  }

  day_is_in_a_snapshot(job, posted, day, then)
  spread.sums_follow_shares(then.charges(), then.shares())
}

// A new receipt, outflow or credit changes nothing that's effective before its own date, on a job
// that was up to date.
pub proof fn earlier_days_stand(
  before: Job,
  added: Document,
  added_lines: [Line],
  after: Job,
  posted: [Share],
  day: Date,
  then: Job,
) {
  require is_dated(added) and day < added.date
  require after.documents == before.documents + [added]
    and after.lines == before.lines + added_lines
  require every line in added_lines { is_credit_with(added, line) }
  require every line in before.lines { line.document_id != added.id.value }
  require is_as_of(then, before, day) and then.shares() returns _
  require before.settle(posted) succeeds and after.settle(posted) succeeds
  claim if before.settle(posted).entries.is_empty() {
    ledger.adds_up_by(day, after.settle(posted).entries, [], [])
  }

  later_document_is_left_out(before, added, added_lines, after, day, then)

  // Both ledgers add up to the same shares on that day.
  day_is_in_a_snapshot(before, posted, day, then)
  day_is_in_a_snapshot(after, posted, day, then)
  if before.settle(posted).entries.is_empty() {
    ledger.nothing_is_added(day, posted, after.settle(posted).entries, then.shares())
  }
}

// What each receipt pays of each line.
fn Job.shares(self) -> List<Share> { spread.spread(@charges(), @kept_receipts()) }

// Entering a write-off, or asking for a deposit, adds no entry to a ledger that was up to date.
pub proof fn unpaid_amounts_add_no_entry(
  before: Job,
  added: Document,
  after: Job,
  posted: [Share],
) {
  require added.kind is :write_off | :deposit
  require after.documents == before.documents + [added] and after.lines == before.lines

  // It's right to suppose that the same lines are loaded.
  claim every id: Int {
    after.priced_documents().has(id) == before.priced_documents().has(id)
  }

  claim if before.settle(posted) returns first and after.settle(posted) returns second {
    first == second
  }

  same_kept_receipts(before, added, after)
  if before.past() returns _ and after.past() returns _ { same_past(before, added, after) }
}

// On any day, two jobs have kept just as much between them after a transfer as before it. What one
// loses from the transfer's date, the other gains. `made` is new, so nothing refers to it yet.
pub proof fn transfer_only_moves_money(
  from: Job,
  to: Job,
  source: Document,
  date: NewDate,
  amount: Amount,
  transfer: Document,
  made: Document,
  day: Date,
) {
  require from.draft_outflow(:transfer, date, transfer.note, amount, source.id.value) succeeds
  require is_entered_as(
    from.draft_outflow(:transfer, date, transfer.note, amount, source.id.value),
    transfer,
  )
  require Draft.of_moved_money(transfer, source) returns _
    and is_entered_as(Draft.of_moved_money(transfer, source), made)
  require every each in to.documents { each.refers_to != made.id.value }

  spec moved = if date <= day { amount.units } else { 0 }
  claim received_by(from.documents + [transfer], day) == received_by(from.documents, day) - moved
  claim received_by(to.documents + [made], day) == received_by(to.documents, day) + moved

  ids_name_one(from.documents)
  if date <= day {
    outflow_is_taken_once(as_of(from.documents, day), transfer)
    receipt_is_added(as_of(to.documents, day), made)
  }
}

fn Job.sum_of(self, kind: Kind) -> Money {
  @documents.filter(each => each.stands_as(kind)).sum(each => each.amount)
}

pub fn Job.balance(self, totals: Totals) -> Balance {
  basis = @basis() else return balance.before_quote(totals)
  if basis.kind == :quote { return balance.of_quote(totals, @sum_of(:deposit)) }
  balance.of_invoice(totals, @sum_of(:deposit), @sum_of(:write_off))
}

// ## Terms for the claims, in cents

spec fn counts(document: Document, kind: Kind) -> Bool {
  document.kind == kind and document.voided_by is none
}

spec fn flows_out(document: Document) -> Bool {
  counts(document, :refund) or counts(document, :transfer)
}

// `then` has all of the job but the receipts, outflows and credits that are dated after `day`.
spec fn is_as_of(then: Job, job: Job, day: Date) -> Bool {
  then.documents == job.documents.filter(each => not (is_dated(each) and each.date > day))
    and then.lines == job.lines.filter(line => not any each in job.documents {
      is_credit_with(each, line) and each.date > day
    })
}

// The same, without those that are dated on `day` either.
spec fn is_before(then: Job, job: Job, day: Date) -> Bool {
  then.documents == job.documents.filter(each => not (is_dated(each) and each.date >= day))
    and then.lines == job.lines.filter(line => not any each in job.documents {
      is_credit_with(each, line) and each.date >= day
    })
}

spec fn is_dated(document: Document) -> Bool {
  counts(document, :receipt) or flows_out(document) or counts(document, :credit)
}

spec fn is_credit_with(document: Document, line: Line) -> Bool {
  counts(document, :credit) and document.id.value == line.document_id
}

spec fn is_snapshot(snapshot: Snapshot, job: Job) -> Bool {
  any then: Job {
    is_before(then, job, snapshot.until) and is_snapshot_of(snapshot, then)
  }
}

spec fn is_snapshot_of(snapshot: Snapshot, then: Job) -> Bool {
  then.charges() returns _
    and then.kept_receipts() returns _
    and snapshot.charges == then.charges()
    and snapshot.receipts == then.kept_receipts()
}

spec fn has_basis(documents: [Document]) -> Bool {
  any each in documents { counts(each, :invoice) or counts(each, :quote) }
}

// It's the last invoice that counts, or if none does, the last quote.
spec fn is_basis(documents: [Document], document: Document) -> Bool {
  if counts(document, :invoice) {
    every each in documents {
      not counts(each, :invoice) or each.id.value <= document.id.value
    }
  } else {
    counts(document, :quote) and every each in documents {
      not counts(each, :invoice)
        and (not counts(each, :quote) or each.id.value <= document.id.value)
    }
  }
}

spec fn is_billed(lines: [Line], id: Int) -> Bool {
  any line in lines { line.id.value == id and line.credits_line_id is none }
}

// A credit's line counts against the one that it names.
spec fn signed(line: Line, cents: Int) -> Int {
  if line.credits_line_id is none { cents } else { -cents }
}

spec fn is_about(line: Line, id: Int) -> Bool { (line.credits_line_id else line.id.value) == id }

spec fn billed_gross(lines: [Line]) -> Int {
  lines.sum(line => signed(line, line.net.units + line.tax.units))
}

spec fn billed_tax(lines: [Line]) -> Int { lines.sum(line => signed(line, line.tax.units)) }

spec fn gross_of(lines: [Line], id: Int) -> Int {
  lines.sum(line => if is_about(line, id) {
    signed(line, line.net.units + line.tax.units)
  } else {
    0
  })
}

spec fn tax_of(lines: [Line], id: Int) -> Int {
  lines.sum(line => if is_about(line, id) { signed(line, line.tax.units) } else { 0 })
}

spec fn left_of(documents: [Document], receipt: Document) -> Int {
  receipt.amount.units - documents.sum(each => {
    if flows_out(each) and each.refers_to == receipt.id.value { each.amount.units } else { 0 }
  })
}

// Nothing is kept from a voided receipt, or from a document of any other kind.
spec fn kept(documents: [Document], id: Int) -> Int {
  documents.sum(each => if counts(each, :receipt) and each.id.value == id {
    left_of(documents, each)
  } else {
    0
  })
}

spec fn received(documents: [Document]) -> Int {
  documents.sum(each => if counts(each, :receipt) { left_of(documents, each) } else { 0 })
}

// The documents that a job has as of `day`.
spec fn as_of(documents: [Document], day: Date) -> [Document] {
  documents.filter(each => not (is_dated(each) and each.date > day))
}

spec fn received_by(documents: [Document], day: Date) -> Int { received(as_of(documents, day)) }

spec fn is_entered_as(draft: Draft, document: Document) -> Bool {
  counts(document, draft.kind)
    and document.date == draft.date
    and document.amount == draft.amount
    and document.refers_to == draft.refers_to
}

spec fn is_receipt(documents: [Document], id: Int) -> Bool {
  any each in documents { each.id.value == id and counts(each, :receipt) }
}

// Money that came on the same day is in the order that it was entered.
spec fn is_earlier(first: Document, second: Document) -> Bool {
  first.date < second.date or (first.date == second.date and first.id.value < second.id.value)
}

spec fn comes_before(documents: [Document], first_id: Int, second_id: Int) -> Bool {
  every first in documents {
    every second in documents {
      if first.id.value == first_id and second.id.value == second_id { is_earlier(first, second) }
    }
  }
}

spec fn waits_for(
  shares: [Share],
  documents: [Document],
  first: Document,
  second: Document,
) -> Bool {
  not is_earlier(first, second)
    or paid_from(shares, second.id.value) == 0
    or paid_from(shares, first.id.value) == kept(documents, first.id.value)
}
