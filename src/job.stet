// What a job's documents come to, and which may be added to them. Nothing here uses the database.
part proofs/job

import error
import time { Date }
import ./balance { Balance }
import ./document {
  CreditItem, Document, Draft, DraftLine, Item, Kind, Line, NewDate, adjustment_kinds,
  outflow_kinds,
}
import ./ledger { Settlement, Snapshot, Totals }
import ./money { Amount, Money, Rate }
import ./refusal
import ./spread {
  Charge, KeptReceipt, Share, gross_in, paid_from, paid_on, tax_from, tax_in, tax_on,
}

// Both lists are in the order that they were entered. `lines` has those of `priced_documents`.
pub data Job { id: Int, documents: List<Document>, lines: List<Line> = [] }
  where every i in 1..documents.size { documents[i - 1].id.value < documents[i].id.value }
    and every i in 1..lines.size { lines[i - 1].id.value < lines[i].id.value }

pub fn Job.document(self, id: Int) -> read Document {
  @documents.first_where(each => each.id.value == id) else panic("the id is from this job")
}

pub fn Job.line(self, id: Int) -> read Line {
  @lines.first_where(each => each.id.value == id) else panic("the id is from this job's charges")
}

// ## What it comes to

// A later quote or invoice takes the place of an earlier one.
fn Job.latest(self, kind: Kind) -> read Document? {
  @documents.last_where(each => each.stands_as(kind))
}

// The document whose lines money is spread over. Until there's an invoice, the quote is assumed.
fn Job.basis(self) -> read Document? {
  claim (result is not none) == has_basis(@documents)
  claim if result is some(basis) {
    @documents.has(basis) and every each in @documents {
      is_basis(@documents, each) == (each.id.value == basis.id.value)
    }
  }

  proof ids_name_one(@documents)
  @latest(:invoice) else @latest(:quote)
}

// The documents whose lines say what the job costs now.
pub fn Job.priced_documents(self) -> List<Int> {
  claim every id: Int {
    result.has(id) == any each in @documents {
      each.id.value == id
        and (is_basis(@documents, each) or (counts(each, :credit) and has_basis(@documents)))
    }
  }

  proof ids_name_one(@documents)
  basis = @basis() else return []
  credits = @documents.filter(each => each.stands_as(:credit))
  [basis.id.value] + credits.map(credit => credit.id.value)
}

// Returns what each line of the basis costs, less its credits.
pub fn Job.charges(self) -> List<Charge> {
  claim spread.has_distinct_ids(result)
  claim every id: Int { spread.is_charged(result, id) == is_billed(@lines, id) }
  claim every charge in result {
    charge.gross.units == gross_of(@lines, charge.line_id)
      and charge.tax.units == tax_of(@lines, charge.line_id)
  }

  claim every id: Int {
    is_billed(@lines, id) or (gross_of(@lines, id) == 0 and tax_of(@lines, id) == 0)
  }

  claim result.sum(charge => charge.gross.units) == billed_gross(@lines)
  claim result.sum(charge => charge.tax.units) == billed_tax(@lines)

  var charges = Map<Int, Charge>()
  for at, line in @lines {
    invariant every id: Int { charges.has(id) == is_billed(@lines[..at], id) }
    invariant every id: Int {
      charges.has(id) or (gross_of(@lines[..at], id) == 0 and tax_of(@lines[..at], id) == 0)
    }

    invariant every id, charge in charges {
      charge.line_id == id
        and charge.gross.units == gross_of(@lines[..at], id)
        and charge.tax.units == tax_of(@lines[..at], id)
    }

    invariant charges.values().sum(charge => charge.gross.units) == billed_gross(@lines[..at])
    invariant charges.values().sum(charge => charge.tax.units) == billed_tax(@lines[..at])

    prove every i in 0..at { @lines[i].id.value < line.id.value }
    gross = line.net + line.tax
    if line.credits_line_id is some(line_id) {
      edit charge = charges.get(line_id) else panic("a credit follows the invoice that it's for")
      charge = Charge { line_id, gross: charge.gross - gross, tax: charge.tax - line.tax }
    } else {
      charges[line.id.value] = Charge { line_id: line.id.value, gross, tax: line.tax }
    }
  }

  charges.values()
}

// These are in the order that the money came in, whichever order it was recorded in.
pub fn Job.kept_receipts(self) -> List<KeptReceipt> {
  claim spread.has_distinct_receipts(result)
  claim every id: Int { spread.kept_from(result, id) == kept(@documents, id) }
  claim result.sum(each => each.amount.units) == received(@documents)
  claim result.size == @receipts().size and every i, receipt in @receipts() {
    result[i].receipt_id == receipt.id.value
      and result[i].amount.units == left_of(@documents, receipt)
  }

  claim every i, receipt in @receipts() { result[i].received_on == receipt.date }
  claim every each in result { is_receipt(@documents, each.receipt_id) }
  claim every j in 0..result.size {
    every i in 0..j {
      comes_before(@documents, result[i].receipt_id, result[j].receipt_id)
    }
  }

  receipts = @receipts()
  kept_receipts = receipts.map(receipt => KeptReceipt {
    receipt_id: receipt.id.value,
    received_on: receipt.date,
    amount: @kept_from(receipt),
  })

  prove every i in 0..receipts.size {
    kept_receipts[i].receipt_id == receipts[i].id.value
      and kept_receipts[i].amount.units == left_of(@documents, receipts[i])
  }

  prove every j in 0..receipts.size {
    every i in 0..j {
      comes_before(@documents, receipts[i].id.value, receipts[j].id.value)
    }
  } by {
    order_is_by_id(@documents, receipts[i], receipts[j])
  }

  kept_receipts
}

fn Job.receipts(self) -> List<Document> {
  claim every each in result { @documents.has(each) and counts(each, :receipt) }
  claim every each in @documents {
    if counts(each, :receipt) { result.has(each) }
  }

  claim every j in 0..result.size {
    every i in 0..j {
      result[i].id.value != result[j].id.value and is_earlier(result[i], result[j])
    }
  }

  claim every id: Int {
    kept(@documents, id)
      == result.sum(each => if each.id.value == id { left_of(@documents, each) } else { 0 })
  }

  claim received(@documents) == result.sum(each => left_of(@documents, each))

  proof ids_name_one(@documents)
  by_date(@standing(:receipt))
}

fn Job.standing(self, kind: Kind) -> List<Document> {
  @documents.filter(each => each.stands_as(kind))
}

fn by_date(take documents: List<Document>) -> List<Document> {
  documents.sorted_by(each => each.date)
}

fn Job.kept_from(self, receipt: Document) -> Money {
  claim result.units == left_of(@documents, receipt)

  outflows =
    @documents.filter(each => each.stands_as_outflow() and each.refers_to == receipt.id.value)
  receipt.amount - outflows.sum(outflow => outflow.amount)
}

// Returns the job as of the day before `day`. Quotes, invoices and voids count whatever their
// dates.
fn Job.before(take self, day: Date) -> Job {
  claim is_before(result, old self, day)

  later_credits = Set.of(
    @documents.filter_map(each => if each.stands_as(:credit) and each.date >= day {
      each.id.value
    } else {
      none
    })
  )
  var documents = take @documents, lines = take @lines
  documents.retain(each => not (counts_from_its_date(each) and each.date >= day))
  lines.retain(line => not later_credits.has(line.document_id))

  // allow(slow-guard): It's one more pass over what was just filtered.
  Job { id: @id, documents, lines }
}

fn counts_from_its_date(document: Document) -> Bool {
  document.stands_as(:receipt) or document.stands_as_adjustment()
}

// The dates of the documents of these kinds, in order and with none twice.
fn Job.days_of(self, kinds: [Kind]) -> List<Date> {
  claim every j in 0..result.size {
    every i in 0..j { result[i] < result[j] }
  }

  claim every day: Date {
    result.has(day) == any each in @documents {
      kinds.has(each.kind) and each.voided_by is none and each.date == day
    }
  }

  Set.of(
    @documents
      .filter(each => kinds.has(each.kind) and each.voided_by is none)
      .map(each => each.date)
  )
    .keys()
    .sorted()
}

pub fn Job.has_adjustment(self) -> Bool { @documents.any(each => each.stands_as_adjustment()) }

// Unlike `has_adjustment`, this counts one that's voided, since its entries are still in the
// ledger.
pub fn Job.ever_had_adjustment(self) -> Bool { @documents.any(each => each.kind.is_adjustment) }

// Returns how the job stood before each day that has an adjustment. Going back from the last takes
// just one copy of the job.
fn Job.past(self) -> List<Snapshot> {
  claim @days_of([:credit, :refund, :transfer]) returns _
    and result.map(snapshot => snapshot.until) == @days_of([:credit, :refund, :transfer])
  claim every snapshot in result { is_snapshot(snapshot, self) }

  days = @days_of(adjustment_kinds)
  if days.is_empty() { return [] }

  var job = copy self, past = List<Snapshot>()
  for at, day in reverse days {
    invariant if at < days.size { is_before(job, self, days[at]) } else { job == self }
    invariant past.size == days.size - at
    invariant every i in 0..past.size { past[i].until == days[days.size - 1 - i] }
    invariant every snapshot in past { is_snapshot(snapshot, self) }

    spec later = job
    job = job.before(day)
    prove is_before(job, self, day) by {
      if at + 1 < days.size { back_again(self, later, days[at + 1], job, day) }
    }

    past.push(Snapshot { charges: job.charges(), receipts: job.kept_receipts(), until: day })
  }

  past.reversed()
}

// Fails if the job has money and no lines, since that money's tax would go unreported.
pub fn Job.settle(self, posted: [Share]) -> Settlement {
  claim fails
    == (not has_basis(@documents)
      and any each in @documents { kept(@documents, each.id.value) > 0 })

  // Once the job is fully paid, its entries add up to the tax that's billed, less credits.
  claim if succeeds and received(@documents) >= billed_gross(@lines) {
    tax_in(posted + result.entries) == billed_tax(@lines)
  }

  // Tax only comes out of what's kept from a receipt. Nothing is left in the name of one that's
  // voided or fully refunded, or of a deposit, a write-off or any other kind of document.
  claim if succeeds {
    every id: Int {
      0
        <= tax_from(posted + result.entries, id)
        <= paid_from(posted + result.entries, id)
        <= kept(@documents, id)
    }
  }

  // Every cent that's kept is on a line or held, and none is held while a line is open.
  claim if succeeds {
    gross_in(posted + result.entries) == min(received(@documents), billed_gross(@lines))
      and gross_in(posted + result.entries) + result.totals.held.units == received(@documents)
  }

  // No line is overpaid, and what's unpaid on one isn't taxed.
  claim if succeeds {
    every id: Int {
      paid_on(posted + result.entries, id) <= gross_of(@lines, id)
        and tax_on(posted + result.entries, id) == money.exact_tax_on_part(
          tax_of(@lines, id),
          paid_on(posted + result.entries, id),
          gross_of(@lines, id),
        )
    }
  }

  // No receipt pays anything, and so draws tax into its period, while earlier money is held.
  claim if succeeds {
    every first in @documents {
      every second in @documents {
        waits_for(posted + result.entries, @documents, first, second)
      }
    }
  }

  // All that `ledger.settle` says of each receipt on each line is true of the job.
  claim if succeeds {
    result == ledger.settle(@past(), @charges(), @kept_receipts(), posted)
  }

  kept_receipts = @kept_receipts()
  proof spread.each_is_kept(kept_receipts)
  if @basis() is none and kept_receipts.any(each => each.amount > 0) {
    fail error.conflict(
      "a job with money on it needs a quote or an invoice",
      code: "nothing_to_pay",
    )
  }

  settlement = ledger.settle(@past(), @charges(), kept_receipts, posted)
  prove every first in @documents {
    every second in @documents {
      waits_for(posted + settlement.entries, @documents, first, second)
    }
  } by {
    later_money_waits(posted + settlement.entries, @documents, kept_receipts, first, second)
  }

  settlement
}

// For any day, receipt and line, the entries that are effective up to that day add up to what that
// receipt pays of that line as of that day. Their tax comes out of what had been received and kept.
pub proof fn entries_add_up_on_any_day(job: Job, posted: [Share], day: Date, then: Job) {
  require is_as_of(then, job, day)
  require job.settle(posted) succeeds and then.shares() returns _

  spec entries = posted + job.settle(posted).entries
  claim spread.are_shares_by(day, entries, then.shares())
  claim every id: Int {
    0
      <= spread.tax_up_to(entries, day, id, none)
      <= spread.paid_up_to(entries, day, id, none)
      <= kept(then.documents, id)
  }

  day_is_in_a_snapshot(job, posted, day, then)
  spread.sums_follow_shares(then.charges(), then.shares())
}

// A new receipt, outflow or credit changes nothing that's effective before its own date, on a job
// that was up to date.
pub proof fn earlier_days_stand(
  before: Job,
  added: Document,
  added_lines: [Line],
  after: Job,
  posted: [Share],
  day: Date,
  then: Job,
) {
  require is_dated(added) and day < added.date
  require after.documents == before.documents + [added]
    and after.lines == before.lines + added_lines
  require every line in added_lines { is_credit_with(added, line) }
  require every line in before.lines { line.document_id != added.id.value }
  require is_as_of(then, before, day) and then.shares() returns _
  require before.settle(posted) succeeds and after.settle(posted) succeeds
  claim if before.settle(posted).entries.is_empty() {
    ledger.adds_up_by(day, after.settle(posted).entries, [], [])
  }

  later_document_is_left_out(before, added, added_lines, after, day, then)

  // Both ledgers add up to the same shares on that day.
  day_is_in_a_snapshot(before, posted, day, then)
  day_is_in_a_snapshot(after, posted, day, then)
  if before.settle(posted).entries.is_empty() {
    ledger.nothing_is_added(day, posted, after.settle(posted).entries, then.shares())
  }
}

// What each receipt pays of each line.
fn Job.shares(self) -> List<Share> { spread.spread(@charges(), @kept_receipts()) }

// Entering a write-off, or asking for a deposit, adds no entry to a ledger that was up to date.
pub proof fn unpaid_amounts_add_no_entry(
  before: Job,
  added: Document,
  after: Job,
  posted: [Share],
) {
  require added.kind is :write_off | :deposit
  require after.documents == before.documents + [added] and after.lines == before.lines

  // It's right to suppose that the same lines are loaded.
  claim every id: Int {
    after.priced_documents().has(id) == before.priced_documents().has(id)
  }

  claim if before.settle(posted) returns first and after.settle(posted) returns second {
    first == second
  }

  same_kept_receipts(before, added, after)
  if before.past() returns _ and after.past() returns _ { same_past(before, added, after) }
}

// On any day, two jobs have kept just as much between them after a transfer as before it. What one
// loses from the transfer's date, the other gains. `made` is new, so nothing refers to it yet.
pub proof fn transfer_only_moves_money(
  from: Job,
  to: Job,
  source: Document,
  date: NewDate,
  amount: Amount,
  transfer: Document,
  made: Document,
  day: Date,
) {
  require from.draft_outflow(:transfer, date, transfer.note, amount, source.id.value) succeeds
  require is_entered_as(
    from.draft_outflow(:transfer, date, transfer.note, amount, source.id.value),
    transfer,
  )
  require Draft.of_moved_money(transfer, source) returns _
    and is_entered_as(Draft.of_moved_money(transfer, source), made)
  require every each in to.documents { each.refers_to != made.id.value }

  spec moved = if date <= day { amount.units } else { 0 }
  claim received_by(from.documents + [transfer], day) == received_by(from.documents, day) - moved
  claim received_by(to.documents + [made], day) == received_by(to.documents, day) + moved

  ids_name_one(from.documents)
  if date <= day {
    outflow_is_taken_once(as_of(from.documents, day), transfer)
    receipt_is_added(as_of(to.documents, day), made)
  }
}

fn Job.sum_of(self, kind: Kind) -> Money {
  @documents.filter(each => each.stands_as(kind)).sum(each => each.amount)
}

pub fn Job.balance(self, totals: Totals) -> Balance {
  basis = @basis() else return balance.before_quote(totals)
  if basis.kind == :quote { return balance.of_quote(totals, @sum_of(:deposit)) }
  balance.of_invoice(totals, @sum_of(:deposit), @sum_of(:write_off))
}

// ## What may be added

// How many shares each change has to work out, now or after any voids. `most_lines` is of the
// longest quote or invoice that isn't voided. That can't come back until the credits are voided.
pub fn Job.size(self, most_lines: Int) -> Int {
  @documents.count(each => each.stands_as(:receipt)) * max(
    @charges().size * (1 + @days_of(adjustment_kinds).size),
    most_lines * (1 + @days_of(outflow_kinds).size),
  )
}

// How many documents of this kind the job has had. Refunds and transfers are counted together.
pub fn Job.count_like(self, kind: Kind) -> Int {
  @documents.count(each => each.kind == kind or (each.kind.is_outflow() and kind.is_outflow()))
}

fn Job.refuse_if_invoiced(self) {
  if @latest(:invoice) is not none {
    fail error.conflict("this job has been invoiced", code: "invoiced")
  }
}

fn Job.invoice(self) -> read Document {
  @latest(:invoice) else fail error.conflict("this job has no invoice", code: "no_invoice")
}

fn Job.refuse_if_lowered(self, id: Int) {
  for each in @documents {
    if each.kind.lowers and each.refers_to == id and each.voided_by is none {
      fail error.conflict("void {each.kind} {each.id.value} first", code: "in_use")
    }
  }
}

pub fn Job.draft_quote(self, date: NewDate, note: Str, items: [Item]) -> Draft {
  claim if succeeds { are_priced_as(result.lines, items) }

  @refuse_if_invoiced()
  replaces = @latest(:quote).map(quote => quote.id.value)
  Draft.of_lines(:quote, date, note, replaces, items.map(item => item.taxed()))
}

pub fn Job.draft_deposit(self, date: NewDate, note: Str, amount: Amount) -> Draft {
  @refuse_if_invoiced()
  quote = @latest(:quote) else fail error.conflict("this job has no quote", code: "no_quote")
  if @sum_of(:deposit) + amount > quote.amount {
    fail error.conflict("the deposits would be more than the quote", code: "too_much")
  }

  Draft { kind: :deposit, date, note, amount, refers_to: quote.id.value }
}

// A second invoice has to name the first, so that nobody replaces one by accident.
pub fn Job.draft_invoice(self, date: NewDate, note: Str, items: [Item], replaces: Int?) -> Draft {
  claim if succeeds { are_priced_as(result.lines, items) }

  if replaces is some(id) {
    if not (@latest(:invoice) is some(current) and current.id.value == id) {
      fail error.conflict("`replaces` isn't this job's current invoice", code: "not_current")
    }

    @refuse_if_lowered(id)
  } else {
    @refuse_if_invoiced()
  }

  Draft.of_lines(:invoice, date, note, replaces, items.map(item => item.taxed()))
}

pub fn Job.draft_credit(self, date: NewDate, note: Str, items: [CreditItem]) -> Draft {
  claim if succeeds {
    result.lines.size == items.size
      and every i, item in items { takes_off(@lines, item, result.lines[i]) }
  }

  // It counts from its own date, so it would otherwise undo tax from before anything was billed.
  claim if succeeds {
    any invoice in @documents { counts(invoice, :invoice) and invoice.date <= result.date }
  }

  // However many credits a line has, neither they nor what's left of it stray from its rate.
  claim if succeeds {
    every credit in result.lines {
      any line in @lines { keeps_to_rate(@lines, line, credit) }
    }
  }

  (invoice_id, charges) = (@invoice().id.value, @charges())
  if Set.of(items.map(item => item.line_id)).size < items.size {
    fail error.with_field(error.bad_request("has a line twice"), "lines")
  }

  lines = items.map(item => {
    charge = charges.first_where(each => each.line_id == item.line_id)
      else fail error.conflict("line {item.line_id} isn't on this job's invoice", code: "no_line")
    line = @line(item.line_id)
    tax = tax_to_credit(charge, line.rate, item.net)
      else fail error.conflict("that's more than is left of line {item.line_id}", code: "too_much")
    credit = DraftLine {
      description: line.description,
      rate: line.rate,
      net: item.net,
      tax,
      credits_line_id: item.line_id,
    }

    prove takes_off(@lines, item, credit)
    credit
  })

  // A replaced invoice counts, since the one that corrects it reaches back.
  if @standing(:invoice).all(invoice => date < invoice.date) {
    fail error.conflict("a credit can't come before this job's invoices", code: "before_invoice")
  }

  Draft.of_lines(:credit, date, note, invoice_id, lines)
}

// A credit takes whatever leaves the rest of the line taxed at its rate. Rounding what's left, and
// not each credit, keeps the errors from adding up.
fn tax_to_credit(charge: Charge, rate: Rate, net: Amount) -> Money? {
  require charge.tax <= charge.gross - charge.tax
  claim (result is none) == (net > charge.gross - charge.tax)
  claim if result is some(tax) { 0 <= tax <= min(charge.tax, net) }
  claim if net == charge.gross - charge.tax { result == charge.tax }

  spec rest = charge.gross.units - charge.tax.units - net.units
  claim if result is some(tax) and money.is_at_rate(charge.tax.units, rest + net.units, rate) {
    money.is_at_rate(charge.tax.units - tax.units, rest, rate)
      and (tax.units * 1_000_000 - net.units * rate.units).abs() < 1_000_000
  }

  // A line that's away from its rate comes back to it, if a credit of this size can do that.
  claim if result is some(tax) {
    every cents in 0..=net.units {
      if money.is_at_rate(charge.tax.units - cents, rest, rate) { tax.units == cents }
    }
  }

  // What's left of the line is never taxed at over 100%, so it can be credited in its turn.
  claim if result is some(tax) { charge.tax - tax <= charge.gross - charge.tax - net }

  left = charge.gross - charge.tax
  if net > left { return none }

  // Voiding an earlier credit can leave a line off by more than a tiny credit could make up.
  max(min(charge.tax - money.tax_at_rate(left - net, rate), net), 0)
}

pub fn Job.draft_write_off(self, date: NewDate, note: Str, amount: Amount) -> Draft {
  invoice_id = @invoice().id.value
  totals = ledger.settle([], @charges(), @kept_receipts(), []).totals
  if amount > @balance(totals).due {
    fail error.conflict("that's more than is due", code: "too_much")
  }

  Draft { kind: :write_off, date, note, amount, refers_to: invoice_id }
}

pub fn Job.draft_outflow(
  self,
  kind: Kind,
  date: NewDate,
  note: Str,
  amount: Amount,
  receipt_id: Int,
) -> Draft {
  require kind.is_outflow()

  // Only money that has come in and is still kept can go out, and all of that can.
  claim succeeds == any receipt in @documents {
    counts(receipt, :receipt)
      and receipt.id.value == receipt_id
      and receipt.date <= date
      and amount.units <= left_of(@documents, receipt)
  }

  claim if succeeds {
    result.kind == kind
      and result.date == date
      and result.amount == amount
      and result.refers_to == receipt_id
  }

  proof ids_name_one(@documents)
  receipt = @documents.first_where(each => each.stands_as(:receipt) and each.id.value == receipt_id)
    else fail error.conflict("this job has no such receipt", code: "no_receipt")
  if date < receipt.date {
    fail error.conflict("a {kind} can't come before its receipt", code: "before_receipt")
  }

  if amount > @kept_from(receipt) {
    fail error.conflict("that's more than is left of the receipt", code: "too_much")
  }

  Draft { kind, date, note, amount, refers_to: receipt_id }
}

pub fn Job.draft_void(self, date: NewDate, reason: Str, id: Int) -> Draft {
  // Money that has gone on from a receipt would be left with nothing behind it.
  claim if succeeds {
    every each in @documents { not (flows_out(each) and each.refers_to == id) }
  }

  voided = @document(id)
  if voided.voided_by is not none { fail error.conflict("it's already voided", code: "voided") }
  @refuse_if_lowered(id)
  Draft { kind: :void, date, note: reason, amount: voided.amount, refers_to: id }
}

// Fails unless `restores` names the invoice that comes back as the job becomes `after`, or else is
// none and no invoice does.
pub fn Job.refuse_unless_restores(self, after: Job, restores: Int?) {
  claim succeeds
    == if restores is some(id) {
      any each in after.documents { each.id.value == id and comes_back(self, after, each) }
    } else {
      every each in after.documents { not comes_back(self, after, each) }
    }

  restored = if @latest(:invoice) is some(was)
      and after.latest(:invoice) is some(now)
      and now.id.value < was.id.value {
    some(now.id.value)
  } else {
    none
  }

  if restores is none and restored is some(id) {
    fail error.conflict(
      "that would bring back invoice {id}, so void that first, or give its id as `restores`",
      code: "would_restore",
    )
  }

  if restores != restored { fail refusal.not_replaced() }
}

// ## Changing its customer

// A payment is one customer's, and a transfer is between one customer's jobs. So a job that left
// while either stands would hand that money to another.
pub fn Job.refuse_if_money_is_shared(self) {
  claim fails == any each in @documents {
    counts(each, :transfer) or (counts(each, :receipt) and not is_direct(each))
  }

  // Up to any day, a job that leaves takes just the money that leaves its customer's list with it.
  claim if succeeds {
    every day: Date {
      net_inflow(@documents, day) == banked_directly(@documents, day)
    }
  }

  shared = @documents.last_where(each => {
    each.stands_as(:transfer) or (each.stands_as(:receipt) and each.is_part())
  }) else return

  fail error.conflict(
    "its customer can't change until the payment or the transfer of document {shared.id.value} is voided",
    code: "shared_money",
  )
}

// ## Terms for the claims, in cents

spec fn counts(document: Document, kind: Kind) -> Bool {
  document.kind == kind and document.voided_by is none
}

spec fn flows_out(document: Document) -> Bool {
  counts(document, :refund) or counts(document, :transfer)
}

// `then` has all of the job but the receipts, outflows and credits that are dated after `day`.
spec fn is_as_of(then: Job, job: Job, day: Date) -> Bool {
  then.documents == job.documents.filter(each => not (is_dated(each) and each.date > day))
    and then.lines == job.lines.filter(line => not any each in job.documents {
      is_credit_with(each, line) and each.date > day
    })
}

// The same, without those that are dated on `day` either.
spec fn is_before(then: Job, job: Job, day: Date) -> Bool {
  then.documents == job.documents.filter(each => not (is_dated(each) and each.date >= day))
    and then.lines == job.lines.filter(line => not any each in job.documents {
      is_credit_with(each, line) and each.date >= day
    })
}

spec fn is_dated(document: Document) -> Bool {
  counts(document, :receipt) or flows_out(document) or counts(document, :credit)
}

spec fn is_credit_with(document: Document, line: Line) -> Bool {
  counts(document, :credit) and document.id.value == line.document_id
}

spec fn is_snapshot(snapshot: Snapshot, job: Job) -> Bool {
  any then: Job {
    is_before(then, job, snapshot.until) and is_snapshot_of(snapshot, then)
  }
}

spec fn is_snapshot_of(snapshot: Snapshot, then: Job) -> Bool {
  then.charges() returns _
    and then.kept_receipts() returns _
    and snapshot.charges == then.charges()
    and snapshot.receipts == then.kept_receipts()
}

spec fn has_basis(documents: [Document]) -> Bool {
  any each in documents { counts(each, :invoice) or counts(each, :quote) }
}

// It's the last invoice that counts, or if none does, the last quote.
spec fn is_basis(documents: [Document], document: Document) -> Bool {
  if counts(document, :invoice) {
    every each in documents {
      not counts(each, :invoice) or each.id.value <= document.id.value
    }
  } else {
    counts(document, :quote) and every each in documents {
      not counts(each, :invoice)
        and (not counts(each, :quote) or each.id.value <= document.id.value)
    }
  }
}

// A later invoice was in this one's place, and now this is the one that's billed.
spec fn comes_back(before: Job, after: Job, document: Document) -> Bool {
  counts(document, :invoice)
    and is_basis(after.documents, document)
    and any later in before.documents {
      counts(later, :invoice) and later.id.value > document.id.value
    }
}

spec fn is_billed(lines: [Line], id: Int) -> Bool {
  any line in lines { line.id.value == id and line.credits_line_id is none }
}

// A credit's line counts against the one that it names.
spec fn signed(line: Line, cents: Int) -> Int {
  if line.credits_line_id is none { cents } else { -cents }
}

spec fn is_about(line: Line, id: Int) -> Bool { (line.credits_line_id else line.id.value) == id }

spec fn billed_gross(lines: [Line]) -> Int {
  lines.sum(line => signed(line, line.net.units + line.tax.units))
}

spec fn billed_tax(lines: [Line]) -> Int { lines.sum(line => signed(line, line.tax.units)) }

spec fn gross_of(lines: [Line], id: Int) -> Int {
  lines.sum(line => if is_about(line, id) {
    signed(line, line.net.units + line.tax.units)
  } else {
    0
  })
}

spec fn tax_of(lines: [Line], id: Int) -> Int {
  lines.sum(line => if is_about(line, id) { signed(line, line.tax.units) } else { 0 })
}

// Each line has the price and the rate that were asked for, and that rate of tax.
spec fn are_priced_as(lines: [DraftLine], items: [Item]) -> Bool {
  lines.size == items.size and every i, item in items {
    lines[i].net == item.net
      and lines[i].rate == item.rate
      and lines[i].credits_line_id is none
      and money.is_at_rate(lines[i].tax.units, item.net.units, item.rate)
  }
}

// The credit is the one that was asked for, and takes no more than is left of its line. If it takes
// all of that, it takes all of the tax.
spec fn takes_off(lines: [Line], item: CreditItem, credit: DraftLine) -> Bool {
  tax = tax_of(lines, item.line_id)
  net = gross_of(lines, item.line_id) - tax
  credit.credits_line_id == item.line_id
    and credit.net == item.net
    and credit.net.units <= net
    and 0 <= credit.tax.units <= tax
    and (credit.net.units < net or credit.tax.units == tax)
}

// The credit is for this line. If what's left of the line is taxed at its rate, then it still is
// afterward, and the credit's own tax is less than a cent from that rate.
spec fn keeps_to_rate(lines: [Line], line: Line, credit: DraftLine) -> Bool {
  if credit.credits_line_id != line.id.value { return false }
  tax = tax_of(lines, line.id.value)
  net = gross_of(lines, line.id.value) - tax
  if not money.is_at_rate(tax, net, line.rate) { return true }
  money.is_at_rate(tax - credit.tax.units, net - credit.net.units, line.rate)
    and (credit.tax.units * 1_000_000 - credit.net.units * line.rate.units).abs() < 1_000_000
}

spec fn left_of(documents: [Document], receipt: Document) -> Int {
  receipt.amount.units - documents.sum(each => {
    if flows_out(each) and each.refers_to == receipt.id.value { each.amount.units } else { 0 }
  })
}

// Nothing is kept from a voided receipt, or from a document of any other kind.
spec fn kept(documents: [Document], id: Int) -> Int {
  documents.sum(each => if counts(each, :receipt) and each.id.value == id {
    left_of(documents, each)
  } else {
    0
  })
}

spec fn received(documents: [Document]) -> Int {
  documents.sum(each => if counts(each, :receipt) { left_of(documents, each) } else { 0 })
}

// The documents that a job has as of `day`.
spec fn as_of(documents: [Document], day: Date) -> [Document] {
  documents.filter(each => not (is_dated(each) and each.date > day))
}

spec fn received_by(documents: [Document], day: Date) -> Int { received(as_of(documents, day)) }

spec fn is_direct(receipt: Document) -> Bool {
  receipt.payment_id is none and receipt.refers_to is none
}

// All that has come onto a job by `day`, less all that has gone off it.
spec fn net_inflow(documents: [Document], day: Date) -> Int {
  documents.sum(each => if each.date > day {
    0
  } else if counts(each, :receipt) {
    each.amount.units
  } else if flows_out(each) {
    -each.amount.units
  } else {
    0
  })
}

// What a job's own documents put in its customer's list of money by `day`, less their refunds.
spec fn banked_directly(documents: [Document], day: Date) -> Int {
  documents.sum(each => if each.date > day {
    0
  } else if counts(each, :receipt) and is_direct(each) {
    each.amount.units
  } else if counts(each, :refund) {
    -each.amount.units
  } else {
    0
  })
}

spec fn is_entered_as(draft: Draft, document: Document) -> Bool {
  counts(document, draft.kind)
    and document.date == draft.date
    and document.amount == draft.amount
    and document.refers_to == draft.refers_to
}

spec fn is_receipt(documents: [Document], id: Int) -> Bool {
  any each in documents { each.id.value == id and counts(each, :receipt) }
}

// Money that came on the same day is in the order that it was entered.
spec fn is_earlier(first: Document, second: Document) -> Bool {
  first.date < second.date or (first.date == second.date and first.id.value < second.id.value)
}

spec fn comes_before(documents: [Document], first_id: Int, second_id: Int) -> Bool {
  every first in documents {
    every second in documents {
      if first.id.value == first_id and second.id.value == second_id { is_earlier(first, second) }
    }
  }
}

spec fn waits_for(
  shares: [Share],
  documents: [Document],
  first: Document,
  second: Document,
) -> Bool {
  not is_earlier(first, second)
    or paid_from(shares, second.id.value) == 0
    or paid_from(shares, first.id.value) == kept(documents, first.id.value)
}
