// What a job's documents come to, and which may be added to them. Nothing here uses the database.
import error
import time { Date }
import ./balance { Balance }
import ./document { CreditItem, Document, Draft, DraftLine, Item, Kind, Line }
import ./ledger { Settlement, Totals }
import ./money { Amount, Money }
import ./spread { Charge, Payment, Share }

// The documents are in the order that they were entered. `lines` has those of `priced_documents`.
pub data Job { id: Int, documents: List<Document>, lines: List<Line> = [] }

pub fn Job.document(self, id: Int) -> read Document {
  @documents.first_where(each => each.id.value == id) else panic("the id is from this job")
}

pub fn Job.line(self, id: Int) -> read Line {
  @lines.first_where(each => each.id.value == id) else panic("the id is from this job's charges")
}

// ## What it comes to

// A later quote or invoice takes the place of an earlier one.
fn Job.latest(self, kind: Kind) -> read Document? {
  @documents.last_where(each => each.stands_as(kind))
}

// The document whose lines money is spread over. Until there's an invoice, the quote is assumed.
fn Job.basis(self) -> read Document? { @latest(:invoice) else @latest(:quote) }

// The documents whose lines say what the job costs now.
pub fn Job.priced_documents(self) -> List<Int> {
  basis = @basis() else return []
  credits = @documents.filter(each => each.stands_as(:credit))
  [basis.id.value] + credits.map(credit => credit.id.value)
}

// Returns what each line of the basis costs, less its credits.
pub fn Job.charges(self) -> List<Charge> {
  var charges = Map<Int, Charge>()
  for line in @lines {
    gross = line.net + line.tax
    if line.credits_line_id is some(line_id) {
      edit charge = charges.get(line_id) else panic("a credit follows the invoice that it's for")
      charge = Charge { line_id, gross: charge.gross - gross, tax: charge.tax - line.tax }
    } else {
      charges[line.id.value] = Charge { line_id: line.id.value, gross, tax: line.tax }
    }
  }

  charges.values()
}

// These are in the order that the money came in, whichever order it was recorded in.
pub fn Job.payments(self) -> List<Payment> {
  @documents
    .filter(each => each.stands_as(:receipt))
    .sorted_by(receipt => receipt.date)
    .map(receipt => Payment { receipt_id: receipt.id.value, amount: @kept_from(receipt) })
}

fn Job.kept_from(self, receipt: Document) -> Money {
  refunds =
    @documents.filter(each => each.stands_as(:refund) and each.refers_to == receipt.id.value)
  receipt.amount - refunds.sum(refund => refund.amount)
}

// Fails if the job has money and no lines, since that money's tax would go unreported.
pub fn Job.settle(self, posted: [Share]) -> Settlement {
  payments = @payments()
  if @basis() is none and payments.any(payment => payment.amount > 0) {
    fail error.conflict(
      "a job with money on it needs a quote or an invoice",
      code: "nothing_to_pay",
    )
  }

  ledger.settle(@charges(), payments, posted)
}

fn Job.sum_of(self, kind: Kind) -> Money {
  @documents.filter(each => each.stands_as(kind)).sum(each => each.amount)
}

pub fn Job.balance(self, totals: Totals) -> Balance {
  basis = @basis() else return balance.before_quote(totals)
  if basis.kind == :quote { return balance.of_quote(totals, @sum_of(:deposit)) }
  balance.of_invoice(totals, @sum_of(:deposit), @sum_of(:write_off))
}

// ## What may be added

fn Job.refuse_if_invoiced(self) {
  if @latest(:invoice) is not none {
    fail error.conflict("this job has been invoiced", code: "invoiced")
  }
}

fn Job.invoice(self) -> read Document {
  @latest(:invoice) else fail error.conflict("this job has no invoice", code: "no_invoice")
}

fn Job.refuse_if_lowered(self, id: Int) {
  for each in @documents {
    if each.kind.lowers and each.refers_to == id and each.voided_by is none {
      fail error.conflict("void {each.kind} {each.id.value} first", code: "in_use")
    }
  }
}

pub fn Job.draft_quote(self, date: Date, note: Str, items: [Item]) -> Draft {
  @refuse_if_invoiced()
  replaces = @latest(:quote).map(quote => quote.id.value)
  Draft.of_lines(:quote, date, note, replaces, items.map(item => item.taxed()))
}

pub fn Job.draft_deposit(self, date: Date, note: Str, amount: Amount) -> Draft {
  @refuse_if_invoiced()
  quote = @latest(:quote) else fail error.conflict("this job has no quote", code: "no_quote")
  if @sum_of(:deposit) + amount > quote.amount {
    fail error.conflict("the deposits would be more than the quote", code: "too_much")
  }

  Draft { kind: :deposit, date, note, amount, refers_to: quote.id.value }
}

// A second invoice has to name the first, so that nobody replaces one by accident.
pub fn Job.draft_invoice(self, date: Date, note: Str, items: [Item], replaces: Int?) -> Draft {
  if replaces is some(id) {
    if not (@latest(:invoice) is some(current) and current.id.value == id) {
      fail error.conflict("`replaces` isn't this job's current invoice", code: "not_current")
    }

    @refuse_if_lowered(id)
  } else {
    @refuse_if_invoiced()
  }

  Draft.of_lines(:invoice, date, note, replaces, items.map(item => item.taxed()))
}

pub fn Job.draft_credit(self, date: Date, note: Str, items: [CreditItem]) -> Draft {
  (invoice_id, charges) = (@invoice().id.value, @charges())
  if Set.of(items.map(item => item.line_id)).size < items.size {
    fail error.with_field(error.bad_request("has a line twice"), "lines")
  }

  lines = items.map(item => {
    charge = charges.first_where(each => each.line_id == item.line_id)
      else fail error.conflict("line {item.line_id} isn't on this job's invoice", code: "no_line")
    tax = tax_to_credit(charge, item.net)
      else fail error.conflict("that's more than is left of line {item.line_id}", code: "too_much")
    line = @line(item.line_id)
    DraftLine {
      description: line.description,
      rate: line.rate,
      net: item.net,
      tax,
      credits_line_id: item.line_id,
    }
  })

  Draft.of_lines(:credit, date, note, invoice_id, lines)
}

// A credit takes its part of the tax that's left. Taxing it at the line's rate would round it by
// itself, and credits in pieces could then leave a cent of tax on a line that costs nothing.
fn tax_to_credit(charge: Charge, net: Amount) -> Money? {
  claim (result is none) == (net > charge.gross - charge.tax)
  claim if result is some(tax) { 0 <= tax <= charge.tax }
  claim if net == charge.gross - charge.tax { result == charge.tax }

  left = charge.gross - charge.tax
  if net > left { return none }
  money.tax_on_part(charge.tax, net, left)
}

pub fn Job.draft_write_off(self, date: Date, note: Str, amount: Amount) -> Draft {
  invoice_id = @invoice().id.value
  if amount > @balance(@settle([]).totals).due {
    fail error.conflict("that's more than is due", code: "too_much")
  }

  Draft { kind: :write_off, date, note, amount, refers_to: invoice_id }
}

pub fn Job.draft_refund(self, date: Date, note: Str, amount: Amount, receipt_id: Int) -> Draft {
  receipt = @documents.first_where(each => each.stands_as(:receipt) and each.id.value == receipt_id)
    else fail error.conflict("this job has no such receipt", code: "no_receipt")
  if date < receipt.date {
    fail error.conflict("a refund can't come before its receipt", code: "before_receipt")
  }

  if amount > @kept_from(receipt) {
    fail error.conflict("that's more than is left of the receipt", code: "too_much")
  }

  Draft { kind: :refund, date, note, amount, refers_to: receipt_id }
}

pub fn Job.draft_void(self, date: Date, reason: Str, id: Int) -> Draft {
  voided = @document(id)
  if voided.voided_by is not none { fail error.conflict("it's already voided", code: "voided") }
  @refuse_if_lowered(id)
  Draft { kind: :void, date, note: reason, amount: voided.amount, refers_to: id }
}
