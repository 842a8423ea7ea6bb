// What may be entered on a job. Each `draft_` method returns a new document, or refuses it.
part of job

fn Job.refuse_if_invoiced(self) {
  if @latest(:invoice) is not none {
    fail error.conflict("this job has been invoiced", code: "invoiced")
  }
}

fn Job.invoice(self) -> read Document {
  @latest(:invoice) else fail error.conflict("this job has no invoice", code: "no_invoice")
}

fn Job.refuse_if_lowered(self, id: Int) {
  for each in @documents {
    if each.kind.lowers and each.refers_to == id and each.voided_by is none {
      fail error.conflict("void {each.kind} {each.id.value} first", code: "in_use")
    }
  }
}

pub fn Job.draft_quote(self, date: NewDate, note: Str, items: [Item]) -> Draft {
  claim if succeeds { are_priced_as(result.lines, items) }

  @refuse_if_invoiced()
  replaces = @latest(:quote).map(quote => quote.id.value)
  Draft.of_lines(:quote, date, note, replaces, items.map(item => item.taxed()))
}

pub fn Job.draft_deposit(self, date: NewDate, note: Str, amount: Amount) -> Draft {
  @refuse_if_invoiced()
  quote = @latest(:quote) else fail error.conflict("this job has no quote", code: "no_quote")
  if @sum_of(:deposit) + amount > quote.amount {
    fail error.conflict("the deposits would be more than the quote", code: "too_much")
  }

  Draft { kind: :deposit, date, note, amount, refers_to: quote.id.value }
}

// A second invoice has to name the first, so that nobody replaces one by accident.
pub fn Job.draft_invoice(self, date: NewDate, note: Str, items: [Item], replaces: Int?) -> Draft {
  claim if succeeds { are_priced_as(result.lines, items) }

  if replaces is some(id) {
    if not (@latest(:invoice) is some(current) and current.id.value == id) {
      fail error.conflict("`replaces` isn't this job's current invoice", code: "not_current")
    }

    @refuse_if_lowered(id)
  } else {
    @refuse_if_invoiced()
  }

  Draft.of_lines(:invoice, date, note, replaces, items.map(item => item.taxed()))
}

pub fn Job.draft_credit(self, date: NewDate, note: Str, items: [CreditItem]) -> Draft {
  claim if succeeds {
    result.lines.size == items.size
      and every i, item in items { takes_off(@lines, item, result.lines[i]) }
  }

  // It counts from its own date, so it would otherwise undo tax from before anything was billed.
  claim if succeeds {
    any invoice in @documents { counts(invoice, :invoice) and invoice.date <= result.date }
  }

  // However many credits a line has, neither they nor what's left of it stray from its rate.
  claim if succeeds {
    every credit in result.lines {
      any line in @lines { keeps_to_rate(@lines, line, credit) }
    }
  }

  (invoice_id, charges) = (@invoice().id.value, @charges())
  if Set.of(items.map(item => item.line_id)).size < items.size {
    fail error.with_field(error.bad_request("has a line twice"), "lines")
  }

  lines = items.map(item => {
    charge = charges.first_where(each => each.line_id == item.line_id)
      else fail error.conflict("line {item.line_id} isn't on this job's invoice", code: "no_line")
    line = @line(item.line_id)
    tax = tax_to_credit(charge, line.rate, item.net)
      else fail error.conflict("that's more than is left of line {item.line_id}", code: "too_much")
    credit = DraftLine {
      description: line.description,
      rate: line.rate,
      net: item.net,
      tax,
      credits_line_id: item.line_id,
    }

    prove takes_off(@lines, item, credit)
    credit
  })

  // A replaced invoice counts, since the one that corrects it reaches back.
  if @standing(:invoice).all(invoice => date < invoice.date) {
    fail error.conflict("a credit can't come before this job's invoices", code: "before_invoice")
  }

  Draft.of_lines(:credit, date, note, invoice_id, lines)
}

// A credit takes whatever leaves the rest of the line taxed at its rate. Rounding what's left, and
// not each credit, keeps the errors from adding up.
fn tax_to_credit(charge: Charge, rate: Rate, net: Amount) -> Money? {
  require charge.tax <= charge.gross - charge.tax
  claim (result is none) == (net > charge.gross - charge.tax)
  claim if result is some(tax) { 0 <= tax <= min(charge.tax, net) }
  claim if net == charge.gross - charge.tax { result == charge.tax }

  spec rest = charge.gross.units - charge.tax.units - net.units
  claim if result is some(tax) and money.is_at_rate(charge.tax.units, rest + net.units, rate) {
    money.is_at_rate(charge.tax.units - tax.units, rest, rate)
      and (tax.units * 1_000_000 - net.units * rate.units).abs() < 1_000_000
  }

  // A line that's away from its rate comes back to it, if a credit of this size can do that.
  claim if result is some(tax) {
    every cents in 0..=net.units {
      if money.is_at_rate(charge.tax.units - cents, rest, rate) { tax.units == cents }
    }
  }

  // What's left of the line is never taxed at over 100%, so it can be credited in its turn.
  claim if result is some(tax) { charge.tax - tax <= charge.gross - charge.tax - net }

  left = charge.gross - charge.tax
  if net > left { return none }

  // Voiding an earlier credit can leave a line off by more than a tiny credit could make up.
  max(min(charge.tax - money.tax_at_rate(left - net, rate), net), 0)
}

pub fn Job.draft_write_off(self, date: NewDate, note: Str, amount: Amount) -> Draft {
  invoice_id = @invoice().id.value
  totals = ledger.settle([], @charges(), @kept_receipts(), []).totals
  if amount > @balance(totals).due {
    fail error.conflict("that's more than is due", code: "too_much")
  }

  Draft { kind: :write_off, date, note, amount, refers_to: invoice_id }
}

pub fn Job.draft_outflow(
  self,
  kind: Kind,
  date: NewDate,
  note: Str,
  amount: Amount,
  receipt_id: Int,
) -> Draft {
  require kind.is_outflow()

  // Only money that has come in and is still kept can go out, and all of that can.
  claim succeeds == any receipt in @documents {
    counts(receipt, :receipt)
      and receipt.id.value == receipt_id
      and receipt.date <= date
      and amount.units <= left_of(@documents, receipt)
  }

  claim if succeeds {
    result.kind == kind
      and result.date == date
      and result.amount == amount
      and result.refers_to == receipt_id
  }

  proof ids_name_one(@documents)
  receipt = @documents.first_where(each => each.stands_as(:receipt) and each.id.value == receipt_id)
    else fail error.conflict("this job has no such receipt", code: "no_receipt")
  if date < receipt.date {
    fail error.conflict("a {kind} can't come before its receipt", code: "before_receipt")
  }

  if amount > @kept_from(receipt) {
    fail error.conflict("that's more than is left of the receipt", code: "too_much")
  }

  Draft { kind, date, note, amount, refers_to: receipt_id }
}

// ## Voids

pub fn Job.draft_void(self, date: NewDate, reason: Str, id: Int) -> Draft {
  // Money that has gone on from a receipt would be left with nothing behind it.
  claim if succeeds {
    every each in @documents { not (flows_out(each) and each.refers_to == id) }
  }

  voided = @document(id)
  if voided.voided_by is not none { fail error.conflict("it's already voided", code: "voided") }
  @refuse_if_lowered(id)
  Draft { kind: :void, date, note: reason, amount: voided.amount, refers_to: id }
}

// Fails unless `restores` names the invoice that comes back as the job becomes `after`, or else is
// none and no invoice does.
pub fn Job.refuse_unless_restores(self, after: Job, restores: Int?) {
  claim succeeds
    == if restores is some(id) {
      any each in after.documents { each.id.value == id and comes_back(self, after, each) }
    } else {
      every each in after.documents { not comes_back(self, after, each) }
    }

  restored = if @latest(:invoice) is some(was)
      and after.latest(:invoice) is some(now)
      and now.id.value < was.id.value {
    some(now.id.value)
  } else {
    none
  }

  if restores is none and restored is some(id) {
    fail error.conflict(
      "that would bring back invoice {id}, so void that first, or give its id as `restores`",
      code: "would_restore",
    )
  }

  if restores != restored { fail refusal.not_replaced() }
}

// ## Terms for the claims, in cents

// Each line has the price and the rate that were asked for, and that rate of tax.
spec fn are_priced_as(lines: [DraftLine], items: [Item]) -> Bool {
  lines.size == items.size and every i, item in items {
    lines[i].net == item.net
      and lines[i].rate == item.rate
      and lines[i].credits_line_id is none
      and money.is_at_rate(lines[i].tax.units, item.net.units, item.rate)
  }
}

// The credit is the one that was asked for, and takes no more than is left of its line. If it takes
// all of that, it takes all of the tax.
spec fn takes_off(lines: [Line], item: CreditItem, credit: DraftLine) -> Bool {
  tax = tax_of(lines, item.line_id)
  net = gross_of(lines, item.line_id) - tax
  credit.credits_line_id == item.line_id
    and credit.net == item.net
    and credit.net.units <= net
    and 0 <= credit.tax.units <= tax
    and (credit.net.units < net or credit.tax.units == tax)
}

// The credit is for this line. If what's left of the line is taxed at its rate, then it still is
// afterward, and the credit's own tax is less than a cent from that rate.
spec fn keeps_to_rate(lines: [Line], line: Line, credit: DraftLine) -> Bool {
  if credit.credits_line_id != line.id.value { return false }
  tax = tax_of(lines, line.id.value)
  net = gross_of(lines, line.id.value) - tax
  if not money.is_at_rate(tax, net, line.rate) { return true }
  money.is_at_rate(tax - credit.tax.units, net - credit.net.units, line.rate)
    and (credit.tax.units * 1_000_000 - credit.net.units * line.rate.units).abs() < 1_000_000
}

// A later invoice was in this one's place, and now this is the one that's billed.
spec fn comes_back(before: Job, after: Job, document: Document) -> Bool {
  counts(document, :invoice)
    and is_basis(after.documents, document)
    and any later in before.documents {
      counts(later, :invoice) and later.id.value > document.id.value
    }
}
