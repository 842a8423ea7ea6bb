// What a job's documents come to: its lines, its receipts, their entries and its balance. Nothing
// here or in its parts uses the database.
part job/days, job/drafts, job/limits, job/customer
part job/terms, job/theorems, proofs/job

import error
import time { Date }
import ./balance { Balance }
import ./document {
  CreditItem, Document, Draft, DraftLine, Item, Kind, Line, NewDate, adjustment_kinds,
  outflow_kinds,
}
import ./ledger { Settlement, Snapshot, Totals }
import ./money { Amount, Money, Rate }
import ./refusal
import ./spread {
  Charge, KeptReceipt, Share, gross_in, paid_from, paid_on, tax_from, tax_in, tax_on,
}

// Both lists are in the order that they were entered. `lines` has those of `priced_documents`.
pub data Job { id: Int, documents: List<Document>, lines: List<Line> = [] }
  where every i in 1..documents.size { documents[i - 1].id.value < documents[i].id.value }
    and every i in 1..lines.size { lines[i - 1].id.value < lines[i].id.value }

pub fn Job.document(self, id: Int) -> read Document {
  @documents.first_where(each => each.id.value == id) else panic("the id is from this job")
}

pub fn Job.line(self, id: Int) -> read Line {
  @lines.first_where(each => each.id.value == id) else panic("the id is from this job's charges")
}

// A later quote or invoice takes the place of an earlier one.
fn Job.latest(self, kind: Kind) -> read Document? {
  @documents.last_where(each => each.stands_as(kind))
}

// The document whose lines money is spread over. Until there's an invoice, the quote is assumed.
fn Job.basis(self) -> read Document? {
  claim (result is not none) == has_basis(@documents)
  claim if result is some(basis) {
    @documents.has(basis) and every each in @documents {
      is_basis(@documents, each) == (each.id.value == basis.id.value)
    }
  }

  proof ids_name_one(@documents)
  @latest(:invoice) else @latest(:quote)
}

// The documents whose lines say what the job costs now.
pub fn Job.priced_documents(self) -> List<Int> {
  claim every id: Int {
    result.has(id) == any each in @documents {
      each.id.value == id
        and (is_basis(@documents, each) or (counts(each, :credit) and has_basis(@documents)))
    }
  }

  proof ids_name_one(@documents)
  basis = @basis() else return []
  credits = @documents.filter(each => each.stands_as(:credit))
  [basis.id.value] + credits.map(credit => credit.id.value)
}

// Returns what each line of the basis costs, less its credits.
pub fn Job.charges(self) -> List<Charge> {
  claim spread.has_distinct_ids(result)
  claim every id: Int { spread.is_charged(result, id) == is_billed(@lines, id) }
  claim every charge in result {
    charge.gross.units == gross_of(@lines, charge.line_id)
      and charge.tax.units == tax_of(@lines, charge.line_id)
  }

  claim every id: Int {
    is_billed(@lines, id) or (gross_of(@lines, id) == 0 and tax_of(@lines, id) == 0)
  }

  claim result.sum(charge => charge.gross.units) == billed_gross(@lines)
  claim result.sum(charge => charge.tax.units) == billed_tax(@lines)

  var charges = Map<Int, Charge>()
  for at, line in @lines {
    invariant every id: Int { charges.has(id) == is_billed(@lines[..at], id) }
    invariant every id: Int {
      charges.has(id) or (gross_of(@lines[..at], id) == 0 and tax_of(@lines[..at], id) == 0)
    }

    invariant every id, charge in charges {
      charge.line_id == id
        and charge.gross.units == gross_of(@lines[..at], id)
        and charge.tax.units == tax_of(@lines[..at], id)
    }

    invariant charges.values().sum(charge => charge.gross.units) == billed_gross(@lines[..at])
    invariant charges.values().sum(charge => charge.tax.units) == billed_tax(@lines[..at])

    prove every i in 0..at { @lines[i].id.value < line.id.value }
    gross = line.net + line.tax
    if line.credits_line_id is some(line_id) {
      edit charge = charges.get(line_id) else panic("a credit follows the invoice that it's for")
      charge = Charge { line_id, gross: charge.gross - gross, tax: charge.tax - line.tax }
    } else {
      charges[line.id.value] = Charge { line_id: line.id.value, gross, tax: line.tax }
    }
  }

  charges.values()
}

// These are in the order that the money came in, whichever order it was recorded in.
pub fn Job.kept_receipts(self) -> List<KeptReceipt> {
  claim spread.has_distinct_receipts(result)
  claim every id: Int { spread.kept_from(result, id) == kept(@documents, id) }
  claim result.sum(each => each.amount.units) == received(@documents)
  claim result.size == @receipts().size and every i, receipt in @receipts() {
    result[i].receipt_id == receipt.id.value
      and result[i].amount.units == left_of(@documents, receipt)
  }

  claim every i, receipt in @receipts() { result[i].received_on == receipt.date }
  claim every each in result { is_receipt(@documents, each.receipt_id) }
  claim every j in 0..result.size {
    every i in 0..j {
      comes_before(@documents, result[i].receipt_id, result[j].receipt_id)
    }
  }

  receipts = @receipts()
  kept_receipts = receipts.map(receipt => KeptReceipt {
    receipt_id: receipt.id.value,
    received_on: receipt.date,
    amount: @kept_from(receipt),
  })

  prove every i in 0..receipts.size {
    kept_receipts[i].receipt_id == receipts[i].id.value
      and kept_receipts[i].amount.units == left_of(@documents, receipts[i])
  }

  prove every j in 0..receipts.size {
    every i in 0..j {
      comes_before(@documents, receipts[i].id.value, receipts[j].id.value)
    }
  } by {
    order_is_by_id(@documents, receipts[i], receipts[j])
  }

  kept_receipts
}

fn Job.receipts(self) -> List<Document> {
  claim every each in result { @documents.has(each) and counts(each, :receipt) }
  claim every each in @documents {
    if counts(each, :receipt) { result.has(each) }
  }

  claim every j in 0..result.size {
    every i in 0..j {
      result[i].id.value != result[j].id.value and is_earlier(result[i], result[j])
    }
  }

  claim every id: Int {
    kept(@documents, id)
      == result.sum(each => if each.id.value == id { left_of(@documents, each) } else { 0 })
  }

  claim received(@documents) == result.sum(each => left_of(@documents, each))

  proof ids_name_one(@documents)
  by_date(@standing(:receipt))
}

fn Job.standing(self, kind: Kind) -> List<Document> {
  @documents.filter(each => each.stands_as(kind))
}

fn by_date(take documents: List<Document>) -> List<Document> {
  documents.sorted_by(each => each.date)
}

fn Job.kept_from(self, receipt: Document) -> Money {
  claim result.units == left_of(@documents, receipt)

  outflows =
    @documents.filter(each => each.stands_as_outflow() and each.refers_to == receipt.id.value)
  receipt.amount - outflows.sum(outflow => outflow.amount)
}

// Fails if the job has money and no lines, since that money's tax would go unreported.
pub fn Job.settle(self, posted: [Share]) -> Settlement {
  claim fails
    == (not has_basis(@documents)
      and any each in @documents { kept(@documents, each.id.value) > 0 })

  // Once the job is fully paid, its entries add up to the tax that's billed, less credits.
  claim if succeeds and received(@documents) >= billed_gross(@lines) {
    tax_in(posted + result.entries) == billed_tax(@lines)
  }

  // Tax only comes out of what's kept from a receipt. Nothing is left in the name of one that's
  // voided or fully refunded, or of a deposit, a write-off or any other kind of document.
  claim if succeeds {
    every id: Int {
      0
        <= tax_from(posted + result.entries, id)
        <= paid_from(posted + result.entries, id)
        <= kept(@documents, id)
    }
  }

  // Every cent that's kept is on a line or held, and none is held while a line is open.
  claim if succeeds {
    gross_in(posted + result.entries) == min(received(@documents), billed_gross(@lines))
      and gross_in(posted + result.entries) + result.totals.held.units == received(@documents)
  }

  // No line is overpaid, and what's unpaid on one isn't taxed.
  claim if succeeds {
    every id: Int {
      paid_on(posted + result.entries, id) <= gross_of(@lines, id)
        and tax_on(posted + result.entries, id) == money.exact_tax_on_part(
          tax_of(@lines, id),
          paid_on(posted + result.entries, id),
          gross_of(@lines, id),
        )
    }
  }

  // No receipt pays anything, and so draws tax into its period, while earlier money is held.
  claim if succeeds {
    every first in @documents {
      every second in @documents {
        waits_for(posted + result.entries, @documents, first, second)
      }
    }
  }

  // All that `ledger.settle` says of each receipt on each line is true of the job.
  claim if succeeds {
    result == ledger.settle(@past(), @charges(), @kept_receipts(), posted)
  }

  kept_receipts = @kept_receipts()
  proof spread.each_is_kept(kept_receipts)
  if @basis() is none and kept_receipts.any(each => each.amount > 0) {
    fail error.conflict(
      "a job with money on it needs a quote or an invoice",
      code: "nothing_to_pay",
    )
  }

  settlement = ledger.settle(@past(), @charges(), kept_receipts, posted)
  prove every first in @documents {
    every second in @documents {
      waits_for(posted + settlement.entries, @documents, first, second)
    }
  } by {
    later_money_waits(posted + settlement.entries, @documents, kept_receipts, first, second)
  }

  settlement
}

fn Job.sum_of(self, kind: Kind) -> Money {
  @documents.filter(each => each.stands_as(kind)).sum(each => each.amount)
}

pub fn Job.balance(self, totals: Totals) -> Balance {
  basis = @basis() else return balance.before_quote(totals)
  if basis.kind == :quote { return balance.of_quote(totals, @sum_of(:deposit)) }
  balance.of_invoice(totals, @sum_of(:deposit), @sum_of(:write_off))
}
