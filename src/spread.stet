// Spreads payments over lines, and works out the tax that each one collects.
import sql { Row }
import ./money { Money }

// What one line costs. `gross` includes `tax`.
pub data Charge { line_id: Int, gross: Money, tax: Money } where 0 <= tax <= gross

// The money that's been kept from one receipt.
pub data Payment { receipt_id: Int, amount: Money } where amount >= 0

// The part of one receipt that went to one line. `gross` includes `tax`.
pub data Share is Row { receipt_id: Int, line_id: Int, gross: Money, tax: Money }

// Spreads each payment, in order, over what's still open on the lines. Money that's left over when
// they're all paid is in no share.
pub fn spread(charges: [Charge], payments: [Payment]) -> List<Share> {
  spec price = charges.sum(charge => charge.gross.units)
  spec tax = charges.sum(charge => charge.tax.units)
  spec paid = payments.sum(payment => payment.amount.units)

  // All of the money goes to lines, until they're paid.
  claim gross_in(result) == min(paid, price)

  // Tax comes only out of money that was paid, and reaches the lines' tax exactly when they're
  // paid.
  claim every share in result { 0 <= share.tax <= share.gross }
  claim tax_in(result) <= tax
  claim if paid >= price { tax_in(result) == tax }

  // No line is overpaid, and its tax is in step with how much of it is paid, to the nearest cent.
  claim if has_distinct_ids(charges) {
    every charge in charges {
      is_in_step(charge, paid_on(result, charge.line_id), tax_on(result, charge.line_id))
    }
  }

  // No receipt pays for more than was kept from it.
  claim every id: Int { paid_from(result, id) <= kept_from(payments, id) }

  // Money only goes to the lines that are charged.
  claim every share in result { is_charged(charges, share.line_id) }

  var lines = charges.map(charge => Line { charge, paid: 0 }), shares = List<Share>()
  for at, payment in payments {
    invariant lines.map(line => line.charge) == charges
    invariant open_on(lines) == price - gross_in(shares)
    invariant gross_in(shares) == min(payments[..at].sum(each => each.amount.units), price)
    invariant tax_in(shares) == collected_on(lines)
    invariant every share in shares { 0 <= share.tax <= share.gross }

    invariant if has_distinct_ids(charges) {
      every line in lines {
        paid_on(shares, line.charge.line_id) == line.paid.units
          and tax_on(shares, line.charge.line_id) == collected(line)
      }
    }

    invariant every id: Int { paid_from(shares, id) <= kept_from(payments[..at], id) }
    invariant every share in shares { is_charged(charges, share.line_id) }

    shares.append(pay(edit lines, payment))
  }

  proof tax_is_reached(lines)
  shares
}

type Line { charge: Charge, paid: Money } where 0 <= paid <= charge.gross

fn Line.open(self) -> Money { @charge.gross - @paid }

// Divides one payment among the lines, in proportion to what's open on each.
fn pay(edit lines: List<Line>, payment: Payment) -> List<Share> {
  claim lines.map(line => line.charge) == (old lines).map(line => line.charge)
  claim gross_in(result) == min(payment.amount.units, open_on(old lines))
  claim open_on(lines) == open_on(old lines) - gross_in(result)
  claim collected_on(lines) == collected_on(old lines) + tax_in(result)
  claim every share in result { 0 <= share.tax <= share.gross }
  claim every share in result {
    is_charged((old lines).map(line => line.charge), share.line_id)
  }

  claim every id: Int {
    paid_from(result, id) == if id == payment.receipt_id { gross_in(result) } else { 0 }
  }

  claim if has_distinct_ids((old lines).map(line => line.charge)) {
    every i in 0..lines.size { is_explained_by(result, (old lines)[i], lines[i]) }
  }

  open = lines.map(line => line.open().units)
  amount = min(payment.amount, Money.units(open.sum()))
  if amount == 0 { return [] }

  parts = amount.split_by_weights(open) else never
  prove every i in 0..parts.size { 0 <= parts[i].units <= open[i] }
  var shares = List<Share>()
  for at, gross in parts {
    invariant lines.size == parts.size
    invariant every i in 0..lines.size { lines[i].charge == (old lines)[i].charge }
    invariant every i in at..lines.size { lines[i] == (old lines)[i] }
    invariant gross_in(shares) == parts[..at].sum(part => part.units)
    invariant open_on(lines) == open_on(old lines) - gross_in(shares)
    invariant collected_on(lines) == collected_on(old lines) + tax_in(shares)
    invariant every share in shares { 0 <= share.tax <= share.gross }

    invariant every id: Int {
      paid_from(shares, id) == if id == payment.receipt_id { gross_in(shares) } else { 0 }
    }

    invariant if has_distinct_ids((old lines).map(line => line.charge)) {
      every i in 0..lines.size { is_explained_by(shares, (old lines)[i], lines[i]) }
    }

    if gross == 0 { continue }
    tax = lines[at].pay(gross)
    line_id = lines[at].charge.line_id
    shares.push(Share { receipt_id: payment.receipt_id, line_id, gross, tax })
  }

  shares
}

// Returns the tax that `amount` collects. Rounding the line's running total, and not each payment's
// part, keeps the errors from adding up.
fn Line.pay(edit self, amount: Money) -> Money {
  proved require 0 <= amount <= @charge.gross - @paid
  claim @charge == old @charge and @paid == old @paid + amount
  claim result.units == collected(self) - collected(old self)
  claim 0 <= result <= amount

  before = money.tax_on_part(@charge.tax, @paid, @charge.gross)
  @paid += amount
  money.tax_on_part(@charge.tax, @paid, @charge.gross) - before
}

// ## Terms for the claims, in cents

pub spec fn gross_in(shares: [Share]) -> Int { shares.sum(share => share.gross.units) }

pub spec fn tax_in(shares: [Share]) -> Int { shares.sum(share => share.tax.units) }

pub spec fn paid_on(shares: [Share], line_id: Int) -> Int {
  shares.sum(share => if share.line_id == line_id { share.gross.units } else { 0 })
}

pub spec fn tax_on(shares: [Share], line_id: Int) -> Int {
  shares.sum(share => if share.line_id == line_id { share.tax.units } else { 0 })
}

pub spec fn paid_from(shares: [Share], receipt_id: Int) -> Int {
  shares.sum(share => if share.receipt_id == receipt_id { share.gross.units } else { 0 })
}

pub spec fn tax_from(shares: [Share], receipt_id: Int) -> Int {
  shares.sum(share => if share.receipt_id == receipt_id { share.tax.units } else { 0 })
}

pub spec fn paid_by(shares: [Share], receipt_id: Int, line_id: Int) -> Int {
  shares.sum(share => if is_of(share, receipt_id, line_id) { share.gross.units } else { 0 })
}

pub spec fn tax_by(shares: [Share], receipt_id: Int, line_id: Int) -> Int {
  shares.sum(share => if is_of(share, receipt_id, line_id) { share.tax.units } else { 0 })
}

spec fn is_of(share: Share, receipt_id: Int, line_id: Int) -> Bool {
  share.receipt_id == receipt_id and share.line_id == line_id
}

pub spec fn is_charged(charges: [Charge], line_id: Int) -> Bool {
  any charge in charges { charge.line_id == line_id }
}

pub spec fn kept_from(payments: [Payment], receipt_id: Int) -> Int {
  payments.sum(payment => if payment.receipt_id == receipt_id { payment.amount.units } else { 0 })
}

pub spec fn has_distinct_ids(charges: [Charge]) -> Bool {
  every i in 0..charges.size {
    every j in 0..charges.size { i == j or charges[i].line_id != charges[j].line_id }
  }
}

pub spec fn is_in_step(charge: Charge, paid: Int, tax: Int) -> Bool {
  paid <= charge.gross.units
    and tax == money.exact_tax_on_part(charge.tax.units, paid, charge.gross.units)
}

spec fn is_explained_by(shares: [Share], before: Line, after: Line) -> Bool {
  paid_on(shares, before.charge.line_id) == after.paid.units - before.paid.units
    and tax_on(shares, before.charge.line_id) == collected(after) - collected(before)
}

spec fn collected(line: Line) -> Int {
  claim 0 <= result <= line.charge.tax.units
  claim if line.paid == 0 { result == 0 }
  claim if line.paid == line.charge.gross { result == line.charge.tax.units }

  money.exact_tax_on_part(line.charge.tax.units, line.paid.units, line.charge.gross.units)
}

spec fn collected_on(lines: [Line]) -> Int { lines.sum(line => collected(line)) }

spec fn open_on(lines: [Line]) -> Int {
  lines.sum(line => line.charge.gross.units - line.paid.units)
}

proof fn tax_is_reached(lines: [Line]) {
  claim collected_on(lines) <= lines.sum(line => line.charge.tax.units)
  claim if open_on(lines) == 0 {
    collected_on(lines) == lines.sum(line => line.charge.tax.units)
  }
}

// What's true of each share is true of their sums.
pub proof fn sums_follow_shares(charges: [Charge], shares: [Share]) {
  require every share in shares { 0 <= share.tax <= share.gross }
  require every share in shares { is_charged(charges, share.line_id) }
  claim every id: Int { 0 <= tax_from(shares, id) <= paid_from(shares, id) }
  claim every receipt_id: Int {
    every line_id: Int {
      is_charged(charges, line_id)
        or (paid_by(shares, receipt_id, line_id) == 0 and tax_by(shares, receipt_id, line_id) == 0)
    }
  }
}
