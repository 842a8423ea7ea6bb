// Spreads receipts over lines, and works out the tax that each one collects.
part proofs/spread

import time { Date }
import ./money { Money }

// What one line costs. `gross` includes `tax`.
pub data Charge { line_id: Int, gross: Money, tax: Money } where 0 <= tax <= gross

// A receipt, with just the money that's kept from it, after its refunds and transfers.
pub data KeptReceipt { receipt_id: Int, received_on: Date, amount: Money } where amount >= 0

// The part of one receipt that went to one line, from a day on. `gross` includes `tax`.
pub data Share { receipt_id: Int, line_id: Int, effective_on: Date, gross: Money, tax: Money }

// Spreads each receipt, in order, over what's still open on the lines. Money that's left over when
// they're all paid is in no share.
pub fn spread(charges: [Charge], receipts: [KeptReceipt]) -> List<Share> {
  spec price = charges.sum(charge => charge.gross.units)
  spec tax = charges.sum(charge => charge.tax.units)
  spec paid = receipts.sum(receipt => receipt.amount.units)

  // All of the money goes to lines, until they're paid.
  claim gross_in(result) == min(paid, price)

  // Tax comes only out of money that was paid, and reaches the lines' tax exactly when they're
  // paid.
  claim every share in result { 0 <= share.tax <= share.gross }
  claim tax_in(result) <= tax
  claim if paid >= price { tax_in(result) == tax }

  // No line is overpaid, and its tax is in step with how much of it is paid, to the nearest cent.
  claim if has_distinct_ids(charges) {
    every charge in charges {
      is_in_step(charge, paid_on(result, charge.line_id), tax_on(result, charge.line_id))
    }
  }

  // No receipt pays for more than was kept from it.
  claim every id: Int { paid_from(result, id) <= kept_from(receipts, id) }

  // Earlier money pays first, and each receipt is divided in proportion to what's then open.
  claim if has_distinct_ids(charges) and has_distinct_receipts(receipts) {
    every at in 0..receipts.size { pays_in_turn(result, charges, receipts, at) }
  }

  // Money only goes to the lines that are charged, from the day that it came.
  claim every share in result { is_charged(charges, share.line_id) }
  claim every share in result { is_from(receipts, share) }

  var balances = charges.map(charge => ChargeBalance { charge, paid: 0 }), shares = List<Share>()
  for at, receipt in receipts {
    invariant balances.map(balance => balance.charge) == charges
    invariant open_on(balances) == price - gross_in(shares)
    invariant gross_in(shares) == min(receipts[..at].sum(each => each.amount.units), price)
    invariant tax_in(shares) == collected_on(balances)
    invariant every share in shares { 0 <= share.tax <= share.gross }

    invariant if has_distinct_ids(charges) {
      every balance in balances {
        paid_on(shares, balance.charge.line_id) == balance.paid.units
          and tax_on(shares, balance.charge.line_id) == collected(balance)
      }
    }

    invariant every id: Int { paid_from(shares, id) <= kept_from(receipts[..at], id) }
    invariant every share in shares { is_charged(charges, share.line_id) }
    invariant every share in shares { is_from(receipts, share) }
    invariant if has_distinct_ids(charges) and has_distinct_receipts(receipts) {
      have_paid(shares, charges, receipts, at)
    }

    spec before = balances
    added = pay(edit balances, receipt)
    prove open_on(before) == left_after(charges, receipts[..at])
    prove if has_distinct_ids(charges) and has_distinct_receipts(receipts) {
      have_paid(shares + added, charges, receipts, at + 1)
    } by {
      prove every i in 0..charges.size {
        charges[i] == before[i].charge
          and is_fair_part(
            charges[i],
            paid_on(shares, charges[i].line_id),
            paid_on(added, charges[i].line_id),
            tax_on(added, charges[i].line_id),
            gross_in(added),
            left_after(charges, receipts[..at]),
          )
      }

      turn_is_taken(charges, receipts, at, shares, added)
    }

    shares.append(added)
  }

  proof tax_is_reached(balances)
  shares
}

// A charge, and how much of it the receipts so far have paid.
type ChargeBalance { charge: Charge, paid: Money } where 0 <= paid <= charge.gross

fn ChargeBalance.open(self) -> Money { @charge.gross - @paid }

// Divides one receipt among the lines, in proportion to what's open on each.
fn pay(edit balances: List<ChargeBalance>, receipt: KeptReceipt) -> List<Share> {
  claim balances.map(balance => balance.charge) == (old balances).map(balance => balance.charge)
  claim gross_in(result) == min(receipt.amount.units, open_on(old balances))
  claim open_on(balances) == open_on(old balances) - gross_in(result)
  claim collected_on(balances) == collected_on(old balances) + tax_in(result)
  claim every share in result { 0 <= share.tax <= share.gross }
  claim every share in result {
    is_charged((old balances).map(balance => balance.charge), share.line_id)
  }

  claim every id: Int {
    paid_from(result, id) == if id == receipt.receipt_id { gross_in(result) } else { 0 }
  }

  claim if has_distinct_ids((old balances).map(balance => balance.charge)) {
    every i in 0..balances.size { is_explained_by(result, (old balances)[i], balances[i]) }
  }

  claim every share in result { share.receipt_id == receipt.receipt_id }
  claim every share in result { share.effective_on == receipt.received_on }
  claim every i, balance in old balances {
    is_in_proportion(
      balances[i].paid.units - balance.paid.units,
      gross_in(result),
      balance.charge.gross.units - balance.paid.units,
      open_on(old balances),
    )
  }

  open = balances.map(balance => balance.open().units)
  amount = min(receipt.amount, Money.units(open.sum()))
  if amount == 0 { return [] }

  amounts = amount.split_by_weights(open) else never
  prove every i in 0..amounts.size { 0 <= amounts[i].units <= open[i] }
  prove every i in 0..amounts.size {
    is_in_proportion(amounts[i].units, amount.units, open[i], open_on(balances))
  }

  var shares = List<Share>()
  for at, gross in amounts {
    invariant balances.size == amounts.size
    invariant every i in 0..balances.size { balances[i].charge == (old balances)[i].charge }
    invariant every i in at..balances.size { balances[i] == (old balances)[i] }
    invariant every i in 0..at { balances[i].paid == (old balances)[i].paid + amounts[i] }
    invariant every share in shares { share.receipt_id == receipt.receipt_id }
    invariant every share in shares { share.effective_on == receipt.received_on }
    invariant gross_in(shares) == amounts[..at].sum(each => each.units)
    invariant open_on(balances) == open_on(old balances) - gross_in(shares)
    invariant collected_on(balances) == collected_on(old balances) + tax_in(shares)
    invariant every share in shares { 0 <= share.tax <= share.gross }

    invariant every id: Int {
      paid_from(shares, id) == if id == receipt.receipt_id { gross_in(shares) } else { 0 }
    }

    invariant if has_distinct_ids((old balances).map(balance => balance.charge)) {
      every i in 0..balances.size { is_explained_by(shares, (old balances)[i], balances[i]) }
    }

    if gross == 0 { continue }
    tax = balances[at].pay(gross)
    line_id = balances[at].charge.line_id
    shares.push(Share {
      receipt_id: receipt.receipt_id,
      line_id,
      effective_on: receipt.received_on,
      gross,
      tax,
    })
  }

  shares
}

// Returns the tax that `amount` collects. Rounding the line's running total, and not each receipt's
// part, keeps the errors from adding up.
fn ChargeBalance.pay(edit self, amount: Money) -> Money {
  proved require 0 <= amount <= @charge.gross - @paid
  claim @charge == old @charge and @paid == old @paid + amount
  claim result.units == collected(self) - collected(old self)
  claim 0 <= result <= amount

  before = money.tax_on_part(@charge.tax, @paid, @charge.gross)
  @paid += amount
  money.tax_on_part(@charge.tax, @paid, @charge.gross) - before
}

// ## Terms for the claims, in cents

pub spec fn gross_in(shares: [Share]) -> Int { shares.sum(share => share.gross.units) }

pub spec fn tax_in(shares: [Share]) -> Int { shares.sum(share => share.tax.units) }

pub spec fn paid_on(shares: [Share], line_id: Int) -> Int {
  shares.sum(share => if share.line_id == line_id { share.gross.units } else { 0 })
}

pub spec fn tax_on(shares: [Share], line_id: Int) -> Int {
  shares.sum(share => if share.line_id == line_id { share.tax.units } else { 0 })
}

pub spec fn paid_from(shares: [Share], receipt_id: Int) -> Int {
  shares.sum(share => if share.receipt_id == receipt_id { share.gross.units } else { 0 })
}

pub spec fn tax_from(shares: [Share], receipt_id: Int) -> Int {
  shares.sum(share => if share.receipt_id == receipt_id { share.tax.units } else { 0 })
}

pub spec fn paid_by(shares: [Share], receipt_id: Int, line_id: Int) -> Int {
  shares.sum(share => if is_of(share, receipt_id, line_id) { share.gross.units } else { 0 })
}

pub spec fn tax_by(shares: [Share], receipt_id: Int, line_id: Int) -> Int {
  shares.sum(share => if is_of(share, receipt_id, line_id) { share.tax.units } else { 0 })
}

spec fn is_of(share: Share, receipt_id: Int, line_id: Int) -> Bool {
  share.receipt_id == receipt_id and share.line_id == line_id
}

// What one receipt has paid up to a day, of one line or, with none, of all.
pub spec fn paid_up_to(shares: [Share], day: Date, receipt_id: Int, line_id: Int?) -> Int {
  shares.sum(share => if counts_by(share, day, receipt_id, line_id) {
    share.gross.units
  } else {
    0
  })
}

pub spec fn tax_up_to(shares: [Share], day: Date, receipt_id: Int, line_id: Int?) -> Int {
  shares.sum(share => if counts_by(share, day, receipt_id, line_id) { share.tax.units } else { 0 })
}

// The entries that are effective up to `day` add up to the shares, for each receipt and each line.
pub spec fn are_shares_by(day: Date, entries: [Share], shares: [Share]) -> Bool {
  every id: Int {
    paid_up_to(entries, day, id, none) == paid_from(shares, id)
      and tax_up_to(entries, day, id, none) == tax_from(shares, id)
      and every line: Int {
        paid_up_to(entries, day, id, line) == paid_by(shares, id, line)
          and tax_up_to(entries, day, id, line) == tax_by(shares, id, line)
      }
  }
}

spec fn counts_by(share: Share, day: Date, receipt_id: Int, line_id: Int?) -> Bool {
  share.effective_on <= day
    and share.receipt_id == receipt_id
    and (line_id is none or line_id == share.line_id)
}

spec fn is_from(receipts: [KeptReceipt], share: Share) -> Bool {
  any receipt in receipts {
    receipt.receipt_id == share.receipt_id and receipt.received_on == share.effective_on
  }
}

pub spec fn is_charged(charges: [Charge], line_id: Int) -> Bool {
  any charge in charges { charge.line_id == line_id }
}

pub spec fn kept_from(receipts: [KeptReceipt], receipt_id: Int) -> Int {
  receipts.sum(receipt => if receipt.receipt_id == receipt_id { receipt.amount.units } else { 0 })
}

pub spec fn is_alike_for(first: [Share], second: [Share], receipt_id: Int) -> Bool {
  paid_from(first, receipt_id) == paid_from(second, receipt_id) and every line_id: Int {
    paid_by(first, receipt_id, line_id) == paid_by(second, receipt_id, line_id)
      and tax_by(first, receipt_id, line_id) == tax_by(second, receipt_id, line_id)
  }
}

pub spec fn has_distinct_ids(charges: [Charge]) -> Bool {
  every i in 0..charges.size {
    every j in 0..charges.size { i == j or charges[i].line_id != charges[j].line_id }
  }
}

pub spec fn has_distinct_receipts(receipts: [KeptReceipt]) -> Bool {
  every i in 0..receipts.size {
    every j in 0..receipts.size { i == j or receipts[i].receipt_id != receipts[j].receipt_id }
  }
}

// The receipt at `at` pays as much as it can of what those before it have left, and each line gets
// its fair part of that.
pub spec fn pays_in_turn(
  shares: [Share],
  charges: [Charge],
  receipts: [KeptReceipt],
  at: Int,
) -> Bool {
  if not (0 <= at < receipts.size) { return false }
  id = receipts[at].receipt_id
  left = left_after(charges, receipts[..at])
  paid_from(shares, id) == min(receipts[at].amount.units, left) and every charge in charges {
    is_fair_part(
      charge,
      before: paid_by_all(shares, receipts[..at], charge.line_id),
      part: paid_by(shares, id, charge.line_id),
      tax: tax_by(shares, id, charge.line_id),
      spent: paid_from(shares, id),
      left: left,
    )
  }
}

// A receipt pays nothing unless each one before it is used up.
pub spec fn is_paid_in_order(shares: [Share], receipts: [KeptReceipt]) -> Bool {
  every j in 0..receipts.size {
    every i in 0..j {
      paid_from(shares, receipts[j].receipt_id) == 0
        or paid_from(shares, receipts[i].receipt_id) == receipts[i].amount.units
    }
  }
}

spec fn left_after(charges: [Charge], receipts: [KeptReceipt]) -> Int {
  max(charges.sum(charge => charge.gross.units) - receipts.sum(receipt => receipt.amount.units), 0)
}

spec fn paid_by_all(shares: [Share], receipts: [KeptReceipt], line_id: Int) -> Int {
  receipts.sum(receipt => paid_by(shares, receipt.receipt_id, line_id))
}

// A receipt has `spent` so much of what was `left` on all lines, and `part` of that went to a line
// that had been paid so much `before`. Its `tax` is what that adds to the line's rounded total.
spec fn is_fair_part(
  charge: Charge,
  before: Int,
  part: Int,
  tax: Int,
  spent: Int,
  left: Int,
) -> Bool {
  is_in_proportion(part, spent, charge.gross.units - before, left)
    and tax
      == money.exact_tax_on_part(charge.tax.units, before + part, charge.gross.units)
        - money.exact_tax_on_part(charge.tax.units, before, charge.gross.units)
}

// `part` is less than a cent away from `amount * weight / whole`.
spec fn is_in_proportion(part: Int, amount: Int, weight: Int, whole: Int) -> Bool {
  if whole == 0 { part == 0 } else { -whole < part * whole - amount * weight < whole }
}

pub spec fn is_in_step(charge: Charge, paid: Int, tax: Int) -> Bool {
  paid <= charge.gross.units
    and tax == money.exact_tax_on_part(charge.tax.units, paid, charge.gross.units)
}

spec fn is_explained_by(shares: [Share], before: ChargeBalance, after: ChargeBalance) -> Bool {
  paid_on(shares, before.charge.line_id) == after.paid.units - before.paid.units
    and tax_on(shares, before.charge.line_id) == collected(after) - collected(before)
}

spec fn collected(balance: ChargeBalance) -> Int {
  claim 0 <= result <= balance.charge.tax.units
  claim if balance.paid == 0 { result == 0 }
  claim if balance.paid == balance.charge.gross { result == balance.charge.tax.units }

  money.exact_tax_on_part(balance.charge.tax.units, balance.paid.units, balance.charge.gross.units)
}

spec fn collected_on(balances: [ChargeBalance]) -> Int {
  balances.sum(balance => collected(balance))
}

spec fn open_on(balances: [ChargeBalance]) -> Int {
  balances.sum(balance => balance.charge.gross.units - balance.paid.units)
}
