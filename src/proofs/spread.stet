// Lemmas for the claims of `spread`.
part of spread

proof fn tax_is_reached(balances: [ChargeBalance]) {
  claim collected_on(balances) <= balances.sum(balance => balance.charge.tax.units)
  claim if open_on(balances) == 0 {
    collected_on(balances) == balances.sum(balance => balance.charge.tax.units)
  }
}

// What's true of each share is true of their sums.
pub proof fn sums_follow_shares(charges: [Charge], shares: [Share]) {
  require every share in shares { 0 <= share.tax <= share.gross }
  require every share in shares { is_charged(charges, share.line_id) }
  claim every id: Int { 0 <= tax_from(shares, id) <= paid_from(shares, id) }
  claim every id: Int {
    is_charged(charges, id) or (paid_on(shares, id) == 0 and tax_on(shares, id) == 0)
  }

  claim every receipt_id: Int {
    every line_id: Int {
      is_charged(charges, line_id)
        or (paid_by(shares, receipt_id, line_id) == 0 and tax_by(shares, receipt_id, line_id) == 0)
    }
  }
}

// Later receipts leave the turns of earlier ones as they were.
proof fn earlier_turn_stands(
  charges: [Charge],
  receipts: [KeptReceipt],
  at: Int,
  first: [Share],
  second: [Share],
) {
  require 0 <= at < receipts.size
  require every i in 0..=at { is_alike_for(first, second, receipts[i].receipt_id) }
  claim pays_in_turn(first, charges, receipts, at) == pays_in_turn(second, charges, receipts, at)

  prove every charge in charges {
    paid_by_all(first, receipts[..at], charge.line_id)
      == paid_by_all(second, receipts[..at], charge.line_id)
  }
}

proof fn earlier_sums_stand(
  receipts: [KeptReceipt],
  first: [Share],
  second: [Share],
  line_id: Int,
) {
  require every receipt in receipts { is_alike_for(first, second, receipt.receipt_id) }
  claim paid_by_all(first, receipts, line_id) == paid_by_all(second, receipts, line_id)
}

// A receipt's shares count for its receipt, and for no other.
proof fn shares_are_own(earlier: [Share], added: [Share], id: Int) {
  require every share in earlier { share.receipt_id != id }
  require every share in added { share.receipt_id == id }
  claim every other: Int { other == id or is_alike_for(earlier, earlier + added, other) }
  claim paid_from(earlier + added, id) == gross_in(added)
  claim every line_id: Int {
    paid_by(earlier + added, id, line_id) == paid_on(added, line_id)
      and tax_by(earlier + added, id, line_id) == tax_on(added, line_id)
  }
}

proof fn turn_is_taken(
  charges: [Charge],
  receipts: [KeptReceipt],
  at: Int,
  earlier: [Share],
  added: [Share],
) {
  require 0 <= at < receipts.size and has_distinct_receipts(receipts)
  require have_paid(earlier, charges, receipts, at)
  require every share in added { share.receipt_id == receipts[at].receipt_id }
  require gross_in(added) == min(receipts[at].amount.units, left_after(charges, receipts[..at]))
  require every charge in charges {
    is_fair_part(
      charge,
      paid_on(earlier, charge.line_id),
      paid_on(added, charge.line_id),
      tax_on(added, charge.line_id),
      gross_in(added),
      left_after(charges, receipts[..at]),
    )
  }

  claim have_paid(earlier + added, charges, receipts, at + 1)

  shares_are_own(earlier, added, receipts[at].receipt_id)

  prove every i in 0..at { pays_in_turn(earlier + added, charges, receipts, i) } by {
    earlier_turn_stands(charges, receipts, i, earlier, earlier + added)
  }

  prove every charge in charges {
    paid_by_all(earlier + added, receipts[..at], charge.line_id) == paid_on(earlier, charge.line_id)
  } by {
    earlier_sums_stand(receipts[..at], earlier, earlier + added, charge.line_id)
  }
}

// The shares are those of the first `count` receipts.
spec fn have_paid(shares: [Share], charges: [Charge], receipts: [KeptReceipt], count: Int) -> Bool {
  0 <= count <= receipts.size
    and every i in 0..count { pays_in_turn(shares, charges, receipts, i) }
    and every i in count..receipts.size {
      every share in shares { share.receipt_id != receipts[i].receipt_id }
    }
    and every charge in charges {
      paid_by_all(shares, receipts[..count], charge.line_id) == paid_on(shares, charge.line_id)
    }
}

// Whether a receipt pays in its turn depends only on what its shares, and the earlier ones', add up
// to.
pub proof fn turns_follow_sums(
  charges: [Charge],
  receipts: [KeptReceipt],
  first: [Share],
  second: [Share],
) {
  require every id: Int { is_alike_for(first, second, id) }
  claim every at in 0..receipts.size {
    pays_in_turn(first, charges, receipts, at) == pays_in_turn(second, charges, receipts, at)
  } by {
    earlier_turn_stands(charges, receipts, at, first, second)
  }
}

pub proof fn turns_keep_order(shares: [Share], charges: [Charge], receipts: [KeptReceipt]) {
  require every at in 0..receipts.size { pays_in_turn(shares, charges, receipts, at) }
  claim is_paid_in_order(shares, receipts)
}

pub proof fn each_is_kept(receipts: [KeptReceipt]) {
  require has_distinct_receipts(receipts)
  claim every receipt in receipts {
    kept_from(receipts, receipt.receipt_id) == receipt.amount.units
  }

  claim every id: Int {
    kept_from(receipts, id) == 0 or any receipt in receipts { receipt.receipt_id == id }
  }
}

// Up to a day, the shares are those of the receipts that had come by then.
pub proof fn later_receipts_only_add(
  charges: [Charge],
  receipts: [KeptReceipt],
  earlier: [KeptReceipt],
  day: Date,
) {
  require earlier.size <= receipts.size
  require every i in 0..earlier.size { earlier[i] == receipts[i] }
  require every i in 0..receipts.size { (receipts[i].received_on <= day) == (i < earlier.size) }
  require spread(charges, receipts) returns _ and spread(charges, earlier) returns _
  claim are_shares_by(day, spread(charges, receipts), spread(charges, earlier))

  same_passes(charges, receipts, earlier, day)
  sums_of_the_earlier(day, spread(charges, receipts), spread(charges, earlier))
}

proof fn same_passes(
  charges: [Charge],
  receipts: [KeptReceipt],
  earlier: [KeptReceipt],
  day: Date,
) {
  require earlier.size <= receipts.size
  require every i in 0..earlier.size { earlier[i] == receipts[i] }
  require every i in 0..receipts.size { (receipts[i].received_on <= day) == (i < earlier.size) }
  require spread(charges, receipts) returns _ and spread(charges, earlier) returns _
  claim up_to(spread(charges, receipts), day) == spread(charges, earlier)

  prove every i in 0..earlier.size + 1 {
    spread.given(charges, receipts).after(i).balances
        == spread.given(charges, earlier).after(i).balances
      and spread.given(charges, receipts).after(i).shares
        == spread.given(charges, earlier).after(i).shares
  }

  prove up_to(spread(charges, earlier), day) == spread(charges, earlier)
  prove every i in earlier.size..receipts.size + 1 {
    up_to(spread.given(charges, receipts).after(i).shares, day) == spread(charges, earlier)
  }
}

spec fn up_to(shares: [Share], day: Date) -> [Share] {
  shares.filter(share => share.effective_on <= day)
}

proof fn sums_of_the_earlier(day: Date, all: [Share], earlier: [Share]) {
  require up_to(all, day) == earlier
  claim are_shares_by(day, all, earlier)
}
