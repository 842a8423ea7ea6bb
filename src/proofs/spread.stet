// Lemmas for the claims of `spread`.
part of spread

proof fn tax_is_reached(lines: [Line]) {
  claim collected_on(lines) <= lines.sum(line => line.charge.tax.units)
  claim if open_on(lines) == 0 {
    collected_on(lines) == lines.sum(line => line.charge.tax.units)
  }
}

// What's true of each share is true of their sums.
pub proof fn sums_follow_shares(charges: [Charge], shares: [Share]) {
  require every share in shares { 0 <= share.tax <= share.gross }
  require every share in shares { is_charged(charges, share.line_id) }
  claim every id: Int { 0 <= tax_from(shares, id) <= paid_from(shares, id) }
  claim every id: Int {
    is_charged(charges, id) or (paid_on(shares, id) == 0 and tax_on(shares, id) == 0)
  }

  claim every receipt_id: Int {
    every line_id: Int {
      is_charged(charges, line_id)
        or (paid_by(shares, receipt_id, line_id) == 0 and tax_by(shares, receipt_id, line_id) == 0)
    }
  }
}

// Later payments leave the turns of earlier ones as they were.
proof fn earlier_turn_stands(
  charges: [Charge],
  payments: [Payment],
  at: Int,
  first: [Share],
  second: [Share],
) {
  require 0 <= at < payments.size
  require every i in 0..=at { is_alike_for(first, second, payments[i].receipt_id) }
  claim pays_in_turn(first, charges, payments, at) == pays_in_turn(second, charges, payments, at)

  prove every charge in charges {
    paid_by_all(first, payments[..at], charge.line_id)
      == paid_by_all(second, payments[..at], charge.line_id)
  }
}

proof fn earlier_sums_stand(payments: [Payment], first: [Share], second: [Share], line_id: Int) {
  require every payment in payments { is_alike_for(first, second, payment.receipt_id) }
  claim paid_by_all(first, payments, line_id) == paid_by_all(second, payments, line_id)
}

// A payment's shares count for its receipt, and for no other.
proof fn shares_are_own(earlier: [Share], added: [Share], id: Int) {
  require every share in earlier { share.receipt_id != id }
  require every share in added { share.receipt_id == id }
  claim every other: Int { other == id or is_alike_for(earlier, earlier + added, other) }
  claim paid_from(earlier + added, id) == gross_in(added)
  claim every line_id: Int {
    paid_by(earlier + added, id, line_id) == paid_on(added, line_id)
      and tax_by(earlier + added, id, line_id) == tax_on(added, line_id)
  }
}

proof fn turn_is_taken(
  charges: [Charge],
  payments: [Payment],
  at: Int,
  earlier: [Share],
  added: [Share],
) {
  require 0 <= at < payments.size and has_distinct_receipts(payments)
  require have_paid(earlier, charges, payments, at)
  require every share in added { share.receipt_id == payments[at].receipt_id }
  require gross_in(added) == min(payments[at].amount.units, left_after(charges, payments[..at]))
  require every charge in charges {
    is_fair_part(
      charge,
      paid_on(earlier, charge.line_id),
      paid_on(added, charge.line_id),
      tax_on(added, charge.line_id),
      gross_in(added),
      left_after(charges, payments[..at]),
    )
  }

  claim have_paid(earlier + added, charges, payments, at + 1)

  shares_are_own(earlier, added, payments[at].receipt_id)

  prove every i in 0..at { pays_in_turn(earlier + added, charges, payments, i) } by {
    earlier_turn_stands(charges, payments, i, earlier, earlier + added)
  }

  prove every charge in charges {
    paid_by_all(earlier + added, payments[..at], charge.line_id) == paid_on(earlier, charge.line_id)
  } by {
    earlier_sums_stand(payments[..at], earlier, earlier + added, charge.line_id)
  }
}

// The shares are those of the first `count` payments.
spec fn have_paid(shares: [Share], charges: [Charge], payments: [Payment], count: Int) -> Bool {
  0 <= count <= payments.size
    and every i in 0..count { pays_in_turn(shares, charges, payments, i) }
    and every i in count..payments.size {
      every share in shares { share.receipt_id != payments[i].receipt_id }
    }
    and every charge in charges {
      paid_by_all(shares, payments[..count], charge.line_id) == paid_on(shares, charge.line_id)
    }
}

// Whether a payment pays in its turn depends only on what its shares, and the earlier ones', add up
// to.
pub proof fn turns_follow_sums(
  charges: [Charge],
  payments: [Payment],
  first: [Share],
  second: [Share],
) {
  require every id: Int { is_alike_for(first, second, id) }
  claim every at in 0..payments.size {
    pays_in_turn(first, charges, payments, at) == pays_in_turn(second, charges, payments, at)
  } by {
    earlier_turn_stands(charges, payments, at, first, second)
  }
}

pub proof fn turns_keep_order(shares: [Share], charges: [Charge], payments: [Payment]) {
  require every at in 0..payments.size { pays_in_turn(shares, charges, payments, at) }
  claim is_paid_in_order(shares, payments)
}

pub proof fn each_is_kept(payments: [Payment]) {
  require has_distinct_receipts(payments)
  claim every payment in payments {
    kept_from(payments, payment.receipt_id) == payment.amount.units
  }

  claim every id: Int {
    kept_from(payments, id) == 0 or any payment in payments { payment.receipt_id == id }
  }
}

// Up to a day, the shares are those of the payments that had come by then.
pub proof fn later_payments_only_add(
  charges: [Charge],
  payments: [Payment],
  earlier: [Payment],
  day: Date,
) {
  require earlier.size <= payments.size
  require every i in 0..earlier.size { earlier[i] == payments[i] }
  require every i in 0..payments.size { (payments[i].received_on <= day) == (i < earlier.size) }
  require spread(charges, payments) returns _ and spread(charges, earlier) returns _
  claim are_shares_by(day, spread(charges, payments), spread(charges, earlier))

  same_passes(charges, payments, earlier, day)
  sums_of_the_earlier(day, spread(charges, payments), spread(charges, earlier))
}

proof fn same_passes(charges: [Charge], payments: [Payment], earlier: [Payment], day: Date) {
  require earlier.size <= payments.size
  require every i in 0..earlier.size { earlier[i] == payments[i] }
  require every i in 0..payments.size { (payments[i].received_on <= day) == (i < earlier.size) }
  require spread(charges, payments) returns _ and spread(charges, earlier) returns _
  claim up_to(spread(charges, payments), day) == spread(charges, earlier)

  prove every i in 0..earlier.size + 1 {
    spread.given(charges, payments).after(i).lines == spread.given(charges, earlier).after(i).lines
      and spread.given(charges, payments).after(i).shares
        == spread.given(charges, earlier).after(i).shares
  }

  prove up_to(spread(charges, earlier), day) == spread(charges, earlier)
  prove every i in earlier.size..payments.size + 1 {
    up_to(spread.given(charges, payments).after(i).shares, day) == spread(charges, earlier)
  }
}

spec fn up_to(shares: [Share], day: Date) -> [Share] {
  shares.filter(share => share.effective_on <= day)
}

proof fn sums_of_the_earlier(day: Date, all: [Share], earlier: [Share]) {
  require up_to(all, day) == earlier
  claim are_shares_by(day, all, earlier)
}
