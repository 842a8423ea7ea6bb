// Works out the entries that bring a job's ledger up to date. An entry is never changed, so each
// new one is the difference between what should have been reported and what has been.
part proofs/ledger

import json { Json }
import sql { Row }
import time { Date }
import ./money { Money }
import ./spread {
  Charge, KeptReceipt, Share, gross_in, paid_by, paid_from, paid_on, tax_by, tax_from, tax_in,
  tax_on, paid_up_to, tax_up_to,
}

pub data Totals is Json, Row {
  total: Money,
  tax: Money,
  received: Money,  // less what's been returned
  paid: Money,
  tax_collected: Money,
  held: Money,  // what's been received beyond the total
}

pub data Settlement { entries: List<Share>, totals: Totals }

// How a job stood at the end of the day before `until`, when an adjustment changed it. That is a
// refund, a transfer or a credit.
pub data Snapshot { charges: List<Charge>, receipts: List<KeptReceipt>, until: Date }

// `past` is how the job stood before it came to these charges and receipts, earliest first.
// `posted` is what the ledger has for the job so far. The claims hold whatever that is, and so
// after any history of quotes, credits and mistakes.
pub fn settle(
  past: [Snapshot],
  charges: [Charge],
  receipts: [KeptReceipt],
  posted: [Share],
) -> Settlement {
  spec price = charges.sum(charge => charge.gross.units)
  spec tax = charges.sum(charge => charge.tax.units)
  spec received = receipts.sum(receipt => receipt.amount.units)
  spec reported = tax_in(posted) + tax_in(result.entries)

  // Once the job is fully paid, its entries add up to its tax exactly. They're never more than
  // that.
  claim if received >= price { reported == tax }
  claim 0 <= reported <= tax

  // Tax only comes out of money that was received, and none of that money is lost.
  claim reported <= received
  claim gross_in(posted) + gross_in(result.entries) == result.totals.paid.units
  claim result.totals.paid.units == min(received, price)
  claim result.totals.paid.units + result.totals.held.units == received
  claim result.totals.tax_collected.units == reported
  claim result.totals.total.units == price and result.totals.tax.units == tax

  // What `spread` says of each line and each receipt is true of the ledger as a whole.
  claim if spread.has_distinct_ids(charges) {
    every charge in charges {
      spread.is_in_step(
        charge,
        paid_on(posted + result.entries, charge.line_id),
        tax_on(posted + result.entries, charge.line_id),
      )
    }
  }

  claim every id: Int {
    paid_from(posted + result.entries, id) <= spread.kept_from(receipts, id)
  }

  // Tax mustn't stray from one receipt to another. Each has just what `spread` gives it on each
  // line, and its tax comes out of its own money.
  claim every id: Int {
    spread.is_alike_for(posted + result.entries, spread.spread(charges, receipts), id)
  }

  claim every id: Int {
    0 <= tax_from(posted + result.entries, id) <= paid_from(posted + result.entries, id)
  }

  // Up to any day, the ledger has what `spread` had given by then, as the job then stood.
  claim spread.spread(charges, receipts) returns _ and every day: Date {
    if has_ended(past, day) {
      adds_up_by(day, posted, result.entries, spread.spread(charges, receipts))
    }
  }

  claim every at in 0..past.size {
    past[at].shares() returns _ and every day: Date {
      if is_during(past, at, day) { adds_up_by(day, posted, result.entries, past[at].shares()) }
    }
  }

  // It takes no more entries than that needs, so a ledger that's up to date gets none.
  claim are_changes(result.entries)
  claim if every day: Date { adds_up_by(day, result.entries, [], []) } { result.entries.is_empty() }

  // Earlier money pays first, and each receipt is divided in proportion to what's then open.
  claim if spread.has_distinct_ids(charges) and spread.has_distinct_receipts(receipts) {
    every at in 0..receipts.size {
      spread.pays_in_turn(posted + result.entries, charges, receipts, at)
    } and spread.is_paid_in_order(posted + result.entries, receipts)
  }

  // Nothing is left on a line that's been replaced or voided, in all or from any one receipt.
  claim every id: Int {
    spread.is_charged(charges, id)
      or (paid_on(posted + result.entries, id) == 0 and tax_on(posted + result.entries, id) == 0)
  }

  claim every receipt_id: Int {
    every line_id: Int {
      if not spread.is_charged(charges, line_id) {
        paid_by(posted + result.entries, receipt_id, line_id) == 0
          and tax_by(posted + result.entries, receipt_id, line_id) == 0
      }
    }
  }

  wanted = spread.spread(charges, receipts)
  proof spread.sums_follow_shares(charges, wanted)
  kept = receipts.sum(receipt => receipt.amount)
  paid = wanted.sum(share => share.gross)
  totals = Totals {
    total: charges.sum(charge => charge.gross),
    tax: charges.sum(charge => charge.tax),
    received: kept,
    paid,
    tax_collected: wanted.sum(share => share.tax),
    held: kept - paid,
  }

  spec now = wanted
  entries = difference(posted, day_by_day(past, wanted))
  proof changes_show(entries)
  proof spread.turns_follow_sums(charges, receipts, now, posted + entries)
  prove if spread.has_distinct_ids(charges) and spread.has_distinct_receipts(receipts) {
    spread.is_paid_in_order(posted + entries, receipts)
  } by {
    spread.turns_keep_order(posted + entries, charges, receipts)
  }

  Settlement { entries, totals }
}

// Returns shares that lead through each snapshot in turn to `now`. Within a snapshot, a receipt
// changes nothing that came before it, so one spread serves for all of its days.
fn day_by_day(past: [Snapshot], take now: List<Share>) -> List<Share> {
  claim adds_up(result, [], old now)
  claim every day: Date {
    if has_ended(past, day) { adds_up_by(day, result, [], old now) }
  }

  claim every at in 0..past.size {
    past[at].shares() returns _ and every day: Date {
      if is_during(past, at, day) { adds_up_by(day, result, [], past[at].shares()) }
    }
  }

  first = past.first() else return now
  var standing = first.shares(), shares = copy standing
  for at, snapshot in past {
    invariant if at < past.size {
      past[at].shares() returns _ and standing == past[at].shares()
    } else {
      standing == now
    }

    invariant adds_up(shares, [], standing)
    invariant every day: Date {
      if has_ended(past[..at], day) { adds_up_by(day, shares, [], standing) }
    }

    invariant every i in 0..at {
      past[i].shares() returns _ and every day: Date {
        if is_during(past, i, day) { adds_up_by(day, shares, [], past[i].shares()) }
      }
    }

    next = if past.get(at + 1) is some(later) { later.shares() } else { copy now }
    shares.append(not_before(difference(standing, next), snapshot.until))
    standing = next
  }

  shares
}

pub fn Snapshot.shares(self) -> List<Share> { spread.spread(@charges, @receipts) }

fn not_before(shares: [Share], first_day: Date) -> List<Share> {
  claim adds_up(result, [], shares)
  claim every day: Date {
    if day < first_day {
      adds_up_by(day, result, [], [])
    } else {
      adds_up_by(day, result, [], shares)
    }
  }

  shares.map(share => Share { ..share, effective_on: max(share.effective_on, first_day) })
}

// Returns an entry for each receipt, line and day on which the two differ.
fn difference(posted: [Share], wanted: [Share]) -> List<Share> {
  claim adds_up(posted, result, wanted)
  claim every day: Date { adds_up_by(day, posted, result, wanted) }
  claim are_changes(result)

  var changes = Changes()
  changes.reserve(max(posted.size, wanted.size))
  for at, share in posted {
    invariant is_keyed(changes) and adds_up(posted[..at], changes.values(), [])
    invariant every day: Date { adds_up_by(day, posted[..at], changes.values(), []) }

    add(edit changes, Share { ..share, gross: -share.gross, tax: -share.tax })
  }

  for at, share in wanted {
    invariant is_keyed(changes) and adds_up(posted, changes.values(), wanted[..at])
    invariant every day: Date { adds_up_by(day, posted, changes.values(), wanted[..at]) }

    add(edit changes, share)
  }

  entries = changes.values().filter(change => change.gross != 0 or change.tax != 0)
  proof empty_ones_add_nothing(changes.values(), entries)
  prove changes.values()
    .all_distinct(change => (change.receipt_id, change.line_id, change.effective_on))
  entries
}

type Changes = Map<(Int, Int, Date), Share>

fn add(edit changes: Changes, share: Share) {
  proved require is_keyed(changes)
  claim is_keyed(changes) and adds_up((old changes).values(), [share], changes.values())
  claim every day: Date {
    adds_up_by(day, (old changes).values(), [share], changes.values())
  }

  key = (share.receipt_id, share.line_id, share.effective_on)
  edit change = changes.get_or_insert(key, Share { ..share, gross: 0, tax: 0 })
  prove change.receipt_id == share.receipt_id
    and change.line_id == share.line_id
    and identical(change.effective_on, share.effective_on)
  change.gross += share.gross
  change.tax += share.tax
}

spec fn is_keyed(changes: Changes) -> Bool {
  every key, change in changes {
    key == (change.receipt_id, change.line_id, change.effective_on)
  }
}

// Together, `first` and `second` come to `both`: in all, on each line, from each receipt, and from
// each receipt on each line.
spec fn adds_up(first: [Share], second: [Share], both: [Share]) -> Bool {
  gross_in(first) + gross_in(second) == gross_in(both)
    and tax_in(first) + tax_in(second) == tax_in(both)
    and every id: Int {
      paid_on(first, id) + paid_on(second, id) == paid_on(both, id)
        and tax_on(first, id) + tax_on(second, id) == tax_on(both, id)
        and paid_from(first, id) + paid_from(second, id) == paid_from(both, id)
        and tax_from(first, id) + tax_from(second, id) == tax_from(both, id)
    }
    and every id: Int {
      every line: Int {
        paid_by(first, id, line) + paid_by(second, id, line) == paid_by(both, id, line)
          and tax_by(first, id, line) + tax_by(second, id, line) == tax_by(both, id, line)
      }
    }
}

// The same, of each receipt's shares that are effective up to `day`.
pub spec fn adds_up_by(day: Date, first: [Share], second: [Share], both: [Share]) -> Bool {
  every id: Int {
    every line: Int? {
      paid_up_to(first, day, id, line) + paid_up_to(second, day, id, line)
          == paid_up_to(both, day, id, line)
        and tax_up_to(first, day, id, line) + tax_up_to(second, day, id, line)
          == tax_up_to(both, day, id, line)
    }
  }
}

pub spec fn has_ended(past: [Snapshot], day: Date) -> Bool {
  every snapshot in past { snapshot.until <= day }
}

// The day is one of those that the snapshot at `at` stands for.
pub spec fn is_during(past: [Snapshot], at: Int, day: Date) -> Bool {
  every i in 0..past.size { (past[i].until <= day) == (i < at) }
}

// None is empty, and no two are for the same receipt, line and day.
spec fn are_changes(entries: [Share]) -> Bool {
  entries.all_distinct(entry => (entry.receipt_id, entry.line_id, entry.effective_on))
    and every entry in entries { entry.gross != 0 or entry.tax != 0 }
}
