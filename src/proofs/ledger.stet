// Lemmas for the claims of `ledger`.
part of ledger

// Nothing offsets the earliest change on its own day.
proof fn changes_show(entries: [Share]) {
  require are_changes(entries)
  claim if every day: Date { adds_up_by(day, entries, [], []) } { entries.size == 0 }

  if entries.size == 0 { return }
  stands_alone(entries, earliest(entries))
}

spec fn earliest(entries: [Share]) -> Int {
  claim if entries.size > 0 {
    0 <= result < entries.size
      and every entry in entries { entries[result].effective_on <= entry.effective_on }
  }

  if entries.size <= 1 { return 0 }
  (last, at) = (entries.size - 1, earliest(entries[..entries.size - 1]))
  if entries[last].effective_on < entries[at].effective_on { last } else { at }
}

proof fn stands_alone(entries: [Share], at: Int) {
  require 0 <= at < entries.size and are_changes(entries)
  require every entry in entries { entries[at].effective_on <= entry.effective_on }

  spec first = entries[at]
  claim paid_up_to(entries, first.effective_on, first.receipt_id, first.line_id)
    == first.gross.units
  claim tax_up_to(entries, first.effective_on, first.receipt_id, first.line_id) == first.tax.units
}

proof fn empty_ones_add_nothing(all: [Share], rest: [Share]) {
  require rest == all.filter(change => change.gross != 0 or change.tax != 0)
  claim adds_up(rest, [], all)
  claim every day: Date { adds_up_by(day, rest, [], all) }
}

pub proof fn entries_match(
  day: Date,
  posted: [Share],
  added: [Share],
  wanted: [Share],
  shares: [Share],
) {
  require adds_up_by(day, posted, added, wanted) and spread.are_shares_by(day, wanted, shares)
  claim spread.are_shares_by(day, posted + added, shares)
}

pub proof fn nothing_is_added(day: Date, posted: [Share], added: [Share], shares: [Share]) {
  require spread.are_shares_by(day, posted, shares)
    and spread.are_shares_by(day, posted + added, shares)
  claim adds_up_by(day, added, [], [])
}
