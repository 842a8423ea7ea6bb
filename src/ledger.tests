const march = Date { year: 2026, month: 3, day: 5 }
const april = Date { year: 2026, month: 4, day: 10 }
const deposit = KeptReceipt { receipt_id: 7, received_on: march, amount: 60 }
const quoted = Charge { line_id: 1, gross: 120, tax: 20 }
const on_quote = Share { receipt_id: 7, line_id: 1, effective_on: march, gross: 60, tax: 10 }

test "a ledger that's up to date gets no entry" {
  expect settle([], [quoted], [deposit], []).entries == [on_quote]
  expect settle([], [quoted], [deposit], [on_quote]).entries.is_empty()
}

test "a deposit is taken off the quote's line and put on the invoice's" {
  billed = Charge { line_id: 2, gross: 105, tax: 5 }
  expect settle([], [billed], [deposit], [on_quote]).entries == [
    Share { receipt_id: 7, line_id: 1, effective_on: march, gross: -60, tax: -10 },
    Share { receipt_id: 7, line_id: 2, effective_on: march, gross: 60, tax: 2.86 },
  ]
}

test "a change to the tax alone gets an entry" {
  expect settle([], [Charge { ..quoted, tax: 10 }], [deposit], [on_quote]).entries
    == [Share { ..on_quote, gross: 0, tax: -5 }]
}

test "what's beyond the total is held" {
  totals = settle([], [Charge { line_id: 1, gross: 24, tax: 4 }], [deposit], [on_quote]).totals
  expect (totals.paid, totals.held, totals.tax_collected) == (24, 36, 4)
}

test "tax that's on the wrong receipt is moved, though the job's total is right" {
  rest = KeptReceipt { receipt_id: 8, received_on: march, amount: 60 }
  posted = [Share { ..on_quote, tax: 11 }, Share { ..on_quote, receipt_id: 8, tax: 9 }]
  expect settle([], [quoted], [deposit, rest], posted).entries == [
    Share { receipt_id: 7, line_id: 1, effective_on: march, gross: 0, tax: -1 },
    Share { receipt_id: 8, line_id: 1, effective_on: march, gross: 0, tax: 1 },
  ]
}

test "tax that's on the wrong day is moved, though the receipt's total is right" {
  expect settle([], [quoted], [deposit], [Share { ..on_quote, effective_on: april }]).entries
    == [Share { ..on_quote, effective_on: april, gross: -60, tax: -10 }, on_quote]
}

test "what changes after a snapshot counts from its end, or from a later receipt's own day" {
  may = Date { year: 2026, month: 5, day: 1 }
  past = [Snapshot { charges: [quoted], receipts: [deposit], until: april }]
  receipts = [
    KeptReceipt { ..deposit, amount: 30 },
    KeptReceipt { receipt_id: 8, received_on: may, amount: 60 },
  ]
  expect settle(past, [quoted], receipts, [on_quote]).entries == [
    Share { ..on_quote, effective_on: april, gross: -30, tax: -5 },
    Share { ..on_quote, receipt_id: 8, effective_on: may },
  ]
}
