import time { Date }

const day = Date { year: 2026, month: 3, day: 5 }
const taxed = Charge { line_id: 1, gross: 120, tax: 20 }
const untaxed = Charge { line_id: 2, gross: 80, tax: 0 }

fn paying(amounts: [Money]) -> List<KeptReceipt> {
  List.filled_by(amounts.size, at => KeptReceipt {
    receipt_id: at + 1,
    received_on: day,
    amount: amounts[at],
  })
}

test "a part payment is spread in proportion to what's open" {
  expect spread([taxed, untaxed], paying([50])) == [
    Share { receipt_id: 1, line_id: 1, effective_on: day, gross: 30, tax: 5 },
    Share { receipt_id: 1, line_id: 2, effective_on: day, gross: 20, tax: 0 },
  ]
}

test "thirds add up to the line's tax" {
  expect spread([taxed], paying([40, 40, 40])).map(share => share.tax) == [6.67, 6.66, 6.67]
}

test "a cent that can't be divided goes to the first line, and the next cent to the other" {
  twin = Charge { ..taxed, line_id: 2 }
  expect spread([taxed, twin], paying([0.01, 0.01])).map(share => share.line_id) == [1, 2]
}

test "money beyond the lines is in no share" {
  expect spread([taxed], paying([500, 10]))
    == [Share { receipt_id: 1, line_id: 1, effective_on: day, gross: 120, tax: 20 }]
  expect spread([], paying([10])).is_empty() and spread([taxed], []).is_empty()
}

type Cents = Int where 0 <= it <= 5000

test "no line is overpaid, and no receipt is spent twice" (
  prices: List<(Cents, Cents)>,
  amounts: List<Cents>,
) {
  charges = List.filled_by(prices.size, at => {
    (net, tax) = prices[at]
    Charge { line_id: at, gross: Money.units(net + tax), tax: Money.units(tax) }
  })

  receipts = paying(amounts.map(cents => Money.units(cents)))
  shares = spread(charges, receipts)

  for charge in charges {
    own = shares.filter(share => share.line_id == charge.line_id)
    expect own.sum(share => share.gross) <= charge.gross
    expect own.sum(share => share.tax) <= charge.tax
  }

  for receipt in receipts {
    own = shares.filter(share => share.receipt_id == receipt.receipt_id)
    expect own.sum(share => share.gross) <= receipt.amount
  }
}
