// What a customer still has to pay on a job.
import format
import json { Json }
import sql { Row }
import ./ledger { Totals }
import ./money { Money }

pub type Status = new | quoted | invoiced | paid | written_off
pub Status is Json
pub Status is Row

pub data Balance is Json, Row {
  status: Status,
  totals: format.Flat<Totals>,
  deposit: Money = 0,  // what's been asked for ahead of the invoice
  written_off: Money = 0,
  due: Money,
}

pub fn before_quote(totals: Totals) -> Balance {
  Balance { status: :new, totals: format.Flat(totals), due: 0 }
}

// Only the deposit is due. A revised quote may have fallen below it.
pub fn of_quote(totals: Totals, deposit: Money) -> Balance {
  due = max(min(deposit, totals.total) - totals.paid, 0)
  Balance { status: :quoted, totals: format.Flat(totals), deposit, due }
}

// A write-off only lowers what's due, so it can't create tax. Money that comes after all is taxed
// like any other, and then less has been written off.
pub fn of_invoice(totals: Totals, deposit: Money, write_offs: Money) -> Balance {
  require totals.paid <= totals.total and write_offs >= 0
  claim result.totals.value == totals
  claim (result.status == :paid) == (totals.paid == totals.total)
  claim totals.paid + result.written_off + result.due == totals.total
  claim result.due >= 0 and 0 <= result.written_off <= write_offs

  unpaid = totals.total - totals.paid
  written_off = min(write_offs, unpaid)
  due = unpaid - written_off
  status: Status = if unpaid == 0 { :paid } else if due == 0 { :written_off } else { :invoiced }
  Balance { status, totals: format.Flat(totals), deposit, written_off, due }
}
