// What a customer still has to pay on a job.
import format
import json { Json }
import sql { Row }
import ./ledger { Totals }
import ./money { Money }

pub type Status = new | quoted | invoiced | paid
pub Status is Json
pub Status is Row

pub data Balance is Json, Row {
  status: Status,
  totals: format.Flat<Totals>,
  deposit: Money = 0,  // what's been asked for ahead of the invoice
  due: Money,
}

pub fn before_quote(totals: Totals) -> Balance {
  Balance { status: :new, totals: format.Flat(totals), due: 0 }
}

// Only the deposit is due. A revised quote may have fallen below it.
pub fn of_quote(totals: Totals, deposit: Money) -> Balance {
  due = max(min(deposit, totals.total) - totals.paid, 0)
  Balance { status: :quoted, totals: format.Flat(totals), deposit, due }
}

pub fn of_invoice(totals: Totals, deposit: Money) -> Balance {
  claim (result.status == :paid) == (totals.paid == totals.total)
  claim totals.paid + result.due == totals.total

  due = totals.total - totals.paid
  status: Status = if due == 0 { :paid } else { :invoiced }
  Balance { status, totals: format.Flat(totals), deposit, due }
}
