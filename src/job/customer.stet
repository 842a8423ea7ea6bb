// When a job may be corrected to another customer.
part of job

// A payment is one customer's, and a transfer is between one customer's jobs. So a job that left
// while either stands would hand that money to another.
pub fn Job.refuse_if_money_is_shared(self) {
  claim fails == any each in @documents {
    counts(each, :transfer) or (counts(each, :receipt) and not is_direct(each))
  }

  // Up to any day, a job that leaves takes just the money that leaves its customer's list with it.
  claim if succeeds {
    every day: Date {
      net_inflow(@documents, day) == banked_directly(@documents, day)
    }
  }

  shared = @documents.last_where(each => {
    each.stands_as(:transfer) or (each.stands_as(:receipt) and each.is_part())
  }) else return

  fail error.conflict(
    "its customer can't change until the payment or the transfer of document {shared.id.value} is voided",
    code: "shared_money",
  )
}

// ## Terms for the claims, in cents

spec fn is_direct(receipt: Document) -> Bool {
  receipt.payment_id is none and receipt.refers_to is none
}

// All that has come onto a job by `day`, less all that has gone off it.
spec fn net_inflow(documents: [Document], day: Date) -> Int {
  documents.sum(each => if each.date > day {
    0
  } else if counts(each, :receipt) {
    each.amount.units
  } else if flows_out(each) {
    -each.amount.units
  } else {
    0
  })
}

// What a job's own documents put in its customer's list of money by `day`, less their refunds.
spec fn banked_directly(documents: [Document], day: Date) -> Int {
  documents.sum(each => if each.date > day {
    0
  } else if counts(each, :receipt) and is_direct(each) {
    each.amount.units
  } else if counts(each, :refund) {
    -each.amount.units
  } else {
    0
  })
}
