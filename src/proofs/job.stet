// Lemmas for the claims of `job`.
part of job

spec fn have_rising_ids(documents: [Document]) -> Bool {
  every i in 1..documents.size { documents[i - 1].id.value < documents[i].id.value }
}

proof fn ids_name_one(documents: [Document]) {
  require have_rising_ids(documents)
  claim every j in 0..documents.size {
    every i in 0..j { documents[i].id.value < documents[j].id.value }
  }

  claim every first in documents {
    every second in documents {
      if first.id.value == second.id.value { first == second }
    }
  }
}

proof fn order_is_by_id(documents: [Document], first: Document, second: Document) {
  require have_rising_ids(documents)
  require documents.has(first) and documents.has(second) and is_earlier(first, second)
  claim comes_before(documents, first.id.value, second.id.value)

  ids_name_one(documents)
}

proof fn later_money_waits(
  shares: [Share],
  documents: [Document],
  payments: [Payment],
  first: Document,
  second: Document,
) {
  require have_rising_ids(documents) and documents.has(first) and documents.has(second)
  require spread.has_distinct_receipts(payments) and spread.is_paid_in_order(shares, payments)
  require every id: Int { 0 <= paid_from(shares, id) <= spread.kept_from(payments, id) }
  require every id: Int { spread.kept_from(payments, id) == kept(documents, id) }
  require every j in 0..payments.size {
    every i in 0..j {
      comes_before(documents, payments[i].receipt_id, payments[j].receipt_id)
    }
  }

  claim waits_for(shares, documents, first, second)

  spread.each_is_kept(payments)
  ids_name_one(documents)
  i = payments.find_where(payment => payment.receipt_id == first.id.value) else return
  j = payments.find_where(payment => payment.receipt_id == second.id.value) else return
  if j < i { prove is_earlier(second, first) }
}
