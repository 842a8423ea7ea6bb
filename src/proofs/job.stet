// Lemmas for the claims of `job`.
part of job

spec fn have_rising_ids(documents: [Document]) -> Bool {
  every i in 1..documents.size { documents[i - 1].id.value < documents[i].id.value }
}

proof fn ids_name_one(documents: [Document]) {
  require have_rising_ids(documents)
  claim every j in 0..documents.size {
    every i in 0..j { documents[i].id.value < documents[j].id.value }
  }

  claim every first in documents {
    every second in documents {
      if first.id.value == second.id.value { first == second }
    }
  }
}

proof fn order_is_by_id(documents: [Document], first: Document, second: Document) {
  require have_rising_ids(documents)
  require documents.has(first) and documents.has(second) and is_earlier(first, second)
  claim comes_before(documents, first.id.value, second.id.value)

  ids_name_one(documents)
}

proof fn later_money_waits(
  shares: [Share],
  documents: [Document],
  kept_receipts: [KeptReceipt],
  first: Document,
  second: Document,
) {
  require have_rising_ids(documents) and documents.has(first) and documents.has(second)
  require spread.has_distinct_receipts(kept_receipts)
    and spread.is_paid_in_order(shares, kept_receipts)
  require every id: Int {
    0 <= paid_from(shares, id) <= spread.kept_from(kept_receipts, id)
  }

  require every id: Int { spread.kept_from(kept_receipts, id) == kept(documents, id) }
  require every j in 0..kept_receipts.size {
    every i in 0..j {
      comes_before(documents, kept_receipts[i].receipt_id, kept_receipts[j].receipt_id)
    }
  }

  claim waits_for(shares, documents, first, second)

  spread.each_is_kept(kept_receipts)
  ids_name_one(documents)
  i = kept_receipts.find_where(each => each.receipt_id == first.id.value) else return
  j = kept_receipts.find_where(each => each.receipt_id == second.id.value) else return
  if j < i { prove is_earlier(second, first) }
}

proof fn filter_twice<T: Exact>(
  items: [T],
  first: fn(T) -> Bool,
  second: fn(T) -> Bool,
  both: fn(T) -> Bool,
) {
  require every item in items { both(item) == (first(item) and second(item)) }
  claim identical(items.filter(first).filter(second), items.filter(both))
}

proof fn back_again(job: Job, later: Job, later_day: Date, then: Job, day: Date) {
  require day < later_day and is_before(later, job, later_day) and is_before(then, later, day)
  claim is_before(then, job, day)

  filter_twice(
    job.documents,
    each => not (is_dated(each) and each.date >= later_day),
    each => not (is_dated(each) and each.date >= day),
    each => not (is_dated(each) and each.date >= day),
  )
  filter_twice(
    job.lines,
    line => not any each in job.documents { is_credit_with(each, line) and each.date >= later_day },
    line => not any each in later.documents { is_credit_with(each, line) and each.date >= day },
    line => not any each in job.documents { is_credit_with(each, line) and each.date >= day },
  )
}

// `then` lacks only the receipts that came after `day`.
spec fn lacks_receipts(then: Job, whole: Job, day: Date) -> Bool {
  then.lines == whole.lines
    and then.documents
      == whole.documents.filter(each => not (counts(each, :receipt) and each.date > day))
}

spec fn adjusts(document: Document) -> Bool { flows_out(document) or counts(document, :credit) }

proof fn after_the_last_adjustment(job: Job, then: Job, day: Date) {
  require is_as_of(then, job, day)
  require every each in job.documents {
    if adjusts(each) { each.date <= day }
  }

  claim lacks_receipts(then, job, day)
}

proof fn between_adjustments(job: Job, whole: Job, until: Date, then: Job, day: Date) {
  require day < until and is_as_of(then, job, day) and is_before(whole, job, until)
  require every each in job.documents {
    if adjusts(each) { each.date <= day or each.date >= until }
  }

  claim lacks_receipts(then, whole, day)

  filter_twice(
    job.documents,
    each => not (is_dated(each) and each.date >= until),
    each => not (counts(each, :receipt) and each.date > day),
    each => not (is_dated(each) and each.date > day),
  )
}

spec fn are_in_order(receipts: [Document]) -> Bool {
  every j in 0..receipts.size {
    every i in 0..j { is_earlier(receipts[i], receipts[j]) }
  }
}

proof fn earlier_receipts_come_first(all: [Document], earlier: [Document], day: Date) {
  require are_in_order(all) and are_in_order(earlier)
  require every each in earlier { all.has(each) and each.date <= day }
  require every each in all { each.date > day or earlier.has(each) }
  claim earlier.size <= all.size and every i in 0..earlier.size { earlier[i] == all[i] }
  claim every i in 0..all.size { (all[i].date <= day) == (i < earlier.size) }

  prove every i in 0..earlier.size { i < all.size and earlier[i] == all[i] }
}

proof fn refunds_are_the_same(whole: Job, then: Job, day: Date, receipt: Document) {
  require lacks_receipts(then, whole, day)
  claim left_of(then.documents, receipt) == left_of(whole.documents, receipt)
}

proof fn later_receipts_only_add(whole: Job, then: Job, day: Date) {
  require lacks_receipts(then, whole, day)
  require whole.shares() returns _ and then.shares() returns _
  claim spread.are_shares_by(day, whole.shares(), then.shares())

  earlier_receipts_come_first(whole.receipts(), then.receipts(), day)
  prove every i in 0..then.kept_receipts().size {
    then.kept_receipts()[i] == whole.kept_receipts()[i]
  } by {
    refunds_are_the_same(whole, then, day, then.receipts()[i])
  }

  spread.later_receipts_only_add(whole.charges(), whole.kept_receipts(), then.kept_receipts(), day)
}

proof fn adjustments_have_snapshots(job: Job) {
  require job.past() returns _
  claim every each in job.documents {
    if adjusts(each) {
      any snapshot in job.past() { snapshot.until == each.date }
    }
  }
}

// Finds the snapshot that `day` is in, which lacks nothing of `then`.
proof fn day_is_in_a_snapshot(job: Job, posted: [Share], day: Date, then: Job) {
  require is_as_of(then, job, day)
  require job.settle(posted) succeeds and then.shares() returns _
  claim spread.are_shares_by(day, posted + job.settle(posted).entries, then.shares())

  past = job.past()
  entries = job.settle(posted).entries
  adjustments_have_snapshots(job)

  if past.find_where(snapshot => snapshot.until > day) is some(at) {
    prove ledger.is_during(past, at, day)
    prove ledger.adds_up_by(day, posted, entries, past[at].shares())
    prove every each in job.documents {
      if adjusts(each) { each.date <= day or each.date >= past[at].until }
    }

    prove is_snapshot(past[at], job)
    prove every whole: Job {
      if is_before(whole, job, past[at].until) and is_snapshot_of(past[at], whole) {
        spread.are_shares_by(day, past[at].shares(), then.shares())
      }
    } by {
      between_adjustments(job, whole, past[at].until, then, day)
      later_receipts_only_add(whole, then, day)
    }

    ledger.entries_match(day, posted, entries, past[at].shares(), then.shares())
  } else {
    prove ledger.has_ended(past, day)
    after_the_last_adjustment(job, then, day)
    later_receipts_only_add(job, then, day)
    ledger.entries_match(day, posted, entries, job.shares(), then.shares())
  }
}

proof fn later_document_is_left_out(
  before: Job,
  added: Document,
  added_lines: [Line],
  after: Job,
  day: Date,
  then: Job,
) {
  require is_dated(added) and day < added.date
  require after.documents == before.documents + [added]
    and after.lines == before.lines + added_lines
  require every line in added_lines { is_credit_with(added, line) }
  require every line in before.lines { line.document_id != added.id.value }
  require is_as_of(then, before, day)
  claim is_as_of(then, after, day)

  filter_none(added_lines, line => not any each in after.documents {
    is_credit_with(each, line) and each.date > day
  })

  filter_same(
    before.lines,
    line => not any each in after.documents { is_credit_with(each, line) and each.date > day },
    line => not any each in before.documents { is_credit_with(each, line) and each.date > day },
  )
}

spec fn adds_unpaid(before: Job, added: Document, after: Job) -> Bool {
  added.kind is :write_off | :deposit
    and after.documents == before.documents + [added]
    and after.lines == before.lines
}

proof fn same_kept_receipts(before: Job, added: Document, after: Job) {
  require adds_unpaid(before, added, after)
  claim if after.kept_receipts() returns first and before.kept_receipts() returns second {
    first == second
  }

  prove if after.receipts() returns first and before.receipts() returns second { first == second }

  prove if after.kept_receipts() returns first and before.kept_receipts() returns second {
    first.size == second.size and every i in 0..first.size { first[i] == second[i] }
  }
}

proof fn unpaid_was_there(
  before: Job,
  added: Document,
  after: Job,
  day: Date,
  first: Job,
  second: Job,
) {
  require adds_unpaid(before, added, after)
    and is_before(first, before, day)
    and is_before(second, after, day)
  claim adds_unpaid(first, added, second)

  filter_same(
    before.lines,
    line => not any each in after.documents { is_credit_with(each, line) and each.date >= day },
    line => not any each in before.documents { is_credit_with(each, line) and each.date >= day },
  )
}

proof fn same_snapshot(
  before: Job,
  added: Document,
  after: Job,
  first: Snapshot,
  second: Snapshot,
) {
  require adds_unpaid(before, added, after) and first.until == second.until
  require is_snapshot(first, before) and is_snapshot(second, after)
  claim first == second

  prove every one: Job {
    every other: Job {
      if is_before(one, before, first.until)
          and is_snapshot_of(first, one)
          and is_before(other, after, first.until)
          and is_snapshot_of(second, other) {
        first == second
      }
    }
  } by {
    unpaid_was_there(before, added, after, first.until, one, other)
    same_kept_receipts(one, added, other)
  }
}

proof fn same_past(before: Job, added: Document, after: Job) {
  require adds_unpaid(before, added, after)
  require before.past() returns _ and after.past() returns _
  claim before.past() == after.past()

  same_members_sorted(
    before.days_of([:credit, :refund, :transfer]),
    after.days_of([:credit, :refund, :transfer]),
    (a, b) => a < b,
  )
  prove every i in 0..before.past().size { before.past()[i] == after.past()[i] } by {
    same_snapshot(before, added, after, before.past()[i], after.past()[i])
  }
}

proof fn outflow_is_taken_once(documents: [Document], outflow: Document) {
  require flows_out(outflow) and documents.all_distinct(each => each.id.value)
  require any each in documents {
    counts(each, :receipt) and outflow.refers_to == each.id.value
  }

  claim received(documents + [outflow]) == received(documents) - outflow.amount.units
}

proof fn receipt_is_added(documents: [Document], receipt: Document) {
  require counts(receipt, :receipt)
  require every each in documents { each.refers_to != receipt.id.value }
  claim received(documents + [receipt]) == received(documents) + receipt.amount.units
}
