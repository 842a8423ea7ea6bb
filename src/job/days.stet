// How a job stood on earlier days.
part of job

pub fn Job.has_adjustment(self) -> Bool { @documents.any(each => each.stands_as_adjustment()) }

// Unlike `has_adjustment`, this counts one that's voided, since its entries are still in the
// ledger.
pub fn Job.ever_had_adjustment(self) -> Bool { @documents.any(each => each.kind.is_adjustment) }

// Returns how the job stood before each day that has an adjustment. Going back from the last takes
// just one copy of the job.
fn Job.past(self) -> List<Snapshot> {
  claim @days_of([:credit, :refund, :transfer]) returns _
    and result.map(snapshot => snapshot.until) == @days_of([:credit, :refund, :transfer])
  claim every snapshot in result { is_snapshot(snapshot, self) }

  days = @days_of(adjustment_kinds)
  if days.is_empty() { return [] }

  var job = copy self, past = List<Snapshot>()
  for at, day in reverse days {
    invariant if at < days.size { is_before(job, self, days[at]) } else { job == self }
    invariant past.size == days.size - at
    invariant every i in 0..past.size { past[i].until == days[days.size - 1 - i] }
    invariant every snapshot in past { is_snapshot(snapshot, self) }

    spec later = job
    job = job.before(day)
    prove is_before(job, self, day) by {
      if at + 1 < days.size { back_again(self, later, days[at + 1], job, day) }
    }

    past.push(Snapshot { charges: job.charges(), receipts: job.kept_receipts(), until: day })
  }

  past.reversed()
}

// The dates of the documents of these kinds, in order and with none twice.
fn Job.days_of(self, kinds: [Kind]) -> List<Date> {
  claim every j in 0..result.size {
    every i in 0..j { result[i] < result[j] }
  }

  claim every day: Date {
    result.has(day) == any each in @documents {
      kinds.has(each.kind) and each.voided_by is none and each.date == day
    }
  }

  Set.of(
    @documents
      .filter(each => kinds.has(each.kind) and each.voided_by is none)
      .map(each => each.date)
  )
    .keys()
    .sorted()
}

// Returns the job as of the day before `day`. Quotes, invoices and voids count whatever their
// dates.
fn Job.before(take self, day: Date) -> Job {
  claim is_before(result, old self, day)

  later_credits = Set.of(
    @documents.filter_map(each => if each.stands_as(:credit) and each.date >= day {
      each.id.value
    } else {
      none
    })
  )
  var documents = take @documents, lines = take @lines
  documents.retain(each => not (counts_from_its_date(each) and each.date >= day))
  lines.retain(line => not later_credits.has(line.document_id))

  // allow(slow-guard): It's one more pass over what was just filtered.
  Job { id: @id, documents, lines }
}

fn counts_from_its_date(document: Document) -> Bool {
  document.stands_as(:receipt) or document.stands_as_adjustment()
}

// ## Terms for the claims

spec fn is_dated(document: Document) -> Bool {
  counts(document, :receipt) or flows_out(document) or counts(document, :credit)
}

spec fn is_credit_with(document: Document, line: Line) -> Bool {
  counts(document, :credit) and document.id.value == line.document_id
}

// The same, without those that are dated on `day` either.
spec fn is_before(then: Job, job: Job, day: Date) -> Bool {
  then.documents == job.documents.filter(each => not (is_dated(each) and each.date >= day))
    and then.lines == job.lines.filter(line => not any each in job.documents {
      is_credit_with(each, line) and each.date >= day
    })
}

spec fn is_snapshot(snapshot: Snapshot, job: Job) -> Bool {
  any then: Job {
    is_before(then, job, snapshot.until) and is_snapshot_of(snapshot, then)
  }
}

spec fn is_snapshot_of(snapshot: Snapshot, then: Job) -> Bool {
  then.charges() returns _
    and then.kept_receipts() returns _
    and snapshot.charges == then.charges()
    and snapshot.receipts == then.kept_receipts()
}
