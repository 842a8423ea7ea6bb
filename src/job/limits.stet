// How large a job may grow. Neither limit applies to a void, so that a full job's mistakes can
// still be undone.
part of job

// The most documents of one kind that a job may have, since each change works through all of them.
const max_of_a_kind = 300

// The largest `Job.size` that a new document may leave.
const max_size = 100_000

// Voided documents count, and refunds and transfers are counted together.
pub fn Job.refuse_if_full_of(self, kind: Kind) {
  alike =
    @documents.count(each => each.kind == kind or (each.kind.is_outflow() and kind.is_outflow()))
  if alike >= max_of_a_kind {
    fail error.conflict("a job can have {max_of_a_kind} documents of a kind", code: "job_full")
  }
}

pub fn Job.is_too_large(self, most_lines: Int) -> Bool { @size(most_lines) > max_size }

// How many shares each change has to work out, now or after any voids. `most_lines` is of the
// longest quote or invoice that isn't voided. That can't come back until the credits are voided.
fn Job.size(self, most_lines: Int) -> Int {
  @documents.count(each => each.stands_as(:receipt)) * max(
    @charges().size * (1 + @days_of(adjustment_kinds).size),
    most_lines * (1 + @days_of(outflow_kinds).size),
  )
}
