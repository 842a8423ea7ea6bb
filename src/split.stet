// How a customer's payment is divided among their jobs. Nothing here uses the database.
import error
import json { Json }
import sql { Row }
import ./money { Amount, Money, Price }

pub data Part is Json { job_id: Int, amount: Amount }

// The most jobs that one payment may reach.
const max_parts = 50

// Fails unless the parts are a way to divide `amount`.
pub fn refuse_bad_parts(amount: Amount, parts: [Part]) {
  claim succeeds
    == (1 <= parts.size <= 50
      and parts.all_distinct(part => part.job_id)
      and cents_in(parts) == amount.units)

  if not 1 <= parts.size <= max_parts or Set.of(parts.map(part => part.job_id)).size < parts.size {
    fail error.with_field(error.bad_request("must name 1 to {max_parts} different jobs"), "parts")
  }

  if parts.sum(part => part.amount.units) != amount.units {
    fail error.with_field(error.bad_request("must add up to the amount"), "parts")
  }
}

// What a customer hasn't paid on one job.
pub data Unpaid is Row { job_id: Int, due: Money, written_off: Money }
  where due >= 0 and written_off >= 0 and (due > 0 or written_off > 0)

// Returns a part for each of `jobs` that gets some of the money, in the same order.
pub fn in_turn(amount: Amount, jobs: [Unpaid]) -> List<Part> {
  claim fails
    == (jobs.is_empty() or possible_parts(amount, jobs).count(each => each.amount > 0) > 50)
  claim if succeeds {
    result == possible_parts(amount, jobs).filter_map(each => each.as_part())
  }

  // No cent is made or lost.
  claim if succeeds { cents_in(result) == amount.units }

  // No job is overpaid while another has something due or written off.
  claim if succeeds and amount.units <= cents_due(jobs) + cents_written_off(jobs) {
    every part in result {
      any job in jobs {
        job.job_id == part.job_id and part.amount <= job.due + job.written_off
      }
    }
  }

  if jobs.is_empty() {
    fail error.conflict("nothing is due or written off", code: "nothing_to_pay")
  }

  possible = possible_parts(amount, jobs)
  parts = possible.filter_map(each => each.as_part())
  proof parts_add_up(possible)
  if parts.size > max_parts {
    fail error.conflict("that would pay over {max_parts} jobs", code: "too_many_jobs")
  }

  parts
}

// What one job would get. Unlike a `Part`, it may be nothing, and then the job gets no part.
data PossiblePart { job_id: Int, amount: Price }

fn PossiblePart.as_part(self) -> Part? {
  claim (result is none) == (@amount == 0)
  claim if result is some(part) { part.job_id == @job_id and part.amount == @amount }

  if @amount > 0 { Part { job_id: @job_id, amount: @amount } } else { none }
}

proof fn parts_add_up(possible: [PossiblePart]) {
  claim cents_in(possible.filter_map(each => each.as_part()))
    == possible.sum(each => each.amount.units)

  if not possible.is_empty() { parts_add_up(possible[..possible.size - 1]) }
}

// Pays what's due on each job in turn, and then what's written off. What's left over goes to the
// last that had something due, or else to the last of all.
fn possible_parts(amount: Amount, jobs: [Unpaid]) -> List<PossiblePart> {
  require not jobs.is_empty()
  claim result.sum(each => each.amount.units) == amount.units
  claim result.size == jobs.size and every i, job in jobs {
    result[i].job_id == job.job_id
      and result[i].amount.units
        == toward_due(amount, jobs, i)
          + toward_written_off(amount, jobs, i)
          + if takes_rest(jobs, i) { left_over(amount, jobs) } else { 0 }
  }

  var possible = List<PossiblePart>(), left: Price = amount
  for at, job in jobs {
    invariant possible.size == at and left.units == max(amount.units - cents_due(jobs[..at]), 0)
    invariant possible.sum(each => each.amount.units) + left.units == amount.units

    paid = min(left, job.due)
    possible.push(PossiblePart { job_id: job.job_id, amount: paid })
    left -= paid
  }

  for at, job in jobs {
    invariant left.units == max(amount.units - cents_due(jobs) - cents_written_off(jobs[..at]), 0)
    invariant possible.sum(each => each.amount.units) + left.units == amount.units
    invariant every i in 0..jobs.size {
      possible[i].job_id == jobs[i].job_id
        and possible[i].amount.units
          == toward_due(amount, jobs, i)
            + if i < at { toward_written_off(amount, jobs, i) } else { 0 }
    }

    paid = min(left, job.written_off)
    possible[at].amount += paid
    left -= paid
  }

  last = jobs.find_last_where(job => job.due > 0) else (jobs.size - 1)
  possible[last].amount += left
  possible
}

// ## Terms for the claims, in cents

spec fn cents_in(parts: [Part]) -> Int { parts.sum(part => part.amount.units) }

spec fn cents_due(jobs: [Unpaid]) -> Int { jobs.sum(job => job.due.units) }

spec fn cents_written_off(jobs: [Unpaid]) -> Int { jobs.sum(job => job.written_off.units) }

// What's due on a job comes after what's due on those before it.
spec fn toward_due(amount: Amount, jobs: [Unpaid], at: Int) -> Int {
  min(max(amount.units - cents_due(jobs[..at]), 0), jobs[at].due.units)
}

// What's written off comes after all that's due, and after what's written off on earlier jobs.
spec fn toward_written_off(amount: Amount, jobs: [Unpaid], at: Int) -> Int {
  ahead = cents_due(jobs) + cents_written_off(jobs[..at])
  min(max(amount.units - ahead, 0), jobs[at].written_off.units)
}

spec fn left_over(amount: Amount, jobs: [Unpaid]) -> Int {
  max(amount.units - cents_due(jobs) - cents_written_off(jobs), 0)
}

spec fn takes_rest(jobs: [Unpaid], at: Int) -> Bool {
  if jobs[at].due > 0 {
    every later in at + 1..jobs.size { jobs[later].due == 0 }
  } else {
    at == jobs.size - 1 and every job in jobs { job.due == 0 }
  }
}
