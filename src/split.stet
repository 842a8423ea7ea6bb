// How a customer's payment is divided among their jobs. Nothing here uses the database.
import error
import json { Json }
import sql { Row }
import ./money { Amount, Money }

pub data Part is Json { job_id: Int, amount: Amount }

// The most jobs that one payment may reach.
pub const max_parts = 50

// Fails unless the parts are a way to divide `amount`.
pub fn refuse_bad_parts(amount: Amount, parts: [Part]) {
  claim succeeds
    == (1 <= parts.size <= 50
      and parts.all_distinct(part => part.job_id)
      and cents_in(parts) == amount.units)

  if not 1 <= parts.size <= max_parts or Set.of(parts.map(part => part.job_id)).size < parts.size {
    fail error.with_field(error.bad_request("must name 1 to {max_parts} different jobs"), "parts")
  }

  if parts.sum(part => part.amount.units) != amount.units {
    fail error.with_field(error.bad_request("must add up to the amount"), "parts")
  }
}

pub data Due is Row { job_id: Int, due: Money } where due > 0

// Pays each of `dues` in turn until the money runs out. The last also gets whatever is left over.
pub fn in_turn(amount: Amount, dues: [Due]) -> List<Part> {
  claim fails == (dues.is_empty() or (dues.size > 50 and amount.units > cents_due(dues[..50])))

  // No cent is made or lost.
  claim if succeeds { cents_in(result) == amount.units }

  // No job is passed over, and one gets nothing until those before it have just what's due.
  claim if succeeds {
    1 <= result.size <= min(dues.size, 50) and every i, part in result {
      part.job_id == dues[i].job_id and (i == result.size - 1 or part.amount == dues[i].due)
    }
  }

  // No job is overpaid while another has something due.
  claim if succeeds and amount.units <= cents_due(dues) {
    every i, part in result { part.amount <= dues[i].due }
  }

  if dues.is_empty() {
    fail error.conflict("nothing is due", code: "nothing_to_pay")
  }

  var parts = List<Part>(), left: Money = amount
  for at, each in dues {
    invariant parts.size == at and at <= max_parts and at < dues.size and left > 0
    invariant cents_in(parts) == cents_due(dues[..at])
      and cents_in(parts) + left.units == amount.units

    if at == max_parts {
      fail error.conflict("that would pay over {max_parts} jobs", code: "too_many_jobs")
    }

    share = if at == dues.size - 1 { left } else { min(left, each.due) }
    parts.push(Part { job_id: each.job_id, amount: share })
    left -= share
    if left == 0 { break }
  }

  parts
}

spec fn cents_in(parts: [Part]) -> Int { parts.sum(part => part.amount.units) }

spec fn cents_due(dues: [Due]) -> Int { dues.sum(each => each.due.units) }
