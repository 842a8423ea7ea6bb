// How a customer's payment is divided among their jobs. Nothing here uses the database.
import error
import json { Json }
import sql { Row }
import ./money { Amount, Money }

pub data Part is Json { job_id: Int, amount: Amount }

// The most jobs that one payment may reach.
pub const max_parts = 50

// Fails unless the parts are a way to divide `amount`.
pub fn refuse_bad_parts(amount: Amount, parts: [Part]) {
  if not 1 <= parts.size <= max_parts or Set.of(parts.map(part => part.job_id)).size < parts.size {
    fail error.with_field(error.bad_request("must name 1 to {max_parts} different jobs"), "parts")
  }

  if parts.sum(part => part.amount.units) != amount.units {
    fail error.with_field(error.bad_request("must add up to the amount"), "parts")
  }
}

pub data Due is Row { job_id: Int, due: Money } where due > 0

// Pays each of `dues` in turn until the money runs out. The last also gets whatever is left over.
pub fn in_turn(amount: Amount, dues: [Due]) -> List<Part> {
  if dues.is_empty() {
    fail error.conflict("nothing is due", code: "nothing_to_pay")
  }

  var parts = List<Part>(), left: Money = amount
  for at, each in dues {
    if at == max_parts {
      fail error.conflict("that would pay over {max_parts} jobs", code: "too_many_jobs")
    }

    share = if at == dues.size - 1 { left } else { min(left, each.due) }
    parts.push(Part { job_id: each.job_id, amount: share })
    left -= share
    if left == 0 { break }
  }

  parts
}
