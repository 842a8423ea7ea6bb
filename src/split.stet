// How a customer's payment is divided among their jobs. Nothing here uses the database.
import error
import json { Json }
import ./money { Amount }

pub data Part is Json { job_id: Int, amount: Amount }

// The most jobs that one payment may reach.
pub const max_parts = 50

// Fails unless the bookkeeper's own parts are a way to divide `amount`.
pub fn refuse_bad_parts(amount: Amount, parts: [Part]) {
  if not 1 <= parts.size <= max_parts or Set.of(parts.map(part => part.job_id)).size < parts.size {
    fail error.with_field(error.bad_request("must name 1 to {max_parts} different jobs"), "parts")
  }

  if parts.sum(part => part.amount.units) != amount.units {
    fail error.with_field(error.bad_request("must add up to the amount"), "parts")
  }
}
