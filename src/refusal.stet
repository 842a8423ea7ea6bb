// Refusals that several modules give. A request that reaches several jobs says which refused it.
import error
import json
import server/http

// Only a conflict is one job's. Any other failure is returned as it is.
pub fn by_job(take refusal: error.Error, job_id: Int) -> error.Error {
  if refusal.status != 409 { return refusal }
  error.with_attachment(refusal, "job_id", copy "{job_id}".bytes)
}

pub fn other_customer(job_id: Int) -> error.Error {
  by_job(error.conflict("it isn't this customer's", code: "other_customer"), job_id)
}

pub fn not_replaced() -> error.Error {
  error.conflict("`restores` isn't an invoice that this would bring back", code: "not_replaced")
}

// This is the library's reply to a failure, but names the job if there is one.
pub fn reply(request: http.Request, e: error.Error) -> http.Response {
  [("job_id", digits)] = e.attachments() else return http.json_errors(request, e)
  job_id = digits.to_int() else panic("`by_job` wrote it")
  body = json.object().text("error", "job {job_id}: {e.public_message()}").text("code", e.code)
  http.json(e.status, body.put("job_id", job_id).finish())
}
