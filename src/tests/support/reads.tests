// Reads replies, and what the books show, as short texts that a test can compare.
import server/scenarios { Reply }
import ./calls { admin }

// ## A reply

pub fn fields_of(reply: Reply, fields: [Str]) -> Text {
  fields.map(field => reply.json_at(field).replace("\"", "")).join(" ")
}

// Returns these fields of each item in a list, with spaces between them.
pub fn columns(reply: Reply, fields: [Str], list: Str = "items") -> List<Text> {
  List.filled_by(reply.int_at("{list}.size"), at => {
    fields.map(field => reply.json_at("{list}.{at}.{field}").replace("\"", "")).join(" ")
  })
}

// Returns the code of a 409.
pub fn conflict_of(reply: Reply) -> Text {
  expect reply.status() == 409
  reply.text_at("code")
}

// Returns the code of a 409, and the job that it names.
pub fn refused_by(reply: Reply) -> Text {
  (code, job) = (conflict_of(reply), reply.int_at("job_id"))
  expect reply.text_at("error").starts_with("job {job}: ")
  "{code} {job}"
}

pub fn parts_of(payment: Reply) -> List<Text> { columns(payment, ["job_id", "amount"], "receipts") }

// ## A job

pub fn balance_of(job: Int, fields: [Str]) -> Text { fields_of(admin().get("/jobs/{job}"), fields) }

pub fn entries_of(job: Int, fields: [Str]) -> List<Text> {
  columns(admin().get("/jobs/{job}/entries"), fields)
}

pub fn count_documents(job: Int) -> Int {
  admin().get("/jobs/{job}/documents").int_at("items.size")
}

pub fn receipt_on(job: Int) -> Int { admin().get("/jobs/{job}").int_at("receipts.0.id") }

// All that's shown of the job's documents and entries, and of the periods.
pub fn record_of(job: Int) -> List<Text> {
  paths = ["/jobs/{job}/documents", "/jobs/{job}/entries", "/periods/1", "/periods/2", "/periods/3"]
  paths.map(path => admin().get(path).body)
}

// ## Customers

// Returns what the customer has `received`, `due` and `held`.
pub fn totals_of(customer: Int) -> Text {
  fields_of(admin().get("/customers/{customer}"), ["received", "due", "held"])
}

pub fn money_of(customer: Int) -> List<Text> {
  columns(admin().get("/customers/{customer}/money"), ["kind", "id", "date", "amount"])
}

pub fn customers_due() -> List<Text> { columns(admin().get("/customers"), ["name", "due"]) }

// ## Periods

pub fn tax_by_period() -> List<Text> {
  [1, 2, 3].map(period => admin().get("/periods/{period}").json_at("tax"))
}

pub fn first_quarters_tax() -> Text { admin().get("/periods/1").json_at("tax") }

pub fn has_no_correction() -> Bool {
  [1, 2, 3, 4].all(period => {
    admin().get("/periods/{period}").json_at("corrected_tax") == "0.00"
      and admin().get("/periods/{period}/entries?is_correction=true").int_at("items.size") == 0
  }) and entries_of(1, ["corrects_period_id"]).all(id => id == "null")
}
