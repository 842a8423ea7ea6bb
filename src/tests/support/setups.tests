// The books that tests start from.
import server/scenarios { TestClient }
import ./calls { add_job, add_period, add_person, invoice, receive }

// Each is a list of the days that periods end on. The periods' ids count from 1.
pub const months_of_2027: List<Text> = ["2027-01-31", "2027-02-28", "2027-03-31"]
pub const quarters_of_2026: List<Text> = ["2026-03-31", "2026-06-30", "2026-09-30", "2026-12-31"]

// Adds a bookkeeper, an accountant and these periods, and returns the two people.
pub fn open_books(period_ends: [Text]) -> (TestClient, TestClient) {
  (bo, cy) = (add_person("bo", "bookkeeper"), add_person("cy", "accountant"))
  for ends_on in period_ends { _ = add_period(cy, ends_on) }
  (bo, cy)
}

// Opens the quarters of 2026, with three jobs whose invoices are documents 1 to 3. Job 2 is Ann's
// too, unless it's entered under another name. Each job's customer then has that job's id.
pub fn open_customers(second_name: Str = "Ann") -> (TestClient, TestClient) {
  people = open_books(quarters_of_2026)
  add_billed_job("1000", "20", "2026-03-01", "Ann")
  add_billed_job("1000", "5", "2026-02-01", second_name)
  add_billed_job("100", "20", "2026-01-01", "Bob")
  people
}

// Adds a job, with an invoice of one line.
pub fn add_billed_job(net: Str, rate: Str, date: Str = "2026-03-01", customer: Str = "Ann") {
  _ = invoice(add_job(customer), [(net, rate)], date: date)
}

pub fn pay_in_march(bo: TestClient) -> Int { receive(bo, 1, "1200", "2026-03-05").int_at("id") }
