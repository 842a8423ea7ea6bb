// Sends each kind of request. The clock starts on 2027-03-01, and a document that's given no date
// gets one from before then.
import json
import server/scenarios { Reply, TestClient, as_user }
import ../../main { admin_token }

// ## People

pub fn with_token(name: Str, token: Str) -> TestClient {
  as_user(name).with_header("authorization", "Bearer {token}")
}

pub fn admin() -> TestClient { with_token("admin", admin_token) }

pub fn add_person(name: Str, role: Str) -> TestClient {
  body = json.object().text("name", name).text("role", role).finish()
  id = admin().post("/accounts", body).int_at("id")
  with_token(name, admin().post("/accounts/{id}/token", "").text_at("token"))
}

// ## Jobs

pub const kitchen: Str = `{"customer":"Ann","title":"Kitchen"}`

pub fn post_job(customer: Str) -> Reply {
  admin().post("/jobs", json.object().text("customer", customer).text("title", "Kitchen").finish())
}

pub fn add_job(customer: Str = "Ann") -> Int { post_job(customer).int_at("id") }

pub fn correct(job: Int, body: Str) -> Reply { admin().patch("/jobs/{job}", body) }

pub fn move_to(job: Int, customer: Str) -> Reply {
  correct(job, json.object().text("customer", customer).finish())
}

// ## Documents

// Each line is a price and a rate.
pub fn priced(lines: [(Str, Str)]) -> json.RawJson {
  items = lines.map(((net, rate)) => "\{\"description\":\"Work\",\"net\":{net},\"rate\":{rate}}")
  json.try_decode<json.RawJson>("[{items.join(",")}]") else panic("prices and rates are numbers")
}

fn money_on(date: Str, amount: Str) -> Text { "\{\"date\":\"{date}\",\"amount\":{amount}}" }

pub fn quote(job: Int, lines: [(Str, Str)], date: Str = "2027-01-05") -> Reply {
  admin().post(
    "/jobs/{job}/quotes",
    json.object().text("date", date).put("lines", priced(lines)).finish(),
  )
}

pub fn ask_deposit(job: Int, amount: Str, date: Str = "2027-01-06") -> Reply {
  admin().post("/jobs/{job}/deposits", money_on(date, amount))
}

pub fn invoice(
  job: Int,
  lines: [(Str, Str)],
  replaces: Int? = none,
  date: Str = "2027-01-10",
) -> Reply {
  body = json.object().text("date", date).put("lines", priced(lines)).put("replaces", replaces)
  admin().post("/jobs/{job}/invoices", body.finish())
}

// Each line is the id of one of the invoice's, and a price to take off it.
pub fn credit(job: Int, lines: [(Int, Str)], date: Str = "2027-02-20") -> Reply {
  items = lines.map(((line_id, net)) => "\{\"line_id\":{line_id},\"net\":{net}}").join(",")
  admin().post("/jobs/{job}/credits", "\{\"date\":\"{date}\",\"lines\":[{items}]}")
}

pub fn write_off(job: Int, amount: Str, date: Str = "2027-02-20") -> Reply {
  admin().post("/jobs/{job}/write-offs", money_on(date, amount))
}

pub fn receive(by: TestClient, job: Int, amount: Str, date: Str = "2027-01-15") -> Reply {
  by.post("/jobs/{job}/receipts", money_on(date, amount))
}

pub fn refund(
  by: TestClient,
  job: Int,
  receipt: Int,
  amount: Str,
  date: Str = "2027-02-20",
) -> Reply {
  body = "\{\"receipt_id\":{receipt},\"date\":\"{date}\",\"amount\":{amount}}"
  by.post("/jobs/{job}/refunds", body)
}

pub fn transfer(
  by: TestClient,
  job: Int,
  receipt: Int,
  to: Int,
  amount: Str,
  date: Str = "2026-04-10",
) -> Reply {
  by.post(
    "/jobs/{job}/transfers",
    "\{\"receipt_id\":{receipt},\"to_job_id\":{to},\"date\":\"{date}\",\"amount\":{amount}}",
  )
}

pub fn void(by: TestClient, id: Int, restores: Int? = none) -> Reply {
  naming = restores.map(named => ",\"restores\":{named}") else ""
  by.post("/documents/{id}/void", "\{\"reason\":\"Bounced\"{naming}}")
}

// ## Payments

pub const ann = 1
pub const bob = 2

// Each part is a job and an amount.
pub fn pay(
  by: TestClient,
  amount: Str,
  parts: [(Int, Str)],
  date: Str = "2026-03-05",
  customer: Int = ann,
) -> Reply {
  items = parts.map(((job, part)) => "\{\"job_id\":{job},\"amount\":{part}}").join(",")
  by.post(
    "/customers/{customer}/payments",
    "\{\"date\":\"{date}\",\"amount\":{amount},\"note\":\"Check\",\"parts\":[{items}]}",
  )
}

pub fn pay_dues(
  by: TestClient,
  amount: Str,
  date: Str = "2026-03-05",
  customer: Int = ann,
) -> Reply {
  by.post("/customers/{customer}/payments", money_on(date, amount))
}

pub fn void_payment(by: TestClient, id: Int) -> Reply {
  by.post("/payments/{id}/void", `{"reason":"Bounced"}`)
}

// ## Periods

pub fn add_period(by: TestClient, ends_on: Str) -> Reply {
  by.post("/periods", json.object().text("ends_on", ends_on).finish())
}

pub fn close(by: TestClient, period: Int) -> Reply { by.post("/periods/{period}/close", "") }
