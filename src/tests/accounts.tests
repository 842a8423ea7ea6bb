// Accounts, their tokens, and what each role may do.
import json
import sql
import server/access_test { Customer }
import server/scenarios { anonymous }
import server/test_db
import server/two_worlds
import ../main { with_server }
import ./support/calls {
  add_job, add_period, add_person, admin, ask_deposit, close, correct, credit, invoice, kitchen,
  pay, priced, quote, receive, refund, transfer, void, void_payment, write_off,
}
import ./support/reads { conflict_of }
import ./support/setups { months_of_2027, open_books }

with main

// ## Tokens

test "only an owner hands out tokens, and a token ends when it's replaced or revoked" {
  with_server(() => {
    (bo, cy) = (add_person("bo", "bookkeeper"), add_person("cy", "accountant"))
    expect bo.get("/accounts").text_at("items.2.role") == "accountant"
    expect bo.post("/accounts/3/token", "").status() == 403
    expect cy.post("/jobs", kitchen).status() == 403

    expect admin().post("/accounts/2/token", "").status() == 201
    expect admin().delete("/accounts/3/token").status() == 204
    expect bo.get("/accounts").status() == 401 and cy.get("/accounts").status() == 401
    expect conflict_of(admin().delete("/accounts/1/token")) == "admin_account"
  })
}

test "a second owner can end a token, but can't add an account or give one out" {
  with_server(() => {
    (bo, cy) = (add_person("bo", "bookkeeper"), add_person("cy", "accountant"))
    second = add_person("dee", "owner")
    expect second.post("/accounts", `{"name":"Spare","role":"owner"}`).status() == 403
    for id in [1, 2, 4, 99] {
      expect second.post("/accounts/{id}/token", "").status() == 403
    }

    expect second.get("/accounts").int_at("items.size") == 4 and bo.get("/accounts").status() == 200

    billed = json.object().text("date", "2026-03-01").put("lines", priced([("100", "20")])).finish()
    expect second.post("/jobs", kitchen).status() == 201
    expect second.post("/jobs/1/invoices", billed).status() == 201
    expect second.delete("/accounts/3/token").status() == 204 and cy.get("/jobs").status() == 401
    expect second.delete("/accounts/99/token").status() == 404
    expect conflict_of(second.delete("/accounts/1/token")) == "admin_account"

    expect admin().delete("/accounts/4/token").status() == 204
    expect second.get("/jobs").status() == 401
  })
}

// The books are open to all who sign in, so a token is the only secret.
test "no reply depends on another account's token" {
  set_time_limit(5m)
  two_worlds.run(with_server, worlds => {
    (bo, cy) = open_books(months_of_2027)
    dee = add_person("dee", "bookkeeper")
    _ = worlds.secretly(
      owner: dee,
      outsiders: [admin(), bo, cy, anonymous()],
      () => admin().post("/accounts/4/token", ""),
    )
  })
}

// ## Roles

test "the owner adds a job, and a stranger can't" {
  with_server(() => {
    expect admin().post("/jobs", kitchen).text_at("customer") == "Ann"
    expect admin().post("/jobs", `{"customer":"","title":"Kitchen"}`).status() == 400
    expect anonymous().post("/jobs", kitchen).status() == 401
  })
}

fn set_up_business(name: Str) -> Customer {
  owner = add_person("{name}-owner", "owner")
  (bo, cy) = (add_person("{name}-bo", "bookkeeper"), add_person("{name}-cy", "accountant"))
  spare = json.object().text("name", "{name}-spare").text("role", "owner").finish()
  tokenless = admin().post("/accounts", spare).int_at("id")
  job = add_job()
  _ = quote(job, [("100", "20")])
  _ = ask_deposit(job, "60")
  receipt = receive(bo, job, "60").int_at("id")
  _ = credit(job, [(invoice(job, [("100", "20")]).int_at("lines.0.id"), "10")])
  _ = refund(bo, job, receipt, "1")
  _ = void(admin(), write_off(job, "1").int_at("id"))
  _ = void_payment(bo, pay(bo, "1", [(job, "1")]).int_at("id"))
  other = add_job()
  _ = correct(other, `{"title":"Porch"}`)
  _ = quote(other, [("100", "20")])
  _ = transfer(bo, job, receipt, other, "1", "2027-02-20")
  ends_on = "2027-01-{15 + job}"
  _ = cy.delete("/periods/{add_period(cy, ends_on).int_at("id")}")
  _ = close(cy, add_period(cy, ends_on).int_at("id"))

  money: Sql = "select id from document where kind in ('receipt', 'refund', 'transfer')"
  bills: Sql = "select id from document where kind not in ('receipt', 'refund', 'transfer', 'void')"
  Customer {
    people: [owner, bo, cy],
    staff: [admin()],
    staff_only: ["POST /accounts/*"],
    never_changes: [
      ([owner], "select id, name, role from account"),
      ([owner], "select id, token_hash::text from account where id in (1, {tokenless})"),
      ([owner, cy], money),
      ([owner, cy], "select * from payment"),
      ([bo, cy], "select * from customer"),
      ([bo, cy], "select id, customer_id, customer, title from job"),
      ([bo, cy], bills),
      ([bo, cy], "select id, name, role, token_hash::text from account"),
      ([owner, bo], "select * from period"),
      ([cy], "select * from entry"),
    ],
    refused: [
      (owner, "POST /jobs/:id/receipts"),
      (owner, "POST /jobs/:id/refunds"),
      (owner, "POST /jobs/:id/transfers"),
      (owner, "POST /customers/*"),
      (owner, "POST /payments/*"),
      (owner, "POST DELETE /periods/*"),
      (
        bo,
        "POST PATCH DELETE /* except /jobs/:id/receipts /jobs/:id/refunds /documents/:id/void"
          + " /jobs/:id/transfers /customers/:id/payments /payments/:id/void",
      ),
      (cy, "POST PATCH DELETE /* except /periods/*"),
    ],
  }
}

// This finds each route by itself, including any that's added later.
test "each role changes only what's its own" {
  set_time_limit(5m)
  access_test.run(with_server, set_up_business, [:shared("/*")], read_rows: test_db.rows)
}
