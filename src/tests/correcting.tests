// Correcting a job's customer or title.
import tasks
import server/db
import server/scenarios { anonymous }
import server/test_db
import ../main { with_server }
import ./support/calls {
  add_job, admin, ann, bob, close, correct, kitchen, move_to, pay, pay_dues, receive, refund,
  transfer, void, void_payment,
}
import ./support/reads {
  balance_of, columns, conflict_of, customers_due, fields_of, money_of, parts_of, receipt_on,
  record_of, refused_by, tax_by_period, totals_of,
}
import ./support/setups { open_customers, pay_in_march }

with main

test "a job's title is corrected, and the reply is the job as it's listed" {
  with_server(() => {
    (_, cy) = open_customers(second_name: "ann")
    (body, fields) = (`{"title":"Kitchen and hall"}`, ["title", "customer", "customer_id", "due"])
    corrected = correct(1, body)
    expect corrected.status() == 200
    expect fields_of(corrected, fields) == "Kitchen and hall Ann 1 1200.00"
    expect balance_of(1, fields) == fields_of(corrected, fields)

    listed = cy.get("/jobs")
    expect listed.json_at("items.0") == corrected.body
    expect columns(listed, ["title"]) == ["Kitchen and hall", "Kitchen", "Kitchen"]

    again = correct(1, body)
    expect again.status() == 200 and again.body == corrected.body
    expect cy.get("/jobs").body == listed.body
  })
}

test "a corrected job joins the customer of that name, whose check can then pay it" {
  with_server(() => {
    (bo, cy) = open_customers(second_name: "ann")
    expect fields_of(move_to(2, "Ann"), ["id", "customer", "customer_id", "title"])
      == "2 Ann {ann} Kitchen"
    expect columns(cy.get("/jobs?customer_id={ann}"), ["id"]) == ["1", "2"]
    expect customers_due() == ["Ann 2250.00", "Bob 120.00"]
    expect columns(cy.get("/customers?limit=2"), ["name"]) == ["Ann", "Bob"]
    expect parts_of(pay_dues(bo, "1650")) == ["2 1050.00", "1 600.00"]
    expect tax_by_period() == ["150.00", "0.00", "0.00"]
    expect conflict_of(pay_dues(bo, "1", customer: 2)) == "nothing_to_pay"
  })
}

test "a job takes its own receipts and refunds along, and a closed period stays as it was" {
  with_server(() => {
    (bo, cy) = open_customers(second_name: "ann")
    _ = refund(bo, 2, receive(bo, 2, "525", "2026-02-10").int_at("id"), "105", "2026-02-20")
    _ = close(cy, 1)
    before = record_of(2)
    expect move_to(2, "Ann").status() == 200
    expect record_of(2) == before and tax_by_period() == ["20.00", "0.00", "0.00"]
    expect totals_of(ann) == "420.00 1830.00 0.00"
    expect money_of(ann) == ["receipt 4 2026-02-10 525.00", "refund 5 2026-02-20 105.00"]
    expect totals_of(2) == "0.00 0.00 0.00" and money_of(2).is_empty()
  })
}

test "money can be transferred to a job once its customer is corrected" {
  with_server(() => {
    (bo, _) = open_customers(second_name: "ann")
    receipt = pay_in_march(bo)
    expect refused_by(transfer(bo, 1, receipt, 2, "525")) == "other_customer 2"
    _ = move_to(2, "Ann")
    expect transfer(bo, 1, receipt, 2, "525").status() == 201
    expect tax_by_period() == ["200.00", "-62.50", "0.00"]
  })
}

test "a new name is a new customer, and an old one has its old id again" {
  with_server(() => {
    _ = open_customers(second_name: "ann")
    corrected = correct(3, `{"customer":"Robert","title":"Porch"}`)
    expect fields_of(corrected, ["customer", "customer_id", "title"]) == "Robert 4 Porch"
    expect customers_due() == ["Ann 1200.00", "ann 1050.00", "Robert 120.00"]

    expect move_to(3, "Bob").int_at("customer_id") == 3
    expect customers_due() == ["Ann 1200.00", "ann 1050.00", "Bob 120.00"]
    expect balance_of(add_job("Robert"), ["customer_id"]) == "4"
  })
}

test "a correction is the owner's, is checked as a new job is, and changes nothing if it's refused" {
  with_server(() => {
    (bo, cy) = open_customers(second_name: "ann")
    (before, porch) = (cy.get("/jobs").body, `{"customer":"Cy","title":"Porch"}`)
    expect [bo, copy cy].all(by => by.patch("/jobs/2", porch).status() == 403)
    expect anonymous().patch("/jobs/2", porch).status() == 401
    expect correct(99, porch).status() == 404
    expect correct(2, `{}`).status() == 400
    expect correct(2, `{"title":"Porch","due":0}`).status() == 400
    for bad in [`""`, "null", "7", "\"{"a".repeat(201)}\""] {
      for (field, other) in [("customer", "title"), ("title", "customer")] {
        refused = correct(2, "\{\"{other}\":\"Porch\",\"{field}\":{bad}}")
        expect refused.status() == 400 and refused.text_at("field") == field
      }
    }

    expect cy.get("/jobs").body == before and cy.get("/customers/4").status() == 404
  })
}

// ## Jobs with a payment or a transfer

fn expect_to_stay_with_ann(job: Int) {
  before = admin().get("/jobs").body
  refused = correct(job, `{"customer":"Bob","title":"Porch"}`)
  expect conflict_of(refused) == "shared_money"
  expect admin().get("/jobs").body == before
  expect correct(job, `{"customer":"Ann","title":"Shed"}`).text_at("title") == "Shed"
  expect correct(job, `{"title":"Roof"}`).text_at("title") == "Roof"
}

test "a job doesn't take a payment's money to another customer" {
  is_split = each(false, true)
  with_server(() => {
    (bo, _) = open_customers()
    _ = pay_dues(bo, if is_split { "1650" } else { "1050" })
    expect_to_stay_with_ann(2)
    expect move_to(add_job(), "Bob").status() == 200

    // The refund would be listed as Bob's, and the payment as Ann's.
    refunded = refund(bo, 2, receipt_on(2), "1050", "2026-03-05").int_at("id")
    expect_to_stay_with_ann(2)

    _ = void(bo, refunded)
    _ = void_payment(bo, 1)
    expect move_to(2, "Bob").int_at("customer_id") == bob
    expect admin().get("/payments/1").int_at("customer_id") == ann
    expect money_of(ann).is_empty() and money_of(bob).is_empty()
  })
}

test "neither end of a transfer goes to another customer until it's voided" {
  job = each(1, 2)
  with_server(() => {
    (bo, _) = open_customers()
    moving = transfer(bo, 1, pay_in_march(bo), 2, "525").int_at("id")
    expect_to_stay_with_ann(job)
    _ = void(bo, moving)
    expect move_to(job, "Bob").int_at("customer_id") == bob
    expect money_of(if job == 1 { bob } else { ann }) == ["receipt 4 2026-03-05 1200.00"]
  })
}

test "a receipt can bounce after its transfer was voided and one of the jobs has left" {
  (job, is_payment) = (each(1, 2), each(false, true))
  with_server(() => {
    (bo, _) = open_customers()
    _ = if is_payment {
      pay(bo, "1200", [(1, "1200")])
    } else {
      receive(bo, 1, "1200", "2026-03-05")
    }

    moving = transfer(bo, 1, 4, 2, "525").int_at("id")
    _ = void(bo, moving)
    expect move_to(job, "Bob").status() == if is_payment and job == 1 { 409 } else { 200 }

    bounced = if is_payment { void_payment(bo, 1) } else { void(bo, 4) }
    expect bounced.status() == 201 and tax_by_period() == ["0.00", "0.00", "0.00"]
  })
}

test "a payment or a transfer is still refused as voided after one of its jobs has left" {
  job = each(1, 2)
  with_server(() => {
    (bo, _) = open_customers()
    _ = pay(bo, "30", [(1, "10"), (2, "20")])
    moving = transfer(bo, 1, 4, 2, "5").int_at("id")
    _ = void(bo, moving)
    _ = void_payment(bo, 1)
    expect move_to(job, "Bob").status() == 200
    expect refused_by(void(bo, moving)) == "voided 2"
    expect refused_by(void_payment(bo, 1)) == "voided 1"
  })
}

// ## Races and failures

test "a correction that's sent again under its key doesn't undo a later one" {
  with_server(() => {
    (job, keyed) = (add_job(), admin().with_header("idempotency-key", "k"))
    first = keyed.patch("/jobs/{job}", `{"title":"Porch"}`)
    _ = correct(job, `{"title":"Shed"}`)
    expect keyed.patch("/jobs/{job}", `{"title":"Porch"}`).body == first.body
    expect conflict_of(keyed.patch("/jobs/{job}", `{"title":"Roof"}`)) == "key_reused"
    expect balance_of(job, ["title"]) == "Shed"
  })
}

test "whatever fails, a correction changes both fields or neither, and is made under its key" {
  set_time_limit(5m)
  with_server(() => {
    (job, keyed) = (add_job(), admin().with_header("idempotency-key", "k"))
    (body, fields) = (`{"customer":"Bob","title":"Porch"}`, ["customer", "title"])
    _ = simulate(() => keyed.patch("/jobs/{job}", body))
    expect balance_of(job, fields)[..] is "Ann Kitchen" | "Bob Porch"
    expect keyed.patch("/jobs/{job}", body).status() == 200
    expect balance_of(job, fields) == "Bob Porch" and customers_due() == ["Bob 0.00"]
  })
}

test "corrections of a job's two fields, and a receipt on it, that come at once are all kept" {
  with_server(() => {
    (bo, _) = open_customers(second_name: "ann")
    statuses = simulate(only: [], () => tasks.map_index(3, i => match i {
      0 => move_to(2, "Ann").status()
      1 => correct(2, `{"title":"Porch"}`).status()
      else => receive(bo, 2, "50").status()
    }))

    expect statuses == [200, 200, 201]
    expect balance_of(2, ["customer", "title", "received"]) == "Ann Porch 50.00"
  })
}

test "of a job's leaving and a payment or a transfer that come at once, only one is accepted" {
  (job, is_payment) = (each(1, 2), each(false, true))
  with_server(() => {
    (bo, _) = open_customers()
    receipt = pay_in_march(bo)
    replies = simulate(only: [], () => tasks.map_index(2, i => match i {
      0 => move_to(job, "Bob")
      1 if is_payment => pay(bo, "30", [(1, "10"), (2, "20")])
      else => transfer(bo, 1, receipt, 2, "525")
    }))

    if replies[0].status() == 200 {
      expect refused_by(replies[1]) == "other_customer {if is_payment { job } else { 2 }}"
    } else {
      expect conflict_of(replies[0]) == "shared_money" and replies[1].status() == 201
    }
  })
}

test "a payment without parts takes turns with a job that joins its customer, and one that leaves" {
  with_server(() => {
    (bo, _) = open_customers()
    replies = simulate(only: [], () => tasks.map_index(3, i => match i {
      0 => pay_dues(bo, "200")
      1 => move_to(3, "Ann")
      else => move_to(2, "Bob")
    }))

    expect replies[0].status() == 201 and replies[1].status() == 200
    if replies[2].status() == 200 {
      expect parts_of(replies[0]).join(", ")[..] is "1 200.00" | "3 120.00, 1 80.00"
    } else {
      expect conflict_of(replies[2]) == "shared_money"
      expect parts_of(replies[0]).join(", ")[..] is "2 200.00" | "3 120.00, 2 80.00"
    }

    expect totals_of(ann).starts_with("200.00 ")
  })
}

// The lock is the one that a payment without parts takes. Each wait runs out of time.
test "no job joins a customer while all of their jobs are being paid" {
  with_server(() => {
    _ = open_customers()
    with db.Pool = db.new_pool(), db.Db = test_db.of_scene() {
      db.transaction_no_retry(tx => {
        _ = tx.one<Text>("select set_config('idle_in_transaction_session_timeout', '0', true)")
        _ = tx.all<Int>("select id from customer where id = {ann} for no key update")
        expect move_to(3, "Cy").status() == 200
        expect move_to(3, "Ann").status() == 503 and admin().post("/jobs", kitchen).status() == 503
        expect columns(admin().get("/jobs?customer_id={ann}"), ["id"]) == ["1", "2"]
      })
    }

    expect move_to(3, "Ann").int_at("customer_id") == ann
  })
}
