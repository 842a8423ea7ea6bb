// Transfers, which move money between a customer's jobs.
import json
import tasks
import server/scenarios { Reply, TestClient }
import ../main { with_server }
import ./support/calls {
  add_job, admin, ann, close, invoice, pay, pay_dues, receive, refund, transfer, void, void_payment,
}
import ./support/reads {
  balance_of, columns, conflict_of, count_documents, entries_of, fields_of, first_quarters_tax,
  has_no_correction, money_of, parts_of, refused_by, tax_by_period, totals_of,
}
import ./support/setups {
  add_billed_job, open_books, open_customers, pay_in_march, quarters_of_2026,
}

with main

// `receipt` has paid job 1, on 5 March.
pub fn expect_money_to_move_and_come_back(bo: TestClient, receipt: Int) {
  there = transfer(bo, 1, receipt, 2, "525")
  expect fields_of(there, ["kind", "job_id", "refers_to"]) == "transfer 1 {receipt}"
  expect tax_by_period() == ["200.00", "-62.50", "0.00"]

  moved = there.int_at("to_receipt_id")
  back = transfer(bo, 2, moved, 1, "120", "2026-07-10")
  expect tax_by_period() == ["200.00", "-62.50", "14.29"]
  for job in [1, 2] {
    expect Set.of(entries_of(job, ["first_receipt_id", "payment_id"])).keys() == ["{receipt} null"]
  }

  expect conflict_of(void(bo, receipt)) == "in_use"
  expect refused_by(void(bo, there.int_at("id"))) == "in_use 2"
  expect conflict_of(void(bo, moved)) == "is_part"
  expect void(admin(), back.int_at("id")).status() == 403
  for id in [back.int_at("id"), there.int_at("id")] {
    expect fields_of(void(bo, id), ["kind", "refers_to"]) == "void {id}"
    expect conflict_of(void(bo, id)) == "voided"
  }

  expect tax_by_period() == ["200.00", "0.00", "0.00"] and balance_of(2, ["received"]) == "0.00"
}

test "a transfer moves tax from its own date, at the other job's rates, until it's voided" {
  with_server(() => {
    (bo, _) = open_customers()
    expect_money_to_move_and_come_back(bo, pay_in_march(bo))
  })
}

test "held money that's moved to a later job corrects nothing, and leads back to its payment" {
  with_server(() => {
    (bo, cy) = open_customers()
    first = pay_dues(bo, "2550").int_at("receipts.1.id")
    _ = close(cy, 1)
    job = add_job()
    _ = invoice(job, [("500", "20")], date: "2026-07-01")
    moving = transfer(bo, 1, first, job, "300", "2026-07-10")
    expect tax_by_period() == ["250.00", "0.00", "50.00"] and has_no_correction()
    expect totals_of(ann) == "2550.00 300.00 0.00"
    expect money_of(ann) == ["payment 1 2026-03-05 2550.00"]

    origin = ["first_receipt_id", "payment_id"]
    moved = cy.get("/documents/{moving.int_at("to_receipt_id")}")
    expect fields_of(moved, ["date", "refers_to"]) == "2026-07-10 {moving.int_at("id")}"
    expect fields_of(moved, origin) == "{first} 1" and entries_of(job, origin) == ["{first} 1"]
    expect columns(cy.get("/jobs/{job}"), origin, "receipts") == ["{first} 1"]
    expect parts_of(cy.get("/payments/1")) == ["2 1050.00", "1 1500.00"]

    // The check bounces.
    expect refused_by(void_payment(bo, 1)) == "in_use 1"
    _ = void(bo, moving.int_at("id"))
    _ = void_payment(bo, 1)
    expect tax_by_period() == ["250.00", "-250.00", "0.00"]
  })
}

test "moved money has the transfer's note, and pays in the order of the transfer's date" {
  with_server(() => {
    (bo, _) = open_books(quarters_of_2026)
    add_billed_job("100", "20")
    add_billed_job("100", "5")
    source = receive(bo, 1, "225", "2026-03-05").int_at("id")
    own = receive(bo, 2, "105", "2026-04-01").int_at("id")

    body = json.object().put("receipt_id", source).put("to_job_id", 2).put("amount", 105)
    noted = body.text("date", "2026-04-10").text("note", "Wrong job").finish()
    moved = bo.post("/jobs/1/transfers", noted).int_at("to_receipt_id")
    expect bo.get("/documents/{moved}").text_at("note") == "Wrong job"
    expect columns(bo.get("/jobs/2"), ["id", "received", "held"], "receipts")
      == ["{own} 105.00 0.00", "{moved} 105.00 105.00"]
    expect tax_by_period() == ["20.00", "5.00", "0.00"]
  })
}

test "a transfer is refused as a refund is, or by the other job, and then stores nothing" {
  with_server(() => {
    (bo, _) = open_customers()
    (receipt, unquoted) = (pay_in_march(bo), add_job())
    expect refused_by(transfer(bo, 1, receipt, 2, "1200.01")) == "too_much 1"
    expect refused_by(transfer(bo, 1, receipt, 2, "1", "2026-03-04")) == "before_receipt 1"
    expect refused_by(transfer(bo, 2, receipt, 1, "1")) == "no_receipt 2"
    expect refused_by(transfer(bo, 1, receipt, 3, "1")) == "other_customer 3"
    expect refused_by(transfer(bo, 1, receipt, unquoted, "1")) == "nothing_to_pay 4"
    expect transfer(bo, 1, receipt, 1, "1").status() == 400
    expect transfer(bo, 1, receipt, 2, "1", "2027-03-03").text_at("field") == "date"
    expect transfer(bo, 99, receipt, 2, "1").status() == 404
    expect transfer(admin(), 1, receipt, 2, "1").status() == 403
    expect count_documents(1) == 2 and tax_by_period() == ["200.00", "0.00", "0.00"]

    moving = transfer(bo, 1, receipt, 2, "525")
    expect conflict_of(refund(bo, 1, receipt, "675.01")) == "too_much"
    expect refund(bo, 2, moving.int_at("to_receipt_id"), "525").status() == 201
    expect refused_by(void(bo, moving.int_at("id"))) == "in_use 2"
  })
}

test "a transfer isn't voided if its money would come back to a job with nothing to pay" {
  with_server(() => {
    (bo, _) = open_customers()
    id = transfer(bo, 1, pay_in_march(bo), 2, "1200").int_at("id")
    expect void(admin(), 1).status() == 201
    expect refused_by(void(bo, id)) == "nothing_to_pay 1"
    expect balance_of(2, ["received"]) == "1200.00"
  })
}

// ## Races and failures, of transfers and of payments

test "transfers and payments in opposite directions take turns, and none is worked out twice" {
  with_server(() => {
    (bo, _) = open_customers()
    _ = pay(bo, "600", [(1, "300"), (2, "300")])
    statuses = simulate(only: [], () => tasks.map_index(4, i => match i {
      0 => transfer(bo, 1, 4, 2, "100").status()
      1 => transfer(bo, 2, 5, 1, "40").status()
      2 => pay(bo, "3", [(1, "1"), (2, "2")]).status()
      else => pay(bo, "30", [(2, "10"), (1, "20")]).status()
    }))

    expect statuses == [201, 201, 201, 201]
    expect balance_of(1, ["received"]) == "261.00" and balance_of(2, ["received"]) == "372.00"
    expect receive(bo, 3, "1").int_at("id") == 14  // No id was used up by a deadlock.
  })
}

test "a payment that bounces while its money is being moved leaves none of it behind" {
  with_server(() => {
    (bo, _) = open_customers()
    _ = pay(bo, "600", [(1, "600")])
    replies = simulate(only: [], () => tasks.map_index(2, i => {
      if i == 0 { void_payment(bo, 1) } else { transfer(bo, 1, 4, 2, "210") }
    }))

    if replies[0].status() == 201 {
      expect refused_by(replies[1]) == "no_receipt 1"
      expect tax_by_period() == ["0.00", "0.00", "0.00"]
    } else {
      expect refused_by(replies[0]) == "in_use 1"
      expect tax_by_period() == ["100.00", "-25.00", "0.00"]
    }
  })
}

type Sharing = payment | payment_void | transfer | transfer_void

// Documents 4 and 5 are payment 1's receipts. Transfer 7 has moved 210.00 of receipt 6 to job 2.
fn share_some_money(bo: TestClient) {
  _ = pay(bo, "165", [(1, "60"), (2, "105")])
  _ = receive(bo, 1, "600", "2026-03-05")
  _ = transfer(bo, 1, 6, 2, "210", "2026-03-06")
  expect tax_by_period() == ["90.00", "0.00", "0.00"]
}

fn Sharing.send(self, bo: TestClient) -> Reply {
  match self {
    :payment => pay_dues(bo, "855")
    :payment_void => void_payment(bo, 1)
    :transfer => transfer(bo, 1, 6, 2, "42", "2026-03-07")
    :transfer_void => void(bo, 7)
  }
}

// What it adds to the tax, on both jobs together, and what that then comes to.
table tax_after(sharing: Sharing) -> (Str, Str) {
  :payment       => ("55.00", "145.00")
  :payment_void  => ("-15.00", "75.00")
  :transfer      => ("-5.00", "85.00")
  :transfer_void => ("25.00", "115.00")
}

test "a change to two jobs that races a close is all in that report, or all in the next" {
  set_time_limit(5m)
  sharing = each(Sharing.all)
  with_server(() => {
    (bo, cy) = open_customers()
    share_some_money(bo)
    replies = simulate(only: [], () => tasks.map_index(2, i => {
      if i == 0 { sharing.send(bo) } else { close(cy, 1) }
    }))

    (added, total) = tax_after(sharing)
    expect replies[0].status() == 201 and cy.get("/periods/1").body == replies[1].body
    expect tax_by_period().join(" ")
      == if replies[1].json_at("tax") == "90.00" {
        "90.00 {added} 0.00"
      } else {
        "{total} 0.00 0.00"
      }
  })
}

test "whatever fails, a change to two jobs is on both or neither, and is made once under its key" {
  set_time_limit(10m)
  sharing = each(Sharing.all)
  with_server(() => {
    (bo, _) = open_customers()
    share_some_money(bo)
    keyed = bo.with_header("idempotency-key", "k")
    _ = simulate(() => sharing.send(keyed))
    tax = first_quarters_tax()
    expect tax == "90.00" or tax == tax_after(sharing).1

    expect sharing.send(keyed).status() == 201
    expect first_quarters_tax() == tax_after(sharing).1
    expect count_documents(1) == 5 and count_documents(2) == 4
  })
}
