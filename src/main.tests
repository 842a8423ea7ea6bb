// These tests run the real server beside an empty database, on a simulated network and clock.
import json { Json }
import sql
import tasks
import server/db
import server/scenarios { Reply, TestClient, anonymous }
import server/test_db
import ./model
import ./money { Money }
import ./tests/support/calls {
  add_job, add_person, admin, ann, ask_deposit, bob, close, correct, credit, invoice, move_to, pay,
  pay_dues, post_job, quote, receive, refund, transfer, void, void_payment, with_token, write_off,
}
import ./tests/support/reads {
  balance_of, columns, conflict_of, count_documents, customers_due, entries_of, fields_of,
  first_quarters_tax, has_no_correction, money_of, parts_of, receipt_on, record_of, refused_by,
  tax_by_period, totals_of,
}
import ./tests/support/setups {
  add_billed_job, months_of_2027, open_books, open_customers, pay_in_march, quarters_of_2026,
}
import ./tests/support/history { History, first_day, today }
import ./tests/support/modeled { expect_reports_as_modeled, get }

with main

// ## Quotes and invoices

test "a bad price, rate, date or job is refused" {
  with_server(() => {
    job = add_job()
    for line in [("-1", "0"), ("1.001", "0"), ("10000000000", "0"), ("1", "-1"), ("1", "100.01")] {
      expect quote(job, [line]).status() == 400
    }

    for date in ["2027-03-03", "2027-02-30", "0000-01-01"] {
      expect quote(job, [("1", "0")], date).status() == 400
    }

    expect quote(job, []).status() == 400
    expect quote(job, [("1", "0")], "2027-03-02").status() == 201
    expect quote(job + 1, [("1", "0")]).status() == 404
    expect admin().get("/jobs/{job + 1}/documents").status() == 404
  })
}

// ## The limit on a job's size

// All but one are free, so that they add no entries.
fn many_lines(count: Int) -> List<(Str, Str)> {
  List.filled_by(count, at => if at == 0 { ("1000", "20") } else { ("0", "0") })
}

// Records 40 receipts, and refunds some of the first on each of 24 days.
fn fill_job(bo: TestClient, job: Int) -> List<Int> {
  receipts = List.filled_by(40, _ => receive(bo, job, "30", "2026-12-31").int_at("id"))
  for day in 1..=24 {
    expect refund(bo, job, receipts[0], "1", "2027-01-{day.zero_pad(2)}").status() == 201
  }

  receipts
}

test "a job's size counts its lines, its receipts and its days with a refund or a credit" {
  with_server(() => {
    (bo, job) = (add_person("bo", "bookkeeper"), add_job())
    _ = invoice(job, many_lines(100))
    receipts = fill_job(bo, job)
    before = admin().get("/jobs/{job}").body
    expect conflict_of(receive(bo, job, "1")) == "job_full"
    expect conflict_of(refund(bo, job, receipts[0], "1", "2027-01-25")) == "job_full"
    expect conflict_of(credit(job, [(1, "1")], "2027-01-25")) == "job_full"
    expect admin().get("/jobs/{job}").body == before

    expect credit(job, [(1, "1")], "2027-01-24").status() == 201
    expect void(bo, receipts[1]).status() == 201 and receive(bo, job, "1").status() == 201
  })
}

test "a job's size allows for a longer quote that a void could bring back" {
  with_server(() => {
    (bo, job) = (add_person("bo", "bookkeeper"), add_job())
    quoted = quote(job, many_lines(100)).int_at("id")
    line = invoice(job, many_lines(1)).int_at("lines.0.id")
    receipts = fill_job(bo, job)
    expect credit(job, [(line, "1")], "2027-01-25").status() == 201
    expect conflict_of(refund(bo, job, receipts[0], "1", "2027-01-25")) == "job_full"

    _ = void(admin(), quoted)
    expect refund(bo, job, receipts[0], "1", "2027-01-25").status() == 201
  })
}

// ## Mistyped years

test "a document of any kind that's dated before 2000 is refused, and isn't stored" {
  with_server(() => {
    (bo, job) = (add_person("bo", "bookkeeper"), add_job())
    _ = invoice(job, [("100", "20")])
    expect receive(bo, job, "60", "2000-01-01").status() == 201

    // The date is refused first, even if the job would refuse the document too.
    lines = `"lines":[{"description":"Work","net":1,"rate":0}]`
    for (by, route, rest) in [
      (admin(), "quotes", lines),
      (admin(), "deposits", `"amount":1`),
      (admin(), "invoices", lines),
      (admin(), "credits", `"lines":[{"line_id":1,"net":1}]`),
      (admin(), "write-offs", `"amount":1`),
      (copy bo, "receipts", `"amount":1`),
      (copy bo, "refunds", `"receipt_id":2,"amount":1`),
    ] {
      for date in ["0026-08-05", "1999-12-31"] {
        reply = by.post("/jobs/{job}/{route}", "\{\"date\":\"{date}\",{rest}}")
        expect reply.status() == 400 and reply.text_at("field") == "date"
      }
    }

    expect admin().get("/jobs/{job}/documents").int_at("items.size") == 2
  })
}

// ## Books from before entries had an effective day

// The quarters of 2026 have the ids 1 to 4. Job 1 has an invoice of 1,000.00 at 20%.
const old_invoice: Sql = """
  insert into period (starts_on, ends_on) values (null, '2026-03-31'), ('2026-04-01', '2026-06-30'),
    ('2026-07-01', '2026-09-30'), ('2026-10-01', '2026-12-31');
  insert into job (customer, title, status, total, tax, due)
  values ('Ann', 'Kitchen', 'invoiced', 1200, 200, 1200);
  insert into document (job_id, kind, date, amount, note, entered_by)
  values (1, 'invoice', '2026-03-01', 1200, '', 1);
  insert into line (document_id, description, rate, net, tax) values (1, 'Work', 20, 1000, 200)
  """

const old_mistyped_receipt: Sql = """
  insert into document (job_id, kind, date, amount, note, entered_by)
  values (1, 'receipt', '0026-08-05', 600, '', 1);
  update period set closed_at = now(), closed_by = 1 where id = 1;
  with added as (insert into entry (job_id, receipt_id, line_id, cause_id, booked_on, gross, tax)
    values (1, 2, 1, 2, '2026-04-01', 600, 100))
  update job set received = 600, paid = 600, tax_collected = 100, due = 600
  """

test "a stored receipt with a mistyped year still counts from its date, and can be voided" {
  with_old_books(:before_effective_days, [old_invoice, old_mistyped_receipt], () => {
    bo = add_person("bo", "bookkeeper")
    expect admin().get("/periods/2").json_at("corrected_tax") == "100.00"
    _ = receive(bo, 1, "1200", "2026-07-10")
    expect tax_by_period() == ["0.00", "100.00", "100.00"]

    expect void(bo, 2).status() == 201
    expect entries_of(1, ["effective_on", "corrects_period_id", "tax"]) == [
      "0026-08-05 1 100.00",
      "2026-07-10 null 100.00",
      "0026-08-05 1 -100.00",
      "2026-07-10 null 100.00",
    ]
  })
}

const old_refund: Sql = """
  insert into document (job_id, kind, date, amount, note, entered_by)
  values (1, 'receipt', '2026-03-05', 1200, '', 1);
  with added as (insert into entry (job_id, receipt_id, line_id, cause_id, booked_on, gross, tax)
    values (1, 2, 1, 2, '2026-03-05', 1200, 200))
  update job set status = 'paid', received = 1200, paid = 1200, tax_collected = 200, due = 0;
  insert into document (job_id, kind, date, amount, note, refers_to, entered_by)
  values (1, 'refund', '2026-04-10', 600, '', 2, 1);
  with added as (insert into entry (job_id, receipt_id, line_id, cause_id, booked_on, gross, tax)
    values (1, 2, 1, 3, '2026-03-05', -600, -100))
  update job set status = 'invoiced', received = 600, paid = 600, tax_collected = 100, due = 600
  """

test "a stored refund stays on its receipt's day until the job's next document" {
  with_old_books(:before_effective_days, [old_invoice, old_refund], () => {
    expect tax_by_period() == ["100.00", "0.00", "0.00"]
    expect entries_of(1, ["effective_on"]) == ["2026-03-05", "2026-03-05"]
    _ = receive(add_person("bo", "bookkeeper"), 1, "600", "2026-07-10")
    expect tax_by_period() == ["200.00", "-100.00", "100.00"]
  })
}

test "a write-off brings an old job into line too, and leaves its closed period as it was" {
  with_old_books(:before_effective_days, [old_invoice, old_refund], () => {
    closed = close(add_person("cy", "accountant"), 1).body
    for _ in 0..2 { expect write_off(1, "1").status() == 201 }
    expect admin().get("/periods/1").body == closed
    expect entries_of(1, ["cause_id", "effective_on", "booked_on", "tax"])[2..]
      == ["4 2026-03-05 2026-04-01 100.00", "4 2026-04-10 2026-04-10 -100.00"]
  })
}

// Documents 2 to 41 are receipts, and 42 to 81 refund them. Their entries would cancel out.
const old_large_job: Sql = """
  insert into line (document_id, description, rate, net, tax)
  select 1, 'Free', 0, 0, 0 from generate_series(2, 100);
  insert into document (job_id, kind, date, amount, note, entered_by)
  select 1, 'receipt', '2026-03-05', 30, '', 1 from generate_series(2, 41);
  insert into document (job_id, kind, date, amount, note, refers_to, entered_by)
  select 1, 'refund', date '2026-04-01' + id, 30, '', id, 1 from generate_series(2, 41) id
  """

test "a stored job that's over the limit on size takes a void, which brings it into line" {
  with_old_books(:before_effective_days, [old_invoice, old_large_job], () => {
    bo = add_person("bo", "bookkeeper")
    expect conflict_of(receive(bo, 1, "1")) == "job_full"
    expect void(bo, 42).status() == 201
    expect tax_by_period() == ["200.00", "-195.00", "0.00"]
  })
}

// ## Customers

// With `old_invoice`, these are the jobs of `open_customers`, and a fourth for "ann". Job 1 has
// been paid by document 4.
const old_customers: Sql = """
  insert into job (customer, title, status, total, tax, due)
  values ('Ann', 'Roof', 'invoiced', 1050, 50, 1050), ('Bob', 'Door', 'invoiced', 120, 20, 120),
    ('ann', 'Shed', 'new', 0, 0, 0);
  insert into document (job_id, kind, date, amount, note, entered_by)
  values (2, 'invoice', '2026-02-01', 1050, '', 1), (3, 'invoice', '2026-01-01', 120, '', 1),
    (1, 'receipt', '2026-03-05', 1200, '', 1);
  insert into line (document_id, description, rate, net, tax)
  values (2, 'Work', 5, 1000, 50), (3, 'Work', 20, 100, 20);
  with added as (insert into entry (job_id, receipt_id, line_id, cause_id, booked_on, gross, tax)
    values (1, 4, 1, 4, '2026-03-05', 1200, 200))
  update job set status = 'paid', received = 1200, paid = 1200, tax_collected = 200, due = 0
  where id = 1
  """

test "books from before there were customers open with them, and with the same amounts" {
  with_old_books(:before_customers, [old_invoice, old_customers], () => {
    expect columns(admin().get("/customers"), ["name", "received", "due"])
      == ["Ann 1200.00 1050.00", "Bob 0.00 120.00", "ann 0.00 0.00"]
    expect tax_by_period() == ["200.00", "0.00", "0.00"]
    expect balance_of(add_job("Bob"), ["customer_id"]) == "{bob}"
    expect admin().get("/documents/4").int_at("first_receipt_id") == 4
    expect money_of(ann) == ["receipt 4 2026-03-05 1200.00"]
    expect_money_to_move_and_come_back(add_person("bo", "bookkeeper"), 4)
  })
}

// ## Payments

test "each part of a payment is a receipt on its job, with the payment's date and note" {
  with_server(() => {
    (bo, cy) = open_customers()
    paid = pay(bo, "1650", [(1, "1200"), (2, "450")])
    expect paid.status() == 201 and cy.get("/payments/1").body == paid.body
    expect fields_of(paid, [
      "id", "customer_id", "date", "amount", "note", "entered_by", "is_voided",
    ]) == "1 {ann} 2026-03-05 1650.00 Check 2 false"
    expect columns(paid, ["kind", "job_id", "date", "amount", "note", "payment_id"], "receipts")
      == ["receipt 1 2026-03-05 1200.00 Check 1", "receipt 2 2026-03-05 450.00 Check 1"]
    expect tax_by_period() == ["221.43", "0.00", "0.00"]
    expect cy.get("/payments/2").status() == 404 and anonymous().get("/payments/1").status() == 401
  })
}

test "a payment that's refused, by one of its jobs or as a whole, stores nothing" {
  with_server(() => {
    (bo, cy) = open_customers()
    unquoted = add_job()
    for reply in [
      pay(bo, "1650", [(1, "1200"), (2, "449.99")]),
      pay(bo, "1650", [(1, "1200"), (2, "450.01")]),
      pay(bo, "1650", [(1, "1200"), (1, "450")]),
      pay(bo, "1650", []),
      pay(bo, "51", List.filled_by(51, at => (at + 1, "1"[..]))),
    ] {
      expect reply.status() == 400 and reply.text_at("field") == "parts"
    }

    expect refused_by(pay(bo, "1650", [(1, "1200"), (3, "450")])) == "other_customer 3"
    expect refused_by(pay(bo, "1650", [(1, "1200"), (99, "450")])) == "other_customer 99"
    expect refused_by(pay(bo, "1650", [(1, "1200"), (unquoted, "450")])) == "nothing_to_pay 4"

    for date in ["1999-12-31", "2027-03-03"] {
      expect pay(bo, "1", [(1, "1")], date).text_at("field") == "date"
    }

    expect pay(bo, "1", [(1, "1"), (2, "0")]).status() == 400
    expect pay(bo, "1", [(1, "1")], customer: 3).status() == 404
    expect [admin(), cy].all(by => pay(by, "1", [(1, "1")]).status() == 403)
    expect count_documents(1) == 1 and entries_of(1, ["tax"]).is_empty()
    expect totals_of(ann) == "0.00 2250.00 0.00"
      and test_db.rows("select 1 from payment").is_empty()
  })
}

test "a payment is voided on all of its jobs or on none" {
  has_parts = each(false, true)
  with_server(() => {
    (bo, cy) = open_customers()
    _ = if has_parts { pay(bo, "1650", [(1, "600"), (2, "1050")]) } else { pay_dues(bo, "1650") }
    (first, second) = (receipt_on(1), receipt_on(2))
    expect conflict_of(void(bo, second)) == "is_part"

    refunded = refund(bo, 1, first, "100", "2026-03-06").int_at("id")
    expect refused_by(void_payment(bo, 1)) == "in_use 1" and balance_of(2, ["status"]) == "paid"

    _ = void(bo, refunded)
    _ = close(cy, 1)
    expect [admin(), copy cy].all(by => void_payment(by, 1).status() == 403)
    voided = void_payment(bo, 1)
    expect voided.status() == 201 and voided.json_at("is_voided") == "true"
    expect cy.get("/documents/{voided.int_at("receipts.1.voided_by")}").text_at("note") == "Bounced"
    expect tax_by_period() == ["150.00", "-150.00", "0.00"]
    expect columns(cy.get("/periods/2/entries"), ["corrects_period_id"]) == ["1", "1"]
    expect totals_of(ann) == "0.00 2250.00 0.00" and money_of(ann).is_empty()
    expect conflict_of(void_payment(bo, 1)) == "voided" and void_payment(bo, 2).status() == 404
  })
}

test "a payment without parts pays the oldest invoice first" {
  with_server(() => {
    (bo, _) = open_customers()
    expect parts_of(pay_dues(bo, "1650")) == ["2 1050.00", "1 600.00"]
    expect tax_by_period() == ["150.00", "0.00", "0.00"]
    expect totals_of(ann) == "1650.00 600.00 0.00" and totals_of(bob) == "0.00 120.00 0.00"
    expect money_of(ann) == ["payment 1 2026-03-05 1650.00"]
  })
}

test "what's left over is held on the last job, and then there's nothing to pay" {
  with_server(() => {
    (bo, _) = open_customers()
    expect parts_of(pay_dues(bo, "2550")) == ["2 1050.00", "1 1500.00"]
    expect balance_of(1, ["held"]) == "300.00"
    expect conflict_of(pay_dues(bo, "1")) == "nothing_to_pay"
  })
}

test "a quoted job is paid its deposit, in the order of its quote's date" {
  with_server(() => {
    (bo, _) = open_customers()
    job = add_job()
    _ = quote(job, [("1000", "10")], "2026-01-15")
    _ = ask_deposit(job, "220")
    expect parts_of(pay_dues(bo, "1000")) == ["4 220.00", "2 780.00"]
    expect tax_by_period() == ["57.14", "0.00", "0.00"]
  })
}

test "a job is as old as its current invoice, and jobs of one day go by their ids" {
  with_server(() => {
    (bo, _) = open_customers()
    (lines, quoted, restored, written_off) = ([("10", "0")], add_job(), add_job(), add_job())
    _ = quote(quoted, lines, "2026-01-01")
    _ = invoice(quoted, lines, date: "2026-03-01")

    first = invoice(restored, lines, date: "2026-02-15").int_at("id")
    second = invoice(restored, lines, replaces: first, date: "2026-01-01").int_at("id")
    _ = void(admin(), second, restores: first)
    _ = invoice(2, lines, replaces: 2, date: "2026-04-01")
    _ = invoice(written_off, lines, date: "2026-01-01")
    _ = write_off(written_off, "10")
    expect parts_of(pay_dues(bo, "1221")) == ["5 10.00", "1 1200.00", "4 10.00", "2 1.00"]
  })
}

test "a payment may reach 50 jobs, however many are due" {
  with_server(() => {
    bo = add_person("bo", "bookkeeper")
    for _ in 0..52 { _ = invoice(add_job(), [("1", "0")]) }
    expect conflict_of(pay_dues(bo, "50.01")) == "too_many_jobs"
    expect pay_dues(bo, "50").int_at("receipts.size") == 50
    expect totals_of(ann) == "50.00 2.00 0.00"
  })
}

test "payments without parts that come at once take turns" {
  with_server(() => {
    (bo, _) = open_customers()
    expect tasks.map_index(20, _ => pay_dues(bo, "100").status()).all(status => status == 201)
    expect balance_of(2, ["received"]) == "1050.00" and balance_of(1, ["received"]) == "950.00"
    expect tax_by_period() == ["208.33", "0.00", "0.00"]
  })
}

// ## Paying what was written off

// As the first job, this has an invoice of 120.00, with this much written off.
fn add_written_off_job(amount: Str) {
  add_billed_job("100", "20", "2026-02-01")
  _ = write_off(1, amount, "2026-03-02")
}

test "a payment without parts pays what's due, and then what was written off" {
  (amount, parts, jobs, tax) = each(
    ("170", "1 120.00, 2 50.00", "paid 0.00 0.00, paid 0.00 0.00", "20.00"),
    ("50", "2 50.00", "written_off 120.00 0.00, paid 0.00 0.00", "0.00"),
    ("110", "1 60.00, 2 50.00", "written_off 60.00 0.00, paid 0.00 0.00", "10.00"),
    ("200", "1 120.00, 2 80.00", "paid 0.00 0.00, paid 0.00 30.00", "20.00"),
  )

  with_server(() => {
    (bo, _) = open_books(quarters_of_2026)
    add_written_off_job("120")
    add_billed_job("50", "0")
    expect parts_of(pay_dues(bo, amount)).join(", ") == parts
    expect columns(admin().get("/jobs"), ["status", "written_off", "held"]).join(", ") == jobs
    expect first_quarters_tax() == tax
  })
}

test "a job that's partly written off gets one receipt for both" {
  with_server(() => {
    (bo, _) = open_books(quarters_of_2026)
    add_written_off_job("48")
    add_billed_job("50", "0")
    expect parts_of(pay_dues(bo, "140")) == ["1 90.00", "2 50.00"]
    expect balance_of(1, ["written_off"]) == "30.00" and first_quarters_tax() == "15.00"
  })
}

test "with nothing due, what's left over is held on the last written-off job" {
  with_server(() => {
    (bo, _) = open_books(quarters_of_2026)
    add_written_off_job("120")
    expect parts_of(pay_dues(bo, "130")) == ["1 130.00"]
    expect balance_of(1, ["held"]) == "10.00" and first_quarters_tax() == "20.00"
    expect conflict_of(pay_dues(bo, "1")) == "nothing_to_pay"
  })
}

test "a written-off job counts once toward the 50, and only if the money reaches it" {
  with_server(() => {
    bo = add_person("bo", "bookkeeper")

    // Jobs 1 to 52 are all written off, and the 49 after them are half written off.
    for job in 1..=101 {
      _ = invoice(
        add_job(),
        [("2", "0")],
        date: if job is 2..=52 { "2027-01-11" } else { "2027-01-10" },
      )
      _ = write_off(job, if job <= 52 { "2" } else { "1" })
    }

    expect conflict_of(pay_dues(bo, "100.01")) == "too_many_jobs"
    expect parts_of(pay_dues(bo, "100")) == ["1 2.00"] + List.filled_by(49, at => "{53 + at} 2.00")
  })
}

// ## Transfers

// `receipt` has paid job 1, on 5 March.
fn expect_money_to_move_and_come_back(bo: TestClient, receipt: Int) {
  there = transfer(bo, 1, receipt, 2, "525")
  expect fields_of(there, ["kind", "job_id", "refers_to"]) == "transfer 1 {receipt}"
  expect tax_by_period() == ["200.00", "-62.50", "0.00"]

  moved = there.int_at("to_receipt_id")
  back = transfer(bo, 2, moved, 1, "120", "2026-07-10")
  expect tax_by_period() == ["200.00", "-62.50", "14.29"]
  for job in [1, 2] {
    expect Set.of(entries_of(job, ["first_receipt_id", "payment_id"])).keys() == ["{receipt} null"]
  }

  expect conflict_of(void(bo, receipt)) == "in_use"
  expect refused_by(void(bo, there.int_at("id"))) == "in_use 2"
  expect conflict_of(void(bo, moved)) == "is_part"
  expect void(admin(), back.int_at("id")).status() == 403
  for id in [back.int_at("id"), there.int_at("id")] {
    expect fields_of(void(bo, id), ["kind", "refers_to"]) == "void {id}"
    expect conflict_of(void(bo, id)) == "voided"
  }

  expect tax_by_period() == ["200.00", "0.00", "0.00"] and balance_of(2, ["received"]) == "0.00"
}

test "a transfer moves tax from its own date, at the other job's rates, until it's voided" {
  with_server(() => {
    (bo, _) = open_customers()
    expect_money_to_move_and_come_back(bo, pay_in_march(bo))
  })
}

test "held money that's moved to a later job corrects nothing, and leads back to its payment" {
  with_server(() => {
    (bo, cy) = open_customers()
    first = pay_dues(bo, "2550").int_at("receipts.1.id")
    _ = close(cy, 1)
    job = add_job()
    _ = invoice(job, [("500", "20")], date: "2026-07-01")
    moving = transfer(bo, 1, first, job, "300", "2026-07-10")
    expect tax_by_period() == ["250.00", "0.00", "50.00"] and has_no_correction()
    expect totals_of(ann) == "2550.00 300.00 0.00"
    expect money_of(ann) == ["payment 1 2026-03-05 2550.00"]

    origin = ["first_receipt_id", "payment_id"]
    moved = cy.get("/documents/{moving.int_at("to_receipt_id")}")
    expect fields_of(moved, ["date", "refers_to"]) == "2026-07-10 {moving.int_at("id")}"
    expect fields_of(moved, origin) == "{first} 1" and entries_of(job, origin) == ["{first} 1"]
    expect columns(cy.get("/jobs/{job}"), origin, "receipts") == ["{first} 1"]
    expect parts_of(cy.get("/payments/1")) == ["2 1050.00", "1 1500.00"]

    // The check bounces.
    expect refused_by(void_payment(bo, 1)) == "in_use 1"
    _ = void(bo, moving.int_at("id"))
    _ = void_payment(bo, 1)
    expect tax_by_period() == ["250.00", "-250.00", "0.00"]
  })
}

test "a transfer is refused as a refund is, or by the other job, and then stores nothing" {
  with_server(() => {
    (bo, _) = open_customers()
    (receipt, unquoted) = (pay_in_march(bo), add_job())
    expect refused_by(transfer(bo, 1, receipt, 2, "1200.01")) == "too_much 1"
    expect refused_by(transfer(bo, 1, receipt, 2, "1", "2026-03-04")) == "before_receipt 1"
    expect refused_by(transfer(bo, 2, receipt, 1, "1")) == "no_receipt 2"
    expect refused_by(transfer(bo, 1, receipt, 3, "1")) == "other_customer 3"
    expect refused_by(transfer(bo, 1, receipt, unquoted, "1")) == "nothing_to_pay 4"
    expect transfer(bo, 1, receipt, 1, "1").status() == 400
    expect transfer(bo, 1, receipt, 2, "1", "2027-03-03").text_at("field") == "date"
    expect transfer(bo, 99, receipt, 2, "1").status() == 404
    expect transfer(admin(), 1, receipt, 2, "1").status() == 403
    expect count_documents(1) == 2 and tax_by_period() == ["200.00", "0.00", "0.00"]

    moving = transfer(bo, 1, receipt, 2, "525")
    expect conflict_of(refund(bo, 1, receipt, "675.01")) == "too_much"
    expect refund(bo, 2, moving.int_at("to_receipt_id"), "525").status() == 201
    expect refused_by(void(bo, moving.int_at("id"))) == "in_use 2"
  })
}

test "a transfer isn't voided if its money would come back to a job with nothing to pay" {
  with_server(() => {
    (bo, _) = open_customers()
    id = transfer(bo, 1, pay_in_march(bo), 2, "1200").int_at("id")
    expect void(admin(), 1).status() == 201
    expect refused_by(void(bo, id)) == "nothing_to_pay 1"
    expect balance_of(2, ["received"]) == "1200.00"
  })
}

test "a transfer's day counts toward its job's size, and its receipt toward the other's" {
  with_server(() => {
    (bo, full, other) = (add_person("bo", "bookkeeper"), add_job(), add_job())
    for job in [full, other] { _ = invoice(job, many_lines(100)) }
    receipts = List.filled_by(40, _ => receive(bo, full, "30", "2026-12-31").int_at("id"))
    moves = List.filled_by(25, at => {
      transfer(bo, full, receipts[0], other, "1", "2027-01-{(at + 1).zero_pad(2)}")
    })

    expect moves[23].status() == 201 and refused_by(moves[24]) == "job_full {full}"
    expect refused_by(transfer(bo, other, receipt_on(other), full, "1", "2027-02-01"))
      == "job_full {full}"
    expect refused_by(pay(bo, "2", [(other, "1"), (full, "1")])) == "job_full {full}"
  })
}

// These are of nothing, so that job 1's entries stay as they are.
const old_refunds: Sql = """
  insert into document (job_id, kind, date, amount, note, refers_to, entered_by)
  select 1, 'refund', '2026-03-05', 0, '', 4, 1 from generate_series(1, 299)
  """

test "a job's transfers count among its 300 refunds" {
  with_old_books(:before_effective_days, [old_invoice, old_customers, old_refunds], () => {
    bo = add_person("bo", "bookkeeper")
    expect transfer(bo, 1, 4, 2, "1").status() == 201
    expect refused_by(transfer(bo, 1, 4, 2, "1")) == "job_full 1"
    expect conflict_of(refund(bo, 1, 4, "1")) == "job_full"
  })
}

// ## Correcting a job

test "a correction doesn't bring an old job's entries into line" {
  with_old_books(:before_effective_days, [old_invoice, old_refund], () => {
    before = record_of(1)
    expect move_to(1, "Bob").status() == 200 and record_of(1) == before
  })
}

// ## Names that look the same

const old_names: Sql = """
  insert into job (customer, title)
  values (' ', 'Roof'), ('Jose' || chr(769), 'Door'), ('Jos' || chr(233), 'Shed'), ('Bo ', 'Hall')
  """

test "a stored name that isn't trimmed or composed still means its customer, if it's given exactly" {
  with_old_books(:before_effective_days, [old_names], () => {
    for (id, name) in [(1, " "), (2, "Jose\u{301}"), (3, "Jos\u{e9}"), (4, "Bo ")] {
      for reply in [post_job(name), move_to(1, name)] {
        expect fields_of(reply, ["customer_id", "customer"]) == "{id} {name}"
      }
    }

    expect post_job("  ").status() == 400 and post_job("Jose\u{301} ").int_at("customer_id") == 3
    expect fields_of(post_job(" Bo"), ["customer_id", "customer"]) == "5 Bo"
    expect correct(4, `{"title":"Porch"}`).text_at("customer") == "Bo "
  })
}

// ## Books from before credits, names and tokens were checked

// That build also took a credit before its invoice, and let any owner give out a token. Job 1's
// invoice is paid by document 2, and document 3 is its mistyped credit. A second owner gave out the
// bookkeeper's token.
const old_slips: Sql = """
  insert into period (starts_on, ends_on) values (null, '2026-03-31');
  insert into account (name, role, token_hash)
  values ('Dee', 'owner', sha256('dee')), ('Bo', 'bookkeeper', sha256('from dee'));
  insert into customer (name) values ('Ann'), ('Ann ');
  insert into job (customer_id, customer, title, status, received, held)
  values (1, 'Ann', 'Kitchen', 'paid', 120, 120), (2, 'Ann ', 'Roof', 'new', 0, 0);
  insert into document (job_id, kind, date, amount, note, entered_by)
  values (1, 'invoice', '2026-03-01', 120, '', 1), (1, 'receipt', '2026-03-01', 120, '', 3);
  insert into line (document_id, description, rate, net, tax) values (1, 'Work', 20, 100, 20);
  with added as (insert into entry (job_id, receipt_id, line_id, cause_id, booked_on, gross, tax)
    values (1, 2, 1, 2, '2026-03-01', 120, 20))
  update job set total = 120, tax = 20, paid = 120, tax_collected = 20, held = 0 where id = 1;
  insert into document (job_id, kind, date, amount, note, refers_to, entered_by)
  values (1, 'credit', '2025-07-01', 120, '', 1, 1);
  insert into line (document_id, description, rate, net, tax, credits_line_id)
  values (3, 'Work', 20, 100, 20, 1);
  with added as (insert into entry (job_id, receipt_id, line_id, cause_id, booked_on, gross, tax)
    values (1, 2, 1, 3, '2026-03-01', -120, -20))
  update job set total = 0, tax = 0, paid = 0, tax_collected = 0, held = 120 where id = 1
  """

test "a stored early credit, spaced name and token all still count, until they're put right" {
  with_old_books(:before_names_were_trimmed, [old_slips], () => {
    expect customers_due() == ["Ann 0.00", "Ann  0.00"] and first_quarters_tax() == "0.00"
    expect receive(with_token("bo", "from dee"), 1, "1", "2026-03-02").status() == 201
    expect first_quarters_tax() == "0.00"

    expect post_job("Ann ").int_at("customer_id") == 2
    for job in [2, 3] { expect move_to(job, "Ann").status() == 200 }
    expect customers_due() == ["Ann 0.00"]
    expect void(admin(), 3).status() == 201 and first_quarters_tax() == "20.00"
  })
}

// ## Long histories, against the model

data Unpaid is Json { due: Money, written_off: Money }
data UnpaidItems is Json { items: List<Unpaid> }

// Returns the cents that all jobs show as due, and as due or written off.
fn cents_unpaid() -> (Int, Int) {
  jobs = get<UnpaidItems>("/jobs").items
  (jobs.sum(job => job.due.units), jobs.sum(job => job.due.units + job.written_off.units))
}

// The job is left new or quoted, or is invoiced with none, some or all of that written off.
fn History.leave_unpaid(edit self, at: Int) {
  if @rng.below(4) == 0 {
    if @rng.below(4) > 0 { _ = @try_pricing(at, :quote) }
    _ = @try_deposit(at)
    return
  }

  _ = @try_pricing(at, :invoice)
  if @rng.below(3) == 0 { _ = @try_receipt(at, @any_cents()) }
  due = max(@books.jobs[at].due(), 1)
  _ = match @rng.below(4) {
    0 => none
    1 => @try_write_off(at, 1 + @rng.below(due))
    else => @try_write_off(at, due)
  }
}

test "every cent of a payment without parts pays something, while anything is due or written off" {
  set_time_limit(5m)
  seed = each(0..30)
  with_server(() => {
    var history = History(List.filled_by(5, _ => model.Job { id: add_job() }), seed)
    history.add_period(today + 1 - first_day)
    for at in 0..5 { history.leave_unpaid(at) }
    for _ in 0..4 {
      (due, unpaid) = cents_unpaid()
      near = [history.rng.below(unpaid + 1), due, unpaid][history.rng.below(3)]
      cents = max(near + history.rng.below(3) - 1, 1)
      _ = history.try_payment(0, cents, has_parts: false)

      // This needs no model.
      expect cents_unpaid() == (max(due - cents, 0), max(unpaid - cents, 0))
    }

    expect_reports_as_modeled(history.books)
  })
}

// ## Races and failures

test "a payment without parts pays an invoice that's being written off, whichever comes first" {
  with_server(() => {
    (bo, _) = open_books(quarters_of_2026)
    add_written_off_job("48")
    add_billed_job("50", "0")
    replies = simulate(only: [], () => tasks.map_index(2, i => {
      if i == 0 { pay_dues(bo, "170") } else { write_off(1, "72") }
    }))

    expect parts_of(replies[0]) == ["1 120.00", "2 50.00"] and first_quarters_tax() == "20.00"
  })
}

test "transfers and payments in opposite directions take turns, and none is worked out twice" {
  with_server(() => {
    (bo, _) = open_customers()
    _ = pay(bo, "600", [(1, "300"), (2, "300")])
    statuses = simulate(only: [], () => tasks.map_index(4, i => match i {
      0 => transfer(bo, 1, 4, 2, "100").status()
      1 => transfer(bo, 2, 5, 1, "40").status()
      2 => pay(bo, "3", [(1, "1"), (2, "2")]).status()
      else => pay(bo, "30", [(2, "10"), (1, "20")]).status()
    }))

    expect statuses == [201, 201, 201, 201]
    expect balance_of(1, ["received"]) == "261.00" and balance_of(2, ["received"]) == "372.00"
    expect receive(bo, 3, "1").int_at("id") == 14  // No id was used up by a deadlock.
  })
}

test "a payment that bounces while its money is being moved leaves none of it behind" {
  with_server(() => {
    (bo, _) = open_customers()
    _ = pay(bo, "600", [(1, "600")])
    replies = simulate(only: [], () => tasks.map_index(2, i => {
      if i == 0 { void_payment(bo, 1) } else { transfer(bo, 1, 4, 2, "210") }
    }))

    if replies[0].status() == 201 {
      expect refused_by(replies[1]) == "no_receipt 1"
      expect tax_by_period() == ["0.00", "0.00", "0.00"]
    } else {
      expect refused_by(replies[0]) == "in_use 1"
      expect tax_by_period() == ["100.00", "-25.00", "0.00"]
    }
  })
}

type Sharing = payment | payment_void | transfer | transfer_void

// Documents 4 and 5 are payment 1's receipts. Transfer 7 has moved 210.00 of receipt 6 to job 2.
fn share_some_money(bo: TestClient) {
  _ = pay(bo, "165", [(1, "60"), (2, "105")])
  _ = receive(bo, 1, "600", "2026-03-05")
  _ = transfer(bo, 1, 6, 2, "210", "2026-03-06")
  expect tax_by_period() == ["90.00", "0.00", "0.00"]
}

fn Sharing.send(self, bo: TestClient) -> Reply {
  match self {
    :payment => pay_dues(bo, "855")
    :payment_void => void_payment(bo, 1)
    :transfer => transfer(bo, 1, 6, 2, "42", "2026-03-07")
    :transfer_void => void(bo, 7)
  }
}

// What it adds to the tax, on both jobs together, and what that then comes to.
table tax_after(sharing: Sharing) -> (Str, Str) {
  :payment       => ("55.00", "145.00")
  :payment_void  => ("-15.00", "75.00")
  :transfer      => ("-5.00", "85.00")
  :transfer_void => ("25.00", "115.00")
}

test "a change to two jobs that races a close is all in that report, or all in the next" {
  set_time_limit(5m)
  sharing = each(Sharing.all)
  with_server(() => {
    (bo, cy) = open_customers()
    share_some_money(bo)
    replies = simulate(only: [], () => tasks.map_index(2, i => {
      if i == 0 { sharing.send(bo) } else { close(cy, 1) }
    }))

    (added, total) = tax_after(sharing)
    expect replies[0].status() == 201 and cy.get("/periods/1").body == replies[1].body
    expect tax_by_period().join(" ")
      == if replies[1].json_at("tax") == "90.00" {
        "90.00 {added} 0.00"
      } else {
        "{total} 0.00 0.00"
      }
  })
}

test "whatever fails, a change to two jobs is on both or neither, and is made once under its key" {
  set_time_limit(10m)
  sharing = each(Sharing.all)
  with_server(() => {
    (bo, _) = open_customers()
    share_some_money(bo)
    keyed = bo.with_header("idempotency-key", "k")
    _ = simulate(() => sharing.send(keyed))
    tax = first_quarters_tax()
    expect tax == "90.00" or tax == tax_after(sharing).1

    expect sharing.send(keyed).status() == 201
    expect first_quarters_tax() == tax_after(sharing).1
    expect count_documents(1) == 5 and count_documents(2) == 4
  })
}

// ## What the database refuses, whoever asks

// Returns why the database refuses to commit the statements, which names the rule that they break.
fn refusal_of_all(statements: [sql.Statement]) -> Text {
  with db.Pool = db.new_pool(), db.Db = test_db.of_scene() {
    db.transaction(tx => for each in statements { tx.execute(each) }) catch e {
      return "{e.detail()}"
    }
  }

  ""
}

fn refusal_of(statement: sql.Statement) -> Text { refusal_of_all([statement]) }

fn is_refused(statement: sql.Statement) -> Bool { not refusal_of(statement).is_empty() }

// Several rules overlap, so each is named, or the loss of one wouldn't be noticed.
test "the database keeps the record, and a closed period, as they are" {
  with_server(() => {
    ((bo, cy), job) = (open_books(months_of_2027), add_job())
    _ = invoice(job, [("100", "20"), ("0", "0")])
    _ = receive(bo, job, "120")
    _ = close(cy, 1)

    expect not is_refused("update job set title = 'Bathroom'")
    expect refusal_of("update document set amount = 1").contains("document_is_final")
    expect refusal_of("update line set rate = 5").contains("line_is_final")
    expect refusal_of("delete from line where id = 2").contains("line_is_kept")
    expect refusal_of("update entry set booked_on = '2027-02-01'").contains("entry_is_final")
    expect is_refused("delete from entry")
    expect refusal_of("update period set closed_at = null").contains("closed_period_is_final")
    expect refusal_of("delete from period").contains("closed_period_is_kept")
    expect refusal_of("update period set starts_on = '2027-01-31' where id = 2")
      .contains("period_daterange_excl")
    expect refusal_of("update job set tax = 21").contains("paid_in_full_is_taxed_in_full")
    expect refusal_of("update job set held = 1").contains("no_money_is_lost")
    expect refusal_of("update job set total = 121, tax = 19").contains("tax_comes_from_money")

    expect not is_refused(entry_of(2, 1, 2, "2027-02-01"))
    expect refusal_of("delete from entry where gross = 0").contains("entry_is_kept")
    expect is_refused(entry_of(2, 1, 2, "2027-01-31"))
    expect refusal_of(entry_of(2, 1, 2, "2027-02-01", tax: 1)).contains("entries_add_up")
    expect refusal_of_all([entry_of(2, 1, 2, "2027-02-01"), closing(2, by: 3)])
      .contains("entry_is_in_open_period")

    other = add_job()
    _ = quote(other, [("100", "20")])
    _ = ask_deposit(other, "1")
    expect refusal_of("delete from document where kind = 'deposit'").contains("document_is_kept")
    expect is_refused("truncate entry")
  })
}

fn entry_of(
  receipt: Int,
  line: Int,
  cause: Int,
  day: Str = "2027-01-15",
  deferred_to: Str? = none,
  tax: Int = 0,
) -> sql.Statement {
  """
    insert into entry (job_id, receipt_id, line_id, cause_id, deferred_to, booked_on, gross, tax)
    values (1, {receipt}, {line}, {cause}, {deferred_to}::text::date, {day}::text::date, 0, {tax})
    """
}

// The first job has documents 1 to 3, and lines 1 and 2. The second has the next ones.
fn add_two_jobs(bo: TestClient) {
  for job in [add_job(), add_job()] {
    line = invoice(job, [("100", "20")]).int_at("lines.0.id")
    _ = receive(bo, job, "60")
    _ = credit(job, [(line, "10")])
  }
}

test "the database only takes an entry of its own job's receipt, line and cause, on the right day" {
  with_server(() => {
    (bo, cy) = open_books(months_of_2027)
    add_two_jobs(bo)
    expect not is_refused(entry_of(receipt: 2, line: 1, cause: 3))

    for wrong in [
      entry_of(receipt: 1, line: 1, cause: 3),  // an invoice as the receipt
      entry_of(receipt: 5, line: 1, cause: 3),
      entry_of(receipt: 2, line: 2, cause: 3),  // a credit's line
      entry_of(receipt: 2, line: 3, cause: 3),
      entry_of(receipt: 2, line: 1, cause: 6),
      entry_of(receipt: 2, line: 1, cause: 2),  // a cause that isn't the latest document
      entry_of(receipt: 2, line: 1, cause: 3, day: "2027-01-14"),
      entry_of(receipt: 2, line: 1, cause: 3, day: "2027-02-01"),
    ] {
      expect refusal_of(wrong).contains("entries_are_traced")
    }

    _ = close(cy, 1)
    expect not is_refused(entry_of(receipt: 2, line: 1, cause: 3, day: "2027-02-01"))
    for day in ["2027-01-15", "2027-02-02", "2027-03-01"] {
      expect refusal_of(entry_of(receipt: 2, line: 1, cause: 3, day)).contains("entries_are_traced")
    }
  })
}

test "the database only takes an entry from its receipt's day, or a later refund's or credit's" {
  with_server(() => {
    (bo, cy) = open_books(months_of_2027)
    add_two_jobs(bo)
    _ = refund(bo, 2, 5, "1", "2027-02-21")
    _ = refund(bo, 1, 2, "1", "2027-01-20")
    later = receive(bo, 1, "1", "2027-02-22").int_at("id")
    for day in ["2027-01-20", "2027-02-20"] {
      expect not is_refused(entry_of(2, 1, later, day, deferred_to: day))
    }

    for wrong in [
      entry_of(2, 1, later, "2027-01-15", deferred_to: "2027-01-15"),  // That's stored as a null.
      entry_of(2, 1, later, "2027-01-15", deferred_to: "2027-02-20"),
      entry_of(2, 1, later, "2027-02-20"),
      entry_of(2, 1, later, "2027-02-21", deferred_to: "2027-02-21"),      // another job's refund
      entry_of(2, 1, later, "2027-02-22", deferred_to: "2027-02-22"),      // another receipt's day
      entry_of(later, 1, later, "2027-02-20", deferred_to: "2027-02-20"),  // before its receipt
    ] {
      expect refusal_of(wrong).contains("entries_are_traced")
    }

    _ = close(cy, 1)
    expect not is_refused(entry_of(2, 1, later, "2027-02-01", deferred_to: "2027-01-20"))
    expect refusal_of(entry_of(2, 1, later, "2027-02-01", deferred_to: "2027-02-20"))
      .contains("entries_are_traced")
  })
}

test "the database keeps periods without a gap, and closes them in order" {
  with_server(() => {
    _ = open_books(months_of_2027)
    leaving_a_gap: List<sql.Statement> = [
      "insert into period (starts_on, ends_on) values ('2027-04-02', '2027-04-30')",
      "update period set starts_on = '2027-01-01' where id = 1",
      "update period set ends_on = '2027-02-27' where id = 2",
      "delete from period where id = 1",
      "delete from period where id = 2",
    ]

    for statement in leaving_a_gap { expect refusal_of(statement).contains("periods_have_no_gap") }
    expect not is_refused(
      "insert into period (starts_on, ends_on) values ('2027-04-01', '2027-04-30')"
    )

    expect refusal_of(closing(2, by: 3)).contains("periods_close_in_order")
    expect not is_refused(closing(1, by: 3)) and not is_refused(closing(2, by: 3))
  })
}

fn closing(period: Int, by: Int) -> sql.Statement {
  "update period set closed_at = now(), closed_by = {by} where id = {period}"
}

fn paying(id: Int, amount: Int) -> sql.Statement {
  """
    insert into payment (id, customer_id, date, amount, note, entered_by)
    values ({id}, {ann}, '2026-03-05', {amount}, '', 1)
    """
}

fn document_of(
  kind: Str,
  job: Int,
  amount: Int,
  refers_to: Int? = none,
  origin: Int? = none,
  payment: Int? = none,
  day: Str = "2026-03-05",
  id: Int? = none,
) -> sql.Statement {
  """
    insert into document (id, job_id, kind, date, amount, note, refers_to, origin_id, payment_id, entered_by)
    values (coalesce({id}, nextval('document_id_seq')), {job}, {kind}, {day}::text::date, {amount}, '',
      {refers_to}, {origin}, {payment}, 1)
    """
}

fn is_not_whole(statements: [sql.Statement]) -> Bool {
  refusal_of_all(statements).contains("shared_money_is_whole")
}

test "the database only takes a payment, or its void, as a whole" {
  with_server(() => {
    _ = open_customers()
    (payment, first) = (paying(1, 30), document_of("receipt", 1, 10, payment: 1, id: 101))
    expect is_not_whole([payment])
    for second in [
      document_of("receipt", 2, 19, payment: 1),
      document_of("receipt", 3, 20, payment: 1),
      document_of("receipt", 2, 20, payment: 1, day: "2026-03-06"),
      document_of("receipt", 2, 20, origin: 101, payment: 1),
    ] {
      expect is_not_whole([payment, first, second])
    }

    expect refusal_of_all([payment, first, document_of("receipt", 2, 20, payment: 1, id: 102)])
      == ""
    expect refusal_of("update payment set amount = 1").contains("payment_is_final")
    expect is_refused("delete from payment")
    expect refusal_of("update job set customer_id = {bob}").contains("job_has_its_customers_name")

    voids = [document_of("void", 1, 10, 101), document_of("void", 2, 20, 102)]
    expect is_not_whole(voids[..1]) and refusal_of_all(voids) == ""
  })
}

test "the database only takes a transfer, or its void, as a whole" {
  with_server(() => {
    (bo, _) = open_customers()
    receipt = pay_in_march(bo)
    _ = pay(bo, "1", [(2, "1")])
    moving = document_of("transfer", 1, 10, receipt, id: 101)
    expect is_not_whole([moving])
      and is_not_whole([document_of("receipt", 2, 10, receipt, receipt)])
    for made in [
      document_of("receipt", 2, 11, 101, receipt),
      document_of("receipt", 1, 10, 101, receipt),
      document_of("receipt", 3, 10, 101, receipt),
      document_of("receipt", 2, 10, 101),
      document_of("receipt", 2, 10, 101, receipt, payment: 1),
      document_of("receipt", 2, 10, 101, receipt, day: "2026-03-06"),
    ] {
      expect is_not_whole([moving, made])
    }

    expect refusal_of_all([moving, document_of("receipt", 2, 10, 101, receipt, id: 102)]) == ""
    expect refusal_of(document_of("receipt", 2, 10, 101, receipt))
      .contains("transfer_received_once")

    voids = [document_of("void", 1, 10, 101), document_of("void", 2, 10, 102)]
    bounce = document_of("void", 1, 1200, receipt)
    expect is_not_whole(voids[..1]) and is_not_whole(voids[1..]) and is_not_whole([bounce])
    expect refusal_of_all(voids) == "" and not is_refused(bounce)
  })
}

fn giving_to_bob(job: Int) -> sql.Statement {
  "update job set customer_id = {bob}, customer = 'Bob' where id = {job}"
}

test "the database keeps a job with its customer while a payment or a transfer stands on it" {
  with_server(() => {
    (bo, _) = open_customers()
    moving = transfer(bo, 1, pay_in_march(bo), 2, "525").int_at("id")
    _ = invoice(add_job(), [("10", "0")])
    _ = pay(bo, "10", [(4, "10")])
    for job in [1, 2, 4] {
      expect refusal_of(giving_to_bob(job)).contains("shared_money_stays")
    }

    _ = void(bo, moving)
    _ = void_payment(bo, 1)
    for job in [1, 2, 4] { expect not is_refused(giving_to_bob(job)) }
  })
}
