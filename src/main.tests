// These tests run the real server beside an empty database, on a simulated network and clock.
import sql
import tasks
import server/scenarios { Reply, TestClient }
import ./tests/support/calls {
  add_job, add_person, admin, ann, bob, close, correct, credit, invoice, move_to, pay, pay_dues,
  post_job, quote, receive, refund, transfer, void, void_payment, with_token, write_off,
}
import ./tests/support/reads {
  balance_of, columns, conflict_of, count_documents, customers_due, entries_of, fields_of,
  first_quarters_tax, has_no_correction, money_of, parts_of, receipt_on, record_of, refused_by,
  tax_by_period, totals_of,
}
import ./tests/support/setups { open_customers, pay_in_march }

with main

// ## Quotes and invoices

test "a bad price, rate, date or job is refused" {
  with_server(() => {
    job = add_job()
    for line in [("-1", "0"), ("1.001", "0"), ("10000000000", "0"), ("1", "-1"), ("1", "100.01")] {
      expect quote(job, [line]).status() == 400
    }

    for date in ["2027-03-03", "2027-02-30", "0000-01-01"] {
      expect quote(job, [("1", "0")], date).status() == 400
    }

    expect quote(job, []).status() == 400
    expect quote(job, [("1", "0")], "2027-03-02").status() == 201
    expect quote(job + 1, [("1", "0")]).status() == 404
    expect admin().get("/jobs/{job + 1}/documents").status() == 404
  })
}

// ## The limit on a job's size

// All but one are free, so that they add no entries.
fn many_lines(count: Int) -> List<(Str, Str)> {
  List.filled_by(count, at => if at == 0 { ("1000", "20") } else { ("0", "0") })
}

// Records 40 receipts, and refunds some of the first on each of 24 days.
fn fill_job(bo: TestClient, job: Int) -> List<Int> {
  receipts = List.filled_by(40, _ => receive(bo, job, "30", "2026-12-31").int_at("id"))
  for day in 1..=24 {
    expect refund(bo, job, receipts[0], "1", "2027-01-{day.zero_pad(2)}").status() == 201
  }

  receipts
}

test "a job's size counts its lines, its receipts and its days with a refund or a credit" {
  with_server(() => {
    (bo, job) = (add_person("bo", "bookkeeper"), add_job())
    _ = invoice(job, many_lines(100))
    receipts = fill_job(bo, job)
    before = admin().get("/jobs/{job}").body
    expect conflict_of(receive(bo, job, "1")) == "job_full"
    expect conflict_of(refund(bo, job, receipts[0], "1", "2027-01-25")) == "job_full"
    expect conflict_of(credit(job, [(1, "1")], "2027-01-25")) == "job_full"
    expect admin().get("/jobs/{job}").body == before

    expect credit(job, [(1, "1")], "2027-01-24").status() == 201
    expect void(bo, receipts[1]).status() == 201 and receive(bo, job, "1").status() == 201
  })
}

test "a job's size allows for a longer quote that a void could bring back" {
  with_server(() => {
    (bo, job) = (add_person("bo", "bookkeeper"), add_job())
    quoted = quote(job, many_lines(100)).int_at("id")
    line = invoice(job, many_lines(1)).int_at("lines.0.id")
    receipts = fill_job(bo, job)
    expect credit(job, [(line, "1")], "2027-01-25").status() == 201
    expect conflict_of(refund(bo, job, receipts[0], "1", "2027-01-25")) == "job_full"

    _ = void(admin(), quoted)
    expect refund(bo, job, receipts[0], "1", "2027-01-25").status() == 201
  })
}

// ## Mistyped years

test "a document of any kind that's dated before 2000 is refused, and isn't stored" {
  with_server(() => {
    (bo, job) = (add_person("bo", "bookkeeper"), add_job())
    _ = invoice(job, [("100", "20")])
    expect receive(bo, job, "60", "2000-01-01").status() == 201

    // The date is refused first, even if the job would refuse the document too.
    lines = `"lines":[{"description":"Work","net":1,"rate":0}]`
    for (by, route, rest) in [
      (admin(), "quotes", lines),
      (admin(), "deposits", `"amount":1`),
      (admin(), "invoices", lines),
      (admin(), "credits", `"lines":[{"line_id":1,"net":1}]`),
      (admin(), "write-offs", `"amount":1`),
      (copy bo, "receipts", `"amount":1`),
      (copy bo, "refunds", `"receipt_id":2,"amount":1`),
    ] {
      for date in ["0026-08-05", "1999-12-31"] {
        reply = by.post("/jobs/{job}/{route}", "\{\"date\":\"{date}\",{rest}}")
        expect reply.status() == 400 and reply.text_at("field") == "date"
      }
    }

    expect admin().get("/jobs/{job}/documents").int_at("items.size") == 2
  })
}

// ## Books from before entries had an effective day

// The quarters of 2026 have the ids 1 to 4. Job 1 has an invoice of 1,000.00 at 20%.
const old_invoice: Sql = """
  insert into period (starts_on, ends_on) values (null, '2026-03-31'), ('2026-04-01', '2026-06-30'),
    ('2026-07-01', '2026-09-30'), ('2026-10-01', '2026-12-31');
  insert into job (customer, title, status, total, tax, due)
  values ('Ann', 'Kitchen', 'invoiced', 1200, 200, 1200);
  insert into document (job_id, kind, date, amount, note, entered_by)
  values (1, 'invoice', '2026-03-01', 1200, '', 1);
  insert into line (document_id, description, rate, net, tax) values (1, 'Work', 20, 1000, 200)
  """

const old_mistyped_receipt: Sql = """
  insert into document (job_id, kind, date, amount, note, entered_by)
  values (1, 'receipt', '0026-08-05', 600, '', 1);
  update period set closed_at = now(), closed_by = 1 where id = 1;
  with added as (insert into entry (job_id, receipt_id, line_id, cause_id, booked_on, gross, tax)
    values (1, 2, 1, 2, '2026-04-01', 600, 100))
  update job set received = 600, paid = 600, tax_collected = 100, due = 600
  """

test "a stored receipt with a mistyped year still counts from its date, and can be voided" {
  with_old_books(:before_effective_days, [old_invoice, old_mistyped_receipt], () => {
    bo = add_person("bo", "bookkeeper")
    expect admin().get("/periods/2").json_at("corrected_tax") == "100.00"
    _ = receive(bo, 1, "1200", "2026-07-10")
    expect tax_by_period() == ["0.00", "100.00", "100.00"]

    expect void(bo, 2).status() == 201
    expect entries_of(1, ["effective_on", "corrects_period_id", "tax"]) == [
      "0026-08-05 1 100.00",
      "2026-07-10 null 100.00",
      "0026-08-05 1 -100.00",
      "2026-07-10 null 100.00",
    ]
  })
}

const old_refund: Sql = """
  insert into document (job_id, kind, date, amount, note, entered_by)
  values (1, 'receipt', '2026-03-05', 1200, '', 1);
  with added as (insert into entry (job_id, receipt_id, line_id, cause_id, booked_on, gross, tax)
    values (1, 2, 1, 2, '2026-03-05', 1200, 200))
  update job set status = 'paid', received = 1200, paid = 1200, tax_collected = 200, due = 0;
  insert into document (job_id, kind, date, amount, note, refers_to, entered_by)
  values (1, 'refund', '2026-04-10', 600, '', 2, 1);
  with added as (insert into entry (job_id, receipt_id, line_id, cause_id, booked_on, gross, tax)
    values (1, 2, 1, 3, '2026-03-05', -600, -100))
  update job set status = 'invoiced', received = 600, paid = 600, tax_collected = 100, due = 600
  """

test "a stored refund stays on its receipt's day until the job's next document" {
  with_old_books(:before_effective_days, [old_invoice, old_refund], () => {
    expect tax_by_period() == ["100.00", "0.00", "0.00"]
    expect entries_of(1, ["effective_on"]) == ["2026-03-05", "2026-03-05"]
    _ = receive(add_person("bo", "bookkeeper"), 1, "600", "2026-07-10")
    expect tax_by_period() == ["200.00", "-100.00", "100.00"]
  })
}

test "a write-off brings an old job into line too, and leaves its closed period as it was" {
  with_old_books(:before_effective_days, [old_invoice, old_refund], () => {
    closed = close(add_person("cy", "accountant"), 1).body
    for _ in 0..2 { expect write_off(1, "1").status() == 201 }
    expect admin().get("/periods/1").body == closed
    expect entries_of(1, ["cause_id", "effective_on", "booked_on", "tax"])[2..]
      == ["4 2026-03-05 2026-04-01 100.00", "4 2026-04-10 2026-04-10 -100.00"]
  })
}

// Documents 2 to 41 are receipts, and 42 to 81 refund them. Their entries would cancel out.
const old_large_job: Sql = """
  insert into line (document_id, description, rate, net, tax)
  select 1, 'Free', 0, 0, 0 from generate_series(2, 100);
  insert into document (job_id, kind, date, amount, note, entered_by)
  select 1, 'receipt', '2026-03-05', 30, '', 1 from generate_series(2, 41);
  insert into document (job_id, kind, date, amount, note, refers_to, entered_by)
  select 1, 'refund', date '2026-04-01' + id, 30, '', id, 1 from generate_series(2, 41) id
  """

test "a stored job that's over the limit on size takes a void, which brings it into line" {
  with_old_books(:before_effective_days, [old_invoice, old_large_job], () => {
    bo = add_person("bo", "bookkeeper")
    expect conflict_of(receive(bo, 1, "1")) == "job_full"
    expect void(bo, 42).status() == 201
    expect tax_by_period() == ["200.00", "-195.00", "0.00"]
  })
}

// ## Customers

// With `old_invoice`, these are the jobs of `open_customers`, and a fourth for "ann". Job 1 has
// been paid by document 4.
const old_customers: Sql = """
  insert into job (customer, title, status, total, tax, due)
  values ('Ann', 'Roof', 'invoiced', 1050, 50, 1050), ('Bob', 'Door', 'invoiced', 120, 20, 120),
    ('ann', 'Shed', 'new', 0, 0, 0);
  insert into document (job_id, kind, date, amount, note, entered_by)
  values (2, 'invoice', '2026-02-01', 1050, '', 1), (3, 'invoice', '2026-01-01', 120, '', 1),
    (1, 'receipt', '2026-03-05', 1200, '', 1);
  insert into line (document_id, description, rate, net, tax)
  values (2, 'Work', 5, 1000, 50), (3, 'Work', 20, 100, 20);
  with added as (insert into entry (job_id, receipt_id, line_id, cause_id, booked_on, gross, tax)
    values (1, 4, 1, 4, '2026-03-05', 1200, 200))
  update job set status = 'paid', received = 1200, paid = 1200, tax_collected = 200, due = 0
  where id = 1
  """

test "books from before there were customers open with them, and with the same amounts" {
  with_old_books(:before_customers, [old_invoice, old_customers], () => {
    expect columns(admin().get("/customers"), ["name", "received", "due"])
      == ["Ann 1200.00 1050.00", "Bob 0.00 120.00", "ann 0.00 0.00"]
    expect tax_by_period() == ["200.00", "0.00", "0.00"]
    expect balance_of(add_job("Bob"), ["customer_id"]) == "{bob}"
    expect admin().get("/documents/4").int_at("first_receipt_id") == 4
    expect money_of(ann) == ["receipt 4 2026-03-05 1200.00"]
    expect_money_to_move_and_come_back(add_person("bo", "bookkeeper"), 4)
  })
}

// ## Transfers

// `receipt` has paid job 1, on 5 March.
fn expect_money_to_move_and_come_back(bo: TestClient, receipt: Int) {
  there = transfer(bo, 1, receipt, 2, "525")
  expect fields_of(there, ["kind", "job_id", "refers_to"]) == "transfer 1 {receipt}"
  expect tax_by_period() == ["200.00", "-62.50", "0.00"]

  moved = there.int_at("to_receipt_id")
  back = transfer(bo, 2, moved, 1, "120", "2026-07-10")
  expect tax_by_period() == ["200.00", "-62.50", "14.29"]
  for job in [1, 2] {
    expect Set.of(entries_of(job, ["first_receipt_id", "payment_id"])).keys() == ["{receipt} null"]
  }

  expect conflict_of(void(bo, receipt)) == "in_use"
  expect refused_by(void(bo, there.int_at("id"))) == "in_use 2"
  expect conflict_of(void(bo, moved)) == "is_part"
  expect void(admin(), back.int_at("id")).status() == 403
  for id in [back.int_at("id"), there.int_at("id")] {
    expect fields_of(void(bo, id), ["kind", "refers_to"]) == "void {id}"
    expect conflict_of(void(bo, id)) == "voided"
  }

  expect tax_by_period() == ["200.00", "0.00", "0.00"] and balance_of(2, ["received"]) == "0.00"
}

test "a transfer moves tax from its own date, at the other job's rates, until it's voided" {
  with_server(() => {
    (bo, _) = open_customers()
    expect_money_to_move_and_come_back(bo, pay_in_march(bo))
  })
}

test "held money that's moved to a later job corrects nothing, and leads back to its payment" {
  with_server(() => {
    (bo, cy) = open_customers()
    first = pay_dues(bo, "2550").int_at("receipts.1.id")
    _ = close(cy, 1)
    job = add_job()
    _ = invoice(job, [("500", "20")], date: "2026-07-01")
    moving = transfer(bo, 1, first, job, "300", "2026-07-10")
    expect tax_by_period() == ["250.00", "0.00", "50.00"] and has_no_correction()
    expect totals_of(ann) == "2550.00 300.00 0.00"
    expect money_of(ann) == ["payment 1 2026-03-05 2550.00"]

    origin = ["first_receipt_id", "payment_id"]
    moved = cy.get("/documents/{moving.int_at("to_receipt_id")}")
    expect fields_of(moved, ["date", "refers_to"]) == "2026-07-10 {moving.int_at("id")}"
    expect fields_of(moved, origin) == "{first} 1" and entries_of(job, origin) == ["{first} 1"]
    expect columns(cy.get("/jobs/{job}"), origin, "receipts") == ["{first} 1"]
    expect parts_of(cy.get("/payments/1")) == ["2 1050.00", "1 1500.00"]

    // The check bounces.
    expect refused_by(void_payment(bo, 1)) == "in_use 1"
    _ = void(bo, moving.int_at("id"))
    _ = void_payment(bo, 1)
    expect tax_by_period() == ["250.00", "-250.00", "0.00"]
  })
}

test "a transfer is refused as a refund is, or by the other job, and then stores nothing" {
  with_server(() => {
    (bo, _) = open_customers()
    (receipt, unquoted) = (pay_in_march(bo), add_job())
    expect refused_by(transfer(bo, 1, receipt, 2, "1200.01")) == "too_much 1"
    expect refused_by(transfer(bo, 1, receipt, 2, "1", "2026-03-04")) == "before_receipt 1"
    expect refused_by(transfer(bo, 2, receipt, 1, "1")) == "no_receipt 2"
    expect refused_by(transfer(bo, 1, receipt, 3, "1")) == "other_customer 3"
    expect refused_by(transfer(bo, 1, receipt, unquoted, "1")) == "nothing_to_pay 4"
    expect transfer(bo, 1, receipt, 1, "1").status() == 400
    expect transfer(bo, 1, receipt, 2, "1", "2027-03-03").text_at("field") == "date"
    expect transfer(bo, 99, receipt, 2, "1").status() == 404
    expect transfer(admin(), 1, receipt, 2, "1").status() == 403
    expect count_documents(1) == 2 and tax_by_period() == ["200.00", "0.00", "0.00"]

    moving = transfer(bo, 1, receipt, 2, "525")
    expect conflict_of(refund(bo, 1, receipt, "675.01")) == "too_much"
    expect refund(bo, 2, moving.int_at("to_receipt_id"), "525").status() == 201
    expect refused_by(void(bo, moving.int_at("id"))) == "in_use 2"
  })
}

test "a transfer isn't voided if its money would come back to a job with nothing to pay" {
  with_server(() => {
    (bo, _) = open_customers()
    id = transfer(bo, 1, pay_in_march(bo), 2, "1200").int_at("id")
    expect void(admin(), 1).status() == 201
    expect refused_by(void(bo, id)) == "nothing_to_pay 1"
    expect balance_of(2, ["received"]) == "1200.00"
  })
}

test "a transfer's day counts toward its job's size, and its receipt toward the other's" {
  with_server(() => {
    (bo, full, other) = (add_person("bo", "bookkeeper"), add_job(), add_job())
    for job in [full, other] { _ = invoice(job, many_lines(100)) }
    receipts = List.filled_by(40, _ => receive(bo, full, "30", "2026-12-31").int_at("id"))
    moves = List.filled_by(25, at => {
      transfer(bo, full, receipts[0], other, "1", "2027-01-{(at + 1).zero_pad(2)}")
    })

    expect moves[23].status() == 201 and refused_by(moves[24]) == "job_full {full}"
    expect refused_by(transfer(bo, other, receipt_on(other), full, "1", "2027-02-01"))
      == "job_full {full}"
    expect refused_by(pay(bo, "2", [(other, "1"), (full, "1")])) == "job_full {full}"
  })
}

// These are of nothing, so that job 1's entries stay as they are.
const old_refunds: Sql = """
  insert into document (job_id, kind, date, amount, note, refers_to, entered_by)
  select 1, 'refund', '2026-03-05', 0, '', 4, 1 from generate_series(1, 299)
  """

test "a job's transfers count among its 300 refunds" {
  with_old_books(:before_effective_days, [old_invoice, old_customers, old_refunds], () => {
    bo = add_person("bo", "bookkeeper")
    expect transfer(bo, 1, 4, 2, "1").status() == 201
    expect refused_by(transfer(bo, 1, 4, 2, "1")) == "job_full 1"
    expect conflict_of(refund(bo, 1, 4, "1")) == "job_full"
  })
}

// ## Correcting a job

test "a correction doesn't bring an old job's entries into line" {
  with_old_books(:before_effective_days, [old_invoice, old_refund], () => {
    before = record_of(1)
    expect move_to(1, "Bob").status() == 200 and record_of(1) == before
  })
}

// ## Names that look the same

const old_names: Sql = """
  insert into job (customer, title)
  values (' ', 'Roof'), ('Jose' || chr(769), 'Door'), ('Jos' || chr(233), 'Shed'), ('Bo ', 'Hall')
  """

test "a stored name that isn't trimmed or composed still means its customer, if it's given exactly" {
  with_old_books(:before_effective_days, [old_names], () => {
    for (id, name) in [(1, " "), (2, "Jose\u{301}"), (3, "Jos\u{e9}"), (4, "Bo ")] {
      for reply in [post_job(name), move_to(1, name)] {
        expect fields_of(reply, ["customer_id", "customer"]) == "{id} {name}"
      }
    }

    expect post_job("  ").status() == 400 and post_job("Jose\u{301} ").int_at("customer_id") == 3
    expect fields_of(post_job(" Bo"), ["customer_id", "customer"]) == "5 Bo"
    expect correct(4, `{"title":"Porch"}`).text_at("customer") == "Bo "
  })
}

// ## Books from before credits, names and tokens were checked

// That build also took a credit before its invoice, and let any owner give out a token. Job 1's
// invoice is paid by document 2, and document 3 is its mistyped credit. A second owner gave out the
// bookkeeper's token.
const old_slips: Sql = """
  insert into period (starts_on, ends_on) values (null, '2026-03-31');
  insert into account (name, role, token_hash)
  values ('Dee', 'owner', sha256('dee')), ('Bo', 'bookkeeper', sha256('from dee'));
  insert into customer (name) values ('Ann'), ('Ann ');
  insert into job (customer_id, customer, title, status, received, held)
  values (1, 'Ann', 'Kitchen', 'paid', 120, 120), (2, 'Ann ', 'Roof', 'new', 0, 0);
  insert into document (job_id, kind, date, amount, note, entered_by)
  values (1, 'invoice', '2026-03-01', 120, '', 1), (1, 'receipt', '2026-03-01', 120, '', 3);
  insert into line (document_id, description, rate, net, tax) values (1, 'Work', 20, 100, 20);
  with added as (insert into entry (job_id, receipt_id, line_id, cause_id, booked_on, gross, tax)
    values (1, 2, 1, 2, '2026-03-01', 120, 20))
  update job set total = 120, tax = 20, paid = 120, tax_collected = 20, held = 0 where id = 1;
  insert into document (job_id, kind, date, amount, note, refers_to, entered_by)
  values (1, 'credit', '2025-07-01', 120, '', 1, 1);
  insert into line (document_id, description, rate, net, tax, credits_line_id)
  values (3, 'Work', 20, 100, 20, 1);
  with added as (insert into entry (job_id, receipt_id, line_id, cause_id, booked_on, gross, tax)
    values (1, 2, 1, 3, '2026-03-01', -120, -20))
  update job set total = 0, tax = 0, paid = 0, tax_collected = 0, held = 120 where id = 1
  """

test "a stored early credit, spaced name and token all still count, until they're put right" {
  with_old_books(:before_names_were_trimmed, [old_slips], () => {
    expect customers_due() == ["Ann 0.00", "Ann  0.00"] and first_quarters_tax() == "0.00"
    expect receive(with_token("bo", "from dee"), 1, "1", "2026-03-02").status() == 201
    expect first_quarters_tax() == "0.00"

    expect post_job("Ann ").int_at("customer_id") == 2
    for job in [2, 3] { expect move_to(job, "Ann").status() == 200 }
    expect customers_due() == ["Ann 0.00"]
    expect void(admin(), 3).status() == 201 and first_quarters_tax() == "20.00"
  })
}

// ## Races and failures

test "transfers and payments in opposite directions take turns, and none is worked out twice" {
  with_server(() => {
    (bo, _) = open_customers()
    _ = pay(bo, "600", [(1, "300"), (2, "300")])
    statuses = simulate(only: [], () => tasks.map_index(4, i => match i {
      0 => transfer(bo, 1, 4, 2, "100").status()
      1 => transfer(bo, 2, 5, 1, "40").status()
      2 => pay(bo, "3", [(1, "1"), (2, "2")]).status()
      else => pay(bo, "30", [(2, "10"), (1, "20")]).status()
    }))

    expect statuses == [201, 201, 201, 201]
    expect balance_of(1, ["received"]) == "261.00" and balance_of(2, ["received"]) == "372.00"
    expect receive(bo, 3, "1").int_at("id") == 14  // No id was used up by a deadlock.
  })
}

test "a payment that bounces while its money is being moved leaves none of it behind" {
  with_server(() => {
    (bo, _) = open_customers()
    _ = pay(bo, "600", [(1, "600")])
    replies = simulate(only: [], () => tasks.map_index(2, i => {
      if i == 0 { void_payment(bo, 1) } else { transfer(bo, 1, 4, 2, "210") }
    }))

    if replies[0].status() == 201 {
      expect refused_by(replies[1]) == "no_receipt 1"
      expect tax_by_period() == ["0.00", "0.00", "0.00"]
    } else {
      expect refused_by(replies[0]) == "in_use 1"
      expect tax_by_period() == ["100.00", "-25.00", "0.00"]
    }
  })
}

type Sharing = payment | payment_void | transfer | transfer_void

// Documents 4 and 5 are payment 1's receipts. Transfer 7 has moved 210.00 of receipt 6 to job 2.
fn share_some_money(bo: TestClient) {
  _ = pay(bo, "165", [(1, "60"), (2, "105")])
  _ = receive(bo, 1, "600", "2026-03-05")
  _ = transfer(bo, 1, 6, 2, "210", "2026-03-06")
  expect tax_by_period() == ["90.00", "0.00", "0.00"]
}

fn Sharing.send(self, bo: TestClient) -> Reply {
  match self {
    :payment => pay_dues(bo, "855")
    :payment_void => void_payment(bo, 1)
    :transfer => transfer(bo, 1, 6, 2, "42", "2026-03-07")
    :transfer_void => void(bo, 7)
  }
}

// What it adds to the tax, on both jobs together, and what that then comes to.
table tax_after(sharing: Sharing) -> (Str, Str) {
  :payment       => ("55.00", "145.00")
  :payment_void  => ("-15.00", "75.00")
  :transfer      => ("-5.00", "85.00")
  :transfer_void => ("25.00", "115.00")
}

test "a change to two jobs that races a close is all in that report, or all in the next" {
  set_time_limit(5m)
  sharing = each(Sharing.all)
  with_server(() => {
    (bo, cy) = open_customers()
    share_some_money(bo)
    replies = simulate(only: [], () => tasks.map_index(2, i => {
      if i == 0 { sharing.send(bo) } else { close(cy, 1) }
    }))

    (added, total) = tax_after(sharing)
    expect replies[0].status() == 201 and cy.get("/periods/1").body == replies[1].body
    expect tax_by_period().join(" ")
      == if replies[1].json_at("tax") == "90.00" {
        "90.00 {added} 0.00"
      } else {
        "{total} 0.00 0.00"
      }
  })
}

test "whatever fails, a change to two jobs is on both or neither, and is made once under its key" {
  set_time_limit(10m)
  sharing = each(Sharing.all)
  with_server(() => {
    (bo, _) = open_customers()
    share_some_money(bo)
    keyed = bo.with_header("idempotency-key", "k")
    _ = simulate(() => sharing.send(keyed))
    tax = first_quarters_tax()
    expect tax == "90.00" or tax == tax_after(sharing).1

    expect sharing.send(keyed).status() == 201
    expect first_quarters_tax() == tax_after(sharing).1
    expect count_documents(1) == 5 and count_documents(2) == 4
  })
}
