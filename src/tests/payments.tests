// A customer's payments. The races and failures that they share with transfers are in
// transfers.tests.
import json { Json }
import tasks
import server/scenarios { anonymous }
import server/test_db
import ../main { with_server }
import ../model
import ../money { Money }
import ./support/calls {
  add_job, add_person, admin, ann, ask_deposit, bob, close, invoice, pay, pay_dues, quote, refund,
  void, void_payment, write_off,
}
import ./support/reads {
  balance_of, columns, conflict_of, count_documents, entries_of, fields_of, first_quarters_tax,
  money_of, parts_of, receipt_on, refused_by, tax_by_period, totals_of,
}
import ./support/setups { add_billed_job, open_books, open_customers, quarters_of_2026 }
import ./support/history { History, first_day, today }
import ./support/modeled { expect_reports_as_modeled, get }

with main

test "each part of a payment is a receipt on its job, with the payment's date and note" {
  with_server(() => {
    (bo, cy) = open_customers()
    paid = pay(bo, "1650", [(1, "1200"), (2, "450")])
    expect paid.status() == 201 and cy.get("/payments/1").body == paid.body
    expect fields_of(paid, [
      "id", "customer_id", "date", "amount", "note", "entered_by", "is_voided",
    ]) == "1 {ann} 2026-03-05 1650.00 Check 2 false"
    expect columns(paid, ["kind", "job_id", "date", "amount", "note", "payment_id"], "receipts")
      == ["receipt 1 2026-03-05 1200.00 Check 1", "receipt 2 2026-03-05 450.00 Check 1"]
    expect tax_by_period() == ["221.43", "0.00", "0.00"]
    expect cy.get("/payments/2").status() == 404 and anonymous().get("/payments/1").status() == 401
  })
}

test "a payment that's refused, by one of its jobs or as a whole, stores nothing" {
  with_server(() => {
    (bo, cy) = open_customers()
    unquoted = add_job()
    for reply in [
      pay(bo, "1650", [(1, "1200"), (2, "449.99")]),
      pay(bo, "1650", [(1, "1200"), (2, "450.01")]),
      pay(bo, "1650", [(1, "1200"), (1, "450")]),
      pay(bo, "1650", []),
      pay(bo, "51", List.filled_by(51, at => (at + 1, "1"[..]))),
    ] {
      expect reply.status() == 400 and reply.text_at("field") == "parts"
    }

    expect refused_by(pay(bo, "1650", [(1, "1200"), (3, "450")])) == "other_customer 3"
    expect refused_by(pay(bo, "1650", [(1, "1200"), (99, "450")])) == "other_customer 99"
    expect refused_by(pay(bo, "1650", [(1, "1200"), (unquoted, "450")])) == "nothing_to_pay 4"

    for date in ["1999-12-31", "2027-03-03"] {
      expect pay(bo, "1", [(1, "1")], date).text_at("field") == "date"
    }

    expect pay(bo, "1", [(1, "1"), (2, "0")]).status() == 400
    expect pay(bo, "1", [(1, "1")], customer: 3).status() == 404
    expect [admin(), cy].all(by => pay(by, "1", [(1, "1")]).status() == 403)
    expect count_documents(1) == 1 and entries_of(1, ["tax"]).is_empty()
    expect totals_of(ann) == "0.00 2250.00 0.00"
      and test_db.rows("select 1 from payment").is_empty()
  })
}

test "a payment is voided on all of its jobs or on none" {
  has_parts = each(false, true)
  with_server(() => {
    (bo, cy) = open_customers()
    _ = if has_parts { pay(bo, "1650", [(1, "600"), (2, "1050")]) } else { pay_dues(bo, "1650") }
    (first, second) = (receipt_on(1), receipt_on(2))
    expect conflict_of(void(bo, second)) == "is_part"

    refunded = refund(bo, 1, first, "100", "2026-03-06").int_at("id")
    expect refused_by(void_payment(bo, 1)) == "in_use 1" and balance_of(2, ["status"]) == "paid"

    _ = void(bo, refunded)
    _ = close(cy, 1)
    expect [admin(), copy cy].all(by => void_payment(by, 1).status() == 403)
    voided = void_payment(bo, 1)
    expect voided.status() == 201 and voided.json_at("is_voided") == "true"
    expect cy.get("/documents/{voided.int_at("receipts.1.voided_by")}").text_at("note") == "Bounced"
    expect tax_by_period() == ["150.00", "-150.00", "0.00"]
    expect columns(cy.get("/periods/2/entries"), ["corrects_period_id"]) == ["1", "1"]
    expect totals_of(ann) == "0.00 2250.00 0.00" and money_of(ann).is_empty()
    expect conflict_of(void_payment(bo, 1)) == "voided" and void_payment(bo, 2).status() == 404
  })
}

// ## Without parts

test "a payment without parts pays the oldest invoice first" {
  with_server(() => {
    (bo, _) = open_customers()
    expect parts_of(pay_dues(bo, "1650")) == ["2 1050.00", "1 600.00"]
    expect tax_by_period() == ["150.00", "0.00", "0.00"]
    expect totals_of(ann) == "1650.00 600.00 0.00" and totals_of(bob) == "0.00 120.00 0.00"
    expect money_of(ann) == ["payment 1 2026-03-05 1650.00"]
  })
}

test "what's left over is held on the last job, and then there's nothing to pay" {
  with_server(() => {
    (bo, _) = open_customers()
    expect parts_of(pay_dues(bo, "2550")) == ["2 1050.00", "1 1500.00"]
    expect balance_of(1, ["held"]) == "300.00"
    expect conflict_of(pay_dues(bo, "1")) == "nothing_to_pay"
  })
}

test "a quoted job is paid its deposit, in the order of its quote's date" {
  with_server(() => {
    (bo, _) = open_customers()
    job = add_job()
    _ = quote(job, [("1000", "10")], "2026-01-15")
    _ = ask_deposit(job, "220")
    expect parts_of(pay_dues(bo, "1000")) == ["4 220.00", "2 780.00"]
    expect tax_by_period() == ["57.14", "0.00", "0.00"]
  })
}

test "a job is as old as its current invoice, and jobs of one day go by their ids" {
  with_server(() => {
    (bo, _) = open_customers()
    (lines, quoted, restored, written_off) = ([("10", "0")], add_job(), add_job(), add_job())
    _ = quote(quoted, lines, "2026-01-01")
    _ = invoice(quoted, lines, date: "2026-03-01")

    first = invoice(restored, lines, date: "2026-02-15").int_at("id")
    second = invoice(restored, lines, replaces: first, date: "2026-01-01").int_at("id")
    _ = void(admin(), second, restores: first)
    _ = invoice(2, lines, replaces: 2, date: "2026-04-01")
    _ = invoice(written_off, lines, date: "2026-01-01")
    _ = write_off(written_off, "10")
    expect parts_of(pay_dues(bo, "1221")) == ["5 10.00", "1 1200.00", "4 10.00", "2 1.00"]
  })
}

test "a payment may reach 50 jobs, however many are due" {
  with_server(() => {
    bo = add_person("bo", "bookkeeper")
    for _ in 0..52 { _ = invoice(add_job(), [("1", "0")]) }
    expect conflict_of(pay_dues(bo, "50.01")) == "too_many_jobs"
    expect pay_dues(bo, "50").int_at("receipts.size") == 50
    expect totals_of(ann) == "50.00 2.00 0.00"
  })
}

test "payments without parts that come at once take turns" {
  with_server(() => {
    (bo, _) = open_customers()
    expect tasks.map_index(20, _ => pay_dues(bo, "100").status()).all(status => status == 201)
    expect balance_of(2, ["received"]) == "1050.00" and balance_of(1, ["received"]) == "950.00"
    expect tax_by_period() == ["208.33", "0.00", "0.00"]
  })
}

// ## Paying what was written off

// As the first job, this has an invoice of 120.00, with this much written off.
fn add_written_off_job(amount: Str) {
  add_billed_job("100", "20", "2026-02-01")
  _ = write_off(1, amount, "2026-03-02")
}

test "a payment without parts pays what's due, and then what was written off" {
  (amount, parts, jobs, tax) = each(
    ("170", "1 120.00, 2 50.00", "paid 0.00 0.00, paid 0.00 0.00", "20.00"),
    ("50", "2 50.00", "written_off 120.00 0.00, paid 0.00 0.00", "0.00"),
    ("110", "1 60.00, 2 50.00", "written_off 60.00 0.00, paid 0.00 0.00", "10.00"),
    ("200", "1 120.00, 2 80.00", "paid 0.00 0.00, paid 0.00 30.00", "20.00"),
  )

  with_server(() => {
    (bo, _) = open_books(quarters_of_2026)
    add_written_off_job("120")
    add_billed_job("50", "0")
    expect parts_of(pay_dues(bo, amount)).join(", ") == parts
    expect columns(admin().get("/jobs"), ["status", "written_off", "held"]).join(", ") == jobs
    expect first_quarters_tax() == tax
  })
}

test "a job that's partly written off gets one receipt for both" {
  with_server(() => {
    (bo, _) = open_books(quarters_of_2026)
    add_written_off_job("48")
    add_billed_job("50", "0")
    expect parts_of(pay_dues(bo, "140")) == ["1 90.00", "2 50.00"]
    expect balance_of(1, ["written_off"]) == "30.00" and first_quarters_tax() == "15.00"
  })
}

test "with nothing due, what's left over is held on the last written-off job" {
  with_server(() => {
    (bo, _) = open_books(quarters_of_2026)
    add_written_off_job("120")
    expect parts_of(pay_dues(bo, "130")) == ["1 130.00"]
    expect balance_of(1, ["held"]) == "10.00" and first_quarters_tax() == "20.00"
    expect conflict_of(pay_dues(bo, "1")) == "nothing_to_pay"
  })
}

test "a written-off job counts once toward the 50, and only if the money reaches it" {
  with_server(() => {
    bo = add_person("bo", "bookkeeper")

    // Jobs 1 to 52 are all written off, and the 49 after them are half written off.
    for job in 1..=101 {
      _ = invoice(
        add_job(),
        [("2", "0")],
        date: if job is 2..=52 { "2027-01-11" } else { "2027-01-10" },
      )
      _ = write_off(job, if job <= 52 { "2" } else { "1" })
    }

    expect conflict_of(pay_dues(bo, "100.01")) == "too_many_jobs"
    expect parts_of(pay_dues(bo, "100")) == ["1 2.00"] + List.filled_by(49, at => "{53 + at} 2.00")
  })
}

test "a payment without parts pays an invoice that's being written off, whichever comes first" {
  with_server(() => {
    (bo, _) = open_books(quarters_of_2026)
    add_written_off_job("48")
    add_billed_job("50", "0")
    replies = simulate(only: [], () => tasks.map_index(2, i => {
      if i == 0 { pay_dues(bo, "170") } else { write_off(1, "72") }
    }))

    expect parts_of(replies[0]) == ["1 120.00", "2 50.00"] and first_quarters_tax() == "20.00"
  })
}

data Unpaid is Json { due: Money, written_off: Money }
data UnpaidItems is Json { items: List<Unpaid> }

// Returns the cents that all jobs show as due, and as due or written off.
fn cents_unpaid() -> (Int, Int) {
  jobs = get<UnpaidItems>("/jobs").items
  (jobs.sum(job => job.due.units), jobs.sum(job => job.due.units + job.written_off.units))
}

// The job is left new or quoted, or is invoiced with none, some or all of that written off.
fn History.leave_unpaid(edit self, at: Int) {
  if @rng.below(4) == 0 {
    if @rng.below(4) > 0 { _ = @try_pricing(at, :quote) }
    _ = @try_deposit(at)
    return
  }

  _ = @try_pricing(at, :invoice)
  if @rng.below(3) == 0 { _ = @try_receipt(at, @any_cents()) }
  due = max(@books.jobs[at].due(), 1)
  _ = match @rng.below(4) {
    0 => none
    1 => @try_write_off(at, 1 + @rng.below(due))
    else => @try_write_off(at, due)
  }
}

test "every cent of a payment without parts pays something, while anything is due or written off" {
  set_time_limit(5m)
  seed = each(0..30)
  with_server(() => {
    var history = History(List.filled_by(5, _ => model.Job { id: add_job() }), seed)
    history.add_period(today + 1 - first_day)
    for at in 0..5 { history.leave_unpaid(at) }
    for _ in 0..4 {
      (due, unpaid) = cents_unpaid()
      near = [history.rng.below(unpaid + 1), due, unpaid][history.rng.below(3)]
      cents = max(near + history.rng.below(3) - 1, 1)
      _ = history.try_payment(0, cents, has_parts: false)

      // This needs no model.
      expect cents_unpaid() == (max(due - cents, 0), max(unpaid - cents, 0))
    }

    expect_reports_as_modeled(history.books)
  })
}
