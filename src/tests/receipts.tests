// Money that's received on one job, and refunded from it.
import tasks
import server/scenarios { Reply, TestClient }
import ../main { with_server }
import ../model
import ./support/calls {
  add_job, add_person, admin, ask_deposit, close, credit, invoice, quote, receive, refund, void,
  write_off,
}
import ./support/reads {
  balance_of, columns, conflict_of, entries_of, has_no_correction, tax_by_period,
}
import ./support/setups {
  add_billed_job, months_of_2027, open_books, pay_in_march, quarters_of_2026,
}

with main

// ## Receipts

test "a part payment is spread over the lines, and each entry names its receipt and line" {
  with_server(() => {
    (bo, job) = (add_person("bo", "bookkeeper"), add_job())
    expect conflict_of(receive(bo, job, "50")) == "nothing_to_pay"
    _ = invoice(job, [("100", "20"), ("80", "0")])
    expect receive(admin(), job, "50").status() == 403 and receive(bo, job, "0").status() == 400

    id = receive(bo, job, "50").int_at("id")
    expect entries_of(job, ["receipt_id", "line_id", "booked_on", "net", "tax"])
      == ["{id} 1 2027-01-15 25.00 5.00", "{id} 2 2027-01-15 20.00 0.00"]
  })
}

test "an odd cent goes to the line that lost the most by rounding down" {
  with_server(() => {
    (bo, _) = open_books(quarters_of_2026)
    _ = invoice(add_job(), [("10", "0"), ("20", "0"), ("40", "0")], date: "2026-03-01")
    _ = receive(bo, 1, "1", "2026-03-05")
    expect columns(admin().get("/jobs/1"), ["paid"], "lines") == ["0.14", "0.29", "0.57"]
  })
}

test "the money that came first pays first, even if it's recorded last" {
  with_server(() => {
    (bo, job) = (add_person("bo", "bookkeeper"), add_job())
    _ = invoice(job, [("100", "20")])
    _ = receive(bo, job, "120", "2027-02-15")
    _ = receive(bo, job, "120", "2027-01-15")
    expect entries_of(job, ["booked_on", "tax"]) == [
      "2027-02-15 20.00",
      "2027-02-15 -20.00",
      "2027-01-15 20.00",
    ]
  })
}

// ## Refunds

test "refunding what's held changes no tax, and refunding more takes tax back" {
  with_server(() => {
    ((bo, cy), job) = (open_books(months_of_2027), add_job())
    _ = quote(job, [("100", "20")])
    receipt = receive(bo, job, "150").int_at("id")
    _ = close(cy, 1)

    _ = refund(bo, job, receipt, "30")
    expect tax_by_period() == ["20.00", "0.00", "0.00"]
    expect balance_of(job, ["received", "held"]) == "120.00 0.00"

    id = refund(bo, job, receipt, "120").int_at("id")
    expect columns(cy.get("/periods/2/entries"), ["cause_id", "tax"]) == ["{id} -20.00"]
  })
}

test "a refund comes out of one of the job's own receipts, after it" {
  with_server(() => {
    (bo, job, other) = (add_person("bo", "bookkeeper"), add_job(), add_job())
    billed = invoice(job, [("100", "20")]).int_at("id")
    receipt = receive(bo, job, "50").int_at("id")
    expect conflict_of(refund(bo, job, billed, "1")) == "no_receipt"
    expect conflict_of(refund(bo, other, receipt, "1")) == "no_receipt"
    expect conflict_of(refund(bo, job, receipt, "1", "2027-01-14")) == "before_receipt"
    expect refund(bo, job, receipt, "30", "2027-01-15").status() == 201
    expect conflict_of(refund(bo, job, receipt, "20.01")) == "too_much"
  })
}

// ## The day that a refund counts from

test "a refund counts from its own date, and voiding it reaches back" {
  with_server(() => {
    (bo, _) = open_books(quarters_of_2026)
    add_billed_job("1000", "20")
    id = refund(bo, 1, pay_in_march(bo), "600", "2026-04-10").int_at("id")
    expect tax_by_period() == ["200.00", "-100.00", "0.00"] and has_no_correction()
    _ = void(bo, id)
    expect tax_by_period() == ["200.00", "0.00", "0.00"]
  })
}

test "a refund in an open period isn't a correction, though its receipt's period is closed" {
  with_server(() => {
    (bo, cy) = open_books(quarters_of_2026)
    add_billed_job("1000", "20")
    receipt = pay_in_march(bo)
    _ = close(cy, 1)
    _ = refund(bo, 1, receipt, "600", "2026-07-10")
    expect tax_by_period() == ["200.00", "0.00", "-100.00"] and has_no_correction()
  })
}

test "a refund that's dated in a closed period corrects that one" {
  with_server(() => {
    (bo, cy) = open_books(quarters_of_2026)
    add_billed_job("1000", "20")
    receipt = pay_in_march(bo)
    for period in [1, 2] { _ = close(cy, period) }
    _ = refund(bo, 1, receipt, "600", "2026-04-10")
    expect tax_by_period() == ["200.00", "0.00", "-100.00"]
    expect cy.get("/periods/3").json_at("corrected_tax") == "-100.00"

    fields = ["effective_on", "booked_on", "corrects_period_id"]
    expect columns(cy.get("/periods/3/entries?is_correction=true"), fields)
      == ["2026-04-10 2026-07-01 2"]
  })
}

test "money that was held pays in place of a refunded receipt, from the refund's date" {
  with_server(() => {
    (bo, _) = open_books(quarters_of_2026)
    add_billed_job("1000", "20")
    (first, second) = (pay_in_march(bo), receive(bo, 1, "1200", "2026-04-05").int_at("id"))
    _ = refund(bo, 1, first, "1200", "2026-07-10")
    expect tax_by_period() == ["200.00", "0.00", "0.00"]
    expect entries_of(1, ["cause_kind", "receipt_id", "effective_on", "tax"]) == [
      "receipt {first} 2026-03-05 200.00",
      "refund {first} 2026-07-10 -200.00",
      "refund {second} 2026-07-10 200.00",
    ]
  })
}

test "a receipt that's refunded on its own day is left with no tax on any day" {
  with_server(() => {
    (bo, _) = open_books(quarters_of_2026)
    add_billed_job("1000", "20")
    _ = refund(bo, 1, pay_in_march(bo), "1200", "2026-03-05")
    expect entries_of(1, ["effective_on", "tax"]) == ["2026-03-05 200.00", "2026-03-05 -200.00"]
  })
}

// ## Races and failures

test "receipts and a credit that come at once collect the invoice's tax exactly" {
  with_server(() => {
    ((bo, _), job) = (open_books(months_of_2027), add_job())
    _ = invoice(job, [("100", "20"), ("80", "7")])
    statuses = simulate(only: [], () => tasks.map_index(4, i => {
      if i == 0 { credit(job, [(2, "10")]).status() } else { receive(bo, job, "70").status() }
    }))

    expect statuses == [201, 201, 201, 201]
    expect tax_by_period() == ["25.60", "-0.70", "0.00"]
    expect balance_of(job, ["status", "held"]) == "paid 15.10"
  })
}

test "of two refunds that come at once, only one gets the money" {
  with_server(() => {
    (bo, job) = (add_person("bo", "bookkeeper"), add_job())
    _ = invoice(job, [("100", "20")])
    receipt = receive(bo, job, "120").int_at("id")
    statuses = tasks.map_index(2, _ => refund(bo, job, receipt, "90").status())
    expect statuses.sorted() == [201, 409]
    expect balance_of(job, ["received", "tax_collected"]) == "30.00 5.00"
  })
}

// With no kind, this voids the receipt.
fn enter_any(bo: TestClient, job: Int, kind: model.Kind?, receipt: Int) -> Reply {
  known = kind else return void(bo, receipt)
  match known {
    :quote => quote(job, [("200", "5")])
    :deposit => ask_deposit(job, "60")
    :invoice => invoice(job, [("200", "5")])
    :credit => credit(job, [(admin().get("/jobs/{job}").int_at("lines.0.id"), "10")])
    :write_off => write_off(job, "10")
    :receipt => receive(bo, job, "10")
    :refund => refund(bo, job, receipt, "10")
  }
}

// A change that's rolled back and run again has used up an id. A long one would never finish.
test "changes to different jobs that come at once are each worked out only once" {
  with_server(() => {
    (bo, _) = open_books(months_of_2027)
    kinds = model.Kind.all.map(kind => some(kind)) + [none]
    jobs = kinds.map(kind => {
      job = add_job()
      _ = quote(job, [("100", "20")])
      if kind is some(:credit | :write_off) { _ = invoice(job, [("100", "20")]) }
      (job, receive(bo, job, "60").int_at("id"))
    })

    ids = tasks.map_index(
      kinds.size,
      i => enter_any(bo, jobs[i].0, kinds[i], jobs[i].1).int_at("id"),
    )
    last_before = jobs[jobs.size - 1].1
    expect ids.sorted() == List.filled_by(ids.size, i => last_before + 1 + i)
  })
}

test "whatever fails, a receipt that's sent again under its key is recorded once" {
  set_time_limit(5m)
  with_server(() => {
    (bo, job) = (add_person("bo", "bookkeeper").with_header("idempotency-key", "k"), add_job())
    _ = invoice(job, [("100", "20")])
    _ = simulate(() => receive(bo, job, "60"))
    expect receive(bo, job, "60").status() == 201
    expect entries_of(job, ["gross", "tax"]) == ["60.00 10.00"]
    expect balance_of(job, ["received"]) == "60.00"
  })
}
