// Quotes, deposits, invoices and write-offs, and what they leave due.
import ../main { with_server }
import ./support/calls {
  add_job, add_person, admin, ask_deposit, invoice, quote, receive, refund, void, write_off,
}
import ./support/reads {
  balance_of, columns, conflict_of, entries_of, first_quarters_tax, tax_by_period,
}
import ./support/setups {
  add_billed_job, months_of_2027, open_books, pay_in_march, quarters_of_2026,
}

with main

// ## Quotes and invoices

test "each line is taxed at its own rate, to the nearest cent" {
  with_server(() => {
    id = invoice(add_job(), [("100", "8.875"), ("0.10", "5"), ("0", "20")]).int_at("id")
    shown = admin().get("/documents/{id}")
    expect [0, 1, 2].map(at => shown.json_at("lines.{at}.tax")) == ["8.88", "0.01", "0.00"]
    expect shown.json_at("amount") == "108.99" and shown.text_at("kind") == "invoice"
  })
}

test "a quote can be revised until the job is invoiced, and an invoice only by naming it" {
  with_server(() => {
    (job, lines) = (add_job(), [("100", "20")])
    first = quote(job, lines).int_at("id")
    expect quote(job, lines).int_at("refers_to") == first
    expect conflict_of(invoice(job, lines, replaces: first)) == "not_current"

    billed = invoice(job, lines).int_at("id")
    expect conflict_of(quote(job, lines)) == "invoiced"
    expect conflict_of(invoice(job, lines)) == "invoiced"
    expect invoice(job, lines, replaces: billed).status() == 201
    expect conflict_of(invoice(job, lines, replaces: billed)) == "not_current"
    expect admin().get("/jobs/{job}/documents").int_at("items.size") == 4
  })
}

test "a new invoice reaches back to a receipt's day and to a refund's" {
  with_server(() => {
    (bo, cy) = open_books(quarters_of_2026)
    add_billed_job("1000", "20")
    _ = refund(bo, 1, pay_in_march(bo), "600", "2026-04-10")
    _ = invoice(1, [("1200", "5")], replaces: 1, date: "2026-04-20")
    expect tax_by_period() == ["57.14", "-28.57", "0.00"]
    for period in [1, 2] {
      expect columns(cy.get("/periods/{period}"), ["rate", "net", "tax"], "rates")[1]
        == "20.0000 0.00 0.00"
    }
  })
}

test "jobs are listed by status" {
  with_server(() => {
    (first, second) = (add_job(), add_job())
    _ = quote(second, [("100", "20")])
    expect columns(admin().get("/jobs"), ["id", "total"]) == ["{first} 0.00", "{second} 120.00"]
    expect columns(admin().get("/jobs?status=quoted"), ["id"]) == ["{second}"]
  })
}

// ## Deposits

test "a deposit is due until it's received, and only then creates tax" {
  with_server(() => {
    (bo, job) = (add_person("bo", "bookkeeper"), add_job())
    fields = ["status", "due", "tax_collected"]
    expect balance_of(job, fields) == "new 0.00 0.00"
    expect conflict_of(ask_deposit(job, "60")) == "no_quote"

    _ = quote(job, [("100", "20")])
    expect ask_deposit(job, "60").status() == 201
    expect conflict_of(ask_deposit(job, "60.01")) == "too_much"
    expect balance_of(job, fields) == "quoted 60.00 0.00"

    _ = receive(bo, job, "60")
    expect balance_of(job, fields) == "quoted 0.00 10.00"

    _ = invoice(job, [("200", "5")])
    expect balance_of(job, fields) == "invoiced 150.00 2.86"
    expect conflict_of(ask_deposit(job, "1")) == "invoiced"

    _ = receive(bo, job, "150")
    expect balance_of(job, fields) == "paid 0.00 10.00"
  })
}

test "a receipt on a quote is carried onto the invoice, at the invoice's rates" {
  with_server(() => {
    (bo, job) = (add_person("bo", "bookkeeper"), add_job())
    _ = quote(job, [("100", "20")])
    _ = receive(bo, job, "60")
    _ = invoice(job, [("100", "20"), ("120", "0")])
    expect entries_of(job, ["cause_kind", "line_id", "gross", "tax"]) == [
      "receipt 1 60.00 10.00",
      "invoice 1 -60.00 -10.00",
      "invoice 2 30.00 5.00",
      "invoice 3 30.00 0.00",
    ]
  })
}

test "a deposit that's more than the final invoice is partly held, and that part isn't taxed" {
  with_server(() => {
    (bo, job) = (add_person("bo", "bookkeeper"), add_job())
    _ = quote(job, [("100", "20")])
    _ = receive(bo, job, "60")
    _ = invoice(job, [("10", "20"), ("8", "0")])

    shown = admin().get("/jobs/{job}")
    expect columns(shown, ["total", "paid", "tax_collected"], "lines")
      == ["12.00 12.00 2.00", "8.00 8.00 0.00"]
    expect columns(shown, ["received", "held"], "receipts") == ["60.00 40.00"]
    expect balance_of(job, ["status", "held", "tax_collected"]) == "paid 40.00 2.00"
  })
}

test "a deposit outlives its voided quote, and is due up to the next one's total" {
  with_server(() => {
    _ = open_books(quarters_of_2026)
    quoted = quote(add_job(), [("1000", "20")], "2026-03-01").int_at("id")
    _ = ask_deposit(1, "600", "2026-03-01")
    _ = void(admin(), quoted)
    expect balance_of(1, ["status", "due"]) == "new 0.00"

    _ = quote(1, [("100", "20")], "2026-03-01")
    expect balance_of(1, ["status", "deposit", "due"]) == "quoted 600.00 120.00"
  })
}

// ## Write-offs

test "what's written off creates no tax, unless it's paid after all" {
  with_server(() => {
    ((bo, _), job) = (open_books(months_of_2027), add_job())
    fields = ["status", "due", "written_off", "tax_collected"]
    expect conflict_of(write_off(job, "1")) == "no_invoice"
    _ = invoice(job, [("100", "20")])
    _ = receive(bo, job, "30")

    expect conflict_of(write_off(job, "90.01")) == "too_much"
    _ = write_off(job, "40")
    expect balance_of(job, fields) == "invoiced 50.00 40.00 5.00"
    _ = write_off(job, "50")
    expect balance_of(job, fields) == "written_off 0.00 90.00 5.00"
    expect entries_of(job, ["tax"]) == ["5.00"]

    _ = receive(bo, job, "60", "2027-02-25")
    expect balance_of(job, fields) == "written_off 0.00 30.00 15.00"
    _ = receive(bo, job, "30", "2027-03-01")
    expect balance_of(job, fields) == "paid 0.00 0.00 20.00"
    expect tax_by_period() == ["5.00", "10.00", "5.00"]
  })
}

test "a write-off still stands when the money that came after it bounces" {
  with_server(() => {
    (bo, _) = open_books(quarters_of_2026)
    add_billed_job("100", "20")
    _ = write_off(1, "120", "2026-03-02")
    receipt = receive(bo, 1, "120", "2026-03-05").int_at("id")
    expect balance_of(1, ["status"]) == "paid" and first_quarters_tax() == "20.00"

    _ = void(bo, receipt)
    expect balance_of(1, ["status", "written_off", "due"]) == "written_off 120.00 0.00"
    expect first_quarters_tax() == "0.00"
  })
}
