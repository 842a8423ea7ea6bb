// Credits, which lower an invoice's lines.
import ../main { with_server }
import ./support/calls { add_job, admin, close, credit, invoice, receive, refund, void }
import ./support/reads {
  balance_of, columns, conflict_of, count_documents, entries_of, first_quarters_tax, tax_by_period,
}
import ./support/setups {
  add_billed_job, months_of_2027, open_books, pay_in_march, quarters_of_2026,
}

with main

// ## The tax that a credit takes

test "a credit on a paid invoice takes its tax back in the next open period" {
  with_server(() => {
    ((bo, cy), job) = (open_books(months_of_2027), add_job())
    _ = invoice(job, [("100", "20"), ("80", "0")])
    _ = receive(bo, job, "200")
    _ = close(cy, 1)

    id = credit(job, [(1, "25")]).int_at("id")
    expect tax_by_period() == ["20.00", "-5.00", "0.00"]
    expect columns(cy.get("/periods/2/entries"), ["cause_id", "line_id", "gross"])
      == ["{id} 1 -30.00"]
    expect balance_of(job, ["status", "tax", "held"]) == "paid 15.00 30.00"
  })
}

test "a credit for all that's unpaid leaves the invoice paid, with exactly its tax" {
  with_server(() => {
    ((bo, _), job) = (open_books(months_of_2027), add_job())
    _ = invoice(job, [("100", "20"), ("80", "0")])
    _ = receive(bo, job, "120")
    expect tax_by_period() == ["12.00", "0.00", "0.00"]

    _ = credit(job, [(2, "80")])
    expect tax_by_period() == ["12.00", "8.00", "0.00"]
    expect balance_of(job, ["status", "held"]) == "paid 0.00"
  })
}

test "credits in pieces take off a line's tax exactly, and no more than the line" {
  with_server(() => {
    (job, other) = (add_job(), add_job())
    billed = invoice(job, [("0.30", "5")]).int_at("id")
    expect conflict_of(credit(other, [(1, "0.10")])) == "no_invoice"
    _ = invoice(other, [("1", "0")])
    expect conflict_of(credit(other, [(1, "0.10")])) == "no_line"
    expect credit(job, [(1, "0.20"), (1, "0.20")]).status() == 400

    taxes = [1, 2, 3].map(_ => credit(job, [(1, "0.10")]).json_at("lines.0.tax"))
    expect taxes == ["0.01", "0.00", "0.01"]
    expect balance_of(job, ["total", "tax"]) == "0.00 0.00"
    expect conflict_of(credit(job, [(1, "0.01")])) == "too_much"
    expect conflict_of(invoice(job, [("1", "0")], replaces: billed)) == "in_use"
  })
}

test "goods that come back one at a time leave the rest of the line taxed at its rate" {
  with_server(() => {
    ((bo, _), job) = (open_books(months_of_2027), add_job())
    _ = invoice(job, [("99.00", "8.875")])
    for _ in 0..50 { _ = credit(job, [(1, "0.99")], "2027-01-12") }

    // 8.875% of the 49.50 that's left is 4.393.
    _ = receive(bo, job, "53.89")
    expect tax_by_period() == ["4.39", "0.00", "0.00"]
    expect balance_of(job, ["status", "held"]) == "paid 0.00"
  })
}

test "a voided credit gives back just its own tax, and later ones bring the line to its rate" {
  with_server(() => {
    job = add_job()
    _ = invoice(job, [("100", "4")])
    credits = List.filled_by(10, _ => credit(job, [(1, "0.10")]))
    for each in credits {
      if each.json_at("lines.0.tax") == "0.00" { _ = void(admin(), each.int_at("id")) }
    }

    // 4% of the 99.60 that's left is 3.984. A credit's tax is never below zero.
    expect balance_of(job, ["total", "tax"]) == "103.56 3.96"
    expect credit(job, [(1, "0.01")]).json_at("lines.0.tax") == "0.00"
    expect credit(job, [(1, "9.59")]).json_at("lines.0.tax") == "0.36"
    expect balance_of(job, ["total", "tax"]) == "93.60 3.60"
  })
}

// ## Its date

test "a credit counts from its own date, and refunding what it left held adds no entry" {
  with_server(() => {
    (bo, _) = open_books(quarters_of_2026)
    add_billed_job("1000", "20")
    receipt = pay_in_march(bo)
    _ = credit(1, [(1, "500")], "2026-04-10")
    expect refund(bo, 1, receipt, "600", "2026-07-10").status() == 201
    expect tax_by_period() == ["200.00", "-100.00", "0.00"]
    expect entries_of(1, ["cause_kind"]) == ["receipt", "credit"]
  })
}

test "crediting an untaxed line raises the tax from the credit's date, whenever it's entered" {
  is_credit_first = each(false, true)
  with_server(() => {
    (bo, _) = open_books(quarters_of_2026)
    _ = invoice(add_job(), [("1000", "20"), ("1200", "0")], date: "2026-03-01")
    if not is_credit_first { _ = pay_in_march(bo) }
    _ = credit(1, [(2, "1200")], "2026-04-10")
    if is_credit_first { _ = pay_in_march(bo) }
    expect tax_by_period() == ["100.00", "100.00", "0.00"]
  })
}

test "a credit can't be dated before its invoice, but can on the same day" {
  with_server(() => {
    (bo, _) = open_books(quarters_of_2026)
    add_billed_job("100", "20")
    _ = receive(bo, 1, "120", "2026-03-01")
    for date in ["2025-07-01", "2026-02-28"] {
      expect conflict_of(credit(1, [(1, "100")], date)) == "before_invoice"
      expect conflict_of(credit(1, [(1, "100.01")], date)) == "too_much"
    }

    expect first_quarters_tax() == "20.00" and count_documents(1) == 2
    expect credit(1, [(1, "100")], "2026-03-01").status() == 201 and first_quarters_tax() == "0.00"
  })
}

test "a credit may be as early as a replaced invoice, until that's voided" {
  with_server(() => {
    (bo, _) = open_books(quarters_of_2026)
    add_billed_job("100", "20")
    _ = receive(bo, 1, "120", "2026-03-01")
    line = invoice(1, [("200", "20")], replaces: 1, date: "2026-04-20").int_at("lines.0.id")
    expect conflict_of(credit(1, [(line, "150")], "2026-02-28")) == "before_invoice"
    expect credit(1, [(line, "150")], "2026-03-10").status() == 201
    expect first_quarters_tax() == "10.00"

    expect void(admin(), 1).status() == 201 and first_quarters_tax() == "10.00"
    expect conflict_of(credit(1, [(line, "1")], "2026-03-10")) == "before_invoice"
  })
}
