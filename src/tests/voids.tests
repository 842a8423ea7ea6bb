// Voiding a document. A payment's or a transfer's void is tested with that.
import tasks
import server/scenarios { TestClient }
import ../main { with_server }
import ../model
import ./support/calls {
  add_job, add_person, admin, ann, ask_deposit, close, credit, invoice, pay_dues, quote, receive,
  refund, transfer, void, write_off,
}
import ./support/reads {
  balance_of, columns, conflict_of, count_documents, first_quarters_tax, money_of, parts_of,
  refused_by, tax_by_period,
}
import ./support/setups {
  add_billed_job, months_of_2027, open_books, pay_in_march, quarters_of_2026,
}
import ./support/history { History }
import ./support/modeled { expect_balance_as_modeled }

with main

// ## What a void undoes

test "voiding each document in turn takes a job back to where it was" {
  with_server(() => {
    (bo, job) = (add_person("bo", "bookkeeper"), add_job())
    var history = List<(Text, TestClient, Int)>()
    for step in 0..8 {
      before = admin().get("/jobs/{job}").body
      added = match step {
        0 => quote(job, [("100", "20")])
        1 => ask_deposit(job, "60")
        2 => receive(bo, job, "50")
        3 => invoice(job, [("100", "5")])
        4 => invoice(job, [("100", "20"), ("80", "0")], replaces: 4)
        5 => credit(job, [(3, "25")])
        6 => refund(bo, job, 3, "10")
        else => write_off(job, "20")
      }

      history.push((before, if step is 2 | 6 { bo } else { admin() }, added.int_at("id")))
    }

    for (before, by, id) in reverse history {
      expect void(by, id, restores: if id == 5 { 4 } else { none }).status() == 201
      expect admin().get("/jobs/{job}").body == before
    }
  })
}

test "a receipt that bounces takes its tax back, and money that was held pays in its place" {
  with_server(() => {
    ((bo, cy), job) = (open_books(months_of_2027), add_job())
    _ = invoice(job, [("100", "20")])
    bounced = receive(bo, job, "120").int_at("id")
    _ = receive(bo, job, "60", "2027-03-01")
    _ = close(cy, 1)

    id = void(bo, bounced).int_at("id")
    expect tax_by_period() == ["20.00", "-20.00", "10.00"]
    expect columns(cy.get("/periods/2/entries"), ["cause_id", "receipt_id"]) == ["{id} {bounced}"]
    expect cy.get("/documents/{bounced}").int_at("voided_by") == id
    expect balance_of(job, ["status", "due", "held"]) == "invoiced 60.00 0.00"
    expect conflict_of(refund(bo, job, bounced, "1")) == "no_receipt"
  })
}

test "voiding a receipt also undoes what a later credit did to it" {
  with_server(() => {
    (bo, _) = open_books(quarters_of_2026)
    add_billed_job("1000", "20")
    receipt = pay_in_march(bo)
    _ = credit(1, [(1, "500")], "2026-04-10")
    _ = void(bo, receipt)
    expect tax_by_period() == ["0.00", "0.00", "0.00"]
  })
}

test "voiding the only invoice of a job that's been refunded takes the tax off both days" {
  with_server(() => {
    (bo, _) = open_books(quarters_of_2026)
    add_billed_job("1000", "20")
    _ = refund(bo, 1, pay_in_march(bo), "1200", "2026-04-10")
    expect void(admin(), 1).status() == 201
    expect tax_by_period() == ["0.00", "0.00", "0.00"]
  })
}

// ## When it's refused

test "a document is voided once, by its own role, when nothing depends on it" {
  with_server(() => {
    ((bo, cy), job) = (open_books(months_of_2027), add_job())
    billed = invoice(job, [("100", "20")]).int_at("id")
    receipt = receive(bo, job, "50").int_at("id")
    expect void(bo, billed).status() == 403 and void(admin(), receipt).status() == 403
    expect void(cy, receipt).status() == 403 and void(bo, 99).status() == 404
    expect conflict_of(void(admin(), billed)) == "nothing_to_pay"

    refunded = refund(bo, job, receipt, "50").int_at("id")
    written_off = write_off(job, "1").int_at("id")
    expect conflict_of(void(bo, receipt)) == "in_use"
    expect conflict_of(void(admin(), billed)) == "in_use"

    voiding = void(admin(), written_off).int_at("id")
    expect conflict_of(void(admin(), written_off)) == "voided"
    expect conflict_of(void(admin(), voiding)) == "is_void"
    expect void(admin(), billed).status() == 201
    expect conflict_of(void(bo, refunded)) == "nothing_to_pay"
  })
}

test "a receipt that's partly refunded can't bounce until the refund is voided" {
  with_server(() => {
    (bo, _) = open_books(quarters_of_2026)
    add_billed_job("100", "20")
    receipt = receive(bo, 1, "200", "2026-03-05").int_at("id")
    refunded = refund(bo, 1, receipt, "80", "2026-03-06").int_at("id")
    expect conflict_of(void(bo, receipt)) == "in_use" and first_quarters_tax() == "20.00"

    for id in [refunded, receipt] { expect void(bo, id).status() == 201 }
    expect balance_of(1, ["due"]) == "120.00" and first_quarters_tax() == "0.00"
    expect money_of(ann).is_empty()
  })
}

// As the first job, this has invoice 1, of 1,200.00, and invoice 2, of 120.00, which replaces it.
fn add_rebilled_job() {
  add_billed_job("1000", "20", "2026-02-01")
  _ = invoice(1, [("100", "20")], replaces: 1, date: "2026-02-02")
}

test "a void's other refusals come before those about what it restores" {
  with_server(() => {
    (bo, _) = open_books(quarters_of_2026)
    add_rebilled_job()
    written_off = write_off(1, "1").int_at("id")
    for restores in [none, some(1), some(99)] {
      expect conflict_of(void(admin(), 2, restores)) == "in_use"
      expect void(bo, 2, restores).status() == 403 and void(admin(), 99, restores).status() == 404
    }

    voiding = void(admin(), written_off).int_at("id")
    expect conflict_of(void(admin(), written_off, restores: 1)) == "voided"
    expect conflict_of(void(admin(), voiding, restores: 1)) == "is_void"

    (receipt, other) = (receive(bo, 1, "60").int_at("id"), add_job())
    billed = invoice(other, [("100", "0")]).int_at("id")
    moving = transfer(bo, 1, receipt, other, "60", "2027-01-15")
    (transferred, made) = (moving.int_at("id"), moving.int_at("to_receipt_id"))
    expect conflict_of(void(admin(), billed, restores: 1)) == "nothing_to_pay"
    expect conflict_of(void(bo, made, restores: 1)) == "is_part"
    expect conflict_of(void(bo, transferred, restores: 1)) == "not_replaced"
    expect balance_of(other, ["received"]) == "60.00"

    for id in [1, 2] { _ = void(admin(), id) }
    expect refused_by(void(bo, transferred, restores: 1)) == "nothing_to_pay 1"
  })
}

// ## What comes back

test "a job is canceled by voiding its earlier invoice first, and then takes no payment" {
  with_server(() => {
    (bo, _) = open_books(quarters_of_2026)
    add_rebilled_job()
    refused = void(admin(), 2)
    expect conflict_of(refused) == "would_restore" and refused.contains("invoice 1")
    expect balance_of(1, ["due"]) == "120.00" and count_documents(1) == 2

    expect void(admin(), 1).status() == 201 and void(admin(), 2).status() == 201
    expect balance_of(1, ["status", "due"]) == "new 0.00"
    add_billed_job("100", "5")
    expect parts_of(pay_dues(bo, "105")) == ["2 105.00"] and first_quarters_tax() == "5.00"
  })
}

test "a replaced invoice comes back when the void names it" {
  with_server(() => {
    _ = open_books(quarters_of_2026)
    add_rebilled_job()
    expect conflict_of(void(admin(), 2, restores: 2)) == "not_replaced"
    expect conflict_of(void(admin(), 1, restores: 2)) == "not_replaced"
    expect void(admin(), 2, restores: 1).status() == 201 and balance_of(1, ["due"]) == "1200.00"
    expect conflict_of(void(admin(), 1, restores: 2)) == "not_replaced"
    expect void(admin(), 1).status() == 201
  })
}

test "the invoice that comes back is the last that isn't voided" {
  with_server(() => {
    _ = open_books(quarters_of_2026)
    add_rebilled_job()
    _ = invoice(1, [("10", "20")], replaces: 2)
    expect void(admin(), 3).contains("invoice 2") and void(admin(), 2).status() == 201
    expect void(admin(), 3).contains("invoice 1")
    expect conflict_of(void(admin(), 3, restores: 2)) == "not_replaced"
    expect void(admin(), 3, restores: 1).status() == 201
  })
}

test "a quote comes back without being named, and can't be" {
  with_server(() => {
    job = add_job()
    for net in ["10", "20"] { _ = quote(job, [(net, "0")]) }
    _ = invoice(job, [("30", "0")])
    for (id, total) in [(3, "20.00"), (2, "10.00")] {
      expect conflict_of(void(admin(), id, restores: id - 1)) == "not_replaced"
      expect void(admin(), id).status() == 201 and balance_of(job, ["total"]) == total
    }
  })
}

test "voids of several invoices that come at once bring back none but the one that's named" {
  with_server(() => {
    _ = open_books(quarters_of_2026)
    add_rebilled_job()
    _ = invoice(1, [("10", "20")], replaces: 2)
    replies = simulate(only: [], () => tasks.map_index(2, i => {
      if i == 0 { void(admin(), 3, restores: 2) } else { void(admin(), 2) }
    }))

    if replies[0].status() == 201 {
      expect conflict_of(replies[1]) == "would_restore" and balance_of(1, ["due"]) == "120.00"
    } else {
      expect conflict_of(replies[0]) == "not_replaced" and balance_of(1, ["due"]) == "12.00"
    }
  })
}

test "whatever is invoiced and voided, an earlier invoice comes back only if it's named" {
  set_time_limit(5m)
  seed = each(0..10)
  with_server(() => {
    var history = History([model.Job { id: add_job() }], seed)
    for _ in 0..50 {
      _ = match history.rng.below(10) {
        0 => history.try_document(0, :quote)
        1 => history.try_document(0, :invoice)
        2..=5 => history.try_pricing(0, :invoice)
        else => history.try_void(0)
      }

      expect_balance_as_modeled(history.books.jobs[0])
    }
  })
}
