// Periods, their reports, and closing them.
import tasks
import ../main { with_server }
import ./support/calls { add_job, add_period, add_person, admin, close, invoice, quote, receive }
import ./support/reads { columns, conflict_of, tax_by_period }
import ./support/setups { months_of_2027, open_books }

with main

test "each period reports the tax on the money that came in on its days" {
  with_server(() => {
    ((bo, _), job) = (open_books(months_of_2027), add_job())
    _ = invoice(job, [("100", "20")])
    for date in ["2027-01-31", "2027-02-01", "2027-03-01"] { _ = receive(bo, job, "40", date) }
    expect tax_by_period() == ["6.67", "6.66", "6.67"]
  })
}

test "a closed period stays as it was, and its correction is in the next open one" {
  with_server(() => {
    ((bo, cy), job) = (open_books(months_of_2027), add_job())
    _ = quote(job, [("100", "20")])
    _ = receive(bo, job, "60")
    january = close(cy, 1).body

    _ = invoice(job, [("100", "20"), ("120", "0")])
    _ = receive(bo, job, "180", "2027-02-15")
    expect cy.get("/periods/1").body == january
    expect tax_by_period() == ["10.00", "10.00", "0.00"]

    fields = ["rate", "net", "tax", "corrected_net", "corrected_tax"]
    expect columns(cy.get("/periods/2"), fields, "rates")
      == ["0.0000 120.00 0.00 30.00 0.00", "20.0000 50.00 10.00 -25.00 -5.00"]
  })
}

test "a receipt that's recorded late skips every closed period, and waits for an open one" {
  with_server(() => {
    ((bo, cy), job) = (open_books(months_of_2027), add_job())
    _ = invoice(job, [("100", "20")])
    expect close(cy, 1).status() == 200 and close(cy, 2).status() == 200
    expect cy.delete("/periods/3").status() == 204

    _ = receive(bo, job, "120", "2000-01-01")
    added = add_period(cy, "2027-06-30")
    expect added.text_at("starts_on") == "2027-03-01"
    expect cy.get("/periods/{added.int_at("id")}").json_at("corrected_tax") == "20.00"
    expect cy.get("/periods/1").json_at("tax") == "0.00"
  })
}

test "periods are closed once, in order, after they end, and by an accountant" {
  with_server(() => {
    (bo, cy) = open_books(months_of_2027)
    expect conflict_of(add_period(cy, "2027-03-31")) == "overlaps"
    expect conflict_of(close(cy, 2)) == "earlier_open"
    expect close(bo, 1).status() == 403 and close(admin(), 1).status() == 403
    expect close(cy, 1).int_at("closed_by") == 3
    expect conflict_of(close(cy, 1)) == "closed"
    expect conflict_of(cy.delete("/periods/1")) == "closed"
    expect conflict_of(cy.delete("/periods/2")) == "not_last"

    expect close(cy, 2).status() == 200 and cy.delete("/periods/3").status() == 204
    expect conflict_of(close(cy, add_period(cy, "2027-03-01").int_at("id"))) == "not_ended"
    expect add_period(cy, "9999-12-31").status() == 201
    expect conflict_of(add_period(cy, "9999-12-31")) == "overlaps"
    expect bo.get("/periods").int_at("items.size") == 4
  })
}

test "each reported amount is traced to its receipt, its line and its cause" {
  with_server(() => {
    ((bo, cy), job) = (open_books(months_of_2027), add_job())
    _ = quote(job, [("100", "20")])
    deposit = receive(bo, job, "60").int_at("id")
    _ = close(cy, 1)
    billed = invoice(job, [("100", "20"), ("120", "0")]).int_at("id")
    rest = receive(bo, job, "180", "2027-02-15").int_at("id")

    expect columns(cy.get("/periods/2/entries?rate=0"), ["effective_on", "booked_on"])
      == ["2027-01-15 2027-02-01", "2027-02-15 2027-02-15"]

    fields = ["period_id", "corrects_period_id", "receipt_id", "line_id", "cause_id", "tax"]
    expect columns(cy.get("/periods/1/entries"), fields) == ["1 null {deposit} 1 {deposit} 10.00"]
    expect columns(cy.get("/periods/2/entries?rate=20"), fields) == [
      "2 1 {deposit} 1 {billed} -10.00",
      "2 1 {deposit} 2 {billed} 5.00",
      "2 null {rest} 2 {rest} 15.00",
    ]

    expect cy.get("/periods/2/entries?is_correction=false").int_at("items.size") == 2
    first = cy.get("/periods/2/entries?is_correction=true&limit=2")
    last = cy.get("/periods/2/entries?is_correction=true&after={first.text_at("next")}")
    expect columns(first, ["line_id"]) + columns(last, ["line_id"]) == ["1", "2", "3"]
    expect cy.get("/periods/4/entries").status() == 404
  })
}

// ## Races

test "a receipt that races a close is in that close's report, or else in the next period" {
  with_server(() => {
    ((bo, cy), job) = (open_books(months_of_2027), add_job())
    _ = invoice(job, [("100", "20")])
    replies = simulate(only: [], () => tasks.map_index(2, i => {
      if i == 0 { receive(bo, job, "120") } else { close(cy, 1) }
    }))

    expect cy.get("/periods/1").body == replies[1].body
    expect tax_by_period()[..2].sorted() == ["0.00", "20.00"]
  })
}

test "periods that are added, deleted and closed at once still have no gap" {
  with_server(() => {
    (_, cy) = open_books(months_of_2027)
    statuses = simulate(only: [], () => tasks.map_index(3, i => match i {
      0 => add_period(cy, "2027-04-30").status()
      1 => cy.delete("/periods/3").status()
      else => close(cy, 1).status()
    }))

    expect statuses[0] == 201 and statuses[1] is 204 | 409 and statuses[2] == 200
    expect columns(cy.get("/periods"), ["starts_on", "ends_on"])[2..]
      == if statuses[1] == 204 {
        ["2027-03-01 2027-04-30"]
      } else {
        ["2027-03-01 2027-03-31", "2027-04-01 2027-04-30"]
      }
  })
}

test "of two accountants who add or close the same period at once, the second is told so" {
  with_server(() => {
    accountants = [add_person("cy", "accountant"), add_person("dee", "accountant")]
    added = tasks.map_index(2, i => add_period(accountants[i], "2027-01-31"))
    expect added.map(reply => reply.status()).sorted() == [201, 409]
    expect added.any(reply => reply.status() != 201 and conflict_of(reply) == "overlaps")

    id = admin().get("/periods").int_at("items.0.id")
    expect tasks.map_index(2, i => close(accountants[i], id).status()).sorted() == [200, 409]
  })
}
