// Long random histories, compared with the model.
import json { Json }
import time { Date }
import ../main { with_server }
import ../model
import ../money { Money }
import ./support/calls { add_job, admin, ann, bob }
import ./support/reads { columns, totals_of }
import ./support/history { History, first_day, in_dollars, today }
import ./support/modeled {
  Amounts, Report, expect_balance_as_modeled, expect_entries_as_modeled, expect_reports_as_modeled,
  get, in_order, listed_at,
}

with main

// This needs no model. It's what an accountant would do to check an amount.
fn expect_entries_to_add_up(period: Int) {
  (report, path) = (get<Report>("/periods/{period}"), "/periods/{period}/entries?")
  expect amounts_listed_at(path) == report.amounts.value
  for each in report.rates {
    expect amounts_listed_at("{path}rate={each.rate}&") == each.amounts.value
  }
}

fn amounts_listed_at(path: Str) -> Amounts {
  (all, corrections) = (listed_at(path), listed_at("{path}is_correction=true&"))
  expect corrections == all.filter(entry => entry.corrects_period_id is not none)
  expect in_order(corrections + listed_at("{path}is_correction=false&")) == all
  Amounts {
    net: all.sum(entry => entry.net),
    tax: all.sum(entry => entry.tax),
    corrected_net: corrections.sum(entry => entry.net),
    corrected_tax: corrections.sum(entry => entry.tax),
  }
}

test "a random history is reported as the model says, and adds up to the tax once it's paid" {
  set_time_limit(5m)
  seed = each(0..12)
  with_server(() => {
    var history = History([model.Job { id: add_job() }, model.Job { id: add_job() }], seed)
    for step in 0..110 {
      at = history.rng.below(2)
      _ = match history.rng.below(20) {
        0 | 1 => some(history.add_period(1 + history.rng.below(25)))
        2 => history.try_closing()
        3 => if history.rng.below(2) == 0 {
          history.try_deleting_period()
        } else {
          history.try_closing()
        }
        else => history.try_document(at, if step < 25 + 20 * at { :quote } else { :invoice })
      }

      expect_balance_as_modeled(history.books.jobs[at])
      expect_reports_as_modeled(history.books)
      if step % 20 == 10 { expect_entries_as_modeled(history.books) }
    }

    history.add_period(today + 1 - first_day)
    for at, job in copy history.books.jobs {
      _ = history.try_receipt(at, max(job.total() - job.received(), 1))
    }

    books = history.books
    expect_reports_as_modeled(books)
    expect_entries_as_modeled(books)
    for period in books.periods { expect_entries_to_add_up(period.id) }
    reported =
      books.periods.sum(period => get<Report>("/periods/{period.id}").amounts.value.tax.units)
    expect reported == books.jobs.flat_map(job => job.lines()).sum(line => line.tax)
  })
}

data Dated is Json { kind: Text, id: Int, date: Date, amount: Money, voided_by: Int? = none }
data DatedItems is Json { items: List<Dated> }

fn kept_by(day: Int, items: [Dated]) -> Int {
  items.filter(each => each.voided_by is none and each.date.day_number() <= day).sum(each => {
    match each.kind[..] {
      "payment" | "receipt" => each.amount.units
      "refund" | "transfer" => -each.amount.units
      else => 0
    }
  })
}

// This needs no model. It's what an accountant would do to check the books against the bank.
fn expect_money_to_be_real(customer: Int) {
  jobs = columns(admin().get("/jobs?customer_id={customer}"), ["id"])
  documents = jobs.flat_map(job => get<DatedItems>("/jobs/{job}/documents?limit=100").items)
  bank = get<DatedItems>("/customers/{customer}/money?limit=100").items
  for day in first_day - 1..=today + 1 { expect kept_by(day, documents) == kept_by(day, bank) }
  expect totals_of(customer).starts_with("{in_dollars(kept_by(today + 1, bank))} ")

  // On each job, nothing is left of money that isn't in the bank.
  for job in jobs {
    left = listed_at("/jobs/{job}/entries?").filter(entry => not bank.any(each => {
      if entry.payment_id is some(id) {
        each.kind == "payment" and each.id == id
      } else {
        each.kind == "receipt" and each.id == entry.first_receipt_id
      }
    }))

    for _, entries in left.group_by(entry => (entry.first_receipt_id, entry.effective_on)) {
      expect entries.sum(entry => entry.tax) == 0 and entries.sum(entry => entry.gross) == 0
    }
  }
}

test "a random history of payments and transfers is as the model says, and agrees with the bank" {
  set_time_limit(5m)
  (seed, has_corrections) = (each(0..8), each(false, true))
  with_server(() => {
    jobs = [("Ann", ann), ("Bob", bob), ("Ann", ann), ("Ann", ann)].map(
      ((name, customer)) => model.Job { id: add_job(name), customer }
    )
    var history = History(jobs, seed)
    for _ in 0..3 { history.add_period(24) }
    for step in 0..140 {
      at = history.rng.below(4)
      pricing: model.Kind = if step < 15 * at { :quote } else { :invoice }
      _ = match history.rng.below(12) {
        0 | 1 => history.try_payment(at, history.any_cents(), has_parts: history.rng.below(3) == 0)
        2 | 3 | 4 => history.try_transfer(at)
        5 => history.try_voiding_payment(at)
        6 => history.try_void(at, only_transfers: true)
        7 => history.try_pricing(at, pricing)
        else => history.try_document(at, pricing)
      }

      if has_corrections and history.rng.below(3) == 0 { history.try_correcting(at) }
      if step % 50 == 49 { _ = history.try_closing() }
      expect_balance_as_modeled(history.books.jobs[at])
      if step % 35 == 34 {
        expect_reports_as_modeled(history.books)
        expect_entries_as_modeled(history.books)
        for customer in [ann, bob] { expect_money_to_be_real(customer) }
      }
    }
  })
}
