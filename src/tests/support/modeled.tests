// Compares what the server shows with the model's books.
import format { Flat }
import json { Json }
import time { Date }
import ../../model { Books }
import ../../money { Money, Percent }
import ./calls { admin }
import ./reads { balance_of }
import ./history { in_dollars, rates }

pub data Amounts is Json { net: Money, tax: Money, corrected_net: Money, corrected_tax: Money }
pub data RateAmounts is Json { rate: Percent, amounts: Flat<Amounts> }
pub data Report is Json { amounts: Flat<Amounts>, rates: List<RateAmounts> }

pub fn get<T: Json + Owned>(path: Str) -> T {
  json.try_decode<T>(admin().get(path).body) else panic("the reply has these fields")
}

fn amounts_of(entries: [model.Entry]) -> Flat<Amounts> {
  corrections = entries.filter(entry => entry.is_correction)
  Flat(Amounts {
    net: Money.units(entries.sum(entry => entry.share.net)),
    tax: Money.units(entries.sum(entry => entry.share.tax)),
    corrected_net: Money.units(corrections.sum(entry => entry.share.net)),
    corrected_tax: Money.units(corrections.sum(entry => entry.share.tax)),
  })
}

pub fn expect_reports_as_modeled(books: Books) {
  for period in books.periods {
    entries = books.entries_in(period)
    by_rate = rates.filter_map(rate => {
      own = entries.filter(entry => entry.share.rate == rate)
      if own.is_empty() { return none }
      RateAmounts { rate: Percent.units(rate), amounts: amounts_of(own) }
    })

    expect get<Report>("/periods/{period.id}")
      == Report { amounts: amounts_of(entries), rates: by_rate }
  }
}

pub data Listed is Json {
  cause_id: Int,
  receipt_id: Int,
  line_id: Int,
  job_id: Int,
  first_receipt_id: Int,
  payment_id: Int?,
  received_on: Date,
  effective_on: Date,
  booked_on: Date,
  period_id: Int?,
  corrects_period_id: Int?,
  rate: Percent,
  net: Money,
  tax: Money,
  gross: Money,
}

pub fn in_order(entries: [Listed]) -> List<Listed> {
  entries.sorted_by(entry => (entry.cause_id, entry.receipt_id, entry.line_id, entry.effective_on))
}

data Listing is Json { items: List<Listed>, next: Text? }

// Returns the entries on every page. `path` ends with `?` or `&`.
pub fn listed_at(path: Str) -> List<Listed> {
  var page = get<Listing>("{path}limit=25"), items = copy page.items
  while page.next is some(next) {
    page = get<Listing>("{path}limit=25&after={next}")
    items.extend(page.items)
  }

  in_order(items)
}

fn as_listed(books: Books, entries: [model.Entry]) -> List<Listed> {
  listed = entries.map(entry => {
    share = entry.share
    own_period = books.period_of(entry.effective_on).map(period => period.id)
    Listed {
      cause_id: entry.cause,
      receipt_id: share.receipt,
      line_id: share.line,
      job_id: entry.job,
      first_receipt_id: share.first_receipt,
      payment_id: share.payment,
      received_on: Date.from_day_number(share.received_on),
      effective_on: Date.from_day_number(entry.effective_on),
      booked_on: Date.from_day_number(entry.booked_on),
      period_id: books.period_of(entry.booked_on).map(period => period.id),
      corrects_period_id: if entry.is_correction { own_period } else { none },
      rate: Percent.units(share.rate),
      net: Money.units(share.net),
      tax: Money.units(share.tax),
      gross: Money.units(share.net + share.tax),
    }
  })

  in_order(listed)
}

pub fn expect_entries_as_modeled(books: Books) {
  for job in books.jobs {
    own = books.entries.filter(entry => entry.job == job.id)
    expect listed_at("/jobs/{job.id}/entries?") == as_listed(books, own)
  }

  for period in books.periods {
    expect listed_at("/periods/{period.id}/entries?") == as_listed(books, books.entries_in(period))
  }
}

pub fn expect_balance_as_modeled(job: model.Job) {
  paid = min(job.received(), job.total())
  modeled = [
    job.total(),
    job.lines().sum(line => line.tax),
    paid,
    job.shares().sum(share => share.tax),
    job.received() - paid,
    job.due(),
    job.written_off(),
  ]

  fields = ["total", "tax", "paid", "tax_collected", "held", "due", "written_off"]
  expect balance_of(job.id, fields) == modeled.map(in_dollars).join(" ")
}
