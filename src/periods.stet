// Reporting periods. They follow each other without a gap, and are closed in order. A period's
// entries are those that are booked on one of its days.
import error
import format
import json { Json }
import sql { Row }
import time { Date }
import server/db { Page, Tx }
import server/http { Created, SignedIn }
import server/owned
import server/row
import server/verbs { Verbs }
import ./access { Accountant }
import ./entries { is_correction }
import ./money { Money, Rate }

pub fn add_routes(edit router: http.Router<Text>) {
  router.read("GET /periods", list_periods)
  router.change("POST /periods", add_period)
  router.query("GET /periods/:id", show_period)
  router.change("POST /periods/:id/close", close_period)
  router.change("DELETE /periods/:id", delete_period)
}

pub data Period is Row {
  id: Int,
  starts_on: Date?,  // The first period has none, so that no receipt is too early to be reported.
  ends_on: Date,
  closed_at: Moment?,
  closed_by: Int?,
}

Period is Json { writes_null = true }

pub fn find(edit tx: Tx, id: Int) -> Period { error.found(tx.find<Period>(access.periods(), id)) }

fn last_end(edit tx: Tx) -> Date? {
  tx.one<Date>("select ends_on from {access.periods()} order by ends_on desc limit 1")
}

// Returns the last day of the last period that's closed, which stays so until the commit.
pub fn closed_through(edit tx: Tx) -> Date? {
  access.hold_periods(edit tx)
  tx.one<Date>("""
    select ends_on from {access.periods()} where closed_at is not null order by ends_on desc limit 1
    """)
}

// Returns the day that an entry is reported on. That's its effective day, unless that day is
// closed. Then it's the first day that isn't.
pub fn booking_day(day: Date, closed: Date?) -> Date {
  claim if closed is some(last) and day <= last {
    result.day_number() == last.day_number() + 1
  } else {
    result == day
  }

  claim if closed is some(last) { result > last }

  if closed is some(last) and day <= last {
    return last.plus_days(1) else panic("a closed period has ended, so a day follows it")
  }

  day
}

fn list_periods(_: SignedIn<Text>, paging: owned.Wanted<100>) -> Page<Period> {
  db.page<Period>(access.periods(), "ends_on", paging.page())
}

data NewPeriod is Json { ends_on: Date }

fn add_period(by: Accountant, edit tx: Tx, new: NewPeriod) -> Created<Period> {
  var starts_on: Date? = none
  if last_end(edit tx) is some(last) {
    if new.ends_on <= last {
      fail error.conflict("a new period has to end after the last one", code: "overlaps")
    }

    starts_on = last.plus_days(1) else panic("the new period ends later")
  }

  Created(row.required(tx.execute_one<Period>("""
    insert into {access.periods_to_change(by)} (starts_on, ends_on)
    values ({starts_on}, {new.ends_on}) returning *
    """)))
}

fn find_open(edit tx: Tx, id: Int) -> Period {
  period = find(edit tx, id)
  if period.closed_at is not none { fail error.conflict("this period is closed", code: "closed") }
  period
}

// This is for one that was given the wrong end. Its entries stay, for whichever takes its place.
fn delete_period(by: Accountant, edit tx: Tx, id: Int) {
  if last_end(edit tx) != find_open(edit tx, id).ends_on {
    fail error.conflict("only the last period can be deleted", code: "not_last")
  }

  tx.must_change("delete from {access.periods_to_change(by)} where id = {id}")
}

fn close_period(by: Accountant, edit tx: Tx, id: Int) -> Report {
  period = find_open(edit tx, id)
  if period.ends_on >= time.date(Clock.now()) {
    fail error.conflict("this period hasn't ended", code: "not_ended")
  }

  if period.starts_on is some(start) and closed_through(edit tx) != start.plus_days(-1) {
    fail error.conflict("an earlier period is still open", code: "earlier_open")
  }

  tx.must_change("""
    update {access.periods_to_change(by)} set closed_at = now(), closed_by = {by.account_id}
    where id = {id}
    """)

  // Nobody is adding an entry while an accountant has the periods, so this is the final report.
  report(edit tx, id)
}

// `net` and `tax` are what to report. They include the corrections to closed periods.
data Amounts is Json, Row { net: Money, tax: Money, corrected_net: Money, corrected_tax: Money }

data RateAmounts is Json, Row { rate: Rate, amounts: format.Flat<Amounts> }

data Report is Json {
  period: format.Flat<Period>,
  amounts: format.Flat<Amounts>,
  rates: List<RateAmounts>,
}

fn show_period(_: SignedIn<Text>, edit tx: Tx, id: Int) -> Report { report(edit tx, id) }

fn report(edit tx: Tx, id: Int) -> Report {
  period = find(edit tx, id)
  rates = tx.all<RateAmounts>("""
    select line.rate,
      coalesce(sum(entry.gross - entry.tax), 0) as net,
      coalesce(sum(entry.tax), 0) as tax,
      coalesce(sum(entry.gross - entry.tax) filter (where {is_correction}), 0) as corrected_net,
      coalesce(sum(entry.tax) filter (where {is_correction}), 0) as corrected_tax
    from {access.entries()}
    join {access.lines()} on line.id = entry.line_id
    join {access.documents()} receipt on receipt.id = entry.receipt_id
    where entry.booked_on between coalesce({period.starts_on}::date, '-infinity') and {period.ends_on}
    group by line.rate order by line.rate
    """)

  amounts = Amounts {
    net: rates.sum(each => each.amounts.value.net),
    tax: rates.sum(each => each.amounts.value.tax),
    corrected_net: rates.sum(each => each.amounts.value.corrected_net),
    corrected_tax: rates.sum(each => each.amounts.value.corrected_tax),
  }

  Report { period: format.Flat(period), amounts: format.Flat(amounts), rates }
}
