// A slow, plain model of the books, in cents. It's written from SPEC.md and NOTES.md, and calls
// nothing of the server's. Every id is the server's, and a day is a day's number.

pub type Kind = quote | deposit | invoice | credit | write_off | receipt | refund

// On a credit, `id` is that of the line that's credited. `rate` is in millionths.
pub data Line { id: Int, rate: Int, net: Int, tax: Int }

// A transfer is a refund that has a `made` receipt on another job.
pub data Paper {
  id: Int,
  kind: Kind,
  cents: Int = 0,
  day: Int = 0,
  about: Int = 0,
  lines: List<Line> = [],
  made: Int? = none,
  origin: Int? = none,  // the first receipt, if a transfer made this one
  payment: Int? = none,
}

// A voided paper is simply thrown away.
pub data Job { id: Int, customer: Int = 1, papers: List<Paper> = [] }

pub fn nearest(top: Int, bottom: Int) -> Int {
  if bottom == 0 { 0 } else { (2 * top + bottom) / (2 * bottom) }
}

// The rest of the line is to be taxed at its rate, as far as a credit of this size can see to that.
pub fn Line.tax_to_credit(self, net: Int) -> Int {
  (@tax - nearest((@net - net) * @rate, 1_000_000)).clamp(0, net)
}

pub fn Job.all(self, kind: Kind) -> List<Paper> { @papers.filter(paper => paper.kind == kind) }

pub fn Job.sum(self, kind: Kind) -> Int { @all(kind).sum(paper => paper.cents) }

fn Job.basis(self) -> Paper? { copy (@all(:quote) + @all(:invoice)).last() }

pub fn Job.lines(self) -> List<Line> {
  basis = @basis() else return []
  credits = @all(:credit).flat_map(paper => paper.lines)
  basis.lines.map(line => {
    own = credits.filter(each => each.id == line.id)
    Line {
      ..line,
      net: line.net - own.sum(each => each.net),
      tax: line.tax - own.sum(each => each.tax),
    }
  })
}

pub fn Job.total(self) -> Int { @lines().sum(line => line.net + line.tax) }

pub fn Job.received(self) -> Int { @sum(:receipt) - @sum(:refund) }

pub fn Job.is_invoiced(self) -> Bool { not @all(:invoice).is_empty() }

pub fn Job.takes_money_of(self, customer: Int) -> Bool {
  @customer == customer and not @lines().is_empty()
}

// Whether a payment or a transfer has put money on it, or taken any off.
pub fn Job.shares_money(self) -> Bool {
  @papers.any(paper => (paper.payment else paper.origin else paper.made) is not none)
}

pub fn Job.due(self) -> Int {
  asked = if @is_invoiced() { @total() - @sum(:write_off) } else { min(@sum(:deposit), @total()) }
  max(asked - @received(), 0)
}

pub fn Job.written_off(self) -> Int { min(@sum(:write_off), max(@total() - @received(), 0)) }

pub fn Job.kept(self, receipt: Paper) -> Int {
  receipt.cents - @all(:refund).filter(paper => paper.about == receipt.id).sum(paper => paper.cents)
}

// Each line gets its cents rounded down, and the odd cents go to those that lost the most by that.
fn divide(cents: Int, open: [Int]) -> List<Int> {
  whole = open.sum()
  if cents >= whole { return copy open }
  var amounts = open.map(each => cents * each / whole)
  losers = List.filled_by(open.size, at => at).sorted_by(at => -(cents * open[at] % whole))
  odd = cents - amounts.sum()
  for at in losers[..odd] { amounts[at] += 1 }
  amounts
}

pub fn Job.is_lowered(self, id: Int) -> Bool { @papers.any(paper => paper.about == id) }

// Returns the invoice that would come back if this paper were voided.
pub fn Job.restored_by(self, id: Int) -> Int? {
  invoices = @all(:invoice).map(paper => paper.id)
  if invoices.size > 1 and invoices.last() == id { invoices[invoices.size - 2] } else { none }
}

pub fn Job.as_of(self, day: Int) -> Job {
  Job {
    id: @id,
    papers: @papers.filter(
      paper => paper.kind is not :receipt | :refund | :credit or paper.day <= day
    ),
  }
}

// What one receipt pays of one line.
pub data Share {
  receipt: Int,
  first_receipt: Int,
  payment: Int?,
  received_on: Int,
  line: Int,
  rate: Int,
  net: Int,
  tax: Int,
}

pub fn Job.shares(self) -> List<Share> {
  lines = @lines()
  var paid = List.filled(lines.size, 0), shares = List<Share>()
  for receipt in @all(:receipt).sorted_by(paper => (paper.day, paper.id)) {
    open = List.filled_by(lines.size, at => lines[at].net + lines[at].tax - paid[at])
    for at, cents in divide(@kept(receipt), open) {
      (line, gross) = (lines[at], lines[at].net + lines[at].tax)
      tax = nearest(line.tax * (paid[at] + cents), gross) - nearest(line.tax * paid[at], gross)
      paid[at] += cents
      shares.push(Share {
        receipt: receipt.id,
        first_receipt: receipt.origin else receipt.id,
        payment: receipt.payment,
        received_on: receipt.day,
        line: line.id,
        rate: line.rate,
        net: cents - tax,
        tax,
      })
    }
  }

  shares
}

// ## The business

pub data Period { id: Int, ends_on: Int, is_closed: Bool = false }

pub data Entry {
  job: Int,
  cause: Int,
  effective_on: Int,
  booked_on: Int,
  is_correction: Bool,
  share: Share,
}

pub data Books { jobs: List<Job>, periods: List<Period> = [], entries: List<Entry> = [] }

pub fn Books.period_of(self, day: Int) -> Period? {
  copy @periods.first_where(period => day <= period.ends_on)
}

// Gives the job at `at` these papers. Then it goes through the days, and adds whatever makes the
// entries up to each come to the job's shares as of that day.
pub fn Books.change(edit self, at: Int, cause: Int, take papers: List<Paper>) {
  days = Set.of((@jobs[at].papers + papers).map(paper => paper.day)).keys().sorted()
  @jobs[at].papers = papers
  job = copy @jobs[at]
  for day in days {
    reported = @entries.filter(entry => entry.job == job.id and entry.effective_on <= day)
    for share in changes(reported.map(entry => entry.share), job.as_of(day).shares()) {
      var booked_on = day
      while @period_of(booked_on) is some(period) and period.is_closed { booked_on += 1 }
      is_correction = @period_of(day) is some(own) and own.is_closed
      @entries.push(Entry {
        job: job.id,
        cause,
        effective_on: day,
        booked_on,
        is_correction,
        share,
      })
    }
  }
}

fn changes(before: List<Share>, after: List<Share>) -> List<Share> {
  var sums = Map<(Int, Int), Share>()
  for (sign, shares) in [(-1, before), (1, after)] {
    for share in shares {
      edit sum = sums.get_or_insert((share.receipt, share.line), Share { ..share, net: 0, tax: 0 })
      sum.net += sign * share.net
      sum.tax += sign * share.tax
    }
  }

  sums.values().filter(share => share.net != 0 or share.tax != 0)
}

pub fn Books.add(edit self, at: Int, take paper: Paper) {
  @change(at, paper.id, @jobs[at].papers + [paper])
}

pub fn Books.entries_in(self, period: Period) -> List<Entry> {
  @entries.filter(entry => @period_of(entry.booked_on) == period)
}

// Returns the position and the cents of each job that a payment without parts would pay.
pub fn Books.split(self, customer: Int, cents: Int) -> List<(Int, Int)> {
  own = List
    .filled_by(@jobs.size, at => at)
    .filter(at => @jobs[at].customer == customer)
    .sorted_by(at => (@jobs[at].basis()?.day else 0, @jobs[at].id))
  dues = own.map(at => (at, @jobs[at].due())).filter(debt => debt.1 > 0)
  write_offs = own.map(at => (at, @jobs[at].written_off())).filter(debt => debt.1 > 0)
  (last, _) = (dues.last() else write_offs.last()) else return []

  var amounts = List.filled(@jobs.size, 0), left = cents
  for (at, most) in dues + write_offs + [(last, cents)] {
    paid = min(left, most)
    amounts[at] += paid
    left -= paid
  }

  own.map(at => (at, amounts[at])).filter(part => part.1 > 0)
}

// Returns each paper that passes `test`, with its job's position.
pub fn Books.papers_where(self, test: fn(Paper) -> Bool) -> List<(Int, Paper)> {
  var found = List<(Int, Paper)>()
  for at, job in @jobs {
    for paper in job.papers {
      if test(paper) { found.push((at, paper)) }
    }
  }

  found
}
