// A slow, plain model of one job's books, in cents. It's written from SPEC.md and NOTES.md, and
// calls nothing of the server's. A period is a month's number.

pub type Kind = quote | invoice | credit | write_off | receipt | refund

// A line's `id` is the server's. On a credit, it's that of the line that's credited.
pub data Line { id: Int, rate: Int, net: Int, tax: Int }

pub data Paper {
  id: Int,
  kind: Kind,
  cents: Int = 0,
  month: Int = 0,
  about: Int = 0,
  lines: List<Line> = [],
}

// A voided paper is simply thrown away. `reported` has the net and the tax for each period and
// rate.
pub data Books {
  papers: List<Paper> = [],
  first_open: Int = 1,
  reported: Map<(Int, Int), (Int, Int)> = Map(),
}

pub fn nearest(top: Int, bottom: Int) -> Int {
  if bottom == 0 { 0 } else { (2 * top + bottom) / (2 * bottom) }
}

pub fn Books.all(self, kind: Kind) -> List<Paper> { @papers.filter(paper => paper.kind == kind) }

pub fn Books.sum(self, kind: Kind) -> Int { @all(kind).sum(paper => paper.cents) }

pub fn Books.lines(self) -> List<Line> {
  priced = @all(:quote) + @all(:invoice)
  basis = priced.last() else return []
  credits = @all(:credit).flat_map(paper => paper.lines)
  basis.lines.map(line => {
    own = credits.filter(each => each.id == line.id)
    Line {
      ..line,
      net: line.net - own.sum(each => each.net),
      tax: line.tax - own.sum(each => each.tax),
    }
  })
}

pub fn Books.total(self) -> Int { @lines().sum(line => line.net + line.tax) }

pub fn Books.received(self) -> Int { @sum(:receipt) - @sum(:refund) }

pub fn Books.due(self) -> Int {
  if @all(:invoice).is_empty() { 0 } else { max(@total() - @received() - @sum(:write_off), 0) }
}

pub fn Books.kept(self, receipt: Paper) -> Int {
  receipt.cents - @all(:refund).filter(paper => paper.about == receipt.id).sum(paper => paper.cents)
}

// Each line gets its part rounded down, and the odd cents go to those that lost the most by that.
fn divide(cents: Int, open: [Int]) -> List<Int> {
  whole = open.sum()
  if cents >= whole { return copy open }
  var parts = open.map(each => cents * each / whole)
  losers = List.filled_by(open.size, at => at).sorted_by(at => -(cents * open[at] % whole))
  odd = cents - parts.sum()
  for at in losers[..odd] { parts[at] += 1 }
  parts
}

// Adds the tax on every receipt to the reports, or with a sign of -1, takes it out of them.
fn Books.report(edit self, sign: Int) {
  lines = @lines()
  var paid = List.filled(lines.size, 0)
  for receipt in @all(:receipt).sorted_by(paper => paper.month) {
    open = List.filled_by(lines.size, at => lines[at].net + lines[at].tax - paid[at])
    for at, part in divide(@kept(receipt), open) {
      (line, gross) = (lines[at], lines[at].net + lines[at].tax)
      tax = nearest(line.tax * (paid[at] + part), gross) - nearest(line.tax * paid[at], gross)
      paid[at] += part
      edit sums = @reported.get_or_insert((max(receipt.month, @first_open), line.rate), (0, 0))
      sums = (sums.0 + sign * (part - tax), sums.1 + sign * tax)
    }
  }
}

pub fn Books.change_to(edit self, take papers: List<Paper>) {
  @report(-1)
  @papers = papers
  @report(1)
}

pub fn Books.add(edit self, take paper: Paper) { @change_to(@papers + [paper]) }

pub fn Books.is_lowered(self, id: Int) -> Bool { @papers.any(paper => paper.about == id) }
