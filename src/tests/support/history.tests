// Sends random requests, and does the same to the model.
import random
import time { Date }
import server/scenarios { Reply, TestClient }
import ../../model { Books, Paper }
import ./calls {
  add_period, add_person, admin, ann, ask_deposit, bob, close, credit, invoice, move_to, pay,
  pay_dues, quote, receive, refund, transfer, void, void_payment, write_off,
}
import ./reads { balance_of, conflict_of, parts_of }

pub fn in_dollars(cents: Int) -> Text { "{cents / 100}.{(cents % 100).zero_pad(2)}" }

fn in_percent(rate: Int) -> Text { "{rate / 10_000}.{(rate % 10_000).zero_pad(4)}" }

fn as_date(day: Int) -> Text { "{Date.from_day_number(day)}" }

pub const today: Int = Date { year: 2027, month: 3, day: 1 }.day_number()
pub const first_day = today - 70
pub const rates = [0, 1, 50_000, 72_500, 88_750, 200_000, 999_999, 1_000_000]

// Returns the new document's id, if the model says that it's allowed.
fn accepted(reply: Reply, is_allowed: Bool) -> Int? {
  expect reply.status() == if is_allowed { 201 } else { 409 }
  if is_allowed { reply.int_at("id") } else { none }
}

// Each `try_` method sends one request, and does the same to the model if that allows it. `at` is
// a job's position in the model.
pub data History { books: Books, rng: random.Rng, bo: TestClient, cy: TestClient }

pub fn History.new(take jobs: List<model.Job>, seed: Int) -> History {
  History {
    books: Books { jobs },
    rng: random.new(seed),
    bo: add_person("bo", "bookkeeper"),
    cy: add_person("cy", "accountant"),
  }
}

// Tiny amounts make for ties and odd cents.
pub fn History.any_cents(edit self) -> Int {
  most = if @rng.below(3) == 0 { 9 } else { 9000 }
  1 + @rng.below(most)
}

// Half are a period's last day or the day after, so that receipts often share a day too.
fn History.any_day(edit self) -> Int {
  if @rng.below(2) == 0 and @rng.choice(@books.periods).map(each => each.ends_on) is some(end) {
    return min(end + @rng.below(2), today + 1)
  }

  first_day + @rng.below(today + 2 - first_day)
}

pub fn History.try_pricing(edit self, at: Int, kind: model.Kind) -> ()? {
  job = copy @books.jobs[at]
  var lines = List<model.Line>()
  for _ in 0..1 + @rng.below(4) {
    (net, rate) = (@any_cents() - 1, rates[@rng.below(rates.size)])
    lines.push(model.Line { id: 0, rate, net, tax: model.nearest(net * rate, 1_000_000) })
  }

  texts = lines.map(line => (in_dollars(line.net), in_percent(line.rate)))
  sent = texts.map(pair => (pair.0[..], pair.1[..]))
  replaces = job.all(:invoice).last().map(paper => paper.id)
  day = @any_day()
  date = as_date(day)
  reply = if kind == :quote {
    quote(job.id, sent, date)
  } else {
    invoice(job.id, sent, replaces, date)
  }

  is_allowed = if replaces is some(current) {
    kind == :invoice and not job.is_lowered(current)
  } else {
    true
  }

  id = try accepted(reply, is_allowed)
  for i in 0..lines.size { lines[i].id = reply.int_at("lines.{i}.id") }
  @books.add(at, Paper { id, kind, day, lines })
}

pub fn History.try_deposit(edit self, at: Int) -> ()? {
  (job, cents) = (copy @books.jobs[at], @any_cents())
  is_allowed = not job.is_invoiced() and job.sum(:deposit) + cents <= job.total()
  id = try accepted(ask_deposit(job.id, in_dollars(cents)), is_allowed)
  @books.add(at, Paper { id, kind: :deposit, cents })
}

fn History.try_credit(edit self, at: Int) -> ()? {
  job = copy @books.jobs[at]
  about = try job.all(:invoice).last().map(paper => paper.id)
  var left = job.lines(), lines = List<model.Line>(), is_allowed = true
  @rng.shuffle(edit left)
  for line in left.first_items(1 + @rng.below(2)) {
    net = if @rng.below(3) == 0 { max(line.net, 1) } else { @any_cents() }
    is_allowed = is_allowed and net <= line.net
    lines.push(model.Line { ..line, net, tax: line.tax_to_credit(net) })
  }

  texts = lines.map(line => (line.id, in_dollars(line.net)))
  earliest = try job.all(:invoice).map(paper => paper.day).min()
  day = if @rng.below(6) == 0 { @any_day() } else { max(@any_day(), earliest - @rng.below(5) / 4) }
  reply = credit(job.id, texts.map(pair => (pair.0, pair.1[..])), as_date(day))
  expect reply.contains("before_invoice") == (is_allowed and day < earliest)
  id = try accepted(reply, is_allowed and day >= earliest)
  @books.add(at, Paper { id, kind: :credit, day, about, lines })
}

pub fn History.try_write_off(edit self, at: Int, cents: Int) -> ()? {
  job = copy @books.jobs[at]
  about = try job.all(:invoice).last().map(paper => paper.id)
  id = try accepted(write_off(job.id, in_dollars(cents)), cents <= job.due())
  @books.add(at, Paper { id, kind: :write_off, cents, about })
}

pub fn History.try_receipt(edit self, at: Int, cents: Int) -> ()? {
  (job, day) = (copy @books.jobs[at], @any_day())
  reply = receive(@bo, job.id, in_dollars(cents), as_date(day))
  id = try accepted(reply, not job.lines().is_empty())
  @books.add(at, Paper { id, kind: :receipt, cents, day })
}

fn History.try_refund(edit self, at: Int) -> ()? {
  job = copy @books.jobs[at]
  receipt = copy try @rng.choice(job.all(:receipt))
  cents = if @rng.below(4) == 0 { max(job.kept(receipt), 1) } else { @any_cents() }
  day = if @rng.below(2) == 0 { today + 1 } else { @any_day() }
  reply = refund(@bo, job.id, receipt.id, in_dollars(cents), as_date(day))
  id = try accepted(reply, cents <= job.kept(receipt) and day >= receipt.day)
  @books.add(at, Paper { id, kind: :refund, cents, day, about: receipt.id })
}

pub fn History.try_void(edit self, at: Int, only_transfers: Bool = false) -> ()? {
  papers = @books.jobs[at].papers.filter(each => not only_transfers or each.made is not none)
  paper = copy try @rng.choice(papers)
  voided = @books.papers_where(each => each.id == paper.id or each.id == paper.made)
  is_part = paper.payment is not none or paper.origin is not none
  by = if paper.kind is :receipt | :refund { copy @bo } else { admin() }
  restored = @books.jobs[at].restored_by(paper.id)
  restores = match @rng.below(8) {
    0 => @rng.choice(@books.jobs[at].papers).map(each => each.id)
    1 | 2 => none
    else => restored
  }

  (reply, may_void) = (void(by, paper.id, restores), not is_part and @may_void(voided))
  if may_void and restores != restored {
    expect conflict_of(reply) == if restores is none { "would_restore" } else { "not_replaced" }
  } else {
    expect not reply.contains("would_restore") and not reply.contains("not_replaced")
  }

  _ = try accepted(reply, may_void and restores == restored)
  @throw_away(voided)
}

fn without(job: model.Job, paper: Paper) -> model.Job {
  model.Job { ..job, papers: job.papers.filter(each => each.id != paper.id) }
}

fn History.may_void(self, voided: [(Int, Paper)]) -> Bool {
  voided.all(((at, paper)) => {
    after = without(@books.jobs[at], paper)
    not after.is_lowered(paper.id) and (after.received() == 0 or not after.lines().is_empty())
  })
}

fn History.throw_away(edit self, voided: [(Int, Paper)]) {
  for (at, paper) in voided {
    cause = admin().get("/documents/{paper.id}").int_at("voided_by")
    @books.change(at, cause, without(@books.jobs[at], paper).papers)
  }
}

// The customer is that of the job at `at`. With parts, another job gets some cents too.
pub fn History.try_payment(edit self, at: Int, first_cents: Int, has_parts: Bool) -> ()? {
  (jobs, day) = (copy @books.jobs, @any_day())
  customer = jobs[at].customer
  var cents = first_cents, parts = @books.split(customer, cents)
  reply = if not has_parts {
    pay_dues(@bo, in_dollars(cents), as_date(day), customer)
  } else {
    parts = [(at, cents), ((at + 1 + @rng.below(jobs.size - 1)) % jobs.size, @any_cents())]
    cents += parts[1].1
    texts = parts.map(part => (jobs[part.0].id, in_dollars(part.1)))
    pay(@bo, in_dollars(cents), texts.map(pair => (pair.0, pair.1[..])), as_date(day), customer)
  }

  is_allowed = not parts.is_empty() and parts.all(part => jobs[part.0].takes_money_of(customer))
  payment = try accepted(reply, is_allowed)
  expect parts_of(reply) == parts.map(part => "{jobs[part.0].id} {in_dollars(part.1)}")
  for i, part in parts {
    id = reply.int_at("receipts.{i}.id")
    @books.add(part.0, Paper { id, kind: :receipt, cents: part.1, day, payment })
  }
}

pub fn History.try_voiding_payment(edit self, at: Int) -> ()? {
  payment = try @rng.choice(@books.jobs[at].papers.filter_map(paper => paper.payment)).map(id => id)
  voided = @books.papers_where(each => each.payment == payment and each.origin is none)
  _ = try accepted(void_payment(@bo, payment), @may_void(voided))
  @throw_away(voided)
}

pub fn History.try_transfer(edit self, at: Int) -> ()? {
  to = (at + 1 + @rng.below(@books.jobs.size - 1)) % @books.jobs.size
  (job, other) = (copy @books.jobs[at], copy @books.jobs[to])
  receipt = copy try @rng.choice(job.all(:receipt))
  cents = 1 + @rng.below(job.kept(receipt) + 1)
  day = max(@any_day(), receipt.day - @rng.below(5) / 4)
  reply = transfer(@bo, job.id, receipt.id, other.id, in_dollars(cents), as_date(day))
  is_allowed =
    cents <= job.kept(receipt) and day >= receipt.day and other.takes_money_of(job.customer)
  id = try accepted(reply, is_allowed)

  made = reply.int_at("to_receipt_id")
  @books.add(at, Paper { id, kind: :refund, cents, day, about: receipt.id, made })
  @books.add(to, Paper { ..receipt, id: made, cents, day, origin: receipt.origin else receipt.id })
}

// Gives the job to the other customer. The model's papers and entries stay as they are.
pub fn History.try_correcting(edit self, at: Int) {
  edit job = @books.jobs[at]
  (name, customer) = if job.customer == ann { ("Bob", bob) } else { ("Ann", ann) }
  expect move_to(job.id, name).status() == if job.shares_money() { 409 } else { 200 }
  if not job.shares_money() { job.customer = customer }
  expect balance_of(job.id, ["customer_id"]) == "{job.customer}"
}

pub fn History.try_document(edit self, at: Int, pricing: model.Kind) -> ()? {
  match @rng.below(12) {
    0 | 1 => @try_pricing(at, pricing)
    2 | 3 => if pricing == :quote { @try_deposit(at) } else { @try_credit(at) }
    4 => @try_write_off(at, @any_cents())
    5 => @try_refund(at)
    6 | 7 => @try_void(at)
    8 => if @rng.below(2) == 0 { @try_deposit(at) } else { @try_refund(at) }
    else => @try_receipt(at, 1 + @any_cents() / 2)
  }
}

pub fn History.add_period(edit self, days: Int) {
  ends_on = (@books.periods.last().map(last => last.ends_on) else first_day) + days
  id = add_period(@cy, as_date(ends_on)).int_at("id")
  @books.periods.push(model.Period { id, ends_on })
}

pub fn History.try_deleting_period(edit self) -> ()? {
  last = copy try @books.periods.last()
  expect @cy.delete("/periods/{last.id}").status() == if last.is_closed { 409 } else { 204 }
  if not last.is_closed { _ = @books.periods.pop() }
}

pub fn History.try_closing(edit self) -> ()? {
  edit period = try @books.periods.first_where(each => not each.is_closed)
  period.is_closed = period.ends_on < today
  expect close(@cy, period.id).status() == if period.is_closed { 200 } else { 409 }
}
