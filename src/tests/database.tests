// What the database refuses, whoever asks.
import sql
import server/db
import server/scenarios { TestClient }
import server/test_db
import ../main { with_server }
import ./support/calls {
  add_job, ann, ask_deposit, bob, close, credit, invoice, pay, quote, receive, refund, transfer,
  void, void_payment,
}
import ./support/setups { months_of_2027, open_books, open_customers, pay_in_march }
import ../database/rules

with main

// Returns why the database refuses to commit the statements, which names the rule that they break.
fn refusal_of_all(statements: [sql.Statement]) -> Text {
  with db.Pool = db.new_pool(), db.Db = test_db.of_scene() {
    db.transaction(tx => for each in statements { tx.execute(each) }) catch e {
      return "{e.detail()}"
    }
  }

  ""
}

fn refusal_of(statement: sql.Statement) -> Text { refusal_of_all([statement]) }

fn is_refused(statement: sql.Statement) -> Bool { not refusal_of(statement).is_empty() }

fn entry_of(
  receipt: Int,
  line: Int,
  cause: Int,
  day: Str = "2027-01-15",
  deferred_to: Str? = none,
  tax: Int = 0,
) -> sql.Statement {
  """
    insert into entry (job_id, receipt_id, line_id, cause_id, deferred_to, booked_on, gross, tax)
    values (1, {receipt}, {line}, {cause}, {deferred_to}::text::date, {day}::text::date, 0, {tax})
    """
}

fn closing(period: Int, by: Int) -> sql.Statement {
  "update period set closed_at = now(), closed_by = {by} where id = {period}"
}

// Several rules overlap, so each is named, or the loss of one wouldn't be noticed.
test "the database keeps the record, and a closed period, as they are" {
  with_server(() => {
    ((bo, cy), job) = (open_books(months_of_2027), add_job())
    _ = invoice(job, [("100", "20"), ("0", "0")])
    _ = receive(bo, job, "120")
    _ = close(cy, 1)

    expect not is_refused("update job set title = 'Bathroom'")
    expect refusal_of("update document set amount = 1").contains("document_is_final")
    expect refusal_of("update line set rate = 5").contains("line_is_final")
    expect refusal_of("delete from line where id = 2").contains("line_is_kept")
    expect refusal_of("update entry set booked_on = '2027-02-01'").contains("entry_is_final")
    expect is_refused("delete from entry")
    expect refusal_of("update period set closed_at = null").contains("closed_period_is_final")
    expect refusal_of("delete from period").contains("closed_period_is_kept")
    expect refusal_of("update period set starts_on = '2027-01-31' where id = 2")
      .contains("period_daterange_excl")
    expect refusal_of("update job set tax = 21").contains("paid_in_full_is_taxed_in_full")
    expect refusal_of("update job set held = 1").contains("no_money_is_lost")
    expect refusal_of("update job set total = 121, tax = 19").contains("tax_comes_from_money")

    expect not is_refused(entry_of(2, 1, 2, "2027-02-01"))
    expect refusal_of("delete from entry where gross = 0").contains("entry_is_kept")
    expect is_refused(entry_of(2, 1, 2, "2027-01-31"))
    expect refusal_of(entry_of(2, 1, 2, "2027-02-01", tax: 1)).contains("entries_add_up")
    expect refusal_of_all([entry_of(2, 1, 2, "2027-02-01"), closing(2, by: 3)])
      .contains("entry_is_in_open_period")

    other = add_job()
    _ = quote(other, [("100", "20")])
    _ = ask_deposit(other, "1")
    expect refusal_of("delete from document where kind = 'deposit'").contains("document_is_kept")
    expect is_refused("truncate entry")
  })
}

// The first job has documents 1 to 3, and lines 1 and 2. The second has the next ones.
fn add_two_jobs(bo: TestClient) {
  for job in [add_job(), add_job()] {
    line = invoice(job, [("100", "20")]).int_at("lines.0.id")
    _ = receive(bo, job, "60")
    _ = credit(job, [(line, "10")])
  }
}

test "the database only takes an entry of its own job's receipt, line and cause, on the right day" {
  with_server(() => {
    (bo, cy) = open_books(months_of_2027)
    add_two_jobs(bo)
    expect not is_refused(entry_of(receipt: 2, line: 1, cause: 3))

    for wrong in [
      entry_of(receipt: 1, line: 1, cause: 3),  // an invoice as the receipt
      entry_of(receipt: 5, line: 1, cause: 3),
      entry_of(receipt: 2, line: 2, cause: 3),  // a credit's line
      entry_of(receipt: 2, line: 3, cause: 3),
      entry_of(receipt: 2, line: 1, cause: 6),
      entry_of(receipt: 2, line: 1, cause: 2),  // a cause that isn't the latest document
      entry_of(receipt: 2, line: 1, cause: 3, day: "2027-01-14"),
      entry_of(receipt: 2, line: 1, cause: 3, day: "2027-02-01"),
    ] {
      expect refusal_of(wrong).contains("entries_are_traced")
    }

    _ = close(cy, 1)
    expect not is_refused(entry_of(receipt: 2, line: 1, cause: 3, day: "2027-02-01"))
    for day in ["2027-01-15", "2027-02-02", "2027-03-01"] {
      expect refusal_of(entry_of(receipt: 2, line: 1, cause: 3, day)).contains("entries_are_traced")
    }
  })
}

test "the database only takes an entry from its receipt's day, or a later refund's or credit's" {
  with_server(() => {
    (bo, cy) = open_books(months_of_2027)
    add_two_jobs(bo)
    _ = refund(bo, 2, 5, "1", "2027-02-21")
    _ = refund(bo, 1, 2, "1", "2027-01-20")
    later = receive(bo, 1, "1", "2027-02-22").int_at("id")
    for day in ["2027-01-20", "2027-02-20"] {
      expect not is_refused(entry_of(2, 1, later, day, deferred_to: day))
    }

    for wrong in [
      entry_of(2, 1, later, "2027-01-15", deferred_to: "2027-01-15"),  // That's stored as a null.
      entry_of(2, 1, later, "2027-01-15", deferred_to: "2027-02-20"),
      entry_of(2, 1, later, "2027-02-20"),
      entry_of(2, 1, later, "2027-02-21", deferred_to: "2027-02-21"),      // another job's refund
      entry_of(2, 1, later, "2027-02-22", deferred_to: "2027-02-22"),      // another receipt's day
      entry_of(later, 1, later, "2027-02-20", deferred_to: "2027-02-20"),  // before its receipt
    ] {
      expect refusal_of(wrong).contains("entries_are_traced")
    }

    _ = close(cy, 1)
    expect not is_refused(entry_of(2, 1, later, "2027-02-01", deferred_to: "2027-01-20"))
    expect refusal_of(entry_of(2, 1, later, "2027-02-01", deferred_to: "2027-02-20"))
      .contains("entries_are_traced")
  })
}

test "the database keeps periods without a gap, and closes them in order" {
  with_server(() => {
    _ = open_books(months_of_2027)
    leaving_a_gap: List<sql.Statement> = [
      "insert into period (starts_on, ends_on) values ('2027-04-02', '2027-04-30')",
      "update period set starts_on = '2027-01-01' where id = 1",
      "update period set ends_on = '2027-02-27' where id = 2",
      "delete from period where id = 1",
      "delete from period where id = 2",
    ]

    for statement in leaving_a_gap { expect refusal_of(statement).contains("periods_have_no_gap") }
    expect not is_refused(
      "insert into period (starts_on, ends_on) values ('2027-04-01', '2027-04-30')"
    )

    expect refusal_of(closing(2, by: 3)).contains("periods_close_in_order")
    expect not is_refused(closing(1, by: 3)) and not is_refused(closing(2, by: 3))
  })
}

fn paying(id: Int, amount: Int) -> sql.Statement {
  """
    insert into payment (id, customer_id, date, amount, note, entered_by)
    values ({id}, {ann}, '2026-03-05', {amount}, '', 1)
    """
}

fn document_of(
  kind: Str,
  job: Int,
  amount: Int,
  refers_to: Int? = none,
  origin: Int? = none,
  payment: Int? = none,
  day: Str = "2026-03-05",
  id: Int? = none,
) -> sql.Statement {
  """
    insert into document (id, job_id, kind, date, amount, note, refers_to, origin_id, payment_id, entered_by)
    values (coalesce({id}, nextval('document_id_seq')), {job}, {kind}, {day}::text::date, {amount}, '',
      {refers_to}, {origin}, {payment}, 1)
    """
}

fn is_not_whole(statements: [sql.Statement]) -> Bool {
  refusal_of_all(statements).contains("shared_money_is_whole")
}

test "the database only takes a payment, or its void, as a whole" {
  with_server(() => {
    _ = open_customers()
    (payment, first) = (paying(1, 30), document_of("receipt", 1, 10, payment: 1, id: 101))
    expect is_not_whole([payment])
    for second in [
      document_of("receipt", 2, 19, payment: 1),
      document_of("receipt", 3, 20, payment: 1),
      document_of("receipt", 2, 20, payment: 1, day: "2026-03-06"),
      document_of("receipt", 2, 20, origin: 101, payment: 1),
    ] {
      expect is_not_whole([payment, first, second])
    }

    expect refusal_of_all([payment, first, document_of("receipt", 2, 20, payment: 1, id: 102)])
      == ""
    expect refusal_of("update payment set amount = 1").contains("payment_is_final")
    expect is_refused("delete from payment")
    expect refusal_of("update job set customer_id = {bob}").contains("job_has_its_customers_name")

    voids = [document_of("void", 1, 10, 101), document_of("void", 2, 20, 102)]
    expect is_not_whole(voids[..1]) and refusal_of_all(voids) == ""
  })
}

test "the database only takes a transfer, or its void, as a whole" {
  with_server(() => {
    (bo, _) = open_customers()
    receipt = pay_in_march(bo)
    _ = pay(bo, "1", [(2, "1")])
    moving = document_of("transfer", 1, 10, receipt, id: 101)
    expect is_not_whole([moving])
      and is_not_whole([document_of("receipt", 2, 10, receipt, receipt)])
    for made in [
      document_of("receipt", 2, 11, 101, receipt),
      document_of("receipt", 1, 10, 101, receipt),
      document_of("receipt", 3, 10, 101, receipt),
      document_of("receipt", 2, 10, 101),
      document_of("receipt", 2, 10, 101, receipt, payment: 1),
      document_of("receipt", 2, 10, 101, receipt, day: "2026-03-06"),
    ] {
      expect is_not_whole([moving, made])
    }

    expect refusal_of_all([moving, document_of("receipt", 2, 10, 101, receipt, id: 102)]) == ""
    expect refusal_of(document_of("receipt", 2, 10, 101, receipt))
      .contains("transfer_received_once")

    voids = [document_of("void", 1, 10, 101), document_of("void", 2, 10, 102)]
    bounce = document_of("void", 1, 1200, receipt)
    expect is_not_whole(voids[..1]) and is_not_whole(voids[1..]) and is_not_whole([bounce])
    expect refusal_of_all(voids) == "" and not is_refused(bounce)
  })
}

fn giving_to_bob(job: Int) -> sql.Statement {
  "update job set customer_id = {bob}, customer = 'Bob' where id = {job}"
}

test "the database keeps a job with its customer while a payment or a transfer stands on it" {
  with_server(() => {
    (bo, _) = open_customers()
    moving = transfer(bo, 1, pay_in_march(bo), 2, "525").int_at("id")
    _ = invoice(add_job(), [("10", "0")])
    _ = pay(bo, "10", [(4, "10")])
    for job in [1, 2, 4] {
      expect refusal_of(giving_to_bob(job)).contains("shared_money_stays")
    }

    _ = void(bo, moving)
    _ = void_payment(bo, 1)
    for job in [1, 2, 4] { expect not is_refused(giving_to_bob(job)) }
  })
}

// A migration that added or replaced a function of its own would leave rules.stet out of date.
test "the database's functions are those in rules.stet" {
  functions = [
    rules.check_added_entries,
    rules.is_voided,
    rules.payment_is_whole,
    rules.transfer_is_whole,
    rules.check_shared_money,
    rules.check_payment,
    rules.check_moved_job,
  ]

  today = functions.map(function => function.with_placeholders())

  with_server(() => {
    with db.Pool = db.new_pool(), db.Db = test_db.of_scene() {
      // Those whose names begin with st_ are the library's.
      bodies = db.all<Text>("""
        select prosrc from pg_proc
        where pronamespace = current_schema()::regnamespace and not starts_with(proname, 'st_')
        """)
      expect bodies.size == today.size
      for body in bodies { expect today.any(text => text.contains("$${body}$$")) }
    }
  })
}
