// Books that an earlier build wrote. `OldBuild`, in main.fakes, says which migrations each one had.
import sql
import ../main { with_old_books }
import ./support/calls {
  add_job, add_person, admin, ann, bob, close, correct, move_to, post_job, receive, void,
  with_token, write_off,
}
import ./support/reads {
  balance_of, columns, conflict_of, customers_due, entries_of, fields_of, first_quarters_tax,
  money_of, record_of, tax_by_period,
}
import ./transfers { expect_money_to_move_and_come_back }

with main

// ## From before entries had an effective day

// The quarters of 2026 have the ids 1 to 4. Job 1 has an invoice of 1,000.00 at 20%.
pub const old_invoice: Sql = """
  insert into period (starts_on, ends_on) values (null, '2026-03-31'), ('2026-04-01', '2026-06-30'),
    ('2026-07-01', '2026-09-30'), ('2026-10-01', '2026-12-31');
  insert into job (customer, title, status, total, tax, due)
  values ('Ann', 'Kitchen', 'invoiced', 1200, 200, 1200);
  insert into document (job_id, kind, date, amount, note, entered_by)
  values (1, 'invoice', '2026-03-01', 1200, '', 1);
  insert into line (document_id, description, rate, net, tax) values (1, 'Work', 20, 1000, 200)
  """

const old_mistyped_receipt: Sql = """
  insert into document (job_id, kind, date, amount, note, entered_by)
  values (1, 'receipt', '0026-08-05', 600, '', 1);
  update period set closed_at = now(), closed_by = 1 where id = 1;
  with added as (insert into entry (job_id, receipt_id, line_id, cause_id, booked_on, gross, tax)
    values (1, 2, 1, 2, '2026-04-01', 600, 100))
  update job set received = 600, paid = 600, tax_collected = 100, due = 600
  """

test "a stored receipt with a mistyped year still counts from its date, and can be voided" {
  with_old_books(:before_effective_days, [old_invoice, old_mistyped_receipt], () => {
    bo = add_person("bo", "bookkeeper")
    expect admin().get("/periods/2").json_at("corrected_tax") == "100.00"
    _ = receive(bo, 1, "1200", "2026-07-10")
    expect tax_by_period() == ["0.00", "100.00", "100.00"]

    expect void(bo, 2).status() == 201
    expect entries_of(1, ["effective_on", "corrects_period_id", "tax"]) == [
      "0026-08-05 1 100.00",
      "2026-07-10 null 100.00",
      "0026-08-05 1 -100.00",
      "2026-07-10 null 100.00",
    ]
  })
}

const old_refund: Sql = """
  insert into document (job_id, kind, date, amount, note, entered_by)
  values (1, 'receipt', '2026-03-05', 1200, '', 1);
  with added as (insert into entry (job_id, receipt_id, line_id, cause_id, booked_on, gross, tax)
    values (1, 2, 1, 2, '2026-03-05', 1200, 200))
  update job set status = 'paid', received = 1200, paid = 1200, tax_collected = 200, due = 0;
  insert into document (job_id, kind, date, amount, note, refers_to, entered_by)
  values (1, 'refund', '2026-04-10', 600, '', 2, 1);
  with added as (insert into entry (job_id, receipt_id, line_id, cause_id, booked_on, gross, tax)
    values (1, 2, 1, 3, '2026-03-05', -600, -100))
  update job set status = 'invoiced', received = 600, paid = 600, tax_collected = 100, due = 600
  """

test "a stored refund stays on its receipt's day until the job's next document" {
  with_old_books(:before_effective_days, [old_invoice, old_refund], () => {
    expect tax_by_period() == ["100.00", "0.00", "0.00"]
    expect entries_of(1, ["effective_on"]) == ["2026-03-05", "2026-03-05"]
    _ = receive(add_person("bo", "bookkeeper"), 1, "600", "2026-07-10")
    expect tax_by_period() == ["200.00", "-100.00", "100.00"]
  })
}

test "a write-off brings an old job into line too, and leaves its closed period as it was" {
  with_old_books(:before_effective_days, [old_invoice, old_refund], () => {
    closed = close(add_person("cy", "accountant"), 1).body
    for _ in 0..2 { expect write_off(1, "1").status() == 201 }
    expect admin().get("/periods/1").body == closed
    expect entries_of(1, ["cause_id", "effective_on", "booked_on", "tax"])[2..]
      == ["4 2026-03-05 2026-04-01 100.00", "4 2026-04-10 2026-04-10 -100.00"]
  })
}

test "a correction doesn't bring an old job's entries into line" {
  with_old_books(:before_effective_days, [old_invoice, old_refund], () => {
    before = record_of(1)
    expect move_to(1, "Bob").status() == 200 and record_of(1) == before
  })
}

// Documents 2 to 41 are receipts, and 42 to 81 refund them. Their entries would cancel out.
const old_large_job: Sql = """
  insert into line (document_id, description, rate, net, tax)
  select 1, 'Free', 0, 0, 0 from generate_series(2, 100);
  insert into document (job_id, kind, date, amount, note, entered_by)
  select 1, 'receipt', '2026-03-05', 30, '', 1 from generate_series(2, 41);
  insert into document (job_id, kind, date, amount, note, refers_to, entered_by)
  select 1, 'refund', date '2026-04-01' + id, 30, '', id, 1 from generate_series(2, 41) id
  """

test "a stored job that's over the limit on size takes a void, which brings it into line" {
  with_old_books(:before_effective_days, [old_invoice, old_large_job], () => {
    bo = add_person("bo", "bookkeeper")
    expect conflict_of(receive(bo, 1, "1")) == "job_full"
    expect void(bo, 42).status() == 201
    expect tax_by_period() == ["200.00", "-195.00", "0.00"]
  })
}

// ## From before there were customers

// With `old_invoice`, these are the jobs of `open_customers`, and a fourth for "ann". Job 1 has
// been paid by document 4.
pub const old_customers: Sql = """
  insert into job (customer, title, status, total, tax, due)
  values ('Ann', 'Roof', 'invoiced', 1050, 50, 1050), ('Bob', 'Door', 'invoiced', 120, 20, 120),
    ('ann', 'Shed', 'new', 0, 0, 0);
  insert into document (job_id, kind, date, amount, note, entered_by)
  values (2, 'invoice', '2026-02-01', 1050, '', 1), (3, 'invoice', '2026-01-01', 120, '', 1),
    (1, 'receipt', '2026-03-05', 1200, '', 1);
  insert into line (document_id, description, rate, net, tax)
  values (2, 'Work', 5, 1000, 50), (3, 'Work', 20, 100, 20);
  with added as (insert into entry (job_id, receipt_id, line_id, cause_id, booked_on, gross, tax)
    values (1, 4, 1, 4, '2026-03-05', 1200, 200))
  update job set status = 'paid', received = 1200, paid = 1200, tax_collected = 200, due = 0
  where id = 1
  """

test "books from before there were customers open with them, and with the same amounts" {
  with_old_books(:before_customers, [old_invoice, old_customers], () => {
    expect columns(admin().get("/customers"), ["name", "received", "due"])
      == ["Ann 1200.00 1050.00", "Bob 0.00 120.00", "ann 0.00 0.00"]
    expect tax_by_period() == ["200.00", "0.00", "0.00"]
    expect balance_of(add_job("Bob"), ["customer_id"]) == "{bob}"
    expect admin().get("/documents/4").int_at("first_receipt_id") == 4
    expect money_of(ann) == ["receipt 4 2026-03-05 1200.00"]
    expect_money_to_move_and_come_back(add_person("bo", "bookkeeper"), 4)
  })
}

// ## From before names were trimmed

const old_names: Sql = """
  insert into job (customer, title)
  values (' ', 'Roof'), ('Jose' || chr(769), 'Door'), ('Jos' || chr(233), 'Shed'), ('Bo ', 'Hall')
  """

test "a stored name that isn't trimmed or composed still means its customer, if it's given exactly" {
  with_old_books(:before_effective_days, [old_names], () => {
    for (id, name) in [(1, " "), (2, "Jose\u{301}"), (3, "Jos\u{e9}"), (4, "Bo ")] {
      for reply in [post_job(name), move_to(1, name)] {
        expect fields_of(reply, ["customer_id", "customer"]) == "{id} {name}"
      }
    }

    expect post_job("  ").status() == 400 and post_job("Jose\u{301} ").int_at("customer_id") == 3
    expect fields_of(post_job(" Bo"), ["customer_id", "customer"]) == "5 Bo"
    expect correct(4, `{"title":"Porch"}`).text_at("customer") == "Bo "
  })
}

// That build also took a credit before its invoice, and let any owner give out a token. Job 1's
// invoice is paid by document 2, and document 3 is its mistyped credit. A second owner gave out the
// bookkeeper's token.
const old_slips: Sql = """
  insert into period (starts_on, ends_on) values (null, '2026-03-31');
  insert into account (name, role, token_hash)
  values ('Dee', 'owner', sha256('dee')), ('Bo', 'bookkeeper', sha256('from dee'));
  insert into customer (name) values ('Ann'), ('Ann ');
  insert into job (customer_id, customer, title, status, received, held)
  values (1, 'Ann', 'Kitchen', 'paid', 120, 120), (2, 'Ann ', 'Roof', 'new', 0, 0);
  insert into document (job_id, kind, date, amount, note, entered_by)
  values (1, 'invoice', '2026-03-01', 120, '', 1), (1, 'receipt', '2026-03-01', 120, '', 3);
  insert into line (document_id, description, rate, net, tax) values (1, 'Work', 20, 100, 20);
  with added as (insert into entry (job_id, receipt_id, line_id, cause_id, booked_on, gross, tax)
    values (1, 2, 1, 2, '2026-03-01', 120, 20))
  update job set total = 120, tax = 20, paid = 120, tax_collected = 20, held = 0 where id = 1;
  insert into document (job_id, kind, date, amount, note, refers_to, entered_by)
  values (1, 'credit', '2025-07-01', 120, '', 1, 1);
  insert into line (document_id, description, rate, net, tax, credits_line_id)
  values (3, 'Work', 20, 100, 20, 1);
  with added as (insert into entry (job_id, receipt_id, line_id, cause_id, booked_on, gross, tax)
    values (1, 2, 1, 3, '2026-03-01', -120, -20))
  update job set total = 0, tax = 0, paid = 0, tax_collected = 0, held = 120 where id = 1
  """

test "a stored early credit, spaced name and token all still count, until they're put right" {
  with_old_books(:before_names_were_trimmed, [old_slips], () => {
    expect customers_due() == ["Ann 0.00", "Ann  0.00"] and first_quarters_tax() == "0.00"
    expect receive(with_token("bo", "from dee"), 1, "1", "2026-03-02").status() == 201
    expect first_quarters_tax() == "0.00"

    expect post_job("Ann ").int_at("customer_id") == 2
    for job in [2, 3] { expect move_to(job, "Ann").status() == 200 }
    expect customers_due() == ["Ann 0.00"]
    expect void(admin(), 3).status() == 201 and first_quarters_tax() == "20.00"
  })
}
