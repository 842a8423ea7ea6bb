// The migrations, in the order that they run. The rules that the database keeps today are in
// database/rules.stet, and a function from `replaced` is no longer in force.
import server/db
import server/idempotency_sql
import ./database/replaced
import ./database/rules

pub type Migrations {}

// At startup the server runs any of these that it hasn't run before. To change a table, add a step
// at the end, and never edit one that has run, or a constant that it uses.
pub Migrations is db.Schema {
  steps = [
    db.app_id("dad9cb196f0ea939"),
    idempotency_sql.create_table,
    db.step(
      "create_job",
      """
        create table job (
          id bigserial primary key,
          customer text not null,
          title text not null)
        """,
    ),
    db.step(
      "create_account",
      """
        create table account (
          id bigserial primary key,
          name text not null,
          role text not null,
          token_hash bytea unique);
        insert into account (name, role) values ('admin', 'owner')
        """,
    ),
    db.step(
      "create_document",
      """
        create table document (
          id bigserial primary key,
          job_id bigint not null references job,
          kind text not null,
          date date not null,
          amount numeric(18, 2) not null check (amount >= 0),
          note text not null,
          refers_to bigint references document,
          entered_by bigint not null references account,
          entered_at timestamptz not null default now());
        create index document_by_job on document (job_id, id);

        create table line (
          id bigserial primary key,
          document_id bigint not null references document,
          description text not null,
          rate numeric(7, 4) not null check (rate between 0 and 100),
          net numeric(18, 2) not null,
          tax numeric(18, 2) not null check (tax between 0 and net));
        create index line_by_document on line (document_id, id)
        """,
    ),
    rules.document_is_final,
    rules.document_is_kept,
    rules.line_is_final,
    rules.line_is_kept,
    db.step(
      "create_entry",
      """
        create table entry (
          id bigserial primary key,
          job_id bigint not null references job,
          receipt_id bigint not null references document,
          line_id bigint not null references line,
          cause_id bigint not null references document,
          booked_on date not null,
          gross numeric(18, 2) not null,
          tax numeric(18, 2) not null);
        create index entry_by_job on entry (job_id, id)
        """,
    ),
    rules.entry_is_final,
    rules.entry_is_kept,
    db.step(
      "add_job_balance",
      """
        alter table job
          add status text not null default 'new',
          add total numeric(18, 2) not null default 0,
          add tax numeric(18, 2) not null default 0,
          add received numeric(18, 2) not null default 0,
          add paid numeric(18, 2) not null default 0,
          add tax_collected numeric(18, 2) not null default 0,
          add held numeric(18, 2) not null default 0,
          add deposit numeric(18, 2) not null default 0,
          add due numeric(18, 2) not null default 0,
          add constraint paid_in_full_is_taxed_in_full check (paid < total or tax_collected = tax),
          add constraint tax_comes_from_money check (tax_collected between 0 and least(tax, paid)),
          add constraint no_money_is_lost check (paid = least(received, total) and held = received - paid);
        create index job_by_status on job (status, id)
        """,
    ),
    rules.entries_add_up,
    db.step(
      "create_period",
      """
        create table period (
          id bigserial primary key,
          starts_on date check (starts_on <= ends_on),
          ends_on date not null unique,
          closed_at timestamptz,
          closed_by bigint references account,
          exclude using gist (daterange(starts_on, ends_on, '[]') with &&));
        create index entry_by_day on entry (booked_on, id)
        """,
    ),
    rules.closed_period_is_final,
    rules.closed_period_is_kept,
    rules.entry_is_in_open_period,
    db.step("add_credited_line", "alter table line add credits_line_id bigint references line"),
    db.step("add_written_off", "alter table job add written_off numeric(18, 2) not null default 0"),
    db.step(
      "void_once",
      "create unique index document_voided_once on document (refers_to) where kind = 'void'",
    ),
    db.step(
      "entries_are_traced",
      """
        {replaced.first_check_added_entries}
        {rules.entries_are_traced}
        """,
    ),
    rules.periods_have_no_gap,
    rules.periods_close_in_order,
    // add_transfers drops this index.
    db.step(
      "index_refunds_and_credits",
      """
        create index concurrently if not exists refund_or_credit_by_day on document (job_id, date)
          where kind in ('refund', 'credit')
        """,
    ),
    // This adds the date `entry.deferred_to`. An entry is effective on its receipt's date, as all
    // were before, unless it's deferred to a later one. An older build would take those for
    // corrections, so it must not start.
    db.step("add_effective_day", replaced.second_check_added_entries).block_rollback(),
    // An older build can't add a job without its customer, so it must not start.
    db.step(
      "create_customer",
      """
        create table customer (
          id bigserial primary key,
          name text not null unique,
          unique (id, name));
        alter table job add customer_id bigint;
        insert into customer (name) select customer from job group by customer order by min(id);
        update job set customer_id = customer.id from customer where customer.name = job.customer;
        alter table job
          alter customer_id set not null,
          add constraint job_has_its_customers_name
            foreign key (customer_id, customer) references customer (id, name);
        create index job_by_customer on job (customer_id, id)
        """,
    ).block_rollback(),
    // An older build would let one of a payment's receipts be voided alone.
    db.step(
      "create_payment",
      """
        create table payment (
          id bigserial primary key,
          customer_id bigint not null references customer,
          date date not null,
          amount numeric(18, 2) not null check (amount > 0),
          note text not null,
          entered_by bigint not null references account,
          entered_at timestamptz not null default now());
        create index payment_by_customer on payment (customer_id, date, id);
        alter table document add payment_id bigint references payment;
        create index receipt_by_payment on document (payment_id) where payment_id is not null
        """,
    ).block_rollback(),
    rules.payment_is_final,
    rules.payment_is_kept,
    db.step(
      "index_outflows_and_credits",
      """
        create index concurrently if not exists outflow_or_credit_by_day on document (job_id, date)
          where kind in ('refund', 'transfer', 'credit')
        """,
    ),
    // This adds `document.origin_id`. A transfer's receipt refers to the transfer. Its origin is
    // the receipt by which the money first came in, and any other receipt has none.
    db.step("add_transfers", rules.check_added_entries).block_rollback(),
    db.step(
      "shared_money_is_whole",
      """
        {rules.is_voided}
        {rules.payment_is_whole}
        {replaced.first_transfer_is_whole}
        {rules.check_shared_money}
        {rules.check_payment}
        """,
    ),
    db.step("voided_transfer_frees_its_jobs", rules.transfer_is_whole),
    db.step("shared_money_stays", rules.check_moved_job),
  ]
}
