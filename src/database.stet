// The tables, and the rules that the database itself keeps.
import server/db
import server/db_rules
import server/idempotency_sql

pub type Migrations {}

// At startup the server runs any of these that it hasn't run before. To change a table, add a step
// at the end, and never edit one that has run.
pub Migrations is db.Schema {
  steps = [
    db.app_id("dad9cb196f0ea939"),
    idempotency_sql.create_table,
    db.step(
      "create_job",
      """
        create table job (
          id bigserial primary key,
          customer text not null,
          title text not null)
        """,
    ),
    db.step(
      "create_account",
      """
        create table account (
          id bigserial primary key,
          name text not null,
          role text not null,
          token_hash bytea unique);
        insert into account (name, role) values ('admin', 'owner')
        """,
    ),
    db.step(
      "create_document",
      """
        create table document (
          id bigserial primary key,
          job_id bigint not null references job,
          kind text not null,
          date date not null,
          amount numeric(18, 2) not null check (amount >= 0),
          note text not null,
          refers_to bigint references document,
          entered_by bigint not null references account,
          entered_at timestamptz not null default now());
        create index document_by_job on document (job_id, id);

        create table line (
          id bigserial primary key,
          document_id bigint not null references document,
          description text not null,
          rate numeric(7, 4) not null check (rate between 0 and 100),
          net numeric(18, 2) not null,
          tax numeric(18, 2) not null check (tax between 0 and net));
        create index line_by_document on line (document_id, id)
        """,
    ),
    db_rules.on_update("document_is_final", "document", "false"),
    db_rules.on_delete("document_is_kept", "document", "false"),
    db_rules.on_update("line_is_final", "line", "false"),
    db_rules.on_delete("line_is_kept", "line", "false"),
    db.step(
      "create_entry",
      """
        create table entry (
          id bigserial primary key,
          job_id bigint not null references job,
          receipt_id bigint not null references document,
          line_id bigint not null references line,
          cause_id bigint not null references document,
          booked_on date not null,
          gross numeric(18, 2) not null,
          tax numeric(18, 2) not null);
        create index entry_by_job on entry (job_id, id)
        """,
    ),
    db_rules.on_update("entry_is_final", "entry", "false"),
    db_rules.on_delete("entry_is_kept", "entry", "false"),
    db.step(
      "add_job_balance",
      """
        alter table job
          add status text not null default 'new',
          add total numeric(18, 2) not null default 0,
          add tax numeric(18, 2) not null default 0,
          add received numeric(18, 2) not null default 0,
          add paid numeric(18, 2) not null default 0,
          add tax_collected numeric(18, 2) not null default 0,
          add held numeric(18, 2) not null default 0,
          add deposit numeric(18, 2) not null default 0,
          add due numeric(18, 2) not null default 0,
          add constraint paid_in_full_is_taxed_in_full check (paid < total or tax_collected = tax),
          add constraint tax_comes_from_money check (tax_collected between 0 and least(tax, paid)),
          add constraint no_money_is_lost check (paid = least(received, total) and held = received - paid);
        create index job_by_status on job (status, id)
        """,
    ),
    db_rules.always(
      "entries_add_up",
      "job",
      """
        paid = (select coalesce(sum(gross), 0) from entry where job_id = job.id)
          and tax_collected = (select coalesce(sum(tax), 0) from entry where job_id = job.id)
        """,
    ),
    db.step(
      "create_period",
      """
        create table period (
          id bigserial primary key,
          starts_on date check (starts_on <= ends_on),
          ends_on date not null unique,
          closed_at timestamptz,
          closed_by bigint references account,
          exclude using gist (daterange(starts_on, ends_on, '[]') with &&));
        create index entry_by_day on entry (booked_on, id)
        """,
    ),
    db_rules.on_update("closed_period_is_final", "period", "old.closed_at is null"),
    db_rules.on_delete("closed_period_is_kept", "period", "old.closed_at is null"),
    db_rules.on_insert(
      "entry_is_in_open_period",
      "entry",
      "not exists (select 1 from period where closed_at is not null and ends_on >= new.booked_on)",
    ),
    db.step("add_credited_line", "alter table line add credits_line_id bigint references line"),
    db.step("add_written_off", "alter table job add written_off numeric(18, 2) not null default 0"),
    db.step(
      "void_once",
      "create unique index document_voided_once on document (refers_to) where kind = 'void'",
    ),
    // Documents and lines never change, so it's enough to check entries as they're added. This
    // takes a statement's all at once, since db_rules would make the largest changes much slower.
    db.step(
      "entries_are_traced",
      """
        create function check_added_entries() returns trigger language plpgsql as $$
        begin
          if exists (
            select 1 from (select distinct job_id, receipt_id, cause_id, booked_on from added) entry
            where entry.cause_id is distinct from (select max(id) from document where job_id = entry.job_id)
              or not exists (select 1 from document receipt
                where receipt.id = entry.receipt_id and receipt.job_id = entry.job_id
                  and receipt.kind = 'receipt'
                  and entry.booked_on = greatest(receipt.date,
                    (select max(ends_on) + 1 from period where closed_at is not null)))
          ) or exists (
            select 1 from (select distinct job_id, line_id from added) entry
            where not exists (select 1 from line join document on document.id = line.document_id
              where line.id = entry.line_id and document.job_id = entry.job_id
                and document.kind in ('quote', 'invoice'))
          ) then
            raise check_violation using constraint = 'entries_are_traced',
              message = 'an entry has the wrong receipt, line, cause or day';
          end if;
          return null;
        end $$;
        create trigger entries_are_traced after insert on entry referencing new table as added
          for each statement execute function check_added_entries()
        """,
    ),
    // Every day up to the last period's end is in a period, so no entry is left out of the reports.
    db_rules.always(
      "periods_have_no_gap",
      "period",
      """
        starts_on is not distinct from
          (select max(earlier.ends_on) + 1 from period earlier where earlier.ends_on < period.ends_on)
        """,
    ),
    db_rules.always(
      "periods_close_in_order",
      "period",
      """
        closed_at is null or not exists (select 1 from period earlier
          where earlier.ends_on < period.ends_on and earlier.closed_at is null)
        """,
    ),
    db.step(
      "index_refunds_and_credits",
      """
        create index concurrently if not exists refund_or_credit_by_day on document (job_id, date)
          where kind in ('refund', 'credit')
        """,
    ),
    // An entry is effective on its receipt's date, as all were before, unless it's deferred to the
    // later date of one of its job's refunds or credits. That one may have been voided.
    // An older build would take the later ones for corrections, so it must not start.
    db.step(
      "add_effective_day",
      """
        alter table entry add deferred_to date;
        create or replace function check_added_entries() returns trigger language plpgsql as $$
        begin
          if exists (
            select 1
            from (select distinct job_id, receipt_id, cause_id, deferred_to, booked_on from added) entry
            where entry.cause_id is distinct from (select max(id) from document where job_id = entry.job_id)
              or not exists (select 1 from document receipt
                where receipt.id = entry.receipt_id and receipt.job_id = entry.job_id
                  and receipt.kind = 'receipt'
                  and entry.booked_on = greatest(coalesce(entry.deferred_to, receipt.date),
                    (select max(ends_on) + 1 from period where closed_at is not null))
                  and (entry.deferred_to is null or entry.deferred_to > receipt.date
                    and exists (select 1 from document later
                      where later.job_id = entry.job_id and later.date = entry.deferred_to
                        and later.kind in ('refund', 'credit'))))
          ) or exists (
            select 1 from (select distinct job_id, line_id from added) entry
            where not exists (select 1 from line join document on document.id = line.document_id
              where line.id = entry.line_id and document.job_id = entry.job_id
                and document.kind in ('quote', 'invoice'))
          ) then
            raise check_violation using constraint = 'entries_are_traced',
              message = 'an entry has the wrong receipt, line, cause or day';
          end if;
          return null;
        end $$
        """,
    ).block_rollback(),
    // An older build can't add a job without its customer, so it must not start.
    db.step(
      "create_customer",
      """
        create table customer (
          id bigserial primary key,
          name text not null unique,
          unique (id, name));
        alter table job add customer_id bigint;
        insert into customer (name) select customer from job group by customer order by min(id);
        update job set customer_id = customer.id from customer where customer.name = job.customer;
        alter table job
          alter customer_id set not null,
          add constraint job_has_its_customers_name
            foreign key (customer_id, customer) references customer (id, name);
        create index job_by_customer on job (customer_id, id)
        """,
    ).block_rollback(),
    // An older build would let one of a payment's receipts be voided alone.
    db.step(
      "create_payment",
      """
        create table payment (
          id bigserial primary key,
          customer_id bigint not null references customer,
          date date not null,
          amount numeric(18, 2) not null check (amount > 0),
          note text not null,
          entered_by bigint not null references account,
          entered_at timestamptz not null default now());
        create index payment_by_customer on payment (customer_id, date, id);
        alter table document add payment_id bigint references payment;
        create index receipt_by_payment on document (payment_id) where payment_id is not null
        """,
    ).block_rollback(),
    db_rules.on_update("payment_is_final", "payment", "false"),
    db_rules.on_delete("payment_is_kept", "payment", "false"),
    db.step(
      "index_outflows_and_credits",
      """
        create index concurrently if not exists outflow_or_credit_by_day on document (job_id, date)
          where kind in ('refund', 'transfer', 'credit')
        """,
    ),
    // A transfer's receipt refers to the transfer. Its origin is the receipt by which the money
    // first came in, and any other receipt has none. An entry may now be deferred to a transfer's
    // day.
    db.step(
      "add_transfers",
      """
        alter table document add origin_id bigint references document;
        create unique index transfer_received_once on document (refers_to)
          where kind = 'receipt' and refers_to is not null;
        drop index refund_or_credit_by_day;
        create or replace function check_added_entries() returns trigger language plpgsql as $$
        begin
          if exists (
            select 1
            from (select distinct job_id, receipt_id, cause_id, deferred_to, booked_on from added) entry
            where entry.cause_id is distinct from (select max(id) from document where job_id = entry.job_id)
              or not exists (select 1 from document receipt
                where receipt.id = entry.receipt_id and receipt.job_id = entry.job_id
                  and receipt.kind = 'receipt'
                  and entry.booked_on = greatest(coalesce(entry.deferred_to, receipt.date),
                    (select max(ends_on) + 1 from period where closed_at is not null))
                  and (entry.deferred_to is null or entry.deferred_to > receipt.date
                    and exists (select 1 from document later
                      where later.job_id = entry.job_id and later.date = entry.deferred_to
                        and later.kind in ('refund', 'transfer', 'credit'))))
          ) or exists (
            select 1 from (select distinct job_id, line_id from added) entry
            where not exists (select 1 from line join document on document.id = line.document_id
              where line.id = entry.line_id and document.job_id = entry.job_id
                and document.kind in ('quote', 'invoice'))
          ) then
            raise check_violation using constraint = 'entries_are_traced',
              message = 'an entry has the wrong receipt, line, cause or day';
          end if;
          return null;
        end $$
        """,
    ).block_rollback(),
    // At each commit, a payment or a transfer is on all of its jobs, and is voided on all or none.
    // db_rules would run this for every document, and so slow the jobs that use neither.
    db.step(
      "shared_money_is_whole",
      """
        create function is_voided(bigint) returns boolean language sql stable as $$
          select exists (select 1 from document where kind = 'void' and refers_to = $1)
        $$;
        create function payment_is_whole(bigint) returns boolean language plpgsql stable as $$
        begin
          return exists (
            select 1 from payment
            join document part on part.payment_id = payment.id
              and part.kind = 'receipt' and part.refers_to is null
            join job on job.id = part.job_id
            where payment.id = $1 group by payment.id
            having sum(part.amount) = payment.amount and count(distinct is_voided(part.id)) = 1
              and bool_and(part.date = payment.date and job.customer_id = payment.customer_id));
        end $$;
        create function transfer_is_whole(bigint) returns boolean language plpgsql stable as $$
        begin
          return exists (
            select 1 from document transfer
            join document source on source.id = transfer.refers_to and source.kind = 'receipt'
            join document made on made.refers_to = transfer.id and made.kind = 'receipt'
            join job own on own.id = transfer.job_id and own.id = source.job_id
            join job other on other.id = made.job_id and other.id <> own.id
            where transfer.id = $1 and transfer.kind = 'transfer'
              and other.customer_id = own.customer_id
              and made.amount = transfer.amount and made.date = transfer.date
              and made.origin_id = coalesce(source.origin_id, source.id)
              and made.payment_id is not distinct from source.payment_id
              and is_voided(made.id) = is_voided(transfer.id)
              and (is_voided(transfer.id) or not is_voided(source.id)));
        end $$;
        create function check_shared_money() returns trigger language plpgsql as $$
        declare
          about document := new;
        begin
          if new.kind = 'void' then
            select * into about from document where id = new.refers_to;
          end if;
          if about.kind = 'transfer' and not transfer_is_whole(about.id)
            or about.kind = 'receipt' and (
              case when about.refers_to is not null then not transfer_is_whole(about.refers_to)
                else about.origin_id is not null
                  or about.payment_id is not null and not payment_is_whole(about.payment_id) end
              or exists (select 1 from document where job_id = about.job_id and kind = 'transfer'
                and refers_to = about.id and not transfer_is_whole(id)))
          then
            raise check_violation using constraint = 'shared_money_is_whole',
              message = 'a payment or a transfer does not match its receipts';
          end if;
          return null;
        end $$;
        create constraint trigger shared_money_is_whole after insert on document
          deferrable initially deferred for each row
          when (new.kind in ('transfer', 'void')
            or new.kind = 'receipt' and num_nonnulls(new.refers_to, new.origin_id, new.payment_id) > 0)
          execute function check_shared_money();
        create function check_payment() returns trigger language plpgsql as $$
        begin
          if not payment_is_whole(new.id) then
            raise check_violation using constraint = 'shared_money_is_whole',
              message = 'a payment does not match its receipts';
          end if;
          return null;
        end $$;
        create constraint trigger shared_money_is_whole after insert on payment
          deferrable initially deferred for each row execute function check_payment()
        """,
    ),
    // Once a transfer is voided, either job may be corrected to another customer. It's checked
    // again when the receipt that it came from is voided.
    db.step(
      "voided_transfer_frees_its_jobs",
      """
        create or replace function transfer_is_whole(bigint) returns boolean language plpgsql stable as $$
        begin
          return exists (
            select 1 from document transfer
            join document source on source.id = transfer.refers_to and source.kind = 'receipt'
            join document made on made.refers_to = transfer.id and made.kind = 'receipt'
            join job own on own.id = transfer.job_id and own.id = source.job_id
            join job other on other.id = made.job_id and other.id <> own.id
            where transfer.id = $1 and transfer.kind = 'transfer'
              and made.amount = transfer.amount and made.date = transfer.date
              and made.origin_id = coalesce(source.origin_id, source.id)
              and made.payment_id is not distinct from source.payment_id
              and is_voided(made.id) = is_voided(transfer.id)
              and (is_voided(transfer.id)
                or not is_voided(source.id) and other.customer_id = own.customer_id));
        end $$
        """,
    ),
    // db_rules would run this at every change to a job's balance.
    db.step(
      "shared_money_stays",
      """
        create function check_moved_job() returns trigger language plpgsql as $$
        begin
          if exists (
            select 1 from document where job_id = new.id and not is_voided(id)
              and (kind = 'transfer' or kind = 'receipt' and num_nonnulls(refers_to, payment_id) > 0)
          ) then
            raise check_violation using constraint = 'shared_money_stays',
              message = 'a job with a payment or a transfer cannot change its customer';
          end if;
          return null;
        end $$;
        create constraint trigger shared_money_stays after update of customer_id on job
          deferrable initially deferred for each row when (new.customer_id <> old.customer_id)
          execute function check_moved_job()
        """,
    ),
  ]
}
