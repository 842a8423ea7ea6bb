// The rules that the database keeps today, whoever asks. A comment under each heading names those
// that are declared with their tables instead, in database.stet.
//
// Each constant is part of a migration that has run, so it can't be edited. To change one, move it
// to replaced.stet, write the new one here, and add a step that runs it.
import sql
import server/db_rules

// ## The record never changes
// With the tables: a document is voided only once, no amount is negative, and a line's rate is from
// 0 to 100%, with no more tax than its price.

pub const document_is_final = db_rules.on_update("document_is_final", "document", "false")
pub const document_is_kept = db_rules.on_delete("document_is_kept", "document", "false")
pub const line_is_final = db_rules.on_update("line_is_final", "line", "false")
pub const line_is_kept = db_rules.on_delete("line_is_kept", "line", "false")
pub const entry_is_final = db_rules.on_update("entry_is_final", "entry", "false")
pub const entry_is_kept = db_rules.on_delete("entry_is_kept", "entry", "false")
pub const payment_is_final = db_rules.on_update("payment_is_final", "payment", "false")
pub const payment_is_kept = db_rules.on_delete("payment_is_kept", "payment", "false")

// ## Entries
// With the tables: paid_in_full_is_taxed_in_full, tax_comes_from_money and no_money_is_lost, which
// are of a job's balance.

pub const entries_add_up = db_rules.always(
  "entries_add_up",
  "job",
  """
    paid = (select coalesce(sum(gross), 0) from entry where job_id = job.id)
      and tax_collected = (select coalesce(sum(tax), 0) from entry where job_id = job.id)
    """,
)

pub const entry_is_in_open_period = db_rules.on_insert(
  "entry_is_in_open_period",
  "entry",
  "not exists (select 1 from period where closed_at is not null and ends_on >= new.booked_on)",
)

// A new entry names a receipt and a quote's or invoice's line of its own job, and that job's latest
// document as its cause. It's effective on its receipt's date, or on the later date of one of the
// job's adjustments, which may have been voided. It's booked on that day, or the first that's open.
// The three statements before the function are the rest of the step that brought it.
pub const check_added_entries: Sql = """
  alter table document add origin_id bigint references document;
  create unique index transfer_received_once on document (refers_to)
    where kind = 'receipt' and refers_to is not null;
  drop index refund_or_credit_by_day;
  create or replace function check_added_entries() returns trigger language plpgsql as $$
  begin
    if exists (
      select 1
      from (select distinct job_id, receipt_id, cause_id, deferred_to, booked_on from added) entry
      where entry.cause_id is distinct from (select max(id) from document where job_id = entry.job_id)
        or not exists (select 1 from document receipt
          where receipt.id = entry.receipt_id and receipt.job_id = entry.job_id
            and receipt.kind = 'receipt'
            and entry.booked_on = greatest(coalesce(entry.deferred_to, receipt.date),
              (select max(ends_on) + 1 from period where closed_at is not null))
            and (entry.deferred_to is null or entry.deferred_to > receipt.date
              and exists (select 1 from document later
                where later.job_id = entry.job_id and later.date = entry.deferred_to
                  and later.kind in ('refund', 'transfer', 'credit'))))
    ) or exists (
      select 1 from (select distinct job_id, line_id from added) entry
      where not exists (select 1 from line join document on document.id = line.document_id
        where line.id = entry.line_id and document.job_id = entry.job_id
          and document.kind in ('quote', 'invoice'))
    ) then
      raise check_violation using constraint = 'entries_are_traced',
        message = 'an entry has the wrong receipt, line, cause or day';
    end if;
    return null;
  end $$
  """

// Documents and lines never change, so it's enough to check entries as they're added. This takes a
// statement's all at once, since db_rules would make the largest changes much slower.
pub const entries_are_traced: Sql = """
  create trigger entries_are_traced after insert on entry referencing new table as added
    for each statement execute function check_added_entries()
  """

// ## Periods
// With the tables: no two overlap.

pub const closed_period_is_final =
  db_rules.on_update("closed_period_is_final", "period", "old.closed_at is null")

pub const closed_period_is_kept =
  db_rules.on_delete("closed_period_is_kept", "period", "old.closed_at is null")

// Every day up to the last period's end is in a period, so no entry is left out of the reports.
pub const periods_have_no_gap = db_rules.always(
  "periods_have_no_gap",
  "period",
  """
    starts_on is not distinct from
      (select max(earlier.ends_on) + 1 from period earlier where earlier.ends_on < period.ends_on)
    """,
)

pub const periods_close_in_order = db_rules.always(
  "periods_close_in_order",
  "period",
  """
    closed_at is null or not exists (select 1 from period earlier
      where earlier.ends_on < period.ends_on and earlier.closed_at is null)
    """,
)

// ## Customers, payments and transfers
// With the tables: no two customers have the same name, and job_has_its_customers_name. Above:
// transfer_received_once.

pub const is_voided: Sql = """
  create function is_voided(bigint) returns boolean language sql stable as $$
    select exists (select 1 from document where kind = 'void' and refers_to = $1)
  $$;
  """

// Its receipts add up to it, have its date, are on its customer's jobs and are voided together.
pub const payment_is_whole: Sql = """
  create function payment_is_whole(bigint) returns boolean language plpgsql stable as $$
  begin
    return exists (
      select 1 from payment
      join document part on part.payment_id = payment.id
        and part.kind = 'receipt' and part.refers_to is null
      join job on job.id = part.job_id
      where payment.id = $1 group by payment.id
      having sum(part.amount) = payment.amount and count(distinct is_voided(part.id)) = 1
        and bool_and(part.date = payment.date and job.customer_id = payment.customer_id));
  end $$;
  """

// It has one receipt on another job, and is voided with that. Once it's voided, either job may be
// corrected to another customer. It's checked again when the receipt that it came from is voided.
pub const transfer_is_whole: Sql = """
  create or replace function transfer_is_whole(bigint) returns boolean language plpgsql stable as $$
  begin
    return exists (
      select 1 from document transfer
      join document source on source.id = transfer.refers_to and source.kind = 'receipt'
      join document made on made.refers_to = transfer.id and made.kind = 'receipt'
      join job own on own.id = transfer.job_id and own.id = source.job_id
      join job other on other.id = made.job_id and other.id <> own.id
      where transfer.id = $1 and transfer.kind = 'transfer'
        and made.amount = transfer.amount and made.date = transfer.date
        and made.origin_id = coalesce(source.origin_id, source.id)
        and made.payment_id is not distinct from source.payment_id
        and is_voided(made.id) = is_voided(transfer.id)
        and (is_voided(transfer.id)
          or not is_voided(source.id) and other.customer_id = own.customer_id));
  end $$
  """

// At each commit, a payment or a transfer is on all of its jobs, and is voided on all or none.
// db_rules would run this for every document, and so slow the jobs that use neither.
pub const check_shared_money: Sql = """
  create function check_shared_money() returns trigger language plpgsql as $$
  declare
    about document := new;
  begin
    if new.kind = 'void' then
      select * into about from document where id = new.refers_to;
    end if;
    if about.kind = 'transfer' and not transfer_is_whole(about.id)
      or about.kind = 'receipt' and (
        case when about.refers_to is not null then not transfer_is_whole(about.refers_to)
          else about.origin_id is not null
            or about.payment_id is not null and not payment_is_whole(about.payment_id) end
        or exists (select 1 from document where job_id = about.job_id and kind = 'transfer'
          and refers_to = about.id and not transfer_is_whole(id)))
    then
      raise check_violation using constraint = 'shared_money_is_whole',
        message = 'a payment or a transfer does not match its receipts';
    end if;
    return null;
  end $$;
  create constraint trigger shared_money_is_whole after insert on document
    deferrable initially deferred for each row
    when (new.kind in ('transfer', 'void')
      or new.kind = 'receipt' and num_nonnulls(new.refers_to, new.origin_id, new.payment_id) > 0)
    execute function check_shared_money();
  """

pub const check_payment: Sql = """
  create function check_payment() returns trigger language plpgsql as $$
  begin
    if not payment_is_whole(new.id) then
      raise check_violation using constraint = 'shared_money_is_whole',
        message = 'a payment does not match its receipts';
    end if;
    return null;
  end $$;
  create constraint trigger shared_money_is_whole after insert on payment
    deferrable initially deferred for each row execute function check_payment()
  """

// A job keeps its customer while a payment or a transfer stands on it. db_rules would run this at
// every change to a job's balance.
pub const check_moved_job: Sql = """
  create function check_moved_job() returns trigger language plpgsql as $$
  begin
    if exists (
      select 1 from document where job_id = new.id and not is_voided(id)
        and (kind = 'transfer' or kind = 'receipt' and num_nonnulls(refers_to, payment_id) > 0)
    ) then
      raise check_violation using constraint = 'shared_money_stays',
        message = 'a job with a payment or a transfer cannot change its customer';
    end if;
    return null;
  end $$;
  create constraint trigger shared_money_stays after update of customer_id on job
    deferrable initially deferred for each row when (new.customer_id <> old.customer_id)
    execute function check_moved_job()
  """
