// Rules that are no longer in force. They're kept, unedited, since each is part of a migration that
// has run. rules.stet has today's.
import sql

// The step add_effective_day replaced this. Until then, an entry went by its receipt's date.
pub const first_check_added_entries: Sql = """
  create function check_added_entries() returns trigger language plpgsql as $$
  begin
    if exists (
      select 1 from (select distinct job_id, receipt_id, cause_id, booked_on from added) entry
      where entry.cause_id is distinct from (select max(id) from document where job_id = entry.job_id)
        or not exists (select 1 from document receipt
          where receipt.id = entry.receipt_id and receipt.job_id = entry.job_id
            and receipt.kind = 'receipt'
            and entry.booked_on = greatest(receipt.date,
              (select max(ends_on) + 1 from period where closed_at is not null)))
    ) or exists (
      select 1 from (select distinct job_id, line_id from added) entry
      where not exists (select 1 from line join document on document.id = line.document_id
        where line.id = entry.line_id and document.job_id = entry.job_id
          and document.kind in ('quote', 'invoice'))
    ) then
      raise check_violation using constraint = 'entries_are_traced',
        message = 'an entry has the wrong receipt, line, cause or day';
    end if;
    return null;
  end $$;
  """

// The step add_transfers replaced this function, and kept the column that came with it. Until then,
// no entry could be deferred to a transfer's day.
pub const second_check_added_entries: Sql = """
  alter table entry add deferred_to date;
  create or replace function check_added_entries() returns trigger language plpgsql as $$
  begin
    if exists (
      select 1
      from (select distinct job_id, receipt_id, cause_id, deferred_to, booked_on from added) entry
      where entry.cause_id is distinct from (select max(id) from document where job_id = entry.job_id)
        or not exists (select 1 from document receipt
          where receipt.id = entry.receipt_id and receipt.job_id = entry.job_id
            and receipt.kind = 'receipt'
            and entry.booked_on = greatest(coalesce(entry.deferred_to, receipt.date),
              (select max(ends_on) + 1 from period where closed_at is not null))
            and (entry.deferred_to is null or entry.deferred_to > receipt.date
              and exists (select 1 from document later
                where later.job_id = entry.job_id and later.date = entry.deferred_to
                  and later.kind in ('refund', 'credit'))))
    ) or exists (
      select 1 from (select distinct job_id, line_id from added) entry
      where not exists (select 1 from line join document on document.id = line.document_id
        where line.id = entry.line_id and document.job_id = entry.job_id
          and document.kind in ('quote', 'invoice'))
    ) then
      raise check_violation using constraint = 'entries_are_traced',
        message = 'an entry has the wrong receipt, line, cause or day';
    end if;
    return null;
  end $$
  """

// The step voided_transfer_frees_its_jobs replaced this. Until then, both jobs of a voided transfer
// had to stay one customer's.
pub const first_transfer_is_whole: Sql = """
  create function transfer_is_whole(bigint) returns boolean language plpgsql stable as $$
  begin
    return exists (
      select 1 from document transfer
      join document source on source.id = transfer.refers_to and source.kind = 'receipt'
      join document made on made.refers_to = transfer.id and made.kind = 'receipt'
      join job own on own.id = transfer.job_id and own.id = source.job_id
      join job other on other.id = made.job_id and other.id <> own.id
      where transfer.id = $1 and transfer.kind = 'transfer'
        and other.customer_id = own.customer_id
        and made.amount = transfer.amount and made.date = transfer.date
        and made.origin_id = coalesce(source.origin_id, source.id)
        and made.payment_id is not distinct from source.payment_id
        and is_voided(made.id) = is_voided(transfer.id)
        and (is_voided(transfer.id) or not is_voided(source.id)));
  end $$;
  """
