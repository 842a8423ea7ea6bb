// Loads a job, and stores its documents. A void goes through `void`, and any other kind through
// `add`.
import error
import format
import sql { Row }
import time { Date }
import server/db { Tx }
import server/http { Created }
import server/row
import ./access { Author, Bookkeeper, Jobs }
import ./balance { Balance }
import ./document { Document, Draft, DraftLine, Line, WithLines }
import ./entries
import ./job { Job }
import ./ledger { Settlement }
import ./refusal

// ## Reading

pub fn documents() -> sql.Rows<Document> {
  """
    select document.*, voiding.id as voided_by,
      case when document.kind = 'receipt' then coalesce(document.origin_id, document.id) end
        as first_receipt_id,
      case when document.kind = 'transfer' then (select made.id from {access.documents()} made
        where made.kind = 'receipt' and made.refers_to = document.id) end as to_receipt_id
    from {access.documents()}
    left join {access.documents()} voiding on voiding.kind = 'void' and voiding.refers_to = document.id
    """
}

pub fn find(edit tx: Tx, id: Int) -> Document { error.found(tx.find<Document>(documents(), id)) }

pub fn with_lines(edit tx: Tx, id: Int) -> WithLines {
  WithLines {
    document: format.Flat(find(edit tx, id)),
    lines: tx.all<Line>("select * from {access.lines()} where document_id = {id} order by id"),
  }
}

pub fn must_exist(edit tx: Tx, job_id: Int) {
  _ = error.found(tx.one<Int>("select id from {access.jobs()} where id = {job_id}"))
}

pub fn load(edit tx: Tx, id: Int) -> Job {
  must_exist(edit tx, id)

  // allow(slow-guard): It's one pass over rows that were just read, and the proofs rest on it.
  var job = Job {
    id,
    documents: tx.all<Document>(
      "select * from {documents()} listed where job_id = {id} order by id"
    ),
  }

  // allow(slow-guard): So is this.
  job.lines = tx.all<Line>(
    "select * from {access.lines()} where document_id = any({job.priced_documents()}) order by id"
  )
  job
}

// ## Locking

// Room for a change to many jobs that are each at the limit, or to one that's far over it.
pub const long_change = http.Options { time_limit: 30m, cpu: 60s, memory: 2 << 30 }

data StoredBalance is Row { id: Int, balance: Balance }

// Changes to one job take turns. This waits for its turn, and returns the job as it then stands.
fn lock_and_load(edit tx: Tx, author: Author, job_id: Int) -> (StoredBalance, Job) {
  stored = error.found(tx.find_for_update<StoredBalance>(access.jobs_to_change(author), job_id))
  (stored, load(edit tx, job_id))
}

// Some jobs that this transaction has to itself.
pub check Locked { author: read Author, job_ids: List<Int> }

// A change to several jobs locks all of them first, in order of their ids. Otherwise it could
// deadlock with another such change, or with an accountant who is waiting for the periods.
fn lock_where(edit tx: Tx, author: Author, wanted: sql.Fragment<Jobs>) -> Locked {
  job_ids = tx.all<Int>(
    "select id from {access.jobs_to_change(author)} where {wanted} order by id for no key update"
  )
  Locked { author, job_ids }
}

// Locks jobs that all have to be this customer's. They stay so until the commit.
pub fn lock(edit tx: Tx, author: Author, customer_id: Int, job_ids: [Int]) -> Locked {
  locked = lock_where(edit tx, author, "customer_id = {customer_id} and id = any({job_ids})")
  if job_ids.first_where(id => not locked.job_ids.has(id)) is some(other) {
    fail refusal.other_customer(other)
  }

  locked
}

// For a change that goes by all of a customer's jobs. No job can join them meanwhile.
pub fn lock_every_job(edit tx: Tx, by: Bookkeeper, customer_id: Int) {
  _ = tx.one<Int>(
    "select id from {access.customers_to_lock(by)} where id = {customer_id} for no key update"
  )
  _ = tx.one<Int>("""
    select count(*) from (select id from {access.jobs_to_change(by.author)}
      where customer_id = {customer_id} order by id for no key update) locked
    """)
}

// ## Adding a document

// Makes a change to just one job.
pub fn enter(
  edit tx: Tx,
  author: Author,
  job_id: Int,
  make: pure fn(Job) -> Draft fails error.Error,
) -> Created<WithLines> {
  id = add(edit tx, author, job_id, make)
  Created(with_lines(edit tx, id))
}

// Adds one job's document in a change to several, and returns its id.
// allow(slow-guard): A change has at most 50 jobs.
pub fn Locked.enter(
  self,
  edit tx: Tx,
  job_id: Int,
  make: pure fn(Job) -> Draft fails error.Error,
) -> Int {
  require @job_ids.has(job_id)

  add(edit tx, @author, job_id, make) catch e { fail refusal.by_job(e, job_id) }
}

// Adds the document that `make` drafts from the job as it stands, and the entries that follow
// from it. Returns its id.
fn add(
  edit tx: Tx,
  author: Author,
  job_id: Int,
  make: pure fn(Job) -> Draft fails error.Error,
) -> Int {
  (stored, before) = lock_and_load(edit tx, author, job_id)
  draft = make(before)
  refuse_future(draft.date)
  before.refuse_if_full_of(draft.kind)

  id = insert(edit tx, author, job_id, draft)
  after = load(edit tx, job_id)
  if is_too_large(edit tx, after) {
    fail error.conflict(
      "this job has too many lines, receipts and days with a refund or a credit",
      code: "job_full",
    )
  }

  settlement = after.settle(entries.posted(edit tx, after))
  store(edit tx, author, stored, after, id, settlement)
  id
}

// It may already be tomorrow where the business is.
pub fn refuse_future(date: Date) {
  if date > time.date(Clock.now() + 24h) {
    fail error.with_field(error.bad_request("is in the future"), "date")
  }
}

fn is_too_large(edit tx: Tx, job: Job) -> Bool {
  // Without an adjustment, the limits on lines and receipts keep it well under.
  if not job.has_adjustment() { return false }

  priced = job.documents.filter(each => each.stands_as(:quote) or each.stands_as(:invoice))
  counts = tx.all<Int>("""
    select count(*) from {access.lines()}
    where document_id = any({priced.map(each => each.id.value)}) group by document_id
    """)
  job.is_too_large(most_lines: counts.max() else 0)
}

// ## Voiding a document

// Returns the void's id. No limit applies to it, and the comments give its refusals, in order.
pub fn void(
  edit tx: Tx,
  author: Author,
  voided: Document,
  today: Date,
  reason: Str,
  restores: Int? = none,
) -> Int {
  (stored, before) = lock_and_load(edit tx, author, voided.job_id)
  draft = before.draft_void(today, reason, voided.id.value)  // voided, and then in_use

  id = insert(edit tx, author, voided.job_id, draft)
  after = load(edit tx, voided.job_id)
  if is_too_large(edit tx, after) { allow_slow_settling(edit tx) }

  settlement = after.settle(entries.posted(edit tx, after))  // nothing_to_pay
  before.refuse_unless_restores(after, restores)             // would_restore or not_replaced
  store(edit tx, author, stored, after, id, settlement)
  id
}

// Voids documents that are on different jobs, and returns the voids' ids, both in the order given.
// If they've been voided already, those jobs may no longer be one customer's.
pub fn void_together(edit tx: Tx, author: Author, voided: [Document], reason: Str) -> List<Int> {
  _ = lock_where(edit tx, author, "id = any({voided.map(each => each.job_id)})")
  today = time.date(Clock.now())
  voided.map(each => {
    void(edit tx, author, each, today, reason) catch e { fail refusal.by_job(e, each.job_id) }
  })
}

// A job from before the limit on size may take longer to work out than the usual 3 s.
fn allow_slow_settling(edit tx: Tx) {
  _ = tx.one<Text>("select set_config('idle_in_transaction_session_timeout', '60s', true)")
}

// ## Storing

data NewLine is Row { document_id: Int, line: DraftLine }

fn insert(edit tx: Tx, author: Author, job_id: Int, draft: Draft) -> Int {
  id = row.required(tx.execute_one<Int>("""
    insert into {access.documents_to_add(author)}
      (job_id, kind, date, amount, note, refers_to, origin_id, payment_id, entered_by)
    values ({job_id}, {draft.kind}, {draft.date}, {draft.amount}, {draft.note}, {draft.refers_to},
      {draft.origin_id}, {draft.payment_id}, {author.account_id})
    returning id
    """))
  lines = draft.lines.map(line => NewLine { document_id: id, line })
  _ = tx.insert_all(access.lines_to_add(author), lines)
  id
}

// Stores the entries that the document `cause_id` has made necessary, and the job's new balance.
fn store(
  edit tx: Tx,
  author: Author,
  stored: StoredBalance,
  job: Job,
  cause_id: Int,
  settlement: Settlement,
) {
  entries.post(edit tx, author, job, cause_id, settlement.entries)
  tx.save(access.jobs_to_change(author), stored, StoredBalance {
    id: job.id,
    balance: job.balance(settlement.totals),
  })
}
