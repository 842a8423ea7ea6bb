// Who is calling, and which tables they may change. A statement takes each table from one of these
// functions. Everyone who is signed in may read the books.

import error
import json { Json }
import keys
import sql { Row }
import server/auth
import server/db { Tx }
import server/http { SignedIn }
import server/row_ids
import server/tables
import server/verbs { NoDatabase }

// ## Callers

// The library knows a role by its number. No role includes another.
pub type Role = accountant | bookkeeper | owner
pub Role is Json
pub Role is Row

// A migration adds this account, which is an owner's.
pub const admin_id = 1

data TokenOwner is Row { id: Int, role: Role }

// The admin's token is a setting. Every other is stored, as its hash.
pub fn sign_in(request: http.SignInRequest, admin_token: keys.Key) -> auth.SignIn<Text> {
  proof = auth.verify_key("ADMIN_TOKEN", request.bearer(), admin_token) catch e {
    return auth.key_unavailable(e)
  }

  if proof is not none {
    return auth.by_proof_lookup(proof, _ => :found("{admin_id}", Int(Role.owner)))
  }

  auth.by_hash(request.bearer(), hash => {
    found = Accounts.whole().find_by_token<TokenOwner>("token_hash", hash) else return :unknown
    :found("{found.id}", Int(found.role))
  })
}

// Returns the caller's account, or fails with 403 if they have another role.
fn account_in_role(by: SignedIn<Text>, role: Role) -> Int {
  if by.role != Int(role) { fail error.forbidden("only the role {role} may do that") }
  by.id.to_int() else panic("sign_in gives an account's number")
}

// Someone who may enter documents.
pub check Author { pub account_id: Int, pub role: Role }

pub Author is verbs.Caller<Text> {
  checks = ["owner or bookkeeper"]
  fn admit(take by: SignedIn<Text>, _given: (), edit _tx: NoDatabase) -> Author {
    role = [Role.owner, Role.bookkeeper].first_where(role => Int(role) == by.role)
      else fail error.forbidden("only an owner or a bookkeeper may do that")
    Author { account_id: account_in_role(by, role), role }
  }
}

pub check Owner { pub author: Author }

pub Owner is verbs.Caller<Text> {
  checks = ["owner"]
  fn admit(take by: SignedIn<Text>, _given: (), edit _tx: NoDatabase) -> Owner {
    Owner { author: Author { account_id: account_in_role(by, :owner), role: :owner } }
  }
}

// The owner who signs in with ADMIN_TOKEN.
pub check FirstOwner {}

pub FirstOwner is verbs.Caller<Text> {
  checks = ["owner", "first owner"]
  fn admit(take by: SignedIn<Text>, _given: (), edit _tx: NoDatabase) -> FirstOwner {
    if by.id != "{admin_id}" { fail error.forbidden("only the first owner may do that") }
    FirstOwner {}
  }
}

pub check Bookkeeper { pub author: Author }

pub Bookkeeper is verbs.Caller<Text> {
  checks = ["bookkeeper"]
  fn admit(take by: SignedIn<Text>, _given: (), edit _tx: NoDatabase) -> Bookkeeper {
    Bookkeeper {
      author: Author { account_id: account_in_role(by, :bookkeeper), role: :bookkeeper },
    }
  }
}

// An accountant's request has the periods to itself, from before its handler reads anything.
pub check Accountant { pub account_id: Int }

pub Accountant is verbs.Caller<Text> {
  checks = ["accountant"]
  fn admit(take by: SignedIn<Text>, _given: (), edit tx: Tx) -> Accountant {
    account_id = account_in_role(by, :accountant)
    _ = tx.one<Bool>("select true from pg_advisory_xact_lock({periods_lock})")
    Accountant { account_id }
  }
}

// ## The lock on the periods
// It isn't on their rows, since it also has to cover a period that hasn't been added yet.

const periods_lock: Sql = "hashtext(current_schema() || '.period')"

// Waits for any accountant's request, and keeps the next waiting until this transaction ends. Any
// number may do this at once.
pub fn hold_periods(edit tx: Tx) {
  _ = tx.one<Bool>("select true from pg_advisory_xact_lock_shared({periods_lock})")
}

// ## Tables
// One server keeps one business's books, so no row has an owner of its own.

pub type Accounts {}
Accounts is tables.Shared { name = "account" }

pub fn accounts() -> sql.Rows<Accounts> { Accounts.rows().read_only() }

// Anyone else who could write these could make a way in that outlasts their own token.
pub fn accounts_to_change(_: FirstOwner) -> sql.Writable<Accounts, sql.Everyone> { Accounts.rows() }

// This is the one change to an account that any owner may make.
pub fn end_token(edit tx: Tx, _: Owner, account_id: Int) {
  tx.must_change("update {Accounts.rows()} set token_hash = null where id = {account_id}")
}

pub type Customers {}
Customers is tables.Shared { name = "customer" }

pub fn customers() -> sql.Rows<Customers> { Customers.rows().read_only() }

pub fn customers_to_add(_: Owner) -> sql.Writable<Customers, sql.Everyone> { Customers.rows() }

pub fn customers_to_lock(_: Bookkeeper) -> sql.Writable<Customers, sql.Everyone> {
  Customers.rows()
}

pub type Jobs {}
Jobs is tables.Shared { name = "job" }

pub Jobs is row_ids.Table {
  Key = Int
  fn column() -> row_ids.Column { Jobs.whole().ids_in("id") }
}

pub fn jobs() -> sql.Rows<Jobs> { Jobs.rows().read_only() }

pub fn jobs_to_change(_: Author) -> sql.Writable<Jobs, sql.Everyone> { Jobs.rows() }

pub type Payments {}
Payments is tables.Shared { name = "payment" }

pub Payments is row_ids.Table {
  Key = Int
  fn column() -> row_ids.Column { Payments.whole().ids_in("id") }
}

pub fn payments() -> sql.Rows<Payments> { Payments.rows().read_only() }

pub fn payments_to_add(_: Bookkeeper) -> sql.Writable<Payments, sql.Everyone> { Payments.rows() }

pub type Documents {}
Documents is tables.Shared { name = "document" }

pub Documents is row_ids.Table {
  Key = Int
  fn column() -> row_ids.Column { Documents.whole().ids_in("id") }
}

pub fn documents() -> sql.Rows<Documents> { Documents.rows().read_only() }

pub fn documents_to_add(_: Author) -> sql.Writable<Documents, sql.Everyone> { Documents.rows() }

pub type Lines {}
Lines is tables.Shared { name = "line" }

pub Lines is row_ids.Table {
  Key = Int
  fn column() -> row_ids.Column { Lines.whole().ids_in("id") }
}

pub fn lines() -> sql.Rows<Lines> { Lines.rows().read_only() }

pub fn lines_to_add(_: Author) -> sql.Writable<Lines, sql.Everyone> { Lines.rows() }

pub type Entries {}
Entries is tables.Shared { name = "entry" }

pub fn entries() -> sql.Rows<Entries> { Entries.rows().read_only() }

pub fn entries_to_add(_: Author) -> sql.Writable<Entries, sql.Everyone> { Entries.rows() }

pub type Periods {}
Periods is tables.Shared { name = "period" }

pub fn periods() -> sql.Rows<Periods> { Periods.rows().read_only() }

pub fn periods_to_change(_: Accountant) -> sql.Writable<Periods, sql.Everyone> { Periods.rows() }
