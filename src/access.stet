// Who is calling, and which tables they may change. A statement takes each table from one of these
// functions.

import keys
import sql
import server/auth
import server/http { Staff }
import server/row_ids
import server/tables

// ## Callers

// The library knows a role by its number.
pub type Role = accountant | bookkeeper | owner

const admin_id: Str = "1"

// The first owner's token is a setting.
pub fn sign_in(request: http.SignInRequest, admin_token: keys.Key) -> auth.SignIn<Text> {
  proof = auth.verify_key("ADMIN_TOKEN", request.bearer(), admin_token) catch e {
    return auth.key_unavailable(e)
  }

  auth.by_proof_lookup(proof, _ => :found(copy admin_id, Int(Role.owner)))
}

// ## Tables
// One server keeps one business's books, so no row has an owner of its own.

pub type Jobs {}
Jobs is tables.Shared { name = "job" }

pub Jobs is row_ids.Table {
  Key = Int
  fn column() -> row_ids.Column { Jobs.whole().ids_in("id") }
}

pub fn jobs_to_change(_: Staff<Text>) -> sql.Writable<Jobs, sql.Everyone> { Jobs.rows() }
