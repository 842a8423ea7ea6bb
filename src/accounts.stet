// The first owner adds accounts, and hands out their tokens. Any owner may end one.
import error
import json { Json }
import sql { Row }
import server/auth
import server/db { Page, Tx }
import server/http { Created, SignedIn }
import server/owned
import server/row
import server/verbs { Verbs }
import ./access { FirstOwner, Owner, Role }

pub fn add_routes(edit router: http.Router<Text>) {
  router.read("GET /accounts", list_accounts)
  router.change("POST /accounts", add_account)

  // A token is never stored, so a retry can't be sent the same one. It gets a new one.
  router.change("POST /accounts/:id/token", replace_token, key: :ignored)
  router.change("DELETE /accounts/:id/token", revoke_token, key: :ignored)
}

data Account is Json, Row { id: Int, name: Text, role: Role }

// Anyone may list these, to see who entered a document or closed a period.
fn list_accounts(_: SignedIn<Text>, paging: owned.Wanted<100>) -> Page<Account> {
  db.page<Account>(access.accounts(), "id", paging.page())
}

type Name = Text where 1 <= it.char_count() <= 100

data NewAccount is Json { name: Name, role: Role }
data Added is Json, Row { id: Int }

fn add_account(owner: FirstOwner, edit tx: Tx, new: NewAccount) -> Created<Added> {
  Created(row.required(tx.execute_one<Added>("""
    insert into {access.accounts_to_change(owner)} (name, role) values ({new.name}, {new.role})
    returning *
    """)))
}

// The account's last token stops working.
fn replace_token(owner: FirstOwner, edit tx: Tx, id: Int) -> http.Response {
  refuse_admin(id)
  token = auth.new_token()
  tx.must_change(
    "update {access.accounts_to_change(owner)} set token_hash = {token.hash} where id = {id}"
  )
  http.json_with_token(201, "token", token)
}

// The account stays, since the books name it.
fn revoke_token(owner: Owner, edit tx: Tx, id: Int) {
  refuse_admin(id)
  access.end_token(edit tx, owner, id)
}

// No route can end the admin's token, so none may seem to have done that.
fn refuse_admin(id: Int) {
  if id == access.admin_id {
    fail error.conflict("this account's token is the setting ADMIN_TOKEN", code: "admin_account")
  }
}
