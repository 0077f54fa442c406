// The admin adds accounts, and hands out their tokens.
import error
import json { Json }
import sql { Row }
import server/auth
import server/db { Page, Tx }
import server/http { Created }
import server/row
import server/row_ids { Id }
import server/verbs { Verbs }
import ./access { Accounts, Admin, Role }
import ./fields { Name, Paging }

pub fn add_routes(edit router: http.Router<Text>) {
  router.query("GET /accounts", list_accounts)
  router.change("POST /accounts", add_account)

  // A token is never stored, so a retry can't be sent the same one. It gets a new one.
  router.change("POST /accounts/:id/token", replace_token, key: :ignored)
  router.change("DELETE /accounts/:id/token", revoke_token)
}

data Account is Json, Row { id: Id<Accounts>, name: Text, role: Role, employer_id: Int? }

fn list_accounts(admin: Admin, edit tx: Tx, paging: Paging) -> Page<Account> {
  tx.page<Account>(access.editable_accounts(admin), "id", paging.page())
}

data NewAccount is Json { name: Name, role: Role, employer_id: Int? }

fn add_account(admin: Admin, edit tx: Tx, new: NewAccount) -> Created<Account> {
  error.check(new.role != :admin, "there's only one admin")
  error.check(
    (new.role == :employer) == (new.employer_id is not none),
    "an employer's account needs an employer_id, and no other account has one",
  )

  if new.employer_id is some(id) {
    _ = error.found(
      tx.one<Int>("select id from {access.editable_employers(admin)} where id = {id}")
    )
  }

  Created(row.required(tx.execute_one<Account>("""
    insert into {access.editable_accounts(admin)} (name, role, employer_id)
    values ({new.name}, {new.role}, {new.employer_id}) returning *
    """)))
}

// The account's last token stops working.
fn replace_token(admin: Admin, edit tx: Tx, id: Int) -> http.Response {
  token = auth.new_token()
  tx.must_change(
    "update {access.editable_accounts(admin)} set token_hash = {token.hash} where id = {id}"
  )
  http.json_with_token(201, "token", token)
}

// The account stays, since what it submitted or filed names it.
fn revoke_token(admin: Admin, edit tx: Tx, id: Int) {
  tx.must_change("update {access.editable_accounts(admin)} set token_hash = null where id = {id}")
}
