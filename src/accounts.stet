// An owner adds accounts, and hands out their tokens.
import error
import json { Json }
import sql { Row }
import server/auth
import server/db { Page, Tx }
import server/http { Created }
import server/owned
import server/row
import server/verbs { Verbs }
import ./access { Owner, Role }

pub fn add_routes(edit router: http.Router<Text>) {
  router.read("GET /accounts", list_accounts)
  router.change("POST /accounts", add_account)

  // It runs each time, since a stored 204 would say that a token issued since then was revoked.
  router.change("DELETE /accounts/:id/token", revoke_token, key: :ignored)

  // A token is never stored, so a retry can't be sent the same one. It gets a new one.
  router.change("POST /accounts/:id/token", replace_token, key: :ignored)
}

type Name = Text where 1 <= it.char_count() <= 100

data NewAccount is Json { name: Name, role: Role }
data Added is Json, Row { id: Int }

fn add_account(owner: Owner, edit tx: Tx, new: NewAccount) -> Created<Added> {
  Created(row.required(tx.execute_one<Added>("""
    insert into {access.accounts(owner)} (name, role) values ({new.name}, {new.role})
    returning *
    """)))
}

fn check_not_admin(id: Int) {
  if id == access.admin_id {
    fail error.conflict(
      "this account's only token is a setting, so change ADMIN_TOKEN and restart the server",
      code: "admin_token",
    )
  }
}

// The account's last token stops working. `must_change` fails with 404 if no row matches.
fn replace_token(owner: Owner, edit tx: Tx, id: Int) -> http.Response {
  check_not_admin(id)
  token = auth.new_token()
  tx.must_change("update {access.accounts(owner)} set token_hash = {token.hash} where id = {id}")
  http.json_with_token(201, "token", token)
}

// For someone who has left. Their account stays, since their records name it.
fn revoke_token(owner: Owner, edit tx: Tx, id: Int) {
  check_not_admin(id)
  tx.must_change("update {access.accounts(owner)} set token_hash = null where id = {id}")
}

data Account is Json, Row { id: Int, name: Text, role: Role }

fn list_accounts(owner: Owner, paging: owned.Wanted<100>) -> Page<Account> {
  db.page<Account>(access.accounts(owner), "id", paging.page())
}
