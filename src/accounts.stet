// The principal adds accounts, and hands out and withdraws their tokens.
import error
import json { Json }
import sql { Row }
import server/auth
import server/db { Page, Tx }
import server/http { Created }
import server/row
import server/verbs { Verbs }
import ./access { Principal, Role, User }
import ./fields { Name, Paging }

pub fn add_routes(edit router: http.Router<User>) {
  router.read("GET /accounts", list_accounts)
  router.change("POST /accounts", add_account)
  router.change("DELETE /accounts/:id/token", withdraw_token)

  // A token is never stored, so a retry can't be sent the same one. It gets a new one.
  router.change("POST /accounts/:id/token", replace_token, key: :ignored)
}

data Account is Json, Row { id: Int, name: Text, role: Role }

fn list_accounts(principal: Principal, paging: Paging) -> Page<Account> {
  db.page<Account>(access.accounts(principal), "id", paging.page())
}

data NewAccount is Json { name: Name, role: Role }
data Added is Json, Row { id: Int }

fn add_account(principal: Principal, edit tx: Tx, new: NewAccount) -> Created<Added> {
  Created(row.required(tx.execute_one<Added>("""
    insert into {access.accounts(principal)} (name, role) values ({new.name}, {new.role})
    returning *
    """)))
}

fn replace_token(principal: Principal, edit tx: Tx, id: Int) -> http.Response {
  token = auth.new_token()
  set_token(principal, edit tx, id, token.hash)
  http.json_with_token(201, "token", token)
}

// The account stays, so that a teacher's lessons still count after they've left.
fn withdraw_token(principal: Principal, edit tx: Tx, id: Int) {
  set_token(principal, edit tx, id, none)
}

fn set_token(principal: Principal, edit tx: Tx, id: Int, hash: [u8; 32]?) {
  if id == access.admin_id {
    fail error.conflict("change ADMIN_TOKEN and restart instead", code: "token_is_a_setting")
  }

  tx.must_change("update {access.accounts(principal)} set token_hash = {hash} where id = {id}")
}
