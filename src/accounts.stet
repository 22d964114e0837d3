// Managers add accounts, and hand out and revoke their tokens.
import error
import json { Json }
import sql { Row }
import server/auth
import server/db { Page, Tx }
import server/http { Created, Staff }
import server/row
import server/verbs { Verbs }
import ./access { Role }
import ./units { Name, Paging }

pub fn add_routes(edit router: http.Router<Text>) {
  router.read("GET /accounts", list_accounts)
  router.change("POST /accounts", add_account)

  // A token is never stored, so a retry can't be sent the same one. It gets a new one.
  router.change("POST /accounts/:id/token", replace_token, key: :ignored)
  router.change("DELETE /accounts/:id/token", revoke_token)
}

data Account is Json, Row { id: Int, name: Text, role: Role, workshop_id: Int? }

fn list_accounts(manager: Staff<Text>, paging: Paging) -> Page<Account> {
  db.page<Account>(access.all_accounts(manager), "id", paging.page())
}

data NewAccount is Json { name: Name, role: Role, workshop_id: Int? = none }
data Added is Json, Row { id: Int }

fn add_account(manager: Staff<Text>, edit tx: Tx, new: NewAccount) -> Created<Added> {
  error.check(
    (new.role == :attendant) == (new.workshop_id is not none),
    "an attendant needs a workshop_id, and nobody else has one",
  )
  if new.workshop_id is some(id) {
    _ = error.found(tx.one<Int>("select id from {access.all_workshops(manager)} where id = {id}"))
  }

  Created(row.required(tx.execute_one<Added>("""
    insert into {access.all_accounts(manager)} (name, role, workshop_id)
    values ({new.name}, {new.role}, {new.workshop_id}) returning id
    """)))
}

// The account's last token stops working.
fn replace_token(manager: Staff<Text>, edit tx: Tx, id: Int) -> http.Response {
  check_token_is_stored(id)
  token = auth.new_token()
  tx.must_change(
    "update {access.all_accounts(manager)} set token_hash = {token.hash} where id = {id}"
  )
  http.json_with_token(201, "token", token)
}

fn revoke_token(manager: Staff<Text>, edit tx: Tx, id: Int) {
  check_token_is_stored(id)
  tx.must_change("update {access.all_accounts(manager)} set token_hash = null where id = {id}")
}

// No request can end the admin's token, so none may seem to.
fn check_token_is_stored(account_id: Int) {
  if account_id == access.admin_id {
    fail error.conflict(
      "the admin's token is ADMIN_TOKEN, so change that and restart the server",
      code: "token_is_a_setting",
    )
  }
}
