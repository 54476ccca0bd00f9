// An admin adds accounts, and hands out and revokes their tokens.
import error
import json { Json }
import sql { Row }
import server/auth
import server/db { Page, Tx }
import server/http { Created }
import server/row
import server/row_ids { Id }
import server/verbs { Verbs }
import ./access { Accounts, Admin, Bearer, Role }
import ./departments
import ./names { Name }
import ./paging { Paging }
import ./writes { NoFields }

pub fn add_routes(edit router: http.Router<Bearer>) {
  router.read("GET /accounts", list_accounts)
  writes.add(edit router, "POST /accounts", add_account)

  // A token is never stored, so a retry can't be sent the same one. It gets a new one.
  writes.add(edit router, "POST /accounts/:id/token", replace_token, key: :ignored)
  writes.add(edit router, "DELETE /accounts/:id/token", revoke_token)
}

data NewAccount is Json { name: Name, role: Role, department_id: Int? = none }
data Account is Json, Row { id: Id<Accounts>, name: Text, role: Role, department_id: Int? }

fn list_accounts(admin: Admin, paging: Paging) -> Page<Account> {
  db.page<Account>(admin.accounts(), "id", paging.page())
}

fn add_account(admin: Admin, edit tx: Tx, new: NewAccount) -> Created<Account> {
  if (new.role is :manager) != (new.department_id is not none) {
    fail error.bad_request("A manager needs a department_id, and nobody else has one.")
  }

  if new.department_id is some(id) { departments.check_exists(edit tx, id) }
  Created(row.required(tx.execute_one<Account>("""
    insert into {admin.accounts()} (name, role, department_id)
    values ({new.name}, {new.role}, {new.department_id}) returning *
    """)))
}

// The account's last token stops working.
fn replace_token(admin: Admin, edit tx: Tx, id: Int, _: NoFields) -> http.Response {
  token = auth.new_token()
  set_token(admin, edit tx, id, token.hash)
  http.json_with_token(201, "token", token)
}

fn revoke_token(admin: Admin, edit tx: Tx, id: Int, _: NoFields) {
  set_token(admin, edit tx, id, none)
}

// Ends the account's token, once the writes that hold it have committed, and stores any new one.
fn set_token(admin: Admin, edit tx: Tx, id: Int, hash: [u8; 32]?) {
  tx.execute("select wait_for_token({id})")
  tx.must_change("update {admin.accounts()} set token_hash = {hash} where id = {id}")
}
