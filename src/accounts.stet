// Staff add accounts, and hand out their tokens.
import error
import json { Json }
import sql { Row }
import server/auth
import server/db { Page, Tx }
import server/http { Created, SignedIn, Staff }
import server/row
import ./access { Role }
import ./request_types { Name, Paging }
import ./routes

pub fn add_routes(edit router: http.Router<Text>) {
  routes.change(edit router, "POST /accounts", add_account)
  routes.read(edit router, "GET /accounts", list_accounts)

  // A token is never stored, so a retry can't be sent the same one. It gets a new one.
  routes.change(edit router, "POST /accounts/:id/token", replace_token, key: :ignored)
}

data NewAccount is Json { name: Name, role: Role }
data Added is Json, Row { id: Int }

fn add_account(staff: Staff<Text>, edit tx: Tx, new: NewAccount) -> Created<Added> {
  Created(row.required(tx.execute_one<Added>("""
    insert into {access.accounts_for_staff(staff)} (name, role) values ({new.name}, {new.role})
    returning *
    """)))
}

data Account is Json, Row { id: Int, name: Text, role: Role }

fn list_accounts(_: SignedIn<Text>, paging: Paging) -> Page<Account> {
  db.page<Account>(access.accounts(), "id", paging.page())
}

// The account's last token stops working. `must_change` fails with 404 if no row matches.
fn replace_token(staff: Staff<Text>, edit tx: Tx, id: Int) -> http.Response {
  if id == access.admin_id {
    fail error.conflict("change ADMIN_TOKEN to replace that token", code: "token_is_a_setting")
  }

  token = auth.new_token()
  tx.must_change(
    "update {access.accounts_for_staff(staff)} set token_hash = {token.hash} where id = {id}"
  )
  http.json_with_token(201, "token", token)
}

pub fn require_known(edit tx: Tx, id: Int) {
  if tx.one<Int>("select id from {access.accounts()} where id = {id}") is none {
    fail error.new(422, "there's no account {id}", code: "unknown_account")
  }
}
