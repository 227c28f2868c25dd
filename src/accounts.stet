// An admin adds accounts, and hands out their tokens.
import json { Json }
import sql { Row }
import server/auth
import server/db { Page, Tx }
import server/http
import server/owned
import server/row
import server/verbs { Verbs }
import ./access { Admin, Credential, Role, Supervisor }
import ./names { Name }

pub fn add_routes(edit router: http.Router<Credential>) {
  router.change("POST /accounts", add_account)
  router.read("GET /accounts", list_accounts)
  router.change("DELETE /accounts/:id/token", revoke_token)

  // A token is never stored, so a retry can't be sent the same one. It gets a new one.
  router.change("POST /accounts/:id/token", replace_token, key: :ignored)
}

data NewAccount is Json { name: Name, role: Role }

// Only the token's hash is stored, so this reply is the one place that shows it.
fn add_account(admin: Admin, edit tx: Tx, new: NewAccount) -> http.Response {
  token = auth.new_token()
  id = row.required(tx.execute_one<Int>("""
    insert into {access.editable_accounts(admin)} (name, role, token_hash)
    values ({new.name}, {new.role}, {token.hash}) returning id
    """))
  http.json(201, json.object().put("id", id).finish()).with_token("token", token)
}

data Account is Json, Row { id: Int, name: Text, role: Role }

fn list_accounts(supervisor: Supervisor, paging: owned.Wanted<500>) -> Page<Account> {
  db.page<Account>(access.accounts(supervisor), "id", paging.page())
}

// The account's last token stops working.
fn replace_token(admin: Admin, edit tx: Tx, id: Int) -> http.Response {
  token = auth.new_token()
  access.set_token(admin, edit tx, id, token.hash)
  http.json_with_token(201, "token", token)
}

// The account stays, since the records name whoever made them.
fn revoke_token(admin: Admin, edit tx: Tx, id: Int) { access.set_token(admin, edit tx, id, none) }
