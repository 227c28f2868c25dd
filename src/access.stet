// Who is calling, and which rows they may reach. A statement can only take a table from one of
// these functions, and each asks for a caller of the role that it needs.

import json { Json }
import keys
import sql { Row }
import server/auth
import server/http { SignedIn, Staff }
import server/tables
import server/verbs { NoDatabase }

// ## Callers

// In order of rank, since the library knows a role by its number.
pub type Role = buyer | inspector | supervisor | admin
pub Role is Json
pub Role is Row

// A supervisor or an admin.
pub check Supervisor { pub readonly id: Int }

pub Supervisor is verbs.Caller<Text> {
  checks = ["supervisor"]
  role = Int(Role.supervisor)

  fn admit(take by: SignedIn<Text>, _: (), edit _tx: NoDatabase) -> Supervisor {
    Supervisor { id: account_id(by) }
  }
}

pub type Admin = Staff<Text>

fn account_id(caller: SignedIn<Text>) -> Int {
  caller.id.to_int() else panic("sign_in names each caller by their account's id")
}

// The first migration adds this account.
const admin_id: Str = "1"

data TokenOwner is Row { id: Int, role: Role }

// The admin's token is a setting. Every other is stored, as its hash.
pub fn sign_in(request: http.SignInRequest, admin_token: keys.Key) -> auth.SignIn<Text> {
  proof = auth.verify_key("ADMIN_TOKEN", request.bearer(), admin_token) catch e {
    return auth.key_unavailable(e)
  }

  if proof is not none {
    return auth.by_proof_lookup(proof, _ => :found(copy admin_id, Int(Role.admin)))
  }

  auth.by_hash(request.bearer(), hash => {
    owner = Accounts.whole().find_by_token<TokenOwner>("token_hash", hash) else return :unknown
    :found("{owner.id}", Int(owner.role))
  })
}

// ## Accounts

pub type Accounts {}

Accounts is tables.Shared {
  name = "account"
  fixed = ["role"]
}

pub fn accounts(_: Supervisor) -> sql.Rows<Accounts> { Accounts.rows().read_only() }
pub fn editable_accounts(_: Admin) -> sql.Writable<Accounts, sql.Everyone> { Accounts.rows() }
