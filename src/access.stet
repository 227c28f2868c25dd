// Who is calling, and which rows they may reach. A statement can only take a table from one of
// these functions, and each asks for a caller of the role that it needs.

import error
import json { Json }
import keys
import sql { Row }
import server/auth
import server/db { Tx }
import server/http { SignedIn, Staff }
import server/row_ids
import server/tables
import server/verbs
import ./line { Verdict }
import ./progress

// ## Callers

// In order of rank, since the library knows a role by its number.
pub type Role = buyer | inspector | supervisor | admin
pub Role is Json
pub Role is Row

// What a request signed in with. ADMIN_TOKEN isn't stored, so it has no hash.
pub type Credential { account_id: Int, token_hash: [u8; 32]? }

// Anyone who works at the factory, which is everyone but a buyer.
pub check Inspector { pub readonly id: Int }

pub Inspector is verbs.Caller<Credential> {
  checks = ["inspector"]
  role = Int(Role.inspector)

  fn admit(take by: SignedIn<Credential>, _: (), edit tx: Tx) -> Inspector {
    Inspector { id: hold_token(by, edit tx) }
  }
}

// A supervisor or an admin.
pub check Supervisor { pub readonly id: Int }

pub Supervisor is verbs.Caller<Credential> {
  checks = ["supervisor"]
  role = Int(Role.supervisor)

  fn admit(take by: SignedIn<Credential>, _: (), edit tx: Tx) -> Supervisor {
    Supervisor { id: hold_token(by, edit tx) }
  }
}

pub fn Supervisor.as_inspector(self) -> Inspector { Inspector { id: @id } }

pub check Admin { staff: Staff<Credential> }

pub Admin is verbs.Caller<Credential> {
  checks = ["admin"]

  fn admit(take by: Staff<Credential>, _: (), edit tx: Tx) -> Admin {
    _ = hold_token(http.caller_of_staff(by), edit tx)
    Admin { staff: by }
  }
}

// Returns the caller's account, or fails with 401 if their token was withdrawn after `sign_in` ran.
// A change then keeps the account's lock until it commits, and `set_token` waits for that.
fn hold_token(caller: SignedIn<Credential>, edit tx: Tx) -> Int {
  hash = caller.id.token_hash else return caller.id.account_id
  tx.lock(caller.owner())
  tx.one<Int>("select id from {Accounts.rows()} where token_hash = {hash}")
    else fail error.new(401, "sign in to do this")
}

// The first migration adds this account.
const admin_id = 1

data TokenOwner is Row { id: Int, role: Role }

// The admin's token is a setting. Every other is stored, as its hash.
pub fn sign_in(request: http.SignInRequest, admin_token: keys.Key) -> auth.SignIn<Credential> {
  proof = auth.verify_key("ADMIN_TOKEN", request.bearer(), admin_token) catch e {
    return auth.key_unavailable(e)
  }

  if proof is not none {
    admin = Credential { account_id: admin_id, token_hash: none }
    return auth.by_proof_lookup_with_id(proof, _ => :found(admin, Int(Role.admin)), account_name)
  }

  auth.by_hash_with_id(request.bearer(), hash => {
    owner = Accounts.whole().find_by_token<TokenOwner>("token_hash", hash) else return :unknown
    :found(Credential { account_id: owner.id, token_hash: hash }, Int(owner.role))
  }, account_name)
}

// Idempotency keys go by this, so a retry under a new token is still a retry.
fn account_name(credential: Credential) -> Text { "{credential.account_id}" }

// ## Accounts

pub type Accounts {}

Accounts is tables.Shared {
  name = "account"
  fixed = ["role"]
}

pub fn accounts(_: Supervisor) -> sql.Rows<Accounts> { Accounts.rows().read_only() }
pub fn editable_accounts(_: Admin) -> sql.Writable<Accounts, sql.Everyone> { Accounts.rows() }

// Replaces the account's token, or revokes it. Fails with 404 if there's no such account.
pub fn set_token(admin: Admin, edit tx: Tx, id: Int, hash: [u8; 32]?) {
  if id == admin_id {
    fail error.conflict("Its token is the ADMIN_TOKEN setting.", code: "token_is_a_setting")
  }

  tx.lock(http.owner_for(admin.staff, "{id}"))
  tx.must_change("update {Accounts.rows()} set token_hash = {hash} where id = {id}")
}

// ## Defect types and checklists

pub type DefectTypes {}

DefectTypes is tables.Shared {
  name = "defect_type"
  fixed = ["code"]
}

pub DefectTypes is row_ids.Table {
  Key = Int
  fn column() -> row_ids.Column { DefectTypes.whole().ids_in("id") }
}

pub fn defect_types(_: Inspector) -> sql.Rows<DefectTypes> { DefectTypes.rows().read_only() }

pub fn editable_defect_types(_: Supervisor) -> sql.Writable<DefectTypes, sql.Everyone> {
  DefectTypes.rows()
}

pub type Checklists {}
Checklists is tables.Shared { name = "checklist" }

pub Checklists is row_ids.Table {
  Key = Int
  fn column() -> row_ids.Column { Checklists.whole().ids_in("id") }
}

pub fn checklists(_: Inspector) -> sql.Rows<Checklists> { Checklists.rows().read_only() }

pub fn editable_checklists(_: Supervisor) -> sql.Writable<Checklists, sql.Everyone> {
  Checklists.rows()
}

// ## Orders

pub type Orders {}

Orders is tables.Shared {
  name = "buyer_order"
  fixed = ["buyer_id"]
}

pub Orders is row_ids.Table {
  Key = Int
  fn column() -> row_ids.Column { Orders.whole().ids_in("id") }
}

pub fn orders(_: Inspector) -> sql.Rows<Orders> { Orders.rows().read_only() }
pub fn editable_orders(_: Supervisor) -> sql.Writable<Orders, sql.Everyone> { Orders.rows() }

pub fn is_buyer(caller: SignedIn<Credential>) -> Bool { caller.role < Int(Role.inspector) }

// A buyer sees their own, and the factory's people see them all.
pub fn visible_orders(caller: SignedIn<Credential>) -> sql.Rows<Orders> {
  if not is_buyer(caller) { return Orders.rows().read_only() }
  Orders.rows().where("buyer_id = {caller.id.account_id}").read_only()
}

// ## Pieces

pub type Pieces {}

Pieces is tables.Shared {
  name = "piece"
  fixed = ["serial", "started_on"]
}

pub Pieces is row_ids.Table {
  Key = Int
  fn column() -> row_ids.Column { Pieces.whole().ids_in("id") }
}

pub fn pieces(_: Inspector) -> sql.Writable<Pieces, sql.Everyone> { Pieces.rows() }

pub type PieceCorrections {}
PieceCorrections is tables.Shared { name = "piece_correction" }

pub fn piece_corrections(_: Supervisor) -> sql.Writable<PieceCorrections, sql.Everyone> {
  PieceCorrections.rows()
}

// ## Checks and their defects

pub type Checks {}
Checks is tables.Shared { name = "piece_check" }

pub Checks is row_ids.Table {
  Key = Int
  fn column() -> row_ids.Column { Checks.whole().ids_in("id") }
}

pub fn checks(_: Inspector) -> sql.Writable<Checks, sql.Everyone> { Checks.rows() }

pub type Defects {}

Defects is tables.Shared {
  name = "defect"
  fixed = ["check_id"]
}

pub Defects is row_ids.Table {
  Key = Int
  fn column() -> row_ids.Column { Defects.whole().ids_in("id") }
}

pub fn defects(_: Inspector) -> sql.Writable<Defects, sql.Everyone> { Defects.rows() }

pub type DefectCorrections {}
DefectCorrections is tables.Shared { name = "correction" }

pub fn defect_corrections(_: Supervisor) -> sql.Writable<DefectCorrections, sql.Everyone> {
  DefectCorrections.rows()
}

// ## What a buyer sees of the checks

// It has no check's id, since a gap between two would hint at rework that the buyer isn't shown.
pub data FinalInspection is Json, Row {
  serial: Text,
  model: Text,
  attempt: Int,
  verdict: Verdict,
  checked_at: Moment,
  defects: List<Text>,  // the names of their types
}

// There are none if the order is another buyer's.
pub fn final_inspections(caller: SignedIn<Credential>, order_id: Int) -> sql.Rows<FinalInspection> {
  """
    select serial, model, attempt, verdict, checked_at,
      array(
        select defect_type.name from {Defects.rows()}
        join {DefectTypes.rows()} on defect_type.code = defect.defect_type
        where defect.check_id = piece_check.id order by defect.id) as defects
    from {visible_orders(caller)}
    join {Pieces.rows()} on piece.order_id = buyer_order.id
    join {Checks.rows()} on piece_check.piece_id = piece.id
    where buyer_order.id = {order_id} and station = 'finishing'
    """
}

// Counts an order's pieces by their latest check. A buyer's counts are of final inspections alone,
// or they would tell of repairs and scrappings further up the line.
pub fn latest_checks(caller: SignedIn<Credential>, order_id: Int) -> sql.Rows<progress.Group> {
  var checks = Checks.rows().read_only()
  if is_buyer(caller) { checks = checks.where("station = 'finishing'") }
  """
    select station, verdict, count(*) as pieces
    from (
      select distinct on (piece.id) station, verdict
      from {visible_orders(caller)}
      join {Pieces.rows()} on piece.order_id = buyer_order.id
      join {checks} on piece_check.piece_id = piece.id
      where buyer_order.id = {order_id}
      order by piece.id, {line.station_number} desc, attempt desc) as latest
    group by station, verdict
    """
}
