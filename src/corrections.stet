// A supervisor can correct a piece's model, lot and order, and a defect's type, origin and cost.
// That moves costs and blame, and changes what a buyer sees, so each correction is kept with who
// made it.
import json { Json }
import sql { Row }
import server/db { Page, Tx }
import server/http
import server/owned
import server/verbs { Verbs }
import ./access { Credential, Supervisor }
import ./defects { DefectDetails }
import ./line { Station }
import ./names { Code }
import ./pieces { Piece }

pub fn add_routes(edit router: http.Router<Credential>) {
  router.change("PATCH /pieces/:serial", correct_piece)
  router.query("GET /pieces/:serial/corrections", list_piece_corrections)
  router.change("PATCH /defects/:id", correct_defect)
  router.query("GET /defects/:id/corrections", list_defect_corrections)
}

// ## A piece's corrections

data Labels is Json { model: Code, lot: Code, order_id: Int? }

fn correct_piece(
  supervisor: Supervisor,
  edit tx: Tx,
  serial: Code,
  patch: http.Patch<Labels>,
) -> Piece {
  inspector = supervisor.as_inspector()
  piece = pieces.lock(inspector, edit tx, serial)
  new = patch.applied_to(Labels { model: piece.model, lot: piece.lot, order_id: piece.order_id })
  pieces.require_order(inspector, edit tx, new.order_id)

  corrected = Piece { ..piece, model: new.model, lot: new.lot, order_id: new.order_id }
  if corrected == piece { return piece }

  tx.save(access.pieces(inspector), piece, corrected)
  tx.execute("""
    insert into {access.piece_corrections(supervisor)}
      (piece_id, old_model, new_model, old_lot, new_lot, old_order_id, new_order_id, supervisor_id)
    values ({piece.id}, {piece.model}, {new.model}, {piece.lot}, {new.lot},
      {piece.order_id}, {new.order_id}, {supervisor.id})
    """)
  corrected
}

data PieceCorrection is Row {
  id: Int,
  old_model: Text,
  new_model: Text,
  old_lot: Text,
  new_lot: Text,
  old_order_id: Int?,
  new_order_id: Int?,
  supervisor_id: Int,
  corrected_at: Moment,
}

PieceCorrection is Json { writes_null = true }

fn list_piece_corrections(
  supervisor: Supervisor,
  edit tx: Tx,
  serial: Code,
  paging: owned.Wanted<500>,
) -> Page<PieceCorrection> {
  piece = pieces.find(supervisor.as_inspector(), edit tx, serial)
  saved = access.piece_corrections(supervisor).where("piece_id = {piece.id}")
  tx.page<PieceCorrection>(saved, "id", paging.page())
}

// ## A defect's corrections

fn correct_defect(
  supervisor: Supervisor,
  edit tx: Tx,
  id: Int,
  patch: http.Patch<DefectDetails>,
) -> DefectDetails {
  inspector = supervisor.as_inspector()
  defect = defects.lock(inspector, edit tx, id)
  was = defect.details
  new = patch.applied_to(was)
  defects.require_possible(inspector, edit tx, [new], defect.caught_at)
  if new == was { return new }

  defects.change(supervisor, edit tx, defect, new)
  tx.execute("""
    insert into {access.defect_corrections(supervisor)} (defect_id, old_defect_type, new_defect_type,
      old_origin, new_origin, old_cost, new_cost, supervisor_id)
    values ({id}, {was.defect_type}, {new.defect_type},
      {was.origin}, {new.origin}, {was.repair_cost}, {new.repair_cost}, {supervisor.id})
    """)
  new
}

data DefectCorrection is Json, Row {
  id: Int,
  old_defect_type: Text,
  new_defect_type: Text,
  old_origin: Station,
  new_origin: Station,
  old_cost: Int,
  new_cost: Int,
  supervisor_id: Int,
  corrected_at: Moment,
}

fn list_defect_corrections(
  supervisor: Supervisor,
  edit tx: Tx,
  id: Int,
  paging: owned.Wanted<500>,
) -> Page<DefectCorrection> {
  present_type = defects.find(supervisor.as_inspector(), edit tx, id).details.defect_type
  saved = access.defect_corrections(supervisor).where("defect_id = {id}")

  // An earlier build saved no types, and changed none. So the defect then had the type from which
  // the next correction that has types began, or else the one that it has now.
  listed: sql.Rows<DefectCorrection> = """
    select correction.id, old_origin, new_origin, old_cost, new_cost, supervisor_id, corrected_at,
      coalesce(old_defect_type, next.defect_type, {present_type}) as old_defect_type,
      coalesce(new_defect_type, next.defect_type, {present_type}) as new_defect_type
    from {saved}
    left join lateral (
      select later.old_defect_type as defect_type from {saved} later
      where later.id > correction.id and later.old_defect_type is not null
      order by later.id limit 1) as next on true
    """
  tx.page<DefectCorrection>(listed, "id", paging.page())
}
