// A defect's true type, origin and cost may only be known later, so a supervisor can correct them.
// That moves charges and blame between stations, so each correction is kept with who made it.
import error
import json { Json }
import sql { Row }
import server/db { Page, Tx }
import server/http
import server/owned
import server/row_ids { Id }
import server/verbs { Verbs }
import ./access { Credential, Pieces, Supervisor }
import ./blame
import ./checklists
import ./checks { RepairCost }
import ./line { Station }
import ./names { Code }

pub fn add_routes(edit router: http.Router<Credential>) {
  router.change("PATCH /defects/:id", correct_defect)
  router.query("GET /defects/:id/corrections", list_corrections)
}

data Charge is Json, Row { defect_type: Code, origin: Station, repair_cost: RepairCost }

// No defect is ever deleted, so a retry's reply needs no id to tell that it's still there.
Charge is row_ids.Searchable { skip defect_type }

data Found is Row { charge: Charge, caught_at: Station, piece_id: Id<Pieces> }

fn find(supervisor: Supervisor, edit tx: Tx, id: Int) -> Found {
  inspector = supervisor.as_inspector()
  error.found(tx.one<Found>("""
    select defect_type, origin, repair_cost, station as caught_at, piece_id
    from {access.defects(inspector)}
    join {access.checks(inspector)} on piece_check.id = defect.check_id
    where defect.id = {id}
    """))
}

fn correct_defect(
  supervisor: Supervisor,
  edit tx: Tx,
  id: Int,
  patch: http.Patch<Charge>,
) -> Charge {
  inspector = supervisor.as_inspector()
  defects = access.defects(inspector)
  _ = error.found(tx.one<Int>("select id from {defects} where id = {id} for update"))
  Found { charge: was, caught_at, piece_id } = find(supervisor, edit tx, id)
  new = patch.applied_to(was)
  checks.require_origin(new.origin, caught_at)
  checklists.require_known(inspector, edit tx, [new.defect_type])
  if new == was { return new }

  // The piece needs no lock, since the passes before a defect was caught never change.
  passes = checks.passes_of(inspector, edit tx, piece_id)
  tx.must_change("""
    update {defects}
    set defect_type = {new.defect_type}, origin = {new.origin}, repair_cost = {new.repair_cost},
      covered_by = {blame.covering(passes, new.defect_type, caught_at)}::text[]
    where id = {id}
    """)
  tx.execute("""
    insert into {access.corrections(supervisor)} (defect_id, old_defect_type, new_defect_type,
      old_origin, new_origin, old_cost, new_cost, supervisor_id)
    values ({id}, {was.defect_type}, {new.defect_type},
      {was.origin}, {new.origin}, {was.repair_cost}, {new.repair_cost}, {supervisor.id})
    """)
  new
}

data Correction is Json, Row {
  id: Int,
  old_defect_type: Text,
  new_defect_type: Text,
  old_origin: Station,
  new_origin: Station,
  old_cost: Int,
  new_cost: Int,
  supervisor_id: Int,
  corrected_at: Moment,
}

fn list_corrections(
  supervisor: Supervisor,
  edit tx: Tx,
  id: Int,
  paging: owned.Wanted<500>,
) -> Page<Correction> {
  present_type = find(supervisor, edit tx, id).charge.defect_type
  saved = access.corrections(supervisor).where("defect_id = {id}")

  // An earlier build saved no types, and changed none. So the defect then had the type from which
  // the next correction that has types began, or else the one that it has now.
  listed: sql.Rows<Correction> = """
    select correction.id, old_origin, new_origin, old_cost, new_cost, supervisor_id, corrected_at,
      coalesce(old_defect_type, next.defect_type, {present_type}) as old_defect_type,
      coalesce(new_defect_type, next.defect_type, {present_type}) as new_defect_type
    from {saved}
    left join lateral (
      select later.old_defect_type as defect_type from {saved} later
      where later.id > correction.id and later.old_defect_type is not null
      order by later.id limit 1) as next on true
    """
  tx.page<Correction>(listed, "id", paging.page())
}
