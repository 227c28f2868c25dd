// A defect's true type, origin and cost may only be known later, so a supervisor can correct them.
// That moves charges and blame between stations, so each correction is kept with who made it.
import json { Json }
import sql { Row }
import server/db { Page, Tx }
import server/http
import server/owned
import server/verbs { Verbs }
import ./access { Credential, Supervisor }
import ./defects { DefectDetails }
import ./line { Station }

pub fn add_routes(edit router: http.Router<Credential>) {
  router.change("PATCH /defects/:id", correct_defect)
  router.query("GET /defects/:id/corrections", list_corrections)
}

fn correct_defect(
  supervisor: Supervisor,
  edit tx: Tx,
  id: Int,
  patch: http.Patch<DefectDetails>,
) -> DefectDetails {
  inspector = supervisor.as_inspector()
  defect = defects.lock(inspector, edit tx, id)
  was = defect.details
  new = patch.applied_to(was)
  defects.require_possible(inspector, edit tx, [new], defect.caught_at)
  if new == was { return new }

  defects.change(supervisor, edit tx, defect, new)
  tx.execute("""
    insert into {access.corrections(supervisor)} (defect_id, old_defect_type, new_defect_type,
      old_origin, new_origin, old_cost, new_cost, supervisor_id)
    values ({id}, {was.defect_type}, {new.defect_type},
      {was.origin}, {new.origin}, {was.repair_cost}, {new.repair_cost}, {supervisor.id})
    """)
  new
}

data Correction is Json, Row {
  id: Int,
  old_defect_type: Text,
  new_defect_type: Text,
  old_origin: Station,
  new_origin: Station,
  old_cost: Int,
  new_cost: Int,
  supervisor_id: Int,
  corrected_at: Moment,
}

fn list_corrections(
  supervisor: Supervisor,
  edit tx: Tx,
  id: Int,
  paging: owned.Wanted<500>,
) -> Page<Correction> {
  present_type = defects.find(supervisor.as_inspector(), edit tx, id).details.defect_type
  saved = access.corrections(supervisor).where("defect_id = {id}")

  // An earlier build saved no types, and changed none. So the defect then had the type from which
  // the next correction that has types began, or else the one that it has now.
  listed: sql.Rows<Correction> = """
    select correction.id, old_origin, new_origin, old_cost, new_cost, supervisor_id, corrected_at,
      coalesce(old_defect_type, next.defect_type, {present_type}) as old_defect_type,
      coalesce(new_defect_type, next.defect_type, {present_type}) as new_defect_type
    from {saved}
    left join lateral (
      select later.old_defect_type as defect_type from {saved} later
      where later.id > correction.id and later.old_defect_type is not null
      order by later.id limit 1) as next on true
    """
  tx.page<Correction>(listed, "id", paging.page())
}
