// A defect's true origin and cost may only be known later, so a supervisor can correct them. That
// moves a charge between stations, so each correction is kept with who made it.
import error
import json { Json }
import sql { Row }
import server/db { Page, Tx }
import server/http
import server/owned
import server/verbs { Verbs }
import ./access { Credential, Supervisor }
import ./checks { RepairCost }
import ./line { Station }

pub fn add_routes(edit router: http.Router<Credential>) {
  router.change("PATCH /defects/:id", correct_defect)
  router.query("GET /defects/:id/corrections", list_corrections)
}

data Charge is Json, Row { origin: Station, repair_cost: RepairCost }
data Found is Row { charge: Charge, caught_at: Station }

fn find(supervisor: Supervisor, edit tx: Tx, id: Int) -> Found {
  inspector = supervisor.as_inspector()
  error.found(tx.one<Found>("""
    select origin, repair_cost, station as caught_at
    from {access.defects(inspector)}
    join {access.checks(inspector)} on piece_check.id = defect.check_id
    where defect.id = {id}
    """))
}

fn correct_defect(
  supervisor: Supervisor,
  edit tx: Tx,
  id: Int,
  patch: http.Patch<Charge>,
) -> Charge {
  defects = access.defects(supervisor.as_inspector())
  _ = error.found(tx.one<Int>("select id from {defects} where id = {id} for update"))
  Found { charge: was, caught_at } = find(supervisor, edit tx, id)
  new = patch.applied_to(was)
  checks.require_origin(new.origin, caught_at)
  if new == was { return new }

  tx.must_change("""
    update {defects} set origin = {new.origin}, repair_cost = {new.repair_cost} where id = {id}
    """)
  tx.execute("""
    insert into {access.corrections(supervisor)}
      (defect_id, old_origin, new_origin, old_cost, new_cost, supervisor_id)
    values ({id}, {was.origin}, {new.origin}, {was.repair_cost}, {new.repair_cost}, {supervisor.id})
    """)
  new
}

data Correction is Json, Row {
  id: Int,
  old_origin: Station,
  new_origin: Station,
  old_cost: Int,
  new_cost: Int,
  supervisor_id: Int,
  corrected_at: Moment,
}

fn list_corrections(
  supervisor: Supervisor,
  edit tx: Tx,
  id: Int,
  paging: owned.Wanted<500>,
) -> Page<Correction> {
  _ = find(supervisor, edit tx, id)
  tx.page<Correction>(access.corrections(supervisor).where("defect_id = {id}"), "id", paging.page())
}
