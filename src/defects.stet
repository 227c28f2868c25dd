// The defects that checks have found. Only this module writes them, and it works out their blame
// each time that it does.
import error
import json { Json }
import sql { Row }
import server/db { Tx }
import server/row_ids { Id }
import ./access { Checks, Defects, Inspector, Pieces, Supervisor }
import ./blame { Pass, Trail }
import ./checklists
import ./line { Station }
import ./names { Code }

// In whole Vietnamese đồng.
pub type RepairCost = Int where 0 <= it <= 1_000_000_000

// What an inspector says of a defect, and a supervisor may correct.
pub data DefectDetails is Json, Row { defect_type: Code, origin: Station, repair_cost: RepairCost }

// A correction replies with this, and a retry gets that reply again. The library wants a row's `Id`
// beside any text in such a reply, so that it can refuse the retry once the row is deleted.
// `defect_type` is the only text here, and it's let off because no defect is ever deleted.
pub DefectDetails is row_ids.Searchable { skip defect_type }

// Fails with 400 `origin_too_late` if any of them calls for that, and only then with
// `unknown_defect_type`.
pub fn require_possible(
  inspector: Inspector,
  edit tx: Tx,
  listed: [DefectDetails],
  caught_at: Station,
) {
  if listed.any(defect => caught_at.is_before(defect.origin)) {
    fail error.bad_request("A defect can't begin after it's caught.", code: "origin_too_late")
  }

  checklists.require_known(inspector, edit tx, listed.map(defect => Text(defect.defect_type)))
}

// ## Reading

pub data Defect is Row {
  id: Id<Defects>,
  check_id: Id<Checks>,
  defect_type: Text,
  repair_cost: Int,
  trail: Trail,
}

pub fn of_piece(inspector: Inspector, edit tx: Tx, piece_id: Id<Pieces>) -> List<Defect> {
  tx.all<Defect>("""
    select defect.*, piece_check.station as caught_at
    from {access.defects(inspector)}
    join {access.checks(inspector)} on piece_check.id = defect.check_id
    where piece_id = {piece_id} order by defect.id
    """)
}

pub data Found is Row { id: Int, details: DefectDetails, caught_at: Station, piece_id: Id<Pieces> }

// Fails with 404 if there's no such defect.
pub fn find(inspector: Inspector, edit tx: Tx, id: Int) -> Found {
  error.found(tx.one<Found>("""
    select defect.id, defect_type, origin, repair_cost, station as caught_at, piece_id
    from {access.defects(inspector)}
    join {access.checks(inspector)} on piece_check.id = defect.check_id
    where defect.id = {id}
    """))
}

// Like `find`, but other changes to the defect wait until this one ends.
pub fn lock(inspector: Inspector, edit tx: Tx, id: Int) -> Found {
  _ = error.found(
    tx.one<Int>("select id from {access.defects(inspector)} where id = {id} for update")
  )
  find(inspector, edit tx, id)
}

// ## Writing

data DefectRow is Row {
  check_id: Id<Checks>,
  defect_type: Text,
  origin: Station,
  repair_cost: Int,
  covered_by: List<Station>,
}

pub fn add(
  inspector: Inspector,
  edit tx: Tx,
  piece_id: Id<Pieces>,
  check_id: Id<Checks>,
  caught_at: Station,
  listed: [DefectDetails],
) {
  passes = passes_of(inspector, edit tx, piece_id)
  rows = listed.map(defect => DefectRow {
    check_id,
    defect_type: defect.defect_type,
    origin: defect.origin,
    repair_cost: defect.repair_cost,
    covered_by: blame.covering(passes, defect.defect_type, caught_at),
  })

  _ = tx.insert_all(access.defects(inspector), rows)
}

// The database refuses this unless the same transaction adds its correction.
pub fn change(supervisor: Supervisor, edit tx: Tx, defect: Found, new: DefectDetails) {
  inspector = supervisor.as_inspector()

  // The piece needs no lock, since the passes before a defect was caught never change.
  passes = passes_of(inspector, edit tx, defect.piece_id)
  tx.must_change("""
    update {access.defects(inspector)}
    set defect_type = {new.defect_type}, origin = {new.origin}, repair_cost = {new.repair_cost},
      covered_by = {blame.covering(passes, new.defect_type, defect.caught_at)}::text[]
    where id = {defect.id}
    """)
}

fn passes_of(inspector: Inspector, edit tx: Tx, piece_id: Id<Pieces>) -> List<Pass> {
  tx.all<Pass>("""
    select piece_check.station, checklist.defect_types as checklist
    from {access.checks(inspector)}
    join {access.checklists(inspector)} on checklist.id = piece_check.checklist_id
    where piece_id = {piece_id} and verdict = 'passed'
    """)
}
