// Inspectors record each check of a piece, with the defects that they found.
import error
import format
import json { Json }
import sql { Row }
import server/db { Tx }
import server/http { Created }
import server/row
import server/row_ids { Id }
import server/verbs { Verbs }
import ./access { Checks, Credential, Defects, Inspector }
import ./checklists
import ./defects { Defect, DefectDetails }
import ./line { Check, Outcome, Station, Verdict }
import ./names { Code }
import ./pieces { Piece }

pub fn add_routes(edit router: http.Router<Credential>) {
  // Unless it names its attempt, a retry of a failed check looks just like a second failure, and
  // would be charged again. Only its key tells them apart.
  router.change("POST /pieces/:serial/checks", record_check, key: :required)
  router.query("GET /pieces/:serial", show_history)
}

type Attempt = Int where it >= 1

data NewCheck is Json {
  station: Station,
  defects: List<DefectDetails>,  // It has no default, or leaving it out would pass the piece.
  scrapped: Bool = false,
  attempt: Attempt?,
  checklist_id: Int?,  // the one that the inspector read
}

data StoredCheck is Json, Row {
  id: Id<Checks>,
  station: Station,
  attempt: Int,
  verdict: Verdict,
  checklist_id: Int,
  inspector_id: Int,
  checked_at: Moment,
}

fn record_check(
  inspector: Inspector,
  edit tx: Tx,
  serial: Code,
  new: NewCheck,
) -> Created<CheckView> {
  piece = pieces.lock(inspector, edit tx, serial)
  earlier = tx.all<Check>(
    "select station, verdict from {access.checks(inspector)} where piece_id = {piece.id} order by id"
  )
  verdict = line.verdict_for(earlier, new.station, new.defects.size, new.scrapped)
    else fail error.bad_request("A scrapped piece needs a defect.", code: "no_defect")
  defects.require_possible(inspector, edit tx, new.defects, new.station)

  require_turn(earlier, new.station)
  if verdict == :rework { require_room(inspector, edit tx, piece, new.defects.size) }

  attempt = earlier.count(check => check.station == new.station) + 1
  if new.attempt is some(named) and named != attempt {
    fail error.conflict("The piece is due for attempt {attempt}.", code: "wrong_attempt")
  }

  checklist = checklists.current(inspector, edit tx, new.station)
  if new.checklist_id is some(named) and named != checklist.id.value {
    fail error.conflict("That isn't the station's present checklist.", code: "checklist_changed")
  }

  added = row.required(tx.execute_one<StoredCheck>("""
    insert into {access.checks(inspector)}
      (piece_id, station, attempt, verdict, checklist_id, inspector_id)
    values ({piece.id}, {new.station}, {attempt}, {verdict}, {checklist.id}, {inspector.id})
    returning *
    """))
  if new.defects.is_empty() { return Created(view_of(added, [])) }

  defects.add(inspector, edit tx, piece.id, added.id, new.station, new.defects)
  Created(view_of(added, defects.of_piece(inspector, edit tx, piece.id)))
}

fn require_turn(earlier: [Check], station: Station) {
  next = line.next_station(earlier)
    else fail error.conflict("The piece is finished or scrapped.", code: "off_the_line")
  if station != next {
    fail error.conflict("The piece is at {next}.", code: "wrong_station")
  }
}

// A piece's history is read whole and never shrinks, so it needs a bound. A pass or a scrapping
// can't be repeated, so only repairs are held to it.
const max_defects = 2000

fn require_room(inspector: Inspector, edit tx: Tx, piece: Piece, added: Size) {
  if defects.of_piece(inspector, edit tx, piece.id).size + added > max_defects {
    fail error.conflict("The piece has too many defects to be repaired.", code: "too_many_defects")
  }
}

// ## A piece's history

data DefectView is Json {
  id: Id<Defects>,
  defect_type: Text,
  origin: Station,
  repair_cost: Int,
  distance: Int,
  missed_by: List<Station>,
}

fn DefectView.of(defect: Defect) -> DefectView {
  DefectView {
    id: defect.id,
    defect_type: defect.defect_type,
    origin: defect.trail.origin,
    repair_cost: defect.repair_cost,
    distance: defect.trail.distance(),
    missed_by: defect.trail.missed_by(),
  }
}

data CheckView is Json { check: format.Flat<StoredCheck>, defects: List<DefectView> }

fn view_of(check: StoredCheck, piece_defects: [Defect]) -> CheckView {
  own = piece_defects.filter(defect => defect.check_id == check.id)
  CheckView { check: format.Flat(check), defects: own.map(defect => DefectView.of(defect)) }
}

data History {
  piece: format.Flat<Piece>,
  outcome: Outcome,
  next_station: Station?,
  checks: List<CheckView>,
}

History is Json { writes_null = true }

fn show_history(inspector: Inspector, edit tx: Tx, serial: Code) -> History {
  piece = pieces.find(inspector, edit tx, serial)
  piece_defects = defects.of_piece(inspector, edit tx, piece.id)
  stored = tx.all<StoredCheck>(
    "select * from {access.checks(inspector)} where piece_id = {piece.id} order by id"
  )
  checks = stored.map(check => Check { station: check.station, verdict: check.verdict })
  History {
    piece: format.Flat(piece),
    outcome: line.outcome(checks),
    next_station: line.next_station(checks),
    checks: stored.map(check => view_of(check, piece_defects)),
  }
}
