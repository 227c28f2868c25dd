// Inspectors record each check of a piece, with the defects that they found.
import error
import format
import json { Json }
import sql { Row }
import server/db { Tx }
import server/http { Created }
import server/row
import server/row_ids { Id }
import server/verbs { Verbs }
import ./access { Checks, Credential, Defects, Inspector, Pieces }
import ./blame { Pass, Trail }
import ./checklists
import ./line { Check, Outcome, Station, Verdict }
import ./names { Code }
import ./pieces { Piece }

pub fn add_routes(edit router: http.Router<Credential>) {
  // Unless it names its attempt, a retry of a failed check looks just like a second failure, and
  // would be charged again. Only its key tells them apart.
  router.change("POST /pieces/:serial/checks", record_check, key: :required)
  router.query("GET /pieces/:serial", show_history)
}

// In whole Vietnamese đồng.
pub type RepairCost = Int where 0 <= it <= 1_000_000_000

data NewDefect is Json { defect_type: Code, origin: Station, repair_cost: RepairCost }

type Attempt = Int where it >= 1

data NewCheck is Json {
  station: Station,
  defects: List<NewDefect>,  // It has no default, or leaving it out would pass the piece.
  scrapped: Bool = false,
  attempt: Attempt?,
  checklist_id: Int?,  // the one that the inspector read
}

data StoredCheck is Json, Row {
  id: Id<Checks>,
  station: Station,
  attempt: Int,
  verdict: Verdict,
  checklist_id: Int,
  inspector_id: Int,
  checked_at: Moment,
}

data DefectRow is Row {
  check_id: Id<Checks>,
  defect_type: Text,
  origin: Station,
  repair_cost: Int,
  covered_by: List<Station>,
}

fn record_check(
  inspector: Inspector,
  edit tx: Tx,
  serial: Code,
  new: NewCheck,
) -> Created<CheckView> {
  piece = pieces.lock(inspector, edit tx, serial)
  earlier = tx.all<Check>(
    "select station, verdict from {access.checks(inspector)} where piece_id = {piece.id} order by id"
  )
  verdict = line.verdict_for(earlier, new.station, new.defects.size, new.scrapped)
    else fail error.bad_request("A scrapped piece needs a defect.", code: "no_defect")
  for defect in new.defects { require_origin(defect.origin, new.station) }
  checklists.require_known(inspector, edit tx, new.defects.map(defect => Text(defect.defect_type)))

  require_turn(earlier, new.station)
  if verdict == :rework { require_room(inspector, edit tx, piece, new.defects.size) }

  attempt = earlier.count(check => check.station == new.station) + 1
  if new.attempt is some(named) and named != attempt {
    fail error.conflict("The piece is due for attempt {attempt}.", code: "wrong_attempt")
  }

  checklist = checklists.current(inspector, edit tx, new.station)
  if new.checklist_id is some(named) and named != checklist.id.value {
    fail error.conflict("That isn't the station's present checklist.", code: "checklist_changed")
  }

  added = row.required(tx.execute_one<StoredCheck>("""
    insert into {access.checks(inspector)}
      (piece_id, station, attempt, verdict, checklist_id, inspector_id)
    values ({piece.id}, {new.station}, {attempt}, {verdict}, {checklist.id}, {inspector.id})
    returning *
    """))
  if new.defects.is_empty() { return Created(view_of(added, [])) }

  passes = passes_of(inspector, edit tx, piece.id)
  _ = tx.insert_all(
    access.defects(inspector),
    new.defects.map(defect => DefectRow {
      check_id: added.id,
      defect_type: defect.defect_type,
      origin: defect.origin,
      repair_cost: defect.repair_cost,
      covered_by: blame.covering(passes, defect.defect_type, new.station),
    }),
  )
  Created(view_of(added, defects_of(inspector, edit tx, piece)))
}

pub fn require_origin(origin: Station, caught_at: Station) {
  if caught_at.is_before(origin) {
    fail error.bad_request("A defect can't begin after it's caught.", code: "origin_too_late")
  }
}

fn require_turn(earlier: [Check], station: Station) {
  next = line.next_station(earlier)
    else fail error.conflict("The piece is finished or scrapped.", code: "off_the_line")
  if station != next {
    fail error.conflict("The piece is at {next}.", code: "wrong_station")
  }
}

// A piece's history is read whole and never shrinks, so it needs a bound. A pass or a scrapping
// can't be repeated, so only repairs are held to it.
const max_defects = 2000

fn require_room(inspector: Inspector, edit tx: Tx, piece: Piece, added: Size) {
  if defects_of(inspector, edit tx, piece).size + added > max_defects {
    fail error.conflict("The piece has too many defects to be repaired.", code: "too_many_defects")
  }
}

pub fn passes_of(inspector: Inspector, edit tx: Tx, piece_id: Id<Pieces>) -> List<Pass> {
  tx.all<Pass>("""
    select piece_check.station, checklist.defect_types as checklist
    from {access.checks(inspector)}
    join {access.checklists(inspector)} on checklist.id = piece_check.checklist_id
    where piece_id = {piece_id} and verdict = 'passed'
    """)
}

// ## A piece's history

data Defect is Row {
  id: Id<Defects>,
  check_id: Id<Checks>,
  defect_type: Text,
  repair_cost: Int,
  trail: Trail,
}

data DefectView is Json {
  id: Id<Defects>,
  defect_type: Text,
  origin: Station,
  repair_cost: Int,
  distance: Int,
  missed_by: List<Station>,
}

fn Defect.view(self) -> DefectView {
  DefectView {
    id: @id,
    defect_type: @defect_type,
    origin: @trail.origin,
    repair_cost: @repair_cost,
    distance: @trail.distance(),
    missed_by: @trail.missed_by(),
  }
}

fn defects_of(inspector: Inspector, edit tx: Tx, piece: Piece) -> List<Defect> {
  tx.all<Defect>("""
    select defect.*, piece_check.station as caught_at
    from {access.defects(inspector)}
    join {access.checks(inspector)} on piece_check.id = defect.check_id
    where piece_id = {piece.id} order by defect.id
    """)
}

data CheckView is Json { check: format.Flat<StoredCheck>, defects: List<DefectView> }

fn view_of(check: StoredCheck, defects: [Defect]) -> CheckView {
  own = defects.filter(defect => defect.check_id == check.id)
  CheckView { check: format.Flat(check), defects: own.map(defect => defect.view()) }
}

data History {
  piece: format.Flat<Piece>,
  outcome: Outcome,
  next_station: Station?,
  checks: List<CheckView>,
}

History is Json { writes_null = true }

fn show_history(inspector: Inspector, edit tx: Tx, serial: Code) -> History {
  piece = pieces.find(inspector, edit tx, serial)
  defects = defects_of(inspector, edit tx, piece)
  stored = tx.all<StoredCheck>(
    "select * from {access.checks(inspector)} where piece_id = {piece.id} order by id"
  )
  checks = stored.map(check => Check { station: check.station, verdict: check.verdict })
  History {
    piece: format.Flat(piece),
    outcome: line.outcome(checks),
    next_station: line.next_station(checks),
    checks: stored.map(check => view_of(check, defects)),
  }
}
