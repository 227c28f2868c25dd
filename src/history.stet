// A piece's history: each of its checks, with the defects that it found and who missed them.
import format
import json { Json }
import sql { Row }
import server/db { Tx }
import server/http
import server/row_ids { Id }
import server/verbs { Verbs }
import ./access { Checks, Credential, Defects, Inspector }
import ./defects { Defect }
import ./line { Check, Outcome, Station, Verdict }
import ./names { Code }
import ./pieces { Piece }

pub fn add_routes(edit router: http.Router<Credential>) {
  router.query("GET /pieces/:serial", show_history)
}

pub data StoredCheck is Json, Row {
  id: Id<Checks>,
  station: Station,
  attempt: Int,
  verdict: Verdict,
  checklist_id: Int,
  inspector_id: Int,
  checked_at: Moment,
}

pub data DefectView is Json {
  id: Id<Defects>,
  defect_type: Text,
  origin: Station,
  repair_cost: Int,
  distance: Int,
  missed_by: List<Station>,
}

fn DefectView.of(defect: Defect) -> DefectView {
  DefectView {
    id: defect.id,
    defect_type: defect.defect_type,
    origin: defect.trail.origin,
    repair_cost: defect.repair_cost,
    distance: defect.trail.distance(),
    missed_by: defect.trail.missed_by(),
  }
}

pub data CheckView is Json { check: format.Flat<StoredCheck>, defects: List<DefectView> }

pub fn view_of(check: StoredCheck, piece_defects: [Defect]) -> CheckView {
  own = piece_defects.filter(defect => defect.check_id == check.id)
  CheckView { check: format.Flat(check), defects: own.map(defect => DefectView.of(defect)) }
}

data History {
  piece: format.Flat<Piece>,
  outcome: Outcome,
  next_station: Station?,
  checks: List<CheckView>,
}

History is Json { writes_null = true }

fn show_history(inspector: Inspector, edit tx: Tx, serial: Code) -> History {
  piece = pieces.find(inspector, edit tx, serial)
  piece_defects = defects.of_piece(inspector, edit tx, piece.id)
  stored = tx.all<StoredCheck>(
    "select * from {access.checks(inspector)} where piece_id = {piece.id} order by id"
  )
  checks = stored.map(check => Check { station: check.station, verdict: check.verdict })
  History {
    piece: format.Flat(piece),
    outcome: line.outcome(checks),
    next_station: line.next_station(checks),
    checks: stored.map(check => view_of(check, piece_defects)),
  }
}
