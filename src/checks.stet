// Inspectors record each check of a piece, with the defects that they found.
import error
import json { Json }
import server/db { Tx }
import server/http { Created }
import server/row
import server/row_ids { Id }
import server/verbs { Verbs }
import ./access { Checklists, Credential, Inspector }
import ./checklists
import ./defects { DefectDetails }
import ./history { CheckView, StoredCheck }
import ./line { Check, Station, Verdict }
import ./names { Code }
import ./pieces { Piece }

pub fn add_routes(edit router: http.Router<Credential>) {
  // Unless it names its attempt, a retry of a failed check looks just like a second failure, and
  // would be charged again. Only its key tells them apart.
  router.change("POST /pieces/:serial/checks", record_check, key: :required)
}

type Attempt = Int where it >= 1

data NewCheck is Json {
  station: Station,
  defects: List<DefectDetails>,  // It has no default, or leaving it out would pass the piece.
  scrapped: Bool = false,
  attempt: Attempt?,
  checklist_id: Int?,  // the one that the inspector read
}

fn record_check(
  inspector: Inspector,
  edit tx: Tx,
  serial: Code,
  new: NewCheck,
) -> Created<CheckView> {
  piece = pieces.lock(inspector, edit tx, serial)
  accepted = accept(inspector, edit tx, piece, new)
  added = save(inspector, edit tx, piece, accepted)
  if new.defects.is_empty() { return Created(history.view_of(added, [])) }

  defects.add(inspector, edit tx, piece.id, added.id, new.station, new.defects)
  Created(history.view_of(added, defects.of_piece(inspector, edit tx, piece.id)))
}

data AcceptedCheck {
  station: Station,
  attempt: Int,
  verdict: Verdict,
  checklist_id: Id<Checklists>,
}

fn save(inspector: Inspector, edit tx: Tx, piece: Piece, check: AcceptedCheck) -> StoredCheck {
  row.required(tx.execute_one<StoredCheck>("""
    insert into {access.checks(inspector)}
      (piece_id, station, attempt, verdict, checklist_id, inspector_id)
    values ({piece.id}, {check.station}, {check.attempt}, {check.verdict}, {check.checklist_id},
      {inspector.id})
    returning *
    """))
}

// ## Refusals

// A check with several faults gets the refusal for the first, so this order is part of the API.
// NOTES.md gives it too.
fn accept(inspector: Inspector, edit tx: Tx, piece: Piece, new: NewCheck) -> AcceptedCheck {
  earlier = tx.all<Check>(
    "select station, verdict from {access.checks(inspector)} where piece_id = {piece.id} order by id"
  )

  verdict = require_verdict(earlier, new)
  defects.require_possible(inspector, edit tx, new.defects, new.station)
  require_turn(earlier, new.station)
  if verdict == :rework { require_room(inspector, edit tx, piece, new.defects.size) }
  attempt = require_next_attempt(earlier, new)
  checklist_id = require_present_checklist(inspector, edit tx, new)
  AcceptedCheck { station: new.station, attempt, verdict, checklist_id }
}

fn require_verdict(earlier: [Check], new: NewCheck) -> Verdict {
  line.verdict_for(earlier, new.station, new.defects.size, new.scrapped)
    else fail error.bad_request("A scrapped piece needs a defect.", code: "no_defect")
}

fn require_turn(earlier: [Check], station: Station) {
  next = line.next_station(earlier)
    else fail error.conflict("The piece is finished or scrapped.", code: "off_the_line")
  if station != next {
    fail error.conflict("The piece is at {next}.", code: "wrong_station")
  }
}

// A piece's history is read whole and never shrinks, so it needs a bound. A pass or a scrapping
// can't be repeated, so only repairs are held to it.
const max_defects = 2000

fn require_room(inspector: Inspector, edit tx: Tx, piece: Piece, added: Size) {
  if defects.of_piece(inspector, edit tx, piece.id).size + added > max_defects {
    fail error.conflict("The piece has too many defects to be repaired.", code: "too_many_defects")
  }
}

fn require_next_attempt(earlier: [Check], new: NewCheck) -> Int {
  attempt = earlier.count(check => check.station == new.station) + 1
  if new.attempt is some(named) and named != attempt {
    fail error.conflict("The piece is due for attempt {attempt}.", code: "wrong_attempt")
  }

  attempt
}

fn require_present_checklist(inspector: Inspector, edit tx: Tx, new: NewCheck) -> Id<Checklists> {
  checklist = checklists.current(inspector, edit tx, new.station)
  if new.checklist_id is some(named) and named != checklist.id.value {
    fail error.conflict("That isn't the station's present checklist.", code: "checklist_changed")
  }

  checklist.id
}
