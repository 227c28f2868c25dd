// The types of defect, and which of them each station has to look for.
import error
import json { Json }
import sql { Row }
import server/db { Page, Tx }
import server/http { Created }
import server/owned
import server/row
import server/row_ids { Id }
import server/verbs { Verbs }
import ./access { Checklists, Credential, DefectTypes, Inspector, Supervisor }
import ./line { Station }
import ./names { Code, Name }

pub fn add_routes(edit router: http.Router<Credential>) {
  router.change("POST /defect-types", add_defect_type)
  router.read("GET /defect-types", list_defect_types)
  router.change("PUT /checklists/:station", set_checklist)
  router.query("GET /checklists/:station", current)
}

data NewDefectType is Json { code: Code, name: Name }
data DefectType is Json, Row { id: Id<DefectTypes>, code: Text, name: Text }

fn add_defect_type(supervisor: Supervisor, edit tx: Tx, new: NewDefectType) -> Created<DefectType> {
  added = tx.execute_one<DefectType>("""
    insert into {access.editable_defect_types(supervisor)} (code, name)
    values ({new.code}, {new.name}) on conflict (code) do nothing returning *
    """)
    else fail error.conflict("Another defect type has that code.", code: "code_taken")
  Created(added)
}

fn list_defect_types(inspector: Inspector, paging: owned.Wanted<500>) -> Page<DefectType> {
  db.page<DefectType>(access.defect_types(inspector), "code", paging.page())
}

// Fails with 400 unless each code is a defect type's.
pub fn require_known(inspector: Inspector, edit tx: Tx, codes: List<Text>) {
  known =
    tx.all<Text>("select code from {access.defect_types(inspector)} where code = any({codes})")
  if not Set.of(known).has_all(Set.of(codes)) {
    fail error.bad_request("That defect type doesn't exist.", code: "unknown_defect_type")
  }
}

// A checklist is never edited. A change adds a new one, so that each check can name the one that
// its inspector was working from.
pub data Checklist is Json, Row {
  id: Id<Checklists>,
  station: Station,
  defect_types: List<Text>,
  set_at: Moment,
}

data NewChecklist is Json { defect_types: List<Code> }

fn set_checklist(
  supervisor: Supervisor,
  edit tx: Tx,
  station: Station,
  new: NewChecklist,
) -> Checklist {
  codes = Set.of(new.defect_types.map(code => Text(code))).keys()
  require_known(supervisor.as_inspector(), edit tx, codes)
  row.required(tx.execute_one<Checklist>("""
    insert into {access.editable_checklists(supervisor)} (station, defect_types, set_by)
    values ({station}, {codes}::text[], {supervisor.id}) returning *
    """))
}

// Every station has one, since a migration gives each an empty checklist.
pub fn current(inspector: Inspector, edit tx: Tx, station: Station) -> Checklist {
  row.required(tx.one<Checklist>("""
    select * from {access.checklists(inspector)} where station = {station} order by id desc limit 1
    """))
}
