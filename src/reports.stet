// The supervisors' reports. Postgres groups the rows that are alike, so a report's memory doesn't
// grow with the number of pieces.
import error
import json { Json }
import sql { Row }
import server/db { Page, Tx }
import server/http
import server/marks
import server/owned
import server/slots
import server/verbs { Verbs }
import ./access { Credential, Supervisor }
import ./check_sets { CheckSet }
import ./escapes { Escapes }
import ./line { Station }
import ./pieces { Filter }
import ./queries
import ./yields { Yield }

pub fn add_routes(edit router: http.Router<Credential>) {
  router.read("GET /reports/yield", report_yield)
  router.read("GET /reports/escapes", report_escapes)
  router.read("GET /reports/causes", report_causes)
}

// A report can keep its connection for seconds, so only four run at once, and inspectors get the
// other connections.
pub fn in_turn<R>(report: marks.Snapshot<Tx, R>) -> R {
  slots.run_when_free("reports", () => 4, 20s, () => db.snapshot(report))
    else fail error.unavailable("Too many reports are running.", code: "reports_busy")
}

data PieceCount is Row { check_set: CheckSet, pieces: Size }

fn report_yield(supervisor: Supervisor, request: http.Request, filter: Filter) -> Yield {
  inspector = supervisor.as_inspector()
  picked = pieces.matching(inspector, request, filter)
  counts = in_turn(tx => tx.all<PieceCount>("""
    select check_set, count(*) as pieces
    from (
      select {check_sets.aggregate} as check_set
      from {picked}
      left join {access.checks(inspector)} on piece_check.piece_id = piece.id
      group by piece.id) as each_piece
    group by check_set
    """))
  yields.of(counts.map(count => check_sets.group(count.check_set, count.pieces)))
}

fn report_escapes(supervisor: Supervisor, request: http.Request, filter: Filter) -> Escapes {
  inspector = supervisor.as_inspector()
  picked = pieces.matching(inspector, request, filter)
  groups = in_turn(tx => tx.all<escapes.Group>("""
    select origin, station as caught_at, covered_by,
      count(*) as defects, sum(repair_cost)::bigint as cost
    from {access.defects(inspector)}
    join {access.checks(inspector)} on piece_check.id = defect.check_id
    join {picked} on piece.id = piece_check.piece_id
    group by origin, station, covered_by
    """))
  escapes.of(groups)
}

type Dimension = model | lot
data Split is http.Query { by: List<Dimension> = [] }

// A cause is a type of defect at the station where it began. It has a model or a lot only if the
// report is split by that.
data Cause is Json, Row {
  origin: Station,
  defect_type: Text,
  model: Text?,
  lot: Text?,
  cost: Int,
  defects: Int,
  pieces: Int,
}

fn report_causes(
  supervisor: Supervisor,
  request: http.Request,
  filter: Filter,
  split: Split,
  paging: owned.Wanted<500>,
) -> Page<Cause> {
  inspector = supervisor.as_inspector()
  others = queries.names<Split> + queries.names<owned.Wanted<500>>
  picked = pieces.matching(inspector, request, filter, others)
  causes: sql.Rows<Cause> = """
    select origin, defect_type,
      case when {split.by.has(:model)} then model end as model,
      case when {split.by.has(:lot)} then lot end as lot,
      sum(repair_cost)::bigint as cost, count(*) as defects, count(distinct piece.id) as pieces
    from {access.defects(inspector)}
    join {access.checks(inspector)} on piece_check.id = defect.check_id
    join {picked} on piece.id = piece_check.piece_id
    group by 1, 2, 3, 4
    """
  order: sql.Order<Cause> = "cost desc, origin desc, defect_type desc, model desc, lot desc"
  in_turn(tx => tx.page<Cause>(causes, order, paging.page()))
}
