// The supervisors' reports. Postgres groups the rows that are alike, so a report's memory doesn't
// grow with the number of pieces.
import error
import json { Json }
import sql { Row }
import server/db { Page, Tx }
import server/http
import server/marks
import server/owned
import server/slots
import server/verbs { Verbs }
import ./access { Credential, Supervisor }
import ./escapes { Escapes }
import ./line { Check, Station, Verdict }
import ./pieces { Filter }
import ./queries
import ./yields { Yield }

pub fn add_routes(edit router: http.Router<Credential>) {
  router.read("GET /reports/yield", report_yield)
  router.read("GET /reports/escapes", report_escapes)
  router.read("GET /reports/causes", report_causes)
}

// A report can keep its connection for seconds, so only four run at once, and inspectors get the
// other connections.
pub fn in_turn<R>(report: marks.Snapshot<Tx, R>) -> R {
  slots.run_when_free("reports", () => 4, 20s, () => db.snapshot(report))
    else fail error.unavailable("Too many reports are running.", code: "reports_busy")
}

// The lists run side by side, with an item for each check. A piece with no checks has neither.
data HistoryRow is Row { stations: List<Station>?, verdicts: List<Verdict>?, pieces: Size }

fn HistoryRow.group(self) -> yields.Group {
  (stations, verdicts) = (@stations else [], @verdicts else [])
  checks = List.filled_by(stations.size, i => Check { station: stations[i], verdict: verdicts[i] })
  yields.Group { checks, pieces: @pieces }
}

fn report_yield(supervisor: Supervisor, request: http.Request, filter: Filter) -> Yield {
  inspector = supervisor.as_inspector()
  picked = pieces.matching(inspector, request, filter)
  rows = in_turn(tx => tx.all<HistoryRow>("""
    select stations, verdicts, count(*) as pieces
    from (
      select array_agg(station) filter (where station is not null) as stations,
        array_agg(verdict) filter (where station is not null) as verdicts
      from {picked}
      left join {access.checks(inspector)} on piece_check.piece_id = piece.id
      group by piece.id) as history
    group by stations, verdicts
    """))
  yields.of(rows.map(row => row.group()))
}

fn report_escapes(supervisor: Supervisor, request: http.Request, filter: Filter) -> Escapes {
  inspector = supervisor.as_inspector()
  picked = pieces.matching(inspector, request, filter)
  groups = in_turn(tx => tx.all<escapes.Group>("""
    select origin, station as caught_at, covered_by,
      count(*) as defects, sum(repair_cost)::bigint as cost
    from {access.defects(inspector)}
    join {access.checks(inspector)} on piece_check.id = defect.check_id
    join {picked} on piece.id = piece_check.piece_id
    group by origin, station, covered_by
    """))
  escapes.of(groups)
}

type Dimension = model | lot
data Split is http.Query { by: List<Dimension> = [] }

// A cause is a type of defect at the station where it began. It has a model or a lot only if the
// report is split by that.
data Cause is Json, Row {
  origin: Station,
  defect_type: Text,
  model: Text?,
  lot: Text?,
  cost: Int,
  defects: Int,
  pieces: Int,
}

fn report_causes(
  supervisor: Supervisor,
  request: http.Request,
  filter: Filter,
  split: Split,
  paging: owned.Wanted<500>,
) -> Page<Cause> {
  inspector = supervisor.as_inspector()
  others = queries.names<Split> + queries.names<owned.Wanted<500>>
  picked = pieces.matching(inspector, request, filter, others)
  causes: sql.Rows<Cause> = """
    select origin, defect_type,
      case when {split.by.has(:model)} then model end as model,
      case when {split.by.has(:lot)} then lot end as lot,
      sum(repair_cost)::bigint as cost, count(*) as defects, count(distinct piece.id) as pieces
    from {access.defects(inspector)}
    join {access.checks(inspector)} on piece_check.id = defect.check_id
    join {picked} on piece.id = piece_check.piece_id
    group by 1, 2, 3, 4
    """
  order: sql.Order<Cause> = "cost desc, origin desc, defect_type desc, model desc, lot desc"
  in_turn(tx => tx.page<Cause>(causes, order, paging.page()))
}
