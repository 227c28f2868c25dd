// The supervisors' reports. Postgres groups the rows that are alike, so a report's memory doesn't
// grow with the number of pieces.
import sql { Row }
import server/db { Tx }
import server/http
import server/verbs { Verbs }
import ./access { Supervisor }
import ./escapes { Escapes }
import ./line { Check, Station, Verdict }
import ./pieces { Filter }
import ./yields { Yield }

pub fn add_routes(edit router: http.Router<Text>) {
  router.query("GET /reports/yield", report_yield)
  router.query("GET /reports/escapes", report_escapes)
}

// The lists run side by side, with an item for each check. A piece with no checks has neither.
data HistoryRow is Row { stations: List<Station>?, verdicts: List<Verdict>?, pieces: Size }

fn HistoryRow.group(self) -> yields.Group {
  (stations, verdicts) = (@stations else [], @verdicts else [])
  checks = List.filled_by(stations.size, i => Check { station: stations[i], verdict: verdicts[i] })
  yields.Group { checks, pieces: @pieces }
}

fn report_yield(supervisor: Supervisor, edit tx: Tx, filter: Filter) -> Yield {
  inspector = supervisor.as_inspector()
  rows = tx.all<HistoryRow>("""
    select stations, verdicts, count(*) as pieces
    from (
      select array_agg(station) filter (where station is not null) as stations,
        array_agg(verdict) filter (where station is not null) as verdicts
      from {pieces.matching(inspector, filter)}
      left join {access.checks(inspector)} on piece_check.piece_id = piece.id
      group by piece.id) as history
    group by stations, verdicts
    """)
  yields.of(rows.map(row => row.group()))
}

fn report_escapes(supervisor: Supervisor, edit tx: Tx, filter: Filter) -> Escapes {
  inspector = supervisor.as_inspector()
  escapes.of(tx.all<escapes.Group>("""
    select origin, station as caught_at, covered_by,
      count(*) as defects, sum(repair_cost)::bigint as cost
    from {access.defects(inspector)}
    join {access.checks(inspector)} on piece_check.id = defect.check_id
    join {pieces.matching(inspector, filter)} on piece.id = piece_check.piece_id
    group by origin, station, covered_by
    """))
}
