// The comparison of lots, models and weeks. There may be nearly as many rows as pieces, so Postgres
// sorts them, and only one page's figures are worked out here.
import error
import format
import json { Json }
import sql { Row }
import time { Date }
import server/db { Page }
import server/http
import server/owned
import server/verbs { Verbs }
import ./access { Credential, Inspector, Pieces, Supervisor }
import ./figures { Charge, Figures }
import ./line { Check, Station, Verdict }
import ./pieces { Filter }
import ./queries
import ./reports
import ./yields

pub fn add_routes(edit router: http.Router<Credential>) {
  router.read("GET /reports/comparison", report_comparison)
}

type Dimension = model | lot | week
data Choices { by: List<Dimension> = [] }
Choices is http.Query { null_is_none = false }

// It has only the parts that the report is split by.
data Name is Json, Row { model: Text?, lot: Text?, week: Date? }
data Item is Json { name: format.Flat<Name>, figures: format.Flat<Figures> }

fn report_comparison(
  supervisor: Supervisor,
  request: http.Request,
  filter: Filter,
  choices: Choices,
  paging: owned.Wanted<500>,
) -> Page<Item> {
  inspector = supervisor.as_inspector()
  others = queries.names<Choices> + queries.names<owned.Wanted<500>>
  picked = pieces.matching(inspector, request, filter, others)
  if choices.by.is_empty() { fail error.with_field(error.bad_request("is needed"), "by") }

  rows = tallies(inspector, picked, choices.by)
  page = reports.in_turn(tx => tx.page<Tally>(rows, "week, model, lot", paging.page()))
  Page { items: page.items.map(tally => tally.item()), next: page.next }
}

// ## Reading the rows

// `histories` and `pieces` run side by side, and so do the other three lists, which a row with no
// defects doesn't have.
data Tally is Row {
  name: Name,
  histories: List<History>,
  pieces: List<Size>,
  origins: List<Station>?,
  defects: List<Size>?,
  costs: List<Size>?,
}

// The kinds of check that a piece has had, with a bit for each verdict at each station. That's all
// that its yield depends on, and unlike a list of its checks it's quick to group by.
type History = Int where 0 <= it < 1 << 12

const station_number: Sql = """
  case station when 'drying' then 0 when 'machining' then 1 when 'assembly' then 2
    when 'finishing' then 3 end
  """

const verdict_number: Sql =
  "case verdict when 'passed' then 0 when 'rework' then 1 when 'scrapped' then 2 end"

fn checks_in(history: History) -> List<Check> {
  Station.all.flat_map(
    station => Verdict.all
      .filter(verdict => (history & (1 << (3 * Int(station) + Int(verdict)))) != 0)
      .map(verdict => Check { station, verdict })
  )
}

fn Tally.item(self) -> Item {
  groups = List.filled_by(@histories.size, i => {
    yields.Group { checks: checks_in(@histories[i]), pieces: @pieces[i] }
  })

  (origins, defects, costs) = (@origins else [], @defects else [], @costs else [])
  charges = List.filled_by(origins.size, i => {
    Charge { origin: origins[i], defects: defects[i], cost: costs[i] }
  })

  Item { name: format.Flat(@name), figures: format.Flat(figures.of(groups, charges)) }
}

data NamedPiece is Row { id: Int, name: Name }

// Pieces and defects are counted apart, so that neither multiplies the other. A union brings them
// together, since a join on names that may be null would compare every pair.
fn tallies(inspector: Inspector, picked: sql.Rows<Pieces>, by: [Dimension]) -> sql.Rows<Tally> {
  // "C" compares bytes, whatever language the database sorts by.
  named: sql.Rows<NamedPiece> = """
    select id,
      case when {by.has(:model)} then model end collate "C" as model,
      case when {by.has(:lot)} then lot end collate "C" as lot,
      case when {by.has(:week)} then date_trunc('week', started_on::timestamp)::date end as week
    from {picked}
    """
  """
    select model, lot, week,
      coalesce(array_agg(history) filter (where origin is null), '\{}') as histories,
      coalesce(array_agg(pieces) filter (where origin is null), '\{}') as pieces,
      array_agg(origin) filter (where origin is not null) as origins,
      array_agg(defects) filter (where origin is not null) as defects,
      array_agg(cost) filter (where origin is not null) as costs
    from (
      select model, lot, week, history, count(*)::int as pieces,
        null as origin, 0 as defects, 0 as cost
      from (
        select model, lot, week,
          coalesce(bit_or(1 << (3 * {station_number} + {verdict_number})), 0) as history
        from {named} as named
        left join {access.checks(inspector)} on piece_check.piece_id = named.id
        group by named.id, model, lot, week) as each_piece
      group by model, lot, week, history
      union all
      select model, lot, week, 0, 0, origin, count(*), sum(repair_cost)::bigint
      from {access.defects(inspector)}
      join {access.checks(inspector)} on piece_check.id = defect.check_id
      join {named} as named on named.id = piece_check.piece_id
      group by model, lot, week, origin) as counted
    group by model, lot, week
    """
}
