// The comparison of lots, models and weeks. There may be nearly as many rows as pieces, so Postgres
// sorts them, and only one page's figures are worked out here.
import error
import format
import json { Json }
import sql { Row }
import time { Date }
import server/db { Page }
import server/http
import server/owned
import server/verbs { Verbs }
import ./access { Credential, Inspector, Pieces, Supervisor }
import ./check_sets { CheckSet }
import ./figures { Charge, Figures }
import ./line { Station, station_number }
import ./pieces { Filter }
import ./queries
import ./reports

pub fn add_routes(edit router: http.Router<Credential>) {
  router.read("GET /reports/comparison", report_comparison)
}

type Dimension = model | lot | week
type Sort = yield | cost_per_piece | name
type MinChecked = Int where 0 <= it <= 1_000_000_000
data Choices { by: List<Dimension> = [], sort: Sort = :yield, min_checked: MinChecked = 0 }
Choices is http.Query { null_is_none = false }

// It has only the parts that the report is split by.
data Name is Json, Row { model: Text?, lot: Text?, week: Date? }
data Item is Json { name: format.Flat<Name>, figures: format.Flat<Figures> }

fn report_comparison(
  supervisor: Supervisor,
  request: http.Request,
  filter: Filter,
  choices: Choices,
  paging: owned.Wanted<500>,
) -> Page<Item> {
  inspector = supervisor.as_inspector()
  others = queries.names<Choices> + queries.names<owned.Wanted<500>>
  picked = pieces.matching(inspector, request, filter, others)
  if choices.by.is_empty() { fail error.with_field(error.bad_request("is needed"), "by") }

  rows = tallies(inspector, picked, choices.by).where("checked >= {choices.min_checked}")

  // A page's order is all ascending or all descending, and only ascending puts null last.
  //
  // For a last page, the library runs the query again to look for rows whose first key is null.
  // With a constant there, Postgres knows that there are none, and doesn't count every piece twice.
  order: sql.Order<Tally> = match choices.sort {
    :yield => "zero, running_hundredths, week, model, lot"
    :cost_per_piece => "zero, minus_cost_per_piece, week, model, lot"
    :name => "zero, week, model, lot"
  }

  page = reports.in_turn(tx => tx.page<Tally>(rows, order, paging.page()))
  Page { items: page.items.map(tally => tally.item()), next: page.next }
}

// ## Reading the rows

// `check_sets` and `pieces` run side by side, and so do the other three lists, which a row with no
// defects doesn't have.
data Tally is Row {
  zero: Int,
  name: Name,
  checked: Int,
  running_hundredths: Int?,
  minus_cost_per_piece: Int?,
  check_sets: List<CheckSet>,
  pieces: List<Size>,
  origins: List<Station>?,
  defects: List<Size>?,
  costs: List<Size>?,
}

fn Tally.item(self) -> Item {
  groups = List.filled_by(@pieces.size, i => check_sets.group(@check_sets[i], @pieces[i]))

  (origins, defects, costs) = (@origins else [], @defects else [], @costs else [])
  charges = List.filled_by(origins.size, i => {
    Charge { origin: origins[i], defects: defects[i], cost: costs[i] }
  })

  shown = figures.of(groups, charges)
  if not @was_placed_by(shown) {
    panic("Postgres sorts and picks a row by the figures it shows")
  }

  Item { name: format.Flat(@name), figures: format.Flat(shown) }
}

fn Tally.was_placed_by(self, shown: Figures) -> Bool {
  @checked == shown.checked
    and @running_hundredths == shown.yield_report.value.running_percent.map(share => share.units)
    and @minus_cost_per_piece == shown.cost_per_piece.map(cost => -cost)
}

data NamedPiece is Row { id: Int, name: Name }

// Pieces and defects are counted apart, so that neither multiplies the other. A union brings them
// together, since a join on names that may be null would compare every pair.
//
// Up to its first failure, a piece was checked by `reached` stations and passed by `cleared`. The
// sums for a station that no such piece reached are null, which leaves it out of the product.
fn tallies(inspector: Inspector, picked: sql.Rows<Pieces>, by: [Dimension]) -> sql.Rows<Tally> {
  // "C" compares bytes, whatever language the database sorts by.
  named: sql.Rows<NamedPiece> = """
    select id,
      case when {by.has(:model)} then model end collate "C" as model,
      case when {by.has(:lot)} then lot end collate "C" as lot,
      case when {by.has(:week)} then date_trunc('week', started_on::timestamp)::date end as week
    from {picked}
    """
  """
    select 0 as zero, model, lot, week,
      coalesce(sum(pieces) filter (where reached >= 1), 0) as checked,
      div(
        10000::numeric
          * sum(pieces * (cleared >= 1)::int) filter (where reached >= 1)
          * coalesce(sum(pieces * (cleared >= 2)::int) filter (where reached >= 2), 1)
          * coalesce(sum(pieces * (cleared >= 3)::int) filter (where reached >= 3), 1)
          * coalesce(sum(pieces * (cleared >= 4)::int) filter (where reached >= 4), 1),
        1::numeric
          * sum(pieces) filter (where reached >= 1)
          * coalesce(sum(pieces) filter (where reached >= 2), 1)
          * coalesce(sum(pieces) filter (where reached >= 3), 1)
          * coalesce(sum(pieces) filter (where reached >= 4), 1))::bigint as running_hundredths,
      -(sum(cost)::bigint / sum(pieces) filter (where reached >= 1)) as minus_cost_per_piece,
      coalesce(array_agg(check_set) filter (where origin is null), '\{}') as check_sets,
      coalesce(array_agg(pieces) filter (where origin is null), '\{}') as pieces,
      array_agg(origin) filter (where origin is not null) as origins,
      array_agg(defects) filter (where origin is not null) as defects,
      array_agg(cost) filter (where origin is not null) as costs
    from (
      select model, lot, week, check_set, reached, cleared, count(*)::int as pieces,
        null as origin, 0 as defects, 0 as cost
      from (
        select model, lot, week,
          {check_sets.aggregate} as check_set,
          coalesce(min({station_number}) filter (where verdict <> 'passed') + 1, count(verdict)::int)
            as reached,
          coalesce(min({station_number}) filter (where verdict <> 'passed'), count(verdict)::int)
            as cleared
        from {named} as named
        left join {access.checks(inspector)} on piece_check.piece_id = named.id
        group by named.id, model, lot, week) as each_piece
      group by model, lot, week, check_set, reached, cleared
      union all
      select model, lot, week, 0, 0, 0, 0, origin, count(*), sum(repair_cost)::bigint
      from {access.defects(inspector)}
      join {access.checks(inspector)} on piece_check.id = defect.check_id
      join {named} as named on named.id = piece_check.piece_id
      group by model, lot, week, origin) as counted
    group by model, lot, week
    """
}
