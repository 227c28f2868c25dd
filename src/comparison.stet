// The comparison of lots, models and weeks. There may be nearly as many rows as pieces, so Postgres
// sorts them, and only one page's figures are worked out here.
import big
import error
import format
import json { Json }
import sql { Row }
import time { Date }
import server/db { Page }
import server/http
import server/owned
import server/verbs { Verbs }
import ./access { Credential, Inspector, Pieces, Supervisor }
import ./check_sets { CheckSet }
import ./figures { Charge, Figures }
import ./line { Station }
import ./pieces { Filter }
import ./queries
import ./reports

pub fn add_routes(edit router: http.Router<Credential>) {
  router.read("GET /reports/comparison", report_comparison)
}

type Dimension = model | lot | week
type Sort = yield | cost_per_piece | name
type MinChecked = Int where 0 <= it <= 1_000_000_000
data Choices { by: List<Dimension> = [], sort: Sort = :yield, min_checked: MinChecked = 0 }
Choices is http.Query { null_is_none = false }

// It has only the parts that the report is split by.
data RowName is Json, Row { model: Text?, lot: Text?, week: Date? }
data Item is Json { name: format.Flat<RowName>, figures: format.Flat<Figures> }

fn report_comparison(
  supervisor: Supervisor,
  request: http.Request,
  filter: Filter,
  choices: Choices,
  paging: owned.Wanted<500>,
) -> Page<Item> {
  inspector = supervisor.as_inspector()
  others = queries.names<Choices> + queries.names<owned.Wanted<500>>
  picked = pieces.matching(inspector, request, filter, others)
  if choices.by.is_empty() { fail error.with_field(error.bad_request("is needed"), "by") }

  rows = tallies(inspector, picked, choices.by).where("checked >= {choices.min_checked}")

  // A page's order is all ascending or all descending, and only ascending puts null last.
  //
  // For a last page, the library runs the query again to look for rows whose first key is null.
  // With a constant there, Postgres knows that there are none, and doesn't count every piece twice.
  order: sql.Order<Tally> = match choices.sort {
    :yield => "zero, running_hundredths, week, model, lot"
    :cost_per_piece => "zero, minus_cost_per_piece, week, model, lot"
    :name => "zero, week, model, lot"
  }

  page = reports.in_turn(tx => tx.page<Tally>(rows, order, paging.page()))
  Page { items: page.items.map(tally => tally.item()), next: page.next }
}

// ## Reading the rows

// One row of the report. Postgres picks and sorts it by the fields before `counts`, and the figures
// that it shows are worked out here from those counts alone.
data Tally is Row {
  zero: Int,
  name: RowName,
  checked: Int,
  running_hundredths: Int?,
  minus_cost_per_piece: Int?,
  counts: CountLists,
}

// `check_sets` and `pieces` run side by side, and so do the other three lists.
data CountLists is Row {
  check_sets: List<CheckSet>,
  pieces: List<Size>,
  origins: List<Station>,
  defects: List<Size>,
  costs: List<Size>,
}

fn CountLists.figures(self) -> Figures {
  groups = List.filled_by(@pieces.size, i => check_sets.group(@check_sets[i], @pieces[i]))
  charges = List.filled_by(@origins.size, i => {
    Charge { origin: @origins[i], defects: @defects[i], cost: @costs[i] }
  })

  figures.of(groups, charges)
}

fn Tally.item(self) -> Item {
  shown = @counts.figures()
  if not @was_placed_by(shown) {
    panic("Postgres sorts and picks a row by the figures it shows")
  }

  Item { name: format.Flat(@name), figures: format.Flat(shown) }
}

fn Tally.was_placed_by(self, shown: Figures) -> Bool {
  @checked == shown.checked
    and @running_hundredths == shown.yield_report.value.running_percent.map(share => share.units)
    and @minus_cost_per_piece == shown.cost_per_piece.map(cost => -cost)
}

// ## Counting the rows
//
// Each function here is one step, and returns a subquery. Postgres gets them as one statement.

fn tallies(inspector: Inspector, picked: sql.Rows<Pieces>, by: [Dimension]) -> sql.Rows<Tally> {
  named = name_pieces(picked, by)
  journeys = follow_pieces(inspector, named)
  totals = add_up(count_pieces(journeys), count_defects(inspector, named))
  with_sort_keys(totals)
}

data NamedPiece is Row { id: Int, name: RowName }

fn name_pieces(picked: sql.Rows<Pieces>, by: [Dimension]) -> sql.Rows<NamedPiece> {
  // "C" compares bytes, whatever language the database sorts by.
  """
    select id,
      case when {by.has(:model)} then model end collate "C" as model,
      case when {by.has(:lot)} then lot end collate "C" as lot,
      case when {by.has(:week)} then date_trunc('week', started_on::timestamp)::date end as week
    from {picked}
    """
}

// Up to its first failure, a piece was checked by `reached` stations and passed by `cleared`.
data Journey is Row { name: RowName, check_set: CheckSet, reached: Int, cleared: Int }

fn follow_pieces(inspector: Inspector, named: sql.Rows<NamedPiece>) -> sql.Rows<Journey> {
  """
    select model, lot, week, {check_sets.aggregate} as check_set,
      coalesce({first_failing_station} + 1, count(verdict)::int) as reached,
      coalesce({first_failing_station}, count(verdict)::int) as cleared
    from {named} as named
    left join {access.checks(inspector)} on piece_check.piece_id = named.id
    group by named.id, model, lot, week
    """
}

// This is null for a piece that never failed, which has one check at each station that it reached.
const first_failing_station: Sql = "min({line.station_number}) filter (where verdict <> 'passed')"

// A count of the pieces that had one journey, or else of the defects that had one origin. They're
// counted apart, so that neither multiplies the other.
data Count is Row {
  name: RowName,
  check_set: CheckSet?,
  reached: Int?,
  cleared: Int?,
  pieces: Size?,
  origin: Station?,
  defects: Size?,
  cost: Size?,
}

fn count_pieces(journeys: sql.Rows<Journey>) -> sql.Rows<Count> {
  // Keep `null::int`, though `count_defects` has bigints. If the types match, Postgres starts
  // workers for the two halves of the union, and that takes longer than a small report does.
  """
    select model, lot, week, check_set, reached, cleared, count(*)::int as pieces,
      null as origin, null::int as defects, null::int as cost
    from {journeys} as journeys
    group by model, lot, week, check_set, reached, cleared
    """
}

fn count_defects(inspector: Inspector, named: sql.Rows<NamedPiece>) -> sql.Rows<Count> {
  """
    select model, lot, week, origin, count(*) as defects, sum(repair_cost)::bigint as cost,
      null::int as check_set, null::int as reached, null::int as cleared, null::int as pieces
    from {access.defects(inspector)}
    join {access.checks(inspector)} on piece_check.id = defect.check_id
    join {named} as named on named.id = piece_check.piece_id
    group by model, lot, week, origin
    """
}

// The yield so far is `kept_product / seen_product`. They multiply, over the stations, the pieces
// that each cleared and those that reached it. Both are null if no piece has been checked.
data Totals is Row {
  name: RowName,
  checked: Int,
  cost: Int,
  kept_product: big.Integer?,
  seen_product: big.Integer?,
  counts: CountLists,
}

// A union brings the counts together, since a join on names that may be null would compare every
// pair. The sums for a station that no piece reached are null, and it's left out of the products.
fn add_up(of_pieces: sql.Rows<Count>, of_defects: sql.Rows<Count>) -> sql.Rows<Totals> {
  """
    select model, lot, week,
      coalesce(sum(pieces) filter (where reached >= 1), 0) as checked,
      coalesce(sum(cost), 0)::bigint as cost,
      1::numeric
        * sum(pieces * (cleared >= 1)::int) filter (where reached >= 1)
        * coalesce(sum(pieces * (cleared >= 2)::int) filter (where reached >= 2), 1)
        * coalesce(sum(pieces * (cleared >= 3)::int) filter (where reached >= 3), 1)
        * coalesce(sum(pieces * (cleared >= 4)::int) filter (where reached >= 4), 1)
        as kept_product,
      1::numeric
        * sum(pieces) filter (where reached >= 1)
        * coalesce(sum(pieces) filter (where reached >= 2), 1)
        * coalesce(sum(pieces) filter (where reached >= 3), 1)
        * coalesce(sum(pieces) filter (where reached >= 4), 1)
        as seen_product,
      coalesce(array_agg(check_set) filter (where pieces is not null), '\{}') as check_sets,
      coalesce(array_agg(pieces) filter (where pieces is not null), '\{}') as pieces,
      coalesce(array_agg(origin) filter (where defects is not null), '\{}') as origins,
      coalesce(array_agg(defects) filter (where defects is not null), '\{}') as defects,
      coalesce(array_agg(cost) filter (where defects is not null), '\{}') as costs
    from (
      select * from {of_pieces} as of_pieces
      union all
      select * from {of_defects} as of_defects) as counts
    group by model, lot, week
    """
}

fn with_sort_keys(totals: sql.Rows<Totals>) -> sql.Rows<Tally> {
  """
    select 0 as zero, model, lot, week, checked,
      div(10000 * kept_product, seen_product)::bigint as running_hundredths,
      -(cost / nullif(checked, 0)) as minus_cost_per_piece,
      check_sets, pieces, origins, defects, costs
    from {totals} as totals
    """
}
