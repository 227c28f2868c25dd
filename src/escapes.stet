// The table of where defects arose against where they were caught, and what it says of each
// station.
import json { Json }
import sql { Row }
import ./blame { Trail }
import ./line { Station }

// So many defects had the same trail, and cost so much in all.
pub data Group is Row { trail: Trail, defects: Size, cost: Size }

pub data Total is Json { defects: Int, cost: Int }

fn total_where(groups: [Group], is_counted: fn(Trail) -> Bool) -> Total {
  Total {
    defects: groups.sum(group => if is_counted(group.trail) { group.defects } else { 0 }),
    cost: groups.sum(group => if is_counted(group.trail) { group.cost } else { 0 }),
  }
}

pub data ByStation is Json { drying: Total, machining: Total, assembly: Total, finishing: Total }

pub type MeanDistance = Decimal(2)

// Returns none if there are no defects.
fn mean_distance(groups: [Group]) -> MeanDistance? {
  claim is_mean(result, traveled_in_all(groups), groups.sum(group => group.defects))

  defects = groups.sum(group => group.defects)
  if defects == 0 { return none }
  traveled = groups.sum(group => group.defects * group.trail.distance())
  MeanDistance.from_ratio(traveled, defects, :half_up) else panic("a mean distance is at most 3")
}

pub data StationRow {
  station: Station,
  caused: Total,         // These are what the station is charged for.
  caught_at: ByStation,  // This is where those were caught.
  mean_distance: MeanDistance?,
  missed: Int,            // Defects that got past it, and were on its checklist.
  not_on_checklist: Int,  // The others that got past it, for which it isn't blamed.
}

StationRow is Json { writes_null = true }

fn station_row(groups: [Group], station: Station) -> StationRow {
  claim result.station == station
  claim is_total_from(result.caused, groups, station)
  claim has_exact_cells(result, groups)
  claim is_blamed_exactly(result, groups)
  claim is_mean(result.mean_distance, traveled_from(groups, station), result.caused.defects)

  caused = groups.filter(group => group.trail.origin == station)
  prove traveled_in_all(caused) == traveled_from(groups, station) by {
    filter_sum(
      groups,
      group => group.trail.origin == station,
      group => group.defects * stations_apart(group.trail),
    )
  }

  prove caused.sum(group => group.defects) == defects_from(groups, station)

  StationRow {
    station,
    caused: total_where(groups, trail => trail.origin == station),
    caught_at: ByStation {
      drying: cell(groups, station, :drying),
      machining: cell(groups, station, :machining),
      assembly: cell(groups, station, :assembly),
      finishing: cell(groups, station, :finishing),
    },
    mean_distance: mean_distance(caused),
    missed: total_where(groups, trail => trail.was_missed_by(station)).defects,
    not_on_checklist: total_where(groups, trail => {
      trail.got_past(station) and not trail.was_missed_by(station)
    }).defects,
  }
}

fn cell(groups: [Group], origin: Station, caught_at: Station) -> Total {
  total_where(groups, trail => trail.origin == origin and trail.caught_at == caught_at)
}

pub data Escapes {
  total: Total,
  mean_distance: MeanDistance?,
  by_distance: List<Total>,  // The first were caught where they began, and the last 3 stations on.
  stations: List<StationRow>,
}

pub Escapes is Json { writes_null = true }

pub fn of(groups: [Group]) -> Escapes {
  claim result.stations.size == 4
  claim every at, row in result.stations { Int(row.station) == at }
  claim every row in result.stations { is_total_from(row.caused, groups, row.station) }
  claim every row in result.stations { has_exact_cells(row, groups) }
  claim every row in result.stations { is_blamed_exactly(row, groups) }

  claim result.by_distance.size == 4
  claim every distance, total in result.by_distance { is_total_at(total, groups, distance) }
  claim is_mean(result.mean_distance, traveled_in_all(groups), result.total.defects)
  claim every row in result.stations {
    is_mean(row.mean_distance, traveled_from(groups, row.station), row.caused.defects)
  }

  claim result.total.cost == groups.sum(group => group.cost)
  claim result.total.defects == groups.sum(group => group.defects)

  Escapes {
    total: total_where(groups, _ => true),
    mean_distance: mean_distance(groups),
    by_distance: List.filled_by(Station.all.size, distance => total_at(groups, distance)),
    stations: Station.all.map(station => station_row(groups, station)),
  }
}

fn total_at(groups: [Group], distance: Int) -> Total {
  claim is_total_at(result, groups, distance)

  total_where(groups, trail => trail.distance() == distance)
}

// No defect or cost is lost, and none is charged to two stations.
pub proof fn each_defect_is_charged_once(groups: [Group]) {
  spec report = of(groups)
  claim report.total.cost == report.stations.sum(row => row.caused.cost)
  claim report.total.defects == report.stations.sum(row => row.caused.defects)

  origins_add_up(groups)
  spec rows = report.stations
  sum_of_four(rows, row => row.caused.cost)
  sum_of_four(rows, row => row.caused.defects)
  prove is_total(rows[0].caused, groups, trail => trail.origin == :drying)
  prove is_total(rows[1].caused, groups, trail => trail.origin == :machining)
  prove is_total(rows[2].caused, groups, trail => trail.origin == :assembly)
  prove is_total(rows[3].caused, groups, trail => trail.origin == :finishing)
}

pub proof fn each_defect_has_one_distance(groups: [Group]) {
  spec report = of(groups)
  claim report.total.cost == report.by_distance.sum(total => total.cost)
  claim report.total.defects == report.by_distance.sum(total => total.defects)

  distances_add_up(groups)
  spec totals = report.by_distance
  sum_of_four(totals, total => total.cost)
  sum_of_four(totals, total => total.defects)
  prove is_total(totals[0], groups, trail => stations_apart(trail) == 0)
  prove is_total(totals[1], groups, trail => stations_apart(trail) == 1)
  prove is_total(totals[2], groups, trail => stations_apart(trail) == 2)
  prove is_total(totals[3], groups, trail => stations_apart(trail) == 3)
}

// The cells of a row add up to it.
pub proof fn cells_add_up(groups: [Group], row: StationRow) {
  require of(groups).stations.has(row)

  spec cells = row.caught_at
  claim row.caused.cost
    == cells.drying.cost + cells.machining.cost + cells.assembly.cost + cells.finishing.cost
  claim row.caused.defects
    == cells.drying.defects
      + cells.machining.defects
      + cells.assembly.defects
      + cells.finishing.defects

  columns_add_up(groups, row.station)
  prove cell_in(row, :drying) == cells.drying and cell_in(row, :machining) == cells.machining
  prove cell_in(row, :assembly) == cells.assembly and cell_in(row, :finishing) == cells.finishing
}

// No station looks as if it caught a defect that wasn't there yet.
pub proof fn nothing_is_caught_early(groups: [Group], row: StationRow, column: Station) {
  require of(groups).stations.has(row) and Int(column) < Int(row.station)
  claim cell_in(row, column).defects == 0 and cell_in(row, column).cost == 0
}

// Each time that a defect got past a station is counted once, with blame or without.
pub proof fn each_escape_is_counted_once(groups: [Group]) {
  claim of(groups).stations.sum(row => row.missed + row.not_on_checklist) == traveled_in_all(groups)

  escapes_add_up(groups)
  spec rows = of(groups).stations
  sum_of_four(rows, row => row.missed + row.not_on_checklist)
}

// ## What the claims mean
// These call none of the code above, and none of Trail's methods.

spec fn cost_where(groups: [Group], is_counted: fn(Trail) -> Bool) -> Int {
  groups.sum(group => if is_counted(group.trail) { group.cost } else { 0 })
}

spec fn defects_where(groups: [Group], is_counted: fn(Trail) -> Bool) -> Int {
  groups.sum(group => if is_counted(group.trail) { group.defects } else { 0 })
}

spec fn is_total(total: Total, groups: [Group], is_counted: fn(Trail) -> Bool) -> Bool {
  total.cost == cost_where(groups, is_counted)
    and total.defects == defects_where(groups, is_counted)
}

spec fn defects_from(groups: [Group], origin: Station) -> Int {
  defects_where(groups, trail => trail.origin == origin)
}

spec fn is_total_from(total: Total, groups: [Group], origin: Station) -> Bool {
  is_total(total, groups, trail => trail.origin == origin)
}

spec fn cell_in(row: StationRow, column: Station) -> Total {
  match column {
    :drying => row.caught_at.drying
    :machining => row.caught_at.machining
    :assembly => row.caught_at.assembly
    :finishing => row.caught_at.finishing
  }
}

spec fn has_exact_cells(row: StationRow, groups: [Group]) -> Bool {
  every column: Station {
    is_total(
      cell_in(row, column),
      groups,
      trail => trail.origin == row.station and trail.caught_at == column,
    )
  }
}

spec fn is_blamed_exactly(row: StationRow, groups: [Group]) -> Bool {
  row.missed == defects_past(groups, row.station, is_covered: true)
    and row.not_on_checklist == defects_past(groups, row.station, is_covered: false)
}

spec fn defects_past(groups: [Group], station: Station, is_covered: Bool) -> Int {
  groups.sum(group => {
    got_past = Int(group.trail.origin) <= Int(station) < Int(group.trail.caught_at)
    if got_past and group.trail.covered_by.has(station) == is_covered { group.defects } else { 0 }
  })
}

spec fn stations_apart(trail: Trail) -> Int { Int(trail.caught_at) - Int(trail.origin) }

spec fn is_total_at(total: Total, groups: [Group], distance: Int) -> Bool {
  is_total(total, groups, trail => stations_apart(trail) == distance)
}

spec fn traveled_in_all(groups: [Group]) -> Int {
  groups.sum(group => group.defects * stations_apart(group.trail))
}

spec fn traveled_from(groups: [Group], origin: Station) -> Int {
  groups.sum(group => {
    if group.trail.origin == origin { group.defects * stations_apart(group.trail) } else { 0 }
  })
}

// The mean is the nearest hundredth, and the larger one in a tie. There's none without a defect.
spec fn is_mean(mean: MeanDistance?, traveled: Int, defects: Int) -> Bool {
  opaque
  match mean {
    none => defects == 0
    some(rounded) => -defects < 2 * (rounded.units * defects - 100 * traveled) <= defects
  }
}

// ## Lemmas

proof fn sum_of_four<T: Exact>(items: [T], amount: fn(T) -> Int) {
  require items.size == 4
  claim items.sum(amount)
    == amount(items[0]) + amount(items[1]) + amount(items[2]) + amount(items[3])
}

proof fn origins_add_up(groups: [Group]) {
  claim groups.sum(group => group.cost)
    == cost_where(groups, trail => trail.origin == :drying)
      + cost_where(groups, trail => trail.origin == :machining)
      + cost_where(groups, trail => trail.origin == :assembly)
      + cost_where(groups, trail => trail.origin == :finishing)
  claim groups.sum(group => group.defects)
    == defects_where(groups, trail => trail.origin == :drying)
      + defects_where(groups, trail => trail.origin == :machining)
      + defects_where(groups, trail => trail.origin == :assembly)
      + defects_where(groups, trail => trail.origin == :finishing)
}

proof fn distances_add_up(groups: [Group]) {
  claim groups.sum(group => group.cost)
    == cost_where(groups, trail => stations_apart(trail) == 0)
      + cost_where(groups, trail => stations_apart(trail) == 1)
      + cost_where(groups, trail => stations_apart(trail) == 2)
      + cost_where(groups, trail => stations_apart(trail) == 3)
  claim groups.sum(group => group.defects)
    == defects_where(groups, trail => stations_apart(trail) == 0)
      + defects_where(groups, trail => stations_apart(trail) == 1)
      + defects_where(groups, trail => stations_apart(trail) == 2)
      + defects_where(groups, trail => stations_apart(trail) == 3)
}

proof fn columns_add_up(groups: [Group], origin: Station) {
  claim cost_where(groups, trail => trail.origin == origin)
    == cost_where(groups, trail => trail.origin == origin and trail.caught_at == :drying)
      + cost_where(groups, trail => trail.origin == origin and trail.caught_at == :machining)
      + cost_where(groups, trail => trail.origin == origin and trail.caught_at == :assembly)
      + cost_where(groups, trail => trail.origin == origin and trail.caught_at == :finishing)
  claim defects_where(groups, trail => trail.origin == origin)
    == defects_where(groups, trail => trail.origin == origin and trail.caught_at == :drying)
      + defects_where(groups, trail => trail.origin == origin and trail.caught_at == :machining)
      + defects_where(groups, trail => trail.origin == origin and trail.caught_at == :assembly)
      + defects_where(groups, trail => trail.origin == origin and trail.caught_at == :finishing)
}

proof fn escapes_add_up(groups: [Group]) {
  claim traveled_in_all(groups)
    == defects_past(groups, :drying, true)
      + defects_past(groups, :drying, false)
      + defects_past(groups, :machining, true)
      + defects_past(groups, :machining, false)
      + defects_past(groups, :assembly, true)
      + defects_past(groups, :assembly, false)
      + defects_past(groups, :finishing, true)
      + defects_past(groups, :finishing, false)
}
