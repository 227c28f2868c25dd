// The table of where defects arose against where they were caught, and what it says of each
// station.
import json { Json }
import sql { Row }
import ./blame { Trail }
import ./line { Station }

// So many defects had the same trail, and cost so much in all.
pub data Group is Row { trail: Trail, defects: Size, cost: Size }

pub data Total is Json { defects: Int, cost: Int }

fn total_where(groups: [Group], is_counted: fn(Trail) -> Bool) -> Total {
  Total {
    defects: groups.sum(group => if is_counted(group.trail) { group.defects } else { 0 }),
    cost: groups.sum(group => if is_counted(group.trail) { group.cost } else { 0 }),
  }
}

pub data ByStation is Json { drying: Total, machining: Total, assembly: Total, finishing: Total }

pub type MeanDistance = Decimal(2)

// Returns none if there are no defects.
fn mean_distance(groups: [Group]) -> MeanDistance? {
  defects = groups.sum(group => group.defects)
  if defects == 0 { return none }
  traveled = groups.sum(group => group.defects * group.trail.distance())
  MeanDistance.from_ratio(traveled, defects, :half_up) else panic("a mean distance is at most 3")
}

pub data StationRow {
  station: Station,
  caused: Total,         // These are what the station is charged for.
  caught_at: ByStation,  // This is where those were caught.
  mean_distance: MeanDistance?,
  missed: Int,            // Defects that got past it, and were on its checklist.
  not_on_checklist: Int,  // The others that got past it, for which it isn't blamed.
}

StationRow is Json { writes_null = true }

fn station_row(groups: [Group], station: Station) -> StationRow {
  claim result.station == station
  claim result.caused.cost == cost_caused_by(groups, station)
  claim result.caused.defects
    == groups.sum(group => if group.trail.origin == station { group.defects } else { 0 })

  // The cells of a row add up to it, and each has the cost of what its column's station caught.
  spec cells = result.caught_at
  claim result.caused.cost
    == cells.drying.cost + cells.machining.cost + cells.assembly.cost + cells.finishing.cost
  claim result.caused.defects
    == cells.drying.defects
      + cells.machining.defects
      + cells.assembly.defects
      + cells.finishing.defects
  claim cells.drying.cost == cost_between(groups, station, :drying)
  claim cells.machining.cost == cost_between(groups, station, :machining)
  claim cells.assembly.cost == cost_between(groups, station, :assembly)
  claim cells.finishing.cost == cost_between(groups, station, :finishing)

  claim result.missed == defects_missed_by(groups, station)

  StationRow {
    station,
    caused: total_where(groups, trail => trail.origin == station),
    caught_at: ByStation {
      drying: cell(groups, station, :drying),
      machining: cell(groups, station, :machining),
      assembly: cell(groups, station, :assembly),
      finishing: cell(groups, station, :finishing),
    },
    mean_distance: mean_distance(groups.filter(group => group.trail.origin == station)),
    missed: total_where(groups, trail => trail.was_missed_by(station)).defects,
    not_on_checklist: total_where(groups, trail => {
      trail.got_past(station) and not trail.was_missed_by(station)
    }).defects,
  }
}

fn cell(groups: [Group], origin: Station, caught_at: Station) -> Total {
  total_where(groups, trail => trail.origin == origin and trail.caught_at == caught_at)
}

spec fn cost_caused_by(groups: [Group], station: Station) -> Int {
  groups.sum(group => if group.trail.origin == station { group.cost } else { 0 })
}

spec fn cost_between(groups: [Group], origin: Station, caught_at: Station) -> Int {
  groups.sum(group => {
    if group.trail.origin == origin and group.trail.caught_at == caught_at { group.cost } else { 0 }
  })
}

spec fn defects_missed_by(groups: [Group], station: Station) -> Int {
  groups.sum(group => {
    got_past = Int(group.trail.origin) <= Int(station) < Int(group.trail.caught_at)
    if got_past and group.trail.covered_by.has(station) { group.defects } else { 0 }
  })
}

pub data Escapes {
  total: Total,
  mean_distance: MeanDistance?,
  by_distance: List<Total>,  // The first were caught where they began, and the last 3 stations on.
  stations: List<StationRow>,
}

pub Escapes is Json { writes_null = true }

pub fn of(groups: [Group]) -> Escapes {
  claim result.stations.size == 4
  claim every at, row in result.stations {
    Int(row.station) == at
      and row.caused.cost == cost_caused_by(groups, row.station)
      and row.missed == defects_missed_by(groups, row.station)
  }

  // No cost is lost, and none is charged to two stations.
  claim result.total.cost == groups.sum(group => group.cost)
  claim result.total.cost == result.stations.sum(row => row.caused.cost)

  Escapes {
    total: total_where(groups, _ => true),
    mean_distance: mean_distance(groups),
    by_distance: List.filled_by(Station.all.size, distance => {
      total_where(groups, trail => trail.distance() == distance)
    }),
    stations: Station.all.map(station => station_row(groups, station)),
  }
}
