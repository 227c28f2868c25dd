// First-pass yield: the share of pieces that passed without rework.
import big
import json { Json }
import ./line {
  Check, Outcome, Station, had_defect, passed_everywhere, was_passed_at, was_rejected_at,
}

// So many pieces had the same checks. A year's pieces make few groups, since most go the same way.
pub data Group { checks: List<Check>, pieces: Size }

pub type Percent = Decimal(2)

// Returns none if no piece has passed or failed yet.
pub fn percent(first_pass: Int, failed: Int) -> Percent? {
  require first_pass >= 0 and failed >= 0
  claim (result is none) == (first_pass + failed == 0)
  claim if result is some(share) { share.units == first_pass * 10_000 / (first_pass + failed) }

  // Rounding never hides a failure, however many pieces passed.
  claim if result is some(share) { (share.units >= 10_000) == (failed == 0) }

  if first_pass + failed == 0 { return none }
  Percent.units(first_pass * 10_000 / (first_pass + failed))
}

// The yield so far: the product of the shares that the stations passed, each of the pieces that
// came to it with no defect. Returns none if no piece has been checked.
fn running_percent(groups: [Group]) -> Percent? {
  // The product of four counts soon outgrows an Int.
  var above = big.Integer.from_int(10_000), below = big.Integer.from_int(1), is_checked = false
  for station in Station.all {
    passed = count_clean_at(groups, station, :first_pass)
    checked = passed + count_clean_at(groups, station, :failed)
    if checked == 0 { continue }
    above = above.mul_int(passed)
    below = below.mul_int(checked)
    is_checked = true
  }

  if not is_checked { return none }
  division = above.div_rem_floor(below) else panic("no station that checked nothing is counted")
  Percent.units(division.quotient.to_int() else panic("no share is over 1"))
}

// Leaves out the pieces that an earlier station failed.
fn count_clean_at(groups: [Group], station: Station, wanted: Outcome) -> Int {
  groups.sum(group => {
    is_clean = not line.failed_before(group.checks, station)
    if is_clean and line.outcome_at(group.checks, station) == wanted { group.pieces } else { 0 }
  })
}

// Leaves out the pieces that the station hasn't checked.
pub data StationYield { station: Station, first_pass: Int, failed: Int, percent: Percent? }
StationYield is Json { writes_null = true }

pub data Yield {
  pieces: Int,
  first_pass: Int,
  failed: Int,
  pending: Int,
  percent: Percent?,
  running_percent: Percent?,
  stations: List<StationYield>,
}

pub Yield is Json { writes_null = true }

pub fn of(groups: [Group]) -> Yield {
  claim result.first_pass == groups.sum(group => {
    if passed_everywhere(group.checks) and not had_defect(group.checks) { group.pieces } else { 0 }
  })

  // A piece fails once, however many defects it had and at however many stations.
  claim result.failed
    == groups.sum(group => if had_defect(group.checks) { group.pieces } else { 0 })

  // Every piece is counted, and none twice.
  claim result.pieces == groups.sum(group => group.pieces)
  claim result.first_pass + result.failed + result.pending == result.pieces
  claim result.percent == percent(result.first_pass, result.failed)

  claim result.stations.size == 4
  claim every at, row in result.stations { Int(row.station) == at and is_own_yield(row, groups) }
  claim every row in result.stations { row.percent == percent(row.first_pass, row.failed) }

  var first_pass = 0, failed = 0, pending = 0
  for group in groups {
    match line.outcome(group.checks) {
      :first_pass => first_pass += group.pieces
      :failed => failed += group.pieces
      :pending => pending += group.pieces
    }
  }

  Yield {
    pieces: first_pass + failed + pending,
    first_pass,
    failed,
    pending,
    percent: percent(first_pass, failed),
    running_percent: running_percent(groups),
    stations: Station.all.map(station => at_station(groups, station)),
  }
}

fn at_station(groups: [Group], station: Station) -> StationYield {
  claim result.station == station and is_own_yield(result, groups)
  claim result.percent == percent(result.first_pass, result.failed)

  first_pass = count_at(groups, station, :first_pass)
  failed = count_at(groups, station, :failed)
  StationYield { station, first_pass, failed, percent: percent(first_pass, failed) }
}

fn count_at(groups: [Group], station: Station, wanted: Outcome) -> Int {
  groups.sum(group => if line.outcome_at(group.checks, station) == wanted {
    group.pieces
  } else {
    0
  })
}

// A station fails a piece once, however often it sent it back, and whatever the others did.
spec fn is_own_yield(row: StationYield, groups: [Group]) -> Bool {
  row.failed == groups.sum(group => if was_rejected_at(group.checks, row.station) {
    group.pieces
  } else {
    0
  })
    and row.first_pass == groups.sum(group => {
      is_clean =
        was_passed_at(group.checks, row.station) and not was_rejected_at(group.checks, row.station)
      if is_clean { group.pieces } else { 0 }
    })
}

// No station looks worse than the whole line, since a first-time pass counts for all four.
pub proof fn no_station_is_below_the_line(groups: [Group], row: StationYield) {
  spec report = of(groups)

  require report.stations.has(row)

  claim row.failed <= report.failed and row.first_pass >= report.first_pass

  prove is_own_yield(row, groups)
}

expect percent(0, 0) is none
expect percent(2, 1) == some(66.66)
expect percent(999_999, 1) == some(99.99)

test "the yield so far is exact, however many pieces there are" {
  passes = Station.all.map(station => Check { station, verdict: :passed })
  failures = Station.all.map(station => Check { station, verdict: :scrapped })

  // Each station fails a tenth of those that come to it.
  scale = each(1, 5, 1_000_000_000)
  var groups: List<Group> = [Group { checks: passes, pieces: 6561 * scale }]
  for place, failed in [1000, 900, 810, 729] {
    groups.push(Group { checks: passes[..place] + [failures[place]], pieces: failed * scale })
  }

  expect of(groups).running_percent == some(65.61) and of(groups).percent == some(65.61)
}
