// The production line: its stations, and what a piece's checks say about where it stands.
import json { Json }
import sql { Row }

// In the order that a piece visits them.
pub type Station = drying | machining | assembly | finishing
pub Station is Json
pub Station is Row

pub fn Station.is_before(self, other: Station) -> Bool { Int(self) < Int(other) }

// `Int(station)` in SQL, for a column named `station`.
pub const station_number: Sql = """
  case station when 'drying' then 0 when 'machining' then 1 when 'assembly' then 2
    when 'finishing' then 3 end
  """

// After `rework`, the piece is repaired and the same station checks it again.
pub type Verdict = passed | rework | scrapped
pub Verdict is Json
pub Verdict is Row

// `Int(verdict)` in SQL, for a column named `verdict`.
pub const verdict_number: Sql =
  "case verdict when 'passed' then 0 when 'rework' then 1 when 'scrapped' then 2 end"

pub data Check is Row { station: Station, verdict: Verdict }

spec fn awaits_repair_at(checks: [Check], station: Station) -> Bool {
  checks.last() is some(latest) and latest.station == station and latest.verdict == :rework
}

// Returns none for a scrapping whose loss would have no cause: it lists no defect, and the station
// hasn't just sent the piece for repair. `earlier` has the piece's checks, oldest first.
pub fn verdict_for(
  earlier: [Check],
  station: Station,
  defect_count: Size,
  is_scrapped: Bool,
) -> Verdict? {
  claim (result == some(:passed)) == (defect_count == 0 and not is_scrapped)
  claim (result == some(:rework)) == (defect_count > 0 and not is_scrapped)
  claim (result == some(:scrapped))
    == (is_scrapped and (defect_count > 0 or awaits_repair_at(earlier, station)))

  // With no defect to show for it, a station never fails a piece that it hadn't failed already.
  claim if defect_count == 0 and result is some(verdict) and verdict != :passed {
    was_rejected_at(earlier, station)
  }

  if defect_count > 0 {
    return if is_scrapped { :scrapped } else { :rework }
  }

  if not is_scrapped { return :passed }
  if earlier.last() == some(Check { station, verdict: :rework }) { :scrapped } else { none }
}

pub spec fn was_passed_at(checks: [Check], station: Station) -> Bool {
  any check in checks { check.station == station and check.verdict == :passed }
}

fn has_pass(checks: [Check], station: Station) -> Bool {
  checks.any(check => check.station == station and check.verdict == :passed)
}

// Returns the one station that may check the piece now, or none if it's finished or scrapped.
pub fn next_station(checks: [Check]) -> Station? {
  // No station is skipped, and none checks a piece that it has already passed.
  claim if result is some(next) {
    not was_passed_at(checks, next) and every earlier: Station {
      if Int(earlier) < Int(next) { was_passed_at(checks, earlier) }
    }
  }

  // No piece gets stuck on the line.
  claim (result is none)
    == ((any check in checks { check.verdict == :scrapped })
      or (every station in Station.all { was_passed_at(checks, station) }))

  if checks.any(check => check.verdict == :scrapped) { return none }
  for station in Station.all {
    if not has_pass(checks, station) { return station }
  }

  none
}

// A `pending` piece has had no defect so far, but still has a station to pass.
pub type Outcome = first_pass | failed | pending
pub Outcome is Json

pub spec fn had_defect(checks: [Check]) -> Bool {
  any check in checks { check.verdict != :passed }
}

pub spec fn passed_everywhere(checks: [Check]) -> Bool {
  was_passed_at(checks, :drying)
    and was_passed_at(checks, :machining)
    and was_passed_at(checks, :assembly)
    and was_passed_at(checks, :finishing)
}

// The order of the checks makes no difference.
pub fn outcome(checks: [Check]) -> Outcome {
  claim (result == :first_pass) == (passed_everywhere(checks) and not had_defect(checks))
  claim (result == :failed) == had_defect(checks)

  if checks.any(check => check.verdict != :passed) { return :failed }
  if Station.all.all(station => has_pass(checks, station)) { :first_pass } else { :pending }
}

pub spec fn was_rejected_at(checks: [Check], station: Station) -> Bool {
  any check in checks { check.station == station and check.verdict != :passed }
}

// What one station made of the piece, whatever happened to it at the others.
pub fn outcome_at(checks: [Check], station: Station) -> Outcome {
  spec was_rejected = was_rejected_at(checks, station)
  claim (result == :first_pass) == (was_passed_at(checks, station) and not was_rejected)
  claim (result == :failed) == was_rejected

  if checks.any(check => check.station == station and check.verdict != :passed) { return :failed }
  if has_pass(checks, station) { :first_pass } else { :pending }
}

pub spec fn was_rejected_before(checks: [Check], station: Station) -> Bool {
  any check in checks {
    Int(check.station) < Int(station) and check.verdict != :passed
  }
}

pub fn failed_before(checks: [Check], station: Station) -> Bool {
  claim result == was_rejected_before(checks, station)

  checks.any(check => check.station.is_before(station) and check.verdict != :passed)
}

// However a repaired piece does afterward, it stays failed.
pub proof fn failure_is_final(checks: [Check], later: [Check]) {
  claim if had_defect(checks) { had_defect(checks + later) }
}
