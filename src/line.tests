fn passes(stations: [Station]) -> List<Check> {
  stations.map(station => Check { station, verdict: :passed })
}

test "a clean piece is pending until finishing passes it" {
  done = each(0..4)
  expect next_station(passes(Station.all[..done])) == Station.all[done]
  expect outcome(passes(Station.all[..done])) == :pending
}

expect outcome(passes(Station.all)) == :first_pass
expect next_station(passes(Station.all)) is none

test "a repaired piece is checked again, and never becomes a first-time pass" {
  var checks = passes([:drying])
  checks.push(Check { station: :machining, verdict: :rework })
  expect next_station(checks) == :machining and outcome(checks) == :failed

  checks += passes([:machining, :assembly, :finishing])
  expect next_station(checks) is none and outcome(checks) == :failed
  expect outcome_at(checks, :machining) == :failed and outcome_at(checks, :assembly) == :first_pass
}

test "a scrapped piece has failed, and goes no further" {
  checks = [Check { station: :drying, verdict: :scrapped }]
  expect next_station(checks) is none and outcome(checks) == :failed
  expect outcome_at(checks, :machining) == :pending
}

expect verdict_for([], :drying, 0, is_scrapped: true) is none

test "only the station where a piece awaits repair can scrap it with no defect" {
  checks = passes([:drying]) + [Check { station: :machining, verdict: :rework }]
  station = each(Station.all)
  expect verdict_for(checks, station, 0, true)
    == if station == :machining { :scrapped } else { none }

  later = Check { station: :machining, verdict: each(Verdict.passed, :scrapped) }
  expect verdict_for(checks + [later], station, 0, true) is none
}
