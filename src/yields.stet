// First-pass yield: the share of pieces that passed without rework.
import big
import json { Json }
import ./line {
  Check, Outcome, Station, had_defect, passed_everywhere, was_passed_at, was_rejected_at,
  was_rejected_before,
}

// So many pieces had the same checks. A year's pieces make few groups, since most go the same way.
pub data Group { checks: List<Check>, pieces: Size }

pub type Percent = Decimal(2)

// Returns none if no piece has passed or failed yet.
pub fn percent(first_pass: Int, failed: Int) -> Percent? {
  require first_pass >= 0 and failed >= 0
  claim (result is none) == (first_pass + failed == 0)
  claim if result is some(share) { share.units == first_pass * 10_000 / (first_pass + failed) }

  // Rounding never hides a failure, however many pieces passed.
  claim if result is some(share) { (share.units >= 10_000) == (failed == 0) }

  if first_pass + failed == 0 { return none }
  Percent.units(first_pass * 10_000 / (first_pass + failed))
}

// The yield so far: the product of the shares that the stations passed, each of the pieces that
// came to it with no defect. Returns none if no piece has been checked.
fn running_percent(groups: [Group]) -> Percent? {
  claim is_running_percent(result, groups)

  // The product of four counts soon outgrows an Int.
  var above = big.Integer.from_int(10_000), below = big.Integer.from_int(1), is_checked = false
  for at, station in Station.all {
    invariant above.value() == 10_000 * kept_product(groups, at)
    invariant below.value() == seen_product(groups, at)
    invariant is_checked == Station.all[..at].any(done => seen_at(groups, done) > 0)

    passed = count_clean_at(groups, station, :first_pass)
    checked = passed + count_clean_at(groups, station, :failed)
    if checked == 0 { continue }
    above = above.mul_int(passed)
    below = below.mul_int(checked)
    is_checked = true
  }

  if not is_checked { return none }
  division = above.div_rem_floor(below) else panic("each share is of at least one piece")
  Percent.units(division.quotient.to_int() else panic("no share is over 1"))
}

// Leaves out the pieces that an earlier station failed.
fn count_clean_at(groups: [Group], station: Station, wanted: Outcome) -> Int {
  claim if wanted == :first_pass { result == kept_at(groups, station) }
  claim if wanted == :failed { result == lost_at(groups, station) }

  groups.sum(group => {
    is_clean = not line.failed_before(group.checks, station)
    if is_clean and line.outcome_at(group.checks, station) == wanted { group.pieces } else { 0 }
  })
}

// Leaves out the pieces that the station hasn't checked.
pub data StationYield { station: Station, first_pass: Int, failed: Int, percent: Percent? }
StationYield is Json { writes_null = true }

pub data Yield {
  pieces: Int,
  first_pass: Int,
  failed: Int,
  pending: Int,
  percent: Percent?,
  running_percent: Percent?,
  stations: List<StationYield>,
}

pub Yield is Json { writes_null = true }

pub fn of(groups: [Group]) -> Yield {
  claim result.first_pass == groups.sum(group => {
    if passed_everywhere(group.checks) and not had_defect(group.checks) { group.pieces } else { 0 }
  })

  // A piece fails once, however many defects it had and at however many stations.
  claim result.failed
    == groups.sum(group => if had_defect(group.checks) { group.pieces } else { 0 })

  // Every piece is counted, and none twice.
  claim result.pieces == groups.sum(group => group.pieces)
  claim result.first_pass + result.failed + result.pending == result.pieces
  claim result.percent == percent(result.first_pass, result.failed)
  claim (result.percent is none) == (result.first_pass + result.failed == 0)
  claim if result.percent is some(share) {
    share.units == 10_000 * result.first_pass / (result.first_pass + result.failed)
  }

  claim is_running_percent(result.running_percent, groups)

  claim result.stations.size == 4
  claim every at, row in result.stations { Int(row.station) == at and is_own_yield(row, groups) }
  claim every row in result.stations { row.percent == percent(row.first_pass, row.failed) }

  var first_pass = 0, failed = 0, pending = 0
  for group in groups {
    match line.outcome(group.checks) {
      :first_pass => first_pass += group.pieces
      :failed => failed += group.pieces
      :pending => pending += group.pieces
    }
  }

  Yield {
    pieces: first_pass + failed + pending,
    first_pass,
    failed,
    pending,
    percent: percent(first_pass, failed),
    running_percent: running_percent(groups),
    stations: Station.all.map(station => at_station(groups, station)),
  }
}

fn at_station(groups: [Group], station: Station) -> StationYield {
  claim result.station == station and is_own_yield(result, groups)
  claim result.percent == percent(result.first_pass, result.failed)

  first_pass = count_at(groups, station, :first_pass)
  failed = count_at(groups, station, :failed)
  StationYield { station, first_pass, failed, percent: percent(first_pass, failed) }
}

fn count_at(groups: [Group], station: Station, wanted: Outcome) -> Int {
  groups.sum(group => if line.outcome_at(group.checks, station) == wanted {
    group.pieces
  } else {
    0
  })
}

// A station fails a piece once, however often it sent it back, and whatever the others did.
spec fn is_own_yield(row: StationYield, groups: [Group]) -> Bool {
  row.failed == groups.sum(group => if was_rejected_at(group.checks, row.station) {
    group.pieces
  } else {
    0
  })
    and row.first_pass == groups.sum(group => {
      is_clean =
        was_passed_at(group.checks, row.station) and not was_rejected_at(group.checks, row.station)
      if is_clean { group.pieces } else { 0 }
    })
}

// No station looks worse than the whole line, since a first-time pass counts for all four.
pub proof fn no_station_is_below_the_line(groups: [Group], row: StationYield) {
  spec report = of(groups)

  require report.stations.has(row)

  claim row.failed <= report.failed and row.first_pass >= report.first_pass

  prove is_own_yield(row, groups)
}

// ## What the yield so far means

// The pieces that came to the station with no defect, and that it passed at the first attempt.
spec fn kept_at(groups: [Group], station: Station) -> Int {
  groups.sum(group => {
    is_kept = was_passed_at(group.checks, station) and not was_rejected_at(group.checks, station)
    if is_kept and not was_rejected_before(group.checks, station) { group.pieces } else { 0 }
  })
}

// Those that came to it with no defect, and that it failed.
spec fn lost_at(groups: [Group], station: Station) -> Int {
  groups.sum(group => {
    is_lost = was_rejected_at(group.checks, station)
    if is_lost and not was_rejected_before(group.checks, station) { group.pieces } else { 0 }
  })
}

spec fn seen_at(groups: [Group], station: Station) -> Int {
  kept_at(groups, station) + lost_at(groups, station)
}

// These two are the product of the first so many stations' shares, as a fraction.
spec fn kept_product(groups: [Group], stations: Int) -> Int {
  claim result >= 0

  if not (1 <= stations <= 4) { return 1 }
  last = Station.all[stations - 1]
  earlier = kept_product(groups, stations - 1)
  if seen_at(groups, last) == 0 { earlier } else { earlier * kept_at(groups, last) }
}

spec fn seen_product(groups: [Group], stations: Int) -> Int {
  claim result >= 1

  if not (1 <= stations <= 4) { return 1 }
  last = Station.all[stations - 1]
  earlier = seen_product(groups, stations - 1)
  if seen_at(groups, last) == 0 { earlier } else { earlier * seen_at(groups, last) }
}

spec fn is_running_percent(running: Percent?, groups: [Group]) -> Bool {
  is_unchecked = every station in Station.all { seen_at(groups, station) == 0 }
  match running {
    none => is_unchecked
    some(share) =>
      not is_unchecked and share.units == 10_000 * kept_product(groups, 4) / seen_product(groups, 4)
  }
}

spec fn checked_in(groups: [Group]) -> Int {
  groups.sum(group => if group.checks.size > 0 { group.pieces } else { 0 })
}

// The database holds every piece to this.
spec fn skips_no_station(groups: [Group]) -> Bool {
  every group in groups {
    every check in group.checks {
      every earlier: Station {
        if Int(earlier) < Int(check.station) { was_passed_at(group.checks, earlier) }
      }
    }
  }
}

// ## What the yield so far promises

pub proof fn running_percent_hides_no_failure(groups: [Group]) {
  claim if of(groups) returns report {
    if report.running_percent is some(running) { (running.units >= 10_000) == (report.failed == 0) }
  }

  failures_add_up(groups)
  product_is_whole(groups, 4)
}

pub proof fn running_percent_begins_at_the_first_check(groups: [Group]) {
  claim if of(groups) returns report {
    (report.running_percent is none) == (checked_in(groups) == 0)
  }

  checked_pieces_are_seen(groups)
}

pub proof fn running_percent_is_never_below(groups: [Group]) {
  require skips_no_station(groups)
  claim if of(groups) returns report {
    if report.percent is some(share) {
      report.running_percent is some(running) and running.units >= share.units
    }
  }

  claim if of(groups) returns report {
    if report.pending == 0 { report.running_percent == report.percent }
  }

  spec first_pass = kept_at(groups, :finishing)
  spec decided = first_pass + lost_in(groups, 4)  // These have passed or failed.
  failures_add_up(groups)
  outcomes_add_up(groups)
  finishing_keeps_first_passes(groups)
  product_is_at_least(groups, 4, first_pass)
  if decided > 0 {
    rounding_keeps_order(kept_product(groups, 4), seen_product(groups, 4), first_pass, decided)
    if pending_in(groups) == 0 {
      rounding_keeps_order(first_pass, decided, kept_product(groups, 4), seen_product(groups, 4))
    }
  } else {
    next_sees_those_kept(groups, :drying, :machining)
    next_sees_those_kept(groups, :machining, :assembly)
    next_sees_those_kept(groups, :assembly, :finishing)
  }
}

// ## Lemmas

spec fn lost_in(groups: [Group], stations: Int) -> Int {
  claim result >= 0

  if not (1 <= stations <= 4) { return 0 }
  lost_in(groups, stations - 1) + lost_at(groups, Station.all[stations - 1])
}

spec fn pending_in(groups: [Group]) -> Int {
  groups.sum(group => if passed_everywhere(group.checks) or had_defect(group.checks) {
    0
  } else {
    group.pieces
  })
}

proof fn checked_pieces_are_seen(groups: [Group]) {
  claim every station: Station { 0 <= seen_at(groups, station) <= checked_in(groups) }
  claim checked_in(groups)
    <= seen_at(groups, :drying)
      + seen_at(groups, :machining)
      + seen_at(groups, :assembly)
      + seen_at(groups, :finishing)

  if groups.last() is some(last) {
    checked_pieces_are_seen(groups[..groups.size - 1])
    if last.checks.size > 0 {
      prove was_passed_at(last.checks, last.checks[0].station) or had_defect(last.checks)
    }
  }
}

proof fn outcomes_add_up(groups: [Group]) {
  claim groups.sum(group => group.pieces)
    == pending_in(groups)
      + groups.sum(group => if had_defect(group.checks) { group.pieces } else { 0 })
      + groups.sum(group => {
        if passed_everywhere(group.checks) and not had_defect(group.checks) {
          group.pieces
        } else {
          0
        }
      })
}

proof fn rounding_keeps_order(above: Int, below: Int, part: Int, whole: Int) {
  require above >= 0 and below >= 1 and part >= 0 and whole >= 1
  require above * whole >= part * below
  claim 10_000 * above / below >= 10_000 * part / whole
}

proof fn failures_add_up(groups: [Group]) {
  claim lost_in(groups, 4)
    == lost_at(groups, :drying)
      + lost_at(groups, :machining)
      + lost_at(groups, :assembly)
      + lost_at(groups, :finishing)
  claim groups.sum(group => if had_defect(group.checks) { group.pieces } else { 0 })
    == lost_at(groups, :drying)
      + lost_at(groups, :machining)
      + lost_at(groups, :assembly)
      + lost_at(groups, :finishing)
}

proof fn product_is_whole(groups: [Group], stations: Int) {
  require 0 <= stations <= 4
  claim kept_product(groups, stations) <= seen_product(groups, stations)
  claim (kept_product(groups, stations) == seen_product(groups, stations))
    == (lost_in(groups, stations) == 0)

  if stations > 0 { product_is_whole(groups, stations - 1) }
}

// A piece that a station kept is seen by the next, or is still pending.
proof fn next_sees_those_kept(groups: [Group], station: Station, next: Station) {
  require skips_no_station(groups) and Int(next) == Int(station) + 1
  claim seen_at(groups, next)
    <= kept_at(groups, station)
    <= seen_at(groups, next) + pending_in(groups)
}

proof fn finishing_keeps_first_passes(groups: [Group]) {
  require skips_no_station(groups)
  claim kept_at(groups, :finishing) == groups.sum(group => {
    if passed_everywhere(group.checks) and not had_defect(group.checks) { group.pieces } else { 0 }
  })
}

// `survivors` counts the pieces that these stations kept, and that aren't pending.
proof fn product_is_at_least(groups: [Group], stations: Int, survivors: Int) {
  require skips_no_station(groups) and 1 <= stations <= 4
  require 0 <= survivors <= kept_at(groups, Station.all[stations - 1])

  spec left = kept_product(groups, stations) * (survivors + lost_in(groups, stations))
  spec right = survivors * seen_product(groups, stations)
  claim left >= right
  claim if pending_in(groups) == 0 and survivors == kept_at(groups, Station.all[stations - 1]) {
    left == right
  }

  spec last = Station.all[stations - 1]
  if stations > 1 {
    next_sees_those_kept(groups, Station.all[stations - 2], last)
    product_is_at_least(groups, stations - 1, survivors + lost_at(groups, last))
  }

  one_more_share(
    kept_product(groups, stations - 1),
    seen_product(groups, stations - 1),
    lost_in(groups, stations - 1),
    kept_at(groups, last),
    lost_at(groups, last),
    survivors,
  )
}

proof fn one_more_share(
  above: Int,
  below: Int,
  earlier: Int,
  kept: Int,
  lost: Int,
  survivors: Int,
) {
  require 0 <= survivors <= kept and lost >= 0 and below >= 1
  require above * (survivors + lost + earlier) >= (survivors + lost) * below
  claim above * kept * (survivors + lost + earlier) >= survivors * (below * (kept + lost))
  claim if survivors == kept
      and above * (survivors + lost + earlier) == (survivors + lost) * below {
    above * kept * (survivors + lost + earlier) == survivors * (below * (kept + lost))
  }
}

expect percent(0, 0) is none
expect percent(2, 1) == some(66.66)
expect percent(999_999, 1) == some(99.99)

test "the yield so far is exact, however many pieces there are" {
  passes = Station.all.map(station => Check { station, verdict: :passed })
  failures = Station.all.map(station => Check { station, verdict: :scrapped })

  // Each station fails a tenth of those that come to it.
  scale = each(1, 5, 1_000_000_000)
  var groups: List<Group> = [Group { checks: passes, pieces: 6561 * scale }]
  for place, failed in [1000, 900, 810, 729] {
    groups.push(Group { checks: passes[..place] + [failures[place]], pieces: failed * scale })
  }

  expect of(groups).running_percent == some(65.61) and of(groups).percent == some(65.61)
}
