// How a piece's checks get from Postgres to `yields.of`. A yield depends only on which verdicts a
// piece has had at which stations, and unlike a list of its checks, that's quick to group by.
import sql
import ./line { Check, Station, Verdict, station_number, verdict_number }
import ./yields

// It has a bit for each of the three verdicts at each of the four stations.
pub type CheckSet = Int where 0 <= it < 1 << 12

// An aggregate that makes the CheckSet of one piece's checks.
pub const aggregate: Sql = "coalesce(bit_or(1 << (3 * {station_number} + {verdict_number})), 0)"

// So many pieces had this set of checks.
pub fn group(check_set: CheckSet, pieces: Size) -> yields.Group {
  checks = Station.all.flat_map(
    station => Verdict.all
      .filter(verdict => (check_set & (1 << (3 * Int(station) + Int(verdict)))) != 0)
      .map(verdict => Check { station, verdict })
  )
  yields.Group { checks, pieces }
}

expect group(0, 1).checks.is_empty()

expect group(0b100_000_000_011, 1).checks == [
  Check { station: :drying, verdict: :passed },
  Check { station: :drying, verdict: :rework },
  Check { station: :finishing, verdict: :scrapped },
]
