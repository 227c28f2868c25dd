// How far a defect traveled, and which stations should have caught it.
import sql { Row }
import ./line { Station }

// A station passed the piece, working from this checklist.
pub data Pass is Row { station: Station, checklist: Set<Text> }

// Returns the stations that passed the piece before the defect was caught, while its type was on
// their checklist. By the time of a correction, `passes` may have later ones too.
pub fn covering(passes: [Pass], defect_type: Text, caught_at: Station) -> List<Station> {
  claim every station: Station {
    result.has(station)
      == (Int(station) < Int(caught_at)
        and any pass in passes { pass.station == station and pass.checklist.has(defect_type) })
  }

  Station.all.filter(station => {
    station.is_before(caught_at)
      and passes.any(pass => pass.station == station and pass.checklist.has(defect_type))
  })
}

// `covered_by` is what `covering` returns for the defect's present type. It includes stations
// before the origin, so that it doesn't depend on that.
pub data Trail { origin: Station, caught_at: Station, covered_by: List<Station> }
  where Int(origin) <= Int(caught_at)

pub Trail is Row

// The number of stations that the defect got past, so 0 if it was caught where it began.
pub fn Trail.distance(self) -> Int {
  claim 0 <= result <= 3
  claim result == Station.all.count(station => Int(@origin) <= Int(station) < Int(@caught_at))

  Int(@caught_at) - Int(@origin)
}

// A station checks a piece after working on it, so the origin can miss its own defect.
pub fn Trail.got_past(self, station: Station) -> Bool {
  not station.is_before(@origin) and station.is_before(@caught_at)
}

pub fn Trail.was_missed_by(self, station: Station) -> Bool {
  claim result == (@covered_by.has(station) and Int(@origin) <= Int(station) < Int(@caught_at))

  @got_past(station) and @covered_by.has(station)
}

pub fn Trail.missed_by(self) -> List<Station> {
  claim every station: Station { result.has(station) == @was_missed_by(station) }

  Station.all.filter(station => @was_missed_by(station))
}

// Nobody is blamed for what they weren't asked to look for, for what wasn't there yet, or for what
// they caught.
pub proof fn blame_is_fair(trail: Trail, passes: [Pass], defect_type: Text, station: Station) {
  require trail.covered_by == covering(passes, defect_type, trail.caught_at)
  require trail.was_missed_by(station)
  claim any pass in passes { pass.station == station and pass.checklist.has(defect_type) }
  claim Int(station) >= Int(trail.origin) and station != trail.caught_at
}
