// How many of an order's pieces are ready to ship, being repaired, or scrapped.
import json { Json }
import sql { Row }
import ./line { Check }

// So many pieces have the same latest check.
pub data Group is Row { latest: Check, pieces: Size }

pub data Progress is Json { ready: Int, in_repair: Int, scrapped: Int }

pub fn of(groups: [Group]) -> Progress {
  var ready = 0, in_repair = 0, scrapped = 0
  for group in groups {
    match group.latest.verdict {
      :passed => if group.latest.station == :finishing { ready += group.pieces }
      :rework => in_repair += group.pieces
      :scrapped => scrapped += group.pieces
    }
  }

  Progress { ready, in_repair, scrapped }
}
