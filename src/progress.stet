// How many of an order's pieces are ready to ship, being repaired, or scrapped.
import json { Json }
import sql { Row }
import ./line { Check }

// So many pieces have the same latest check.
pub data Group is Row { latest: Check, pieces: Size }

pub data Progress is Json { ready: Int, in_repair: Int, scrapped: Int }

pub fn of(groups: [Group]) -> Progress {
  claim result.ready == groups.sum(group => {
    is_ready = group.latest.station == :finishing and group.latest.verdict == :passed
    if is_ready { group.pieces } else { 0 }
  })

  claim result.in_repair
    == groups.sum(group => if group.latest.verdict == :rework { group.pieces } else { 0 })
  claim result.scrapped
    == groups.sum(group => if group.latest.verdict == :scrapped { group.pieces } else { 0 })

  // No piece is in two of the numbers, and none is ready to ship before it reaches finishing.
  claim result.ready + result.in_repair + result.scrapped <= groups.sum(group => group.pieces)
  claim if groups.all(group => group.latest.station != :finishing) { result.ready == 0 }

  var ready = 0, in_repair = 0, scrapped = 0
  for group in groups {
    match group.latest.verdict {
      :passed => if group.latest.station == :finishing { ready += group.pieces }
      :rework => in_repair += group.pieces
      :scrapped => scrapped += group.pieces
    }
  }

  Progress { ready, in_repair, scrapped }
}
