// How one service fared over a period.
import ./exposure { Reading, Track }
import ./network { Service }
import ./period { Period }

// `missed` of the `counted` minutes were over target. `worst` is none if no minute was counted.
pub data Score { key service: Service, counted: Int, missed: Int, worst: Reading? }

pub fn score(track: Track, period: Period) -> Score {
  claim result.service == track.service
  claim result.counted == track.readings.count(it => period.has(it.minute))
  claim result.missed
    == track.readings.count(it => period.has(it.minute) and it.loss > track.service.target)
  claim if result.worst is some(worst) { track.readings.has(worst) and period.has(worst.minute) }
  claim every reading in track.readings {
    if period.has(reading.minute) { result.worst is some(worst) and worst.loss >= reading.loss }
  }

  var counted = 0, missed = 0, highest: Reading? = none
  for reading in track.readings {
    if not period.has(reading.minute) { continue }
    counted += 1
    if track.misses(reading) { missed += 1 }
    if highest is some(earlier) and earlier.loss >= reading.loss { continue }
    highest = reading
  }

  Score { service: track.service, counted, missed, worst: highest }
}

pub data Worst { service: Service, reading: Reading }

// Returns the loss that's the largest multiple of its service's target.
pub fn worst_of(scores: [Score]) -> Worst? {
  claim (result is none) == every it in scores { it.worst is none }
  claim if result is some(worst) {
    any it in scores { it.service == worst.service and it.worst == worst.reading }
  }

  // This compares the multiples exactly, so new targets can't make the rounding below pick another.
  claim every it in scores {
    if result is some(worst) and it.worst is some(peak) {
      peak.loss * worst.service.target <= worst.reading.loss * it.service.target
    }
  }

  peaks = scores.filter_map(it => it.worst.map(reading => Worst { service: it.service, reading }))
  peaks.max_by(it => it.reading.loss * 1000 / it.service.target)
}
