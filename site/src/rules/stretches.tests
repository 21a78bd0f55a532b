import ./report { Filter, find_misses }
import ../testing/samples

test "a stretch goes on when the stalest system changes, and ends at a gap" {
  stretches = join(find_misses(samples.tracks(), Filter {}))
  expect stretches.map(it => (it.service, it.from, it.minutes, it.peak.loss)) == [
    (:intensive_care, 31, 39, 49), (:emergency, 51, 19, 49), (:surgery, 66, 4, 49),
    (:surgery, 106, 4, 49),
  ]
  expect stretches[0].systems == [:records, :monitors]
}

test "a single minute that meets the target ends a stretch" {
  miss = Miss { service: :surgery, minute: 7, loss: 50, system: :blood, is_alone: true }
  expect join([miss, Miss { ..miss, minute: 9 }]).map(it => (it.from, it.minutes))
    == [(7, 1), (9, 1)]
  expect join([]).is_empty()
}

test "one service's stretch doesn't run on into another's" {
  miss = Miss { service: :surgery, minute: 7, loss: 50, system: :blood, is_alone: true }
  expect join([miss, Miss { ..miss, service: :pharmacy, minute: 8 }]).size == 2
}
