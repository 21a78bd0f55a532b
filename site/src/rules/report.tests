import ./period { Span }
import ../testing/samples

fn ranked(found: Report) -> List<(System, Int)> { found.ranking.map(it => (it.system, it.minutes)) }

test "each missed minute goes to the stalest system, once for each service" {
  found = report(samples.tracks(), Filter {})
  expect found.scores.map(it => it.missed) == [39, 19, 8, 0, 0, 0, 0]
  expect ranked(found) == [(:records, 43), (:monitors, 19), (:blood, 4)]
  expect (found.misses.size, found.out_of_view) == (66, 0)
}

test "a miss says whether another system would have missed the target too" {
  misses = report(samples.tracks(), Filter {}).misses
  expect misses.filter(miss => not miss.is_alone).map(miss => miss.minute)
    == List.filled_by(9, i => 41 + i)
}

test "hiding a system passes its minutes to no other, and improves no service" {
  found = report(samples.tracks(), Filter { hidden: [:monitors] })
  expect found.scores.map(it => it.missed) == [39, 19, 8, 0, 0, 0, 0]
  expect ranked(found) == [(:records, 43), (:blood, 4)]
  expect (found.misses.size, found.out_of_view) == (66, 19)
}

test "a service and a span narrow the ranking together" {
  period = Period { span: Span { from: 0, to: 55 } }
  found = report(samples.tracks(), Filter { period, service: :intensive_care })
  expect ranked(found) == [(:monitors, 19), (:records, 5)]
  expect found.scores[1].missed == 4
}

test "a quiet span blames nobody" {
  found = report(samples.tracks(), Filter { period: Period { span: Span { from: 0, to: 31 } } })
  expect found.misses.is_empty() and found.ranking.is_empty()
}
