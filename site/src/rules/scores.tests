import ./period { Span }
import ../testing/samples

test "a minute counts once, however many systems are late in it" {
  whole = score(samples.track(:intensive_care), Period {})
  expect (whole.counted, whole.missed) == (120, 39)
  expect whole.worst?.minute == 69 and whole.worst?.loss == 49
}

test "a span has its first minute and not its last" {
  part = score(samples.track(:intensive_care), Period { span: Span { from: 35, to: 65 } })
  expect (part.counted, part.missed) == (30, 30)
  expect part.worst?.loss == 44
}

test "a loss that began before the span is measured from its real start" {
  part = score(samples.track(:emergency), Period { span: Span { from: 69, to: 99 } })
  expect part.missed == 1 and part.worst?.loss == 49
}

test "only the chosen hours are counted" {
  track = samples.track(:intensive_care)
  expect score(track, Period { hours: [0] }).missed == 29
  expect score(track, Period { hours: [1] }).missed == 10
  expect score(track, Period { hours: [5] })
    == Score { service: :intensive_care, counted: 0, missed: 0, worst: none }
}

test "the worst loss is judged against each service's own target" {
  period = Period { span: Span { from: 0, to: 40 } }
  small = score(samples.track(:intensive_care), period)
  large = score(samples.track(:surgery), Period {})
  expect small.worst?.loss == 29 and large.worst?.loss == 49
  expect worst_of([large, small])?.service == Service.intensive_care
  expect worst_of([]) is none
}
