import ./period { Period, Span }

const log = [
  Transfer { system: :blood, taken: 0, ended: 59 },
  Transfer { system: :images, taken: 10, ended: 200 },
  Transfer { system: :blood, taken: 50, ended: 60, outcome: :failed },
  Transfer { system: :blood, taken: 120, ended: 125 },
]

fn times(filter: Filter) -> List<Int> { select(log, filter).map(sent => sent.taken) }

expect times(Filter { period: Period { span: Span { from: 60, to: 120 } } }) == [0, 10, 50]
expect times(Filter { period: Period { hours: [2] } }) == [0, 10, 120]
expect times(Filter { service: :surgery }) == [0, 50, 120]
expect times(Filter { hidden: [:blood] }) == [10]
expect times(Filter { period: Period { hours: [3] } }) == [10, 120]
expect times(Filter { period: Period { span: Span { from: 0, to: 60 }, hours: [3] } }).is_empty()

test "a copy that's overtaken, or replaced as the span begins, is never the newest in it" {
  copies = [
    Transfer { system: :blood, taken: -9, ended: -5 },
    Transfer { system: :blood, taken: 10, ended: 50 },
    Transfer { system: :blood, taken: 20, ended: 30 },
    Transfer { system: :blood, taken: 40, ended: 45, outcome: :failed },
    Transfer { system: :blood, taken: 95, ended: 100 },
  ]

  (from, listed) = each((0, [-9, 10, 20][..]), (60, [20][..]), (100, [95][..]))
  filter = Filter { period: Period { span: Span { from, to: from + 30 } } }
  expect select(copies, filter).map(sent => sent.taken) == listed
}
