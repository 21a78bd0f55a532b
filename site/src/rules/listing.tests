import ./period { Period, Span }

const log = [
  Transfer { system: :blood, taken: 0, ended: 59 },
  Transfer { system: :images, taken: 10, ended: 200 },
  Transfer { system: :blood, taken: 50, ended: 60, outcome: :failed },
  Transfer { system: :blood, taken: 120, ended: 125 },
]

fn times(filter: Filter) -> List<Int> { select(log, filter).map(sent => sent.taken) }

expect times(Filter { period: Period { span: Span { from: 60, to: 120 } } }) == [10, 50]
expect times(Filter { period: Period { hours: [2] } }) == [10, 120]
expect times(Filter { service: :surgery }) == [0, 50, 120]
expect times(Filter { hidden: [:blood] }) == [10]
expect to_csv(log).lines()[3] == "Blood bank,Internet VPN,Mon 00:50,Mon 01:00,failed,50,60"
