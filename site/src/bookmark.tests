test "a bookmark reads back as it was written" (
  week: WeekNumber,
  span: Span,
  hours: Set<Hour>,
  service: Service?,
  hidden: Set<System>,
  pinned: Int?,
) {
  filter = Filter { period: Period { span, hours: hours.keys() }, service, hidden: hidden.keys() }
  mark = Bookmark { week, filter, pinned }
  expect parse(write(mark)) == mark
}

expect parse("") == opening
expect parse("week=99&from=x&to=9&hours=24.-1&service=gym&hide=cat&at=noon") == opening
expect parse("hide=blood.blood").filter.hidden == [:blood]

expect parse("from=9223372036854775807&to=-9").filter.period.span
  == Span { from: 10_050, to: 10_080 }
