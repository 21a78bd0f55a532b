test "a bookmark reads back as it was written" (
  week: WeekNumber,
  span: Span,
  hours: Set<Hour>,
  service: Service?,
  hidden: Set<System>,
  pinned: Int?,
  plan: Plan,
) {
  filter = Filter { period: Period { span, hours: hours.keys() }, service, hidden: hidden.keys() }
  mark = Bookmark { week, filter, pinned, plan }
  expect parse(write(mark)) == mark
}

expect parse("") == opening
expect parse("week=99&from=x&to=9&hours=24.-1&service=gym&hide=cat&at=noon") == opening
expect parse("hide=blood.blood").filter.hidden == [:blood]

expect parse("from=9223372036854775807&to=-9").filter.period.span
  == Span { from: 10_050, to: 10_080 }

fn plan_kept(words: Str) -> Text { value(write(parse("plan={words}")), "plan") }

test plan_kept {
  "monitors-fiber-12.index-microwave-20"               => "monitors-fiber-12.index-microwave-20"
  "monitors-vpn-4.ghost-vpn-10.monitors-fiber-30.monitors-fiber-12.index-vpn-241.orders" => "monitors-fiber-12"
  "index-vpn-12.blood-vpn-5.index-vpn-30.index-vpn-12" => "index-vpn-12.blood-vpn-5"
  "index-vpn-12.index-vpn-4"                           => "index-vpn-12"
  "index-pigeon-12..index-vpn-12-1.index-vpn-.index-vpn--12.index-vpn-+12" => ""
}

test "an address drops a ninth repair, and goes on to a replacement after it" {
  words = System.all.map(system => "{system.name}-vpn-10")
  expect plan_kept("ghost-vpn-10.{words.join(".")}.records-vpn-60")
    == "records-vpn-60.{words[1..8].join(".")}"
}

expect write(opening) == "week=4&from=5760&to=7200"
