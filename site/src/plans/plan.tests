fn over_fiber(system: System, interval: Interval) -> Repair {
  Repair { system, link: :fiber, interval }
}

fn full_plan() -> Plan {
  Plan { repairs: System.all[..8].map(system => over_fiber(system, 10)) }
}

expect ["5", "12", "240"].map(digits => read_interval(digits)) == [5, 12, 240]

test "an interval is a whole number of minutes, from 5 to 240" {
  digits = each("4", "241", "7.5", "", "-10", "1e1", "ten", "99999999999999999999")
  expect read_interval(digits) fails Refusal.bad_interval
}

test "a second repair replaces the first just if it has the same system and link" {
  var plan = Plan()
  over_vpn = Repair { system: :monitors, link: :vpn, interval: 12 }
  for repair in [over_fiber(:monitors, 30), over_vpn, over_fiber(:index, 20)] { plan.add(repair) }
  plan.add(over_fiber(:monitors, 12))
  expect plan.repairs == [over_fiber(:monitors, 12), over_vpn, over_fiber(:index, 20)]
  expect plan.without(over_vpn).repairs == [over_fiber(:monitors, 12), over_fiber(:index, 20)]
}

test "a full plan refuses a ninth repair, but takes a replacement" {
  var plan = full_plan()
  expect plan.add(over_fiber(:blood, 10)) fails Refusal.plan_is_full
  expect plan == full_plan()
  plan.add(over_fiber(:index, 60))
  expect plan.repairs.map(repair => repair.interval) == [10, 60, 10, 10, 10, 10, 10, 10]
}
