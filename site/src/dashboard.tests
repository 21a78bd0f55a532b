// The whole page against the oracle, in each week, with every filter drawn at random.
import random
import test_tabs { css, open_tab }
import ./testing/bar_checks
import ./testing/chart_checks { expect_charts, services_shown }
import ./testing/figure_checks { expect_figures }
import ./testing/log_checks { expect_log }
import ./testing/oracle { Selection }
import ./testing/plan_checks { expect_plan }
import ./plans/plan { Repair }
import ./rules/network { Link }

with test_tabs

// Most of a week is calm, and a filter changes nothing there. So this picks a missed minute, and
// leans each filter toward its hour, its service and its system.
fn draw_selection(number: WeekNumber) -> Selection {
  var rng = random.stream(number, 1)
  day = rng.below(7) * clock.day
  in_day = oracle.losses(number, day, day + clock.day)
  miss =
    rng.choice(in_day.filter(it => it.loss > it.service.target)) else in_day[rng.below(in_day.size)]

  length = min(30 + rng.below([30, 300, 1500, 15_000][rng.below(4)]), clock.week)
  from = (miss.minute - rng.below(length)).clamp(0, clock.week - length)
  var chosen = Selection { week: number, from, to: from + length }
  if rng.chance(0.5) {
    for hour in 0..24 {
      if rng.chance(if hour == miss.minute / 60 % 24 { 0.8 } else { 0.3 }) {
        chosen.hours.push(hour)
      }
    }
  }

  if rng.chance(0.6) {
    chosen.service = if rng.chance(0.8) { miss.service } else { rng.choice(Service.all) }
  }

  for system in System.all {
    if rng.chance(if system == miss.system { 0.7 } else { 0.3 }) { chosen.hidden.push(system) }
  }

  chosen
}

// The repairs lean toward the systems that missed a target, since another seldom changes a figure.
fn draw_plan(chosen: Selection, size: Int) -> List<Repair> {
  var rng = random.stream(chosen.week, 2), repairs = List<Repair>()
  blamed = oracle.misses(chosen.week, chosen.from, chosen.to).map(it => it.system)
  while repairs.size < size {
    anyone = System.all[rng.below(System.all.size)]
    system = if rng.chance(0.7) { rng.choice(blamed) else anyone } else { anyone }
    link = Link.all[rng.below(Link.all.size)]
    interval = 5 + rng.below([25, 236][rng.below(2)])
    if not repairs.any(it => it.system == system and it.link == link) {
      repairs.push(Repair { system, link, interval })
    }
  }

  repairs
}

fn address_of(chosen: Selection) -> Text {
  "/?week={chosen.week}&from={chosen.from}&to={chosen.to}"
    + "&hours={chosen.hours.map(hour => "{hour}").join(".")}"
    + "&service={chosen.service?.name else ""}"
    + "&hide={chosen.hidden.map(system => system.name).join(".")}"
    + "&plan={chosen.plan.map(it => "{it.system.name}-{it.link.name}-{it.interval}").join(".")}"
}

fn expect_page(chosen: Selection) {
  tab = open_tab(address_of(chosen))
  expect_figures(tab, chosen)
  expect_charts(tab, chosen)
  expect_log(tab, chosen)
  expect_plan(tab, chosen)

  shown = services_shown(tab)
  for system in chosen.hidden { tab.click("Remove: {system.label}") }
  expect services_shown(tab) == shown and tab.count(css(".hatched")) == 0
  for link in Link.all { tab.click(link.label) }
  expect services_shown(tab) == shown and tab.count(css("#ranking tbody tr")) == 0
}

test "any selection agrees with the log, and hiding changes nothing about a service" {
  set_time_limit(120s)
  expect_page(draw_selection(each(1..=52)))
}

test "so does a whole week, with every system in view and with none" {
  set_time_limit(120s)
  chosen = Selection {
    week: each(1, 52),
    from: 0,
    to: clock.week,
    hidden: System.all[..each(0, 14)],
  }

  expect_page(chosen)
}

test "so does a selection whose hours are all outside its span" {
  set_time_limit(120s)
  drawn = draw_selection(each(1..=3))
  expect_page(Selection { ..drawn, to: drawn.from + 30, hours: [(drawn.from / 60 + 2) % 24] })
}

test "a plan's figures agree with the log too, and it changes none of what happened" {
  set_time_limit(120s)
  drawn = draw_selection(each(1..=16))
  expect_page(Selection { ..drawn, plan: draw_plan(drawn, 1 + drawn.week % 8) })
}

test "a plan's figures say so when no minute is counted" {
  set_time_limit(120s)
  drawn = draw_selection(4)
  uncounted = Selection { ..drawn, to: drawn.from + 30, hours: [(drawn.from / 60 + 2) % 24] }
  expect_page(Selection { ..uncounted, plan: draw_plan(drawn, 2) })
}

test "every bar is drawn to scale, and is just as long whatever is out of view" {
  set_time_limit(120s)
  drawn = draw_selection(each(1..=8))

  // A whole week has the most bars, with the most parts.
  chosen = if drawn.week > 2 {
    drawn
  } else {
    Selection { week: drawn.week, from: 0, to: clock.week }
  }

  lengths = [List<System>(), drawn.hidden, System.all.map(it => it)].map(hidden => {
    shown = Selection { ..chosen, hidden }
    bar_checks.expect_to_scale(open_tab(address_of(shown)), shown)
  })

  for with_hidden in lengths[1..] {
    for bar, length in with_hidden { expect (length - lengths[0][bar]).abs() < 0.1 }
  }
}
