// Reads the page's figures and tables back, and compares them with the oracle's for any selection.
import test_tabs { BrowserTab, css }
import ./reading { table_rows, text }
import ./oracle { Exposed, Selection }
import ./plan_oracle
import ./ranking_file_checks { expect_ranking_file }
import ../rules/clock
import ../rules/network { Link, Service, System }

// `any_order` is for a page whose tables a person may have sorted.
pub fn expect_figures(tab: BrowserTab, chosen: Selection, any_order: Bool = false) {
  services = chosen.services()
  in_span = oracle.losses(chosen.week, chosen.from, chosen.to)
  counted = in_span.filter(it => chosen.has_hour_of(it.minute))
  at_any_hour = in_span.filter(it => services.has(it.service) and it.loss > it.service.target)
  misses = at_any_hour.filter(it => chosen.has_hour_of(it.minute))

  for service in Service.all {
    expect_lane(tab, service, counted.filter(it => it.service == service).map(it => it.loss))
  }

  expect_summary(tab, services, counted.filter(it => services.has(it.service)), misses)
  expect_links(tab, chosen.hidden, counted, misses)
  expect_hours(tab, chosen.hidden, in_span, at_any_hour)
  expect_ranking(tab, chosen, misses, any_order)
  expect_stretches(tab, misses, any_order)
  for table in ["#ranking", "#details"] {
    expect tab.has_text(css(table), "None of the chosen hours is in this span.")
      == counted.is_empty()
  }
}

pub fn expect_lane(tab: BrowserTab, service: Service, losses: [Int]) {
  missed = losses.count(loss => loss > service.target)
  verdict = if losses.is_empty() {
    "not counted"
  } else if missed == 0 {
    "met"
  } else {
    "{missed.with_commas()} min"
  }

  peak = losses.max().map(loss => " · peak {clock.duration(loss)}") else ""
  expect text(tab, "#lane-{service.name} .missed") == verdict
  expect text(tab, "#lane-{service.name} .name small")
    == "Target {clock.duration(service.target)}{peak}"
}

pub fn expect_summary(tab: BrowserTab, services: [Service], counted: [Exposed], misses: [Exposed]) {
  missing = services
    .filter(service => misses.any(it => it.service == service))
    .sorted_by(service => -misses.count(it => it.service == service))

  // Every target divides 720, so this rounds nothing.
  worst = counted.min_by(it => (-it.loss * 720 / it.service.target, Int(it.service), it.minute))
  ranking = oracle.ranking(misses)
  expect tab.texts(css("#summary > :not(.planned) dd")) == [
    if counted.is_empty() { "Not counted" } else { misses.size.with_commas() },
    "of {counted.size.with_commas()} service minutes",
    if counted.is_empty() { "Not counted" } else { "{missing.size} of {services.size}" },
    missing.first().map(it => "Most minutes: {it.label}") else "",
    worst.map(it => clock.duration(it.loss)) else "None",
    worst.map(it => "{it.service.label}, {clock.day_and_time(it.minute)}")
      else "No minute is counted",
    ranking.first().map(it => "{it.0.label}") else "None",
    ranking.first().map(it => "{it.1.with_commas()} min, via {it.0.link.label}") else "",
  ]
}

fn expect_links(tab: BrowserTab, hidden: [System], counted: [Exposed], misses: [Exposed]) {
  minutes = Link.all.map(link => misses.count(it => it.system.link == link))
  expect tab.texts(css("#links .minutes"))
    == minutes.map(it => if counted.is_empty() { "not counted" } else { "{it.with_commas()} min" })
  expect tab.count(css("#links .hatched"))
    == Link.all.count(link => misses.any(it => it.system.link == link and hidden.has(it.system)))
}

fn expect_hours(tab: BrowserTab, hidden: [System], in_span: [Exposed], at_any_hour: [Exposed]) {
  for hour in 0..24 {
    in_hour = at_any_hour.filter(it => it.minute / 60 % 24 == hour)
    is_in_span = in_span.any(it => it.minute / 60 % 24 == hour)
    ending = if is_in_span { ", {in_hour.size} min over target" } else { ", not in this span" }
    expect tab.name_of(css("#hour-{hour}")).ends_with(ending)
    expect tab.count(css("#hour-{hour} .hatched")) == Int(in_hour.any(it => hidden.has(it.system)))
  }
}

fn expect_ranking(tab: BrowserTab, chosen: Selection, misses: [Exposed], any_order: Bool) {
  in_view = misses.filter(it => not chosen.hidden.has(it.system))
  planned = if chosen.plan.is_empty() { misses } else { plan_oracle.misses(chosen, chosen.plan) }
  planned_in_view = planned.filter(it => not chosen.hidden.has(it.system))
  newly_blamed = oracle.ranking(
    planned_in_view.filter(it => not in_view.any(other => other.system == it.system))
  )
  ranked = oracle.ranking(in_view) + newly_blamed.map(it => (it.0, 0))
  rows = ranked.map(((system, minutes)) => {
    alone = misses.count(it => it.system == system and it.next_oldest <= it.service.target)
    with_plan = if chosen.plan.is_empty() {
      ""
    } else {
      " {planned.count(it => it.system == system)}"
    }

    "{system.label} {minutes} {alone}{with_plan}"
  })

  expect_rows(tab.texts(css("#ranking tbody tr")), rows, any_order)
  expect_ranking_file(tab, chosen, ranked.map(it => it.0), misses, planned)

  hidden = misses.size - in_view.size
  hidden_with_plan = planned.size - planned_in_view.size
  is_said = hidden > 0 or hidden_with_plan > 0
  expect text(tab, "#out-of-view strong")
    == if is_said { "{hidden.with_commas()} min out of view." } else { "" }
  expect text(tab, "#out-of-view .planned")
    == if is_said and not chosen.plan.is_empty() {
      "With plan, {hidden_with_plan.with_commas()} min."
    } else {
      ""
    }
}

fn expect_stretches(tab: BrowserTab, misses: [Exposed], any_order: Bool) {
  rows =
    oracle.stretches(misses).sorted_by(it => (-it.size, Int(it[0].service))).map(it => row_for(it))
  expect_rows(rows_on_every_page(tab), rows, any_order)
}

fn expect_rows(shown: [Text], expected: [Text], any_order: Bool) {
  if any_order { expect shown.sorted() == expected.sorted() } else { expect shown == expected }
}

fn row_for(stretch: [Exposed]) -> Text {
  systems = oracle.ranking(stretch).map(it => it.0.label).join(", ")
  when = clock.range_label(stretch[0].minute, stretch[stretch.size - 1].minute + 1)
  peak = stretch.map(it => it.loss).max() else panic("a stretch has a minute")
  "{stretch[0].service.label} {systems} {when} {stretch.size} min {clock.duration(peak)}"
}

fn rows_on_every_page(tab: BrowserTab) -> List<Text> {
  var rows = List<Text>(), page = 1
  while tab.count(css("#details nav button", text: "{page}")) == 1 {
    tab.click(css("#details nav button", text: "{page}"))
    rows += table_rows(tab)
    page += 1
  }

  rows
}
