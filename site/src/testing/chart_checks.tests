// Reads the page's charts back into minutes, and compares them with the oracle's for any selection.
import test_tabs { BrowserTab, css }
import ./gestures { lane_chart }
import ./reading { text, view_box }
import ../invented/replication
import ./oracle { Exposed, Selection }
import ../rules/clock
import ../rules/network { Link, Service, System }

pub fn expect_charts(tab: BrowserTab, chosen: Selection) {
  moment = number(tab.value("Moment of failure"))
  expect text(tab, "#moment strong") == clock.day_and_time(moment)

  losses = oracle.losses(chosen.week, chosen.from, chosen.to)
  for service in Service.all {
    own = losses.filter(it => it.service == service)
    now = own[moment - chosen.from]
    expect_plot(tab, service.name, own)
    expect_readout(tab, now)
    if chosen.service == service { expect_systems(tab, chosen, now) }
  }

  expect_week_chart(tab, chosen.services())
}

pub fn expect_plot(tab: BrowserTab, name: Str, losses: [Exposed]) {
  (from, to, target) = (losses[0].minute, losses[0].minute + losses.size, losses[0].service.target)
  expect heights(path(tab, "#lane-{name} .outline"))[from..to] == losses.map(it => it.loss)
  for link in Link.all {
    filled = minutes_filled(path(tab, "#lane-{name} .excess.via-{link.name}"))
    expect filled.filter(minute => from <= minute < to)
      == losses.filter(it => it.loss > target and it.system.link == link).map(it => it.minute)
  }

  box = view_box(tab, lane_chart(name))
  expect (box.left, box.top, box.width) == (F64(from), -box.height, F64(losses.size))
  expect losses.all(it => F64(max(it.loss, target)) < box.height)
  expect tab.attribute(css("#lane-{name} .target"), "y1") == "{-target}"
}

pub fn expect_readout(tab: BrowserTab, now: Exposed) {
  readout = "#lane-{now.service.name} .readout"
  expect text(tab, "{readout} > *")
    == "{clock.duration(now.loss)} lost | {now.system.label}, {clock.time_of_day(now.minute - now.loss)}"
  expect tab.count(css("{readout} .danger")) == Int(now.loss > now.service.target)
}

fn expect_systems(tab: BrowserTab, chosen: Selection, now: Exposed) {
  in_view = now.service.systems().filter(system => not chosen.hidden.has(system))
  expect tab.count(css(".systems .lane")) == in_view.size
  for system in in_view {
    ages = oracle.ages(chosen.week, now.service, system, chosen.from, chosen.to)
    age = ages[now.minute - chosen.from].loss
    expect_plot(tab, system.name, ages)
    expect text(tab, "#lane-{system.name} .age") == "{clock.duration(age)} old"
    expect tab.count(css("#lane-{system.name} .danger")) == Int(age > now.service.target)
    expect tab.count(css("#lane-{system.name} .badge")) == Int(system == now.system)
    expect_copies(tab, chosen.week, system, now.minute)
  }
}

fn expect_copies(tab: BrowserTab, week: Int, system: System, moment: Int) {
  copies = replication.invent_week(week).log.filter(it => it.system == system)
  on_the_way = copies.count(it => it.taken <= moment) - copies.count(it => it.ended <= moment)
  expect text(tab, "#lane-{system.name} .readout small").starts_with("{on_the_way} cop")
  for (outcome, depth) in [("arrived", 2), ("failed", 1)] {
    strokes =
      copies.filter(it => it.outcome.name == outcome).map(it => "M{it.taken} 0L{it.ended} {depth}")
    expect path(tab, "#lane-{system.name} .{outcome}") == strokes.join("")
  }
}

// It has a group for each service's outline, and then one for each service's missed minutes.
fn expect_week_chart(tab: BrowserTab, services: [Service]) {
  expect tab.count(css("#week-chart g")) == 2 * services.size
  box = view_box(tab, gestures.week_chart())
  expect (box.left, box.top, box.width) == (0.0, -box.height, F64(clock.week))
  for position, service in services {
    groups = [position + 1, services.size + position + 1].map(it => "#week-chart g:nth-child({it})")
    expect sawtooth(tab, groups[0], groups[1])
      == sawtooth(tab, "#lane-{service.name}", "#lane-{service.name}")
    expect heights(path(tab, "{groups[0]} .outline"))
      .all(loss => F64(max(loss, service.target)) < box.height * F64(service.target))
    for group in groups {
      expect tab.attribute(css(group), "transform") == "scale(1 {1.0 / F64(service.target)})"
    }
  }
}

fn sawtooth(tab: BrowserTab, outlined: Str, filled: Str) -> (Text, List<Text>) {
  (
    path(tab, "{outlined} .outline"),
    Link.all.map(link => path(tab, "{filled} .excess.via-{link.name}")),
  )
}

// All that the page says or draws about how safe the services are.
pub fn services_shown(tab: BrowserTab) -> List<Text> {
  var shown = tab.texts(css("#summary, #moment, .service, #links .minutes, #details"))
  shown += List.filled_by(24, hour => tab.name_of(css("#hour-{hour}")))
  for chart in Service.all.map(it => lane_chart(it.name)) + [gestures.week_chart()] {
    shown.push(tab.attribute(chart, "viewBox") else panic("a chart has a viewBox"))
  }

  groups =
    List.filled_by(tab.count(css("#week-chart g")), it => "#week-chart g:nth-child({it + 1})")
  for drawn in Service.all.map(it => "#lane-{it.name}") + groups {
    (outline, excesses) = sawtooth(tab, drawn, drawn)
    shown += excesses + [outline]
  }

  shown
}

pub fn path(tab: BrowserTab, selector: Str) -> Text {
  if tab.count(css(selector)) == 0 { return "" }
  tab.attribute(css(selector), "d") else panic("a path has a shape")
}

fn number(word: Str) -> Int { word.to_int() else panic("a whole number was expected") }

// Each tooth of an outline looks like "V-21L15 -25", which climbs from 21 to 25 and ends before 15.
pub fn heights(outline: Str) -> List<Int> {
  var losses = List<Int>()
  for tooth in outline.split('V') {
    (first, some(rest)) = tooth.cut('L') else continue
    (to, some(last)) = rest.cut(' ') else panic("a slope ends at a point")
    for step in 0..number(to) - losses.size { losses.push(step - number(first)) }
    expect losses.last() == -number(last)
  }

  losses
}

// Each shape in the path looks like "M10 0V-21L15 -25V0Z", which covers minutes 10 to 14.
fn minutes_filled(shapes: Str) -> List<Int> {
  var minutes = List<Int>()
  for shape in shapes.split('M') {
    (left, some(right)) = shape.cut('L') else continue
    for minute in number(left.cut(' ').0)..number(right.cut(' ').0) { minutes.push(minute) }
  }

  minutes
}
