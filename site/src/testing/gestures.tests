// Steps for the page tests. A chart's viewBox is in minutes, so they point at minutes.
import test_tabs { BrowserTab, css }
import ./reading { view_box }

pub const friday_address = "/?week=4&from=5760&to=7200"

pub fn week_chart() -> Text { css("#week-chart svg") }

pub fn lane_chart(name: Str) -> Text { css("#lane-{name} .plot > svg") }

pub fn point(tab: BrowserTab, chart: Str, minute: Int) {
  tab.point_at(chart, F64(minute), view_box(tab, chart).top / 2.0)
}

// This leaves the pointer down.
pub fn start_drag(tab: BrowserTab, chart: Str, from: Int, to: Int) {
  point(tab, chart, from)
  tab.pointer_down()
  point(tab, chart, to)
}

pub fn drag(tab: BrowserTab, chart: Str, from: Int, to: Int) {
  start_drag(tab, chart, from, to)
  tab.pointer_up()
}

// Fills in the form for a repair, which has to be open, and sends it.
pub fn enter_repair(tab: BrowserTab, system: Str, link: Str, interval: Str) {
  tab.type("Send extra copies of", system)
  tab.type("Over the link", link)
  tab.type("Minutes between copies", interval)
  tab.click("Add to the plan")
}

pub fn add_repair(tab: BrowserTab, system: Str, link: Str, interval: Str) {
  tab.click("Add a repair")
  enter_repair(tab, system, link, interval)
}
