// Steps for the page tests. A chart's viewBox is in minutes, so they point at minutes.
import test_tabs { BrowserTab, css }

pub fn week_chart() -> Text { css("#week-chart svg") }

pub fn lane_chart(name: Str) -> Text { css("#lane-{name} .plot > svg") }

// This leaves the pointer down.
pub fn start_drag(tab: BrowserTab, chart: Str, from: Int, to: Int) {
  tab.point_at(chart, F64(from), -1.0)
  tab.pointer_down()
  tab.point_at(chart, F64(to), -1.0)
}

pub fn drag(tab: BrowserTab, chart: Str, from: Int, to: Int) {
  start_drag(tab, chart, from, to)
  tab.pointer_up()
}

pub fn text(tab: BrowserTab, selector: Str) -> Text { tab.texts(css(selector)).join(" | ") }
