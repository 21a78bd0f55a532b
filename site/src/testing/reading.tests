// Reads what the page shows, for the tests that look at the same parts of it.
import test_tabs { BrowserTab, css }

pub fn text(tab: BrowserTab, selector: Str) -> Text { tab.texts(css(selector)).join(" | ") }

pub fn moment(tab: BrowserTab) -> Text { text(tab, "#moment strong") }

// The minutes over target. With a plan, its minutes and those that it wins come next.
pub fn summary_totals(tab: BrowserTab) -> List<Text> {
  tab.texts(css("#summary > :first-child .value, #summary .planned .value"))
}

// The rows of whichever table is open at the foot of the page.
pub fn table_rows(tab: BrowserTab) -> List<Text> { tab.texts(css("#details tbody tr")) }

// Both axes are in minutes. A loss goes up from 0, so `top` is negative.
pub data ViewBox { left: F64, top: F64, width: F64, height: F64 }

pub fn view_box(tab: BrowserTab, chart: Str) -> ViewBox {
  words = tab.attribute(chart, "viewBox") else panic("a chart has a viewBox")
  numbers = words.words().list().filter_map(word => word.to_float())
  [left, top, width, height] = numbers else panic("a viewBox has four numbers")
  ViewBox { left, top, width, height }
}
