import test_tabs { BrowserTab, css, open_tab, wait }
import ../testing/reading { table_rows, text }
import ../testing/steps { Step, take_step }

with test_tabs

const whole_week = "/?week=4&from=0&to=10080"

fn turn_to(tab: BrowserTab, page: Int) { tab.click("Page {page}") }

test "choosing a service shows its longest stretch, and pinning a minute turns no page" {
  tab = open_tab(whole_week)
  turn_to(tab, 2)
  tab.click(css("#lane-imaging button"))
  expect table_rows(tab)[0] == "Imaging Image archive Tue 15:04 to 18:27 203 min 5 h 23 min"
  expect tab.is_visible("1–10 of 13")
  turn_to(tab, 2)
  tab.type("Moment of failure", "90")
  expect tab.is_visible("11–13 of 13")
}

test "unticking a link turns the transfer log back to its first page, in the same order" {
  (tab, fresh) = (open_tab(whole_week), open_tab(whole_week))
  fresh.click("Microwave")
  for it in [tab, fresh] {
    it.click("Transfer log")
    it.click("On the way")
  }

  turn_to(tab, 3)
  tab.click("Microwave")
  expect tab.has_text(css("#details"), "1–10 of")
  expect table_rows(tab) == table_rows(fresh)
}

const new_selections: List<Step> = [
  :choose_week(5),
  :brush(9000, 9600),
  :slide_start(90),
  :click("Zoom out"),
  :toggle_hour(17),
  :click("Count all hours"),
  :toggle_service(:imaging),
  :toggle_link(:microwave),
  :hide(:index),
  :show(:blood),
  :click("Clear filters"),
]

const new_moments: List<Step> = [
  :point_at_lane(3000),
  :click_lane(3000),
  :scrub(3000),
  :press("."),
  :click("Replay"),
  :click("Unpin"),
]

fn settings(tab: BrowserTab) -> List<Text> {
  tab.texts(css("#details [aria-selected=true], #details [aria-sort=ascending]"))
    + [tab.value("Rows per page")]
}

fn figures(tab: BrowserTab) -> List<Text> {
  tab.texts(css("#span, #summary, .service .name, #links, #ranking"))
}

test "either table goes back to page 1 just when the selection changes, and keeps its settings" {
  set_time_limit(120s)
  (table, column) = each(("Missed targets", "Peak loss"), ("Transfer log", "On the way"))
  step = each(new_selections + new_moments)
  hours = List.filled_by(23, hour => "{hour}").join(".")
  tab = open_tab("/?week=4&from=0&to=9000&hours={hours}&hide=blood&at=90")
  (address, before) = (tab.address(), figures(tab))
  tab.click(table)
  tab.click(column)
  tab.type("Rows per page", "25")
  turn_to(tab, 2)
  expect tab.address() == address and figures(tab) == before

  moment = text(tab, "#moment")
  take_step(tab, step)
  wait(200ms)
  expect text(tab, "#details [aria-current]") == if new_selections.has(step) { "1" } else { "2" }
  expect settings(tab) == [table, column, "25"]
  if new_moments.has(step) {
    expect text(tab, "#moment") != moment and figures(tab) == before
  }
}

test "turning back to page 1 doesn't scroll away from the filter that was clicked" {
  tab = open_tab(whole_week)
  tab.resize(1280, 500)
  tab.click("Transfer log")
  turn_to(tab, 2)
  tab.hover(css("#hour-17"))
  before = tab.bounding_box(css("#hour-17"))
  tab.click(css("#hour-17"))
  wait(1s)
  expect text(tab, "#details [aria-current]") == "1"
  expect tab.bounding_box(css("#hour-17")) == before
}
