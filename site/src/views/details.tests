import test_tabs { BrowserTab, css, open_tab }

with test_tabs

const whole_week = "/?week=4&from=0&to=10080"

fn turn_to(tab: BrowserTab, page: Int) { tab.click("Page {page}") }

fn rows(tab: BrowserTab) -> List<Text> { tab.texts(css("#details tbody tr")) }

test "choosing a service shows its longest stretch, and pinning a minute turns no page" {
  tab = open_tab(whole_week)
  turn_to(tab, 2)
  tab.click(css("#lane-imaging button"))
  expect rows(tab)[0] == "Imaging Image archive Tue 15:04 to 18:27 203 min 5 h 23 min"
  expect tab.is_visible("1–10 of 13")
  turn_to(tab, 2)
  tab.type("Moment of failure", "90")
  expect tab.is_visible("11–13 of 13")
}

test "unticking a link turns the transfer log back to its first page, in the same order" {
  (tab, fresh) = (open_tab(whole_week), open_tab(whole_week))
  fresh.click("Microwave")
  for it in [tab, fresh] {
    it.click("Transfer log")
    it.click("On the way")
  }

  turn_to(tab, 3)
  tab.click("Microwave")
  expect tab.has_text(css("#details"), "1–10 of")
  expect rows(tab) == rows(fresh)
}
