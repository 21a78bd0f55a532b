import random
import test_tabs { BrowserTab, css, open_tab, wait }
import ./testing/gestures { drag, lane_chart, point, start_drag, week_chart }
import ./testing/reading { text }
import ./rules/clock

with test_tabs

test "the keys move the span and the moment, except in a text field" {
  tab = open_tab("/")
  tab.press("[")
  expect text(tab, "#span") == "Thu 00:00 to 24:00"
  tab.type("Moment of failure", "4320")
  for key in [",", ".", "."] { tab.press(key) }
  expect text(tab, "#moment strong") == "Thu 00:02"
  tab.press_in("Systems out of view", "w")
  expect text(tab, "#span") == "Thu 00:00 to 24:00"
}

test "the keys can end the span within a half hour" {
  tab = open_tab("/")
  tab.press("e")
  expect text(tab, "#span") == "Fri 00:00 to 15:06" and text(tab, "#moment strong") == "Fri 15:05"
}

test "the keys can select any span that a drag can" {
  set_time_limit(120s)
  var rng = random.new(each(1..=4))
  day = rng.below(7) * clock.day
  length = 30 + rng.below(1000)
  from = day + rng.below(clock.day - length)
  address = "/?from={day}&to={day + clock.day}"

  tab = open_tab(address)
  drag(tab, lane_chart("emergency"), from, from + length)
  dragged = text(tab, "#span, #summary")

  tab.visit(address)
  var edges = [(from, "s"), (from + length - 1, "e")]
  rng.shuffle(edit edges)
  for (minute, key) in edges {
    tab.type("Moment of failure", "{minute}")
    tab.press(key)
  }

  expect text(tab, "#span") == clock.range_label(from, from + length)
  expect text(tab, "#span, #summary") == dragged
}

test "pinning a minute by key keeps the span that's being brushed" {
  tab = open_tab("/")
  start_drag(tab, week_chart(), 1500, 2400)
  tab.press(".")
  expect text(tab, "#span") == "Tue 01:00 to 16:00"
}

test "during a drag, a key that moves only the moment changes no figure, and the drag goes on" {
  set_time_limit(120s)
  tab = open_tab("/?at=2000")
  start_drag(tab, week_chart(), 1500, 2400)
  figures = "#span, #summary, .service .name, #ranking"
  (before, moment) = (text(tab, figures), text(tab, "#moment"))
  tab.press(each(",", ".", "p", "u"))
  wait(200ms)
  expect text(tab, figures) == before and text(tab, "#moment") != moment
  point(tab, week_chart(), 2460)
  tab.pointer_up()
  expect text(tab, "#span") == "Tue 01:00 to 17:00"
}

test "a key that moves the span abandons a drag first" {
  tab = open_tab("/")
  start_drag(tab, week_chart(), 1500, 2400)
  tab.press("[")
  point(tab, week_chart(), 2460)
  tab.pointer_up()
  expect text(tab, "#span") == "Thu 00:00 to 24:00"
}

// A table has its menu for sorting only on a phone.
fn menus() -> List<Text> {
  ["Invented week", "Rows per page", css("#details select[aria-label='Sort by']")]
}

// All that a key can change, and what each menu holds.
fn outcome(tab: BrowserTab) -> List<Text> {
  tab.texts(css("#span, #moment, .scrubber button, dialog h2"))
    + [tab.address()]
    + menus().map(menu => tab.value(menu))
}

test "in any menu, each key does just what it does elsewhere" {
  set_time_limit(120s)
  (address, key) = ("/?at=6000", each(Action.all).keys)
  tab = open_tab(address)
  tab.resize(390, 800)
  expect tab.texts(css("select")).size == menus().size
  untouched = outcome(tab)
  tab.press(key)
  expected = outcome(tab)
  expect expected != untouched

  for menu in menus() {
    tab.visit(address)
    tab.press_in(menu, key)
    expect outcome(tab) == expected
  }
}

test "wherever Tab takes the focus, the keys work, unless it's in a field for typing" {
  set_time_limit(240s)
  tab = open_tab("/?at=6000&hide=blood&plan=monitors-fiber-12")
  var minute = 6000, fields = 0
  while not tab.is_focused("Next page") {
    tab.press("tab")
    is_typing = tab.is_focused("Systems out of view")
    tab.press(".")
    if is_typing { fields += 1 } else { minute += 1 }
    expect text(tab, "#moment strong") == clock.day_and_time(minute)
  }

  expect fields == 1
}

fn week_span_and_total(tab: BrowserTab) -> List<Text> {
  [tab.value("Invented week"), text(tab, "#span"), tab.texts(css("#summary .value"))[0]]
}

test "after a week is chosen, the keys do what their list says" {
  tab = open_tab("/")
  tab.type("Invented week", "Invented week 5")
  expect tab.is_focused("Invented week")
  expect week_span_and_total(tab) == ["5", "Fri 00:00 to 24:00", "575"]
  tab.press("i")
  expect week_span_and_total(tab) == ["5", "Fri 06:00 to 18:00", "540"]
  tab.press("w")
  expect week_span_and_total(tab) == ["5", "Mon 00:00 to Sun 24:00", "3,108"]
  tab.press("?")
  expect tab.is_visible("How to read this page")
}

test "a key that's typed as the capital in the list doesn't change the week either" {
  tab = open_tab("/")
  tab.press_in("Invented week", "shift+i")
  expect tab.value("Invented week") == "4"
}

test "the arrow keys step through the weeks from the menu" {
  tab = open_tab("/")
  tab.press("tab")
  expect tab.is_focused("Invented week")
  for _ in 0..2 { tab.press("down") }
  expect week_span_and_total(tab) == ["6", "Fri 00:00 to 24:00", "241"]
}
