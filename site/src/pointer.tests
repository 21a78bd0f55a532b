import test_tabs { BrowserTab, css, open_tab }
import ./testing/gestures { lane_chart, point, start_drag }
import ./testing/oracle { friday }
import ./testing/reading { moment, text }

with test_tabs

test "the moment goes back when the lane that's pointed at closes" {
  pin = each("&at=6665", "")
  tab = open_tab("/?week=4&from=5760&to=7200{pin}")
  tab.click(css("#lane-billing button"))
  tab.point_at(lane_chart("index"), F64(friday) + 287.5, -100.0)
  expect moment(tab) == "Fri 04:47"
  tab.press("enter")
  tab.hover(css("#lane-billing button"))
  expect text(tab, "#moment") == "Had it failed Fri 15:05"
  expect text(tab, "#lane-intensive_care .readout strong") == "1 h 44 min lost"
  expect tab.is_disabled("Unpin") == pin.is_empty()
}

// What the keyboard can do to a lane while the pointer is on it.
type Upset = close | open_another | untick_link | clear_filters | change_week | help

fn upset_lane(tab: BrowserTab, upset: Upset) {
  match upset {
    :close => tab.press_in(css("#lane-billing button"), "enter")
    :open_another => tab.press_in(css("#lane-surgery button"), "enter")
    :untick_link => tab.press_in("Metro fiber", "space")
    :clear_filters => tab.press_in("Clear filters", "enter")
    :change_week => tab.press_in("Invented week", "down")
    :help => for key in ["?", "escape"] { tab.press(key) }
  }
}

test "whatever happens to a lane, once the pointer is away the page is as its link opens it" {
  set_time_limit(120s)
  (upset, is_dragging) = (each(Upset.all), each(false, true))
  tab = open_tab("/?service=billing{if is_dragging { "" } else { "&at=6000" }}")

  // Nothing scrolls in so tall a window, and no other chart takes the place of the last lane.
  tab.resize(1280, 1600)
  chart = lane_chart("index")
  if is_dragging { start_drag(tab, chart, 5900, 6100) } else { point(tab, chart, 6100) }
  upset_lane(tab, upset)
  tab.point_at(css("h1"), 1.0, 1.0)
  if is_dragging { tab.pointer_up() }

  shown = text(tab, "#span, #moment, .readout")
  expect tab.count(css(".marquee")) == 0
  tab.press_in("Copy link", "enter")
  tab.visit("/?{(tab.copied() else "").cut('?').1 else ""}")
  expect text(tab, "#span, #moment, .readout") == shown
}

test "pointing at a lane goes on while other lanes close" {
  tab = open_tab("/?service=surgery")
  tab.focus(css("#lane-surgery button"))
  tab.point_at(lane_chart("emergency"), F64(friday) + 60.5, -10.0)
  tab.press("enter")
  expect tab.count(css(".systems")) == 0 and moment(tab) == "Fri 01:00"
}

test "a system's lane closes under the pointer, though the next service has that system too" {
  tab = open_tab("/?service=billing&at=6000")
  tab.resize(1280, 1600)
  for next in ["emergency", "billing"] {
    start_drag(tab, lane_chart("index"), 5900, 6100)
    expect tab.count(css(".marquee")) == 10
    tab.press_in(css("#lane-{next} button"), "enter")
    expect tab.count(css("#lane-index")) == 1 and tab.count(css(".marquee")) == 0
    tab.point_at(css("h1"), 1.0, 1.0)
    tab.pointer_up()
  }
}

test "a finger's drag is abandoned when its lane closes, though the mouse is on another" {
  tab = open_tab("/?service=billing&at=6000")
  tab.resize(1280, 1600)
  tab.finger_down(lane_chart("index"), 5900.0, -100.0)
  tab.finger_move(lane_chart("index"), 6100.0, -100.0)
  point(tab, lane_chart("emergency"), 6500)
  expect tab.count(css(".marquee")) == 10
  tab.press_in(css("#lane-billing button"), "enter")
  expect tab.count(css(".marquee")) == 0 and text(tab, "#span") == "Fri 00:00 to 24:00"
}
