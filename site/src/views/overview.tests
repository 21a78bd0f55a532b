import test_tabs { css, open_tab }
import ../testing/gestures { drag, start_drag, week_chart }
import ../testing/reading { text }
import ../testing/oracle
import ../rules/clock

with test_tabs

test "the services follow the brush while it's being dragged" {
  tab = open_tab("/")
  start_drag(tab, week_chart(), 2400, 1500)
  expect text(tab, "#span") == "Tue 01:00 to 16:00"
  missed = oracle.misses(4, 1500, 2400).count(it => it.service == :imaging)
  expect text(tab, "#lane-imaging .missed") == "{missed} min"
  tab.pointer_up()
  tab.point_at(week_chart(), 4000.0, -1.0)
  expect text(tab, "#span") == "Tue 01:00 to 16:00"
}

test "the brush can be slid and resized, and is drawn over its span" {
  tab = open_tab("/")
  drag(tab, week_chart(), 6400, 5680)
  expect text(tab, "#span") == "Thu 12:00 to Fri 12:00"
  drag(tab, week_chart(), 6480, 10_250)
  expect text(tab, "#span") == "Thu 12:00 to Sun 24:00"
  (chart, drawn) = (tab.bounding_box(week_chart()), tab.bounding_box(css(".brush")))
  expect (drawn.x - chart.x - chart.width / 2.0).abs() < 1.0
  expect (drawn.width - chart.width / 2.0).abs() < 1.0
}

test "Escape abandons a drag" {
  tab = open_tab("/")
  start_drag(tab, week_chart(), 1000, 2000)
  tab.press("escape")
  tab.point_at(week_chart(), 3000.0, -1.0)
  tab.pointer_up()
  expect text(tab, "#span") == "Fri 00:00 to 24:00"
}

test "a touch that the browser takes over puts the brush back" {
  tab = open_tab("/")
  tab.finger_down(week_chart(), 600.0, -1.0)
  tab.finger_move(week_chart(), 1200.0, -1.0)
  expect text(tab, "#span") == "Mon 10:00 to 20:00"
  tab.cancel_touch()
  expect text(tab, "#span") == "Fri 00:00 to 24:00"
}

test "a click picks a day, an incident or the whole week" {
  tab = open_tab("/")
  drag(tab, week_chart(), 3000, 3000)
  expect text(tab, "#span") == "Wed 00:00 to 24:00"
  tab.click("Storm")
  expect text(tab, "#span") == "Fri 11:00 to 18:00"
  tab.click("Whole week")
  expect text(tab, "#span") == "Mon 00:00 to Sun 24:00"
}

test "a second finger takes over the brush from the first" {
  tab = open_tab("/")
  tab.finger_down(week_chart(), 600.0, -1.0)
  tab.finger_move(week_chart(), 1200.0, -1.0)
  tab.finger_down(week_chart(), 3000.0, -1.0, finger: 2)
  tab.finger_move(week_chart(), 1500.0, -1.0)
  tab.finger_up()
  expect text(tab, "#span") == "Fri 00:00 to 24:00"
  tab.finger_move(week_chart(), 3600.0, -1.0, finger: 2)
  tab.finger_up(finger: 2)
  expect text(tab, "#span") == "Wed 02:00 to 12:00"
}

test "the week's chart has a lane's sawtooth, scaled by that service's target" {
  tab = open_tab("/?service=laboratory")
  outline = tab.attribute(css("#lane-laboratory .outline"), "d")
  expect tab.attribute(css("#week-chart .outline"), "d") == outline
  expect tab.attribute(css("#week-chart g:first-child"), "transform") == "scale(1 {1.0 / 60.0})"
}

test "a click anywhere in a day picks that day" {
  tab = open_tab("/")
  for time in [2, clock.day / 2, clock.day - 2] {
    for start in 0..clock.week by clock.day {
      drag(tab, week_chart(), start + time, start + time)
      expect text(tab, "#span") == "{clock.day_name(start)} 00:00 to 24:00"
    }
  }
}
