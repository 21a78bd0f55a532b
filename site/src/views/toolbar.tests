import random
import test_tabs { open_tab }
import ../testing/reading { text }

with test_tabs

test "the toolbar steps and zooms the span, and stops at the week's ends" {
  tab = open_tab("/")
  tab.click("Zoom out")
  expect text(tab, "#span") == "Thu 12:00 to Sat 12:00"
  tab.click("Later")
  expect text(tab, "#span") == "Sat 00:00 to Sun 24:00" and tab.is_disabled("Later")
  tab.click("Earlier")
  expect text(tab, "#span") == "Thu 00:00 to Fri 24:00"
  tab.click("Zoom in")
  expect text(tab, "#span") == "Fri 00:00 to 24:00"
}

test "the slider moves the brush, and follows it" {
  tab = open_tab("/")
  tab.type("Start, in minutes from Monday", "90")
  expect text(tab, "#span") == "Mon 01:30 to Fri 24:00"
  tab.type("End, in minutes from Monday", "90")
  expect text(tab, "#span") == "Mon 01:30 to 02:00"
  tab.click("Whole week")
  expect tab.value("End, in minutes from Monday") == "10080"
}

test "moving the slider's start earlier keeps the minutes at the span's end" {
  tab = open_tab("/?from=6490&to=6553")
  tab.press_in("Start, in minutes from Monday", "left")
  expect text(tab, "#span") == "Fri 11:30 to 13:13"
}

test "the slider's start stops short of the span's end" {
  tab = open_tab("/")
  tab.press_in("Start, in minutes from Monday", "end")
  expect text(tab, "#span") == "Fri 23:30 to 24:00"
}

test "in any span, a thumb moves its own edge as far as it can, and leaves the other" {
  set_time_limit(120s)
  var rng = random.new(each(1..=6))
  length = 30 + rng.below(if rng.chance(0.5) { 60 } else { 5000 })
  from = rng.below(clock.week - length)
  to = from + length
  tab = open_tab("/")
  for thumb in ["Start", "End"] {
    tab.visit("/?from={from}&to={to}")
    label = "{thumb}, in minutes from Monday"
    var moves = [
      ("left", -30),
      ("right", 30),
      ("left", -30),
      ("right", 30),
      ("home", -clock.week),
      ("end", clock.week),
    ]
    rng.shuffle(edit moves)
    for (key, minutes) in moves {
      wanted = (tab.value(label).to_int() else panic("a slider has a number")) + minutes
      tab.press_in(label, key)
      expect text(tab, "#span")
        == if thumb == "Start" {
          clock.range_label(wanted.clamp(0, to - 30), to)
        } else {
          clock.range_label(from, wanted.clamp(from + 30, clock.week))
        }
    }
  }
}
