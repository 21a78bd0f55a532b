import random
import test_tabs { BrowserTab, css, open_tab, wait }
import ./testing/chart_checks { expect_readout }
import ./testing/gestures { drag, lane_chart }
import ./testing/reading { moment, text, view_box }
import ./testing/oracle { friday }
import ./rules/clock
import ./rules/network { Service }

with test_tabs

test "each lane says what a failure would have lost" {
  tab = open_tab("/")
  for at in [friday, friday + 785, friday + 1439] {
    tab.type("Moment of failure", "{at}")
    expect moment(tab) == clock.day_and_time(at)
    for it in oracle.losses(4, at, at + 1) { expect_readout(tab, it) }
  }
}

test "the moment is the span's worst, unless one in the span is pinned" {
  tab = open_tab("/")
  expect tab.has_text(css("#summary"), moment(tab))
  tab.type("Moment of failure", "{friday + 720}")
  tab.click("Storm")
  expect moment(tab) == "Fri 12:00"
  tab.click("Fiber cut")
  expect moment(tab).starts_with("Sun") and tab.has_text(css("#summary"), moment(tab))
}

test "a click pins the moment, and pointing only previews one" {
  tab = open_tab("/")
  chart = lane_chart("emergency")
  tab.point_at(chart, F64(friday) + 720.5, -10.0)
  tab.pointer_down()
  tab.pointer_up()
  (lane, cursor) = (tab.bounding_box(chart), tab.bounding_box(css("#lane-emergency .cursor")))
  expect (cursor.x - lane.x - lane.width / 2.0).abs() < 1.0
  tab.point_at(chart, F64(friday) + 60.5, -10.0)
  expect moment(tab) == "Fri 01:00"
  tab.hover(css("h1"))
  expect moment(tab) == "Fri 12:00" and text(tab, "#span") == "Fri 00:00 to 24:00"
}

test "a replay can be paused, stops at the end, and then starts over" {
  tab = open_tab("/")
  tab.click("Replay")
  wait(910ms)
  tab.click("Pause")
  wait(1s)
  expect moment(tab) == "Fri 01:00"
  tab.type("Moment of failure", "{friday + 1430}")
  tab.click("Replay")
  wait(1s)
  expect moment(tab) == "Fri 23:59"
  tab.click("Replay")
  expect moment(tab) == "Fri 00:00"
}

test "a replay stops when the span changes" {
  tab = open_tab("/")
  tab.click("Replay")
  tab.click("Upgrade")
  wait(100ms)
  expect tab.is_visible("Replay") and moment(tab).starts_with("Wed")
}

test "the cursor's dot is as high as the loss" {
  tab = open_tab("/?at={friday + 900}")
  loss = oracle.losses(4, friday + 900, friday + 901)[0].loss
  height = view_box(tab, lane_chart("intensive_care")).height

  // The browser keeps six digits of a length.
  percent = (F64(loss) * 1_000_000.0 / height).round() / 10_000.0
  expect tab.attribute(css("#lane-intensive_care .cursor span"), "style") == "bottom: {percent}%;"
}

test "pointing at a tooth's tip gives its peak, since the next copy hasn't arrived" {
  tab = open_tab("/?from=6650&to=6680")
  tab.point_at(lane_chart("intensive_care"), 6665.7, -90.0)
  expect text(tab, "#lane-intensive_care .readout strong") == "1 h 44 min lost"
}

test "anywhere in a minute, pointing and clicking pick that minute" {
  var rng = random.new(each(1..=4))
  length = 30 + rng.below(60)
  from = rng.below(clock.week - length)
  service = Service.all[rng.below(Service.all.size)]
  tab = open_tab("/?from={from}&to={from + length}&service={service.name}")
  for minute in [from, from + rng.below(length), from + length - 1] {
    for part in [0.1, 0.1 + 0.8 * rng.float(), 0.9] {
      lane = if rng.chance(0.5) { service.name } else { service.systems()[0].name }
      tab.point_at(lane_chart(lane), F64(minute) + part, -F64(service.target))
      expect moment(tab) == clock.day_and_time(minute)
      tab.pointer_down()
      tab.pointer_up()
      tab.hover(css("#moment"))
      expect moment(tab) == clock.day_and_time(minute)
    }
  }
}

test "Unpin goes back to the worst moment, though nothing is filtered" {
  tab = open_tab("/?week=4&from=0&to=10080&at=90")
  expect text(tab, "#moment") == "Had it failed Mon 01:30"
  tab.click("Unpin")
  expect text(tab, "#moment") == "Had it failed Fri 15:05"
  expect tab.address() == "/?week=4&from=0&to=10080" and tab.is_disabled("Unpin")
}

test "the key for Unpin stops a replay, and keeps the filters" {
  tab = open_tab("/?week=4&from=5760&to=7200&service=surgery")
  tab.click("Replay")
  wait(1s)
  tab.press("u")
  wait(1s)
  expect text(tab, "#moment") == "Had it failed Fri 15:16" and tab.is_visible("Replay")
  expect tab.address() == "/?week=4&from=5760&to=7200&service=surgery"
  expect text(tab, "#span") == "Fri 00:00 to 24:00"
  expect tab.texts(css("#summary .value"))[0] == "236"
}

type Pinning = address | outside_span | outside_week | lane | slider | key | replay | paused_replay

fn pin_by(tab: BrowserTab, pinning: Pinning, unpinned: Str) {
  match pinning {
    :address => tab.visit("{unpinned}&at={friday}")
    :outside_span => tab.visit("{unpinned}&at=90")
    :outside_week => tab.visit("{unpinned}&at=-5")

    // This leaves the pointer resting on the lane.
    :lane => drag(tab, lane_chart("emergency"), friday + 60, friday + 60)
    :slider => tab.type("Moment of failure", "{friday + 60}")
    :key => tab.press(",")
    :replay => tab.click("Replay")
    :paused_replay => for label in ["Replay", "Pause"] { tab.click(label) }
  }
}

test "however a minute was pinned, Unpin leaves the page as though it never had been" {
  set_time_limit(120s)
  unpinned = "/?week=4&from={friday}&to={friday + 1200}&hours=1.14&service=surgery&hide=blood"
  tab = open_tab(unpinned)
  (shown, figures) = (text(tab, "main"), text(tab, "#summary, .service .name, #ranking"))
  pin_by(tab, each(Pinning.all), unpinned)
  expect text(tab, "#summary, .service .name, #ranking") == figures
  expect tab.is_enabled("Unpin")

  if each(false, true) { tab.press("u") } else { tab.click("Unpin") }
  wait(1s)
  expect text(tab, "main") == shown and tab.is_disabled("Unpin")
  expect tab.value("Moment of failure") == "{friday + 899}"
  expect tab.address() == unpinned
  tab.click("Copy link")
  expect (tab.copied() else "").ends_with(unpinned)
}

test "pointing isn't pinning, so there's nothing to unpin" {
  tab = open_tab("/")
  tab.point_at(lane_chart("emergency"), F64(friday) + 60.5, -10.0)
  tab.press("u")
  expect moment(tab) == "Fri 01:00" and tab.is_disabled("Unpin")
}

test "the moment is the span's start when no minute is counted" {
  tab = open_tab("/?week=4&from=5760&to=5880&hours=9&plan=monitors-fiber-12")
  expect text(tab, "#moment") == "Had it failed Fri 00:00"
  expect text(tab, "#lane-intensive_care :is(.readout > *, .score)")
    == "15 min lost | Bedside monitors, 23:45 | With plan not counted"
}
