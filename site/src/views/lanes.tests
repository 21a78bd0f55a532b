import test_tabs { css, open_tab }
import ../testing/chart_checks { expect_plot }
import ../testing/figure_checks { expect_lane }
import ../testing/gestures { lane_chart, start_drag }
import ../testing/reading { text }
import ../testing/oracle { friday, saturday }
import ../testing/plan_checks { standing_out }
import ../rules/network { Service }

with test_tabs

test "each lane gives its service's minutes over target, and its peak" {
  tab = open_tab("/")
  losses = oracle.losses(4, friday, saturday)
  for service in Service.all {
    expect_lane(tab, service, losses.filter(it => it.service == service).map(it => it.loss))
  }
}

test "a lane colors exactly the missed minutes, and has room for its peak" {
  tab = open_tab("/")
  losses = oracle.losses(4, friday, saturday).filter(it => it.service == :laboratory)
  expect losses.any(it => it.loss > 60)
  expect_plot(tab, "laboratory", losses)
  expect tab.attribute(css("#lane-laboratory .target"), "y1") == "-60"
}

test "dragging across a lane zooms to those minutes on release" {
  tab = open_tab("/")
  start_drag(tab, lane_chart("surgery"), friday + 900, friday + 720)
  expect text(tab, "#span") == "Fri 00:00 to 24:00" and tab.count(css(".marquee")) == 7
  tab.pointer_up()
  expect text(tab, "#span") == "Fri 12:00 to 15:00" and tab.count(css(".marquee")) == 0
}

test "the incidents in the span are explained under the lanes" {
  tab = open_tab("/")
  expect text(tab, ".incident").starts_with("Storm, Fri 12:") and tab.count(css(".incident")) == 1
  tab.click("Earlier")
  expect tab.count(css(".incident")) == 0
}

test "a plan's missed minutes stand out, and so does its loss when that's over target" {
  tab = open_tab("/?week=4&from=5760&to=7200&plan=monitors-fiber-12.cabinets-vpn-15")
  expect text(tab, "#moment strong") == "Fri 15:05"
  expect standing_out(tab, "#lane-surgery p") == ["236 min", "2 h 24 min lost"]
  expect text(tab, "#lane-intensive_care p strong") == "4 min | 11 min lost"
  expect standing_out(tab, "#lane-intensive_care p") == ["4 min"]
  expect text(tab, "#lane-pharmacy p strong") == "met | 16 min lost"
  expect standing_out(tab, "#lane-pharmacy p").is_empty()
}

test "a plan's loss doesn't stand out while it's exactly on target" {
  tab = open_tab("/?week=4&from=5760&to=7200&at=6506&plan=monitors-fiber-12")
  expect text(tab, "#lane-surgery .loss") == "With plan 45 min lost"
  expect standing_out(tab, "#lane-surgery .loss").is_empty()
  tab.press(".")
  expect standing_out(tab, "#lane-surgery .loss") == ["46 min lost"]
}

test "a plan's longest figures run into neither each other nor the chart" {
  tab = open_tab("/?week=27&from=0&to=10080&plan=monitors-fiber-12")
  expect standing_out(tab, "#lane-pharmacy p") == ["550 min", "1 h 42 min lost"]
  for width in [360, 390, 420, 720, 1280] {
    tab.resize(width, 800)
    score = tab.bounding_box(css("#lane-pharmacy .score"))
    for other in [".loss", ".plot"] {
      expect not score.overlaps(tab.bounding_box(css("#lane-pharmacy {other}")))
    }

    expect not tab.overflows_horizontally(css("#lane-pharmacy"))
  }
}

test "a lane's verdict is red if it missed, green if it met its target, and plain if not counted" {
  tab = open_tab("/")
  expect text(tab, ".missed.success") == "met" and tab.count(css(".missed.danger")) == 6
  tab.visit("/?from=5760&to=5880&hours=9")
  expect tab.texts(css(".missed:not(.success, .danger)")) == List.filled(7, "not counted")
}
