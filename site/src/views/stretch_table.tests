import test_tabs { css, open_tab, wait }
import ../testing/reading { text }
import ../testing/oracle { friday, saturday }

with test_tabs

test "the longest missed target comes first, and can be inspected" {
  tab = open_tab("/")
  storm = oracle.misses(4, friday, saturday).filter(it => it.system == :monitors)
  peak = storm.sorted_by(it => -it.loss)[0]
  when = clock.range_label(storm[0].minute, storm[storm.size - 1].minute + 1)
  expect tab.texts(css("#details td"))[..5]
    == ["Intensive care", "Bedside monitors", when, "{storm.size} min", clock.duration(peak.loss)]

  tab.type("Moment of failure", "{friday + 720}")
  tab.click("Inspect Intensive care, {when}")
  expect text(tab, "#span") == "Fri 11:00 to 18:00"
  expect text(tab, "#moment strong") == clock.day_and_time(peak.minute)
}

test "a missed target stays listed when its system is out of view" {
  tab = open_tab("/")
  before = text(tab, "#details td")
  tab.click("Microwave")
  expect text(tab, "#details td") == before
}

test "a narrower span doesn't leave the table on a page that has gone" {
  tab = open_tab("/?from=0&to=10080")
  tab.click(css("#details nav button", text: "3"))
  tab.click("Upgrade")
  expect text(tab, "#details td").contains("Emergency | Patient index")
}

test "inspecting a stretch scrolls back to the lanes, however long the plan under them is" {
  set_time_limit(120s)
  tab = open_tab("/?plan=index-vpn-20.blood-vpn-20.images-vpn-60.orders-vpn-10.slides-vpn-30")
  tab.resize(390, 700)
  tab.click("Inspect Intensive care, Fri 12:18 to 16:22")
  wait(1s)
  expect 0.0 <= tab.bounding_box(css("#lane-billing")).y < 700.0
}
