import test_tabs { css, open_tab }
import ../testing/bar_checks
import ../testing/reading { text }
import ../testing/oracle { friday, saturday }

with test_tabs

test "each link has its systems' minutes, with a bar to scale" {
  tab = open_tab("/")
  misses = oracle.misses(4, friday, saturday)
  counts = Link.all.map(link => misses.count(it => it.system.link == link))
  expect tab.texts(css("#links .minutes")) == counts.map(count => "{count} min")
  expect tab.attribute(css("#links .total:has(.via-trunk)"), "style")
    == "flex-basis: {counts[2] * 100 / counts[1]}%;"
}

test "unticking a link takes its systems from the ranking, and only hatches its bars" {
  tab = open_tab("/")
  figures = text(tab, "#links .minutes, .service .name")
  hour = tab.name_of(css("#hour-14"))
  tab.click("Microwave")
  expect text(tab, "#ranking td:nth-child(1)").starts_with("Image archive | Drug cabinets")
  expect text(tab, "#links .minutes, .service .name") == figures
  expect tab.name_of(css("#hour-14")) == hour
  expect tab.attribute(css("#links .total:has(.hatched:only-child)"), "style")
    == "flex-basis: 100%;"

  tab.click("Microwave")
  expect tab.count(css(".hatched")) == 0
}

test "with every link unticked, the ranking doesn't say that all is well" {
  tab = open_tab("/")
  for link in Link.all { tab.click(link.label) }
  expect tab.is_visible("Every system that's responsible is out of view.")
}

test "choosing hours narrows the count, and every hour keeps its own bar" {
  tab = open_tab("/")
  misses = oracle.misses(4, friday, saturday)
  for hour in [12, 16, 3, 3] { tab.click(css("#hour-{hour}")) }
  chosen = misses.filter(it => it.minute / 60 % 24 is 12 | 16)
  expect text(tab, "#lane-surgery .missed") == "{chosen.count(it => it.service == :surgery)} min"
  expect tab.count(css("#lane-surgery .skipped")) == 3
  for hour in 0..24 {
    count = misses.count(it => it.minute / 60 % 24 == hour)
    expect tab.name_of(css("#hour-{hour}")).ends_with(", {count} min over target")
  }

  tab.click("Count all hours")
  expect text(tab, "#lane-surgery .missed") == "{misses.count(it => it.service == :surgery)} min"
}

test "a service isn't said to meet its target when no minute is counted" {
  tab = open_tab("/")
  tab.click("Storm")
  tab.click(css("#hour-3"))
  expect text(tab, "#lane-surgery .missed") == "not counted"
  expect tab.is_visible("None of the chosen hours is in this span.")
}

test "hiding systems shortens no bar" {
  (hide, bar) = each(
    (["Hide Patient records"][..], "#links .link-row:nth-of-type(1) .segment"),
    (["Metro fiber", "Imaging trunk", "Internet VPN", "Microwave"][..], "#hour-17 .segment"),
  )

  tab = open_tab("/?from=0&to=10080")
  before = bar_checks.length(tab, bar)
  for target in hide { tab.click(target) }
  expect (bar_checks.length(tab, bar) - before).abs() < 0.1
}

test "an hour outside the span isn't said to have been within target" {
  tab = open_tab("/?from=6490&to=6553")
  expect tab.name_of(css("#hour-14")) == "14:00 to 15:00, not in this span"
}

test "a link carries the minutes of a system that stalled, and the panel says so" {
  tab = open_tab("/")
  tab.click("Upgrade")
  stalled = oracle.misses(4, 2880, 4320).count(it => it.system == :index)
  expect tab.texts(css("#links .minutes"))[0] == "{stalled} min"
  expect tab.is_visible("A link carries all of its systems' minutes, even when it wasn't at fault.")
}

test "the note under the links has room above it" {
  tab = open_tab("/")
  last_link = tab.bounding_boxes(css(".link-row"))[Link.all.size - 1]
  expect tab.bounding_box(css("#links > .hint")).y - (last_link.y + last_link.height) >= 8.0
}

test "a link is ticked while any of its systems is in view, and ticking it shows them all" {
  tab = open_tab("/?hide=monitors")
  figures = "#summary > :first-child .value, #out-of-view strong"
  expect tab.is_checked("Microwave") and text(tab, figures) == "1,018 | 244 min out of view."
  tab.click("Microwave")
  expect text(tab, figures) == "1,018 | 927 min out of view."
  tab.click("Microwave")
  expect text(tab, figures) == "1,018" and tab.is_visible("Hide Bedside monitors")
}
