import test_tabs { css, open_tab }
import ../testing/reading { text }
import ../testing/figure_checks { expect_summary }
import ../testing/oracle { friday, saturday }
import ../rules/network { Service }

with test_tabs

test "the summary agrees with the log" {
  tab = open_tab("/")
  expect_summary(
    tab,
    Service.all,
    oracle.losses(4, friday, saturday),
    oracle.misses(4, friday, saturday),
  )
  for words in [
    "of 10,080 service minutes",
    "6 of 7",
    "Most minutes: Intensive care",
    "Bedside monitors",
    "244 min, via Microwave",
  ] {
    expect tab.texts(css("#summary dd")).has(words)
  }
}

test "hiding the worst system changes nothing in the summary" {
  tab = open_tab("/")
  before = text(tab, "#summary")
  tab.click("Hide Bedside monitors")
  expect text(tab, "#summary") == before
}

test "the summary doesn't say that no service missed, when no minute is counted" {
  tab = open_tab("/?from=6490&to=6553&hours=14")
  expect tab.texts(css("#summary .value"))[..2] == ["Not counted", "Not counted"]
}

test "the service with the most minutes isn't called the longest, since another's stretch is" {
  tab = open_tab("/?week=4&from=0&to=10080")
  expect tab.is_visible("Most minutes: Laboratory")
  expect tab.texts(css("#details td"))[0] == "Intensive care"
}

test "the opening view's summary shows whole on a phone" {
  tab = open_tab("/")
  tab.resize(390, 800)
  expect tab.is_visible("Most minutes: Intensive care")
  expect not tab.overflows_horizontally(css("#summary :is(dt, dd)"))
}

// The summary's columns are narrowest at 390, and just after each change of layout.
test "whichever service it names, nothing in the summary is cut off at 390 px or wider" {
  set_time_limit(120s)
  service = each(Service.all)
  tab = open_tab("/?week=4&from=0&to=10080&service={service.name}&plan=monitors-fiber-12")
  expect tab.is_visible("Most minutes: {service.label}")
  for width in [390, 720, 840, 1240] {
    tab.resize(width, 800)
    expect not tab.overflows_horizontally(css("#summary :is(dt, dd)"))
  }
}
