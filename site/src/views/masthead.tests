import test_tabs { BrowserTab, css, open_tab, wait }
import ../testing/reading { text }
import ../testing/oracle

with test_tabs

test "another week has its own figures, in every panel that's open" {
  tab = open_tab("/?from=0&to=1440&service=surgery")
  tab.type("Invented week", "Invented week 5")
  misses = oracle.misses(5, 0, 1440).filter(it => it.service == :surgery)
  expect text(tab, "#lane-surgery .missed") == "{misses.size} min"
  wait(1s)
  expect tab.screen() == open_tab("/?week=5&from=0&to=1440&service=surgery").screen()
}

test "clearing the filters counts everything" {
  tab = open_tab("/?hours=3&service=surgery&hide=blood")
  tab.click("Clear filters")
  expect tab.is_visible("of 70,560 service minutes") and tab.is_visible("Hide Blood bank")
  expect tab.is_disabled("Clear filters")
}

fn week_span_and_total(tab: BrowserTab) -> List<Text> {
  [tab.value("Invented week"), text(tab, "#span"), tab.texts(css("#summary .value"))[0]]
}

test "after a week is chosen, the keys do what their list says" {
  tab = open_tab("/")
  tab.type("Invented week", "Invented week 5")
  expect tab.is_focused("Invented week")
  expect week_span_and_total(tab) == ["5", "Fri 00:00 to 24:00", "575"]
  tab.press("i")
  expect week_span_and_total(tab) == ["5", "Fri 06:00 to 18:00", "540"]
  tab.press("w")
  expect week_span_and_total(tab) == ["5", "Mon 00:00 to Sun 24:00", "3,108"]
  tab.press("?")
  expect tab.is_visible("How to read this page")
}

test "a key that's typed as the capital in the list doesn't change the week either" {
  tab = open_tab("/")
  tab.press_in("Invented week", "shift+i")
  expect tab.value("Invented week") == "4"
}

test "the arrow keys step through the weeks from the menu" {
  tab = open_tab("/")
  tab.press("tab")
  expect tab.is_focused("Invented week")
  for _ in 0..2 { tab.press("down") }
  expect week_span_and_total(tab) == ["6", "Fri 00:00 to 24:00", "241"]
}

const pinned_and_filtered = "/?week=4&from=5760&to=7200&service=surgery&hide=blood&at=6000"

test "another week clears the pin, and keeps the filters" {
  tab = open_tab(pinned_and_filtered)
  tab.type("Invented week", "Invented week 5")
  expect tab.address() == "/?week=5&from=5760&to=7200&service=surgery&hide=blood"
  expect text(tab, "#moment") == "Had it failed Fri 15:36"
  expect tab.texts(css("#summary .value"))[0] == "119"
}

test "clearing the filters clears the pin too" {
  tab = open_tab(pinned_and_filtered)
  tab.click("Clear filters")
  expect tab.address() == "/?week=4&from=0&to=10080"
  expect text(tab, "#moment") == "Had it failed Fri 15:05"
}
