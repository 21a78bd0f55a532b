import test_tabs { css, open_tab, wait }
import ../testing/reading { text }
import ../testing/oracle

with test_tabs

test "another week has its own figures, in every panel that's open" {
  tab = open_tab("/?from=0&to=1440&service=surgery")
  tab.type("Invented week", "Invented week 5")
  misses = oracle.misses(5, 0, 1440).filter(it => it.service == :surgery)
  expect text(tab, "#lane-surgery .missed") == "{misses.size} min"
  wait(1s)
  expect tab.screen() == open_tab("/?week=5&from=0&to=1440&service=surgery").screen()
}

test "clearing the filters counts everything" {
  tab = open_tab("/?hours=3&service=surgery&hide=blood")
  tab.click("Clear filters")
  expect tab.is_visible("of 70,560 service minutes") and tab.is_visible("Hide Blood bank")
  expect tab.is_disabled("Clear filters")
}

const pinned_and_filtered = "/?week=4&from=5760&to=7200&service=surgery&hide=blood&at=6000"

test "another week clears the pin, and keeps the filters" {
  tab = open_tab(pinned_and_filtered)
  tab.type("Invented week", "Invented week 5")
  expect tab.address() == "/?week=5&from=5760&to=7200&service=surgery&hide=blood"
  expect text(tab, "#moment") == "Had it failed Fri 15:36"
  expect tab.texts(css("#summary .value"))[0] == "119"
}

test "clearing the filters clears the pin too" {
  tab = open_tab(pinned_and_filtered)
  tab.click("Clear filters")
  expect tab.address() == "/?week=4&from=0&to=10080"
  expect text(tab, "#moment") == "Had it failed Fri 15:05"
}
