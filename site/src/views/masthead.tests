import test_tabs { css, open_tab, wait }
import ../gestures { text }
import ../oracle

with test_tabs

test "a reload keeps the whole view" {
  tab = open_tab("/")
  for target in ["Storm", css("#lane-surgery button"), css("#hour-13"), "Internet VPN"] {
    tab.click(target)
  }

  tab.type("Moment of failure", "6500")
  wait(1s)
  before = tab.screen()
  tab.reload()
  expect tab.screen() == before
}

test "a copied link is whole, and has the latest change" {
  tab = open_tab("/")
  tab.click("Earlier")
  tab.click("Copy link")
  link = tab.copied() else ""
  expect link.starts_with("http")
  expect link.ends_with("/?week=4&from=4320&to=5760")
}

test "another week has its own figures, in every panel that's open" {
  tab = open_tab("/?from=0&to=1440&service=surgery")
  tab.type("Invented week", "Invented week 5")
  misses = oracle.misses(5, 0, 1440).filter(it => it.service == :surgery)
  expect text(tab, "#lane-surgery .missed") == "{misses.size} min"
  wait(1s)
  expect tab.screen() == open_tab("/?week=5&from=0&to=1440&service=surgery").screen()
}

test "clearing the filters counts everything" {
  tab = open_tab("/?hours=3&service=surgery&hide=blood")
  tab.click("Clear filters")
  expect tab.is_visible("of 70,560 service minutes") and tab.is_visible("Hide Blood bank")
  expect tab.is_disabled("Clear filters")
}

test "a reload keeps a change that has only just been made" {
  tab = open_tab("/")
  tab.click("Microwave")
  tab.reload()
  expect not tab.is_checked("Microwave")
}

test "a reload keeps a change that was made during a replay" {
  tab = open_tab("/")
  tab.click("Replay")
  tab.click("Microwave")
  wait(5s)
  tab.reload()
  expect not tab.is_checked("Microwave")
}

test "Back doesn't leave the address on another view" {
  tab = open_tab("/")
  tab.visit("/#details")
  tab.click("Earlier")
  wait(1s)
  tab.back()
  wait(1s)
  expect text(open_tab(tab.address()), "#span") == text(tab, "#span")
}
