import random { Rng }
import test_tabs { BrowserTab, css, open_tab, wait }
import ../testing/reading { text }
import ../testing/steps { Step, take_step }
import ../testing/oracle
import ../rules/network { Link, Service }

with test_tabs

test "a reload keeps the whole view" {
  tab = open_tab("/")
  for target in ["Storm", css("#lane-surgery button"), css("#hour-13"), "Internet VPN"] {
    tab.click(target)
  }

  tab.type("Moment of failure", "6500")
  wait(1s)
  before = tab.screen()
  tab.reload()
  expect tab.screen() == before
}

test "a copied link is whole, and has the latest change" {
  tab = open_tab("/")
  tab.click("Earlier")
  tab.click("Copy link")
  link = tab.copied() else ""
  expect link.starts_with("http")
  expect link.ends_with("/?week=4&from=4320&to=5760")
}

test "another week has its own figures, in every panel that's open" {
  tab = open_tab("/?from=0&to=1440&service=surgery")
  tab.type("Invented week", "Invented week 5")
  misses = oracle.misses(5, 0, 1440).filter(it => it.service == :surgery)
  expect text(tab, "#lane-surgery .missed") == "{misses.size} min"
  wait(1s)
  expect tab.screen() == open_tab("/?week=5&from=0&to=1440&service=surgery").screen()
}

test "clearing the filters counts everything" {
  tab = open_tab("/?hours=3&service=surgery&hide=blood")
  tab.click("Clear filters")
  expect tab.is_visible("of 70,560 service minutes") and tab.is_visible("Hide Blood bank")
  expect tab.is_disabled("Clear filters")
}

test "a reload keeps a change that has only just been made" {
  tab = open_tab("/")
  tab.click("Microwave")
  tab.reload()
  expect not tab.is_checked("Microwave")
}

test "a reload keeps a change that was made during a replay" {
  tab = open_tab("/")
  tab.click("Replay")
  tab.click("Microwave")
  wait(5s)
  tab.reload()
  expect not tab.is_checked("Microwave")
}

test "Back doesn't leave the address on another view" {
  tab = open_tab("/")
  tab.visit("/#details")
  tab.click("Earlier")
  wait(1s)
  tab.back()
  wait(1s)
  expect text(open_tab(tab.address()), "#span") == text(tab, "#span")
}

fn draw_one_of_each_kind(edit rng: Rng) -> List<Step> {
  [
    :choose_week(1 + rng.below(52)),
    :press(["[", "]", "i", "o", "w"][rng.below(5)]),
    :toggle_hour(rng.below(24)),
    :toggle_service(Service.all[rng.below(Service.all.size)]),
    :toggle_link(Link.all[rng.below(Link.all.size)]),
    :press([",", "."][rng.below(2)]),
    :press("p"),
    :linger(Duration.from_ms(rng.below(600))),
  ]
}

fn view_shown(tab: BrowserTab) -> List<Text> {
  tab.texts(css("#span, #summary, #moment, .service, .systems, #ranking"))
    + List.filled_by(24, hour => tab.attribute(css("#hour-{hour}"), "aria-pressed") else "")
    + [tab.value("Invented week")]
}

test "after any step, the address opens the view that's showing" {
  set_time_limit(120s)
  var rng = random.new(each(1..=3))
  var steps = draw_one_of_each_kind(edit rng)
  steps += draw_one_of_each_kind(edit rng)
  rng.shuffle(edit steps)
  (tab, other) = (open_tab("/"), open_tab("/"))
  for step in steps {
    take_step(tab, step)
    shown = view_shown(tab)
    other.visit(tab.address())
    expect view_shown(other) == shown
  }
}

fn week_span_and_total(tab: BrowserTab) -> List<Text> {
  [tab.value("Invented week"), text(tab, "#span"), tab.texts(css("#summary .value"))[0]]
}

test "after a week is chosen, the keys do what their list says" {
  tab = open_tab("/")
  tab.type("Invented week", "Invented week 5")
  expect tab.is_focused("Invented week")
  expect week_span_and_total(tab) == ["5", "Fri 00:00 to 24:00", "575"]
  tab.press("i")
  expect week_span_and_total(tab) == ["5", "Fri 06:00 to 18:00", "540"]
  tab.press("w")
  expect week_span_and_total(tab) == ["5", "Mon 00:00 to Sun 24:00", "3,108"]
  tab.press("?")
  expect tab.is_visible("How to read this page")
}

test "a key that's typed as the capital in the list doesn't change the week either" {
  tab = open_tab("/")
  tab.press_in("Invented week", "shift+i")
  expect tab.value("Invented week") == "4"
}

test "the arrow keys step through the weeks from the menu" {
  tab = open_tab("/")
  tab.press("tab")
  expect tab.is_focused("Invented week")
  for _ in 0..2 { tab.press("down") }
  expect week_span_and_total(tab) == ["6", "Fri 00:00 to 24:00", "241"]
}

const pinned_and_filtered = "/?week=4&from=5760&to=7200&service=surgery&hide=blood&at=6000"

test "another week clears the pin, and keeps the filters" {
  tab = open_tab(pinned_and_filtered)
  tab.type("Invented week", "Invented week 5")
  expect tab.address() == "/?week=5&from=5760&to=7200&service=surgery&hide=blood"
  expect text(tab, "#moment") == "Had it failed Fri 15:36"
  expect tab.texts(css("#summary .value"))[0] == "119"
}

test "clearing the filters clears the pin too" {
  tab = open_tab(pinned_and_filtered)
  tab.click("Clear filters")
  expect tab.address() == "/?week=4&from=0&to=10080"
  expect text(tab, "#moment") == "Had it failed Fri 15:05"
}
