import random { Rng }
import test_tabs { BrowserTab, css, open_tab, wait }
import ./rules/network { Link, Service }
import ./testing/reading { text }
import ./testing/steps { Step, take_step }

with test_tabs

test "a reload keeps the whole view" {
  tab = open_tab("/")
  for target in ["Storm", css("#lane-surgery button"), css("#hour-13"), "Internet VPN"] {
    tab.click(target)
  }

  tab.type("Moment of failure", "6500")
  wait(1s)
  before = tab.screen()
  tab.reload()
  expect tab.screen() == before
}

test "a copied link is whole, and has the latest change" {
  tab = open_tab("/")
  tab.click("Earlier")
  tab.click("Copy link")
  link = tab.copied() else ""
  expect link.starts_with("http")
  expect link.ends_with("/?week=4&from=4320&to=5760")
}

test "a reload keeps a change that has only just been made" {
  tab = open_tab("/")
  tab.click("Microwave")
  tab.reload()
  expect not tab.is_checked("Microwave")
}

test "a reload keeps a change that was made during a replay" {
  tab = open_tab("/")
  tab.click("Replay")
  tab.click("Microwave")
  wait(5s)
  tab.reload()
  expect not tab.is_checked("Microwave")
}

test "Back doesn't leave the address on another view" {
  tab = open_tab("/")
  tab.visit("/#details")
  tab.click("Earlier")
  wait(1s)
  tab.back()
  wait(1s)
  expect text(open_tab(tab.address()), "#span") == text(tab, "#span")
}

fn draw_one_of_each_kind(edit rng: Rng) -> List<Step> {
  [
    :choose_week(1 + rng.below(52)),
    :press(["[", "]", "i", "o", "w"][rng.below(5)]),
    :toggle_hour(rng.below(24)),
    :toggle_service(Service.all[rng.below(Service.all.size)]),
    :toggle_link(Link.all[rng.below(Link.all.size)]),
    :press([",", "."][rng.below(2)]),
    :press("p"),
    :linger(Duration.from_ms(rng.below(600))),
  ]
}

fn view_shown(tab: BrowserTab) -> List<Text> {
  tab.texts(css("#span, #summary, #moment, .service, .systems, #ranking"))
    + List.filled_by(24, hour => tab.attribute(css("#hour-{hour}"), "aria-pressed") else "")
    + [tab.value("Invented week")]
}

test "after any step, the address opens the view that's showing" {
  set_time_limit(120s)
  var rng = random.new(each(1..=3))
  var steps = draw_one_of_each_kind(edit rng)
  steps += draw_one_of_each_kind(edit rng)
  rng.shuffle(edit steps)
  (tab, other) = (open_tab("/"), open_tab("/"))
  for step in steps {
    take_step(tab, step)
    shown = view_shown(tab)
    other.visit(tab.address())
    expect view_shown(other) == shown
  }
}
