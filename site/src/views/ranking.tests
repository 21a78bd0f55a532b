import test_tabs { BrowserTab, css, open_tab, role }
import ../gestures { text }
import ../oracle { friday, saturday }

with test_tabs

fn shown(tab: BrowserTab) -> List<Text> {
  names = tab.texts(css("#ranking td:nth-child(1)"))
  minutes = tab.texts(css("#ranking td:nth-child(2)"))
  List.filled_by(minutes.size, row => "{names[row]} {minutes[row]}")
}

fn expected(from: Int, to: Int) -> List<Text> {
  oracle.ranking(oracle.misses(4, from, to)).map(it => "{it.0.label} {it.1}")
}

test "the ranking follows the span" {
  tab = open_tab("/")
  expect shown(tab) == expected(friday, saturday)
  tab.click("Storm")
  expect shown(tab) == expected(friday + 11 * 60, friday + 18 * 60)
}

test "hiding a system changes no lane and no other system's minutes" {
  tab = open_tab("/")
  filled = css("#lane-emergency .excess.via-microwave")
  (lanes, path, before) = (text(tab, ".service .name"), tab.attribute(filled, "d"), shown(tab))
  minutes = oracle.misses(4, friday, saturday).count(it => it.system == :triage)

  tab.click("Hide Triage board")
  expect shown(tab) == before.filter(row => row != "Triage board {minutes}")
  expect text(tab, "#out-of-view") == "{minutes} min out of view. They still count."
  expect text(tab, ".service .name") == lanes and tab.attribute(filled, "d") == path

  tab.click("Remove: Triage board")
  expect shown(tab) == before and tab.count(css("#out-of-view")) == 0
}

test "a system can be hidden by typing its name" {
  tab = open_tab("/")
  expect tab.is_visible("Hide Lab results")
  tab.type("Systems out of view", "lab")
  tab.click(role(:option, "Lab results"))
  expect not tab.is_visible("Hide Lab results")
}

test "a minute isn't won back by fixing one system if another is late too" {
  tab = open_tab("/?from=8640&to=10080&service=intensive_care")
  misses = oracle.misses(4, 8640, 10_080).filter(it => it.service == :intensive_care)
  alone = misses.filter(it => it.next_oldest <= 20)
  expect 0 < alone.size < misses.size
  names = tab.texts(css("#ranking td:nth-child(1)"))
  expect tab.texts(css("#ranking td:nth-child(3)"))
    == names.map(name => "{alone.count(it => it.system.label == name)}")
}

test "a system's bar is to scale with the longest" {
  tab = open_tab("/?from=8640&to=10080&service=intensive_care")
  minutes = tab.texts(css("#ranking td:nth-child(2)")).filter_map(cell => cell.to_int())
  expect tab.attribute(css("#ranking tr:nth-child(2) .bar"), "style")
    == "width: {minutes[1] * 100 / minutes[0]}%;"
}
