import test_tabs { css, open_tab }
import ../testing/reading { text }
import ../invented/replication
import ../testing/oracle { friday, saturday }
import ../rules/network { Link }

with test_tabs

test "choosing a service narrows the other panels to it, until it's chosen again" {
  tab = open_tab("/?week=4&from={friday}&to={saturday}")
  before = tab.screen()
  misses = oracle.misses(4, friday, saturday).filter(it => it.service == :laboratory)
  tab.click(css("#lane-laboratory button"))
  expect text(tab, "#ranking td:nth-child(1)") == "Lab results | Pathology slides"
  expect tab.texts(css("#summary .value"))[..2] == ["{misses.size}", "1 of 1"]
  expect tab.texts(css("#links .minutes"))
    == Link.all.map(link => "{misses.count(it => it.system.link == link)} min")
  expect tab.name_of(css("#hour-14")) == "14:00 to 15:00, 60 min over target"
  expect tab.count(css("#week-chart .outline")) == 1

  tab.click(css("#lane-laboratory button"))
  expect tab.screen() == before

  tab.click(css("#lane-imaging button"))
  tab.click("Stop filtering by Imaging")
  expect tab.screen() == before
}

test "a copy that's on the way doesn't make a system any fresher" {
  tab = open_tab("/")
  tab.click(css("#lane-surgery button"))
  log = replication.invent_week(4).log.filter(sent => sent.system == :schedule)
  slow = log.first_where(sent => sent.ended - sent.taken > 60) else panic("the storm slowed one")
  before = log.last_where(sent => sent.taken < slow.taken) else panic("one came before it")

  tab.type("Moment of failure", "{slow.taken + 40}")
  expect text(tab, "#lane-schedule .age") == "{clock.duration(slow.taken + 40 - before.taken)} old"
  expect text(tab, "#lane-schedule .readout small") == "2 copies on the way"
  expect text(tab, "#lane-schedule .badge") == "stalest" and tab.count(css(".systems .badge")) == 1
  expect (tab.attribute(css("#lane-schedule .arrived"), "d") else "").contains(
    "M{slow.taken} 0L{slow.ended} 2"
  )
}

test "a hidden system loses its lane, and still holds its service back" {
  tab = open_tab("/")
  tab.click(css("#lane-surgery button"))
  before = text(tab, "#lane-surgery")
  tab.click("Hide Surgery schedule")
  expect tab.count(css(".systems .lane")) == 2 and tab.count(css(".systems .badge")) == 0
  expect text(tab, "#still-counted") == "Out of view, and still counted: Surgery schedule"
  expect text(tab, "#lane-surgery") == before
}

test "each system has its own sawtooth" {
  tab = open_tab("/?service=surgery")
  expect tab.count(css("#lane-schedule .excess.via-microwave")) == 1
  expect tab.count(css("#lane-blood .excess.via-microwave")) == 0
}
