import test_tabs { css, open_tab }
import ../invented/replication
import ../oracle { friday, saturday }

with test_tabs

test "the log lists the selection's transfers, sorts them, and downloads them all" {
  tab = open_tab("/")
  tab.click(css("#lane-surgery button"))
  tab.click("Metro fiber")
  tab.click("Transfer log")
  log = replication.invent_week(4).log.filter(
    sent => sent.system is :schedule | :blood and sent.taken < saturday and sent.ended >= friday
  )
  expect tab.texts(css("#details td"))[..6] == cells(log[0])

  for _ in 0..2 { tab.click("On the way") }
  expect tab.texts(css("#details td"))[..6] == cells(log.sorted_by(it => it.taken - it.ended)[0])

  tab.click("Download CSV")
  expect tab.downloads().map(file => file.text().lines().size) == [log.size + 1]
}

fn cells(sent: Transfer) -> List<Text> {
  [
    sent.system.label,
    sent.system.link.label,
    sent.outcome.name,
    clock.day_and_time(sent.taken),
    clock.day_and_time(sent.ended),
    clock.duration(sent.ended - sent.taken),
  ]
}

test "the table and the file have just the selection's transfers, with those that failed" {
  tab = open_tab("/?from=1440&to=2880&hours=15.16&service=imaging&hide=index")
  tab.click("Transfer log")
  (from, to) = (1440 + 15 * 60, 1440 + 17 * 60)
  log = replication.invent_week(4).log
    .filter(sent => sent.system is :images | :reports and sent.taken < to and sent.ended >= from)
  expect log.any(sent => sent.outcome == :failed)
  expect tab.texts(css("#details td")) == log.flat_map(cells)

  tab.click("Download CSV")
  expect tab.downloads()[0].text().lines()[1..].map(line => "{line}") == log.map(sent => {
    [system, link, outcome, taken, ended, _] = cells(sent) else panic("a row has six cells")
    "{system},{link},{taken},{ended},{outcome},{sent.taken},{sent.ended}"
  })
}
