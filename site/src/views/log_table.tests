import test_tabs { BrowserTab, css, open_tab }
import ../testing/log_checks { cells, download_log, read_file }
import ../testing/oracle { Selection, friday, saturday }
import ../testing/reading { table_rows }

with test_tabs

test "the log lists the selection's transfers, sorts them, and downloads them all" {
  tab = open_tab("/")
  tab.click(css("#lane-surgery button"))
  tab.click("Metro fiber")
  tab.click("Transfer log")
  log = oracle.listed(Selection {
    week: 4,
    from: friday,
    to: saturday,
    service: :surgery,
    hidden: [:records],
  })

  expect tab.texts(css("#details td"))[..6] == cells(log[0])

  for _ in 0..2 { tab.click("On the way") }
  expect tab.texts(css("#details td"))[..6] == cells(log.sorted_by(it => it.taken - it.ended)[0])

  tab.click("Download CSV")
  expect tab.downloads().map(file => file.text().lines().size) == [log.size + 2]
  expect tab.downloads()[0].text().lines()[1] == "Patient records,Metro fiber,,,out of view,,"
}

test "the table and the file have just the selection's transfers, with those that failed" {
  tab = open_tab("/?from=1440&to=2880&hours=15.16&service=imaging&hide=index")
  tab.click("Transfer log")
  (from, to) = (1440 + 15 * 60, 1440 + 17 * 60)
  log = oracle.listed(Selection { week: 4, from, to, service: :imaging, hidden: [:index] })
  expect log.any(sent => sent.outcome == :failed)
  expect tab.texts(css("#details td")) == log.flat_map(cells)

  lines = download_log(tab).lines()
  expect lines[1] == "Patient index,Metro fiber,,,out of view,,"
  expect lines[2..].map(line => "{line}") == log.map(sent => {
    [system, link, outcome, taken, ended, _] = cells(sent) else panic("a row has six cells")
    "{system},{link},{taken},{ended},{outcome},{sent.taken},{sent.ended}"
  })
}

fn open_log(address: Str) -> BrowserTab {
  tab = open_tab(address)
  tab.click("Transfer log")
  tab
}

fn column(tab: BrowserTab, number: Int) -> List<Text> {
  tab.texts(css("#details td:nth-child({number})"))
}

test "the log has the copy that a service would recover to, though it arrived before the span" {
  tab = open_log("/?week=4&from=2400&to=2460&service=imaging&hide=index.reports")
  expect table_rows(tab) == [
    "Image archive Imaging trunk arrived Tue 13:03 Tue 13:26 23 min",
    "Image archive Imaging trunk failed Tue 16:03 Tue 16:37 34 min",
  ]
}

test "a whole week's log begins with last Sunday's copies, and its file gives the page's total" {
  set_time_limit(120s)
  tab = open_log("/?week=4&from=0&to=10080")
  tab.click("Download CSV")
  file = tab.downloads()[0].text()
  expect oracle.losses_in(read_file(file), 0, clock.week).count(it => it.loss > it.service.target)
    == 2572
  expect tab.texts(css("#summary .value"))[0] == "2,572"
  expect tab.is_visible("1–10 of 6,582") and file.lines().size == 6583
  expect table_rows(tab)[0]
    == "Insurance claims Internet VPN arrived last Sun 22:05 last Sun 22:41 36 min"
  expect file.lines()[1]
    == "Insurance claims,Internet VPN,last Sun 22:05,last Sun 22:41,arrived,-115,-79"
}

test "each chosen hour has its own copy to recover to, and those in between aren't listed" {
  tab = open_log("/?week=4&from=5760&to=7200&hours=3.14&service=billing&hide=index.bookings")
  expect column(tab, 1) == List.filled(4, "Insurance claims")
  expect column(tab, 4) == ["Thu 23:35", "Fri 02:05", "Fri 12:05", "Fri 14:35"]
}

test "the copy to recover to is the newest that has arrived, and not the last to arrive" {
  tab = open_log("/?week=4&from=6734&to=6764&service=intensive_care&hide=records.orders")
  expect column(tab, 1) == List.filled(4, "Bedside monitors")
  expect column(tab, 4) == ["Fri 15:21", "Fri 16:09", "Fri 16:21", "Fri 16:33"]
}

const headings = "system,link,taken,ended,outcome,taken_minute,ended_minute"

fn note(tab: BrowserTab) -> List<Text> { tab.texts(css("#not-listed")) }

test "the log names a system that's out of view, until it's brought back" {
  tab = open_log("/?week=4&from=5760&to=7200&service=intensive_care&hide=monitors")
  expect note(tab) == ["Out of view, and not listed: Bedside monitors"]
  expect tab.is_visible("1–10 of 290")
  lines = download_log(tab).lines()
  expect lines.size == 292
    and lines[..3] == [
      headings,
      "Bedside monitors,Microwave,,,out of view,,",
      "Medication orders,Metro fiber,Thu 23:54,Thu 23:56,arrived,5754,5756",
    ]

  tab.click("Remove: Bedside monitors")
  expect note(tab).is_empty() and download_log(tab).lines().size == 1 + 400
}

test "it names them in alphabetical order, and only if the service relies on them" {
  tab = open_log("/?week=4&from=5760&to=7200&hide=triage.blood")
  expect note(tab) == ["Out of view, and not listed: Blood bank, Triage board"]
  lines = download_log(tab).lines()
  expect lines.size == 3 + 793
    and lines[..3] == [
      headings,
      "Blood bank,Internet VPN,,,out of view,,",
      "Triage board,Microwave,,,out of view,,",
    ]

  tab.click(css("#lane-billing button"))
  expect note(tab).is_empty() and download_log(tab).lines().size == 1 + 109
}

test "it names them when no transfer is left to list" {
  tab = open_log("/?week=4&from=5760&to=7200&service=intensive_care&hide=monitors.records.orders")
  expect download_log(tab).lines() == [
    headings,
    "Bedside monitors,Microwave,,,out of view,,",
    "Medication orders,Metro fiber,,,out of view,,",
    "Patient records,Metro fiber,,,out of view,,",
  ]
}

test "it names none when no minute is counted" {
  tab = open_log("/?week=4&from=5760&to=5880&hours=9&hide=monitors")
  expect note(tab).is_empty() and download_log(tab).lines() == [headings]
}

test "the file is named for its week, and is the same however the table is sorted" {
  tab = open_log("/?week=38&from=0&to=10080&service=imaging&hide=index&plan=images-fiber-60")
  file = download_log(tab)
  expect tab.downloads()[0].name == "transfers-week-38.csv"
  expect file.lines()[..2] == [headings, "Patient index,Metro fiber,,,out of view,,"]
  expect file.lines().size == 2 + 507 and read_file(file).size == 507
  tab.click("On the way")
  expect download_log(tab) == file
}
