// Reads the transfer log back from the page and from its file.
import test_tabs { BrowserTab, css }
import ../invented/replication
import ./oracle { Selection }
import ../rules/clock
import ../rules/network { System }
import ../rules/transfers { Outcome, Transfer }

// This begins and ends with the table of missed targets showing.
pub fn expect_log(tab: BrowserTab, chosen: Selection) {
  tab.click("Transfer log")
  file = download_log(tab)
  in_file = read_file(file)
  expect_none_left_out_silently(tab, file, chosen)
  expect_restore_points(in_file, chosen)

  listed = oracle.listed(chosen)
  expect in_file == listed
  if listed.is_empty() {
    expect tab.is_visible("No transfer is in view.")
  } else {
    first_page = listed[..min(listed.size, 10)]
    expect tab.texts(css("#details td")) == first_page.flat_map(cells)
    expect tab.is_visible("1–{first_page.size} of {listed.size.with_commas()}")
  }

  tab.click("Missed targets")
}

pub fn download_log(tab: BrowserTab) -> Text {
  tab.click("Download CSV")
  tab.downloads().last()?.text() else panic("a file was downloaded")
}

// Whichever of the selection's systems has no transfer in the file is named there and on the page,
// and no other is.
fn expect_none_left_out_silently(tab: BrowserTab, file: Str, chosen: Selection) {
  in_file = read_file(file)
  is_counted = not chosen.counted_minutes().is_empty()
  left_out = Selection { ..chosen, hidden: [] }.covered_systems()
    .filter(system => is_counted and not in_file.any(sent => sent.system == system))
    .sorted_by(system => system.label)

  names = left_out.map(system => system.label).join(", ")
  expect tab.texts(css("#not-listed"))
    == if left_out.is_empty() { [] } else { ["Out of view, and not listed: {names}"] }

  lines = file.lines()
  expect lines.size == 1 + left_out.size + in_file.size
  for row, system in left_out {
    expect lines[1 + row] == "{system.label},{system.link.label},,,out of view,,"
  }
}

fn expect_restore_points(in_file: [Transfer], chosen: Selection) {
  log = replication.invent_week(chosen.week).log.filter(sent => sent.taken < chosen.to)
  for system in chosen.covered_systems() {
    from_file = in_file.filter(sent => sent.system == system)
    from_log = log.filter(sent => sent.system == system)
    for minute in chosen.counted_minutes() {
      expect oracle.age(from_file, minute) == oracle.age(from_log, minute)
    }
  }
}

pub fn cells(sent: Transfer) -> List<Text> {
  [
    sent.system.label,
    sent.system.link.label,
    sent.outcome.name,
    clock.day_and_time(sent.taken),
    clock.day_and_time(sent.ended),
    clock.duration(sent.ended - sent.taken),
  ]
}

// Returns the transfers that the file lists.
pub fn read_file(file: Str) -> List<Transfer> {
  file.lines()[1..].filter(line => not line.contains(",out of view,")).map(line => {
    [label, _, _, _, outcome, taken, ended] = line.split(',').list() else panic("a row has 7 cells")
    Transfer {
      system: System.all.first_where(it => it.label == label) else panic("no such system"),
      taken: taken.to_int() else panic("a minute is a number"),
      ended: ended.to_int() else panic("a minute is a number"),
      outcome: Outcome.from_name(outcome) else panic("no such outcome"),
    }
  })
}
