// Reads the ranking's file back, and compares it with the oracle's minutes.
import test_tabs { BrowserTab }
import ./oracle { Exposed, Selection }
import ../rules/clock
import ../rules/network { System }

// `ranked` has the systems that the ranking should show, in its opening order.
pub fn expect_ranking_file(
  tab: BrowserTab,
  chosen: Selection,
  ranked: [System],
  misses: [Exposed],
  planned: [Exposed],
) {
  expect tab.is_disabled("Download ranking") == chosen.counted_minutes().is_empty()
  if chosen.counted_minutes().is_empty() { return }

  hours = chosen.hours.sorted().map(hour => hour.zero_pad(2)).join(" ")
  services = chosen.services().map(it => "{it.label}").join(",")
  var expected = "Week {chosen.week},{clock.range_label(chosen.from, chosen.to)},"
  expected += if hours.is_empty() { "All hours\r\n" } else { "Hours {hours}\r\n" }
  expected += "System,{services},Minutes,Alone"
  expected += if chosen.plan.is_empty() { "\r\n" } else { ",With plan\r\n" }
  for system in ranked {
    alone = misses.count(it => it.system == system and it.next_oldest <= it.service.target)
    expected += "{system.label},{figures(chosen, [system], misses, "{alone}", planned)}"
  }

  if (misses + planned).any(it => chosen.hidden.has(it.system)) {
    expected += "Out of view,{figures(chosen, chosen.hidden, misses, "", planned)}"
  }

  expected += "Total,{figures(chosen, System.all, misses, "", planned)}"

  tab.click("Download ranking")
  file = tab.downloads().last() else panic("a file was downloaded")
  expect file.name == "ranking-week-{chosen.week}.csv"
  expect file.text() == expected
}

fn figures(
  chosen: Selection,
  systems: [System],
  misses: [Exposed],
  alone: Str,
  planned: [Exposed],
) -> Text {
  own = misses.filter(it => systems.has(it.system))
  by_service = chosen.services().map(service => "{own.count(it => it.service == service)}")
  with_plan = if chosen.plan.is_empty() {
    ""
  } else {
    ",{planned.count(it => systems.has(it.system))}"
  }

  "{by_service.join(",")},{own.size},{alone}{with_plan}\r\n"
}
