import test_tabs { BrowserTab, becomes_true, css, open_tab, wait }
import ./bookmark
import ./testing/chart_checks { expect_charts }
import ./testing/figure_checks { expect_figures }
import ./testing/log_checks { expect_log }
import ./testing/oracle { Selection }
import ./testing/plan_checks { expect_plan }
import ./testing/reading { summary_totals, text }

with test_tabs

test "the page has a lane for each service" {
  tab = open_tab("/")
  expect tab.texts(css(".service .name strong"))
    == ["Intensive care", "Emergency", "Surgery", "Pharmacy", "Laboratory", "Imaging", "Billing"]
}

test "README.md's example runs as it's shown" {
  tab = open_tab("/")
  tab.click("Storm")
  expect text(tab, "#span") == "Fri 11:00 to 18:00" and summary_totals(tab) == ["959"]
  expect tab.texts(css("#ranking tbody tr"))[0] == "Bedside monitors 244 244"

  tab.click("Repair Bedside monitors")
  tab.type("Over the link", "Metro fiber")
  tab.click("Add to the plan")
  expect summary_totals(tab) == ["959", "715", "244"]
  expect tab.address() == "/?week=4&from=6420&to=6840&plan=monitors-fiber-12"

  tab.click("Download ranking")
  expect tab.downloads()[0].name == "ranking-week-4.csv"
  expect tab.downloads()[0].text().lines() == [
    "Week 4,Fri 11:00 to 18:00,All hours",
    "System,Intensive care,Emergency,Surgery,Pharmacy,Laboratory,Imaging,Billing,Minutes,Alone,With plan",
    "Bedside monitors,244,0,0,0,0,0,0,244,244,0",
    "Surgery schedule,0,0,236,0,0,0,0,236,236,236",
    "Triage board,0,233,0,0,0,0,0,233,233,233",
    "Lab results,0,0,0,0,214,0,0,214,214,214",
    "Image archive,0,0,0,0,0,24,0,24,24,24",
    "Pathology slides,0,0,0,0,7,0,0,7,7,7",
    "Medication orders,1,0,0,0,0,0,0,1,1,1",
    "Total,245,233,236,0,221,24,0,959,,715",
  ]
}

test "the page fits a phone, a tablet and a laptop" {
  tab = open_tab("/?from=0&to=10080&service=laboratory&hide=blood.triage")
  for width in [360, 768, 1280] {
    tab.resize(width, 800)
    expect not tab.overflows_horizontally(css("html"))
  }
}

test "so do the ranking, the plan and all the weeks, with none scrolling sideways" {
  set_time_limit(120s)
  tab = open_tab(
    "/?from=0&to=10080&hide=blood&plan={each("", "monitors-fiber-12.reports-trunk-240")}"
  )
  tab.click("All weeks")
  wait(1s)
  for width in [360, 720, 768, 1280] {
    tab.resize(width, 800)
    for box in ["html", "#ranking .ranks", "#plan .listing", "#details .weeks"] {
      if box == "#plan .listing" and not tab.is_visible("Remove all repairs") { continue }
      expect not tab.overflows_horizontally(css(box))
    }
  }
}

test "the week's first and last half hours can be shown" {
  for address in [
    "/?from=0&to=30&at=0&service=billing", "/?from=10050&to=10080&at=10080&service=billing",
  ] {
    tab = open_tab(address)
    tab.click("Transfer log")
    expect tab.is_visible("of 30 service minutes") and tab.count(css(".readout")) == 10
    expect tab.is_visible("No target was missed in this selection.")
  }
}

// Brings the page to rest, and returns the selection that its address then holds.
fn settle(tab: BrowserTab) -> Selection {
  tab.press("escape")
  if tab.is_visible("Pause") { tab.click("Pause") }
  tab.click("Missed targets")
  wait(1s)

  // A toast can lie over the table's page buttons until it fades.
  expect becomes_true(30s, () => not tab.has_text(css("body"), "Copied a link"))

  mark = bookmark.parse(tab.address().cut('?').1 else "")
  period = mark.filter.period
  Selection {
    week: mark.week,
    from: period.span.from,
    to: period.span.to,
    hours: period.hours.map(hour => Int(hour)),
    service: mark.filter.service,
    hidden: mark.filter.hidden,
    plan: mark.plan.repairs,
  }
}

test "random use breaks nothing, and leaves every figure and chart true" {
  set_time_limit(480s)
  tab = open_tab("/")
  for _ in 0..10 {
    tab.run_random_steps(15)
    chosen = settle(tab)
    expect_figures(tab, chosen, any_order: true)
    expect_charts(tab, chosen)
    expect_log(tab, chosen)
    expect_plan(tab, chosen)
  }
}
