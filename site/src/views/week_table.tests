import test_tabs { BrowserTab, becomes_true, css, open_tab, wait }
import ../testing/reading { summary_totals, table_rows, text }
import ../testing/steps { Step, take_step }
import ../testing/oracle { Selection }
import ../testing/plan_oracle
import ../plans/plan { Repair }

with test_tabs

fn totals(tab: BrowserTab) -> List<Text> { tab.texts(css("#week-totals dd")) }

fn is_blank(tab: BrowserTab) -> Bool {
  tab.texts(css("#week-totals dd, #details td:not(:first-child)")).all(cell => cell == "…")
}

fn finish(tab: BrowserTab) {
  expect becomes_true(5s, () => not tab.has_text(css("#details"), "…"))
}

fn open_weeks(address: Str) -> BrowserTab {
  tab = open_tab(address)
  tab.click("All weeks")
  finish(tab)
  tab
}

test "all the weeks are totaled for the chosen hours and service, and one opens whole" {
  set_time_limit(120s)
  tab = open_weeks("/?week=4&from=5760&to=7200&plan=monitors-fiber-12.cabinets-vpn-15")
  expect (table_rows(tab)[0], table_rows(tab)[3])
    == ("Week 1 2,047 1,778 269", "Week 4 2,572 2,118 454")
  expect totals(tab) == ["129,450", "110,541", "18,909"]
  expect tab.texts(css("#details td:first-child")) == List.filled_by(52, it => "Week {it + 1}")

  for target in ["#lane-pharmacy button", "#hour-1", "#hour-2"] { tab.click(css(target)) }
  finish(tab)
  expect totals(tab) == ["10,256", "2,107", "8,149"]

  tab.click("Week 52")
  expect tab.address()
    == "/?week=52&from=0&to=10080&hours=1.2&service=pharmacy&plan=monitors-fiber-12.cabinets-vpn-15"
  expect summary_totals(tab) == ["173", "21", "152"]
  expect table_rows(tab)[51] == "Week 52 173 21 152"
}

test "without a plan, the weeks give just what happened" {
  set_time_limit(120s)
  tab = open_weeks("/")
  expect totals(tab) == ["129,450"] and table_rows(tab)[3] == "Week 4 2,572"
  expect tab.count(css(".planned")) == 0
}

test "the weeks agree with the log, whatever the span is and whatever is out of view" {
  set_time_limit(120s)
  tab = open_weeks("/?from=0&to=30&hours=9.10.15&service=imaging&hide=images&plan=images-fiber-45")
  plan = [Repair { system: :images, link: :fiber, interval: 45 }]
  for week in [1, 17, 38, 52] {
    chosen = Selection { week, from: 0, to: 10_080, hours: [9, 10, 15], service: :imaging }
    (happened, planned) =
      (plan_oracle.misses(chosen, []).size, plan_oracle.misses(chosen, plan).size)
    expect table_rows(tab)[week - 1] == "Week {week} {happened} {planned} {happened - planned}"
  }
}

const changes: List<Step> = [
  :toggle_hour(2),
  :toggle_service(:pharmacy),
  :repair(:cabinets, :vpn, 25),
  :click("Remove all repairs"),
]

test "no figure outlasts its plan or selection" {
  set_time_limit(120s)
  tab = open_weeks("/?plan=cabinets-vpn-15")
  before = totals(tab)
  take_step(tab, each(changes))
  expect is_blank(tab) and tab.is_visible("Working out all 52 weeks…")
  finish(tab)
  expect totals(tab) != before
}

test "changes that come while the weeks are being worked out show only the last one's figures" {
  set_time_limit(120s)
  tab = open_tab("/?plan=monitors-fiber-12.cabinets-vpn-15")
  tab.click("All weeks")
  always(
    () => is_blank(tab) or totals(tab) == ["10,256", "2,107", "8,149"],
    () => {
      for target in ["#lane-pharmacy button", "#hour-1", "#hour-2"] {
        wait(5ms)
        tab.click(css(target))
      }

      finish(tab)
    },
  )
}

test "a new span, or a system out of view, keeps the figures, and only another week ends the pin" {
  set_time_limit(120s)
  tab = open_weeks("/?week=4&from=5760&to=7200&at=6000")
  for target in ["Earlier", "Microwave", "Microwave", "Week 4"] {
    tab.click(target)
    expect totals(tab) == ["129,450"]
  }

  expect tab.address() == "/?week=4&from=0&to=10080&at=6000"
  tab.click("Week 5")
  expect tab.address() == "/?week=5&from=0&to=10080"
}

test "a click anywhere in a week's row opens it, and brings its charts into view" {
  set_time_limit(120s)
  tab = open_weeks("/")
  tab.resize(1280, 600)
  tab.hover("Week 30")
  tab.point_at(css("#details tbody tr:nth-child(30)"), 500.0, 10.0)
  tab.pointer_down()
  tab.pointer_up()
  wait(1s)
  expect tab.address() == "/?week=30&from=0&to=10080"
  expect 0.0 <= tab.bounding_box(css("#span")).y < 600.0
}

test "the weeks stay on one page when they're sorted" {
  set_time_limit(120s)
  tab = open_weeks("/?plan=cabinets-vpn-15")
  tab.click(css("#details th button", text: "Won"))
  won = tab.texts(css("#details td:last-child")).filter_map(cell => cell.replace(",", "").to_int())
  expect won.size == 52 and won == won.sorted()
}

test "opening another week keeps the systems that are out of view" {
  set_time_limit(120s)
  tab = open_weeks("/?week=4&from=5760&to=7200&hide=blood&at=6000")
  tab.click("Week 5")
  expect tab.address() == "/?week=5&from=0&to=10080&hide=blood"
  expect tab.texts(css("#summary .value"))[0] == "3,108"
  expect text(tab, "#out-of-view") == "486 min out of view. They still count."
}
