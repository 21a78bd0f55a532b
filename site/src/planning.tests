// Plans whose figures are known. A pair of figures gives what happened, and then the figure with
// the plan.
import test_tabs { BrowserTab, css, open_tab }
import ./testing/gestures { add_repair, friday_address }
import ./testing/reading { summary_totals, text }

with test_tabs

fn lane_score(tab: BrowserTab, name: Str) -> List<Text> {
  tab.texts(css("#lane-{name} :is(.missed, .name small, .planned.score)"))
}

fn lane_loss(tab: BrowserTab, name: Str) -> List<Text> {
  tab.texts(css("#lane-{name} :is(.readout strong, .planned.loss)"))
}

// Returns each repair's Worth and Link time.
fn repairs(tab: BrowserTab) -> List<Text> { tab.texts(css("#plan td.planned")) }

// Each row has a system, its minutes, its "Alone" and its minutes with the plan.
fn ranking(tab: BrowserTab) -> List<Text> { tab.texts(css("#ranking tbody tr")) }

test "a second link for the monitors rides out the storm, and a third adds nothing" {
  tab = open_tab(friday_address)
  tab.click("Repair Bedside monitors")
  tab.type("Over the link", "Metro fiber")
  expect tab.value("Minutes between copies") == "12"
  tab.click("Add to the plan")
  expect summary_totals(tab) == ["1,018", "774", "244"]
  expect lane_score(tab, "intensive_care")
    == ["248 min", "Target 20 min · peak 1 h 44 min", "With plan 4 min · peak 22 min"]
  expect text(tab, "#moment strong") == "Fri 15:05"
  expect lane_loss(tab, "intensive_care") == ["1 h 44 min lost", "With plan 11 min lost"]
  expect repairs(tab) == ["244 min", "360 min"]

  add_repair(tab, "Bedside monitors", "Internet VPN", "12")
  expect repairs(tab) == ["0 min", "360 min", "0 min", "450 min"]
  expect summary_totals(tab) == ["1,018", "774", "244"]
}

test "copying more often through the storm does little" {
  tab = open_tab("{friday_address}&plan=monitors-microwave-5")
  expect summary_totals(tab) == ["1,018", "1,015", "3"]
  expect lane_score(tab, "intensive_care")[2] == "With plan 245 min · peak 1 h 26 min"
  expect repairs(tab) == ["3 min", "965 min"]
}

test "a repair can pass the blame to another system, until that's repaired too" {
  tab = open_tab("/?week=4&from=8640&to=10080&service=intensive_care&plan=orders-microwave-10")
  expect summary_totals(tab) == ["66", "63", "3"]
  expect ranking(tab) == ["Medication orders 61 3 0", "Patient records 5 3 63"]
  add_repair(tab, "Patient records", "Microwave", "10")
  expect summary_totals(tab) == ["66", "0", "66"]
  expect (repairs(tab)[0], repairs(tab)[2]) == ("63 min", "63 min")
}

test "spoiled copies fail over any link, and the download has no extra copies" {
  tab = open_tab("/?week=4&from=1440&to=2880&service=imaging&plan=images-fiber-30")
  expect summary_totals(tab) == ["260", "145", "115"]
  tab.type("Moment of failure", "{1440 + 17 * 60 + 55}")
  expect lane_loss(tab, "imaging") == ["4 h 52 min lost", "With plan 4 h 25 min lost"]
  tab.press(".")
  expect lane_loss(tab, "imaging") == ["4 h 53 min lost", "With plan 31 min lost"]

  for target in ["Transfer log", "Download CSV", "Remove all repairs", "Download CSV"] {
    tab.click(target)
  }

  expect tab.downloads()[0].text() == tab.downloads()[1].text()
  expect summary_totals(tab) == ["260"] and tab.count(css(".planned")) == 0
}

test "a repair of a system that's out of view still works" {
  tab = open_tab("/?week=4&from=0&to=10080&hide=index.orders&plan=index-microwave-20")
  expect summary_totals(tab) == ["2,572", "2,480", "92"]
  expect text(tab, "#out-of-view") == "461 min out of view. They still count. With plan, 323 min."
  expect repairs(tab)[0] == "92 min"
  tab.click("Clear filters")
  expect summary_totals(tab) == ["2,572", "2,480", "92"]
  expect ranking(tab).has("Patient index 391 314 222")
}

test "a system that's responsible only with the plan gets a row, or is counted as out of view" {
  tab = open_tab("/?week=38&from=0&to=10080&service=imaging&plan=images-fiber-60")
  expect summary_totals(tab) == ["268", "141", "127"]
  expect ranking(tab) == ["Image archive 268 267 140", "Patient index 0 0 1"]

  tab.click("Hide Image archive")
  expect ranking(tab) == ["Patient index 0 0 1"] and tab.count(css("#ranking .bar")) == 0
  tab.click("Remove: Image archive")
  tab.click("Hide Patient index")
  expect ranking(tab) == ["Image archive 268 267 140"]
  expect text(tab, "#out-of-view") == "0 min out of view. They still count. With plan, 1 min."
}

test "a ranking that was sorted by the plan's minutes is in its usual order once the plan goes" {
  tab = open_tab("{friday_address}&plan=monitors-fiber-12")
  tab.click(css("#ranking th button", text: "With plan"))
  expect ranking(tab)[0] == "Bedside monitors 244 244 0"
  tab.click("Remove all repairs")
  expect ranking(tab) == ranking(open_tab(friday_address))
}
