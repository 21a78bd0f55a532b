import test_tabs { BrowserTab, css, open_tab, role }
import ../testing/gestures { add_repair, enter_repair, friday_address }
import ../testing/reading { text }

with test_tabs

fn repairs(tab: BrowserTab) -> List<Text> {
  tab.texts(css("#plan td:nth-child(-n+3)")).chunks(3).map(cells => cells.join(", "))
}

test "repairs are listed as they're added, and removed singly or together" {
  tab = open_tab(friday_address)
  add_repair(tab, "Bedside monitors", "Metro fiber", "12")
  add_repair(tab, "Patient index", "Microwave", " 20 ")
  add_repair(tab, "Bedside monitors", "Internet VPN", "240")
  tab.click("Remove Bedside monitors over Internet VPN")
  expect repairs(tab)
    == ["Bedside monitors, Metro fiber, 12 min", "Patient index, Microwave, 20 min"]
  expect tab.address() == "{friday_address}&plan=monitors-fiber-12.index-microwave-20"
  expect tab.is_visible("Extra copies are assumed to slow no other copy.")
  tab.click("Remove all repairs")
  expect repairs(tab).is_empty() and tab.address() == friday_address
}

test "the form offers each system's own interval, and keeps the link that was chosen" {
  tab = open_tab(friday_address)
  tab.click("Add a repair")
  tab.type("Over the link", "Imaging trunk")
  for system in System.all {
    tab.type("Send extra copies of", system.label)
    expect tab.value("Minutes between copies") == "{system.interval}"
  }

  tab.click("Add to the plan")
  expect repairs(tab) == ["Insurance claims, Imaging trunk, 150 min"]
}

test "an address's bad repairs are dropped, and a bad interval is refused and changes nothing" {
  tab = open_tab(
    "{friday_address}&plan=monitors-vpn-4.ghost-vpn-10.monitors-fiber-30.monitors-fiber-12.index-vpn-241.orders"
  )
  tab.click("Add a repair")
  enter_repair(tab, "Bedside monitors", "Metro fiber", each("4", "241", "7.5", ""))
  expect tab.texts(css("dialog [role=alert]"))
    == ["The interval has to be a whole number of minutes, from 5 to 240."]
  tab.click("Cancel")
  expect repairs(tab) == ["Bedside monitors, Metro fiber, 12 min"]
  tab.click("Copy link")
  expect (tab.copied() else "").ends_with("{friday_address}&plan=monitors-fiber-12")
  tab.click("Remove Bedside monitors over Metro fiber")
  expect tab.address() == friday_address
}

test "a ninth repair is refused, and a replacement isn't" {
  tab = open_tab("{friday_address}&plan={System.all[..8].map(it => "{it.name}-vpn-10").join(".")}")
  before = repairs(tab)
  add_repair(tab, "Patient records", "Microwave", "60")
  expect tab.texts(css("dialog [role=alert]"))
    == ["A plan can have up to 8 repairs. Remove one to make room."]
  expect repairs(tab) == before

  tab.type("Over the link", "Internet VPN")
  expect tab.count(css("dialog [role=alert]")) == 0
  expect tab.has_text(
    css("dialog"),
    "This replaces the plan's repair over Internet VPN every 10 min.",
  )
  tab.click("Add to the plan")
  expect repairs(tab) == ["Patient records, Internet VPN, 60 min"] + before[1..]
}

test "a plan isn't a filter, and outlasts clearing them, another week and a reload" {
  tab = open_tab("{friday_address}&hide=index&service=surgery&plan=index-microwave-20")
  expect repairs(tab) == ["Patient index, Microwave, 20 min"]
  tab.click("Clear filters")
  expect tab.is_disabled("Clear filters")
  tab.type("Invented week", "Invented week 5")
  tab.reload()
  expect repairs(tab) == ["Patient index, Microwave, 20 min"]
  expect tab.address() == "/?week=5&from=0&to=10080&plan=index-microwave-20"
}

test "changing the plan leaves the pin and either table's page alone" {
  tab = open_tab("{friday_address}&at=6000&plan=index-microwave-20")
  tab.click(each("Missed targets", "Transfer log"))
  tab.click("Page 2")
  before = text(tab, "#moment, #details")
  add_repair(tab, "Bedside monitors", "Metro fiber", "12")
  expect text(tab, "#moment, #details") == before
  tab.click("Remove Patient index over Microwave")
  expect text(tab, "#moment, #details") == before
  tab.click("Remove all repairs")
  expect text(tab, "#moment, #details") == before and tab.address() == "{friday_address}&at=6000"
}

test "typing a system's initial in the form runs no shortcut" {
  set_time_limit(120s)
  tab = open_tab(friday_address)
  tab.click("Add a repair")
  tab.press_in("Send extra copies of", each("i", "s", "p"))
  tab.press("escape")
  expect tab.count(css("dialog")) == 0 and tab.address() == friday_address
}

test "the form starts with the ranking's first system, or else with the first of all" {
  (address, fields) = each(
    ("/", "monitors microwave 12"),
    ("/?hide=monitors", "schedule microwave 30"),
    ("/?service=billing", "records fiber 10"),
  )

  tab = open_tab(address)
  tab.click("Add a repair")
  labels = ["Send extra copies of", "Over the link", "Minutes between copies"]
  expect labels.map(label => tab.value(label)).join(" ") == fields
}
