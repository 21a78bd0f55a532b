import test_tabs { css, open_tab }

with test_tabs

test "the page has a lane for each service" {
  tab = open_tab("/")
  expect tab.texts(css(".service .name strong"))
    == ["Intensive care", "Emergency", "Surgery", "Pharmacy", "Laboratory", "Imaging", "Billing"]
}

test "the page fits a phone, a tablet and a laptop" {
  tab = open_tab("/?from=0&to=10080&service=laboratory&hide=blood.triage")
  for width in [360, 768, 1280] {
    tab.resize(width, 800)
    expect not tab.overflows_horizontally(css("html"))
  }
}

test "the week's first and last half hours can be shown" {
  for address in [
    "/?from=0&to=30&at=0&service=billing", "/?from=10050&to=10080&at=10080&service=billing",
  ] {
    tab = open_tab(address)
    tab.click("Transfer log")
    expect tab.is_visible("of 30 service minutes") and tab.count(css(".readout")) == 10
    expect tab.is_visible("No target was missed in this selection.")
  }
}

test "random use breaks nothing" {
  set_time_limit(240s)
  open_tab("/").run_random_steps(150)
}
