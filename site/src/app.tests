import test_tabs { css, open_tab }

with test_tabs

test "the page has a lane for each service" {
  tab = open_tab("/")
  expect tab.texts(css(".service .name strong"))
    == ["Intensive care", "Emergency", "Surgery", "Pharmacy", "Laboratory", "Imaging", "Billing"]
}

test "the page fits a phone, a tablet and a laptop" {
  tab = open_tab("/?from=0&to=10080&service=laboratory&hide=blood.triage")
  for width in [360, 768, 1280] {
    tab.resize(width, 800)
    expect not tab.overflows_horizontally(css("html"))
  }
}
