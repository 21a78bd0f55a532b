import test_tabs { css, open_tab }

with test_tabs

test "the page has a lane for each service" {
  tab = open_tab("/")
  expect tab.texts(css(".service .name strong"))
    == ["Intensive care", "Emergency", "Surgery", "Pharmacy", "Laboratory", "Imaging", "Billing"]
}
