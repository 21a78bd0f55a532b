import test_tabs { css, open_tab }

with test_tabs

test "the help opens and closes" {
  tab = open_tab("/")
  tab.press("?")
  expect tab.count(css("dialog ul:first-of-type li")) == 4
  expect tab.has_text(css("dialog dl"), "Unpin") and tab.texts(css("dialog kbd")).has("U")
  tab.press("escape")
  expect tab.count(css("dialog li")) == 0
}

test "the help says how finely loss is measured" {
  tab = open_tab("/")
  tab.click("How it works")
  expect tab.has_text(css("dialog"), "Loss is measured at each whole minute")
  expect tab.has_text(css("dialog"), "between two minutes could lose up to a minute more")
}

test "the help explains a plan" {
  tab = open_tab("/")
  tab.click("How it works")
  expect tab.count(css("dialog ul:last-of-type li")) == 6
  for words in [
    "up to eight repairs",
    "assumed to slow no other copy",
    "Worth",
    "Link time",
    "All weeks",
  ] {
    expect tab.has_text(css("dialog"), words)
  }
}
