import test_tabs { css, open_tab }

with test_tabs

test "waiting moves the calendar on" {
  tab = open_tab("/")
  expect tab.texts(css("#date")) == ["April, year 1"]
  tab.click("Wait a month")
  expect tab.texts(css("#date")) == ["May, year 1"]
  expect tab.attribute(css(".months"), "aria-label") == "31 months left"
}
