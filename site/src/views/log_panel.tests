import test_tabs { css, open_tab, wait }
import ../players { go_to_place, text_of }

with test_tabs

test "a log that has just been drilled rings, and has no food" {
  tab = open_tab("/")
  go_to_place(tab, 2)
  tab.click("Drill and plug")
  tab.click("Knock at bottom 2")
  expect text_of(tab, ".notice") == "A clear ring of untouched wood, with no food to speak of."
  expect text_of(tab, "#estimate strong") == "about 0 dots"
}

test "a sixth knock is refused, a repeated one is free, and next month brings five more" {
  tab = open_tab("/")
  for number in [1, 2, 2, 3, 4] { tab.click("Knock at top {number}") }
  expect text_of(tab, "#knocks") == "1 left this month"
  tab.click("Knock at top 5")
  tab.click("Knock at top 6")
  expect text_of(tab, ".notice") == "You’ve used this month’s knocks on this log."
  expect tab.attribute("Knock at top 6", "data-tip") is none

  tab.click("Wait a month")
  expect text_of(tab, "#knocks") == "5 left this month"
  expect text_of(tab, "#estimate").starts_with("Press the bark")
  expect (tab.attribute("Knock at top 5", "data-tip") else "").starts_with("April, year 1: ")
}
