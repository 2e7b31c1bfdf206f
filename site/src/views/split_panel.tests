import test_tabs { css, open_tab, wait }
import ../players { go_to_place, text_of }

with test_tabs

test "a log is only split once the player agrees" {
  tab = open_tab("/")
  tab.click("Split")
  tab.click("Cancel")
  expect tab.is_visible("Thump")

  tab.click("Split")
  tab.click("Split it")
  expect text_of(tab, "aside h2") == "Grandmother’s oak, split"
  tab.click("Back to the stack")
  expect text_of(tab, "aside h2") == "A new log"
}

test "a log that's split as soon as it's drilled holds nothing but its plugs" {
  tab = open_tab("/")
  go_to_place(tab, 4)
  tab.click("Drill and plug")
  tab.click("Thump")
  tab.click("Split")
  tab.click("Split it")

  // Eight plugs of six bits are 48 bits in 1024.
  expect text_of(tab, "#shares b") == "5%|0%|0%|0%|95%"
  expect text_of(tab, "#dots") == "0 dots"
  expect text_of(tab, "#life") == "It never fruited. You startled it for nothing 1 time."
}
