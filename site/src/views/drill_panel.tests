import test_tabs { css, open_tab }
import ../helpers/pixels { brightness_at }
import ../helpers/presses { go_to_place, text_of }

with test_tabs

test "a log is drilled in the chosen timber and pattern, and takes its place" {
  tab = open_tab("/")
  go_to_place(tab, 3)
  tab.click("Oak")
  tab.click("End guard")
  tab.click("Drill and plug")
  expect text_of(tab, ".place-name small")
    == "20 months old|Room for a log|Just drilled|Room for a log"
  expect tab.has_text(css("[role=tab][aria-selected=true]"), "Oak")
  expect not tab.is_visible("Drill and plug")

  // There's wax at the first hole along the top, and dark bark at the second.
  expect brightness_at(tab, 116.0, 395.0) > 160 and brightness_at(tab, 164.0, 395.0) < 150
}

test "a plug has to come out before a ninth hole can be drilled" {
  tab = open_tab("/")
  go_to_place(tab, 2)
  tab.click("Hole at top 1")
  expect text_of(tab, ".notice") == "All eight plugs are in. Take one out to move it."
  expect tab.attribute("Hole at top 1", "aria-pressed") == "false"

  tab.click("Hole at top 2")
  expect text_of(tab, "#plugs") == "1 plug left"
  tab.click("Hole at top 1")
  expect tab.attribute("Hole at top 1", "aria-pressed") == "true"
  expect text_of(tab, "#about-pattern").starts_with("Your own pattern")
}

test "a log with no plugs can't be drilled" {
  tab = open_tab("/")
  go_to_place(tab, 2)
  for number in [2, 6, 10, 14] {
    tab.click("Hole at top {number}")
    tab.click("Hole at bottom {number + 1}")
  }

  expect text_of(tab, "#plugs") == "8 plugs left"
  expect tab.is_disabled("Drill and plug")
}
