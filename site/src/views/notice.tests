import test_tabs
import ../players { open_still, take_order, text_of }
import ../rules/record { Record }

with test_tabs

test "a new player is warned that a soak is surer, in time to fill May's order" {
  set_time_limit(2m)
  (button, crop, purse) = each(("Soak", "2,754 g", "77"), ("Thump", "1,946 g", "−16"))
  tab = open_still(Record { seed: 0, rules: 3 })
  for spot in ["top 2", "bottom 4", "top 6"] { tab.click("Knock at {spot}") }
  tab.click("Weigh")
  expect text_of(tab, "#forecast").contains("thump would give about 2,200 g and a soak 3,200 g")

  take_order(tab, "May")
  lesson = text_of(tab, ".advice")
  expect not lesson.lower_ascii().contains("thump")
  for part in ["Startle this log in the order’s month", "only a guess", "a soak is surer"] {
    expect lesson.contains(part)
  }

  tab.click("Wait a month")
  for part in ["An order is due", "a soak gives more"] {
    expect text_of(tab, ".advice").contains(part)
  }

  tab.click(button)
  expect text_of(tab, "#next-order b") == "{crop} toward 2,000"
  tab.click("Wait a month")
  if button == "Thump" { tab.click("Wait anyway") }
  expect text_of(tab, "#purse") == purse
}
