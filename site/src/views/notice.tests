import test_tabs { css }
import ../helpers/games { game_under }
import ../helpers/presses { go_to_place, open_still, take_order, text_of }
import ../rules/record { Record }

with test_tabs

test "a new player is warned that a soak is surer, in time to fill May's order" {
  set_time_limit(2m)
  (button, crop, purse) = each(("Soak", "2,754 g", "77"), ("Thump", "1,946 g", "−16"))
  tab = open_still(Record { seed: 0, rules: 3 })
  for spot in ["top 2", "bottom 4", "top 6"] { tab.click("Knock at {spot}") }
  tab.click("Weigh")
  expect text_of(tab, "#forecast").contains("thump would give about 2,200 g and a soak 3,200 g")

  take_order(tab, "May")
  lesson = text_of(tab, ".advice")
  expect not lesson.lower_ascii().contains("thump")
  for part in ["Startle this log in the order’s month", "only a guess", "a soak is surer"] {
    expect lesson.contains(part)
  }

  tab.click("Wait a month")
  for part in ["An order is due", "a soak gives more"] {
    expect text_of(tab, ".advice").contains(part)
  }

  tab.click(button)
  expect text_of(tab, "#next-order b") == "{crop} toward 2,000"
  tab.click("Wait a month")
  if button == "Thump" { tab.click("Wait anyway") }
  expect text_of(tab, "#purse") == purse
}

test "the advice follows a game from its first frost to its last crop, and stops at the end" {
  set_time_limit(3m)
  tab = open_still(game_under(3))
  go_to_place(tab, 2)
  for button in ["Oak", "Drill and plug", "Wait three", "Wait three"] { tab.click(button) }
  for _ in 0..2 { tab.click("Wait a month") }
  expect text_of(tab, "#date") == "December, year 1"
  for (number, advice) in [(1, "Nothing grows in the frost. Wait for spring."), (3, "")] {
    go_to_place(tab, number)
    expect text_of(tab, ".advice") == advice
  }

  for _ in 0..7 { tab.click("Wait three") }
  tab.click("Wait a month")
  expect text_of(tab, "#date") == "October, year 3"
  take_order(tab, "November")
  tab.click("Wait a month")
  expect text_of(tab, ".advice").starts_with("An order is due")
  go_to_place(tab, 2)
  tab.click("Thump")
  expect text_of(tab, ".glance") == "1,004 g" and text_of(tab, ".advice") == ""
  go_to_place(tab, 1)
  expect text_of(tab, ".advice") == "This is the last month for a crop, so hold nothing back."

  tab.click("Wait a month")
  expect text_of(tab, "#total") == "40 coins" and text_of(tab, ".advice") == ""
  go_to_place(tab, 2)
  tab.click("Split")
  expect text_of(tab, "#vigor").starts_with("A steady log.") and tab.count(css("#total")) == 0
  tab.click("Back to the stack")
  expect text_of(tab, "#total") == "40 coins" and tab.count(css(".site")) == 0
}
