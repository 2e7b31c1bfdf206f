import json
import test_tabs { BrowserTab, css }
import ../helpers/games { game_under }
import ../helpers/presses { open_still, take_order, text_of }
import ../rules/record { Record }
import ../rules/yard { Move }

with test_tabs

fn rows_of(tab: BrowserTab) -> List<Text> {
  tab.texts(css(".ledger tbody td")).chunks(5).map(row => row.join("|"))
}

fn expect_same_after_reload(tab: BrowserTab) {
  figures = "#date, #harvest, .purse-bar, .glance, .ledger td"
  before = text_of(tab, figures)
  tab.reload()
  expect text_of(tab, figures) == before
}

test "mushrooms that are left standing fill an order, and waiting doesn't ask" {
  set_time_limit(2m)
  tab = open_still(game_under(2))
  take_order(tab, "May")
  tab.click("Wait a month")
  expect tab.count(css(".ledger")) == 0
  tab.click("Thump")
  expect text_of(tab, "#next-order b") == "2,002 g toward 2,000"
  expect_same_after_reload(tab)

  tab.click("Wait a month")
  expect text_of(tab, "#date") == "June, year 1" and text_of(tab, "#purse") == "70"
  expect text_of(tab, ".notice")
    == "The inn paid 70 coins for 2,000 g. The gate paid 0 coins for 2 g."
  expect rows_of(tab) == ["May, year 1 The inn paid 70|2,002 g|2,000 g|2 g|70"]
  expect_same_after_reload(tab)

  tab.click("Wait a month")
  expect text_of(tab, ".notice") == "" and text_of(tab, "#purse") == "70"
}

test "either wait asks before it misses an order, which is then fined" {
  set_time_limit(2m)
  (button, date) = each(("Wait a month", "June, year 1"), ("Wait three", "August, year 1"))
  tab = open_still(game_under(2))
  tab.click("Thump")
  take_order(tab, "May")
  tab.click(button)
  expect text_of(tab, "#purse") == "18"
  expect text_of(tab, ".notice") == "The gate paid 18 coins for 1,862 g."
  tab.click("Soak")
  expect text_of(tab, "#next-order b") == "1,303 g toward 2,000"

  before = (tab.screen(), tab.stored(:local, "game"))
  tab.click(button)
  expect tab.has_text(css("dialog"), "You have 1,303 g of the 2,000 g. You’ll be fined 35 coins.")
  tab.click("Cancel")
  expect (tab.screen(), tab.stored(:local, "game")) == before
  expect_same_after_reload(tab)

  tab.click(button)
  tab.click("Wait anyway")
  expect text_of(tab, "#date") == date and text_of(tab, "#purse") == "−4"
  expect text_of(tab, ".notice")
    == "You missed the inn’s order, and were fined 35 coins. The gate paid 13 coins for 1,303 g."
  expect rows_of(tab)
    == ["April, year 1|1,862 g|0 g|1,862 g|18", "May, year 1 Fined 35|1,303 g|0 g|1,303 g|−22"]
  expect_same_after_reload(tab)
}

test "waiting three stops at a taken order, which a split log's crop can fill" {
  set_time_limit(2m)
  tab = open_still(game_under(2))
  take_order(tab, "July")
  for button in ["Wait a month", "Wait three"] { tab.click(button) }
  expect text_of(tab, "#date") == "July, year 1"
  for button in ["Thump", "Split", "Split it"] { tab.click(button) }
  expect text_of(tab, "#next-order b") == "1,297 g toward 600"

  tab.click("Wait a month")
  expect rows_of(tab) == ["July, year 1 The doctor paid 30|1,297 g|600 g|697 g|36"]
  expect text_of(tab, "#purse") == "36" and text_of(tab, ".notice").starts_with("The doctor paid")
  expect_same_after_reload(tab)
}

test "a yes to missing an order doesn't move a game that another tab has changed" {
  set_time_limit(2m)
  is_heard = each(true, false)
  tab = open_still(game_under(2, moves: [Move.take_order(28), :wait]))
  tab.click("Wait a month")
  theirs = json.encode(game_under(2, moves: [Move.take_order(29), :wait, :wait]))
  tab.store(:local, "game", theirs, is_heard: is_heard)
  expect tab.is_visible("Wait anyway") == not is_heard
  if not is_heard { tab.click("Wait anyway") }
  expect tab.stored(:local, "game") == theirs and text_of(tab, "#date") == "June, year 1"
}

// It sells in the first month, and then takes and misses every order.
fn longest_ledger() -> Record {
  months = List.filled_by(32, index => [Move.take_order(28 + index), :wait])
  game_under(2, moves: [Move.force(0, :soak)] + months.flat_map(moves => moves)).replay().record
}

test "the longest ledger has all its rows, and fits a phone" {
  set_time_limit(2m)
  tab = open_still(longest_ledger())
  tab.resize(each(1280, 390, 320), 800)
  rows = rows_of(tab)
  expect rows.size == 26 and rows.last() == "November, year 3 Fined 20|0 g|0 g|0 g|−20"
  expect text_of(tab, "#purse") == "−589" and not tab.overflows_horizontally(css("html"))
  for cell in ["tr:last-child td:first-child", "tr:first-child td:nth-child(2)"] {
    expect not tab.overflows_horizontally(css(".ledger {cell}"))
  }

  expect tab.bounding_box(css(".ledger table")).width < tab.bounding_box(css(".ledger")).width
}
