import test_tabs { css, open_tab }
import ../helpers/games { game_under }
import ../helpers/presses { open_still, take_order, text_of }
import ../rules/yard { Move }

with test_tabs

test "in April the whole list shows, and only May's, June's and July's orders can be taken" {
  tab = open_still(game_under(2))
  tab.click("Orders")
  expect tab.texts(css(".order-book tbody td")).chunks(4).map(row => row.join("|")) == [
    "April The school|1,500|50|Too late",
    "May The inn|2,000|70|Take",
    "June The temple|1,000|40|Take",
    "July The doctor|600|30|Take",
    "August The miller|600|30|Not yet",
    "September The grocer|1,500|50|Not yet",
    "October The fair|2,500|90|Not yet",
    "November The pickler|1,000|40|Not yet",
    "March The baker|1,000|40|Not yet",
  ]

  // A second press doesn't give it back.
  tab.focus("Take July’s order")
  for _ in 0..2 { tab.press("enter") }
  expect tab.is_focused("July’s order is taken")
  expect tab.stored(:local, "game") == `{"seed":9,"rules":2,"moves":[{"take_order":30}]}`
  tab.click("Back to the logs")
  expect text_of(tab, ".notice") == "You’ve promised the doctor 600 g in July, for 30 coins."
}

test "March's order can be taken in December, and none in the last November" {
  set_time_limit(2m)
  (waits, offers) =
    each((8, "Take" + "|Not yet".repeat(8)), (31, "Too late" + "|After the end".repeat(8)))
  tab = open_still(game_under(2, moves: List.filled(waits, Move.wait)))
  tab.click("Orders")
  expect text_of(tab, ".order-book tbody td:last-child") == offers
}

test "the soonest taken order is the one in view, in every tab" {
  set_time_limit(2m)
  (first, second) = (open_still(game_under(2)), open_tab("/"))
  expect text_of(first, "#purse") == "0" and text_of(first, "#next-order") == "No order to fill"
  take_order(first, "July")
  take_order(second, "June")
  expect text_of(first, "#next-order") == "June, for the temple: 1,000 g for 40 coins"
}

test "the list fits the narrowest phone" {
  tab = open_still(game_under(2))
  tab.resize(320, 568)
  tab.click("Orders")
  button = tab.bounding_box("Take May’s order")
  expect button.x + button.width <= 300.0 and not tab.overflows_horizontally(css("dialog"))
}
