import test_tabs { css, wait }
import ../helpers/games { game_under }
import ../helpers/presses { open_game, open_still, text_of }
import ../rules/yard { Move }

with test_tabs

const in_may = game_under(2, moves: [Move.take_order(28), :wait])

test "a crop counts toward the order once it has come up, and only once when it's picked" {
  set_time_limit(2m)
  tab = open_game(in_may)
  tab.set_frame_rate(5)
  tab.click("Thump")
  expect text_of(tab, "#next-order") == "Due now, for the inn: 0 g toward 2,000"
  wait(3s)
  expect text_of(tab, "#next-order b") == "2,002 g toward 2,000"
  tab.click(css(".pick"))
  expect text_of(tab, "#next-order b") == "2,002 g toward 2,000" and text_of(tab, "#purse") == "0"
}

test "the purse stays in view at the foot of the page" {
  set_time_limit(2m)
  (width, height) = each((390, 800), (800, 600), (1280, 600))
  tab = open_still(in_may)
  tab.resize(width, height)
  tab.focus("Low")
  expect tab.bounding_box(css("h1")).y < 0.0 and tab.bounding_box(css(".purse-bar")).y == 0.0
}
