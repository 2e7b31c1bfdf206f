// What stays on the bench, and what's put away, when the player turns to something else.
import test_tabs { css, wait }
import ../helpers/games { game_under }
import ../helpers/presses { choose_holes, go_to_place, open_game, open_still, text_of }

with test_tabs

test "taking an order leaves the choice of plugs open, and that leaves the next log's pattern" {
  set_time_limit(2m)
  tab = open_still(game_under(3))
  go_to_place(tab, 2)
  for button in ["Birch", "Cluster", "Hole at top 5"] { tab.click(button) }
  go_to_place(tab, 1)
  choose_holes(tab, ["top 4"])
  presses.take_order(tab, "May")
  expect text_of(tab, ".notice") == "You’ve promised the inn 2,000 g in May, for 70 coins."
  expect text_of(tab, "aside h2") == "Extra plugs" and text_of(tab, "#plugs") == "7 plugs left"

  tab.click("Add plugs")
  go_to_place(tab, 3)
  expect tab.attribute("Birch", "aria-pressed") == "true"
  expect text_of(tab, "#about-pattern").starts_with("Your own pattern")
  expect text_of(tab, "#plugs") == "1 plug left"
  tab.click("Drill and plug")
  moves = `[{"take_order":28},{"add_plugs":[0,[3]]},{"drill":[2,"birch",[6,8,10,21,23,25,27]]}]`
  expect tab.stored(:local, "game") == `{"seed":9,"rules":3,"moves":` + moves + "}"
}

test "a soak's crop is kept from the tab and the order, until the player goes to another place" {
  set_time_limit(2m)
  tab = open_game(game_under(3, moves: [:take_order(28), :wait]))
  tab.set_frame_rate(5)
  tab.click("Soak")
  wait(500ms)
  expect text_of(tab, ".glance") == "Resting"
  expect text_of(tab, "#next-order b") == "0 g toward 2,000"
  expect text_of(tab, ".notice") == "" and text_of(tab, ".advice") == ""

  go_to_place(tab, 2)
  expect text_of(tab, ".glance") == "2,832 g"
  expect text_of(tab, "#next-order b") == "2,832 g toward 2,000"
  go_to_place(tab, 1)
  expect text_of(tab, ".pick") == "Pick 52 mushrooms"
}

test "taking an order during a replay closes the split log, so that the promise shows" {
  set_time_limit(2m)
  tab = open_game(game_under(3, moves: [:split(0)]))
  tab.set_frame_rate(5)
  for button in ["Look inside", "Replay"] { tab.click(button) }
  wait(1s)
  expect tab.is_visible("Pause")
  presses.take_order(tab, "June")
  for _ in 0..2 {
    expect text_of(tab, "aside h2") == "A new log"
    expect text_of(tab, "[aria-selected=true] .place-number") == "1"
    expect text_of(tab, ".notice") == "You’ve promised the temple 1,000 g in June, for 40 coins."
    wait(10s)
  }
}
