import test_tabs { css }
import ../helpers/games { game_under }
import ../helpers/presses { go_to_place, open_game, open_still, take_order, text_of }
import ../rules/record { Record }
import ../rules/yard { Move }
import ../words

with test_tabs

test "the end gives the harvest and a rank, and the best harvest outlasts a new game" {
  set_time_limit(2m)
  saved = Record { seed: 1, moves: [Move.force(0, :soak)] + List.filled(31, Move.wait) }
  harvest = words.weight(saved.replay().yard.grams_picked())
  tab = open_game(saved)
  expect not tab.is_visible("Play again")
  tab.click("Wait a month")
  expect text_of(tab, "#total") == harvest and text_of(tab, "#rank") == "Hopeful beginner"
  expect text_of(tab, "#best") == "Your best is {harvest}."

  tab.click("Play again")
  tab.reload()
  for _ in 0..11 { tab.click("Wait three") }
  expect text_of(tab, "#total") == "0 coins" and text_of(tab, "#tally b") == "0 g|0|0|0"
  expect text_of(tab, "#best") == "Your best purse is 0 coins, and your best harvest 2,225 g."
}

test "the end gives the purse, the harvest, the orders and the forcings that gave nothing" {
  set_time_limit(2m)
  tab = open_still(game_under(2))
  tab.click("Soak")
  take_order(tab, "June")
  for button in ["Wait a month", "Thump", "Wait three", "Wait three", "Wait anyway"] {
    tab.click(button)
  }

  for _ in 0..9 { tab.click("Wait three") }
  for _ in 0..2 {
    expect text_of(tab, "#total") == "6 coins" and text_of(tab, "#rank") == "Hopeful beginner"
    expect text_of(tab, "#tally li")
      == "Harvest 2,635 g|Orders filled 0|Orders missed 1|Forcings that gave nothing 1"
    expect text_of(tab, "#best") == "Your best purse is 6 coins, and your best harvest 2,635 g."
    tab.reload()
  }
}

test "the tally takes in filled orders, and logs that have been split" {
  moves = [
    Move.take_order(28),
    :drill(1, :oak, [0]),
    :force(1, :soak),
    :wait,
    :force(0, :thump),
    :force(1, :soak),
    :split(1),
  ]
  tab = open_still(game_under(2, moves: moves + List.filled(31, Move.wait)))
  expect text_of(tab, "#total") == "70 coins" and text_of(tab, "#tally b") == "2,002 g|1|0|2"
}

test "a game under rules 1 goes on to its old ending, and the next game has rules 3" {
  set_time_limit(2m)
  planting = [Move.drill(1, :birch, [2, 9, 22, 28]), :restack(:low)] + List.filled(6, Move.wait)
  tab = open_still(Record {
    seed: 9,
    moves: planting + [Move.force(0, :soak), :force(1, :thump), :wait],
  })

  tab.store(:local, "best-purse", "-5")
  expect text_of(tab, "#date") == "November, year 1" and text_of(tab, "#harvest") == "3.68 kg"
  expect tab.count(css(".purse-bar, .ledger, .toast")) == 0 and not tab.is_visible("Orders")

  go_to_place(tab, 3)
  for button in ["Oak", "Drill and plug"] { tab.click(button) }
  for _ in 0..8 { tab.click("Wait three") }
  for number in [1, 3] {
    go_to_place(tab, number)
    tab.click("Soak")
  }

  tab.click("Wait a month")
  expect (tab.stored(:local, "game") else "").starts_with(`{"seed":9,"rules":1,`)
  expect text_of(tab, "#total") == text_of(tab, "#harvest")
  expect text_of(tab, "#rank") == "Patient gardener"
  expect tab.count(css("#tally")) == 0 and tab.stored(:local, "best-purse") == "-5"

  tab.click("Play again")
  expect (tab.stored(:local, "game") else "").ends_with(`"rules":3,"moves":[]}`)
  expect text_of(tab, "#purse") == "0" and tab.is_visible("Orders")
}

test "at the end nothing can be drilled, and a log is split without a question" {
  tab = open_game(Record { seed: 1, moves: List.filled(32, Move.wait) })
  go_to_place(tab, 2)
  expect tab.count(css(".site")) == 0 and not tab.is_visible("Drill and plug")
  go_to_place(tab, 1)
  tab.click("Split")
  expect text_of(tab, "#life") == "It never fruited."
}
