import test_tabs { css }
import ../players { go_to_place, open_game, text_of }
import ../rules/record { Record }
import ../rules/yard { Move }
import ../words

with test_tabs

test "the end gives the harvest and a rank, and the best harvest outlasts a new game" {
  set_time_limit(2m)
  saved = Record { seed: 1, moves: [Move.force(0, :soak)] + List.filled(31, Move.wait) }
  harvest = words.weight(saved.replay().yard.grams_picked())
  tab = open_game(saved)
  expect not tab.is_visible("Play again")
  tab.click("Wait a month")
  expect text_of(tab, "#total") == harvest and text_of(tab, "#rank") == "Hopeful beginner"

  tab.click("Play again")
  tab.reload()
  for _ in 0..11 { tab.click("Wait three") }
  expect text_of(tab, "#total") == "0 g" and text_of(tab, "#best") == "Your best is {harvest}."
}

test "at the end nothing can be drilled, and a log is split without a question" {
  tab = open_game(Record { seed: 1, moves: List.filled(32, Move.wait) })
  go_to_place(tab, 2)
  expect tab.count(css(".site")) == 0 and not tab.is_visible("Drill and plug")
  go_to_place(tab, 1)
  tab.click("Split")
  expect text_of(tab, "#life") == "It never fruited."
}
