import json
import test_tabs { BrowserTab, css, open_tab }
import ../helpers/presses { go_to_place, open_game, open_still, text_of }

with test_tabs

test "a reload carries on where the game left off, with no knocks given back" {
  set_time_limit(2m)
  tab = open_tab("/")
  tab.click("Thump")
  tab.click("Wait a month")
  tab.click("Knock at top 4")
  (harvest, estimate) = (text_of(tab, "#harvest"), text_of(tab, "#estimate"))
  tab.reload()
  expect text_of(tab, "#date") == "May, year 1" and text_of(tab, "#knocks") == "4 left this month"
  expect (text_of(tab, "#harvest"), text_of(tab, "#estimate")) == (harvest, estimate)
}

// What a move does is proved. This checks that the page makes the moves that were asked for.
test "each control makes its own move on the chosen log, and no other move" {
  set_time_limit(2m)
  earlier = List.filled(each(0, 28), Move.wait)
  tab = open_game(Record { seed: 1, moves: earlier })
  tab.set_reduced_motion(true)
  for button in ["Crib", "Low", "Lean-to", "Knock at bottom 3", "Weigh", "Thump"] {
    tab.click(button)
  }

  tab.click(css(".pick"))
  go_to_place(tab, 3)
  for button in [
    "Birch", "Cluster", "Drill and plug", "Knock at top 8", "Weigh", "Soak", "Wait a month",
    "Split", "Split it",
  ] {
    tab.click(button)
  }

  expect saved_game(tab).moves
    == earlier + [
      Move.restack(:crib),
      :restack(:low),
      :restack(:lean_to),
      :knock(0, 10),
      :weigh(0),
      :force(0, :thump),
      :pick(0),
      :drill(2, :birch, [4, 6, 8, 10, 21, 23, 25, 27]),
      :knock(2, 7),
      :weigh(2),
      :force(2, :soak),
      :wait,
      :split(2),
    ]
}

test "two tabs take turns in one game" {
  set_time_limit(2m)
  (first, second) = (open_tab("/"), open_tab("/"))
  first.click("Wait a month")
  second.click("Wait three")
  first.click("Knock at top 4")
  expect text_of(first, "#date") == "August, year 1"
  expect text_of(second, "#estimate") == text_of(first, "#estimate")
}

// A tab that's frozen, or kept for the Back button, can miss what another tab saves.
fn save_unheard(tab: BrowserTab, key: Str, text: Str) {
  tab.store(:local, key, text, is_heard: false)
}

fn saved_game(tab: BrowserTab) -> Record { json.decode<Record>(tab.stored(:local, "game") else "") }

test "a tab that slept through a year of play doesn't erase it" {
  tab = open_game(Record { seed: 1 })
  later = Record { seed: 1, moves: List.filled(12, Move.wait) }
  save_unheard(tab, "game", json.encode(later))
  tab.click("Weigh")
  expect saved_game(tab) == later and text_of(tab, "#date") == "April, year 2"
}

const finished = List.filled(32, Move.wait)

// Every way to change the save, each with the moves that bring its control on screen.
const ways_to_save: List<(List<Move>, List<Text>)> = [
  ([], ["Knock at top 1"]),
  ([], ["Weigh"]),
  ([], ["Thump"]),
  ([], ["Soak"]),
  ([], ["Crib"]),
  ([], ["Orders", "Take May’s order"]),
  ([], ["More plugs", "Hole at top 1", "Add plugs"]),
  ([], ["Wait a month"]),
  ([], ["Wait three"]),
  ([], ["Split", "Split it"]),
  ([], ["New game", "Start over"]),
  ([:force(0, :thump)], ["Pick 27 mushrooms"]),
  ([:split(0)], ["Drill and plug"]),
  (finished, ["Split"]),
  (finished, ["Play again"]),
]

test "no press changes a game that the player hasn't seen, and the next carries on from it" {
  set_time_limit(5m)
  for (moves, buttons) in ways_to_save {
    tab = open_still(Record { seed: 1, rules: 3, moves })
    unseen = Record { seed: 2, moves: [Move.force(0, :soak), :wait] }
    save_unheard(tab, "game", json.encode(unseen))
    for button in buttons { tab.click(button) }
    expect saved_game(tab) == unseen and text_of(tab, "#date") == "May, year 1"
    expect text_of(tab, ".notice").starts_with("The game had moved on in another tab")

    tab.click("Weigh")
    expect saved_game(tab) == Record { ..unseen, moves: unseen.moves + [Move.weigh(0)] }
    tab.close()
  }
}

test "the best harvest is the best of any tab's" {
  // This game's harvest is 2225 grams.
  (theirs, higher) = each(("2224", "2225"), ("2226", "2226"))
  tab = open_game(Record { seed: 1, moves: [Move.force(0, :soak)] + finished[1..] })
  save_unheard(tab, "best-grams", theirs)
  tab.click("Wait a month")
  expect tab.stored(:local, "best-grams") == higher
}

test "the best purse is the best of any tab's, under rules 2 or 3, even below 0" {
  // This game's only sale is a fine of 35 coins.
  (theirs, higher): (Text?, Text) = each((none, "-35"), (some("-36"), "-35"), (some("-34"), "-34"))
  rules = each(2, 3)
  tab = open_game(Record { seed: 1, rules, moves: [Move.take_order(28)] + finished[1..] })
  if theirs is some(text) { save_unheard(tab, "best-purse", text) }
  tab.click("Wait a month")
  expect tab.stored(:local, "best-purse") == higher
  expect text_of(tab, "#best").starts_with("Your best purse is {higher.replace("-", "−")} coins")
}

test "a question about splitting is dropped if another tab changes the game" {
  set_time_limit(2m)
  (first, second) = (open_tab("/"), open_tab("/"))
  first.click("Split")
  expect first.is_visible("Split it")
  second.click("Wait a month")
  expect not first.is_visible("Split it") and first.is_visible("Thump")
}

test "a new game needs a yes, and then leaves nothing of the old one" {
  set_time_limit(2m)
  tab = open_tab("/")
  tab.click("Soak")
  tab.click("Wait three")
  tab.click("Split")
  tab.click("Split it")
  tab.click("New game")
  tab.click("Cancel")
  expect text_of(tab, "#date") == "July, year 1"

  tab.click("New game")
  tab.click("Start over")
  expect tab.is_visible("Knock at top 1") and text_of(tab, "#harvest") == "0 g"
  tab.reload()
  expect text_of(tab, "#date") == "April, year 1"
}

test "a save that can't be read gives a new game" {
  tab = open_tab("/")
  tab.store(:local, "game", `{"seed": 1, "moves": [{"knock": {"place": 9}}]}`)
  tab.reload()
  tab.click("Wait a month")
  expect text_of(tab, "#date") == "May, year 1"
}

test "the game goes on when the browser can't save it" {
  tab = open_tab("/")
  tab.set_storage_full(true)
  tab.click("Wait three")
  tab.set_storage_full(false)
  tab.click("Wait a month")
  tab.reload()
  expect text_of(tab, "#date") == "August, year 1"
}
