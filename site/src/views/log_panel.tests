import test_tabs { css, open_tab, wait }
import ../helpers/games { game_under, motley, motley_spots }
import ../helpers/presses { go_to_place, open_game, open_still, text_of }
import ../rules/record { Record }
import ../rules/yard { Move }

with test_tabs

test "a log that has just been drilled rings, and has no food" {
  tab = open_tab("/")
  go_to_place(tab, 2)
  tab.click("Drill and plug")
  tab.click("Knock at bottom 2")
  expect text_of(tab, ".notice") == "A clear ring of untouched wood, with no food to speak of."
  expect text_of(tab, "#estimate strong") == "about 0 dots"
}

test "each kind of wood is told in its own words, and an old mark's tip repeats them with its date" {
  tab = open_game(motley)
  expect text_of(tab, ".voices dt") == "ring|thud|hollow|rattle"
  expect text_of(tab, ".voices dd") == "untouched wood|living shiitake|spent shiitake|wild fungus"
  told = [
    "A hollow boom of spent shiitake, with 1 dot of food.",
    "A dull thud of living shiitake, with 2 dots of food.",
    "A clear ring of untouched wood, with no food to speak of.",
    "A dry rattle of wild fungus, with no food to speak of.",
  ]
  for index, (spot, _) in motley_spots {
    tab.click("Knock at {spot}")
    expect text_of(tab, ".notice") == told[index]
    expect tab.attribute("Knock at {spot}", "data-tip") is none
  }

  // Three dots under four spots would be twelve under all sixteen.
  expect text_of(tab, "#estimate strong") == "about 12 dots"
  tab.click("Wait a month")
  expect text_of(tab, ".notice") == ""
  for index, (spot, _) in motley_spots {
    expect tab.attribute("Knock at {spot}", "data-tip") == "May, year 2: {told[index]}"
  }

  // A new knock is all that the estimate goes by.
  tab.click("Knock at top 8")
  expect text_of(tab, "#estimate strong") == "about 0 dots"
}

test "a sixth knock is refused, a repeated one is free, and next month brings five more" {
  tab = open_tab("/")
  for number in [1, 2, 2, 3, 4] { tab.click("Knock at top {number}") }
  expect text_of(tab, "#knocks") == "1 left this month"
  tab.click("Knock at top 5")
  tab.click("Knock at top 6")
  expect text_of(tab, ".notice") == "You’ve used this month’s knocks on this log."

  tab.click("Wait a month")
  expect text_of(tab, "#knocks") == "5 left this month"
  expect text_of(tab, "#estimate").starts_with("Press the bark")
  expect (tab.attribute("Knock at top 5", "data-tip") else "").starts_with("April, year 1: ")
  expect tab.attribute("Knock at top 6", "data-tip") is none
}

test "a thump brings mushrooms, which count toward the harvest once they're picked" {
  tab = open_tab("/")
  tab.set_frame_rate(5)
  tab.click("Thump")
  expect text_of(tab, ".notice") == "" and tab.count(css(".pick")) == 0
  wait(3s)
  crop = text_of(tab, ".notice").replace("A week later, a flush of ", "").replace("!", "")
  expect crop.ends_with(" kg") and text_of(tab, "#harvest") == "0 g"
  expect tab.is_disabled("Thump") and tab.is_disabled("Soak")

  tab.click(css(".pick"))
  expect text_of(tab, "#harvest") == crop and tab.count(css(".pick")) == 0
}

test "waiting in the middle of a soak loses nothing" {
  (rules, notice) = each(
    (1, "You picked the 2.63 kg that was still on the logs."),
    (2, "The gate paid 26 coins for 2,635 g."),
  )
  tab = open_game(game_under(rules))
  tab.click("Soak")
  tab.click("Wait a month")
  expect text_of(tab, "#harvest") == "2.63 kg" and text_of(tab, ".notice") == notice
  expect not tab.is_disabled("Soak")
}

test "a log that's forced too soon gives nothing" {
  set_time_limit(2m)
  tab = open_tab("/")
  tab.set_frame_rate(5)
  go_to_place(tab, 2)
  tab.click("Drill and plug")
  tab.click("Wait a month")
  tab.click("Thump")
  wait(3s)
  expect text_of(tab, ".notice").starts_with("Nothing comes.") and tab.count(css(".pick")) == 0
}

test "a log that fruited last month isn't said to fruit again" {
  tab = open_still(Record { seed: 1, moves: [Move.force(0, :soak), :wait] })
  tab.click("Thump")
  expect text_of(tab, ".notice").starts_with("Nothing comes.") and tab.count(css(".pick")) == 0
}

test "March is too cold for a full crop" {
  tab = open_still(game_under(1, moves: List.filled(11, Move.wait)))
  expect text_of(tab, "#date") == "March, year 2"
  expect text_of(tab, "#fruiting") == "Too cold: 80% of a crop"
  tab.click("Thump")
  expect text_of(tab, ".notice") == "A week later, a flush of 1.72 kg!"
}

test "nothing can be forced in winter" {
  tab = open_tab("/")
  for _ in 0..3 { tab.click("Wait three") }
  expect text_of(tab, "#fruiting") == "Frozen until March"
  expect tab.is_disabled("Thump") and tab.is_disabled("Soak")
}

test "a double click doesn't startle a new log, or knock on one that it has just picked" {
  tab = open_tab("/")
  tab.set_frame_rate(5)
  tab.double_click("Thump")
  wait(3s)
  tab.double_click(css(".pick"))
  expect text_of(tab, "#harvest") != "0 g" and text_of(tab, "#knocks") == "5 left this month"

  go_to_place(tab, 2)
  tab.double_click("Drill and plug")
  expect text_of(tab, "#fruiting") == "Ideal weather"
}

test "a log can be knocked on from the keyboard" {
  tab = open_tab("/")
  tab.focus("Knock at top 1")
  for key in ["enter", "tab", "space"] { tab.press(key) }
  expect text_of(tab, "#knocks") == "3 left this month" and tab.is_focused("Knock at top 2")
}

test "a log's tab and its forecast follow a knock, a weighing, a thump and a picking" {
  set_time_limit(2m)
  tab = open_still(game_under(2))
  expect text_of(tab, ".glance") == ""
  for (button, glance, forecast) in [
    ("Knock at top 2", "96 dots", "Knock and weigh it this month for a forecast."),
    (
      "Weigh",
      "96 dots",
      "A thump would give about 2,000 g and a soak 2,900 g, if your estimate is all one colony.",
    ),
    ("Thump", "1,862 g", "No forecast while the log is resting."),
  ] {
    tab.click(button)
    expect text_of(tab, ".glance") == glance and text_of(tab, "#forecast") == forecast
    tab.reload()
    expect text_of(tab, ".glance") == glance and text_of(tab, "#forecast") == forecast
  }

  tab.click(css(".pick"))
  go_to_place(tab, 2)
  for button in ["Drill and plug", "Knock at top 2", "Weigh"] { tab.click(button) }
  expect text_of(tab, ".glance") == "Resting|0 dots"
  expect text_of(tab, "#forecast") == "No forecast, since under 30 dots is too little to fruit."
}

test "in winter a log has an estimate, and the reason that there's no forecast" {
  moves = List.filled(8, Move.wait) + [Move.knock(0, 1), :weigh(0)]
  tab = open_still(game_under(2, moves: moves))
  expect text_of(tab, "#estimate strong") == "about {text_of(tab, ".glance")}"
  expect text_of(tab, "#forecast") == "No forecast, since a frozen log can’t fruit."
}
