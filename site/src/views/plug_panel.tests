import json
import test_tabs { BrowserTab, css }
import ../helpers/games { game_under, six_holes, slow_oak_after }
import ../helpers/pixels { plugs_on_bark }
import ../helpers/presses { choose_holes, go_to_place, hole_name, open_still, take_order, text_of }
import ../rules/wood { Bit, Wood }
import ../rules/yard { Move }

with test_tabs

const diamond = [1, 5, 9, 13, 18, 22, 26, 30]

fn open_slow_oak(months: Int) -> BrowserTab {
  tab = open_still(slow_oak_after(months))
  go_to_place(tab, 2)
  tab
}

fn reload(tab: BrowserTab) {
  tab.reload()
  go_to_place(tab, 2)
}

fn add(tab: BrowserTab, holes: [Text]) {
  choose_holes(tab, holes)
  tab.click("Add plugs")
}

test "six more plugs show on the bark, and bring a slow oak to fruit" {
  set_time_limit(3m)
  tab = open_slow_oak(3)
  add(tab, six_holes.map(hole => hole_name(hole)))
  expect text_of(tab, ".notice") == "You put in 6 more plugs."
  expect tab.stored(:local, "game")
    == json.encode(slow_oak_after(3, more: [Move.add_plugs(1, six_holes)]))
  for _ in 0..2 {
    expect plugs_on_bark(tab) == [1, 3, 5, 7, 9, 11, 13, 18, 20, 22, 24, 26, 28, 30]
    reload(tab)
  }

  for _ in 0..5 { tab.click("Wait three") }
  tab.click("Thump")
  expect text_of(tab, "#date") == "October, year 2"
  expect text_of(tab, ".notice") == "A week later, a flush of 917 g!"
  reload(tab)
  for button in ["Split", "Split it"] { tab.click(button) }
  tab.type("Moment in the log’s life", "18")
  expect text_of(tab, ".notice").starts_with("You thumped it when its richest colony had 43 dots.")
}

test "the page says that a log is too young, and later that it has had its extra plugs" {
  set_time_limit(2m)
  tab = open_slow_oak(2)
  expect tab.is_disabled("More plugs") and text_of(tab, "#more-plugs").contains("too young")
  tab.click("Wait a month")
  add(tab, ["top 8"])
  expect text_of(tab, ".notice") == "You put in 1 more plug."
  for _ in 0..2 {
    expect tab.is_disabled("More plugs")
    expect text_of(tab, "#more-plugs") == "This log has had its extra plugs."
    tab.click("Wait three")
    reload(tab)
  }
}

test "when the game is over, the page says why a log can't have more plugs" {
  (holes, reason): (List<Text>, Text) =
    each(([], "Your three years are up."), (["top 8"], "This log has had its extra plugs."))
  tab = open_slow_oak(31)
  if not holes.is_empty() { add(tab, holes) }
  tab.click("Wait a month")
  expect text_of(tab, "#date") == "December, year 3"
  expect tab.is_disabled("More plugs") and text_of(tab, "#more-plugs") == reason
}

test "one to eight empty holes can be chosen, and canceling changes nothing" {
  set_time_limit(2m)
  tab = open_slow_oak(3)
  tab.click("More plugs")
  expect tab.is_disabled("Add plugs") and tab.is_disabled("Hole at top 2")
  expect tab.count(css(".site:disabled")) == 8
  for number in [1, 3, 4, 5, 7, 8, 9, 11, 12] { tab.click("Hole at top {number}") }
  expect text_of(tab, ".notice") == "All eight plugs are in. Take one out to move it."
  expect tab.attribute("Hole at top 12", "aria-pressed") == "false"
  tab.click("Hole at top 1")
  expect text_of(tab, "#plugs") == "1 plug left" and not tab.is_disabled("Add plugs")
  expect plugs_on_bark(tab) == [1, 2, 3, 4, 5, 6, 7, 8, 9, 10, 13, 18, 22, 26, 30]

  tab.click("Cancel")
  expect tab.stored(:local, "game") == json.encode(slow_oak_after(3))
  expect plugs_on_bark(tab) == diamond
  tab.click("Knock at top 1")
  expect text_of(tab, "#knocks") == "4 left this month"
  tab.click("More plugs")
  expect text_of(tab, "#plugs") == "8 plugs left"

  // The next log to be drilled still has its own pattern.
  go_to_place(tab, 3)
  expect plugs_on_bark(tab) == diamond and text_of(tab, "#plugs") == "0 plugs left"
}

test "more plugs leave the chalk, the weight, the knocks, the purse and the log's age" {
  set_time_limit(2m)
  tab = open_slow_oak(3)
  tab.click("Knock at top 1")
  expect text_of(tab, ".notice") == "A dull thud of living shiitake, with 1 dot of food."
  tab.click("Weigh")
  add(tab, ["bottom 13"])
  for _ in 0..2 {
    expect text_of(tab, "#estimate strong") == "about 16 dots"
    expect text_of(tab, "#weight").starts_with("10.25 kg and damp.")
    expect text_of(tab, "#knocks") == "4 left this month" and text_of(tab, "#purse") == "0"
    expect text_of(tab, "[aria-selected=true] small") == "3 months old"
    expect not tab.is_disabled("Thump")
    reload(tab)
  }
}

test "holes can be chosen in the middle of a thump, and the mushrooms stay" {
  tab = open_slow_oak(3)
  tab.set_reduced_motion(false)
  tab.set_frame_rate(5)
  go_to_place(tab, 1)
  tab.click("Thump")
  add(tab, ["top 4"])
  expect text_of(tab, ".pick") == "Pick 21 mushrooms" and text_of(tab, "#harvest") == "0 g"
}

test "another log, a split one, a wait or another tab's move cancels the choice" {
  set_time_limit(3m)
  tab = open_still(slow_oak_after(3, more: [Move.drill(2, :oak, [0]), :split(2)]))
  for way in ["log", "split", "wait", "tab"] {
    go_to_place(tab, 2)
    choose_holes(tab, ["top 4"])
    match way {
      "log" => go_to_place(tab, 1)
      "split" => {
        tab.click("Look inside")
        take_order(tab, "August")
      }
      "wait" => tab.click("Wait a month")
      else => tab.store(:local, "game", json.encode(slow_oak_after(5)))
    }

    expect not tab.is_visible("Add plugs") and tab.is_visible("Knock at top 1")
    expect not (tab.stored(:local, "game") else "").contains("add_plugs")
  }
}

test "only rules 3 offer more plugs, and they sell a crop just as rules 2 do" {
  set_time_limit(2m)
  rules = each(2, 3)
  tab = open_still(game_under(rules))
  expect tab.count(css(".toast")) == 0 and tab.screen().contains("plugs") == (rules == 3)
  expect tab.is_visible("More plugs") == (rules == 3)
  take_order(tab, "May")
  for button in ["Wait a month", "Thump"] { tab.click(button) }
  expect text_of(tab, ".glance") == "2,002 g"
  tab.click("Wait a month")
  expect text_of(tab, "#purse") == "70"
  expect (tab.stored(:local, "game") else "").starts_with("\{\"seed\":9,\"rules\":{rules},")
}

// The wood that a plug in one of the top holes would go into.
fn bits_under(wood: Wood, number: Int) -> List<Bit> {
  List.filled_by(6, n => wood.bits[n / 2 * 64 + number * 4 - 3 + n % 2])
}

test "the page's words are the same whatever wood an added plug goes into" {
  set_time_limit(3m)
  saved = slow_oak_after(12, more: [Move.force(1, :soak)])
  wood = saved.replay().yard.places[1]?.wood else panic("there's no log")
  expect bits_under(wood, 8).all(bit => bit == :sound)
  expect bits_under(wood, 3).all(bit => bit is :held(:shiitake, :threaded | :stocked))
  expect bits_under(wood, 16).all(bit => bit != :sound and not bit.is_shiitake())
  expect bits_under(wood, 1).any(bit => bit == :held(:shiitake, :spent))

  var games = List<List<Text>>()
  for number in [8, 3, 16, 1] {
    tab = open_still(saved)
    go_to_place(tab, 2)
    choose_holes(tab, ["top {number}"])
    choosing = text_of(tab, "body")
    tab.click("Add plugs")
    expect text_of(tab, ".notice") == "You put in 1 more plug."
    plugged = text_of(tab, "body")
    tab.click("Wait a month")
    games.push([choosing, plugged, text_of(tab, "body")])
    tab.close()
  }

  expect Set.of(games[0]).size == 3
  for said in games { expect said == games[0] }
}
