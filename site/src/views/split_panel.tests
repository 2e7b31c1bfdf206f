import test_tabs { BoundingBox, BrowserTab, css, open_tab, wait }
import ../helpers/boxes { below, is_within, screen_of }
import ../helpers/games { game_under, slow_oak_after, three_oaks }
import ../helpers/presses { go_to_place, open_on_phone, open_still, text_of }
import ../rules/drilling { Pattern }
import ../rules/record { Record }
import ../rules/yard { Move }

with test_tabs

test "a log is only split once the player agrees" {
  tab = open_tab("/")
  tab.click("Split")
  tab.click("Cancel")
  expect tab.is_visible("Thump")

  tab.click("Split")
  tab.click("Split it")
  expect text_of(tab, "aside h2") == "Grandmother’s oak, split"
  tab.click("Back to the stack")
  expect text_of(tab, "aside h2") == "A new log"
}

test "a log that's split as soon as it's drilled holds nothing but its plugs" {
  tab = open_tab("/")
  go_to_place(tab, 4)
  tab.click("Drill and plug")
  tab.click("Thump")
  tab.click("Split")
  tab.click("Split it")

  // Eight plugs of six bits are 48 bits in 1024.
  expect text_of(tab, "#shares b") == "5%|0%|0%|0%|95%"
  expect text_of(tab, "#dots") == "0 dots"
  expect text_of(tab, "#life") == "It never fruited. You startled it for nothing 1 time."
}

test "a split log's life can be scrubbed through, replayed and paused" {
  set_time_limit(2m)
  tab = open_tab("/")
  tab.set_frame_rate(5)
  go_to_place(tab, 2)
  tab.click("Drill and plug")
  tab.click("Soak")
  tab.click("Wait three")
  tab.click("Split")
  tab.click("Split it")
  expect text_of(tab, "#frame-date") == "July, year 1"
  expect tab.value("Moment in the log’s life") == "4"

  tab.type("Moment in the log’s life", "0")
  expect text_of(tab, "#shares b") == "5%|0%|0%|0%|95%"
  expect text_of(tab, ".notice")
    == "You soaked it when its richest colony had 0 dots. Nothing came."

  // The film lingers on the soak for 2.2 seconds, and then shows the end of April and of May.
  tab.click("Replay")
  wait(2600ms)
  tab.click("Pause")
  wait(2s)
  expect text_of(tab, "#frame-date") == "May, year 1"
  tab.click("Replay")
  wait(2s)
  expect text_of(tab, "#frame-date") == "July, year 1" and tab.is_visible("Replay")
}

test "from a split log, pressing any place goes to it, even the one that it came from" {
  set_time_limit(2m)
  tab = open_tab("/")
  tab.set_reduced_motion(true)
  tab.click("Split")
  tab.click("Split it")
  for number in 1..=4 {
    for _ in 0..2 {
      expect text_of(tab, "aside h2") == "Grandmother’s oak, split"
      go_to_place(tab, number)
      expect text_of(tab, "aside h2") == "A new log"
      tab.click("Look inside")
    }
  }
}

test "splitting names a log's vigor at six months, warns at five, and does neither under rules 1" {
  set_time_limit(2m)
  (rules, months, is_named) = each((2, 6, true), (2, 5, false), (1, 6, false), (1, 5, false))
  saved = game_under(rules, moves: three_oaks + List.filled(months, Move.wait))
  (hidden, tab) = (saved.replay().yard.all_logs()[1..], open_still(saved))
  expect Set.of(hidden.map(log => log.vigor)).size == if rules == 1 { 1 } else { 3 }
  var told = List<Text>()
  for index, log in hidden {
    go_to_place(tab, index + 2)
    expect not tab.screen().contains(log.vigor.name)
    tab.click("Split")
    expect tab.has_text(css("dialog"), "too soon to learn its vigor")
      == (rules > 1 and not is_named)
    tab.click("Split it")
    expect tab.screen().contains(log.vigor.name) == is_named
    expect text_of(tab, "#vigor").starts_with("A {log.vigor.name} log.") == is_named
    told.push(text_of(tab, "#vigor"))
  }

  tab.reload()
  for index, sentence in told {
    tab.click(css(".woodpile tr[aria-rowindex='{index + 2}'] button"))
    expect text_of(tab, "#vigor") == sentence
  }
}

fn press_from_the_foot(tab: BrowserTab, button: Str) {
  tab.scroll_by(css("aside"), 0, 4000)
  wait(1s)
  tab.click(button)
}

fn box_if_shown(tab: BrowserTab, selector: Str) -> List<BoundingBox> {
  if tab.count(css(selector)) == 0 { [] } else { [tab.bounding_box(css(selector))] }
}

// Each part is whole on the screen, and clear of the purse and the picture, which can cover others.
fn expect_replay_in_view(tab: BrowserTab, height: Int) {
  wait(2s)
  purse_bar = box_if_shown(tab, ".purse-bar")
  stage = tab.bounding_box(css(".stage"))
  controls = ["Replay", "Moment in the log’s life"].map(name => tab.bounding_box(name))
  panel = box_if_shown(tab, "#vigor") + controls
  for box in [stage] + panel {
    expect is_within(box, screen_of(390, height))
    expect not purse_bar.any(bar => bar.overlaps(box))
  }

  expect not panel.any(box => box.overlaps(tab.bounding_box(css(".scene"))))
}

test "on a phone, a split log is in view with its vigor, Replay and the slider" {
  set_time_limit(2m)
  height = each(800, 664)
  tab = open_on_phone(
    slow_oak_after(6),
    height: height,
    is_touch: each(true, false),
    is_still: false,
  )
  go_to_place(tab, 2)
  press_from_the_foot(tab, "Split")
  tab.click("Split it")
  expect text_of(tab, "#vigor").starts_with("A slow log")
  expect_replay_in_view(tab, height)

  tab.click("Back to the stack")
  press_from_the_foot(tab, "Look inside")
  expect text_of(tab, "#vigor").starts_with("A slow log")
  expect_replay_in_view(tab, height)
}

fn look_inside(tab: BrowserTab, index: Int) {
  press_from_the_foot(tab, css(".woodpile tr[aria-rowindex='{index + 2}'] button"))
}

// Six soaks give Grandmother's oak the longest life story, and three split logs keep the page long.
fn with_a_storied_oak(rules: Int, months: Int) -> Record {
  soaks = List.filled(6, 0).flat_map(place => [Move.force(place, :soak), :wait])
  splits = [Move.split(2), :split(3), :drill(3, :birch, Pattern.diamond.holes()), :split(3)]
  Record {
    seed: 10,
    rules,
    moves: three_oaks + soaks + splits + List.filled(months - 6, Move.wait),
  }
}

test "however a split log is opened on a phone, it's in view with Replay" {
  set_time_limit(5m)
  (rules, months) = each((3, 6), (1, 6), (2, 32))
  height = each(800, 664)
  tab = open_on_phone(with_a_storied_oak(rules, months), height: height)

  // Once the game is over, there's no question.
  tab.press_in("Split", "enter")
  if months < 32 { tab.press_in("Split it", "enter") }
  expect text_of(tab, "#life").contains("flush") and text_of(tab, "#life").contains("for nothing")
  expect_replay_in_view(tab, height)

  // These go from one split log to another, and then to the one that's already open.
  for index in [0, 1, 2, 3, 3] {
    look_inside(tab, index)
    expect_replay_in_view(tab, height)
  }

  go_to_place(tab, 2)
  if rules == 3 { tab.click("More plugs") }
  look_inside(tab, 3)
  expect_replay_in_view(tab, height)
}

test "in any other window, opening a split log brings the whole picture into view" {
  set_time_limit(2m)
  (width, height) = each((360, 560), (640, 700), (800, 600), (1280, 700))
  tab = open_still(with_a_storied_oak(3, 6))
  tab.resize(width, height)
  press_from_the_foot(tab, "Split")
  tab.click("Split it")
  for is_reopened in [false, true] {
    if is_reopened { look_inside(tab, 0) }
    wait(1s)
    (purse_bar, stage) = (tab.bounding_box(css(".purse-bar")), tab.bounding_box(css(".stage")))
    expect is_within(stage, below(purse_bar, screen_of(width, height)), slack: 1.0)
  }
}
