import json
import test_tabs { BrowserTab, becomes_true, css, open_blank_tab, open_tab }
import ./helpers/games { game_under, six_holes, slow_oak_after, three_oaks }
import ./helpers/presses { go_to_place, hole_name, open_on_phone, open_still, take_order, text_of }
import ./rules/record { Record }
import ./rules/yard { Move }

with test_tabs

test "waiting moves the calendar on" {
  tab = open_tab("/")
  expect tab.texts(css("#date")) == ["April, year 1"]
  tab.click("Wait a month")
  expect tab.texts(css("#date")) == ["May, year 1"]
  expect tab.attribute(css(".months"), "aria-label") == "31 months left"
}

test "waiting three months stops at the end of the game" {
  set_time_limit(2m)
  tab = open_tab("/")
  tab.click("Wait three")
  expect tab.texts(css("#date")) == ["July, year 1"]
  expect tab.texts(css(".place-name small"))[0] == "23 months old"
  for _ in 0..10 { tab.click("Wait three") }
  expect tab.texts(css("#date")) == ["December, year 3"]
  expect tab.is_disabled("Wait a month") and tab.is_disabled("Wait three")
}

test "the logs can be restacked" {
  tab = open_tab("/")
  expect tab.attribute("Lean-to", "aria-pressed") == "true"
  tab.click("Crib")
  expect tab.attribute("Crib", "aria-pressed") == "true"
  expect tab.attribute("Lean-to", "aria-pressed") == "false"
}

test "the first screen says what to do, and the help opens and closes" {
  tab = open_tab("/")
  expect tab.has_text(css(".advice"), "Press the bark to knock on it.")
  tab.click("How to play")
  expect tab.has_text(css("dialog"), "One that has 30 dots")
  for lesson in ["forecast", "lively", "fined half", "More plugs"] {
    expect tab.has_text(css("dialog"), lesson)
  }

  tab.click("Got it")
  expect tab.count(css("dialog")) == 0
}

test "the help for a game under rules 1 leaves out orders and vigor" {
  tab = open_still(game_under(1))
  tab.click("How to play")
  expect tab.has_text(css("dialog"), "Grow as much as you can.")
  for lesson in ["lively", "fined half"] { expect not tab.has_text(css("dialog"), lesson) }
}

test "the help for a game under rules 1 or 2 leaves out more plugs" {
  tab = open_still(game_under(each(1, 2)))
  tab.click("How to play")
  expect tab.has_text(css("dialog"), "Split") and not tab.has_text(css("dialog"), "More plugs")
}

test "pressing a place in the stack brings it to the bench" {
  tab = open_tab("/")
  tab.click(each("Crib", "Lean-to", "Low"))
  tab.click(css("#stacked-3"))
  expect tab.texts(css("[aria-selected=true] .place-number")) == ["3"]
}

test "the page fits a phone" {
  set_time_limit(2m)
  tab = open_blank_tab()
  if each(false, true) { tab.add_touch_screen() }
  tab.resize(each(360, 320), 740)
  tab.visit("/")
  expect not tab.overflows_horizontally(css("html"))
  tab.click("Split")
  tab.click("Split it")
  expect not tab.overflows_horizontally(css("html"))
  tab.click("Back to the stack")
  tab.click("Drill and plug")
  expect not tab.overflows_horizontally(css("html"))
}

// Each of these is whole on an unscrolled screen, and below the one before it.
fn expect_play_in_view(tab: BrowserTab, rules: Int = 3) {
  var bottom = tab.bounding_box(css("h1")).y
  expect bottom >= 0.0
  for part in [
    ".purse-bar",
    ".stage",
    ".scene [role=status]",
    "#knocks",
    ".forces button:first-child",
  ] {
    if part == ".purse-bar" and rules == 1 { continue }
    box = tab.bounding_box(css(part))
    expect box.y >= bottom and box.x >= 0.0 and box.x + box.width <= 390.0
    bottom = box.y + box.height
  }

  expect bottom <= 800.0 and tab.bounding_box("Soak").y == tab.bounding_box("Thump").y
}

test "a phone shows the log, the message, the knocks left, Thump and Soak without scrolling" {
  set_time_limit(2m)
  tab = open_on_phone(none, is_touch: each(false, true))
  expect_play_in_view(tab)

  // This brings the longest message, which has the longest advice under it.
  rules = each(1, 2, 3)
  tab.store(:local, "game", json.encode(game_under(rules)), is_heard: false)
  tab.click("Knock at top 2")
  expect text_of(tab, ".notice").starts_with("The game had moved on")
  expect text_of(tab, ".advice").starts_with("Your grandmother")
  expect_play_in_view(tab, rules: rules)

  tab.click("Knock at top 2")
  expect text_of(tab, "#knocks") == "4 left this month"
  expect_play_in_view(tab, rules: rules)
  for button in ["Knock at top 3", "Knock at top 4", "Thump", "Wait three"] {
    tab.click(button)
    expect_play_in_view(tab, rules: rules)
  }
}

test "a phone also shows the purse and the order, from the promise to the sale" {
  set_time_limit(2m)
  tab = open_on_phone(game_under(2), is_touch: each(false, true))
  for month in ["May", "June"] { take_order(tab, month) }
  expect_play_in_view(tab)
  for button in ["Wait a month", "Knock at top 2"] { tab.click(button) }
  expect_play_in_view(tab)
  expect text_of(tab, "#purse") == "0" and text_of(tab, "#next-order b") == "0 g toward 2,000"

  (spots, frame) = (tab.bounding_boxes(css("[aria-label^=Knock]")), tab.bounding_box(css(".stage")))
  expect spots.size == 16
  for spot in spots {
    expect spot.width >= 40.0 and 0.0 <= spot.x <= 390.0 - spot.width
    expect spot.height >= 40.0 and frame.y <= spot.y <= frame.y + frame.height - spot.height
  }

  for button in ["Thump", "Wait a month"] {
    tab.click(button)
    expect_play_in_view(tab)
    expect not tab.overflows_horizontally(css("#next-order"))
  }
}

test "on a phone, neither the first month's lessons nor a fine push Thump out of view" {
  set_time_limit(2m)
  tab = open_on_phone(game_under(2))
  for button in ["Knock at top 2", "Knock at top 3", "Knock at top 4", "Weigh"] {
    tab.click(button)
  }

  // Weigh is below the fold, so this goes back to the top.
  tab.scroll_by(css(".stage"), 0, -2000)
  expect becomes_true(2s, () => tab.bounding_box(css("h1")).y >= 0.0)
  expect_play_in_view(tab)
  for month in ["May", "June"] { take_order(tab, month) }
  expect text_of(tab, ".advice").starts_with("Startle this log")
  expect_play_in_view(tab)
  for button in ["Thump", "Wait a month", "Soak", "Wait a month", "Wait anyway"] {
    tab.click(button)
  }

  expect text_of(tab, ".notice").contains("fined")
    and text_of(tab, ".advice").starts_with("An order")
  expect_play_in_view(tab)
}

test "on a phone, the advice about an order leaves Thump in view under the longest message" {
  set_time_limit(2m)
  (more, advice) = each(
    (List<Move>(), "Startle this log"),
    ([:wait], "An order is due"),
    ([:wait, :force(0, :thump)], "An order is due"),
  )

  promising = [Move.knock(0, 1), :knock(0, 11), :knock(0, 5), :weigh(0), :take_order(28)]
  saved = Record { seed: 0, rules: 3, moves: promising + more }
  tab = open_on_phone(none)
  tab.store(:local, "game", json.encode(saved), is_heard: false)
  tab.click("Knock at top 2")
  expect text_of(tab, ".notice").starts_with("The game had moved on")
  expect text_of(tab, ".advice").starts_with(advice)
  expect_play_in_view(tab)
}

test "a phone shows the age of the log on the bench, and warns when it's too soon to split" {
  set_time_limit(2m)
  tab = open_on_phone(slow_oak_after(5))
  expect tab.is_visible("25 months old")
  go_to_place(tab, 2)
  expect tab.is_visible("5 months old") and not tab.is_visible("25 months old")
  expect_play_in_view(tab)

  tab.click("Split")
  expect tab.has_text(css("dialog"), "too soon to learn its vigor")
  for button in ["Cancel", "Wait a month", "Split"] { tab.click(button) }
  expect tab.has_text(css("dialog"), "Split this log?")
  expect not tab.has_text(css("dialog"), "too soon")
}

// A woodpile makes the page long enough to stay scrolled when the log's panel goes.
fn with_a_long_woodpile() -> Record {
  slow_oak_after(3, more: List.filled(8, 2)
    .flat_map(place => [Move.drill(place, :oak, [0]), :split(place)]))
}

test "on a phone, more plugs can be chosen and confirmed with the log in view" {
  set_time_limit(2m)
  tab = open_on_phone(each(slow_oak_after(3), with_a_long_woodpile()))
  go_to_place(tab, 2)
  expect_play_in_view(tab)
  tab.tap("More plugs")
  expect becomes_true(2s, () => tab.bounding_box(css("h1")).y >= 0.0)
  for hole in six_holes { tab.tap("Hole at {hole_name(hole)}") }
  scene = tab.bounding_box(css(".scene"))
  for button in ["Cancel", "Add plugs"] {
    box = tab.bounding_box(button)
    expect scene.y + scene.height <= box.y <= 800.0 - box.height
  }

  tab.tap("Add plugs")
  expect text_of(tab, ".notice") == "You put in 6 more plugs."
  expect_play_in_view(tab)
  expect not tab.overflows_horizontally(css("html"))
}

test "where the picture scrolls away, More plugs brings the log back" {
  set_time_limit(2m)
  (width, height) = each((360, 640), (800, 800), (800, 390), (1280, 500))
  tab = open_still(with_a_long_woodpile())
  tab.resize(width, height)
  tab.click("More plugs")
  for hole in ["top 1", "bottom 16"] {
    expect becomes_true(2s, () => 0.0 <= tab.bounding_box("Hole at {hole}").y <= F64(height) - 40.0)
  }

  expect 0.0 <= tab.bounding_box("Add plugs").y <= F64(height) - 40.0
}

test "only a phone has the weight after Thump and Soak" {
  tab = open_tab("/")
  for (width, headings) in [(540, "Knock|Startle|Weight"), (541, "Knock|Weight|Startle")] {
    tab.resize(width, 800)
    expect becomes_true(1s, () => text_of(tab, ".step h3") == headings)
  }
}

test "in a narrow window, tabbing back to Soak brings it out from under the picture" {
  tab = open_tab("/")
  tab.resize(640, 700)
  tab.focus("Low")
  for _ in 0..5 { tab.press("shift+tab") }
  expect tab.is_focused("Soak")
  expect not tab.bounding_box("Soak").overlaps(tab.bounding_box(css(".scene")))
}

// Tabs through the controls that come after the picture, to the end and back again.
fn expect_focus_in_view(tab: BrowserTab, height: F64) {
  focused = css(":is(aside, .woodpile) :focus")
  tab.focus(css("aside"))
  for key in ["tab", "shift+tab"] {
    if key == "shift+tab" { tab.focus("Look inside") }
    tab.press(key)
    expect tab.count(focused) == 1
    while tab.count(focused) == 1 {
      box = tab.bounding_box(focused)
      expect not box.overlaps(tab.bounding_box(css(".scene"))) and 0.0 <= box.y < height - 10.0
      tab.press(key)
    }
  }
}

test "the picture never hides the control that has the keyboard's focus" {
  set_time_limit(5m)
  (width, height) = each((640, 700), (540, 700), (360, 700), (1280, 800))
  tab = open_still(Record { seed: 1, rules: 2 })
  tab.resize(width, height)
  tab.click("Split")
  for button in ["Split it", "Back to the stack", "Drill and plug"] {
    tab.press_in(button, "enter")
    expect_focus_in_view(tab, F64(height))
  }
}

// All that the page says of a log, without the number of its place.
fn words_about(tab: BrowserTab, number: Int, is_over: Bool) -> List<Text> {
  go_to_place(tab, number)
  if not is_over { tab.click("Split") }
  said = tab.texts(css("[aria-selected=true] .place-name, #age, .advice, aside, dialog"))
  if not is_over { tab.click("Cancel") }
  said
}

test "a slow, a lively and a steady log that are left alone read the same in every month" {
  set_time_limit(10m)
  saved = Record { seed: 10, rules: 3, moves: three_oaks }
  expect saved.replay().yard.all_logs()[1..].map(log => log.vigor.name).join(" ")
    == "slow lively steady"

  tab = open_still(saved)
  tab.resize(each(390, 1360), 800)
  for months in 0..=32 {
    is_over = months == 32
    slow = words_about(tab, 2, is_over)
    expect slow.any(words => words.contains("Split this log?")) == not is_over
    expect slow.any(words => words.contains("too soon")) == (months < 6)
    for number in [3, 4] { expect words_about(tab, number, is_over) == slow }
    if not is_over { tab.click("Wait a month") }
  }

  expect tab.is_disabled("Wait a month")
}

test "pressing things at random never breaks the page" {
  set_time_limit(5m)
  tab = open_tab("/")
  tab.set_frame_rate(2)
  tab.run_random_steps(80)
}
