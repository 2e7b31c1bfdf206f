// What's in view on a phone, and in other windows that can't show the whole page.
import json
import test_tabs { BoundingBox, BrowserTab, becomes_true, css, open_blank_tab, open_tab }
import ./helpers/boxes { below, is_within, screen_of, top_of }
import ./helpers/games { game_under, six_holes, slow_oak_after }
import ./helpers/presses { go_to_place, hole_name, open_on_phone, open_still, take_order, text_of }
import ./rules/record { Record }
import ./rules/yard { Move }

with test_tabs

const phone = screen_of(390, 800)

fn is_unscrolled(tab: BrowserTab) -> Bool { tab.bounding_box(css("h1")).y >= 0.0 }

test "the page fits a phone" {
  set_time_limit(2m)
  tab = open_blank_tab()
  if each(false, true) { tab.add_touch_screen() }
  tab.resize(each(360, 320), 740)
  tab.visit("/")
  expect not tab.overflows_horizontally(css("html"))
  tab.click("Split")
  tab.click("Split it")
  expect not tab.overflows_horizontally(css("html"))
  tab.click("Back to the stack")
  tab.click("Drill and plug")
  expect not tab.overflows_horizontally(css("html"))
}

// Each of these is whole on an unscrolled screen, and below the one before it.
fn expect_play_in_view(tab: BrowserTab, rules: Int = 3) {
  expect is_unscrolled(tab)
  var room = below(tab.bounding_box(css("h1")), phone)
  for part in [
    ".purse-bar",
    ".stage",
    ".scene [role=status]",
    "#knocks",
    ".forces button:first-child",
  ] {
    if part == ".purse-bar" and rules == 1 { continue }
    box = tab.bounding_box(css(part))
    expect is_within(box, room)
    room = below(box, phone)
  }

  expect tab.bounding_box("Soak").y == tab.bounding_box("Thump").y
}

test "a phone shows the log, the message, the knocks left, Thump and Soak without scrolling" {
  set_time_limit(2m)
  tab = open_on_phone(none, is_touch: each(false, true))
  expect_play_in_view(tab)

  // This brings the longest message, which has the longest advice under it.
  rules = each(1, 2, 3)
  tab.store(:local, "game", json.encode(game_under(rules)), is_heard: false)
  tab.click("Knock at top 2")
  expect text_of(tab, ".notice").starts_with("The game had moved on")
  expect text_of(tab, ".advice").starts_with("Your grandmother")
  expect_play_in_view(tab, rules: rules)

  tab.click("Knock at top 2")
  expect text_of(tab, "#knocks") == "4 left this month"
  expect_play_in_view(tab, rules: rules)
  for button in ["Knock at top 3", "Knock at top 4", "Thump", "Wait three"] {
    tab.click(button)
    expect_play_in_view(tab, rules: rules)
  }
}

test "a phone also shows the purse and the order, from the promise to the sale" {
  set_time_limit(2m)
  tab = open_on_phone(game_under(2), is_touch: each(false, true))
  for month in ["May", "June"] { take_order(tab, month) }
  expect_play_in_view(tab)
  for button in ["Wait a month", "Knock at top 2"] { tab.click(button) }
  expect_play_in_view(tab)
  expect text_of(tab, "#purse") == "0" and text_of(tab, "#next-order b") == "0 g toward 2,000"

  (spots, frame) = (tab.bounding_boxes(css("[aria-label^=Knock]")), tab.bounding_box(css(".stage")))
  expect spots.size == 16
  for spot in spots {
    expect spot.width >= 40.0 and spot.height >= 40.0
    expect is_within(spot, phone) and is_within(spot, frame)
  }

  for button in ["Thump", "Wait a month"] {
    tab.click(button)
    expect_play_in_view(tab)
    expect not tab.overflows_horizontally(css("#next-order"))
  }
}

test "on a phone, neither the first month's lessons nor a fine push Thump out of view" {
  set_time_limit(2m)
  tab = open_on_phone(game_under(2))
  for button in ["Knock at top 2", "Knock at top 3", "Knock at top 4", "Weigh"] {
    tab.click(button)
  }

  // Weigh is below the fold, so this goes back to the top.
  tab.scroll_by(css(".stage"), 0, -2000)
  expect becomes_true(2s, () => is_unscrolled(tab))
  expect_play_in_view(tab)
  for month in ["May", "June"] { take_order(tab, month) }
  expect text_of(tab, ".advice").starts_with("Startle this log")
  expect_play_in_view(tab)
  for button in ["Thump", "Wait a month", "Soak", "Wait a month", "Wait anyway"] {
    tab.click(button)
  }

  expect text_of(tab, ".notice").contains("fined")
    and text_of(tab, ".advice").starts_with("An order")
  expect_play_in_view(tab)
}

test "on a phone, the advice about an order leaves Thump in view under the longest message" {
  set_time_limit(2m)
  (more, advice) = each(
    (List<Move>(), "Startle this log"),
    ([:wait], "An order is due"),
    ([:wait, :force(0, :thump)], "An order is due"),
  )

  promising = [Move.knock(0, 1), :knock(0, 11), :knock(0, 5), :weigh(0), :take_order(28)]
  saved = Record { seed: 0, rules: 3, moves: promising + more }
  tab = open_on_phone(none)
  tab.store(:local, "game", json.encode(saved), is_heard: false)
  tab.click("Knock at top 2")
  expect text_of(tab, ".notice").starts_with("The game had moved on")
  expect text_of(tab, ".advice").starts_with(advice)
  expect_play_in_view(tab)
}

test "a phone shows the age of the log on the bench, and warns when it's too soon to split" {
  set_time_limit(2m)
  tab = open_on_phone(slow_oak_after(5))
  expect tab.is_visible("25 months old")
  go_to_place(tab, 2)
  expect tab.is_visible("5 months old") and not tab.is_visible("25 months old")
  expect_play_in_view(tab)

  tab.click("Split")
  expect tab.has_text(css("dialog"), "too soon to learn its vigor")
  for button in ["Cancel", "Wait a month", "Split"] { tab.click(button) }
  expect tab.has_text(css("dialog"), "Split this log?")
  expect not tab.has_text(css("dialog"), "too soon")
}

// A woodpile makes the page long enough to stay scrolled when the log's panel goes.
fn with_a_long_woodpile() -> Record {
  slow_oak_after(3, more: List.filled(8, 2)
    .flat_map(place => [Move.drill(place, :oak, [0]), :split(place)]))
}

test "on a phone, more plugs can be chosen and confirmed with the log in view" {
  set_time_limit(2m)
  tab = open_on_phone(each(slow_oak_after(3), with_a_long_woodpile()))
  go_to_place(tab, 2)
  expect_play_in_view(tab)
  tab.tap("More plugs")
  expect becomes_true(2s, () => is_unscrolled(tab))
  for hole in six_holes { tab.tap("Hole at {hole_name(hole)}") }
  room = below(tab.bounding_box(css(".scene")), phone)
  for button in ["Cancel", "Add plugs"] { expect is_within(tab.bounding_box(button), room) }

  tab.tap("Add plugs")
  expect text_of(tab, ".notice") == "You put in 6 more plugs."
  expect_play_in_view(tab)
  expect not tab.overflows_horizontally(css("html"))
}

test "where the picture scrolls away, More plugs brings the log back" {
  set_time_limit(2m)
  (width, height) = each((360, 640), (800, 800), (800, 390), (1280, 500))
  tab = open_still(with_a_long_woodpile())
  tab.resize(width, height)
  tab.click("More plugs")
  screen = screen_of(width, height)
  for hole in ["Hole at top 1", "Hole at bottom 16"] {
    expect becomes_true(2s, () => is_within(top_of(tab.bounding_box(hole), 40.0), screen))
  }

  expect is_within(top_of(tab.bounding_box("Add plugs"), 40.0), screen)
}

test "only a phone has the weight after Thump and Soak" {
  tab = open_tab("/")
  for (width, headings) in [(540, "Knock|Startle|Weight"), (541, "Knock|Weight|Startle")] {
    tab.resize(width, 800)
    expect becomes_true(1s, () => text_of(tab, ".step h3") == headings)
  }
}

test "in a narrow window, tabbing back to Soak brings it out from under the picture" {
  tab = open_tab("/")
  tab.resize(640, 700)
  tab.focus("Low")
  for _ in 0..5 { tab.press("shift+tab") }
  expect tab.is_focused("Soak")
  expect not tab.bounding_box("Soak").overlaps(tab.bounding_box(css(".scene")))
}

// Tabs through the controls that come after the picture, to the end and back again.
fn expect_focus_in_view(tab: BrowserTab, screen: BoundingBox) {
  focused = css(":is(aside, .woodpile) :focus")
  tab.focus(css("aside"))
  for key in ["tab", "shift+tab"] {
    if key == "shift+tab" { tab.focus("Look inside") }
    tab.press(key)
    expect tab.count(focused) == 1
    while tab.count(focused) == 1 {
      box = tab.bounding_box(focused)
      expect not box.overlaps(tab.bounding_box(css(".scene")))
      expect is_within(top_of(box, 11.0), screen)
      tab.press(key)
    }
  }
}

test "the picture never hides the control that has the keyboard's focus" {
  set_time_limit(5m)
  (width, height) = each((640, 700), (540, 700), (360, 700), (1280, 800))
  tab = open_still(Record { seed: 1, rules: 2 })
  tab.resize(width, height)
  tab.click("Split")
  for button in ["Split it", "Back to the stack", "Drill and plug"] {
    tab.press_in(button, "enter")
    expect_focus_in_view(tab, screen_of(width, height))
  }
}
