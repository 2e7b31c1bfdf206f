// Opening the page, pressing its controls and reading its words.
import json
import test_tabs { BrowserTab, css, open_blank_tab, open_tab }
import ../rules/record { Record }

// Opens the page on a saved game, so that a test knows what's hidden in the logs.
pub fn open_game(saved: Record) -> BrowserTab {
  tab = open_tab("/")
  tab.store(:local, "game", json.encode(saved))
  tab.reload()
  tab
}

// The same, with no gestures to move the picture.
pub fn open_still(saved: Record) -> BrowserTab {
  tab = open_game(saved)
  tab.set_reduced_motion(true)
  tab
}

// With no saved game, it's a first visit.
pub fn open_on_phone(
  saved: Record?,
  height: Int = 800,
  is_touch: Bool = true,
  is_still: Bool = true,
) -> BrowserTab {
  tab = open_blank_tab()
  if is_touch { tab.add_touch_screen() }
  tab.resize(390, height)
  if is_still { tab.set_reduced_motion(true) } else { tab.set_frame_rate(5) }
  tab.visit("/")
  if saved is some(record) { tab.store(:local, "game", json.encode(record)) }
  tab
}

pub fn go_to_place(tab: BrowserTab, number: Int) {
  tab.click(css("[role=tab]:nth-child({number})"))
}

pub fn take_order(tab: BrowserTab, month: Str) {
  tab.click("Orders")
  tab.click("Take {month}’s order")
  tab.click("Back to the logs")
}

// What the page should call the hole that the rules give this number.
pub fn hole_name(hole: Int) -> Text {
  if hole < 16 { "top {hole + 1}" } else { "bottom {hole - 15}" }
}

pub fn choose_holes(tab: BrowserTab, holes: [Text]) {
  tab.click("More plugs")
  for hole in holes { tab.click("Hole at {hole}") }
}

pub fn text_of(tab: BrowserTab, selector: Str) -> Text { tab.texts(css(selector)).join("|") }
