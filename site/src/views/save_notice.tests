import test_tabs { BrowserTab, css, open_tab }
import ../players { text_of }

with test_tabs

const cut_short = `{"seed":9,"moves":["wait","wait",{"kno`

const two_refused =
  `{"seed":9,"moves":["wait",{"split":3},{"force":[0,"thump"]},{"force":[0,"soak"]},"wait"]}`

const unreadable = "Your saved game couldn’t be read, so a new game has begun."
const two_left_out = "2 moves were left out of your saved game, because the rules don’t allow them."

fn open_text(saved: Str) -> BrowserTab {
  tab = open_tab("/")
  tab.store(:local, "game", saved, is_heard: false)
  tab.store(:local, "best-grams", "2225")
  tab.reload()
  tab
}

// Only words that are in a live region count, since a screen reader announces no others.
fn notice_of(tab: BrowserTab) -> Text { text_of(tab, "[aria-live] .toast > span") }

test "a save that can't be read is owned up to, and its text and the best harvest are kept" {
  tab = open_text(cut_short)
  expect text_of(tab, "#date") == "April, year 1" and notice_of(tab) == unreadable

  tab.click("Wait a month")
  tab.reload()
  expect text_of(tab, "#date") == "May, year 1" and notice_of(tab) == ""
  expect tab.stored(:local, "game.unread") == cut_short
  expect tab.stored(:local, "best-grams") == "2225"
}

test "moves that the rules refuse are counted, until the player has moved" {
  tab = open_text(two_refused)
  expect text_of(tab, "#date") == "June, year 1" and text_of(tab, "#harvest") == "2.00 kg"
  expect notice_of(tab) == two_left_out

  tab.click("Weigh")
  tab.reload()
  expect notice_of(tab) == "" and text_of(tab, "#harvest") == "2.00 kg"
  expect tab.stored(:local, "best-grams") == "2225"
}
