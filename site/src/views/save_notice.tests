import test_tabs { BrowserTab, css, open_tab, wait }
import ../helpers/boxes { is_within, screen_of }
import ../helpers/presses { go_to_place, take_order, text_of }

with test_tabs

const sound = `{"seed":9,"moves":[{"drill":[1,"birch",[2,9,22,28]]},{"restack":"low"},`
  + `"wait","wait","wait","wait","wait","wait",{"force":[0,"soak"]},{"force":[1,"thump"]},"wait"]}`

const cut_short = `{"seed":9,"moves":["wait","wait",{"kno`

const two_refused =
  `{"seed":9,"moves":["wait",{"split":3},{"force":[0,"thump"]},{"force":[0,"soak"]},"wait"]}`

const other_rules = `{"seed":9,"rules":4,"moves":["wait","wait"]}`

const unreadable = "Your saved game couldn’t be read, so a new game has begun."

const other_version =
  "Your saved game is from another version of the game, so a new game has begun."

const two_left_out = "2 moves were left out of your saved game, because the rules don’t allow them."

fn open_text(saved: Str) -> BrowserTab {
  tab = open_tab("/")
  tab.store(:local, "game", saved, is_heard: false)
  tab.store(:local, "best-grams", "2225")
  tab.reload()
  tab
}

// Only words that are in a live region count, since a screen reader announces no others.
fn notice_of(tab: BrowserTab) -> Text { text_of(tab, "[aria-live] .toast > span") }

test "a save that can't be read is owned up to, and its text and the best harvest are kept" {
  tab = open_text(cut_short)
  expect text_of(tab, "#date") == "April, year 1" and notice_of(tab) == unreadable

  tab.click("Wait a month")
  tab.reload()
  expect text_of(tab, "#date") == "May, year 1" and notice_of(tab) == ""
  expect tab.stored(:local, "game.unread") == cut_short
  expect tab.stored(:local, "best-grams") == "2225"
}

test "a save whose word for its rules is damaged is set aside, and a new game has rules 3" {
  set_time_limit(2m)
  damaged = each(
    `{"seed":9,"rulez":3,"moves":[{"force":[0,"thump"]},"wait"]}`,
    `{"seed":9,"rule":2,"moves":[{"take_order":28},"wait"]}`,
    `{"seed":9,"moves":["wait"],"name":"Ada"}`,
  )

  tab = open_text(damaged)
  tab.store(:local, "best-purse", "310")
  expect notice_of(tab) == unreadable
  expect text_of(tab, "#date") == "April, year 1" and text_of(tab, "#purse") == "0"

  tab.click("Wait a month")
  expect (tab.stored(:local, "game") else "").ends_with(`"rules":3,"moves":["wait"]}`)
  expect tab.stored(:local, "game.unread") == damaged
  expect tab.stored(:local, "best-grams") == "2225" and tab.stored(:local, "best-purse") == "310"
}

test "a save with no number and nothing strange opens quietly, as does a numbered one with a note" {
  set_time_limit(2m)
  (more, purse) = each(("", ""), (`"rules":3,`, "18"), (`"rules":3,"note":1,`, "18"))
  tab = open_text(`{"seed":9,` + more + `"moves":[{"force":[0,"thump"]},"wait"]}`)
  expect notice_of(tab) == ""
  expect text_of(tab, "#harvest") == "1.86 kg" and text_of(tab, "#purse") == purse
}

test "moves that the rules refuse are counted, until the player has moved" {
  tab = open_text(two_refused)
  expect text_of(tab, "#date") == "June, year 1" and text_of(tab, "#harvest") == "2.00 kg"
  expect notice_of(tab) == two_left_out

  tab.click("Weigh")
  tab.reload()
  expect notice_of(tab) == "" and text_of(tab, "#harvest") == "2.00 kg"
  expect tab.stored(:local, "best-grams") == "2225"
}

// Each kind of save, with the date that it opens at and the notice that it needs.
const saves: List<(Text, Text, Text)> = [
  (`{"seed":9,"moves":["wait","wait"]}`, "June, year 1", ""),
  (cut_short, "April, year 1", unreadable),
  ("", "April, year 1", unreadable),
  (`{"seed":9,"moves":["wait",{"knock":[9,0]}]}`, "April, year 1", unreadable),
  (`{"seed":9,"movez":["wait","wait"]}`, "April, year 1", unreadable),
  (other_rules, "April, year 1", other_version),
  (two_refused, "June, year 1", two_left_out),
  (
    `{"seed":9,"moves":["wait",{"weigh":2}]}`,
    "May, year 1",
    "1 move was left out of your saved game, because the rules don’t allow it.",
  ),
]

// A save is there when the page opens, or another tab writes it, which this one may not hear.
type Arrival = on_opening | heard | unheard

test "however a save arrives, the player is told just when some of it is lost" {
  set_time_limit(5m)
  arrival = each(Arrival.on_opening, :heard, :unheard)
  tab = open_tab("/")
  tab.set_reduced_motion(true)
  for (saved, date, notice) in saves {
    // Until its first move, a new game looks just like the one that a damaged save gives.
    for key in ["game", "game.unread"] { tab.store(:local, key, none, is_heard: false) }
    tab.reload()
    expect notice_of(tab) == ""

    tab.store(:local, "game", saved, is_heard: arrival == :heard)
    if arrival == :on_opening { tab.reload() }
    if arrival == :unheard { tab.click("Weigh") }
    expect (text_of(tab, "#date"), notice_of(tab)) == (date, notice)
    expect tab.stored(:local, "game") == saved

    tab.click("Weigh")
    expect notice_of(tab) == ""
    tab.reload()
    expect (text_of(tab, "#date"), notice_of(tab)) == (date, "")
    expect tab.stored(:local, "game.unread") == if date == "April, year 1" { saved } else { none }
  }
}

test "a first visit and a sound save get no notice" {
  expect notice_of(open_tab("/")) == ""
  tab = open_text(sound)
  expect text_of(tab, "#date") == "November, year 1" and text_of(tab, "#harvest") == "3.68 kg"
  expect notice_of(tab) == ""

  tab.click("Weigh")
  expect (tab.stored(:local, "game") else "").starts_with(`{"seed":9,"rules":1,"moves":[{"drill"`)
}

test "another version's save ends the game that's being played, and outlasts it until a move" {
  is_heard = each(true, false)
  tab = open_text(sound)
  tab.store(:local, "game", other_rules, is_heard: is_heard)
  if not is_heard { tab.click("Wait three") }
  expect text_of(tab, "#date") == "April, year 1" and notice_of(tab) == other_version
  expect tab.stored(:local, "game") == other_rules

  tab.click("Wait a month")
  expect tab.stored(:local, "game.unread") == other_rules
  expect tab.stored(:local, "best-grams") == "2225"
}

test "the notice is in view, and stays until it's dismissed" {
  set_time_limit(2m)
  (width, height, button) = each((1280, 800, "OK"), (390, 800, "Dismiss"), (320, 568, "OK"))
  tab = open_text(two_refused)
  tab.set_reduced_motion(true)
  tab.resize(width, height)
  expect is_within(tab.bounding_box(css("[role=alert] .toast")), screen_of(width, height))

  go_to_place(tab, 2)
  wait(10m)
  expect notice_of(tab) == two_left_out
  tab.click(button)
  expect notice_of(tab) == "" and tab.stored(:local, "game") == two_refused

  // Nothing has been saved since, so the same moves are left out again.
  tab.reload()
  expect notice_of(tab) == two_left_out
}

test "a move in one tab settles the game, and takes the notice from both" {
  set_time_limit(2m)
  (first, second) = (open_text(cut_short), open_tab("/"))
  expect notice_of(first) == unreadable and notice_of(second) == unreadable
  second.click("Wait a month")
  expect text_of(first, "#date") == "May, year 1"
  expect notice_of(first) == "" and notice_of(second) == ""
}

test "one damaged save after another gets a notice of its own, even once the first is dismissed" {
  tab = open_text(cut_short)
  tab.store(:local, "game", other_rules)
  expect notice_of(tab) == other_version
  tab.click("OK")
  tab.store(:local, "game", other_rules.replace("4", "5"))
  expect notice_of(tab) == other_version
}

test "a save that isn't a game is unreadable, unless it has another version's number" {
  set_time_limit(3m)
  for (saved, notice) in [
    (`[]`, unreadable),
    (`null`, unreadable),
    (`9`, unreadable),
    (`{"rules":3}`, unreadable),
    (`{"seed":9,"rules":3,"note":1}`, unreadable),
    (`{"rules":4}`, other_version),
    (`{"seed":9,"rules":4,"note":1}`, other_version),
  ] {
    tab = open_text(saved)
    expect (saved, notice_of(tab)) == (saved, notice)
    tab.close()
  }
}

test "a save whose number is written as 2.0 opens quietly, under rules 2" {
  tab = open_text(`{"seed":9,"rules":2.0,"moves":["wait"]}`)
  expect text_of(tab, "#date") == "May, year 1" and notice_of(tab) == ""
  expect text_of(tab, "#purse") == "0" and tab.is_visible("Split")
  expect not tab.is_visible("More plugs")
}
