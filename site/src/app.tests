import test_tabs { BrowserTab, css, open_tab, wait }
import ./helpers/games { game_under, three_oaks }
import ./helpers/presses { go_to_place, open_still, take_order, text_of }
import ./rules/record { Record }

with test_tabs

test "README.md's first order goes from promise to payment as it says" {
  set_time_limit(2m)
  tab = open_tab("/")
  tab.set_frame_rate(5)
  take_order(tab, "July")
  expect text_of(tab, ".notice") == "You’ve promised the doctor 600 g in July, for 30 coins."
  tab.click("Wait three")
  expect text_of(tab, "#date") == "July, year 1"
  expect text_of(tab, "#next-order b") == "0 g toward 600"
  tab.click("Soak")
  wait(3s)
  grams = text_of(tab, "#next-order b").strip_suffix(" g toward 600")?.replace(",", "").to_int()
  expect (grams else 0) > 600 and tab.count(css(".pick")) == 1
  tab.click("Wait a month")
  expect text_of(tab, ".notice").starts_with("The doctor paid 30 coins for 600 g. The gate paid")
  expect (text_of(tab, "#purse").to_int() else 0) > 30
}

test "waiting moves the calendar on" {
  tab = open_tab("/")
  expect tab.texts(css("#date")) == ["April, year 1"]
  tab.click("Wait a month")
  expect tab.texts(css("#date")) == ["May, year 1"]
  expect tab.attribute(css(".months"), "aria-label") == "31 months left"
}

test "waiting three months stops at the end of the game" {
  set_time_limit(2m)
  tab = open_tab("/")
  tab.click("Wait three")
  expect tab.texts(css("#date")) == ["July, year 1"]
  expect tab.texts(css(".place-name small"))[0] == "23 months old"
  for _ in 0..10 { tab.click("Wait three") }
  expect tab.texts(css("#date")) == ["December, year 3"]
  expect tab.is_disabled("Wait a month") and tab.is_disabled("Wait three")
}

test "the logs can be restacked" {
  tab = open_tab("/")
  expect tab.attribute("Lean-to", "aria-pressed") == "true"
  tab.click("Crib")
  expect tab.attribute("Crib", "aria-pressed") == "true"
  expect tab.attribute("Lean-to", "aria-pressed") == "false"
}

test "the first screen says what to do, and the help opens and closes" {
  tab = open_tab("/")
  expect tab.has_text(css(".advice"), "Press the bark to knock on it.")
  tab.click("How to play")
  expect tab.has_text(css("dialog"), "One that has 30 dots")
  for lesson in ["forecast", "lively", "fined half", "More plugs"] {
    expect tab.has_text(css("dialog"), lesson)
  }

  tab.click("Got it")
  expect tab.count(css("dialog")) == 0
}

test "the help for a game under rules 1 leaves out orders and vigor" {
  tab = open_still(game_under(1))
  tab.click("How to play")
  expect tab.has_text(css("dialog"), "Grow as much as you can.")
  for lesson in ["lively", "fined half"] { expect not tab.has_text(css("dialog"), lesson) }
}

test "the help for a game under rules 1 or 2 leaves out more plugs" {
  tab = open_still(game_under(each(1, 2)))
  tab.click("How to play")
  expect tab.has_text(css("dialog"), "Split") and not tab.has_text(css("dialog"), "More plugs")
}

test "pressing a place in the stack brings it to the bench" {
  tab = open_tab("/")
  tab.click(each("Crib", "Lean-to", "Low"))
  tab.click(css("#stacked-3"))
  expect tab.texts(css("[aria-selected=true] .place-number")) == ["3"]
}

// All that the page says of a log, without the number of its place.
fn words_about(tab: BrowserTab, number: Int, is_over: Bool) -> List<Text> {
  go_to_place(tab, number)
  if not is_over { tab.click("Split") }
  said = tab.texts(css("[aria-selected=true] .place-name, #age, .advice, aside, dialog"))
  if not is_over { tab.click("Cancel") }
  said
}

test "a slow, a lively and a steady log that are left alone read the same in every month" {
  set_time_limit(10m)
  saved = Record { seed: 10, rules: 3, moves: three_oaks }
  expect saved.replay().yard.all_logs()[1..].map(log => log.vigor.name).join(" ")
    == "slow lively steady"

  tab = open_still(saved)
  tab.resize(each(390, 1360), 800)
  for months in 0..=32 {
    is_over = months == 32
    slow = words_about(tab, 2, is_over)
    expect slow.any(words => words.contains("Split this log?")) == not is_over
    expect slow.any(words => words.contains("too soon")) == (months < 6)
    for number in [3, 4] { expect words_about(tab, number, is_over) == slow }
    if not is_over { tab.click("Wait a month") }
  }

  expect tab.is_disabled("Wait a month")
}

test "pressing things at random never breaks the page" {
  set_time_limit(5m)
  tab = open_tab("/")
  tab.set_frame_rate(2)
  tab.run_random_steps(80)
}
