import test_tabs { css, open_tab }
import ../players { go_to_place, open_game, open_still, text_of }
import ../rules/record { Record }

with test_tabs

test "a fresh beech log weighs its wood and its water, and more after a soak" {
  set_time_limit(2m)
  tab = open_tab("/")
  go_to_place(tab, 2)
  tab.click("Drill and plug")

  // It has 6144 grams of wood. Water adds four fifths of that when soaked, and 66% of that when
  // cut.
  tab.click("Weigh")
  expect text_of(tab, "#weight") == "9.39 kg and damp. Fungi have taken 0% of what they can eat."
  expect tab.attribute(css("rect.weight.damp"), "height") == "93"
  tab.click("Soak")
  expect text_of(tab, "#weight").starts_with("Before the soak: 9.39 kg and damp.")
  tab.click("Weigh")
  expect text_of(tab, "#weight") == "11.06 kg and sodden. Fungi have taken 0% of what they can eat."
  expect tab.count(css("rect.weight")) == 1

  tab.click("Wait a month")
  expect text_of(tab, "#weight").starts_with("In April, year 1: 11.06 kg")
  tab.click("Weigh")
  expect text_of(tab, ".notice") == text_of(tab, "#weight")
  expect not text_of(tab, ".notice").contains("11.06 kg")
  expect tab.count(css("rect.weight[x='3']")) == 1 and tab.count(css("rect.weight[x='27']")) == 1
}

test "after any move, the weight that's shown is still true, or says when it was" {
  set_time_limit(2m)
  tab = open_still(Record { seed: 1 })
  tab.click("Weigh")
  for (button, when) in [
    ("Knock at top 1", ""),
    ("Crib", ""),
    ("Thump", "Before the thump: "),
    (css(".pick"), ""),
    ("Wait a month", "In April, year 1: "),
    ("Soak", "Before the soak: "),
    ("Wait three", "In May, year 1: "),
  ] {
    earlier = text_of(tab, "#weight")
    tab.click(button)
    expect text_of(tab, "#weight") == "{when}{earlier}"
    tab.click("Weigh")
    expect (text_of(tab, "#weight") == earlier) == when.is_empty()
  }
}

test "the outline over an old log's bar is the wood that has been eaten" {
  saved = Record { seed: 1 }
  log = saved.replay().yard.places[0] else panic("there's no log")
  tab = open_game(saved)
  tab.click("Weigh")

  // Oak has 7 grams to a bit, of which digestion takes 40%, and spending the food another 30%.
  uneaten = 7168 + 7168 * log.moisture * 8 / 1000
  digested = log.wood.bits.count(bit => bit.is_digested())
  spent = log.wood.bits.count(bit => bit is :held(_, :spent))
  eaten = (7 * (40 * digested + 30 * spent)).ceil_div(100)
  expect tab.attribute(css("rect.eaten"), "height") == "{uneaten / 100}"
  expect tab.attribute(css("rect.weight"), "height") == "{(uneaten - eaten) / 100}"
  expect text_of(tab, "#weight").contains("taken {eaten * 100 / 5017}% ")
}
