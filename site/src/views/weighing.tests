import test_tabs { BrowserTab, css, open_tab }
import ../helpers/games { game_under }
import ../helpers/presses { go_to_place, open_game, open_still, text_of }
import ../rules/record { Record }
import ../rules/yard { Move }

with test_tabs

// Reads the top of each bar against the scale's labels, as a player would, to within ten grams.
fn expect_bars_at(tab: BrowserTab, bars: Str, grams: [Int]) {
  (zero, twelve) = (level_of(tab, "0 kg"), level_of(tab, "12 kg"))
  boxes = tab.bounding_boxes(css(bars))
  expect boxes.size == grams.size
  for index, box in boxes {
    expect ((zero - box.y) / (zero - twelve) * 12000.0).is_near(F64(grams[index]), 10.0)
    expect (box.y + box.height).is_near(zero, 0.1)
  }
}

// The height of the line that a label is beside.
fn level_of(tab: BrowserTab, label: Str) -> F64 {
  box = tab.bounding_box(css(".kilos", text: label))
  line = tab.bounding_boxes(css(".level"))
    .first_where(line => line.y.is_near(box.y + box.height / 2.0, 2.0))
  (line else panic("no line is beside {label}")).y
}

// Selects the bars that have the color which the key gives this word.
fn bars_called(tab: BrowserTab, word: Str) -> Text {
  index = tab.texts(css(".key li")).find(word) else panic("the key has no {word}")
  color =
    tab.attribute(css(".key li:nth-child({index + 1}) rect"), "fill") else panic("it has no color")
  "rect.weight[fill='{color}']"
}

// How many of the game's 33 months lie to the left of a point on the chart.
fn months_before(tab: BrowserTab, x: F64) -> Int {
  chart = tab.bounding_box(css(".chart"))
  ((x - chart.x) / chart.width * 33.0).round().to_int_clamped()
}

fn months_with_bars(tab: BrowserTab) -> List<Int> {
  var months = List<Int>()
  for bar in tab.bounding_boxes(css("rect.weight")) { months.push(months_before(tab, bar.x)) }
  months
}

test "a fresh beech log weighs its wood and its water, and more after a soak" {
  set_time_limit(2m)
  tab = open_tab("/")
  go_to_place(tab, 2)
  tab.click("Drill and plug")

  // It has 6144 grams of wood. Water adds four fifths of that when soaked, and 66% of that when
  // cut.
  tab.click("Weigh")
  expect text_of(tab, "#weight") == "9.39 kg and damp. Fungi have taken 0% of what they can eat."
  expect_bars_at(tab, bars_called(tab, "damp"), [9390])
  tab.click("Soak")
  expect text_of(tab, "#weight").starts_with("Before the soak: 9.39 kg and damp.")
  tab.click("Weigh")
  expect text_of(tab, "#weight") == "11.06 kg and sodden. Fungi have taken 0% of what they can eat."
  expect tab.count(css("rect.weight")) == 1

  tab.click("Wait a month")
  expect text_of(tab, "#weight").starts_with("In April, year 1: 11.06 kg")
  tab.click("Weigh")
  expect text_of(tab, ".notice") == text_of(tab, "#weight")
  expect not text_of(tab, ".notice").contains("11.06 kg")
  expect months_with_bars(tab) == [0, 1]
}

test "after any move, the weight that's shown is still true, or says when it was" {
  set_time_limit(2m)
  tab = open_still(Record { seed: 1 })
  tab.click("Weigh")
  for (button, when) in [
    ("Knock at top 1", ""),
    ("Crib", ""),
    ("Thump", "Before the thump: "),
    (css(".pick"), ""),
    ("Wait a month", "In April, year 1: "),
    ("Soak", "Before the soak: "),
    ("Wait three", "In May, year 1: "),
  ] {
    earlier = text_of(tab, "#weight")
    tab.click(button)
    expect text_of(tab, "#weight") == "{when}{earlier}"
    tab.click("Weigh")
    expect (text_of(tab, "#weight") == earlier) == when.is_empty()
  }
}

test "the outline over an old log's bar is the wood that has been eaten" {
  saved = Record { seed: 1 }
  log = saved.replay().yard.places[0] else panic("there's no log")
  tab = open_game(saved)
  tab.click("Weigh")

  // Oak has 7 grams to a bit, of which digestion takes 40%, and spending the food another 30%.
  uneaten = 7168 + 7168 * log.moisture * 8 / 1000
  digested = log.wood.bits.count(bit => bit.is_digested())
  spent = log.wood.bits.count(bit => bit is :held(_, :spent))
  eaten = (7 * (40 * digested + 30 * spent)).ceil_div(100)
  expect_bars_at(tab, ".chart .eaten", [uneaten])
  expect_bars_at(tab, "rect.weight", [uneaten - eaten])
  expect text_of(tab, "#weight").contains("taken {eaten * 100 / 5017}% ")
}

fn weighed_monthly(months: Int) -> List<Move> {
  List.filled(months, [Move.weigh(0), :wait]).flat_map(pair => pair)
}

test "a summer's weights can be read from the scale, or heard" {
  tab = open_game(game_under(1, moves: weighed_monthly(5)))
  tab.resize(each(1280, 320), 800)
  expect text_of(tab, ".kilos") == "0 kg|4 kg|8 kg|12 kg"
  expect_bars_at(tab, bars_called(tab, "damp"), [8340, 8570, 8490, 7600, 7380])
  expect tab.texts(css("[aria-label=Weighings] li")) == [
    "April, year 1: 8.34 kg and damp",
    "May, year 1: 8.57 kg and damp",
    "June, year 1: 8.49 kg and damp",
    "July, year 1: 7.60 kg and damp",
    "August, year 1: 7.38 kg and damp",
  ]
}

test "each year is marked where it begins, which after the first is in January" {
  tab = open_game(game_under(1, moves: List.filled(9, Move.wait) + [Move.weigh(0)]))
  expect text_of(tab, "#date") == "January, year 2" and months_with_bars(tab) == [9]
  expect text_of(tab, ".year") == "Year 1|Year 2|Year 3"
  (lines, labels) = (tab.bounding_boxes(css(".new-year")), tab.bounding_boxes(css(".year")))
  for index, months in [0, 9, 21] {
    expect months_before(tab, lines[index].x) == months
    expect 0.0 < labels[index].x - lines[index].x < 8.0
  }
}

test "the key has each bar's dampness beside its color, and the heaviest log fits the chart" {
  set_time_limit(2m)
  moves = [Move.restack(:crib), :force(0, :soak)] + weighed_monthly(18)
  tab = open_game(game_under(1, moves: moves))
  expect text_of(tab, ".key li")
    == "parched|dry|damp|sodden|dotted outline: weight that fungi have eaten"
  told = tab.texts(css("[aria-label=Weighings] li"))
  for word in ["parched", "dry", "damp", "sodden"] {
    months = told.count(line => line.ends_with(" and {word}"))
    expect tab.count(css(bars_called(tab, word))) == months > 0
  }

  top = tab.bounding_box(css(".chart")).y
  expect tab.bounding_boxes(css(".chart .eaten")).all(outline => outline.y >= top)
}
