// Steps that several page tests take.
import json
import test_tabs { BrowserTab, css, open_tab }
import ./rules/drilling { Pattern }
import ./rules/knock { Voice }
import ./rules/record { Record }
import ./rules/yard { Move }

pub const new_game = Record { seed: 9, rules: 2 }

// A slow oak in the second place, which was drilled in the first April.
pub fn slow_oak_after(months: Int, more: [Move] = []) -> Record {
  drilling = Move.drill(1, :oak, Pattern.diamond.holes())
  Record { seed: 10, rules: 3, moves: [drilling] + List.filled(months, Move.wait) + more }
}

// A beech that was soaked once, and now has all four kinds of wood in it.
pub const motley = Record {
  seed: 1,
  moves: [Move.split(0), :drill(0, :beech, [2, 3, 4, 18, 19])]
    + List.filled(11, Move.wait)
    + [Move.force(0, :soak), :wait, :wait],
}

// A spot on that log for each voice.
pub const motley_spots: List<(Text, Voice)> = [
  ("top 2", :hollow), ("top 4", :thud), ("bottom 5", :ring), ("bottom 8", :rattle),
]

pub fn go_to_place(tab: BrowserTab, number: Int) {
  tab.click(css("[role=tab]:nth-child({number})"))
}

pub fn take_order(tab: BrowserTab, month: Str) {
  tab.click("Orders")
  tab.click("Take {month}’s order")
  tab.click("Back to the logs")
}

pub const six_holes: List<Text> = ["top 4", "top 8", "top 12", "bottom 5", "bottom 9", "bottom 13"]

pub fn choose_holes(tab: BrowserTab, holes: [Text]) {
  tab.click("More plugs")
  for hole in holes { tab.click("Hole at {hole}") }
}

pub fn text_of(tab: BrowserTab, selector: Str) -> Text { tab.texts(css(selector)).join("|") }

// The brightness, from 0 to 255, of a point on the bench, given in the picture's own units.
pub fn brightness_at(tab: BrowserTab, x: F64, y: F64) -> Int {
  (red, green, blue) = color_at(tab, x, y)
  (red + green + blue) / 3
}

pub fn color_at(tab: BrowserTab, x: F64, y: F64) -> (Int, Int, Int) { colors_along(tab, [x], y)[0] }

pub fn colors_along(
  tab: BrowserTab,
  xs: [F64],
  y: F64,
  canvas: Str = "#bench",
) -> List<(Int, Int, Int)> {
  scale = tab.bounding_box(css(canvas)).width / 960.0
  var colors = List<(Int, Int, Int)>()
  for x in xs {
    color = tab.color_at(css(canvas), x * scale, y * scale)
    colors.push((color.r, color.g, color.b))
  }

  colors
}

pub fn is_amber(color: (Int, Int, Int)) -> Bool { color.0 > 200 and color.0 - color.2 > 140 }

// The holes that have a dab of wax on the bench's log, numbered as the rules number them.
pub fn plugs_on_bark(tab: BrowserTab) -> List<Int> {
  var holes = List<Int>()
  for (first_hole, y) in [(0, 395.0), (16, 525.0)] {
    for index, color in colors_along(tab, List.filled_by(16, n => 116.0 + F64(n) * 48.0), y) {
      if color == (0xe8, 0xc2, 0x6a) { holes.push(first_hole + index) }
    }
  }

  holes
}

// Opens the page on a saved game, so that a test knows what's hidden in the logs.
pub fn open_game(saved: Record) -> BrowserTab {
  tab = open_tab("/")
  tab.store(:local, "game", json.encode(saved))
  tab.reload()
  tab
}

// The same, with no gestures to move the picture.
pub fn open_still(saved: Record) -> BrowserTab {
  tab = open_game(saved)
  tab.set_reduced_motion(true)
  tab
}
