// Reading the picture back from its canvases.
import test_tabs { BrowserTab, css }

// The brightness, from 0 to 255, of a point on the bench, given in the picture's own units.
pub fn brightness_at(tab: BrowserTab, x: F64, y: F64) -> Int {
  (red, green, blue) = color_at(tab, x, y)
  (red + green + blue) / 3
}

pub fn color_at(tab: BrowserTab, x: F64, y: F64) -> (Int, Int, Int) { colors_along(tab, [x], y)[0] }

pub fn colors_along(
  tab: BrowserTab,
  xs: [F64],
  y: F64,
  canvas: Str = "#bench",
) -> List<(Int, Int, Int)> {
  scale = tab.bounding_box(css(canvas)).width / 960.0
  var colors = List<(Int, Int, Int)>()
  for x in xs {
    color = tab.color_at(css(canvas), x * scale, y * scale)
    colors.push((color.r, color.g, color.b))
  }

  colors
}

pub fn is_amber(color: (Int, Int, Int)) -> Bool { color.0 > 200 and color.0 - color.2 > 140 }

// The holes that have a dab of wax on the bench's log, numbered as the rules number them.
pub fn plugs_on_bark(tab: BrowserTab) -> List<Int> {
  var holes = List<Int>()
  for (first_hole, y) in [(0, 395.0), (16, 525.0)] {
    for index, color in colors_along(tab, List.filled_by(16, n => 116.0 + F64(n) * 48.0), y) {
      if color == (0xe8, 0xc2, 0x6a) { holes.push(first_hole + index) }
    }
  }

  holes
}
