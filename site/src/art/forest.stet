// The wood that the logs are kept in, through the seasons.
import browser
import ../rules/calendar { Season, Weather }
import ../rules/luck { Luck }
import ./brush { Color, Pen, black, blend, fill, hex, oval, shading, stroke }
import ./layout { horizon, scene_height, scene_width }

pub data Palette {
  sky: Color,
  mist: Color,
  ground: Color,
  earth: Color,
  dark_leaf: Color,
  light_leaf: Color,
}

fn palette(
  sky: Int,
  mist: Int,
  ground: Int,
  earth: Int,
  dark_leaf: Int,
  light_leaf: Int,
) -> Palette {
  Palette {
    sky: hex(sky),
    mist: hex(mist),
    ground: hex(ground),
    earth: hex(earth),
    dark_leaf: hex(dark_leaf),
    light_leaf: hex(light_leaf),
  }
}

pub table palette_of(season: Season) -> Palette {
  :spring => palette(0xa9cfb4, 0xeef3cf, 0x7f9c4e, 0x2c3d22, 0x4c8438, 0xbfdc6c)
  :summer => palette(0x6ea888, 0xe3eaa8, 0x58813c, 0x1d321c, 0x1f5530, 0x74ad45)
  :autumn => palette(0xd9b27c, 0xf9e6b8, 0xa2753a, 0x3a2617, 0xa93f1c, 0xf2b23a)
  :winter => palette(0x93a9c2, 0xe9eef4, 0xe2e9f1, 0x93a6bf, 0xb4c3d6, 0xffffff)
}

const trunk_color = hex(0x2f2a22)

// The trees stand in the same places in every game.
const scenery = Luck { seed: 11 }

pub fn draw_forest(pen: Pen, weather: Weather) {
  colors = palette_of(weather.time.season)
  has_leaves = weather.time.season != :winter
  pen.fill_style = shading(pen, 0.0, horizon, [colors.sky, colors.mist])
  pen.fill_rect(0, 0, scene_width, scene_height)

  for layer in 0..3 {
    nearness = [0.12, 0.26, 0.46][layer]
    draw_trees(pen, colors, nearness, scenery.about(layer))
    if has_leaves {
      draw_canopy(pen, colors, nearness, scenery.about(layer + 10))
    }
  }

  draw_ground(pen, colors, scenery.about(Int(weather.time) + 20))
  for x in [18.0, 946.0] {
    draw_tree(pen, x, 372.0, 62.0, trunk_color, scenery.about(30))
  }

  if has_leaves {
    draw_canopy(pen, colors, 1.0, scenery.about(13))
    for (x, y) in [(50.0, 385.0), (915.0, 390.0), (250.0, 288.0), (690.0, 284.0)] {
      draw_fern(pen, x, y, (y - 190.0) * 0.42, colors)
    }
  }

  match weather.sky {
    :clear => draw_sunbeams(pen)
    :mild =>
      draw_haze(pen, [colors.mist.faded(0.0), colors.mist.faded(0.34), colors.mist.faded(0.0)])
    :wet => draw_haze(pen, [hex(0x27394a).faded(0.42), hex(0x27394a).faded(0.16)])
  }
}

// Far trees are thin and pale, and there are more of them.
fn draw_trees(pen: Pen, colors: Palette, nearness: F64, luck: Luck) {
  count = (3.4 / nearness).to_int_clamped(1, 40)
  color = colors.mist.mixed(colors.sky, 0.4).mixed(trunk_color, nearness)
  for index in 0..count {
    tree = luck.about(index)
    x = (F64(index) + tree.between(0.1, 0.9)) * scene_width / F64(count)
    draw_tree(pen, x, horizon + 16.0, nearness * tree.about(0).between(40.0, 70.0), color, tree)
  }
}

fn draw_tree(pen: Pen, x: F64, foot: F64, width: F64, color: Color, luck: Luck) {
  top = x + luck.about(1).between(-22.0, 22.0)
  pen.begin_path()
  pen.move_to(x - width, foot)
  pen.bezier_curve_to(
    x - width * 0.4,
    foot - 20.0,
    x - width * 0.5,
    foot - 90.0,
    top - width * 0.35,
    0,
  )
  pen.line_to(top + width * 0.35, 0)
  pen.bezier_curve_to(x + width * 0.5, foot - 90.0, x + width * 0.4, foot - 20.0, x + width, foot)
  pen.quadratic_curve_to(x, foot + width * 0.3, x - width, foot)
  fill(pen, color)

  for side in [-1.0, 1.0] {
    y = luck.about(if side < 0.0 { 2 } else { 3 }).between(50.0, 150.0)
    start = blend(top, x, y / foot)
    pen.begin_path()
    pen.move_to(start, y)
    pen.quadratic_curve_to(start + side * width * 2.0, y - 30.0, start + side * width * 3.0, -10)
    stroke(pen, width * 0.2, color)
  }
}

// The leaves hang lowest at the sides, which frames the stack.
fn draw_canopy(pen: Pen, colors: Palette, nearness: F64, luck: Luck) {
  for index in 0..520 {
    leaf = luck.about(index)
    spray = luck.about(-1 - index % 26)
    x = spray.between(-20.0, 980.0) + leaf.about(0).between(-48.0, 48.0)
    droop = 20.0 + (1.0 - nearness) * 90.0 + ((x - 480.0) / 480.0).powi(2) * 80.0
    y = spray.about(0).fraction() * droop + leaf.about(1).between(-24.0, 24.0)
    color = colors.dark_leaf.mixed(colors.light_leaf, leaf.about(2).fraction())
    size = 8.0 + nearness * 7.0
    oval(
      pen,
      x,
      y,
      size,
      size * 0.5,
      colors.mist.mixed(color, 0.15 + nearness * 0.85),
      tilt: leaf.between(-1.0, 1.0),
    )
  }
}

fn draw_ground(pen: Pen, colors: Palette, luck: Luck) {
  pen.begin_path()
  pen.move_to(0, horizon + 4.0)
  pen.bezier_curve_to(260, horizon - 22.0, 600, horizon + 18.0, scene_width, horizon - 10.0)
  pen.line_to(scene_width, scene_height)
  pen.line_to(0, scene_height)
  far = colors.ground.mixed(colors.mist, 0.45)
  pen.fill_style = shading(pen, horizon, scene_height, [
    far,
    colors.ground,
    colors.ground.mixed(colors.earth, 0.6),
    colors.earth,
  ])
  pen.fill()

  for index in 0..900 {
    leaf = luck.about(index)
    nearness = leaf.about(0).fraction().powi(2)
    (x, y) = (leaf.between(0.0, scene_width), blend(horizon + 12.0, scene_height, nearness))
    color = colors.dark_leaf
      .mixed(colors.light_leaf, leaf.about(1).fraction())
      .mixed(colors.earth, nearness * 0.6)
    size = 3.0 + nearness * 10.0
    oval(pen, x, y, size, size * 0.32, color.faded(0.55), tilt: leaf.about(2).between(-0.5, 0.5))
  }
}

fn draw_fern(pen: Pen, x: F64, y: F64, size: F64, colors: Palette) {
  for frond in -3..=3 {
    color = colors.dark_leaf.mixed(black, 0.25).mixed(colors.light_leaf, F64(frond.abs() % 2) * 0.3)
    var at = (x, y), heading = F64(frond) * 0.24
    for step in 0..12 {
      heading += F64(frond) * 0.045
      at = (at.0 + heading.sin() * size / 12.0, at.1 - heading.cos() * size / 12.0)
      oval(pen, at.0, at.1, size * 0.014 * F64(13 - step), size * 0.03, color, tilt: heading)
    }
  }
}

fn draw_sunbeams(pen: Pen) {
  pen.fill_style = shading(pen, 0.0, 460.0, [hex(0xfff6cf).faded(0.42), hex(0xfff6cf).faded(0.0)])
  for (x, width) in [(250.0, 46.0), (370.0, 20.0), (560.0, 70.0), (720.0, 26.0)] {
    pen.begin_path()
    for (dx, y) in [(0.0, 0.0), (width, 0.0), (width * 2.0 - 190.0, 460.0), (-190.0, 460.0)] {
      pen.line_to(x + dx, y)
    }

    pen.fill()
  }
}

fn draw_haze(pen: Pen, colors: [Color]) {
  pen.fill_style = shading(pen, 40.0, 440.0, colors)
  pen.fill_rect(0, 0, scene_width, scene_height)
}
