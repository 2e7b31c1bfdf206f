// Shiitake, on the log and in the basket.
import browser
import math { pi }
import ../rules/fruiting { Mushroom }
import ../rules/grid { row_of }
import ../rules/luck { Luck }
import ./brush { Pen, black, blend, eased, fill, hex, line, oval, shading, stroke }
import ./layout { area_of, basket_x, basket_y, bench_left, bench_top, log_girth }

fn looks_of(mushroom: Mushroom) -> Luck { Luck { seed: 3 }.about(mushroom.cell) }

// Where a mushroom's stem leaves the bark.
fn foot_of(mushroom: Mushroom) -> (F64, F64) {
  inset = looks_of(mushroom).between(3.0, 26.0)
  (
    area_of(mushroom.cell).center().0,
    if row_of(mushroom.cell) == 0 { inset } else { log_girth - inset },
  )
}

fn radius_of(mushroom: Mushroom) -> F64 { min(F64(mushroom.grams).sqrt() * 3.7, 48.0) }

// The mushrooms swell one after another, as `growth` goes from 0 to 1.
pub fn draw_crop(pen: Pen, mushrooms: [Mushroom], growth: F64) {
  for mushroom in mushrooms.sorted_by(mushroom => foot_of(mushroom).1.to_int_clamped()) {
    (looks, (x, y)) = (looks_of(mushroom), foot_of(mushroom))
    delay = looks.about(0).between(0.0, 0.45)
    draw_mushroom(pen, x, y, radius_of(mushroom) * eased(growth, delay, delay + 0.55), looks)
  }
}

// On a split log, each mushroom stands straight out from the bit of bark that bore it.
pub fn draw_crop_in_section(pen: Pen, mushrooms: [Mushroom]) {
  for mushroom in mushrooms {
    is_on_top = row_of(mushroom.cell) == 0
    pen.save()
    pen.translate(area_of(mushroom.cell).center().0, if is_on_top { -3.0 } else { log_girth + 3.0 })
    if not is_on_top { pen.rotate(pi) }
    draw_mushroom(pen, 0.0, 0.0, radius_of(mushroom) * 0.7, looks_of(mushroom))
    pen.restore()
  }
}

// The mushrooms hop from the log to the basket, as `progress` goes from 0 to 1.
pub fn draw_picking(pen: Pen, mushrooms: [Mushroom], progress: F64) {
  for mushroom in mushrooms {
    (looks, (x, y)) = (looks_of(mushroom), foot_of(mushroom))
    delay = looks.about(0).between(0.0, 0.5)
    way = eased(progress, delay, delay + 0.5)
    if way == 1.0 { continue }
    draw_mushroom(
      pen,
      blend(x, basket_x - bench_left, way),
      blend(y, basket_y - bench_top - 36.0, way) - (way * pi).sin() * 110.0,
      blend(radius_of(mushroom), 11.0, way),
      looks,
    )
  }
}

fn draw_mushroom(pen: Pen, x: F64, y: F64, radius: F64, looks: Luck) {
  if radius < 0.5 { return }
  pen.save()
  pen.translate(x, y)
  pen.scale(radius / 30.0, radius / 30.0)
  oval(pen, 0.0, 1.0, 13.0, 5.0, black.faded(0.35))
  pen.rotate(looks.about(1).between(-0.5, 0.5))

  (height, bend) = (looks.about(2).between(24.0, 40.0), looks.about(3).between(-9.0, 9.0))
  oval(pen, 0.0, -height, 29.0, 8.5, hex(0xe9d5ac))
  for gill in -6..=6 {
    angle = pi / 2.0 + F64(gill) * 0.24
    line(pen, (0.0, -height), (angle.cos() * 27.0, angle.sin() * 7.5 - height), 0.8, hex(0xa98c5e))
  }

  pen.begin_path()
  pen.move_to(0, -2)
  pen.quadratic_curve_to(bend, -height / 2.0, 0, -height)
  stroke(pen, 11.0, hex(0xcdb389))
  stroke(pen, 6.5, hex(0xf4e7c9))
  pen.translate(0, -height)
  draw_cap(pen, looks)
  pen.restore()
}

// A shiitake's cap is chestnut brown, with pale flecks.
fn draw_cap(pen: Pen, looks: Luck) {
  brown = hex(0x6b3719).mixed(hex(0x9a5a2a), looks.about(4).fraction())
  pen.begin_path()
  pen.move_to(-30, 1)
  pen.bezier_curve_to(-31, -29, 31, -29, 30, 1)
  pen.quadratic_curve_to(0, -5, -30, 1)
  pen.fill_style = shading(pen, -22.0, 2.0, [brown.mixed(black, 0.2), brown, hex(0xc99556)])
  pen.fill()
  stroke(pen, 1.0, hex(0x3a1d0c).faded(0.7))
  for index in 0..13 {
    fleck = looks.about(index + 5)
    (angle, reach) = (pi + (F64(index) + 0.5) * pi / 13.0, fleck.between(0.35, 0.85))
    (x, y) = (angle.cos() * 29.0 * reach, angle.sin() * 17.0 * reach - 3.5)
    oval(pen, x, y, 2.3, 0.9, hex(0xfff2d8).faded(0.8), tilt: angle)
  }
}

// The basket has a mushroom in it for every 400 grams that have been picked.
pub fn draw_basket(pen: Pen, grams: Int) {
  (x, rim) = (basket_x, basket_y - 44.0)
  oval(pen, x, basket_y, 58.0, 9.0, black.faded(0.25))
  pen.begin_path()
  pen.ellipse(x, rim, 48, 56, 0, pi, 2.0 * pi)
  stroke(pen, 5.0, hex(0x8f6733))
  oval(pen, x, rim, 52.0, 9.0, hex(0x4a3116))
  for index in reverse 0..min(grams.ceil_div(400), 45) {
    (looks, layer) = (Luck { seed: 4 }.about(index), F64(index / 7))
    across =
      F64([0, -1, 1, -2, 2, -3, 3][index % 7]) * (13.0 - layer * 1.6) + looks.between(-3.0, 3.0)
    draw_mushroom(pen, x + across, rim + 12.0 - layer * 8.0, 13.0, looks)
  }

  pen.begin_path()
  pen.ellipse(x, rim, 52, 9, 0, 0, pi)
  pen.bezier_curve_to(x - 50.0, basket_y + 17.0, x + 50.0, basket_y + 17.0, x + 52.0, rim)
  fill(pen, hex(0xb98a48))
  stroke(pen, 2.5, hex(0x6d4a20))
  pen.save()
  pen.clip()
  for row in 0..5 {
    for weave in -4..=4 {
      along = F64(weave) * 14.0 + F64(row % 2) * 7.0
      oval(
        pen,
        x + along,
        rim + 12.0 + F64(row) * 8.0 - along * along / 330.0,
        6.0,
        2.6,
        hex(0xdcb470),
      )
    }
  }

  pen.restore()
}
