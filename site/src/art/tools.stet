// The grower's tools.
import browser
import ../rules/luck { Luck }
import ./brush { Pen, black, blend, eased, hex, line, oval, shading, stroke, white }
import ./layout { bench_left, bench_top, log_girth, log_length, scene_height, scene_width }

// Draws a mallet whose face is at (x, y) when `lift` is 0. It swings about the end of its handle.
pub fn draw_mallet(pen: Pen, x: F64, y: F64, size: F64, lift: F64) {
  pen.save()
  pen.translate(x, y)
  pen.scale(size, size)
  pen.translate(130, -30)
  pen.rotate(lift)
  line(pen, (0.0, 0.0), (-130.0, 0.0), 11.0, hex(0x8a5a2b))
  line(pen, (0.0, -2.0), (-130.0, -2.0), 3.0, hex(0xd0a168))
  pen.begin_path()
  pen.round_rect(-152, -30, 44, 60, 9)
  pen.fill_style = shading(pen, -30.0, 30.0, [hex(0xedcb94), hex(0xb98447)])
  pen.fill()
  stroke(pen, 2.0, hex(0x4a2e14))
  for band in [-19.0, 19.0] {
    line(pen, (-151.0, band), (-109.0, band), 3.0, black.faded(0.4))
  }

  pen.restore()
}

// Rings that spread from a blow, as `progress` goes from 0 to 1.
pub fn draw_ripples(pen: Pen, x: F64, y: F64, reach: F64, progress: F64) {
  for ring in 0..3 {
    spread = eased(progress, F64(ring) * 0.15, 0.7 + F64(ring) * 0.15)
    oval(pen, x, y, reach * spread, reach * spread * 0.75, white.faded(0.0))
    stroke(pen, 3.0, white.faded(0.8 * (1.0 - spread)))
  }
}

// A tank of water rises round the log, as `depth` goes from 0 to 1.
pub fn draw_water(pen: Pen, depth: F64, seconds: F64) {
  (left, right, bottom) = (-bench_left, scene_width - bench_left, scene_height - bench_top)
  surface = blend(bottom + 10.0, -44.0, depth)
  pen.begin_path()
  pen.move_to(left, bottom + 20.0)
  for step in 0..=60 {
    pen.line_to(
      blend(left, right, F64(step) / 60.0),
      surface + (F64(step) * 0.5 + seconds * 7.0).sin() * 5.0,
    )
  }

  pen.line_to(right, bottom + 20.0)
  pen.fill_style =
    shading(pen, surface, bottom, [hex(0x8fd0dd).faded(0.6), hex(0x17495f).faded(0.85)])
  pen.fill()
  stroke(pen, 2.5, white.faded(0.7))
  for index in 0..50 {
    bubble = Luck { seed: 6 }.about(index)
    y = log_girth - (bubble.about(0).between(0.0, 200.0) + seconds * 130.0).floor_mod(200.0)
    size = bubble.about(1).between(2.0, 6.0)
    if y > surface + 8.0 {
      oval(pen, bubble.between(0.0, log_length), y, size, size, white.faded(0.4))
    }
  }
}

// A spring scale above the middle of the log, with a rope round each end. The dial goes to 15 kg.
pub fn draw_scale(pen: Pen, grams: F64) {
  (x, y, rope) = (log_length / 2.0, -150.0, hex(0xd9bf8c))
  line(pen, (x, -bench_top - 40.0), (x, y + 70.0), 5.0, rope)
  for end in [190.0, log_length - 190.0] {
    pen.begin_path()
    pen.move_to(x, y + 70.0)
    pen.line_to(end, 0)
    pen.quadratic_curve_to(end - 22.0, log_girth / 2.0, end, log_girth)
    stroke(pen, 5.0, rope)
  }

  oval(pen, x, y, 54.0, 54.0, hex(0xf7efdc))
  stroke(pen, 8.0, hex(0xa87b2d))
  for kilos in 0..=15 {
    inner = if kilos % 5 == 0 { 34.0 } else { 41.0 }
    line(pen, on_dial(x, y, F64(kilos), inner), on_dial(x, y, F64(kilos), 46.0), 2.0, hex(0x33261a))
  }

  line(pen, (x, y), on_dial(x, y, grams / 1000.0, 40.0), 3.5, hex(0xb5331f))
  oval(pen, x, y, 5.0, 5.0, hex(0x33261a))
}

fn on_dial(x: F64, y: F64, kilos: F64, reach: F64) -> (F64, F64) {
  angle = (kilos / 15.0 - 0.5) * 5.0
  (x + angle.sin() * reach, y - angle.cos() * reach)
}

// Draws an axe head whose edge is at (x, y), seen from the side.
pub fn draw_axe(pen: Pen, x: F64, y: F64) {
  line(pen, (x - 42.0, y - 122.0), (x + 520.0, y - 160.0), 22.0, hex(0x9a6632))
  pen.begin_path()
  pen.move_to(x - 30.0, y - 152.0)
  pen.line_to(x + 30.0, y - 154.0)
  pen.quadratic_curve_to(x + 24.0, y - 60.0, x + 62.0, y - 16.0)
  pen.quadratic_curve_to(x, y + 16.0, x - 56.0, y - 12.0)
  pen.quadratic_curve_to(x - 26.0, y - 60.0, x - 30.0, y - 152.0)
  pen.fill_style =
    shading(pen, y - 150.0, y, [hex(0x2c3036), hex(0x3c424a), hex(0x6d7680), hex(0xeef2f5)])
  pen.fill()
}
