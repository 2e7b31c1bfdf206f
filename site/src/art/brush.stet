// Colors, and the few strokes that every picture is made of.
import browser
import math { tau }

pub type Pen = CanvasRenderingContext2D

pub data Color { red: F64, green: F64, blue: F64, alpha: F64 = 1.0 }

pub fn hex(code: Int) -> Color {
  Color { red: F64(code >> 16), green: F64((code >> 8) & 255), blue: F64(code & 255) }
}

pub const black = hex(0x000000)
pub const white = hex(0xffffff)

pub fn Color.mixed(self, other: Color, share: F64) -> Color {
  Color {
    red: blend(@red, other.red, share),
    green: blend(@green, other.green, share),
    blue: blend(@blue, other.blue, share),
    alpha: blend(@alpha, other.alpha, share),
  }
}

pub fn Color.faded(self, alpha: F64) -> Color { Color { ..self, alpha } }

pub fn Color.css(self) -> Text {
  "rgb({@red.round()} {@green.round()} {@blue.round()} / {@alpha.to_fixed(3)})"
}

pub fn blend(from: F64, to: F64, share: F64) -> F64 { from + (to - from) * share }

// Goes smoothly from 0 to 1 as `time` goes from `start` to `end`.
pub fn eased(time: F64, start: F64, end: F64) -> F64 {
  share = ((time - start) / (end - start)).clamp(0.0, 1.0)
  share * share * (3.0 - 2.0 * share)
}

pub fn oval(pen: Pen, x: F64, y: F64, radius_x: F64, radius_y: F64, color: Color, tilt: F64 = 0.0) {
  pen.begin_path()
  pen.ellipse(x, y, radius_x, radius_y, tilt, 0, tau)
  fill(pen, color)
}

pub fn line(pen: Pen, from: (F64, F64), to: (F64, F64), width: F64, color: Color) {
  pen.begin_path()
  pen.move_to(from.0, from.1)
  pen.line_to(to.0, to.1)
  stroke(pen, width, color)
}

pub fn fill(pen: Pen, color: Color) {
  pen.fill_style = color.css()
  pen.fill()
}

pub fn stroke(pen: Pen, width: F64, color: Color) {
  pen.line_width = width
  pen.line_cap = :round
  pen.line_join = :round
  pen.stroke_style = color.css()
  pen.stroke()
}

// A gradient from top to bottom, with its colors evenly spaced.
pub fn shading(pen: Pen, top: F64, bottom: F64, colors: [Color]) -> CanvasGradient {
  gradient = pen.create_linear_gradient(0, top, 0, bottom)
  for index, color in colors {
    gradient.add_color_stop(F64(index) / F64(colors.size - 1), color.css())
  }

  gradient
}

expect hex(0x204060).mixed(white, 0.5).faded(0.25).css() == "rgb(144 160 176 / 0.250)"
expect (eased(0.0, 1.0, 3.0), eased(2.0, 1.0, 3.0), eased(9.0, 1.0, 3.0)) == (0.0, 0.5, 1.0)
