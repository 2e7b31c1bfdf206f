// What the player has written on the bark.
import browser
import ../rules/bed_log { Mark }
import ../rules/knock { Voice, spot_count }
import ./brush { Color, Pen, fill, hex, line, oval, white }
import ./layout { log_girth, log_length, scene_height, scene_width, spot_area }

// The log's panel has these colors too, in its key to the knocks and its gauge of food.
pub table voice_color(voice: Voice) -> Color {
  :ring   => hex(0xbfe0f5)
  :thud   => hex(0xfff3d1)
  :hollow => hex(0xc9bdd6)
  :rattle => hex(0xff9f8a)
}

pub const food_color = hex(0xffb92e)

const dots_in_a_row = 5

// Faint lines that show where one spot ends and the next begins.
pub fn draw_spot_lines(pen: Pen) {
  pen.save()
  pen.set_line_dash([2.0, 7.0])
  line(pen, (0.0, log_girth / 2.0), (log_length - 16.0, log_girth / 2.0), 1.6, white.faded(0.4))
  for spot in 1..spot_count / 2 {
    x = spot_area(spot).x
    line(pen, (x, 5.0), (x, log_girth - 5.0), 1.6, white.faded(0.4))
  }

  pen.restore()
}

// A mark from an earlier month is faint, since the wood has moved on.
pub fn draw_mark(pen: Pen, mark: Mark, is_fresh: Bool) {
  (x, y) = spot_area(mark.spot).center()
  dots = Int(mark.knock.dots)
  height = 30.0 + F64(dots.ceil_div(dots_in_a_row)) * 12.0
  top = y - height / 2.0

  // A mark is widened as much as the picture is heightened, so its type keeps its shape.
  pen.save()
  pen.translate(x, 0)
  pen.scale(heightening(pen), 1)
  pen.global_alpha = if is_fresh { 1.0 } else { 0.45 }
  pen.begin_path()
  pen.round_rect(-39.0, top, 78.0, height, 9)
  fill(pen, hex(0x17120d).faded(0.8))
  pen.font = "italic bold 21px Georgia, 'Liberation Serif', serif"
  pen.text_align = :center
  pen.fill_style = voice_color(mark.knock.voice).css()
  pen.fill_text(mark.knock.voice.name, 0, top + 22.0, 70)
  for dot in 0..dots {
    row = dot / dots_in_a_row
    in_row = min(dots - row * dots_in_a_row, dots_in_a_row)
    along = F64(dot % dots_in_a_row) - F64(in_row - 1) / 2.0
    oval(pen, along * 12.5, top + 32.0 + F64(row) * 12.0, 4.4, 4.4, food_color)
  }

  pen.restore()
}

// How much taller the page shows the picture than it was painted, which is 1 except on a phone.
fn heightening(pen: Pen) -> F64 {
  shown = pen.canvas.get_bounding_client_rect()
  shown.height / shown.width * scene_width / scene_height
}
