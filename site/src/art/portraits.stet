// A log's bark takes a thousand strokes and changes only once a month, so each is painted once and
// then copied for every frame.
import browser
import ../rules/bed_log { BedLog }
import ../rules/yard { place_count }
import ./bark { Outside, draw_outside }
import ./brush { Pen }
import ./layout { log_girth, log_length }

// The log's rounded ends stick out by less than this.
const margin = 40.0
const width = log_length + 2.0 * margin
const pixels_per_unit = 2.0

var portraits = Map<Outside, HTMLCanvasElement>()

pub fn draw_log(pen: Pen, log: BedLog) {
  outside = Outside(log)
  if not @portraits.has(outside) {
    if @portraits.size > place_count { @portraits.clear() }
    @portraits[outside] = portrait_of(outside)
  }

  pen.image_smoothing_quality = :high
  pen.draw_image(@portraits[outside], -margin, 0, width, log_girth)
}

// A browser that resets its graphics wipes these too.
pub fn forget_portraits() { @portraits.clear() }

fn portrait_of(outside: Outside) -> HTMLCanvasElement {
  canvas = document.create_element("canvas")
  canvas.width = (width * pixels_per_unit).to_int_clamped()
  canvas.height = (log_girth * pixels_per_unit).to_int_clamped()
  if canvas.get_context("2d") is some(pen) {
    pen.scale(pixels_per_unit, pixels_per_unit)
    pen.translate(margin, 0)
    draw_outside(pen, outside)
  }

  canvas
}
