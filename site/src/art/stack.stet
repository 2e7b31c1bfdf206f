// The stack, which stands behind the bench.
import browser
import ../rules/climate { Stacking }
import ../rules/yard { Place, Yard, place_count }
import ./bark { trace_log }
import ./brush { Pen, black, fill, hex, line, oval, stroke, white }
import ./layout { log_girth, log_length }
import ./mushrooms { draw_crop }
import ./portraits { draw_log }

pub const stacked_length = 180.0
pub const stacked_girth = 30.0

const ground = 322.0
const pole_color = hex(0x4a3826)

// Where the middle of a log is, and how far it's turned.
pub data Pose { x: F64, y: F64, angle: F64 }

pub fn pose_of(place: Place, stacking: Stacking) -> Pose {
  n = F64(place)
  match stacking {
    :crib => Pose { x: 480.0 + F64(place % 2) * 8.0, y: ground - 36.0 - n * 46.0, angle: 0.0 }
    :lean_to => Pose { x: 378.0 + n * 68.0, y: ground - 92.0, angle: -1.27 }
    :low => Pose {
      x: 368.0 + F64(place % 2) * 216.0 + F64(place / 2) * 14.0,
      y: ground - 38.0 + F64(place / 2) * 30.0,
      angle: 0.0,
    }
  }
}

// The log on the bench shows no mushrooms here, or they'd give away how a thump is going to turn
// out.
pub fn draw_stack(pen: Pen, yard: Yard, on_bench: Place) {
  oval(
    pen,
    474.0,
    ground,
    if yard.stacking == :low { 250.0 } else { 170.0 },
    14.0,
    black.faded(0.2),
  )
  draw_supports(pen, yard.stacking)
  for place in 0..place_count {
    pose = pose_of(place, yard.stacking)
    pen.save()
    pen.translate(pose.x, pose.y)
    pen.rotate(pose.angle)
    pen.scale(stacked_length / log_length, stacked_girth / log_girth)
    pen.translate(-log_length / 2.0, -log_girth / 2.0)
    if yard.places[place] is some(log) {
      draw_log(pen, log)
      if place != on_bench { draw_crop(pen, log.mushrooms, 1.0) }
    } else {
      draw_gap(pen)
    }

    pen.restore()
    draw_tag(pen, pose, place)
  }
}

fn draw_supports(pen: Pen, stacking: Stacking) {
  match stacking {
    :lean_to => {
      for x in [338.0, 652.0] {
        line(pen, (x, ground - 8.0), (x + 2.0, ground - 162.0), 9.0, pole_color)
      }

      line(pen, (320.0, ground - 146.0), (672.0, ground - 143.0), 8.0, pole_color.mixed(white, 0.1))
    }
    :crib => for x in [416.0, 548.0] {
      line(pen, (x, ground), (x, ground - 196.0), 6.0, pole_color)
      for layer in 0..place_count {
        oval(pen, x, ground - 13.0 - F64(layer) * 46.0, 9.0, 9.0, hex(0xc39a62))
        stroke(pen, 3.0, pole_color)
      }
    }
    :low => {}
  }
}

// An outline of the log that could go in an empty place.
fn draw_gap(pen: Pen) {
  trace_log(pen)
  fill(pen, black.faded(0.1))
  pen.set_line_dash([22.0, 26.0])
  stroke(pen, 7.0, white.faded(0.7))
}

fn draw_tag(pen: Pen, pose: Pose, place: Place) {
  oval(pen, pose.x, pose.y, 9.5, 9.5, hex(0x25211b).faded(0.85))
  pen.font = "bold 12px sans-serif"
  pen.text_align = :center
  pen.fill_style = "#f3e8d2"
  pen.fill_text("{place + 1}", pose.x, pose.y + 4.0)
}
