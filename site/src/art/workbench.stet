// The close-up of one log, in front of everything else.
import browser
import ../rules/bed_log { BedLog }
import ../rules/drilling { Hole }
import ../rules/knock { Spot }
import ../rules/timber { Timber }
import ./bark { draw_bed_log, draw_fresh_log }
import ./brush { Pen, black, eased, hex, line, oval }
import ./chalk { draw_mark, draw_spot_lines }
import ./gesture { Motion }
import ./layout { bench_left, bench_top, spot_area }
import ./tools { draw_mallet, draw_ripples }

pub fn draw_log_to_drill(pen: Pen, timber: Timber, holes: [Hole]) {
  draw_trestles(pen)
  pen.translate(bench_left, bench_top)
  draw_fresh_log(pen, timber, holes)
}

pub fn draw_log_on_bench(pen: Pen, log: BedLog, motion: Motion?) {
  draw_trestles(pen)
  pen.translate(bench_left, bench_top)
  Motion { gesture, seconds } = motion else return draw_marked_log(pen, log)
  match gesture {
    :knock(spot) => draw_knock(pen, log, spot, seconds)
  }
}

fn draw_marked_log(pen: Pen, log: BedLog) {
  draw_bed_log(pen, log)
  draw_spot_lines(pen)
  for mark in log.chalk { draw_mark(pen, mark, mark.month == log.month) }
}

fn draw_knock(pen: Pen, log: BedLog, spot: Spot, seconds: F64) {
  (x, y) = spot_area(spot).center()
  pen.translate(0, shudder(seconds) * 2.0)
  draw_marked_log(pen, log)
  draw_ripples(pen, x, y, 90.0, seconds / 0.7)
  pen.global_alpha = 1.0 - eased(seconds, 0.3, 0.55)
  draw_mallet(pen, x, y, 0.7, eased(seconds, 0.0, 0.3) * 0.7)
}

// A shake that dies away, between -1 and 1, this long after a blow.
fn shudder(seconds: F64) -> F64 {
  if seconds < 0.0 { 0.0 } else { (seconds * 55.0).cos() * (-seconds * 9.0).exp() }
}

fn draw_trestles(pen: Pen) {
  oval(pen, 480.0, 586.0, 420.0, 17.0, black.faded(0.3))
  for x in [236.0, 716.0] {
    for side in [-1.0, 1.0] {
      color = hex(0x7a5c3a).mixed(black, 0.3 + side * 0.12)
      line(pen, (x + side * 40.0, 586.0), (x - side * 34.0, 520.0), 19.0, color)
    }

    oval(pen, x, 551.0, 4.0, 4.0, hex(0x1d1a17))
  }
}
