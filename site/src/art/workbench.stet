// The close-up of one log, in front of everything else.
import browser
import ../rules/bed_log { BedLog }
import ../rules/drilling { Hole }
import ../rules/timber { Timber }
import ./bark { draw_bed_log, draw_fresh_log }
import ./brush { Pen, black, hex, line, oval }
import ./layout { bench_left, bench_top }

pub fn draw_log_to_drill(pen: Pen, timber: Timber, holes: [Hole]) {
  draw_trestles(pen)
  pen.translate(bench_left, bench_top)
  draw_fresh_log(pen, timber, holes)
}

pub fn draw_log_on_bench(pen: Pen, log: BedLog) {
  draw_trestles(pen)
  pen.translate(bench_left, bench_top)
  draw_bed_log(pen, log)
}

fn draw_trestles(pen: Pen) {
  oval(pen, 480.0, 586.0, 420.0, 17.0, black.faded(0.3))
  for x in [236.0, 716.0] {
    for side in [-1.0, 1.0] {
      color = hex(0x7a5c3a).mixed(black, 0.3 + side * 0.12)
      line(pen, (x + side * 40.0, 586.0), (x - side * 34.0, 520.0), 19.0, color)
    }

    oval(pen, x, 551.0, 4.0, 4.0, hex(0x1d1a17))
  }
}
