// The close-up of one log, in front of everything else.
import browser
import ../rules/bed_log { BedLog }
import ../rules/drilling { Hole }
import ../rules/knock { Spot }
import ../rules/timber { Timber }
import ./bark { draw_fresh_log, draw_plug }
import ./brush { Pen, black, eased, hex, line, oval, stroke, white }
import ./chalk { draw_mark, draw_spot_lines }
import ./gesture { Motion, swing_seconds }
import ./layout { bench_left, bench_top, log_length, plug_area, spot_area }
import ./mushrooms { draw_crop, draw_picking }
import ./portraits { draw_log }
import ./tools { draw_mallet, draw_ripples, draw_scale, draw_water }

pub fn draw_log_to_drill(pen: Pen, timber: Timber, holes: [Hole]) {
  draw_trestles(pen)
  pen.translate(bench_left, bench_top)
  draw_fresh_log(pen, timber, holes)
}

// The plugs go over the chalk and the mushrooms, which could hide them. The new ones have a ring.
pub fn draw_log_to_plug(pen: Pen, log: BedLog, chosen: [Hole]) {
  draw_log_on_bench(pen, log, none)
  for hole in log.plugs() + chosen { draw_plug(pen, hole) }
  for hole in chosen {
    (x, y) = plug_area(hole).center()
    oval(pen, x, y, 15.0, 13.0, white.faded(0.0))
    stroke(pen, 2.5, white)
  }
}

pub fn draw_log_on_bench(pen: Pen, log: BedLog, motion: Motion?) {
  // Old chalk never passes for new.
  claim before draw_mark(_, mark, is_fresh) {
    log.chalk.has(mark) and is_fresh == (mark.month == log.month)
  }

  claim before draw_crop(_, mushrooms, _) { mushrooms == log.mushrooms }

  draw_trestles(pen)
  pen.translate(bench_left, bench_top)
  Motion { gesture, seconds } = motion else return draw_marked_log(pen, log)
  match gesture {
    :knock(spot) => draw_knock(pen, log, spot, seconds)
    :weigh(grams) => draw_weighing(pen, log, grams, seconds)
    :thump => draw_thump(pen, log, seconds)
    :soak => {
      draw_marked_log(pen, log, growth: (seconds - 1.6) / 1.4)
      draw_water(pen, eased(seconds, 0.0, 0.6) - eased(seconds, 1.1, 1.8), seconds)
    }
    :pick(mushrooms) => {
      draw_marked_log(pen, log)
      draw_picking(pen, mushrooms, seconds)
    }
    :split => draw_marked_log(pen, log)
  }
}

fn draw_marked_log(pen: Pen, log: BedLog, growth: F64 = 1.0) {
  draw_log(pen, log)
  draw_spot_lines(pen)
  draw_crop(pen, log.mushrooms, growth)
  for mark in log.chalk { draw_mark(pen, mark, mark.month == log.month) }
}

fn draw_knock(pen: Pen, log: BedLog, spot: Spot, seconds: F64) {
  (x, y) = spot_area(spot).center()
  pen.translate(0, shudder(seconds) * 2.0)
  draw_marked_log(pen, log)
  draw_ripples(pen, x, y, 90.0, seconds / 0.7)
  pen.global_alpha = 1.0 - eased(seconds, 0.3, 0.55)
  draw_mallet(pen, x, y, 0.7, eased(seconds, 0.0, 0.3) * 0.7)
}

fn draw_weighing(pen: Pen, log: BedLog, grams: Int, seconds: F64) {
  hoist = eased(seconds, 0.1, 0.5) - eased(seconds, 1.7, 2.1)
  pen.translate(0, -28.0 * hoist)
  draw_marked_log(pen, log)
  pen.global_alpha = eased(seconds, 0.0, 0.2) - eased(seconds, 1.9, 2.2)
  draw_scale(pen, F64(grams) * hoist * (1.0 + 0.1 * shudder((seconds - 0.4) / 3.0)))
}

fn draw_thump(pen: Pen, log: BedLog, seconds: F64) {
  since_blow = seconds - swing_seconds
  pen.translate(0, shudder(since_blow) * 11.0)
  draw_marked_log(pen, log, growth: (seconds - 0.8) / 1.4)
  draw_ripples(pen, log_length / 2.0, 10.0, 420.0, since_blow)
  lift = if since_blow < 0.0 {
    1.0 - (seconds / swing_seconds).powi(3)
  } else {
    eased(since_blow, 0.08, 0.6) * 0.5
  }

  pen.global_alpha = 1.0 - eased(since_blow, 0.3, 0.6)
  draw_mallet(pen, log_length / 2.0, 4.0, 2.0, lift)
}

// A shake that dies away, between -1 and 1, this long after a blow.
fn shudder(seconds: F64) -> F64 {
  if seconds < 0.0 { 0.0 } else { (seconds * 55.0).cos() * (-seconds * 9.0).exp() }
}

fn draw_trestles(pen: Pen) {
  oval(pen, 480.0, 586.0, 420.0, 17.0, black.faded(0.3))
  for x in [236.0, 716.0] {
    for side in [-1.0, 1.0] {
      color = hex(0x7a5c3a).mixed(black, 0.3 + side * 0.12)
      line(pen, (x + side * 40.0, 586.0), (x - side * 34.0, 520.0), 19.0, color)
    }

    oval(pen, x, 551.0, 4.0, 4.0, hex(0x1d1a17))
  }
}
