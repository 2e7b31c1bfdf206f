// The outside of a log.
import browser
import math { pi, tau }
import ../rules/bed_log { BedLog }
import ../rules/drilling { Hole }
import ../rules/grid { cell_at, columns, rows }
import ../rules/luck { Luck }
import ../rules/timber { Timber }
import ../rules/wood { Fungus }
import ./brush { Color, Pen, black, fill, hex, line, oval, shading, stroke, white }
import ./layout { cell_height, log_girth, log_length, plug_area }

const end_bulge = 26.0
const radius = log_girth / 2.0

pub table bark_color(timber: Timber) -> Color {
  :oak   => hex(0x6b5038)
  :beech => hex(0x8b8a80)
  :birch => hex(0xe9e3d5)
}

pub table wood_color(timber: Timber) -> Color {
  :oak   => hex(0xc08d52)
  :beech => hex(0xcf9a6b)
  :birch => hex(0xd3ab6e)
}

pub table fungus_color(fungus: Fungus) -> Color {
  :shiitake    => hex(0xfaf1dc)
  :turkey_tail => hex(0x4f7fc0)
  :split_gill  => hex(0xb8705f)
  :green_mold  => hex(0x6f9463)
}

pub fn draw_fresh_log(pen: Pen, timber: Timber, holes: [Hole]) {
  draw_bark(pen, timber, Luck { seed: 5 }, moss: 0)
  draw_cut_end(pen, timber)
  for hole in holes { draw_plug(pen, hole) }
}

// All that can be seen of a log before it's split. `stains` has the owner of each bit at the cut
// end that faces the player, which is the one glimpse inside that's free.
pub type Outside { timber: Timber, luck: Luck, moss: Int, holes: List<Hole>, stains: List<Fungus?> }

pub fn Outside.new(log: BedLog) -> Outside {
  Outside {
    timber: log.timber,
    luck: log.luck,
    moss: (log.month - log.drilled_in) / 3,
    holes: log.plugs(),
    stains: List.filled_by(rows, row => log.wood.bits[cell_at(columns - 1, row)].owner()),
  }
}

pub fn draw_outside(pen: Pen, log: Outside) {
  draw_bark(pen, log.timber, log.luck, moss: log.moss)
  draw_cut_end(pen, log.timber)
  draw_end_stains(pen, log)
  for hole in log.holes { draw_plug(pen, hole) }
}

pub fn trace_log(pen: Pen) {
  pen.begin_path()
  pen.ellipse(0, radius, end_bulge, radius, 0, pi / 2.0, pi * 1.5)
  pen.ellipse(log_length + end_bulge / 2.0, radius, end_bulge, radius, 0, pi * 1.5, pi / 2.0)
  pen.close_path()
}

fn draw_bark(pen: Pen, timber: Timber, luck: Luck, moss: Int) {
  pen.save()
  trace_log(pen)
  fill(pen, bark_color(timber))
  pen.clip()
  match timber {
    :oak => draw_furrows(pen, luck)
    :beech => draw_mottling(pen, luck)
    :birch => draw_lenticels(pen, luck)
  }

  for patch in 0..moss { draw_moss(pen, luck.about(-1 - patch)) }

  // Light from above makes the log look round.
  (glint, clear) = (hex(0xfff2d0), black.faded(0.0))
  light = [
    black.faded(0.18),
    glint.faded(0.2),
    clear,
    black.faded(0.12),
    black.faded(0.3),
    black.faded(0.6),
  ]
  pen.fill_style = shading(pen, 0.0, log_girth, light)
  pen.fill_rect(-end_bulge, 0, log_length + 3.0 * end_bulge, log_girth)
  pen.restore()
}

// A place on the bark. Marks crowd toward the top and bottom, where the log curves away.
fn somewhere(luck: Luck) -> (F64, F64) {
  (luck.about(0).between(-60.0, log_length), radius - radius * luck.about(1).between(0.0, pi).cos())
}

fn draw_furrows(pen: Pen, luck: Luck) {
  for index in 0..420 {
    furrow = luck.about(index)
    (x, y) = somewhere(furrow)
    pen.begin_path()
    for step in 0..5 {
      pen.line_to(
        x + F64(step) * furrow.between(10.0, 26.0),
        y + furrow.about(step + 2).between(-2.6, 2.6),
      )
    }

    color = if index % 2 == 0 { hex(0x2a1b10).faded(0.6) } else { hex(0xa08462).faded(0.42) }
    stroke(pen, furrow.about(9).between(1.2, 4.2), color)
  }
}

fn draw_mottling(pen: Pen, luck: Luck) {
  for index in 0..260 {
    spot = luck.about(index)
    (x, y) = somewhere(spot)
    color = [hex(0xc4c6b4), hex(0x5d5c55), hex(0x7d8a6a)][index % 3].faded(0.22)
    oval(pen, x, y, spot.between(8.0, 40.0), spot.about(2).between(3.0, 11.0), color)
    if index % 3 == 0 {
      line(pen, (x, y), (x - 1.0, y + spot.between(5.0, 18.0)), 1.0, black.faded(0.2))
    }
  }
}

fn draw_lenticels(pen: Pen, luck: Luck) {
  for index in 0..190 {
    dash = luck.about(index)
    (x, y) = somewhere(dash)

    // The dashes go round the log, so they lean as its end does.
    lean = (y - radius) / radius * -0.4
    if index % 5 == 0 {
      oval(pen, x, y, 16.0, 30.0, hex(0xc9a688).faded(0.2), tilt: lean)
    }

    size = if index % 17 == 0 { 4.0 } else { dash.about(2).between(0.6, 1.5) }
    oval(
      pen,
      x,
      y,
      size * 1.3,
      5.0 + size * 6.0,
      hex(0x2b2622).faded(dash.between(0.4, 0.9)),
      tilt: lean,
    )
  }
}

fn draw_moss(pen: Pen, luck: Luck) {
  (x, y) = (luck.between(0.0, log_length), luck.about(-1).between(0.0, 26.0))
  for index in 0..44 {
    tuft = luck.about(index)
    (angle, reach) = (tuft.between(0.0, tau), tuft.about(0).fraction())
    color = hex(0x47622a).mixed(hex(0x93ab45), tuft.about(1).fraction()).faded(0.75)
    oval(pen, x + angle.cos() * reach * 38.0, y + angle.sin() * reach * 13.0, 3.6, 2.6, color)
  }
}

const end_center = log_length + end_bulge / 2.0

fn draw_cut_end(pen: Pen, timber: Timber) {
  oval(pen, end_center, radius, end_bulge, radius, bark_color(timber).mixed(black, 0.45))
  for ring in 0..9 {
    share = 0.94 - F64(ring) * 0.105
    color = wood_color(timber).mixed(hex(0x4d2d14), F64(ring) * 0.035)
    oval(pen, end_center, radius, end_bulge * share, radius * share, color)
    stroke(pen, 0.8, hex(0x5c3a1a).faded(0.45))
  }
}

fn draw_end_stains(pen: Pen, log: Outside) {
  pen.save()
  pen.begin_path()
  pen.ellipse(end_center, radius, end_bulge * 0.94, radius * 0.94, 0, 0, tau)
  pen.clip()
  for row, stain in log.stains {
    fungus = stain else continue
    for index in 0..9 {
      blot = log.luck.about(row).about(index)
      (x, y) = (
        end_center + blot.between(-22.0, 22.0),
        (F64(row) + blot.about(0).fraction()) * cell_height,
      )
      oval(pen, x, y, 4.5, 5.5, fungus_color(fungus).faded(0.28))
    }
  }

  pen.restore()
}

// Each plug is sealed with a dab of wax.
pub fn draw_plug(pen: Pen, hole: Hole) {
  (x, y) = plug_area(hole).center()
  oval(pen, x, y + 1.0, 10.5, 8.5, black.faded(0.45))
  oval(pen, x, y, 8.0, 6.2, hex(0xe8c26a))
  oval(pen, x - 2.0, y - 2.0, 3.2, 1.8, white.faded(0.6))
}
