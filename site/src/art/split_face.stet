// The inside of a log that has been split.
import browser
import ../rules/bed_log { BedLog }
import ../rules/drilling { Hole }
import ../rules/grid { neighbor }
import ../rules/luck { Luck }
import ../rules/timber { Timber }
import ../rules/wood { Fungus, Wood }
import ./bark { bark_color, fungus_color, wood_color }
import ./brush { Color, Pen, black, fill, hex, oval, shading, stroke, white }
import ./chalk { food_color }
import ./layout { area_of, cell_height, cell_width, log_girth, log_length, plug_area }
import ./outline { Edge, outlines }

pub const spent_color = hex(0xb0a595)
const ink = hex(0x17100a)

// The wood and the plugs are the log's own, either as it is now or as it once was.
pub fn draw_face(pen: Pen, log: BedLog, wood: Wood, plugs: [Hole], shows_food: Bool) {
  draw_cut_bark(pen, log.timber)
  pen.save()
  pen.begin_path()
  pen.rect(0, 0, log_length, log_girth)
  fill(pen, wood_color(log.timber))
  pen.clip()

  borders = Fungus.all.map(fungus => outlines(wood.bits.map(bit => bit.owner() == fungus)))
  for index, fungus in Fungus.all {
    fill_patch(pen, borders[index], fungus_color(fungus).mixed(wood_color(log.timber), 0.2))
  }

  // Digested wood is bleached, whichever fungus ate it.
  fill_patch(pen, outlines(wood.bits.map(bit => bit.is_digested())), white.faded(0.16))
  if shows_food {
    fill_patch(pen, outlines(wood.bits.map(bit => bit.is_spent_shiitake())), spent_color)
    fill_patch(pen, outlines(wood.bits.map(bit => bit.is_shiitake_food())), food_color)
  }

  draw_grain(pen)
  for hole in plugs { draw_dowel(pen, hole) }
  for loops in borders { draw_zone_lines(pen, wood, loops) }
  pen.restore()
}

fn draw_cut_bark(pen: Pen, timber: Timber) {
  for index in 0..150 {
    scale = Luck { seed: 9 }.about(index)
    (x, y) = (9.0 + F64(index / 2) * (log_length - 18.0) / 74.0, F64(index % 2) * log_girth)
    color = bark_color(timber).mixed(black, scale.about(0).between(0.1, 0.4))
    oval(pen, x, y, 11.0, scale.between(8.0, 12.0), color)
  }
}

fn draw_dowel(pen: Pen, hole: Hole) {
  plug = plug_area(hole)
  pen.begin_path()
  pen.round_rect(plug.x + 4.0, plug.y - 2.0, plug.width - 8.0, plug.height + 4.0, 4)
  fill(pen, hex(0x9b7443).faded(0.28))
  stroke(pen, 1.2, hex(0x5c3a1a).faded(0.6))
}

fn fill_patch(pen: Pen, loops: [List<Edge>], color: Color) {
  pen.begin_path()
  for edges in loops {
    for index in 0..edges.size { trace_edge(pen, edges, index, starts_afresh: index == 0) }
  }

  fill(pen, color)
}

// Where two fungi meet, each walls the other off with a black line.
fn draw_zone_lines(pen: Pen, wood: Wood, loops: [List<Edge>]) {
  pen.begin_path()
  for edges in loops {
    for index, edge in edges {
      if neighbor(edge.cell, edge.facing) is some(beyond) and wood.bits[beyond] != :sound {
        trace_edge(pen, edges, index, starts_afresh: true)
      }
    }
  }

  stroke(pen, 8.0, ink.faded(0.12))
  stroke(pen, 2.2, ink)
}

// Adds the curve that goes past one edge, from halfway to the last one until halfway to the next.
fn trace_edge(pen: Pen, edges: [Edge], index: Int, starts_afresh: Bool) {
  (x, y) = point_on(edges[index])
  if starts_afresh {
    (last_x, last_y) = point_on(edges[(index - 1).floor_mod(edges.size)])
    pen.move_to((last_x + x) / 2.0, (last_y + y) / 2.0)
  }

  (next_x, next_y) = point_on(edges[(index + 1) % edges.size])
  pen.quadratic_curve_to(x, y, (x + next_x) / 2.0, (y + next_y) / 2.0)
}

fn point_on(edge: Edge) -> (F64, F64) {
  (x, y) = area_of(edge.cell).center()
  (dx, dy) = match edge.facing {
    :left => (-cell_width, 0.0)
    :right => (cell_width, 0.0)
    :up => (0.0, -cell_height)
    :down => (0.0, cell_height)
  }

  // A patch runs off the side of the log, and is clipped there.
  beyond = neighbor(edge.cell, edge.facing) else return (x + dx * 1.5, y + dy * 1.5)

  // The cells on both sides of an edge get the same wobble, so their shapes fit together.
  wobble = Luck { seed: 7 }.about(edge.cell + beyond)
  (x + dx / 2.0 + wobble.between(-2.4, 2.4), y + dy / 2.0 + wobble.about(0).between(-1.6, 1.6))
}

// The grain runs along the log, which is darker at its heart and just under its bark.
fn draw_grain(pen: Pen) {
  tints =
    [0.26, 0.04, 0.0, 0.06, 0.15, 0.06, 0.0, 0.04, 0.26].map(alpha => hex(0x6b3a12).faded(alpha))
  pen.fill_style = shading(pen, 0.0, log_girth, tints)
  pen.fill_rect(0, 0, log_length, log_girth)
  for index in 0..70 {
    fiber = Luck { seed: 8 }.about(index)
    y = F64(index) / 70.0 * log_girth
    pen.begin_path()
    for step in 0..=32 {
      x = F64(step) / 32.0 * log_length
      pen.line_to(x, y + (x / 95.0 + y / 40.0).sin() * 2.6 + fiber.about(step).between(-0.5, 0.5))
    }

    stroke(pen, fiber.between(0.4, 1.4), hex(0x4d2d14).faded(fiber.about(-1).between(0.03, 0.24)))
  }
}
