// Where things are in the picture, in its own units.
import ../rules/drilling { Hole, plug_corner, plug_depth, plug_width }
import ../rules/grid { Cell, column_of, columns, row_of, rows }
import ../rules/knock { Spot, corner_of, spot_size }

pub const scene_width = 960.0
pub const scene_height = 600.0
pub const horizon = 262.0

// A log is drawn from its own top left corner, at this size.
pub const log_length = 768.0
pub const log_girth = 160.0
pub const cell_width = log_length / F64(columns)
pub const cell_height = log_girth / F64(rows)

// The log that's being worked on lies here, on two trestles.
pub const bench_left = 90.0
pub const bench_top = 378.0

// The near half of a split log lies here.
pub const face_left = 96.0
pub const face_top = 356.0

pub const basket_x = 800.0
pub const basket_y = 326.0

pub data Area { x: F64, y: F64, width: F64, height: F64 }

pub fn Area.center(self) -> (F64, F64) { (@x + @width / 2.0, @y + @height / 2.0) }

// The part of a log that's covered by a block of cells, given its top left cell.
pub fn area_of(corner: Cell, across: Int = 1, down: Int = 1) -> Area {
  Area {
    x: F64(column_of(corner)) * cell_width,
    y: F64(row_of(corner)) * cell_height,
    width: F64(across) * cell_width,
    height: F64(down) * cell_height,
  }
}

pub fn plug_area(hole: Hole) -> Area {
  area_of(plug_corner(hole), across: plug_width, down: plug_depth)
}

pub fn spot_area(spot: Spot) -> Area {
  area_of(corner_of(spot), across: spot_size, down: spot_size)
}
