// A log is modeled as the slice that an axe would open: a grid of bits of wood, numbered row by
// row. The top and bottom rows lie under the bark, and the first and last columns are the cut ends.

pub const columns = 64
pub const rows = 16
pub const cell_count = columns * rows

pub type Column = Int where 0 <= it < columns
pub type Row = Int where 0 <= it < rows
pub type Cell = Int where 0 <= it < cell_count

pub type Direction = left | right | up | down

pub fn cell_at(column: Column, row: Row) -> Cell { row * columns + column }

pub fn column_of(cell: Cell) -> Column { cell % columns }

pub fn row_of(cell: Cell) -> Row { cell / columns }

pub fn is_at_bark(cell: Cell) -> Bool {
  claim result == (cell < columns or cell >= cell_count - columns)

  row_of(cell) == 0 or row_of(cell) == rows - 1
}

pub fn is_at_cut_end(cell: Cell) -> Bool { column_of(cell) == 0 or column_of(cell) == columns - 1 }

// Two cells touch if they share a side. Corners don't count.
pub spec fn touch(a: Int, b: Int) -> Bool {
  (a - b).abs() == columns or ((a - b).abs() == 1 and a / columns == b / columns)
}

// Returns none at the edge of the log.
pub fn neighbor(cell: Cell, direction: Direction) -> Cell? {
  claim if result is some(other) { touch(cell, other) }

  match direction {
    :left if column_of(cell) > 0 => cell - 1
    :right if column_of(cell) < columns - 1 => cell + 1
    :up if row_of(cell) > 0 => cell - columns
    :down if row_of(cell) < rows - 1 => cell + columns
    else => none
  }
}

expect neighbor(cell_at(5, 3), :left) == cell_at(4, 3)
expect neighbor(cell_at(5, 3), :right) == cell_at(6, 3)
expect neighbor(cell_at(5, 3), :up) == cell_at(5, 2)
expect neighbor(cell_at(5, 3), :down) == cell_at(5, 4)

// One row doesn't wrap round to the next.
expect neighbor(cell_at(63, 3), :right) is none
expect neighbor(cell_at(0, 3), :left) is none
