// Where the plugs of shiitake go. A log has sixteen places for a hole along the top, and sixteen
// along the bottom, and the player has the same few plugs for each log.
import ./grid { Cell, cell_at, rows }
import ./wood { Wood }

pub const holes_in_a_row = 16
pub const hole_count = 2 * holes_in_a_row
pub const plugs_per_log = 8
pub const plug_width = 2
pub const plug_depth = 3

pub type Hole = Int where 0 <= it < hole_count
pub type Holes = List<Hole> where 1 <= it.size <= plugs_per_log

pub table Pattern | label: Str {
  diamond         | "Diamond"
  end_guard       | "End guard"
  cluster         | "Cluster"
}

pub fn Pattern.holes(self) -> List<Hole> {
  match self {
    :diamond => [1, 5, 9, 13, 18, 22, 26, 30]
    :end_guard => [0, 4, 11, 15, 16, 20, 27, 31]
    :cluster => [4, 6, 8, 10, 21, 23, 25, 27]
  }
}

// The cell at the top left of a hole's plug.
pub fn plug_corner(hole: Hole) -> Cell {
  cell_at(hole % holes_in_a_row * 4 + 1, if hole < holes_in_a_row { 0 } else { rows - plug_depth })
}

pub fn plugged_wood(holes: [Hole]) -> Wood {
  claim result.food_spent() == 0

  var wood = Wood()
  for hole in holes {
    for down in 0..plug_depth {
      for along in 0..plug_width {
        wood.settle(plug_corner(hole) + cell_at(along, down), :shiitake)
      }
    }
  }

  wood
}

test "every pattern uses all the plugs, each in a hole of its own" (pattern: Pattern) {
  expect plugged_wood(pattern.holes()).bits.count(bit => bit.is_shiitake()) == 8 * 6
}

test "a plug goes in from the bark" {
  wood = plugged_wood([0, 31])
  for (column, row) in [(1, 0), (2, 2), (61, 13), (62, 15)] {
    expect wood.bits[cell_at(column, row)] == :held(:shiitake, :threaded)
  }
}
