// Where the plugs of shiitake go. A log has sixteen places for a hole along the top, and sixteen
// along the bottom, and the player has the same few plugs for each log.
import ./grid { Cell, cell_at, rows }
import ./wood { Wood, only_ages }

pub const holes_in_a_row = 16
pub const hole_count = 2 * holes_in_a_row
pub const plugs_per_log = 8
pub const plug_width = 2
pub const plug_depth = 3

pub type Hole = Int where 0 <= it < hole_count
pub type Holes = List<Hole> where 1 <= it.size <= plugs_per_log

pub table Pattern | label: Str {
  diamond         | "Diamond"
  end_guard       | "End guard"
  cluster         | "Cluster"
}

pub fn Pattern.holes(self) -> List<Hole> {
  match self {
    :diamond => [1, 5, 9, 13, 18, 22, 26, 30]
    :end_guard => [0, 4, 11, 15, 16, 20, 27, 31]
    :cluster => [4, 6, 8, 10, 21, 23, 25, 27]
  }
}

// The cell at the top left of a hole's plug.
pub fn plug_corner(hole: Hole) -> Cell {
  cell_at(hole % holes_in_a_row * 4 + 1, if hole < holes_in_a_row { 0 } else { rows - plug_depth })
}

// The claims have their own idea of where a plug goes: two bits wide, and three in from the bark.
pub spec fn is_in_plug(cell: Int, hole: Int) -> Bool {
  cell % 64 - hole % 16 * 4 is 1 | 2 and if hole < 16 { cell < 3 * 64 } else { cell >= 13 * 64 }
}

// There's shiitake in these holes, which has no food yet, and the rest of the wood is untouched.
pub spec fn is_just_plugged(wood: Wood, holes: [Hole]) -> Bool {
  every cell: Cell {
    wood.bits[cell]
      == if holes.any(hole => is_in_plug(cell, hole)) {
        :held(:shiitake, :threaded)
      } else {
        :sound
      }
  }
}

pub fn plugged_wood(holes: [Hole]) -> Wood {
  claim result.food_spent() == 0
  claim is_just_plugged(result, holes)

  var wood = Wood()
  inoculate(edit wood, holes)
  wood
}

// The shiitake has taken the untouched bits in these holes, and nothing else has changed.
spec fn was_inoculated(before: Wood, after: Wood, holes: [Hole]) -> Bool {
  every cell: Cell {
    after.bits[cell]
      == if before.bits[cell] == :sound and holes.any(hole => is_in_plug(cell, hole)) {
        :held(:shiitake, :threaded)
      } else {
        before.bits[cell]
      }
  }
}

pub fn inoculate(edit wood: Wood, holes: [Hole]) {
  claim was_inoculated(old wood, wood, holes)
  claim only_ages(old wood, wood) and wood.food_spent() == old wood.food_spent()

  for index, hole in holes {
    invariant was_inoculated(old wood, wood, holes[..index])

    for down in 0..plug_depth {
      for along in 0..plug_width {
        wood.settle(plug_corner(hole) + cell_at(along, down), :shiitake)
      }
    }
  }
}

test "every pattern uses all the plugs, each in a hole of its own" (pattern: Pattern) {
  expect plugged_wood(pattern.holes()).bits.count(bit => bit.is_shiitake()) == 8 * 6
}

test "a plug goes in from the bark" {
  wood = plugged_wood([0, 31])
  for (column, row) in [(1, 0), (2, 2), (61, 13), (62, 15)] {
    expect wood.bits[cell_at(column, row)] == :held(:shiitake, :threaded)
  }
}
