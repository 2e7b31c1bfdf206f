// Finding the colonies of shiitake in a log. Food is shared within a colony, and never between two.
import ./grid { Cell, Direction, cell_count, neighbor, touch }
import ./wood { Wood }

// The cells are all shiitake, none is listed twice, and each touches one that's listed before it.
// So there's a path of shiitake from any of them to any other.
pub spec fn is_connected_shiitake(wood: Wood, cells: [Cell]) -> Bool {
  (every cell in cells { wood.bits[cell].is_shiitake() })
    and (every later in 0..cells.size {
      every earlier in 0..later { cells[earlier] != cells[later] }
    })
    and (every later in 1..cells.size {
      any earlier in 0..later { touch(cells[earlier], cells[later]) }
    })
}

pub fn colonies(wood: Wood) -> List<List<Cell>> {
  claim every colony in result { is_connected_shiitake(wood, colony) }

  var found = List<List<Cell>>()
  var is_seen = [false; cell_count]
  for cell in 0..cell_count {
    if wood.bits[cell].is_shiitake() and not is_seen[cell] {
      found.push(flood_from(cell, wood, edit is_seen))
    }
  }

  found
}

fn flood_from(start: Cell, wood: Wood, edit is_seen: [Bool; cell_count]) -> List<Cell> {
  require wood.bits[start].is_shiitake()
  claim is_connected_shiitake(wood, result)

  var cells: List<Cell> = [start], next = 0
  is_seen[start] = true
  while next < cells.size {
    for direction in Direction.all {
      other = neighbor(cells[next], direction) else continue
      if wood.bits[other].is_shiitake() and not is_seen[other] {
        is_seen[other] = true
        cells.push(other)
      }
    }

    next += 1
  }

  cells
}

// How many of these cells hold food.
pub fn food_in(wood: Wood, cells: [Cell]) -> Size {
  cells.count(cell => wood.bits[cell].is_shiitake_food())
}
