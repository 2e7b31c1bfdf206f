// Finding the colonies of shiitake in a log. Food is shared within a colony, and never between two.
import ./grid { Cell, Direction, cell_count, neighbor, touch }
import ./wood { Wood }

// The cells are all shiitake, none is listed twice, and each touches one that's listed before it.
// So there's a path of shiitake from any of them to any other.
pub spec fn is_connected_shiitake(wood: Wood, cells: [Cell]) -> Bool {
  (every cell in cells { wood.bits[cell] is :held(:shiitake, _) })
    and (every later in 0..cells.size {
      every earlier in 0..later { cells[earlier] != cells[later] }
    })
    and (every later in 1..cells.size {
      any earlier in 0..later { touch(cells[earlier], cells[later]) }
    })
}

// No more shiitake touches these cells.
spec fn is_whole(wood: Wood, cells: [Cell]) -> Bool {
  every cell in cells {
    every other: Cell {
      if touch(cell, other) and wood.bits[other] is :held(:shiitake, _) { cells.has(other) }
    }
  }
}

spec fn is_colony(wood: Wood, cells: [Cell]) -> Bool {
  cells.size > 0 and is_connected_shiitake(wood, cells) and is_whole(wood, cells)
}

spec fn are_apart(a: [Cell], b: [Cell]) -> Bool {
  every cell in a { not b.has(cell) }
}

// Each bit of shiitake is in just one of these, and each of them is a whole colony.
spec fn are_all_colonies(wood: Wood, found: [List<Cell>]) -> Bool {
  (every colony in found { is_colony(wood, colony) })
    and (every later in 0..found.size {
      every earlier in 0..later { are_apart(found[earlier], found[later]) }
    })
    and (every cell: Cell {
      if wood.bits[cell] is :held(:shiitake, _) {
        any colony in found { colony.has(cell) }
      }
    })
}

pub fn colonies(wood: Wood) -> List<List<Cell>> {
  claim terminates
  claim never panics
  claim are_all_colonies(wood, result)

  var found = List<List<Cell>>()
  var is_seen = [false; cell_count]
  for cell in 0..cell_count {
    invariant every other: Cell {
      is_seen[other] == any colony in found { colony.has(other) }
    }

    if wood.bits[cell].is_shiitake() and not is_seen[cell] {
      found.push(flood_from(cell, wood, edit is_seen))
    }
  }

  found
}

fn flood_from(start: Cell, wood: Wood, edit is_seen: [Bool; cell_count]) -> List<Cell> {
  require wood.bits[start].is_shiitake()
  proved require not is_seen[start]

  // The colonies that have been seen already are whole, so this one can't run into them.
  proved require every a: Cell, b: Cell {
    if is_seen[a] and touch(a, b) and wood.bits[b].is_shiitake() { is_seen[b] }
  }

  claim is_colony(wood, result) and result.has(start)
  claim every cell in result { not (old is_seen)[cell] }
  claim every cell: Cell { is_seen[cell] == ((old is_seen)[cell] or result.has(cell)) }

  var cells: List<Cell> = [start], next = 0
  is_seen[start] = true
  while next < cells.size {
    // Each cell that's listed has been marked as seen, so the list can't outgrow the log.
    decreases cell_count - next
    invariant cells.size <= is_seen.count(seen => seen)

    // The listed cells are just those that this search has marked.
    invariant every cell in cells { not (old is_seen)[cell] }
    invariant every cell: Cell { is_seen[cell] == ((old is_seen)[cell] or cells.has(cell)) }
    invariant every index in 0..next {
      every other: Cell {
        if touch(cells[index], other) and wood.bits[other].is_shiitake() { is_seen[other] }
      }
    }

    for direction in Direction.all {
      other = neighbor(cells[next], direction) else continue
      if wood.bits[other].is_shiitake() and not is_seen[other] {
        is_seen[other] = true
        cells.push(other)
      }
    }

    next += 1
  }

  cells
}

// How many of these cells hold food.
pub fn food_in(wood: Wood, cells: [Cell]) -> Size {
  claim result == cells.count(cell => wood.bits[cell] == :held(:shiitake, :stocked))

  cells.count(cell => wood.bits[cell].is_shiitake_food())
}
