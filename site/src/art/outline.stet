// Tracing the border of a patch of cells, so that it can be drawn as a smooth shape.
import ../rules/grid { Cell, Direction, cell_count, neighbor }

// One side of a cell that's in the patch, where the cell beyond it isn't.
pub data Edge { cell: Cell, facing: Direction }

table clockwise(direction: Direction) -> Direction {
  :up    => :right
  :right => :down
  :down  => :left
  :left  => :up
}

fn counterclockwise(direction: Direction) -> Direction {
  clockwise(clockwise(clockwise(direction)))
}

// Returns each border as a closed loop. A hole's loop runs the other way, so a fill leaves it
// empty.
pub fn outlines(is_inside: [Bool]) -> List<List<Edge>> {
  var loops = List<List<Edge>>(), traced = Set<Edge>()
  for cell in 0..cell_count {
    if not is_inside[cell] { continue }
    for facing in Direction.all {
      var edge = Edge { cell, facing }
      if step_within(is_inside, cell, facing) is not none or traced.has(edge) { continue }
      var edges = List<Edge>()
      while not traced.has(edge) {
        traced.add(edge)
        edges.push(edge)
        edge = next_edge(is_inside, edge)
      }

      loops.push(edges)
    }
  }

  loops
}

// Walks along the border with the patch on the right.
fn next_edge(is_inside: [Bool], edge: Edge) -> Edge {
  onward = clockwise(edge.facing)
  ahead = step_within(is_inside, edge.cell, onward)
    else return Edge { cell: edge.cell, facing: onward }
  match step_within(is_inside, ahead, edge.facing) {
    some(corner) => Edge { cell: corner, facing: counterclockwise(edge.facing) }
    none => Edge { cell: ahead, facing: edge.facing }
  }
}

fn step_within(is_inside: [Bool], cell: Cell, direction: Direction) -> Cell? {
  other = try neighbor(cell, direction)
  if is_inside[other] { other } else { none }
}

fn loop_sizes(cells: [Int]) -> List<Int> {
  outlines(List.filled_by(cell_count, cell => cells.has(cell))).map(edges => Int(edges.size))
}

test "a patch has a loop round it, and another round each hole" {
  expect loop_sizes([]).is_empty()
  expect loop_sizes([0, 1, 64]) == [8]
  expect loop_sizes([0, 65]) == [4, 4]
  expect loop_sizes([0, 1, 2, 64, 66, 128, 129, 130]) == [12, 4]
}
