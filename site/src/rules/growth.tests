import ./grid { cell_at }
import ./samples { fill }
import ./vigor { Vigor }

const warm = Climate { pace: 1.0, dampness: :damp, spores: 0.0 }

fn grown(take wood: Wood, climate: Climate, months: Int, seed: u32) -> Wood {
  var grown = wood
  for month in 0..months {
    grow_for_a_month(edit grown, climate, Luck { seed }, Luck { seed }.about(month + 100))
  }

  grown
}

fn with_one_thread() -> Wood {
  var wood = Wood()
  wood.settle(cell_at(32, 8), :shiitake)
  wood
}

fn cells_held(wood: Wood) -> List<Cell> {
  var cells = List<Cell>()
  for cell, bit in wood.bits {
    if bit != :sound { cells.push(cell) }
  }

  cells
}

test "a fungus spreads faster along the grain than across it" {
  cells = cells_held(grown(with_one_thread(), warm, 3, each(1, 2, 3)))
  length = Set.of(cells.map(column_of)).size
  depth = Set.of(cells.map(row_of)).size
  expect length > depth > 1
}

test "nothing grows in a frost" {
  frost = Climate { pace: 0.0, dampness: :damp, spores: 0.0 }
  expect grown(with_one_thread(), frost, 3, 1) == with_one_thread()
}

test "wild fungi come in by the cut ends, and shiitake never comes by itself" {
  wood = grown(Wood(), Climate { ..warm, spores: 10.0 }, 1, each(1, 2, 3))
  cells = cells_held(wood)
  expect cells.any(cell => column_of(cell) == 0) and cells.any(cell => column_of(cell) == 63)

  // A fungus can move one bit in each of the three weeks after it lands.
  expect cells.all(cell => column_of(cell) <= 3 or column_of(cell) >= 60)
  expect not wood.bits.any(bit => bit.is_shiitake())
}

test "a colony that's left alone fills the log, and in the end lives off its own food" {
  wood = grown(with_one_thread(), warm, 50, 1)
  expect wood.bits.all(bit => bit.is_shiitake())
  expect wood.food_spent() > 500
}

test "a slow colony digests about half as much in a week as a steady one, and a lively one twice" {
  (vigor, expected) = each((Vigor.slow, 328), (Vigor.steady, 655), (Vigor.lively, 1311))
  var digested = 0
  for week in 0..20 {
    var wood = Wood()
    fill(edit wood, (0, 64), (0, 16), :shiitake, :threaded)
    luck = Luck { seed: 1 }.about(week)
    grow_for_a_week(edit wood, Climate { ..warm, vigor }, luck, luck)
    digested += wood.bits.count(bit => bit.is_digested())
  }

  expect (digested - expected).abs() < expected / 10
}
