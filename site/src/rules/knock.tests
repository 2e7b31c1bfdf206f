import ./samples { fill }

test "each spot hears the square beneath it, and no other" {
  spot: Spot = each(0..16)
  (left, top) = (spot % 8 * 8, spot / 8 * 8)
  var wood = Wood()
  fill(edit wood, (left, left + 8), (top, top + 8), :shiitake, :stocked)
  expect corner_of(spot) == cell_at(left, top)
  for other in 0..16 {
    expected = if other == spot {
      Knock { voice: :thud, dots: 13 }
    } else {
      Knock { voice: :ring, dots: 0 }
    }

    expect knock_on(wood, other) == expected
  }
}

test "food is rounded to the nearest dot" {
  (food, dots) = each((0, 0), (2, 0), (3, 1), (7, 1), (8, 2))
  var wood = Wood()
  fill(edit wood, (0, food), (0, 1), :shiitake, :stocked)
  expect knock_on(wood, 0) == Knock { voice: :ring, dots }
}

test "a wild fungus rattles, and its food doesn't count" {
  var wood = Wood()
  fill(edit wood, (0, 3), (0, 8), :turkey_tail, :stocked)
  fill(edit wood, (3, 5), (0, 8), :green_mold, :spent)
  fill(edit wood, (5, 8), (0, 8), :shiitake, :threaded)
  expect knock_on(wood, 0) == Knock { voice: :rattle, dots: 0 }
}

test "wood that's half spent and half living sounds hollow" {
  var wood = Wood()
  fill(edit wood, (0, 4), (0, 8), :shiitake, :spent)
  fill(edit wood, (4, 8), (0, 8), :shiitake, :stocked)
  expect knock_on(wood, 0) == Knock { voice: :hollow, dots: 6 }
}

// Fills the next rows under the first spot with wood that has this voice.
fn lay(edit wood: Wood, rows: (Int, Int), voice: Voice) {
  match voice {
    :ring => {}
    :thud => fill(edit wood, (0, 8), rows, :shiitake, :threaded)
    :hollow => fill(edit wood, (0, 8), rows, :shiitake, :spent)
    :rattle => fill(edit wood, (0, 8), rows, :split_gill, :stocked)
  }
}

const worst_first = [Voice.rattle, :hollow, :ring, :thud]

test "a tie goes to the worse news, and a clear majority goes to the better" {
  (worse, better) = each((0, 1), (0, 2), (0, 3), (1, 2), (1, 3), (2, 3))
  (rows_of_worse, winner) = each((4, worse), (3, better))
  var wood = Wood()
  lay(edit wood, (0, rows_of_worse), worst_first[worse])
  lay(edit wood, (rows_of_worse, 8), worst_first[better])
  expect knock_on(wood, 0).voice == worst_first[winner]
}

test "wood that's a quarter of each kind rattles" {
  var wood = Wood()
  for index, voice in Voice.all { lay(edit wood, (2 * index, 2 * index + 2), voice) }
  expect knock_on(wood, 0).voice == :rattle
}
