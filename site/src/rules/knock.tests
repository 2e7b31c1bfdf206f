import ./samples { fill }

test "each spot hears the square beneath it, and no other" {
  spot: Spot = each(0..16)
  (left, top) = (spot % 8 * 8, spot / 8 * 8)
  var wood = Wood()
  fill(edit wood, (left, left + 8), (top, top + 8), :shiitake, :stocked)
  expect corner_of(spot) == cell_at(left, top)
  for other in 0..16 {
    expected = if other == spot {
      Knock { voice: :thud, dots: 13 }
    } else {
      Knock { voice: :ring, dots: 0 }
    }

    expect knock_on(wood, other) == expected
  }
}

test "food is rounded to the nearest dot" {
  (food, dots) = each((0, 0), (2, 0), (3, 1), (7, 1), (8, 2))
  var wood = Wood()
  fill(edit wood, (0, food), (0, 1), :shiitake, :stocked)
  expect knock_on(wood, 0) == Knock { voice: :ring, dots }
}

test "a wild fungus rattles, and its food doesn't count" {
  var wood = Wood()
  fill(edit wood, (0, 3), (0, 8), :turkey_tail, :stocked)
  fill(edit wood, (3, 5), (0, 8), :green_mold, :spent)
  fill(edit wood, (5, 8), (0, 8), :shiitake, :threaded)
  expect knock_on(wood, 0) == Knock { voice: :rattle, dots: 0 }
}

test "wood that's half spent and half living sounds hollow" {
  var wood = Wood()
  fill(edit wood, (0, 4), (0, 8), :shiitake, :spent)
  fill(edit wood, (4, 8), (0, 8), :shiitake, :stocked)
  expect knock_on(wood, 0) == Knock { voice: :hollow, dots: 6 }
}
