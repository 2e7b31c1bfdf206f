import ./samples { fill }

test "a log's weight is its wood and its water, less what any fungus has eaten" {
  var wood = Wood()
  expect weigh_wood(wood, :birch, 0, 30).grams == 5120
  expect weigh_wood(wood, :birch, 50, 30).grams == 5120 + 2048

  // A hundred bits of five grams lose two fifths, and another hundred lose seven tenths.
  fill(edit wood, (0, 10), (0, 10), :shiitake, :stocked)
  fill(edit wood, (10, 20), (0, 10), :green_mold, :spent)
  fill(edit wood, (20, 30), (0, 10), :shiitake, :threaded)
  weighing = weigh_wood(wood, :birch, 50, 30)
  expect weighing == Weighing { month: 30, grams: 7168 - 550, uneaten_grams: 7168, dampness: :damp }
  expect weighing.grams_eaten() == 550
}
