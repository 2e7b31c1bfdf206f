import ./samples { fill }

test "a log's weight is its wood and its water, less what any fungus has eaten" {
  var wood = Wood()
  expect weigh_wood(wood, :birch, 0, 30).grams == 5120
  expect weigh_wood(wood, :birch, 50, 30).grams == 5120 + 2048

  // A hundred bits of five grams lose two fifths, and another hundred lose seven tenths.
  fill(edit wood, (0, 10), (0, 10), :shiitake, :stocked)
  fill(edit wood, (10, 20), (0, 10), :green_mold, :spent)
  fill(edit wood, (20, 30), (0, 10), :shiitake, :threaded)
  expect weigh_wood(wood, :birch, 50, 30) == Weighing {
    month: 30,
    grams: 7168 - 550,
    uneaten_grams: 7168,
    percent_eaten: 15,
    dampness: :damp,
  }

  var spent = Wood()
  fill(edit spent, (0, 64), (0, 16), :split_gill, :spent)
  expect weigh_wood(spent, each(:oak, :beech, :birch), 50, 30).percent_eaten == 100
}
