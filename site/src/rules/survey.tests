import ./samples { fill }

test "a survey gives each fungus its share, and finds the richest colony" {
  var wood = Wood()
  expect most_dots(wood) == 0
  fill(edit wood, (0, 1), (0, 1), :shiitake, :spent)
  fill(edit wood, (0, 15), (0, 10), :shiitake, :stocked)
  fill(edit wood, (16, 32), (0, 16), :split_gill, :stocked)
  fill(edit wood, (40, 46), (0, 10), :shiitake, :stocked)
  expect Fungus.all.map(fungus => percent_held(wood, fungus)) == [21, 0, 25, 0]
  expect percent_held(wood, none) == 54
  expect most_dots(wood) == 29
}
