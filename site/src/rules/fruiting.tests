import ./grid { cell_at, column_of }
import ./samples { fill, put }

const full_shock = Shock { share: 100, grams_per_hundred: 400 }
const some_luck = Luck { seed: 1 }

fn food_left(wood: Wood) -> Size { wood.bits.count(bit => bit.is_shiitake_food()) }

test "150 bits of food are enough, and give 4 grams each" {
  var wood = Wood()
  fill(edit wood, (0, 15), (0, 10), :shiitake, :stocked)
  expect weight_of(crop_of(startle(edit wood, full_shock, some_luck))) == 600
  expect food_left(wood) == 0
}

test "149 bits are too few, and are wasted" {
  var wood = Wood()
  put(edit wood, 0, :shiitake, :threaded)
  fill(edit wood, (0, 15), (0, 10), :shiitake, :stocked)
  flushes = startle(edit wood, full_shock, some_luck)
  expect crop_of(flushes).is_empty()
  expect (flushes[0].food_spent, food_left(wood)) == (149, 0)
}

test "a gentler shock spends only its share" {
  var wood = Wood()
  fill(edit wood, (0, 20), (0, 10), :shiitake, :stocked)
  expect weight_of(crop_of(startle(edit wood, Shock { ..full_shock, share: 60 }, some_luck))) == 480
  expect food_left(wood) == 80
}

test "two colonies can't pool their food" {
  var wood = Wood()
  fill(edit wood, (0, 10), (0, 10), :shiitake, :stocked)
  fill(edit wood, (11, 21), (0, 10), :shiitake, :stocked)
  expect crop_of(startle(edit wood, full_shock, some_luck)).is_empty()
}

test "only the ready colony fruits, and a wild fungus keeps its food" {
  var wood = Wood()
  fill(edit wood, (0, 10), (0, 10), :shiitake, :stocked)
  fill(edit wood, (10, 30), (0, 16), :turkey_tail, :stocked)
  fill(edit wood, (30, 40), (0, 16), :shiitake, :stocked)
  mushrooms = crop_of(startle(edit wood, full_shock, some_luck))
  expect weight_of(mushrooms) == 640
  expect mushrooms.all(mushroom => 30 <= column_of(mushroom.cell) < 40)
  expect wood.bits.count(bit => bit == :held(:turkey_tail, :stocked)) == 320
}

test "a rich colony bears nothing until it reaches the bark, and then only there" {
  var buried = Wood()
  fill(edit buried, (0, 30), (1, 15), :shiitake, :stocked)
  var surfaced = copy buried
  put(edit surfaced, cell_at(9, 15), :shiitake, :threaded)

  expect crop_of(startle(edit buried, full_shock, some_luck)).is_empty()
  expect crop_of(startle(edit surfaced, full_shock, some_luck))
    == [Mushroom { cell: cell_at(9, 15), grams: 1680 }]
}

test "each colony spends its own share, rounded up, and is paid for that alone" {
  var wood = Wood()
  fill(edit wood, (0, 1), (0, 1), :shiitake, :stocked)
  fill(edit wood, (2, 19), (0, 9), :shiitake, :stocked)
  fill(edit wood, (20, 27), (0, 3), :shiitake, :stocked)
  fill(edit wood, (30, 50), (0, 10), :shiitake, :stocked)
  flushes = startle(edit wood, Shock { ..full_shock, share: 60 }, some_luck)

  // They had 1, 153, 21 and 200 bits of food.
  expect flushes.map(flush => food_in(wood, flush.colony)) == [0, 61, 8, 80]
  expect flushes.map(flush => weight_of(flush.mushrooms)) == [0, 368, 0, 480]
}
