test "a bit stays with the fungus that reached it first" {
  var wood = Wood()
  wood.settle(7, :turkey_tail)
  wood.settle(7, :shiitake)
  expect wood.bits[7] == :held(:turkey_tail, :threaded)
}

test "a bit gives food only once" {
  var wood = Wood()
  wood.settle(7, :shiitake)
  wood.digest(7)
  expect wood.bits[7].is_shiitake_food()

  wood.spend(7)
  wood.digest(7)
  wood.spend(7)
  expect wood.bits[7] == :held(:shiitake, :spent)
  expect wood.food_spent() == 1
}

test "wood that nobody holds can't be digested, and undigested wood can't be spent" {
  var wood = Wood()
  wood.digest(7)
  wood.settle(8, :shiitake)
  wood.spend(8)
  expect wood.bits[7..9] == [Bit.sound, :held(:shiitake, :threaded)]
}
