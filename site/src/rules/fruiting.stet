// What happens when a log is startled. Every colony spends food, and only some get mushrooms for
// it.
import ./calendar { Percent }
import ./colony { colonies, food_in, is_connected_shiitake }
import ./grid { Cell, is_at_bark }
import ./knock { food_per_dot }
import ./luck { Luck }
import ./wood { Wood, only_ages }

// A colony needs food in this many of its bits to fruit.
pub const enough_food = 150
pub const enough_dots = enough_food / food_per_dot

const lightest_mushroom = 30
const heaviest_mushroom = 85

pub data Mushroom { cell: Cell, grams: Size }

// How hard a log is startled. Each colony spends `share` percent of its food, and a ready one gets
// `grams_per_hundred` grams of mushrooms for every hundred bits of it.
pub data Shock { share: Percent, grams_per_hundred: Int where 0 <= it <= 25500 }

// What one colony made of a shock.
pub data Flush { colony: List<Cell>, food_spent: Size, mushrooms: List<Mushroom> }

pub spec fn total_grams(mushrooms: [Mushroom]) -> Int { mushrooms.sum(mushroom => mushroom.grams) }

pub fn weight_of(mushrooms: [Mushroom]) -> Int {
  claim result == total_grams(mushrooms)

  mushrooms.sum(mushroom => mushroom.grams)
}

// The rule for where a mushroom may appear, judged by the wood as it was before the shock.
pub spec fn may_bear(wood: Wood, colony: [Cell], mushroom: Mushroom) -> Bool {
  is_connected_shiitake(wood, colony)
    and colony.count(cell => wood.bits[cell] == :held(:shiitake, :stocked)) >= enough_food
    and colony.has(mushroom.cell)
    and is_at_bark(mushroom.cell)
}

pub fn crop_of(flushes: [Flush]) -> List<Mushroom> {
  claim total_grams(result) == flushes.sum(flush => total_grams(flush.mushrooms))
  claim every mushroom in result {
    any flush in flushes { flush.mushrooms.has(mushroom) }
  }

  var crop = List<Mushroom>()
  for flush in flushes { crop.extend(flush.mushrooms) }
  crop
}

pub fn startle(edit wood: Wood, shock: Shock, luck: Luck) -> List<Flush> {
  claim every flush in result {
    every mushroom in flush.mushrooms { may_bear(old wood, flush.colony, mushroom) }
  }

  claim only_ages(old wood, wood)

  // Every gram is paid for with food that's then gone from the log.
  claim result.sum(flush => total_grams(flush.mushrooms)) * 100
    <= (wood.food_spent() - old wood.food_spent()) * shock.grams_per_hundred
  claim wood.food_spent() >= old wood.food_spent()

  before = copy wood
  var flushes = List<Flush>()
  for colony in colonies(before) {
    food = food_in(before, colony)
    food_spent = spend_food(edit wood, colony, (food * shock.share).ceil_div(100), luck)
    grams = if food >= enough_food { food_spent * shock.grams_per_hundred / 100 } else { 0 }
    flushes.push(Flush { colony, food_spent, mushrooms: sprout(colony, grams, luck) })
  }

  flushes
}

// Spends up to `wanted` bits of a colony's food, from all over it, and returns how many it found.
fn spend_food(edit wood: Wood, colony: [Cell], wanted: Int, luck: Luck) -> Size {
  claim wood.food_spent() == old wood.food_spent() + result
  claim only_ages(old wood, wood)

  var spent: Size = 0
  for cell in shuffled(colony, luck) {
    if spent < wanted and wood.bits[cell].is_shiitake_food() {
      wood.spend(cell)
      spent += 1
    }
  }

  spent
}

// Shares out a crop among the places where the colony reaches the bark. If there are none, it's
// lost.
fn sprout(colony: [Cell], grams: Size, luck: Luck) -> List<Mushroom> {
  claim every mushroom in result {
    grams > 0 and colony.has(mushroom.cell) and is_at_bark(mushroom.cell)
  }

  claim total_grams(result) == (if colony.any(is_at_bark) { grams } else { 0 })

  sites = shuffled(colony.filter(is_at_bark), luck)
  var mushrooms = List<Mushroom>(), left = grams
  for index, cell in sites {
    invariant total_grams(mushrooms) + left == grams
    invariant index == 0 or index < sites.size or left == 0

    if left == 0 { break }
    by_luck = lightest_mushroom + luck.about(index).below(heaviest_mushroom - lightest_mushroom)
    size = max(by_luck, left / (sites.size - index))
    weight = if left - size < lightest_mushroom { left } else { size }
    mushrooms.push(Mushroom { cell, grams: weight })
    left -= weight
  }

  mushrooms
}

fn shuffled(cells: [Cell], luck: Luck) -> List<Cell> {
  cells.sorted_by(cell => luck.about(cell).seed)
}
