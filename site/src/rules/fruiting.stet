// What happens when a log is startled. Every colony spends food, and only some get mushrooms for
// it.
import ./calendar { Percent }
import ./colony { colonies, food_in, is_connected_shiitake }
import ./grid { Cell, is_at_bark }
import ./knock { food_per_dot }
import ./luck { Luck }
import ./wood { Wood, only_ages }

// A colony needs food in this many of its bits to fruit.
pub const enough_food = 150
pub const enough_dots = enough_food / food_per_dot

const lightest_mushroom = 30
const heaviest_mushroom = 85

pub data Mushroom { cell: Cell, grams: Size }

// How hard a log is startled. Each colony spends `share` percent of its food, and a ready one gets
// `grams_per_hundred` grams of mushrooms for every hundred bits of it.
pub data Shock { share: Percent, grams_per_hundred: Int where 0 <= it <= 25500 }

// What one colony made of a shock.
pub data Flush { colony: List<Cell>, food_spent: Size, mushrooms: List<Mushroom> }

pub spec fn total_grams(mushrooms: [Mushroom]) -> Int { mushrooms.sum(mushroom => mushroom.grams) }

pub fn weight_of(mushrooms: [Mushroom]) -> Int {
  claim result == total_grams(mushrooms)

  mushrooms.sum(mushroom => mushroom.grams)
}

pub spec fn reserves(wood: Wood, colony: [Cell]) -> Int {
  colony.count(cell => wood.bits[cell] == :held(:shiitake, :stocked))
}

// The claims have their own number for enough food, so that a slip in the code's can't move both.
pub spec fn is_ready(wood: Wood, colony: [Cell]) -> Bool {
  reserves(wood, colony) >= 150 and colony.any(is_at_bark)
}

// The rule for where a mushroom may appear, judged by the wood as it was before the shock.
pub spec fn may_bear(wood: Wood, colony: [Cell], mushroom: Mushroom) -> Bool {
  is_connected_shiitake(wood, colony)
    and is_ready(wood, colony)
    and colony.has(mushroom.cell)
    and is_at_bark(mushroom.cell)
}

pub spec fn could_grow_on(mushrooms: [Mushroom], wood: Wood) -> Bool {
  every mushroom in mushrooms {
    any colony in colonies(wood) { may_bear(wood, colony, mushroom) }
  }
}

// Ready or not, a colony loses this percent of its own food, rounded up to a whole bit.
pub spec fn spends_its_share(before: Wood, after: Wood, share: Int, flush: Flush) -> Bool {
  flush.food_spent == (reserves(before, flush.colony) * share).ceil_div(100)
    and reserves(after, flush.colony) == reserves(before, flush.colony) - flush.food_spent
}

// A ready colony gets what its own spending pays for, and any other gets nothing.
pub spec fn gets_its_due(before: Wood, grams_per_hundred: Int, flush: Flush) -> Bool {
  if is_ready(before, flush.colony) {
    total_grams(flush.mushrooms) == flush.food_spent * grams_per_hundred / 100
  } else {
    flush.mushrooms.is_empty()
  }
}

// The shiitake's food may have been spent, and nothing else has changed.
pub spec fn only_spends(before: Wood, after: Wood) -> Bool {
  every cell: Cell {
    after.bits[cell] == before.bits[cell]
      or (before.bits[cell] == :held(:shiitake, :stocked)
        and after.bits[cell] == :held(:shiitake, :spent))
  }
}

pub fn crop_of(flushes: [Flush]) -> List<Mushroom> {
  claim result == flushes.flat_map(flush => flush.mushrooms)
  claim total_grams(result) == flushes.sum(flush => total_grams(flush.mushrooms))
  claim every mushroom in result {
    any flush in flushes { flush.mushrooms.has(mushroom) }
  }

  var crop = List<Mushroom>()
  for flush in flushes { crop.extend(flush.mushrooms) }
  crop
}

// The mushrooms that stand on these cells.
pub spec fn standing_on(cells: [Cell], mushrooms: [Mushroom]) -> [Mushroom] {
  mushrooms.filter(mushroom => cells.has(mushroom.cell))
}

// Colonies don't overlap, so where a mushroom stands says whose it is.
pub proof fn each_bears_its_own(flushes: [Flush], at: Int, colony: [Cell]) {
  require every index, flush in flushes {
    every mushroom in flush.mushrooms { colony.has(mushroom.cell) == (index == at) }
  }

  claim standing_on(colony, flushes.flat_map(flush => flush.mushrooms))
    == if 0 <= at < flushes.size { flushes[at].mushrooms } else { [] }

  if flushes.size > 0 { each_bears_its_own(flushes[..flushes.size - 1], at, colony) }
}

pub fn startle(edit wood: Wood, shock: Shock, luck: Luck) -> List<Flush> {
  claim every flush in result {
    every mushroom in flush.mushrooms { may_bear(old wood, flush.colony, mushroom) }
  }

  claim only_ages(old wood, wood) and only_spends(old wood, wood)
  claim result.map(flush => flush.colony) == colonies(old wood)
  claim every flush in result { spends_its_share(old wood, wood, shock.share, flush) }
  claim every flush in result { gets_its_due(old wood, shock.grams_per_hundred, flush) }

  // No colony's mushrooms outweigh the food that has gone from that very colony. The last two
  // claims imply this, but the proof of `BedLog.force` needs it spelled out.
  claim every flush in result {
    total_grams(flush.mushrooms) * 100
      <= (reserves(old wood, flush.colony) - reserves(wood, flush.colony)) * shock.grams_per_hundred
  }

  // Every gram is paid for with food that's then gone from the log.
  claim result.sum(flush => total_grams(flush.mushrooms)) * 100
    <= (wood.food_spent() - old wood.food_spent()) * shock.grams_per_hundred
  claim wood.food_spent() >= old wood.food_spent()

  before = copy wood
  var flushes = List<Flush>()
  found = colonies(before)
  for index, colony in found {
    invariant flushes.size == index
      and every done in 0..index { flushes[done].colony == found[done] }
    invariant only_spends(before, wood)
    invariant every flush in flushes { spends_its_share(before, wood, shock.share, flush) }
    invariant every flush in flushes { gets_its_due(before, shock.grams_per_hundred, flush) }
    invariant every later in index..found.size {
      reserves(wood, found[later]) == reserves(before, found[later])
    }

    food = food_in(before, colony)
    spec until_now = wood
    food_spent = spend_food(edit wood, colony, (food * shock.share).ceil_div(100), luck)

    // Colonies don't overlap, so each of the others has just what it had.
    prove every other in 0..found.size {
      if other != index {
        reserves(wood, found[other]) == reserves(until_now, found[other])
      }
    } by {
      same_bits_same_reserves(wood, until_now, found[other])
    }

    grams = if food >= enough_food { food_spent * shock.grams_per_hundred / 100 } else { 0 }
    flushes.push(Flush { colony, food_spent, mushrooms: sprout(colony, grams, luck) })
  }

  flushes
}

proof fn same_bits_same_reserves(a: Wood, b: Wood, cells: [Cell]) {
  require every cell in cells { a.bits[cell] == b.bits[cell] }
  claim reserves(a, cells) == reserves(b, cells)
}

// Spends up to `wanted` bits of a colony's food, from all over it, and returns how many it found.
fn spend_food(edit wood: Wood, colony: [Cell], wanted: Int, luck: Luck) -> Size {
  proved require colony.all_distinct(cell => cell) and wanted >= 0
  claim wood.food_spent() == old wood.food_spent() + result
  claim only_ages(old wood, wood) and only_spends(old wood, wood)
  claim result == min(wanted, reserves(old wood, colony))
  claim reserves(wood, colony) == reserves(old wood, colony) - result
  claim every cell: Cell { colony.has(cell) or wood.bits[cell] == (old wood).bits[cell] }

  var spent: Size = 0
  order = shuffled(colony, luck)
  for index, cell in order {
    invariant spent == min(wanted, reserves(old wood, order[..index]))
    invariant reserves(wood, order) == reserves(old wood, order) - spent
    invariant every other: Cell {
      colony.has(other) or wood.bits[other] == (old wood).bits[other]
    }

    invariant every other in order[index..] { wood.bits[other] == (old wood).bits[other] }

    if spent < wanted and wood.bits[cell].is_shiitake_food() {
      spec until_now = wood
      wood.spend(cell)
      spent += 1
      proof count_differs_at(
        order,
        index,
        other => until_now.bits[other] == :held(:shiitake, :stocked),
        other => wood.bits[other] == :held(:shiitake, :stocked),
      )
    }
  }

  spent
}

// Shares out a crop among the places where the colony reaches the bark. If there are none, it's
// lost.
fn sprout(colony: [Cell], grams: Size, luck: Luck) -> List<Mushroom> {
  claim every mushroom in result {
    grams > 0 and colony.has(mushroom.cell) and is_at_bark(mushroom.cell)
  }

  claim total_grams(result) == (if colony.any(is_at_bark) { grams } else { 0 })

  sites = shuffled(colony.filter(is_at_bark), luck)
  var mushrooms = List<Mushroom>(), left = grams
  for index, cell in sites {
    invariant total_grams(mushrooms) + left == grams
    invariant index == 0 or index < sites.size or left == 0

    if left == 0 { break }
    by_luck = lightest_mushroom + luck.about(index).below(heaviest_mushroom - lightest_mushroom)
    size = max(by_luck, left / (sites.size - index))
    weight = if left - size < lightest_mushroom { left } else { size }
    mushrooms.push(Mushroom { cell, grams: weight })
    left -= weight
  }

  mushrooms
}

fn shuffled(cells: [Cell], luck: Luck) -> List<Cell> {
  cells.sorted_by(cell => luck.about(cell).seed)
}
