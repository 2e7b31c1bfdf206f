// How fungi enter a log, spread through it and eat it.
import ./climate { Climate, liking }
import ./grid { Cell, Direction, cell_count, column_of, is_at_cut_end, neighbor, row_of }
import ./luck { Luck }
import ./wood { Fungus, Wood, can_reach, only_ages }

const weeks_in_a_month = 4

// These are the chances, for one bit in one week, at a pace of 1.
const spore_chance = 0.03
const chance_along_grain = 0.42
const chance_across_grain = 0.12
const digestion_chance = 0.032
const upkeep_chance = 0.015

// Rot spreads in pockets, so each digested neighbor adds this much to a bit's chance of digestion.
const pocket_bonus = 0.55

// `grain` is the same all through a log's life, and `luck` is new each month.
pub fn grow_for_a_month(edit wood: Wood, climate: Climate, grain: Luck, luck: Luck) {
  claim only_ages(old wood, wood)
  claim wood.food_spent() >= old wood.food_spent()

  for week in 0..weeks_in_a_month { grow_for_a_week(edit wood, climate, grain, luck.about(week)) }
}

fn grow_for_a_week(edit wood: Wood, climate: Climate, grain: Luck, luck: Luck) {
  claim only_ages(old wood, wood)
  claim wood.food_spent() >= old wood.food_spent()
  claim every cell: Cell {
    if (old wood).bits[cell] == :sound and wood.bits[cell] is :held(fungus, stage) {
      stage == :threaded and can_reach(fungus, cell, old wood)
    }
  }

  // Every bit sees its neighbors as they were when the week began, so a fungus moves at most one
  // bit a week in any direction.
  before = copy wood
  for cell in 0..cell_count {
    roll = luck.about(cell)
    match before.bits[cell] {
      :sound => if newcomer(before, cell, climate, softness(cell, grain), roll) is some(fungus) {
        wood.settle(cell, fungus)
      }
      :held(fungus, :threaded) => if roll.happens(
        appetite(before, cell) * climate.pace_of(fungus)
      ) {
        wood.digest(cell)
      }
      :held(_, :stocked) => if roll.happens(upkeep_chance * climate.pace) { wood.spend(cell) }
      :held(_, :spent) => {}
    }
  }
}

// Returns the fungus that reaches a sound bit this week, if any does.
fn newcomer(wood: Wood, cell: Cell, climate: Climate, softness: F64, luck: Luck) -> Fungus? {
  claim if result is some(fungus) { can_reach(fungus, cell, wood) }

  // The directions share one roll, so at most one of them wins. Where their chances add up to more
  // than 1, as they can in birch, that favors the fungus on the left.
  var roll = luck.fraction()
  for direction in Direction.all {
    fungus = owner_beside(wood, cell, direction) else continue
    chance = if direction is :left | :right { chance_along_grain } else { chance_across_grain }
    roll -= chance * softness * climate.pace_of(fungus)
    if roll < 0.0 { return fungus }
  }

  if is_at_cut_end(cell) { spore(climate, luck.about(0)) } else { none }
}

fn owner_beside(wood: Wood, cell: Cell, direction: Direction) -> Fungus? {
  wood.bits[try neighbor(cell, direction)].owner()
}

fn spore(climate: Climate, luck: Luck) -> Fungus? {
  fungus = [Fungus.turkey_tail, :split_gill, :green_mold][luck.about(0).below(3)]
  chance = spore_chance * climate.spores * liking(fungus, climate.dampness)
  if luck.happens(chance) { fungus } else { none }
}

// Soft and hard streaks run along a log, and give the colonies their ragged edges.
fn softness(cell: Cell, grain: Luck) -> F64 {
  grain.about(row_of(cell) / 2).about(column_of(cell) / 7).between(0.45, 1.4)
}

fn appetite(wood: Wood, cell: Cell) -> F64 {
  digested_neighbors = Direction.all.count(direction => {
    neighbor(cell, direction) is some(other) and wood.bits[other].is_digested()
  })

  digestion_chance * (1.0 + pocket_bonus * F64(digested_neighbors))
}
