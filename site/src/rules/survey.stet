// What can be counted once a log lies open.
import ./colony { colonies, food_in }
import ./grid { cell_count }
import ./knock { food_per_dot }
import ./wood { Fungus, Wood }

// How much of a log a fungus holds, to the nearest percent. For none, that's the untouched wood.
pub fn percent_held(wood: Wood, owner: Fungus?) -> Int {
  (wood.bits.count(bit => bit.owner() == owner) * 100 + cell_count / 2) / cell_count
}

// The food in the richest colony. It's rounded down, so a colony that falls short never seems to
// have had enough.
pub fn most_dots(wood: Wood) -> Int {
  (colonies(wood).map(colony => food_in(wood, colony)).max() else 0) / food_per_dot
}
