// The kinds of log to choose from. Hard woods are slow, but feed more mushrooms and hold their
// water for longer.
import json { Json }
import ./calendar { Percent }

// Richness is the grams of mushroom that one bit can feed, and density is the grams that a bit
// weighs when dry. Leakiness is how far a log's moisture moves toward the weather's in a month.
pub table Timber | label: Str | richness: u8 | density: u8 | pace: F64 | leakiness: Percent {
  oak            | "Oak"      | 7            | 7           | 0.75      | 35
  beech          | "Beech"    | 5            | 6           | 1.0       | 50
  birch          | "Birch"    | 3            | 5           | 1.7       | 70
}

pub Timber is Json
